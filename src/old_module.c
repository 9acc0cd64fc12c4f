// The C side of old_module.stet. It sets only the globals that an entry gives, as the office did.
// files: legacy src/positions.h
// cc: -Ilegacy -ffp-contract=off legacy/cogo.c -lm
#include <pthread.h>
#include "stet.h"
#include "positions.h"

static pthread_mutex_t globals_lock = PTHREAD_MUTEX_INITIALIZER;

static Step key_in(Entry entry) {
  Step step = {0};
  switch (entry.kind) {
  case Entry_control:
    cogo_store(entry.control.number, to_xyz(entry.control.position));
    step.stored = (PositionOrNone){true, entry.control.position};
    break;
  case Entry_setup:
    step.was_ignored = cogo_occupy(entry.setup.station) != 0;
    if (entry.setup.height.is_some) cogo_instrument_height = entry.setup.height.value;
    if (entry.setup.target.is_some) cogo_target_height = entry.setup.target.value;
    break;
  case Entry_direction: {
    Sighted sighted = entry.direction.sighted;
    if (sighted.kind == Sighted_azimuth) {
      cogo_orient(sighted.azimuth, entry.direction.circle);
    } else {
      step.was_ignored = cogo_backsight(sighted.backsight, entry.direction.circle) != 0;
    }
    break;
  }
  case Entry_shot:
  case Entry_struck: {
    Shot shot = entry.kind == Entry_shot ? entry.shot : entry.struck;
    Observation seen = shot.observation;
    if (seen.target.is_some) cogo_target_height = seen.target.value;
    struct cogo_xyz mark = cogo_shoot(shot.number, seen.circle, seen.zenith, seen.slope_distance);
    step.stored = (PositionOrNone){true, from_xyz(mark)};
    break;
  }
  case Entry_check:
  case Entry_correction:
    break;
  }

  step.station = from_xyz(cogo_station);
  step.zero_azimuth = cogo_reference;
  step.height = cogo_instrument_height;
  step.target = cogo_target_height;
  return step;
}

static StepList old_module_replay(EntryList entries) {
  StepList steps = {0};
  pthread_mutex_lock(&globals_lock);
  cogo_reset();
  for (size_t at = 0; at < entries.size; at++) stet_push(&steps, key_in(entries.data[at]));
  pthread_mutex_unlock(&globals_lock);
  return steps;
}
