// The C side of trigonometry.stet. It sets every global before each use, so nothing is left over.
// files: legacy src/positions.h
// cc: -Ilegacy -ffp-contract=off legacy/cogo.c -lm
#include <pthread.h>
#include "stet.h"
#include "positions.h"

static pthread_mutex_t globals_lock = PTHREAD_MUTEX_INITIALIZER;

static bool set_up(Frame frame) {
  cogo_station = to_xyz(frame.station);
  cogo_instrument_height = or_nan(frame.height);
  if (frame.aim.kind == Aim_toward) return cogo_orient_on(to_xyz(frame.aim.toward), frame.circle) == 0;
  cogo_orient(frame.aim.along, frame.circle);
  return true;
}

static PositionListOrNone trigonometry_reduce(Frame frame, ObservationList observations) {
  PositionList positions = {0};
  pthread_mutex_lock(&globals_lock);
  bool has_direction = set_up(frame);
  for (size_t at = 0; has_direction && at < observations.size; at++) {
    Observation seen = observations.data[at];
    cogo_target_height = or_nan(seen.target.is_some ? seen.target : frame.target);
    stet_push(&positions, from_xyz(cogo_radiate(seen.circle, seen.zenith, seen.slope_distance)));
  }
  pthread_mutex_unlock(&globals_lock);
  return (PositionListOrNone){has_direction, positions};
}
