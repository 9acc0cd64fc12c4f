// Finds the setups that rest on a reused number, where the crew could have meant either mark.
import ./book { Control, Line, Shot }
import ./measures { PointNumber }
import ./replay { Replay }
import ./survey { Mark, Role, Survey }

// If no reuse counts against the point itself, it was shot from a doubtful setup.
pub data Doubt { role: Role, number: PointNumber, reused_on: Int? }

// A number, and a line that gave it when it was already taken.
type Reuse = (PointNumber, Int)

fn reuse_of(number: PointNumber, line: Int, survey: Survey) -> Reuse? {
  if survey.has_point_before(number, line) { (number, line) } else { none }
}

// This goes by the line and not by its refusal, since a shot with no direction can reuse one too.
fn reuse_by(line: Line, survey: Survey) -> Reuse? {
  :control(Control { number, .. }) | :shot(Shot { number, .. }) = line.entry else return none
  reuse_of(number, line.number, survey)
}

// Returns the line of the last reuse that counts against the mark.
fn last_reuse(mark: Mark, reuses: [Reuse]) -> Int? {
  proved require reuses.is_sorted()
  claim (result is not none)
    == (mark.booked_on is some(named)
      and any reuse in reuses { reuse.0 == mark.number and reuse.1 < named })

  booked_on = try mark.booked_on
  earlier = reuses[..reuses.partition_point(reuse => reuse < (mark.number, booked_on))]
  (number, line) = try earlier.last()
  if number == mark.number { line } else { none }
}

fn doubt_about(role: Role, mark: Mark, reuses: [Reuse], earlier: [Doubt?]) -> Doubt? {
  proved require reuses.is_sorted()

  reused_on = last_reuse(mark, reuses)
  is_inherited = mark.source is some(:shot(setup, _)) and earlier[setup] is not none
  if reused_on is none and not is_inherited { return none }
  Doubt { role, number: mark.number, reused_on }
}

// Whether a line gave the mark's number again, after it was taken and before the crew named it.
// Such a line is either refused or struck.
spec fn was_reused(mark: Mark, replay: Replay) -> Bool {
  some(booked_on) = mark.booked_on else return false
  some(point) = replay.survey.points.get(mark.number) else return false
  by_refused = any refused in replay.refused {
    point.line < refused.line.number < booked_on and match refused.line.entry {
      :control(Control { number, .. }) | :shot(Shot { number, .. }) => number == mark.number
      else => false
    }
  }

  by_refused or any struck in replay.struck {
    point.line < struck.line < booked_on and struck.number == mark.number
  }
}

// Struck shots count too, since striking a line doesn't say which mark was meant.
fn reuses_in(replay: Replay) -> List<Reuse> {
  claim result.is_sorted()
  claim every mark: Mark {
    was_reused(mark, replay)
      == (mark.booked_on is some(named)
        and any reuse in result { reuse.0 == mark.number and reuse.1 < named })
  }

  Replay { survey, refused, struck, .. } = replay
  by_refused = refused.filter_map(record => reuse_by(record.line, survey))
  by_struck = struck.filter_map(record => reuse_of(record.number, record.line, survey))
  (by_refused + by_struck).sorted()
}

// Whether the setup at `index` stands or sights on a reused number, through any number of setups.
pub spec fn rests_on_reuse(replay: Replay, index: Int) -> Bool {
  decreases max(index, 0)

  if index < 0 or index >= replay.survey.setups.size { return false }
  placement = replay.survey.setups[index].placement
  was_reused(placement.station, replay)
    or (placement.backsight() is some(mark) and was_reused(mark, replay))
    or (placement.station.source is some(:shot(parent, _))
      and parent < index
      and rests_on_reuse(replay, parent))
    or (placement.backsight()?.source is some(:shot(sighted, _))
      and sighted < index
      and rests_on_reuse(replay, sighted))
}

// Returns, for each setup, why it's doubtful, if it is.
pub fn by_setup(replay: Replay) -> List<Doubt?> {
  claim result.size == replay.survey.setups.size
  claim every index, doubt in result { (doubt is not none) == rests_on_reuse(replay, index) }

  reuses = reuses_in(replay)
  var doubts = List<Doubt?>()
  for setup in replay.survey.setups {
    var doubt = doubt_about(:station, setup.placement.station, reuses, doubts)
    if doubt is none and setup.placement.backsight() is some(mark) {
      doubt = doubt_about(:backsight, mark, reuses, doubts)
    }

    doubts.push(doubt)
  }

  doubts
}
