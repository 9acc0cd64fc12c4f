// Finds the setups that rest on a reused number. The book can't say which mark the crew meant by
// it.
import ./book { Control, Line, Shot }
import ./measures { PointNumber }
import ./replay { Replay }
import ./survey { Mark, Survey }

pub type Role = station | backsight

// If no reuse counts against the point itself, it was shot from a doubtful setup.
pub data Doubt { role: Role, number: PointNumber, reused_on: Int? }

// A number, and a line that gave it when it was already taken.
type Reuse = (PointNumber, Int)

// This goes by the line and not by its refusal, since a shot with no direction can reuse one too.
fn reuse_by(line: Line, survey: Survey) -> Reuse? {
  :control(Control { number, .. }) | :shot(Shot { number, .. }) = line.entry else return none
  established = try survey.points.get(number)
  if established.line < line.number { (number, line.number) } else { none }
}

// Returns the line of the last reuse that counts against the mark. `reuses` is sorted.
fn last_reuse(mark: Mark, reuses: [Reuse]) -> Int? {
  booked_on = try mark.booked_on
  earlier = reuses[..reuses.partition_point(reuse => reuse < (mark.number, booked_on))]
  (number, line) = try earlier.last()
  if number == mark.number { line } else { none }
}

fn doubt_about(role: Role, mark: Mark, reuses: [Reuse], earlier: [Doubt?]) -> Doubt? {
  reused_on = last_reuse(mark, reuses)
  is_inherited = mark.source is some(:shot(setup, _)) and earlier[setup] is not none
  if reused_on is none and not is_inherited { return none }
  Doubt { role, number: mark.number, reused_on }
}

// Returns, for each setup, why it's doubtful, if it is.
pub fn by_setup(replay: Replay) -> List<Doubt?> {
  reuses = replay.refused.filter_map(refused => reuse_by(refused.line, replay.survey)).sorted()
  var doubts = List<Doubt?>()
  for setup in replay.survey.setups {
    var doubt = doubt_about(:station, setup.placement.station, reuses, doubts)
    if doubt is none and setup.placement.backsight() is some(mark) {
      doubt = doubt_about(:backsight, mark, reuses, doubts)
    }

    doubts.push(doubt)
  }

  doubts
}
