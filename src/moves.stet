// Finds the points that the old module put somewhere else.
import ./book { Line }
import ./faults { Cause, Gap }
import ./measures { PointNumber, Position, Shift }
import ./survey { Survey }
import ./tracing

// A shorter move would print as 0.000.
const smallest_move = 0.0005

// A shift is from the old module's position to the survey's.
pub type Change = moved(Shift) | lost_elevation(Shift) | held | refused

pub data Move {
  number: PointNumber,
  description: Text,
  was: Position,
  change: Change,
  causes: List<Cause>,
}

// `moves` is in the order of the points' numbers.
pub data Comparison { point_count: Size, moves: List<Move> }

fn change_between(was: Position, now: Position?) -> Change? {
  some(position) = now else return :held
  shift = Shift.between(was, position)
  if position.elevation is none { return :lost_elevation(shift) }
  if shift.distance() >= smallest_move { :moved(shift) } else { none }
}

// The old module stores every number in the book, so its points include all of the survey's.
pub fn compare(lines: [Line], survey: Survey) -> Comparison {
  points = tracing.old_points(lines, survey)
  moves = points.filter_map((number, old_point) => {
    (was, now) = (old_point.position, survey.position(number))
    change: Change = if survey.points.has(number) { try change_between(was, now) } else { :refused }
    description = survey.points.get(number)?.description else old_point.description

    // At least half of any move is on the plan or in elevation, so this leaves it a cause.
    causes = Gap.between(was, now, tolerance: smallest_move / 2.0).filter(old_point.causes)
    Move { number, description, was, change, causes }
  })

  Comparison { point_count: points.size, moves: moves.sorted_by(move => move.number) }
}
