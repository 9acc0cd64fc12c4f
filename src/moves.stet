// Finds the points that the old module put somewhere else.
import ./faults { Cause, Gap }
import ./measures { PointNumber, Position, Shift }
import ./survey { Survey }
import ./tracing { OldPoint }

// A shorter move would print as 0.000.
const smallest_move = 0.0005

// A shift is from the old module's position to the survey's.
pub type Change = moved(Shift) | lost_elevation(Shift) | held | refused | struck

pub data Move {
  number: PointNumber,
  description: Text,
  was: Position,
  change: Change,
  causes: List<Cause>,
}

fn change_between(was: Position, now: Position?) -> Change? {
  some(position) = now else return :held
  shift = Shift.between(was, position)
  if position.elevation is none { return :lost_elevation(shift) }
  if shift.distance() >= smallest_move { :moved(shift) } else { none }
}

// At least half of any move is on the plan or in elevation, so this leaves it a cause.
pub fn visible_gap(was: Position, now: Position?) -> Gap {
  Gap.between(was, now, smallest_move / 2.0)
}

pub fn causes_of(old_point: OldPoint, now: Position?) -> List<Cause> {
  visible_gap(old_point.position, now).account(old_point.causes)
}

// Returns none if the point is where the old module had it.
fn move_of(number: PointNumber, old_point: OldPoint, survey: Survey) -> Move? {
  claim (result is none) == is_in_place(old_point.position, survey.position(number))
  claim if result is some(move) { move.number == number and is_true(move, old_point, survey) }

  (was, now) = (old_point.position, survey.position(number))
  change: Change = if survey.points.has(number) {
    try change_between(was, now)
  } else if old_point.is_struck {
    :struck
  } else {
    :refused
  }

  description = survey.points.get(number)?.description else old_point.description
  Move { number, description, was, change, causes: causes_of(old_point, now) }
}

// The figure is README.md's, and is written out so that the claims don't follow `smallest_move`.
spec fn is_in_place(was: Position, now: Position?) -> Bool {
  now is some(position)
    and position.elevation is not none
    and not (Shift.between(was, position).distance() >= 0.0005)
}

// Whether the move runs from the old module's position to the survey's, or says why there's none.
spec fn is_true(move: Move, old_point: OldPoint, survey: Survey) -> Bool {
  now = survey.position(move.number)
  identical(move.was, old_point.position) and match move.change {
    :refused => not survey.points.has(move.number) and not old_point.is_struck
    :struck => not survey.points.has(move.number) and old_point.is_struck
    :held => survey.points.has(move.number) and now is none
    :moved(shift) | :lost_elevation(shift) => now is some(position)
      and identical(shift, Shift.between(old_point.position, position))
      and (move.change is :lost_elevation(_)) == (position.elevation is none)
  }
}

// Whether these are the moves of just the points that the old module put somewhere else.
pub spec fn are_moves_of(
  moves: [Move],
  points: Map<PointNumber, OldPoint>,
  survey: Survey,
) -> Bool {
  (every number, old_point in points {
    is_in_place(old_point.position, survey.position(number))
      or any move in moves { move.number == number }
  })
    and every move in moves {
      points.get(move.number) is some(old_point)
        and not is_in_place(old_point.position, survey.position(move.number))
        and is_true(move, old_point, survey)
    }
}

// In the order of the points' numbers.
pub fn list(points: Map<PointNumber, OldPoint>, survey: Survey) -> List<Move> {
  claim are_moves_of(result, points, survey)

  moves = points.filter_map((number, old_point) => move_of(number, old_point, survey))
  moves.sorted_by(move => move.number)
}
