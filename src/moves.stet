// Finds the points that the old module put somewhere else.
import ./book { Line }
import ./faults { Cause, Gap, Stored }
import ./measures { PointNumber, Position, Shift }
import ./survey { Survey }
import ./tracing { OldPoint, OldPoints }

// A shorter move would print as 0.000.
const smallest_move = 0.0005

// A shift is from the old module's position to the survey's.
pub type Change = moved(Shift) | lost_elevation(Shift) | held | refused | struck

pub data Move {
  number: PointNumber,
  description: Text,
  was: Position,
  change: Change,
  causes: List<Cause>,
}

// `moves` is in the order of the points' numbers. `overwritten` has the causes of each overwritten
// point that a cause is carried through, in the order of their lines.
pub data Comparison { point_count: Size, moves: List<Move>, overwritten: Map<Stored, List<Cause>> }

fn change_between(was: Position, now: Position?) -> Change? {
  some(position) = now else return :held
  shift = Shift.between(was, position)
  if position.elevation is none { return :lost_elevation(shift) }
  if shift.distance() >= smallest_move { :moved(shift) } else { none }
}

// At least half of any move is on the plan or in elevation, so this leaves it a cause.
fn visible_gap(was: Position, now: Position?) -> Gap { Gap.between(was, now, smallest_move / 2.0) }

fn causes_of(old_point: OldPoint, now: Position?) -> List<Cause> {
  visible_gap(old_point.position, now).account(old_point.causes)
}

// Returns none if the point is where the old module had it.
fn move_of(number: PointNumber, old_point: OldPoint, survey: Survey) -> Move? {
  claim (result is none) == is_in_place(old_point.position, survey.position(number))
  claim if result is some(move) { move.number == number and is_true(move, old_point, survey) }

  (was, now) = (old_point.position, survey.position(number))
  change: Change = if survey.points.has(number) {
    try change_between(was, now)
  } else if old_point.is_struck {
    :struck
  } else {
    :refused
  }

  description = survey.points.get(number)?.description else old_point.description
  Move { number, description, was, change, causes: causes_of(old_point, now) }
}

// The figure is README.md's, and is written out so that the claims don't follow `smallest_move`.
spec fn is_in_place(was: Position, now: Position?) -> Bool {
  now is some(position)
    and position.elevation is not none
    and not (Shift.between(was, position).distance() >= 0.0005)
}

// Whether the move runs from the old module's position to the survey's, or says why there's none.
spec fn is_true(move: Move, old_point: OldPoint, survey: Survey) -> Bool {
  now = survey.position(move.number)
  identical(move.was, old_point.position) and match move.change {
    :refused => not survey.points.has(move.number) and not old_point.is_struck
    :struck => not survey.points.has(move.number) and old_point.is_struck
    :held => survey.points.has(move.number) and now is none
    :moved(shift) | :lost_elevation(shift) => now is some(position)
      and identical(shift, Shift.between(old_point.position, position))
      and (move.change is :lost_elevation(_)) == (position.elevation is none)
  }
}

// Whether these are the moves of just the points that the old module put somewhere else.
spec fn are_moves_of(moves: [Move], points: Map<PointNumber, OldPoint>, survey: Survey) -> Bool {
  (every number, old_point in points {
    is_in_place(old_point.position, survey.position(number))
      or any move in moves { move.number == number }
  })
    and every move in moves {
      points.get(move.number) is some(old_point)
        and not is_in_place(old_point.position, survey.position(move.number))
        and is_true(move, old_point, survey)
    }
}

fn moves_of(points: Map<PointNumber, OldPoint>, survey: Survey) -> List<Move> {
  claim are_moves_of(result, points, survey)

  moves = points.filter_map((number, old_point) => move_of(number, old_point, survey))
  moves.sorted_by(move => move.number)
}

// The causes that a point had before it was overwritten. They include those that it `passed` on,
// even if it was too near its place to show them, or only the `exact` trace of it has them.
fn causes_then(point: OldPoint, exact: OldPoint, passed: [Cause], survey: Survey) -> List<Cause> {
  Stored { number, line } = point.stored
  now = if survey.has_point_by(number, line) { survey.position(number) } else { none }
  var gap = visible_gap(point.position, now)
  for cause in passed { gap = gap.along_with(cause.explains) }

  slight = exact.causes.filter(cause => passed.any(named => named.fault == cause.fault))
  faults.own_first(gap.account(point.causes + slight))
}

// Adds each cause that's carried through an overwritten point to those that the point passed on.
fn note_passed(edit passed: Map<Stored, List<Cause>>, causes: [Cause], points: OldPoints) {
  for cause in causes {
    if cause.through is some(stored) and points.overwritten.has(stored) {
      passed.get_or_insert(stored, []).push_unique(cause)
    }
  }
}

fn Comparison.of(
  take moves: List<Move>,
  points: OldPoints,
  exact: OldPoints,
  survey: Survey,
) -> Comparison {
  claim identical(result.moves, moves)

  var passed = Map<Stored, List<Cause>>(), entries = List<(Stored, List<Cause>)>()
  for move in moves { note_passed(edit passed, move.causes, points) }

  // A cause only comes through an earlier line, so all that one passed on is known by its turn.
  for stored in points.overwritten.keys().sorted_by(stored => -stored.line) {
    named = passed.get(stored) else continue
    causes = causes_then(points.overwritten[stored], exact.overwritten[stored], named, survey)
    note_passed(edit passed, causes, points)
    entries.push((stored, causes))
  }

  entries.reverse()
  Comparison { point_count: points.last.size, moves, overwritten: Map.of_pairs(entries) }
}

// The old module stores every number in the book, so its points include all of the survey's.
pub fn compare(lines: [Line], survey: Survey) -> Comparison {
  claim any tracing.old_points(_, _, _) returned points {
    are_moves_of(result.moves, points.last, survey)
  }

  points = tracing.old_points(lines, survey, rounding: :usual)
  moves = moves_of(points.last, survey)
  if moves.all(move => not move.causes.is_empty()) {
    return Comparison.of(moves, points, exact: points, survey: survey)
  }

  // A very short backsight has magnified what passed for rounding. For the moves that are left with
  // no cause, and only for those, every difference counts.
  exact = tracing.old_points(lines, survey, rounding: :exact)
  explained = moves.map(move => {
    if not move.causes.is_empty() { return move }
    Move { ..move, causes: causes_of(exact.last[move.number], survey.position(move.number)) }
  })

  Comparison.of(explained, points, exact, survey)
}
