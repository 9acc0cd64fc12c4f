// Follows the listed causes back through the points that the old module overwrote.
import ./faults { Cause, Stored }
import ./moves { Move, visible_gap }
import ./survey { Survey }
import ./tracing { OldPoint, OldPoints }

// The causes of each overwritten point that a cause is carried through, in the order of the book.
pub type Entries = Map<Stored, List<Cause>>

// The causes that the point would have been listed with. They're widened to take in those that the
// report has `carried` through it, even if it was too near its place to show them.
fn entry_causes(
  point: OldPoint,
  carried: [Cause],
  exact: OldPoints?,
  survey: Survey,
) -> List<Cause> {
  Stored { number, line } = point.stored
  now = if survey.has_point_by(number, line) { survey.position(number) } else { none }
  var gap = visible_gap(point.position, now)
  for cause in carried { gap = gap.along_with(cause.explains) }

  // A fault that passed for rounding here is only in the exact trace.
  exact_causes: List<Cause> = if exact is some(points) {
    points.overwritten[point.stored].causes.filter(
      cause => carried.any(named => named.fault == cause.fault)
    )
  } else {
    []
  }

  faults.own_first(gap.account(point.causes + exact_causes))
}

// Files each cause under the overwritten point that it's carried through, if there is one.
fn add_carried(edit carried: Map<Stored, List<Cause>>, causes: [Cause], points: OldPoints) {
  for cause in causes {
    if cause.through is some(stored) and points.overwritten.has(stored) {
      carried.get_or_insert(stored, []).push_unique(cause)
    }
  }
}

// `exact` is the trace that allowed for no rounding, if any of the moves took its causes from one.
pub fn walk_back(moves: [Move], points: OldPoints, exact: OldPoints?, survey: Survey) -> Entries {
  var carried = Map<Stored, List<Cause>>(), entries = List<(Stored, List<Cause>)>()
  for move in moves { add_carried(edit carried, move.causes, points) }

  // A cause only comes through an earlier line, so all that one passed on is known by its turn.
  for stored in points.overwritten.keys().sorted_by(stored => -stored.line) {
    named = carried.get(stored) else continue
    causes = entry_causes(points.overwritten[stored], named, exact, survey)
    add_carried(edit carried, causes, points)
    entries.push((stored, causes))
  }

  entries.reverse()
  Map.of_pairs(entries)
}
