// Compares a survey with the old module's replay of the same book.
import ./book { Line }
import ./measures { PointNumber }
import ./moves { Move }
import ./overwritten
import ./survey { Survey }
import ./tracing { OldPoint, OldPoints }

pub data Comparison { point_count: Size, moves: List<Move>, overwritten: overwritten.Entries }

// Gives a move that has no cause those of the exact trace, and leaves any other as it is.
fn explained(move: Move, exact: Map<PointNumber, OldPoint>, survey: Survey) -> Move {
  claim identical(result, Move { ..move, causes: result.causes })

  if not move.causes.is_empty() { return move }
  Move { ..move, causes: moves.causes_of(exact[move.number], survey.position(move.number)) }
}

// The old module stores every number in the book, so its points include all of the survey's.
pub fn compare(lines: [Line], survey: Survey) -> Comparison {
  claim any tracing.old_points(_, _, _) returned points {
    moves.are_moves_of(result.moves, points.last, survey)
  }

  points = tracing.old_points(lines, survey, rounding: :usual)
  var listed = moves.list(points.last, survey), exact: OldPoints? = none

  // A very short backsight can magnify what passed for rounding, and so leave a move with no cause.
  if listed.any(move => move.causes.is_empty()) {
    retraced = tracing.old_points(lines, survey, rounding: :exact)
    listed = listed.map(move => explained(move, retraced.last, survey))
    exact = retraced
  }

  entries = overwritten.walk_back(listed, points, exact, survey)
  Comparison { point_count: points.last.size, moves: listed, overwritten: entries }
}
