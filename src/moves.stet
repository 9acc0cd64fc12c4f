// Finds the points that the old module put somewhere else.
import ./book { Line }
import ./measures { PointNumber, Position, Shift }
import ./old_module { OldModule }
import ./replay { Replay }

// A shorter move would print as 0.000.
const smallest_move = 0.0005

// A shift is from the old module's position to the survey's.
pub type Change = moved(Shift) | lost_elevation(Shift) | held | refused

pub data Move { number: PointNumber, description: Text, was: Position, change: Change }

// `moves` is in the order of the points' numbers.
pub data Comparison { point_count: Size, moves: List<Move> }

// A point as the old module last stored it.
data OldPoint { position: Position, description: Text }

fn change_between(was: Position, now: Position?) -> Change? {
  some(position) = now else return :held
  shift = Shift.between(was, position)
  if position.elevation is none { return :lost_elevation(shift) }
  if shift.distance() >= smallest_move { :moved(shift) } else { none }
}

fn old_points(lines: [Line]) -> Map<PointNumber, OldPoint> {
  var points = Map<PointNumber, OldPoint>()
  for index, step in OldModule.replay(lines.map(line => line.entry)) {
    position = step.stored else continue
    (number, description) = match lines[index].entry {
      :control(control) => (control.number, control.description)
      :shot(shot) => (shot.number, shot.description)
      else => panic("only a control point or a shot is stored")
    }

    points[number] = OldPoint { position, description }
  }

  points
}

// The old module stores every number in the book, so its points include all of the survey's.
pub fn compare(lines: [Line], replay: Replay) -> Comparison {
  points = old_points(lines)
  moves = points.filter_map((number, old_point) => {
    was = old_point.position
    point = replay.survey.points.get(number)
      else return Move { number, description: old_point.description, was, change: :refused }

    change = try change_between(was, replay.survey.position(number))
    Move { number, description: point.description, was, change }
  })

  Comparison { point_count: points.size, moves: moves.sorted_by(move => move.number) }
}
