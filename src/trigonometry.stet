// The older module's trigonometry without its memory: every call is given all that it uses.
// trigonometry.c answers the port.
import ./measures { Degrees, Length, Observation, Position }

pub type Aim = toward(Position) | along(Degrees)

// Where an instrument stood, and how. `circle` is what it read on its aim.
pub data Frame { station: Position, aim: Aim, circle: Degrees, height: Length?, target: Length? }

pub port Trigonometry {
  // Returns none if the aim is straight above or below the station, and so gives no direction.
  reduce(frame: Frame, observations: [Observation]) readonly -> List<Position>?
    guarded claim if result is some(positions) { positions.size == observations.size }
}

// One setup's observations, and their positions in its frame.
pub type Reduction {
  pub readonly frame: Frame?,
  pub readonly observations: List<Observation>,
  pub readonly positions: List<Position?>,
}
  claim @positions.size == @observations.size

  // Another frame takes a new Reduction, so positions can't be left over from the last one.
  claim every method { identical(@frame, old @frame) }

// Whether the C code was given this frame and these observations, and answered with these
// positions. A claim can't ask it again, since nothing guarantees that foreign code repeats itself.
spec fn was_reduced(frame: Frame?, observations: [Observation], positions: [Position?]) -> Bool {
  positions.size == observations.size
    and if frame is some(known) {
      any Trigonometry.reduce(given, seen) returned answer {
        identical(given, known)
          and identical(seen, observations)
          and every at, position in positions { identical(position, answer?.get(at)) }
      }
    } else {
      every position in positions { position is none }
    }
}

fn positions_in(frame: Frame?, observations: [Observation]) -> List<Position?> {
  claim was_reduced(frame, observations, result)

  if frame is some(known) and Trigonometry.reduce(known, observations) is some(positions) {
    return positions.map(position => some(position))
  }

  List<Position?>.filled(observations.size, none)
}

pub fn Reduction.new(frame: Frame?, observations: [Observation]) -> Reduction {
  claim identical(result.frame, frame) and identical(result.observations[..], observations)
  claim was_reduced(frame, observations, result.positions)

  Reduction { frame, observations, positions: positions_in(frame, observations) }
}

// Returns where an observation falls, without keeping it.
pub fn Reduction.locate(self, observation: Observation) -> Position? {
  claim was_reduced(@frame, [observation], [result])

  positions_in(@frame, [observation])[0]
}

pub fn Reduction.add(edit self, observation: Observation) {
  claim identical(@observations, old @observations + [observation])
  claim identical(@positions[..old @positions.size], (old @positions)[..])
  claim was_reduced(@frame, [observation], @positions[old @positions.size..])

  @positions.push(@locate(observation))
  @observations.push(observation)
}
