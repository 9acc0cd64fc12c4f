// The older module's trigonometry without its memory: every call is given all that it uses.
// trigonometry.c answers the port.
import ./measures { Degrees, Length, Observation, Position }

pub type Aim = toward(Position) | along(Degrees)

// Where an instrument stood, and how. `circle` is what it read on its aim.
pub data Frame { station: Position, aim: Aim, circle: Degrees, height: Length?, target: Length? }

pub port Trigonometry {
  // Returns none if the aim is straight above or below the station, and so gives no direction.
  reduce(frame: Frame, observations: [Observation]) readonly -> List<Position>?
    guarded claim if result is some(positions) { positions.size == observations.size }
}

// One setup's observations, and their positions in its frame. Only this module can set the frame,
// and it recomputes the positions when it does.
pub type Reduction {
  pub readonly frame: Frame?,
  pub readonly observations: List<Observation>,
  pub readonly positions: List<Position?>,
}
  claim @positions.size == @observations.size

fn positions_in(frame: Frame?, observations: [Observation]) -> List<Position?> {
  claim result.size == observations.size

  if frame is some(known) and Trigonometry.reduce(known, observations) is some(positions) {
    return positions.map(position => some(position))
  }

  List<Position?>.filled(observations.size, none)
}

pub fn Reduction.new(frame: Frame?, observations: [Observation]) -> Reduction {
  claim identical(result.frame, frame) and identical(result.observations[..], observations)

  Reduction { frame, observations, positions: positions_in(frame, observations) }
}

// Returns where an observation falls, without keeping it.
pub fn Reduction.locate(self, observation: Observation) -> Position? {
  positions_in(@frame, [observation])[0]
}

pub fn Reduction.add(edit self, observation: Observation) {
  claim identical(@frame, old @frame)
  claim identical(@observations, old @observations + [observation])
  claim identical(@positions[..old @positions.size], (old @positions)[..])

  @positions.push(@locate(observation))
  @observations.push(observation)
}
