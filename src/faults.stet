// The ways in which the old module goes wrong, and how each is passed from point to point.
import ./measures { PointNumber, Position, Shift }

pub table Part | words: Str          | moves_plan: Bool | moves_elevation: Bool {
  station      | "station"           | true             | true
  direction    | "direction"         | true             | false
  height       | "instrument height" | false            | true
  target       | "target height"     | false            | true
}

pub type Fault =
  // `from` is the line that set the value, or none if it's the zero that the module starts with.
  | leftover(part: Part, setup: Size, from: Int?)
  | corrected(part: Part, setup: Size)
  | reused(number: PointNumber, line: Int)

// `through` is the station or the backsight that passed the fault on, if it arose earlier.
pub data Cause { fault: Fault, through: PointNumber? = none }

// A point that's overwritten can move any way, as one with the wrong station can.
fn Fault.part(self) -> Part {
  match self {
    :leftover(part, _, _) | :corrected(part, _) => part
    :reused(_, _) => :station
  }
}

fn Fault.is_like(self, other: Fault) -> Bool {
  match (self, other) {
    (:leftover(..), :leftover(..)) | (:corrected(..), :corrected(..)) => @part() == other.part()
    (:reused(..), :reused(..)) => true
    else => false
  }
}

// The respects in which the old module's position isn't the survey's.
pub data Gap { in_plan: Bool, in_elevation: Bool }

pub fn Gap.between(was: Position, now: Position?, tolerance: F64 = 0.0) -> Gap {
  shift = Shift.between(was, now else return Gap { in_plan: true, in_elevation: true })
  Gap {
    in_plan: shift.north.hypot(shift.east) > tolerance,
    in_elevation: shift.up.map(rise => rise.abs() > tolerance) else true,
  }
}

// Keeps the causes that can account for this gap.
pub fn Gap.filter(self, causes: [Cause]) -> List<Cause> {
  causes.filter(cause => {
    part = cause.fault.part()
    (@in_plan and part.moves_plan) or (@in_elevation and part.moves_elevation)
  })
}

// What a point passes on to the shots that rest on it. It's only the first of each kind, or else a
// long traverse would repeat every earlier setup's faults at every point.
pub fn passed_through(number: PointNumber, causes: [Cause]) -> List<Cause> {
  var passed = List<Cause>()
  for cause in causes {
    if passed.any(earlier => earlier.fault.is_like(cause.fault)) { continue }
    passed.push(Cause { fault: cause.fault, through: number })
  }

  passed
}

// A fault that comes through both the station and the backsight is one cause.
pub fn without_repeats(causes: [Cause]) -> List<Cause> {
  var distinct = List<Cause>()
  for cause in causes {
    if not distinct.any(earlier => earlier.fault == cause.fault) { distinct.push(cause) }
  }

  distinct
}
