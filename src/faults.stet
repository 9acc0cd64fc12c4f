// The ways in which the old module goes wrong, and how each is passed from point to point.
import ./measures { PointNumber, Position, Shift }

pub table Part | words: Str          | moves_plan: Bool | moves_elevation: Bool {
  station      | "station"           | true             | true
  direction    | "direction"         | true             | false
  height       | "instrument height" | false            | true
  target       | "target height"     | false            | true
}

pub type Fault =
  // `from` is the line that set the value, or none if it's the zero that the module starts with.
  | leftover(part: Part, setup: Size, from: Int?)
  | corrected(part: Part, setup: Size)
  | reused(number: PointNumber, line: Int)
  | struck(number: PointNumber, line: Int)

// A point as one line stored it in the old module. A later line may overwrite it.
pub data Stored { number: PointNumber, line: Int }

// `through` is the station or the backsight that passed the fault on, if it arose earlier.
pub data Cause { fault: Fault, explains: Gap, through: Stored? = none }

pub fn Cause.new(fault: Fault) -> Cause {
  explains = match fault {
    :leftover(part, _, _) | :corrected(part, _) => Gap {
      in_plan: part.moves_plan,
      in_elevation: part.moves_elevation,
    }
    :reused(_, _) | :struck(_, _) => Gap { in_plan: true, in_elevation: true }
  }

  Cause { fault, explains }
}

fn Fault.is_like(self, other: Fault) -> Bool {
  match (self, other) {
    (:leftover(a, ..), :leftover(b, ..)) | (:corrected(a, _), :corrected(b, _)) => a == b
    (:reused(..), :reused(..)) | (:struck(..), :struck(..)) => true
    else => false
  }
}

// The respects in which the old module's position isn't the survey's.
pub data Gap { in_plan: Bool, in_elevation: Bool }

// What can't be measured counts as a gap.
pub fn Gap.between(was: Position?, now: Position?, limit: F64) -> Gap {
  (some(from), some(to)) = (was, now) else return Gap { in_plan: true, in_elevation: true }
  shift = Shift.between(from, to)
  Gap {
    in_plan: shift.north.hypot(shift.east) > limit,
    in_elevation: shift.up.map(rise => rise.abs() > limit) else true,
  }
}

fn Gap.is_empty(self) -> Bool { not @in_plan and not @in_elevation }

fn Gap.within(self, other: Gap) -> Gap {
  Gap { in_plan: @in_plan and other.in_plan, in_elevation: @in_elevation and other.in_elevation }
}

pub fn Gap.along_with(self, other: Gap) -> Gap {
  Gap { in_plan: @in_plan or other.in_plan, in_elevation: @in_elevation or other.in_elevation }
}

fn Gap.without(self, other: Gap) -> Gap {
  @within(Gap { in_plan: not other.in_plan, in_elevation: not other.in_elevation })
}

// Keeps the causes that can account for this gap. From here on, they account for nothing else.
pub fn Gap.filter(self, causes: [Cause]) -> List<Cause> {
  causes.filter_map(cause => {
    explains = cause.explains.within(self)
    if explains.is_empty() { none } else { Cause { ..cause, explains } }
  })
}

// Of the faults that match, keeps the first on the plan and the first in elevation.
fn first_of_each(causes: [Cause], is_match: fn(Fault, Fault) -> Bool) -> List<Cause> {
  var kept = List<Cause>()
  for cause in causes {
    var explains = cause.explains
    for earlier in kept {
      if is_match(earlier.fault, cause.fault) { explains = explains.without(earlier.explains) }
    }

    if not explains.is_empty() { kept.push(Cause { ..cause, explains }) }
  }

  kept
}

// What a point passes on to the shots that rest on it. It's only the first of each kind, or else a
// long traverse would repeat every earlier setup's faults at every point.
pub fn passed_through(point: Stored, causes: [Cause]) -> List<Cause> {
  first_of_each(causes, (a, b) => a.is_like(b)).map(cause => Cause { ..cause, through: point })
}

pub fn own_first(causes: [Cause]) -> List<Cause> {
  causes.sorted_by(cause => cause.through is not none)
}

// A fault that comes through both the station and the backsight is kept for the first that it fits.
pub fn without_repeats(causes: [Cause]) -> List<Cause> { first_of_each(causes, (a, b) => a == b) }

// The causes to give for a move. A fault is named once, even if it reached the plan by one route
// and the elevation by another.
pub fn Gap.account(self, causes: [Cause]) -> List<Cause> {
  var named = List<Cause>()
  for cause in @filter(causes) {
    if not named.any(earlier => earlier.fault == cause.fault) { named.push(cause) }
  }

  named
}
