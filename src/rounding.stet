// Decides which differences are only rounding, and so aren't causes. README.md gives the figures.
import ./faults { Gap }
import ./measures { Position }

// Near the origin, two lengths or two angles in degrees count as the same within `limit`.
pub table Rounding | limit: F64 {
  usual            | 1e-8
  exact            | 0.0
}

// In degrees. `slack` is how far the rounding of the coordinates behind it could have turned it.
pub data Azimuth { degrees: F64, slack: F64 }

// A double holds a large coordinate less finely, so each million adds the limit again.
fn Rounding.extra_at(self, position: Position) -> F64 {
  @limit * max(position.north.abs(), position.east.abs()) / 1e6
}

// The slack in an azimuth that's taken along a sight of this length.
pub fn Rounding.slack(self, station: Position, length: F64) -> F64 {
  (@extra_at(station) / length).to_degrees()
}

// How two positions differ, beyond the rounding of coordinates as large as `place`'s.
pub fn Rounding.gap_at(self, place: Position, was: Position?, now: Position?) -> Gap {
  Gap.between(was, now, @limit + @extra_at(place))
}

pub fn Rounding.gap(self, was: Position, now: Position?) -> Gap { @gap_at(was, was, now) }

pub fn Rounding.is_same_height(self, a: F64, b: F64) -> Bool { (a - b).abs() < @limit }

// In degrees, the short way round.
fn angle_between(a: F64, b: F64) -> F64 { (a - b - 360.0 * ((a - b) / 360.0).round()).abs() }

pub fn Rounding.is_same_azimuth(self, a: Azimuth, b: Azimuth) -> Bool {
  a.degrees == b.degrees or angle_between(a.degrees, b.degrees) < @limit + a.slack + b.slack
}
