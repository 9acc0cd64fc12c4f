// The numbers that a survey is made of, and how a field book writes them.

// In the book's own unit, whether that's metres or feet.
pub type Length = F64 where it.is_finite()

pub type Degrees = F64 where 0.0 <= it <= 360.0
pub type PointNumber = Int where it >= 0

// A point has no elevation if a height that it needs was never booked.
pub data Position { north: Length, east: Length, elevation: Length? }

// What the instrument read. `target` is a target height for this shot alone.
pub data Observation { circle: Degrees, zenith: Degrees, slope_distance: Length, target: Length? }

// The sine is negative on face right.
pub fn Observation.plan_length(self) -> F64 { (@slope_distance * @zenith.to_radians().sin()).abs() }

// A double holds a length of this size to a ten-millionth, so sums are still good to the
// thousandths that are printed.
const length_limit = 1_000_000_000.0

fn is_digits(text: Str) -> Bool {
  not text.is_empty() and text.bytes.all(byte => byte.is_digit())
}

// Reads digits with an optional fraction, and no sign or exponent.
fn parse_decimal(text: Str) -> F64? {
  (whole, fraction) = text.cut('.')
  if not is_digits(whole) { return none }
  if fraction is some(digits) and not is_digits(digits) { return none }
  text.to_float()
}

pub fn parse_point_number(text: Str) -> PointNumber? { PointNumber.of(try text.parse_digits(10)) }

pub fn parse_length(text: Str) -> Length? {
  size = try parse_decimal(text.trim_prefix("-"))
  if size >= length_limit { return none }
  Length.of(if text.starts_with("-") { -size } else { size })
}

// Reads degrees, minutes and seconds, as in 123-45-06.5.
pub fn parse_angle(text: Str) -> Degrees? {
  [degrees_text, minutes_text, seconds_text] = text.split('-').list() else return none
  degrees = try degrees_text.parse_digits(10)
  minutes = try minutes_text.parse_digits(10)
  seconds = try parse_decimal(seconds_text)
  if degrees >= 360 or minutes >= 60 or seconds >= 60.0 { return none }
  Degrees.of(F64(degrees) + F64(minutes) / 60.0 + seconds / 3600.0)
}

pub fn round_length(length: F64) -> F64 { length.round_to(3) }

// Rounding first keeps a tiny negative number from printing as -0.000.
pub fn format_length(length: F64) -> Text { round_length(length).to_fixed(3) }

pub fn signed(length: F64) -> Text {
  text = format_length(length)
  if text.starts_with("-") { text } else { "+{text}" }
}

// How far one position is from another. `up` is none unless both have an elevation.
pub data Shift { north: F64, east: F64, up: F64? }

pub fn Shift.between(from: Position, to: Position) -> Shift {
  up: F64? = if (from.elevation, to.elevation) is (some(low), some(high)) {
    high - low
  } else {
    none
  }

  Shift { north: to.north - from.north, east: to.east - from.east, up }
}

pub fn Shift.plan_distance(self) -> F64 { @north.hypot(@east) }

// In three dimensions, or on the plan if there's no difference in elevation to be had.
pub fn Shift.distance(self) -> F64 {
  level = @plan_distance()
  if @up is some(rise) { level.hypot(rise) } else { level }
}
