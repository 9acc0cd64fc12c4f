import ./measures { Position, format_length }

// Point 2 is due north of point 1.
pub const controls = "control 1 1000 1000 50\ncontrol 2 1100 1000 50\n"

pub fn shown(position: Position?) -> Text {
  some(placed) = position else return "nowhere"
  elevation = placed.elevation.map(format_length) else "?"
  "{format_length(placed.north)} {format_length(placed.east)} {elevation}"
}
