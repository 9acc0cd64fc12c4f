import ./measures { Position, format_length }

// Point 2 is due north of point 1.
pub const controls = "control 1 1000 1000 50\ncontrol 2 1100 1000 50\n"

pub fn shown(position: Position?) -> Text {
  some(placed) = position else return "nowhere"
  elevation = placed.elevation.map(format_length) else "?"
  "{format_length(placed.north)} {format_length(placed.east)} {elevation}"
}

// These are lines 1 to 5. Point 3 is due east of point 1.
pub const first_setup =
  controls + "setup A on 1 height 1.5 target 2\nbacksight 2 0-00-00\nshot 3 90-00-00 90-00-00 100\n"
