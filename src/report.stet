// Words the comparison for a surveyor.
import printf
import ./comparison { Comparison }
import ./faults { Cause, Stored }
import ./measures { Position, Shift, format_length, signed }
import ./moves { Move }
import ./notices { Notice }
import ./survey { Survey }

fn format_shift(shift: Shift) -> Text {
  up = shift.up.map(rise => ", up {signed(rise)}") else ""
  "{format_length(shift.distance())} (north {signed(shift.north)}, east {signed(shift.east)}{up})"
}

fn format_plan(position: Position) -> Text {
  "north {format_length(position.north)}, east {format_length(position.east)}"
}

fn describe_move(move: Move) -> Text {
  label = if move.description.is_empty() { "" } else { " \"{move.description}\"" }
  change = match move.change {
    :moved(shift) => "moves {format_shift(shift)}"
    :lost_elevation(shift) => "has no elevation, and on the plan moves {format_shift(shift)}"
    :held => "is held; the old module put it at {format_plan(move.was)}"
    :refused => "is refused; the old module put it at {format_plan(move.was)}"
    :struck => "is struck; the old module put it at {format_plan(move.was)}"
  }

  "point {move.number}{label} {change}"
}

// The number alone stands for the point as the old module last stored it.
fn describe_stored(comparison: Comparison, stored: Stored) -> Text {
  line = if comparison.overwritten.has(stored) { " of line {stored.line}" } else { "" }
  "point {stored.number}{line}"
}

pub fn describe_cause(survey: Survey, comparison: Comparison, cause: Cause) -> Text {
  fault = match cause.fault {
    :leftover(part, setup, from) => {
      origin =
        from.map(line => "the one from line {line}") else "the zero that the module starts with"
      "leftover {part.words}: setup {survey.setups[setup].name} used {origin}"
    }
    :corrected(part, setup) => {
      "corrected {part.words}: setup {survey.setups[setup].name} used the one first booked"
    }
    :reused(number, line) => "reused number: line {line} overwrote point {number}"
    :struck(number, line) => "struck shot: the old module stored line {line} as point {number}"
  }

  stored = cause.through else return fault
  "{fault}, carried through {describe_stored(comparison, stored)}"
}

pub fn format(survey: Survey, comparison: Comparison, notices: [Notice]) -> Text {
  var lines = notices.map(notice => notice.shown())
  if not notices.is_empty() { lines.push("") }
  for move in comparison.moves {
    lines.push(describe_move(move))
    for cause in move.causes { lines.push("  {describe_cause(survey, comparison, cause)}") }
  }

  for stored, causes in comparison.overwritten {
    lines.push("overwritten: {describe_stored(comparison, stored)}")
    for cause in causes { lines.push("  {describe_cause(survey, comparison, cause)}") }
  }

  if not comparison.moves.is_empty() { lines.push("") }
  lines.push(
    "Points that differ from the old module's: {comparison.moves.size} of {comparison.point_count}"
  )
  lines.map(line => printf.replace_control_chars(line) + "\n").join("")
}
