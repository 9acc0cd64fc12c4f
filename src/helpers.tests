// Openings for books, and the steps that take a book through the program.
import ./book
import ./comparison { Comparison }
import ./faults { Cause }
import ./measures { PointNumber, Position, format_length }
import ./replay { Replay }
import ./report
import ./survey { Survey }
import ./tracing

// Point 2 is due north of point 1.
pub const controls = "control 1 1000 1000 50\ncontrol 2 1100 1000 50\n"

// These are lines 1 to 5. Point 3 is due east of point 1.
pub const first_setup =
  controls + "setup A on 1 height 1.5 target 2\nbacksight 2 0-00-00\nshot 3 90-00-00 90-00-00 100\n"

// Lines 1 and 2. These are like `controls`, but higher.
pub const monuments = "control 1 1000 1000 100\ncontrol 2 1100 1000 100\n"

const setup_a = "setup A on 1 height 1.5 target 1.5\nbacksight 2 0-00-00\n"

// Lines 1 to 4.
pub const facing_north = monuments + setup_a

// Lines 1 to 5, of which this is line 3.
pub fn facing_north_with(line: Str) -> Text { "{monuments}{line}\n{setup_a}" }

pub fn shown(position: Position?) -> Text {
  some(placed) = position else return "nowhere"
  elevation = placed.elevation.map(format_length) else "?"
  "{format_length(placed.north)} {format_length(placed.east)} {elevation}"
}

pub fn replay_of(text: Str) -> Replay { Replay.of(book.parse(text)) }

// A book's comparison, and the survey that it takes to word it.
pub data Compared { survey: Survey, comparison: Comparison }

pub fn Compared.of(text: Str) -> Compared {
  lines = book.parse(text)
  survey = Replay.of(lines).survey
  Compared { comparison: comparison.compare(lines, survey), survey }
}

// As the report words them.
pub fn Compared.describe(self, causes: [Cause]) -> List<Text> {
  causes.map(cause => report.describe_cause(@survey, @comparison, cause))
}

// Where the old module has each point at the end of the book.
pub fn old_positions(text: Str) -> Map<PointNumber, Position> {
  points = tracing.old_points(book.parse(text), replay_of(text).survey, rounding: :usual).last
  Map.of_pairs(points.map((number, point) => (number, point.position)))
}
