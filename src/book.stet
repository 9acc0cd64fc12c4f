// Reads a field book. README.md describes its lines.
import ./measures { Degrees, Length, Observation, PointNumber, Position }

pub data Control { number: PointNumber, position: Position, description: Text }

pub data SetupStart { name: Text, station: PointNumber, height: Length?, target: Length? }

pub type Sighted = backsight(PointNumber) | azimuth(Degrees)

// A reference direction: what the crew sighted, and what the horizontal circle read.
pub data Direction { sighted: Sighted, circle: Degrees }

pub data Shot { number: PointNumber, observation: Observation, description: Text }

// How far a check may miss. On the plan it's also allowed `ppm` millionths of its route.
pub data Tolerance { plan: Length, elevation: Length, ppm: F64 }

// An observation of a known point, with the last tolerance that came before it.
pub data Check { number: PointNumber, observation: Observation, tolerance: Tolerance }

// New values for a setup, which is given by its place among the book's setups. What's none stays.
pub data Correction {
  setup: Size,
  station: PointNumber? = none,
  height: Length? = none,
  target: Length? = none,
  direction: Direction? = none,
}

// A direction, a shot or a check belongs to the latest setup. A struck shot is one that the office
// has withdrawn, so only the old module uses it.
pub type Entry =
  | control(Control)
  | setup(SetupStart)
  | direction(Direction)
  | shot(Shot)
  | struck(Shot)
  | check(Check)
  | correction(Correction)

pub data Line { number: Int, entry: Entry }

// A line that can't be understood. Skipping it could leave later shots on the wrong setup, so it
// spoils the whole book.
pub data Mistake { line: Int, message: Text }

// The words of one line that haven't been read yet.
type Words { line: Int, rest: Deque<Str> }

fn Words.mistake(self, take message: Text) -> Mistake { Mistake { line: @line, message } }

fn Words.read<T>(edit self, wanted: Str, parse: fn(Str) -> T?) -> T {
  word = @rest.pop_front() else fail @mistake("expected {wanted} at the end of the line")
  parse(word) else fail @mistake("expected {wanted}, but found '{word}'")
}

fn Words.word(edit self, wanted: Str) -> Text { @read(wanted, word => some(copy word)) }

fn Words.point(edit self) -> PointNumber { @read("a point number", measures.parse_point_number) }

fn Words.length(edit self, name: Str) -> Length {
  @read("{name} such as 12.345 (under a billion)", measures.parse_length)
}

fn Words.angle(edit self, name: Str) -> Degrees {
  @read("{name} from 0-00-00 to 359-59-59.9", measures.parse_angle)
}

// Reads the next word only if it's `keyword`.
fn Words.accept(edit self, keyword: Str) -> Bool {
  if @rest.first() != keyword { return false }
  _ = @rest.pop_front()
  true
}

fn Words.end(self) {
  if @rest.first() is some(extra) { fail @mistake("'{extra}' doesn't belong here") }
}

fn Words.height(edit self) -> Length? {
  if @accept("height") { @length("an instrument height") } else { none }
}

fn Words.target(edit self) -> Length? {
  if @accept("target") { @length("a target height") } else { none }
}

fn Words.direction(edit self) -> Direction? {
  sighted: Sighted = if @accept("backsight") {
    :backsight(@point())
  } else if @accept("azimuth") {
    :azimuth(@angle("an azimuth"))
  } else {
    return none
  }

  Direction { sighted, circle: @angle("a circle reading") }
}

fn Words.control(edit self, description: Str) -> Control {
  number = @point()
  north = @length("a northing")
  east = @length("an easting")
  elevation = @length("an elevation")
  Control { number, position: Position { north, east, elevation }, description }
}

fn Words.setup(edit self) -> SetupStart {
  name = @word("a setup's name")
  if not @accept("on") {
    fail @mistake("expected 'on' and a point number after the setup's name")
  }

  station = @point()
  height = @height()
  SetupStart { name, station, height, target: @target() }
}

fn Words.observation(edit self) -> Observation {
  circle = @angle("a circle reading")
  zenith = @angle("a zenith angle")
  slope_distance = @length("a slope distance")
  if slope_distance <= 0.0 { fail @mistake("a slope distance has to be above zero") }
  Observation { circle, zenith, slope_distance, target: @target() }
}

fn Words.shot(edit self, description: Str) -> Shot {
  number = @point()
  Shot { number, observation: @observation(), description }
}

fn Words.struck(edit self, description: Str) -> Shot {
  if not @accept("shot") { fail @mistake("only a shot can be struck") }
  @shot(description)
}

fn Words.allowance(edit self, name: Str) -> Length {
  allowance = @length(name)
  if allowance < 0.0 { fail @mistake("{name} can't be negative") }
  allowance
}

fn Words.tolerance(edit self) -> Tolerance {
  plan = @allowance("a plan tolerance")
  elevation = @allowance("an elevation tolerance")
  ppm = if @accept("ppm") { @allowance("a number of parts per million") } else { 0.0 }
  Tolerance { plan, elevation, ppm }
}

fn Words.check(edit self, in_force: Tolerance?) -> Check {
  tolerance = in_force else fail @mistake("a tolerance has to come before this line")
  number = @point()
  Check { number, observation: @observation(), tolerance }
}

fn Words.correction(edit self, setups: Map<Text, Size>) -> Correction {
  name = @word("a setup's name")
  setup = setups.get(name) else fail @mistake("no setup named {name} comes before this line")
  if @rest.is_empty() {
    fail @mistake("expected on, height, target, backsight or azimuth")
  }

  station: PointNumber? = if @accept("on") { @point() } else { none }
  height = @height()
  target = @target()
  Correction { setup, station, height, target, direction: @direction() }
}

fn Words.entry(
  edit self,
  description: Str?,
  setups: Map<Text, Size>,
  tolerance: Tolerance?,
) -> Entry {
  if @accept("control") { return :control(@control(description else "")) }
  if @accept("shot") { return :shot(@shot(description else "")) }
  if @accept("struck") { return :struck(@struck(description else "")) }
  if @accept("check") { return :check(@check(tolerance)) }
  if description is not none {
    fail @mistake("only a control point, a shot or a check has a description")
  }

  if @accept("setup") { return :setup(@setup()) }
  if @accept("correct") { return :correction(@correction(setups)) }
  :direction(
    @direction() else fail @mistake(
      "a line begins with control, setup, backsight, azimuth, shot, struck, check, tolerance or correct"
    )
  )
}

// Returns a line's words and its description, without any comment. A description may have a # in
// it, as in "#5 rebar".
fn split_line(line: Int, text: Str) -> (Str, Str?) {
  (before, some(quoted)) = text.cut('"') else return (text.cut('#').0, none)
  if before.has('#') { return (before.cut('#').0, none) }
  (description, some(after)) = quoted.cut('"')
    else fail Mistake { line, message: "the description has no closing quote" }

  if not after.cut('#').0.is_blank() {
    fail Mistake { line, message: "only a comment may follow the description" }
  }

  (before, description)
}

// Notes a new setup's name, or checks that a direction, a shot or a check has a setup to belong to.
fn track_setups(edit setups: Map<Text, Size>, line: Line) {
  if line.entry is :direction(_) | :shot(_) | :struck(_) | :check(_) and setups.is_empty() {
    fail Mistake { line: line.number, message: "a setup has to come before this line" }
  }

  :setup(start) = line.entry else return
  if setups.has(start.name) {
    fail Mistake { line: line.number, message: "there's already a setup named {start.name}" }
  }

  setups[start.name] = setups.size
}

// A tolerance isn't among the lines that are returned, since each check carries its own.
pub fn parse(text: Str) -> List<Line> {
  var lines = List<Line>(), setups = Map<Text, Size>(), tolerance: Tolerance? = none
  for index, line_text in text.lines() {
    number = index + 1

    // Otherwise a comment at the top of such a file would hide all of it.
    if line_text.trim_end().has('\r') {
      fail Mistake { line: number, message: "lines have to end with LF or CR LF, and not CR alone" }
    }

    (fields, description) = split_line(number, line_text)
    if fields.is_blank() and description is none { continue }

    var words = Words { line: number, rest: Deque() }
    for word in fields.words() { words.rest.push_back(word) }
    if description is none and words.accept("tolerance") {
      tolerance = words.tolerance()
      words.end()
      continue
    }

    line = Line { number, entry: words.entry(description, setups, tolerance) }
    words.end()
    track_setups(edit setups, line)
    lines.push(line)
  }

  lines
}
