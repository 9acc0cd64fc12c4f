fn last_entry(text: Str) -> Entry { (parse(text).last() else panic("there's a line")).entry }

fn mistake_in(text: Str) -> Text {
  _ = parse(text) catch mistake { return "{mistake.line}: {mistake.message}" }
  "none"
}

test "each kind of line is read" {
  position = Position { north: 10.0, east: -20.5, elevation: 3.0 }
  expect last_entry(`control 1 10 -20.5 3 "#5 rebar" # found`)
    == :control(Control { number: 1, position, description: "#5 rebar" })

  expect last_entry("setup A on 1 height 1.5 target 2")
    == :setup(SetupStart { name: "A", station: 1, height: 1.5, target: 2.0 })

  expect last_entry("setup A on 1")
    == :setup(SetupStart { name: "A", station: 1, height: none, target: none })

  expect last_entry("setup A on 1\nbacksight 2 0-30-00")
    == :direction(Direction { sighted: :backsight(2), circle: 0.5 })

  expect last_entry("setup A on 1\nazimuth 90-00-00 10-00-00")
    == :direction(Direction { sighted: :azimuth(90.0), circle: 10.0 })

  observation = Observation { circle: 45.0, zenith: 90.0, slope_distance: 7.0, target: 2.5 }
  expect last_entry("setup A on 1\nshot 9 45-00-00 90-00-00 7 target 2.5")
    == :shot(Shot { number: 9, observation, description: "" })
}

test "a correction names its setup and what changes" {
  setups = "setup A on 1\nsetup B on 2\n"
  expect last_entry(setups + "correct B target 2")
    == :correction(Correction { setup: 1, target: 2.0 })

  direction = Direction { sighted: :backsight(4), circle: 0.0 }
  expect last_entry(setups + "correct A on 3 height 1 backsight 4 0-00-00")
    == :correction(Correction { setup: 0, station: 3, height: 1.0, direction })
}

test "blank lines and comments are skipped, but counted" {
  lines = parse("\u{feff}# a 5\" pipe\r\n\r\n\tsetup A on 1 # windy\r\n")
  expect lines.map(line => line.number) == [3]
  expect parse("").is_empty()
}

test "a line that can't be understood is named" {
  expect mistake_in("\nstation 1")
    == "2: a line begins with control, setup, backsight, azimuth, shot, struck, check, tolerance or correct"

  expect mistake_in("setup A on") == "1: expected a point number at the end of the line"
  expect mistake_in("setup A 1") == "1: expected 'on' and a point number after the setup's name"
  expect mistake_in("setup A on 1 traget 2") == "1: 'traget' doesn't belong here"
  expect mistake_in(`setup A on 1 "hub"`)
    == "1: only a control point, a shot or a check has a description"
  expect mistake_in(`control 1 0 0 0 "pin`) == "1: the description has no closing quote"
  expect mistake_in(`control 1 0 0 0 "pin" 2`) == "1: only a comment may follow the description"
  expect mistake_in("setup A on 1\nshot 2 45.3 90-00-00 1")
    == "2: expected a circle reading from 0-00-00 to 359-59-59.9, but found '45.3'"

  expect mistake_in("setup A on 1\nshot 2 0-00-00 90-00-00 {each(0, -1)}")
    == "2: a slope distance has to be above zero"

  expect mistake_in("setup A on 1\ncorrect A")
    == "2: expected on, height, target, backsight or azimuth"
}

test "every line's setup is beyond doubt" {
  expect mistake_in(each("shot 2 0-00-00 90-00-00 1", "backsight 2 0-00-00"))
    == "1: a setup has to come before this line"

  expect mistake_in("setup A on 1\nsetup A on 2") == "2: there's already a setup named A"
  expect mistake_in("correct A on 2\nsetup A on 1") == "1: no setup named A comes before this line"
}

test "a book with bare carriage returns isn't read as one comment" {
  expect mistake_in("# Lot 1\rcontrol 1 0 0 0\r")
    == "1: lines have to end with LF or CR LF, and not CR alone"
}

test "a check carries the last tolerance before it" {
  start = "tolerance 1 2 ppm 3\nsetup A on 1\n"
  line = "check 9 45-00-00 90-00-00 7 target 2.5 \"nail\"\n"
  observation = Observation { circle: 45.0, zenith: 90.0, slope_distance: 7.0, target: 2.5 }
  (between, tolerance) = each(
    ("", Tolerance { plan: 1.0, elevation: 2.0, ppm: 3.0 }),
    ("tolerance 0.5 0\n", Tolerance { plan: 0.5, elevation: 0.0, ppm: 0.0 }),
    ("tolerance 0 0.5 ppm 2.5\n", Tolerance { plan: 0.0, elevation: 0.5, ppm: 2.5 }),
  )

  expect last_entry(start + between + line + "tolerance 9 9")
    == :check(Check { number: 9, observation, tolerance })
}

test "a check needs a setup and a tolerance before it" {
  line = "check 2 0-00-00 90-00-00 1"
  expect mistake_in("tolerance 1 1\n{line}") == "2: a setup has to come before this line"
  expect mistake_in("setup A on 1\n{line}\ntolerance 1 1")
    == "2: a tolerance has to come before this line"
}

test "a tolerance or a check that can't be understood is named" {
  expect mistake_in("tolerance -0.001 1") == "1: a plan tolerance can't be negative"
  expect mistake_in("tolerance 1 -0.001") == "1: an elevation tolerance can't be negative"
  expect mistake_in("tolerance 1 1 ppm -1") == "1: a number of parts per million can't be negative"
  expect mistake_in("tolerance 1 1 20") == "1: '20' doesn't belong here"
  expect mistake_in("tolerance 1")
    == "1: expected an elevation tolerance such as 12.345 (under a billion) at the end of the line"

  expect mistake_in(`tolerance 1 1 "urban"`)
    == "1: only a control point, a shot or a check has a description"

  expect mistake_in("tolerance 1 1\nsetup A on 1\ncheck 2 0-00-00 90-00-00 0")
    == "3: a slope distance has to be above zero"
}

test "the rest of a struck line is read as any shot is" {
  line = "shot 9 45-00-00 90-00-00 7" + each("", " target 2.5") + each("", ` "#5 rebar" # bent`)
  :shot(shot) = last_entry("setup A on 1\n{line}") else panic("it's a shot")
  expect last_entry("setup A on 1\nstruck {line}") == :struck(shot)
}

test "a struck shot has the same mistakes as any other" {
  (before, line) = each(
    ("", "shot 9 0-00-00 90-00-00 7"),
    ("setup A on 1\n", "shot 9 0-00-00 90-00-00 0"),
    ("setup A on 1\n", "shot 9 0-00-00"),
    ("setup A on 1\n", "shot 9 0-00-00 90-00-00 7 8"),
  )

  expect mistake_in(before + line) != "none"
  expect mistake_in("{before}struck {line}") == mistake_in(before + line)
}

test "nothing but a shot can be struck" {
  line = each(
    "",
    `"nail"`,
    "control 2 0 0 0",
    "setup B on 1",
    "backsight 2 0-00-00",
    "azimuth 0-00-00 0-00-00",
    "tolerance 1 1",
    "check 1 0-00-00 90-00-00 7",
    "correct A height 1",
    "struck shot 9 0-00-00 90-00-00 7",
  )

  expect mistake_in("tolerance 1 1\nsetup A on 1\nstruck {line}") == "3: only a shot can be struck"
}
