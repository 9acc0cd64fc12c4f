// Reads the causes from the printed report, as a surveyor would, and compares books that should
// have the same ones. None of this needs a rule for tracing.
import random
import ./helpers { Compared, replay_of }
import ./model/drawn_books { struck_book }
import ./report

// Each entry's causes, by what a cause would call it: "point 11" or "point 11 of line 10".
type Entries = Map<Text, List<Text>>

fn entries_of(book_lines: [Text]) -> Entries {
  Compared { survey, comparison } = Compared.of(book_lines.join("\n"))
  var entries = Entries(), name = ""
  for line in report.format(survey, comparison, []).lines() {
    if line.strip_prefix("  ") is some(cause) {
      entries[name].push(cause)
    } else if line.starts_with("point") or line.starts_with("overwritten") {
      name = line.strip_prefix("overwritten: ") else line.words().list()[..2].join(" ")
      expect not entries.has(name)
      entries[name] = []
    }
  }

  entries
}

fn fault_and_route(cause: Str) -> (Str, Str?) { cause.cut_text(", carried through ") }

// The faults that a reader finds by following "carried through" back from an entry. If that leads
// in a circle, this overflows the stack and fails the test.
fn faults_behind(entries: Entries, name: Str) -> Set<Text> {
  var faults = Set<Text>()
  for cause in entries.get(name) else return faults {
    (fault, route) = fault_and_route(cause)
    faults.add(fault)
    if route is some(earlier) { faults.add_all(faults_behind(entries, earlier)) }
  }

  faults
}

test "shooting points again later hides no cause of the others" (seed: u64, again: [Bool; 8]) {
  var lines = struck_book(seed)
  before = entries_of(lines)
  var rng = random.new(seed), others = List<Text>()
  for number, is_shot_again in again {
    shot = "shot {number} 0-00-00 90-00-00 10"
    forms: List<Text> = [shot, "struck {shot}", "control {number} 0 0 0"]
    if is_shot_again { lines.push(forms[rng.below(3)]) } else { others.push("point {number}") }
  }

  after = entries_of(lines)
  for name in others {
    expect faults_behind(after, name) == faults_behind(before, name)
  }
}

test "just the lines that a cause names have entries, and each has that cause" (seed: u64) {
  entries = entries_of(struck_book(seed))
  var named = Set<Text>()
  for cause in entries.values().join([]) {
    (fault, some(route)) = fault_and_route(cause) else continue
    expect entries.get(route) is some(earlier)
      and earlier.any(other => fault_and_route(other).0 == fault)

    if route.contains(" of line ") { named.add(route) }
  }

  expect named == Set.of(entries.keys().filter(name => name.contains(" of line ")))
}

// The old module has point 8 too high and barely to one side, which a short backsight magnifies.
test "an overwritten point keeps a cause that it passed on, however slight" {
  slip = each("0.0001", "0.000000005")
  entries = entries_of([
    "control 1 0 0 0",
    "control 9 0.001 {slip} 0",
    "control 7 0.001 0 0",
    "setup A on 9 height 2 target 1",
    "azimuth 0-00-00 0-00-00",
    "shot 8 0-00-00 0-00-00 1",
    "correct A on 7 height 1",
    "setup B on 1 height 1 target 1",
    "backsight 8 0-00-00",
    "shot 4 0-00-00 90-00-00 1000",
    "control 8 0.001 0 1",
  ])

  station = "corrected station: setup A used the one first booked"
  height = "corrected instrument height: setup A used the one first booked"
  expect entries.keys() == ["point 4", "point 8 of line 6"]
  expect entries["point 4"] == ["{station}, carried through point 8 of line 6"]
  expect entries["point 8 of line 6"].sorted() == [height, station]
}

test "a slight fault that an overwritten point didn't pass on isn't among its causes" {
  entries = entries_of([
    "control 1 0 0 0",
    "control 9 0 0.0001 0",
    "setup A on 9 height 2 target 1",
    "azimuth 0-00-00 0-00-00",
    "shot 8 0-00-00 90-00-00 10",
    "correct A on 1 height 1",
    "setup B on 8 height 1 target 1",
    "azimuth 0-00-00 0-00-00",
    "shot 4 0-00-00 90-00-00 10",
    "control 8 10 0 0",
  ])

  expect entries["point 8 of line 5"]
    == ["corrected instrument height: setup A used the one first booked"]
}

// Each of these leaves the old module with the very value that the right booking gives it.
type Slip = station | backsight | no_direction_line | target_again

// Books the setup at `at` twice in a row, the first time with no shots. The second has the slip, if
// there is one. It's corrected to its own values, and again at the end, so those are the right
// ones.
fn booked_twice(lines: [Text], at: Int, slip: Slip?) -> List<Text> {
  (setup, direction) = (lines[at], lines[at + 1].trim())
  words = setup.words().list()
  (name, station, heights) = (words[1], words[3], words[4..].join(" "))
  var typed_station = station, typed_direction = direction, own_target = ""
  match slip {
    some(:station) => typed_station = "99"
    some(:backsight) => typed_direction = "backsight 99 0-00-00"
    some(:no_direction_line) => typed_direction = ""
    some(:target_again) => if setup.cut_text(" target ").1 is some(height) {
      own_target = " target {height}"
    }
    none => {}
  }

  correction = "correct {name} on {station} {direction}"
  twice: List<Text> = [
    "setup Before on {station} {heights}",
    direction,
    "setup {name} on {typed_station} {heights}",
    typed_direction,
    correction,
    "struck shot 50 0-00-00 90-00-00 1{own_target}",
  ]

  lines[..at] + twice + lines[at + 2..] + [correction]
}

// A leftover's line is left out, since that can be either of the two bookings.
fn causes_apart_from_50(book_lines: [Text]) -> List<Text> {
  var causes = List<Text>()
  for name, entry in entries_of(book_lines) {
    if name == "point 50" { continue }
    for cause in entry {
      (fault, route) = fault_and_route(cause)
      causes.push("{name}: {fault.cut_text(" from line ").0}, through {route else "nothing"}")
    }
  }

  causes
}

test "a leftover that changed nothing changes no cause" (seed: u64) {
  set_time_limit(120s)
  lines = struck_book(seed)
  for at, setup in lines[..lines.size - 1] {
    has_direction = lines[at + 1].words().first() is some("backsight" | "azimuth")
    if not setup.starts_with("setup") or not has_direction { continue }
    right = booked_twice(lines, at, none)

    // A correction can't name a point that isn't known.
    refused = replay_of(right.join("\n")).refused
    if refused.any(record => record.line.number == at + 5) { continue }
    expected = causes_apart_from_50(right)
    for slip in Slip.all {
      expect causes_apart_from_50(booked_twice(lines, at, slip)) == expected
    }
  }
}

type Leg = Int where 1 <= it <= 4
type Overwrite = control | shot | struck_shot

// From one leg of a straight traverse, a line overwrites any earlier point with any of the
// traverse's, perhaps higher. So the next setup's backsight can land on its station.
test "the one line that's wrong in a book is a cause of every move" (
  leg: Leg,
  form: Overwrite,
  is_higher: Bool,
) {
  for number in 0..=leg + 1 {
    for onto in 0..=5 {
      var lines: List<Text> = ["control 0 0 0 0", "control 1 10 0 0"], wrong_line = 0
      for at in 1..=5 {
        lines += [
          "setup S{at} on {at} height 2 target 2",
          "backsight {at - 1} {at}-00-00",
          "shot {at + 1} {at + 180}-00-00 90-00-00 10",
        ]

        if at != leg { continue }
        (circle, steps) = if onto < at { (at, at - onto) } else { (at + 180, onto - at) }
        sight = if steps == 0 { "0-00-00 1" } else { "90-00-00 {steps * 10}" }
        shot = "shot {number} {circle}-00-00 {sight}{if is_higher { " target 1" } else { "" }}"
        lines.push(match form {
          :control => "control {number} {onto * 10} 0 {if is_higher { 1 } else { 0 }}"
          :shot => shot
          :struck_shot => "struck {shot}"
        })

        wrong_line = lines.size
      }

      for _, causes in entries_of(lines) {
        expect causes.any(cause => "{cause.cut(',').0} ".contains("line {wrong_line} "))
      }
    }
  }
}

// A national grid, and the largest coordinates that a book can have.
const far_origins = [(9_000_000, 500_000), (-999_990_000, 999_990_000)]

// These books' control points are on whole numbers.
fn moved_to(lines: [Text], origin: (Int, Int)) -> List<Text> {
  lines.map(line => {
    ["control", number, north, east, elevation] = line.words().list() else return line
    (some(x), some(y)) = (north.to_int(), east.to_int()) else panic("they're whole")
    "control {number} {origin.0 + x} {origin.1 + y} {elevation}"
  })
}

test "a book has the same causes wherever its grid begins" (seed: u64) {
  lines = struck_book(seed)
  for origin in far_origins {
    expect entries_of(moved_to(lines, origin)) == entries_of(lines)
  }
}

type Bearing = Int where 0 <= it < 180
type Tenths = Int where 5 <= it <= 200

// Line 5 slides point 10 along its line from point 1. Only rounding parts that direction from the
// first, or from its azimuth, and point 11 from its second shot.
test "rounding is never a cause, but a second of arc is" (bearing: Bearing, sight: Tenths) {
  length = F64(sight) / 10.0
  struck = "struck shot: the old module stored line 14 as point 20"
  turned = "corrected direction: setup C used the one first booked"
  endings: List<(Text, Text, List<Text>)> = [
    ("backsight 10 0-00-00", "", [struck]),
    ("backsight 99 0-00-00", "correct C backsight 10 0-00-00", [struck]),
    ("backsight 10 0-00-00", "correct C azimuth {bearing}-00-00 0-00-00", [struck]),
    ("azimuth {bearing}-00-00 0-00-00", "correct C backsight 10 0-00-00", [struck]),
    ("azimuth 0-00-00 0-00-00", "correct C azimuth 0-00-01 0-00-00", [struck, turned]),
  ]

  for (direction, correction, expected) in endings {
    lines: List<Text> = [
      "control 1 0 0 100",
      "setup A on 1 height 1.5 target 1.5",
      "azimuth 0-00-00 0-00-00",
      "shot 10 {bearing}-00-00 90-00-00 {length}",
      "struck shot 10 {bearing}-00-00 90-00-00 {length + 1.0}",
      "shot 11 {bearing}-00-00 90-00-00 30",
      "shot 12 {bearing}-00-00 90-00-00 13",
      "setup B on 12 height 1.5 target 1.5",
      "azimuth {bearing}-00-00 0-00-00",
      "shot 11 0-00-00 90-00-00 17",
      "setup C on 1 height 1.5 target 1.5",
      direction,
      "shot 20 90-00-00 90-00-00 30",
      "struck shot 20 90-00-00 90-00-00 31",
      correction,
      "setup D on 11 height 1.5 target 1.5",
      "azimuth 0-00-00 0-00-00",
      "struck shot 21 0-00-00 90-00-00 30",
    ]

    for origin in far_origins {
      entries = entries_of(moved_to(lines, origin))
      expect entries["point 20"] == expected and entries == entries_of(lines)
    }
  }
}
