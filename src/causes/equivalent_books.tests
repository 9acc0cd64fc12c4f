// Compares books that should have the same causes, which needs no rule for tracing.
import ./entries { entries_of, fault_and_route }
import /src/helpers { replay_of }
import /src/model/drawn_books { struck_book }

// Each of these leaves the old module with the very value that the right booking gives it.
type Slip = station | backsight | no_direction_line | target_again

// Books the setup at `at` twice in a row, the first time with no shots. The second has the slip, if
// there is one. It's corrected to its own values, and again at the end, so those are the right
// ones.
fn booked_twice(lines: [Text], at: Int, slip: Slip?) -> List<Text> {
  (setup, direction) = (lines[at], lines[at + 1].trim())
  words = setup.words().list()
  (name, station, heights) = (words[1], words[3], words[4..].join(" "))
  var typed_station = station, typed_direction = direction, own_target = ""
  match slip {
    some(:station) => typed_station = "99"
    some(:backsight) => typed_direction = "backsight 99 0-00-00"
    some(:no_direction_line) => typed_direction = ""
    some(:target_again) => if setup.cut_text(" target ").1 is some(height) {
      own_target = " target {height}"
    }
    none => {}
  }

  correction = "correct {name} on {station} {direction}"
  twice: List<Text> = [
    "setup Before on {station} {heights}",
    direction,
    "setup {name} on {typed_station} {heights}",
    typed_direction,
    correction,
    "struck shot 50 0-00-00 90-00-00 1{own_target}",
  ]

  lines[..at] + twice + lines[at + 2..] + [correction]
}

// A leftover's line is left out, since that can be either of the two bookings.
fn causes_apart_from_50(book_lines: [Text]) -> List<Text> {
  var causes = List<Text>()
  for name, entry in entries_of(book_lines) {
    if name == "point 50" { continue }
    for cause in entry {
      (fault, route) = fault_and_route(cause)
      causes.push("{name}: {fault.cut_text(" from line ").0}, through {route else "nothing"}")
    }
  }

  causes
}

test "a leftover that changed nothing changes no cause" (seed: u64) {
  set_time_limit(120s)
  lines = struck_book(seed)
  for at, setup in lines[..lines.size - 1] {
    has_direction = lines[at + 1].words().first() is some("backsight" | "azimuth")
    if not setup.starts_with("setup") or not has_direction { continue }
    right = booked_twice(lines, at, none)

    // A correction can't name a point that isn't known.
    refused = replay_of(right.join("\n")).refused
    if refused.any(record => record.line.number == at + 5) { continue }
    expected = causes_apart_from_50(right)
    for slip in Slip.all {
      expect causes_apart_from_50(booked_twice(lines, at, slip)) == expected
    }
  }
}

// A national grid, and the largest coordinates that a book can have.
const far_origins = [(9_000_000, 500_000), (-999_990_000, 999_990_000)]

// These books' control points are on whole numbers.
fn moved_to(lines: [Text], origin: (Int, Int)) -> List<Text> {
  lines.map(line => {
    ["control", number, north, east, elevation] = line.words().list() else return line
    (some(x), some(y)) = (north.to_int(), east.to_int()) else panic("they're whole")
    "control {number} {origin.0 + x} {origin.1 + y} {elevation}"
  })
}

test "a book has the same causes wherever its grid begins" (seed: u64) {
  lines = struck_book(seed)
  for origin in far_origins {
    expect entries_of(moved_to(lines, origin)) == entries_of(lines)
  }
}

type Bearing = Int where 0 <= it < 180
type Tenths = Int where 5 <= it <= 200

// Line 5 slides point 10 along its line from point 1. Only rounding parts that direction from the
// first, or from its azimuth, and point 11 from its second shot.
test "rounding is never a cause, but a second of arc is" (bearing: Bearing, sight: Tenths) {
  length = F64(sight) / 10.0
  struck = "struck shot: the old module stored line 14 as point 20"
  turned = "corrected direction: setup C used the one first booked"
  endings: List<(Text, Text, List<Text>)> = [
    ("backsight 10 0-00-00", "", [struck]),
    ("backsight 99 0-00-00", "correct C backsight 10 0-00-00", [struck]),
    ("backsight 10 0-00-00", "correct C azimuth {bearing}-00-00 0-00-00", [struck]),
    ("azimuth {bearing}-00-00 0-00-00", "correct C backsight 10 0-00-00", [struck]),
    ("azimuth 0-00-00 0-00-00", "correct C azimuth 0-00-01 0-00-00", [struck, turned]),
  ]

  for (direction, correction, expected) in endings {
    lines: List<Text> = [
      "control 1 0 0 100",
      "setup A on 1 height 1.5 target 1.5",
      "azimuth 0-00-00 0-00-00",
      "shot 10 {bearing}-00-00 90-00-00 {length}",
      "struck shot 10 {bearing}-00-00 90-00-00 {length + 1.0}",
      "shot 11 {bearing}-00-00 90-00-00 30",
      "shot 12 {bearing}-00-00 90-00-00 13",
      "setup B on 12 height 1.5 target 1.5",
      "azimuth {bearing}-00-00 0-00-00",
      "shot 11 0-00-00 90-00-00 17",
      "setup C on 1 height 1.5 target 1.5",
      direction,
      "shot 20 90-00-00 90-00-00 30",
      "struck shot 20 90-00-00 90-00-00 31",
      correction,
      "setup D on 11 height 1.5 target 1.5",
      "azimuth 0-00-00 0-00-00",
      "struck shot 21 0-00-00 90-00-00 30",
    ]

    for origin in far_origins {
      entries = entries_of(moved_to(lines, origin))
      expect entries["point 20"] == expected and entries == entries_of(lines)
    }
  }
}
