// A cause has to be traceable back through points that a later line overwrote.
import random
import server/scenarios
import ./entries { Entries, entries_of, fault_and_route }
import /src/helpers { facing_north }
import /src/main { expect_report }
import /src/model/drawn_books { struck_book }

// Lines 5 to 15. Two target heights are left over in a traverse, and then D ties in from control.
const two_leftovers = """
  shot 9 45-00-00 90-00-00 20 target 2.3
  shot 10 90-00-00 90-00-00 50
  setup B on 10 height 1.5 target 1.5
  backsight 1 0-00-00
  shot 19 45-00-00 90-00-00 20 target 1.51
  shot 11 90-00-00 90-00-00 30
  setup C on 11 height 1.5 target 1.5
  backsight 10 0-00-00
  shot 20 90-00-00 90-00-00 30
  setup D on 1 height 1.5 target 1.5
  backsight 2 0-00-00

  """

test "a cause that's carried through an overwritten point leads to its line" with scenarios {
  expected = """
    line 16: refused: point 11 is already taken by line 10, which stands; this line puts it 0.002 away

    point 10 moves 0.800 (north +0.000, east +0.000, up +0.800)
      leftover target height: setup A used the one from line 5
    point 11 moves 0.002 (north -0.001, east -0.002, up +0.000)
      reused number: line 16 overwrote point 11
    point 19 moves 0.800 (north +0.000, east +0.000, up +0.800)
      leftover target height: setup A used the one from line 5, carried through point 10
    point 20 moves 0.810 (north +0.000, east +0.000, up +0.810)
      leftover target height: setup B used the one from line 9, carried through point 11 of line 10
    overwritten: point 11 of line 10
      leftover target height: setup B used the one from line 9
      leftover target height: setup A used the one from line 5, carried through point 10

    Points that differ from the old module's: 4 of 7

    """

  expect_report(facing_north + two_leftovers + "shot 11 59-02-10 90-00-00 58.312\n", expected)
}

test "one overwritten point can lead to another, though neither is listed" with scenarios {
  ties = "shot 11 59-02-10.5 90-00-00 58.3095\nshot 10 90-00-00 90-00-00 50\n"
  expected = """
    line 16: refused: point 11 is already taken by line 10, which stands; this line puts it 0.000 away
    line 17: refused: point 10 is already taken by line 6, which stands; this line puts it 0.000 away

    point 19 moves 0.800 (north +0.000, east +0.000, up +0.800)
      leftover target height: setup A used the one from line 5, carried through point 10 of line 6
    point 20 moves 0.810 (north +0.000, east +0.000, up +0.810)
      leftover target height: setup B used the one from line 9, carried through point 11 of line 10
    overwritten: point 10 of line 6
      leftover target height: setup A used the one from line 5
    overwritten: point 11 of line 10
      leftover target height: setup B used the one from line 9
      leftover target height: setup A used the one from line 5, carried through point 10 of line 6

    Points that differ from the old module's: 2 of 7

    """

  expect_report(facing_north + two_leftovers + ties, expected)
}

// The faults that a reader finds by following "carried through" back from an entry. If that leads
// in a circle, this overflows the stack and fails the test.
fn faults_behind(entries: Entries, name: Str) -> Set<Text> {
  var faults = Set<Text>()
  for cause in entries.get(name) else return faults {
    (fault, route) = fault_and_route(cause)
    faults.add(fault)
    if route is some(earlier) { faults.add_all(faults_behind(entries, earlier)) }
  }

  faults
}

test "shooting points again later hides no cause of the others" (seed: u64, again: [Bool; 8]) {
  var lines = struck_book(seed)
  before = entries_of(lines)
  var rng = random.new(seed), others = List<Text>()
  for number, is_shot_again in again {
    shot = "shot {number} 0-00-00 90-00-00 10"
    forms: List<Text> = [shot, "struck {shot}", "control {number} 0 0 0"]
    if is_shot_again { lines.push(forms[rng.below(3)]) } else { others.push("point {number}") }
  }

  after = entries_of(lines)
  for name in others {
    expect faults_behind(after, name) == faults_behind(before, name)
  }
}

test "just the lines that a cause names have entries, and each has that cause" (seed: u64) {
  entries = entries_of(struck_book(seed))
  var named = Set<Text>()
  for cause in entries.values().join([]) {
    (fault, some(route)) = fault_and_route(cause) else continue
    expect entries.get(route) is some(earlier)
      and earlier.any(other => fault_and_route(other).0 == fault)

    if route.contains(" of line ") { named.add(route) }
  }

  expect named == Set.of(entries.keys().filter(name => name.contains(" of line ")))
}

// The old module has point 8 too high and barely to one side, which a short backsight magnifies.
test "an overwritten point keeps a cause that it passed on, however slight" {
  slip = each("0.0001", "0.000000005")
  entries = entries_of([
    "control 1 0 0 0",
    "control 9 0.001 {slip} 0",
    "control 7 0.001 0 0",
    "setup A on 9 height 2 target 1",
    "azimuth 0-00-00 0-00-00",
    "shot 8 0-00-00 0-00-00 1",
    "correct A on 7 height 1",
    "setup B on 1 height 1 target 1",
    "backsight 8 0-00-00",
    "shot 4 0-00-00 90-00-00 1000",
    "control 8 0.001 0 1",
  ])

  station = "corrected station: setup A used the one first booked"
  height = "corrected instrument height: setup A used the one first booked"
  expect entries.keys() == ["point 4", "point 8 of line 6"]
  expect entries["point 4"] == ["{station}, carried through point 8 of line 6"]
  expect entries["point 8 of line 6"].sorted() == [height, station]
}

test "a slight fault that an overwritten point didn't pass on isn't among its causes" {
  entries = entries_of([
    "control 1 0 0 0",
    "control 9 0 0.0001 0",
    "setup A on 9 height 2 target 1",
    "azimuth 0-00-00 0-00-00",
    "shot 8 0-00-00 90-00-00 10",
    "correct A on 1 height 1",
    "setup B on 8 height 1 target 1",
    "azimuth 0-00-00 0-00-00",
    "shot 4 0-00-00 90-00-00 10",
    "control 8 10 0 0",
  ])

  expect entries["point 8 of line 5"]
    == ["corrected instrument height: setup A used the one first booked"]
}
