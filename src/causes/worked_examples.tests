// Small books for each rule of the causes, with the answers worked out by hand.
import server/scenarios
import /src/helpers { Compared, controls, facing_north, first_setup }
import /src/main { expect_report }

// Returns each listed point's causes, after its number.
fn causes_in(text: Str) -> List<Text> {
  compared = Compared.of(text)
  compared.comparison.moves.flat_map(move => {
    compared.describe(move.causes).map(cause => "{move.number} {cause}")
  })
}

// The lines are numbered from 6.
fn causes_after(more: [Text]) -> List<Text> { causes_in(first_setup + more.join("\n")) }

fn setup_line(name: Str, station: Int) -> Text { "setup {name} on {station} height 1.5 target 2" }
fn sight(number: Int) -> Text { "backsight {number} 0-00-00" }
fn shoot(number: Int) -> Text { "shot {number} 30-00-00 90-00-00 10" }

test "a leftover station" {
  expect causes_after([setup_line("B", 99), sight(2), shoot(4), each("", "correct B on 3")])
    == ["4 leftover station: setup B used the one from line 3"]
}

test "a leftover direction" {
  backsight = each("", sight(99), sight(3), "correct B backsight 1 0-00-00")
  expect causes_after([setup_line("B", 3), backsight, shoot(4)])
    == ["4 leftover direction: setup B used the one from line 4"]
}

test "leftover heights" {
  expect causes_after(["setup B on 3", sight(1), shoot(4)]) == [
    "4 leftover instrument height: setup B used the one from line 3",
    "4 leftover target height: setup B used the one from line 3",
  ]

  expect causes_after([shoot(4) + " target 3", shoot(5)])
    == ["5 leftover target height: setup A used the one from line 6"]

  expect causes_in(controls + "setup A on 1 target 2\n{sight(2)}\n{shoot(3)}")
    == ["3 leftover instrument height: setup A used the zero that the module starts with"]
}

test "each kind of correction" {
  (change, part) = each(
    ("on 9", "station"),
    ("backsight 2 1-00-00", "direction"),
    ("azimuth 1-00-00 0-00-00", "direction"),
    ("height 1", "instrument height"),
    ("target 1", "target height"),
  )

  expect causes_after(["control 9 0 0 0", "correct A {change}"])
    == ["3 corrected {part}: setup A used the one first booked"]
}

test "an overwritten backsight is blamed for the shots that it turns" {
  expect causes_after([shoot(2), setup_line("B", 3), sight(2), shoot(4)]) == [
    "2 reused number: line 6 overwrote point 2",
    "4 reused number: line 6 overwrote point 2, carried through point 2",
  ]
}

test "a height is carried through a station, but not through a backsight" {
  on_3 = [setup_line("B", 3), sight(1), shoot(4)]
  sighting_3 = [setup_line("C", 1), sight(3), shoot(5)]
  expect causes_after(on_3[..] + sighting_3 + ["correct A height 1", "correct C target 1"]) == [
    "3 corrected instrument height: setup A used the one first booked",
    "4 corrected instrument height: setup A used the one first booked, carried through point 3",
    "5 corrected target height: setup C used the one first booked",
  ]
}

test "a correction that comes to the same direction isn't blamed" {
  expect causes_after(["correct A height 1 azimuth 10-00-00 10-00-00"])
    == ["3 corrected instrument height: setup A used the one first booked"]
}

test "a point passes on only its nearest fault of a kind" {
  traverse = [
    "setup B on 3 target 2",
    sight(1),
    shoot(4),
    "setup C on 4 target 2",
    sight(3),
    shoot(5),
  ]
  expect causes_after(traverse[..] + [setup_line("D", 5), sight(4), shoot(6)]) == [
    "4 leftover instrument height: setup B used the one from line 3",
    "5 leftover instrument height: setup C used the one from line 3",
    "5 leftover instrument height: setup B used the one from line 3, carried through point 4",
    "6 leftover instrument height: setup C used the one from line 3, carried through point 5",
  ]
}

// The old module has point 5 from a refused shot. The survey only gets one from the control line.
test "a correction onto a later point with the booked number is the cause" {
  refused = [setup_line("B", 1), "shot 5 0-00-00 90-00-00 10"]
  on_5 = [setup_line("C", 5), "azimuth 0-00-00 0-00-00", shoot(6)]
  expect causes_after(refused[..] + on_5 + ["control 5 1010 1000 60", "correct C on 5"])
    == ["6 corrected station: setup C used the one first booked"]

  sighting_5 = [setup_line("C", 3), sight(5), shoot(6)]
  expect causes_after(refused[..] + sighting_5 + ["control 5 0 0 0", "correct C {sight(5)}"])
    == ["6 corrected direction: setup C used the one first booked"]
}

// Point 9 is point 1, levelled again.
test "a station that's only higher isn't blamed for a turn" {
  sighting_3 = [setup_line("B", 2), sight(3), shoot(4)]
  corrections: List<Text> = ["control 9 1000 1000 51", "correct A on 9 backsight 2 1-00-00"]
  expect causes_after(sighting_3[..] + corrections) == [
    "3 corrected station: setup A used the one first booked",
    "3 corrected direction: setup A used the one first booked",
    "4 corrected direction: setup A used the one first booked, carried through point 3",
  ]
}

test "a nearer fault in elevation doesn't hide one of its kind on the plan" {
  sighting_3 = [setup_line("B", 2), sight(3), shoot(4)]
  on_4 = [setup_line("C", 4), "azimuth 0-00-00 0-00-00", shoot(5)]
  corrections: List<Text> = [
    "control 8 990 1000 50",
    "control 9 1100 1000 51",
    "correct A on 8",
    "correct B on 9",
  ]
  expect causes_after(sighting_3[..] + on_4 + corrections).filter(cause => cause.starts_with("5"))
    == [
      "5 corrected station: setup B used the one first booked, carried through point 4",
      "5 corrected station: setup A used the one first booked, carried through point 4",
    ]
}

// Setup A's correction slides point 3 along, and then B stands on it and C on B's shot.
fn causes_past(b_direction: Str, b_correction: Str) -> List<Text> {
  on_3 = [setup_line("B", 3), b_direction, b_correction, shoot(4)]
  on_4 = [setup_line("C", 4), "azimuth 0-00-00 0-00-00", shoot(5)]
  causes_after(on_3[..] + on_4 + ["control 9 1001 1000 50", "correct A on 9"])
}

const slid: List<Text> = [
  "3 corrected station: setup A used the one first booked",
  "4 corrected station: setup A used the one first booked, carried through point 3",
  "5 corrected station: setup A used the one first booked, carried through point 4",
]

test "a direction that comes to the right one isn't blamed for another fault's move" {
  booked = each("", sight(99), "azimuth 0-00-00 0-00-00")
  expect causes_past(booked, "correct B azimuth 10-00-00 10-00-00") == slid
}

test "a shot before the direction is blamed on the leftover, even if that was right" {
  expect causes_after([setup_line("B", 1), shoot(4), sight(2)])
    == ["4 leftover direction: setup B used the one from line 4"]
}

test "a direction is the same after a whole turn, or if only rounding parts them" {
  (booked, corrected) = each(
    ("azimuth 350-00-00 0-00-00", "azimuth 0-00-00 10-00-00"),
    ("azimuth 71-12-40 0-00-00", "azimuth 271-19-47 200-07-07"),
  )

  expect causes_past(booked, "correct B {corrected}") == slid
}

test "faults that cancel aren't passed on" {
  on_3 = [setup_line("B", 3), sight(1), shoot(4), "correct B height 1"]
  heights = each("height 2.5 target 3", "height 14.6 target 15.1")  // The second leaves rounding.
  expect causes_after(on_3[..] + ["correct A {heights}"])
    == ["4 corrected instrument height: setup B used the one first booked"]
}

test "heights that cancel in one setup aren't blamed, and don't hide an earlier fault" {
  on_3 = [setup_line("B", 3), sight(1), shoot(4), "correct B height 1.6 target 2.1"]
  on_4 = [setup_line("C", 4), sight(3), shoot(5)]
  expect causes_after(on_3[..] + on_4 + ["correct A height 2.5"]) == [
    "3 corrected instrument height: setup A used the one first booked",
    "4 corrected instrument height: setup A used the one first booked, carried through point 3",
    "5 corrected instrument height: setup A used the one first booked, carried through point 4",
  ]
}

test "a shot that's entered twice isn't blamed, and doesn't hide an earlier reuse" {
  on_3 = [setup_line("B", 3), sight(1), shoot(4), shoot(4)]
  on_4 = [setup_line("C", 4), sight(3), shoot(5)]
  overwrite: List<Text> = ["control 3 1000 1150 49.5"]
  expect causes_after(overwrite + on_3 + on_4) == [
    "3 reused number: line 6 overwrote point 3",
    "4 reused number: line 6 overwrote point 3, carried through point 3",
    "5 reused number: line 6 overwrote point 3, carried through point 4",
  ]
}

test "a move that a short backsight magnifies from almost nothing still has its cause" {
  marks: List<Text> = ["control 8 1000.001 1000 50", "control 8 1000.001 1000.000000005 50"]
  expect causes_after(marks + [setup_line("B", 1), sight(8), "shot 4 0-00-00 90-00-00 1000"])
    == ["4 reused number: line 7 overwrote point 8, carried through point 8"]
}

test "a magnified move doesn't bring false causes to the other points" {
  marks: List<Text> = ["control 8 1000.001 1000 50", "control 8 1000.001 1000.000000005 50"]
  sighting_8 = [setup_line("B", 1), sight(8), "shot 4 0-00-00 90-00-00 1000"]
  slide: List<Text> = ["control 9 1001 1000 50", "correct A on 9 azimuth 0-00-00 0-00-00"]
  expect causes_after(marks + sighting_8 + slide) == [
    "3 corrected station: setup A used the one first booked",
    "4 reused number: line 7 overwrote point 8, carried through point 8",
  ]
}

// The correction leaves point 3 where it was on the plan, but raises it.
test "a fault that comes by the station in elevation and by the backsight on the plan is one cause" {
  book_lines: List<Text> = [shoot(4), setup_line("B", 3), sight(4), shoot(5)]
  correction: List<Text> = ["control 9 1000 1200 51", "correct A on 9 azimuth 180-00-00 0-00-00"]
  expect causes_after(book_lines + correction).filter(cause => cause.starts_with("5")) == [
    "5 corrected station: setup A used the one first booked, carried through point 3",
    "5 corrected direction: setup A used the one first booked, carried through point 4",
  ]
}

fn strike(number: Int) -> Text { "struck {shoot(number)}" }

test "a struck shot comes before its line's other causes" {
  expect causes_after(["setup B on 3 target 2", sight(1), strike(4)]) == [
    "4 struck shot: the old module stored line 8 as point 4",
    "4 leftover instrument height: setup B used the one from line 3",
  ]
}

test "a struck shot on a taken number is only blamed where it misses" {
  again: List<Text> = ["struck shot 3 90-00-00 90-00-00 100"]
  expect causes_after(again).is_empty()
  expect causes_after(again + ["correct A height 1"])
    == ["3 corrected instrument height: setup A used the one first booked"]

  // It's only lower, so it turns nothing.
  lower: List<Text> = ["struck shot 3 90-00-00 90-00-00 100 target 3"]
  expect causes_after(lower + [setup_line("B", 2), sight(3), shoot(4), "correct B height 1"]) == [
    "3 struck shot: the old module stored line 6 as point 3",
    "4 corrected instrument height: setup B used the one first booked",
  ]
}

test "a struck shot before the direction is only blamed on the leftover if that was wrong" {
  struck = "4 struck shot: the old module stored line 7 as point 4"
  expect causes_after([setup_line("B", 1), strike(4), sight(2)]) == [struck]
  expect causes_after([setup_line("B", 1), strike(4), sight(3)])
    == [struck, "4 leftover direction: setup B used the one from line 4"]
}

test "a setup that named a struck shot is held for it, even if it's later taken again exactly" {
  (station, backsight) = each((4, 1), (1, 4))
  naming_4 = [setup_line("B", station), sight(backsight), shoot(5)]
  again: List<Text> = [setup_line("C", 1), sight(2), shoot(4)]
  expect causes_after([strike(4)][..] + naming_4 + again)
    == ["5 struck shot: the old module stored line 6 as point 4, carried through point 4 of line 6"]
}

// The old module's point 5, from the struck shot, would give just the direction that's left over.
test "a backsight that's entered late is only a correction if a direction was booked" {
  (booked, cause) = each(
    ("", "leftover direction: setup B used the one from line 4"),
    ("backsight 99 0-00-00", "corrected direction: setup B used the one first booked"),
  )

  early: List<Text> = ["struck shot 5 0-00-00 90-00-00 10", setup_line("B", 1), booked, strike(4)]
  late: List<Text> = ["control 5 1000 1010 50", "correct B {sight(5)}"]
  expect causes_after(early + late)
    == ["4 struck shot: the old module stored line 9 as point 4", "4 {cause}"]
}

test "a struck shot hides an earlier one, but not a reused number" {
  overwrite: List<Text> = [shoot(3), setup_line("B", 3), sight(1), strike(4)]
  on_4 = [setup_line("C", 4), sight(3), strike(5)]
  on_5 = [setup_line("D", 5), "azimuth 0-00-00 0-00-00", shoot(6)]
  expect causes_after(overwrite + on_4 + on_5).filter(cause => cause.starts_with("6")) == [
    "6 struck shot: the old module stored line 12 as point 5, carried through point 5",
    "6 reused number: line 6 overwrote point 3, carried through point 5",
  ]
}

test "a leftover target height that's the setup's own doesn't hide its correction" {
  expect causes_after([shoot(4) + " target 2", shoot(5), "correct A target 3"]) == [
    "3 corrected target height: setup A used the one first booked",
    "5 corrected target height: setup A used the one first booked",
  ]
}

test "a target height that's raised and put back doesn't hide a correction" with scenarios {
  text = facing_north + """
    shot 10 90-00-00 90-00-00 50 target 2.3
    shot 11 180-00-00 90-00-00 20 target 1.5
    shot 12 270-00-00 90-00-00 30
    correct A target 1.8

    """

  expected = """
    line 8: corrected: setup A, which recomputes points 10-12; the largest move is 0.300, at point 12

    point 12 moves 0.300 (north +0.000, east +0.000, up -0.300)
      corrected target height: setup A used the one first booked

    Points that differ from the old module's: 1 of 5

    """

  expect_report(text, expected)
}

// Point 3 is turned, and may be shot again after the old module was left on it.
fn causes_left_on_3(again: Str) -> List<Text> {
  on_3: List<Text> = [setup_line("B", 3), again]
  on_99 = [setup_line("C", 99), "azimuth 0-00-00 0-00-00", shoot(4)]
  corrections: List<Text> = ["correct A backsight 2 1-00-00", "correct C on 3"]
  causes_after(on_3 + on_99 + corrections).filter(cause => cause.starts_with("4"))
}

test "a leftover station is still blamed if the point has been overwritten elsewhere" {
  expect causes_left_on_3("control 3 0 0 49.5")
    == ["4 leftover station: setup C used the one from line 6"]
}

test "a leftover station that's only lower than the right booking's isn't blamed on the plan" {
  expect causes_left_on_3("control 3 1000 1100 60")
    == ["4 reused number: line 7 overwrote point 3, carried through point 3"]
}

test "a leftover that changed nothing isn't blamed for a move that's magnified from rounding" {
  marks: List<Text> = ["control 8 1000.001 1000.001 50", "control 8 1000.001 1000.001000005 50"]
  twice = [setup_line("B", 1), sight(8), setup_line("C", 99), sight(99)]
  shot: List<Text> = ["shot 4 0-00-00 90-00-00 1000", "correct C on 1 {sight(8)}"]
  expect causes_after(marks + twice + shot)
    == ["4 reused number: line 7 overwrote point 8, carried through point 8"]
}

test "a leftover station that's the right one isn't a cause" with scenarios {
  text = """
    shot 9 45-00-00 90-00-00 20 target 2.3
    shot 10 90-00-00 90-00-00 50
    setup B on 10 height 1.5 target 1.5
    backsight 1 0-00-00
    setup C on 100 height 1.5 target 1.5
    backsight 1 0-00-00
    shot 20 90-00-00 90-00-00 30
    correct C on 10

    """

  expected = """
    line 12: corrected: setup C, which recomputes point 20

    point 10 moves 0.800 (north +0.000, east +0.000, up +0.800)
      leftover target height: setup A used the one from line 5
    point 20 moves 0.800 (north +0.000, east +0.000, up +0.800)
      leftover target height: setup A used the one from line 5, carried through point 10

    Points that differ from the old module's: 2 of 5

    """

  expect_report(facing_north + text, expected)
}

test "a leftover direction that the right backsight would give isn't a cause" with scenarios {
  text = """
    shot 2 10-00-00 90-00-00 100
    setup B on 1 height 1.5 target 1.5
    backsight 2 0-00-00
    setup C on 1 height 1.5 target 1.5
    backsight 22 0-00-00
    shot 20 90-00-00 90-00-00 30
    correct C backsight 2 0-00-00

    """

  expected = """
    line 5: refused: point 2 is already taken by line 2, which stands; this line puts it 17.431 away
    line 11: corrected: setup C, which recomputes point 20

    point 2 moves 17.431 (north +1.519, east -17.365, up +0.000)
      reused number: line 5 overwrote point 2
    point 20 moves 5.229 (north +5.209, east +0.456, up +0.000)
      reused number: line 5 overwrote point 2, carried through point 2

    Points that differ from the old module's: 2 of 3

    """

  expect_report(facing_north + text, expected)
}

test "the line that put a backsight on the station is named" with scenarios {
  text = """
    shot 2 90-00-00 90-00-00 50 "nail"
    shot 10 90-00-00 90-00-00 50 "nail"
    setup B on 10 height 1.5 target 1.5
    backsight 2 0-00-00
    shot 20 90-00-00 90-00-00 30

    """

  (word, notice, cause) = each(
    (
      "struck ",
      "struck: the shot to point 2 from setup A",
      "struck shot: the old module stored line 5 as point 2",
    ),
    (
      "",
      "refused: point 2 is already taken by line 2, which stands; this line puts it 111.803 away",
      "reused number: line 5 overwrote point 2",
    ),
  )

  expected = """
    line 5: {notice}
    line 7: doubtful: setup B places point 20, but its backsight, point 2, was reused on line 5

    point 2 moves 111.803 (north +100.000, east -50.000, up +0.000)
      {cause}
    point 20 moves 13.785 (north +13.416, east -3.167, up +0.000)
      leftover direction: setup B used the one from line 4
      {cause}, carried through point 2

    Points that differ from the old module's: 2 of 4

    """

  expect_report(facing_north + word + text, expected)
}

test "a shot that didn't turn the backsight isn't blamed at a large northing" with scenarios {
  text = """
    control 1 9000000 500000 100
    setup A on 1 height 1.5 target 1.5
    azimuth 0-00-00 0-00-00
    shot 10 35-00-00 90-00-00 5
    struck shot 10 35-00-00 90-00-00 6
    setup B on 1 height 1.5 target 1.5
    backsight 10 0-00-00
    shot 20 90-00-00 90-00-00 30
    struck shot 20 90-00-00 90-00-00 31

    """

  expected = """
    line 5: struck: the shot to point 10 from setup A
    line 6: doubtful: setup B places point 20, but its backsight, point 10, was reused on line 5
    line 9: struck: the shot to point 20 from setup B

    point 10 moves 1.000 (north -0.819, east -0.574, up +0.000)
      struck shot: the old module stored line 5 as point 10
    point 20 moves 1.000 (north +0.574, east -0.819, up +0.000)
      struck shot: the old module stored line 9 as point 20

    Points that differ from the old module's: 2 of 3

    """

  expect_report(text, expected)
}
