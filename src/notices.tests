import ./helpers { first_setup, replay_of }

// The lines are numbered from 6.
fn notices_after(lines: [Str]) -> List<Text> {
  list(replay_of(first_setup + lines.join("\n"))).map(notice => notice.shown())
}

expect format_points([]) == "no points"
expect format_points([0]) == "point 0"
expect format_points([9, 3, 7, 8, 11, 12]) == "points 3, 7-9, 11-12"

test "a clean book has no notices" { expect notices_after([]).is_empty() }

test "a shot before the direction stays refused after a correction" {
  expect notices_after([
    "setup B on 3",
    "shot 4 0-00-00 90-00-00 10",
    "correct B backsight 1 0-00-00",
  ])
    == [
      "line 7: refused: point 4 was shot before setup B had a reference direction",
      "line 8: corrected: setup B, which recomputes no points",
    ]
}

test "a reused number says how far it misses" {
  expect notices_after(["shot 3 90-00-00 90-00-00 100.25", "control 1 1003 1004 50"]) == [
    "line 6: refused: point 3 is already taken by line 5, which stands; this line puts it 0.250 away",
    "line 7: refused: point 1 is already taken by line 1, which stands; this line puts it 5.000 away",
  ]
}

test "the miss of a reused number is measured after all corrections" {
  expect notices_after(["shot 2 0-00-00 90-00-00 100", "correct A target 1.5"]) == [
    "line 6: refused: point 2 is already taken by line 2, which stands; this line puts it 0.000 away",
    "line 7: corrected: setup A, which recomputes point 3; the largest move is 0.500, at point 3",
  ]
}

test "a correction names its points and the largest move" {
  expect notices_after([
    "setup B on 3",
    "backsight 1 0-00-00",
    "shot 4 180-00-00 90-00-00 100",
    "correct A backsight 2 180-00-00",
  ])
    == [
      "line 6: missing: setup B has no instrument height for point 4",
      "line 6: missing: setup B has no target height for point 4",
      "line 9: corrected: setup A, which recomputes points 3-4; the largest move is 400.000, at point 4",
    ]
}

test "a correction that's refused says why" {
  expect notices_after(["correct A on 99", "correct A on 3"]) == [
    "line 6: refused: the correction names point 99, which isn't known",
    "line 7: refused: the correction names point 3, which isn't from an earlier setup",
  ]
}

test "a held setup says what it lacks" {
  (station, backsight, reason) = each(
    (99, 1, "its station, point 99, wasn't known"),
    (3, 99, "its backsight, point 99, wasn't known"),
    (3, 3, "its backsight is on its station"),
  )

  expect notices_after([
    "setup B on {station}",
    "backsight {backsight} 0-00-00",
    "shot 4 0-00-00 90-00-00 10",
    "setup C on 4",
    "backsight 1 0-00-00",
    "shot 5 0-00-00 90-00-00 10",
    "shot 3 0-00-00 90-00-00 10",
  ])
    == [
      "line 6: held: setup B can't place point 4, since {reason}",
      "line 6: missing: setup B has no instrument height for point 4",
      "line 6: missing: setup B has no target height for point 4",
      "line 9: held: setup C can't place point 5, since its station, point 4, is held",
      "line 9: missing: setup C has no instrument height for point 5",
      "line 9: missing: setup C has no target height for point 5",
      "line 12: refused: point 3 is already taken by line 5, which stands",
    ]
}

test "only a setup's own shots need its heights" {
  expect notices_after([
    "setup B on 3",
    "backsight 1 0-00-00",
    "shot 4 0-00-00 90-00-00 10 target 1",
    "shot 5 0-00-00 90-00-00 20",
    "setup C on 5 height 1",
    "backsight 1 0-00-00",
    "shot 6 0-00-00 90-00-00 10 target 1",
    "setup D on 6",
  ])
    == [
      "line 6: missing: setup B has no instrument height for points 4-5",
      "line 6: missing: setup B has no target height for point 5",
    ]
}

// Lines 6 to 10. Setup B stands on a reused number, and sights another.
const twice_reused = """
  control 3 0 0 0
  control 1 0 0 0
  setup B on 3 height 1 target 1
  backsight 1 0-00-00
  shot 4 0-00-00 90-00-00 10
  """

fn doubts_after(lines: [Str]) -> List<Text> {
  notices_after(lines).filter(notice => notice.contains("doubtful"))
}

test "a correction settles only the station or the backsight that it gives" {
  start = "line 8: doubtful: setup B places point 4, but"
  station = "{start} its station, point 3, was reused on line 6"
  backsight = "{start} its backsight, point 1, was reused on line 7"
  expect doubts_after([twice_reused]) == [station]
  expect doubts_after([twice_reused, "correct B backsight 1 0-00-00"]) == [station]
  expect doubts_after([twice_reused, "correct B on 3"]) == [backsight]
  expect doubts_after([twice_reused, "correct B on 3 backsight 99 0-00-00"]) == [station]

  direction = each("backsight 1 0-00-00", "azimuth 0-00-00 0-00-00")
  expect doubts_after([twice_reused, "correct B on 3", "correct B {direction}"]).is_empty()
}

test "a shot that's refused while its number is free doesn't reuse it" {
  expect doubts_after([
    "setup B on 3",
    "shot 4 0-00-00 90-00-00 10",
    "backsight 1 0-00-00",
    "shot 4 0-00-00 90-00-00 10",
    "setup C on 4",
    "backsight 1 0-00-00",
    "shot 5 0-00-00 90-00-00 10",
  ]).is_empty()
}

// One setup and its shot. Each u8 picks one of the marks that are in the ground by then.
data Leg { station: u8, backsight: u8?, turn: u8, takes_number_of: u8?, is_struck: Bool }

// Marks 0 and 1 are control, and each leg shoots the next. `numbers` is what the crew calls them.
// Only a shot that reuses a number is ever struck.
fn book_of(legs: [Leg], numbers: [Int]) -> Text {
  var text = "control {numbers[0]} 0 0 0\ncontrol {numbers[1]} 70 20 1\n"
  for index, leg in legs {
    marks = numbers[..index + 2]
    aim = leg.backsight.map(mark => "backsight {marks[Int(mark) % marks.size]}")
    text += "setup S{index} on {marks[Int(leg.station) % marks.size]} height 1 target 1\n"
    text += "{aim else "azimuth 0-00-00"} 0-00-00\n"
    if leg.is_struck and marks.has(numbers[index + 2]) { text += "struck " }
    text += "shot {numbers[index + 2]} {leg.turn}-00-00 89-00-00 {30 + index}\n"
  }

  text
}

// This needs no rule for what's doubtful: the same day's work is booked again with no number
// reused.
test "a point that a reused number puts in the wrong place is named, struck or not" (
  legs: [Leg; 8],
) {
  own_numbers = List.filled_by(legs.size + 2, mark => mark)
  var numbers: List<Int> = [0, 1]
  for leg in legs {
    numbers.push(
      leg.takes_number_of.map(mark => numbers[Int(mark) % numbers.size]) else numbers.size
    )
  }

  (booked, meant) = (replay_of(book_of(legs, numbers)), replay_of(book_of(legs, own_numbers)))
  problems = list(booked).filter(notice => notice.is_problem)
  for number in booked.survey.points.keys() {
    position = booked.survey.position(number) else continue
    expect position == meant.survey.position(number)
      or problems.any(notice => notice.text.contains(" places point {number},"))
  }
}

test "a check that's refused stays refused" {
  expect notices_after([
    "tolerance 1 1",
    "check 9 0-00-00 90-00-00 10",
    "setup B on 3",
    "check 9 0-00-00 90-00-00 10",
    "check 1 0-00-00 90-00-00 100",
    "control 9 1010 1000 50",
    "correct B backsight 1 0-00-00",
  ])
    == [
      "line 7: refused: the check names point 9, which isn't known",
      "line 9: refused: point 9 was checked before setup B had a reference direction",
      "line 10: refused: point 1 was checked before setup B had a reference direction",
      "line 12: corrected: setup B, which recomputes no points",
    ]
}

test "a check says how it misses, and a failed one what was allowed" {
  expect notices_after([
    "tolerance 0.004 0.020 ppm 10",
    "check 2 0-00-00 90-00-00 100.0004 target 1.5",
    "check 2 0-00-00 90-00-00 100.0006 target 1.5",
    "check 2 0-00-00 90-00-00 100 target 1.521",
    "check 1 90-00-00 0-00-00 1",
  ]).filter(notice => notice.contains("misses"))
    == [
      "line 7: checked: point 2 from setup A misses by 0.000 on the plan (north +0.000, east +0.000, up +0.000) over 100.000",
      "line 8: checked: point 2 from setup A misses by 0.001 on the plan (north +0.001, east +0.000, up +0.000) over 100.001, 1:166668",
      "line 9: failed: point 2 from setup A misses by 0.000 on the plan (north +0.000, east +0.000, up -0.021) over 100.000; allowed 0.005 on the plan and 0.020 in elevation",
      "line 10: failed: point 1 from setup A misses by 0.000 on the plan (north +0.000, east +0.000, up +0.500) over 0.000; allowed 0.004 on the plan and 0.020 in elevation",
    ]
}

fn suspects_after(lines: [Str]) -> List<Text> {
  notices_after(lines).filter(notice => notice.contains("suspect"))
}

test "a suspect setup names a failed check before its station, and that before its backsight" {
  lines = """
    tolerance 0 0
    check 2 0-00-00 90-00-00 99
    shot 4 180-00-00 90-00-00 10
    setup B on 3
    backsight 4 0-00-00
    shot 5 0-00-00 90-00-00 10
    """

  first =
    "line 3: suspect: setup A places points 3-4, but is on the route of the failed check on line 7"
  start = "line 9: suspect: setup B places point 5, but"
  (last_line, reason) = each(
    ("check 5 0-00-00 90-00-00 9", "is on the route of the failed check on line 12"),
    ("check 5 0-00-00 90-00-00 10", "its station, point 3, is suspect"),
    ("correct B on 1", "its backsight, point 4, is suspect"),
  )

  expect suspects_after([lines, last_line]) == [first, "{start} {reason}"]
}

test "a held setup isn't called suspect, and a held or refused check makes none so" {
  lines = """
    tolerance 0 0
    check 9 0-00-00 90-00-00 10
    setup B on 3
    backsight 99 0-00-00
    shot 4 0-00-00 90-00-00 10
    check 1 0-00-00 90-00-00 10
    setup C on 3
    backsight 1 0-00-00
    """

  expect suspects_after([lines]).is_empty()
  expect suspects_after([lines, "check 1 0-00-00 90-00-00 10"]) == [
    "line 3: suspect: setup A places point 3, but is on the route of the failed check on line 14",
  ]
}
