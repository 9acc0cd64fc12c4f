import ./helpers { Compared, first_setup }

// Returns the report's line for each point. The book's lines are numbered from 6.
fn moves_after(more: [Str]) -> List<Text> {
  Compared.of(first_setup + more.join("\n")).comparison.moves.map(describe_move)
}

test "a leftover that happens to be right moves nothing" {
  expect moves_after([
    "setup B on 99",
    "backsight 2 0-00-00",
    "shot 4 10-00-00 80-00-00 10",
    "correct B on 1 height 1.5 target 2",
  ]).is_empty()
}

test "a move is listed if it shows in thousandths" {
  expect moves_after(["correct A target 2.0004"]).is_empty()
  expect moves_after(["correct A target 2.0006"])
    == ["point 3 moves 0.001 (north +0.000, east +0.000, up -0.001)"]
}

test "an overwritten corner goes back, and keeps its first description" {
  expect moves_after([`control 9 0 0 0 "pin"`, `control 9 3 -4 12 "well"`])
    == [`point 9 "pin" moves 13.000 (north -3.000, east +4.000, up -12.000)`]
}

test "a point that loses its elevation or its position is listed" {
  expect moves_after([
    "setup B on 1",
    `shot 6 0-00-00 90-00-00 10 "early"`,
    "backsight 2 0-00-00",
    "shot 5 0-00-00 90-00-00 10",
    "setup C on 6",
    "backsight 2 0-00-00",
    "shot 4 0-00-00 90-00-00 10",
  ])
    == [
      "point 4 is held; the old module put it at north 1020.000, east 1000.000",
      "point 5 has no elevation, and on the plan moves 0.000 (north +0.000, east +0.000)",
      `point 6 "early" is refused; the old module put it at north 1010.000, east 1000.000`,
    ]
}

test "a number with no point is struck or refused, as its last shot was" {
  refused = `shot 6 0-00-00 90-00-00 10 "early"`
  struck = `struck shot 6 0-00-00 90-00-00 20 "bad"`
  expect moves_after(["setup B on 1", refused, struck])
    == [`point 6 "bad" is struck; the old module put it at north 1020.000, east 1000.000`]

  expect moves_after(["setup B on 1", struck, refused])
    == [`point 6 "early" is refused; the old module put it at north 1010.000, east 1000.000`]
}
