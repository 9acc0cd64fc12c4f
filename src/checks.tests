import ./helpers { first_setup, replay_of }

// Setup A is on point 1, and sights point 2. Its target is 0.5 above its instrument.
fn outcomes(lines: [Str]) -> List<Text> {
  judge(replay_of(first_setup + lines.join("\n"))).map(verdict => {
    if verdict.passes() { "passes" } else if verdict.closure is none { "held" } else { "fails" }
  })
}

test "a miss that prints as its allowance passes, and a thousandth more fails" {
  (distance, target, outcome) = each(
    ("100.010", "1.5", "passes"),
    ("99.9896", "1.5", "passes"),
    ("100.0106", "1.5", "fails"),
    ("99.989", "1.5", "fails"),
    ("100.010", "1.5204", "passes"),
    ("100", "1.48", "passes"),
    ("100", "1.521", "fails"),
    ("100", "1.4794", "fails"),
  )

  tolerance = each("0.010 0.020", "0.0096 0.0196", "0.0104 0.0204", "0.004 0.020 ppm 60")
  expect outcomes(["tolerance {tolerance}", "check 2 0-00-00 90-00-00 {distance} target {target}"])
    == [outcome]
}

test "the allowance grows with the whole route" {
  (distance, outcome) = each(("100.020", "passes"), ("100.021", "fails"))
  expect outcomes(["tolerance 0 0 ppm 100", "check 3 90-00-00 90-00-00 {distance}"]) == [outcome]
}

test "only the plan is judged if either end has no elevation" {
  expect outcomes([
    "tolerance 0 0",
    "setup B on 1",
    "backsight 2 0-00-00",
    "shot 4 180-00-00 90-00-00 10",
    "check 3 90-00-00 90-00-00 100",
    "setup C on 1 height 9 target 1",
    "backsight 2 0-00-00",
    "check 4 180-00-00 90-00-00 10",
    "check 4 180-00-00 90-00-00 10.001",
  ]) == ["passes", "passes", "fails"]
}

test "a check is held if either end has no position, until a correction places it" {
  lines = """
    tolerance 0 1
    setup B on 99
    azimuth 0-00-00 0-00-00
    shot 4 180-00-00 90-00-00 10
    check 2 0-00-00 90-00-00 100
    setup C on 1
    backsight 2 0-00-00
    check 4 180-00-00 90-00-00 10
    """

  expect outcomes([lines]) == ["held", "held"]
  expect outcomes([lines, "correct B on 1"]) == ["passes", "passes"]
  expect outcomes([lines, "correct B on 2"]) == ["fails", "fails"]
}

test "a check on a reused number is on the first point to have it" {
  expect outcomes(["tolerance 0 0", "control 3 0 0 0", "check 3 90-00-00 90-00-00 100"])
    == ["passes"]
}
