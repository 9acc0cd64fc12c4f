// Setups that have no instrument height or no target height.
import server/scenarios
import /src/helpers { facing_north }
import /src/main { expect_points, expect_report }

const heightless_book = """
  control 1 1000 1000 100
  setup A on 1 height 1.5 target 1.5
  azimuth 0-00-00 0-00-00
  shot 10 90-00-00 90-00-00 50
  setup B on 10 target 1.5
  backsight 1 0-00-00
  shot 20 90-00-00 90-00-00 30

  """

const missing_height = "line 5: missing: setup B has no instrument height for point 20\n"

test "a missing height is reported, but isn't a problem" with scenarios {
  rows = """
    1,1000.000,1000.000,100.000,
    10,1000.000,1050.000,100.000,
    20,1030.000,1050.000,,

    """

  expect_points(heightless_book, rows, missing_height, exit_code: 0)
}

test "the report names a missing height even if the point's number is reused" with scenarios {
  rest = """
    line 8: refused: point 20 is already taken by line 7, which stands; this line puts it 0.000 away

    point 20 has no elevation, and on the plan moves 0.000 (north +0.000, east +0.000)
      reused number: line 8 overwrote point 20

    Points that differ from the old module's: 1 of 3

    """

  expect_report(heightless_book + "control 20 1030 1050 100\n", missing_height + rest)
}

test "each missing height lists the shots that still need it, held or not" with scenarios {
  text = facing_north + """
    shot 10 90-00-00 90-00-00 50
    setup B on 10
    backsight 1 0-00-00
    shot 20 90-00-00 90-00-00 30
    shot 21 180-00-00 90-00-00 10 target 1.5
    setup C on 99
    azimuth 0-00-00 0-00-00
    shot 30 0-00-00 90-00-00 5
    correct B height 1.5

    """

  expected = """
    line 6: missing: setup B has no target height for point 20
    line 10: held: setup C can't place point 30, since its station, point 99, wasn't known
    line 10: missing: setup C has no instrument height for point 30
    line 10: missing: setup C has no target height for point 30
    line 13: corrected: setup B, which recomputes points 20-21; the largest move is 0.000, at point 20

    point 20 has no elevation, and on the plan moves 0.000 (north +0.000, east +0.000)
      leftover target height: setup B used the one from line 3
    point 30 is held; the old module put it at north 1005.000, east 1050.000
      leftover station: setup C used the one from line 6
      leftover instrument height: setup C used the one from line 3
      leftover target height: setup C used the one from line 9

    Points that differ from the old module's: 2 of 6

    """

  expect_report(text, expected)
}
