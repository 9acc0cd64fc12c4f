// Shots that the office has struck out.
import server/scenarios
import /src/helpers { facing_north, facing_north_with, monuments }
import /src/main { expect_points, expect_report, expect_unreadable }

const struck_nail = "struck shot 10 90-00-00 90-00-00 48 \"nail\"\n"
const nail_again = "shot 10 90-00-00 90-00-00 50 \"nail\"\n"
const struck_notice = "line 5: struck: the shot to point 10 from setup A\n"

const on_the_nail = """
  setup B on 10 height 1.5 target 1.5
  backsight 1 0-00-00
  shot 20 90-00-00 90-00-00 30 "corner"

  """

test "a struck shot leaves its number for the shot that's taken again" with scenarios {
  text = facing_north + struck_nail + nail_again + on_the_nail
  rows = """
    1,1000.000,1000.000,100.000,
    2,1100.000,1000.000,100.000,
    10,1000.000,1050.000,100.000,nail
    20,1030.000,1050.000,100.000,corner

    """

  expect_points(text, rows, struck_notice, exit_code: 0)

  total = "\nPoints that differ from the old module's: 0 of 4\n"
  expect_report(text, struck_notice + total, exit_code: 0)
}

test "a struck shot's target height is left over in the old module" with scenarios {
  struck = "struck shot 10 90-00-00 90-00-00 48 target 2.6 \"nail\"\n"
  rest = """

    point 10 "nail" moves 1.100 (north +0.000, east +0.000, up +1.100)
      leftover target height: setup A used the one from line 5

    Points that differ from the old module's: 1 of 3

    """

  expect_report(facing_north + struck + nail_again, struck_notice + rest)
}

test "a struck shot isn't refused, even before its setup has a direction" with scenarios {
  text = monuments + """
    setup A on 1 height 1.5 target 1.5
    struck shot 10 90-00-00 90-00-00 50
    backsight 2 0-00-00
    shot 10 90-00-00 90-00-00 50

    """

  expected = """
    line 4: struck: the shot to point 10 from setup A

    Points that differ from the old module's: 0 of 3

    """

  expect_report(text, expected, exit_code: 0)
}

test "a struck shot leaves no point to check" with scenarios {
  text = facing_north_with("tolerance 0.010 0.010") + """
    struck shot 10 90-00-00 90-00-00 48
    shot 11 180-00-00 90-00-00 25
    check 10 90-00-00 90-00-00 48

    """

  rows = """
    1,1000.000,1000.000,100.000,
    2,1100.000,1000.000,100.000,
    11,975.000,1000.000,100.000,

    """

  stderr = """
    line 6: struck: the shot to point 10 from setup A
    line 8: refused: the check names point 10, which isn't known

    """

  expect_points(text, rows, stderr)
}

// A second nail is shot as point 10 and struck, and the crew may have stood on either.
const two_nails = """
  control 1 1000 1000 100
  setup A on 1 height 1.5 target 1.5
  azimuth 0-00-00 0-00-00
  shot 10 90-00-00 90-00-00 50 "nail"
  struck shot 10 0-00-00 90-00-00 80 "nail"
  setup B on 10 height 1.5 target 1.5
  backsight 1 0-00-00
  shot 20 180-00-00 90-00-00 30 "corner"

  """

test "a struck shot on a taken number raises a doubt, until it's settled" with scenarios {
  rows = """
    1,1000.000,1000.000,100.000,
    10,1000.000,1050.000,100.000,nail
    20,1000.000,1080.000,100.000,corner

    """

  doubt =
    "line 6: doubtful: setup B places point 20, but its station, point 10, was reused on line 5"
  settled =
    "line 9: corrected: setup B, which recomputes point 20; the largest move is 0.000, at point 20"

  (correction, exit_code, notice) = each(("", u8(1), doubt), ("correct B on 10", u8(0), settled))
  expect_points(two_nails + correction, rows, "{struck_notice}{notice}\n", exit_code)
}

test "a struck check stops the run" with scenarios {
  text = facing_north + "tolerance 0.010 0.010\nstruck check 2 0-00-00 90-00-00 100\n"
  expect_unreadable(text, "line 6: only a shot can be struck")
}

test "a struck shot that isn't taken again is listed, with what rests on it" with scenarios {
  rest = """
    line 6: held: setup B can't place point 20, since its station, point 10, wasn't known

    point 10 "nail" is struck; the old module put it at north 1000.000, east 1048.000
      struck shot: the old module stored line 5 as point 10
    point 20 "corner" is held; the old module put it at north 1030.000, east 1048.000
      struck shot: the old module stored line 5 as point 10, carried through point 10

    Points that differ from the old module's: 2 of 4

    """

  expect_report(facing_north + struck_nail + on_the_nail, struck_notice + rest)
}

test "a corner that the old module overwrote with a struck shot goes back" with scenarios {
  shots = """
    shot 101 90-00-00 90-00-00 20 "SW corner"
    struck shot 101 90-00-00 90-00-00 45 "well"

    """

  expected = """
    line 6: struck: the shot to point 101 from setup A

    point 101 "SW corner" moves 25.000 (north +0.000, east -25.000, up +0.000)
      struck shot: the old module stored line 6 as point 101

    Points that differ from the old module's: 1 of 3

    """

  expect_report(facing_north + shots, expected)
}
