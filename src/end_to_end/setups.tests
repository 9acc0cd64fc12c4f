// Points that are placed, refused or held, and corrections.
import server/scenarios
import /src/helpers { facing_north, first_setup }
import /src/main { expect_points, expect_report, expect_unreadable }

const first_rows =
  "1,1000.000,1000.000,50.000,\n2,1100.000,1000.000,50.000,\n3,1000.000,1100.000,49.500,\n"

test "points are listed by number" with scenarios {
  more = "setup B on 3\nbacksight 1 0-00-00\nshot 0 90-00-00 90-00-00 5 \"pin, bent\"\n"
  rows = "0,1005.000,1100.000,,\"pin, bent\"\n" + first_rows
  stderr = """
    line 6: missing: setup B has no instrument height for point 0
    line 6: missing: setup B has no target height for point 0

    """

  expect_points(first_setup + more, rows, stderr, exit_code: 0)
}

test "refused and held shots get no coordinates" with scenarios {
  shot = "shot 4 0-00-00 90-00-00 5\n"
  stderr = """
    line 6: held: setup B can't place point 4, since its station, point 99, wasn't known
    line 6: missing: setup B has no instrument height for point 4
    line 6: missing: setup B has no target height for point 4
    line 7: refused: point 4 was shot before setup B had a reference direction

    """

  expect_points(
    first_setup + "setup B on 99\n{shot}backsight 1 0-00-00\n{shot}",
    first_rows,
    stderr,
  )
}

test "a correction is reported, but isn't a problem" with scenarios {
  rows = first_rows.replace("49.500", "50.000")
  stderr =
    "line 6: corrected: setup A, which recomputes point 3; the largest move is 0.500, at point 3\n"
  expect_points(first_setup + "correct A height 2\n", rows, stderr, exit_code: 0)
}

test "both faces give the same point, in a book with comments and CR LF" with scenarios {
  text = "# both faces\n" + facing_north + """
    shot 10 90-00-00 60-00-00 100 "#5 rebar, bent" # face left

    shot 9 270-00-00 300-00-00 100

    """

  rows = """
    1,1000.000,1000.000,100.000,
    2,1100.000,1000.000,100.000,
    9,1000.000,1086.603,150.000,
    10,1000.000,1086.603,150.000,"#5 rebar, bent"

    """

  expect_points(text.replace("\n", "\r\n"), rows, stderr: "", exit_code: 0)
}

test "a second direction in one setup stops the run" with scenarios {
  expect_unreadable(
    facing_north + "shot 10 90-00-00 90-00-00 50\nazimuth 0-00-00 0-00-00\n",
    "line 6: this setup already has a reference direction; correct it, or begin a new setup",
  )
}

test "a backsight on the station holds its setup, and those that rest on it" with scenarios {
  text = facing_north + """
    setup B on 2 height 1.5 target 1.5
    backsight 2 0-00-00
    shot 20 90-00-00 90-00-00 30
    setup C on 20 height 1.5 target 1.5
    azimuth 0-00-00 0-00-00
    shot 30 0-00-00 90-00-00 5

    """

  expected = """
    line 5: held: setup B can't place point 20, since its backsight is on its station
    line 8: held: setup C can't place point 30, since its station, point 20, is held

    point 20 is held; the old module put it at north 1100.000, east 1030.000
      leftover direction: setup B used the one from line 4
    point 30 is held; the old module put it at north 1105.000, east 1030.000
      leftover direction: setup B used the one from line 4, carried through point 20

    Points that differ from the old module's: 2 of 4

    """

  expect_report(text, expected)
}

test "a corrected direction doesn't bring back a refused shot" with scenarios {
  text = """
    control 1 1000 1000 100
    setup A on 1 height 1.5 target 1.5
    shot 10 90-00-00 90-00-00 50 "pin"
    correct A azimuth 30-00-00 0-00-00

    """

  expected = """
    line 3: refused: point 10 was shot before setup A had a reference direction
    line 4: corrected: setup A, which recomputes no points

    point 10 "pin" is refused; the old module put it at north 1000.000, east 1050.000
      leftover direction: setup A used the zero that the module starts with

    Points that differ from the old module's: 1 of 2

    """

  expect_report(text, expected)
}

test "a correction can't name an unknown point, or one of its own setup's" with scenarios {
  text = facing_north + """
    shot 10 90-00-00 90-00-00 50
    correct A on 99 height 2
    correct A backsight 10 0-00-00

    """

  expected = """
    line 6: refused: the correction names point 99, which isn't known
    line 7: refused: the correction names point 10, which isn't from an earlier setup

    Points that differ from the old module's: 0 of 3

    """

  expect_report(text, expected)
}

test "a correction reaches a setup that only sights its point, and no other" with scenarios {
  text = facing_north + """
    shot 10 90-00-00 90-00-00 50
    setup B on 1 height 1.5 target 1.5
    backsight 10 0-00-00
    shot 20 90-00-00 90-00-00 30
    setup C on 1 height 1.5 target 1.5
    backsight 2 0-00-00
    shot 30 270-00-00 90-00-00 10
    correct A backsight 2 180-00-00

    """

  expected = """
    line 12: corrected: setup A, which recomputes points 10, 20; the largest move is 100.000, at point 10

    point 10 moves 100.000 (north +0.000, east -100.000, up +0.000)
      corrected direction: setup A used the one first booked
    point 20 moves 60.000 (north +60.000, east +0.000, up +0.000)
      corrected direction: setup A used the one first booked, carried through point 10

    Points that differ from the old module's: 2 of 5

    """

  expect_report(text, expected)
}
