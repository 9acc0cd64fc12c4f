// Checks, their tolerances, and the setups that a failed one makes suspect.
import server/scenarios
import /src/helpers { facing_north, facing_north_with, monuments }
import /src/main { expect_points, expect_report, expect_unreadable }

// Lines 1 to 11. The last station is 40 due east of point 1.
const open_traverse = facing_north_with("tolerance 0.010 0.010 ppm 100") + """
  shot 10 53-07-48.368 90-00-00 50 "nail"
  setup B on 10 height 1.5 target 1.5
  backsight 1 0-00-00
  shot 11 306-52-11.632 90-00-00 30 "nail"
  setup C on 11 height 1.5 target 1.5
  backsight 10 0-00-00

  """

test "a traverse that closes needs no attention" with scenarios {
  text = open_traverse + "check 1 270-00-00 90-00-00 40.020 \"monument\"\n"
  expected = """
    line 12: checked: point 1 from setup C misses by 0.020 on the plan (north +0.000, east -0.020, up +0.000) over 120.020, 1:6001

    Points that differ from the old module's: 0 of 4

    """

  expect_report(text, expected, exit_code: 0)
}

test "a check that can't be judged says why" with scenarios {
  text = monuments + """
    tolerance 0.010 0.010
    setup A on 1 height 1.5 target 1.5
    check 2 0-00-00 90-00-00 100
    backsight 2 0-00-00
    check 9 90-00-00 90-00-00 50
    setup B on 99 height 1.5 target 1.5
    azimuth 0-00-00 0-00-00
    check 1 270-00-00 90-00-00 50
    control 9 1000 1050 100
    setup C on 1 height 1.5 target 1.5
    check 77 0-00-00 90-00-00 100

    """

  expected = """
    line 5: refused: point 2 was checked before setup A had a reference direction
    line 7: refused: the check names point 9, which isn't known
    line 10: held: setup B can't check point 1
    line 13: refused: point 77 was checked before setup C had a reference direction

    Points that differ from the old module's: 0 of 3

    """

  expect_report(text, expected)
}

test "a check has its own target and tolerance, and needs no heights" with scenarios {
  text = facing_north_with("tolerance 0 0") + """
    check 2 0-00-00 88-51-15.3 100.020 target 3.5
    shot 10 0-00-00 90-00-00 60
    tolerance 0.003 0 ppm 20
    setup B on 10
    backsight 1 0-00-00
    check 2 180-00-00 90-00-00 39.995

    """

  expected = """
    line 6: checked: point 2 from setup A misses by 0.000 on the plan (north +0.000, east +0.000, up +0.000) over 100.000
    line 11: checked: point 2 from setup B misses by 0.005 on the plan (north -0.005, east +0.000, no elevation) over 99.995, 1:19999

    Points that differ from the old module's: 0 of 3

    """

  expect_report(text, expected, exit_code: 0)
}

test "a check before any tolerance stops the run" with scenarios {
  text = facing_north + """
    check 2 0-00-00 90-00-00 100
    tolerance 0.010 0.010

    """

  expect_unreadable(text, "line 5: a tolerance has to come before this line")
}

test "a failed check makes its route suspect, and all that rests on that" with scenarios {
  rest = """
    check 1 270-00-00 90-00-00 40.030 "monument"
    setup D on 11 height 1.5 target 1.5
    backsight 10 0-00-00
    shot 30 90-00-00 90-00-00 20 "pin"
    check 10 0-00-00 90-00-00 30
    setup E on 2 height 1.5 target 1.5
    backsight 30 0-00-00
    shot 40 180-00-00 90-00-00 10 "pin"
    setup F on 2 height 1.5 target 1.5
    backsight 1 0-00-00
    shot 50 90-00-00 90-00-00 10 "pin"

    """

  expected = """
    line 4: suspect: setup A places point 10, but is on the route of the failed check on line 12
    line 7: suspect: setup B places point 11, but is on the route of the failed check on line 12
    line 12: failed: point 1 from setup C misses by 0.030 on the plan (north +0.000, east -0.030, up +0.000) over 120.030, 1:4001; allowed 0.022 on the plan and 0.010 in elevation
    line 13: suspect: setup D places point 30, but its station, point 11, is suspect
    line 16: checked: point 10 from setup D misses by 0.000 on the plan (north +0.000, east +0.000, up +0.000) over 60.000
    line 17: suspect: setup E places point 40, but its backsight, point 30, is suspect

    Points that differ from the old module's: 0 of 7

    """

  expect_report(open_traverse + rest, expected)
}

test "suspect points are printed with a warning" with scenarios {
  rows = """
    1,1000.000,1000.000,100.000,
    2,1100.000,1000.000,100.000,
    10,1030.000,1040.000,100.000,nail
    11,1000.000,1040.000,100.000,nail

    """

  stderr = """
    line 4: suspect: setup A places point 10, but is on the route of the failed check on line 12
    line 7: suspect: setup B places point 11, but is on the route of the failed check on line 12
    line 12: failed: point 1 from setup C misses by 0.030 on the plan (north +0.000, east -0.030, up +0.000) over 120.030, 1:4001; allowed 0.022 on the plan and 0.010 in elevation

    """

  expect_points(open_traverse + "check 1 270-00-00 90-00-00 40.030 \"monument\"\n", rows, stderr)
}

test "a route starts from the corrected station, and stops where its ways meet" with scenarios {
  text = facing_north_with("tolerance 0.010 0.010") + """
    shot 10 90-00-00 90-00-00 100
    setup B on 10 height 1.5 target 1.5
    backsight 1 0-00-00
    shot 20 90-00-00 90-00-00 30
    shot 21 270-00-00 90-00-00 20
    setup C on 10 height 1.5 target 1.5
    azimuth 0-00-00 0-00-00
    check 20 0-00-00 90-00-00 50.010
    check 20 0-00-00 90-00-00 50 target 1.511
    shot 30 90-00-00 90-00-00 5
    correct C on 21

    """

  expected = """
    line 7: suspect: setup B places points 20-21, but is on the route of the failed check on line 14
    line 11: suspect: setup C places point 30, but is on the route of the failed check on line 14
    line 13: checked: point 20 from setup C misses by 0.010 on the plan (north +0.010, east +0.000, up +0.000) over 100.010, 1:10001
    line 14: failed: point 20 from setup C misses by 0.000 on the plan (north +0.000, east +0.000, up -0.011) over 100.000; allowed 0.010 on the plan and 0.010 in elevation
    line 16: corrected: setup C, which recomputes point 30; the largest move is 20.000, at point 30

    point 30 moves 20.000 (north -20.000, east +0.000, up +0.000)
      corrected station: setup C used the one first booked

    Points that differ from the old module's: 1 of 6

    """

  expect_report(text, expected)
}

test "a suspect setup names its first failed check, after its doubt" with scenarios {
  text = facing_north_with("tolerance 0.010 0.010") + """
    shot 10 90-00-00 90-00-00 50
    control 10 1000 1050 100
    setup B on 10 target 1.5
    backsight 1 0-00-00
    check 1 0-00-00 90-00-00 50.004
    check 1 0-00-00 90-00-00 50.100
    check 1 0-00-00 90-00-00 49.900
    shot 20 90-00-00 90-00-00 30

    """

  expected = """
    line 4: suspect: setup A places point 10, but is on the route of the failed check on line 11
    line 7: refused: point 10 is already taken by line 6, which stands; this line puts it 0.000 away
    line 8: doubtful: setup B places point 20, but its station, point 10, was reused on line 7
    line 8: suspect: setup B places point 20, but is on the route of the failed check on line 11
    line 8: missing: setup B has no instrument height for point 20
    line 10: checked: point 1 from setup B misses by 0.004 on the plan (north +0.000, east -0.004, no elevation) over 100.004, 1:25001
    line 11: failed: point 1 from setup B misses by 0.100 on the plan (north +0.000, east -0.100, no elevation) over 100.100, 1:1001; allowed 0.010 on the plan and 0.010 in elevation
    line 12: failed: point 1 from setup B misses by 0.100 on the plan (north +0.000, east +0.100, no elevation) over 99.900, 1:999; allowed 0.010 on the plan and 0.010 in elevation

    point 20 has no elevation, and on the plan moves 0.000 (north +0.000, east +0.000)
      leftover instrument height: setup B used the one from line 4

    Points that differ from the old module's: 1 of 4

    """

  expect_report(text, expected)
}
