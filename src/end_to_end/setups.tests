// Points that are placed, refused or held, and corrections.
import server/scenarios
import /src/helpers { first_setup }
import /src/main { expect_points }

const first_rows =
  "1,1000.000,1000.000,50.000,\n2,1100.000,1000.000,50.000,\n3,1000.000,1100.000,49.500,\n"

test "points are listed by number" with scenarios {
  more = "setup B on 3\nbacksight 1 0-00-00\nshot 0 90-00-00 90-00-00 5 \"pin, bent\"\n"
  rows = "0,1005.000,1100.000,,\"pin, bent\"\n" + first_rows
  stderr = """
    line 6: missing: setup B has no instrument height for point 0
    line 6: missing: setup B has no target height for point 0

    """

  expect_points(first_setup + more, rows, stderr, exit_code: 0)
}

test "refused and held shots get no coordinates" with scenarios {
  shot = "shot 4 0-00-00 90-00-00 5\n"
  stderr = """
    line 6: held: setup B can't place point 4, since its station, point 99, wasn't known
    line 6: missing: setup B has no instrument height for point 4
    line 6: missing: setup B has no target height for point 4
    line 7: refused: point 4 was shot before setup B had a reference direction

    """

  expect_points(
    first_setup + "setup B on 99\n{shot}backsight 1 0-00-00\n{shot}",
    first_rows,
    stderr,
  )
}

test "a correction is reported, but isn't a problem" with scenarios {
  rows = first_rows.replace("49.500", "50.000")
  stderr =
    "line 6: corrected: setup A, which recomputes point 3; the largest move is 0.500, at point 3\n"
  expect_points(first_setup + "correct A height 2\n", rows, stderr, exit_code: 0)
}
