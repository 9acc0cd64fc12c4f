// The causes of particular books, in the whole report that `compare` prints.
import server/scenarios
import /src/helpers { facing_north }
import /src/main { expect_report }

// Lines 5 to 15. Two target heights are left over in a traverse, and then D ties in from control.
const two_leftovers = """
  shot 9 45-00-00 90-00-00 20 target 2.3
  shot 10 90-00-00 90-00-00 50
  setup B on 10 height 1.5 target 1.5
  backsight 1 0-00-00
  shot 19 45-00-00 90-00-00 20 target 1.51
  shot 11 90-00-00 90-00-00 30
  setup C on 11 height 1.5 target 1.5
  backsight 10 0-00-00
  shot 20 90-00-00 90-00-00 30
  setup D on 1 height 1.5 target 1.5
  backsight 2 0-00-00

  """

test "a cause that's carried through an overwritten point leads to its line" with scenarios {
  expected = """
    line 16: refused: point 11 is already taken by line 10, which stands; this line puts it 0.002 away

    point 10 moves 0.800 (north +0.000, east +0.000, up +0.800)
      leftover target height: setup A used the one from line 5
    point 11 moves 0.002 (north -0.001, east -0.002, up +0.000)
      reused number: line 16 overwrote point 11
    point 19 moves 0.800 (north +0.000, east +0.000, up +0.800)
      leftover target height: setup A used the one from line 5, carried through point 10
    point 20 moves 0.810 (north +0.000, east +0.000, up +0.810)
      leftover target height: setup B used the one from line 9, carried through point 11 of line 10
    overwritten: point 11 of line 10
      leftover target height: setup B used the one from line 9
      leftover target height: setup A used the one from line 5, carried through point 10

    Points that differ from the old module's: 4 of 7

    """

  expect_report(facing_north + two_leftovers + "shot 11 59-02-10 90-00-00 58.312\n", expected)
}

test "one overwritten point can lead to another, though neither is listed" with scenarios {
  ties = "shot 11 59-02-10.5 90-00-00 58.3095\nshot 10 90-00-00 90-00-00 50\n"
  expected = """
    line 16: refused: point 11 is already taken by line 10, which stands; this line puts it 0.000 away
    line 17: refused: point 10 is already taken by line 6, which stands; this line puts it 0.000 away

    point 19 moves 0.800 (north +0.000, east +0.000, up +0.800)
      leftover target height: setup A used the one from line 5, carried through point 10 of line 6
    point 20 moves 0.810 (north +0.000, east +0.000, up +0.810)
      leftover target height: setup B used the one from line 9, carried through point 11 of line 10
    overwritten: point 10 of line 6
      leftover target height: setup A used the one from line 5
    overwritten: point 11 of line 10
      leftover target height: setup B used the one from line 9
      leftover target height: setup A used the one from line 5, carried through point 10 of line 6

    Points that differ from the old module's: 2 of 7

    """

  expect_report(facing_north + two_leftovers + ties, expected)
}

test "a leftover station that's the right one isn't a cause" with scenarios {
  text = """
    shot 9 45-00-00 90-00-00 20 target 2.3
    shot 10 90-00-00 90-00-00 50
    setup B on 10 height 1.5 target 1.5
    backsight 1 0-00-00
    setup C on 100 height 1.5 target 1.5
    backsight 1 0-00-00
    shot 20 90-00-00 90-00-00 30
    correct C on 10

    """

  expected = """
    line 12: corrected: setup C, which recomputes point 20

    point 10 moves 0.800 (north +0.000, east +0.000, up +0.800)
      leftover target height: setup A used the one from line 5
    point 20 moves 0.800 (north +0.000, east +0.000, up +0.800)
      leftover target height: setup A used the one from line 5, carried through point 10

    Points that differ from the old module's: 2 of 5

    """

  expect_report(facing_north + text, expected)
}

test "a leftover direction that the right backsight would give isn't a cause" with scenarios {
  text = """
    shot 2 10-00-00 90-00-00 100
    setup B on 1 height 1.5 target 1.5
    backsight 2 0-00-00
    setup C on 1 height 1.5 target 1.5
    backsight 22 0-00-00
    shot 20 90-00-00 90-00-00 30
    correct C backsight 2 0-00-00

    """

  expected = """
    line 5: refused: point 2 is already taken by line 2, which stands; this line puts it 17.431 away
    line 11: corrected: setup C, which recomputes point 20

    point 2 moves 17.431 (north +1.519, east -17.365, up +0.000)
      reused number: line 5 overwrote point 2
    point 20 moves 5.229 (north +5.209, east +0.456, up +0.000)
      reused number: line 5 overwrote point 2, carried through point 2

    Points that differ from the old module's: 2 of 3

    """

  expect_report(facing_north + text, expected)
}

test "the line that put a backsight on the station is named" with scenarios {
  text = """
    shot 2 90-00-00 90-00-00 50 "nail"
    shot 10 90-00-00 90-00-00 50 "nail"
    setup B on 10 height 1.5 target 1.5
    backsight 2 0-00-00
    shot 20 90-00-00 90-00-00 30

    """

  (word, notice, cause) = each(
    (
      "struck ",
      "struck: the shot to point 2 from setup A",
      "struck shot: the old module stored line 5 as point 2",
    ),
    (
      "",
      "refused: point 2 is already taken by line 2, which stands; this line puts it 111.803 away",
      "reused number: line 5 overwrote point 2",
    ),
  )

  expected = """
    line 5: {notice}
    line 7: doubtful: setup B places point 20, but its backsight, point 2, was reused on line 5

    point 2 moves 111.803 (north +100.000, east -50.000, up +0.000)
      {cause}
    point 20 moves 13.785 (north +13.416, east -3.167, up +0.000)
      leftover direction: setup B used the one from line 4
      {cause}, carried through point 2

    Points that differ from the old module's: 2 of 4

    """

  expect_report(facing_north + word + text, expected)
}

test "a shot that didn't turn the backsight isn't blamed at a large northing" with scenarios {
  text = """
    control 1 9000000 500000 100
    setup A on 1 height 1.5 target 1.5
    azimuth 0-00-00 0-00-00
    shot 10 35-00-00 90-00-00 5
    struck shot 10 35-00-00 90-00-00 6
    setup B on 1 height 1.5 target 1.5
    backsight 10 0-00-00
    shot 20 90-00-00 90-00-00 30
    struck shot 20 90-00-00 90-00-00 31

    """

  expected = """
    line 5: struck: the shot to point 10 from setup A
    line 6: doubtful: setup B places point 20, but its backsight, point 10, was reused on line 5
    line 9: struck: the shot to point 20 from setup B

    point 10 moves 1.000 (north -0.819, east -0.574, up +0.000)
      struck shot: the old module stored line 5 as point 10
    point 20 moves 1.000 (north +0.574, east -0.819, up +0.000)
      struck shot: the old module stored line 9 as point 20

    Points that differ from the old module's: 2 of 3

    """

  expect_report(text, expected)
}
