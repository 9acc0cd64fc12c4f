// Reused numbers, the doubts that they raise, and settling those.
import server/scenarios
import /src/helpers { facing_north }
import /src/main { expect_points, expect_report }

// The crew gives a nail the corner's number, and then stands on the nail.
const nail_book = facing_north + """
  shot 10 90-00-00 90-00-00 50 "corner"
  shot 10 180-00-00 90-00-00 80 "nail"
  setup B on 10 height 1.5 target 1.5
  backsight 1 0-00-00
  shot 20 90-00-00 90-00-00 30 "nail"
  shot 21 180-00-00 90-00-00 10 "pin"
  setup C on 20 height 1.5 target 1.5
  azimuth 0-00-00 0-00-00
  shot 30 0-00-00 90-00-00 5 "pin"

  """

const nail_refusal = "line 6: refused: point 10 is already taken by line 5, which stands; this line puts it 94.340 away\n"

const nail_doubts = """
  line 7: doubtful: setup B places points 20-21, but its station, point 10, was reused on line 6
  line 11: doubtful: setup C places point 30, but its station, point 20, is doubtful

  """

const nail_moves = """

  point 10 "corner" moves 94.340 (north +80.000, east +50.000, up +0.000)
    reused number: line 6 overwrote point 10
  point 20 "nail" moves 111.803 (north +110.000, east +20.000, up +0.000)
    reused number: line 6 overwrote point 10, carried through point 10
  point 21 "pin" moves 108.167 (north +90.000, east +60.000, up +0.000)
    reused number: line 6 overwrote point 10, carried through point 10
  point 30 "pin" moves 111.803 (north +110.000, east +20.000, up +0.000)
    reused number: line 6 overwrote point 10, carried through point 20

  Points that differ from the old module's: 4 of 6

  """

test "points that rest on a reused number are printed with a warning" with scenarios {
  rows = """
    1,1000.000,1000.000,100.000,
    2,1100.000,1000.000,100.000,
    10,1000.000,1050.000,100.000,corner
    20,1030.000,1050.000,100.000,nail
    21,1000.000,1060.000,100.000,pin
    30,1035.000,1050.000,100.000,pin

    """

  expect_points(nail_book, rows, nail_refusal + nail_doubts)
}

test "the report says which setups rest on a reused number" with scenarios {
  expect_report(nail_book, nail_refusal + nail_doubts + nail_moves)
}

test "confirming the station settles its setup and the later ones" with scenarios {
  corrected = "line 14: corrected: setup B, which recomputes points 20-21, 30; the largest move is 0.000, at point 20\n"
  expect_report(nail_book + "correct B on 10\n", nail_refusal + corrected + nail_moves)
}

test "a corrected height settles nothing, and nor does confirming a doubtful point" with scenarios {
  rest = """
    line 14: corrected: setup B, which recomputes points 20-21, 30; the largest move is 0.100, at point 20
    line 15: corrected: setup C, which recomputes point 30; the largest move is 0.000, at point 30

    point 10 "corner" moves 94.340 (north +80.000, east +50.000, up +0.000)
      reused number: line 6 overwrote point 10
    point 20 "nail" moves 111.803 (north +110.000, east +20.000, up +0.100)
      corrected instrument height: setup B used the one first booked
      reused number: line 6 overwrote point 10, carried through point 10
    point 21 "pin" moves 108.167 (north +90.000, east +60.000, up +0.100)
      corrected instrument height: setup B used the one first booked
      reused number: line 6 overwrote point 10, carried through point 10
    point 30 "pin" moves 111.803 (north +110.000, east +20.000, up +0.100)
      corrected instrument height: setup B used the one first booked, carried through point 20
      reused number: line 6 overwrote point 10, carried through point 20

    Points that differ from the old module's: 4 of 6

    """

  expect_report(
    nail_book + "correct B height 1.6\ncorrect C on 20\n",
    nail_refusal + nail_doubts + rest,
  )
}

test "a reuse counts up to the line that names the point, whatever it's refused for"
    with scenarios {
  text = facing_north + """
    shot 10 90-00-00 90-00-00 50
    setup B on 10 height 1.5 target 1.5
    control 10 1000 1050 100
    control 1 1000 1000 100
    shot 1 0-00-00 90-00-00 50
    backsight 1 0-00-00
    shot 20 90-00-00 90-00-00 30
    setup C on 10 height 1.5 target 1.5
    backsight 2 0-00-00

    """

  expected = """
    line 6: doubtful: setup B places point 20, but its backsight, point 1, was reused on line 9
    line 7: refused: point 10 is already taken by line 5, which stands; this line puts it 0.000 away
    line 8: refused: point 1 is already taken by line 1, which stands; this line puts it 0.000 away
    line 9: refused: point 1 was shot before setup B had a reference direction

    point 1 moves 70.711 (north -50.000, east -50.000, up +0.000)
      leftover direction: setup B used the one from line 4
    point 20 moves 42.426 (north +30.000, east -30.000, up +0.000)
      leftover direction: setup B used the one from line 4, carried through point 1

    Points that differ from the old module's: 2 of 4

    """

  expect_report(text, expected)
}
