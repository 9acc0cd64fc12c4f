// The limits that README.md lists. If one is lifted, take it off that list too.
import server/scenarios
import /src/helpers { facing_north }
import /src/main { expect_points, expect_report, expect_unreadable }

const control_rows = "1,1000.000,1000.000,100.000,\n2,1100.000,1000.000,100.000,\n"

test "an inch mark ends a description" with scenarios {
  text = facing_north + `shot 10 90-00-00 90-00-00 5 "5/8" #5 rebar"`
  expect_points(text, control_rows + "10,1000.000,1005.000,100.000,5/8\n", stderr: "", exit_code: 0)
}

test "a byte that isn't UTF-8 stops the run with no line number" with scenarios {
  degree_sign: [u8; 1] = [0xb0]
  expect_unreadable(concat([facing_north, "# 20", degree_sign]), `"book": it isn't UTF-8 text`)
}

test "a cause can be carried through a point that's too near to be listed" with scenarios {
  text = """
    control 1 1000 1000 100
    control 2 1010 1000 100
    control 2 1010 1000.0004 100
    setup A on 1 height 1.5 target 1.5
    backsight 2 0-00-00
    shot 10 0-00-00 90-00-00 500

    """

  expected = """
    line 3: refused: point 2 is already taken by line 2, which stands; this line puts it 0.000 away
    line 4: doubtful: setup A places point 10, but its backsight, point 2, was reused on line 3

    point 10 moves 0.020 (north +0.000, east -0.020, up +0.000)
      reused number: line 3 overwrote point 2, carried through point 2

    Points that differ from the old module's: 1 of 3

    """

  expect_report(text, expected)
}
