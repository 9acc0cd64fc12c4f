// These tests run the real main, and the real C code, on a simulated machine.
import server/scenarios { CommandResult, run_command, write_file }
import ./helpers { first_setup }

// Lines 1 and 2. Point 2 is due north of point 1.
const monuments = "control 1 1000 1000 100\ncontrol 2 1100 1000 100\n"

const setup_a = "setup A on 1 height 1.5 target 1.5\nbacksight 2 0-00-00\n"

// Lines 1 to 4.
const facing_north = monuments + setup_a

// Lines 1 to 5, of which this is line 3.
fn facing_north_with(line: Str) -> Text { "{monuments}{line}\n{setup_a}" }

const first_rows =
  "1,1000.000,1000.000,50.000,\n2,1100.000,1000.000,50.000,\n3,1000.000,1100.000,49.500,\n"

const example: [u8] = embed "../examples/lot-14.book"
const example_report: [u8] = embed "../examples/lot-14.report"

fn with_book(text: [u8], scene: fn()) {
  scenarios.run(main, autostart: false, () => {
    write_file("book", text)
    scene()
  })
}

fn expect_report(text: [u8], expected: Str, exit_code: u8 = 1) {
  with_book(text, () => {
    expect run_command("compare book") == CommandResult { exit_code, stdout: expected }
  })
}

// `rows` is the CSV below its header.
fn expect_points(text: [u8], rows: Str, stderr: Str, exit_code: u8 = 1) {
  stdout = "point,north,east,elevation,description\n{rows}"
  with_book(text, () => {
    expect run_command("points book") == CommandResult { exit_code, stdout, stderr }
  })
}

fn expect_unreadable(text: [u8], message: Str) {
  with_book(text, () => {
    for command in ["points book", "compare book"] {
      expect run_command(command) == CommandResult { exit_code: 2, stderr: "stood: {message}\n" }
    }
  })
}

test "points are listed by number" with scenarios {
  more = "setup B on 3\nbacksight 1 0-00-00\nshot 0 90-00-00 90-00-00 5 \"pin, bent\"\n"
  rows = "0,1005.000,1100.000,,\"pin, bent\"\n" + first_rows
  stderr = """
    line 6: missing: setup B has no instrument height for point 0
    line 6: missing: setup B has no target height for point 0

    """

  expect_points(first_setup + more, rows, stderr, exit_code: 0)
}

test "refused and held shots get no coordinates" with scenarios {
  shot = "shot 4 0-00-00 90-00-00 5\n"
  stderr = """
    line 6: held: setup B can't place point 4, since its station, point 99, wasn't known
    line 6: missing: setup B has no instrument height for point 4
    line 6: missing: setup B has no target height for point 4
    line 7: refused: point 4 was shot before setup B had a reference direction

    """

  expect_points(
    first_setup + "setup B on 99\n{shot}backsight 1 0-00-00\n{shot}",
    first_rows,
    stderr,
  )
}

test "a correction is reported, but isn't a problem" with scenarios {
  rows = first_rows.replace("49.500", "50.000")
  stderr =
    "line 6: corrected: setup A, which recomputes point 3; the largest move is 0.500, at point 3\n"
  expect_points(first_setup + "correct A height 2\n", rows, stderr, exit_code: 0)
}

test "a book that can't be read gives no output" with scenarios {
  with_book(first_setup + "setup A on 3\n", () => {
    expect run_command("points book")
      == CommandResult { exit_code: 2, stderr: "stood: line 6: there's already a setup named A\n" }

    expect run_command("points x")
      == CommandResult { exit_code: 2, stderr: "stood: \"x\": no such file or folder\n" }

    expect run_command("points").exit_code == 2
    expect run_command("--help").stdout.contains("usage")
  })
}

test "a clean book agrees with the old module" with scenarios {
  (text, count) = each((first_setup, 3), ("", 0))
  expect_report(text, "Points that differ from the old module's: 0 of {count}\n", exit_code: 0)
}

test "a refusal needs attention even if nothing moves" with scenarios {
  with_book(first_setup + "control 1 1000 1000 50\n", () => {
    expect run_command("compare book").exit_code == 1
  })
}

test "a book can't write control characters to the terminal" with scenarios {
  code = each("\x1b", "\x1b[8m", "\x1b[2J")  // The second hides all that follows it.
  text = first_setup
    + "setup {code} on 1\nshot 4 0-00-00 90-00-00 5 \"{code}\"\ncontrol 5 0 0 0 \"{code}\""
  with_book(text, () => {
    ran = run_command(each("compare book", "points book"))
    expect ran.exit_code == 1 and not (ran.stdout + ran.stderr).has('\x1b')
  })
}

test "the example's report" with scenarios { expect_report(example, example_report.utf8_lossy()) }

// Changes one byte of the example, or cuts it off there.
test "a damaged book gives a report or one message" (position: u16, new_byte: u8?) with scenarios {
  var damaged = copy example
  index = Int(position) % damaged.size
  if new_byte is some(byte) { damaged[index] = byte } else { damaged.truncate(index) }
  with_book(damaged, () => {
    ran = run_command("compare book")
    if ran.exit_code == 2 {
      expect ran.stdout == "" and ran.stderr.lines().size == 1
    } else {
      expect ran.exit_code <= 1 and ran.stderr == "" and ran.stdout.contains("Points that differ")
    }
  })
}

// The crew gives a nail the corner's number, and then stands on the nail.
const nail_book = facing_north + """
  shot 10 90-00-00 90-00-00 50 "corner"
  shot 10 180-00-00 90-00-00 80 "nail"
  setup B on 10 height 1.5 target 1.5
  backsight 1 0-00-00
  shot 20 90-00-00 90-00-00 30 "nail"
  shot 21 180-00-00 90-00-00 10 "pin"
  setup C on 20 height 1.5 target 1.5
  azimuth 0-00-00 0-00-00
  shot 30 0-00-00 90-00-00 5 "pin"

  """

const nail_refusal = "line 6: refused: point 10 is already taken by line 5, which stands; this line puts it 94.340 away\n"

const nail_doubts = """
  line 7: doubtful: setup B places points 20-21, but its station, point 10, was reused on line 6
  line 11: doubtful: setup C places point 30, but its station, point 20, is doubtful

  """

const nail_moves = """

  point 10 "corner" moves 94.340 (north +80.000, east +50.000, up +0.000)
    reused number: line 6 overwrote point 10
  point 20 "nail" moves 111.803 (north +110.000, east +20.000, up +0.000)
    reused number: line 6 overwrote point 10, carried through point 10
  point 21 "pin" moves 108.167 (north +90.000, east +60.000, up +0.000)
    reused number: line 6 overwrote point 10, carried through point 10
  point 30 "pin" moves 111.803 (north +110.000, east +20.000, up +0.000)
    reused number: line 6 overwrote point 10, carried through point 20

  Points that differ from the old module's: 4 of 6

  """

test "points that rest on a reused number are printed with a warning" with scenarios {
  rows = """
    1,1000.000,1000.000,100.000,
    2,1100.000,1000.000,100.000,
    10,1000.000,1050.000,100.000,corner
    20,1030.000,1050.000,100.000,nail
    21,1000.000,1060.000,100.000,pin
    30,1035.000,1050.000,100.000,pin

    """

  expect_points(nail_book, rows, nail_refusal + nail_doubts)
}

test "the report says which setups rest on a reused number" with scenarios {
  expect_report(nail_book, nail_refusal + nail_doubts + nail_moves)
}

test "confirming the station settles its setup and the later ones" with scenarios {
  corrected = "line 14: corrected: setup B, which recomputes points 20-21, 30; the largest move is 0.000, at point 20\n"
  expect_report(nail_book + "correct B on 10\n", nail_refusal + corrected + nail_moves)
}

test "a corrected height settles nothing, and nor does confirming a doubtful point" with scenarios {
  rest = """
    line 14: corrected: setup B, which recomputes points 20-21, 30; the largest move is 0.100, at point 20
    line 15: corrected: setup C, which recomputes point 30; the largest move is 0.000, at point 30

    point 10 "corner" moves 94.340 (north +80.000, east +50.000, up +0.000)
      reused number: line 6 overwrote point 10
    point 20 "nail" moves 111.803 (north +110.000, east +20.000, up +0.100)
      corrected instrument height: setup B used the one first booked
      reused number: line 6 overwrote point 10, carried through point 10
    point 21 "pin" moves 108.167 (north +90.000, east +60.000, up +0.100)
      corrected instrument height: setup B used the one first booked
      reused number: line 6 overwrote point 10, carried through point 10
    point 30 "pin" moves 111.803 (north +110.000, east +20.000, up +0.100)
      corrected instrument height: setup B used the one first booked, carried through point 20
      reused number: line 6 overwrote point 10, carried through point 20

    Points that differ from the old module's: 4 of 6

    """

  expect_report(
    nail_book + "correct B height 1.6\ncorrect C on 20\n",
    nail_refusal + nail_doubts + rest,
  )
}

test "a reuse counts up to the line that names the point, whatever it's refused for"
    with scenarios {
  text = facing_north + """
    shot 10 90-00-00 90-00-00 50
    setup B on 10 height 1.5 target 1.5
    control 10 1000 1050 100
    control 1 1000 1000 100
    shot 1 0-00-00 90-00-00 50
    backsight 1 0-00-00
    shot 20 90-00-00 90-00-00 30
    setup C on 10 height 1.5 target 1.5
    backsight 2 0-00-00

    """

  expected = """
    line 6: doubtful: setup B places point 20, but its backsight, point 1, was reused on line 9
    line 7: refused: point 10 is already taken by line 5, which stands; this line puts it 0.000 away
    line 8: refused: point 1 is already taken by line 1, which stands; this line puts it 0.000 away
    line 9: refused: point 1 was shot before setup B had a reference direction

    point 1 moves 70.711 (north -50.000, east -50.000, up +0.000)
      leftover direction: setup B used the one from line 4
    point 20 moves 42.426 (north +30.000, east -30.000, up +0.000)
      leftover direction: setup B used the one from line 4, carried through point 1

    Points that differ from the old module's: 2 of 4

    """

  expect_report(text, expected)
}

const heightless_book = """
  control 1 1000 1000 100
  setup A on 1 height 1.5 target 1.5
  azimuth 0-00-00 0-00-00
  shot 10 90-00-00 90-00-00 50
  setup B on 10 target 1.5
  backsight 1 0-00-00
  shot 20 90-00-00 90-00-00 30

  """

const missing_height = "line 5: missing: setup B has no instrument height for point 20\n"

test "a missing height is reported, but isn't a problem" with scenarios {
  rows = """
    1,1000.000,1000.000,100.000,
    10,1000.000,1050.000,100.000,
    20,1030.000,1050.000,,

    """

  expect_points(heightless_book, rows, missing_height, exit_code: 0)
}

test "the report names a missing height even if the point's number is reused" with scenarios {
  rest = """
    line 8: refused: point 20 is already taken by line 7, which stands; this line puts it 0.000 away

    point 20 has no elevation, and on the plan moves 0.000 (north +0.000, east +0.000)
      reused number: line 8 overwrote point 20

    Points that differ from the old module's: 1 of 3

    """

  expect_report(heightless_book + "control 20 1030 1050 100\n", missing_height + rest)
}

test "each missing height lists the shots that still need it, held or not" with scenarios {
  text = facing_north + """
    shot 10 90-00-00 90-00-00 50
    setup B on 10
    backsight 1 0-00-00
    shot 20 90-00-00 90-00-00 30
    shot 21 180-00-00 90-00-00 10 target 1.5
    setup C on 99
    azimuth 0-00-00 0-00-00
    shot 30 0-00-00 90-00-00 5
    correct B height 1.5

    """

  expected = """
    line 6: missing: setup B has no target height for point 20
    line 10: held: setup C can't place point 30, since its station, point 99, wasn't known
    line 10: missing: setup C has no instrument height for point 30
    line 10: missing: setup C has no target height for point 30
    line 13: corrected: setup B, which recomputes points 20-21; the largest move is 0.000, at point 20

    point 20 has no elevation, and on the plan moves 0.000 (north +0.000, east +0.000)
      leftover target height: setup B used the one from line 3
    point 30 is held; the old module put it at north 1005.000, east 1050.000
      leftover station: setup C used the one from line 6
      leftover instrument height: setup C used the one from line 3
      leftover target height: setup C used the one from line 9

    Points that differ from the old module's: 2 of 6

    """

  expect_report(text, expected)
}

// Lines 1 to 11. The last station is 40 due east of point 1.
const open_traverse = facing_north_with("tolerance 0.010 0.010 ppm 100") + """
  shot 10 53-07-48.368 90-00-00 50 "nail"
  setup B on 10 height 1.5 target 1.5
  backsight 1 0-00-00
  shot 11 306-52-11.632 90-00-00 30 "nail"
  setup C on 11 height 1.5 target 1.5
  backsight 10 0-00-00

  """

test "a traverse that closes needs no attention" with scenarios {
  text = open_traverse + "check 1 270-00-00 90-00-00 40.020 \"monument\"\n"
  expected = """
    line 12: checked: point 1 from setup C misses by 0.020 on the plan (north +0.000, east -0.020, up +0.000) over 120.020, 1:6001

    Points that differ from the old module's: 0 of 4

    """

  expect_report(text, expected, exit_code: 0)
}

test "a check that can't be judged says why" with scenarios {
  text = monuments + """
    tolerance 0.010 0.010
    setup A on 1 height 1.5 target 1.5
    check 2 0-00-00 90-00-00 100
    backsight 2 0-00-00
    check 9 90-00-00 90-00-00 50
    setup B on 99 height 1.5 target 1.5
    azimuth 0-00-00 0-00-00
    check 1 270-00-00 90-00-00 50
    control 9 1000 1050 100
    setup C on 1 height 1.5 target 1.5
    check 77 0-00-00 90-00-00 100

    """

  expected = """
    line 5: refused: point 2 was checked before setup A had a reference direction
    line 7: refused: the check names point 9, which isn't known
    line 10: held: setup B can't check point 1
    line 13: refused: point 77 was checked before setup C had a reference direction

    Points that differ from the old module's: 0 of 3

    """

  expect_report(text, expected)
}

test "a check has its own target and tolerance, and needs no heights" with scenarios {
  text = facing_north_with("tolerance 0 0") + """
    check 2 0-00-00 88-51-15.3 100.020 target 3.5
    shot 10 0-00-00 90-00-00 60
    tolerance 0.003 0 ppm 20
    setup B on 10
    backsight 1 0-00-00
    check 2 180-00-00 90-00-00 39.995

    """

  expected = """
    line 6: checked: point 2 from setup A misses by 0.000 on the plan (north +0.000, east +0.000, up +0.000) over 100.000
    line 11: checked: point 2 from setup B misses by 0.005 on the plan (north -0.005, east +0.000, no elevation) over 99.995, 1:19999

    Points that differ from the old module's: 0 of 3

    """

  expect_report(text, expected, exit_code: 0)
}

test "a check before any tolerance stops the run" with scenarios {
  text = facing_north + """
    check 2 0-00-00 90-00-00 100
    tolerance 0.010 0.010

    """

  expect_unreadable(text, "line 5: a tolerance has to come before this line")
}

test "a failed check makes its route suspect, and all that rests on that" with scenarios {
  rest = """
    check 1 270-00-00 90-00-00 40.030 "monument"
    setup D on 11 height 1.5 target 1.5
    backsight 10 0-00-00
    shot 30 90-00-00 90-00-00 20 "pin"
    check 10 0-00-00 90-00-00 30
    setup E on 2 height 1.5 target 1.5
    backsight 30 0-00-00
    shot 40 180-00-00 90-00-00 10 "pin"
    setup F on 2 height 1.5 target 1.5
    backsight 1 0-00-00
    shot 50 90-00-00 90-00-00 10 "pin"

    """

  expected = """
    line 4: suspect: setup A places point 10, but is on the route of the failed check on line 12
    line 7: suspect: setup B places point 11, but is on the route of the failed check on line 12
    line 12: failed: point 1 from setup C misses by 0.030 on the plan (north +0.000, east -0.030, up +0.000) over 120.030, 1:4001; allowed 0.022 on the plan and 0.010 in elevation
    line 13: suspect: setup D places point 30, but its station, point 11, is suspect
    line 16: checked: point 10 from setup D misses by 0.000 on the plan (north +0.000, east +0.000, up +0.000) over 60.000
    line 17: suspect: setup E places point 40, but its backsight, point 30, is suspect

    Points that differ from the old module's: 0 of 7

    """

  expect_report(open_traverse + rest, expected)
}

test "suspect points are printed with a warning" with scenarios {
  rows = """
    1,1000.000,1000.000,100.000,
    2,1100.000,1000.000,100.000,
    10,1030.000,1040.000,100.000,nail
    11,1000.000,1040.000,100.000,nail

    """

  stderr = """
    line 4: suspect: setup A places point 10, but is on the route of the failed check on line 12
    line 7: suspect: setup B places point 11, but is on the route of the failed check on line 12
    line 12: failed: point 1 from setup C misses by 0.030 on the plan (north +0.000, east -0.030, up +0.000) over 120.030, 1:4001; allowed 0.022 on the plan and 0.010 in elevation

    """

  expect_points(open_traverse + "check 1 270-00-00 90-00-00 40.030 \"monument\"\n", rows, stderr)
}

test "a route starts from the corrected station, and stops where its ways meet" with scenarios {
  text = facing_north_with("tolerance 0.010 0.010") + """
    shot 10 90-00-00 90-00-00 100
    setup B on 10 height 1.5 target 1.5
    backsight 1 0-00-00
    shot 20 90-00-00 90-00-00 30
    shot 21 270-00-00 90-00-00 20
    setup C on 10 height 1.5 target 1.5
    azimuth 0-00-00 0-00-00
    check 20 0-00-00 90-00-00 50.010
    check 20 0-00-00 90-00-00 50 target 1.511
    shot 30 90-00-00 90-00-00 5
    correct C on 21

    """

  expected = """
    line 7: suspect: setup B places points 20-21, but is on the route of the failed check on line 14
    line 11: suspect: setup C places point 30, but is on the route of the failed check on line 14
    line 13: checked: point 20 from setup C misses by 0.010 on the plan (north +0.010, east +0.000, up +0.000) over 100.010, 1:10001
    line 14: failed: point 20 from setup C misses by 0.000 on the plan (north +0.000, east +0.000, up -0.011) over 100.000; allowed 0.010 on the plan and 0.010 in elevation
    line 16: corrected: setup C, which recomputes point 30; the largest move is 20.000, at point 30

    point 30 moves 20.000 (north -20.000, east +0.000, up +0.000)
      corrected station: setup C used the one first booked

    Points that differ from the old module's: 1 of 6

    """

  expect_report(text, expected)
}

test "a suspect setup names its first failed check, after its doubt" with scenarios {
  text = facing_north_with("tolerance 0.010 0.010") + """
    shot 10 90-00-00 90-00-00 50
    control 10 1000 1050 100
    setup B on 10 target 1.5
    backsight 1 0-00-00
    check 1 0-00-00 90-00-00 50.004
    check 1 0-00-00 90-00-00 50.100
    check 1 0-00-00 90-00-00 49.900
    shot 20 90-00-00 90-00-00 30

    """

  expected = """
    line 4: suspect: setup A places point 10, but is on the route of the failed check on line 11
    line 7: refused: point 10 is already taken by line 6, which stands; this line puts it 0.000 away
    line 8: doubtful: setup B places point 20, but its station, point 10, was reused on line 7
    line 8: suspect: setup B places point 20, but is on the route of the failed check on line 11
    line 8: missing: setup B has no instrument height for point 20
    line 10: checked: point 1 from setup B misses by 0.004 on the plan (north +0.000, east -0.004, no elevation) over 100.004, 1:25001
    line 11: failed: point 1 from setup B misses by 0.100 on the plan (north +0.000, east -0.100, no elevation) over 100.100, 1:1001; allowed 0.010 on the plan and 0.010 in elevation
    line 12: failed: point 1 from setup B misses by 0.100 on the plan (north +0.000, east +0.100, no elevation) over 99.900, 1:999; allowed 0.010 on the plan and 0.010 in elevation

    point 20 has no elevation, and on the plan moves 0.000 (north +0.000, east +0.000)
      leftover instrument height: setup B used the one from line 4

    Points that differ from the old module's: 1 of 4

    """

  expect_report(text, expected)
}

const struck_nail = "struck shot 10 90-00-00 90-00-00 48 \"nail\"\n"
const nail_again = "shot 10 90-00-00 90-00-00 50 \"nail\"\n"
const struck_notice = "line 5: struck: the shot to point 10 from setup A\n"

const on_the_nail = """
  setup B on 10 height 1.5 target 1.5
  backsight 1 0-00-00
  shot 20 90-00-00 90-00-00 30 "corner"

  """

test "a struck shot leaves its number for the shot that's taken again" with scenarios {
  text = facing_north + struck_nail + nail_again + on_the_nail
  rows = """
    1,1000.000,1000.000,100.000,
    2,1100.000,1000.000,100.000,
    10,1000.000,1050.000,100.000,nail
    20,1030.000,1050.000,100.000,corner

    """

  expect_points(text, rows, struck_notice, exit_code: 0)

  total = "\nPoints that differ from the old module's: 0 of 4\n"
  expect_report(text, struck_notice + total, exit_code: 0)
}

test "a struck shot's target height is left over in the old module" with scenarios {
  struck = "struck shot 10 90-00-00 90-00-00 48 target 2.6 \"nail\"\n"
  rest = """

    point 10 "nail" moves 1.100 (north +0.000, east +0.000, up +1.100)
      leftover target height: setup A used the one from line 5

    Points that differ from the old module's: 1 of 3

    """

  expect_report(facing_north + struck + nail_again, struck_notice + rest)
}

test "a struck shot isn't refused, even before its setup has a direction" with scenarios {
  text = monuments + """
    setup A on 1 height 1.5 target 1.5
    struck shot 10 90-00-00 90-00-00 50
    backsight 2 0-00-00
    shot 10 90-00-00 90-00-00 50

    """

  expected = """
    line 4: struck: the shot to point 10 from setup A

    Points that differ from the old module's: 0 of 3

    """

  expect_report(text, expected, exit_code: 0)
}

test "a struck shot leaves no point to check" with scenarios {
  text = facing_north_with("tolerance 0.010 0.010") + """
    struck shot 10 90-00-00 90-00-00 48
    shot 11 180-00-00 90-00-00 25
    check 10 90-00-00 90-00-00 48

    """

  rows = """
    1,1000.000,1000.000,100.000,
    2,1100.000,1000.000,100.000,
    11,975.000,1000.000,100.000,

    """

  stderr = """
    line 6: struck: the shot to point 10 from setup A
    line 8: refused: the check names point 10, which isn't known

    """

  expect_points(text, rows, stderr)
}

// A second nail is shot as point 10 and struck, and the crew may have stood on either.
const two_nails = """
  control 1 1000 1000 100
  setup A on 1 height 1.5 target 1.5
  azimuth 0-00-00 0-00-00
  shot 10 90-00-00 90-00-00 50 "nail"
  struck shot 10 0-00-00 90-00-00 80 "nail"
  setup B on 10 height 1.5 target 1.5
  backsight 1 0-00-00
  shot 20 180-00-00 90-00-00 30 "corner"

  """

test "a struck shot on a taken number raises a doubt, until it's settled" with scenarios {
  rows = """
    1,1000.000,1000.000,100.000,
    10,1000.000,1050.000,100.000,nail
    20,1000.000,1080.000,100.000,corner

    """

  doubt =
    "line 6: doubtful: setup B places point 20, but its station, point 10, was reused on line 5"
  settled =
    "line 9: corrected: setup B, which recomputes point 20; the largest move is 0.000, at point 20"

  (correction, exit_code, notice) = each(("", u8(1), doubt), ("correct B on 10", u8(0), settled))
  expect_points(two_nails + correction, rows, "{struck_notice}{notice}\n", exit_code)
}

test "a struck check stops the run" with scenarios {
  text = facing_north + "tolerance 0.010 0.010\nstruck check 2 0-00-00 90-00-00 100\n"
  expect_unreadable(text, "line 6: only a shot can be struck")
}

test "a struck shot that isn't taken again is listed, with what rests on it" with scenarios {
  rest = """
    line 6: held: setup B can't place point 20, since its station, point 10, wasn't known

    point 10 "nail" is struck; the old module put it at north 1000.000, east 1048.000
      struck shot: the old module stored line 5 as point 10
    point 20 "corner" is held; the old module put it at north 1030.000, east 1048.000
      struck shot: the old module stored line 5 as point 10, carried through point 10

    Points that differ from the old module's: 2 of 4

    """

  expect_report(facing_north + struck_nail + on_the_nail, struck_notice + rest)
}

test "a corner that the old module overwrote with a struck shot goes back" with scenarios {
  shots = """
    shot 101 90-00-00 90-00-00 20 "SW corner"
    struck shot 101 90-00-00 90-00-00 45 "well"

    """

  expected = """
    line 6: struck: the shot to point 101 from setup A

    point 101 "SW corner" moves 25.000 (north +0.000, east -25.000, up +0.000)
      struck shot: the old module stored line 6 as point 101

    Points that differ from the old module's: 1 of 3

    """

  expect_report(facing_north + shots, expected)
}

// Lines 5 to 15. Two target heights are left over in a traverse, and then D ties in from control.
const two_leftovers = """
  shot 9 45-00-00 90-00-00 20 target 2.3
  shot 10 90-00-00 90-00-00 50
  setup B on 10 height 1.5 target 1.5
  backsight 1 0-00-00
  shot 19 45-00-00 90-00-00 20 target 1.51
  shot 11 90-00-00 90-00-00 30
  setup C on 11 height 1.5 target 1.5
  backsight 10 0-00-00
  shot 20 90-00-00 90-00-00 30
  setup D on 1 height 1.5 target 1.5
  backsight 2 0-00-00

  """

test "a cause that's carried through an overwritten point leads to its line" with scenarios {
  expected = """
    line 16: refused: point 11 is already taken by line 10, which stands; this line puts it 0.002 away

    point 10 moves 0.800 (north +0.000, east +0.000, up +0.800)
      leftover target height: setup A used the one from line 5
    point 11 moves 0.002 (north -0.001, east -0.002, up +0.000)
      reused number: line 16 overwrote point 11
    point 19 moves 0.800 (north +0.000, east +0.000, up +0.800)
      leftover target height: setup A used the one from line 5, carried through point 10
    point 20 moves 0.810 (north +0.000, east +0.000, up +0.810)
      leftover target height: setup B used the one from line 9, carried through point 11 of line 10
    overwritten: point 11 of line 10
      leftover target height: setup B used the one from line 9
      leftover target height: setup A used the one from line 5, carried through point 10

    Points that differ from the old module's: 4 of 7

    """

  expect_report(facing_north + two_leftovers + "shot 11 59-02-10 90-00-00 58.312\n", expected)
}

test "one overwritten point can lead to another, though neither is listed" with scenarios {
  ties = "shot 11 59-02-10.5 90-00-00 58.3095\nshot 10 90-00-00 90-00-00 50\n"
  expected = """
    line 16: refused: point 11 is already taken by line 10, which stands; this line puts it 0.000 away
    line 17: refused: point 10 is already taken by line 6, which stands; this line puts it 0.000 away

    point 19 moves 0.800 (north +0.000, east +0.000, up +0.800)
      leftover target height: setup A used the one from line 5, carried through point 10 of line 6
    point 20 moves 0.810 (north +0.000, east +0.000, up +0.810)
      leftover target height: setup B used the one from line 9, carried through point 11 of line 10
    overwritten: point 10 of line 6
      leftover target height: setup A used the one from line 5
    overwritten: point 11 of line 10
      leftover target height: setup B used the one from line 9
      leftover target height: setup A used the one from line 5, carried through point 10 of line 6

    Points that differ from the old module's: 2 of 7

    """

  expect_report(facing_north + two_leftovers + ties, expected)
}

test "a leftover station that's the right one isn't a cause" with scenarios {
  text = """
    shot 9 45-00-00 90-00-00 20 target 2.3
    shot 10 90-00-00 90-00-00 50
    setup B on 10 height 1.5 target 1.5
    backsight 1 0-00-00
    setup C on 100 height 1.5 target 1.5
    backsight 1 0-00-00
    shot 20 90-00-00 90-00-00 30
    correct C on 10

    """

  expected = """
    line 12: corrected: setup C, which recomputes point 20

    point 10 moves 0.800 (north +0.000, east +0.000, up +0.800)
      leftover target height: setup A used the one from line 5
    point 20 moves 0.800 (north +0.000, east +0.000, up +0.800)
      leftover target height: setup A used the one from line 5, carried through point 10

    Points that differ from the old module's: 2 of 5

    """

  expect_report(facing_north + text, expected)
}

test "a leftover direction that the right backsight would give isn't a cause" with scenarios {
  text = """
    shot 2 10-00-00 90-00-00 100
    setup B on 1 height 1.5 target 1.5
    backsight 2 0-00-00
    setup C on 1 height 1.5 target 1.5
    backsight 22 0-00-00
    shot 20 90-00-00 90-00-00 30
    correct C backsight 2 0-00-00

    """

  expected = """
    line 5: refused: point 2 is already taken by line 2, which stands; this line puts it 17.431 away
    line 11: corrected: setup C, which recomputes point 20

    point 2 moves 17.431 (north +1.519, east -17.365, up +0.000)
      reused number: line 5 overwrote point 2
    point 20 moves 5.229 (north +5.209, east +0.456, up +0.000)
      reused number: line 5 overwrote point 2, carried through point 2

    Points that differ from the old module's: 2 of 3

    """

  expect_report(facing_north + text, expected)
}

test "the line that put a backsight on the station is named" with scenarios {
  text = """
    shot 2 90-00-00 90-00-00 50 "nail"
    shot 10 90-00-00 90-00-00 50 "nail"
    setup B on 10 height 1.5 target 1.5
    backsight 2 0-00-00
    shot 20 90-00-00 90-00-00 30

    """

  (word, notice, cause) = each(
    (
      "struck ",
      "struck: the shot to point 2 from setup A",
      "struck shot: the old module stored line 5 as point 2",
    ),
    (
      "",
      "refused: point 2 is already taken by line 2, which stands; this line puts it 111.803 away",
      "reused number: line 5 overwrote point 2",
    ),
  )

  expected = """
    line 5: {notice}
    line 7: doubtful: setup B places point 20, but its backsight, point 2, was reused on line 5

    point 2 moves 111.803 (north +100.000, east -50.000, up +0.000)
      {cause}
    point 20 moves 13.785 (north +13.416, east -3.167, up +0.000)
      leftover direction: setup B used the one from line 4
      {cause}, carried through point 2

    Points that differ from the old module's: 2 of 4

    """

  expect_report(facing_north + word + text, expected)
}

test "a shot that didn't turn the backsight isn't blamed at a large northing" with scenarios {
  text = """
    control 1 9000000 500000 100
    setup A on 1 height 1.5 target 1.5
    azimuth 0-00-00 0-00-00
    shot 10 35-00-00 90-00-00 5
    struck shot 10 35-00-00 90-00-00 6
    setup B on 1 height 1.5 target 1.5
    backsight 10 0-00-00
    shot 20 90-00-00 90-00-00 30
    struck shot 20 90-00-00 90-00-00 31

    """

  rest = """
    line 6: doubtful: setup B places point 20, but its backsight, point 10, was reused on line 5
    line 9: struck: the shot to point 20 from setup B

    point 10 moves 1.000 (north -0.819, east -0.574, up +0.000)
      struck shot: the old module stored line 5 as point 10
    point 20 moves 1.000 (north +0.574, east -0.819, up +0.000)
      struck shot: the old module stored line 9 as point 20

    Points that differ from the old module's: 2 of 3

    """

  expect_report(text, struck_notice + rest)
}
