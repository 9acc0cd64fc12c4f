// These tests run the real main, and the real C code, on a simulated machine.
import server/scenarios { CommandResult, run_command, write_file }
import ./helpers { first_setup }

const header = "point,north,east,elevation,description\n"

const first_rows =
  "1,1000.000,1000.000,50.000,\n2,1100.000,1000.000,50.000,\n3,1000.000,1100.000,49.500,\n"

const example: [u8] = embed "../examples/lot-14.book"
const example_report: [u8] = embed "../examples/lot-14.report"

fn with_book(text: [u8], scene: fn()) {
  scenarios.run(main, autostart: false, () => {
    write_file("book", text)
    scene()
  })
}

test "points are listed by number" with scenarios {
  more = "setup B on 3\nbacksight 1 0-00-00\nshot 0 90-00-00 90-00-00 5 \"pin, bent\"\n"
  with_book(first_setup + more, () => {
    expect run_command("points book")
      == CommandResult { stdout: header + "0,1005.000,1100.000,,\"pin, bent\"\n" + first_rows }
  })
}

test "refused and held shots get no coordinates" with scenarios {
  shot = "shot 4 0-00-00 90-00-00 5\n"
  with_book(first_setup + "setup B on 99\n{shot}backsight 1 0-00-00\n{shot}", () => {
    expect run_command("points book") == CommandResult {
      exit_code: 1,
      stdout: header + first_rows,
      stderr: """
        line 6: held: setup B can't place point 4, since its station, point 99, wasn't known
        line 7: refused: point 4 was shot before setup B had a reference direction

        """,
    }
  })
}

test "a correction is reported, but isn't a problem" with scenarios {
  with_book(first_setup + "correct A height 2\n", () => {
    expect run_command("points book") == CommandResult {
      stdout: header + first_rows.replace("49.500", "50.000"),
      stderr: "line 6: corrected: setup A, which recomputes point 3; the largest move is 0.500, at point 3\n",
    }
  })
}

test "a book that can't be read gives no output" with scenarios {
  with_book(first_setup + "setup A on 3\n", () => {
    expect run_command("points book")
      == CommandResult { exit_code: 2, stderr: "stood: line 6: there's already a setup named A\n" }

    expect run_command("points x")
      == CommandResult { exit_code: 2, stderr: "stood: \"x\": no such file or folder\n" }

    expect run_command("points").exit_code == 2
    expect run_command("--help").stdout.contains("usage")
  })
}

test "a clean book agrees with the old module" with scenarios {
  (text, count) = each((first_setup, 3), ("", 0))
  with_book(text, () => {
    expect run_command("compare book")
      == CommandResult { stdout: "Points that differ from the old module's: 0 of {count}\n" }
  })
}

test "a refusal needs attention even if nothing moves" with scenarios {
  with_book(first_setup + "control 1 1000 1000 50\n", () => {
    expect run_command("compare book").exit_code == 1
  })
}

test "a book can't write control characters to the terminal" with scenarios {
  code = each("\x1b", "\x1b[8m", "\x1b[2J")  // The second hides all that follows it.
  text = first_setup
    + "setup {code} on 1\nshot 4 0-00-00 90-00-00 5 \"{code}\"\ncontrol 5 0 0 0 \"{code}\""
  with_book(text, () => {
    ran = run_command(each("compare book", "points book"))
    expect ran.exit_code == 1 and not (ran.stdout + ran.stderr).has('\x1b')
  })
}

test "the example's report" with scenarios {
  with_book(example, () => {
    expect run_command("compare book")
      == CommandResult { exit_code: 1, stdout: example_report.utf8_lossy() }
  })
}

// Changes one byte of the example, or cuts it off there.
test "a damaged book gives a report or one message" (position: u16, new_byte: u8?) with scenarios {
  var damaged = copy example
  index = Int(position) % damaged.size
  if new_byte is some(byte) { damaged[index] = byte } else { damaged.truncate(index) }
  with_book(damaged, () => {
    ran = run_command("compare book")
    if ran.exit_code == 2 {
      expect ran.stdout == "" and ran.stderr.lines().size == 1
    } else {
      expect ran.exit_code <= 1 and ran.stderr == "" and ran.stdout.contains("Points that differ")
    }
  })
}
