// These tests run the real main, and the real C code, on a simulated machine. Those here are
// about the command as a whole. end_to_end/ has a file for each part of a book.
import server/scenarios { CommandResult, run_command, write_file }
import ./helpers { first_setup }

const readme: [u8] = embed "../README.md"
const first_book: [u8] = embed "../examples/hedge.book"
const example: [u8] = embed "../examples/lot-14.book"
const example_report: [u8] = embed "../examples/lot-14.report"

fn with_book(text: [u8], scene: fn()) {
  scenarios.run(main, autostart: false, () => {
    write_file("book", text)
    scene()
  })
}

pub fn expect_report(text: [u8], expected: Str, exit_code: u8 = 1) {
  with_book(text, () => {
    expect run_command("compare book") == CommandResult { exit_code, stdout: expected }
  })
}

// `rows` is the CSV below its header.
pub fn expect_points(text: [u8], rows: Str, stderr: Str, exit_code: u8 = 1) {
  stdout = "point,north,east,elevation,description\n{rows}"
  with_book(text, () => {
    expect run_command("points book") == CommandResult { exit_code, stdout, stderr }
  })
}

pub fn expect_unreadable(text: [u8], message: Str) {
  with_book(text, () => {
    for command in ["points book", "compare book"] {
      expect run_command(command) == CommandResult { exit_code: 2, stderr: "stood: {message}\n" }
    }
  })
}

test "a book that can't be read gives no output" with scenarios {
  with_book(first_setup + "setup A on 3\n", () => {
    expect run_command("points book")
      == CommandResult { exit_code: 2, stderr: "stood: line 6: there's already a setup named A\n" }

    expect run_command("points x")
      == CommandResult { exit_code: 2, stderr: "stood: \"x\": no such file or folder\n" }

    expect run_command("points").exit_code == 2
    expect run_command("--help").stdout.contains("usage")
  })
}

test "a clean book agrees with the old module" with scenarios {
  (text, count) = each((first_setup, 3), ("", 0))
  expect_report(text, "Points that differ from the old module's: 0 of {count}\n", exit_code: 0)
}

test "a refusal needs attention even if nothing moves" with scenarios {
  with_book(first_setup + "control 1 1000 1000 50\n", () => {
    expect run_command("compare book").exit_code == 1
  })
}

test "a book can't write control characters to the terminal" with scenarios {
  code = each("\x1b", "\x1b[8m", "\x1b[2J")  // The second hides all that follows it.
  text = first_setup
    + "setup {code} on 1\nshot 4 0-00-00 90-00-00 5 \"{code}\"\ncontrol 5 0 0 0 \"{code}\""
  with_book(text, () => {
    ran = run_command(each("compare book", "points book"))
    expect ran.exit_code == 1 and not (ran.stdout + ran.stderr).has('\x1b')
  })
}

test "the example's report" with scenarios { expect_report(example, example_report.utf8_lossy()) }

// As README.md shows a file or a command's output: indented, and between blank lines.
fn code_block(text: Str) -> Text {
  "\n"
    + text.lines().map(line => if line.is_empty() { "\n" } else { "\n    {line}" }).join("")
    + "\n\n"
}

test "README.md's first book runs as it's shown" with scenarios {
  expect readme.contains(code_block(first_book.utf8_lossy()))
  command = each("compare", "points")
  with_book(first_book, () => {
    ran = run_command("{command} book")
    session = "$ out/stood {command} examples/hedge.book\n{ran.stderr}{ran.stdout}"
    expect readme.contains(code_block(session))
  })
}

// Changes one byte of the example, or cuts it off there.
test "a damaged book gives a report or one message" (position: u16, new_byte: u8?) with scenarios {
  var damaged = copy example
  index = Int(position) % damaged.size
  if new_byte is some(byte) { damaged[index] = byte } else { damaged.truncate(index) }
  with_book(damaged, () => {
    ran = run_command("compare book")
    if ran.exit_code == 2 {
      expect ran.stdout == "" and ran.stderr.lines().size == 1
    } else {
      expect ran.exit_code <= 1 and ran.stderr == "" and ran.stdout.contains("Points that differ")
    }
  })
}
