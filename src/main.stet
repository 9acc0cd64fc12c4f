// stood compare BOOK
// stood points BOOK
import cli
import io
import printf
import system
import ./book { Line, Mistake }
import ./checks
import ./comparison
import ./coordinates
import ./notices { Notice }
import ./replay { Replay }
import ./report

// Reduces a field book, with each observation tied to its own setup.
type Command =
  | compare(book: cli.File)  // list the points that the old module put elsewhere, and why
  | points(book: cli.File)   // print the coordinates as CSV

Command is cli.Cli

// Each holds the message for the user.
type Failure = unreadable(Text) | output_lost(Text)

fn read_book(file: cli.File) -> List<Line> {
  text = io.read_text(file.path()) catch e { fail Failure.unreadable("{e}") }
  book.parse(text)
}

fn print(text: Str) {
  io.with_stdout(add => add(text)) catch e {
    fail Failure.output_lost("the output is incomplete: {e.text()}")
  }
}

// io.print_error would ignore a write that fails, and a notice is the only record of its line.
fn print_notice(notice: Notice) {
  if Stderr.write(printf.replace_control_chars(notice.shown()) + "\n") is :failed(_) {
    fail Failure.output_lost("the notices are incomplete")
  }
}

spec fn is_free_of_refusals() -> Bool {
  Replay.of called and every Replay.of(_) returned replay { replay.refused.is_empty() }
}

// Whether the book's checks were judged, and none of them failed or was held.
spec fn passes_every_check() -> Bool {
  any Replay.of(_) returned replay {
    any checks.judge(judged) returned verdicts {
      identical(judged, replay) and every verdict in verdicts { verdict.passes() }
    }
  }
}

fn compare(lines: [Line]) -> Bool {
  claim if succeeds { result or is_free_of_refusals() }
  claim if succeeds { result or passes_every_check() }

  replay = Replay.of(lines)
  noticed = notices.list(replay)
  compared = comparison.compare(lines, replay.survey)
  print(report.format(replay.survey, compared, noticed))
  not compared.moves.is_empty() or noticed.any(notice => notice.is_problem)
}

fn points(lines: [Line]) -> Bool {
  claim if succeeds { result or is_free_of_refusals() }
  claim if succeeds { result or passes_every_check() }

  replay = Replay.of(lines)
  noticed = notices.list(replay)
  for notice in noticed { print_notice(notice) }
  print(coordinates.to_csv(replay.survey))
  noticed.any(notice => notice.is_problem)
}

// Returns whether the book needs attention.
fn run(command: Command) -> Bool {
  match command {
    :compare(file) => compare(read_book(file))
    :points(file) => points(read_book(file))
  }
}

fn report_error(exit_code: u8, message: Str) -> u8 {
  io.report(exit_code, "stood: {system.unquoted_line(message)}")
}

fn main() -> u8 {
  // A run that refused a line never says that all is well.
  claim every Replay.of(_) returned replay { replay.refused.is_empty() or result != 0 }

  // Nor does one with a check that didn't pass.
  claim if result == 0 { passes_every_check() }

  // Nor does it give a verdict on the book if a write failed, on either stream.
  claim if result <= 1 {
    io.with_stdout never failed and every Stderr.write(_) returned answer { answer is :done }
  }

  command = cli.read<Command>("stood") catch e { return cli.report(e) }
  needs_attention = run(command) catch failure {
    return match failure {
      Mistake(mistake) => report_error(2, "line {mistake.line}: {mistake.message}")
      Failure(:unreadable(message)) => report_error(2, message)
      Failure(:output_lost(message)) => report_error(3, message)
    }
  }

  if needs_attention { 1 } else { 0 }
}
