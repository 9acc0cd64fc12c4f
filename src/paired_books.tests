// Compares a drawn book with a copy that has its checks or its struck shots changed. This needs no
// model of what either should give.
import random
import ./coordinates
import ./helpers { Compared, old_positions, replay_of }
import ./model/drawn_books { crowded_book, struck_book }
import ./model/model { modelled }
import ./notices { Notice }
import ./report

// All that the two commands print, a line at a time.
fn outputs(text: Str) -> List<Text> {
  Compared { survey, comparison } = Compared.of(text)
  notices.list(replay_of(text)).map(notice => notice.shown())
    + [report.format(survey, comparison, []), coordinates.to_csv(survey)]
}

test "checks and tolerances add their own notices, and change nothing else" (seed: u64) {
  set_time_limit(120s)
  var rng = random.new(seed)
  lines = modelled(crowded_book(edit rng)).lines
  without: List<Text> =
    lines.map(line => if line.cut(' ').0 is "check" | "tolerance" { "" } else { line })
  var rest = outputs(lines.join("\n")).filter(text => not text.contains(": suspect: "))
  for index, line in lines {
    if not line.starts_with("check") { continue }
    at = rest.find_where(text => text.starts_with("line {index + 1}: "))
    _ = rest.remove(at else panic("a check has no notice"))
  }

  expect rest == outputs(without.join("\n"))
}

test "deleting the struck lines changes no coordinate" (seed: u64) {
  lines = struck_book(seed)
  without = lines.filter(line => not line.starts_with("struck"))
  expect coordinates.to_csv(replay_of(lines.join("\n")).survey)
    == coordinates.to_csv(replay_of(without.join("\n")).survey)
}

fn is_doubt(notice: Notice) -> Bool { notice.text.starts_with("doubtful") }

test "a struck shot adds one notice, which isn't a problem, and changes only doubts" (seed: u64) {
  lines = struck_book(seed)
  replay = replay_of(lines.join("\n"))
  var rest = notices.list(replay), blanked = copy lines, as_reuses = copy lines
  for index, line in lines {
    if not line.starts_with("struck") { continue }
    blanked[index] = ""
    at = rest.find_where(notice => notice.line == index + 1) else panic("it has no notice")
    expect not rest.remove(at).is_problem
  }

  for struck in replay.struck {
    is_taken = replay.survey.points.get(struck.number) is some(point) and point.line < struck.line
    as_reuses[struck.line - 1] = if is_taken { "control {struck.number} 0 0 0" } else { "" }
  }

  expect rest.filter(is_doubt) == notices.list(replay_of(as_reuses.join("\n"))).filter(is_doubt)
  expect rest.filter(notice => not is_doubt(notice))
    == notices.list(replay_of(blanked.join("\n"))).filter(notice => not is_doubt(notice))
}

test "striking shots changes none of the old module's positions" (seed: u64) {
  text = struck_book(seed).join("\n")
  expect old_positions(text) == old_positions(text.replace("struck ", ""))
}
