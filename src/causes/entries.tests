// Reads the causes from the printed report, as a surveyor would.
import /src/helpers { Compared }
import /src/report

// Each entry's causes, by what a cause would call it: "point 11" or "point 11 of line 10".
pub type Entries = Map<Text, List<Text>>

pub fn entries_of(book_lines: [Text]) -> Entries {
  Compared { survey, comparison } = Compared.of(book_lines.join("\n"))
  var entries = Entries(), name = ""
  for line in report.format(survey, comparison, []).lines() {
    if line.strip_prefix("  ") is some(cause) {
      entries[name].push(cause)
    } else if line.starts_with("point") or line.starts_with("overwritten") {
      name = line.strip_prefix("overwritten: ") else line.words().list()[..2].join(" ")
      expect not entries.has(name)
      entries[name] = []
    }
  }

  entries
}

pub fn fault_and_route(cause: Str) -> (Str, Str?) { cause.cut_text(", carried through ") }
