// Lists a survey's points for a drawing program.
import csv
import printf
import ./measures { format_length }
import ./survey { Survey }

// In the order of their numbers. A held point is left out, and an unknown elevation is empty.
pub fn to_csv(survey: Survey) -> Text {
  var writer = csv.Writer.for_programs(',', :lf)
  writer.write_row(["point", "north", "east", "elevation", "description"])
  for number in survey.points.keys().sorted() {
    position = survey.position(number) else continue
    writer.write_row([
      "{number}",
      format_length(position.north),
      format_length(position.east),
      position.elevation.map(format_length) else "",
      printf.replace_control_chars(survey.points[number].description),
    ])
  }

  writer.take_text()
}
