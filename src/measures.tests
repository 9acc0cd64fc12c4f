test "lengths are plain decimals" {
  expect parse_length("12") == 12.0
  expect parse_length("-0.250") == -0.25
  expect parse_length("999999999.999") == 999_999_999.999
  expect parse_length(each("", "-", "--1", "+1", "1.", ".5", "1e3", "nan", "1,5")) is none
  expect parse_length(each("1000000000", "-1000000000")) is none
}

test "angles are degrees, minutes and seconds" {
  expect parse_angle("0-00-00") == 0.0
  expect parse_angle("45-30-00") == 45.5
  expect parse_angle("10-00-56.25") == 10.015625
  expect parse_angle("359-59-59.99999999999999") is not none
  expect parse_angle(each("360-00-00", "1-60-00", "1-00-60", "45.3000", "45-30", "-1-00-00"))
    is none
}

test "point numbers are whole and have no sign" {
  expect parse_point_number("007") == 7
  expect parse_point_number(each("", "-1", "+1", "1.0", "7a", "9223372036854775808")) is none
}

test "lengths print to thousandths, and zero has no sign" {
  expect format_length(12.3456) == "12.346"
  expect format_length(-1.5) == "-1.500"
  expect format_length(each(0.0, -0.0, -0.0004)) == "0.000"
}

test "a distance counts elevation only if both ends have one" {
  from = Position { north: 1.0, east: 1.0, elevation: 1.0 }
  to = Position { north: 4.0, east: -3.0, elevation: 13.0 }
  expect Shift.between(from, to) == Shift { north: 3.0, east: -4.0, up: 12.0 }
  expect Shift.between(from, to).distance() == 13.0
  expect Shift.between(from, Position { ..to, elevation: none }).distance() == 5.0
}
