import ./helpers { replay_of }
import ./measures { Shift }
import ./notices

// Each u8 picks one of the points that are in the ground by then, and each setup shoots the next.
data Traverse { stations: [u8; 8], closes_on: u8, side_work: [(u8, u8); 3] }

fn setup_lines(number: Int, station: Int, aim: Str, blunder: Int?) -> Text {
  length = 30 + number + if blunder == number { 1 } else { 0 }
  "setup S{number} on {station} height 1 target 1\n{aim} 0-00-00\n"
    + "shot {number} {29 * number}-00-00 90-00-00 {length}\n"
}

// The traverse shoots points 1 to 8, each time sighting the station before. The side work shoots 9
// to 11, and sights anywhere. The shot to point `blunder` is booked too long.
fn book_of(traverse: Traverse, blunder: Int?) -> Text {
  var text = "control 0 0 0 0\n", aims: List<Text> = ["azimuth 0-00-00"]
  for pick in traverse.stations {
    station = aims.size - 1 - Int(pick) % aims.size
    text += setup_lines(aims.size, station, aims[station], blunder)
    aims.push("backsight {station}")
  }

  for index, (station, backsight) in traverse.side_work {
    number = 9 + index
    text += setup_lines(number, Int(station) % number, "backsight {Int(backsight) % number}", none)
  }

  text
}

// A true observation from point 8. The circle reads zero on the point that it closes on.
fn closing_lines(sound: Survey, number: Int) -> Text {
  (some(from), some(to)) = (sound.position(8), sound.position(number)) else panic("it's sound")
  sight = Shift.between(from, to)
  degrees = (sight.east.atan2(sight.north).to_degrees() + 360.0) % 360.0
  seconds = (degrees * 3600.0).to_int() else panic("it's an angle")
  "tolerance 0.010 0.010\nsetup Z on 8 height 1 target 1\n"
    + "azimuth {seconds / 3600}-{seconds / 60 % 60}-{seconds % 60} 0-00-00\n"
    + "check {number} 0-00-00 90-00-00 {sight.plan_distance().to_fixed(4)}\n"
}

// This needs no rule for routes: the same day's work is booked again with no mistake.
test "once a check finds a mistake in a traverse, every point that it misplaces is named" (
  traverse: Traverse,
) {
  sound = replay_of(book_of(traverse, none)).survey
  closing = closing_lines(sound, Int(traverse.closes_on) % 8)
  for blunder in 0..=8 {
    replay = replay_of(book_of(traverse, blunder) + closing)
    texts = notices.list(replay).map(notice => copy notice.text)
    is_caught = texts.any(text => text.starts_with("failed"))

    // Point 0 is control, so that's no mistake. The leg to point 8 is on every route.
    if blunder is 0 | 8 { expect is_caught == (blunder == 8) }
    for number in 1..=11 {
      (some(booked), some(meant)) =
        (replay.survey.position(number), sound.position(number)) else continue

      is_named = texts.any(text => text.contains(" places point {number},"))
      if not is_caught { expect not is_named }
      if is_caught and Shift.between(meant, booked).distance() > 0.0005 { expect is_named }
    }
  }
}

// Point 3 is really due east of point 1, but is booked a degree out.
test "a wrong backsight point can fail a check, and gets no notice itself" {
  text = """
    control 1 0 0 0
    control 2 100 0 0
    tolerance 0.010 0.010
    setup A on 1 height 1 target 1
    backsight 2 0-00-00
    shot 3 91-00-00 90-00-00 50
    setup B on 1 height 1 target 1
    backsight 3 90-00-00
    check 2 0-00-00 90-00-00 100
    """

  [notice] = notices.list(replay_of(text)) else panic("there's just one notice")
  expect notice.shown().starts_with("line 9: failed: ")
}
