// These tests pin the habits of the real C module.
import tasks
import ./book
import ./helpers { controls, shown }

const oriented = controls + "setup A on 1 height 1.5 target 2\nbacksight 2 0-00-00\n"
const east_to_3 = "shot 3 90-00-00 90-00-00 100\n"

fn steps_of(text: Str) -> List<Step> { OldModule.replay(book.parse(text).map(line => line.entry)) }

fn last_step(text: Str) -> Step { steps_of(text).last() else panic("the book has a line") }

fn last_stored(text: Str) -> Text { shown(last_step(text).stored) }

test "a shot is reduced to coordinates" {
  expect last_stored(oriented + east_to_3) == "1000.000 1100.000 49.500"

  // 100 at a zenith angle of 60 rises 50 and runs 86.603. Face right gives the same point.
  angles = each("210-00-00 60-00-00", "30-00-00 300-00-00")
  expect last_stored(oriented + "shot 3 {angles} 100") == "925.000 956.699 99.500"
}

test "the circle's reading on the reference is taken off" {
  direction = each("backsight 2 300-00-00", "azimuth 40-00-00 340-00-00")
  expect last_stored(controls + "setup A on 1\n{direction}\nshot 3 30-00-00 90-00-00 100")
    == "1000.000 1100.000 50.000"
}

test "a new setup keeps the last direction and heights" {
  expect last_stored(oriented + "setup B on 2\n" + east_to_3) == "1100.000 1100.000 49.500"
}

test "one shot's target height sticks" {
  expect last_step(oriented + "shot 4 0-00-00 90-00-00 1 target 3\n" + east_to_3).target == 3.0
}

test "an unknown station leaves the instrument where it was" {
  step = last_step(oriented + "setup B on 99")
  expect step.was_ignored and shown(step.station) == "1000.000 1000.000 50.000"
}

test "a backsight that's unknown, or is the station, leaves the direction as it was" {
  text = oriented + "setup B on 2\nbacksight {each(99, 2)} 10-00-00\n"
  expect last_step(text).was_ignored
  expect last_stored(text + east_to_3) == "1100.000 1100.000 49.500"
}

test "a reused number overwrites its point" {
  step = last_step(oriented + "shot 2 90-00-00 90-00-00 7\nsetup B on 2")
  expect shown(step.station) == "1000.000 1007.000 49.500"
}

test "a correction changes nothing" {
  expect last_stored(oriented + "correct A on 2\n" + east_to_3) == "1000.000 1100.000 49.500"
}

test "a check stores no point, and leaves no target height" {
  text = oriented + "tolerance 0 0\ncheck 2 0-00-00 90-00-00 7 target 3\n"
  expect last_stored(text) == "nowhere" and last_step(text).target == 2.0
  expect shown(last_step(text + "setup B on 2").station) == "1100.000 1000.000 50.000"
}

test "a struck shot is stored like any other, and leaves its target height" {
  line = "shot {each(2, 4)} 90-00-00 90-00-00 7 target 3\n"
  rest = east_to_3 + "setup B on 2\nbacksight 4 0-00-00\n"
  expect steps_of("{oriented}struck {line}{rest}") == steps_of(oriented + line + rest)
}

test "replays share no points or globals" {
  results = tasks.map([oriented, "setup A on 1\n", oriented, "setup A on 1\n"], text => {
    last_stored(text + east_to_3)
  })

  (placed, adrift) = ("1000.000 1100.000 49.500", "0.000 100.000 0.000")
  expect results == [placed, adrift, placed, adrift]
}
