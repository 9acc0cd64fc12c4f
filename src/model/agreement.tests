// Compares the program's answers with the model's, on generated books.
import random
import ./drawn_books { any_strikes, crowded_book }
import ./model { Action, Model, Place, Respect, Sight, Told, Values, distance, modelled }
import /src/coordinates
import /src/helpers { Compared, replay_of }
import /src/notices
import /src/replay { Replay }

fn expect_notices(model: Model, replay: Replay) {
  var expected = List<Told>()
  for line in model.refused_lines { expected.push((line, true, "refused")) }
  for line in model.corrected_lines { expected.push((line, false, "corrected")) }
  for line, text in model.struck { expected.push((line, false, text)) }
  for setup in 0..model.stands.size { expected += model.setup_notices(setup) }
  noticed = notices.list(replay)
  for check in model.checks {
    texts = [-1e-6, 1e-6].map(nudge => model.check_notice(check, nudge))
    expect noticed.any(notice => notice.line == check.line and texts.has(notice.text))
    kind = texts[0].cut(':').0
    expected.push((check.line, kind != "checked", kind))
  }

  found = noticed.map(notice => {
    kind = notice.text.cut(':').0
    is_whole = kind is not "refused" | "corrected" | "held" | "checked" | "failed"
    text: Text = if is_whole { notice.text } else { kind }
    (notice.line, notice.is_problem, text)
  })

  expect found == expected.sorted_by(told => told.0)
  for at, corrected in replay.corrected {
    expect is_near(corrected.furthest?.1, model.largest_moves[at], 1e-6)
  }
}

fn is_near(found: F64?, expected: F64?, tolerance: F64) -> Bool {
  (some(a), some(b)) = (found, expected) else return found is none and expected is none
  (a - b).abs() <= tolerance
}

fn expect_csv(model: Model, csv: Str) {
  placed = model.origins.keys().sorted().filter_map(number => (number, try model.place(number)))
  rows = csv.lines()[1..]
  expect rows.size == placed.size
  for at, (number, place) in placed {
    cells = rows[at].split(',').list()
    expect cells[0].to_int() == number
    for column, length in [some(place.north), some(place.east), place.elevation] {
      // It's rounded to thousandths.
      expect is_near(cells[column + 1].to_float(), length, 0.000501)
    }
  }
}

fn expect_moves(model: Model, compared: Compared) {
  comparison = compared.comparison
  expect comparison.point_count == model.last_writes.size
  numbers = comparison.moves.map(move => move.number)
  expect numbers == Set.of(numbers).keys().sorted()
  for number, at in model.last_writes {
    was = model.writes[at].place
    (expected, found) = (model.place(number), compared.survey.position(number))
    expect (found is none) == (expected is none)
    if (expected, found) is (some(place), some(position)) {
      expect (position.elevation is none) == (place.elevation is none)
      actual = Place { north: position.north, east: position.east, elevation: position.elevation }
      expect distance(place, actual) < 1e-6
    }

    agrees =
      expected is some(place) and place.elevation is not none and distance(was, place) < 0.0005
    listed = comparison.moves.first_where(move => move.number == number)
    expect (listed is none) == agrees
    move = listed else continue
    expect not move.causes.is_empty()
    causes = compared.describe(move.causes)
    expect causes.sorted() == model.causes(model.writes[at]).sorted()
    expect move.causes.map(cause => cause.through is not none).is_sorted()
    match move.change {
      :refused | :struck => {
        expect not model.origins.has(number)
        expect (move.change is :struck) == model.struck.has(model.writes[at].line)
      }
      :held => expect model.origins.has(number) and expected is none
      :moved(shift) | :lost_elevation(shift) => {
        expect expected is some(place) and shift.distance().is_near(distance(was, place), 1e-6)
        expect (move.change is :moved(_)) == (expected?.elevation is not none)
      }
    }
  }
}

fn expect_overwritten(model: Model, compared: Compared) {
  entries = compared.comparison.overwritten
  expect entries.keys().map(stored => stored.line).is_sorted()
  for stored, causes in entries {
    write = model.writes.first_where(write => write.line == stored.line) else panic("it's stored")
    texts = compared.describe(causes)
    choices: List<List<Respect>> = [[], [:plan], [:elevation], [:plan, :elevation]]
    expect write.number == stored.number
    expect choices.any(barely_off => texts.sorted() == model.causes(write, barely_off).sorted())
  }
}

fn expect_agreement(actions: [Action], strikes: Set<Int> = Set()) {
  model = modelled(actions, strikes)
  text = model.lines.join("\n")
  replay = replay_of(text)
  expect replay.refused.map(refused => refused.line.number) == model.refused_lines
  expect replay.corrected.map(each_one => each_one.recomputed.map(number => Int(number)))
    == model.recomputed

  csv = coordinates.to_csv(replay.survey)
  expect_notices(model, replay)
  expect_csv(model, csv)

  // Whatever the rules for notices, an empty elevation never passes in silence.
  if csv.lines().any(row => row.split(',').get(3) == "") {
    expect notices.list(replay).any(notice => notice.text.starts_with("missing"))
  }

  compared = Compared.of(text)
  expect_moves(model, compared)
  expect_overwritten(model, compared)
}

test "any book agrees with the model" (actions: List<Action>) { expect_agreement(actions) }

// Most generated setups are held, so this builds a traverse that's sound until it's disturbed.
test "a disturbed traverse agrees with the model" (
  legs: [(Sight, Action?); 5],
  last: List<Action>,
) {
  var actions = List<Action>()
  for index, (sight, disturbance) in legs {
    values = Values { station: index + 1, height: 1, target: 2, aim: :backsight(index, 0) }
    actions.push(:setup(values, none, Sight { ..sight, number: index + 2 }))
    if disturbance is some(action) { actions.push(action) }
  }

  expect_agreement(actions + last)
}

test "a crowded traverse agrees with the model" (seed: u64) {
  set_time_limit(120s)
  var rng = random.new(seed)
  for _ in 0..20 { expect_agreement(crowded_book(edit rng)) }
}

test "any book with struck shots agrees with the model" (actions: List<Action>, seed: u64) {
  var rng = random.new(seed)
  expect_agreement(actions, any_strikes(edit rng, actions))
}

test "a crowded traverse with struck shots agrees with the model" (seed: u64) {
  set_time_limit(120s)
  var rng = random.new(seed)
  for _ in 0..10 {
    actions = crowded_book(edit rng)
    expect_agreement(actions, any_strikes(edit rng, actions))
  }
}
