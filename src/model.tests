// Compares generated field books with a slow model, which has its own trigonometry and works each
// point out afresh from the corrected setups. It shares no code with the program.
import ./book
import ./moves
import ./replay { Replay }

// With so few numbers, they're often reused or unknown. Points 0 and 1 begin as control.
type Number = Int where 0 <= it <= 7
type Small = Int where 1 <= it <= 3
type Angle = Int where 0 <= it < 360

type Aim = backsight(Number, Angle) | azimuth(Angle, Angle)
data Sight { number: Number, circle: Angle, tilt: Small, length: Small, target: Small? }
data Values { station: Number, height: Small?, target: Small?, aim: Aim? }

type Action =
  | control(Number, Small)
  | setup(Values, early: Sight?, first: Sight)
  | shot(Sight)
  | correct(setup: u8, station: Number?, height: Small, target: Small?, aim: Aim?)

data Place { north: F64, east: F64, elevation: F64? }
type Origin = known(Place) | seen(setup: Int, Sight)

// A point that was unknown when a setup named it stays unknown to that setup.
data Stand { values: Values, knows_station: Bool, knows_backsight: Bool }

type Model {
  lines: List<Text> = [],
  stands: List<Stand> = [],
  origins: Map<Int, Origin> = Map(),
  refused_lines: List<Int> = [],
  recomputed: List<List<Int>> = [],
  // The old module.
  old_places: Map<Int, Place> = Map(),
  old_station: Place = Place { north: 0.0, east: 0.0, elevation: 0.0 },
  old_zero: F64 = 0.0,
  old_height: Int = 0,
  old_target: Int = 0,
}

// The azimuth of the circle's zero, in radians.
fn zero_of(station: Place, aim: Aim, backsight: Place?) -> F64? {
  match aim {
    :azimuth(azimuth, circle) => F64(azimuth - circle).to_radians()
    :backsight(_, circle) => {
      sighted = try backsight
      (north, east) = (sighted.north - station.north, sighted.east - station.east)
      if north.hypot(east) < 0.0005 { none } else { east.atan2(north) - F64(circle).to_radians() }
    }
  }
}

fn radiate(station: Place, zero: F64, sight: Sight, height: Int?, target: Int?) -> Place {
  (slope, above_level) = (F64(sight.length * 10), F64(sight.tilt).to_radians())
  azimuth = zero + F64(sight.circle).to_radians()
  elevation: F64? = if (station.elevation, height, target) is (some(ground), some(up), some(down)) {
    ground + F64(up - down) + slope * above_level.sin()
  } else {
    none
  }

  level = slope * above_level.cos()
  Place {
    north: station.north + level * azimuth.cos(),
    east: station.east + level * azimuth.sin(),
    elevation,
  }
}

fn backsight_of(aim: Aim?) -> Int? {
  if aim is some(:backsight(number, _)) { number } else { none }
}

fn Model.place(self, number: Int) -> Place? {
  match try @origins.get(number) {
    :known(place) => place
    :seen(setup, sight) => {
      Stand { values, knows_station, knows_backsight } = @stands[setup]
      station = if knows_station { try @place(values.station) } else { return none }
      backsight: Place? = if knows_backsight { @place(try backsight_of(values.aim)) } else { none }
      zero = try zero_of(station, try values.aim, backsight)
      radiate(station, zero, sight, values.height, sight.target else values.target)
    }
  }
}

fn Model.depends(self, number: Int?, corrected: Int) -> Bool {
  some(:seen(setup, _)) = @origins.get(number else return false) else return false
  stand = @stands[setup]
  setup == corrected
    or (stand.knows_station and @depends(stand.values.station, corrected))
    or (stand.knows_backsight and @depends(backsight_of(stand.values.aim), corrected))
}

fn Model.knows(self, number: Int?) -> Bool { number is some(named) and @origins.has(named) }

fn Model.establish(edit self, number: Int, origin: Origin, is_allowed: Bool) {
  if is_allowed and not @origins.has(number) {
    @origins[number] = origin
  } else {
    @refused_lines.push(@lines.size)
  }
}

fn clause(word: Str, value: Int?) -> Text { value.map(number => " {word} {number}") else "" }

fn aim_words(aim: Aim?) -> Text {
  match aim {
    some(:backsight(number, circle)) => " backsight {number} {circle}-00-00"
    some(:azimuth(azimuth, circle)) => " azimuth {azimuth}-00-00 {circle}-00-00"
    none => ""
  }
}

fn Model.control(edit self, number: Int, spot: Int) {
  @lines.push("control {number} {spot * 100} {spot * spot} {spot}")
  place = Place { north: F64(spot * 100), east: F64(spot * spot), elevation: F64(spot) }
  @establish(number, :known(place), true)
  @old_places[number] = place
}

fn Model.shoot(edit self, sight: Sight) {
  reading = "{sight.circle}-00-00 {90 - sight.tilt}-00-00 {sight.length * 10}"
  @lines.push("shot {sight.number} {reading}{clause("target", sight.target)}")
  latest = @stands.size - 1
  @establish(sight.number, :seen(latest, sight), @stands[latest].values.aim is not none)
  @old_target = sight.target else @old_target
  @old_places[sight.number] = radiate(@old_station, @old_zero, sight, @old_height, @old_target)
}

fn Model.set_up(edit self, values: Values, early: Sight?) {
  heights = clause("height", values.height) + clause("target", values.target)
  @lines.push("setup S{@stands.size} on {values.station}{heights}")
  knows_station = @knows(values.station)
  @stands.push(Stand {
    values: Values { ..values, aim: none },
    knows_station,
    knows_backsight: false,
  })

  @old_station = @old_places.get(values.station) else @old_station
  @old_height = values.height else @old_height
  @old_target = values.target else @old_target
  if early is some(sight) { @shoot(sight) }

  aim = values.aim else return
  @lines.push(aim_words(aim))
  @stands[@stands.size - 1] = Stand {
    values,
    knows_station,
    knows_backsight: @knows(backsight_of(aim)),
  }

  @old_zero = zero_of(@old_station, aim, @old_places.get(backsight_of(aim) else -1)) else @old_zero
}

fn Model.correct(
  edit self,
  setup: Int,
  station: Number?,
  height: Small,
  target: Small?,
  aim: Aim?,
) {
  changes = clause("on", station) + clause("height", height) + clause("target", target)
  @lines.push("correct S{setup}{changes}{aim_words(aim)}")
  for named in [station.map(number => Int(number)), backsight_of(aim)] {
    origin = @origins.get(named else continue)
    if origin is none or (origin is some(:seen(from, _)) and from >= setup) {
      @refused_lines.push(@lines.size)
      return
    }
  }

  was = @stands[setup]
  @stands[setup] = Stand {
    values: Values {
      station: station else was.values.station,
      height,
      target: target else was.values.target,
      aim: aim else was.values.aim,
    },
    knows_station: was.knows_station or station is not none,
    knows_backsight: if aim is none { was.knows_backsight } else { backsight_of(aim) is not none },
  }

  @recomputed.push(@origins.keys().filter(number => @depends(number, setup)))
}

fn modelled(actions: [Action]) -> Model {
  var model = Model {}
  model.control(0, 1)
  model.control(1, 2)
  model.set_up(Values { station: 0, height: 1, target: 2, aim: :backsight(1, 0) }, none)
  for action in actions {
    match action {
      :control(number, spot) => model.control(number, spot)
      :setup(values, early, first) => {
        model.set_up(values, early)
        model.shoot(first)
      }
      :shot(sight) => model.shoot(sight)
      :correct(setup, station, height, target, aim) => {
        model.correct(Int(setup) % model.stands.size, station, height, target, aim)
      }
    }
  }

  model
}

fn distance(from: Place, to: Place) -> F64 {
  rise = if (from.elevation, to.elevation) is (some(low), some(high)) { high - low } else { 0.0 }
  (to.north - from.north).hypot(to.east - from.east).hypot(rise)
}

fn check(actions: [Action]) {
  model = modelled(actions)
  lines = book.parse(model.lines.join("\n"))
  replay = Replay.of(lines)
  expect replay.refused.map(refused => refused.line.number) == model.refused_lines
  expect replay.corrected.map(each_one => each_one.recomputed.map(number => Int(number)))
    == model.recomputed

  comparison = moves.compare(lines, replay.survey)
  expect comparison.point_count == model.old_places.size
  for number, was in model.old_places {
    (expected, found) = (model.place(number), replay.survey.position(number))
    expect (found is none) == (expected is none)
    if (expected, found) is (some(place), some(position)) {
      expect (position.elevation is none) == (place.elevation is none)
      actual = Place { north: position.north, east: position.east, elevation: position.elevation }
      expect distance(place, actual) < 1e-6
    }

    agrees =
      expected is some(place) and place.elevation is not none and distance(was, place) < 0.0005
    listed = comparison.moves.first_where(move => move.number == number)
    expect (listed is none) == agrees
    move = listed else continue
    expect not move.causes.is_empty()
    match move.change {
      :refused => expect not model.origins.has(number)
      :held => expect model.origins.has(number) and expected is none
      :moved(shift) | :lost_elevation(shift) => {
        expect expected is some(place) and shift.distance().is_near(distance(was, place), 1e-6)
        expect (move.change is :moved(_)) == (expected?.elevation is not none)
      }
    }
  }
}

test "any book agrees with the model" (actions: List<Action>) { check(actions) }

// Most generated setups are held, so this builds a traverse that's sound until it's disturbed.
test "a disturbed traverse agrees with the model" (
  legs: [(Sight, Action?); 5],
  last: List<Action>,
) {
  var actions = List<Action>()
  for index, (sight, disturbance) in legs {
    values = Values { station: index + 1, height: 1, target: 2, aim: :backsight(index, 0) }
    actions.push(:setup(values, none, Sight { ..sight, number: index + 2 }))
    if disturbance is some(action) { actions.push(action) }
  }

  check(actions + last)
}
