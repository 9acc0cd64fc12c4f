// A slow model of the program, which writes a field book from a list of actions and follows it as
// it goes. It has its own trigonometry, and works each point out afresh from the corrected setups,
// and its causes from a full history. It must share no code with the program.

// With so few numbers, they're often reused or unknown. Points 0 and 1 begin as control.
pub type Number = Int where 0 <= it <= 7
pub type Small = Int where 1 <= it <= 3
pub type Angle = Int where 0 <= it < 360

pub type Aim = backsight(Number, Angle) | azimuth(Angle, Angle)
pub data Sight { number: Number, circle: Angle, tilt: Small, length: Small, target: Small? }
pub data Values { station: Number, height: Small?, target: Small?, aim: Aim? }

// In tens, units and tenths of the route, so that a check drawn at random often passes.
pub data Limits { plan: Number, elevation: Number, growth: Small? }

pub type Action =
  | control(Number, spot: Small, level: Small)
  | setup(Values, early: Sight?, first: Sight)
  | shot(Sight)
  | correct(setup: u8, station: Number?, height: Small?, target: Small?, aim: Aim?)
  | tolerance(Limits)
  | check(Sight)

pub data Place { north: F64, east: F64, elevation: F64? }
type Origin = known(Place) | seen(setup: Int, Sight)

// A point that was unknown when a setup named it stays unknown to that setup.
data Stand { values: Values, knows_station: Bool, knows_backsight: Bool }

// One of the old module's globals, and the line and the setup that gave it, if any did.
data Global<T> { value: T, line: Int? = none, setup: Int? = none }

// `occupied` and `sighted` are the writes that gave the station and the backsight. `aimed_on` is
// the line of the setup's direction, even if that was no use, or until then the setup's own.
data Memory {
  station: Global<Place> = Global { value: Place { north: 0.0, east: 0.0, elevation: 0.0 } },
  zero: Global<F64> = Global { value: 0.0 },
  height: Global<Int> = Global { value: 0 },
  target: Global<Int> = Global { value: 0 },
  occupied: Int? = none,
  sighted: Int? = none,
  aimed_on: Int = 0,
}

// One time that the old module stored a point, and what it remembered then.
pub data Write { number: Int, line: Int, place: Place, origin: Origin, memory: Memory }

// A check that wasn't refused.
pub data Check { line: Int, setup: Int, sight: Sight, limits: Limits }

pub data Model {
  // If a shot falls on one of these lines, it's struck.
  strikes: Set<Int>,
  lines: List<Text> = [],
  stands: List<Stand> = [],
  setup_lines: List<Int> = [],
  booked: List<Stand> = [],  // The same, with no corrections.
  origins: Map<Int, Origin> = Map(),
  established_on: Map<Int, Int> = Map(),
  refused_lines: List<Int> = [],
  last_reuses: Map<Int, Int> = Map(),
  // By setup, the reuse that counts against its station, and against its backsight.
  station_reuses: List<Int?> = [],
  backsight_reuses: List<Int?> = [],
  recomputed: List<List<Int>> = [],
  corrected_lines: List<Int> = [],
  largest_moves: List<F64?> = [],
  limits: Limits? = none,
  checks: List<Check> = [],
  // Each struck shot's notice, by its line.
  struck: Map<Int, Text> = Map(),
  // The old module.
  writes: List<Write> = [],
  last_writes: Map<Int, Int> = Map(),
  memory: Memory = Memory {},
  // Each write's causes, which are worked out once the book has ended.
  explained: Map<(Int, Respect), List<Blame>> = Map(),
}

// The azimuth of the circle's zero, in radians.
fn zero_of(station: Place, aim: Aim, backsight: Place?) -> F64? {
  match aim {
    :azimuth(azimuth, circle) => F64(azimuth - circle).to_radians()
    :backsight(_, circle) => {
      sighted = try backsight
      (north, east) = (sighted.north - station.north, sighted.east - station.east)
      if north.hypot(east) < 0.0005 { none } else { east.atan2(north) - F64(circle).to_radians() }
    }
  }
}

fn radiate(station: Place, zero: F64, sight: Sight, height: Int?, target: Int?) -> Place {
  (slope, above_level) = (F64(sight.length * 10), F64(sight.tilt).to_radians())
  azimuth = zero + F64(sight.circle).to_radians()
  elevation: F64? = if (station.elevation, height, target) is (some(ground), some(up), some(down)) {
    ground + F64(up - down) + slope * above_level.sin()
  } else {
    none
  }

  level = slope * above_level.cos()
  Place {
    north: station.north + level * azimuth.cos(),
    east: station.east + level * azimuth.sin(),
    elevation,
  }
}

fn backsight_of(aim: Aim?) -> Int? {
  if aim is some(:backsight(number, _)) { number } else { none }
}

pub fn Model.place(self, number: Int) -> Place? { @locate(try @origins.get(number)) }

fn Model.locate(self, origin: Origin) -> Place? {
  match origin {
    :known(place) => place
    :seen(setup, sight) => {
      (station, values) = (try @station(setup), @stands[setup].values)
      zero = try zero_of(station, try values.aim, @backsight(setup))
      radiate(station, zero, sight, values.height, sight.target else values.target)
    }
  }
}

fn Model.station(self, setup: Int) -> Place? {
  stand = @stands[setup]
  if stand.knows_station { @place(stand.values.station) } else { none }
}

fn Model.backsight(self, setup: Int) -> Place? {
  stand = @stands[setup]
  if stand.knows_backsight { @place(try backsight_of(stand.values.aim)) } else { none }
}

fn Model.depends(self, number: Int?, corrected: Int) -> Bool {
  some(:seen(setup, _)) = @origins.get(number else return false) else return false
  stand = @stands[setup]
  setup == corrected
    or (stand.knows_station and @depends(stand.values.station, corrected))
    or (stand.knows_backsight and @depends(backsight_of(stand.values.aim), corrected))
}

fn Model.knows(self, number: Int?) -> Bool { number is some(named) and @origins.has(named) }

fn Model.establish(edit self, number: Int, origin: Origin, is_allowed: Bool) {
  if @origins.has(number) { @last_reuses[number] = @lines.size }
  if is_allowed and not @origins.has(number) {
    @origins[number] = origin
    @established_on[number] = @lines.size
  } else {
    @refused_lines.push(@lines.size)
  }
}

fn Model.write(edit self, number: Int, place: Place, origin: Origin) {
  @last_writes[number] = @writes.size
  @writes.push(Write { number, line: @lines.size, place, origin, memory: @memory })
}

fn Model.given<T>(self, take value: T) -> Global<T> {
  Global { value, line: @lines.size, setup: @stands.size - 1 }
}

fn clause(word: Str, value: Int?) -> Text { value.map(number => " {word} {number}") else "" }

fn aim_words(aim: Aim?) -> Text {
  match aim {
    some(:backsight(number, circle)) => " backsight {number} {circle}-00-00"
    some(:azimuth(azimuth, circle)) => " azimuth {azimuth}-00-00 {circle}-00-00"
    none => ""
  }
}

fn Model.control(edit self, number: Int, spot: Int, level: Int) {
  @lines.push("control {number} {spot * 100} {spot * spot} {level}")
  place = Place { north: F64(spot * 100), east: F64(spot * spot), elevation: F64(level) }
  @establish(number, :known(place), true)
  @write(number, place, :known(place))
}

fn sight_words(sight: Sight) -> Text {
  reading = "{sight.circle}-00-00 {90 - sight.tilt}-00-00 {sight.length * 10}"
  "{sight.number} {reading}{clause("target", sight.target)}"
}

fn Model.tolerate(edit self, limits: Limits) {
  ppm = clause("ppm", limits.growth.map(tenths => tenths * 100_000))
  @lines.push("tolerance {limits.plan * 10} {limits.elevation}{ppm}")
  @limits = limits
}

fn Model.check(edit self, sight: Sight) {
  limits = @limits else panic("every book begins with a tolerance")
  @lines.push("check {sight_words(sight)}")
  setup = @stands.size - 1
  if @stands[setup].values.aim is none or not @knows(sight.number) {
    @refused_lines.push(@lines.size)
  } else {
    @checks.push(Check { line: @lines.size, setup, sight, limits })
  }
}

fn Model.shoot(edit self, sight: Sight) {
  latest = @stands.size - 1
  if @strikes.has(@lines.size + 1) {
    @lines.push("struck shot {sight_words(sight)}")
    @struck[@lines.size] = "struck: the shot to point {sight.number} from setup S{latest}"
    if @origins.has(sight.number) { @last_reuses[sight.number] = @lines.size }
  } else {
    @lines.push("shot {sight_words(sight)}")
    @establish(sight.number, :seen(latest, sight), @stands[latest].values.aim is not none)
  }

  // A shot's own target height isn't its setup's.
  if sight.target is some(own) { @memory.target = Global { value: own, line: @lines.size } }
  Memory { station, zero, height, target, .. } = @memory
  place = radiate(station.value, zero.value, sight, height.value, target.value)
  @write(sight.number, place, :seen(latest, sight))
}

fn Model.set_up(edit self, values: Values, early: Sight?) {
  heights = clause("height", values.height) + clause("target", values.target)
  @lines.push("setup S{@stands.size} on {values.station}{heights}")
  @setup_lines.push(@lines.size)
  @memory.aimed_on = @lines.size
  @station_reuses.push(@last_reuses.get(values.station))
  @backsight_reuses.push(none)
  knows_station = @knows(values.station)
  @stands.push(Stand {
    values: Values { ..values, aim: none },
    knows_station,
    knows_backsight: false,
  })

  @booked.push(@stands[@stands.size - 1])
  if @last_writes.get(values.station) is some(at) {
    @memory.station = @given(@writes[at].place)
    @memory.occupied = at
  }

  if values.height is some(height) { @memory.height = @given(Int(height)) }
  if values.target is some(target) { @memory.target = @given(Int(target)) }
  if early is some(sight) { @shoot(sight) }

  aim = values.aim else return
  @lines.push(aim_words(aim))
  @memory.aimed_on = @lines.size
  @backsight_reuses[@stands.size - 1] = @last_reuses.get(backsight_of(aim) else -1)
  @stands[@stands.size - 1] = Stand {
    values,
    knows_station,
    knows_backsight: @knows(backsight_of(aim)),
  }

  @booked[@stands.size - 1] = @stands[@stands.size - 1]
  sighted = @last_writes.get(backsight_of(aim) else -1)
  zero = zero_of(@memory.station.value, aim, sighted.map(at => @writes[at].place)) else return
  @memory.zero = @given(zero)
  @memory.sighted = sighted
}

fn Model.correct(
  edit self,
  setup: Int,
  station: Number?,
  height: Small?,
  target: Small?,
  aim: Aim?,
) {
  changes = clause("on", station) + clause("height", height) + clause("target", target)
  if changes.is_empty() and aim is none { return }  // There's no such line.
  @lines.push("correct S{setup}{changes}{aim_words(aim)}")
  for named in [station.map(number => Int(number)), backsight_of(aim)] {
    origin = @origins.get(named else continue)
    if origin is none or (origin is some(:seen(from, _)) and from >= setup) {
      @refused_lines.push(@lines.size)
      return
    }
  }

  placed = @origins.keys()
    .filter(number => @depends(number, setup))
    .filter_map(number => { (number, try @place(number)) })

  was = @stands[setup]
  @stands[setup] = Stand {
    values: Values {
      station: station else was.values.station,
      height: height else was.values.height,
      target: target else was.values.target,
      aim: aim else was.values.aim,
    },
    knows_station: was.knows_station or station is not none,
    knows_backsight: if aim is none { was.knows_backsight } else { backsight_of(aim) is not none },
  }

  if station is not none { @station_reuses[setup] = none }
  if aim is not none { @backsight_reuses[setup] = none }
  @recomputed.push(@origins.keys().filter(number => @depends(number, setup)))
  @corrected_lines.push(@lines.size)
  distances = placed.filter_map(((number, place)) => distance(place, try @place(number)))
  @largest_moves.push(distances.max_by(length => length))
}

pub fn modelled(actions: [Action], strikes: Set<Int> = Set()) -> Model {
  var model = Model { strikes }
  model.tolerate(Limits { plan: 3, elevation: 2, growth: 2 })
  model.control(0, 1, 1)
  model.control(1, 2, 2)
  model.set_up(Values { station: 0, height: 1, target: 2, aim: :backsight(1, 0) }, none)
  for action in actions {
    match action {
      :control(number, spot, level) => model.control(number, spot, level)
      :setup(values, early, first) => {
        model.set_up(values, early)
        model.shoot(first)
      }
      :shot(sight) => model.shoot(sight)
      :tolerance(limits) => model.tolerate(limits)
      :check(sight) => model.check(sight)
      :correct(setup, station, height, target, aim) => {
        model.correct(Int(setup) % model.stands.size, station, height, target, aim)
      }
    }
  }

  for at, write in copy model.writes {
    for respect in Respect.all {
      model.explained[(at, respect)] = model.blames(write, respect)
    }
  }

  model
}

pub fn distance(from: Place, to: Place) -> F64 {
  rise = if (from.elevation, to.elevation) is (some(low), some(high)) { high - low } else { 0.0 }
  (to.north - from.north).hypot(to.east - from.east).hypot(rise)
}

// The causes follow NOTES.md. They're worked out from what the old module remembered at each write,
// once for the plan and once for elevation, where the program carries both along together.
pub type Respect = plan | elevation

// In order of nearness. A station or a backsight is given by its write.
type Route = own | station(Int) | backsight(Int)

data Blame { kind: Text, detail: Text, route: Route = :own }

const rounding = 1e-8

fn is_off(was: Place, now: Place?, respect: Respect, by: F64 = rounding) -> Bool {
  right = now else return true
  match (respect, was.elevation, right.elevation) {
    (:plan, _, _) => (right.north - was.north).hypot(right.east - was.east) > by
    (:elevation, some(low), some(high)) => (high - low).abs() > by
    (:elevation, _, _) => true
  }
}

fn blame_correction(part: Str, setup: Int) -> Blame {
  Blame { kind: "corrected {part}", detail: "setup S{setup} used the one first booked" }
}

// Why a global was wrong, if it didn't come from another point.
fn blame_for<T>(part: Str, used: Global<T>, setup: Int) -> Blame {
  if used.setup == setup { return blame_correction(part, setup) }
  origin =
    used.line.map(line => "the one from line {line}") else "the zero that the module starts with"
  Blame { kind: "leftover {part}", detail: "setup S{setup} used {origin}" }
}

fn Model.nearest(self, write: Int, respect: Respect, route: Route) -> List<Blame> {
  all = @explained[(write, respect)]
  all.group_by(blame => copy blame.kind).map((_, like) => Blame { ..like[0], route })
}

// The write that the old module would have used, had this line named the number.
fn Model.write_before(self, number: Int?, line: Int) -> Int? {
  @writes.find_last_where(write => write.number == number and write.line < line)
}

fn Model.is_entered_after(self, number: Int?, line: Int) -> Bool {
  number is some(named) and @established_on.get(named) is some(entered) and entered > line
}

fn Model.station_blames(self, setup: Int, memory: Memory, respect: Respect) -> List<Blame> {
  if not is_off(memory.station.value, @station(setup), respect) { return [] }
  (stand, booked) = (@stands[setup], @booked[setup])
  (number, line) = (stand.values.station, @setup_lines[setup])
  if memory.station.setup != setup
      and @write_before(number, line) is some(right)
      and [:plan, respect].all(way => not is_off(memory.station.value, @writes[right].place, way)) {
    if stand.knows_station and @is_entered_after(number, line) {
      return [blame_correction("station", setup)]
    }

    return @nearest(right, respect, :station(right))
  }

  is_as_booked =
    stand.values.station == booked.values.station and stand.knows_station == booked.knows_station
  if memory.station.setup == setup and is_as_booked {
    at = memory.occupied else panic("the old module used a point")
    @nearest(at, respect, :station(at))
  } else {
    [blame_for("station", memory.station, setup)]
  }
}

fn Model.is_turned(self, setup: Int, used: F64) -> Bool {
  (some(station), some(aim)) = (@station(setup), @stands[setup].values.aim) else return true
  right = zero_of(station, aim, @backsight(setup)) else return true
  not is_parallel(right, used)
}

fn is_parallel(a: F64, b: F64) -> Bool {
  (a.cos() - b.cos()).hypot(a.sin() - b.sin()) <= rounding.to_radians()
}

fn Model.backsight_blames(self, setup: Int, sighted: Int?) -> List<Blame> {
  at = sighted else return []
  if not is_off(@writes[at].place, @backsight(setup), :plan) { return [] }
  @nearest(at, :plan, :backsight(at))
}

// The old module has an earlier setup's direction, which the right booking may give too.
fn Model.leftover_direction_blames(self, setup: Int, memory: Memory) -> List<Blame> {
  own = blame_for("direction", memory.zero, setup)
  aim = @stands[setup].values.aim else return [own]
  sighted = @write_before(backsight_of(aim), memory.aimed_on)
  has_line = memory.aimed_on != @setup_lines[setup]
  is_late = @stands[setup].knows_backsight and @is_entered_after(backsight_of(aim), memory.aimed_on)
  some(right) = zero_of(memory.station.value, aim, sighted.map(at => @writes[at].place))
    else return [own][..] + @backsight_blames(setup, if is_late { none } else { sighted })

  if not is_parallel(right, memory.zero.value) { return [own] }
  if not is_late { return @backsight_blames(setup, sighted) }
  [if has_line { blame_correction("direction", setup) } else { own }]
}

fn Model.direction_blames(self, setup: Int, write: Write) -> List<Blame> {
  Memory { zero, sighted, .. } = write.memory
  is_established = @established_on.get(write.number) is some(line) and line <= write.line
  own = blame_for("direction", zero, setup)
  if not is_established and not @struck.has(write.line) { return [own] }
  if not @is_turned(setup, zero.value) { return [] }
  if zero.setup != setup { return @leftover_direction_blames(setup, write.memory) }
  (stand, booked) = (@stands[setup], @booked[setup])
  is_same_backsight = backsight_of(stand.values.aim) == backsight_of(booked.values.aim)
    and stand.knows_backsight == booked.knows_backsight

  if not is_same_backsight { return [own] }
  blames: List<Blame> = if stand.values.aim == booked.values.aim { [] } else { [own] }
  blames + @backsight_blames(setup, sighted)
}

// What a setup's two heights add to an elevation.
fn rise_of(height: Int?, target: Int?) -> Int? { (try height) - (try target) }

fn Model.blames(self, write: Write, respect: Respect) -> List<Blame> {
  var blames = List<Blame>()
  misses =
    @locate(write.origin).map(place => is_off(place, @place(write.number), respect)) else true
  is_taken = @established_on.get(write.number) is some(line) and line < write.line
  if @struck.has(write.line) {
    detail = "the old module stored line {write.line} as point {write.number}"
    if misses or not is_taken { blames.push(Blame { kind: "struck shot", detail }) }
  } else if is_taken and misses {
    detail = "line {write.line} overwrote point {write.number}"
    blames.push(Blame { kind: "reused number", detail })
  }

  :seen(setup, sight) = write.origin else return blames
  (memory, values) = (write.memory, @stands[setup].values)
  target = sight.target else values.target
  blames += @station_blames(setup, memory, respect)
  if respect is :plan {
    blames += @direction_blames(setup, write)
  } else if rise_of(values.height, target) != memory.height.value - memory.target.value {
    for (part, used, booked, right) in [
      ("instrument height", memory.height, @booked[setup].values.height, values.height),
      ("target height", memory.target, @booked[setup].values.target, target),
    ] {
      if right == used.value { continue }
      blames.push(
        if booked == used.value {
          blame_correction(part, setup)
        } else {
          blame_for(part, used, setup)
        }
      )
    }
  }

  blames.sorted_by(nearness)
}

fn nearness(blame: Blame) -> Int {
  match blame.route {
    :own => 0
    :station(_) => 1
    :backsight(_) => 2
  }
}

fn Model.name_of(self, at: Int) -> Text {
  Write { number, line, .. } = @writes[at]
  if @last_writes[number] == at { "point {number}" } else { "point {number} of line {line}" }
}

// As the report words them, with each fault once. An overwritten point's are those that it had
// then, and it may also have passed on those of a respect in which it's `barely_off`.
pub fn Model.causes(self, write: Write, barely_off: [Respect] = []) -> List<Text> {
  is_established = @established_on.get(write.number) is some(line) and line <= write.line
  now = if is_established { @place(write.number) } else { none }
  moved = Respect.all.filter(respect => {
    is_off(write.place, now, respect, by: if barely_off.has(respect) { rounding } else { 0.00025 })
  })

  blames = moved.flat_map(respect => @blames(write, respect)).sorted_by(nearness)
  blames.group_by(blame => "{blame.kind}: {blame.detail}").map((fault, routes) => {
    match routes[0].route {
      :own => fault
      :station(at) | :backsight(at) => "{fault}, carried through {@name_of(at)}"
    }
  })
}

// Why a setup that isn't held is doubtful, if it is.
fn Model.doubt(self, setup: Int) -> Text? {
  values = @stands[setup].values
  for (role, named, reuse) in [
    ("station", some(Int(values.station)), @station_reuses[setup]),
    ("backsight", backsight_of(values.aim), @backsight_reuses[setup]),
  ] {
    number = named else continue
    if reuse is some(line) {
      return "its {role}, point {number}, was reused on line {line}"
    }

    if @origins[number] is :seen(from, _) and @doubt(from) is not none {
      return "its {role}, point {number}, is doubtful"
    }
  }

  none
}

// The shots from a placed point back to control, each by its number and its setup.
fn Model.way_back(self, number: Int) -> List<(Int, Int)> {
  :seen(setup, _) = @origins[number] else return []
  @way_back(@stands[setup].values.station) + [(number, setup)]
}

// Where each leg of a check's route ends, and the setup that observed it.
fn Model.route(self, check: Check) -> List<(Place?, Int)> {
  (one, other) = (@way_back(check.sight.number), @way_back(@stands[check.setup].values.station))
  apart = (one + other).filter(leg => not (one.has(leg) and other.has(leg)))
  apart.map(((number, setup)) => (@place(number), setup))
    + [(@locate(:seen(check.setup, check.sight)), check.setup)]
}

fn plan_distance(from: Place?, to: Place?) -> F64 {
  (some(start), some(end)) = (from, to) else panic("a route's points are placed")
  (end.north - start.north).hypot(end.east - start.east)
}

fn thousandths(length: F64) -> Int { (length * 1000.0).round().to_int() else panic("it's small") }

fn printed(length: F64, plus: Str = "") -> Text {
  count = thousandths(length)
  "{if count < 0 { "-" } else { plus }}{count.abs() / 1000}.{(count.abs() % 1000).zero_pad(3)}"
}

// `nudge` decides a ratio that's an exact half.
pub fn Model.check_notice(self, check: Check, nudge: F64 = 0.0) -> Text {
  number = check.sight.number
  (some(known), some(seen)) = (@place(number), @locate(:seen(check.setup, check.sight)))
    else return "held: setup S{check.setup} can't check point {number}"

  over = @route(check).sum(((end, setup)) => plan_distance(@station(setup), end))
  miss = plan_distance(known, seen)
  allowed = F64(check.limits.plan * 10) + F64(check.limits.growth else 0) * over / 10.0
  var passes = thousandths(miss) <= thousandths(allowed), up = "no elevation"
  if (known.elevation, seen.elevation) is (some(low), some(high)) {
    up = "up {printed(high - low, "+")}"
    if thousandths(high - low).abs() > check.limits.elevation * 1000 { passes = false }
  }

  (north, east) = (printed(seen.north - known.north, "+"), printed(seen.east - known.east, "+"))
  var text = "point {number} from setup S{check.setup} misses by {printed(miss)} on the plan"
  text += " (north {north}, east {east}, {up}) over {printed(over)}"
  if thousandths(miss) > 0 { text += ", 1:{(over / miss + nudge).round()}" }
  if passes { return "checked: {text}" }
  "failed: {text}; allowed {printed(allowed)} on the plan and {check.limits.elevation}.000 in elevation"
}

// Why a setup that isn't held is suspect, if it is.
fn Model.suspicion(self, setup: Int) -> Text? {
  for check in @checks {
    if @check_notice(check).starts_with("failed") and @route(check).any(leg => leg.1 == setup) {
      return "is on the route of the failed check on line {check.line}"
    }
  }

  values = @stands[setup].values
  for (role, named) in [
    ("station", some(Int(values.station))),
    ("backsight", backsight_of(values.aim)),
  ] {
    number = named else continue
    if @origins[number] is :seen(from, _) and @suspicion(from) is not none {
      return "its {role}, point {number}, is suspect"
    }
  }

  none
}

fn listed(numbers: [Int]) -> Text {
  firsts = numbers.filter(number => not numbers.has(number - 1)).sorted()
  lasts = numbers.filter(number => not numbers.has(number + 1)).sorted()
  runs = List.filled_by(firsts.size, at => {
    if firsts[at] == lasts[at] { "{firsts[at]}" } else { "{firsts[at]}-{lasts[at]}" }
  })

  "point{if numbers.size > 1 { "s" } else { "" }} {runs.join(", ")}"
}

// A notice's line, whether it's a problem, and its text or just the first word of that.
pub type Told = (Int, Bool, Text)

pub fn Model.setup_notices(self, setup: Int) -> List<Told> {
  own = @origins.keys().filter(number => @origins[number] is :seen(from, _) and from == setup)
  if own.is_empty() { return [] }
  line = @setup_lines[setup]
  var told = List<Told>()
  if @place(own[0]) is none {
    told.push((line, true, "held"))
  } else if @doubt(setup) is some(reason) {
    told.push((line, true, "doubtful: setup S{setup} places {listed(own)}, but {reason}"))
  }

  if @place(own[0]) is not none and @suspicion(setup) is some(reason) {
    told.push((line, true, "suspect: setup S{setup} places {listed(own)}, but {reason}"))
  }

  values = @stands[setup].values
  untargeted = own.filter(number => @origins[number] is :seen(_, sight) and sight.target is none)
  for (part, booked, needing) in [
    ("instrument height", values.height, own),
    ("target height", values.target, untargeted),
  ] {
    if booked is none and not needing.is_empty() {
      told.push((line, false, "missing: setup S{setup} has no {part} for {listed(needing)}"))
    }
  }

  told
}
