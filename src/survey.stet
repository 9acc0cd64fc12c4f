// Ties each observation to its own setup, and each setup to the points that it rests on.
import ./book { Control, Correction, Direction, SetupStart, Shot, Sighted }
import ./measures { Degrees, Length, PointNumber, Position }
import ./trigonometry { Aim, Frame, Reduction }

// Where a point's position comes from. `at` is the shot's place among its setup's.
pub type Source = control(Position) | shot(setup: Size, at: Size)

pub data Point { line: Int, description: Text, source: Source }

// A point that a setup names. It has no source if its number was unknown at that line.
// `booked_on` is the crew's line that named it, or none if a correction did.
pub data Mark { number: PointNumber, source: Source?, booked_on: Int? }

// What a setup uses a mark for.
pub type Role = station | backsight

pub type Baseline = backsight(Mark) | azimuth(Degrees)
pub data Reference { baseline: Baseline, circle: Degrees }

// What the book says of a setup.
pub data Placement { station: Mark, reference: Reference?, height: Length?, target: Length? }

pub data Setup { name: Text, line: Int, placement: Placement, shots: Reduction }

pub type Refusal =
  | no_direction
  | number_taken
  | unknown_point(PointNumber)
  | later_point(PointNumber)  // It was shot from the setup that's being corrected, or after it.

pub type Survey {
  pub readonly setups: List<Setup> = [],
  pub readonly points: Map<PointNumber, Point> = Map(),
}
  claim every _, point in @points { is_within(point.source, @setups, @setups.size) }

  // A setup rests only on control points and on the shots of earlier setups.
  claim every index, setup in @setups { rests_within(setup.placement, @setups, index) }

  // A station or a backsight is the point that has its number, and never some other one.
  claim every setup in @setups {
    is_tied(setup.placement.station, @points)
      and (if setup.placement.backsight() is some(mark) { is_tied(mark, @points) })
  }

  // No setup has a shot unless it has a reference direction.
  claim every setup in @setups {
    if setup.placement.reference is none { setup.shots.observations.is_empty() }
  }

  // Nothing is left over or stale. Each setup's shots were reduced with its own heights and
  // direction, from where its station and its backsight are now.
  claim every setup in @setups {
    identical(setup.shots.frame, frame_of(setup.placement, @setups))
  }

  // Only a correction can move an established point.
  claim every method except [correct] { keeps_points(old self, self) }

// Whether this is a control point, or a shot from one of the first `count` setups.
spec fn is_within(source: Source?, setups: [Setup], count: Int) -> Bool {
  if source is some(:shot(setup, at)) {
    setup < count and setup < setups.size and at < setups[setup].shots.positions.size
  } else {
    true
  }
}

spec fn rests_within(placement: Placement, setups: [Setup], count: Int) -> Bool {
  is_within(placement.station.source, setups, count)
    and is_within(placement.backsight()?.source, setups, count)
}

// Whether the mark stands for the point with its number, or else for nothing.
spec fn is_tied(mark: Mark, points: Map<PointNumber, Point>) -> Bool {
  mark.source is none or is_current(mark, points)
}

// The same, but it only stands for nothing if there's no such point.
spec fn is_current(mark: Mark, points: Map<PointNumber, Point>) -> Bool {
  identical(mark.source, points.get(mark.number)?.source)
}

// Whether the reference is just what the book gives.
spec fn is_booked(
  reference: Reference?,
  direction: Direction,
  booked_on: Int?,
  points: Map<PointNumber, Point>,
) -> Bool {
  reference is some(Reference { baseline, circle })
    and identical(circle, direction.circle)
    and match (baseline, direction.sighted) {
      (:backsight(mark), :backsight(number)) =>
        mark.number == number and mark.booked_on == booked_on and is_current(mark, points)
      (:azimuth(azimuth), :azimuth(booked)) => identical(azimuth, booked)
      else => false
    }
}

pub fn Survey.new() -> Survey { Survey {} }

pub fn Placement.backsight(self) -> Mark? {
  claim match @reference?.baseline {
    some(:backsight(mark)) => identical(result, some(mark))
    some(:azimuth(_)) | none => result is none
  }

  if @reference is some(Reference { baseline: :backsight(mark), .. }) { mark } else { none }
}

// The reference as a book would give it.
pub fn Placement.direction(self) -> Direction? {
  reference = try @reference
  sighted: Sighted = match reference.baseline {
    :backsight(mark) => :backsight(mark.number)
    :azimuth(azimuth) => :azimuth(azimuth)
  }

  Direction { sighted, circle: reference.circle }
}

fn source_position(source: Source?, setups: [Setup]) -> Position? {
  claim match source {
    some(:control(position)) => identical(result, some(position))
    some(:shot(setup, at)) => identical(result, setups[setup].shots.positions[at])
    none => result is none
  }

  match try source {
    :control(position) => position
    :shot(setup, at) => setups[setup].shots.positions[at]
  }
}

// Returns none unless the setup has a reference, and the points that it names have positions.
fn frame_of(placement: Placement, setups: [Setup]) -> Frame? {
  claim (result is not none)
    == (placement.reference is not none
      and source_position(placement.station.source, setups) is not none
      and (if placement.backsight() is some(mark) {
        source_position(mark.source, setups) is not none
      }))

  claim if result is some(frame) {
    identical(some(frame.station), source_position(placement.station.source, setups))
      and identical(frame.height, placement.height)
      and identical(frame.target, placement.target)
      and placement.reference is some(reference)
      and identical(frame.circle, reference.circle)
      and match (reference.baseline, frame.aim) {
        (:backsight(mark), :toward(sighted)) =>
          identical(some(sighted), source_position(mark.source, setups))
        (:azimuth(booked), :along(azimuth)) => identical(booked, azimuth)
        else => false
      }
  }

  station = try source_position(placement.station.source, setups)
  reference = try placement.reference
  aim: Aim = match reference.baseline {
    :backsight(mark) => :toward(try source_position(mark.source, setups))
    :azimuth(azimuth) => :along(azimuth)
  }

  Frame {
    station,
    aim,
    circle: reference.circle,
    height: placement.height,
    target: placement.target,
  }
}

// Returns none if the number is unknown, or its shot is held.
pub fn Survey.position(self, number: PointNumber) -> Position? {
  claim identical(result, source_position(@points.get(number)?.source, @setups))

  source_position(@points.get(number)?.source, @setups)
}

// Whether that line or an earlier one established the point.
pub fn Survey.has_point_by(self, number: PointNumber, line: Int) -> Bool {
  @points.get(number) is some(point) and point.line <= line
}

// Whether the number was already taken, so that this line would be reusing it.
pub fn Survey.has_point_before(self, number: PointNumber, line: Int) -> Bool {
  @has_point_by(number, line - 1)
}

pub fn Survey.position_of(self, mark: Mark) -> Position? { source_position(mark.source, @setups) }

// Every point that was established is still there, from the same line and in the same place.
pub spec fn keeps_points(before: Survey, after: Survey) -> Bool {
  every number, point in before.points {
    identical(after.points.get(number), some(point))
      and identical(after.position(number), before.position(number))
  }
}

// The points are the same, apart from the one with this number.
spec fn keeps_other_points(before: Survey, after: Survey, number: PointNumber) -> Bool {
  every other: PointNumber {
    other == number or identical(after.points.get(other), before.points.get(other))
  }
}

// There's no new setup, and only the latest one's placement and shots can have changed.
spec fn keeps_earlier_setups(before: Survey, after: Survey) -> Bool {
  after.setups.size == before.setups.size and every index, setup in after.setups {
    identical(setup, before.setups[index])
      or (index == before.setups.size - 1
        and setup.name == before.setups[index].name
        and setup.line == before.setups[index].line)
  }
}

fn Survey.mark(self, number: PointNumber, booked_on: Int?) -> Mark {
  Mark { number, source: @points.get(number)?.source, booked_on }
}

fn Survey.reference(self, direction: Direction, booked_on: Int?) -> Reference {
  baseline: Baseline = match direction.sighted {
    :backsight(number) => :backsight(@mark(number, booked_on))
    :azimuth(azimuth) => :azimuth(azimuth)
  }

  Reference { baseline, circle: direction.circle }
}

// The control point is where its line puts it, and nothing else has changed.
pub spec fn adds_control(before: Survey, after: Survey, line: Int, control: Control) -> Bool {
  after.points.get(control.number) is some(point)
    and point.line == line
    and point.description == control.description
    and point.source is :control(position)
    and identical(position, control.position)
    and keeps_other_points(before, after, control.number)
    and identical(after.setups, before.setups)
}

pub fn Survey.add_control(edit self, line: Int, control: Control) {
  claim if (old @points).has(control.number) {
    fails Refusal.number_taken
  } else {
    succeeds and adds_control(old self, self, line, control)
  }

  claim if fails { identical(self, old self) }
  claim if succeeds { identical(@position(control.number), some(control.position)) }

  if @points.has(control.number) { fail Refusal.number_taken }
  source: Source = :control(control.position)
  @points[control.number] = Point { line, description: control.description, source }
}

// A new setup has what its own line gives, and nothing of the last one's.
pub spec fn begins_setup(before: Survey, after: Survey, line: Int, start: SetupStart) -> Bool {
  after.setups.size == before.setups.size + 1
    and after.setups.last() is some(setup)
    and setup.name == start.name
    and setup.line == line
    and setup.placement.reference is none
    and setup.placement.station.number == start.station
    and setup.placement.station.booked_on == line
    and is_current(setup.placement.station, before.points)
    and identical(setup.placement.height, start.height)
    and identical(setup.placement.target, start.target)
    and identical(after.setups[..before.setups.size], before.setups[..])
    and identical(after.points, before.points)
}

pub fn Survey.begin_setup(edit self, line: Int, start: SetupStart) {
  claim begins_setup(old self, self, line, start)

  station = @mark(start.station, booked_on: line)
  placement = Placement { station, reference: none, height: start.height, target: start.target }
  @setups.push(Setup { name: start.name, line, placement, shots: Reduction.new(none, []) })
}

// The latest setup has the direction that was booked, and is otherwise as it was.
pub spec fn orients(before: Survey, after: Survey, line: Int, direction: Direction) -> Bool {
  (before.setups.last(), after.setups.last()) is (some(was), some(now))
    and is_booked(now.placement.reference, direction, line, before.points)
    and identical(Placement { ..now.placement, reference: none }, was.placement)
    and now.shots.observations.is_empty()
    and keeps_earlier_setups(before, after)
    and identical(after.points, before.points)
}

// Gives the latest setup its reference direction.
pub fn Survey.orient(edit self, line: Int, direction: Direction) {
  require @setups.last() is some(setup) and setup.placement.reference is none
  claim orients(old self, self, line, direction)

  latest = @setups.size - 1
  reference = @reference(direction, booked_on: line)
  placement = Placement { ..@setups[latest].placement, reference }
  shots = Reduction.new(frame_of(placement, @setups), [])
  @setups[latest] = Setup { ..@setups[latest], placement, shots }
}

// The new point is this shot's own observation, from the latest setup.
pub spec fn adds_shot(before: Survey, after: Survey, line: Int, shot: Shot) -> Bool {
  (before.setups.last(), after.setups.last()) is (some(was), some(now))
    and identical(now.placement, was.placement)
    and identical(now.shots.observations, was.shots.observations + [shot.observation])
    and after.points.get(shot.number) is some(point)
    and point.line == line
    and point.description == shot.description
    and point.source is :shot(setup, at)
    and setup == before.setups.size - 1
    and at == was.shots.observations.size
    and keeps_other_points(before, after, shot.number)
    and keeps_earlier_setups(before, after)
}

// Adds a shot to the latest setup.
pub fn Survey.shoot(edit self, line: Int, shot: Shot) {
  require not @setups.is_empty()
  claim if (old @setups)[old @setups.size - 1].placement.reference is none {
    fails Refusal.no_direction
  } else if (old @points).has(shot.number) {
    fails Refusal.number_taken
  } else {
    succeeds and adds_shot(old self, self, line, shot)
  }

  claim if fails { identical(self, old self) }

  latest = @setups.size - 1
  if @setups[latest].placement.reference is none { fail Refusal.no_direction }
  if @points.has(shot.number) { fail Refusal.number_taken }
  source: Source = :shot(latest, @setups[latest].shots.positions.size)
  @setups[latest].shots.add(shot.observation)
  @points[shot.number] = Point { line, description: shot.description, source }
}

// Whether the setup at `index` is the corrected one, or stands or sights on a point that depends
// on it.
pub spec fn depends(setups: [Setup], index: Int, corrected: Int) -> Bool {
  decreases max(index, 0)

  if index < 0 or index >= setups.size { return false }
  placement = setups[index].placement
  index == corrected
    or (placement.station.source is some(:shot(parent, _))
      and parent < index
      and depends(setups, parent, corrected))
    or (placement.backsight()?.source is some(:shot(sighted, _))
      and sighted < index
      and depends(setups, sighted, corrected))
}

fn is_flagged(source: Source?, flags: [Bool]) -> Bool {
  source is some(:shot(setup, _)) and flags[setup]
}

// Returns, for each setup, whether its shots depend on the given one.
fn Survey.dependents(self, corrected: Size) -> List<Bool> {
  claim result.size == @setups.size
  claim every index, flag in result { flag == depends(@setups, index, corrected) }

  var flags = List<Bool>()
  for index, setup in @setups {
    flags.push(
      index == corrected
        or is_flagged(setup.placement.station.source, flags)
        or is_flagged(setup.placement.backsight()?.source, flags)
    )
  }

  flags
}

// Whether these are just the points that depend on the setup.
pub spec fn are_dependents(numbers: [PointNumber], survey: Survey, corrected: Size) -> Bool {
  every number: PointNumber {
    numbers.has(number)
      == (survey.points.get(number)?.source is some(:shot(setup, _))
        and depends(survey.setups, setup, corrected))
  }
}

// Returns the points that a correction of this setup recomputes.
pub fn Survey.points_depending_on(self, corrected: Size) -> List<PointNumber> {
  claim are_dependents(result, self, corrected)

  flags = @dependents(corrected)
  var numbers = List<PointNumber>()
  for number, point in @points {
    if is_flagged(point.source, flags) { numbers.push(number) }
  }

  numbers
}

fn check_usable(mark: Mark, corrected: Size) {
  source = mark.source else fail Refusal.unknown_point(mark.number)
  if source is :shot(setup, _) and setup >= corrected { fail Refusal.later_point(mark.number) }
}

fn Survey.corrected_placement(self, correction: Correction) -> Placement {
  var placement = @setups[correction.setup].placement
  if correction.station is some(number) {
    placement.station = @mark(number, booked_on: none)
    check_usable(placement.station, correction.setup)
  }

  if correction.direction is some(direction) {
    placement.reference = @reference(direction, booked_on: none)
    if placement.backsight() is some(mark) { check_usable(mark, correction.setup) }
  }

  placement.height = correction.height else placement.height
  placement.target = correction.target else placement.target
  placement
}

// Whether the correction names only points that were known before its setup began, or control.
pub spec fn is_usable(survey: Survey, correction: Correction) -> Bool {
  (if correction.station is some(number) { is_earlier(survey, number, correction.setup) })
    and (if correction.direction?.sighted is some(:backsight(number)) {
      is_earlier(survey, number, correction.setup)
    })
}

spec fn is_earlier(survey: Survey, number: PointNumber, setup: Size) -> Bool {
  survey.points.get(number) is some(point) and is_within(point.source, survey.setups, setup)
}

// Whether `after` has the correction's values, and otherwise those of `before`.
spec fn is_amended(
  before: Placement,
  after: Placement,
  correction: Correction,
  points: Map<PointNumber, Point>,
) -> Bool {
  has_station = if correction.station is some(number) {
    after.station.number == number
      and after.station.booked_on is none
      and is_current(after.station, points)
  } else {
    identical(after.station, before.station)
  }

  has_reference = if correction.direction is some(direction) {
    is_booked(after.reference, direction, none, points)
  } else {
    identical(after.reference, before.reference)
  }

  has_station
    and has_reference
    and identical(after.height, correction.height else before.height)
    and identical(after.target, correction.target else before.target)
}

// The setup has the correction's values, and what doesn't depend on it is untouched. Survey's own
// claims say that the rest is fresh.
pub spec fn corrects(before: Survey, after: Survey, correction: Correction) -> Bool {
  identical(after.points, before.points)
    and after.setups.size == before.setups.size
    and every index, now in after.setups {
      was = before.setups[index]
      has_values = if index == correction.setup {
        is_amended(was.placement, now.placement, correction, before.points)
      } else {
        identical(now.placement, was.placement)
      }

      has_values
        and now.name == was.name
        and now.line == was.line
        and identical(now.shots.observations, was.shots.observations)
        and (depends(before.setups, index, correction.setup) or identical(now, was))
    }
}

// Changes a setup and carries the change through.
pub fn Survey.correct(edit self, correction: Correction) {
  require correction.setup < @setups.size
  claim succeeds == is_usable(old self, correction)
  claim if succeeds { corrects(old self, self, correction) } else { identical(self, old self) }

  placement = @corrected_placement(correction)
  flags = @dependents(correction.setup)
  @setups[correction.setup].placement = placement
  spec before = @setups

  // A setup rests only on earlier ones, so they're up to date by its turn.
  for index, is_dependent in flags {
    invariant @setups.size == before.size
    invariant every at, setup in @setups {
      identical(setup.placement, before[at].placement)
        and setup.name == before[at].name
        and setup.line == before[at].line
        and identical(setup.shots.observations, before[at].shots.observations)
        and (flags[at] or identical(setup, before[at]))
    }

    invariant every at, setup in @setups {
      if at < index or not flags[at] {
        identical(setup.shots.frame, frame_of(setup.placement, @setups))
      }
    }

    if not is_dependent { continue }
    frame = frame_of(@setups[index].placement, @setups)
    @setups[index].shots = Reduction.new(frame, @setups[index].shots.observations)
  }
}
