// Follows the old module through a book, and works out why each of its points isn't the survey's.
// Each of its globals is compared with the survey's setup as that stands after all corrections.
import ./book { Control, Direction, Line, SetupStart, Shot }
import ./faults { Cause, Gap, Part, Stored }
import ./measures { Length, PointNumber, Position, Shift }
import ./old_module { OldModule, Step }
import ./rounding { Azimuth, Rounding }
import ./survey { Mark, Survey }
import ./trigonometry { Aim, Frame }

// As in legacy/cogo.c, a shorter backsight gives no direction.
const shortest_sight = 0.0005

// A point as the old module stored it, perhaps from a struck shot. The nearest causes come first.
pub data OldPoint {
  stored: Stored,
  position: Position,
  description: Text,
  is_struck: Bool,
  causes: List<Cause>,
}

// The points that the old module has at the end of the book, and those that it had before.
pub data OldPoints { last: Map<PointNumber, OldPoint>, overwritten: Map<Stored, OldPoint> }

// What lasts for the whole book.
type Trace {
  survey: read Survey,
  rounding: Rounding,
  points: Map<PointNumber, OldPoint> = Map(),
  overwritten: Map<Stored, OldPoint> = Map(),
  // The line that last set each of the old module's globals.
  set_on: Map<Part, Int> = Map(),
  // The slack in the azimuth at which the old module's circle reads zero.
  zero_slack: F64 = 0.0,
}

// What lasts until the next setup.
data SetupTrace {
  index: Size,
  // The heights on the setup's own line.
  booked_height: Length?,
  booked_target: Length?,
  // Where its circle really reads zero, if that's known.
  zero: Azimuth?,
  // Why the old module's station and direction aren't this setup's.
  station_causes: List<Cause>,
  direction_causes: List<Cause>,
}

fn Trace.leftover(self, part: Part, setup: Size) -> Cause {
  Cause(:leftover(part, setup, @set_on.get(part)))
}

fn corrected(part: Part, setup: Size) -> Cause { Cause(:corrected(part, setup)) }

// The causes that a station or a backsight passes on. A backsight's elevation is never used.
fn Trace.inherited(self, mark: Mark, uses_elevation: Bool) -> List<Cause> {
  point = @points.get(mark.number) else panic("the old module used this point")
  gap = @rounding.gap(point.position, @survey.position_of(mark))
  used = Gap { ..gap, in_elevation: gap.in_elevation and uses_elevation }
  faults.passed_through(point.stored, used.filter(point.causes))
}

// A correction can tie a mark to a control point that was only entered after `line`.
fn Trace.is_entered_after(self, mark: Mark, line: Int) -> Bool {
  mark.source is not none and not @survey.has_point_by(mark.number, line)
}

// Whether the mark is still the point that `line` named.
fn Trace.is_as_booked(self, mark: Mark, booked: PointNumber, line: Int) -> Bool {
  mark.number == booked and not @is_entered_after(mark, line)
}

// Where the circle reads zero. No coordinates come from this, so it isn't worth a call to the C
// code.
fn Trace.zero_of(self, known: Frame?) -> Azimuth? {
  frame = try known
  match frame.aim {
    :along(azimuth) => Azimuth { degrees: azimuth - frame.circle, slack: 0.0 }
    :toward(backsight) => {
      sight = Shift.between(frame.station, backsight)
      length = sight.plan_distance()
      if length < shortest_sight { return none }
      Azimuth {
        degrees: sight.east.atan2(sight.north).to_degrees() - frame.circle,
        slack: @rounding.slack(frame.station, length),
      }
    }
  }
}

// Where the old module's circle would read zero, if it could use this direction.
fn Trace.zero_from(self, station: Position, direction: Direction) -> Azimuth? {
  aim: Aim = match direction.sighted {
    :backsight(number) => :toward(try @points.get(number)?.position)
    :azimuth(azimuth) => :along(azimuth)
  }

  @zero_of(Frame { station, aim, circle: direction.circle, height: none, target: none })
}

// Whether that's where the old module's circle reads zero.
fn Trace.is_same_zero(self, zero: Azimuth?, step: Step) -> Bool {
  used = Azimuth { degrees: step.zero_azimuth, slack: @zero_slack }
  zero is some(azimuth) and @rounding.is_same_azimuth(azimuth, used)
}

// Why the old module's station isn't the setup's, if `line` puts it on the `booked` point.
fn Trace.occupied_causes(self, setup: Size, line: Int, booked: PointNumber) -> List<Cause> {
  station = @survey.setups[setup].placement.station
  if @is_as_booked(station, booked, line) { return @inherited(station, uses_elevation: true) }

  gap = @rounding.gap(@points[booked].position, @survey.position_of(station))
  gap.filter([corrected(:station, setup)])
}

// The same, if it `kept` its last station. Where the right booking would have put it on that very
// mark, the leftover can only be to blame for being higher or lower.
fn Trace.kept_station_causes(self, setup: Size, line: Int, kept: Position) -> List<Cause> {
  station = @survey.setups[setup].placement.station
  own = @rounding.gap(kept, @survey.position_of(station)).filter([@leftover(:station, setup)])
  right = @points.get(station.number) else return own
  changed = @rounding.gap(kept, right.position)
  if changed.in_plan { return own }
  unchanged = Gap { in_plan: true, in_elevation: not changed.in_elevation }
  changed.filter(own) + unchanged.filter(@occupied_causes(setup, line, station.number))
}

// Why the old module's direction isn't the setup's, if `line` gives it the `booked` one.
fn Trace.sighted_causes(self, setup: Size, line: Int, booked: Direction) -> List<Cause> {
  placement = @survey.setups[setup].placement
  own: List<Cause> = if placement.direction() == booked {
    []
  } else {
    [corrected(:direction, setup)]
  }

  (some(mark), :backsight(number)) = (placement.backsight(), booked.sighted) else return own
  if not @is_as_booked(mark, number, line) { return [corrected(:direction, setup)] }
  own + @inherited(mark, uses_elevation: false)
}

// The same, if it kept its last direction. That isn't to blame if the right booking gives it too.
// If the right booking gives none, whatever moved the backsight onto the station shares the blame.
// `was_booked` is whether the setup has had a direction line, which the old module couldn't use.
fn Trace.kept_direction_causes(
  self,
  setup: Size,
  line: Int,
  step: Step,
  was_booked: Bool,
) -> List<Cause> {
  own: List<Cause> = [@leftover(:direction, setup)]
  placement = @survey.setups[setup].placement
  right = placement.direction() else return own
  zero = @zero_from(step.station, right)
  changed_nothing = @is_same_zero(zero, step)

  // A backsight that's only entered later has no causes to pass on, which leaves the correction
  // that named it. But that cause says "the one first booked", so it needs a direction line.
  if placement.backsight() is some(late) and @is_entered_after(late, line) {
    return if changed_nothing and was_booked { [corrected(:direction, setup)] } else { own }
  }

  if changed_nothing { return @sighted_causes(setup, line, right) }
  (none, some(mark)) = (zero, placement.backsight()) else return own
  if not @points.has(mark.number) { return own }
  own + @inherited(mark, uses_elevation: false)
}

fn Trace.begin_setup(self, index: Size, line: Int, start: SetupStart, step: Step) -> SetupTrace {
  station_causes = if step.was_ignored {
    @kept_station_causes(index, line, step.station)
  } else {
    @occupied_causes(index, line, start.station)
  }

  SetupTrace {
    index,
    booked_height: start.height,
    booked_target: start.target,
    zero: @zero_of(@survey.setups[index].shots.frame),
    station_causes,
    // These hold until the setup's direction line, if it has one.
    direction_causes: @kept_direction_causes(index, line, step, was_booked: false),
  }
}

fn Trace.orient(self, edit setup: SetupTrace, line: Int, booked: Direction, step: Step) {
  setup.direction_causes = if step.was_ignored {
    @kept_direction_causes(setup.index, line, step, was_booked: true)
  } else {
    @sighted_causes(setup.index, line, booked)
  }
}

fn Trace.wrong_height(self, part: Part, setup: Size, is_first_booked: Bool) -> Cause {
  if is_first_booked { corrected(part, setup) } else { @leftover(part, setup) }
}

// An elevation takes only the difference of the two heights, so they can be wrong and move nothing.
fn Trace.height_causes(self, setup: SetupTrace, shot: Shot, step: Step) -> List<Cause> {
  placement = @survey.setups[setup.index].placement
  height = placement.height
  target = shot.observation.target else placement.target
  if (height, target) is (some(up), some(down))
      and @rounding.is_same_height(up - down, step.height - step.target) {
    return []
  }

  var causes = List<Cause>()
  if height != step.height {
    causes.push(@wrong_height(:height, setup.index, step.height == setup.booked_height))
  }

  if target != step.target {
    causes.push(@wrong_height(:target, setup.index, step.target == setup.booked_target))
  }

  causes
}

// A direction that comes to the right one moves nothing, though it's still why a shot was refused.
fn Trace.turn_causes(self, setup: SetupTrace, line: Line, shot: Shot, step: Step) -> List<Cause> {
  is_refused = not @survey.has_point_by(shot.number, line.number) and line.entry is not :struck(_)
  if is_refused { return [@leftover(:direction, setup.index)] }
  if @is_same_zero(setup.zero, step) { [] } else { setup.direction_causes }
}

fn Trace.shot_causes(self, setup: SetupTrace, line: Line, shot: Shot, step: Step) -> List<Cause> {
  causes =
    setup.station_causes + @turn_causes(setup, line, shot, step) + @height_causes(setup, shot, step)

  faults.without_repeats(faults.own_first(causes))
}

// `locate` gives where the survey would have put this line's point. A reused number or a struck
// shot accounts only for how that misses the established point, and the line's own causes account
// for the rest.
fn Trace.store(edit self, take entered: OldPoint, locate: fn() -> Position?) {
  var point = entered
  Stored { number, line } = point.stored
  cause = Cause(if point.is_struck { :struck(number, line) } else { :reused(number, line) })
  if @survey.has_point_before(number, line) {
    miss = @rounding.gap_at(point.position, locate(), @survey.position(number))
    point.causes = miss.filter([cause]) + point.causes
  } else if point.is_struck {
    // There's no point to miss yet. One that comes later is no use to a setup that named this one.
    point.causes.insert(0, cause)
  }

  if @points.put(number, point) is some(earlier) { @overwritten[earlier.stored] = earlier }
}

fn Trace.store_control(edit self, line: Int, control: Control) {
  Control { number, position, description } = control
  stored = Stored { number, line }
  @store(OldPoint { stored, position, description, is_struck: false, causes: [] }, () => position)
}

fn Trace.store_shot(edit self, setup: SetupTrace, line: Line, shot: Shot, step: Step) {
  point = OldPoint {
    stored: Stored { number: shot.number, line: line.number },
    position: step.stored else panic("the old module stores every shot"),
    description: shot.description,
    is_struck: line.entry is :struck(_),
    causes: @shot_causes(setup, line, shot, step),
  }

  shots = @survey.setups[setup.index].shots
  @store(point, () => shots.locate(shot.observation))
}

// Records which of the old module's globals this line set.
fn Trace.follow_globals(edit self, line: Line, step: Step) {
  match line.entry {
    :setup(start) => {
      if not step.was_ignored { @set_on[:station] = line.number }
      if start.height is not none { @set_on[:height] = line.number }
      if start.target is not none { @set_on[:target] = line.number }
    }
    :direction(booked) => if not step.was_ignored {
      @set_on[:direction] = line.number

      // The C code may accept a sight of just the shortest length that rounds the other way here.
      @zero_slack = @zero_from(step.station, booked)?.slack else 0.0
    }
    :shot(shot) | :struck(shot) => {
      if shot.observation.target is not none { @set_on[:target] = line.number }
    }
    :control(_) | :check(_) | :correction(_) => {}
  }
}

// The survey has to be the one that these lines give.
pub fn old_points(lines: [Line], survey: Survey, rounding: Rounding) -> OldPoints {
  var trace = Trace { survey, rounding }, latest: SetupTrace? = none
  for at, step in OldModule.replay(lines.map(line => line.entry)) {
    line = lines[at]
    trace.follow_globals(line, step)
    match line.entry {
      :control(control) => trace.store_control(line.number, control)
      :setup(start) => {
        index = latest.map(setup => setup.index + 1) else 0
        latest = trace.begin_setup(index, line.number, start, step)
      }
      :direction(booked) => {
        edit setup = latest else panic("a direction comes after a setup")
        trace.orient(edit setup, line.number, booked, step)
      }
      :shot(shot) | :struck(shot) => {
        setup = latest else panic("a shot comes after a setup")
        trace.store_shot(setup, line, shot, step)
      }
      :check(_) | :correction(_) => {}
    }
  }

  OldPoints { last: trace.points, overwritten: trace.overwritten }
}
