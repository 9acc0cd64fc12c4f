// Follows the old module through a book, and works out why each of its points isn't the survey's.
// Each of its globals is compared with the survey's setup as that stands after all corrections.
import ./book { Direction, Line, SetupStart, Shot }
import ./faults { Cause, Gap, Part, Stored }
import ./measures { Length, PointNumber, Position, Shift }
import ./old_module { OldModule, Step }
import ./rounding { Azimuth, Rounding }
import ./survey { Mark, Setup, Survey }
import ./trigonometry { Aim, Frame }

// As in legacy/cogo.c, a shorter backsight gives no direction.
const shortest_sight = 0.0005

// A point as the old module stored it, perhaps from a struck shot. The nearest causes come first.
pub data OldPoint {
  stored: Stored,
  position: Position,
  description: Text,
  is_struck: Bool,
  causes: List<Cause>,
}

// The points that the old module has at the end of the book, and those that it had before.
pub data OldPoints { last: Map<PointNumber, OldPoint>, overwritten: Map<Stored, OldPoint> }

type Trace {
  rounding: Rounding,
  points: Map<PointNumber, OldPoint> = Map(),
  overwritten: Map<Stored, OldPoint> = Map(),
  // The line that last set each of the old module's globals.
  set_on: Map<Part, Int> = Map(),
  // The slack in the old module's direction.
  old_slack: F64 = 0.0,
  // The latest setup, and why the old module's station and direction aren't that setup's.
  setup: Size = 0,
  station_causes: List<Cause> = [],
  direction_causes: List<Cause> = [],
  // Where that setup's circle really reads zero, if that's known.
  zero: Azimuth? = none,
  // The heights on its own line.
  booked_height: Length? = none,
  booked_target: Length? = none,
}

fn Trace.leftover(self, part: Part) -> Cause { Cause(:leftover(part, @setup, @set_on.get(part))) }

fn Trace.corrected(self, part: Part) -> Cause { Cause(:corrected(part, @setup)) }

// The causes that a station or a backsight passes on. A backsight's elevation is never used.
fn Trace.inherited(self, survey: Survey, mark: Mark, uses_elevation: Bool) -> List<Cause> {
  point = @points.get(mark.number) else panic("the old module used this point")
  gap = @rounding.gap(point.position, survey.position_of(mark))
  used = Gap { ..gap, in_elevation: gap.in_elevation and uses_elevation }
  faults.passed_through(point.stored, used.filter(point.causes))
}

// A correction can tie a mark to a control point that was only entered after `line`.
fn is_entered_after(survey: Survey, mark: Mark, line: Int) -> Bool {
  mark.source is not none and not survey.has_point_by(mark.number, line)
}

// Whether the mark is still the point that `line` named.
fn is_as_booked(survey: Survey, mark: Mark, booked: PointNumber, line: Int) -> Bool {
  mark.number == booked and not is_entered_after(survey, mark, line)
}

// Where the circle reads zero. No coordinates come from this, so it isn't worth a call to the C
// code.
fn Trace.zero_of(self, known: Frame?) -> Azimuth? {
  frame = try known
  match frame.aim {
    :along(azimuth) => Azimuth { degrees: azimuth - frame.circle, slack: 0.0 }
    :toward(backsight) => {
      sight = Shift.between(frame.station, backsight)
      length = sight.plan_distance()
      if length < shortest_sight { return none }
      Azimuth {
        degrees: sight.east.atan2(sight.north).to_degrees() - frame.circle,
        slack: @rounding.slack(frame.station, length),
      }
    }
  }
}

// Where the old module's circle would read zero, if it could use this direction.
fn Trace.zero_from(self, station: Position, direction: Direction) -> Azimuth? {
  aim: Aim = match direction.sighted {
    :backsight(number) => :toward(try @points.get(number)?.position)
    :azimuth(azimuth) => :along(azimuth)
  }

  @zero_of(Frame { station, aim, circle: direction.circle, height: none, target: none })
}

// Why the old module's station isn't the setup's, if `line` puts it on the `booked` point.
fn Trace.occupied_causes(self, survey: Survey, line: Int, booked: PointNumber) -> List<Cause> {
  station = survey.setups[@setup].placement.station
  if is_as_booked(survey, station, booked, line) {
    return @inherited(survey, station, uses_elevation: true)
  }

  gap = @rounding.gap(@points[booked].position, survey.position_of(station))
  gap.filter([@corrected(:station)])
}

// The same, if it `kept` its last station. Where the right booking would have put it on that very
// mark, the leftover can only be to blame for being higher or lower.
fn Trace.kept_station_causes(self, survey: Survey, line: Int, kept: Position) -> List<Cause> {
  station = survey.setups[@setup].placement.station
  own = @rounding.gap(kept, survey.position_of(station)).filter([@leftover(:station)])
  right = @points.get(station.number) else return own
  changed = @rounding.gap(kept, right.position)
  if changed.in_plan { return own }
  unchanged = Gap { in_plan: true, in_elevation: not changed.in_elevation }
  changed.filter(own) + unchanged.filter(@occupied_causes(survey, line, station.number))
}

// Why the old module's direction isn't the setup's, if `line` gives it the `booked` one.
fn Trace.sighted_causes(self, survey: Survey, line: Int, booked: Direction) -> List<Cause> {
  placement = survey.setups[@setup].placement
  own: List<Cause> = if placement.direction() == booked { [] } else { [@corrected(:direction)] }
  (some(mark), :backsight(number)) = (placement.backsight(), booked.sighted) else return own
  if not is_as_booked(survey, mark, number, line) { return [@corrected(:direction)] }
  own + @inherited(survey, mark, uses_elevation: false)
}

// The same, if it kept its last direction. That isn't to blame if the right booking gives it too.
// If the right booking gives none, whatever moved the backsight onto the station shares the blame.
fn Trace.kept_direction_causes(self, survey: Survey, line: Int, step: Step) -> List<Cause> {
  own: List<Cause> = [@leftover(:direction)]
  placement = survey.setups[@setup].placement
  right = placement.direction() else return own
  zero = @zero_from(step.station, right)
  if @is_same_zero(zero, step) { return @sighted_causes(survey, line, right) }
  (none, some(mark)) = (zero, placement.backsight()) else return own
  if not @points.has(mark.number) or is_entered_after(survey, mark, line) { return own }
  own + @inherited(survey, mark, uses_elevation: false)
}

fn Trace.begin_setup(edit self, survey: Survey, line: Int, start: SetupStart, step: Step) {
  Setup { placement, shots, .. } = survey.setups[@setup]
  @station_causes = if step.was_ignored {
    @kept_station_causes(survey, line, step.station)
  } else {
    @occupied_causes(survey, line, start.station)
  }

  // These hold until the setup's direction line, if it has one.
  awaits_backsight = placement.backsight() is some(mark) and is_entered_after(survey, mark, line)
  @direction_causes = if awaits_backsight {
    [@leftover(:direction)]
  } else {
    @kept_direction_causes(survey, line, step)
  }

  @zero = @zero_of(shots.frame)
  @booked_height = start.height
  @booked_target = start.target
  if not step.was_ignored { @set_on[:station] = line }
  if start.height is not none { @set_on[:height] = line }
  if start.target is not none { @set_on[:target] = line }
}

fn Trace.orient(edit self, survey: Survey, line: Int, booked: Direction, step: Step) {
  if step.was_ignored {
    @direction_causes = @kept_direction_causes(survey, line, step)
  } else {
    @direction_causes = @sighted_causes(survey, line, booked)
    @set_on[:direction] = line

    // The C code may accept a sight of just the shortest length that rounds the other way here.
    @old_slack = @zero_from(step.station, booked)?.slack else 0.0
  }
}

fn Trace.wrong_height(self, part: Part, is_first_booked: Bool) -> Cause {
  if is_first_booked { @corrected(part) } else { @leftover(part) }
}

// An elevation takes only the difference of the two heights, so they can be wrong and move nothing.
fn Trace.height_causes(self, setup: Setup, shot: Shot, step: Step) -> List<Cause> {
  height = setup.placement.height
  target = shot.observation.target else setup.placement.target
  if (height, target) is (some(up), some(down))
      and @rounding.is_same_height(up - down, step.height - step.target) {
    return []
  }

  var causes = List<Cause>()
  if height != step.height {
    causes.push(@wrong_height(:height, step.height == @booked_height))
  }

  if target != step.target {
    causes.push(@wrong_height(:target, step.target == @booked_target))
  }

  causes
}

// Whether that's where the old module's circle reads zero.
fn Trace.is_same_zero(self, zero: Azimuth?, step: Step) -> Bool {
  used = Azimuth { degrees: step.zero_azimuth, slack: @old_slack }
  zero is some(azimuth) and @rounding.is_same_azimuth(azimuth, used)
}

// A direction that comes to the right one moves nothing, though it's still why a shot was refused.
fn Trace.turn_causes(self, survey: Survey, line: Line, shot: Shot, step: Step) -> List<Cause> {
  is_refused = not survey.has_point_by(shot.number, line.number) and line.entry is not :struck(_)
  if is_refused { return [@leftover(:direction)] }
  if @is_same_zero(@zero, step) { [] } else { @direction_causes }
}

fn Trace.shot_causes(self, survey: Survey, line: Line, shot: Shot, step: Step) -> List<Cause> {
  causes = @station_causes
    + @turn_causes(survey, line, shot, step)
    + @height_causes(survey.setups[@setup], shot, step)

  faults.without_repeats(faults.own_first(causes))
}

// `locate` gives where the survey would have put this line's point. A reused number or a struck
// shot accounts only for how that misses the established point, and the line's own causes account
// for the rest.
fn Trace.store(edit self, survey: Survey, take entered: OldPoint, locate: fn() -> Position?) {
  var point = entered
  Stored { number, line } = point.stored
  cause = Cause(if point.is_struck { :struck(number, line) } else { :reused(number, line) })
  if survey.has_point_before(number, line) {
    miss = @rounding.gap_at(point.position, locate(), survey.position(number))
    point.causes = miss.filter([cause]) + point.causes
  } else if point.is_struck {
    // There's no point to miss yet. One that comes later is no use to a setup that named this one.
    point.causes.insert(0, cause)
  }

  if @points.put(number, point) is some(earlier) { @overwritten[earlier.stored] = earlier }
}

pub fn old_points(lines: [Line], survey: Survey, rounding: Rounding) -> OldPoints {
  var trace = Trace { rounding }, setups_begun = 0
  for index, step in OldModule.replay(lines.map(line => line.entry)) {
    line = lines[index].number
    match lines[index].entry {
      :control(control) => {
        point = OldPoint {
          stored: Stored { number: control.number, line },
          position: control.position,
          description: control.description,
          is_struck: false,
          causes: [],
        }

        trace.store(survey, point, () => control.position)
      }
      :setup(start) => {
        trace.setup = setups_begun
        setups_begun += 1
        trace.begin_setup(survey, line, start, step)
      }
      :direction(booked) => trace.orient(survey, line, booked, step)
      :shot(shot) | :struck(shot) => {
        if shot.observation.target is not none { trace.set_on[:target] = line }
        position = step.stored else panic("the old module stores every shot")
        causes = trace.shot_causes(survey, lines[index], shot, step)
        is_struck = lines[index].entry is :struck(_)
        stored = Stored { number: shot.number, line }
        point = OldPoint { stored, position, description: shot.description, is_struck, causes }
        shots = survey.setups[trace.setup].shots
        trace.store(survey, point, () => shots.locate(shot.observation))
      }
      :check(_) | :correction(_) => {}
    }
  }

  OldPoints { last: trace.points, overwritten: trace.overwritten }
}
