// Replays a field book into a survey, and keeps a record of what was refused, corrected, checked or
// struck.
import ./book { Check, Control, Correction, Direction, Line, Mistake, Shot }
import ./measures { PointNumber, Shift }
import ./survey { Refusal, Survey }

// Each of these records gives a setup by its index. A refused line's is the latest to have begun,
// which a control point may not have.
pub data Refused { line: Line, setup: Size?, refusal: Refusal }

pub data Corrected {
  line: Int,
  setup: Size,
  recomputed: List<PointNumber>,
  // Of the points that had a position before and after, the one that moved most, and how far.
  furthest: (PointNumber, F64)?,
}

// A check that wasn't refused. It's judged once all of the book's corrections have been made.
pub data Checked { line: Int, setup: Size, check: Check }

// A shot that was withdrawn, and so is no part of the survey.
pub data Struck { line: Int, setup: Size, number: PointNumber }

pub data Replay {
  survey: Survey,
  refused: List<Refused>,
  corrected: List<Corrected>,
  checked: List<Checked>,
  struck: List<Struck>,
}

// The correction was made, and is recorded with just the points that depend on its setup.
spec fn records_correction(
  before: Replay,
  after: Replay,
  line: Int,
  correction: Correction,
) -> Bool {
  survey.corrects(before.survey, after.survey, correction)
    and after.corrected.last() is some(record)
    and identical(after.corrected, before.corrected + [record])
    and identical(after.checked, before.checked)
    and identical(after.struck, before.struck)
    and record.line == line
    and record.setup == correction.setup
    and survey.are_dependents(record.recomputed, before.survey, correction.setup)
}

fn Replay.correct(edit self, line: Int, correction: Correction) {
  claim succeeds == survey.is_usable(old @survey, correction)
  claim if succeeds {
    records_correction(old self, self, line, correction)
  } else {
    identical(self, old self)
  }

  // No corner moves without the surveyor's being told that it was recomputed.
  claim if succeeds and @corrected.last() is some(record) {
    every number: PointNumber {
      record.recomputed.has(number)
        or identical(@survey.position(number), (old @survey).position(number))
    }
  }

  recomputed = @survey.points_depending_on(correction.setup)
  before = recomputed.filter_map(number => (number, try @survey.position(number)))
  @survey.correct(correction)
  moves = before.filter_map(((number, position)) => {
    (number, Shift.between(position, try @survey.position(number)).distance())
  })

  furthest = moves.max_by(move => move.1)
  @corrected.push(Corrected { line, setup: correction.setup, recomputed, furthest })
}

// Refusing a second direction would leave the shots after it on the first, so it spoils the book.
fn Replay.orient(edit self, line: Int, direction: Direction) {
  if @survey.setups.last()?.placement.reference is not none {
    message = "this setup already has a reference direction; correct it, or begin a new setup"
    fail Mistake { line, message }
  }

  @survey.orient(line, direction)
}

// The check is recorded with the latest setup, and nothing else has changed.
spec fn records_check(before: Replay, after: Replay, line: Int, check: Check) -> Bool {
  after.checked.last() is some(record)
    and identical(after.checked, before.checked + [record])
    and record.line == line
    and record.setup == before.survey.setups.size - 1
    and identical(record.check, check)
    and identical(after.survey, before.survey)
    and identical(after.refused, before.refused)
    and identical(after.corrected, before.corrected)
    and identical(after.struck, before.struck)
}

fn Replay.check(edit self, line: Int, check: Check) {
  if @survey.setups.last()?.placement.reference is none { fail Refusal.no_direction }
  if not @survey.points.has(check.number) { fail Refusal.unknown_point(check.number) }
  @checked.push(Checked { line, setup: @survey.setups.size - 1, check })
}

// The struck shot is recorded with the latest setup, and nothing else has changed.
spec fn records_strike(before: Replay, after: Replay, line: Int, shot: Shot) -> Bool {
  after.struck.last() is some(record)
    and identical(after.struck, before.struck + [record])
    and record.line == line
    and record.setup == before.survey.setups.size - 1
    and record.number == shot.number
    and identical(after, Replay { ..before, struck: after.struck })
}

fn Replay.strike(edit self, line: Int, shot: Shot) {
  @struck.push(Struck { line, setup: @survey.setups.size - 1, number: shot.number })
}

fn Replay.apply(edit self, line: Line) {
  match line.entry {
    :control(control) => @survey.add_control(line.number, control)
    :setup(start) => @survey.begin_setup(line.number, start)
    :direction(direction) => @orient(line.number, direction)
    :shot(shot) => @survey.shoot(line.number, shot)
    :struck(shot) => @strike(line.number, shot)
    :check(check) => @check(line.number, check)
    :correction(correction) => @correct(line.number, correction)
  }
}

// The refusal is recorded, and nothing else has changed.
spec fn refuses(before: Replay, after: Replay, line: Line, refusal: Refusal) -> Bool {
  after.refused.last() is some(record)
    and identical(after.refused, before.refused + [record])
    and identical(record.line, line)
    and record.setup == Size.of(before.survey.setups.size - 1)
    and record.refusal == refusal
    and identical(after.survey, before.survey)
    and identical(after.corrected, before.corrected)
    and identical(after.checked, before.checked)
    and identical(after.struck, before.struck)
}

// All that one line of a book does.
spec fn follows(before: Replay, after: Replay, line: Line) -> Bool {
  (was, now) = (before.survey, after.survey)
  is_accepted = identical(after.refused, before.refused)
  is_quiet = is_accepted
    and identical(after.corrected, before.corrected)
    and identical(after.checked, before.checked)
    and identical(after.struck, before.struck)

  match line.entry {
    :control(control) if was.points.has(control.number) =>
      refuses(before, after, line, :number_taken)
    :control(control) => is_quiet and survey.adds_control(was, now, line.number, control)
    :setup(start) => is_quiet and survey.begins_setup(was, now, line.number, start)
    :direction(direction) => is_quiet and survey.orients(was, now, line.number, direction)
    :shot(_) | :check(_) if was.setups.last()?.placement.reference is none =>
      refuses(before, after, line, :no_direction)
    :shot(shot) if was.points.has(shot.number) => refuses(before, after, line, :number_taken)
    :shot(shot) => is_quiet and survey.adds_shot(was, now, line.number, shot)
    :struck(shot) => records_strike(before, after, line.number, shot)
    :check(check) if not was.points.has(check.number) =>
      refuses(before, after, line, :unknown_point(check.number))
    :check(check) => records_check(before, after, line.number, check)
    :correction(correction) if survey.is_usable(was, correction) =>
      is_accepted and records_correction(before, after, line.number, correction)
    :correction(_) =>
      after.refused.last() is some(record) and refuses(before, after, line, record.refusal)
  }
}

fn Replay.enter(edit self, line: Line) {
  claim fails
    == (line.entry is :direction(_)
      and (old @survey).setups.last()?.placement.reference is not none)
  claim if succeeds { follows(old self, self, line) }

  // A struck shot makes no point, takes no number and is never refused.
  claim if line.entry is :struck(_) {
    identical(@survey, old @survey) and identical(@refused, old @refused)
  }

  // Only a correction can move an established point.
  claim line.entry is :correction(_) or survey.keeps_points(old @survey, @survey)

  @apply(line) catch Refusal(refusal) {
    @refused.push(Refused { line, setup: Size.of(@survey.setups.size - 1), refusal })
  }
}

// The replay before any line, and after each one.
spec data History { states: List<Replay> }

spec fn leads_to(history: History, lines: [Line], end: Replay) -> Bool {
  states = history.states
  states.size == lines.size + 1
    and states[0].survey.setups.is_empty()
    and states[0].survey.points.is_empty()
    and states[0].refused.is_empty()
    and states[0].corrected.is_empty()
    and states[0].checked.is_empty()
    and states[0].struck.is_empty()
    and (every at, line in lines { follows(states[at], states[at + 1], line) })
    and identical(states[lines.size], end)
}

// Whether the line's point still has its number, or its check awaits a verdict, or else it was
// reported as struck or refused.
spec fn is_accounted_for(line: Line, replay: Replay) -> Bool {
  if line.entry is :struck(_) {
    return any struck in replay.struck { struck.line == line.number }
  }

  is_established = match line.entry {
    :control(Control { number, .. }) | :shot(Shot { number, .. }) =>
      replay.survey.points.get(number)?.line == line.number
    :check(_) => any checked in replay.checked { checked.line == line.number }
    else => true
  }

  is_established or any refused in replay.refused { refused.line.number == line.number }
}

// The lines have to come from book.parse, which checks that each one has a setup to belong to.
pub fn Replay.of(lines: [Line]) -> Replay {
  // The result is what the lines do, each once and in order, and nothing else.
  claim if succeeds {
    any history: History { leads_to(history, lines, result) }
  }

  claim if fails { Replay.enter failed _ }

  // No point, check or struck shot is silently lost, and no point replaced.
  claim if succeeds {
    every line in lines { is_accounted_for(line, result) }
  }

  var replay = Replay { survey: Survey.new(), refused: [], corrected: [], checked: [], struck: [] }
  spec var history = History { states: [replay] }
  for at, line in lines {
    invariant leads_to(history, lines[..at], replay)

    replay.enter(line)
    spec history = History { states: history.states + [replay] }
  }

  replay
}
