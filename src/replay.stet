// Replays a field book into a survey, and keeps a record of what was refused or corrected.
import ./book { Correction, Direction, Line, Mistake }
import ./measures { PointNumber, Shift }
import ./survey { Refusal, Survey }

// `setups_begun` counts the setups up to this line, so a shot belongs to the last of them.
pub data Refused { line: Line, setups_begun: Size, refusal: Refusal }

pub data Corrected {
  line: Int,
  setup: Size,
  recomputed: List<PointNumber>,
  // Of the points that had a position before and after, the one that moved most, and how far.
  furthest: (PointNumber, F64)?,
}

pub data Replay { survey: Survey, refused: List<Refused>, corrected: List<Corrected> }

// The correction was made, and is recorded with just the points that depend on its setup.
spec fn records_correction(
  before: Replay,
  after: Replay,
  line: Int,
  correction: Correction,
) -> Bool {
  survey.corrects(before.survey, after.survey, correction)
    and after.corrected.last() is some(record)
    and identical(after.corrected, before.corrected + [record])
    and record.line == line
    and record.setup == correction.setup
    and survey.are_dependents(record.recomputed, before.survey, correction.setup)
}

fn Replay.correct(edit self, line: Int, correction: Correction) {
  claim succeeds == survey.is_usable(old @survey, correction)
  claim if succeeds {
    records_correction(old self, self, line, correction)
  } else {
    identical(self, old self)
  }

  // No corner moves without the surveyor's being told that it was recomputed.
  claim if succeeds and @corrected.last() is some(record) {
    every number: PointNumber {
      record.recomputed.has(number)
        or identical(@survey.position(number), (old @survey).position(number))
    }
  }

  recomputed = @survey.points_depending_on(correction.setup)
  before = recomputed.filter_map(number => (number, try @survey.position(number)))
  @survey.correct(correction)
  moves = before.filter_map(((number, position)) => {
    (number, Shift.between(position, try @survey.position(number)).distance())
  })

  furthest = moves.max_by(move => move.1)
  @corrected.push(Corrected { line, setup: correction.setup, recomputed, furthest })
}

// Refusing a second direction would leave the shots after it on the first, so it spoils the book.
fn Replay.orient(edit self, line: Int, direction: Direction) {
  if @survey.setups.last()?.placement.reference is not none {
    message = "this setup already has a reference direction; correct it, or begin a new setup"
    fail Mistake { line, message }
  }

  @survey.orient(direction)
}

fn Replay.enter(edit self, line: Line) {
  // Only a correction can move an established point.
  claim line.entry is :correction(_) or survey.keeps_points(old @survey, @survey)

  match line.entry {
    :control(control) => @survey.add_control(line.number, control)
    :setup(start) => @survey.begin_setup(line.number, start)
    :direction(direction) => @orient(line.number, direction)
    :shot(shot) => @survey.shoot(line.number, shot)
    :correction(correction) => @correct(line.number, correction)
  }
}

// The lines have to come from book.parse, which checks that each one has a setup to belong to.
pub fn Replay.of(lines: [Line]) -> Replay {
  var replay = Replay { survey: Survey.new(), refused: [], corrected: [] }
  for line in lines {
    replay.enter(line) catch Refusal(refusal) {
      replay.refused.push(Refused { line, setups_begun: replay.survey.setups.size, refusal })
    }
  }

  replay
}
