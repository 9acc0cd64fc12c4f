// Finds the setups that a failed check calls into question, and those that rest on them.
import ./checks { Verdict }
import ./doubts { Role }
import ./measures { PointNumber }
import ./routes { Leg, leg_to }
import ./survey { Mark, Setup, Survey }

pub type Suspicion =
  | on_route(check_line: Int)
  | inherited(Role, PointNumber)  // That point was shot from a suspect setup.

// For each setup, the line of the first failed check whose route it's on, and the next setup on its
// way back that may have none yet. Many routes share their legs, and `next` skips those.
type Blame { lines: List<Int?>, next: List<Size?> }

fn Blame.new(setups: [Setup]) -> Blame {
  Blame {
    lines: List<Int?>.filled(setups.size, none),
    next: setups.map(setup => leg_to(setup.placement.station.source)?.setup),
  }
}

// Blames `start`, and each setup on its way back that's later than the one that shot `meeting`.
fn Blame.add_way(edit self, start: Size?, meeting: Leg?, line: Int) {
  var at = start, passed = List<Size>()
  while at is some(setup) and setup > (meeting?.setup else -1) {
    @lines[setup] = @lines[setup] else line
    passed.push(setup)
    at = @next[setup]
  }

  for setup in passed { @next[setup] = at }
}

fn first_failures(survey: Survey, verdicts: [Verdict]) -> List<Int?> {
  var blame = Blame.new(survey.setups)
  for verdict in verdicts {
    closure = verdict.closure else continue
    if closure.passes() { continue }
    checked = verdict.checked
    point = leg_to(survey.points[checked.check.number].source)
    blame.add_way(checked.setup, closure.meeting, checked.line)
    blame.add_way(point?.setup, closure.meeting, checked.line)
  }

  blame.lines
}

fn inherited(role: Role, named: Mark?, earlier: [Suspicion?]) -> Suspicion? {
  mark = try named
  leg = try leg_to(mark.source)
  if earlier[leg.setup] is none { none } else { :inherited(role, mark.number) }
}

// Returns, for each setup, why it's suspect, if it is.
pub fn by_setup(survey: Survey, verdicts: [Verdict]) -> List<Suspicion?> {
  var suspicions = List<Suspicion?>()
  for index, failure in first_failures(survey, verdicts) {
    placement = survey.setups[index].placement
    suspicion = failure.map(line => Suspicion.on_route(line))
      else inherited(:station, placement.station, suspicions)
      else inherited(:backsight, placement.backsight(), suspicions)

    suspicions.push(suspicion)
  }

  suspicions
}
