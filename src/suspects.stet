// Finds the setups that a failed check calls into question, and those that rest on them.
import ./checks { Verdict }
import ./measures { PointNumber }
import ./routes { Leg, leg_from, leg_to, station_of }
import ./survey { Mark, Role, Setup, Survey, depends }

pub type Suspicion =
  | on_route(check_line: Int)
  | inherited(Role, PointNumber)  // That point was shot from a suspect setup.

// Whether the check failed, and the setup observed its own leg or one that's on just one of the two
// ways back.
pub spec fn is_on_failed_route(survey: Survey, verdict: Verdict, setup: Size) -> Bool {
  (point, station) = checks.ends_of(survey, verdict.checked)
  verdict.closure is some(closure)
    and not closure.passes()
    and (setup == verdict.checked.setup
      or leg_from(survey.setups, point, setup) != leg_from(survey.setups, station, setup))
}

spec fn first_failure(survey: Survey, verdicts: [Verdict], setup: Size) -> Int? {
  claim (result is not none)
    == any verdict in verdicts { is_on_failed_route(survey, verdict, setup) }

  last = try verdicts.last()
  first_failure(survey, verdicts[..verdicts.size - 1], setup)
    else if is_on_failed_route(survey, last, setup) { last.checked.line } else { none }
}

// For each setup, the line of the first failed check whose route it's on. Many routes share their
// legs, so `next` is a point behind the setup, up to which all the setups have their line already.
type Blame { setups: [Setup], lines: List<Int?>, next: List<Leg?> }
  claim @lines.size == @setups.size and @next.size == @setups.size
  claim every setup, end in @next { is_done(@setups, @lines, station_of(@setups, setup), end) }

// Whether the way back from `point` leads to `end`, and each setup until then has a line.
spec fn is_done(setups: [Setup], lines: [Int?], point: Leg?, end: Leg?) -> Bool {
  routes.leads_to(setups, point, end)
    and every setup, line in lines { line is not none or not is_before(setups, point, end, setup) }
}

// Whether the setup is on the way back from `point`, and later than the one that shot `end`.
spec fn is_before(setups: [Setup], point: Leg?, end: Leg?, setup: Size) -> Bool {
  leg_from(setups, point, setup) is not none and setup > (end?.setup else -1)
}

fn Blame.new(survey: Survey) -> Blame {
  claim identical(result.setups, survey.setups[..]) and every line in result.lines { line is none }

  Blame {
    setups: survey.setups,
    lines: List<Int?>.filled(survey.setups.size, none),
    next: survey.setups.map(setup => leg_to(setup.placement.station.source)),
  }
}

fn Blame.add(edit self, setup: Size, line: Int) { @lines[setup] = @lines[setup] else line }

// Blames each setup on the way back from `point`, as far as `meeting`.
fn Blame.add_way(edit self, point: Leg?, meeting: Leg?, line: Int) {
  claim identical(@setups, old @setups)
  claim every setup, was in old @lines {
    @lines[setup]
      == if was is none and is_before(@setups, point, meeting, setup) { line } else { was }
  }

  var at = point, passed = List<Leg>()
  while at is some(leg) and leg.setup > (meeting?.setup else -1) {
    invariant @lines.size == @setups.size

    // Only the setups on this way get a line, and none loses an earlier check's.
    invariant every setup, was in old @lines {
      @lines[setup] == was
        or (was is none and @lines[setup] == line and is_before(@setups, point, meeting, setup))
    }

    invariant is_done(@setups, @lines, point, at)
    invariant every done in passed {
      routes.leads_to(@setups, point, done) and done.setup > (at?.setup else -1)
    }

    proof routes.follows_on(@setups, point, leg)
    @lines[leg.setup] = @lines[leg.setup] else line
    passed.push(leg)
    at = @next[leg.setup]
  }

  for leg in passed {
    invariant @next.size == @setups.size
    invariant every setup, end in @next {
      is_done(@setups, @lines, station_of(@setups, setup), end)
    }

    proof routes.follows_on(@setups, point, leg)
    @next[leg.setup] = at
  }
}

fn first_failures(survey: Survey, verdicts: [Verdict]) -> List<Int?> {
  proved require every verdict in verdicts { checks.has_true_meeting(survey, verdict) }
  claim result.size == survey.setups.size
  claim every setup, line in result { line == first_failure(survey, verdicts, setup) }

  var blame = Blame.new(survey)
  for count, verdict in verdicts {
    invariant identical(blame.setups, survey.setups[..])
    invariant every setup, line in blame.lines {
      line == first_failure(survey, verdicts[..count], setup)
    }

    closure = verdict.closure else continue
    if closure.passes() { continue }
    checked = verdict.checked
    point = leg_to(survey.points[checked.check.number].source)
    station = leg_to(survey.setups[checked.setup].placement.station.source)
    proof routes.differ_before_meeting(survey.setups, point, station, closure.meeting)
    blame.add(checked.setup, checked.line)
    blame.add_way(point, closure.meeting, checked.line)
    blame.add_way(station, closure.meeting, checked.line)
  }

  blame.lines
}

fn inherited(role: Role, named: Mark?, earlier: [Suspicion?]) -> Suspicion? {
  mark = try named
  leg = try leg_to(mark.source)
  if earlier[leg.setup] is none { none } else { :inherited(role, mark.number) }
}

// Whether the setup is on a failed check's route, or depends on one that is as it would for a
// correction.
pub spec fn is_suspect(survey: Survey, verdicts: [Verdict], setup: Int) -> Bool {
  any source: Size {
    first_failure(survey, verdicts, source) is not none and depends(survey.setups, setup, source)
  }
}

// Returns, for each setup, why it's suspect, if it is.
pub fn by_setup(survey: Survey, verdicts: [Verdict]) -> List<Suspicion?> {
  proved require every verdict in verdicts { checks.has_true_meeting(survey, verdict) }
  claim result.size == survey.setups.size
  claim every setup, found in result { (found is not none) == is_suspect(survey, verdicts, setup) }
  claim every setup, found in result {
    match first_failure(survey, verdicts, setup) {
      some(line) => found == :on_route(line)
      none => found is not some(:on_route(_))
    }
  }

  var suspicions = List<Suspicion?>()
  for index, failure in first_failures(survey, verdicts) {
    placement = survey.setups[index].placement
    suspicion = failure.map(line => Suspicion.on_route(line))
      else inherited(:station, placement.station, suspicions)
      else inherited(:backsight, placement.backsight(), suspicions)

    suspicions.push(suspicion)
  }

  suspicions
}
