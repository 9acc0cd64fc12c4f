// Tells the reader about each line that was refused or struck, each correction and check, and each
// setup's warnings.
import ./checks { Closure, Verdict }
import ./doubts { Doubt }
import ./measures { PointNumber, Position, Shift, format_length, round_length, signed }
import ./replay { Corrected, Refused, Replay, Struck }
import ./survey { Mark, Placement, Role, Setup, Survey }
import ./suspects { Suspicion }
import ./warnings { Warning }

// A problem is something that the book still has to put right.
pub data Notice { line: Int, is_problem: Bool, text: Text }

// As in "points 3, 7-12".
fn format_points(numbers: [PointNumber]) -> Text {
  if numbers.is_empty() { return "no points" }
  var runs = List<(PointNumber, PointNumber)>()
  for number in numbers.sorted() {
    if edit runs.last() is some(run) and run.1 == number - 1 {
      run.1 = number
    } else {
      runs.push((number, number))
    }
  }

  listed = runs.map(((first, last)) => if first == last { "{first}" } else { "{first}-{last}" })
  "{if numbers.size == 1 { "point" } else { "points" }} {listed.join(", ")}"
}

// The miss tells the reader whether the line meant the same mark or another one.
fn describe_reuse(survey: Survey, number: PointNumber, attempt: Position?) -> Text {
  text = "point {number} is already taken by line {survey.points[number].line}, which stands"
  (some(established), some(other)) = (survey.position(number), attempt) else return text
  "{text}; this line puts it {format_length(Shift.between(established, other).distance())} away"
}

fn before_direction(setup: Setup) -> Text { "before setup {setup.name} had a reference direction" }

fn describe_refusal(survey: Survey, refused: Refused) -> Text {
  match (refused.refusal, refused.line.entry, refused.setup) {
    (:no_direction, :shot(shot), some(setup)) =>
      "point {shot.number} was shot {before_direction(survey.setups[setup])}"
    (:no_direction, :check(check), some(setup)) =>
      "point {check.number} was checked {before_direction(survey.setups[setup])}"
    (:number_taken, :shot(shot), some(setup)) =>
      describe_reuse(survey, shot.number, survey.setups[setup].shots.locate(shot.observation))
    (:number_taken, :control(control), _) =>
      describe_reuse(survey, control.number, control.position)
    (:unknown_point(number), :check(_), _) => "the check names point {number}, which isn't known"
    (:unknown_point(number), _, _) => "the correction names point {number}, which isn't known"
    (:later_point(number), _, _) =>
      "the correction names point {number}, which isn't from an earlier setup"
    (:no_direction | :number_taken, _, _) =>
      panic("only a control point, or a setup's shot or check, is refused for these reasons")
  }
}

fn describe_correction(survey: Survey, corrected: Corrected) -> Text {
  name = survey.setups[corrected.setup].name
  text = "corrected: setup {name}, which recomputes {format_points(corrected.recomputed)}"
  (number, distance) = corrected.furthest else return text
  "{text}; the largest move is {format_length(distance)}, at point {number}"
}

fn describe_strike(survey: Survey, struck: Struck) -> Text {
  "struck: the shot to point {struck.number} from setup {survey.setups[struck.setup].name}"
}

fn describe_miss(closure: Closure) -> Text {
  (miss, plan) = (closure.miss, closure.miss.plan_distance())
  up = miss.up.map(rise => "up {signed(rise)}") else "no elevation"
  parts = "north {signed(miss.north)}, east {signed(miss.east)}, {up}"
  text = "{format_length(plan)} on the plan ({parts}) over {format_length(closure.length)}"
  if round_length(plan) == 0.0 { text } else { "{text}, 1:{(closure.length / plan).to_fixed(0)}" }
}

fn describe_check(survey: Survey, verdict: Verdict) -> Text {
  (name, number) = (survey.setups[verdict.checked.setup].name, verdict.checked.check.number)
  closure = verdict.closure else return "held: setup {name} can't check point {number}"
  text = "point {number} from setup {name} misses by {describe_miss(closure)}"
  if closure.passes() { return "checked: {text}" }
  plan = format_length(closure.allowed.plan)
  elevation = format_length(closure.allowed.elevation)
  "failed: {text}; allowed {plan} on the plan and {elevation} in elevation"
}

fn describe_mark(role: Role, number: PointNumber, trouble: Str) -> Text {
  "its {role.name}, point {number}, {trouble}"
}

fn mark_trouble(survey: Survey, role: Role, mark: Mark) -> Text? {
  if mark.source is none { return describe_mark(role, mark.number, "wasn't known") }
  if survey.position(mark.number) is none { return describe_mark(role, mark.number, "is held") }
  none
}

fn why_held(survey: Survey, placement: Placement) -> Text {
  if mark_trouble(survey, :station, placement.station) is some(reason) { return reason }
  backsight = placement.backsight() else panic("a placed station and an azimuth place any shot")
  mark_trouble(survey, :backsight, backsight) else "its backsight is on its station"
}

fn why_doubtful(doubt: Doubt) -> Text {
  reason = doubt.reused_on.map(line => "was reused on line {line}") else "is doubtful"
  describe_mark(doubt.role, doubt.number, reason)
}

fn why_suspect(suspicion: Suspicion) -> Text {
  match suspicion {
    :on_route(line) => "is on the route of the failed check on line {line}"
    :inherited(role, number) => describe_mark(role, number, "is suspect")
  }
}

fn describe_warning(survey: Survey, warning: Warning, numbers: [PointNumber]) -> Text {
  Setup { name, placement, .. } = survey.setups[warning.setup]
  points = format_points(numbers)
  match warning.trouble {
    :held => "held: setup {name} can't place {points}, since {why_held(survey, placement)}"
    :doubtful(doubt) => "doubtful: setup {name} places {points}, but {why_doubtful(doubt)}"
    :suspect(suspicion) => "suspect: setup {name} places {points}, but {why_suspect(suspicion)}"
    :no_height => "missing: setup {name} has no instrument height for {points}"
    :no_target => "missing: setup {name} has no target height for {points}"
  }
}

// In the order of the book's lines.
pub fn list(replay: Replay) -> List<Notice> {
  claim every refused in replay.refused {
    any notice in result { notice.line == refused.line.number and notice.is_problem }
  }

  claim every corrected in replay.corrected {
    any notice in result { notice.line == corrected.line and not notice.is_problem }
  }

  claim every struck in replay.struck {
    any notice in result { notice.line == struck.line and not notice.is_problem }
  }

  // Every check gets a notice, which is a problem unless it passes.
  claim every checks.judge(_) returned verdicts {
    every verdict in verdicts {
      any notice in result {
        notice.line == verdict.checked.line and notice.is_problem == not verdict.passes()
      }
    }
  }

  // No point that's held, doubtful, suspect or short of a height goes without a notice on its
  // setup.
  claim any checks.judge(judged_replay) returned verdicts {
    identical(judged_replay, replay) and any warnings.find(_, _) returned found {
      warnings.misses_none(found, replay, verdicts) and every warning, _ in found {
        any notice in result {
          notice.line == replay.survey.setups[warning.setup].line
            and notice.is_problem == (warning.trouble is :held | :doubtful(_) | :suspect(_))
        }
      }
    }
  }

  refusals = replay.refused.map(refused => {
    text = "refused: {describe_refusal(replay.survey, refused)}"
    Notice { line: refused.line.number, is_problem: true, text }
  })

  corrections = replay.corrected.map(corrected => {
    text = describe_correction(replay.survey, corrected)
    Notice { line: corrected.line, is_problem: false, text }
  })

  verdicts = checks.judge(replay)
  judged = verdicts.map(verdict => {
    text = describe_check(replay.survey, verdict)
    Notice { line: verdict.checked.line, is_problem: not verdict.passes(), text }
  })

  warned = warnings.find(replay, verdicts).map((warning, numbers) => {
    text = describe_warning(replay.survey, warning, numbers)
    line = replay.survey.setups[warning.setup].line
    Notice { line, is_problem: warnings.is_problem(warning.trouble), text }
  })

  strikes = replay.struck.map(struck => {
    Notice { line: struck.line, is_problem: false, text: describe_strike(replay.survey, struck) }
  })

  notices = refusals + corrections + judged + warned + strikes
  prove every at, refused in replay.refused {
    notices[at].line == refused.line.number and notices[at].is_problem
  }

  prove every at, verdict in verdicts {
    notice = notices[replay.refused.size + replay.corrected.size + at]
    notice.line == verdict.checked.line and notice.is_problem == not verdict.passes()
  }

  notices.sorted_by(notice => notice.line)
}

pub fn Notice.shown(self) -> Text { "line {@line}: {@text}" }
