// Judges each check against its tolerance, as the survey stands after all corrections.
import ./book { Tolerance }
import ./measures { Shift, round_length }
import ./replay { Checked, Replay }
import ./routes { Leg, Routes, leg_to }
import ./survey { Survey }
import ./trigonometry { Reduction }

pub data Allowance { plan: F64, elevation: F64 }

// `miss` is from the point to where the check puts it, and `length` is that of the check's route.
// The ways back from the point and from the check's station meet at `meeting`.
pub data Closure { miss: Shift, length: F64, allowed: Allowance, meeting: Leg? }

// A check has no closure if it's held.
pub data Verdict { checked: Checked, closure: Closure? }

fn allowance(tolerance: Tolerance, length: F64) -> Allowance {
  Allowance {
    plan: tolerance.plan + tolerance.ppm * length / 1_000_000.0,
    elevation: tolerance.elevation,
  }
}

// This compares the figures as they're printed, so a notice never contradicts itself.
fn is_within(miss: F64, allowed: F64) -> Bool { round_length(miss.abs()) <= round_length(allowed) }

pub fn Closure.passes(self) -> Bool {
  is_within(@miss.plan_distance(), @allowed.plan)
    and (@miss.up.map(rise => is_within(rise, @allowed.elevation)) else true)
}

pub fn Verdict.passes(self) -> Bool {
  // The rule is written out, so that the claim doesn't follow the code's own helpers.
  claim result
    == (@closure is some(Closure { miss, allowed, .. })
      and miss.north.hypot(miss.east).abs().round_to(3) <= allowed.plan.round_to(3)
      and (if miss.up is some(up) { up.abs().round_to(3) <= allowed.elevation.round_to(3) }))

  @closure is some(closure) and closure.passes()
}

// The point that's checked, and the check's station, as corrected.
pub spec fn ends_of(survey: Survey, checked: Checked) -> (Leg?, Leg?) {
  point = leg_to(survey.points.get(checked.check.number)?.source)
  (point, routes.station_of(survey.setups, checked.setup))
}

pub spec fn has_true_meeting(survey: Survey, verdict: Verdict) -> Bool {
  closure = verdict.closure else return true
  (point, station) = ends_of(survey, verdict.checked)
  routes.meet_at(survey.setups, point, station, closure.meeting)
}

spec fn is_allowed(closure: Closure, tolerance: Tolerance) -> Bool {
  identical(closure.allowed.plan, tolerance.plan + tolerance.ppm * closure.length / 1e6)
    and identical(closure.allowed.elevation, tolerance.elevation)
}

fn closure_of(survey: Survey, ways: Routes, checked: Checked) -> Closure? {
  proved require identical(ways.setups, survey.setups[..])
  claim has_true_meeting(survey, Verdict { checked, closure: result })
  claim if result is some(closure) { is_allowed(closure, checked.check.tolerance) }

  // The miss is from the point to the C code's answer for the check's own setup and observation.
  claim if survey.position(checked.check.number) is some(known) {
    any Reduction.locate(shots, observation) returned located {
      identical(shots, survey.setups[checked.setup].shots)
        and identical(observation, checked.check.observation)
        and identical(result?.miss, located.map(observed => Shift.between(known, observed)))
    }
  } else {
    result is none
  }

  (setup, check) = (survey.setups[checked.setup], checked.check)
  known = try survey.position(check.number)
  observed = try setup.shots.locate(check.observation)
  point = leg_to(survey.points[check.number].source)
  route = ways.between(point, leg_to(setup.placement.station.source))
  length = route.length + check.observation.plan_length()
  Closure {
    miss: Shift.between(known, observed),
    length,
    allowed: allowance(check.tolerance, length),
    meeting: route.meeting,
  }
}

// In the order of the book.
pub fn judge(replay: Replay) -> List<Verdict> {
  claim result.size == replay.checked.size
  claim every at, verdict in result { identical(verdict.checked, replay.checked[at]) }
  claim every verdict in result { has_true_meeting(replay.survey, verdict) }
  claim every verdict in result {
    any closure_of(survey, _, checked) returned closure {
      identical(survey, replay.survey) and identical(verdict, Verdict { checked, closure })
    }
  }

  ways = Routes.of(replay.survey.setups)
  replay.checked.map(checked => {
    Verdict { checked, closure: closure_of(replay.survey, ways, checked) }
  })
}
