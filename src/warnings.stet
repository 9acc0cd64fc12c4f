// Finds the points that can't be taken as they stand, and the setup that's to blame for each.
import ./checks { Verdict }
import ./doubts { Doubt }
import ./measures { PointNumber }
import ./replay { Replay }
import ./survey { Placement, Setup, Source }
import ./suspects { Suspicion }

pub type Trouble = held | doubtful(Doubt) | suspect(Suspicion) | no_height | no_target

// Some jobs need no elevations, so a book may leave out its heights.
pub table is_problem(trouble: Trouble) -> Bool {
  :held or :doubtful(_) or :suspect(_) => true
  :no_height or :no_target             => false
}

pub data Warning { setup: Size, trouble: Trouble }

// What's wrong with the setup's shot at `at`, in the order of the notices.
fn troubles_of(setup: Setup, at: Size, doubt: Doubt?, suspicion: Suspicion?) -> List<Trouble> {
  var troubles = List<Trouble>()
  if setup.shots.positions[at] is none {
    troubles.push(:held)
  } else {
    if doubt is some(reason) { troubles.push(:doubtful(reason)) }
    if suspicion is some(reason) { troubles.push(:suspect(reason)) }
  }

  Placement { height, target, .. } = setup.placement
  if height is none { troubles.push(:no_height) }
  if target is none and setup.shots.observations[at].target is none { troubles.push(:no_target) }
  troubles
}

// Whether the trouble is really that shot's.
spec fn has_trouble(
  replay: Replay,
  verdicts: [Verdict],
  setup: Size,
  at: Size,
  trouble: Trouble,
) -> Bool {
  Setup { placement, shots, .. } = replay.survey.setups[setup]
  match trouble {
    :held => shots.positions[at] is none
    :doubtful(_) => shots.positions[at] is not none and doubts.rests_on_reuse(replay, setup)
    :suspect(_) =>
      shots.positions[at] is not none and suspects.is_suspect(replay.survey, verdicts, setup)
    :no_height => placement.height is none
    :no_target => placement.target is none and shots.observations[at].target is none
  }
}

// Whether the point is listed for each trouble that it has, whatever reason the warning gives.
spec fn is_listed(
  warned: Map<Warning, List<PointNumber>>,
  replay: Replay,
  verdicts: [Verdict],
  number: PointNumber,
  source: Source,
) -> Bool {
  :shot(setup, at) = source else return true
  every trouble: Trouble {
    if has_trouble(replay, verdicts, setup, at, trouble) {
      any warning, numbers in warned {
        warning.setup == setup and is_like(warning.trouble, trouble) and numbers.has(number)
      }
    }
  }
}

spec fn is_like(a: Trouble, b: Trouble) -> Bool {
  a == b or (a, b) is (:doubtful(_), :doubtful(_)) | (:suspect(_), :suspect(_))
}

pub spec fn misses_none(
  warned: Map<Warning, List<PointNumber>>,
  replay: Replay,
  verdicts: [Verdict],
) -> Bool {
  every number, point in replay.survey.points {
    is_listed(warned, replay, verdicts, number, point.source)
  }
}

// Returns each warning with its points, which are that setup's own. A setup's warnings keep the
// order of troubles_of, since only the last of those differs between its shots.
pub fn find(replay: Replay, verdicts: [Verdict]) -> Map<Warning, List<PointNumber>> {
  proved require every verdict in verdicts { checks.has_true_meeting(replay.survey, verdict) }
  claim misses_none(result, replay, verdicts)

  // No point is warned of without reason.
  claim every warning, numbers in result {
    every number in numbers {
      replay.survey.points.get(number)?.source is some(:shot(setup, at))
        and setup == warning.setup
        and has_trouble(replay, verdicts, setup, at, warning.trouble)
    }
  }

  setup_doubts = doubts.by_setup(replay)
  suspicions = suspects.by_setup(replay.survey, verdicts)
  var warned = Map<Warning, List<PointNumber>>()
  for number, point in replay.survey.points {
    invariant every done, seen in replay.survey.points {
      _rest.has(done) or is_listed(warned, replay, verdicts, done, seen.source)
    }

    :shot(setup, at) = point.source else continue
    spec before = warned
    troubles = troubles_of(replay.survey.setups[setup], at, setup_doubts[setup], suspicions[setup])
    for count, trouble in troubles {
      invariant every warning, numbers in before {
        warned.has(warning) and every listed in numbers { warned[warning].has(listed) }
      }

      invariant every added in troubles[..count] {
        warned.get(Warning { setup, trouble: added }) is some(numbers) and numbers.has(number)
      }

      warned.get_or_insert(Warning { setup, trouble }, []).push(number)
    }
  }

  warned
}
