// Finds the points that can't be taken as they stand, and the setup that's to blame for each.
import ./doubts { Doubt }
import ./measures { PointNumber }
import ./replay { Replay }
import ./survey { Placement, Setup }

pub type Trouble = held | doubtful(Doubt) | no_height | no_target

// Some jobs need no elevations, so a book may leave out its heights.
pub table is_problem(trouble: Trouble) -> Bool {
  :held or :doubtful(_)    => true
  :no_height or :no_target => false
}

pub data Warning { setup: Size, trouble: Trouble }

// What's wrong with the setup's shot at `at`, in the order of the notices.
fn troubles_of(setup: Setup, at: Size, doubt: Doubt?) -> List<Trouble> {
  var troubles = List<Trouble>()
  if setup.shots.positions[at] is none {
    troubles.push(:held)
  } else if doubt is some(reason) {
    troubles.push(:doubtful(reason))
  }

  Placement { height, target, .. } = setup.placement
  if height is none { troubles.push(:no_height) }
  if target is none and setup.shots.observations[at].target is none { troubles.push(:no_target) }
  troubles
}

// Returns each warning with its points, which are that setup's own. A setup's warnings keep the
// order of troubles_of, since only the last of those differs between its shots.
pub fn find(replay: Replay) -> Map<Warning, List<PointNumber>> {
  setup_doubts = doubts.by_setup(replay)
  var warned = Map<Warning, List<PointNumber>>()
  for number, point in replay.survey.points {
    :shot(setup, at) = point.source else continue
    for trouble in troubles_of(replay.survey.setups[setup], at, setup_doubts[setup]) {
      warned.get_or_insert(Warning { setup, trouble }, []).push(number)
    }
  }

  warned
}
