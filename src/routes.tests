import random { Rng }
import ./helpers { first_setup, replay_of }
import ./survey { Survey }

fn point_in(survey: Survey, number: Int) -> Leg? { leg_to(survey.points[number].source) }

// Points 4 and 5 are shot from point 3, and so is point 6, from a second setup. Point 7 is shot
// from point 2, on face right and up a slope.
const branches = """
  setup B on 3
  backsight 1 0-00-00
  shot 4 90-00-00 90-00-00 10
  shot 5 180-00-00 90-00-00 20
  setup C on 3
  backsight 4 0-00-00
  shot 6 180-00-00 90-00-00 40
  setup D on 2
  backsight 6 0-00-00
  shot 7 0-00-00 330-00-00 2

  """

test "a route runs back until its two ways meet, or both reach control" {
  survey = replay_of(first_setup + branches).survey
  (from, to, length, meeting) = each(
    (1, 2, 0.0, 1),
    (4, 4, 0.0, 4),
    (4, 3, 10.0, 3),
    (4, 5, 30.0, 3),
    (4, 6, 50.0, 3),
    (2, 6, 140.0, 1),
    (7, 5, 121.0, 1),
  )

  route = Routes.of(survey.setups).between(point_in(survey, from), point_in(survey, to))
  expect route.length.is_near(length, 1e-9) and route.meeting == point_in(survey, meeting)
}

test "a route follows a corrected station" {
  survey = replay_of(first_setup + branches + "correct C on 5").survey
  expect Routes.of(survey.setups).between(point_in(survey, 6), point_in(survey, 4)).length == 70.0
}

// Long enough for shortcuts of several sizes. Most setups stand on one of the last few points.
fn branching_survey(edit rng: Rng) -> Survey {
  var text = "control 0 0 0 0\ncontrol 1 5 5 0\n"
  for setup in 1..80 {
    known = 2 * setup
    station = known - 1 - rng.below(if rng.below(20) == 0 { known } else { min(known, 4) })
    text += "setup S{setup} on {station}\nazimuth 0-00-00 0-00-00\n"
    for number in [known, known + 1] {
      text += "shot {number} 0-00-00 90-00-00 {1 + rng.below(1000)}\n"
    }
  }

  replay_of(text).survey
}

fn way_back(survey: Survey, point: Leg?) -> List<Leg> {
  leg = point else return []
  way_back(survey, leg_to(survey.setups[leg.setup].placement.station.source)) + [leg]
}

// The legs that are on just one of the two ways.
fn slow_route(survey: Survey, from: Leg?, to: Leg?) -> List<Leg> {
  (one, other) = (way_back(survey, from), way_back(survey, to))
  one.filter(leg => not other.has(leg)) + other.filter(leg => not one.has(leg))
}

fn any_point(edit rng: Rng, survey: Survey) -> Leg? {
  point_in(survey, rng.below(survey.points.size))
}

test "the shortcuts give the route that's found leg by leg" (seed: u64) {
  var rng = random.new(seed)
  survey = branching_survey(edit rng)
  routes = Routes.of(survey.setups)
  for _ in 0..30 {
    (from, to) = (any_point(edit rng, survey), any_point(edit rng, survey))
    legs = slow_route(survey, from, to)
    expect routes.between(from, to) == Route {
      length: legs.sum(leg => survey.setups[leg.setup].shots.observations[leg.at].slope_distance),
      meeting: way_back(survey, from).last_where(leg => not legs.has(leg)),
    }
  }
}
