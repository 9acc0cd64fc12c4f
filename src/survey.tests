import ./helpers { shown }
import ./measures { Observation }

const north = Direction { sighted: :azimuth(0.0), circle: 0.0 }

fn control_at(number: PointNumber, northing: Length) -> Control {
  Control {
    number,
    position: Position { north: northing, east: 0.0, elevation: 50.0 },
    description: "",
  }
}

fn setup_on(station: PointNumber) -> SetupStart {
  SetupStart { name: "on {station}", station, height: 1.5, target: 2.0 }
}

// A level shot of 100, a quarter turn to the right.
fn right_to(number: PointNumber) -> Shot {
  observation = Observation { circle: 90.0, zenith: 90.0, slope_distance: 100.0, target: none }
  Shot { number, observation, description: "" }
}

// Point 2 is shot due east of point 1.
fn begun() -> Survey {
  var survey = Survey {}
  survey.add_control(1, control_at(1, 0.0))
  survey.begin_setup(0, setup_on(1))
  survey.orient(0, north)
  survey.shoot(4, right_to(2))
  survey
}

test "a setup stands on an earlier shot, and sights back" {
  var survey = begun()
  survey.begin_setup(0, setup_on(2))
  survey.orient(0, Direction { sighted: :backsight(1), circle: 0.0 })
  survey.shoot(7, right_to(3))
  expect shown(survey.position(2)) == "0.000 100.000 49.500"
  expect shown(survey.position(3)) == "100.000 100.000 49.000"
}

test "a shot before the direction is refused, even on the same station, and leaves its number free" {
  var survey = begun()
  survey.begin_setup(0, setup_on(1))
  expect survey.shoot(6, right_to(3)) fails :no_direction
  survey.orient(0, north)
  survey.shoot(8, right_to(3))
  expect survey.points[3].line == 8
}

test "a number can't be used again, by a shot or a control point" {
  var survey = begun()
  number = each(1, 2)
  expect survey.shoot(5, right_to(number)) fails :number_taken
  expect survey.add_control(6, control_at(number, 7.0)) fails :number_taken
  expect survey == begun()
}

test "a shot is held if its station or backsight is unknown" {
  var survey = begun()
  (station, backsight) = each((99, 1), (2, 99), (2, 2))
  survey.begin_setup(0, setup_on(station))
  survey.orient(0, Direction { sighted: :backsight(backsight), circle: 0.0 })
  survey.shoot(7, right_to(3))
  expect survey.points.has(3) and survey.position(3) is none
}

// After the first setup, one stands on its shot, one only sights it, one has nothing to do with it,
// and the last stands on the second's shot.
fn branched() -> Survey {
  var survey = begun()
  sighting_2 = Direction { sighted: :backsight(2), circle: 0.0 }
  for (station, direction, number) in [
    (2, north, 3),
    (1, sighting_2, 4),
    (1, north, 5),
    (3, north, 6),
  ] {
    survey.begin_setup(0, setup_on(station))
    survey.orient(0, direction)
    survey.shoot(0, right_to(number))
  }

  survey
}

test "a correction is carried through stations and backsights, and nowhere else" {
  var survey = branched()
  direction = Direction { sighted: :azimuth(90.0), circle: 0.0 }
  expect survey.points_depending_on(0) == [2, 3, 4, 6]
  survey.correct(Correction { setup: 0, direction, target: 1.0 })

  expect [2, 3, 4, 5, 6].map(number => shown(survey.position(number))) == [
    "-100.000 0.000 50.500",
    "-100.000 100.000 50.000",
    "0.000 -100.000 49.500",
    "0.000 100.000 49.500",
    "-100.000 200.000 49.500",
  ]
}

test "a corrected station changes what a setup depends on" {
  var survey = branched()
  survey.correct(Correction { setup: 4, station: 5 })
  expect survey.points_depending_on(1) == [3]
  expect survey.points_depending_on(3) == [5, 6]
}

test "a correction places held shots, and may use a later control point" {
  var survey = begun()
  survey.begin_setup(0, setup_on(99))
  survey.orient(0, north)
  survey.shoot(7, right_to(3))
  survey.add_control(8, control_at(99, 7.0))
  expect survey.position(3) is none
  survey.correct(Correction { setup: 1, station: 99 })
  expect shown(survey.position(3)) == "7.000 100.000 49.500"
}

test "a correction to an unknown point, or one that could make a loop, changes nothing" {
  var survey = branched()
  expect survey.correct(Correction { setup: 1, station: 99 }) fails :unknown_point(99)
  expect survey.correct(Correction { setup: 1, station: 3 }) fails :later_point(3)

  direction = Direction { sighted: :backsight(6), circle: 0.0 }
  expect survey.correct(Correction { setup: 1, station: 1, direction }) fails :later_point(6)
  expect survey == branched()
}
