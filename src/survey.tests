import ./helpers { shown }
import ./measures { Observation }

const north = Direction { sighted: :azimuth(0.0), circle: 0.0 }

fn control_at(number: PointNumber, northing: Length) -> Control {
  Control {
    number,
    position: Position { north: northing, east: 0.0, elevation: 50.0 },
    description: "",
  }
}

fn setup_on(station: PointNumber) -> SetupStart {
  SetupStart { name: "on {station}", station, height: 1.5, target: 2.0 }
}

// A level shot of 100, a quarter turn to the right.
fn right_to(number: PointNumber) -> Shot {
  observation = Observation { circle: 90.0, zenith: 90.0, slope_distance: 100.0, target: none }
  Shot { number, observation, description: "" }
}

// Point 2 is shot due east of point 1.
fn begun() -> Survey {
  var survey = Survey {}
  survey.add_control(1, control_at(1, 0.0))
  survey.begin_setup(setup_on(1))
  survey.orient(north)
  survey.shoot(4, right_to(2))
  survey
}

test "a setup stands on an earlier shot, and sights back" {
  var survey = begun()
  survey.begin_setup(setup_on(2))
  survey.orient(Direction { sighted: :backsight(1), circle: 0.0 })
  survey.shoot(7, right_to(3))
  expect shown(survey.position(2)) == "0.000 100.000 49.500"
  expect shown(survey.position(3)) == "100.000 100.000 49.000"
}

test "a shot before the direction is refused, even on the same station, and leaves its number free" {
  var survey = begun()
  survey.begin_setup(setup_on(1))
  expect survey.shoot(6, right_to(3)) fails :no_direction
  survey.orient(north)
  survey.shoot(8, right_to(3))
  expect survey.points[3].line == 8
}

test "a number can't be used again, by a shot or a control point" {
  var survey = begun()
  number = each(1, 2)
  expect survey.shoot(5, right_to(number)) fails :number_taken
  expect survey.add_control(6, control_at(number, 7.0)) fails :number_taken
  expect survey == begun()
}

test "a shot is held if its station or backsight is unknown" {
  var survey = begun()
  (station, backsight) = each((99, 1), (2, 99), (2, 2))
  survey.begin_setup(setup_on(station))
  survey.orient(Direction { sighted: :backsight(backsight), circle: 0.0 })
  survey.shoot(7, right_to(3))
  expect survey.points.has(3) and survey.position(3) is none
}
