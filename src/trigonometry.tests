// These tests call the real C code.
import ./helpers { shown }

const station = Position { north: 1000.0, east: 1000.0, elevation: 50.0 }
const northward = Frame { station, aim: :along(0.0), circle: 0.0, height: 1.5, target: 2.0 }
const east = Observation { circle: 90.0, zenith: 90.0, slope_distance: 100.0, target: none }

fn reduced(frame: Frame?, observations: [Observation]) -> List<Text> {
  Reduction.new(frame, observations).positions.map(shown)
}

test "a shot's own target height is for that shot alone" {
  expect reduced(northward, [Observation { ..east, target: 3.0 }, east])
    == ["1000.000 1100.000 48.500", "1000.000 1100.000 49.500"]
}

test "a missing height gives no elevation, whatever the last call used" {
  expect reduced(northward, [east]) == ["1000.000 1100.000 49.500"]
  frame = each(
    Frame { ..northward, height: none },
    Frame { ..northward, target: none },
    Frame { ..northward, station: Position { ..station, elevation: none } },
  )

  expect reduced(frame, [east]) == ["1000.000 1100.000 ?"]
}

test "a backsight gives the direction, unless it's on the station" {
  west = Position { north: 1000.0, east: 999.999, elevation: none }
  expect reduced(Frame { ..northward, aim: :toward(west) }, [east]) == ["1100.000 1000.000 49.500"]

  above = Position { ..station, elevation: 60.0 }
  expect reduced(Frame { ..northward, aim: :toward(above) }, [east]) == ["nowhere"]
}

test "with no frame, an observation is kept but not placed" {
  var reduction = Reduction.new(none, [])
  reduction.add(east)
  expect reduction.positions.map(shown) == ["nowhere"]
  expect reduced(northward, reduction.observations) == ["1000.000 1100.000 49.500"]
}
