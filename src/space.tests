import ./fixtures { point }

expect point(0, 0, 0).distance_to(point(2, 3, 6)) == 7000
expect point(0, 0).distance_to(point(1, 1)) == 1415

test "rounding never makes a detour shorter than the straight line" (a: Point, b: Point, c: Point) {
  expect a.distance_to(c) <= a.distance_to(b) + b.distance_to(c)
}

fn heard_from(target: Point, facing: F64) -> (F64, F64) {
  direction = Pose { at: point(0, 0, 0), facing }.direction_of(point(0, 0, 0).offset_to(target))
  (direction.azimuth.round_to(6), direction.elevation.round_to(6))
}

test "a direction is relative to the way that the listener faces" {
  expect heard_from(point(0, 5, 0), 0.0) == (0.0, 0.0)
  expect heard_from(point(5, 0, 5), 0.0) == (90.0, 45.0)
  expect heard_from(point(0, 5, 0), each(90.0, -270.0, 3690.0)) == (-90.0, 0.0)
  expect heard_from(point(0, 5, 0), each(180.0, -180.0)) == (180.0, 0.0)
  expect heard_from(point(-5, -5, 0), 135.0) == (90.0, 0.0)
  expect heard_from(point(0, 0, -2), 77.0) == (0.0, -90.0)
  expect heard_from(point(0, 0, 0), 77.0) == (0.0, 0.0)
}

test "a direction that's right behind the listener stays in range" {
  pose = Pose { at: point(0, 0), facing: 179.99999999999997 }
  expect pose.direction_of(pose.at.offset_to(point(0, 1))).azimuth == 180.0
}

test "turning to a direction and walking leads to its target" (
  at: Point,
  target: Point,
  whole_degrees: i16,
  any_degrees: F64,
) {
  facing = each(F64(whole_degrees), any_degrees)
  if not facing.is_finite() { return }  // The server refuses it.

  direction = Pose { at, facing }.direction_of(at.offset_to(target))
  expect -180.0 <= direction.azimuth <= 180.0

  bearing = (facing % 360.0 + direction.azimuth).to_radians()
  slope = direction.elevation.to_radians()
  distance = F64(at.distance_to(target))
  expect (distance * slope.cos() * bearing.sin() - F64(target.x - at.x)).abs() <= 1.001
  expect (distance * slope.cos() * bearing.cos() - F64(target.y - at.y)).abs() <= 1.001
  expect (distance * slope.sin() - F64(target.z - at.z)).abs() <= 1.001
}
