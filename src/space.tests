import ./fixtures { point }

expect point(0, 0, 0).distance_to(point(2, 3, 6)) == 7000
expect point(0, 0).distance_to(point(1, 1)) == 1415

test "rounding never makes a detour shorter than the straight line" (a: Point, b: Point, c: Point) {
  expect a.distance_to(c) <= a.distance_to(b) + b.distance_to(c)
}
