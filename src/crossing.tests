import ./fixtures { Axis }
import ./model
import ./space { Pose }

fn mm(x: i32, y: i32, z: i32) -> Point { Point { x, y, z } }

fn flat(a: Point, b: Point, axis: Axis) -> Bounds {
  corners = [Point { ..b, x: a.x }, Point { ..b, y: a.y }, Point { ..b, z: a.z }]
  Bounds.around(a, corners[axis])
}

fn expect_the_shortest_way(ear: Point, opening: Bounds, next: Point) {
  way = model.shortest_way(ear, opening, next)
  expect -0.001 <= F64(length(ear, opening, opening.low, next)) - way.meters * 1000.0 <= 1.001
  if model.is_in(ear, opening) {
    expect heading(ear, opening, next) == ear.offset_to(next)
  } else {
    direction = Pose { at: ear, facing: 0.0 }.direction_of(heading(ear, opening, next))
    expect model.degrees_off(direction.azimuth, direction.elevation, way.crossing) <= 0.01
  }
}

// With so few millimeters to choose from, points often share a line or a plane.
type Near = i32 where -3 <= it <= 3

test "a way within millimeters of an opening is the model's" (cases: [([[Near; 3]; 4], Axis); 8]) {
  for (coordinates, axis) in cases {
    points = coordinates.map(at => mm(at[0], at[1], at[2]))
    (ear, opening, next) = (points[0], flat(points[1], points[2], axis), points[3])
    expect_the_shortest_way(ear, opening, next)

    detour = model.shortest_way(ear, opening, next).meters - model.meters(ear, next)
    expect is_straight(ear, opening, next) == (detour < 1e-8)
  }
}

test "a way of any size is the model's" (ear: Point, a: Point, b: Point, axis: Axis, next: Point) {
  expect_the_shortest_way(ear, flat(a, b, axis), next)
}

test "a way that just touches an edge or a corner is straight" {
  (ear, opening) = (mm(-7, 0, 0), Bounds.around(mm(0, 1, 2), mm(0, 5, 6)))
  expect is_straight(ear, opening, mm(69_999_993, 10_000_000, each(20_000_000, 30_000_000)))
  expect not is_straight(ear, opening, mm(69_999_993, 9_999_999, 30_000_000))
}

test "a place that's almost straight overhead still has the right azimuth" {
  // The way crosses the near edge, ten picometers south of straight up.
  (ear, well) = (mm(0, 0, -1), Bounds.around(mm(0, -9, 0), mm(9, 9, 0)))
  place = heading(ear, well, mm(-1000, -1, 100_000_000))
  expect Pose { at: ear, facing: 0.0 }.direction_of(place).azimuth == 180.0
}
