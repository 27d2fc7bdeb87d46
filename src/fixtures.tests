// Helpers that the tests of several modules share.
import ./space { Bounds, Point }
import ./world { Decibels, NewDoor }

// A point, in meters.
pub fn point(x: Int, y: Int, z: Int = 1) -> Point {
  Point { x: x * 1000, y: y * 1000, z: z * 1000 }
}

// A room on the ground, 3 m high.
pub fn box(west: Int, south: Int, east: Int, north: Int) -> Bounds {
  Bounds { low: point(west, south, 0), high: point(east, north, 3) }
}

pub fn new_door(name: Str, a: Str, b: Str, at: Point, closed_loss: Decibels = 20) -> NewDoor {
  NewDoor { name, rooms: (a, b), at, closed_loss }
}
