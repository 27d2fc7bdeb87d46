// Points and boxes. They're in whole millimeters, so that routes can be compared exactly.
part proofs/space

pub const max_coordinate = 100_000_000  // 100 km

// This is narrow because a search's memory is mostly points.
pub type Coordinate = i32 where -max_coordinate <= it <= max_coordinate

// x is east, y is north and z is up.
pub data Point { x: Coordinate, y: Coordinate, z: Coordinate }

// This rounds up, since rounding down could make a detour shorter than the straight line.
pub fn Point.distance_to(self, other: Point) -> Size {
  spec exact_square = square(other.x - @x) + square(other.y - @y) + square(other.z - @z)
  claim square(result) >= exact_square and (result == 0 or square(result - 1) < exact_square)

  (east, north, up) = (Int(other.x - @x), Int(other.y - @y), Int(other.z - @z))
  squared = east * east + north * north + up * up
  if squared == 0 { 0 } else { (squared - 1).isqrt() + 1 }
}

spec fn square(n: Int) -> Int { n * n }

// A sound can cross an opening between whole millimeters. Ticks are fine enough to give the bearing
// of such a place even if it's almost straight overhead, and a power of two changes no angle.
pub const ticks_per_mm = 1 << 32

// From one place to another, in ticks.
pub data Offset { east: Int, north: Int, up: Int }

pub fn Point.offset_to(self, other: Point) -> Offset {
  Offset {
    east: Int(other.x - @x) * ticks_per_mm,
    north: Int(other.y - @y) * ticks_per_mm,
    up: Int(other.z - @z) * ticks_per_mm,
  }
}

// Where a listener's head is. `facing` is a compass bearing, in degrees clockwise from north.
pub data Pose { at: Point, facing: F64 }

// In degrees from straight ahead. Right and up are positive.
pub data Direction { azimuth: F64, elevation: F64 }

pub fn Pose.direction_of(self, offset: Offset) -> Direction {
  (east, north, up) = (F64(offset.east), F64(offset.north), F64(offset.up))
  across = east.hypot(north)

  // A point that's straight above or below has no bearing, and counts as being ahead.
  turn = if across == 0.0 { 0.0 } else { east.atan2(north).to_degrees() - @facing % 360.0 }
  Direction {
    // Rounding can leave a direction that's right behind the listener a hair over 180.
    azimuth: min(turn - 360.0 * ((turn - 180.0) / 360.0).ceil(), 180.0),
    elevation: up.atan2(across).to_degrees(),
  }
}

// A box whose sides follow the axes. A door's opening is a flat one.
pub data Bounds { low: Point, high: Point }

// Returns the box with these opposite corners, or none if it would be flat.
pub fn Bounds.between(a: Point, b: Point) -> Bounds? {
  if a.x == b.x or a.y == b.y or a.z == b.z { return none }
  Bounds.around(a, b)
}

pub fn Bounds.around(a: Point, b: Point) -> Bounds {
  Bounds {
    low: Point { x: min(a.x, b.x), y: min(a.y, b.y), z: min(a.z, b.z) },
    high: Point { x: max(a.x, b.x), y: max(a.y, b.y), z: max(a.z, b.z) },
  }
}

// A box holds the points on its sides too.
pub fn Bounds.holds(self, point: Point) -> Bool {
  @low.x <= point.x <= @high.x and @low.y <= point.y <= @high.y and @low.z <= point.z <= @high.z
}

pub spec fn Bounds.holds_offset(self, from: Point, offset: Offset) -> Bool {
  (low, high) = (from.offset_to(@low), from.offset_to(@high))
  low.east <= offset.east <= high.east
    and low.north <= offset.north <= high.north
    and low.up <= offset.up <= high.up
}

pub fn Bounds.holds_all(self, other: Bounds) -> Bool { @holds(other.low) and @holds(other.high) }

pub fn Bounds.is_point(self) -> Bool { @low == @high }

// How far it is to the nearest point of the box.
pub fn Bounds.distance_from(self, point: Point) -> Size {
  point.distance_to(Point {
    x: max(@low.x, min(point.x, @high.x)),
    y: max(@low.y, min(point.y, @high.y)),
    z: max(@low.z, min(point.z, @high.z)),
  })
}

// Boxes that only touch don't overlap.
pub fn Bounds.overlaps(self, other: Bounds) -> Bool {
  @low.x < other.high.x
    and other.low.x < @high.x
    and @low.y < other.high.y
    and other.low.y < @high.y
    and @low.z < other.high.z
    and other.low.z < @high.z
}
