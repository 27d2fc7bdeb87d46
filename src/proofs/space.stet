part of space

// The triangle inequality, which still holds for distances that are rounded up.
pub proof fn detour_is_no_shorter(a: Point, b: Point, c: Point) {
  claim a.distance_to(c) <= a.distance_to(b) + b.distance_to(c)

  (x, y, z, first) = (b.x - a.x, b.y - a.y, b.z - a.z, a.distance_to(b))
  (u, v, w, second) = (c.x - b.x, c.y - b.y, c.z - b.z, b.distance_to(c))
  cauchy_schwarz(x, y, z, first, u, v, w, second)
}

proof fn cauchy_schwarz(x: Int, y: Int, z: Int, first: Int, u: Int, v: Int, w: Int, second: Int) {
  require first >= 0, x * x + y * y + z * z <= first * first
  require second >= 0, u * u + v * v + w * w <= second * second
  claim x * u + y * v + z * w <= first * second

  dot = x * u + y * v + z * w
  product = (x * x + y * y + z * z) * (u * u + v * v + w * w)
  prove square(dot) + square(x * v - y * u) + square(x * w - z * u) + square(y * w - z * v)
    == product
  prove square(dot) <= product
  product_bounds_root(dot, x * x + y * y + z * z, u * u + v * v + w * w, first, second)
}

proof fn product_bounds_root(root: Int, a: Int, b: Int, first: Int, second: Int) {
  require first >= 0, second >= 0, 0 <= a <= first * first, 0 <= b <= second * second
  require square(root) <= a * b
  claim root <= first * second

  // The bounds are applied to one factor at a time.
  prove first * first * b <= square(first * second)
}

// A box is no farther than `to` if, on each axis, some of it is on the way there.
pub proof fn box_is_no_farther(from: Point, box: Bounds, to: Point) {
  claim if is_on_the_way(from.x, to.x, box.low.x, box.high.x)
      and is_on_the_way(from.y, to.y, box.low.y, box.high.y)
      and is_on_the_way(from.z, to.z, box.low.z, box.high.z) {
    box.distance_from(from) <= from.distance_to(to)
  }

  side_is_no_farther(from.x, to.x, box.low.x, box.high.x)
  side_is_no_farther(from.y, to.y, box.low.y, box.high.y)
  side_is_no_farther(from.z, to.z, box.low.z, box.high.z)
}

spec fn is_on_the_way(from: Int, to: Int, low: Int, high: Int) -> Bool {
  low <= max(from, to) and min(from, to) <= high
}

proof fn side_is_no_farther(from: Int, to: Int, low: Int, high: Int) {
  claim if is_on_the_way(from, to, low, high) {
    square(max(low, min(from, high)) - from) <= square(to - from)
  }
}
