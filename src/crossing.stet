// How a route gets from a listener's ear, through a flat opening, to its next stop.
//
// `is_straight` says whether the straight line meets the opening, and `first_mark_in` says where.
// Both are proved against `is_in_opening_at`, so they agree. Plain view needs the place, to pass
// openings in order. The search only needs a yes or no, for every sound at every first opening, and
// asking for the place there takes 128-bit numbers and about 5% more work in a room with many
// windows.
//
// A way that isn't straight bends at an edge. `length` and `heading` cover both kinds.
part proofs/crossing

import ./space { Bounds, Offset, Point, ticks_per_mm }

// Where the ear, the next stop and the opening's two sides are on one axis.
data Span { ear: Int, next: Int, low: Int, high: Int }

fn spans(ear: Point, opening: Bounds, next: Point) -> (Span, Span, Span) {
  Bounds { low, high } = opening
  (
    Span { ear: ear.x, next: next.x, low: low.x, high: high.x },
    Span { ear: ear.y, next: next.y, low: low.y, high: high.y },
    Span { ear: ear.z, next: next.z, low: low.z, high: high.z },
  )
}

pub spec data Fraction { part: Int, whole: Int }

pub spec fn Fraction.is_at_most(self, other: Fraction) -> Bool {
  @part * other.whole <= other.part * @whole
}

// True if the place that's this much of the way from the ear to the next stop is in the opening.
pub spec fn is_in_opening_at(ear: Point, opening: Bounds, next: Point, share: Fraction) -> Bool {
  opaque
  Bounds { low, high } = opening
  share.whole > 0
    and 0 <= share.part <= share.whole
    and share.lands_between(ear.x, next.x, low.x, high.x)
    and share.lands_between(ear.y, next.y, low.y, high.y)
    and share.lands_between(ear.z, next.z, low.z, high.z)
}

spec fn Fraction.lands_between(self, from: Int, to: Int, low: Int, high: Int) -> Bool {
  (low - from) * @whole <= (to - from) * @part <= (high - from) * @whole
}

// True if the straight line from the ear to the next stop touches the opening. This is exact.
pub fn is_straight(ear: Point, opening: Bounds, next: Point) -> Bool {
  claim result == any share: Fraction { is_in_opening_at(ear, opening, next, share) }

  proof straight_is_exact(ear, opening, next)
  (east, north, up) = spans(ear, opening, next)
  (x, y, z) = (east.stretch(), north.stretch(), up.stretch())
  x.is_reached() and y.is_reached() and z.is_reached() and x.meets(y) and y.meets(z) and z.meets(x)
}

// On one axis, the straight line is between the opening's sides from `start / whole` of its way to
// `end / whole`.
data Stretch { start: Int, end: Int, whole: Int }

fn Span.stretch(self) -> Stretch {
  if @ear <= @next {
    Stretch { start: @low - @ear, end: @high - @ear, whole: @next - @ear }
  } else {
    Stretch { start: @ear - @high, end: @ear - @low, whole: @ear - @next }
  }
}

fn Stretch.is_reached(self) -> Bool { max(@start, 0) <= min(@end, @whole) }

fn Stretch.meets(self, other: Stretch) -> Bool {
  @start * other.whole <= other.end * @whole and other.start * @whole <= @end * other.whole
}

// A place on the straight line, counted in equal steps from the ear. The number of steps is the
// product of the line's extents, so that there's a mark wherever it reaches a whole millimeter.
pub type Mark = i128

pub spec fn share_at(ear: Point, next: Point, mark: Int) -> Fraction {
  claim result.part == mark and result.whole > 0

  whole = extent(ear.x, next.x) * extent(ear.y, next.y) * extent(ear.z, next.z)
  Fraction { part: mark, whole }
}

// How far the line goes along one axis. One that it doesn't move along counts as 1 mm.
spec fn extent(from: Int, to: Int) -> Int { max(max(to - from, from - to), 1) }

// The first mark, from `from` on, at which the straight line is in the opening.
pub fn first_mark_in(ear: Point, opening: Bounds, next: Point, from: Mark) -> Mark? {
  claim never panics
  claim if result is some(mark) {
    from <= mark and is_in_opening_at(ear, opening, next, share_at(ear, next, mark))
  }

  claim every share: Fraction {
    if is_in_opening_at(ear, opening, next, share) and share_at(ear, next, from).is_at_most(share) {
      result is some(mark) and share_at(ear, next, mark).is_at_most(share)
    }
  }

  (east, north, up) = spans(ear, opening, next)
  (x, y, z) = (east.stretch(), north.stretch(), up.stretch())
  proof each_axis_holds(ear, opening, next)
  if not (x.is_reached() and y.is_reached() and z.is_reached()) { return none }

  (a, b, c) = (x.marks(y, z), y.marks(z, x), z.marks(x, y))
  first = max(max(from, a.first), max(b.first, c.first))
  proof {
    count = share_at(ear, next, 0).whole
    marks_are_exact(x, y, z, count, first)
    marks_are_exact(y, z, x, count, first)
    marks_are_exact(z, x, y, count, first)
  }

  if first <= min(a.last, min(b.last, c.last)) { first } else { none }
}

data Marks { first: Mark, last: Mark }

// The marks of a stretch that the line reaches, given the stretches of the other two axes.
fn Stretch.marks(self, second: Stretch, third: Stretch) -> Marks {
  per_mm = i128(max(second.whole, 1) * max(third.whole, 1))
  end = if @whole == 0 { 1 } else { min(@end, @whole) }
  Marks { first: max(@start, 0) * per_mm, last: end * per_mm }
}

// The length of the whole way, rounded up to a millimeter. `door` is the door's own point.
pub fn length(ear: Point, opening: Bounds, door: Point, next: Point) -> Size {
  claim result >= ear.distance_to(next) and result >= opening.distance_from(ear)
  claim if opening.holds(door) { result <= ear.distance_to(door) + door.distance_to(next) }
  claim if is_straight(ear, opening, next) { result == ear.distance_to(next) }

  proof space.detour_is_no_shorter(ear, door, next)
  proof space.box_is_no_farther(ear, opening, door)
  proof space.box_is_no_farther(ear, opening, next)
  straight = ear.distance_to(next)
  if is_straight(ear, opening, next) { return straight }

  // The exact length is always in this range. The search relies on that, so a float's rounding
  // mustn't take it outside.
  least = max(straight, opening.distance_from(ear))
  most = max(least, ear.distance_to(door) + door.distance_to(next))
  bend(ear, opening, next).length.ceil().to_int_clamped(least, most)
}

// Where the way heads from the ear.
pub fn heading(ear: Point, opening: Bounds, next: Point) -> Offset {
  // It always leads through the opening.
  claim if is_straight(ear, opening, next) {
    result == ear.offset_to(next)
  } else {
    opening.holds_offset(ear, result)
  }

  if is_straight(ear, opening, next) { return ear.offset_to(next) }

  (east, north, up) = bend(ear, opening, next).place
  (low, high) = (ear.offset_to(opening.low), ear.offset_to(opening.high))
  Offset {
    east: (east * F64(ticks_per_mm)).to_int_clamped(low.east, high.east),
    north: (north * F64(ticks_per_mm)).to_int_clamped(low.north, high.north),
    up: (up * F64(ticks_per_mm)).to_int_clamped(low.up, high.up),
  }
}

// The place in the opening that makes the way shortest, in millimeters from the ear.
data Bend { place: (F64, F64, F64), length: F64 }

fn bend(ear: Point, opening: Bounds, next: Point) -> Bend {
  (x, y, z) = spans(ear, opening, next)
  if x.low == x.high {
    bend_on_plane(x, y, z)
  } else if y.low == y.high {
    Bend { place: (north, east, up), length: whole } = bend_on_plane(y, x, z)
    Bend { place: (east, north, up), length: whole }
  } else {
    Bend { place: (up, east, north), length: whole } = bend_on_plane(z, x, y)
    Bend { place: (east, north, up), length: whole }
  }
}

// The length is convex, so if the best place is beyond one side, the best within that side is on
// it. This finds the best place on the whole plane, then within the width, and then within the
// height too, which may move it along the width again.
fn bend_on_plane(depth: Span, width: Span, height: Span) -> Bend {
  deep = F64(depth.low - depth.ear)
  to_plane = depth.legs(deep)
  trial = width.best_place(to_plane)
  high = height.best_place(to_plane.plus(width.legs(trial)))
  to_line = to_plane.plus(height.legs(high))
  wide = width.best_place(to_line)
  Legs { before, after } = to_line.plus(width.legs(wide))
  Bend { place: (deep, wide, high), length: before.sqrt() + after.sqrt() }
}

// The squared lengths of the way before and after its bend, counting just some of the axes.
data Legs { before: F64, after: F64 }

fn Span.legs(self, place: F64) -> Legs {
  rest = F64(@next - @ear) - place
  Legs { before: place * place, after: rest * rest }
}

fn Legs.plus(self, other: Legs) -> Legs {
  Legs { before: @before + other.before, after: @after + other.after }
}

// Given the legs on the other axes, the way is shortest if they share this axis in proportion. The
// result stops at the opening's sides.
fn Span.best_place(self, others: Legs) -> F64 {
  (before, after) = (others.before.sqrt(), others.after.sqrt())
  (low, high) = (F64(@low - @ear), F64(@high - @ear))
  (part, whole) = (before * F64(@next - @ear), if before == 0.0 { 1.0 } else { before + after })

  // Most ways stop at a side. Testing for that before dividing makes a bend about twice as fast.
  if part <= low * whole { return low }
  if part >= high * whole { return high }
  part / whole
}
