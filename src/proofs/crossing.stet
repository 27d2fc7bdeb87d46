part of crossing

// Why `is_straight` is exact. Stretches that meet in pairs all hold the latest of their starts.

spec fn all_meet(x: Stretch, y: Stretch, z: Stretch) -> Bool {
  x.is_reached() and y.is_reached() and z.is_reached() and x.meets(y) and y.meets(z) and z.meets(x)
}

spec fn Stretch.holds(self, share: Fraction) -> Bool {
  @start * share.whole <= @whole * share.part <= @end * share.whole
}

spec fn later(share: Fraction, stretch: Stretch) -> Fraction {
  if stretch.start * share.whole <= stretch.whole * share.part { return share }
  Fraction { part: stretch.start, whole: stretch.whole }
}

proof fn straight_is_exact(ear: Point, opening: Bounds, next: Point) {
  spec axes = spans(ear, opening, next)
  spec x = axes.0.stretch()
  spec y = axes.1.stretch()
  spec z = axes.2.stretch()
  claim all_meet(x, y, z) == any share: Fraction { is_in_opening_at(ear, opening, next, share) }

  if all_meet(x, y, z) {
    first = later(Fraction { part: 0, whole: 1 }, x)
    second = later(first, y)
    latest = later(second, z)
    stays_started(x, first, second)
    stays_started(x, second, latest)
    stays_started(y, second, latest)
    prove x.holds(latest) and y.holds(latest) and z.holds(latest)
    prove is_in_opening_at(ear, opening, next, latest)
  }

  prove every share: Fraction {
    if is_in_opening_at(ear, opening, next, share) { all_meet(x, y, z) }
  } by {
    sharing_is_meeting(x, y, share)
    sharing_is_meeting(y, z, share)
    sharing_is_meeting(z, x, share)
  }
}

proof fn stays_started(stretch: Stretch, early: Fraction, late: Fraction) {
  require early.whole > 0, late.whole > 0, early.part * late.whole <= late.part * early.whole
  require stretch.whole >= 0, stretch.start * early.whole <= stretch.whole * early.part
  claim stretch.start * late.whole <= stretch.whole * late.part
}

proof fn sharing_is_meeting(a: Stretch, b: Stretch, share: Fraction) {
  require share.whole > 0, 0 <= share.part <= share.whole, a.whole >= 0, b.whole >= 0
  require a.holds(share), b.holds(share)
  claim a.is_reached() and a.meets(b)
}

// Why `first_mark_in` is exact. The line is in the opening just where it's in all three stretches,
// and each of those begins and ends on a mark.

proof fn each_axis_holds(ear: Point, opening: Bounds, next: Point) {
  spec axes = spans(ear, opening, next)
  claim every share: Fraction {
    is_in_opening_at(ear, opening, next, share)
      == (share.whole > 0
        and 0 <= share.part <= share.whole
        and axes.0.stretch().holds(share)
        and axes.1.stretch().holds(share)
        and axes.2.stretch().holds(share))
  }

  claim every share: Fraction {
    if is_in_opening_at(ear, opening, next, share) {
      axes.0.stretch().is_reached()
        and axes.1.stretch().is_reached()
        and axes.2.stretch().is_reached()
    }
  } by {
    // A stretch that holds a share of the line is reached, on each axis alike.
    sharing_is_meeting(axes.0.stretch(), axes.1.stretch(), share)
    sharing_is_meeting(axes.1.stretch(), axes.2.stretch(), share)
    sharing_is_meeting(axes.2.stretch(), axes.0.stretch(), share)
  }
}

// On one axis, a mark is between the opening's sides just if it's one of the stretch's marks.
proof fn marks_are_exact(stretch: Stretch, second: Stretch, third: Stretch, count: Int, mark: Int) {
  require stretch.is_reached(), second.whole <= 200_000_000, third.whole <= 200_000_000
  require count == max(stretch.whole, 1) * max(second.whole, 1) * max(third.whole, 1)

  spec marks = stretch.marks(second, third)
  spec place = Fraction { part: mark, whole: count }
  claim if marks.first <= mark <= marks.last { 0 <= mark <= count and stretch.holds(place) }
  claim every share: Fraction {
    if share.whole > 0 and 0 <= share.part <= share.whole and stretch.holds(share) {
      Fraction { part: marks.first, whole: count }.is_at_most(share)
        and (mark <= marks.last or not place.is_at_most(share))
    }
  } by {
    last = Fraction { part: marks.last, whole: count }
    prove share.is_at_most(last)
  }
}
