import ./fixtures { point }
import ./space { Bounds }

const origin = Route.start(Place { room: 0, at: point(0, 0) })

fn door(at: Point, loss: Int, rooms: (Size, Size) = (0, 1)) -> Door {
  Door { name: "door", rooms, at, opening: Bounds.around(at, at), closed_loss: loss, open: 0 }
}

test "a route adds up its legs and doors, and keeps the door nearest the listener" {
  route = origin
    .through(7, door(point(3, 4), 5))
    .through(8, door(point(3, 6), 10, (2, 1)))
    .to(point(6, 6))
  expect route.end == Place { room: 2, at: point(6, 6) }
  expect (route.length, route.door_loss, route.attenuation) == (10_000, 15, 350)
  expect route.entrance == Entrance { door: 7, onward: :stops(point(3, 6), point(6, 6)) }
}

test "a shortcut through a closed door wins nearby, and an open detour wins far away" {
  shortcut = origin.through(0, door(point(2, 0), 6))
  detour = origin.to(point(-3, 0)).through(0, door(point(2, 0), 0))
  expect shortcut.is_heard_over(detour) and not shortcut.dominates(detour)
  expect detour.to(point(50, 0)).is_heard_over(shortcut.to(point(50, 0)))
}

type Millimeters = Int where 0 <= it <= 100_000
type Loss = Int where 0 <= it <= 40

fn route_of(length: Int, loss: Int) -> Route {
  origin.through(0, door(Point { ..origin.end.at, x: i32(length) }, loss))
}

fn exact_decibels(route: Route) -> F64 {
  -20.0 * max(F64(route.length) / 1000.0, 1.0).log10() - F64(route.door_loss)
}

test "of two routes that nearly tie, the louder is heard, or if neither is, the shorter" (
  length: Millimeters,
  loss: Loss,
  other_loss: Loss,
) {
  route = route_of(length, loss)
  tying_length = F64(length) * F64(10).pow(F64(loss - other_loss) / 20.0)
  for step in -60..=60 {
    other_length = (tying_length * (1.0 + F64(step) / 5000.0)).to_int() else panic("it's finite")
    other = route_of(other_length, other_loss)
    lead = exact_decibels(route) - exact_decibels(other)
    if loss == other_loss {
      expect route.is_heard_over(other) == (length < other_length)
    } else if lead.abs() > 0.001 {
      expect route.is_heard_over(other) == (lead > 0.0)
    }
  }
}

test "of two routes that are exactly as loud, the shorter is heard" {
  loss = each(0..40)
  (short, long) = (route_of(1500, loss + 20), route_of(15_000, loss))
  expect short.is_heard_over(long) and not long.is_heard_over(short)
}
