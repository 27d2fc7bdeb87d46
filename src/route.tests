import ./fixtures { point }
import ./space { Bounds }

const origin = Route.start(Place { room: 0, at: point(0, 0) })

fn door(at: Point, loss: Int, rooms: (Size, Size) = (0, 1)) -> Door {
  Door { name: "door", rooms, at, opening: Bounds.around(at, at), closed_loss: loss, open: 0 }
}

test "a route adds up its legs and doors, and keeps the door nearest the listener" {
  route = origin
    .through(7, door(point(3, 4), 5))
    .through(8, door(point(3, 6), 10, (2, 1)))
    .to(point(6, 6))
  expect route.end == Place { room: 2, at: point(6, 6) }
  expect (route.length, route.door_loss, route.attenuation) == (10_000, 15, 350)
  expect route.opening == Opening { door: 7, onward: :stops(point(3, 6), point(6, 6)) }
}

test "a shortcut through a closed door wins nearby, and an open detour wins far away" {
  shortcut = origin.through(0, door(point(2, 0), 6))
  detour = origin.to(point(-3, 0)).through(0, door(point(2, 0), 0))
  expect shortcut.is_heard_over(detour) and not shortcut.dominates(detour)
  expect detour.to(point(50, 0)).is_heard_over(shortcut.to(point(50, 0)))
}
