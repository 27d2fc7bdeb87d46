part of search

// Why routes can be compared by their lengths so far, though one that has only reached its first
// opening goes on differently from the rest. However it goes on, it's no longer than by way of its
// door's point. So it beats every other way out by that door, and is the only one that's kept.

spec fn leaves_by(door: Door, listener: Place, walk: Walk) -> Bool {
  door.joins(listener.room) and walk.end.room != listener.room
}

spec fn is_first_or_decided(world: World, listener: Place, id: DoorId, walk: Walk) -> Bool {
  door = world.doors.get(id) else return false
  if leaves_by(door, listener, walk) {
    walk == paths.start(listener).through(id, door)
  } else {
    walk.is_decided()
  }
}

spec fn come_straight_to_first_doors(found: [List<Route>], world: World, listener: Place) -> Bool {
  opaque
  found.size == world.doors.size and every id, routes in found {
    every route in routes { is_first_or_decided(world, listener, id, route.walk()) }
  }
}

proof fn real_is_no_shortcut(world: World, listener: Place, walk: Walk, door: Door) {
  require is_real(world, listener, walk)
  claim walk.loss >= 0 and listener.at.distance_to(door.at) <= walk.to(door.at).length
  claim walk.entrance is not none or walk == paths.start(listener)

  prove every path: DoorPath {
    if paths.walk(world, listener, path.doors) == walk {
      walk.loss >= 0
        and listener.at.distance_to(door.at) <= walk.to(door.at).length
        and (walk.entrance is not none or walk == paths.start(listener))
    }
  } by {
    paths.is_no_shortcut(world, listener, path.doors, door.at)
  }
}

proof fn detour_is_covered(
  found: [List<Route>],
  world: World,
  listener: Place,
  walk: Walk,
  id: DoorId,
) {
  require is_real(world, listener, walk), id < world.doors.size, found.size == world.doors.size
  require world.doors[id].joins(walk.end.room)
  require walk == paths.start(listener) or is_followed(found, world, paths.start(listener))

  spec longer = walk.through(id, world.doors[id])
  claim is_first_or_decided(world, listener, id, longer) or covers(found[id], longer)

  door = world.doors[id]
  real_is_no_shortcut(world, listener, walk, door)
  space.box_is_no_farther(listener.at, door.opening, door.at)
}

// A kept route that's as good as a path so far is still as short when they both go on to `point`.
proof fn stays_as_short(search: Search, doors: [DoorId], walk: Walk, route: Route, point: Point) {
  require doors.size > 0, paths.walk(search.world, search.listener, doors) == walk
  require is_first_or_decided(search.world, search.listener, doors[doors.size - 1], route.walk())
  require is_as_good(route, walk)
  claim route.walk().to(point).length <= walk.to(point).length
  claim route.entrance is not none and walk.entrance is not none

  (id, earlier) = (doors[doors.size - 1], doors[..doors.size - 1])
  door = search.world.doors[id]
  paths.is_no_shortcut(search.world, search.listener, earlier, door.at)

  // The prover doesn't need this, but it's why an undecided route stays ahead.
  paths.first_door_is_between(search.listener, id, door, point)
}
