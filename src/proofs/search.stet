part of search

// Why the search is right. Every route that it keeps is a real path, and is either still a lead or
// has been followed through every door of its room. So a path that's louder than all of the leads
// is matched, door by door, by routes that the search has kept.

spec fn is_real(world: World, listener: Place, walk: Walk) -> Bool {
  opaque
  any path: DoorPath { paths.walk(world, listener, path.doors) == walk }
}

spec fn is_as_good(route: Route, walk: Walk) -> Bool {
  route.end == walk.end and route.length <= walk.length and route.door_loss <= walk.loss
}

spec fn covers(routes: [Route], walk: Walk) -> Bool {
  opaque
  not walk.is_audible() or any route in routes { is_as_good(route, walk) }
}

spec fn is_followed(found: [List<Route>], world: World, walk: Walk) -> Bool {
  opaque
  found.size == world.doors.size and every id, door in world.doors {
    if door.joins(walk.end.room) { covers(found[id], walk.through(id, door)) }
  }
}

// `taken` is a lead that has left the heap, and is about to be followed.
spec fn Progress.is_valid(self, world: World, listener: Place, taken: Lead?) -> Bool {
  opaque
  @found.size == world.doors.size
    and is_followed(@found, world, paths.start(listener))
    and every door, routes in @found {
      every route in routes {
        is_real(world, listener, route.walk())
          and (taken == Lead { door, route }
            or @leads.items().has(Lead { door, route })
            or is_followed(@found, world, route.walk()))
      }
    }
}

// True if nothing has been lost since `before`, and each new route is a real one and a lead.
spec fn Progress.grew_from(self, before: Progress, world: World, listener: Place) -> Bool {
  @found.size == before.found.size
    and (every lead in before.leads.items() { @leads.items().has(lead) })
    and every door, routes in @found {
      covers_all(routes, before.found[door]) and every route in routes {
        before.found[door].has(route)
          or (@leads.items().has(Lead { door, route }) and is_real(world, listener, route.walk()))
      }
    }
}

// The same, where `new` is the only route that can have been added.
spec fn Progress.only_gained(self, before: Progress, new: Lead) -> Bool {
  @found.size == before.found.size
    and (every lead in before.leads.items() { @leads.items().has(lead) })
    and every door, routes in @found {
      covers_all(routes, before.found[door]) and every route in routes {
        before.found[door].has(route) or (Lead { door, route } == new and @leads.items().has(new))
      }
    }
}

spec fn covers_all(routes: [Route], others: [Route]) -> Bool {
  every walk: Walk {
    if covers(others, walk) { covers(routes, walk) }
  }
}

proof fn start_is_real(world: World, listener: Place) {
  claim is_real(world, listener, paths.start(listener))

  path_is_real(world, listener, DoorPath { doors: [] })
}

proof fn path_is_real(world: World, listener: Place, path: DoorPath) {
  claim if paths.walk(world, listener, path.doors) is some(walk) { is_real(world, listener, walk) }
}

proof fn step_is_real(world: World, listener: Place, walk: Walk, id: DoorId) {
  require is_real(world, listener, walk),
    id < world.doors.size,
    world.doors[id].joins(walk.end.room)
  claim is_real(world, listener, walk.through(id, world.doors[id]))

  prove every path: DoorPath {
    if paths.walk(world, listener, path.doors) == walk {
      is_real(world, listener, walk.through(id, world.doors[id]))
    }
  } by {
    path_is_real(world, listener, DoorPath { doors: path.doors + [id] })
  }
}

proof fn following_restores(
  before: Progress,
  after: Progress,
  world: World,
  listener: Place,
  lead: Lead,
) {
  require before.is_valid(world, listener, lead), after.grew_from(before, world, listener)
  require is_followed(after.found, world, lead.route.walk())
  claim after.is_valid(world, listener, none)
}

proof fn loud_path_is_covered(search: Search, doors: [DoorId], walk: Walk) {
  require paths.walk(search.world, search.listener, doors) == walk, walk.is_audible()
  require every lead in search.progress.leads.items() { not lead.route.walk().is_as_loud_as(walk) }

  claim if doors.last() is some(door) { covers(search.progress.found[door], walk) }

  if doors.size > 1
      and paths.walk(search.world, search.listener, doors[..doors.size - 1]) is some(before) {
    (previous, id) = (doors[doors.size - 2], doors[doors.size - 1])
    loud_path_is_covered(search, doors[..doors.size - 1], before)
    prove every route in search.progress.found[previous] {
      if is_as_good(route, before) { covers(search.progress.found[id], walk) }
    } by {
      // The route is louder than every lead, so it can't be one, and has been followed.
      prove is_followed(search.progress.found, search.world, route.walk())
      stays_as_short(search, doors[..doors.size - 1], before, route, search.world.doors[id].at)
      step_is_covered(search.progress.found, search.world, route, before, id)
    }
  }
}

proof fn step_is_covered(found: [List<Route>], world: World, route: Route, walk: Walk, id: DoorId) {
  require is_followed(found, world, route.walk()), is_as_good(route, walk)
  require id < world.doors.size, world.doors[id].joins(walk.end.room)
  require route.walk().through(id, world.doors[id]).length
    <= walk.through(id, world.doors[id]).length
  claim covers(found[id], walk.through(id, world.doors[id]))
}

// True if `best` is at least as loud as going straight on from `walk` to the source.
spec fn matches(best: Route?, walk: Walk, source: Source) -> Bool {
  whole = walk.to(source.at)
  not source.rooms.has(walk.end.room)
    or not whole.is_audible()
    or (best is some(route) and route.walk().is_as_loud_as(whole))
}

spec fn Search.is_best_so_far(self, best: Route?, source: Source) -> Bool {
  matches(best, paths.start(@listener), source) and every id, door in @world.doors {
    if source.rooms.has(door.rooms.0) or source.rooms.has(door.rooms.1) {
      every route in @progress.found[id] { matches(best, route.walk(), source) }
    }
  }
}

spec fn Search.reaches(self, best: Route?, source: Source) -> Bool {
  route = best else return true
  route.walk().is_audible() and any walk: Walk {
    is_real(@world, @listener, walk)
      and source.rooms.has(walk.end.room)
      and walk.to(source.at) == route.walk()
  }
}

spec fn Search.is_settled(self, best: Route?) -> Bool {
  every lead in @progress.leads.items() {
    best is some(route) and route.walk().is_as_loud_as(lead.route.walk())
  }
}

proof fn no_path_is_louder(search: Search, source: Source, best: Route?, doors: [DoorId]) {
  require search.is_best_so_far(best, source), search.is_settled(best)
  claim if paths.walk(search.world, search.listener, doors) is some(walk) {
    matches(best, walk, source)
  }

  if paths.walk(search.world, search.listener, doors) is some(walk)
      and doors.last() is some(door)
      and not matches(best, walk, source) {
    loud_path_is_covered(search, doors, walk)
    prove every route in search.progress.found[door] {
      if is_as_good(route, walk) { matches(best, walk, source) }
    } by {
      stays_as_short(search, doors, walk, route, source.at)
    }
  }
}

proof fn settled_is_loudest(search: Search, source: Source, best: Route?) {
  require search.is_best_so_far(best, source), search.reaches(best, source)
  claim if search.is_settled(best)
      and not sight.is_in_plain_view(search.world, search.listener, source) {
    search.is_loudest(source, best)
  }

  if search.is_settled(best) {
    prove every path: DoorPath {
      if paths.walk(search.world, search.listener, path.doors) is some(walk) {
        matches(best, walk, source)
      }
    } by {
      no_path_is_louder(search, source, best, path.doors)
    }
  }
}
