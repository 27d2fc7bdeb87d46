part of search

// Why the search ends. Leads are followed loudest first, so the first one that's followed for a
// door, a side and a loss is also the shortest, and no other is followed for that slot. A door has
// 242 slots, and following a lead adds at most one new lead for each of a room's 64 doors.

spec fn shares_slot(a: Route, b: Route) -> Bool { a.end == b.end and a.door_loss == b.door_loss }

spec fn is_matched(found: [List<Route>], lead: Lead) -> Bool {
  lead.door < found.size and any route in found[lead.door] { route.dominates(lead.route) }
}

// A door keeps one route for each slot, and no route waits in the heap twice.
spec fn has_no_repeats(found: [List<Route>], leads: [Lead]) -> Bool {
  opaque
  (every routes in found {
    every a in routes {
      a.is_audible() and every b in routes {
        if shares_slot(a, b) { a == b }
      }
    }
  }) and every lead in leads { is_matched(found, lead) and leads.count_of(lead) == 1 }
}

// True if no lead can be followed for the same slot as `done`, now or later.
spec fn has_closed_slot(found: [List<Route>], leads: [Lead], done: Lead) -> Bool {
  is_matched(found, done) and every lead in leads {
    not is_ahead(lead, done)
      and not (lead.door == done.door
        and shares_slot(lead.route, done.route)
        and found[done.door].has(lead.route))
  }
}

spec fn has_closed_slots(found: [List<Route>], leads: [Lead], followed: [Lead]) -> Bool {
  opaque
  every done in followed { has_closed_slot(found, leads, done) }
}

spec fn comes_after(route: Route, followed: [Lead]) -> Bool {
  every done in followed { not route.is_heard_over(done.route) }
}

spec fn ends_at(route: Route, door: Door) -> Bool {
  route.end.at == door.at and door.joins(route.end.room)
}

spec fn end_at_their_doors(found: [List<Route>], world: World) -> Bool {
  opaque
  found.size == world.doors.size and every id, routes in found {
    every route in routes { ends_at(route, world.doors[id]) }
  }
}

spec fn has_slot(world: World, lead: Lead) -> Bool {
  lead.door < world.doors.size
    and ends_at(lead.route, world.doors[lead.door])
    and lead.route.door_loss <= 120
}

spec fn slot(world: World, lead: Lead) -> Int {
  is_first_side = world.doors.get(lead.door) is some(door) and lead.route.end.room == door.rooms.0
  lead.door * 242 + (if is_first_side { 0 } else { 121 }) + lead.route.door_loss
}

spec fn take_different_slots(world: World, leads: [Lead]) -> Bool {
  opaque
  (every lead in leads { has_slot(world, lead) }) and leads.all_distinct(lead => slot(world, lead))
}

proof fn slots_run_out(world: World, leads: [Lead]) {
  require take_different_slots(world, leads)
  claim leads.size <= 242 * world.doors.size

  pigeonhole_in_range(leads, lead => slot(world, lead), 0, 242 * world.doors.size)
}

// `before` and `after` are the leads on either side of taking `lead` from the heap.
proof fn taking_closes_a_slot(
  world: World,
  found: [List<Route>],
  before: [Lead],
  after: [Lead],
  followed: [Lead],
  lead: Lead,
) {
  require is_permutation(after + [lead], before), is_minimum(lead, before, is_ahead)
  require has_no_repeats(found, before), has_closed_slots(found, before, followed)
  require end_at_their_doors(found, world), take_different_slots(world, followed)
  claim has_no_repeats(found, after), has_closed_slots(found, after, followed)
  claim lead.door < found.size
  claim if found[lead.door].has(lead.route) {
    has_closed_slots(found, after, followed + [lead])
      and take_different_slots(world, followed + [lead])
      and comes_after(lead.route, followed + [lead])
  }
}

proof fn kept_leads_are_few(world: World, found: [List<Route>], leads: [Lead]) {
  require has_no_repeats(found, leads), end_at_their_doors(found, world)
  require every lead in leads { lead.door < found.size and found[lead.door].has(lead.route) }
  claim leads.size <= 242 * world.doors.size

  prove every i in 0..leads.size {
    every j in 0..i { leads[i] != leads[j] }
  } by {
    prove leads[..i].count_of(leads[i]) + leads[i..].count_of(leads[i]) == 1
  }

  prove every a in leads {
    has_slot(world, a) and every b in leads {
      if slot(world, a) == slot(world, b) { a == b }
    }
  }

  slots_run_out(world, leads)
}
