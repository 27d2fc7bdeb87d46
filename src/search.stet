// Finds the loudest route from the listener to a source.
//
// One search serves a whole frame. It spreads outward a step at a time, loudest route first, so it
// only goes as far as the faintest sound that there's time for. Unlike a search for a shortest
// path, it has to keep several routes for each door (see `Route.dominates`).
part proofs/search, proofs/first_doors, proofs/ending

import ./paths { DoorPath, Walk }
import ./route { Route }
import ./sight
import ./space { Point }
import ./world { Door, DoorId, Place, Source, World }

// A door keeps at most 242 routes, one for each side and each loss. So once there are more leads
// than this for each door, some have been beaten while they waited, and are worth dropping.
const max_leads_per_door = 250

// A route that has just passed through `door`.
data Lead { door: DoorId, route: Route }

fn is_ahead(a: Lead, b: Lead) -> Bool { a.route.is_heard_over(b.route) }

type Progress {
  // For each door, the audible routes that end there and that no other dominates.
  found: List<List<Route>>,
  // The routes that haven't been followed any further yet.
  leads: Heap<Lead> = Heap(),
  // How many routes have ever been kept, which is what the search's memory depends on.
  route_count: Size = 0,
  followed: ProofOnly<List<Lead>> = proof_only([]),
}
  claim is_heap(@leads.items(), is_ahead)
  claim has_no_repeats(@found, @leads.items()), has_closed_slots(@found, @leads.items(), @followed)

fn Progress.offer(edit self, door: DoorId, route: Route) {
  proved require door < @found.size, comes_after(route, @followed)
  claim @leads.size <= old @leads.size + 1 and @followed == old @followed
  claim covers(@found[door], route.walk())
  claim @only_gained(old self, Lead { door, route })
  claim if covers(old @found[door], route.walk()) { @found == old @found }

  if not route.is_audible() or @found[door].any(known => known.dominates(route)) { return }
  @found[door].retain(known => not route.dominates(known))
  @found[door].push(route)
  @leads.push(Lead { door, route }, is_ahead)
  @route_count += 1
}

fn Progress.follow(edit self, world: World, listener: ProofOnly<Place>, route: Route) {
  proved require @found.size == world.doors.size, is_real(world, listener, route.walk())
  proved require comes_after(route, @followed), end_at_their_doors(@found, world)
  proved require come_straight_to_first_doors(@found, world, listener)
  proved require route.walk() == paths.start(listener)
    or is_followed(@found, world, paths.start(listener))
  claim @leads.size <= old @leads.size + 64 and @followed == old @followed
  claim end_at_their_doors(@found, world), come_straight_to_first_doors(@found, world, listener)
  claim @grew_from(old self, world, listener)
  claim is_followed(@found, world, route.walk())

  doors = world.rooms[route.end.room].doors
  for at, door in doors {
    // Each door adds at most one lead, and a room has at most 64.
    invariant @leads.size <= old @leads.size + at
    invariant @grew_from(old self, world, listener)
    invariant every id in doors[..at] {
      covers(@found[id], route.walk().through(id, world.doors[id]))
    }

    proof step_is_real(world, listener, route.walk(), door)
    proof detour_is_covered(old @found, world, listener, route.walk(), door)
    @offer(door, route.through(door, world.doors[door]))
  }
}

fn is_kept(found: [List<Route>], lead: Lead) -> Bool { found[lead.door].has(lead.route) }

fn Progress.drop_beaten_leads(edit self) { @leads.retain(lead => is_kept(@found, lead), is_ahead) }

// A search borrows its world, so no door can change while it exists.
pub type Search { pub readonly world: read World, pub readonly listener: Place, progress: Progress }
  claim @progress.is_valid(@world, @listener, none)
  claim end_at_their_doors(@progress.found, @world),
    take_different_slots(@world, @progress.followed)
  claim come_straight_to_first_doors(@progress.found, @world, @listener)
  claim @progress.leads.size <= 250 * @world.doors.size

pub spec fn Search.has_leads(self) -> Bool { @progress.leads.size > 0 }

// The most times that `advance` can still have anything to do.
pub spec fn Search.work_left(self) -> Int {
  claim result >= @progress.leads.size by { slots_run_out(@world, @progress.followed) }

  @progress.leads.size + 64 * (242 * @world.doors.size - @progress.followed.size)
}

pub fn Search.new(world: World, listener: Place) -> Search {
  claim terminates
  claim result.work_left() <= 64 + 64 * 242 * world.doors.size
  claim identical(result.world, world) and result.listener == listener

  var progress = Progress { found: List.filled(world.doors.size, List<Route>()) }
  proof start_is_real(world, listener)
  progress.follow(world, proof_only(listener), Route.start(listener))
  Search { world, listener, progress }
}

pub fn Search.route_count(self) -> Size { @progress.route_count }

// Follows the loudest lead into the next room.
pub fn Search.advance(edit self) {
  claim terminates
  claim @work_left() <= old @work_left() - Int(old @has_leads())
  claim identical(@world, old @world) and @listener == old @listener

  lead = @progress.leads.pop(is_ahead) else return
  proof taking_closes_a_slot(
    @world,
    @progress.found,
    old @progress.leads.items(),
    @progress.leads.items(),
    @progress.followed,
    lead,
  )
  prove @progress.is_valid(@world, @listener, lead)
  if not is_kept(@progress.found, lead) { return }

  @progress.followed = proof_only(@progress.followed + [lead])
  spec before = @progress
  @progress.follow(@world, proof_only(@listener), lead.route)
  proof following_restores(before, @progress, @world, @listener, lead)
  if @progress.leads.size > max_leads_per_door * @world.doors.size {
    @progress.drop_beaten_leads()
    proof kept_leads_are_few(@world, @progress.found, @progress.leads.items())
  }
}

// It's `unknown` while a lead might still turn into a better route.
pub type Finding = heard(Route) | silent | unknown

pub spec fn Search.is_loudest(self, source: Source, route: Route?) -> Bool {
  heard: Walk? = if route is some(best) { best.walk() } else { none }
  paths.is_loudest(@world, @listener, source, heard)
}

// The loudest way to a source by the doors. One in another room may still be in plain view, which
// beats all of those (see `Frame.find`).
pub fn Search.find(self, source: Source) -> Finding {
  claim if source.rooms.has(@listener.room)
      or not sight.is_in_plain_view(@world, @listener, source) {
    match result {
      :heard(route) => @is_loudest(source, route)
      :silent => @is_loudest(source, none)
      :unknown => true
    }
  }

  claim if result is :heard(route) and source.rooms.has(@listener.room) {
    route.walk() == paths.start(@listener).to(source.at)
  }

  claim if result is :unknown { @has_leads() and not source.rooms.has(@listener.room) }

  // Nothing beats a straight line, so a sound in the listener's room takes no searching.
  if source.rooms.has(@listener.room) {
    direct = better(none, Route.start(@listener), source)
    proof paths.straight_is_loudest(@world, @listener, source)
    return if direct is some(route) { :heard(route) } else { :silent }
  }

  best = @best_so_far(source)
  if @may_improve_on(best) { return :unknown }

  proof settled_is_loudest(self, source, best)
  if best is some(route) { :heard(route) } else { :silent }
}

// A tie counts too, so that an answer doesn't depend on how far other sources took the search.
fn Search.may_improve_on(self, best: Route?) -> Bool {
  lead = @progress.leads.peek() else return false
  not (best is some(route) and route.is_heard_over(lead.route))
}

fn Search.best_so_far(self, source: Source) -> Route? {
  claim @reaches(result, source), @is_best_so_far(result, source)

  proof start_is_real(@world, @listener)
  var best = better(none, Route.start(@listener), source)
  doors = source.rooms.flat_map(room => @world.rooms[room].doors)
  for at, door in doors {
    invariant @reaches(best, source), matches(best, paths.start(@listener), source)
    invariant every id in doors[..at] {
      every route in @progress.found[id] { matches(best, route.walk(), source) }
    }

    spec before = best
    for count, route in @progress.found[door] {
      invariant if before is some(first) {
        best is some(now) and now.walk().is_as_loud_as(first.walk())
      }

      invariant every seen in @progress.found[door][..count] { matches(best, seen.walk(), source) }

      best = better(best, route, source)
    }
  }

  best
}

// Returns `best`, unless `route` can go straight on to the source and be heard over it.
inline fn better(best: Route?, route: Route, source: Source) -> Route? {
  if not source.rooms.has(route.end.room) { return best }
  whole = route.to(source.at)
  if not whole.is_audible() { return best }
  other = best else return whole

  // A route that leaves the source's room and comes back can round to the same length as one that
  // doesn't. Its next stop mustn't decide where the opening is crossed.
  wins_ties = route.is_undecided() and route.entrance?.door == other.entrance?.door
  if whole.is_heard_over(other) or (wins_ties and not other.is_heard_over(whole)) {
    whole
  } else {
    best
  }
}
