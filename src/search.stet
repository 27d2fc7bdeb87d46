// Finds the loudest route from the listener to a source.
//
// One search serves a whole frame. It spreads outward a step at a time, loudest route first, so it
// only goes as far as the faintest sound that there's time for. Unlike a search for a shortest
// path, it has to keep several routes for each door (see `Route.dominates`).
import ./route { Route }
import ./world { DoorId, Place, World }

// A route that has just passed through `door`.
data Lead { door: DoorId, route: Route }

fn is_ahead(a: Lead, b: Lead) -> Bool { a.route.is_heard_over(b.route) }

type Progress {
  // For each door, the audible routes that end there and that no other dominates.
  found: List<List<Route>>,
  // The routes that haven't been followed any further yet.
  leads: Heap<Lead> = Heap(),
}

fn Progress.offer(edit self, door: DoorId, route: Route) {
  if not route.is_audible() or @found[door].any(known => known.dominates(route)) { return }
  @found[door].retain(known => not route.dominates(known))
  @found[door].push(route)
  @leads.push(Lead { door, route }, is_ahead)
}

fn Progress.follow(edit self, world: World, route: Route) {
  for door in world.rooms[route.end.room].doors {
    @offer(door, route.through(door, world.doors[door]))
  }
}

// A search borrows its world, so no door can change while it exists.
pub type Search { pub readonly world: read World, pub readonly listener: Place, progress: Progress }

pub fn Search.new(world: World, listener: Place) -> Search {
  var progress = Progress { found: List.filled(world.doors.size, List<Route>()) }
  progress.follow(world, Route.start(listener))
  Search { world, listener, progress }
}

// Follows the loudest lead into the next room.
pub fn Search.advance(edit self) {
  lead = @progress.leads.pop(is_ahead) else return
  is_still_kept = @progress.found[lead.door].has(lead.route)
  if is_still_kept { @progress.follow(@world, lead.route) }
}

// It's `unknown` while a lead might still turn into a better route.
pub type Finding = heard(Route) | silent | unknown

pub fn Search.find(self, source: Place) -> Finding {
  best = @best_so_far(source) else {
    return if @progress.leads.is_empty() { :silent } else { :unknown }
  }

  // A tie waits too, so that the answer doesn't depend on how far other sources took the search.
  if @progress.leads.peek() is some(lead) and not best.is_heard_over(lead.route) { return :unknown }
  :heard(best)
}

fn Search.best_so_far(self, source: Place) -> Route? {
  var best = better(none, Route.start(@listener), source)
  for door in @world.rooms[source.room].doors {
    for route in @progress.found[door] { best = better(best, route, source) }
  }

  best
}

// Returns `best`, unless `route` can go straight on to the source and be heard over it.
fn better(best: Route?, route: Route, source: Place) -> Route? {
  if route.end.room != source.room { return best }
  whole = route.to(source.at)
  if not whole.is_audible() { return best }
  if best is some(other) and not whole.is_heard_over(other) { best } else { whole }
}
