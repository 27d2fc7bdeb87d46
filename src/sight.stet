// Whether a sound is in plain view: the straight line to it passes from room to room only through
// the openings of doors that take nothing off it.
part proofs/sight

import ./crossing { Fraction, Mark }
import ./paths
import ./route { Route }
import ./space { Point }
import ./world { Door, DoorId, Place, RoomId, Source, World }

// The line is in this door's opening at this share of its way.
pub spec data Pass { door: DoorId, share: Fraction }

// Its passes start with the one nearest the listener.
pub spec data Sightline { passes: List<Pass> }

// The room that these passes lead to. It's none unless each leads on from the one before it.
pub spec fn room_after(world: World, listener: Place, sound: Point, passes: [Pass]) -> RoomId? {
  pass = passes.last() else return listener.room
  room = try room_after(world, listener, sound, passes[..passes.size - 1])
  door = try world.doors.get(pass.door)
  leads_on = door.joins(room)
    and door.loss() == 0
    and door.opening.low != door.opening.high
    and crossing.is_in_opening_at(listener.at, door.opening, sound, pass.share)
    and share_after(passes[..passes.size - 1]).is_at_most(pass.share)
  if leads_on { door.other_side(room) } else { none }
}

pub spec fn share_after(passes: [Pass]) -> Fraction {
  pass = passes.last() else return Fraction { part: 0, whole: 1 }
  pass.share
}

// A sound in the listener's room is in plain view too, through no door.
pub spec fn is_in_plain_view(world: World, listener: Place, source: Source) -> Bool {
  opaque
  any line: Sightline {
    room_after(world, listener, source.at, line.passes) is some(room) and source.rooms.has(room)
  }
}

pub spec fn is_seen_through(world: World, listener: Place, source: Source, first: DoorId) -> Bool {
  opaque
  any line: Sightline {
    line.passes.first()?.door == first
      and room_after(world, listener, source.at, line.passes) is some(room)
      and source.rooms.has(room)
  }
}

// For a sound in another room, returns its route if it's in plain view. The doors after the first
// don't shape that route, so it goes from there straight to the source.
pub fn look(world: World, listener: Place, source: Source) -> Route? {
  proved require not source.rooms.has(listener.room)
  claim if result is some(route) {
    paths.is_loudest(world, listener, source, route.walk())
      and paths.is_unobstructed(world, listener, source, route.walk())
  } else {
    not is_in_plain_view(world, listener, source)
  }

  id = try first_door(world, listener, source)
  proof first_door_is_clear(world, listener, source, id)
  route = Route.start(listener).through(id, world.doors[id]).to(source.at)
  proof paths.plain_view_is_loudest(world, listener, source, route.walk())
  route
}

// The line gets into `room` at this mark, having left the listener's room by `first_door`.
data Entry { room: RoomId, mark: Mark, door_count: Size, first_door: DoorId? }

// A line through a corner passes several doors at once, and mustn't name one that only goes around.
// Of overlapping openings, the one that was added first is named.
fn is_sooner(a: Entry, b: Entry) -> Bool {
  if a.mark != b.mark { return a.mark < b.mark }
  if a.door_count != b.door_count { return a.door_count < b.door_count }
  (a.first_door else 0) < (b.first_door else 0)
}

// For a sound in another room, returns the first door that it's in plain view through, if any.
fn first_door(world: World, listener: Place, source: Source) -> DoorId? {
  proved require not source.rooms.has(listener.room)
  claim terminates
  claim match result {
    some(id) => is_seen_through(world, listener, source, id)
    none => not is_in_plain_view(world, listener, source)
  }

  // A line that runs along a wall can have several ways into a room. The soonest leaves it the most
  // ways on, so that's the only one that's followed.
  var entries = Heap<Entry>(), is_entered = List.filled(world.rooms.size, false)
  spec var followed: List<Entry> = []
  entries.push(Entry { room: listener.room, mark: 0, door_count: 0, first_door: none }, is_sooner)
  proof line_is_real(world, listener, source.at, Sightline { passes: [] }, entries.items()[0])
  loop {
    decreases (is_entered.count(is_done => not is_done), entries.size)
    invariant is_heap(entries.items(), is_sooner)
    invariant every entry in entries.items() { is_real(world, listener, source.at, entry) }
    invariant every done in followed {
      not source.rooms.has(done.room) and every entry in entries.items() { done.mark <= entry.mark }
    }

    invariant every room, is_done in is_entered {
      if is_done {
        any done in followed { done.room == room }
      }
    }

    invariant misses_nothing(world, listener, source.at, followed, entries.items())

    entry = entries.pop(is_sooner) else break
    if source.rooms.has(entry.room) { return entry.first_door }
    if is_entered[entry.room] { continue }
    is_entered[entry.room] = true
    spec followed += [entry]
    entry.follow(world, listener, source.at, is_entered, edit entries)

    // A room that was entered already was entered no later.
    prove every next: Entry {
      if leads_to(world, listener.at, source.at, entry, next) {
        reach(followed, next.room, next.mark) or reach(entries.items(), next.room, next.mark)
      }
    } by {
      prove entry.mark <= next.mark
    }
  }

  proof view_is_followed(world, listener, source, followed)
  none
}

fn Entry.follow(
  self,
  world: World,
  listener: Place,
  sound: Point,
  is_entered: [Bool],
  edit entries: Heap<Entry>,
) {
  proved require is_heap(entries.items(), is_sooner), is_real(world, listener, sound, self)
  claim is_heap(entries.items(), is_sooner)
  claim every entry in old entries.items() { entries.items().has(entry) }
  claim every entry in entries.items() {
    (old entries.items()).has(entry)
      or (@mark <= entry.mark and is_real(world, listener, sound, entry))
  }

  claim every next: Entry {
    if leads_to(world, listener.at, sound, self, next) {
      is_entered.get(next.room) == true or reach(entries.items(), next.room, next.mark)
    }
  }

  doors = world.rooms[@room].doors
  for count, id in doors {
    invariant every seen in doors[..count] {
      if @mark_in(world.doors[seen], listener.at, sound) is some(at) {
        beyond = world.doors[seen].other_side(@room)
        is_entered.get(beyond) == true or reach(entries.items(), beyond, at)
      }
    }

    room = world.doors[id].other_side(@room)
    if is_entered[room] { continue }
    mark = @mark_in(world.doors[id], listener.at, sound) else continue
    next = Entry { room, mark, door_count: @door_count + 1, first_door: @first_door else id }
    proof step_is_real(world, listener, sound, self, id, next)
    entries.push(next, is_sooner)
  }
}

// Where the line can next pass through this door, if anywhere.
fn Entry.mark_in(self, door: Door, ear: Point, sound: Point) -> Mark? {
  if door.opening.is_point() or door.loss() > 0 { return none }
  crossing.first_mark_in(ear, door.opening, sound, @mark)
}
