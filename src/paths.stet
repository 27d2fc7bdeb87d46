// What "the loudest way from a source to the listener" means, in terms of every possible sequence
// of doors. The search's claims are stated in these terms, and none of this is ever run.
part proofs/paths, proofs/closing

import ./acoustics
import ./crossing
import ./route { Entrance }
import ./sight
import ./space { Point }
import ./world { Door, DoorId, Place, Source, World, hearing_range }

// The doors that a sound passes through, starting with the one nearest the listener.
pub spec data DoorPath { doors: List<DoorId> }

// Where a path has got to, and what that cost. `entrance` is its first door.
pub spec data Walk { end: Place, length: Int, loss: Int, entrance: Entrance? }

spec fn Walk.entrance_on_to(self, point: Point) -> Entrance? {
  Entrance { door, onward } = try @entrance
  :stops(next, beyond) = onward else return Entrance { door, onward: :stops(point, point) }
  Entrance { door, onward: :stops(next, if beyond == next { point } else { beyond }) }
}

// The way through a first opening that has a size takes the place of the way up to it.
spec fn Walk.leg_to(self, point: Point) -> Int {
  claim result >= 0

  if @entrance?.onward is some(:undecided(ear, bounds)) and bounds.low != bounds.high {
    crossing.length(ear, bounds, @end.at, point) - bounds.distance_from(ear)
  } else {
    @end.at.distance_to(point)
  }
}

pub spec fn start(listener: Place) -> Walk {
  Walk { end: listener, length: 0, loss: 0, entrance: none }
}

pub spec fn Walk.to(self, point: Point) -> Walk {
  Walk {
    end: Place { room: @end.room, at: point },
    length: @length + @leg_to(point),
    loss: @loss,
    entrance: @entrance_on_to(point),
  }
}

pub spec fn Walk.through(self, id: DoorId, door: Door) -> Walk {
  leg = if @entrance is none { door.opening.distance_from(@end.at) } else { @leg_to(door.at) }
  first = Entrance { door: id, onward: :undecided(@end.at, door.opening) }
  Walk {
    end: Place { room: door.other_side(@end.room), at: door.at },
    length: @length + leg,
    loss: @loss + door.loss(),
    entrance: @entrance_on_to(door.at) else first,
  }
}

pub spec fn Walk.is_decided(self) -> Bool { @entrance?.onward is some(:stops(_, _)) }

pub spec fn Walk.attenuation(self) -> Int { acoustics.fading(@length) + @loss * 10 }

// This is before rounding to a tenth of a decibel.
pub spec fn Walk.is_as_loud_as(self, other: Walk) -> Bool {
  @attenuation() < other.attenuation()
    or (@attenuation() == other.attenuation()
      and acoustics.unrounded(@length, @loss) <= acoustics.unrounded(other.length, other.loss))
}

pub spec fn Walk.is_audible(self) -> Bool { @attenuation() <= hearing_range * 10 }

// This is none unless each door leads on from the room that the one before it led to.
pub spec fn walk(world: World, listener: Place, doors: [DoorId]) -> Walk? {
  id = doors.last() else return start(listener)
  before = try walk(world, listener, doors[..doors.size - 1])
  door = try world.doors.get(id)
  if door.joins(before.end.room) { before.through(id, door) } else { none }
}

// The whole way to the source, or none if the path doesn't lead to one of its rooms.
pub spec fn arrival(world: World, listener: Place, path: DoorPath, source: Source) -> Walk? {
  last = try walk(world, listener, path.doors)
  if source.rooms.has(last.end.room) { last.to(source.at) } else { none }
}

// True if `heard` is the straight line to a sound in plain view, and names its first door.
pub spec fn is_unobstructed(world: World, listener: Place, source: Source, heard: Walk) -> Bool {
  heard.length == listener.at.distance_to(source.at)
    and heard.loss == 0
    and heard.entrance is some(first)
    and first.onward == :stops(source.at, source.at)
    and sight.is_seen_through(world, listener, source, first.door)
}

// True if a path or a plain view gives `heard` and none is louder, or if `heard` is none and none
// of them is audible.
pub spec fn is_loudest(world: World, listener: Place, source: Source, heard: Walk?) -> Bool {
  opaque
  is_real = if heard is some(best) {
    best.is_audible()
      and (is_unobstructed(world, listener, source, best)
        or any path: DoorPath { arrival(world, listener, path, source) == best })
  } else {
    true
  }

  is_real and none_is_louder(world, listener, source, heard)
}

// True if `heard` is at least as loud as every audible path, and as a plain view if there is one,
// whether or not any of them gives it.
pub spec fn none_is_louder(world: World, listener: Place, source: Source, heard: Walk?) -> Bool {
  opaque
  (not sight.is_in_plain_view(world, listener, source)
      or is_no_quieter(heard, start(listener).to(source.at)))
    and every path: DoorPath {
      if arrival(world, listener, path, source) is some(other) { is_no_quieter(heard, other) }
    }
}

spec fn is_no_quieter(heard: Walk?, other: Walk) -> Bool {
  not other.is_audible() or (heard is some(best) and best.is_as_loud_as(other))
}

// True if each door that's there `after` was there before, and was at least as open.
pub spec fn only_closes_or_removes(before: World, after: World) -> Bool {
  every door in after.doors { before.doors.any(was => closes_to(was, door)) }
}

pub spec fn closes_to(was: Door, door: Door) -> Bool {
  door.open <= was.open and door == Door { ..was, open: door.open }
}

// True if the first door of `heard` is one of the listener's room.
pub spec fn enters_by_door(world: World, listener: Place, heard: Walk) -> Bool {
  heard.entrance is some(first)
    and world.doors.get(first.door) is some(door)
    and door.joins(listener.room)
}

// The first point that isn't `skipped`, of a path's doors after its first.
spec fn first_stop(world: World, skipped: Point?, doors: [DoorId]) -> Point? {
  if doors.size < 2 { return none }
  door = try world.doors.get(doors[doors.size - 1])
  if first_stop(world, skipped, doors[..doors.size - 1]) is some(stop) { return stop }
  if door.at != skipped { door.at } else { none }
}

// True if, after its first opening, `heard` goes to `next` and then to `beyond`.
pub spec fn goes_on_to(
  world: World,
  listener: Place,
  source: Source,
  heard: Walk,
  next: Point,
  beyond: Point,
) -> Bool {
  opaque
  any path: DoorPath {
    arrival(world, listener, path, source) == heard
      and next == (first_stop(world, none, path.doors) else source.at)
      and beyond == (first_stop(world, next, path.doors) else source.at)
  }
}
