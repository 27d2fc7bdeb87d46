// A way for sound to reach the listener, in straight lines from door to door. It's traced backward,
// from the listener outward, so that every source in a frame can share the same routes.
//
// It crosses its first opening wherever is shortest, and passes every other door at its point. One
// to a sound in plain view leaves those other doors out.
import ./acoustics
import ./crossing
import ./paths { Walk }
import ./space { Bounds, Offset, Point }
import ./world { Door, DoorId, Place, World, renumbered }

// A route's first door, through which its sound enters the listener's room.
pub data Entrance { door: DoorId, onward: Onward }

pub type Onward =
  // The route has only reached the door, and where it crosses depends on where it goes next.
  // Until then, its length is the least that it can be: to the nearest point of `bounds`.
  | undecided(ear: Point, bounds: Bounds)
  // `beyond` is the first other point after the next stop, and is `next` until there is one.
  | stops(next: Point, beyond: Point)

pub type Route {
  pub readonly end: Place,
  pub readonly length: Size,     // in millimeters
  pub readonly door_loss: Size,  // in decibels
  pub readonly attenuation: Int,
  pub readonly entrance: Entrance?,
}
  claim @attenuation == acoustics.fading(@length) + @door_loss * 10

pub spec fn Route.walk(self) -> Walk {
  Walk { end: @end, length: @length, loss: @door_loss, entrance: @entrance }
}

pub fn Route.start(listener: Place) -> Route {
  claim result.walk() == paths.start(listener)

  Route {
    end: listener,
    length: 0,
    door_loss: 0,
    attenuation: acoustics.attenuation(0, 0),
    entrance: none,
  }
}

// Continues to a point in the room where the route ends.
pub fn Route.to(self, point: Point) -> Route {
  claim result.walk() == @walk().to(point)

  @extended(Place { room: @end.room, at: point }, @leg_to(point), 0, @entrance?.continued_to(point))
}

// Continues through a door of the room where the route ends.
pub fn Route.through(self, id: DoorId, door: Door) -> Route {
  claim result.walk() == @walk().through(id, door)

  end = Place { room: door.other_side(@end.room), at: door.at }
  if @entrance is some(first) {
    @extended(end, @leg_to(door.at), door.loss(), first.continued_to(door.at))
  } else {
    first = Entrance { door: id, onward: :undecided(@end.at, door.opening) }
    @extended(end, door.opening.distance_from(@end.at), door.loss(), first)
  }
}

// True if where the route crosses its first opening still depends on where it goes next.
pub fn Route.is_undecided(self) -> Bool {
  @entrance?.onward is some(:undecided(_, bounds)) and not bounds.is_point()
}

// How much longer the route gets by going on to `point`.
fn Route.leg_to(self, point: Point) -> Size {
  if @entrance?.onward is some(:undecided(ear, bounds)) and not bounds.is_point() {
    crossing.length(ear, bounds, @end.at, point) - bounds.distance_from(ear)
  } else {
    @end.at.distance_to(point)
  }
}

fn Route.extended(self, end: Place, leg: Size, loss: Size, entrance: Entrance?) -> Route {
  length = @length + leg
  door_loss = @door_loss + loss
  Route { end, length, door_loss, attenuation: acoustics.attenuation(length, door_loss), entrance }
}

fn Entrance.continued_to(self, point: Point) -> Entrance {
  match @onward {
    :undecided(_, _) => Entrance { ..self, onward: :stops(point, point) }
    :stops(next, beyond) if beyond == next => Entrance { ..self, onward: :stops(next, point) }
    :stops(_, _) => self
  }
}

// The same route, once a door other than its entrance has been removed.
pub fn Route.after_removing(self, removed: DoorId) -> Route {
  claim result.walk() == Walk { ..@walk(), entrance: result.entrance }
  claim result.entrance?.onward == @entrance?.onward

  first = @entrance else return self
  Route { ..self, entrance: Entrance { ..first, door: renumbered(first.door, removed) } }
}

// Where a sound on this route seems to be, from an ear that may have moved since it was found. A
// listener who stands in the opening hears it from where the route goes next.
pub fn Route.apparent_position(self, world: World, ear: Point, source: Point) -> Offset {
  first = @entrance else return ear.offset_to(source)
  :stops(next, beyond) = first.onward else panic("a route that's heard has reached its source")
  door = world.doors[first.door]
  if door.opening.holds(ear) {
    ear.offset_to(if next != ear { next } else { beyond })
  } else if door.opening.is_point() {
    ear.offset_to(door.at)
  } else {
    crossing.heading(ear, door.opening, next)
  }
}

pub fn Route.is_audible(self) -> Bool { acoustics.is_audible(@attenuation) }

// The listener hears the louder of two routes, however slightly, or if they're equally loud, the
// one that arrives first.
pub fn Route.is_heard_over(self, other: Route) -> Bool {
  claim result
    == (not other.walk().is_as_loud_as(@walk())
      or (@walk().is_as_loud_as(other.walk()) and @length < other.length))

  if @attenuation != other.attenuation { return @attenuation < other.attenuation }
  if @door_loss == other.door_loss { return @length < other.length }

  own = acoustics.equivalent_length(@length, @door_loss)
  others = acoustics.equivalent_length(other.length, other.door_loss)
  own < others or (own == others and @length < other.length)
}

// True if `other` can't be heard over this route, however the two go on. Being louder so far isn't
// enough: a shortcut through a closed door wins nearby, and loses to an open detour farther away.
// An undecided route is never dominated, since nothing else reaches its door as soon.
pub fn Route.dominates(self, other: Route) -> Bool {
  @length <= other.length and @door_loss <= other.door_loss and @end == other.end
}
