// A way for sound to reach the listener, in straight lines from door to door. It's traced backward,
// from the listener outward, so that every source in a frame can share the same routes.
import ./acoustics
import ./paths { Walk }
import ./space { Point }
import ./world { Door, DoorId, Place }

// The door through which a sound enters the listener's room.
pub data Opening {
  door: DoorId,
  at: Point,
  beyond: Point,  // where the route goes next, which is `at` until it has gone anywhere
}

pub type Route {
  pub readonly end: Place,
  pub readonly length: Size,     // in millimeters
  pub readonly door_loss: Size,  // in decibels
  pub readonly attenuation: Int,
  pub readonly opening: Opening?,
}
  claim @attenuation == acoustics.fading(@length) + @door_loss * 10

pub spec fn Route.walk(self) -> Walk {
  opening = @opening.map(first => (first.door, first.at, first.beyond))
  Walk { end: @end, length: @length, loss: @door_loss, opening }
}

pub fn Route.start(listener: Place) -> Route {
  claim result.walk() == paths.start(listener)

  Route {
    end: listener,
    length: 0,
    door_loss: 0,
    attenuation: acoustics.attenuation(0, 0),
    opening: none,
  }
}

// Continues to a point in the room where the route ends.
pub fn Route.to(self, point: Point) -> Route {
  claim result.walk() == @walk().to(point)

  @extended(Place { room: @end.room, at: point }, 0, @opening)
}

// Continues through a door of the room where the route ends.
pub fn Route.through(self, id: DoorId, door: Door) -> Route {
  claim result.walk() == @walk().through(id, door)

  opening = @opening else Opening { door: id, at: door.at, beyond: door.at }
  @extended(Place { room: door.other_side(@end.room), at: door.at }, door.loss(), opening)
}

fn Route.extended(self, end: Place, loss: Size, opening: Opening?) -> Route {
  length = @length + @end.at.distance_to(end.at)
  door_loss = @door_loss + loss
  Route {
    end,
    length,
    door_loss,
    attenuation: acoustics.attenuation(length, door_loss),
    opening: opening.map(first => first.continued_to(end.at)),
  }
}

fn Opening.continued_to(self, next: Point) -> Opening {
  if @beyond == @at { Opening { ..self, beyond: next } } else { self }
}

// Where a sound on this route seems to be. A listener who stands in the very middle of the opening
// hears it from beyond.
pub fn Route.apparent_position(self, listener: Point, source: Point) -> Point {
  claim result == match @walk().opening {
    some((_, door, beyond)) => if listener != door { door } else { beyond }
    none => source
  }

  opening = @opening else return source
  if listener == opening.at { opening.beyond } else { opening.at }
}

pub fn Route.is_audible(self) -> Bool { acoustics.is_audible(@attenuation) }

// The listener hears the louder of two routes, or if they're equally loud, the one that arrives
// first.
pub fn Route.is_heard_over(self, other: Route) -> Bool {
  @attenuation < other.attenuation or (@attenuation == other.attenuation and @length < other.length)
}

// True if `other` can't be heard over this route, however the two go on. Being louder so far isn't
// enough: a shortcut through a closed door wins nearby, and loses to an open detour farther away.
pub fn Route.dominates(self, other: Route) -> Bool {
  @length <= other.length and @door_loss <= other.door_loss and @end == other.end
}
