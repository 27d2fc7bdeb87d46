// One game's rooms, and the doors between them.
import ./refusal { Refusal }
import ./space { Bounds, Point }

pub const max_rooms = 1024
pub const max_doors = 2048
pub const max_doors_per_room = 64

// A sound that has lost more decibels than this can't be heard.
pub const hearing_range = 120

// These are positions in `World.rooms` and `World.doors`, so removing a door renumbers later ones.
pub type RoomId = Size
pub type DoorId = Size

pub type Decibels = Int where 0 <= it <= hearing_range
pub type Percent = Int where 0 <= it <= 100

pub data Room { name: Text, bounds: Bounds, doors: List<DoorId> = [] }

// Any opening between two rooms, such as a doorway, a window or a stairwell.
pub data Door {
  name: Text,
  rooms: (RoomId, RoomId),
  at: Point,  // where a route passes it, unless it's the route's first
  opening: Bounds,
  closed_loss: Decibels,
  open: Percent = 100,
}

// What a sound loses by passing through the door as it stands now.
pub fn Door.loss(self) -> Decibels {
  claim 0 <= result * 100 - @closed_loss * (100 - @open) < 100

  (@closed_loss * (100 - @open)).ceil_div(100)
}

pub spec fn Door.joins(self, room: Int) -> Bool { room == @rooms.0 or room == @rooms.1 }

pub fn Door.other_side(self, room: RoomId) -> RoomId {
  claim @joins(result) and (result != room or @rooms.0 == @rooms.1)

  if room == @rooms.0 { @rooms.1 } else { @rooms.0 }
}

pub type World { pub readonly rooms: List<Room> = [], pub readonly doors: List<Door> = [] }
  claim every door in @doors { door.rooms.0 < @rooms.size and door.rooms.1 < @rooms.size }
  // A door is where two different rooms touch, and its opening holds its point.
  claim every door in @doors {
    door.rooms.0 != door.rooms.1
      and @rooms[door.rooms.0].bounds.holds_all(door.opening)
      and @rooms[door.rooms.1].bounds.holds_all(door.opening)
      and door.opening.holds(door.at)
  }
  claim @doors.size <= 2048 and every room in @rooms { room.doors.size <= 64 }
  // Each room lists exactly the doors that join it.
  claim every id, room in @rooms {
    every door in room.doors { door < @doors.size and @doors[door].joins(id) }
  }
  claim every id, door in @doors {
    @rooms[door.rooms.0].doors.has(id) and @rooms[door.rooms.1].doors.has(id)
  }

pub fn World.new() -> World { World {} }

pub fn World.add_room(edit self, name: Str, bounds: Bounds) {
  if @rooms.any(room => room.name == name) { fail Refusal.name_in_use }
  if @rooms.any(room => room.bounds.overlaps(bounds)) { fail Refusal.rooms_overlap }
  if @rooms.size >= max_rooms { fail Refusal.too_many_rooms }
  @rooms.push(Room { name, bounds })
}

pub data NewDoor {
  name: Text,
  rooms: (Text, Text),
  at: Point,
  opening: Bounds,
  closed_loss: Decibels,
}

// Adds a door, which starts wide open.
pub fn World.add_door(edit self, new: NewDoor) {
  if @doors.any(door => door.name == new.name) { fail Refusal.name_in_use }
  a = @room_named(new.rooms.0)
  b = @room_named(new.rooms.1)
  is_between =
    a != b and @rooms[a].bounds.holds_all(new.opening) and @rooms[b].bounds.holds_all(new.opening)
  if not is_between { fail Refusal.door_not_between_rooms }
  if not new.opening.holds(new.at) { fail Refusal.point_outside_opening }

  busiest = max(@rooms[a].doors.size, @rooms[b].doors.size)
  if @doors.size >= max_doors or busiest >= max_doors_per_room { fail Refusal.too_many_doors }

  id = @doors.size
  @doors.push(Door {
    name: new.name,
    rooms: (a, b),
    at: new.at,
    opening: new.opening,
    closed_loss: new.closed_loss,
  })

  @rooms[a].doors.push(id)
  @rooms[b].doors.push(id)
}

pub fn World.swing_door(edit self, id: DoorId, open: Percent) {
  require id < @doors.size

  claim @doors == (old @doors).with_item_at(id, Door { ..old @doors[id], open })
  claim @rooms == old @rooms

  @doors[id].open = open
}

// The other doors keep their order, so the world is just as if this one had never been added.
pub fn World.remove_door(edit self, id: DoorId) {
  require id < @doors.size

  claim @doors == (old @doors).without(id) and @has_same_rooms_as(old self)

  @doors.remove(id)
  for edit room in @rooms { room.remove_door(id) }
}

fn Room.remove_door(edit self, id: DoorId) {
  claim @name == old @name and @bounds == old @bounds and @doors.size <= old @doors.size
  claim every door in @doors {
    (old @doors).has(if door < id { door } else { door + 1 })
  }

  claim every door in old @doors { door == id or @doors.has(renumbered(door, id)) }

  @doors.retain(door => door != id)
  for edit door in @doors { door = renumbered(door, id) }
}

// True if the rooms are the same, apart from the doors that they list.
pub spec fn World.has_same_rooms_as(self, other: World) -> Bool {
  @rooms.size == other.rooms.size and every id, room in @rooms {
    room.name == other.rooms[id].name and room.bounds == other.rooms[id].bounds
  }
}

// A door's id once another has been removed.
pub fn renumbered(door: DoorId, removed: DoorId) -> DoorId {
  if door > removed { door - 1 } else { door }
}

fn World.room_named(self, name: Str) -> RoomId {
  @rooms.find_where(room => room.name == name) else fail Refusal.unknown_room
}

pub fn World.door_named(self, name: Str) -> DoorId {
  @doors.find_where(door => door.name == name) else fail Refusal.unknown_door
}

// A point, and the room that it's in.
pub data Place { room: RoomId, at: Point }

// A point where rooms touch is in the one with the highest floor, so that footsteps belong to the
// room that they're walked in. On a wall between level rooms, it's in the one that was added first.
pub spec fn World.is_located(self, place: Place) -> Bool {
  room = @rooms.get(place.room) else return false
  floor = room.bounds.low.z
  room.bounds.holds(place.at) and every id, other in @rooms {
    if other.bounds.holds(place.at) {
      other.bounds.low.z < floor or (other.bounds.low.z == floor and id >= place.room)
    }
  }
}

pub fn World.locate(self, at: Point) -> Place? {
  claim match result {
    some(place) => place.at == at and place.room < @rooms.size and @is_located(place)
    none => not @rooms.any(room => room.bounds.holds(at))
  }

  Place { room: try @uppermost(@rooms_around(at)), at }
}

// Where a sound is, and the rooms that it's in. Unlike a listener, it can be in several.
pub data Source { rooms: List<RoomId>, at: Point }

// A sound is in the room that its point is in, and in both rooms of every door whose opening
// holds it.
pub spec fn World.has_sound_in(self, room: RoomId, at: Point) -> Bool {
  @is_located(Place { room, at })
    or any door in @doors { door.opening.holds(at) and door.joins(room) }
}

pub spec fn World.are_rooms_of_sound(self, rooms: [RoomId], at: Point) -> Bool {
  rooms.size > 0 and every room: RoomId { rooms.has(room) == @has_sound_in(room, at) }
}

pub fn World.locate_source(self, at: Point) -> Source? {
  claim match result {
    some(source) => source.at == at and @are_rooms_of_sound(source.rooms, at)
    none => not @rooms.any(room => room.bounds.holds(at))
  }

  around = @rooms_around(at)
  var rooms: List<RoomId> = [try @uppermost(around)]
  for count, room in around {
    invariant rooms.size > 0 and every id: RoomId {
      rooms.has(id)
        == (@is_located(Place { room: id, at })
          or (around[..count].has(id) and @has_sound_in(id, at)))
    }

    if @rooms[room].doors.any(door => @doors[door].opening.holds(at)) { rooms.push_unique(room) }
  }

  Source { rooms, at }
}

// True if a door leads from the listener's room to one of the source's.
pub fn World.is_next_door(self, listener: Place, source: Source) -> Bool {
  @rooms[listener.room].doors.any(id => source.rooms.has(@doors[id].other_side(listener.room)))
}

fn World.rooms_around(self, at: Point) -> List<RoomId> {
  claim result.is_sorted() and every id: RoomId {
    result.has(id) == (id < @rooms.size and @rooms[id].bounds.holds(at))
  }

  var around = List<RoomId>()
  for id, room in @rooms {
    if room.bounds.holds(at) { around.push(id) }
  }

  around
}

fn World.uppermost(self, rooms: [RoomId]) -> RoomId? {
  rooms.max_by(room => @rooms[room].bounds.low.z)
}
