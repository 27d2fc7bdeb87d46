// One game's rooms.
import ./refusal { Refusal }
import ./space { Bounds, Point }

pub const max_rooms = 1024

// A room's position in `World.rooms`.
pub type RoomId = Size

pub data Room { name: Text, bounds: Bounds }

pub type World { pub readonly rooms: List<Room> = [] }

pub fn World.new() -> World { World {} }

pub fn World.add_room(edit self, name: Str, bounds: Bounds) {
  if @rooms.any(room => room.name == name) { fail Refusal.name_in_use }
  if @rooms.any(room => room.bounds.overlaps(bounds)) { fail Refusal.rooms_overlap }
  if @rooms.size >= max_rooms { fail Refusal.too_many_rooms }
  @rooms.push(Room { name, bounds })
}

// A point, and the room that it's in.
pub data Place { room: RoomId, at: Point }

// A point where rooms touch is in the one with the highest floor, so that footsteps belong to the
// room that they're walked in. On a wall between level rooms, it's in the one that was added first.
pub fn World.locate(self, at: Point) -> Place? {
  var found: RoomId? = none
  for id, room in @rooms {
    if not room.bounds.holds(at) { continue }
    if found is some(other) and @rooms[other].bounds.low.z >= room.bounds.low.z { continue }
    found = id
  }

  Place { room: try found, at }
}
