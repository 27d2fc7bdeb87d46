// A slow, plain account of how sound travels, to compare the search and the server with.
import ./space { Bounds, Point }
import ./world { DoorId, Place, World }

fn meters(a: Point, b: Point) -> F64 {
  (F64(a.x - b.x).powi(2) + F64(a.y - b.y).powi(2) + F64(a.z - b.z).powi(2)).sqrt() / 1000.0
}

pub fn is_in(at: Point, box: Bounds) -> Bool {
  Bounds { low, high } = box
  low.x <= at.x <= high.x and low.y <= at.y <= high.y and low.z <= at.z <= high.z
}

// The rooms that a sound is in: the first of those around it with the highest floor, and both rooms
// of each door that it's on.
pub fn rooms_of_sound(world: World, at: Point) -> Set<Size> {
  var around = List<(Int, Size)>()
  for id, room in world.rooms {
    if is_in(at, room.bounds) { around.push((-room.bounds.low.z, id)) }
  }

  var rooms = Set.of([around.sorted()[0].1])
  for door in world.doors {
    if is_in(at, door.opening) { rooms.extend([door.rooms.0, door.rooms.1]) }
  }

  rooms
}

pub data Trip {
  rooms: List<Size>,
  at: Point,
  meters: F64 = 0.0,
  loss: F64 = 0.0,
  door: DoorId? = none,
}

pub data Arrival { loudness: F64, door: DoorId? }

// The model, which shares no code with the search. It goes the way that sound does, from the
// source, along every route that doesn't visit a room twice.
pub fn arrivals(world: World, trip: Trip, listener: Place) -> List<Arrival> {
  here = trip.rooms[trip.rooms.size - 1]
  if here == listener.room {
    length = trip.meters + meters(trip.at, listener.at)
    return [Arrival { loudness: -20.0 * max(length, 1.0).log10() - trip.loss, door: trip.door }]
  }

  var all = List<Arrival>()
  for id, door in world.doors {
    for (near, far) in [door.rooms, (door.rooms.1, door.rooms.0)] {
      if near != here or trip.rooms.has(far) { continue }
      next = Trip {
        rooms: trip.rooms + [far],
        at: door.at,
        meters: trip.meters + meters(trip.at, door.at),
        loss: trip.loss + (F64(door.closed_loss * (100 - door.open)) / 100.0).ceil(),
        door: id,
      }

      all.append(arrivals(world, next, listener))
    }
  }

  all
}

// Half of a tenth of a decibel, and a little for legs that are rounded up to a millimeter.
pub const rounding = 0.06
