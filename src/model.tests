// A slow, plain account of how sound travels, to compare the search and the server with.
import ./space { Bounds, Point }
import ./world { DoorId, Place, World }

pub fn meters(a: Point, b: Point) -> F64 {
  (F64(a.x - b.x).powi(2) + F64(a.y - b.y).powi(2) + F64(a.z - b.z).powi(2)).sqrt() / 1000.0
}

pub fn is_in(at: Point, box: Bounds) -> Bool {
  Bounds { low, high } = box
  low.x <= at.x <= high.x and low.y <= at.y <= high.y and low.z <= at.z <= high.z
}

// East, north and up, in millimeters.
pub type Arrow = [F64; 3]

pub fn arrow(from: Point, to: Point) -> Arrow {
  [F64(to.x - from.x), F64(to.y - from.y), F64(to.z - from.z)]
}

fn gap(a: Arrow, b: Arrow = [0.0; 3]) -> F64 {
  (x, y, z) = (a[0] - b[0], a[1] - b[1], a[2] - b[2])
  (x * x + y * y + z * z).sqrt()
}

// Roughly the angle between a direction and an arrow.
pub fn degrees_off(bearing: F64, elevation: F64, target: Arrow) -> F64 {
  (turn, slope, size) = (bearing.to_radians(), elevation.to_radians(), gap(target))
  pointed = [size * slope.cos() * turn.sin(), size * slope.cos() * turn.cos(), size * slope.sin()]
  (gap(pointed, target) / size).to_degrees()
}

pub data Way { crossing: Arrow, meters: F64 }

pub fn shortest_way(ear: Point, opening: Bounds, next: Point) -> Way {
  goal = arrow(ear, next)
  crossing = settle(arrow(ear, opening.low), arrow(ear, opening.high), goal)
  Way { crossing, meters: (gap(crossing) + gap(crossing, goal)) / 1000.0 }
}

// Where a ring comes to rest in a box, on a taut string from the origin to the goal. This halves
// the box, one axis inside another, and keeps the half that the string pulls toward.
fn settle(low: Arrow, high: Arrow, goal: Arrow) -> Arrow {
  axis = [0, 1, 2].find_where(n => low[n] < high[n]) else return low
  var from = low[axis], to = high[axis], ring = low, slice_low = low, slice_high = high
  for _ in 0..48 {
    middle = (from + to) / 2.0
    slice_low[axis] = middle
    slice_high[axis] = middle
    ring = settle(slice_low, slice_high, goal)
    pull = (goal[axis] - middle) * gap(ring) - middle * gap(ring, goal)
    if pull > 0.0 { from = middle } else { to = middle }
  }

  ring
}

// The rooms that a sound is in: the first of those around it with the highest floor, and both rooms
// of each door that it's on.
pub fn rooms_of_sound(world: World, at: Point) -> Set<Size> {
  var around = List<(Int, Size)>()
  for id, room in world.rooms {
    if is_in(at, room.bounds) { around.push((-room.bounds.low.z, id)) }
  }

  var rooms = Set.of([around.sorted()[0].1])
  for door in world.doors {
    if is_in(at, door.opening) { rooms.extend([door.rooms.0, door.rooms.1]) }
  }

  rooms
}

// The doors of the listener's room that a sound is in plain view through.
pub fn doors_in_view(world: World, rooms: [Size], sound: Point, listener: Place) -> List<DoorId> {
  rooms.flat_map(room => look(world, [room], 0.0, sound, listener))
}

// Follows the straight line from the sound, which has come through `rooms` in `share` of its way.
fn look(world: World, rooms: [Size], share: F64, sound: Point, listener: Place) -> List<DoorId> {
  var doors = List<DoorId>()
  for id, door in world.doors {
    for (near, far) in [door.rooms, (door.rooms.1, door.rooms.0)] {
      if near != rooms.last() or rooms.has(far) { continue }
      if door.opening.low == door.opening.high { continue }
      if door.closed_loss > 0 and door.open < 100 { continue }
      onward = reach(door.opening, sound, listener.at, share) else continue
      if far == listener.room {
        doors.push(id)
      } else {
        doors.append(look(world, rooms + [far], onward, sound, listener))
      }
    }
  }

  doors
}

// The least share of a line, from `share` on, that ends in a box. Equal fractions divide to equal
// floats, so this is right at edges too.
fn reach(box: Bounds, from: Point, to: Point, share: F64) -> F64? {
  (low, high, whole) = (arrow(from, box.low), arrow(from, box.high), arrow(from, to))
  var first = share, last = 1.0
  for axis in 0..3 {
    if whole[axis] == 0.0 {
      if low[axis] > 0.0 or high[axis] < 0.0 { return none }
    } else {
      first = max(first, min(low[axis] / whole[axis], high[axis] / whole[axis]))
      last = min(last, max(low[axis] / whole[axis], high[axis] / whole[axis]))
    }
  }

  if first <= last { first } else { none }
}

data Trip {
  rooms: List<Size>,
  at: Point,
  meters: F64 = 0.0,
  loss: F64 = 0.0,
  door: DoorId? = none,
  previous: Point? = none,  // where it was before that door
}

pub data Arrival { loudness: F64, meters: F64, door: DoorId?, next_stop: Point? }

// The model, which shares no code with the search. It goes the way that sound does, from the
// source: straight if it can, and otherwise along every route that doesn't visit a room twice.
pub fn arrivals(world: World, rooms: [Size], sound: Point, listener: Place) -> List<Arrival> {
  doors = doors_in_view(world, rooms, sound, listener)
  if doors.is_empty() or rooms.has(listener.room) {
    return rooms.flat_map(room => travel(world, Trip { rooms: [room], at: sound }, listener))
  }

  length = meters(sound, listener.at)
  loudness = -20.0 * max(length, 1.0).log10()
  doors.map(door => Arrival { loudness, meters: length, door, next_stop: sound })
}

fn travel(world: World, trip: Trip, listener: Place) -> List<Arrival> {
  here = trip.rooms[trip.rooms.size - 1]
  if here == listener.room {
    length = if trip.door is some(id) and trip.previous is some(stop) {
      way = shortest_way(listener.at, world.doors[id].opening, stop)
      trip.meters - meters(stop, trip.at) + way.meters
    } else {
      meters(trip.at, listener.at)
    }

    loudness = -20.0 * max(length, 1.0).log10() - trip.loss
    return [Arrival { loudness, meters: length, door: trip.door, next_stop: trip.previous }]
  }

  var all = List<Arrival>()
  for id, door in world.doors {
    for (near, far) in [door.rooms, (door.rooms.1, door.rooms.0)] {
      if near != here or trip.rooms.has(far) { continue }
      next = Trip {
        rooms: trip.rooms + [far],
        at: door.at,
        meters: trip.meters + meters(trip.at, door.at),
        loss: trip.loss + (F64(door.closed_loss * (100 - door.open)) / 100.0).ceil(),
        door: id,
        previous: trip.at,
      }

      all.append(travel(world, next, listener))
    }
  }

  all
}

// Half of a tenth of a decibel, and a little for legs that are rounded up to a millimeter.
pub const rounding = 0.06
