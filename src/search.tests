import ./fixtures { Gap, Spot, house, point }
import ./space { Point }
import ./world { Percent }

fn loudest(world: World, listener: Place, source: Place) -> Route? {
  var search = Search(world, listener)
  while search.find(source) is :unknown { search.advance() }
  if search.find(source) is :heard(route) { route } else { none }
}

fn meters(a: Point, b: Point) -> F64 {
  (F64(a.x - b.x).powi(2) + F64(a.y - b.y).powi(2) + F64(a.z - b.z).powi(2)).sqrt() / 1000.0
}

data Trip { rooms: List<Size>, at: Point, meters: F64 = 0.0, loss: F64 = 0.0, door: DoorId? = none }
data Arrival { loudness: F64, door: DoorId? }

// The model, which shares no code with the search. It goes the way that sound does, from the
// source, along every route that doesn't visit a room twice.
fn arrivals(world: World, trip: Trip, listener: Place) -> List<Arrival> {
  here = trip.rooms[trip.rooms.size - 1]
  if here == listener.room {
    length = trip.meters + meters(trip.at, listener.at)
    return [Arrival { loudness: -20.0 * max(length, 1.0).log10() - trip.loss, door: trip.door }]
  }

  var all = List<Arrival>()
  for id, door in world.doors {
    for (near, far) in [door.rooms, (door.rooms.1, door.rooms.0)] {
      if near != here or trip.rooms.has(far) { continue }
      next = Trip {
        rooms: trip.rooms + [far],
        at: door.at,
        meters: trip.meters + meters(trip.at, door.at),
        loss: trip.loss + (F64(door.closed_loss * (100 - door.open)) / 100.0).ceil(),
        door: id,
      }

      all.append(arrivals(world, next, listener))
    }
  }

  all
}

// Half of a tenth of a decibel, and a little for legs that are rounded up to a millimeter.
const rounding = 0.06

test "the search finds the loudest route, and the door that it arrives through" (
  gaps: [Gap; 12],
  ear: Spot,
  sound: Spot,
) {
  world = house(gaps)
  all = arrivals(world, Trip { rooms: [sound.room], at: sound.place().at }, ear.place())
  route = loudest(world, ear.place(), sound.place()) else {
    expect all.all(arrival => arrival.loudness < -120.0)
    return
  }

  loudness = F64(-route.attenuation) / 10.0
  expect all.all(arrival => arrival.loudness <= loudness + rounding)
  expect all.any(
    arrival => arrival.door == route.opening?.door
      and (arrival.loudness - loudness).abs() <= rounding
  )
}

test "closing a door, even partway, never makes a sound louder" (
  gaps: [Gap; 12],
  ear: Spot,
  sound: Spot,
  open: Percent,
) {
  var world = house(gaps)
  for id, gap in gaps {
    before = loudest(world, ear.place(), sound.place())
    world.swing_door(id, min(open, gap.open))
    after = loudest(world, ear.place(), sound.place()) else continue
    expect before is some(route) and route.attenuation <= after.attenuation
  }
}

test "searching further never changes an answer" (gaps: [Gap; 12], ear: Spot, sound: Spot) {
  world = house(gaps)
  var search = Search(world, ear.place())
  while not search.progress.leads.is_empty() {
    before = search.find(sound.place())
    search.advance()
    expect before is :unknown or search.find(sound.place()) == before
  }
}

test "dropping beaten leads leaves the others, and changes no loudness" (
  gaps: [Gap; 12],
  ear: Spot,
  sound: Spot,
) {
  world = house(gaps)
  var search = Search(world, ear.place())
  while search.find(sound.place()) is :unknown {
    search.advance()
    kept = search.progress.leads.unordered().count(lead => is_kept(search.progress.found, lead))
    search.progress.drop_beaten_leads()
    expect search.progress.leads.size == kept
  }

  heard: Int? = if search.find(sound.place()) is :heard(route) { route.attenuation } else { none }
  expect heard == loudest(world, ear.place(), sound.place())?.attenuation
}

test "a player who follows a sound through open doorways reaches it" (
  gaps: [Gap; 12],
  ear: Spot,
  sound: Spot,
) {
  // Doors are kept out of the corners, where a step through one would cover no distance.
  world = house(gaps.map(gap => Gap { ..gap, along: 1 + gap.along % 9, open: 100 }))
  var player = ear.place()
  if loudest(world, player, sound.place()) is none { return }
  for _ in 0..5 {
    opening = loudest(world, player, sound.place())?.opening else break
    player = Place { room: world.doors[opening.door].other_side(player.room), at: opening.at }
  }

  expect player.room == sound.room
}

test "the route that's quieter at a door can be the louder one beyond it" {
  world = house([
    Gap { wall: 0, along: 0, closed_loss: 6, open: 0 },
    Gap { wall: 0, along: 10, closed_loss: 0, open: 100 },
    Gap { wall: 1, along: 0, closed_loss: 0, open: 100 },
  ])
  ear = Place { room: 0, at: point(9, 0) }
  expect loudest(world, ear, Place { room: 2, at: point(21, 0) })?.opening?.door == 0
  expect loudest(world, ear, Place { room: 2, at: point(30, 10) })?.opening?.door == 1
}

test "a room with no doors is silent from outside" {
  ear = Place { room: 0, at: point(9, 0) }
  expect loudest(house([]), ear, Place { room: 1, at: point(11, 0) }) is none
}
