import ./fixtures { Gap, HouseMeters, RoomNumber, Spot, house, point }
import ./model { arrivals, rounding }
import ./world { Percent }

// What a cue would get.
fn loudest(world: World, listener: Place, source: Source) -> Route? {
  if not source.rooms.has(listener.room) and sight.look(world, listener, source) is some(route) {
    return route
  }

  loudest_by_doors(world, listener, source)
}

fn loudest_by_doors(world: World, listener: Place, source: Source) -> Route? {
  var search = Search(world, listener)
  while search.find(source) is :unknown { search.advance() }
  if search.find(source) is :heard(route) { route } else { none }
}

test "the search finds the loudest route, and the door that it arrives through" (
  gaps: [Gap; 12],
  ear: Spot,
  sound: Spot,
) {
  world = house(gaps)
  all = arrivals(world, [sound.room], sound.source().at, ear.place())
  route = loudest(world, ear.place(), sound.source()) else {
    expect all.all(arrival => arrival.loudness < -120.0)
    return
  }

  loudness = F64(-route.attenuation) / 10.0
  expect all.all(arrival => arrival.loudness <= loudness + rounding)
  expect all.any(
    arrival => arrival.door == route.entrance?.door
      and (arrival.loudness - loudness).abs() <= rounding
  )
}

// Every wall has two doors with small losses, so that many routes nearly tie.
test "a sound comes through the door that's loudest before rounding" (
  doors: [(HouseMeters, HouseMeters); 14],
  ear: Spot,
  room: RoomNumber,
) {
  world = house(List.filled_by(14, n => Gap {
    wall: n / 2,
    along: doors[n].0,
    closed_loss: doors[n].1 % 3,
    open: 0,
  }))

  for n in 0..121 {
    sound = Spot { room, x: n % 11, y: n / 11 }.source()
    all = arrivals(world, [room], sound.at, ear.place())
    door = loudest(world, ear.place(), sound)?.entrance?.door
    best = all.max_by(arrival => arrival.loudness) else panic("every room has doors")

    // NOTES.md allows 0.001 dB, and each of up to six legs is rounded up to a millimeter.
    slack = 0.001 + 20.0 * (1.0 + 0.006 / max(best.meters, 1.0)).log10()
    expect all.any(arrival => arrival.door == door and arrival.loudness >= best.loudness - slack)
  }
}

test "closing a door, even partway, never makes a sound louder" (
  gaps: [Gap; 12],
  ear: Spot,
  sound: Spot,
  open: Percent,
) {
  var world = house(gaps)
  for id, gap in gaps {
    before = loudest(world, ear.place(), sound.source())
    world.swing_door(id, min(open, gap.open))
    after = loudest(world, ear.place(), sound.source()) else continue
    expect before is some(route) and route.attenuation <= after.attenuation
  }
}

test "searching further never changes an answer" (gaps: [Gap; 12], ear: Spot, sound: Spot) {
  world = house(gaps)
  var search = Search(world, ear.place())
  while not search.progress.leads.is_empty() {
    before = search.find(sound.source())
    search.advance()
    expect before is :unknown or search.find(sound.source()) == before
  }
}

test "dropping beaten leads leaves the others, and changes no loudness" (
  gaps: [Gap; 12],
  ear: Spot,
  sound: Spot,
) {
  world = house(gaps)
  var search = Search(world, ear.place())
  while search.find(sound.source()) is :unknown {
    search.advance()
    kept = search.progress.leads.unordered().count(lead => is_kept(search.progress.found, lead))
    search.progress.drop_beaten_leads()
    expect search.progress.leads.size == kept
  }

  heard: Int? = if search.find(sound.source()) is :heard(route) { route.attenuation } else { none }
  expect heard == loudest_by_doors(world, ear.place(), sound.source())?.attenuation
}

test "a player who follows a sound through open doorways reaches it" (
  gaps: [Gap; 12],
  ear: Spot,
  sound: Spot,
) {
  // Doors are kept out of the corners, where a step through one would cover no distance.
  world = house(gaps.map(gap => Gap { ..gap, along: 1 + gap.along % 9, open: 100 }))
  var player = ear.place()
  if loudest(world, player, sound.source()) is none { return }

  // From a door's point, the best way on may be back through that door.
  for _ in 0..2 * gaps.size {
    entrance = loudest(world, player, sound.source())?.entrance else break
    door = world.doors[entrance.door]
    player = Place { room: door.other_side(player.room), at: door.at }
  }

  expect player.room == sound.room
}

test "the route that's quieter at a door can be the louder one beyond it" {
  world = house([
    Gap { wall: 0, along: 0, closed_loss: 6, open: 0 },
    Gap { wall: 0, along: 10, closed_loss: 0, open: 100 },
    Gap { wall: 1, along: 0, closed_loss: 0, open: 100 },
  ])
  ear = Place { room: 0, at: point(9, 0) }
  expect loudest(world, ear, Source { rooms: [2], at: point(21, 0) })?.entrance?.door == 0
  expect loudest(world, ear, Source { rooms: [2], at: point(30, 10) })?.entrance?.door == 1
}

test "of two routes that are equally loud, the shorter one gives the door" {
  offsets = each([4, 5], [5, 4])
  gaps = offsets.map(along => Gap { wall: 0, along, closed_loss: 0, open: 100 })
  (ear, sound) = (Place { room: 0, at: point(0, 5) }, Source { rooms: [1], at: point(19, 5) })
  expect gaps.all(gap => loudest(house([gap]), ear, sound)?.attenuation == 256)
  expect loudest(house(gaps), ear, sound)?.entrance?.door == offsets.find(5)
}

test "of two equally loud routes from a door's two sides, the shorter one gives the door" {
  // The sound is on the door between rooms 1 and 4, and each of those has a way to room 0.
  world = house([
    Gap { wall: 5, along: 10, closed_loss: 20, open: 0 },
    Gap { wall: 0, along: 9, closed_loss: 0, open: 100 },
    Gap { wall: 4, along: 10, closed_loss: 0, open: 100 },
    Gap { wall: 2, along: 0, closed_loss: 0, open: 100 },
  ])
  (ear, at) = (Place { room: 0, at: point(1, 9) }, point(20, 10))
  rooms: List<Size> = each([1, 4], [4, 1])
  expect rooms.all(room => loudest(world, ear, Source { rooms: [room], at })?.attenuation == 256)
  expect loudest(world, ear, Source { rooms, at })?.entrance?.door == 1
}

test "a room with no doors is silent from outside" {
  ear = Place { room: 0, at: point(9, 0) }
  expect loudest(house([]), ear, Source { rooms: [1], at: point(11, 0) }) is none
}
