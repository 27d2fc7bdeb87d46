import ./fixtures { Pane, box, house, lattice, lattice_points, new_door, point }
import ./model
import ./space { Bounds }
import ./world { NewDoor }

test "just the sounds that the model sees are in plain view" (panes: [Pane; 33], spot: u8) {
  (world, sounds) = (lattice(panes), lattice_points())
  ear = world.locate(sounds[spot % sounds.size]) else panic("a lattice has no gaps")
  for sound in sounds {
    source = world.locate_source(sound) else panic("a lattice has no gaps")
    if source.rooms.has(ear.room) { continue }
    doors = model.doors_in_view(world, source.rooms, sound, ear)
    expect if first_door(world, ear, source) is some(id) { doors.has(id) } else { doors.is_empty() }
  }
}

fn add_opening(edit world: World, a: Str, b: Str, low: Point, high: Point) {
  door = new_door("d{world.doors.size}", a, b, low)
  world.add_door(NewDoor { ..door, opening: Bounds { low, high } })
}

test "a line along a wall can't go back for an opening that it has passed" {
  // The line runs along the edge that the three rooms share.
  var world = World()
  world.add_room("south", box(0, 0, 10, 5))
  world.add_room("north", box(0, 5, 10, 10))
  world.add_room("cellar", Bounds { low: point(0, 5, -3), high: point(20, 10, 0) })
  add_opening(edit world, "south", "north", point(6, 5, 0), point(7, 5, 2))
  add_opening(edit world, "north", "cellar", point(4, 5, 0), point(5, 6, 0))
  (ear, sound) = (Place { room: 0, at: point(0, 5, 0) }, Source { rooms: [2], at: point(15, 5, 0) })
  expect first_door(world, ear, sound) is none

  add_opening(edit world, "south", "north", point(5, 5, 0), point(6, 5, 2))
  expect first_door(world, ear, sound) == 2
}

test "a line through a corner names the door to its sound, and not one that goes around" {
  var world = house([])
  add_opening(edit world, "r3", "r4", point(10, 10), point(10, 20))
  add_opening(edit world, "r4", "r1", point(10, 10), point(20, 10))
  add_opening(edit world, "r1", "r0", point(10, 0), point(10, 10))
  add_opening(edit world, "r3", "r0", point(0, 10), point(10, 10))
  (ear, sound) = (Place { room: 3, at: point(10, 11) }, Source { rooms: [0], at: point(10, 5) })
  expect first_door(world, ear, sound) == 3
}

test "a line across the largest world is exact to the millimeter" {
  far = 100_000
  var world = World()
  for n, (west, east) in [(-far, 0), (0, 1), (1, far)] {
    world.add_room("r{n}", Bounds { low: point(west, -far, -far), high: point(east, far, far) })
  }

  add_opening(edit world, "r0", "r1", point(0, -far, -far), point(0, far, far))
  add_opening(edit world, "r1", "r2", point(1, 1, 1), point(1, far, far))
  (ear, at) = (Place { room: 0, at: point(-far, -far, -far) }, point(far, far, far))
  expect first_door(world, ear, Source { rooms: [2], at }) == 0
  expect first_door(world, ear, Source { rooms: [2], at: Point { ..at, z: at.z - 1 } }) is none
}
