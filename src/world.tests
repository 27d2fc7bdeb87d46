import ./fixtures { Gap, box, house, new_door, point }

test "rooms may touch, but not overlap or share a name" {
  var world = World()
  world.add_room("hall", box(0, 0, 4, 4))
  world.add_room("kitchen", box(4, 0, 8, 4))
  expect world.add_room("closet", box(1, 1, 2, 2)) fails :rooms_overlap
  expect world.add_room("hall", box(8, 0, 9, 4)) fails :name_in_use
  expect world.rooms.size == 2
}

test "a floor belongs to the room above it, and a wall to the room that came first" {
  var world = World()
  world.add_room("hall", box(0, 0, 4, 4))
  world.add_room("kitchen", box(4, 0, 8, 4))
  world.add_room("attic", Bounds { low: point(0, 0, 3), high: point(8, 4, 5) })
  expect world.locate(point(5, 1))?.room == 1
  expect world.locate(point(8, 4, 0))?.room == 1
  expect world.locate(point(4, 1))?.room == 0
  expect world.locate(point(1, 1, 3))?.room == 2
  expect world.locate(point(9, 1)) is none
}

test "a world has a limited number of rooms" {
  var world = World()
  for i in 0..1024 { world.add_room("room{i}", box(i, 0, i + 1, 1)) }
  expect world.add_room("extra", box(0, 1, 1, 2)) fails :too_many_rooms
}

test "a door has to be where its two rooms touch" {
  var world = World()
  world.add_room("hall", box(0, 0, 4, 4))
  world.add_room("den", box(4, 0, 8, 4))
  expect world.add_door(
    new_door("d", "hall", "den", point(each(3, 5), 2))
  ) fails :door_not_between_rooms
  expect world.add_door(new_door("d", "hall", "hall", point(4, 2))) fails :door_not_between_rooms
  expect world.add_door(new_door("d", "hall", "shed", point(4, 2))) fails :unknown_room

  world.add_door(new_door("d", "hall", "den", point(4, 2)))
  expect world.add_door(new_door("d", "hall", "den", point(4, 3))) fails :name_in_use
  expect world.rooms.all(room => room.doors == [0])
}

test "a door's loss grows as it closes" {
  door = Door {
    name: "d",
    rooms: (0, 1),
    at: point(0, 0),
    opening: box(0, 0, 0, 1),
    closed_loss: 25,
  }

  expect [100, 99, 50, 0].map(open => Door { ..door, open }.loss()) == [0, 1, 13, 25]
}

test "a room and a world each have a limited number of doors" {
  var world = World()
  for i in 0..66 { world.add_room("r{i}", box(i, 0, i + 1, 64)) }
  for i in 0..64 by 2 {
    for y in 0..64 {
      world.add_door(new_door("d{i}.{y}", "r{i}", "r{i + 1}", point(i + 1, y)))
    }

    expect world.add_door(
      new_door("x", "r{i + 2}", "r{i + 1}", point(i + 2, 0))
    ) fails :too_many_doors
  }

  expect world.add_door(new_door("x", "r64", "r65", point(65, 0))) fails :too_many_doors

  world.remove_door(0)
  world.add_door(new_door("x", "r64", "r65", point(65, 0)))
  expect world.add_door(new_door("y", "r64", "r65", point(65, 0))) fails :too_many_doors
}

test "removing doors leaves the world that would have been built without them" (
  gaps: [Gap; 12],
  removals: [u8; 12],
) {
  var world = house(gaps), numbers = List.filled_by(gaps.size, n => n)
  for removal in removals {
    world.remove_door(world.door_named("d{numbers.remove(removal % numbers.size)}"))

    var expected = house([])
    for id, n in numbers {
      expected.add_door(gaps[n].door("d{n}"))
      expected.swing_door(id, gaps[n].open)
    }

    expect world == expected
  }
}
