import ./fixtures { box, point }

test "rooms may touch, but not overlap or share a name" {
  var world = World()
  world.add_room("hall", box(0, 0, 4, 4))
  world.add_room("kitchen", box(4, 0, 8, 4))
  expect world.add_room("closet", box(1, 1, 2, 2)) fails :rooms_overlap
  expect world.add_room("hall", box(8, 0, 9, 4)) fails :name_in_use
  expect world.rooms.size == 2
}

test "a floor belongs to the room above it, and a wall to the room that came first" {
  var world = World()
  world.add_room("hall", box(0, 0, 4, 4))
  world.add_room("kitchen", box(4, 0, 8, 4))
  world.add_room("attic", Bounds { low: point(0, 0, 3), high: point(8, 4, 5) })
  expect world.locate(point(5, 1))?.room == 1
  expect world.locate(point(8, 4, 0))?.room == 1
  expect world.locate(point(4, 1))?.room == 0
  expect world.locate(point(1, 1, 3))?.room == 2
  expect world.locate(point(9, 1)) is none
}

test "a world has a limited number of rooms" {
  var world = World()
  for i in 0..1024 { world.add_room("room{i}", box(i, 0, i + 1, 1)) }
  expect world.add_room("extra", box(0, 1, 1, 2)) fails :too_many_rooms
}
