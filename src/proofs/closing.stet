part of paths

// Why closing or removing a door is never louder. Each path that's left was there before, with the
// same length and no more loss.

// Whatever is heard after doors close or are removed was heard before, and at least as loudly.
pub proof fn closing_is_never_louder(
  before: World,
  after: World,
  listener: Place,
  source: Source,
  was: Walk?,
) {
  require only_closes_or_removes(before, after), none_is_louder(before, listener, source, was)
  claim none_is_louder(after, listener, source, was)

  sight.closing_reveals_nothing(before, after, listener, source)
  prove every path: DoorPath {
    if arrival(after, listener, path, source) is some(closed) {
      same = DoorPath { doors: former_ids(before, after, path.doors) }
      arrival(before, listener, same, source) is some(open) and open.is_as_loud_as(closed)
    }
  } by {
    closing_only_adds_loss(before, after, listener, path.doors)
  }
}

// The ids that these doors had `before`.
spec fn former_ids(before: World, after: World, doors: [DoorId]) -> [DoorId] {
  id = doors.last() else return []
  door = after.doors.get(id) else return []
  former = before.doors.find_where(was => closes_to(was, door)) else return []
  former_ids(before, after, doors[..doors.size - 1]) + [former]
}

proof fn closing_only_adds_loss(before: World, after: World, listener: Place, doors: [DoorId]) {
  require only_closes_or_removes(before, after)
  claim if walk(after, listener, doors) is some(closed) {
    walk(before, listener, former_ids(before, after, doors)) is some(open)
      and open.end == closed.end
      and open.entrance?.onward == closed.entrance?.onward
      and open.length == closed.length
      and open.loss <= closed.loss
  }

  if doors.size > 0 {
    closing_only_adds_loss(before, after, listener, doors[..doors.size - 1])
  }
}

// A sound that's in fewer rooms, such as one whose door was removed, is no louder.
pub proof fn fewer_rooms_are_never_louder(
  world: World,
  listener: Place,
  a: Source,
  b: Source,
  heard: Walk?,
) {
  require a.at == b.at, every room in b.rooms { a.rooms.has(room) }
  require none_is_louder(world, listener, a, heard)
  claim none_is_louder(world, listener, b, heard)
}
