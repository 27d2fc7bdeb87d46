part of paths

// What's true of every path: it enters by a door of the listener's room, its stops are on it, and
// it's no shorter than the straight line.

// A sound from another room has an entrance, which is a door of the listener's room.
pub proof fn arrives_through_a_door(world: World, listener: Place, source: Source, heard: Walk) {
  require is_loudest(world, listener, source, heard), not source.rooms.has(listener.room)
  claim enters_by_door(world, listener, heard)

  if heard.entrance is some(first) {
    sight.first_door_is_clear(world, listener, source, first.door)
  }

  prove every path: DoorPath {
    if arrival(world, listener, path, source) is some(whole) {
      enters_by_door(world, listener, whole)
    }
  } by {
    keeps_its_entrance(world, listener, path.doors)
  }
}

proof fn keeps_its_entrance(world: World, listener: Place, doors: [DoorId]) {
  claim if walk(world, listener, doors) is some(last) {
    last == start(listener) or enters_by_door(world, listener, last)
  }

  if doors.size > 0 { keeps_its_entrance(world, listener, doors[..doors.size - 1]) }
}

// The stops that a sound's direction is worked out from are where its path goes next. In plain
// view, both are the sound.
pub proof fn stops_are_on_the_path(world: World, listener: Place, source: Source, heard: Walk) {
  require is_loudest(world, listener, source, heard)
  claim if heard.entrance is some(first) and not is_unobstructed(world, listener, source, heard) {
    first.onward is :stops(next, beyond)
      and goes_on_to(world, listener, source, heard, next, beyond)
  }

  prove every path: DoorPath {
    if arrival(world, listener, path, source) == heard and heard.entrance is some(first) {
      first.onward is :stops(next, beyond)
        and goes_on_to(world, listener, source, heard, next, beyond)
    }
  } by {
    keeps_its_stops(world, listener, path.doors)
  }
}

proof fn keeps_its_stops(world: World, listener: Place, doors: [DoorId]) {
  claim if walk(world, listener, doors) is some(last) {
    match last.entrance?.onward {
      none => doors.size == 0
      some(:undecided(_, _)) => doors.size == 1
      some(:stops(next, beyond)) => {
        other = first_stop(world, next, doors)
        first_stop(world, none, doors) == next and other != next and beyond == (other else next)
      }
    }
  }

  if doors.size > 0 { keeps_its_stops(world, listener, doors[..doors.size - 1]) }
}

pub proof fn straight_is_loudest(world: World, listener: Place, source: Source) {
  require source.rooms.has(listener.room)

  spec straight = start(listener).to(source.at)
  claim is_loudest(world, listener, source, if straight.is_audible() { straight } else { none })

  prove arrival(world, listener, DoorPath { doors: [] }, source) == straight
  prove every path: DoorPath {
    if walk(world, listener, path.doors) is some(last) {
      straight.is_as_loud_as(last.to(source.at))
    }
  } by {
    is_no_shortcut(world, listener, path.doors, source.at)
  }
}

pub proof fn plain_view_is_loudest(world: World, listener: Place, source: Source, straight: Walk) {
  require is_unobstructed(world, listener, source, straight)
  claim is_loudest(world, listener, source, straight)

  prove every path: DoorPath {
    if walk(world, listener, path.doors) is some(last) {
      straight.is_as_loud_as(last.to(source.at))
    }
  } by {
    is_no_shortcut(world, listener, path.doors, source.at)
  }
}

pub proof fn is_no_shortcut(world: World, listener: Place, doors: [DoorId], point: Point) {
  claim if walk(world, listener, doors) is some(last) {
    last.loss >= 0 and listener.at.distance_to(point) <= last.to(point).length
  }

  if doors.size > 0 and walk(world, listener, doors) is some(last) {
    is_no_shortcut(world, listener, doors[..doors.size - 1], last.end.at)
    space.detour_is_no_shorter(listener.at, last.end.at, point)
  }
}

// A way through a first door is between the straight line and the way by the door's point. It's
// just the latter if the door has no size.
pub proof fn first_door_is_between(listener: Place, id: DoorId, door: Door, point: Point) {
  require door.opening.holds(door.at)

  spec length = start(listener).through(id, door).to(point).length
  spec by_its_point = listener.at.distance_to(door.at) + door.at.distance_to(point)
  claim listener.at.distance_to(point) <= length <= by_its_point
  claim if door.opening.is_point() { length == by_its_point }

  space.detour_is_no_shorter(listener.at, door.at, point)
}
