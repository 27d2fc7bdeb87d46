part of sight

// Why `first_door` is right. Each entry is the end of a real sightline. And once every entry has
// been followed, any sightline is matched, room by room, by entries that are no later.

spec fn is_real(world: World, listener: Place, sound: Point, entry: Entry) -> Bool {
  opaque
  any line: Sightline { ends_with(world, listener, sound, line, entry) }
}

spec fn ends_with(
  world: World,
  listener: Place,
  sound: Point,
  line: Sightline,
  entry: Entry,
) -> Bool {
  room_after(world, listener, sound, line.passes) == entry.room
    and line.passes.first()?.door == entry.first_door
    and if line.passes.last() is some(pass) {
      pass.share == crossing.share_at(listener.at, sound, entry.mark)
    } else {
      entry.mark == 0
    }
}

proof fn line_is_real(world: World, listener: Place, sound: Point, line: Sightline, entry: Entry) {
  require ends_with(world, listener, sound, line, entry)
  claim is_real(world, listener, sound, entry)
}

proof fn step_is_real(
  world: World,
  listener: Place,
  sound: Point,
  entry: Entry,
  id: DoorId,
  next: Entry,
) {
  require is_real(world, listener, sound, entry), id < world.doors.size
  require world.doors[id].joins(entry.room)
  require entry.mark_in(world.doors[id], listener.at, sound) == next.mark
  require next.room == world.doors[id].other_side(entry.room)
  require next.first_door == (entry.first_door else id)
  claim is_real(world, listener, sound, next)

  pass = Pass { door: id, share: crossing.share_at(listener.at, sound, next.mark) }
  prove every line: Sightline {
    if ends_with(world, listener, sound, line, entry) { is_real(world, listener, sound, next) }
  } by {
    line_is_real(world, listener, sound, Sightline { passes: line.passes + [pass] }, next)
  }
}

spec fn leads_to(world: World, ear: Point, sound: Point, entry: Entry, next: Entry) -> Bool {
  opaque
  any door in world.doors {
    door.joins(entry.room)
      and door.other_side(entry.room) == next.room
      and entry.mark_in(door, ear, sound) == next.mark
  }
}

spec fn reach(entries: [Entry], room: Int, mark: Int) -> Bool {
  any entry in entries { entry.room == room and entry.mark <= mark }
}

// True if the start, and every way on from a followed entry, is matched by one that's no later.
spec fn misses_nothing(
  world: World,
  listener: Place,
  sound: Point,
  followed: [Entry],
  waiting: [Entry],
) -> Bool {
  (reach(followed, listener.room, 0) or reach(waiting, listener.room, 0))
    and every done in followed {
      every next: Entry {
        if leads_to(world, listener.at, sound, done, next) {
          reach(followed, next.room, next.mark) or reach(waiting, next.room, next.mark)
        }
      }
    }
}

proof fn view_is_followed(world: World, listener: Place, source: Source, followed: [Entry]) {
  require misses_nothing(world, listener, source.at, followed, [])
  claim if is_in_plain_view(world, listener, source) {
    any done in followed { source.rooms.has(done.room) }
  }

  prove every line: Sightline {
    if room_after(world, listener, source.at, line.passes) is some(room) {
      any done in followed { done.room == room }
    }
  } by {
    line_is_followed(world, listener, source.at, followed, line.passes)
  }
}

proof fn line_is_followed(
  world: World,
  listener: Place,
  sound: Point,
  followed: [Entry],
  passes: [Pass],
) {
  require misses_nothing(world, listener, sound, followed, [])
  claim if room_after(world, listener, sound, passes) is some(room) {
    share_after(passes).whole > 0 and any done in followed {
      done.room == room
        and crossing.share_at(listener.at, sound, done.mark).is_at_most(share_after(passes))
    }
  }

  if passes.last() is some(pass) and room_after(world, listener, sound, passes) is some(room) {
    earlier = passes[..passes.size - 1]
    line_is_followed(world, listener, sound, followed, earlier)
    prove every done in followed {
      if done.room == room_after(world, listener, sound, earlier)
          and crossing.share_at(listener.at, sound, done.mark).is_at_most(share_after(earlier)) {
        any other in followed {
          other.room == room
            and crossing.share_at(listener.at, sound, other.mark).is_at_most(pass.share)
        }
      }
    } by {
      pass_is_followed(world, listener, sound, followed, done, pass)
    }
  }
}

proof fn pass_is_followed(
  world: World,
  listener: Place,
  sound: Point,
  followed: [Entry],
  done: Entry,
  pass: Pass,
) {
  require misses_nothing(world, listener, sound, followed, []), followed.has(done)
  require pass.door < world.doors.size

  spec door = world.doors[pass.door]

  require door.joins(done.room), door.loss() == 0, not door.opening.is_point()
  require crossing.is_in_opening_at(listener.at, door.opening, sound, pass.share)
  require crossing.share_at(listener.at, sound, done.mark).is_at_most(pass.share)

  claim any other in followed {
    other.room == door.other_side(done.room)
      and crossing.share_at(listener.at, sound, other.mark).is_at_most(pass.share)
  }

  prove pass.share.whole > 0
  prove done.mark_in(door, listener.at, sound) is some(mark)
    and crossing.share_at(listener.at, sound, mark).is_at_most(pass.share)
    and leads_to(world, listener.at, sound, done, Entry {
      ..done,
      room: door.other_side(done.room),
      mark,
    })
}

spec fn is_clear(world: World, listener: Place, sound: Point, id: DoorId) -> Bool {
  world.doors.get(id) is some(door)
    and door.joins(listener.room)
    and door.loss() == 0
    and not door.opening.is_point()
    and crossing.is_straight(listener.at, door.opening, sound)
}

// A sound is seen through a door of the listener's room, whose opening the straight line touches.
pub proof fn first_door_is_clear(world: World, listener: Place, source: Source, id: DoorId) {
  claim if is_seen_through(world, listener, source, id) { is_clear(world, listener, source.at, id) }

  prove every line: Sightline {
    if line.passes.first()?.door == id
        and room_after(world, listener, source.at, line.passes) is not none {
      is_clear(world, listener, source.at, id)
    }
  } by {
    first_pass_is_clear(world, listener, source.at, line.passes)
  }
}

proof fn first_pass_is_clear(world: World, listener: Place, sound: Point, passes: [Pass]) {
  require passes.size > 0, room_after(world, listener, sound, passes) is not none
  claim is_clear(world, listener, sound, passes[0].door)

  if passes.size > 1 {
    first_pass_is_clear(world, listener, sound, passes[..passes.size - 1])
  }
}

// Whatever is in plain view after doors close or are removed was in plain view before.
pub proof fn closing_reveals_nothing(before: World, after: World, listener: Place, source: Source) {
  require paths.only_closes_or_removes(before, after)
  claim if is_in_plain_view(after, listener, source) { is_in_plain_view(before, listener, source) }

  prove every line: Sightline {
    if room_after(after, listener, source.at, line.passes) is some(room)
        and source.rooms.has(room) {
      is_in_plain_view(before, listener, source)
    }
  } by {
    line_was_clear(before, after, listener, source.at, line.passes)
  }
}

// The same passes, with the ids that their doors had `before`.
spec fn former_passes(before: World, after: World, passes: [Pass]) -> [Pass] {
  pass = passes.last() else return []
  door = after.doors.get(pass.door) else return []
  former = before.doors.find_where(was => paths.closes_to(was, door)) else return []
  former_passes(before, after, passes[..passes.size - 1]) + [Pass { ..pass, door: former }]
}

proof fn line_was_clear(
  before: World,
  after: World,
  listener: Place,
  sound: Point,
  passes: [Pass],
) {
  require paths.only_closes_or_removes(before, after)

  spec same = former_passes(before, after, passes)
  claim if room_after(after, listener, sound, passes) is some(room) {
    room_after(before, listener, sound, same) == room and share_after(same) == share_after(passes)
  }

  if passes.size > 0 {
    line_was_clear(before, after, listener, sound, passes[..passes.size - 1])
  }
}
