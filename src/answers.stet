// What was worked out for each sound, and what becomes of it as the doors change.
import ./paths { Walk }
import ./route { Route }
import ./sight
import ./space { Point }
import ./world { Door, DoorId, Place, Source, World }

// It has no route if it can't be heard.
pub data Answer {
  listener: Place,
  source: Source,
  route: Route?,
  made: MonotonicTime,
  outdated: MonotonicTime? = none,  // when a door first changed after that
}

pub spec fn Answer.heard(self) -> Walk? { @route.map(route => route.walk()) }

pub spec fn Answer.door(self, world: World) -> Door? { world.doors.get(try @route?.opening?.door) }

// What a new answer promises.
pub spec fn Answer.is_right(self, world: World) -> Bool {
  heard = @heard()
  straight = paths.start(@listener).to(@source.at)
  world.are_rooms_of_sound(@source.rooms, @source.at)
    and paths.is_loudest(world, @listener, @source, heard)
    and (not @source.rooms.has(@listener.room) or heard is none or heard == straight)
    and (@source.rooms.has(@listener.room)
      or not sight.is_in_plain_view(world, @listener, @source)
      or (heard is some(walk) and paths.is_unobstructed(world, @listener, @source, walk)))
}

// True if working the sound out again, for the same places, couldn't make it louder.
pub spec fn Answer.cannot_get_louder(self, world: World) -> Bool {
  paths.none_is_louder(world, @listener, @source, @heard())
}

// True if a sound from another room has a door of the listener's room as its opening, and no other
// sound has one. Unlike `is_right`, this stays true as the world changes.
pub spec fn Answer.has_real_opening(self, world: World) -> Bool {
  route = @route else return true
  if @source.rooms.has(@listener.room) {
    route.opening is none
  } else {
    paths.enters_by_door(world, @listener, route.walk()) and route.walk().is_decided()
  }
}

// True if the listener and the source are in the rooms that this was worked out for.
pub spec fn Answer.fits_rooms(self, world: World, listener: Place, sound: Point) -> Bool {
  @listener.room == listener.room and world.are_rooms_of_sound(@source.rooms, sound)
}

// True unless a door changed after this was worked out, and a second or more ago.
pub spec fn Answer.is_recent_enough(self, now: MonotonicTime) -> Bool {
  changed = @outdated else return true
  now - changed < 1000ms
}

// The latest answer for each sound, by its name.
pub type Answers = Map<Text, Answer>

// A door has changed. That gives no more time to an answer that was outdated already.
pub fn outdate(edit answers: Answers, now: MonotonicTime) {
  claim only_outdates(old answers, answers, now)

  for _, edit answer in answers {
    invariant every name, was in old answers {
      answers.get(name) == if _rest.has(name) { was } else { was.after_change(now) }
    }

    answer.outdated = answer.outdated else now
  }
}

spec fn Answer.after_change(self, now: MonotonicTime) -> Answer {
  Answer { ..self, outdated: @outdated else now }
}

pub spec fn only_outdates(before: Answers, after: Answers, now: MonotonicTime) -> Bool {
  every name: Text { after.get(name) == before.get(name)?.after_change(now) }
}

// An answer that names a removed door would point at what's now wall. Every other answer stays, but
// is outdated.
pub fn forget_door(edit answers: Answers, removed: DoorId, now: MonotonicTime) {
  claim only_forgets_door(old answers, answers, removed, now)

  answers.retain((_, answer) => answer.route?.opening?.door != removed)
  spec kept = answers
  for _, edit answer in answers {
    invariant every name, was in kept {
      answers.get(name) == if _rest.has(name) { was } else { was.after_removing(removed) }
    }

    answer.route = answer.route?.after_removing(removed)
  }

  outdate(edit answers, now)
}

spec fn Answer.after_removing(self, removed: DoorId) -> Answer {
  Answer { ..self, route: @route?.after_removing(removed) }
}

pub spec fn only_forgets_door(
  before: Answers,
  after: Answers,
  removed: DoorId,
  now: MonotonicTime,
) -> Bool {
  every name: Text {
    if before.get(name) is some(was) and was.route?.opening?.door != removed {
      after.get(name) == was.after_removing(removed).after_change(now)
    } else {
      not after.has(name)
    }
  }
}

pub proof fn renumbering_keeps_loudness(
  world: World,
  answers: Answers,
  removed: DoorId,
  now: MonotonicTime,
) {
  claim every _, answer in answers {
    if answer.cannot_get_louder(world) {
      answer.after_removing(removed).after_change(now).cannot_get_louder(world)
    }
  }
}
