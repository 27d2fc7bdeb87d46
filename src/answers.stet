// What was worked out for each sound, and how long that may be reused as an earlier answer. All of
// the rules for keeping, outdating and dropping answers are here.
part proofs/answers

import ./paths { Walk }
import ./route { Route }
import ./sight
import ./space { Point }
import ./world { Door, DoorId, Percent, Place, Source, World }

// How long an answer may still be reused after a door closes any further, or is removed.
const reuse_after_change = 1s

// What was worked out for a source. It has no route if it can't be heard.
pub data Answer {
  listener: Place,
  source: Source,
  route: Route?,
  made: MonotonicTime,
  outdated: MonotonicTime? = none,  // when a door first changed after that
}

pub spec fn Answer.heard(self) -> Walk? { @route.map(route => route.walk()) }

pub spec fn Answer.door(self, world: World) -> Door? { world.doors.get(try @route?.entrance?.door) }

// What a new answer promises.
pub spec fn Answer.is_right(self, world: World) -> Bool {
  heard = @heard()
  straight = paths.start(@listener).to(@source.at)
  world.are_rooms_of_sound(@source.rooms, @source.at)
    and paths.is_loudest(world, @listener, @source, heard)
    and (not @source.rooms.has(@listener.room) or heard is none or heard == straight)
    and (@source.rooms.has(@listener.room)
      or not sight.is_in_plain_view(world, @listener, @source)
      or (heard is some(walk) and paths.is_unobstructed(world, @listener, @source, walk)))
}

// True if working the sound out again, for the same places, couldn't make it louder.
pub spec fn Answer.cannot_get_louder(self, world: World) -> Bool {
  paths.none_is_louder(world, @listener, @source, @heard())
}

// True if a sound from another room has a door of the listener's room as its entrance, and no other
// sound has one. Unlike `is_right`, this stays true as the world changes.
pub spec fn Answer.has_real_entrance(self, world: World) -> Bool {
  route = @route else return true
  if @source.rooms.has(@listener.room) {
    route.entrance is none
  } else {
    paths.enters_by_door(world, @listener, route.walk()) and route.walk().is_decided()
  }
}

// True if the listener and the source are in the rooms that this was worked out for.
pub spec fn Answer.fits_rooms(self, world: World, listener: Place, sound: Point) -> Bool {
  @listener.room == listener.room and world.are_rooms_of_sound(@source.rooms, sound)
}

// True unless a door changed after this was worked out, and a second or more ago.
pub spec fn Answer.is_recent_enough(self, now: MonotonicTime) -> Bool {
  changed = @outdated else return true
  now - changed < 1000ms
}

// The answer that one frame gave each sound.
pub type Answers { pub readonly by_name: Map<Text, Answer> = Map() }

pub fn Answers.new() -> Answers { Answers {} }

pub fn Answers.keep(edit self, name: Str, answer: Answer) { @by_name.put(name, answer) }

// A sound's answer can't be reused if a door changed too long ago. Nor can it once the listener or
// the source has changed rooms, since it would name the wrong door.
pub fn Answers.reusable(
  self,
  name: Str,
  listener: Place,
  source: Source,
  now: MonotonicTime,
) -> read Answer? {
  answer = try @by_name.get(name)
  if answer.outdated is some(since) and now - since >= reuse_after_change { return none }

  fits = answer.listener.room == listener.room
    and answer.source.rooms.all(room => source.rooms.has(room))
    and source.rooms.all(room => answer.source.rooms.has(room))
  if fits { answer } else { none }
}

// A new way through may make any sound louder. Reusing a quieter answer would make its sound jump
// up later, when no door had opened.
pub fn Answers.note_door_added(edit self) { @by_name.clear() }

// A door that opens further is a new way through too.
pub fn Answers.note_door_swung(edit self, from: Percent, to: Percent, now: MonotonicTime) {
  if to > from { @by_name.clear() }
  if to < from { @outdate(now) }
}

// An answer that names a removed door would point at what's now wall. The others stay.
pub fn Answers.note_door_removed(edit self, removed: DoorId, now: MonotonicTime) {
  claim are_left_by_removal(old self, self, removed, now)

  @by_name.retain((_, answer) => answer.route?.entrance?.door != removed)
  @renumber(removed)
  @outdate(now)
}

fn Answers.outdate(edit self, now: MonotonicTime) {
  claim are_outdated(old self, self, now)

  for _, edit answer in @by_name {
    invariant every name, was in old @by_name {
      @by_name.get(name) == if _rest.has(name) { was } else { was.after_change(now) }
    }

    answer.outdated = answer.outdated else now
  }
}

fn Answers.renumber(edit self, removed: DoorId) {
  claim every name: Text {
    @by_name.get(name) == (old @by_name).get(name)?.renumbered(removed)
  }

  for _, edit answer in @by_name {
    invariant every name, was in old @by_name {
      @by_name.get(name) == if _rest.has(name) { was } else { was.renumbered(removed) }
    }

    answer.route = answer.route?.after_removing(removed)
  }
}

// An answer has the time of the first change to any door, so a later one gives it no more time.
spec fn Answer.after_change(self, now: MonotonicTime) -> Answer {
  Answer { ..self, outdated: @outdated else now }
}

spec fn Answer.renumbered(self, removed: DoorId) -> Answer {
  Answer { ..self, route: @route?.after_removing(removed) }
}

// True if every answer is kept, and knows of a change.
pub spec fn are_outdated(before: Answers, after: Answers, now: MonotonicTime) -> Bool {
  every name: Text {
    after.by_name.get(name) == before.by_name.get(name)?.after_change(now)
  }
}

// True if just the answers that don't name the removed door are kept, renumbered and outdated.
pub spec fn are_left_by_removal(
  before: Answers,
  after: Answers,
  removed: DoorId,
  now: MonotonicTime,
) -> Bool {
  every name: Text {
    if before.by_name.get(name) is some(was) and was.route?.entrance?.door != removed {
      after.by_name.get(name) == was.renumbered(removed).after_change(now)
    } else {
      not after.by_name.has(name)
    }
  }
}
