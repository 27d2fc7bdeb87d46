// Words the reply to a call.
import ./acoustics
import ./answers { Answer, Answers }
import ./crossing
import ./frame { Call, Outcome }
import ./paths
import ./route { Route }
import ./sight
import ./space { Offset, Point, Pose }
import ./world { Door, Place, World }

pub type Loudness = Decimal(1)  // in decibels

pub fn line(world: World, pose: Pose, call: Call, outcome: Outcome) -> Text {
  // A sound is sent with the direction of the door that it names, and with its route's loudness.
  claim if outcome.answer() is some(answer) and answer.has_real_entrance(world) {
    if answer.route is some(route) {
      direction = pose.direction_of(aim(world, pose.at, call.at, route))
      (azimuth, elevation) = (fixed(direction.azimuth, 1), fixed(direction.elevation, 1))
      result.starts_with(
        "heard {call.name} azimuth={azimuth} elevation={elevation} loudness={loudness(route).text()} "
      )
    }
  }

  claim match outcome {
    :fresh(answer, false) => result == "{describe(world, pose, call, answer)} status=fresh\n"
    :fresh(answer, true) => result == "{describe(world, pose, call, answer)} status=late\n"
    :earlier(answer, age) => {
      age_ms = fixed(age.float_seconds() * 1000.0, 1)
      result == "{describe(world, pose, call, answer)} status=earlier age={age_ms}\n"
    }
    :missed => result == "missed {call.name}\n"
    :outside => result == "outside {call.name}\n"
  }

  match outcome {
    :fresh(answer, is_late) => {
      status = if is_late { "late" } else { "fresh" }
      "{describe(world, pose, call, answer)} status={status}\n"
    }
    :earlier(answer, age) => {
      age_ms = fixed(age.float_seconds() * 1000.0, 1)
      "{describe(world, pose, call, answer)} status=earlier age={age_ms}\n"
    }
    :missed => "missed {call.name}\n"
    :outside => "outside {call.name}\n"
  }
}

// The direction is always from where the listener is now, even if the answer is an earlier one.
fn describe(world: World, pose: Pose, call: Call, answer: Answer) -> Text {
  claim if answer.route is none { result == "silent {call.name}" }
  claim if answer.route?.entrance is some(entrance) {
    result.ends_with(" door={world.doors[entrance.door].name}")
  }

  route = answer.route else return "silent {call.name}"
  direction = pose.direction_of(route.apparent_position(world, pose.at, call.at))
  straight_length = answer.listener.at.distance_to(answer.source.at)
  muffling = acoustics.muffling(route.length, straight_length, route.door_loss)

  var text = "heard {call.name}"
  text.add(" azimuth={fixed(direction.azimuth, 1)} elevation={fixed(direction.elevation, 1)}")
  text.add(" loudness={loudness(route).text()}")
  text.add(" delay={fixed(acoustics.delay_ms(route.length), 1)} muffling={fixed(muffling, 2)}")
  if route.entrance is some(entrance) { text.add(" door={world.doors[entrance.door].name}") }
  text
}

// The place that a sound's direction has to lead to.
spec fn aim(world: World, ear: Point, source: Point, route: Route) -> Offset {
  if route.entrance is some(first)
      and first.onward is :stops(next, beyond)
      and world.doors.get(first.door) is some(door) {
    if door.opening.holds(ear) {
      return ear.offset_to(if next == ear { beyond } else { next })
    }

    if door.opening.is_point() {
      ear.offset_to(door.at)
    } else {
      crossing.heading(ear, door.opening, next)
    }
  } else {
    ear.offset_to(source)
  }
}

// This is exact, so that rounding can't make a quieter route read as a louder one.
pub fn loudness(route: Route) -> Loudness {
  claim result.units == -route.attenuation

  Loudness.units(-route.attenuation)
}

// A sound anywhere in the opening of a door of the listener's room comes straight to them,
// whichever side they're on.
pub proof fn sound_on_a_door_comes_straight(world: World, answer: Answer, door: Door) {
  require answer.is_right(world)
  require world.doors.has(door),
    door.joins(answer.listener.room),
    door.opening.holds(answer.source.at)
  claim if answer.route is some(route) {
    route.entrance is none
      and route.door_loss == 0
      and route.length == answer.listener.at.distance_to(answer.source.at)
  } else {
    not paths.start(answer.listener).to(answer.source.at).is_audible()
  }

  paths.straight_is_loudest(world, answer.listener, answer.source)
}

// A sound from another room points through the opening of the door that it names, and never at the
// wall beside it, wherever the listener has moved to since it was worked out.
pub proof fn sound_points_through_its_door(world: World, route: Route, ear: Point, source: Point) {
  claim if route.entrance is some(first)
      and first.onward is :stops(next, _)
      and world.doors.get(first.door) is some(door) {
    place = route.apparent_position(world, ear, source)
    door.opening.holds(ear)
      or door.opening.holds_offset(ear, place)
      or (place == ear.offset_to(next) and crossing.is_straight(ear, door.opening, next))
  }
}

// A sound in plain view, however many rooms away, has the direction, the length and the loss that
// it would have with no walls in between.
pub proof fn plain_view_is_like_no_wall(world: World, answer: Answer) {
  spec ear = answer.listener.at
  spec sound = answer.source.at

  require answer.is_right(world), sight.is_in_plain_view(world, answer.listener, answer.source)

  claim answer.route is some(route)
    and route.length == ear.distance_to(sound)
    and route.door_loss == 0
    and route.apparent_position(world, ear, sound) == ear.offset_to(sound)

  acoustics.distance_alone_never_silences(ear.distance_to(sound))
  if answer.source.rooms.has(answer.listener.room) {
    paths.straight_is_loudest(world, answer.listener, answer.source)
  } else if answer.route?.entrance is some(first) {
    sight.first_door_is_clear(world, answer.listener, answer.source, first.door)
  }
}

// One frame's question about a sound, and all that the reply depended on.
pub spec data Asking {
  world: World,
  earlier: Answers,
  call: Call,
  outcome: Outcome,
  now: MonotonicTime,
}

// A sound gets an answer, new or earlier. Doors may then close or be removed, and rooms be added,
// and it's asked about again. Whichever kind of answer it then gets, it's sent as no louder, or
// stays silent.
pub proof fn closing_sends_nothing_louder(
  listener: Place,
  before: Asking,
  after: Asking,
  was: Answer,
) {
  // A game keeps these true in every frame.
  require every it in [before, after] {
    frame.is_fair(it.world, listener, it.earlier, it.call, it.outcome, it.now)
  }

  require every _, answer in before.earlier.by_name { answer.cannot_get_louder(before.world) }

  require paths.only_closes_or_removes(before.world, after.world)
  require before.outcome.answer() == was
  require if after.earlier.by_name.get(after.call.name) is some(kept) {
    kept.route?.attenuation == was.route?.attenuation
  }

  // Neither has moved since `was` was worked out, or been taken into a new room.
  spec at = was.source.at

  require was.listener == listener, before.call.at == at, after.call.at == at
  require after.world.locate(at) == before.world.locate(at)

  claim if after.outcome.answer()?.route is some(now) {
    was.route is some(route) and loudness(now) <= loudness(route)
  }

  if after.outcome is :fresh(now, _) {
    paths.closing_is_never_louder(before.world, after.world, listener, was.source, was.heard())
    paths.fewer_rooms_are_never_louder(after.world, listener, was.source, now.source, was.heard())
  }
}

// Rounding first keeps a tiny negative number from being written as -0.0.
fn fixed(number: F64, places: Int) -> Text { number.round_to(places).to_fixed(places) }
