import ./fixtures { box, corridor, new_door, point }
import ./world { NewDoor }

pub const ear = Place { room: 0, at: point(5, 5) }

pub fn time(ms: Int) -> MonotonicTime { MonotonicTime.distant_past() + ms * 1ms }

// A call about the middle of one of the corridor's rooms.
pub fn ask(name: Str, importance: Importance, deadline_ms: Int, room: Int) -> Call {
  Call { name, importance, deadline: time(deadline_ms), at: point(room * 10 + 5, 5) }
}

pub data Reply { call: Call, outcome: Outcome }

// Runs a frame on a slow machine, where each step of searching takes a millisecond and covers
// about four rooms of the corridor.
fn run(edit frame: Frame, start_ms: Int = 0) -> List<Reply> {
  var replies = List<Reply>(), ms = start_ms
  loop {
    match frame.step(time(ms)) {
      :replied(call, outcome) => replies.push(Reply { call, outcome })
      :searched => ms += 1
      :needs_memory => panic("this frame has no limit")
      :finished => return replies
    }
  }
}

pub fn summary(replies: [Reply]) -> List<Text> {
  replies.map(reply => match reply.outcome {
    :fresh(_, is_late) => "{reply.call.name} {if is_late { "late" } else { "fresh" }}"
    :earlier(_, age) => "{reply.call.name} {age.ms()} ms old"
    :missed => "{reply.call.name} missed"
    :outside => "{reply.call.name} outside"
  })
}

pub data Game { world: World = corridor(40), answers: Answers = Answers() }

pub fn Game.play(
  edit self,
  calls: [Call],
  start_ms: Int = 0,
  listener: Place = ear,
) -> List<Reply> {
  var frame = Frame(@world, listener, copy calls, @answers)
  replies = run(edit frame, start_ms)
  @answers = frame.into_answers()
  replies
}

fn first_frame(calls: [Call]) -> List<Reply> {
  var game = Game {}
  game.play(calls)
}

test "navigation cues go first, and then the earliest deadline" {
  replies = first_frame([
    ask("rain", :background, 90, 1),
    ask("exit", :navigation, 80, 2),
    ask("fan", :background, 50, 50),
    ask("key", :navigation, 70, 3),
  ])
  expect summary(replies) == ["key fresh", "exit fresh", "fan outside", "rain fresh"]
}

test "calls with the same deadline are answered in the order that they were sent" {
  importance = each(Importance.all)
  calls = List.filled_by(40, n => ask("s{n * 7 % 40}", importance, 5, 0))
  expect first_frame(calls).map(reply => reply.call) == calls
}

test "a navigation cue is worked out past its deadline, and a background sound is not" {
  // The search passes the fan on its way to the exit, and has no time left to reach the wind.
  replies = first_frame([
    ask("wind", :background, 6, 39),
    ask("fan", :background, 6, 2),
    ask("exit", :navigation, 6, 30),
  ])
  expect summary(replies) == ["exit late", "wind missed", "fan late"]
}

test "a background sound stops searching in time to reply by its deadline" {
  rain = ask("rain", :background, 5, 0)
  expect rain.may_search(time(5) - 251us) and not rain.may_search(time(5) - 250us)
}

test "a sound in the listener's own room is never missed" {
  // It's farther than the door.
  clock = Call { ..ask("clock", :background, 0, 0), at: point(0, 0) }
  expect summary(first_frame([clock])) == ["clock late"]
}

test "a sound on a door of the listener's room is never missed, on either side" {
  var game = Game {}
  (room, bell) = (each(0, 1), Call { ..ask("bell", :background, 0, 0), at: point(10, 5) })
  listener = Place { room, at: point(room * 10 + 5, 5) }
  expect summary(game.play([bell], 0, listener)) == ["bell late"]
}

// Each wall of the corridor is taken away too, by a door whose point is in a corner.
fn open_corridor() -> World {
  var world = corridor(40)
  for n in 1..40 {
    door = new_door("gap{n}", "r{n - 1}", "r{n}", point(n * 10, 0))
    world.add_door(NewDoor { ..door, opening: box(n * 10, 0, n * 10, 10) })
  }

  world
}

test "a cue in plain view takes no searching, even after a call that did" {
  var world = open_corridor()
  world.add_room("side", box(10, 10, 20, 20))
  world.add_door(new_door("side", "r1", "side", point(15, 10)))
  hidden = Call { ..ask("hidden", :navigation, 1, 0), at: point(15, 15) }
  var frame = Frame(world, ear, [hidden, ask("exit", :navigation, 2, 39)], Answers())
  expect frame.step(time(0)) is :searched
  while frame.answered == 0 { _ = frame.step(time(0)) }
  expect frame.step(time(0)) is :replied(_, :fresh(_, false))
}

test "with no time, a far sound in plain view goes without, or else comes straight" {
  var game = Game { world: open_corridor() }
  fan = Call { ..ask("fan", :background, 0, 0), at: point(35, 9) }
  near = ask("clock", :background, 0, 1)
  expect summary(game.play([fan, near])) == ["fan missed", "clock late"]

  // The search for this cue passes the fan.
  game.world.swing_door(game.world.door_named("gap30"), 0)
  replies = game.play([fan, ask("exit", :navigation, 0, 30)])
  expect replies[1].outcome is :fresh(answer, true)
    and answer.route?.entrance?.onward == :stops(fan.at, fan.at)
}

test "a search that's too large waits, and background sounds still get their replies in time" {
  world = corridor(40)
  calls: List<Call> = [ask("exit", :navigation, 1, 20), ask("wind", :background, 50, 39)]
  var frame = Frame(world, ear, calls, Answers())
  expect frame.step(time(0), 2) is :searched
  expect frame.step(time(1), 2) is :needs_memory and frame.step(time(20), 2) is :needs_memory

  while frame.has_cue_waiting() { _ = frame.step(time(30)) }
  expect frame.step(time(49), 2) is :needs_memory
  expect frame.step(time(50), 2) is :replied(_, :missed)
}

type Small = Int where 0 <= it <= 12

test "every call gets one reply, and navigation cues come first and fresh" (
  asks: [(Importance, Small, Small)],
) {
  var calls = List<Call>()
  for n, (importance, deadline_ms, distance) in asks {
    calls.push(ask("s{n}", importance, deadline_ms, distance * 3))
  }

  replies = first_frame(calls)
  expect replies.map(reply => reply.call.name).sorted() == calls.map(call => call.name).sorted()

  cue_count = calls.count(call => call.importance is :navigation)
  expect replies[..cue_count].all(
    reply => reply.call.importance is :navigation and reply.outcome is :fresh(_, _)
  )
}

test "a sound that's too faint for its deadline stays missed, until it's once given more time" {
  var game = Game {}
  turns = [(2, "missed"), (2, "missed"), (2, "missed"), (50, "fresh"), (2, "ms old")]
  for n, (time_ms, ending) in turns {
    replies = game.play([ask("wind", :background, n * 100 + time_ms, 20)], n * 100)
    expect summary(replies)[0].ends_with(ending)
  }
}

test "a navigation cue hears a door close at once, even with no time" {
  var game = Game {}
  before = game.play([ask("exit", each(Importance.all), 5, 2)])
  game.world.swing_door(1, 0)
  after = game.play([ask("exit", :navigation, 0, 2)], 16)
  expect before[0].outcome is :fresh(answer, false) and answer.route?.door_loss == 0
  expect after[0].outcome is :fresh(answer, true) and answer.route?.door_loss == 20
}
