import ./fixtures { corridor, point }

const ear = Place { room: 0, at: point(5, 5) }

fn time(ms: Int) -> MonotonicTime { MonotonicTime.distant_past() + ms * 1ms }

// A call about the middle of one of the corridor's rooms.
fn ask(name: Str, importance: Importance, deadline_ms: Int, room: Int) -> Call {
  Call { name, importance, deadline: time(deadline_ms), at: point(room * 10 + 5, 5) }
}

data Reply { call: Call, outcome: Outcome }

// Runs a frame on a slow machine, where each step of searching takes a millisecond and covers
// about four rooms of the corridor.
fn run(edit frame: Frame, start_ms: Int = 0) -> List<Reply> {
  var replies = List<Reply>(), ms = start_ms
  loop {
    match frame.step(time(ms)) {
      :replied(call, outcome) => replies.push(Reply { call, outcome })
      :searched => ms += 1
      :finished => return replies
    }
  }
}

fn summary(replies: [Reply]) -> List<Text> {
  replies.map(reply => match reply.outcome {
    :fresh(_, is_late) => "{reply.call.name} {if is_late { "late" } else { "fresh" }}"
    :missed => "{reply.call.name} missed"
    :outside => "{reply.call.name} outside"
  })
}

fn first_frame(calls: [Call]) -> List<Reply> {
  world = corridor(40)
  var frame = Frame(world, ear, copy calls)
  run(edit frame)
}

test "navigation cues go first, and then the earliest deadline" {
  replies = first_frame([
    ask("rain", :background, 90, 1),
    ask("exit", :navigation, 80, 2),
    ask("fan", :background, 50, 50),
    ask("key", :navigation, 70, 3),
  ])
  expect summary(replies) == ["key fresh", "exit fresh", "fan outside", "rain fresh"]
}

test "a navigation cue is worked out past its deadline, and a background sound is not" {
  // The search passes the fan on its way to the exit, and has no time left to reach the wind.
  replies = first_frame([
    ask("wind", :background, 6, 39),
    ask("fan", :background, 6, 2),
    ask("exit", :navigation, 6, 30),
  ])
  expect summary(replies) == ["exit late", "wind missed", "fan late"]
}

test "a background sound stops searching in time to reply by its deadline" {
  rain = ask("rain", :background, 5, 0)
  expect rain.may_search(time(5) - 251us) and not rain.may_search(time(5) - 250us)
}

type Small = Int where 0 <= it <= 12

test "every call gets one reply, and navigation cues come first and fresh" (
  asks: [(Importance, Small, Small)],
) {
  var calls = List<Call>()
  for n, (importance, deadline_ms, distance) in asks {
    calls.push(ask("s{n}", importance, deadline_ms, distance * 3))
  }

  replies = first_frame(calls)
  expect replies.map(reply => reply.call.name).sorted() == calls.map(call => call.name).sorted()

  cue_count = calls.count(call => call.importance is :navigation)
  expect replies[..cue_count].all(
    reply => reply.call.importance is :navigation and reply.outcome is :fresh(_, _)
  )
}
