// What a scene uses to play a game on the server, and to read its replies. Each game is a
// connection, which stays open. A send takes 100 ms of the scene's time.
import server/scenarios { write_bytes }
import ../space { Point }
import ../world { Door, World }

// Returns the lines that come back.
pub fn send(lines: [Str], game: Str = "game") -> List<Text> {
  reply = write_bytes(game, lines.join("\n") + "\n", 1s).bytes().utf8_lossy()
  reply.lines().map(line => "{line}")
}

pub fn expect_ok(lines: [Str], game: Str = "game") {
  expect send(lines, game) == List<Text>.filled(lines.size, "ok")
}

pub fn expect_refused(reason: Str, line: Str) { expect send([line]) == ["error {reason} {line}"] }

// Sends a world's rooms and doors. The rooms have to be named r0, r1 and so on.
pub fn build(world: World, game: Str = "game") {
  expect_ok(lines_that_build(world).map(line => line[..]), game)
}

pub fn lines_that_build(world: World) -> List<Text> {
  var lines = world.rooms.map(
    room => "room {room.name} {in_meters(room.bounds.low)} {in_meters(room.bounds.high)}"
  )
  for door in world.doors {
    lines.push(door_line(door))
    lines.push("open {door.name} {door.open}")
  }

  lines
}

pub fn door_line(door: Door) -> Text {
  (rooms, low, high) = ("r{door.rooms.0} r{door.rooms.1}", door.opening.low, door.opening.high)
  line = "door {door.name} {rooms} {in_meters(door.at)} {door.closed_loss}"
  if low == high { line } else { "{line} {in_meters(high)} {in_meters(low)}" }
}

pub fn in_meters(point: Point) -> Text { "{point.x}e-3 {point.y}e-3 {point.z}e-3" }

// The terms of a call are its importance and its deadline.
pub const cue = "navigation 1000"
pub const relaxed = "background 1000"
pub const hurried = "background 0"

// The lines of a frame whose only call is named `sound`.
pub fn question(listener: Str, sound: Str, terms: Str, facing: Int = 0) -> Text {
  "ask sound {terms} {sound}\nframe {listener} {facing}"
}

// Asks about one sound, in a frame of its own, and returns the reply.
pub fn ask(
  listener: Str,
  sound: Str,
  terms: Str = cue,
  facing: Int = 0,
  game: Str = "game",
) -> Text {
  replies = send([question(listener, sound, terms, facing)], game)
  expect replies[1..] == ["done"]
  replies[0]
}

// The figures of a cue.
pub fn hear(listener: Str, sound: Str) -> Text { figures(ask(listener, sound)) }

// The figures of a hurried sound, which has to get an earlier answer.
pub fn hear_earlier(listener: Str, sound: Str, facing: Int = 0) -> Text {
  reply = ask(listener, sound, hurried, facing)
  expect field(reply, "status") == "earlier"
  figures(reply)
}

// Asks about all of these sounds in one frame, and returns a reply for each.
pub fn ask_all(ear: Point, sounds: [Point], terms: Str = cue, game: Str = "game") -> List<Text> {
  var lines = ""
  for n, sound in sounds { lines.add("ask s{n} {terms} {in_meters(sound)}\n") }
  var replies = send([lines + "frame {in_meters(ear)} 0"], game)
  expect replies.pop() == "done" and replies.size == sounds.size
  replies
}

// A reply's azimuth, elevation, loudness, delay, muffling and door.
pub fn figures(reply: Str) -> Text {
  names = ["azimuth", "elevation", "loudness", "delay", "muffling", "door"]
  names.filter_map(name => field(reply, name)).join(" ")
}

pub fn field(reply: Str, name: Str) -> Str? { (try reply.cut_text(" {name}=").1).cut(' ').0 }

pub fn number(reply: Str, name: Str) -> F64 {
  field(reply, name)?.to_float() else panic("{name} is missing")
}
