// Handles one game's connection: it reads each line, carries it out, and sends the reply.
part commands

import net
import tasks
import server/listener { Connection }
import ./answers { Answers }
import ./frame { Call, Frame, goes_before, is_fair, fresh_answer_has_real_entrance }
import ./line { LargeSearches, Line, Ticket }
import ./parse
import ./paths
import ./refusal { Refusal }
import ./report
import ./world { Door, DoorId, NewDoor, Percent, World }

const max_line_size = 512
const max_calls_per_frame = 1024

// Nearly all of a game's memory is its search. A small search fits in what the listener counts for
// each game. A larger one may need up to a game's whole limit, and has to wait in line for that.
const small_search_routes = 32_000
const small_game_memory = 16 << 20
const large_game_memory = 256 << 20

pub const options: listener.Options = listener.Options {
  shutdown_timeout: 4s,
  files_per_connection: 0,
  memory_per_connection: small_game_memory,
  limits: tasks.Limits { cpu: :per_slice(10s), memory: large_game_memory },
  // One long search makes its core look overloaded, and new games would then wait for seconds.
  // Heavy games have a line of their own.
  queues_new_callers: false,
}

// The listener gives games half of the memory, and the runtime starts to stop them at about two
// thirds. So large searches get an eighth.
pub fn line_for_large_searches(memory_limit: Size) -> Line {
  Line(memory_limit / 8 / large_game_memory)
}

// All that the server knows about a game. It's dropped when the connection ends.
type Game {
  world: World = World(),
  calls: Map<Text, Call> = Map(),  // by name, waiting for the next frame
  answers: Answers = Answers(),    // from the last frame, while they may be reused
}
  claim every name, call in @calls { call.name == name }
  claim every _, answer in @answers.by_name { answer.has_real_entrance(@world) }
  claim every _, answer in @answers.by_name { answer.cannot_get_louder(@world) }

pub fn handle_connection(edit connection: Connection) {
  claim never uses LargeSearches.join except [Game.run_frame]

  var game = Game {}
  loop {
    connection.mark_idle()  // A shutdown doesn't wait for a connection that is between requests.
    line = connection.read_line(max_line_size).utf8_lossy()
    words = line.words().list()
    first = words.first() else continue

    // The client may be speaking some other protocol, so this closes the connection.
    command = Command.from_name(first) else return connection.send("error unknown_command\n")

    // A frame writes straight to the socket, so any replies that `send` held back have to go first.
    if command is :frame { connection.flush() }
    game.run(edit connection, command, words[1..], Clock.monotonic()) catch Refusal(refusal) {
      connection.send("error {refusal.name} {words.join(" ")}\n")
    }

    // Even a refused frame ends this way, so that a game can always read up to `done`. If the next
    // frame has already arrived, `send` alone would hold these replies back during its search.
    if command is :frame {
      connection.send("done\n")
      connection.flush()
    }
  }
}

// Returns the replies that it hasn't sent yet.
fn Game.run_frame(edit self, edit connection: Connection, arguments: [Str]) -> List<u8> {
  // Each reply is worded for this frame's listener, from the doors as they are now, or else from
  // what the last frame kept.
  claim before report.line(world, pose, call, outcome) {
    identical(world, old @world)
      and (old @calls).get(call.name) == call
      and last parse.pose(arguments) returned given
      and identical(pose, given)
      and world.locate(pose.at) is some(place)
      and last Clock.monotonic returned now
      and is_fair(world, place, old @answers, call, outcome, now)
      and (if outcome.answer() is some(answer) { answer.has_real_entrance(world) } else { true })
  }

  // Each call gets one reply, in order of importance and deadline.
  claim before report.line(_, _, call, _) {
    every report.line(_, _, sooner, _) returned _ {
      sooner.name != call.name and not goes_before(call, sooner)
    }
  }

  claim if succeeds {
    every _, asked in old @calls {
      any report.line(_, _, call, _) returned _ { call == asked }
    }
  }

  // What's kept is the answer that each of this frame's sounds got, and nothing else.
  claim if succeeds {
    (every report.line(_, _, call, outcome) returned _ {
      @answers.by_name.get(call.name) == outcome.answer()
    }) and every name, _ in @answers.by_name { (old @calls).has(name) }
  }

  claim if fails Refusal(_) {
    identical(@answers, old @answers) and report.line never called
  }

  claim if fails Refusal(_) {
    parse.pose failed _ or (last parse.pose returned pose and @world.locate(pose.at) is none)
  }

  claim identical(@world, old @world) and @calls.is_empty()

  // Other games may be in line behind this one, so it never waits for its game to read.
  claim never uses network except [Net.write_some, Connection.wait_for]
  claim before Connection.wait_for(timeout: limit) { limit == 0s }

  calls = replace(edit @calls, Map()).values()  // A refused frame drops its calls too.
  pose = parse.pose(arguments)
  place = @world.locate(pose.at) else fail Refusal.listener_outside

  // Replies are sent in batches, but none waits for a search, and no cue for a background sound.
  var frame = Frame(@world, place, calls, replace(edit @answers, Answers())), replies = List<u8>()
  var max_routes: Size? = small_search_routes, ticket: Ticket? = none
  spec ordered = frame.calls
  prove every call in ordered { (old @calls).get(call.name) == call }
  prove ordered.all_distinct(call => call.name)
  prove every _, asked in old @calls { ordered.has(asked) }
  loop {
    invariant every name, answer in frame.given.by_name {
      answer.has_real_entrance(@world)
        and answer.cannot_get_louder(@world)
        and any call in ordered[..frame.answered] { call.name == name }
    }

    invariant every report.line(_, _, call, outcome) returned _ {
      ordered[..frame.answered].has(call) and frame.given.by_name.get(call.name) == outcome.answer()
    }

    invariant every asked in ordered[..frame.answered] {
      any report.line(_, _, call, _) returned _ { call == asked }
    }

    match frame.step(Clock.monotonic(), max_routes) {
      :replied(call, outcome) => {
        proof fresh_answer_has_real_entrance(@world, outcome)
        replies.extend(report.line(@world, pose, call, outcome))
        was_last_cue = call.importance is :navigation and not frame.has_cue_waiting()
        if was_last_cue { send_what_fits(connection, edit replies) }
      }
      :searched => send_what_fits(connection, edit replies)
      :needs_memory => {
        send_what_fits(connection, edit replies)
        if wait_in_line(edit ticket) { max_routes = none }
      }
      :finished => break
    }

    if ticket is not none and has_left(edit connection) { fail listener.EndReason.closed }
    if not tasks.yield_now() { fail listener.EndReason.aborted }
  }

  @answers = frame.into_answers()
  replies
}

// Returns true if it's this game's turn. Otherwise it only waits a moment, since the frame still
// has to reply to each background sound whose time runs out.
fn wait_in_line(edit ticket: Ticket?) -> Bool {
  if ticket is none { ticket = LargeSearches.join() }
  if ticket is some(held) and LargeSearches.is_admitted(held.number) { return true }
  _ = tasks.sleep(1ms)
  false
}

// A game that has only closed its sending side counts too, since TCP doesn't say which it did.
fn has_left(edit connection: Connection) -> Bool {
  connection.wait_for(tasks.Notify.new(), 0s, () => false) is :peer_closed
}

fn send_what_fits(connection: Connection, edit replies: List<u8>) {
  if replies.is_empty() { return }
  :sent(size) = Net.write_some(connection.socket, replies) else fail listener.EndReason.aborted
  replies.remove_range(0, size)
}

// The listener calls this whenever a connection ends, unless handle_connection returned normally.
pub fn send_goodbye(socket: net.Conn, reason: listener.EndReason) {
  match reason {
    :full => _ = Net.write(socket, "error server_full\n")
    :too_long => _ = Net.write(socket, "error line_too_long\n")
    :draining | :idle | :stopped(_) | :closed | :aborted => {}
  }
}
