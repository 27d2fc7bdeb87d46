part of talk

// What each command does to a game's world, its waiting calls and its answers. One spec function
// says all three for a command, just above the code that carries it out.

type Command = room | door | open | close | remove | ask | frame

fn Game.run(
  edit self,
  edit connection: Connection,
  command: Command,
  arguments: [Str],
  now: MonotonicTime,
) {
  spec door = (old @world).doors.find_where(door => door.name == arguments.first())
  claim match command {
    :room => fails Refusal or @has_added_room(old self)
    :door => fails Refusal or @has_added_door(old self)
    :open | :close if door is some(id) and percent_asked_for(command, arguments) is some(open) =>
      @has_swung_door(old self, id, open, now)
    :remove if door is some(id) and arguments.size == 1 => @has_removed_door(old self, id, now)
    :open | :close | :remove => fails Refusal
    :ask => fails Refusal
      or (last parse.ask(arguments, _) returned call and @has_added_call(old self, call))
    :frame => identical(@world, old @world) and @calls.is_empty()
  }

  // The claims of `run_frame` say what a frame replies, and which answers it keeps.
  claim Game.run_frame.calls.size == Int(command is :frame)

  // A refused line changes nothing, except that a frame still drops its calls.
  claim if fails Refusal(_) {
    if command is :frame { identical(@answers, old @answers) } else { identical(self, old self) }
  }

  match command {
    :room => @add_room(parse.room(arguments))
    :door => @add_door(parse.door(arguments))
    :open => @swing_door(parse.open(arguments), now)
    :close => @swing_door(parse.close(arguments), now)
    :remove => @remove_door(@world.door_named(parse.remove(arguments)), now)
    :ask => return @add_call(parse.ask(arguments, now))
    :frame => {
      unsent = @run_frame(edit connection, arguments)
      return connection.send(unsent)
    }
  }

  connection.send("ok\n")
}

// `room` leaves the doors, the calls and the answers alone.
spec fn Game.has_added_room(self, before: Game) -> Bool {
  @world.doors == before.world.doors
    and identical(@calls, before.calls)
    and identical(@answers, before.answers)
}

fn Game.add_room(edit self, room: parse.NewRoom) {
  @world.add_room(room.name, room.bounds)
  proof answers.closing_makes_none_louder(old @world, @world, @answers)
}

// `door` adds one door, and drops every answer.
spec fn Game.has_added_door(self, before: Game) -> Bool {
  @world.doors.size == before.world.doors.size + 1
    and identical(@calls, before.calls)
    and @answers.by_name.is_empty()
}

fn Game.add_door(edit self, door: NewDoor) {
  @world.add_door(door)
  @answers.note_door_added()
}

// `open` and `close` move the door that they name, and no other. Opening it further drops every
// answer, and closing it further outdates them.
spec fn Game.has_swung_door(
  self,
  before: Game,
  id: DoorId,
  open: Percent,
  now: MonotonicTime,
) -> Bool {
  was = before.world.doors.get(id) else return false
  @world.doors == before.world.doors.with_item_at(id, Door { ..was, open })
    and @world.rooms == before.world.rooms
    and (open > was.open or paths.only_closes_or_removes(before.world, @world))
    and identical(@calls, before.calls)
    and if open > was.open {
      @answers.by_name.is_empty()
    } else if open < was.open {
      answers.are_outdated(before.answers, @answers, now)
    } else {
      identical(@answers, before.answers)
    }
}

spec fn percent_asked_for(command: Command, arguments: [Str]) -> Percent? {
  match (command, arguments) {
    (:close, [_]) => 0
    (:open, [_]) => 100
    (:open, [_, word]) if parsed_int(word) is some(number) and 0 <= number <= 100 => number
    else => none
  }
}

fn Game.swing_door(edit self, swing: parse.Swing, now: MonotonicTime) {
  door = @world.door_named(swing.door)
  @answers.note_door_swung(@world.doors[door].open, swing.open, now)
  @world.swing_door(door, swing.open)
  proof answers.closing_makes_none_louder(old @world, @world, @answers)
}

// `remove` takes out the door that it names, and no other, and drops the answers that name it. The
// rest are outdated, and still name the doors that they did.
spec fn Game.has_removed_door(self, before: Game, id: DoorId, now: MonotonicTime) -> Bool {
  id < before.world.doors.size
    and @world.doors == before.world.doors.without(id)
    and @world.has_same_rooms_as(before.world)
    and paths.only_closes_or_removes(before.world, @world)
    and identical(@calls, before.calls)
    and answers.are_left_by_removal(before.answers, @answers, id, now)
    and every name, answer in @answers.by_name {
      before.answers.by_name.get(name) is some(was)
        and answer.door(@world) == was.door(before.world)
    }
}

fn Game.remove_door(edit self, id: DoorId, now: MonotonicTime) {
  require id < @world.doors.size

  @world.remove_door(id)
  proof answers.closing_makes_none_louder(old @world, @world, @answers)
  proof answers.renumbering_keeps_loudness(@world, @answers, id, now)
  @answers.note_door_removed(id, now)
}

// `ask` leaves its call waiting, as it was read, along with those before it.
spec fn Game.has_added_call(self, before: Game, call: Call) -> Bool {
  identical(@world, before.world)
    and @calls.get(call.name) == call
    and (every name, other in before.calls { @calls.get(name) == other })
    and identical(@answers, before.answers)
}

fn Game.add_call(edit self, call: Call) {
  if @calls.has(call.name) { fail Refusal.name_in_use }
  if @calls.size >= max_calls_per_frame { fail Refusal.too_many_calls }
  @calls.put(call.name, call)
}
