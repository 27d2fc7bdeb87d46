// Reads the arguments of each command, and checks every number's range.
import ./frame { Call, Importance }
import ./refusal { Refusal }
import ./space { Bounds, Coordinate, Point, Pose, max_coordinate }
import ./world { Decibels, NewDoor, Percent }

const max_name_size = 64

pub data NewRoom { name: Text, bounds: Bounds }

// room NAME X Y Z X Y Z
pub fn room(words: [Str]) -> NewRoom {
  [name, x1, y1, z1, x2, y2, z2] = words else fail Refusal.wrong_arguments
  bounds = Bounds.between(point(x1, y1, z1), point(x2, y2, z2)) else fail Refusal.flat_room
  NewRoom { name: new_name(name), bounds }
}

// door NAME ROOM ROOM X Y Z LOSS [X Y Z X Y Z]
pub fn door(words: [Str]) -> NewDoor {
  [name, a, b, x, y, z, loss, ..] = words else fail Refusal.wrong_arguments
  no_size = [x, y, z, x, y, z]
  corners = if words.size == 7 { no_size[..] } else { words[7..] }
  [x1, y1, z1, x2, y2, z2] = corners else fail Refusal.wrong_arguments
  NewDoor {
    name: new_name(name),
    rooms: (a, b),
    at: point(x, y, z),
    closed_loss: decibels(loss),
    opening: Bounds.around(point(x1, y1, z1), point(x2, y2, z2)),
  }
}

pub data Swing { door: Text, open: Percent }

// open DOOR [PERCENT]
pub fn open(words: [Str]) -> Swing {
  match words {
    [name] => Swing { door: name, open: 100 }
    [name, amount] => Swing { door: name, open: percent(amount) }
    else => fail Refusal.wrong_arguments
  }
}

// close DOOR
pub fn close(words: [Str]) -> Swing {
  [name] = words else fail Refusal.wrong_arguments
  Swing { door: name, open: 0 }
}

// remove DOOR
pub fn remove(words: [Str]) -> Text {
  [name] = words else fail Refusal.wrong_arguments
  name
}

// ask NAME IMPORTANCE DEADLINE X Y Z
pub fn ask(words: [Str], now: MonotonicTime) -> Call {
  claim if succeeds {
    result.name == words[0] and (result.importance is :navigation) == (words[1] == "navigation")
  }

  [name, importance, ms, x, y, z] = words else fail Refusal.wrong_arguments
  micros = thousandths(ms, 0, Int.max_value()) else fail Refusal.bad_deadline
  Call {
    name: new_name(name),
    importance: Importance.from_name(importance) else fail Refusal.bad_importance,
    deadline: now + micros * 1us,
    at: point(x, y, z),
  }
}

// frame X Y Z FACING
pub fn pose(words: [Str]) -> Pose {
  [x, y, z, degrees] = words else fail Refusal.wrong_arguments
  facing = degrees.to_float() else fail Refusal.bad_facing
  if not facing.is_finite() { fail Refusal.bad_facing }
  Pose { at: point(x, y, z), facing }
}

fn decibels(word: Str) -> Decibels {
  number = word.to_int() else fail Refusal.bad_loss
  Decibels.of(number) else fail Refusal.bad_loss
}

fn percent(word: Str) -> Percent {
  number = word.to_int() else fail Refusal.bad_percent
  Percent.of(number) else fail Refusal.bad_percent
}

fn new_name(word: Str) -> Text {
  is_plain = word.bytes.all(byte => byte.is_letter() or byte.is_digit() or byte is '_' | '-' | '.')
  if not is_plain or word.size > max_name_size { fail Refusal.bad_name }
  word
}

fn point(x: Str, y: Str, z: Str) -> Point {
  Point { x: coordinate(x), y: coordinate(y), z: coordinate(z) }
}

fn coordinate(meters: Str) -> Coordinate {
  i32(thousandths(meters, -max_coordinate, max_coordinate) else fail Refusal.bad_position)
}

// Reads a number to the nearest thousandth. Returns none unless that's in `low..=high`.
fn thousandths(word: Str, low: Int, high: Int) -> Int? {
  require low <= high

  ((try word.to_float()) * 1000.0).round().to_int(low, high)
}
