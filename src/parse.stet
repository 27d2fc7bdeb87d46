// Reads the arguments of each command, and checks every number's range.
import ./refusal { Refusal }
import ./space { Bounds, Coordinate, Point, max_coordinate }

const max_name_size = 64

pub data NewRoom { name: Text, bounds: Bounds }

// room NAME X Y Z X Y Z
pub fn room(words: [Str]) -> NewRoom {
  [name, x1, y1, z1, x2, y2, z2] = words else fail Refusal.wrong_arguments
  bounds = Bounds.between(point(x1, y1, z1), point(x2, y2, z2)) else fail Refusal.flat_room
  NewRoom { name: new_name(name), bounds }
}

fn new_name(word: Str) -> Text {
  is_plain = word.bytes.all(byte => byte.is_letter() or byte.is_digit() or byte is '_' | '-' | '.')
  if not is_plain or word.size > max_name_size { fail Refusal.bad_name }
  word
}

fn point(x: Str, y: Str, z: Str) -> Point {
  Point { x: coordinate(x), y: coordinate(y), z: coordinate(z) }
}

fn coordinate(meters: Str) -> Coordinate {
  thousandths(meters, -max_coordinate, max_coordinate) else fail Refusal.bad_position
}

// Reads a number to the nearest thousandth. Returns none unless that's in `low..=high`.
fn thousandths(word: Str, low: Int, high: Int) -> Int? {
  require low <= high

  ((try word.to_float()) * 1000.0).round().to_int(low, high)
}
