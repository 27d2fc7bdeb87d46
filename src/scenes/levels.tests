// The levels that several scenes play in, and the answers that several expect there.
import ../fixtures { Spot, point }
import ../space { Point }
import ../world { Place }

// The kitchen is east of the hall, and a gallery runs along the north of both.
pub const home: List<Str> = [
  "room hall 0 0 0 4 6 3",
  "room kitchen 4 0 0 10 6 3",
  "room gallery 0 6 0 10 8 3",
  "door kitchen_door hall kitchen 4 3 1.5 25",
  "door west_arch hall gallery 1 6 1.5 20",
  "door east_arch kitchen gallery 8 6 1.5 20",
]

pub const hall_and_kitchen: List<Str> = [home[0], home[1]]
pub const kitchen_door = home[3]

// The replies for a sound at 8 1 1.5, in the kitchen, heard from 2 1 1.5.
pub const heard_by_the_door =
  "heard sound azimuth=45.0 elevation=0.0 loudness=-17.3 delay=21.3 muffling=0.09 door=kitchen_door"

pub const heard_by_the_arch =
  "heard sound azimuth=-11.3 elevation=0.0 loudness=-24.7 delay=49.9 muffling=0.32 door=west_arch"

// The same house, where each door has an opening.
pub const sized_home: List<Str> = [
  home[0],
  home[1],
  home[2],
  "door kitchen_door hall kitchen 4 3 1.5 25 4 2.5 0 4 3.5 2",
  "door west_arch hall gallery 1 6 1.5 20 0 6 0 3 6 3",
  "door east_arch kitchen gallery 8 6 1.5 20 7 6 0 9 6 3",
]

// The figures there for the same sound, heard from 3 2 1.5.
pub const the_short_way = "63.4 0.0 -14.6 15.7 0.03 kitchen_door"
pub const the_long_way = "0.0 0.0 -22.9 40.8 0.32 west_arch"

// This is off the walls, so that there's no doubt about its room.
pub fn inside(spot: Spot) -> Place {
  Spot { ..spot, x: 1 + spot.x % 9, y: 1 + spot.y % 9 }.place()
}

// A point in each of a block's rooms, and in each wall, floor, edge and corner between them.
pub fn sounds_all_over_a_block() -> List<Point> {
  steps = [-5, 0, 5]
  List.filled_by(27, n => point(steps[n % 3], steps[n / 3 % 3], steps[n / 9]))
}
