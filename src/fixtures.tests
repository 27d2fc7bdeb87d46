// Helpers that the tests of several modules share.
import ./space { Bounds, Point }
import ./world { Decibels, NewDoor, Percent, Place, Source, World }

// A point, in meters.
pub fn point(x: Int, y: Int, z: Int = 1) -> Point {
  Point { x: i32(x * 1000), y: i32(y * 1000), z: i32(z * 1000) }
}

// A room on the ground, 3 m high.
pub fn box(west: Int, south: Int, east: Int, north: Int) -> Bounds {
  Bounds { low: point(west, south, 0), high: point(east, north, 3) }
}

pub fn new_door(name: Str, a: Str, b: Str, at: Point, closed_loss: Decibels = 20) -> NewDoor {
  NewDoor { name, rooms: (a, b), at, opening: Bounds.around(at, at), closed_loss }
}

// A row of 10 m rooms that runs east, with doors along the line where y is 5.
pub fn corridor(room_count: Int) -> World {
  var world = World()
  for n in 0..room_count {
    world.add_room("r{n}", box(n * 10, 0, n * 10 + 10, 10))
    if n > 0 {
      world.add_door(new_door("d{n - 1}", "r{n - 1}", "r{n}", point(n * 10, 5)))
    }
  }

  world
}

// Generated houses have two rows of three rooms, and each room is 10 m square:
//     3 4 5
//     0 1 2
pub type HouseMeters = Int where 0 <= it <= 10
pub type RoomNumber = Int where 0 <= it < 6
pub type WallNumber = Int where 0 <= it < 7
pub type DoorNumber = Int where 0 <= it < 10  // for a house with ten doors

const walls = [(0, 1), (1, 2), (3, 4), (4, 5), (0, 3), (1, 4), (2, 5)]

pub data Spot { room: RoomNumber, x: HouseMeters, y: HouseMeters }

pub data Gap {
  wall: WallNumber,
  along: HouseMeters,
  closed_loss: Decibels,
  open: Percent,
  size: Reach? = none,
}

// How many meters an opening goes to either side of its point, up to the ends of its wall.
pub data Reach { back: HouseMeters, forward: HouseMeters, is_tall: Bool }

fn Gap.point(self, along: Int, height: Int) -> Point {
  (a, b) = walls[@wall]
  (x, y) = (b % 3 * 10, b / 3 * 10)
  if b == a + 1 { point(x, y + along, height) } else { point(x + along, y, height) }
}

pub fn Gap.door(self, name: Str) -> NewDoor {
  (a, b) = walls[@wall]
  door = new_door(name, "r{a}", "r{b}", @point(@along, 1), @closed_loss)
  Reach { back, forward, is_tall } = @size else return door
  low = @point(max(@along - back, 0), 1 - Int(is_tall))
  high = @point(min(@along + forward, 10), 1 + Int(is_tall))
  NewDoor { ..door, opening: Bounds { low, high } }
}

pub fn Spot.place(self) -> Place {
  Place { room: @room, at: point(@room % 3 * 10 + @x, @room / 3 * 10 + @y) }
}

pub fn Spot.source(self) -> Source { Source { rooms: [@room], at: @place().at } }

pub fn house(gaps: [Gap]) -> World {
  var world = World()
  for n in 0..6 {
    (x, y) = (n % 3 * 10, n / 3 * 10)
    world.add_room("r{n}", box(x, y, x + 10, y + 10))
  }

  for id, gap in gaps {
    world.add_door(gap.door("d{id}"))
    world.swing_door(id, gap.open)
  }

  world
}

// Generated blocks are eight 10 m cubes around the origin. A room's number has a bit for each axis.
pub type CubeNumber = Int where 0 <= it < 8
pub type Axis = Int where 0 <= it < 3

// The point in a cube that's this many meters from the origin along each axis.
pub fn in_cube(cube: CubeNumber, meters: [Int; 3]) -> Point {
  signs = [1, 2, 4].map(bit => if (cube & bit) == 0 { -1 } else { 1 })
  point(signs[0] * meters[0], signs[1] * meters[1], signs[2] * meters[2])
}

// A door in a wall or a floor, at a point where two, four or all eight of the rooms meet. One with
// a size reaches from there to 6 m from the origin.
pub data Hatch {
  cube: CubeNumber,
  axis: Axis,
  is_at_edge: [Bool; 3],
  open: Percent,
  has_size: Bool,
}

pub fn block(hatches: [Hatch]) -> World {
  var world = World()
  for cube in 0..8 {
    bounds = Bounds.between(point(0, 0, 0), in_cube(cube, [10, 10, 10])) else panic("it's a cube")
    world.add_room("r{cube}", bounds)
  }

  for id, hatch in hatches {
    var meters = [0, 0, 0]
    for axis in 0..3 {
      if axis != hatch.axis and not hatch.is_at_edge[axis] { meters[axis] = 5 }
    }

    (a, b) = (hatch.cube, hatch.cube ^ (1 << hatch.axis))
    var door = new_door("d{id}", "r{a}", "r{b}", in_cube(a, meters)), corner = [6, 6, 6]
    corner[hatch.axis] = 0
    if hatch.has_size { door.opening = Bounds.around(door.at, in_cube(a, corner)) }
    world.add_door(door)
    world.swing_door(id, hatch.open)
  }

  world
}

// A lattice is 3 by 3 by 2 rooms, each a 2 m cube, with a pane in each of the 33 sides that they
// share. Everything is on whole meters, so straight lines often run along walls and touch edges.
pub type LatticeMeters = Int where 0 <= it <= 2
pub type Pane = whole | part(corners: [LatticeMeters; 4]) | shut(loss: LatticeMeters)

pub fn lattice(panes: [Pane]) -> World {
  var world = World(), count = 0
  for n in 0..18 {
    low = [n % 3 * 2, n / 3 % 3 * 2, n / 9 * 2]
    world.add_room("r{n}", Bounds.around(moved(low, 0, [0, 0, 0]), moved(low, 0, [2, 2, 2])))
    for axis in 0..3 {
      if low[axis] == 0 { continue }
      reach: [LatticeMeters; 4] = if panes[count] is :part(corners) {
        corners
      } else {
        [0, 0, 2, 2]
      }

      at = moved(low, axis, [0, reach[0], reach[1]])
      opening = Bounds.around(at, moved(low, axis, [0, reach[2], reach[3]]))
      loss = if panes[count] is :shut(decibels) { decibels } else { 20 }
      door = new_door("d{count}", "r{n}", "r{n - [1, 3, 9][axis]}", at, loss)
      world.add_door(NewDoor { ..door, opening })
      if panes[count] is :shut(_) { world.swing_door(count, 0) }
      count += 1
    }
  }

  world
}

// The first of the steps is along `axis`.
fn moved(from: [Int; 3], axis: Axis, steps: [Int; 3]) -> Point {
  meters = [0, 1, 2].map(n => from[n] + steps[(n + 3 - axis) % 3])
  point(meters[0], meters[1], meters[2])
}

pub fn lattice_points() -> List<Point> {
  List.filled_by(7 * 7 * 5, n => point(n % 7, n / 7 % 7, n / 49))
}
