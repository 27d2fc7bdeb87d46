// Generated games, whose replies are compared with the slow model in ../model.tests.
import server/scenarios
import ../fixtures { CubeNumber, DoorNumber, Gap, Hatch, Spot, block, house, in_cube }
import ../main { with_server }
import ../model { arrivals, rooms_of_sound, rounding }
import ../space { Point }
import ../world { Percent, Place, World }
import ./client { ask_all, build, field, in_meters, number, send }
import ./levels { inside, sounds_all_over_a_block }

// Returns the next stop of each route that the reply could be for.
fn expect_the_loudest_route(reply: Str, world: World, ear: Place, sound: Point) -> List<Point> {
  all = arrivals(world, rooms_of_sound(world, sound).keys(), sound, ear)
  loudest = all.max_by(arrival => arrival.loudness)?.loudness else -1000.0
  if reply.starts_with("silent") {
    expect loudest < -120.0
  } else {
    expect (number(reply, "loudness") - loudest).abs() <= rounding
  }

  door = world.doors.find_where(door => door.name == field(reply, "door"))
  all
    .filter(arrival => arrival.door == door and arrival.loudness >= loudest - 2.0 * rounding)
    .filter_map(arrival => arrival.next_stop)
}

fn expect_to_point_at_its_door(
  reply: Str,
  world: World,
  ear: Place,
  facing: F64,
  sound: Point,
  stops: [Point],
) {
  door = world.doors.first_where(door => door.name == field(reply, "door"))
  expect (door is none) == rooms_of_sound(world, sound).has(ear.room)
  if door is some(named) {
    expect named.rooms.0 == ear.room or named.rooms.1 == ear.room
  }

  targets: List<model.Arrow> = if door is some(named) {
    stops.map(stop => model.shortest_way(ear.at, named.opening, stop).crossing)
  } else {
    [model.arrow(ear.at, sound)]
  }

  // A player who turns as they're told, and walks far enough, is within 2 cm of it.
  degrees = facing + number(reply, "azimuth")
  bearing = degrees.to_radians()
  expect targets.any(target => {
    (east, north) = (target[0], target[1])
    distance = east.hypot(north)
    (distance * bearing.sin() - east).hypot(distance * bearing.cos() - north) <= 20.0
      and (distance == 0.0 or model.degrees_off(degrees, number(reply, "elevation"), target) <= 0.1)
  })
}

test "a sound on any door, wall, floor or corner is heard as the model says" (
  hatches: [Hatch; 12],
  cube: CubeNumber,
) with scenarios {
  with_server(() => {
    (world, ear) = (block(hatches), Place { room: cube, at: in_cube(cube, [2, 7, 4]) })
    build(world)

    sounds = sounds_all_over_a_block()
    replies = ask_all(ear.at, sounds)
    for n, sound in sounds {
      stops = expect_the_loudest_route(replies[n], world, ear, sound)
      if replies[n].starts_with("heard") {
        expect_to_point_at_its_door(replies[n], world, ear, 0.0, sound, stops)
      }
    }
  })
}

type Hurry = cue | hurried | relaxed

// A door moves, and the player listens to two sounds, after walking somewhere else or not.
data Turn { door: DoorNumber, open: Percent, walks_to: Spot?, facing: i16, hurries: [Hurry; 2] }

test "a game that only reads the replies hears what the model does" (
  gaps: [Gap; 10],
  start: Spot,
  sounds: [Spot; 2],
  turns: [Turn; 6],
) with scenarios {
  with_server(() => {
    var world = house(gaps), ear = inside(start), last_replies = Map<Text, Text>()
    var stops = Map<Text, List<Point>>()
    build(world)
    for turn in turns {
      world.swing_door(turn.door, turn.open)
      if turn.walks_to is some(spot) { ear = inside(spot) }
      var lines = if turn.open == 0 {
        "close d{turn.door}\n"
      } else {
        "open d{turn.door} {turn.open}\n"
      }

      for n, hurry in turn.hurries {
        terms = match hurry {
          :cue => "navigation 0"
          :hurried => "background 0"
          :relaxed => "background 900"
        }

        lines.add("ask s{n} {terms} {in_meters(inside(sounds[n]).at)}\n")
      }

      replies = send([lines + "frame {in_meters(ear.at)} {turn.facing}"])
      expect replies.size == 4 and replies[0] == "ok" and replies[3] == "done"
      order = [0, 1].sorted_by(n => Int(turn.hurries[n]))
      for at, n in order {
        (name, reply, sound) = ("s{n}", replies[1 + at], inside(sounds[n]).at)
        expect reply.words().get(1) == name
        if field(reply, "status") is some("fresh" | "late") {
          stops[name] = expect_the_loudest_route(reply, world, ear, sound)
        } else {
          expect turn.hurries[n] is :hurried
        }

        if reply.starts_with("heard") {
          expect_to_point_at_its_door(reply, world, ear, F64(turn.facing), sound, stops[name])
        }

        if field(reply, "status") == "earlier" {
          for kept in ["loudness", "delay", "muffling", "door"] {
            expect field(reply, kept) == field(last_replies[name], kept)
          }
        }

        last_replies[name] = reply
      }
    }
  })
}
