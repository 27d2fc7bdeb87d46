// Sounds that the straight line reaches, through one opening or several.
import server/scenarios
import ../fixtures { Gap, Pane, Spot, house }
import ../main { with_server }
import ../model { rooms_of_sound }
import ./client { ask, ask_all, build, expect_ok, field, figures, hear, hurried, in_meters }
import ./levels { hall_and_kitchen, sized_home }

test "a sound in plain view comes straight, though a bent way is as short to the millimeter"
    with scenarios {
  with_server(() => {
    beside = "door beside hall kitchen 4 {each("2 1.5 20 4 0 0 4 3 3", "3 1.5 20")}"
    in_view = "door in_view hall kitchen 4 4 1.5 20 4 3.001 0 4 6 3"
    expect_ok(hall_and_kitchen + each([beside[..], in_view], [in_view, beside[..]]))
    expect hear("3.9 3 1.5", "8 3.06 1.5") == "89.2 0.0 -12.3 12.0 0.00 in_view"
  })
}

test "a background sound in plain view in the next room is heard with no time" with scenarios {
  with_server(() => {
    expect_ok(sized_home)
    reply = ask("3 3 1.5", "5 3 1.5", hurried)
    expect figures(reply) == "90.0 0.0 -6.0 5.8 0.00 kitchen_door"
    expect field(reply, "status") == "late"
  })
}

const open_hall: List<Str> = [
  "room a 0 0 0 4 20 3",
  "room b 4 0 0 8 20 3",
  "room c 8 0 0 12 20 3",
  "door ab a b 4 10 1.5 0 4 0 0 4 20 3",
  "door bc b c 8 10 1.5 0 8 0 0 8 20 3",
]

test "a cue in plain view two rooms away comes straight" with scenarios {
  with_server(() => {
    expect_ok(open_hall + [each("open bc", "close bc")])
    expect hear("3.9 1 1.5", "9 1 1.5") == "90.0 0.0 -14.2 14.9 0.00 ab"
    expect hear("4 1 1.5", "9 1 1.5") == "90.0 0.0 -14.0 14.6 0.00 ab"
    expect_ok(["remove bc"])
    expect ask("4 1 1.5", "9 1 1.5") == "silent sound status=fresh"
  })
}

test "plain view ends past an opening's edge, or at a door with any loss" with scenarios {
  with_server(() => {
    expect_ok(open_hall + ["room d 12 0 0 16 20 3", "door cd c d 12 3 1.5 20 12 1 0 12 5 2"])
    expect hear("3.9 1 1.5", "14 1 1.5") == "90.0 0.0 -20.1 29.4 0.00 ab"
    expect hear("3.9 1 1.5", "14 0.9 1.5") == "24.5 0.0 -26.4 60.8 0.26 ab"
    expect_ok(["open cd 50"])
    expect hear("3.9 1 1.5", "14 1 1.5") == "24.5 0.0 -36.4 60.6 0.58 ab"
  })
}

test "rooms that are joined all along their wall sound like one room" (
  others: [Gap; 8],
  ear: Spot,
  sound: Spot,
) with scenarios {
  with_server(() => {
    size = fixtures.Reach { back: 5, forward: 5, is_tall: true }
    join = Gap { wall: 0, along: 5, closed_loss: 20, open: 100, size }
    build(house(others[..] + [join]))
    expect_ok(["room both 0 0 0 20 10 3"], "one room")

    (from, to) = (Spot { ..ear, room: 0 }.place().at, Spot { ..sound, room: 1 }.place().at)
    in_one_room = ask(in_meters(from), in_meters(to), game: "one room")
    expect ask(in_meters(from), in_meters(to)).starts_with(in_one_room.cut_text("status").0)
  })
}

test "every sound in plain view is heard as if there were no walls" (panes: [Pane; 33], spot: u8)
    with scenarios {
  with_server(() => {
    (world, sounds) = (fixtures.lattice(panes), fixtures.lattice_points())
    ear = world.locate(sounds[spot % sounds.size]) else panic("a lattice has no gaps")
    build(world)
    expect_ok(["room all 0 0 0 6 6 4"], "no walls")

    replies = ask_all(ear.at, sounds)
    without_walls = ask_all(ear.at, sounds, game: "no walls")
    for n, sound in sounds {
      rooms = rooms_of_sound(world, sound).keys()
      doors = model.doors_in_view(world, rooms, sound, ear)
      if doors.is_empty() or rooms.has(ear.room) { continue }
      expect doors.map(id => "{figures(without_walls[n])} d{id}").has(figures(replies[n]))
    }
  })
}
