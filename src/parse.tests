test "positions are read to the nearest millimeter, however a game prints its floats" {
  expect point("1.0004", "-2.9999999", "1e-05") == Point { x: 1000, y: -3000, z: 0 }
  expect coordinate("-100000") == -100_000_000
}

test "a position has to be a number within 100 km" {
  expect coordinate(each("100000.001", "-1e300", "NaN", "inf", "1,5", "")) fails :bad_position
}

test "a name is up to 64 plain characters" {
  expect new_name("Door_2.a-b") == "Door_2.a-b"
  expect new_name("x".repeat(64)).size == 64
  expect new_name("x".repeat(65)) fails :bad_name
  expect new_name(each("a=b", "café")) fails :bad_name
}

test "a room's corners may come in any order" {
  expect room(["a", "4", "0", "3", "0", "5", "0"]) == room(["a", "0", "0", "0", "4", "5", "3"])
}

test "an opening's corners may come in any order, and are the door's point if they're left out" {
  start = "d a b 4 3 1 20"
  corners = each("4 2 0 4 5 3", "4 5 3 4 2 0", "4 5 0 4 2 3")
  expect door("{start} {corners}".words().list()).opening
    == Bounds { low: point("4", "2", "0"), high: point("4", "5", "3") }
  expect door(start.words().list()) == door("{start} 4 3 1 4 3 1".words().list())
}

test "a deadline is some milliseconds from now" {
  now = Clock.monotonic()
  expect ask(["a", "navigation", "1.5", "0", "0", "0"], now).deadline == now + 1500us
  expect ask(["a", "navigation", "9e15", "0", "0", "0"], now).deadline > now + 24h
  expect ask(
    ["a", "navigation", each("-1", "NaN", "1e300"), "0", "0", "0"],
    now,
  ) fails :bad_deadline
  expect ask(["a", "urgent", "1", "0", "0", "0"], now) fails :bad_importance
}

test "a facing has to be a number" {
  expect pose(["0", "0", "0", each("north", "NaN", "inf", "1e999")]) fails :bad_facing
}
