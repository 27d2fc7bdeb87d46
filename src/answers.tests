// These play whole frames, on the slow machine of frame.tests.
import ./fixtures { new_door, point }
import ./frame { Call, Game, Importance, ask, ear, summary, time }

test "an earlier answer goes on aging until there's time for a new one" {
  var game = Game {}
  _ = game.play([ask("rain", :background, 5, 2)])  // This takes one step.
  expect summary(game.play([ask("rain", :background, 0, 2)], 17)) == ["rain 16 ms old"]
  expect summary(game.play([ask("rain", :background, 0, 2)], 33)) == ["rain 32 ms old"]
  expect summary(game.play([ask("rain", :background, 55, 2)], 49)) == ["rain fresh"]
  expect summary(game.play([ask("rain", :background, 0, 2)], 65)) == ["rain 15 ms old"]
}

test "a louder answer from before a door closed doesn't come back" {
  var game = Game {}
  _ = game.play([ask("rain", :background, 5, 2)])
  game.world.swing_door(1, 0)
  _ = game.play([ask("rain", each(Importance.all), 21, 2)], 16)
  replies = game.play([ask("rain", :background, 0, 2)], 32)
  expect replies[0].outcome is :earlier(answer, _) and answer.route?.door_loss == 20
}

test "an outdated answer ends at just a second, even partway through a frame" {
  var game = Game {}
  rain = ask("rain", :background, 0, 39)
  _ = game.play([Call { ..rain, deadline: time(50) }])
  game.answers.note_door_swung(100, 50, time(5000))
  game.answers.note_door_swung(50, 0, time(5500))
  expect game.play([rain], 5999)[0].outcome is :earlier(_, _)

  // This cue takes one step.
  expect summary(game.play([rain, ask("exit", :navigation, 0, 2)], 5999))
    == ["exit late", "rain missed"]
}

test "an answer isn't reused once the listener or the source has changed rooms" {
  var game = Game {}
  _ = game.play([ask("rain", :background, 5, 4)])
  (listener, room) = each((ear, 5), (Place { room: 1, at: point(15, 5) }, 4))
  expect summary(game.play([ask("rain", :background, 0, room)], 16, listener)) == ["rain missed"]
}

test "an answer is reused only while its source is in just the same rooms" {
  var game = Game {}
  game.world.add_door(new_door("hatch", "r5", "r4", point(50, 8)))
  spots = [
    (point(45, 5), "r4"),
    (point(50, 6), "r4"),
    (point(55, 5), "r5"),
    (point(40, 5), "r3 r4"),
    (point(50, 5), "r4 r5"),
    (point(50, 8), "r4 r5"),
  ]
  (was_at, old_rooms) = each(spots)
  (at, rooms) = each(spots)

  _ = game.play([Call { ..ask("rain", :background, 5, 0), at: was_at }])
  outcome = game.play([Call { ..ask("rain", :background, 0, 0), at }], 16)[0].outcome
  expect if rooms == old_rooms { outcome is :earlier(_, _) } else { outcome is :missed }
}

test "a sound that a frame leaves out is forgotten" {
  var game = Game {}
  _ = game.play([ask("rain", :background, 5, 2), ask("bang", :background, 5, 2)])
  _ = game.play([ask("rain", :background, 0, 2)], 16)
  expect game.answers.by_name.keys() == ["rain"]
}
