// Words the reply to a call.
import ./acoustics
import ./frame { Answer, Call, Outcome }
import ./space { Pose }
import ./world { World }

pub fn line(world: World, pose: Pose, call: Call, outcome: Outcome) -> Text {
  match outcome {
    :fresh(answer, is_late) => {
      status = if is_late { "late" } else { "fresh" }
      "{describe(world, pose, call, answer)} status={status}\n"
    }
    :earlier(answer, age) => {
      age_ms = fixed(age.float_seconds() * 1000.0, 1)
      "{describe(world, pose, call, answer)} status=earlier age={age_ms}\n"
    }
    :missed => "missed {call.name}\n"
    :outside => "outside {call.name}\n"
  }
}

// The direction is always from where the listener is now, even if the answer is an earlier one.
fn describe(world: World, pose: Pose, call: Call, answer: Answer) -> Text {
  route = answer.route else return "silent {call.name}"
  direction = pose.direction_to(route.apparent_position(pose.at, call.at))
  straight_length = answer.listener.at.distance_to(answer.source.at)
  muffling = acoustics.muffling(route.length, straight_length, route.door_loss)

  var text = "heard {call.name}"
  text.add(" azimuth={fixed(direction.azimuth, 1)} elevation={fixed(direction.elevation, 1)}")
  text.add(" loudness={fixed(F64(-route.attenuation) / 10.0, 1)}")
  text.add(" delay={fixed(acoustics.delay_ms(route.length), 1)} muffling={fixed(muffling, 2)}")
  if route.opening is some(opening) { text.add(" door={world.doors[opening.door].name}") }
  text
}

// Rounding first keeps a tiny negative number from being written as -0.0.
fn fixed(number: F64, places: Int) -> Text { number.round_to(places).to_fixed(places) }
