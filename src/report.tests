import ./fixtures { corridor, point }
import ./world { Place }

test "an earlier silence is labeled with its age too" {
  ear = Place { room: 0, at: point(5, 5) }
  source = Place { room: 1, at: point(15, 5) }
  call = Call { name: "rain", importance: :background, deadline: Clock.monotonic(), at: source.at }
  answer = Answer { listener: ear, source, route: none, made: Clock.monotonic() }
  text = line(corridor(2), Pose { at: ear.at, facing: 0.0 }, call, :earlier(answer, 16_667us))
  expect text == "silent rain status=earlier age=16.7\n"
}
