import ./fixtures { corridor, point }
import ./world { Source }

test "an earlier silence is labeled with its age too" {
  ear = Place { room: 0, at: point(5, 5) }
  source = Source { rooms: [1], at: point(15, 5) }
  call = Call { name: "rain", importance: :background, deadline: Clock.monotonic(), at: source.at }
  answer = Answer { listener: ear, source, route: none, made: Clock.monotonic() }
  text = line(corridor(2), Pose { at: ear.at, facing: 0.0 }, call, :earlier(answer, 16_667us))
  expect text == "silent rain status=earlier age=16.7\n"
}

test "a loudness is written with its sign and one decimal place" {
  start = Route.start(Place { room: 0, at: point(0, 0) })
  texts = [1000, 1010, 2000, 100_000].map(
    x => loudness(start.to(Point { x: i32(x), y: 0, z: 1000 })).text()
  )
  expect texts == ["0.0", "-0.1", "-6.0", "-40.0"]
}
