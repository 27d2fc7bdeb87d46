import cores
import tasks

fn admitted(numbers: [Size]) -> List<Size> {
  numbers.filter(number => LargeSearches.is_admitted(number))
}

test "searches are let in in the order that they came, as others end" with LargeSearches = Line(2) {
  first = LargeSearches.join()
  second = LargeSearches.join()
  third = LargeSearches.join()
  fourth = LargeSearches.join()
  numbers = [first.number, second.number, third.number, fourth.number]
  expect admitted(numbers) == [numbers[0], numbers[1]]

  _ = take second
  expect admitted(numbers) == [numbers[0], numbers[2]]
}

locked port Running = Count { change }
type Count { now: Int = 0 }

fn Count.change(edit self, by_how_many: Int) -> Int {
  @now += by_how_many
  @now
}

test "games on several cores all get their turn, and never more at once than there's room for"
    with LargeSearches = Line(each(0, 1)), Running = Count {} {
  crowds = simulate(only: [], () => cores.map([0, 1, 2], _ => {
    ticket = LargeSearches.join()
    while not LargeSearches.is_admitted(ticket.number) { _ = tasks.sleep(1ms) }
    crowd = Running.change(1)
    _ = tasks.sleep(2ms)
    _ = Running.change(-1)
    crowd
  }))

  expect crowds == [1, 1, 1]
}
