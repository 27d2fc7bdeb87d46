// The line that large searches wait in. Only a few may run at once, so that together they can't use
// up the memory that ordinary games need.

pub locked port LargeSearches = Line { join, is_admitted, leave }

// A place in the line, which is given up when it's dropped, however its game ends.
pub unique type Ticket { pub readonly number: Size } cleanup LargeSearches.leave(number)

pub type Line {
  room: Size,                // how many may run at once
  numbers: List<Size> = [],  // in the order that they joined, including those that are running
  next_number: Size = 0,
}
  claim @room >= 1
  claim every number in @numbers { number < @next_number }

// One may always run, or a navigation cue could wait forever.
pub fn Line.new(room: Size) -> Line {
  claim result.room == max(room, 1) and result.numbers.is_empty()

  Line { room: max(room, 1) }
}

fn Line.join(edit self) -> Ticket {
  claim not (old @numbers).has(result.number)
  claim @numbers == old @numbers + [result.number] and @room == old @room

  number = @next_number
  @next_number += 1
  @numbers.push(number)
  Ticket { number }
}

fn Line.is_admitted(self, number: Size) -> Bool {
  claim result == any at, other in @numbers { other == number and at < @room }

  @numbers.first_items(@room).has(number)
}

fn Line.leave(edit self, number: Size) {
  claim @numbers == (old @numbers).filter(other => other != number) and @room == old @room

  @numbers.retain(other => other != number)
}
