// Spends one frame's time on its calls, navigation cues first. The caller supplies the time at each
// step, and sends the replies.
import ./route { Route }
import ./search { Search }
import ./space { Point }
import ./world { Place, World }

// How many leads are followed between two looks at the clock.
const leads_per_step = 8

// The search for a background sound stops this long before its deadline, to leave time to reply.
const time_to_reply = 250us

pub type Importance = navigation | background

// A game's question about one source.
pub data Call { name: Text, importance: Importance, deadline: MonotonicTime, at: Point }

// What was worked out for a source. It has no route if it can't be heard.
pub data Answer { listener: Place, source: Place, route: Route?, made: MonotonicTime }

// The latest answer for each sound, by its name.
pub type Answers = Map<Text, Answer>

pub type Outcome =
  | fresh(answer: Answer, is_late: Bool)
  | earlier(answer: Answer, age: Duration)
  | missed   // There was no time for it, and no earlier answer fits.
  | outside  // The source isn't in any room.

pub type Step =
  | replied(call: Call, outcome: Outcome)
  | searched
  | needs_memory  // The search is too large to go on with, unless it's allowed more routes.
  | finished

pub type Frame {
  search: Search,
  calls: List<Call>,  // in the order that they're answered
  answered: Size = 0,
  earlier: Answers,  // what the last frame gave
  given: Answers = Map(),
}
  claim @answered <= @calls.size
  claim every later, call in @calls {
    if call.importance is :navigation {
      every sooner in 0..later { @calls[sooner].importance is :navigation }
    }
  }

pub fn Frame.new(
  world: World,
  listener: Place,
  take calls: List<Call>,
  take earlier: Answers,
) -> Frame {
  claim is_permutation(result.calls, old calls) and result.answered == 0
  claim identical(result.search.world, world) and result.search.listener == listener

  calls.sort_by(call => (call.importance is :background, call.deadline))
  Frame { search: Search(world, listener), calls, earlier }
}

// Returns what the next frame may reuse. A sound that this frame didn't answer is forgotten.
pub fn Frame.into_answers(take self) -> Answers { @given }

pub fn Frame.has_cue_waiting(self) -> Bool { @calls.get(@answered)?.importance == :navigation }

// What each outcome promises. A navigation cue in any room can only get a fresh answer.
spec fn Frame.is_fair(self, call: Call, outcome: Outcome, now: MonotonicTime) -> Bool {
  rooms = @search.world.rooms
  may_go_without = call.importance is :background and call.deadline - now <= 250us
  match outcome {
    :fresh(answer, _) => {
      answer.made == now
        and answer.listener == @search.listener
        and answer.source.at == call.at
        and rooms.get(answer.source.room) is some(room)
        and room.bounds.holds(call.at)
        and @search.is_loudest(answer.source, answer.route)
    }
    :earlier(answer, age) => {
      may_go_without and @earlier.get(call.name) == answer and age == now - answer.made
    }
    :missed => may_go_without
    :outside => not rooms.any(room => room.bounds.holds(call.at))
  }
}

// Replies to the next call, or else searches a little further for it. Given `max_routes`, it only
// searches if it has kept fewer routes than that.
pub fn Frame.step(edit self, now: MonotonicTime, max_routes: Size? = none) -> Step {
  // The calls are replied to in turn, once each, and the frame doesn't finish until they all are.
  claim @calls == old @calls
  claim match result {
    :replied(call, _) => call == @calls[old @answered] and @answered == old @answered + 1
    :searched | :needs_memory => @answered == old @answered
    :finished => @answered == old @answered and @answered == @calls.size
  }

  // No step is spent on a background sound while a navigation cue is waiting.
  claim if @calls.get(old @answered)?.importance == :background {
    every call in @calls[old @answered..] { call.importance is :background }
  }

  claim if result is :replied(call, outcome) { @is_fair(call, outcome, now) }
  claim identical(@search.world, old @search.world) and @search.listener == old @search.listener

  call = @calls.get(@answered) else return :finished
  outcome = @outcome(call, now) else {
    if max_routes is some(limit) and @search.route_count() >= limit { return :needs_memory }
    for _ in 0..leads_per_step { @search.advance() }
    return :searched
  }

  if outcome is :fresh(answer, _) | :earlier(answer, _) { @given.put(call.name, answer) }
  @answered += 1
  :replied(call, outcome)
}

// Returns none if the call needs more searching, and may have it. An answer that the search has
// already reached is given even after its deadline, since that costs nothing more.
fn Frame.outcome(self, call: Call, now: MonotonicTime) -> Outcome? {
  claim if result is some(outcome) { @is_fair(call, outcome, now) }

  source = @search.world.locate(call.at) else return :outside

  // Without this step, the proof needs a long search.
  prove source.room < @search.world.rooms.size
  route: Route? = match @search.find(source) {
    :heard(loudest) => loudest
    :silent => none
    :unknown if call.may_search(now) => return none
    :unknown => return @fall_back(call.name, source, now)
  }

  :fresh(Answer { listener: @search.listener, source, route, made: now }, now >= call.deadline)
}

// Once the listener or the source has changed rooms, an earlier answer would name the wrong door.
fn Frame.fall_back(self, name: Str, source: Place, now: MonotonicTime) -> Outcome {
  answer = @earlier.get(name) else return :missed
  fits = answer.listener.room == @search.listener.room and answer.source.room == source.room
  if fits { :earlier(answer, now - answer.made) } else { :missed }
}

fn Call.may_search(self, now: MonotonicTime) -> Bool {
  match @importance {
    :navigation => true
    :background => @deadline - now > time_to_reply
  }
}
