// Spends one frame's time on its calls, navigation cues first. The caller supplies the time at each
// step, and sends the replies.
import ./answers { Answer, Answers }
import ./paths
import ./route { Route }
import ./search { Finding, Search }
import ./sight
import ./space { Point }
import ./world { Place, Source, World }

// How many leads are followed between two looks at the clock.
const leads_per_step = 8

// The search for a background sound stops this long before its deadline, to leave time to reply.
const time_to_reply = 250us

pub type Importance = navigation | background

// A game's question about one source.
pub data Call { name: Text, importance: Importance, deadline: MonotonicTime, at: Point }

pub type Outcome =
  | fresh(answer: Answer, is_late: Bool)
  | earlier(answer: Answer, age: Duration)
  | missed   // There was no time for it, and no earlier answer fits.
  | outside  // The source isn't in any room.

pub spec fn Outcome.answer(self) -> Answer? {
  if self is :fresh(answer, _) | :earlier(answer, _) { answer } else { none }
}

pub type Step =
  | replied(call: Call, outcome: Outcome)
  | searched
  | needs_memory  // The search is too large to go on with, unless it's allowed more routes.
  | finished

pub type Frame {
  pub readonly search: Search,
  pub readonly calls: List<Call>,  // in the order that they're answered
  pub readonly answered: Size = 0,
  pub readonly earlier: Answers,  // what the last frame gave
  pub readonly given: Answers = Answers(),
  has_looked: Bool = false,  // whether the next call's sound has been looked for, and not seen
}
  claim @answered <= @calls.size
  claim if @has_looked {
    @calls.get(@answered) is some(call) and is_out_of_view(@search.world, @search.listener, call.at)
  }
  claim every later, call in @calls {
    every sooner in 0..later { not goes_before(call, @calls[sooner]) }
  }
  claim every later, call in @calls {
    if call.importance is :navigation {
      every sooner in 0..later { @calls[sooner].importance is :navigation }
    }
  }

pub spec fn goes_before(a: Call, b: Call) -> Bool {
  if a.importance == b.importance { a.deadline < b.deadline } else { a.importance is :navigation }
}

pub fn Frame.new(
  world: World,
  listener: Place,
  take calls: List<Call>,
  take earlier: Answers,
) -> Frame {
  claim is_permutation(result.calls, old calls) and result.answered == 0
  claim identical(result.search.world, world) and result.search.listener == listener
  claim result.search.work_left() <= 32_000_000
  claim keeps_ties(result.calls, old calls, goes_before)
  claim identical(result.earlier, old earlier) and result.given.by_name.is_empty()

  calls.sort_by(call => (call.importance is :background, call.deadline))
  Frame { search: Search(world, listener), calls, earlier }
}

// Returns what the next frame may reuse. A sound that this frame didn't answer is forgotten.
pub fn Frame.into_answers(take self) -> Answers {
  claim identical(result, old @given)

  @given
}

pub fn Frame.has_cue_waiting(self) -> Bool { @calls.get(@answered)?.importance == :navigation }

// What each outcome promises, where `earlier` is what the last frame gave. A navigation cue in any
// room can only get a fresh answer.
pub spec fn is_fair(
  world: World,
  listener: Place,
  earlier: Answers,
  call: Call,
  outcome: Outcome,
  now: MonotonicTime,
) -> Bool {
  may_go_without = call.importance is :background
    and call.deadline - now <= 250us
    and not is_near_and_clear(world, listener, call.at)
  match outcome {
    :fresh(answer, is_late) => {
      answer.made == now
        and answer.outdated is none
        and is_late == (call.deadline <= now)
        and answer.listener == listener
        and answer.source.at == call.at
        and answer.is_right(world)
    }
    :earlier(answer, age) => {
      may_go_without
        and earlier.by_name.get(call.name) == answer
        and answer.fits_rooms(world, listener, call.at)
        and answer.is_recent_enough(now)
        and age == now - answer.made
    }
    :missed => {
      may_go_without
        and world.rooms.any(room => room.bounds.holds(call.at))
        and not (earlier.by_name.get(call.name) is some(answer)
          and answer.fits_rooms(world, listener, call.at)
          and answer.is_recent_enough(now))
    }
    :outside => not world.rooms.any(room => room.bounds.holds(call.at))
  }
}

// True if a sound is in the listener's room, or is in plain view in the next.
spec fn is_near_and_clear(world: World, listener: Place, at: Point) -> Bool {
  opaque
  source = world.locate_source(at) else return false
  source.rooms.has(listener.room)
    or (world.is_next_door(listener, source) and sight.is_in_plain_view(world, listener, source))
}

spec fn is_out_of_view(world: World, listener: Place, at: Point) -> Bool {
  source = world.locate_source(at) else return false
  not sight.is_in_plain_view(world, listener, source)
}

pub proof fn fresh_answer_has_real_entrance(world: World, outcome: Outcome) {
  require if outcome is :fresh(answer, _) { answer.is_right(world) }
  claim if outcome is :fresh(answer, _) { answer.has_real_entrance(world) }

  if outcome is :fresh(answer, _)
      and answer.route is some(route)
      and not answer.source.rooms.has(answer.listener.room) {
    paths.arrives_through_a_door(world, answer.listener, answer.source, route.walk())
  }
}

// Replies to the next call, or else searches a little further for it. Given `max_routes`, it only
// searches if it has kept fewer routes than that.
pub fn Frame.step(edit self, now: MonotonicTime, max_routes: Size? = none) -> Step {
  // The calls are replied to in turn, once each, and the frame doesn't finish until they all are.
  claim @calls == old @calls
  claim match result {
    :replied(call, _) => call == @calls[old @answered] and @answered == old @answered + 1
    :searched | :needs_memory => @answered == old @answered
    :finished => @answered == old @answered and @answered == @calls.size
  }

  // Each step ends, and there can only be so many that search.
  claim terminates
  claim @search.work_left() <= old @search.work_left() - Int(result is :searched)
  claim if result is :needs_memory { max_routes is some(limit) and limit <= @search.route_count() }

  // A background sound can't hold up the next frame's cues by going on past its deadline.
  claim if result is :searched | :needs_memory {
    @calls.get(@answered) is some(call)
      and (call.importance is :navigation or call.deadline - now > 250us)
  }

  // No step is spent on a background sound while a navigation cue is waiting.
  claim if @calls.get(old @answered)?.importance == :background {
    every call in @calls[old @answered..] { call.importance is :background }
  }

  claim if result is :replied(call, outcome) {
    is_fair(@search.world, @search.listener, @earlier, call, outcome, now)
  }

  // What's kept for the next frame is exactly the answers that were replied with.
  claim every name: Text {
    @given.by_name.get(name)
      == if result is :replied(call, outcome) and call.name == name {
        outcome.answer() else (old @given.by_name).get(name)
      } else {
        (old @given.by_name).get(name)
      }
  }

  claim identical(@earlier, old @earlier)
  claim identical(@search.world, old @search.world) and @search.listener == old @search.listener

  call = @calls.get(@answered) else return :finished
  outcome = @outcome(call, now) else {
    @has_looked = true
    if max_routes is some(limit) and @search.route_count() >= limit { return :needs_memory }
    for count in 0..leads_per_step {
      invariant @search.work_left() <= old @search.work_left() - Int(count > 0)

      @search.advance()
    }

    return :searched
  }

  if outcome is :fresh(answer, _) | :earlier(answer, _) { @given.keep(call.name, answer) }
  @answered += 1
  @has_looked = false
  :replied(call, outcome)
}

// Returns none if the call needs more searching, and may have it. An answer that the search has
// already reached is given even after its deadline, since that costs nothing more.
fn Frame.outcome(self, call: Call, now: MonotonicTime) -> Outcome? {
  proved require @calls.get(@answered) == call
  claim if result is some(outcome) {
    is_fair(@search.world, @search.listener, @earlier, call, outcome, now)
  }

  claim if result is none {
    @search.has_leads() and is_out_of_view(@search.world, @search.listener, call.at)
  }

  source = @search.world.locate_source(call.at) else return :outside

  has_time = call.may_search(now)
  route: Route? = match @find(source, has_time) {
    :heard(loudest) => loudest
    :silent => none
    :unknown if has_time => return none
    :unknown => {
      answer = @earlier.reusable(call.name, @search.listener, source, now) else return :missed
      return :earlier(answer, now - answer.made)
    }
  }

  :fresh(Answer { listener: @search.listener, source, route, made: now }, now >= call.deadline)
}

// This is where a frame decides whether to look for a sound in plain view. A look can take as long
// as several steps of the search, but a sound that it sees needs no searching at all.
fn Frame.find(self, source: Source, has_time: Bool) -> Finding {
  (world, listener) = (@search.world, @search.listener)

  // A sound in the listener's room needs no look, and no call needs a second.
  if source.rooms.has(listener.room) or @has_looked { return @search.find(source) }

  // The look comes first if there's time. Next door, it's quick enough even if there isn't.
  if has_time or world.is_next_door(listener, source) {
    return if sight.look(world, listener, source) is some(route) {
      :heard(route)
    } else {
      @search.find(source)
    }
  }

  // Any other sound goes without, unless the search has passed it. Its answer is then a new one,
  // which has to be straight if it's in view.
  finding = @search.find(source)
  if finding is not :unknown and sight.look(world, listener, source) is some(route) {
    :heard(route)
  } else {
    finding
  }
}

fn Call.may_search(self, now: MonotonicTime) -> Bool {
  match @importance {
    :navigation => true
    :background => @deadline - now > time_to_reply
  }
}
