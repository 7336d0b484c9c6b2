// Shares one voice among competing prompts. All times are milliseconds from the start of the run.
//
// Prompts are placed one at a time, most important first, and a prompt that has been placed never
// moves. That order is what keeps a reminder from displacing a cue of higher priority. A cue
// only has room where it keeps its order with the cues that have been placed.
import ./times { Length, Span }

pub data Request {
  id: Size,  // The caller's name for the prompt. It also orders those that are due together.
  due: Int,
  reached: Int,   // When the workout gets to it, which is later only for an `early` cue.
  deadline: Int,  // The prompt has to be over by then.
  length: Length,
  short_length: Length? = none,
  priority: Int,
  is_reminder: Bool = false,
}

// The first time at which a wording of `length` may begin. Until the workout reaches an early cue,
// its short form waits so as to end where the full wording would, or "Go" would come too soon.
pub fn Request.earliest_start(self, length: Length) -> Int {
  max(@due, min(@due + (@length - length), @reached))
}

pub type Outcome = spoken(Span) | shortened(Span) | missed

// A quiet stretch, by its index, or a prompt, by its id.
pub type Obstacle = quiet(Size) | prompt(Size)

// What a wording ran into while it looked for room.
pub data Holdup { first: Obstacle, last: Obstacle, count: Int }

pub data Decision { request: Request, outcome: Outcome, holdup: Holdup? }

pub fn Outcome.span(self) -> Span? {
  // The claims about overlaps see prompts through this, so it mustn't hide one that's said.
  claim (result is none) == (self is :missed)
  claim if result is some(span) { self == :spoken(span) or self == :shortened(span) }

  match self {
    :spoken(span) | :shortened(span) => span
    :missed => none
  }
}

pub spec fn are_apart(span: Span, start: Int, end: Int, gap: Int) -> Bool {
  span.end + gap <= start or end + gap <= span.start
}

pub spec fn avoids(quiet: [Span], start: Int, end: Int) -> Bool {
  every stretch in quiet { stretch.end <= start or end <= stretch.start }
}

// Whether `a` has to be heard before `b`, if both are said.
pub fn precedes(a: Request, b: Request) -> Bool {
  not a.is_reminder
    and not b.is_reminder
    and (a.due < b.due or (a.due == b.due and a.id < b.id and a.priority >= b.priority))
}

// Whether `request` could be said from `start` to `end`, given that `rival` is said in `span`.
pub spec fn can_share(
  rival: Request,
  span: Span,
  request: Request,
  start: Int,
  end: Int,
  gap: Int,
) -> Bool {
  (span.end + gap <= start and not precedes(request, rival))
    or (end + gap <= span.start and not precedes(rival, request))
}

data Booking { request: Request, span: Span }

// An obstacle, and the first time at which a prompt could start after it.
data Clash { obstacle: Obstacle, clears_at: Int }

// Where a request stands among the cues that have been placed.
data Order {
  successor: Frozen<Booking>?,  // The earliest that has to be heard after it.
  predecessors_end: Size,       // None from this index on has to be heard before it.
}

data Search { start: Int?, holdup: Holdup? }

// The cues among the bookings also have a list of their own, so that a cue finds its neighbours
// without going through the reminders between them. Both lists are in order of time, and hold
// pointers because an insertion moves all that follows it.
type Voice {
  quiet: List<Span>,
  gap: Size,
  bookings: List<Frozen<Booking>>,
  cues: List<Frozen<Booking>>,
}
  claim is_spaced(@bookings, @gap) and is_spaced(@cues, @gap)
  claim every cue in @cues { not cue.request.is_reminder and @bookings.has(cue) }
  claim every booking in @bookings { booking.request.is_reminder or @cues.has(booking) }
  claim every j in 0..@cues.size {
    every i in 0..j { not precedes(@cues[j].request, @cues[i].request) }
  }

spec fn is_spaced(bookings: [Frozen<Booking>], gap: Int) -> Bool {
  (every booking in bookings { booking.span.start < booking.span.end })
    and every j in 0..bookings.size {
      every i in 0..j { bookings[i].span.end + gap <= bookings[j].span.start }
    }
}

spec fn Voice.has_room(self, request: Request, start: Int, end: Int) -> Bool {
  avoids(@quiet, start, end) and every booking in @bookings {
    can_share(booking.request, booking.span, request, start, end, @gap)
  }
}

// Returns the index of the first booking that isn't over, along with its gap, by `time`.
fn first_unfinished(bookings: [Frozen<Booking>], gap: Size, time: Int) -> Size {
  proved require is_spaced(bookings, gap)
  claim result <= bookings.size
  claim every i in 0..bookings.size { (i < result) == (bookings[i].span.end + gap <= time) }

  bookings.partition_point(booking => booking.span.end + gap <= time)
}

fn Voice.order(self, request: Request) -> Order {
  claim @is_order(result, request)

  if request.is_reminder { return Order { successor: none, predecessors_end: 0 } }
  first = @cues.partition_point(cue => cue.request.due < request.due)
  end = @cues.partition_point(cue => cue.request.due <= request.due)
  successor = @cues[first..].first_where(cue => precedes(request, cue.request))
  Order { successor, predecessors_end: end }
}

spec fn Voice.is_order(self, order: Order, request: Request) -> Bool {
  @is_successor(order.successor, request)
    and order.predecessors_end <= @cues.size
    and every i in order.predecessors_end..@cues.size { not precedes(@cues[i].request, request) }
}

spec fn Voice.is_successor(self, found: Frozen<Booking>?, request: Request) -> Bool {
  (if found is some(cue) { @bookings.has(cue) and precedes(request, cue.request) })
    and every booking in @bookings {
      if precedes(request, booking.request) {
        found is some(cue) and cue.span.start <= booking.span.start
      }
    }
}

// The earliest cue that has to be heard before `request`, and isn't over by `time`.
fn Voice.unfinished_predecessor(
  self,
  request: Request,
  order: Order,
  time: Int,
) -> Frozen<Booking>? {
  proved require @is_order(order, request)
  claim if result is some(cue) {
    @bookings.has(cue) and precedes(cue.request, request) and time < cue.span.end + @gap
  }

  claim every booking in @bookings {
    if result is none and precedes(booking.request, request) { booking.span.end + @gap <= time }
  }

  cues = @cues[..order.predecessors_end]
  cues[first_unfinished(cues, @gap, time)..].first_where(cue => precedes(cue.request, request))
}

// Whether `obstacle` keeps `request` from being said from `start` to `end`.
spec fn Voice.is_blocked_by(
  self,
  obstacle: Obstacle,
  request: Request,
  start: Int,
  end: Int,
) -> Bool {
  match obstacle {
    :quiet(at) => at < @quiet.size and @quiet[at].start < end and start < @quiet[at].end
    :prompt(id) => any booking in @bookings {
      booking.request.id == id
        and not can_share(booking.request, booking.span, request, start, end, @gap)
    }
  }
}

// Names a quiet stretch that's in the way, or else the earliest prompt that is.
fn Voice.clash(self, request: Request, order: Order, span: Span) -> Clash? {
  proved require @is_order(order, request)
  proved require span.start < span.end <= request.deadline
  claim if result is some(clash) {
    @is_blocked_by(clash.obstacle, request, span.start, span.end)
  }

  claim if result is none { @has_room(request, span.start, span.end) }
  claim if result is some(clash) {
    clash.clears_at > span.start and every start in span.start..clash.clears_at {
      not @has_room(request, start, start + span.end - span.start)
    }
  }

  if @quiet.find_where(stretch => stretch.start < span.end and span.start < stretch.end)
      is some(at) {
    return Clash { obstacle: :quiet(at), clears_at: @quiet[at].end }
  }

  next = @bookings.get(first_unfinished(@bookings, @gap, span.start))

  // A cue that has to be heard later is in the way for all the rest of the window.
  if order.successor is some(cue)
      and cue.span.start < span.end + @gap
      and not (next is some(sooner) and sooner.span.start < cue.span.start) {
    return Clash { obstacle: :prompt(cue.request.id), clears_at: request.deadline }
  }

  if next is some(booking) and booking.span.start < span.end + @gap {
    return Clash { obstacle: :prompt(booking.request.id), clears_at: booking.span.end + @gap }
  }

  earlier = try @unfinished_predecessor(request, order, span.start)
  Clash { obstacle: :prompt(earlier.request.id), clears_at: earlier.span.end + @gap }
}

// Finds the earliest start in the request's window with room for `length`.
fn Voice.search(self, request: Request, length: Length) -> Search {
  spec earliest = request.earliest_start(length)
  claim if result.start is some(start) {
    earliest <= start
      and start + length <= request.deadline
      and @has_room(request, start, start + length)
  }

  claim every start in earliest..=request.deadline - length {
    if @has_room(request, start, start + length) { result.start is some(found) and found <= start }
  }

  claim (result.holdup is none)
    == (result.start == earliest or earliest + length > request.deadline)
  claim if result.holdup is some(holdup) {
    @is_blocked_by(holdup.first, request, earliest, earliest + length)
      and @is_blocked_by(holdup.last, request, earliest, request.deadline)
  }

  claim if result.start is none and result.holdup is some(holdup) {
    @is_blocked_by(holdup.last, request, request.deadline - length, request.deadline)
  }

  order = @order(request)
  var start = request.earliest_start(length), holdup: Holdup? = none
  while start + length <= request.deadline {
    // Jumping past an obstacle never skips a start that had room.
    invariant every tried in earliest..start { not @has_room(request, tried, tried + length) }
    invariant (holdup is none) == (start == earliest)
    invariant if holdup is some(so_far) {
      earliest + length <= request.deadline
        and @is_blocked_by(so_far.first, request, earliest, earliest + length)
        and @is_blocked_by(so_far.last, request, start - 1, request.deadline)
    }

    clash = @clash(request, order, Span { start, end: start + length })
      else return Search { start, holdup }
    holdup = with_obstacle(holdup, clash.obstacle)
    start = clash.clears_at
  }

  Search { start: none, holdup }
}

fn with_obstacle(holdup: Holdup?, obstacle: Obstacle) -> Holdup {
  so_far = holdup else return Holdup { first: obstacle, last: obstacle, count: 1 }
  Holdup { first: so_far.first, last: obstacle, count: so_far.count + 1 }
}

fn Voice.decide(self, request: Request) -> Decision {
  spec shortest = request.short_length else request.length
  spec earliest = request.earliest_start(shortest)
  claim (result.holdup is none) == (result.outcome == outcome_alone(request))
  claim if result.holdup is some(holdup) {
    if result.outcome is :missed {
      @is_blocked_by(holdup.first, request, earliest, earliest + shortest)
        and @is_blocked_by(holdup.last, request, request.deadline - shortest, request.deadline)
    } else {
      @is_blocked_by(holdup.first, request, request.due, request.due + request.length)
        and @is_blocked_by(holdup.last, request, request.due, request.deadline)
    }
  }

  full = @search(request, request.length)
  if full.start is some(start) {
    span = Span { start, end: start + request.length }
    return Decision { request, outcome: :spoken(span), holdup: full.holdup }
  }

  length = request.short_length
    else return Decision { request, outcome: :missed, holdup: full.holdup }
  short = @search(request, length)
  if short.start is some(start) {
    span = Span { start, end: start + length }
    return Decision { request, outcome: :shortened(span), holdup: full.holdup else short.holdup }
  }

  // What leaves no room for the short form leaves none for the full one, so it's the whole reason.
  Decision { request, outcome: :missed, holdup: short.holdup else full.holdup }
}

fn Voice.book(edit self, booking: Frozen<Booking>) {
  proved require booking.span.start < booking.span.end
  proved require @has_room(booking.request, booking.span.start, booking.span.end)
  claim @gap == old @gap and @quiet == old @quiet
  claim every request: Request, start: Int, end: Int {
    @has_room(request, start, end)
      == ((old self).has_room(request, start, end)
        and can_share(booking.request, booking.span, request, start, end, @gap))
  }

  claim every one in @bookings { one == booking or (old @bookings).has(one) }

  start = booking.span.start
  @bookings.insert(first_unfinished(@bookings, @gap, start), booking)
  if not booking.request.is_reminder { @cues.insert(first_unfinished(@cues, @gap, start), booking) }
}

pub spec fn outranks(a: Request, b: Request) -> Bool {
  a.priority > b.priority or (a.priority == b.priority and b.is_reminder and not a.is_reminder)
}

// Whether `request` could be said from `start` to `end` without disturbing any of `decisions`.
pub spec fn leaves_room(
  decisions: [Decision],
  quiet: [Span],
  gap: Int,
  request: Request,
  start: Int,
  end: Int,
) -> Bool {
  avoids(quiet, start, end) and every decision in decisions {
    if decision.outcome.span() is some(span) {
      can_share(decision.request, span, request, start, end, gap)
    }
  }
}

// Higher priority comes first, then cues before reminders, and then whichever was due sooner.
fn ranked(requests: [Request]) -> List<Request> {
  claim is_permutation(result, requests)
  claim every j in 0..result.size {
    every i in 0..j { not outranks(result[j], result[i]) }
  }

  requests.sorted_by(request => (-request.priority, request.is_reminder, request.due, request.id))
}

pub spec fn is_whole_and_timely(decision: Decision) -> Bool {
  request = decision.request
  match decision.outcome {
    :spoken(span) => is_said_in(span, request, request.length)
    :shortened(span) => request.short_length is some(length) and is_said_in(span, request, length)
    :missed => true
  }
}

spec fn is_said_in(span: Span, request: Request, length: Length) -> Bool {
  span.end - span.start == length
    and request.earliest_start(length) <= span.start
    and span.end <= request.deadline
}

// Wherever the full wording had room, it's said then or sooner. Wherever the short one had room,
// the full one is said, or else the short one is said then or sooner.
pub spec fn is_best(decision: Decision, rivals: [Decision], quiet: [Span], gap: Int) -> Bool {
  request = decision.request
  is_full_best = every start in request.due..=request.deadline - request.length {
    if leaves_room(rivals, quiet, gap, request, start, start + request.length) {
      decision.outcome is :spoken(span) and span.start <= start
    }
  }

  length = request.short_length else return is_full_best
  is_full_best and every start in request.earliest_start(length)..=request.deadline - length {
    if leaves_room(rivals, quiet, gap, request, start, start + length) {
      decision.outcome is :spoken(_)
        or (decision.outcome is :shortened(span) and span.start <= start)
    }
  }
}

// A prompt names what held it up just when it would have done better with the voice to itself. What
// it names first was in the way when it was due. If it isn't said, what's named left no room for
// even its shortest wording, at the first time that it could begin and at the last.
pub spec fn is_explained(decision: Decision, rivals: [Decision], quiet: [Span], gap: Int) -> Bool {
  request = decision.request
  Request { due, deadline, length, short_length, .. } = request
  is_unhindered = decision.outcome == outcome_alone(request)
  holdup = decision.holdup else return is_unhindered
  shortest = short_length else length
  earliest = request.earliest_start(shortest)
  not is_unhindered
    and if decision.outcome is :missed {
      is_in_the_way(holdup.first, rivals, quiet, gap, request, earliest, earliest + shortest)
        and is_in_the_way(holdup.last, rivals, quiet, gap, request, deadline - shortest, deadline)
    } else {
      is_in_the_way(holdup.first, rivals, quiet, gap, request, due, due + length)
        and is_in_the_way(holdup.last, rivals, quiet, gap, request, due, deadline)
    }
}

// What would become of a prompt if there were no others, and no quiet stretches.
spec fn outcome_alone(request: Request) -> Outcome {
  Request { due, deadline, length, short_length, .. } = request
  if due + length <= deadline { return :spoken(Span { start: due, end: due + length }) }
  short = short_length else return :missed
  start = request.earliest_start(short)
  if start + short <= deadline { :shortened(Span { start, end: start + short }) } else { :missed }
}

spec fn is_in_the_way(
  obstacle: Obstacle,
  rivals: [Decision],
  quiet: [Span],
  gap: Int,
  request: Request,
  start: Int,
  end: Int,
) -> Bool {
  match obstacle {
    :quiet(at) => at < quiet.size and quiet[at].start < end and start < quiet[at].end
    :prompt(id) => any rival in rivals {
      rival.request.id == id
        and rival.outcome.span() is some(span)
        and not can_share(rival.request, span, request, start, end, gap)
    }
  }
}

// Decides what happens to each request. `gap` is the least silence between two prompts.
pub fn schedule(requests: [Request], quiet: [Span], gap: Size) -> List<Decision> {
  // Each prompt is accounted for, once.
  claim is_permutation(result.map(decision => decision.request), requests)

  // What's said is said whole, inside its window and outside the quiet stretches.
  claim every decision in result { is_whole_and_timely(decision) }
  claim every decision in result {
    if decision.outcome.span() is some(span) { avoids(quiet, span.start, span.end) }
  }

  // No two prompts overlap, or come closer than the gap.
  claim every j in 0..result.size {
    every i in 0..j {
      if result[i].outcome.span() is some(a) and result[j].outcome.span() is some(b) {
        are_apart(a, b.start, b.end, gap)
      }
    }
  }

  // Cues are heard in order.
  claim every first in result {
    every second in result {
      if precedes(first.request, second.request)
          and first.outcome.span() is some(a)
          and second.outcome.span() is some(b) {
        a.end <= b.start
      }
    }
  }

  // Each prompt does as well as those listed before it allow, and it outranks none of those. So
  // nothing is delayed, shortened or missed for the sake of a less important prompt.
  claim every j in 0..result.size { is_best(result[j], result[..j], quiet, gap) }
  claim every j in 0..result.size {
    every i in 0..j { not outranks(result[j].request, result[i].request) }
  }

  // The reasons are true.
  claim every j in 0..result.size { is_explained(result[j], result[..j], quiet, gap) }

  var voice = Voice { quiet, gap, bookings: [], cues: [] }, decisions = List<Decision>()
  queue = ranked(requests)
  for at, request in queue {
    invariant decisions.size == at and every j in 0..at { decisions[j].request == queue[j] }
    invariant every other: Request, start: Int, end: Int {
      voice.has_room(other, start, end) == leaves_room(decisions, quiet, gap, other, start, end)
    }

    // Each prompt that's said keeps clear of those that were placed before it.
    invariant every j in 0..at {
      if decisions[j].outcome.span() is some(span) {
        leaves_room(decisions[..j], quiet, gap, decisions[j].request, span.start, span.end)
      }
    }

    invariant every booking in voice.bookings {
      any decision in decisions {
        decision.request == booking.request and decision.outcome.span() == booking.span
      }
    }

    decision = voice.decide(request)
    if decision.outcome.span() is some(span) { voice.book(Frozen.of(Booking { request, span })) }
    decisions.push(decision)
  }

  decisions
}
