// Shares one voice among competing prompts. All times are milliseconds from the start of the run.
//
// Prompts are placed one at a time, most important first, and a prompt that has been placed never
// moves. That order is what keeps a reminder from displacing a cue of higher priority.

// The time from `start` up to, but not including, `end`.
pub data Span { start: Int, end: Int }

pub type Length = Int where it > 0

pub data Request {
  id: Size,  // The caller's name for the prompt. It also settles the last ties.
  due: Int,
  deadline: Int,  // The prompt has to be over by then.
  length: Length,
  short_length: Length? = none,
  priority: Int,
  is_reminder: Bool = false,
}

pub type Outcome = spoken(Span) | shortened(Span) | missed

// A quiet stretch, by its index, or a prompt, by its id.
pub type Obstacle = quiet(Size) | prompt(Size)

// What the full wording ran into while it looked for room.
pub data Holdup { first: Obstacle, last: Obstacle, count: Int }

pub data Decision { request: Request, outcome: Outcome, holdup: Holdup? }

pub fn Outcome.span(self) -> Span? {
  match self {
    :spoken(span) | :shortened(span) => span
    :missed => none
  }
}

data Booking { id: Size, span: Span }

// An obstacle, and the first time at which a prompt could start after it.
data Clash { obstacle: Obstacle, clears_at: Int }

data Search { start: Int?, holdup: Holdup? }

// The bookings are in order of time.
type Voice { quiet: List<Span>, gap: Size, bookings: List<Booking> }

// Returns the index of the first booking that isn't over, along with its gap, by `time`.
fn Voice.first_unfinished(self, time: Int) -> Size {
  @bookings.partition_point(booking => booking.span.end + @gap <= time)
}

fn Voice.clash(self, span: Span) -> Clash? {
  if @quiet.find_where(stretch => stretch.start < span.end and span.start < stretch.end)
      is some(at) {
    return Clash { obstacle: :quiet(at), clears_at: @quiet[at].end }
  }

  next = try @bookings.get(@first_unfinished(span.start))
  if span.end + @gap <= next.span.start { return none }
  Clash { obstacle: :prompt(next.id), clears_at: next.span.end + @gap }
}

// Finds the earliest start in the request's window with room for `length`.
fn Voice.search(self, request: Request, length: Length) -> Search {
  var start = request.due, holdup: Holdup? = none
  while start + length <= request.deadline {
    clash = @clash(Span { start, end: start + length }) else return Search { start, holdup }
    holdup = extended(holdup, clash.obstacle)
    start = clash.clears_at
  }

  Search { start: none, holdup }
}

fn extended(holdup: Holdup?, obstacle: Obstacle) -> Holdup {
  so_far = holdup else return Holdup { first: obstacle, last: obstacle, count: 1 }
  Holdup { first: so_far.first, last: obstacle, count: so_far.count + 1 }
}

fn Voice.decide(self, request: Request) -> Decision {
  full = @search(request, request.length)
  outcome: Outcome = if full.start is some(start) {
    :spoken(Span { start, end: start + request.length })
  } else if request.short_length is some(length) and @search(request, length).start is some(start) {
    :shortened(Span { start, end: start + length })
  } else {
    :missed
  }

  Decision { request, outcome, holdup: full.holdup }
}

fn Voice.book(edit self, booking: Booking) {
  @bookings.insert(@first_unfinished(booking.span.start), booking)
}

// Higher priority comes first, then cues before reminders, and then whichever was due sooner.
fn ranked(requests: [Request]) -> List<Request> {
  requests.sorted_by(request => (-request.priority, request.is_reminder, request.due, request.id))
}

// Decides what happens to each request. `gap` is the least silence between two prompts.
pub fn schedule(requests: [Request], quiet: [Span], gap: Size) -> List<Decision> {
  var voice = Voice { quiet, gap, bookings: [] }, decisions = List<Decision>()
  for request in ranked(requests) {
    decision = voice.decide(request)
    if decision.outcome.span() is some(span) { voice.book(Booking { id: request.id, span }) }
    decisions.push(decision)
  }

  decisions
}
