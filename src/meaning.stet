// What a workout means on a given run, for claims to compare the program with. None of it is built.
import ./amounts { Amount }
import ./cutoff { Cutoff }
import ./pace_log { PaceLog, Point }
import ./route { Move, Route }
import ./times { end_of_time }
import ./workout {
  Block, Clearance, Countdown, Delay, Prompt, QuietStretch, Reminder, Rounds, Statement, Workout,
}

// Where something stopped, and whether it came to its own end or was cut off from outside.
pub spec data Ending { point: Point, is_done: Bool }

pub const start_line = Point { time: 0, distance: 0 }

pub spec fn is_no_later(a: Point, b: Point) -> Bool {
  a.time < b.time or (a.time == b.time and a.distance <= b.distance)
}

// Where the first of some limits is reached, if any ever is.
pub spec fn first_limit(log: PaceLog, limits: [Amount], start: Point) -> Point? {
  claim if result is some(first) {
    any limit in limits { log.point_after(start, limit) == first }
  }

  claim every limit in limits {
    if log.point_after(start, limit) is some(end) {
      result is some(first) and is_no_later(first, end)
    }
  }

  last = limits.last() else return none
  others = first_limit(log, limits[..limits.size - 1], start)
  end = log.point_after(start, last) else return others
  if others is some(other) and is_no_later(other, end) { other } else { end }
}

// Whether a stretch hasn't been left at `point`, and begins less than `margin` ahead.
pub spec fn is_in_the_way(
  log: PaceLog,
  stretch: QuietStretch,
  margin: Amount,
  point: Point,
) -> Bool {
  log.stays_within(stretch.far, point.time) and match margin.measure {
    :time => log.gets_to(stretch.near, point.time + margin.value - 1)
    :distance => stretch.near - point.distance < margin.value
  }
}

pub spec fn is_clear(route: Route, margin: Amount, point: Point) -> Bool {
  every stretch in route.quiet { not is_in_the_way(route.log, stretch, margin, point) }
}

pub spec fn obstacles(route: Route, margin: Amount, point: Point) -> [QuietStretch] {
  opaque

  claim every stretch in result { is_in_the_way(route.log, stretch, margin, point) }
  claim (result.size == 0) == is_clear(route, margin, point)

  route.quiet.filter(stretch => is_in_the_way(route.log, stretch, margin, point))
}

// Goes on to where all that's in the way has been left, and so on until the point is clear.
pub spec fn extended(route: Route, margin: Amount, point: Point) -> Point? {
  decreases max(route.log.end_point().time - point.time, 0)
  claim if result is some(end) {
    is_clear(route, margin, end)
      and point.time <= end.time <= max(point.time, route.log.end_point().time)
  }

  far = obstacles(route, margin, point).map(stretch => stretch.far).max() else return point
  prove route.log.stays_within(far, point.time)
  extended(route, margin, try route.log.exit_point(far))
}

// Goes back to `margin` before all that's in the way, and so on until the point is clear.
pub spec fn trimmed(route: Route, margin: Amount, start: Point, point: Point) -> Point? {
  decreases max(point.along(margin.measure) - start.along(margin.measure), 0)
  claim if result is some(end) {
    is_clear(route, margin, end) and end.time >= min(start.time, point.time)
  }

  near = obstacles(route, margin, point).map(stretch => stretch.near).min() else return point
  if point.time + margin.value <= 0 { return none }  // That's before any run begins.
  prove if margin.measure is :time { route.log.gets_to(near, point.time + margin.value - 1) }
  edge = match margin.measure {
    :time => (try route.log.entry_point(near)).time
    :distance => near
  }

  back = try route.log.point_before(edge, margin, start)
  trimmed(route, margin, start, back)
}

// A step is moved if the log gets to its planned end, and that isn't clear. It's trimmed only if it
// keeps at least as much time as it loses.
pub spec fn move_from(route: Route, clearance: Clearance, start: Point, planned: Point) -> Move? {
  opaque

  claim (result is none)
    == (route.log.end_point().time < planned.time or is_clear(route, clearance.margin, planned))
  claim if result?.end is some(end) {
    is_clear(route, clearance.margin, end)
      and end.time >= min(start.time, planned.time)
      and (planned.time < start.time or planned.time - end.time <= end.time - start.time)
  }

  in_the_way = obstacles(route, clearance.margin, planned)
  if in_the_way.size == 0 or route.log.end_point().time < planned.time { return none }
  end = if clearance.remedy is :trim
      and trimmed(route, clearance.margin, start, planned) is some(sooner)
      and planned.time - sooner.time <= sooner.time - start.time {
    some(sooner)
  } else {
    extended(route, clearance.margin, planned)
  }

  Move { end, stretch: in_the_way[0].name }
}

pub spec fn move_of(route: Route, block: Block, start: Point) -> Move? {
  claim if block.clearance is none { result is none }

  move_from(route, try block.clearance, start, try first_limit(route.log, block.limits, start))
}

// Where a block's limits end it, without regard to the blocks around it. A new end replaces them
// all.
pub spec fn own_end(route: Route, block: Block, start: Point) -> Point? {
  if move_of(route, block, start) is some(move) { return move.end }
  first_limit(route.log, block.limits, start)
}

// The furthest that a block may go. `cutoff` is where the blocks around it, or the log, have to
// end.
pub spec fn stop(route: Route, block: Block, start: Point, cutoff: Cutoff) -> Cutoff {
  limit = own_end(route, block, start) else return cutoff
  if limit.time > cutoff.point.time { return cutoff }
  Cutoff {
    point: if is_no_later(limit, cutoff.point) { limit } else { cutoff.point },
    is_limit: true,
  }
}

// A `run` with a limit lasts until then, even if its body is over sooner.
pub spec fn waits(block: Block) -> Bool { block.kind is :run and block.limits.size > 0 }

// A block goes on to its stop, unless it runs out of steps or rounds first.
pub spec fn block_ending(route: Route, block: Block, start: Point, cutoff: Cutoff) -> Ending {
  last = stop(route, block, start, cutoff)
  inside = match block.kind {
    :run => steps_ending(route, block.body, 0, start, last)
    :repeat(rounds) => rounds_ending(route, block.body, rounds_of(rounds), start, last)
  }

  if inside.is_done and not waits(block) { return inside }
  is_done = own_end(route, block, start) is some(limit) and limit.time <= cutoff.point.time
  Ending { point: last.point, is_done }
}

// A repeat with no count has more rounds than the program can count.
pub spec fn rounds_of(rounds: Rounds?) -> Int {
  if rounds is some(count) { count } else { 1 << 63 }
}

// Each round begins where the last one ended, while there's time.
pub spec fn rounds_ending(
  route: Route,
  body: [Statement],
  rounds: Int,
  start: Point,
  cutoff: Cutoff,
) -> Ending {
  if rounds <= 0 { return Ending { point: start, is_done: true } }
  if start.time >= cutoff.point.time { return Ending { point: start, is_done: false } }
  round = steps_ending(route, body, 0, start, cutoff)
  if round.is_done { rounds_ending(route, body, rounds - 1, round.point, cutoff) } else { round }
}

// Once time is up, nothing more happens in a body, unless all of its steps are done.
pub spec fn is_too_late(body: [Statement], at: Int, now: Point, cutoff: Cutoff) -> Bool {
  now.time >= cutoff.point.time and any later in max(at, 0)..body.size { body[later] is :block(_) }
}

// Each step from `at` on begins where the last one ended. Prompts take no time.
pub spec fn steps_ending(
  route: Route,
  body: [Statement],
  at: Int,
  now: Point,
  cutoff: Cutoff,
) -> Ending {
  if not (0 <= at < body.size) { return Ending { point: now, is_done: true } }
  if is_too_late(body, at, now, cutoff) { return Ending { point: now, is_done: false } }
  :block(block) = body[at] else return steps_ending(route, body, at + 1, now, cutoff)
  step = block_ending(route, block, now, cutoff)
  if step.is_done { steps_ending(route, body, at + 1, step.point, cutoff) } else { step }
}

pub spec fn log_cutoff(log: PaceLog) -> Cutoff {
  Cutoff { point: log.end_point(), is_limit: false }
}

pub spec fn workout_ending(plan: Workout, log: PaceLog) -> Ending {
  steps_ending(Route { log, quiet: plan.quiet }, plan.body, 0, start_line, log_cutoff(log))
}

// Whether the runners are in a quiet stretch at any instant from `start` up to `end`.
pub spec fn is_ever_quiet(plan: Workout, log: PaceLog, start: Int, end: Int) -> Bool {
  any stretch in plan.quiet { is_ever_in(stretch, log, start, end) }
}

pub spec fn is_ever_in(stretch: QuietStretch, log: PaceLog, start: Int, end: Int) -> Bool {
  any time in 0..end_of_time {
    start <= time < end and log.is_between(stretch.near, stretch.far, time)
  }
}

// One time that a prompt comes due, with each thing that it has to be over by. Only a cue with no
// window of its own has a `step_end`, and every reminder has a `block_end`.
pub spec data Call {
  prompt: Prompt,
  reached: Int,  // When the workout gets to it. Only an `early` cue is due before that.
  due: Int,
  window_end: Int,
  step_end: Int? = none,
  next_turn: Int? = none,
  block_end: Int? = none,
  is_untrue: Bool = false,  // It's a countdown in a step that's cut short.
}

pub spec fn Call.is_reminder(self) -> Bool { @block_end is not none }

pub spec fn Call.deadline(self) -> Int {
  if @is_untrue { return @due }
  latest = @window_end
  min(min(latest, @step_end else latest), min(@next_turn else latest, @block_end else latest))
}

// Whether the end of its block takes away some of a reminder's window, before its next turn does.
pub spec fn Call.is_closed_by_block(self) -> Bool {
  @block_end == @deadline() and @deadline() < @window_end
}

// Whether the call at `first` has to be heard before the one at `second`.
pub spec fn stays_ahead(calls: [Call], first: Int, second: Int) -> Bool {
  if not (0 <= first < calls.size and 0 <= second < calls.size) { return false }
  (a, b) = (calls[first], calls[second])
  if a.is_reminder() or b.is_reminder() { return false }
  may_overtake = b.prompt.priority > a.prompt.priority
  if a.due == b.due { first < second and not may_overtake } else { a.due < b.due }
}

// A prompt with all of its window. A distance that's never covered leaves that open.
pub spec fn call_at(log: PaceLog, prompt: Prompt, due: Point, patience: Int) -> Call {
  window_end = match prompt.window {
    none => due.time + prompt.full.length + patience
    some(window) => if log.point_after(due, window) is some(end) { end.time } else { end_of_time }
  }

  Call { prompt, reached: due.time, due: due.time, window_end }
}

// A cue is due its `early` before its place in the workout, but not before the start.
pub spec fn due_point(log: PaceLog, prompt: Prompt, place: Point) -> Point {
  if prompt.early == 0 { return place }
  if place.time <= prompt.early { return start_line }
  time = place.time - prompt.early
  Point { time, distance: log.position(time) }
}

// A window of its own lets a cue outlast the step that it announces.
pub spec fn cue_call(log: PaceLog, prompt: Prompt, place: Point, step_end: Int?) -> Call {
  due = due_point(log, prompt, place)
  call = Call { ..call_at(log, prompt, due, workout.default_patience), reached: place.time }
  if prompt.window is none { Call { ..call, step_end } } else { call }
}

// Whether another limit ends a step before the limit or the new end that it counts down to.
pub spec fn is_untrue(
  log: PaceLog,
  countdown: Countdown,
  start: Point,
  cutoff: Cutoff,
  move: Move?,
) -> Bool {
  if move is some(moved) {
    return moved.end is some(end) and cutoff.point.time < end.time
  }

  cutoff.is_limit and not log.has_gone_by(countdown.limit, start, cutoff.point.time)
}

// A countdown is counted back from its limit, or in a moved step from the new end.
pub spec fn countdown_point(
  log: PaceLog,
  countdown: Countdown,
  start: Point,
  move: Move?,
) -> Point? {
  Countdown { left, limit } = countdown
  if move is some(moved) {
    return log.point_before((try moved.end).along(left.measure), left, start)
  }

  log.point_after(start, Amount { measure: left.measure, value: limit.value - left.value })
}

// The turns of a reminder that's started at `start`.
pub spec fn turns(
  log: PaceLog,
  reminder: Reminder,
  start: Point,
  block_end: Int,
  cutoff: Cutoff,
  move: Move?,
) -> [Call] {
  prompt = reminder.prompt
  match reminder.trigger {
    :recurring(delay) => recurring_turns(log, prompt, delay, start, block_end)
    :once(delay) => {
      due = log.point_after(start, delay) else return []
      if due.time >= block_end { return [] }
      [Call { ..call_at(log, prompt, due, workout.default_patience), block_end }]
    }
    :countdown(countdown) => {
      due = countdown_point(log, countdown, start, move) else return []
      if due.time >= block_end { return [] }
      call = call_at(log, prompt, due, workout.countdown_patience)
      [Call { ..call, block_end, is_untrue: is_untrue(log, countdown, start, cutoff, move) }]
    }
  }
}

// Each turn after `since` is one interval on from the last, until the block ends.
pub spec fn recurring_turns(
  log: PaceLog,
  prompt: Prompt,
  interval: Delay,
  since: Point,
  block_end: Int,
) -> [Call] {
  decreases (max(block_end - since.time, 0), max(log.end_point().distance - since.distance, 0))

  due = log.point_after(since, interval) else return []
  if due.time >= block_end { return [] }
  call = Call { ..call_at(log, prompt, due, workout.default_patience), block_end }
  next = log.point_after(due, interval) else return [call]
  [Call { ..call, next_turn: next.time }] + recurring_turns(log, prompt, interval, due, block_end)
}

// A reminder whose block ended before its first turn, or a cue that a limit cut off.
pub spec data Lapse { prompt: Prompt, block_end: Int }

// All that a part of a workout has to say. Its cues are in the order that they're reached, and ties
// for the voice are settled in this order.
pub spec data Agenda { calls: [Call] = [], lapses: [Lapse] = [] }

pub spec fn Agenda.then(self, next: Agenda) -> Agenda {
  Agenda { calls: @calls + next.calls, lapses: @lapses + next.lapses }
}

pub spec fn workout_agenda(plan: Workout, log: PaceLog) -> Agenda {
  body_agenda(Route { log, quiet: plan.quiet }, plan.body, start_line, log_cutoff(log), false, none)
}

pub spec fn block_agenda(route: Route, block: Block, start: Point, cutoff: Cutoff) -> Agenda {
  last = stop(route, block, start, cutoff)
  match block.kind {
    :run => body_agenda(route, block.body, start, last, waits(block), move_of(route, block, start))
    :repeat(rounds) => rounds_agenda(route, block.body, rounds_of(rounds), start, last)
  }
}

pub spec fn rounds_agenda(
  route: Route,
  body: [Statement],
  rounds: Int,
  start: Point,
  cutoff: Cutoff,
) -> Agenda {
  if rounds <= 0 or start.time >= cutoff.point.time { return Agenda {} }
  first = body_agenda(route, body, start, cutoff, false, none)
  round = steps_ending(route, body, 0, start, cutoff)
  if not round.is_done { return first }
  first.then(rounds_agenda(route, body, rounds - 1, round.point, cutoff))
}

// A body that `lasts` ends at the cutoff, even if its steps are done sooner.
pub spec fn body_end(
  route: Route,
  body: [Statement],
  start: Point,
  cutoff: Cutoff,
  lasts: Bool,
) -> Point {
  if lasts { cutoff.point } else { steps_ending(route, body, 0, start, cutoff).point }
}

// A body's cues and steps, and then its own reminders, which end when it does. Last come the cues
// that it didn't reach, unless only the log's end cut it off.
pub spec fn body_agenda(
  route: Route,
  body: [Statement],
  start: Point,
  cutoff: Cutoff,
  lasts: Bool,
  move: Move?,
) -> Agenda {
  end = body_end(route, body, start, cutoff, lasts)
  reached = steps_agenda(route, body, 0, start, cutoff, lasts).then(
    reminders_agenda(route.log, started(route, body, 0, start, cutoff), end.time, cutoff, move)
  )
  if not cutoff.is_limit { return reached }
  rest = body[first_unreached(route, body, 0, start, cutoff)..]
  reached.then(Agenda { lapses: lapsed_cues(rest, end.time) })
}

// The first statement from `at` on that a body doesn't get to, or its size if it gets to them all.
pub spec fn first_unreached(
  route: Route,
  body: [Statement],
  at: Int,
  now: Point,
  cutoff: Cutoff,
) -> Int {
  claim 0 <= result <= body.size

  if not (0 <= at < body.size) { return body.size }
  if is_too_late(body, at, now, cutoff) { return at }
  :block(block) = body[at] else return first_unreached(route, body, at + 1, now, cutoff)
  step = block_ending(route, block, now, cutoff)
  if step.is_done { first_unreached(route, body, at + 1, step.point, cutoff) } else { at + 1 }
}

pub spec fn lapsed_cues(statements: [Statement], block_end: Int) -> [Lapse] {
  last = statements.last() else return []
  others = lapsed_cues(statements[..statements.size - 1], block_end)
  if last is :cue(prompt) { others + [Lapse { prompt, block_end }] } else { others }
}

pub spec fn steps_agenda(
  route: Route,
  body: [Statement],
  at: Int,
  now: Point,
  cutoff: Cutoff,
  lasts: Bool,
) -> Agenda {
  if not (0 <= at < body.size) or is_too_late(body, at, now, cutoff) { return Agenda {} }
  match body[at] {
    :cue(prompt) => {
      call = cue_call(route.log, prompt, now, next_end(route, body, at + 1, now, cutoff, lasts))
      Agenda { calls: [call] }.then(steps_agenda(route, body, at + 1, now, cutoff, lasts))
    }
    :reminder(_) => steps_agenda(route, body, at + 1, now, cutoff, lasts)
    :block(block) => {
      inside = block_agenda(route, block, now, cutoff)
      step = block_ending(route, block, now, cutoff)
      if not step.is_done { return inside }
      inside.then(steps_agenda(route, body, at + 1, step.point, cutoff, lasts))
    }
  }
}

// The end of what a cue announces. That's the next step, or else what's left of a block that lasts.
pub spec fn next_end(
  route: Route,
  body: [Statement],
  at: Int,
  now: Point,
  cutoff: Cutoff,
  lasts: Bool,
) -> Int? {
  if not (0 <= at < body.size) {
    return if lasts and now.time < cutoff.point.time { cutoff.point.time } else { none }
  }

  :block(block) = body[at] else return next_end(route, body, at + 1, now, cutoff, lasts)
  block_ending(route, block, now, cutoff).point.time
}

// The reminders that a body gets to from `at` on, and where.
pub spec fn started(
  route: Route,
  body: [Statement],
  at: Int,
  now: Point,
  cutoff: Cutoff,
) -> [(Reminder, Point)] {
  if not (0 <= at < body.size) or is_too_late(body, at, now, cutoff) { return [] }
  match body[at] {
    :cue(_) => started(route, body, at + 1, now, cutoff)
    :reminder(reminder) => [(reminder, now)] + started(route, body, at + 1, now, cutoff)
    :block(block) => {
      step = block_ending(route, block, now, cutoff)
      if step.is_done { started(route, body, at + 1, step.point, cutoff) } else { [] }
    }
  }
}

pub spec fn reminders_agenda(
  log: PaceLog,
  reminders: [(Reminder, Point)],
  block_end: Int,
  cutoff: Cutoff,
  move: Move?,
) -> Agenda {
  (reminder, start) = reminders.last() else return Agenda {}
  reminders_agenda(log, reminders[..reminders.size - 1], block_end, cutoff, move)
    .then(reminder_agenda(log, reminder, start, block_end, cutoff, move))
}

pub spec fn reminder_agenda(
  log: PaceLog,
  reminder: Reminder,
  start: Point,
  block_end: Int,
  cutoff: Cutoff,
  move: Move?,
) -> Agenda {
  calls = turns(log, reminder, start, block_end, cutoff, move)
  Agenda {
    calls,
    lapses: if calls.size == 0 { [Lapse { prompt: reminder.prompt, block_end }] } else { [] },
  }
}

// Rule 3: each cue that's written directly in a body comes due or is listed, unless the log ends
// first. Every `run` and round that begins has a `body_agenda`.
pub proof fn no_cue_vanishes(
  route: Route,
  body: [Statement],
  start: Point,
  cutoff: Cutoff,
  lasts: Bool,
  move: Move?,
) {
  require cutoff.is_limit or steps_ending(route, body, 0, start, cutoff).is_done
  claim every statement in body {
    if statement is :cue(prompt) {
      body_agenda(route, body, start, cutoff, lasts, move).mentions(prompt)
    }
  }

  reached_cues_are_called(route, body, 0, start, cutoff, lasts)
  end = body_end(route, body, start, cutoff, lasts)
  cues_lapse(body[first_unreached(route, body, 0, start, cutoff)..], end.time)
}

proof fn reached_cues_are_called(
  route: Route,
  body: [Statement],
  at: Int,
  now: Point,
  cutoff: Cutoff,
  lasts: Bool,
) {
  require 0 <= at <= body.size
  decreases body.size - at

  spec end = first_unreached(route, body, at, now, cutoff)
  claim if steps_ending(route, body, at, now, cutoff).is_done { end == body.size }
  claim every i in at..end {
    if body[i] is :cue(prompt) {
      any call in steps_agenda(route, body, at, now, cutoff, lasts).calls { call.prompt == prompt }
    }
  }

  if at < body.size {
    next = if body[at] is :block(block) {
      block_ending(route, block, now, cutoff).point
    } else {
      now
    }

    reached_cues_are_called(route, body, at + 1, next, cutoff, lasts)
  }
}

proof fn cues_lapse(statements: [Statement], block_end: Int) {
  claim every statement in statements {
    if statement is :cue(prompt) {
      any lapse in lapsed_cues(statements, block_end) { lapse.prompt == prompt }
    }
  }

  if statements.size > 0 { cues_lapse(statements[..statements.size - 1], block_end) }
}

pub spec fn Agenda.mentions(self, prompt: Prompt) -> Bool {
  (any call in @calls { call.prompt == prompt }) or any lapse in @lapses { lapse.prompt == prompt }
}
