// Runs a workout against a pace log, to find when each prompt is due and when it stops being
// useful.
import ./amounts { Amount, Thousandths }
import ./meaning { Agenda, Call, Ending }
import ./pace_log { Cutoff, PaceLog, Point, end_of_time }
import ./route { Move, Route }
import ./voice { Request, Span }
import ./workout {
  Block, Clearance, Countdown, Delay, Prompt, QuietStretch, Reminder, Rounds, Statement, Wording,
  Workout,
}

// What set a prompt's deadline.
pub type Closing =
  | window
  | step_end
  | next_turn
  | block_end
  | untrue(cut_short_at: Int)  // A countdown that would mislead has no window at all.

// One time that a prompt comes due. Its request's id is its index in the timeline.
pub data Occurrence { line: Int, text: Text, short_text: Text?, request: Request, closing: Closing }

pub data Quiet { name: Text, span: Span }
pub data Heading { time: Int, title: Text }

// A step that ends at `end`, and without its `extend` or `trim` would have ended at `old_end`.
pub data Shift { line: Int, stretch: Text, old_end: Int, end: Int }

// A prompt whose block ended before it ever came due. A block's cues follow those of the blocks
// inside it.
pub data Lapse { line: Int, text: Text, block_end: Int, is_reminder: Bool }

pub data Timeline {
  occurrences: List<Occurrence>,
  lapses: List<Lapse>,
  quiet: List<Quiet>,
  headings: List<Heading>,
  shifts: List<Shift>,  // A step comes before those inside it.
  end: Int,
  is_finished: Bool,  // This is false if the log ran out first.
}

type Walk {
  route: Route,
  now: Point = Point { time: 0, distance: 0 },
  round: Int = 0,  // The round of the innermost repeat.
  occurrences: List<Occurrence> = [],
  lapses: List<Lapse> = [],
  headings: List<Heading> = [],
  shifts: List<Shift> = [],
}

pub fn build(plan: Workout, log: PaceLog) -> Timeline {
  claim result.end == meaning.workout_ending(plan, log).point.time
  claim result.is_finished == meaning.workout_ending(plan, log).is_done

  // Every prompt that the workout gets to is listed, and no other.
  claim result.lists(meaning.workout_agenda(plan, log))

  // No reminder outlasts the workout.
  claim every occurrence in result.occurrences {
    if occurrence.request.is_reminder { occurrence.request.deadline <= result.end }
  }

  claim has_cues_in_order(result.occurrences, result.end)

  // A prompt keeps clear of the quiet times just when the runners are in none of the stretches.
  claim every start: Int, end: Int {
    if start < end {
      voice.avoids(result.quiet.map(stretch => stretch.span), start, end)
        == not meaning.is_ever_quiet(plan, log, start, end)
    }
  }

  var walk = Walk { route: Route { log, quiet: plan.quiet } }
  is_finished =
    walk.scope(plan.body, Cutoff { point: log.end(), is_limit: false }, lasts_to_cutoff: false)
  Timeline {
    occurrences: walk.occurrences,
    lapses: walk.lapses,
    quiet: plan.quiet.filter_map(stretch => quiet_time(stretch, log)),
    headings: walk.headings,
    shifts: walk.shifts,
    end: walk.now.time,
    is_finished,
  }
}

fn quiet_time(stretch: QuietStretch, log: PaceLog) -> Quiet? {
  claim every start: Int, end: Int {
    if start < end {
      meaning.is_ever_in(stretch, log, start, end)
        == (result is some(quiet) and quiet.span.start < end and start < quiet.span.end)
    }
  }

  span = try log.time_between(stretch.near, stretch.far)
  Quiet { name: stretch.name, span }
}

pub spec fn Timeline.lists(self, agenda: Agenda) -> Bool {
  adds([], @occurrences, agenda.calls) and adds_lapses([], @lapses, agenda.lapses)
}

// The reminders that were added have to be over by `end`, and those that were there are untouched.
spec fn adds_only_ended_reminders(before: [Occurrence], after: [Occurrence], end: Int) -> Bool {
  before.size <= after.size
    and (every id in 0..before.size { after[id] == before[id] })
    and every id in before.size..after.size {
      if after[id].request.is_reminder { after[id].request.deadline <= end }
    }
}

// The cues are listed in the order that they're reached, and none is reached after `now`.
spec fn has_cues_in_order(occurrences: [Occurrence], now: Int) -> Bool {
  every j in 0..occurrences.size {
    later = occurrences[j]
    later.request.is_reminder
      or (later.request.reached <= now and every i in 0..j {
        occurrences[i].request.is_reminder
          or occurrences[i].request.reached <= later.request.reached
      })
  }
}

// Whether an occurrence has a call's prompt and times, and names a limit that does set its
// deadline.
pub spec fn Occurrence.is_for(self, call: Call) -> Bool {
  prompt = call.prompt
  limit: Int? = match @closing {
    :window => call.window_end
    :step_end => call.step_end
    :next_turn => call.next_turn
    :block_end => call.block_end
    :untrue(_) => call.due
  }

  @line == prompt.line
    and @request.length == prompt.full.length
    and @request.short_length == prompt.short?.length
    and @request.priority == prompt.priority
    and @request.is_reminder == call.is_reminder()
    and @request.reached == call.reached
    and @request.due == call.due
    and @request.reached - prompt.early <= @request.due <= @request.reached
    and @request.deadline == call.deadline()
    and limit == call.deadline()
    and (@closing is :block_end) == call.is_closed_by_block()
    and if @closing is :untrue(end) {
      call.is_untrue and end == call.block_end
    } else {
      not call.is_untrue
    }
}

// There's one new occurrence for each call, in order, and those that were there are untouched.
spec fn adds(before: [Occurrence], after: [Occurrence], calls: [Call]) -> Bool {
  after.size == before.size + calls.size
    and (every id in 0..before.size { after[id] == before[id] })
    and every id in before.size..after.size {
      after[id].request.id == id and after[id].is_for(calls[id - before.size])
    }
}

spec fn Lapse.is_for(self, lapse: meaning.Lapse) -> Bool {
  @line == lapse.prompt.line and @block_end == lapse.block_end
}

spec fn adds_lapses(before: [Lapse], after: [Lapse], lapses: [meaning.Lapse]) -> Bool {
  after.size == before.size + lapses.size
    and (every at in 0..before.size { after[at] == before[at] })
    and every at in before.size..after.size { after[at].is_for(lapses[at - before.size]) }
}

spec fn Walk.has_added(self, before: Walk, agenda: Agenda) -> Bool {
  adds(before.occurrences, @occurrences, agenda.calls)
    and adds_lapses(before.lapses, @lapses, agenda.lapses)
}

// What a block, a repeat or a body relies on when it begins.
spec fn Walk.can_go_on(self, cutoff: Cutoff) -> Bool {
  0 <= @now.time <= cutoff.point.time
    and cutoff.is_within(@route.log)
    and has_cues_in_order(@occurrences, @now.time)
}

// What each of them ensures when it ends.
spec fn Walk.has_gone_on(self, before: Walk, cutoff: Cutoff) -> Bool {
  before.now.time <= @now.time <= cutoff.point.time
    and has_cues_in_order(@occurrences, @now.time)
    and adds_only_ended_reminders(before.occurrences, @occurrences, @now.time)
    and @route == before.route
}

// Going on from the statement `at` comes to the same as running the whole body from `start`.
spec fn Walk.is_on_course(self, body: [Statement], start: Point, at: Int, cutoff: Cutoff) -> Bool {
  meaning.steps_ending(@route, body, at, @now, cutoff)
      == meaning.steps_ending(@route, body, 0, start, cutoff)
    and meaning.first_unreached(@route, body, at, @now, cutoff)
      == meaning.first_unreached(@route, body, 0, start, cutoff)
}

// The same as `has_added`, except that the announcements have yet to be given `step_end`.
spec fn Walk.is_adding(
  self,
  before: Walk,
  agenda: Agenda,
  announcements: [Size],
  step_end: Int?,
) -> Bool {
  first = before.occurrences.size
  adds_lapses(before.lapses, @lapses, agenda.lapses)
    and @occurrences.size == first + agenda.calls.size
    and (every id in announcements { first <= id < @occurrences.size })
    and (every id in 0..first { @occurrences[id] == before.occurrences[id] })
    and every id in first..@occurrences.size {
      @occurrences[id].request.id == id
        and if announcements.has(id) {
          @occurrences[id].awaits(agenda.calls[id - first], step_end)
        } else {
          @occurrences[id].is_for(agenda.calls[id - first])
        }
    }
}

// Whether a cue will be right for `call` once it's told that its step ends at `step_end`.
spec fn Occurrence.awaits(self, call: Call, step_end: Int?) -> Bool {
  @is_for(Call { ..call, step_end: none }) and call.step_end == step_end
}

fn earlier(a: Point, b: Point) -> Point {
  if (a.time, a.distance) <= (b.time, b.distance) { a } else { b }
}

// Runs a block until it ends, or until `cutoff`, where a block around it or the log does. Returns
// whether it came to its own end.
fn Walk.block(edit self, block: Block, cutoff: Cutoff) -> Bool {
  proved require @can_go_on(cutoff)
  claim @has_gone_on(old self, cutoff)
  claim Ending { point: @now, is_done: result }
    == meaning.block_ending(@route, block, old @now, cutoff)
  claim @has_added(old self, meaning.block_agenda(@route, block, old @now, cutoff))

  spec its_move = meaning.move_of(old @route, block, old @now)
  spec is_moved = its_move is not none

  // Rule 9: a step with `extend` or `trim` ends at a clear point, unless it's cut off from outside
  // before its own end.
  claim if block.clearance is some(clearance) and meaning.waits(block) {
    if result { meaning.is_clear(@route, clearance.margin, @now) } else { @now == cutoff.point }
  }

  claim if its_move?.end is some(end) and meaning.waits(block) {
    @now.time == min(end.time, cutoff.point.time) and result == (@now.time == end.time)
  }

  // Rule 9: moved or not, a step lasts at least half as long as planned, unless it's cut off from
  // outside.
  claim if meaning.waits(block)
      and result
      and meaning.first_limit(@route.log, block.limits, old @now) is some(planned) {
    2 * (@now.time - old @now.time) >= planned.time - old @now.time
  }

  // Unless it's moved, no limit goes by before the block ends, and a run that has any lasts until
  // one does.
  claim every limit in block.limits {
    if not is_moved { not @route.log.has_gone_by(limit, old @now, @now.time - 1) }
  }

  claim if not is_moved and meaning.waits(block) and @now.time < cutoff.point.time {
    any limit in block.limits { @route.log.has_gone_by(limit, old @now, @now.time) }
  }

  planned_end = block.limits
    .filter_map(limit => @route.log.advance(@now, limit))
    .min_by(end => (end.time, end.distance))
  prove planned_end == meaning.first_limit(@route.log, block.limits, @now)
  move = if block.clearance is some(clearance) and planned_end is some(planned) {
    @move(clearance, planned, cutoff)
  } else {
    none
  }

  own_end = if move is some(moved) { moved.end } else { planned_end }
  reaches_limit = own_end is some(end) and end.time <= cutoff.point.time
  stop = Cutoff {
    point: earlier(own_end else cutoff.point, cutoff.point),
    is_limit: reaches_limit or cutoff.is_limit,
  }

  has_run_out = match block.kind {
    :run => {
      if block.name is some(title) { @headings.push(Heading { time: @now.time, title }) }
      has_limit = not block.limits.is_empty()
      is_body_done = @scope(block.body, stop, lasts_to_cutoff: has_limit, move: move)
      is_body_done and not has_limit
    }
    :repeat(rounds) => @repeat(block, rounds, stop)
  }

  // A limit can be a little further on within the same millisecond, and the next step starts there.
  if not has_run_out { @now = stop.point }
  has_run_out or reaches_limit
}

// Finds the new end of a step that begins now, and notes it if that changes when it really ends.
fn Walk.move(edit self, clearance: Clearance, planned: Point, cutoff: Cutoff) -> Move? {
  move = try @route.move(clearance, @now, planned)
  old_end = min(planned.time, cutoff.point.time)
  end = min(move.end?.time else end_of_time, cutoff.point.time)
  if end != old_end {
    @shifts.push(Shift { line: clearance.line, stretch: move.stretch, old_end, end })
  }

  move
}

// Returns whether it got through all of its rounds.
fn Walk.repeat(edit self, block: Block, rounds: Rounds?, cutoff: Cutoff) -> Bool {
  proved require @can_go_on(cutoff)
  claim @has_gone_on(old self, cutoff)
  claim Ending { point: @now, is_done: result }
    == meaning.rounds_ending(@route, block.body, meaning.rounds_of(rounds), old @now, cutoff)
  claim @has_added(
    old self,
    meaning.rounds_agenda(@route, block.body, meaning.rounds_of(rounds), old @now, cutoff),
  )

  outer_round = @round
  spec all = meaning.rounds_agenda(@route, block.body, meaning.rounds_of(rounds), @now, cutoff)
  spec var done = Agenda {}
  total: Text = if rounds is some(count) { " of {count}" } else { "" }
  var completed = 0
  while completed != rounds and @now.time < cutoff.point.time {
    invariant 0 <= completed <= meaning.rounds_of(rounds) and @route == old @route
    invariant meaning.rounds_ending(
      @route,
      block.body,
      meaning.rounds_of(rounds) - completed,
      @now,
      cutoff,
    ) == meaning.rounds_ending(@route, block.body, meaning.rounds_of(rounds), old @now, cutoff)
    invariant @has_added(old self, done)
    invariant done.then(
      meaning.rounds_agenda(@route, block.body, meaning.rounds_of(rounds) - completed, @now, cutoff)
    ) == all

    spec done = done.then(meaning.body_agenda(@route, block.body, @now, cutoff, false, none))
    @round = completed + 1
    if block.name is some(name) {
      @headings.push(Heading { time: @now.time, title: "{name}, round {@round}{total}" })
    }

    if not @scope(block.body, cutoff, lasts_to_cutoff: false) { break }
    completed += 1
  }

  @round = outer_round
  completed == rounds
}

// Runs the body of a `run`, a round or the whole workout, and returns whether it got through it
// all. If that's a moved step, `move` is the step's.
fn Walk.scope(
  edit self,
  body: [Statement],
  cutoff: Cutoff,
  lasts_to_cutoff: Bool,
  move: Move? = none,
) -> Bool {
  proved require @can_go_on(cutoff)
  claim @has_gone_on(old self, cutoff)
  claim result == meaning.steps_ending(@route, body, 0, old @now, cutoff).is_done
  claim @now == meaning.body_end(@route, body, old @now, cutoff, lasts_to_cutoff)
  claim @has_added(
    old self,
    meaning.body_agenda(@route, body, old @now, cutoff, lasts_to_cutoff, move),
  )

  progress = @steps(body, cutoff, lasts_to_cutoff)
  @list_reminders(progress.reminders, cutoff, move)
  if cutoff.is_limit { @list_cut_off_cues(body[progress.first_unreached..]) }
  progress.is_done
}

// How far a body got.
data Progress {
  is_done: Bool = true,
  first_unreached: Int = 0,
  reminders: List<(Reminder, Point)> = [],  // Those that it started, and where.
}

// Goes through a body to its end, running its steps and listing the cues that it reaches.
fn Walk.steps(edit self, body: [Statement], cutoff: Cutoff, lasts_to_cutoff: Bool) -> Progress {
  proved require @can_go_on(cutoff)
  spec start = old @now
  spec all = meaning.steps_agenda(old @route, body, 0, start, cutoff, lasts_to_cutoff)
  claim @has_gone_on(old self, cutoff) and @has_added(old self, all)
  claim @now == meaning.body_end(@route, body, start, cutoff, lasts_to_cutoff)
  claim result.is_done == meaning.steps_ending(@route, body, 0, start, cutoff).is_done
  claim result.first_unreached == meaning.first_unreached(@route, body, 0, start, cutoff)
  claim result.reminders == meaning.started(@route, body, 0, start, cutoff)

  spec var done = Agenda {}
  last_step = body.find_last_where(statement => statement.takes_time()) else -1
  var progress = Progress {}, announcements = List<Size>()
  for at, statement in body {
    spec step_end = meaning.next_end(@route, body, at, @now, cutoff, lasts_to_cutoff)

    invariant @has_gone_on(old self, cutoff) and @is_on_course(body, start, at, cutoff)
    invariant @is_adding(old self, done, announcements, step_end)
    invariant announcements.is_empty() or not meaning.is_too_late(body, at, @now, cutoff)
    invariant done.then(meaning.steps_agenda(@route, body, at, @now, cutoff, lasts_to_cutoff))
      == all
    invariant progress.is_done and progress.first_unreached == at
    invariant progress.reminders + meaning.started(@route, body, at, @now, cutoff)
      == meaning.started(@route, body, 0, start, cutoff)

    // A step that has no time left isn't announced. What follows the last step still happens.
    progress.is_done = at > last_step or @now.time < cutoff.point.time
    if not progress.is_done { break }

    progress.first_unreached = at + 1
    match statement {
      :cue(prompt) => {
        spec call = meaning.cue_call(@route.log, prompt, @now, step_end)
        spec done = done.then(Agenda { calls: [call] })
        if prompt.window is none { announcements.push(@occurrences.size) }
        @list_cue(prompt)
      }
      :reminder(reminder) => progress.reminders.push((reminder, @now))
      :block(block) => {
        spec done = done.then(meaning.block_agenda(@route, block, @now, cutoff))
        progress.is_done = @block(block, cutoff)
        @expire(edit announcements)
        if not progress.is_done { break }
      }
    }
  }

  if lasts_to_cutoff { @run_on(cutoff.point, edit announcements) }
  progress
}

// Runs what's left of a block once its steps are over.
fn Walk.run_on(edit self, end: Point, edit announcements: List<Size>) {
  // With no time left, a closing cue is about what has been done, and keeps its window.
  if @now.time == end.time { announcements.clear() }
  @now = end
  @expire(edit announcements)
}

// Lists the reminders of a block that has just ended, since only now is it known which of their
// turns came due.
fn Walk.list_reminders(edit self, reminders: [(Reminder, Point)], cutoff: Cutoff, move: Move?) {
  proved require @can_go_on(cutoff)
  claim @has_gone_on(old self, cutoff) and @now == old @now
  claim @has_added(
    old self,
    meaning.reminders_agenda(@route.log, reminders, @now.time, cutoff, move),
  )

  for at, (reminder, start) in reminders {
    invariant @has_gone_on(old self, cutoff) and @now == old @now
    invariant @has_added(
      old self,
      meaning.reminders_agenda(@route.log, reminders[..at], @now.time, cutoff, move),
    )

    @list_reminder(reminder, start, cutoff, move)
  }
}

// Lists the cues in the part of a body that a limit has just cut off.
fn Walk.list_cut_off_cues(edit self, rest: [Statement]) {
  claim @now == old @now and @route == old @route and @occurrences == old @occurrences
  claim adds_lapses(old @lapses, @lapses, meaning.lapsed_cues(rest, @now.time))

  for statement in rest {
    if statement is :cue(prompt) { @list_lapse(prompt, is_reminder: false) }
  }
}

// Lists a prompt that never came due in the block that has just ended.
fn Walk.list_lapse(edit self, prompt: Prompt, is_reminder: Bool) {
  text = @words(prompt.full)
  @lapses.push(Lapse { line: prompt.line, text, block_end: @now.time, is_reminder })
}

// Lists each turn of a reminder whose block has just ended, or a lapse if it had none.
fn Walk.list_reminder(edit self, reminder: Reminder, start: Point, cutoff: Cutoff, move: Move?) {
  proved require 0 <= cutoff.point.time and cutoff.is_within(@route.log)
  claim @now == old @now
  claim every id in (old @occurrences).size..@occurrences.size {
    @occurrences[id].request.is_reminder
  }

  claim adds_only_ended_reminders(old @occurrences, @occurrences, @now.time)
  claim @has_added(
    old self,
    meaning.reminder_agenda(@route.log, reminder, start, @now.time, cutoff, move),
  )

  // Rule 8: a countdown is given time only if it's true when it's due.
  claim every id in (old @occurrences).size..@occurrences.size {
    request = @occurrences[id].request
    if reminder.trigger is :countdown(countdown) and request.due < request.deadline {
      is_true_at(request.due, countdown, @route.log, start, cutoff, move)
    }
  }

  // Rule 8: whatever holds a countdown up, it's over within its length plus 3 s of coming due,
  // unless it has a window of its own.
  claim every id in (old @occurrences).size..@occurrences.size {
    request = @occurrences[id].request
    if reminder.trigger is :countdown(_) and reminder.prompt.window is none {
      request.deadline <= request.due + request.length + 3000
    }
  }

  first_id = @occurrences.size
  match reminder.trigger {
    :recurring(interval) => @list_recurring(reminder.prompt, interval, start)
    :once(delay) => @list_once(reminder.prompt, delay, start)
    :countdown(countdown) => @list_countdown(reminder.prompt, countdown, start, cutoff, move)
  }

  if @occurrences.size == first_id { @list_lapse(reminder.prompt, is_reminder: true) }
}

fn Walk.list_recurring(edit self, prompt: Prompt, interval: Delay, start: Point) {
  spec all = meaning.recurring_turns(old @route.log, prompt, interval, start, old @now.time)
  claim adds(old @occurrences, @occurrences, all)
  claim every id in (old @occurrences).size..@occurrences.size {
    @occurrences[id].request.is_reminder and @occurrences[id].request.deadline <= @now.time
  }

  var next = @route.log.advance(start, interval)
  spec var since = start
  while next is some(due) and due.time < @now.time {
    spec done = @occurrences.size - (old @occurrences).size

    invariant 0 <= done <= all.size and adds(old @occurrences, @occurrences, all[..done])
    invariant next == @route.log.point_after(since, interval)
    invariant all[done..] == meaning.recurring_turns(@route.log, prompt, interval, since, @now.time)

    next = @route.log.advance(due, interval)
    var deadline = @window_in_block(prompt, due, workout.default_patience)

    // Turns that were held up would otherwise be said one straight after another.
    if next is some(turn) { deadline = deadline.or_sooner(turn.time, :next_turn) }
    @list_turn(prompt, due, deadline)
    spec since = due
  }
}

fn Walk.list_once(edit self, prompt: Prompt, delay: Delay, start: Point) {
  if @route.log.advance(start, delay) is some(due) and due.time < @now.time {
    @list_turn(prompt, due, @window_in_block(prompt, due, workout.default_patience))
  }
}

// The end of a reminder's window, or of the block that has just ended if that's sooner.
fn Walk.window_in_block(self, prompt: Prompt, due: Point, patience: Int) -> Deadline {
  @window(prompt, due, patience).or_sooner(@now.time, :block_end)
}

fn Walk.list_turn(edit self, prompt: Prompt, due: Point, deadline: Deadline) {
  @list_occurrence(prompt, due.time, deadline, reached: due.time, is_reminder: true)
}

// Lists a countdown, if it came due in the step that has just ended.
fn Walk.list_countdown(
  edit self,
  prompt: Prompt,
  countdown: Countdown,
  start: Point,
  cutoff: Cutoff,
  move: Move?,
) {
  count = match move {
    some(moved) => count_to_new_end(countdown, @route.log, start, cutoff, moved)
    none => count_to_limit(countdown, @route.log, start, cutoff)
  }

  Count { due, is_untrue } = count else return
  if due.time >= @now.time { return }
  deadline = if is_untrue {
    Deadline { time: due.time, closing: :untrue(@now.time) }
  } else {
    @window_in_block(prompt, due, workout.countdown_patience)
  }

  @list_turn(prompt, due, deadline)
}

// Where a countdown is due. It's untrue if another limit ends its step before what it counts to is
// reached. The end of the log isn't a limit.
data Count { due: Point, is_untrue: Bool }

// This counts on from the start, since the log may never get to the limit.
fn count_to_limit(countdown: Countdown, log: PaceLog, start: Point, cutoff: Cutoff) -> Count? {
  Countdown { left, limit } = countdown
  due = try log.advance(start, Amount { ..limit, value: limit.value - left.value })
  is_reached = log.advance(start, limit) is some(end) and end.time <= cutoff.point.time
  Count { due, is_untrue: cutoff.is_limit and not is_reached }
}

fn count_to_new_end(
  countdown: Countdown,
  log: PaceLog,
  start: Point,
  cutoff: Cutoff,
  move: Move,
) -> Count? {
  end = try move.end
  due = try log.retreat(end, countdown.left, start)
  Count { due, is_untrue: cutoff.point.time < end.time }
}

// Whatever the limits are, the runners do get to the end of what a countdown counts, or the log
// runs out on the way. In a moved step, they get to the new end, and `due` is the first millisecond
// in which no more than it says is left.
spec fn is_true_at(
  due: Int,
  countdown: Countdown,
  log: PaceLog,
  start: Point,
  cutoff: Cutoff,
  move: Move?,
) -> Bool {
  if move is some(moved) {
    moved.end is some(end)
      and end.time <= cutoff.point.time
      and log.comes_within(countdown.left, end, start, due)
  } else {
    log.has_gone_by(countdown.limit, start, cutoff.point.time) or cutoff.point == log.end_point()
  }
}

// A step has just ended, so "Sprint" mustn't be heard in the recovery that follows.
fn Walk.expire(edit self, edit announcements: List<Size>) {
  claim announcements.is_empty() and @now == old @now
  claim @occurrences.size == (old @occurrences).size
  claim every id, was in old @occurrences {
    @occurrences[id]
      == if (old announcements).has(id) and @now.time < was.request.deadline {
        Occurrence {
          ..was,
          request: Request { ..was.request, deadline: @now.time },
          closing: :step_end,
        }
      } else {
        was
      }
  }

  for id in announcements {
    edit cue = @occurrences[id]
    if @now.time < cue.request.deadline {
      cue.request.deadline = @now.time
      cue.closing = :step_end
    }
  }

  announcements.clear()
}

// Lists a cue that the workout has just reached. The end of its step isn't known yet.
fn Walk.list_cue(edit self, prompt: Prompt) {
  proved require @now.time >= 0
  claim adds(old @occurrences, @occurrences, [meaning.cue_call(@route.log, prompt, @now, none)])
  claim @occurrences.last()?.closing == :window

  due = @due_point(prompt.early)
  deadline = @window(prompt, due, workout.default_patience)
  @list_occurrence(prompt, due.time, deadline, reached: @now.time, is_reminder: false)
}

// A cue that isn't early is due at just the distance where the last step ended. The log can't give
// that, since the runners may be a little further on by the end of the millisecond.
fn Walk.due_point(self, early: Thousandths) -> Point {
  if early == 0 { return @now }
  time = max(@now.time - early, 0)
  Point { time, distance: @route.log.distance_at(time) }
}

data Deadline { time: Int, closing: Closing }

// If the two times are the same, the first reason stands.
fn Deadline.or_sooner(self, time: Int, closing: Closing) -> Deadline {
  if time < @time { Deadline { time, closing } } else { self }
}

// The end of a prompt's whole window.
fn Walk.window(self, prompt: Prompt, due: Point, patience: Int) -> Deadline {
  claim result.time == meaning.call_at(@route.log, prompt, due, patience).window_end
  claim result.closing is :window

  time = match prompt.window {
    some(window) => @route.log.advance(due, window)?.time else end_of_time
    none => due.time + patience + prompt.full.length
  }

  Deadline { time, closing: :window }
}

fn Walk.list_occurrence(
  edit self,
  prompt: Prompt,
  due: Int,
  deadline: Deadline,
  reached: Int,
  is_reminder: Bool,
) {
  request = Request {
    id: @occurrences.size,
    due,
    reached,
    deadline: deadline.time,
    length: prompt.full.length,
    short_length: prompt.short?.length,
    priority: prompt.priority,
    is_reminder,
  }

  @occurrences.push(Occurrence {
    line: prompt.line,
    text: @words(prompt.full),
    short_text: prompt.short.map(short => @words(short)),
    request,
    closing: deadline.closing,
  })
}

fn Walk.words(self, wording: Wording) -> Text {
  wording.text.replace(workout.round_marker, "{@round}")
}
