// Goes through a workout's blocks in order, to find where each one ends.
part of timeline

type Walk {
  route: Route,
  now: Point = Point { time: 0, distance: 0 },
  round: Int = 0,  // The round of the innermost repeat.
  occurrences: List<Occurrence> = [],
  lapses: List<Lapse> = [],
  headings: List<Heading> = [],
  shifts: List<Shift> = [],
}

// Runs a block until it ends, or until `cutoff`, where a block around it or the log does. Returns
// whether it came to its own end.
fn Walk.block(edit self, block: Block, cutoff: Cutoff) -> Bool {
  proved require @can_go_on(cutoff)
  claim @has_gone_on(old self, cutoff)
  claim Ending { point: @now, is_done: result }
    == meaning.block_ending(@route, block, old @now, cutoff)
  claim @has_added(old self, meaning.block_agenda(@route, block, old @now, cutoff))

  spec its_move = meaning.move_of(old @route, block, old @now)
  spec is_moved = its_move is not none

  // Rule 9: a step with `extend` or `trim` ends at a clear point, unless it's cut off from outside
  // before its own end.
  claim if block.clearance is some(clearance) and meaning.waits(block) {
    if result { meaning.is_clear(@route, clearance.margin, @now) } else { @now == cutoff.point }
  }

  claim if its_move?.end is some(end) and meaning.waits(block) {
    @now.time == min(end.time, cutoff.point.time) and result == (@now.time == end.time)
  }

  // Rule 9: moved or not, a step lasts at least half as long as planned, unless it's cut off from
  // outside.
  claim if meaning.waits(block)
      and result
      and meaning.first_limit(@route.log, block.limits, old @now) is some(planned) {
    2 * (@now.time - old @now.time) >= planned.time - old @now.time
  }

  // Unless it's moved, no limit goes by before the block ends, and a run that has any lasts until
  // one does.
  claim every limit in block.limits {
    if not is_moved { not @route.log.has_gone_by(limit, old @now, @now.time - 1) }
  }

  claim if not is_moved and meaning.waits(block) and @now.time < cutoff.point.time {
    any limit in block.limits { @route.log.has_gone_by(limit, old @now, @now.time) }
  }

  planned_end = @planned_end(block.limits)
  move = if block.clearance is some(clearance) and planned_end is some(planned) {
    @move(clearance, planned, cutoff)
  } else {
    none
  }

  own_end = if move is some(moved) { moved.end } else { planned_end }
  reaches_limit = own_end is some(end) and end.time <= cutoff.point.time
  stop = Cutoff {
    point: earlier(own_end else cutoff.point, cutoff.point),
    is_limit: reaches_limit or cutoff.is_limit,
  }

  has_run_out = match block.kind {
    :run => {
      if block.name is some(title) { @headings.push(Heading { time: @now.time, title }) }
      has_limit = not block.limits.is_empty()
      is_body_done = @scope(block.body, stop, lasts_to_cutoff: has_limit, move: move)
      is_body_done and not has_limit
    }
    :repeat(rounds) => @repeat(block, rounds, stop)
  }

  // A limit can be a little further on within the same millisecond, and the next step starts there.
  if not has_run_out { @now = stop.point }
  has_run_out or reaches_limit
}

// Where the first of a block's limits is reached if it begins now, or none if that never happens.
fn Walk.planned_end(self, limits: [Amount]) -> Point? {
  claim result == meaning.first_limit(@route.log, limits, @now)
  claim @is_first_to_go_by(limits, result)

  var first: Point? = none
  for at, limit in limits {
    invariant first == meaning.first_limit(@route.log, limits[..at], @now)

    if @route.log.advance(@now, limit) is some(end) { first = earlier(first else end, end) }
  }

  first
}

fn earlier(a: Point, b: Point) -> Point {
  if (a.time, a.distance) <= (b.time, b.distance) { a } else { b }
}

// Finds the new end of a step that begins now, and notes it if that changes when it really ends.
fn Walk.move(edit self, clearance: Clearance, planned: Point, cutoff: Cutoff) -> Move? {
  move = try @route.move(clearance, @now, planned)
  old_end = min(planned.time, cutoff.point.time)
  end = min(move.end?.time else end_of_time, cutoff.point.time)
  if end != old_end {
    @shifts.push(Shift { line: clearance.line, stretch: move.stretch, old_end, end })
  }

  move
}

// Returns whether it got through all of its rounds.
fn Walk.repeat(edit self, block: Block, rounds: Rounds?, cutoff: Cutoff) -> Bool {
  proved require @can_go_on(cutoff)
  claim @has_gone_on(old self, cutoff)
  claim Ending { point: @now, is_done: result }
    == meaning.rounds_ending(@route, block.body, meaning.rounds_of(rounds), old @now, cutoff)
  claim @has_added(
    old self,
    meaning.rounds_agenda(@route, block.body, meaning.rounds_of(rounds), old @now, cutoff),
  )

  outer_round = @round
  spec all = meaning.rounds_agenda(@route, block.body, meaning.rounds_of(rounds), @now, cutoff)
  spec var done = Agenda {}
  total: Text = if rounds is some(count) { " of {count}" } else { "" }
  var completed = 0
  while completed != rounds and @now.time < cutoff.point.time {
    invariant 0 <= completed <= meaning.rounds_of(rounds) and @route == old @route
    invariant meaning.rounds_ending(
      @route,
      block.body,
      meaning.rounds_of(rounds) - completed,
      @now,
      cutoff,
    ) == meaning.rounds_ending(@route, block.body, meaning.rounds_of(rounds), old @now, cutoff)
    invariant @has_added(old self, done)
    invariant done.then(
      meaning.rounds_agenda(@route, block.body, meaning.rounds_of(rounds) - completed, @now, cutoff)
    ) == all

    spec done = done.then(meaning.body_agenda(@route, block.body, @now, cutoff, false, none))
    @round = completed + 1
    if block.name is some(name) {
      @headings.push(Heading { time: @now.time, title: "{name}, round {@round}{total}" })
    }

    if not @scope(block.body, cutoff, lasts_to_cutoff: false) { break }
    completed += 1
  }

  @round = outer_round
  completed == rounds
}

// Runs the body of a `run`, a round or the whole workout, and returns whether it got through it
// all. If that's a moved step, `move` is the step's.
fn Walk.scope(
  edit self,
  body: [Statement],
  cutoff: Cutoff,
  lasts_to_cutoff: Bool,
  move: Move? = none,
) -> Bool {
  proved require @can_go_on(cutoff)
  claim @has_gone_on(old self, cutoff)
  claim result == meaning.steps_ending(@route, body, 0, old @now, cutoff).is_done
  claim @now == meaning.body_end(@route, body, old @now, cutoff, lasts_to_cutoff)
  claim @has_added(
    old self,
    meaning.body_agenda(@route, body, old @now, cutoff, lasts_to_cutoff, move),
  )

  progress = @steps(body, cutoff, lasts_to_cutoff)
  @list_reminders(progress.reminders, cutoff, move)
  if cutoff.is_limit { @list_cut_off_cues(body[progress.first_unreached..]) }
  progress.is_done
}

// How far a body got.
data Progress {
  is_done: Bool = true,
  first_unreached: Int = 0,
  reminders: List<(Reminder, Point)> = [],  // Those that it started, and where.
}

// Goes through a body to its end, running its steps and listing the cues that it reaches.
fn Walk.steps(edit self, body: [Statement], cutoff: Cutoff, lasts_to_cutoff: Bool) -> Progress {
  proved require @can_go_on(cutoff)
  spec start = old @now
  spec all = meaning.steps_agenda(old @route, body, 0, start, cutoff, lasts_to_cutoff)
  claim @has_gone_on(old self, cutoff) and @has_added(old self, all)
  claim @now == meaning.body_end(@route, body, start, cutoff, lasts_to_cutoff)
  claim result.is_done == meaning.steps_ending(@route, body, 0, start, cutoff).is_done
  claim result.first_unreached == meaning.first_unreached(@route, body, 0, start, cutoff)
  claim result.reminders == meaning.started(@route, body, 0, start, cutoff)

  spec var done = Agenda {}  // The part of `all` that's behind us.
  last_step = body.find_last_where(statement => statement.takes_time()) else -1
  var progress = Progress {}, announcements = List<Size>()
  for at, statement in body {
    spec step_end = meaning.next_end(@route, body, at, @now, cutoff, lasts_to_cutoff)

    invariant @has_gone_on(old self, cutoff) and @is_on_course(body, start, at, cutoff)
    invariant @is_adding(old self, done, announcements, step_end)
    invariant announcements.is_empty() or not meaning.is_too_late(body, at, @now, cutoff)
    invariant done.then(meaning.steps_agenda(@route, body, at, @now, cutoff, lasts_to_cutoff))
      == all
    invariant progress.is_done and progress.first_unreached == at

    // The reminders that have been started, and those still ahead, are all that the body starts.
    invariant progress.reminders + meaning.started(@route, body, at, @now, cutoff)
      == meaning.started(@route, body, 0, start, cutoff)

    // A step that has no time left isn't announced. What follows the last step still happens.
    progress.is_done = at > last_step or @now.time < cutoff.point.time
    if not progress.is_done { break }

    progress.first_unreached = at + 1
    match statement {
      :cue(prompt) => {
        spec call = meaning.cue_call(@route.log, prompt, @now, step_end)
        spec done = done.then(Agenda { calls: [call] })
        if prompt.window is none { announcements.push(@occurrences.size) }
        @list_cue(prompt)
      }
      :reminder(reminder) => progress.reminders.push((reminder, @now))
      :block(block) => {
        spec done = done.then(meaning.block_agenda(@route, block, @now, cutoff))
        progress.is_done = @block(block, cutoff)
        @expire(edit announcements)
        if not progress.is_done { break }
      }
    }
  }

  if lasts_to_cutoff { @run_on(cutoff.point, edit announcements) }
  progress
}

// Runs what's left of a block once its steps are over.
fn Walk.run_on(edit self, end: Point, edit announcements: List<Size>) {
  // With no time left, a closing cue is about what has been done, and keeps its window.
  if @now.time == end.time { announcements.clear() }
  @now = end
  @expire(edit announcements)
}
