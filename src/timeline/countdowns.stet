// When a `with … left` is due, and whether it's true.
part of timeline

// Lists a countdown, if it came due in the step that has just ended.
fn Walk.list_countdown(
  edit self,
  prompt: Prompt,
  countdown: Countdown,
  start: Point,
  cutoff: Cutoff,
  move: Move?,
) {
  count = match move {
    some(moved) => count_to_new_end(countdown, @route.log, start, cutoff, moved)
    none => count_to_limit(countdown, @route.log, start, cutoff)
  }

  Count { due, is_untrue } = count else return
  if due.time >= @now.time { return }
  deadline = if is_untrue {
    Deadline { time: due.time, closing: :untrue(@now.time) }
  } else {
    @window_in_block(prompt, due, workout.countdown_patience)
  }

  @list_turn(prompt, due, deadline)
}

// Where a countdown is due. It's untrue if another limit ends its step before what it counts to is
// reached. The end of the log isn't a limit.
data Count { due: Point, is_untrue: Bool }

// This counts on from the start, since the log may never get to the limit.
fn count_to_limit(countdown: Countdown, log: PaceLog, start: Point, cutoff: Cutoff) -> Count? {
  Countdown { left, limit } = countdown
  due = try log.advance(start, Amount { ..limit, value: limit.value - left.value })
  is_reached = log.advance(start, limit) is some(end) and end.time <= cutoff.point.time
  Count { due, is_untrue: cutoff.is_limit and not is_reached }
}

fn count_to_new_end(
  countdown: Countdown,
  log: PaceLog,
  start: Point,
  cutoff: Cutoff,
  move: Move,
) -> Count? {
  end = try move.end
  due = try log.retreat(end.along(countdown.left.measure), countdown.left, start)
  Count { due, is_untrue: cutoff.point.time < end.time }
}

// Whatever the limits are, the runners do get to the end of what a countdown counts, or the log
// runs out on the way. In a moved step, they get to the new end, and `due` is the first millisecond
// in which no more than it says is left.
spec fn is_true_at(
  due: Int,
  countdown: Countdown,
  log: PaceLog,
  start: Point,
  cutoff: Cutoff,
  move: Move?,
) -> Bool {
  if move is some(moved) {
    moved.end is some(end)
      and end.time <= cutoff.point.time
      and log.comes_within(countdown.left, end, start, due)
  } else {
    log.has_gone_by(countdown.limit, start, cutoff.point.time) or cutoff.point == log.end_point()
  }
}
