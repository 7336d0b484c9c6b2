// A block's reminders are listed once it has ended, since only then is it known which of their
// turns came due. So here, the walk's `now` is always the end of that block.
part of timeline

fn Walk.list_reminders(edit self, reminders: [(Reminder, Point)], cutoff: Cutoff, move: Move?) {
  proved require @can_go_on(cutoff)
  claim @has_gone_on(old self, cutoff) and @now == old @now
  claim @has_added(
    old self,
    meaning.reminders_agenda(@route.log, reminders, @now.time, cutoff, move),
  )

  for at, (reminder, start) in reminders {
    invariant @has_added(
      old self,
      meaning.reminders_agenda(@route.log, reminders[..at], @now.time, cutoff, move),
    )

    @list_reminder(reminder, start, cutoff, move)
  }
}

// Lists each turn of a reminder, or a lapse if it had none.
fn Walk.list_reminder(edit self, reminder: Reminder, start: Point, cutoff: Cutoff, move: Move?) {
  proved require 0 <= cutoff.point.time and cutoff.is_within(@route.log)
  claim @now == old @now
  claim every id in (old @occurrences).size..@occurrences.size {
    @occurrences[id].request.is_reminder
  }

  claim adds_only_ended_reminders(old @occurrences, @occurrences, @now.time)
  claim @has_added(
    old self,
    meaning.reminder_agenda(@route.log, reminder, start, @now.time, cutoff, move),
  )

  // Rule 8: a countdown is given time only if it's true when it's due.
  claim every id in (old @occurrences).size..@occurrences.size {
    request = @occurrences[id].request
    if reminder.trigger is :countdown(countdown) and request.due < request.deadline {
      is_true_at(request.due, countdown, @route.log, start, cutoff, move)
    }
  }

  // Rule 8: whatever holds a countdown up, it's over within its length plus 3 s of coming due,
  // unless it has a window of its own.
  claim every id in (old @occurrences).size..@occurrences.size {
    request = @occurrences[id].request
    if reminder.trigger is :countdown(_) and reminder.prompt.window is none {
      request.deadline <= request.due + request.length + 3000
    }
  }

  first_id = @occurrences.size
  match reminder.trigger {
    :recurring(interval) => @list_recurring(reminder.prompt, interval, start)
    :once(delay) => @list_once(reminder.prompt, delay, start)
    :countdown(countdown) => @list_countdown(reminder.prompt, countdown, start, cutoff, move)
  }

  if @occurrences.size == first_id { @list_lapse(reminder.prompt, is_reminder: true) }
}

fn Walk.list_recurring(edit self, prompt: Prompt, interval: Delay, start: Point) {
  spec all = meaning.recurring_turns(old @route.log, prompt, interval, start, old @now.time)
  claim adds(old @occurrences, @occurrences, all)
  claim every id in (old @occurrences).size..@occurrences.size {
    @occurrences[id].request.is_reminder and @occurrences[id].request.deadline <= @now.time
  }

  var next = @route.log.advance(start, interval)
  spec var since = start
  while next is some(due) and due.time < @now.time {
    spec done = @occurrences.size - (old @occurrences).size

    invariant 0 <= done <= all.size and adds(old @occurrences, @occurrences, all[..done])
    invariant next == @route.log.point_after(since, interval)
    invariant all[done..] == meaning.recurring_turns(@route.log, prompt, interval, since, @now.time)

    next = @route.log.advance(due, interval)
    var deadline = @window_in_block(prompt, due, workout.default_patience)

    // Turns that were held up would otherwise be said one straight after another.
    if next is some(turn) { deadline = deadline.or_sooner(turn.time, :next_turn) }
    @list_turn(prompt, due, deadline)
    spec since = due
  }
}

fn Walk.list_once(edit self, prompt: Prompt, delay: Delay, start: Point) {
  if @route.log.advance(start, delay) is some(due) and due.time < @now.time {
    @list_turn(prompt, due, @window_in_block(prompt, due, workout.default_patience))
  }
}

// The end of a reminder's window, or of its block if that's sooner.
fn Walk.window_in_block(self, prompt: Prompt, due: Point, patience: Int) -> Deadline {
  @window(prompt, due, patience).or_sooner(@now.time, :block_end)
}

fn Walk.list_turn(edit self, prompt: Prompt, due: Point, deadline: Deadline) {
  @list_occurrence(prompt, due.time, deadline, reached: due.time, is_reminder: true)
}
