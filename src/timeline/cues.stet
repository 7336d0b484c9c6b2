// A cue is listed when the walk reaches it. One with no window of its own is an announcement, which
// expires with the step that follows it.
part of timeline

// Lists a cue that the workout has just reached. The end of its step isn't known yet.
fn Walk.list_cue(edit self, prompt: Prompt) {
  proved require @now.time >= 0
  claim adds(old @occurrences, @occurrences, [meaning.cue_call(@route.log, prompt, @now, none)])
  claim @occurrences.last()?.closing == :window

  due = @due_point(prompt.early)
  deadline = @window(prompt, due, workout.default_patience)
  @list_occurrence(prompt, due.time, deadline, reached: @now.time, is_reminder: false)
}

// A cue that isn't early is due at just the distance where the last step ended. The log can't give
// that, since the runners may be a little further on by the end of the millisecond.
fn Walk.due_point(self, early: Thousandths) -> Point {
  if early == 0 { return @now }
  time = max(@now.time - early, 0)
  Point { time, distance: @route.log.distance_at(time) }
}

// A step has just ended, so "Sprint" mustn't be heard in the recovery that follows.
fn Walk.expire(edit self, edit announcements: List<Size>) {
  claim announcements.is_empty() and @now == old @now
  claim @occurrences.size == (old @occurrences).size
  claim every id, was in old @occurrences {
    @occurrences[id]
      == if (old announcements).has(id) and @now.time < was.request.deadline {
        Occurrence {
          ..was,
          request: Request { ..was.request, deadline: @now.time },
          closing: :step_end,
        }
      } else {
        was
      }
  }

  for id in announcements {
    edit cue = @occurrences[id]
    if @now.time < cue.request.deadline {
      cue.request.deadline = @now.time
      cue.closing = :step_end
    }
  }

  announcements.clear()
}

// Lists the cues in the part of a body that a limit has just cut off.
fn Walk.list_cut_off_cues(edit self, rest: [Statement]) {
  claim @now == old @now and @route == old @route and @occurrences == old @occurrences
  claim adds_lapses(old @lapses, @lapses, meaning.lapsed_cues(rest, @now.time))

  for statement in rest {
    if statement is :cue(prompt) { @list_lapse(prompt, is_reminder: false) }
  }
}
