// The terms in which the timeline's claims compare it with ../meaning.stet. None of this is built.
part of timeline

pub spec fn Timeline.lists(self, agenda: Agenda) -> Bool {
  adds([], @occurrences, agenda.calls) and adds_lapses([], @lapses, agenda.lapses)
}

// Whether an occurrence has a call's prompt and times, and names a limit that does set its
// deadline.
pub spec fn Occurrence.is_for(self, call: Call) -> Bool {
  prompt = call.prompt
  limit: Int? = match @closing {
    :window => call.window_end
    :step_end => call.step_end
    :next_turn => call.next_turn
    :block_end => call.block_end
    :untrue(_) => call.due
  }

  @line == prompt.line
    and @request.length == prompt.full.length
    and @request.short_length == prompt.short?.length
    and @request.priority == prompt.priority
    and @request.is_reminder == call.is_reminder()
    and @request.reached == call.reached
    and @request.due == call.due
    and @request.reached - prompt.early <= @request.due <= @request.reached
    and @request.deadline == call.deadline()
    and limit == call.deadline()
    and (@closing is :block_end) == call.is_closed_by_block()
    and if @closing is :untrue(end) {
      call.is_untrue and end == call.block_end
    } else {
      not call.is_untrue
    }
}

spec fn Lapse.is_for(self, lapse: meaning.Lapse) -> Bool {
  @line == lapse.prompt.line and @block_end == lapse.block_end
}

// There's one new occurrence for each call, in order, and those that were there are untouched.
spec fn adds(before: [Occurrence], after: [Occurrence], calls: [Call]) -> Bool {
  after.size == before.size + calls.size
    and (every id in 0..before.size { after[id] == before[id] })
    and every id in before.size..after.size {
      after[id].request.id == id and after[id].is_for(calls[id - before.size])
    }
}

spec fn adds_lapses(before: [Lapse], after: [Lapse], lapses: [meaning.Lapse]) -> Bool {
  after.size == before.size + lapses.size
    and (every at in 0..before.size { after[at] == before[at] })
    and every at in before.size..after.size { after[at].is_for(lapses[at - before.size]) }
}

spec fn Walk.has_added(self, before: Walk, agenda: Agenda) -> Bool {
  adds(before.occurrences, @occurrences, agenda.calls)
    and adds_lapses(before.lapses, @lapses, agenda.lapses)
}

// The reminders that were added have to be over by `end`, and those that were there are untouched.
spec fn adds_only_ended_reminders(before: [Occurrence], after: [Occurrence], end: Int) -> Bool {
  before.size <= after.size
    and (every id in 0..before.size { after[id] == before[id] })
    and every id in before.size..after.size {
      if after[id].request.is_reminder { after[id].request.deadline <= end }
    }
}

// The cues are listed in the order that they're reached, and none is reached after `now`.
spec fn has_cues_in_order(occurrences: [Occurrence], now: Int) -> Bool {
  every j in 0..occurrences.size {
    later = occurrences[j]
    later.request.is_reminder
      or (later.request.reached <= now and every i in 0..j {
        occurrences[i].request.is_reminder
          or occurrences[i].request.reached <= later.request.reached
      })
  }
}

// What a block, a repeat or a body relies on when it begins.
spec fn Walk.can_go_on(self, cutoff: Cutoff) -> Bool {
  0 <= @now.time <= cutoff.point.time
    and cutoff.is_within(@route.log)
    and has_cues_in_order(@occurrences, @now.time)
}

// What each of them ensures when it ends.
spec fn Walk.has_gone_on(self, before: Walk, cutoff: Cutoff) -> Bool {
  before.now.time <= @now.time <= cutoff.point.time
    and has_cues_in_order(@occurrences, @now.time)
    and adds_only_ended_reminders(before.occurrences, @occurrences, @now.time)
    and @route == before.route
}

// Whether `first` is in the first millisecond by which one of some limits has gone by.
spec fn Walk.is_first_to_go_by(self, limits: [Amount], first: Point?) -> Bool {
  every time in 0..end_of_time {
    (any limit in limits { @route.log.has_gone_by(limit, @now, time) })
      == (first is some(end) and end.time <= time)
  }
}

// Going on from the statement `at` comes to the same as running the whole body from `start`.
spec fn Walk.is_on_course(self, body: [Statement], start: Point, at: Int, cutoff: Cutoff) -> Bool {
  meaning.steps_ending(@route, body, at, @now, cutoff)
      == meaning.steps_ending(@route, body, 0, start, cutoff)
    and meaning.first_unreached(@route, body, at, @now, cutoff)
      == meaning.first_unreached(@route, body, 0, start, cutoff)
}

// The same as `has_added`, except that the announcements have yet to be given `step_end`.
spec fn Walk.is_adding(
  self,
  before: Walk,
  agenda: Agenda,
  announcements: [Size],
  step_end: Int?,
) -> Bool {
  first = before.occurrences.size
  adds_lapses(before.lapses, @lapses, agenda.lapses)
    and @occurrences.size == first + agenda.calls.size
    and (every id in announcements { first <= id < @occurrences.size })
    and (every id in 0..first { @occurrences[id] == before.occurrences[id] })
    and every id in first..@occurrences.size {
      @occurrences[id].request.id == id
        and if announcements.has(id) {
          @occurrences[id].awaits(agenda.calls[id - first], step_end)
        } else {
          @occurrences[id].is_for(agenda.calls[id - first])
        }
    }
}

// Whether a cue will be right for `call` once it's told that its step ends at `step_end`.
spec fn Occurrence.awaits(self, call: Call, step_end: Int?) -> Bool {
  @is_for(Call { ..call, step_end: none }) and call.step_end == step_end
}
