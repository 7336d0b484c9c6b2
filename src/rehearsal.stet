// Joins the timeline to the voice, to decide what becomes of each prompt in a workout.
import ./meaning { Call }
import ./pace_log { PaceLog }
import ./timeline { Timeline }
import ./voice { Decision, Outcome, Request }
import ./workout { Workout }

// A decision's request has the index of its occurrence as its id.
pub data Rehearsal { events: Timeline, decisions: List<Decision> }

pub fn rehearse(plan: Workout, log: PaceLog) -> Rehearsal {
  spec agenda = meaning.workout_agenda(plan, log)
  spec calls = agenda.calls

  // Each time that a prompt comes due, there's one decision about it.
  claim result.events.lists(agenda)
  claim result.decisions.size == calls.size
  claim every id in 0..calls.size {
    any decision in result.decisions { decision.request.id == id }
  }

  claim every decision in result.decisions {
    decision.request.id < calls.size
      and decision.request == result.events.occurrences[decision.request.id].request
  }

  // Rule 1: no two prompts overlap, or come closer than the workout's gap.
  claim every j in 0..result.decisions.size {
    every i in 0..j {
      if result.decisions[i].outcome.span() is some(a)
          and result.decisions[j].outcome.span() is some(b) {
        a.end + plan.gap <= b.start or b.end + plan.gap <= a.start
      }
    }
  }

  // Rule 2: nothing is said in a quiet stretch.
  claim every decision in result.decisions {
    if decision.outcome.span() is some(span) {
      not meaning.is_ever_quiet(plan, log, span.start, span.end)
    }
  }

  // Rules 3 and 5: what's said is said whole, in its window, and before its step or block ends.
  claim every decision in result.decisions {
    is_in_time(decision.outcome, calls[decision.request.id])
  }

  // Rule 3: what's named as holding a prompt up was in its way.
  claim every j in 0..result.decisions.size {
    voice.is_explained(
      result.decisions[j],
      result.decisions[..j],
      result.events.quiet.map(stretch => stretch.span),
      plan.gap,
    )
  }

  // However the times were worked out, we aren't still being reminded once the workout is over.
  claim every decision in result.decisions {
    if decision.request.is_reminder and decision.outcome.span() is some(span) {
      span.end <= result.events.end
    }
  }

  // The order that a prompt is made to keep is that of two cues, and no more than rule 7 asks for.
  claim every one in result.decisions {
    every other in result.decisions {
      voice.precedes(one.request, other.request)
        == meaning.stays_ahead(calls, one.request.id, other.request.id)
    }
  }

  // Rules 4 and 6: wherever there was room for a prompt, it did at least that well.
  claim every decision in result.decisions {
    prompt = calls[decision.request.id].prompt
    every start: Int {
      if result.had_room(plan, log, decision.request, start, start + prompt.full.length) {
        decision.outcome is :spoken(span) and span.start <= start
      }
    }
  }

  claim every decision in result.decisions {
    call = calls[decision.request.id]
    every start: Int {
      if call.prompt.short is some(short)
          and (start >= call.reached or start + short.length >= call.due + call.prompt.full.length)
          and result.had_room(plan, log, decision.request, start, start + short.length) {
        decision.outcome is :spoken(_)
          or (decision.outcome is :shortened(span) and span.start <= start)
      }
    }
  }

  // Rule 7: we never hear a cue after one that was due later. Of two that are due together, the one
  // that's reached second goes first only if it has the higher priority. The agenda has cues in the
  // order they're reached, and the clock agrees.
  claim every heard_first in result.decisions {
    every heard_next in result.decisions {
      (first, next) = (calls[heard_first.request.id], calls[heard_next.request.id])
      if heard_first.outcome.span() is some(a)
          and heard_next.outcome.span() is some(b)
          and a.start < b.end
          and not first.is_reminder()
          and not next.is_reminder() {
        first.due <= next.due
          and if first.due == next.due and first.prompt.priority <= next.prompt.priority {
            heard_first.request.id <= heard_next.request.id and first.reached <= next.reached
          }
      }
    }
  }

  // However early the cues around it are, a prompt is said on time if the voice is free for it.
  claim every decision in result.decisions {
    call = calls[decision.request.id]
    if result.is_free(plan, log, decision.request, call.due + call.prompt.full.length) {
      decision.outcome is :spoken(span) and span.start == call.due
    }
  }

  // Rule 8: we never hear a countdown in a step that another limit cuts short.
  claim every decision in result.decisions {
    if calls[decision.request.id].is_untrue { decision.outcome is :missed }
  }

  // Rule 10: a cue never begins further ahead of its place in the workout than its `early` allows.
  claim every decision in result.decisions {
    call = calls[decision.request.id]
    if decision.outcome.span() is some(span) { call.reached - span.start <= call.prompt.early }
  }

  // Rule 10: whatever is said of a cue, it doesn't end before the full wording would have if said
  // on time, unless the workout has reached the cue by the time that it begins.
  claim every decision in result.decisions {
    call = calls[decision.request.id]
    if decision.outcome.span() is some(span) and span.start < call.reached {
      span.end >= call.due + call.prompt.full.length
    }
  }

  events = timeline.build(plan, log)
  decisions = voice.schedule(
    events.occurrences.map(occurrence => occurrence.request),
    events.quiet.map(stretch => stretch.span),
    plan.gap,
  )

  // Those placed before a prompt are other prompts that it doesn't outrank, so they're its rivals.
  spec whole = Rehearsal { events, decisions }
  spec quiet = events.quiet.map(stretch => stretch.span)
  prove every j in 0..decisions.size {
    every i in 0..j { decisions[i].request.id != decisions[j].request.id }
  }

  prove every j in 0..decisions.size {
    every start: Int, end: Int {
      if start < end and whole.had_room(plan, log, decisions[j].request, start, end) {
        voice.leaves_room(decisions[..j], quiet, plan.gap, decisions[j].request, start, end)
      }
    }
  }

  Rehearsal { events, decisions }
}

spec fn is_in_time(outcome: Outcome, call: Call) -> Bool {
  span = outcome.span() else return true
  length = if outcome is :spoken(_) { call.prompt.full.length } else { call.prompt.short?.length }
  span.end - span.start == length
    and call.due <= span.start
    and span.end <= call.window_end
    and (if call.step_end is some(end) { span.end <= end })
    and (if call.next_turn is some(end) { span.end <= end })
    and (if call.block_end is some(end) { span.end <= end })
}

// Whether a prompt could have been said from `start` to `end`, and in order, if all that it
// outranks made way.
spec fn Rehearsal.had_room(
  self,
  plan: Workout,
  log: PaceLog,
  request: Request,
  start: Int,
  end: Int,
) -> Bool {
  request.due <= start
    and end <= request.deadline
    and not meaning.is_ever_quiet(plan, log, start, end)
    and every rival in @decisions {
      if rival.request.id != request.id
          and not voice.outranks(request, rival.request)
          and rival.outcome.span() is some(span) {
        voice.can_share(rival.request, span, request, start, end, plan.gap)
      }
    }
}

// Whether a prompt's window is open from when it's due until `end`, with no quiet stretch, and each
// other prompt that's said is over by then, or isn't even due until afterwards.
spec fn Rehearsal.is_free(self, plan: Workout, log: PaceLog, request: Request, end: Int) -> Bool {
  end <= request.deadline
    and not meaning.is_ever_quiet(plan, log, request.due, end)
    and every other in @decisions {
      if other.request.id != request.id and other.outcome.span() is some(span) {
        span.end + plan.gap <= request.due or end + plan.gap <= other.request.due
      }
    }
}
