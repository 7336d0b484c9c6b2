// Joins the timeline to the voice, to decide what becomes of each prompt in a workout.
import ./pace_log { PaceLog }
import ./timeline { Timeline }
import ./voice { Decision }
import ./workout { Workout }

// A decision's request has the index of its occurrence as its id.
pub data Rehearsal { events: Timeline, decisions: List<Decision> }

pub fn rehearse(plan: Workout, log: PaceLog) -> Rehearsal {
  events = timeline.build(plan, log)
  decisions = voice.schedule(
    events.occurrences.map(occurrence => occurrence.request),
    events.quiet.map(stretch => stretch.span),
    plan.gap,
  )

  Rehearsal { events, decisions }
}
