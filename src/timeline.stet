// Runs a workout against a pace log, to find when each prompt is due and when it stops being
// useful.
part timeline/walk
part timeline/prompts
part timeline/cues
part timeline/reminders
part timeline/countdowns
part timeline/specs

import ./amounts { Amount, Thousandths }
import ./cutoff { Cutoff }
import ./meaning { Agenda, Call, Ending }
import ./pace_log { PaceLog, Point }
import ./route { Move, Route }
import ./times { Span, end_of_time }
import ./voice { Request }
import ./workout {
  Block, Clearance, Countdown, Delay, Prompt, QuietStretch, Reminder, Rounds, Statement, Wording,
  Workout,
}

// What set a prompt's deadline.
pub type Closing =
  | window
  | step_end
  | next_turn
  | block_end
  | untrue(cut_short_at: Int)  // A countdown that would mislead has no window at all.

// One time that a prompt comes due. Its request's id is its index in the timeline.
pub data Occurrence { line: Int, text: Text, short_text: Text?, request: Request, closing: Closing }

pub data Quiet { name: Text, span: Span }
pub data Heading { time: Int, title: Text }

// A step that ends at `end`, and without its `extend` or `trim` would have ended at `old_end`.
pub data Shift { line: Int, stretch: Text, old_end: Int, end: Int }

// A prompt whose block ended before it ever came due. A block's cues follow those of the blocks
// inside it.
pub data Lapse { line: Int, text: Text, block_end: Int, is_reminder: Bool }

pub data Timeline {
  occurrences: List<Occurrence>,
  lapses: List<Lapse>,
  quiet: List<Quiet>,
  headings: List<Heading>,
  shifts: List<Shift>,  // A step comes before those inside it.
  end: Int,
  is_finished: Bool,  // This is false if the log ran out first.
}

pub fn build(plan: Workout, log: PaceLog) -> Timeline {
  claim result.end == meaning.workout_ending(plan, log).point.time
  claim result.is_finished == meaning.workout_ending(plan, log).is_done

  // Every prompt that the workout gets to is listed, and no other.
  claim result.lists(meaning.workout_agenda(plan, log))

  // No reminder outlasts the workout.
  claim every occurrence in result.occurrences {
    if occurrence.request.is_reminder { occurrence.request.deadline <= result.end }
  }

  claim has_cues_in_order(result.occurrences, result.end)

  // A prompt keeps clear of the quiet times just when the runners are in none of the stretches.
  claim every start: Int, end: Int {
    if start < end {
      voice.avoids(result.quiet.map(stretch => stretch.span), start, end)
        == not meaning.is_ever_quiet(plan, log, start, end)
    }
  }

  var walk = Walk { route: Route { log, quiet: plan.quiet } }
  is_finished =
    walk.scope(plan.body, Cutoff { point: log.end(), is_limit: false }, lasts_to_cutoff: false)
  Timeline {
    occurrences: walk.occurrences,
    lapses: walk.lapses,
    quiet: plan.quiet.filter_map(stretch => quiet_time(stretch, log)),
    headings: walk.headings,
    shifts: walk.shifts,
    end: walk.now.time,
    is_finished,
  }
}

fn quiet_time(stretch: QuietStretch, log: PaceLog) -> Quiet? {
  claim every start: Int, end: Int {
    if start < end {
      meaning.is_ever_in(stretch, log, start, end)
        == (result is some(quiet) and quiet.span.start < end and start < quiet.span.end)
    }
  }

  span = try log.time_between(stretch.near, stretch.far)
  Quiet { name: stretch.name, span }
}
