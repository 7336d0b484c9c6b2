// A workout as it's written, before it meets a pace log.
import unicode
import ./amounts { Amount, Thousandths }
import ./times { Length }

pub data Workout { gap: Thousandths, quiet: List<QuietStretch>, body: List<Statement> }

// Distances are from the start of the run.
pub data QuietStretch { name: Text, near: Thousandths, far: Thousandths } where near < far

pub type Statement = cue(Prompt) | reminder(Reminder) | block(Block)

// A block ends at whichever of its limits comes first, unless its clearance moves that end.
pub data Block {
  kind: Kind,
  name: Text?,
  limits: List<Amount>,
  clearance: Clearance? = none,  // Only a `run` with limits has one.
  body: List<Statement>,
}

// Asks for a step to end at least `margin` before the next quiet stretch. `line` is its `run`'s.
pub data Clearance { remedy: Remedy, margin: Amount, line: Int } where margin.value > 0

pub type Remedy = extend | trim

pub type Rounds = Int where it > 0

pub type Kind =
  | run  // Goes through its body once, and then carries on to its limit if it has one.
  | repeat(rounds: Rounds?)  // Goes through its body again and again.

// A reminder runs alongside the statements after it, until the block or round that it's in ends.
pub data Reminder { trigger: Trigger, prompt: Prompt }

pub type Trigger =
  | recurring(Delay)      // `every`
  | once(Delay)           // `after`
  | countdown(Countdown)  // `with … left`, which has to stand at the top of its run's body.

pub type Delay = Amount where it.value > 0

// Comes once, with `left` to go of its run's `limit`, or to the new end if the run is moved.
pub data Countdown { left: Amount, limit: Amount }
  where left.measure == limit.measure and left.value < limit.value

pub data Prompt {
  line: Int,
  full: Wording,
  short: Wording?,
  priority: Int,
  window: Amount?,
  early: Thousandths = 0,  // How long a cue is due before it's reached. It's 0 for a reminder.
}

pub data Wording { text: Text, length: Length }

// In a prompt, this stands for the round of the innermost repeat.
pub const round_marker = "\{round}"

pub const default_gap = 1000
pub const cue_priority = 5
pub const reminder_priority = 3

// How late a prompt may start if it has no window of its own. A countdown soon stops being true.
pub const default_patience = 10_000
pub const countdown_patience = 3000

// An unhurried 120 words a minute, and half a second to draw breath.
pub fn estimated_length(text: Str) -> Length { 500 + 500 * unicode.words(text).size }

pub fn Statement.takes_time(self) -> Bool { self is :block(_) }
