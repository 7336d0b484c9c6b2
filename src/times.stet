// Times in a run, which are all in milliseconds.

// The time from `start` up to, but not including, `end`.
pub data Span { start: Int, end: Int }

// How long a wording takes to say.
pub type Length = Int where it > 0

// Later than anything that can happen in a run.
pub const end_of_time = 1 << 60
