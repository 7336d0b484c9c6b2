# Notes

## Open questions about the spec
- Should a count-in be able to delay a more important cue at its change of step? In `say "Last one" priority 8 say "Three, two, one, go" takes 3s early 3s`, the count-in is due first, so by rule 7 it has to be over a gap before "Last one", which is on time. It's dropped.
- Should it be a mistake to write a window that a short form's wait uses up? `takes 3s early 3s short "Go" within 2s` can never be said, except near the workout's start. Workouts are read as before, so it's accepted and listed as dropped.

## Rules that must always hold
1. We never hear two prompts at once, and the guide always gets her gap between them.
2. Nothing is said while we're in a quiet stretch, however slowly we cross it.
3. A prompt is said within its window or not at all, and one that isn't said is listed with the reason.
4. A reminder never delays, shortens or drops a cue of higher priority.
5. Once a block has ended, we hear none of the reminders that were started inside it.
6. A prompt isn't dropped, shortened or late if there was room for it. For a cue, that's room that keeps its order and rule 13, and an untrue countdown has no right to room.
7. We never hear a cue after one that was due later, and `early` never gets a cue dropped while there's room for it in that order. Cues that are due together keep the order in which they're reached, except that a higher priority may go first.
8. We never hear a `with … left` in a step that another limit cuts short.
9. A step with `extend` or `trim` always ends at a clear point, unless a block around it or the log ends it first. No other step runs past one of its own limits.
10. A `with … left` that we hear in a moved step came due with just that much of the step left.
11. A cue never begins further ahead of its place in the workout than its `early` allows.
12. `early` moves no step's start or end, and has no effect on a workout that doesn't use it.
13. A short form never ends before the full wording would have if said on time, unless the workout has reached its cue by the time that it begins.
14. Every cue that's written directly in a `run` or round that has begun is said or listed, unless the log ends first.
15. A `run` lasts at least half of the time from its start to its planned end, unless a block around it or the log ends it first.
16. A `with … left` that has no `within` is over within its length plus 3 s of coming due, or isn't said.

## Other rules that a user would notice
- A prompt is never cut off: it's said whole, said in its short form, or not said.
- The voice looks ahead, so a prompt isn't begun if it would run into a quiet stretch or a more important prompt.
- A reminder that was given the higher priority may displace a cue.
- If the log ends before the workout, the workout stops there and the script says so. It isn't an error. The steps and blocks that were open end there too, and a prompt's reason calls that the end of its step or block.
- After the log's last line, the runners are taken to stand still. So a closing cue can still be said, unless they stopped in a quiet stretch.
- Standing exactly at either end of a quiet stretch counts as being in it. Stretches may overlap, and the gap isn't kept at their edges.
- A distance counts as reached when the runners first get there, even if they then stop. That time is rounded up to a millisecond, and a quiet stretch's is rounded outward.
- A step or a repeat that's ended by a distance ends at just that distance, and the next step counts from there.
- For `extend` and `trim`, a quiet stretch has been left from the millisecond in which a prompt could start again, even if the amount is a distance. So it's in the way while we stand at its far end, and for good if the log ends there. Of several stretches that are in the way at once, `extend` goes to the furthest end.
- Whether a countdown in a moved step is at or before the step's start goes by its own measure. So a distance that's a millimetre into the step is after its start, even in the same millisecond.
- A step that's moved within one millisecond, or that's cut off before both of its ends, gets no row. Its countdowns still go by the new end.
- A reminder's turn that falls exactly at the end of its block doesn't come due.
- A limit that's reached in the log's last millisecond does cut a step short, so it makes its countdown untrue, and the cues that it cuts off are listed.
- When a limit is reached between two steps, the cue between them isn't reached. Cues after a block's last step are given if that step finished, and keep their whole window if nothing is left of the block.
- In rule 7, the `early` cues that would be due before the start are all due together at it. A short form keeps its cue's place in the order while it waits.
- What an `early` cue announces goes by its place in the workout. So one that closes a block with nothing left keeps its whole window, though it's due inside the block.
- The wait of an `early` cue's short form makes it late, but isn't named after "held up by".
- Like any other option, `early` can't stand between a short form's words and their `takes`.
- A step that's over within a millisecond still ends the cue that announces it.
- A reminder that's cut off before it's started isn't listed. Nor is a quiet stretch that begins once the workout is over, though it can hold up a closing cue.
- Tied cues are placed in the order written. Tied reminders are placed innermost block first, and then in the order written, with `with … left` ahead of the others.
- A full wording that's late but inside its window is preferred to a short one on time, even if a later prompt then has no room.
- A prompt that isn't said is listed at the time when it was due. "Held up by" then names what its shortest wording ran into. For a prompt that's said, it names what the full wording ran into, or the short form if the full one could never have fitted. It calls another prompt by its full wording. Where several things are in the way at once, it names the quiet stretch that's written first, or else the earliest prompt, and goes on to another only once that one is out of the way. A cue that has to be heard later never is.
- For a default length, a word is whatever stands between spaces of any kind. So a long number, or a language that's written without spaces, needs a `takes`.
- A short form that's no shorter than the full one, or a time window too short for either, is a mistake in the workout.
- A tab, another control character or a mark that changes the direction of text is a mistake between quotes. In a block's name, `{round}` stays as it's written.
- In the log, times have to go up, distances can't go down, and the distance at time 0 is 0. No header but `time,distance` is accepted, so that kilometres aren't read as metres.
- In both files, a line ends at LF, CR LF, CR, or Unicode's next-line, line or paragraph separator.
- Nothing limits the number of prompts. `every 0.001s` takes over 1 GB for each hour of the run, and the time that a backlog of cues takes grows with the square of its size. Moving a step looks through all of the quiet stretches for each one that it passes.
- Amounts are kept to the millisecond and millimetre, up to 31 years and a million kilometres. Blocks nest up to about 200 deep.
- The script shows times rounded down to a tenth of a second, delays rounded up to one, and distances to the nearest metre.
