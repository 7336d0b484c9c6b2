# Notes

## Rules that must always hold
1. We never hear two prompts at once, and the guide always gets her gap between them.
2. Nothing is said while we're in a quiet stretch, however slowly we cross it.
3. A prompt is said whole and within its window, or else it's listed with the reason. That includes every cue that's written directly in a `run` or round that has begun, unless the log ends first.
4. A reminder never delays, shortens or drops a cue of higher priority.
5. Once a block has ended, we hear none of the reminders that were started inside it.
6. A prompt isn't dropped, shortened or late if there was room for it, however `early` any cue is. For a cue, that's room that keeps rules 7 and 10, and an untrue countdown has no right to room.
7. We never hear a cue after one that was due later. Cues that are due together keep the order in which they're reached, except that a higher priority may go first.
8. A `with … left` that we hear is true. Its step isn't cut short by another limit, and if the step is moved, it came due with just that much of it left. If it has no `within`, it's over within its length plus 3 s of coming due.
9. A step with `extend` or `trim` ends at a clear point, and a `run` lasts at least half of the time from its start to its planned end, unless a block around it or the log ends it first. No step that isn't moved runs past one of its own limits.
10. `early` moves no step's start or end, and a cue never begins further ahead of its place in the workout than its `early` allows. Its short form never ends before the full wording would have if said on time, unless the workout has reached the cue by the time that it begins.

## Other rules that a user would notice

### Steps and quiet stretches
- If the log ends before the workout, the steps and blocks that were open end there too, and a prompt's reason calls that the end of its step or block.
- After the log's last line, the runners are taken to stand still. So a closing cue can still be said, unless they stopped in a quiet stretch.
- Standing exactly at either end of a quiet stretch counts as being in it. Stretches may overlap, and the gap isn't kept at their edges.
- A distance counts as reached when the runners first get there, even if they then stop. That time is rounded up to a millisecond, and a quiet stretch's is rounded outward.
- A step or a repeat that's ended by a distance ends at just that distance, and the next step counts from there.
- Rounding can leave a repeat a sliver of one more round. That round begins, so its count-in can be heard.
- For `extend` and `trim`, a quiet stretch has been left from the millisecond in which a prompt could start again, even if the amount is a distance. So it's in the way while we stand at its far end, and for good if the log ends there. Of several stretches that are in the way at once, `extend` goes to the furthest end.
- Half of a step counts from its start to its planned end, whatever the blocks around it do. A step that would keep exactly half is still trimmed.
- A step that's moved within one millisecond, or that's cut off before both of its ends, gets no row. Its countdowns still go by the new end.
- A step isn't cut short if another limit is reached in the same millisecond as the one that its countdown counts to, or if the log ends before any is. A limit that's reached in the log's last millisecond does cut it short, so it makes its countdown untrue, and the cues that it cuts off are listed.

### Cues and reminders
- When a limit is reached between two steps, the cue between them isn't reached. Cues after a block's last step are given if that step finished.
- A step that's over within a millisecond still ends the cue that announces it.
- `early` changes neither a cue's `{round}` nor the step that it announces. If the workout never reaches the cue, it never comes due.
- In rule 7, the `early` cues that would be due before the start are all due together at it. A short form keeps its cue's place in the order while it waits. A dropped cue holds nothing back, and reminders have no order to keep.
- A reminder's turn that falls exactly at the end of its block doesn't come due.
- A countdown in a moved step never comes due if the log never reaches the new end, or if it would be at or before the step's start. That goes by its own measure, so a distance that's a millimetre into the step is after its start, even in the same millisecond.
- Tied cues are placed in the order written. Tied reminders are placed innermost block first, and then in the order written, with `with … left` ahead of the others.

### The script
- An `extended` or `trimmed` row's two times allow for outer limits and the log's end. It stands at the earlier one, ahead of other kinds of row, with outer steps first. It names the first-written stretch that's in the way at the planned end, and the line of the word `run`.
- A cut-off cue's row stands at its block's end, even if it's `early`, and `{round}` is the round that was cut off. These rows come last among those at their time, innermost block first, and then as written.
- An untrue countdown is listed when it was due, and takes no time from other prompts.
- No cue is listed from a step or round that never began, or as cut off by only the log's end. A reminder that's cut off before it's started isn't listed. Nor is a quiet stretch that begins once the workout is over, though it can hold up a closing cue.
- For a prompt that isn't said, "held up by" names what its shortest wording ran into. For a prompt that's said, it names what the full wording ran into, or the short form if the full one could never have fitted. It calls another prompt by its full wording. Where several things are in the way at once, it names the quiet stretch that's written first, or else the earliest prompt, and goes on to another only once that one is out of the way. A cue that has to be heard later never is.
- The wait of an `early` cue's short form isn't named after "held up by".
- The script shows times rounded down to a tenth of a second, delays rounded up to one, and distances to the nearest metre.

### The two files
- For a default length, a word is whatever stands between spaces of any kind. So a long number, or a language that's written without spaces, needs a `takes`.
- A short form that's no shorter than the full one, or a time window too short for either, is a mistake in the workout.
- A tab, another control character or a mark that changes the direction of text is a mistake between quotes. In a block's name, `{round}` stays as it's written.
- In the log, times have to go up, distances can't go down, and the distance at time 0 is 0. No header but `time,distance` is accepted, so that a column headed `km` isn't read as metres.
- In both files, a line ends at LF, CR LF, CR, or Unicode's next-line, line or paragraph separator.
- Amounts are kept to the millisecond and millimetre, up to 31 years and a million kilometres. Blocks nest up to about 200 deep.
- Nothing limits the number of prompts. `every 0.001s` takes over 1 GB for each hour of the run, and the time that a backlog of cues takes grows with the square of its size. Moving a step looks through all of the quiet stretches for each one that it passes.
