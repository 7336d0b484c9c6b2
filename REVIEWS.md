# Reviews

## 2027-01-08, at 8696ecd (after `early`)

**No bug found.**

### What was tried
- The 23 given cases, which all match.
- 10,000 random sessions against a throwaway model in exact fractions, written after reading the code. They mixed nested blocks, `extend`, `trim`, countdowns, `early` and stops in the log. Every row's time, distance, kind and line agreed, as did the end or deadline that it gives. The names after "held up by" were only read by hand.
- `early` at the start, at the log's end, across rounds, in a wait, after a moved step, with a short form, against cues of other priorities, and written wrongly in many ways.
- Keywords, `#`, emoji and other scripts between quotes, byte order marks, repeated lines, the largest amounts, 5,000 nested blocks, a link, a full disk, and a script piped back in as the log. None of those, nor 5,000 damaged or cut-off files, caused a panic.
- A 24-hour workout with 1,000 quiet stretches, 17,000 prompts and a line of log each second, which took under a second.

### For the owner to decide
These follow the tickets as written, but could hurt the runner. The worst is first. The log is `1000,4000` unless another is given.

1. **An early cue can silence the cues of whole steps before it.** Here "Ease off" is dropped at 1:20.0, though the voice has been free since 1:12.5, so she's never told to stop sprinting:

   ```
   run for 60s
   run for 20s { say "Sprint" }
   run for 20s { say "Ease off" }
   run for 60s { say "Hill in 30 seconds" early 30s }
   ```

   This is the open question in NOTES.md, but it reaches further than the one change of step that NOTES.md and README.md warn of. A cue that closes a round, such as `say "Round {round} done"`, is likewise lost to the next round's count-in, in every round but the last. Should cues keep the order in which they're due?

2. **A count-in's short form says "Go" too soon.** Here she hears just "Go" at 0:47.0, 3 s before the effort and 6 m before the road, and the row calls it "on time". Adding `within 3s` doesn't help. The ticket's cases use `short "Go"` too, and README.md gives no warning. Should the short form wait, so as to end where the full one would?

   ```
   quiet "Road" from 194m to 230m
   run for 200m
   run for 30s { say "Three, two, one, go" takes 3s early 3s short "Go" }
   ```

3. **She's counted in to a round that only rounding makes.** On the log `2h,22km`, six rounds of this come to just 3,500 m. Rounding leaves a sliver of a seventh, so "go" is spoken at 19:05.4, as the workout ends:

   ```
   repeat "Lap" for 3500m {
     run for 60s { say "Three, two, one, go" takes 3s early 3s }
     run for 400m
   }
   ```

   It was settled that rounding gets no tolerance, but that was before `early`, and without it this cue is dropped. Of 396 such plans at round paces, 3 had the wrong number of rounds. Should a step that's cut off at once be counted in?

4. **A countdown that's held up is no longer true.** With `quiet "Road" from 290m to 335m` and `run for 400m { with 100m left say "100 to go" }`, she hears "100 to go" with 65 m left. A `within` prevents it. Should countdowns have a shorter window by default?

## 2027-01-08, at 3170d2b (a second look)

**No bug found in the program.** One piece of advice in README.md promises too much (7, below).

### What was tried
- The reasons after "held up by", which the last review only read. In 5,000 crowded sessions, all 26,857 agreed with a throwaway model of the rule in NOTES.md, as did the count in "then 2 more". The model was written after reading the code, and goes by whole seconds.
- 2,000 nested sessions, each rewritten in ways that mustn't change its script: other units, comments and line ends, a log with eight times the lines, and the whole workout inside a `run` or a one-round `repeat`. A reminder at priority 0 changed no other row, taking out `early` moved no step, and the totals added up.
- The same sessions without `early`, and without `extend` and `trim` too, against builds from before those tickets. The scripts were the same, byte for byte.
- About 75 files as a watch, a spreadsheet or a hurried writer might give them, and the line that each mistake names.
- Wrong command lines, swapped files, folders, pipes, a loop of links, odd file names, and closed input and output.
- 50,000 steps written out, a day's log at ten lines a second, 8,640 cues made due together by `early`, a three-hour wait, and steps moved past 1,000 quiet stretches. Each took under a second.

### For the owner to decide
These go on from the four above, which are still open. They follow the tickets or NOTES.md, but could hurt the runner. The worst is first. The log is `1000,4000` unless another is given.

5. **`trim` can lose the very cue that it's meant to save, and nothing lists it.** Without the `trim`, "Ease off" is spoken here at 1:40.0. With it, "Flat out" is the last that she hears, and the totals say "0 dropped, 0 cancelled":

   ```
   quiet "Road" from 410m to 440m
   run for 400m trim for 5s clear {
     run for 200m { say "Fast" }
     run for 200m { say "Flat out" }
     say "Ease off"
   }
   run for 2min
   ```

   By NOTES.md, a cue after a step that's cut off is never reached. A `repeat` whose time runs out during an effort loses its "Ease off" in the same way, and README.md's own example has that shape. Should such a cue be said, or at least listed?

6. **`trim` can leave next to nothing of a recovery.** Here 15 s of walking becomes a quarter of a second. "Walk" is dropped, and she sprints 800 m without a rest. Should a step be extended instead when too little of it would be left?

   ```
   quiet "Road" from 421m to 470m
   run for 400m { say "Sprint" }
   run for 15s trim for 5s clear { say "Walk" }
   run for 400m { say "Sprint again" }
   ```

7. **Following README.md's advice can still lose a change of step.** It says that `5s clear` is enough for "Ease off", and to add room for prompts of a *higher* priority. But a waiting cue of the same priority takes that room too, so here "Ease off" is dropped at 1:05.0:

   ```
   quiet "Road" from 210m to 260m
   quiet "Bridge" from 280m to 340m
   run for 60s extend for 5s clear {
     run for 55s
     say "Keep left after the road, by the wall" within 20s
   }
   run for 60s { say "Ease off" }
   ```

   It also suggests `takes 3s early 3s within 3s` after an extended step, to be said "on time or not at all". There it's always dropped, since such a step ends as they leave the stretch, so the effort begins with no word. Should README.md warn of both?

8. **A cue just ahead of a `repeat` can be heard in the wrong step.** It announces the whole repeat, so here "Sprint" is spoken at 0:08.5, after the sprint is over, and holds up "Walk". Should it have to finish within the repeat's first step?

   ```
   quiet "Road" from 0m to 34m
   say "Sprint"
   repeat for 2 rounds { run for 8s run for 52s { say "Walk" } }
   ```

9. **Some likely slips in the files are read as something else, with no warning.** Should they get one?
   - In `run for 10min { say "Drink" every 2min say "Go hard" }`, the `every` goes with "Go hard", even if that's on the next line. She hears "Drink" once and "Go hard" four times.
   - With `quiet "Road" from 400m to 460m run for 100s run for 5min { say "Go hard" }`, the log `10:00,2400` drops the cue at the road. Give that run in bare kilometres, ending `10:00,2.4`, or by the time of day, from `07:30:00,0` to `07:40:00,2400`, and the cue is "on time" and the workout "complete". The road has no row, and only the column of distances shows that anything is wrong.
