# Reviews

## 2027-01-08, at 8696ecd (after `early`)

**No bug found.**

### What was tried
- The 23 given cases, which all match.
- 10,000 random sessions against a throwaway model in exact fractions, written after reading the code. They mixed nested blocks, `extend`, `trim`, countdowns, `early` and stops in the log. Every row's time, distance, kind and line agreed, as did the end or deadline that it gives. The names after "held up by" were only read by hand.
- `early` at the start, at the log's end, across rounds, in a wait, after a moved step, with a short form, against cues of other priorities, and written wrongly in many ways.
- Keywords, `#`, emoji and other scripts between quotes, byte order marks, repeated lines, the largest amounts, 5,000 nested blocks, a link, a full disk, and a script piped back in as the log. None of those, nor 5,000 damaged or cut-off files, caused a panic.
- A 24-hour workout with 1,000 quiet stretches, 17,000 prompts and a line of log each second, which took under a second.

### For the owner to decide
These follow the tickets as written, but could hurt the runner. The worst is first. The log is `1000,4000` unless another is given.

1. **An early cue can silence the cues of whole steps before it.** Here "Ease off" is dropped at 1:20.0, though the voice has been free since 1:12.5, so she's never told to stop sprinting:

   ```
   run for 60s
   run for 20s { say "Sprint" }
   run for 20s { say "Ease off" }
   run for 60s { say "Hill in 30 seconds" early 30s }
   ```

   This is the open question in NOTES.md, but it reaches further than the one change of step that NOTES.md and README.md warn of. A cue that closes a round, such as `say "Round {round} done"`, is likewise lost to the next round's count-in, in every round but the last. Should cues keep the order in which they're due?

2. **A count-in's short form says "Go" too soon.** Here she hears just "Go" at 0:47.0, 3 s before the effort and 6 m before the road, and the row calls it "on time". Adding `within 3s` doesn't help. The ticket's cases use `short "Go"` too, and README.md gives no warning. Should the short form wait, so as to end where the full one would?

   ```
   quiet "Road" from 194m to 230m
   run for 200m
   run for 30s { say "Three, two, one, go" takes 3s early 3s short "Go" }
   ```

3. **She's counted in to a round that only rounding makes.** On the log `2h,22km`, six rounds of this come to just 3,500 m. Rounding leaves a sliver of a seventh, so "go" is spoken at 19:05.4, as the workout ends:

   ```
   repeat "Lap" for 3500m {
     run for 60s { say "Three, two, one, go" takes 3s early 3s }
     run for 400m
   }
   ```

   It was settled that rounding gets no tolerance, but that was before `early`, and without it this cue is dropped. Of 396 such plans at round paces, 3 had the wrong number of rounds. Should a step that's cut off at once be counted in?

4. **A countdown that's held up is no longer true.** With `quiet "Road" from 290m to 335m` and `run for 400m { with 100m left say "100 to go" }`, she hears "100 to go" with 65 m left. A `within` prevents it. Should countdowns have a shorter window by default?
