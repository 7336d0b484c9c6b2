# Workout Cues for Two

`cues` plans the spoken prompts of an interval session for a blind runner and her guide. It runs a workout against a pace log, shares one voice among the workout's cues and reminders, and prints when each would be spoken, shortened, dropped or cancelled, and why.

    stet build -o tmp/cues
    tmp/cues examples/riverside.cues examples/riverside.csv

It exits with 0 once it has printed a script, even if prompts were dropped, with 1 for a mistake in either file, with 2 for a wrong command line or a file that can't be read, and with 3 if output was lost. A closed pipe, as with `| head`, ends it quietly with 141.

## An example

```
gap 2s  # room for the guide between prompts
quiet "Mill Road" from 680m to 735m
quiet "Footbridge" from 1.56km to 1.61km

every 1km say "Another kilometre done"

run "Warm-up" for 5min {
  say "Easy jog"
  every 90s say "Check the tether"
}

repeat "Intervals" for 2 rounds or 10min {
  run for 400m {
    say "Interval {round}, go hard" short "Go" priority 8 within 8s
    every 49s say "Tall and relaxed" takes 3s
    with 100m left say "One hundred to go" short "Hundred" priority 6 within 25m
  }
  say "Ease off" priority 8
  run for 1min
}

say "Well run, both of you"
```

Here is part of its script. [examples/riverside.txt](examples/riverside.txt) has all of it.

```
 3:00.0   465 m  spoken     "Check the tether" until 3:02.0, on time (line 9)
 4:16.4   680 m  quiet      Mill Road, until 4:55.0
 4:30.0   690 m  dropped    "Check the tether" didn't fit before its window closed at 4:42.0, held up by quiet stretch "Mill Road" (line 9)
 ...
 6:15.0  1050 m  spoken     "One hundred to go" until 6:17.5, on time (line 16)
 6:38.0  1142 m  cancelled  "Tall and relaxed" didn't fit before its block ended at 6:40.0 (line 15)
 6:40.0  1150 m  spoken     "Ease off" until 6:41.5, on time (line 18)
 ...
 8:48.8  1560 m  quiet      Footbridge, until 9:01.6
 9:01.6  1610 m  shortened  "Hundred" until 9:02.6, 5.1 s late: "One hundred to go" didn't fit before its window closed at 9:02.8, held up by quiet stretch "Footbridge" (line 16)
 ...
16 prompts: 12 spoken, 1 shortened, 1 dropped, 2 cancelled.
```

## The workout

Times are written `90s`, `1.5min`, `1h` or `1:30`, and distances `400m`, `1.2km` or `1mi`. **`m` always means metres.** `#` starts a comment, and line breaks don't matter.

| Write | To |
|-|-|
| `run for 400m` | Run a step. With `for 400m or 2min`, it ends at whichever comes first. |
| `run for 5min { … }` | Do what's inside during the step. The step lasts to its limit, and cuts off anything longer. |
| `run for 400m extend for 5s clear` | Move the step's end later, if it would be in a quiet stretch or too near one. `trim` moves it earlier. See [below](#ending-a-step-clear-of-the-quiet-stretches). |
| `run { … }` | Group steps, so that a reminder can span them. |
| `repeat for 6 rounds or 20min or 4km { … }` | Repeat until any limit that you give is reached, even partway through a round. |
| `say "…"` | Give a **cue** at this point. |
| `every 1min say "…"` | Start a **reminder** that recurs by time or distance. Its first turn is one interval from here. |
| `after 2km say "…"` | Start a reminder that comes once. |
| `with 100m left say "…"` | Remind once before the limit of the `run` that it's directly in. Both have to be times, or both distances. |
| `quiet "Bridge" from 1.2km to 1.3km` | Keep a stretch of the route silent, measured from the start. It goes outside all blocks. |
| `gap 2s` | Leave the guide this much silence between prompts. It's 1 s by default, and goes outside all blocks. |

A `run` or a `repeat` may have a name, as in `repeat "Hills" for 4 rounds`, which marks its start in the script and isn't spoken. In a prompt, `{round}` is the round of the innermost repeat.

Reminders run alongside the steps that follow them, until the block that they're written in ends. Each round of a repeat counts as a block, and so does the whole workout.

A `with … left` is **cancelled** as untrue if another limit ends its step before the one that it counts to is reached. That may be the step's own other limit, as in `for 400m or 2min`, or a limit of any block around it. It's listed when it was due, with the step's end, and takes no time from other prompts. A step isn't cut short if both limits are reached in the same millisecond, or if the log ends before any is. In a moved step, it counts to the new end instead.

When a limit or a moved end cuts off a `run` or a round that has begun, each cue that's written directly in it and wasn't reached is **cancelled**:

```
1:37.5  390 m  cancelled  "Ease off" wasn't reached before its block ended (line 5)
```

The row stands at that end, even for an `early` cue, and `{round}` is the round that was cut off. These rows come last among those at their time, innermost block first, and then as written. Nothing is listed from a step or round that never began, or from a block that only the log's end cuts off.

**A cue that must be heard belongs at the start of the next step,** outside the block that may be cut off. Write `run for 400m trim for 5s clear { … } run for 2min { say "Ease off" }`, and don't close the first step with it. Likewise, a repeat whose time may run out during an effort needs an "Ease off" in the step after the repeat.

A `say` can be followed by these:

| Option | Meaning | Default |
|-|-|-|
| `takes 2s` | How long it takes to say | 0.5 s a word, plus 0.5 s |
| `short "Go"` | Words to fall back on. A `takes` straight after them gives their length. | none |
| `priority 8` | A whole number. Higher wins. | 5 for a cue, and 3 for a reminder |
| `within 8s` or `within 30m` | Its window: how soon after it's due it has to be **finished** | Its length plus 10 s, or plus 3 s for a `with … left` |
| `early 3s` | For a cue only: how long before the workout reaches it that it's due. See [below](#counting-in). | It's due when it's reached |

A cue with no `within` also has to finish before the step that it announces does. That's the next step in its block, or else what's left of the block. A reminder always has to finish before its next turn, and before its block ends.

A window that's a distance stays open while you stand, since the words still belong to that place. So a cue with `within 10m` can be said minutes late, after a long wait at a crossing.

## Counting in

A cue is normally due once its step has begun. To have it end as the step begins, make it `early` by its own length:

```
run for 200m
run "Effort" for 30s {
  say "Three, two, one, go" takes 3s early 3s
}
```
```
0:47.0  188 m  spoken  "Three, two, one, go" until 0:50.0, on time (line 3)
0:50.0  200 m  begin   Effort
```

`early` takes a time above 0. The cue is due that long before the workout reaches it, by the steps' real ends, moved or not, but never before the workout's start. Its lateness and its window count from then, or from where you are then, and it's listed then if it isn't said. It may be spoken during the steps before, even outside its own block, and may run on across the change of step. Its `{round}` and the step that it announces stay the same, and if the workout never reaches it, it never comes due.

Its short form waits by the difference between the two lengths, or until the workout reaches the cue, if that's sooner. So with `short "Go"`, which takes 1 s, the count-in above could begin no sooner than 0:49.0. The window and the lateness still count from 0:47.0, so that's 2.0 s late, and with less than `within 3s` it would always be dropped.

It shares the voice as any cue does, so:

- **It goes ahead of the cues that are due after it,** wherever they're written. In `say "Last one" say "Three, two, one, go" takes 3s early 3s`, "Last one" follows the count-in, a gap later.
- **Give it at least the priority of the other cues at its change of step.** If "Last one" had the higher priority, it would be on time, and the count-in would have to be over a gap before it. This one couldn't be, so it would be dropped.
- **Give it a window if "go" mustn't be late.** With `takes 3s early 3s within 3s`, it ends just as the step begins, in either form, or isn't said. An extended step's last seconds are in a quiet stretch, so after one it's always dropped, and the step needs a plain cue too.
- **Leave room for it in the step before,** where it can displace a short `with … left`.

## Ending a step clear of the quiet stretches

If a step ends at a crossing, the cue for the next one may never be heard. One of these may follow a `run`'s limits, with a time or a distance above 0, to move its end:

```
run for 90s extend for 430m clear { say "Jog" }
run "Tempo" for 1km or 5min trim for 5s clear
```

A point is **clear** if every quiet stretch has been left, or begins at least that amount ahead. A distance is measured along the route, even beyond the log. A time goes by the log, so a stretch that it never reaches is no obstacle. The step's planned end is where its first limit is reached. If that's clear, or the log ends before it, nothing changes. Otherwise the step is **moved**:

- `extend` goes on until you leave the stretch that's in the way, and so on until the point is clear. If the log ends first, the script says so.
- `trim` goes back to that amount before the stretch begins, and so on until the point is clear. If that would leave less than half of the step, it's **extended instead**. That goes by time, from its start to its planned end, whatever the blocks around it do. Exactly half is still trimmed.

The new end replaces all of the step's own limits. What's inside the step goes by it, and the next step counts from there. The limits of the blocks around it still cut it off, clear or not.

In a moved step, every `with … left` is due that time or distance before the new end, and is untrue only if a block around the step cuts it off sooner. It never comes due if that's at or before the step's start, or if the log never reaches the new end. An extended step ends as you leave a stretch, so a short countdown often falls in that stretch and isn't heard.

A step that really ends at a different time gets an `extended` or `trimmed` row, which isn't spoken or counted:

```
0:40.0  120 m  extended  Ends at 0:50.0 instead of 0:40.0, for quiet stretch "Road" (line 2)
```

Both times allow for outer limits and the log's end. The row stands at the earlier one, ahead of other kinds of row, with outer steps first. It names the first-written stretch that's in the way at the planned end, and the line of the word `run`.

### How much clear road to ask for

- **To hear the change of step,** ask for the length of all that's said there, with the gaps between. "Ease off" takes 1.5 s, and with "Well done" after it they take 4 s, so `5s clear` is enough. Add the length and gap of any prompt with a higher priority that may come due then, and of any cue that's due sooner and may still be waiting, since clear road doesn't reserve the voice.
- **As a distance,** ask for what you cover in that time at your fastest: 5 s at 6 m a second is `30m clear`.
- **To keep a whole effort off the crossings,** put the option on the recovery before it, and ask for the effort plus room for the cue that ends it. Before a 400, that's `extend for 430m clear`. The 400 keeps its length, and there's room for both "Go" and "Ease off".
- **Don't ask for more than the route has.** A step is moved past every gap between stretches that's shorter than the amount, so a large one can make it very long, even with `trim`.

## The pace log

Each line is `time,distance`, both counted from the start, as in `2:30,380`. Bare numbers are seconds and metres, and units work as above. A `time,distance` header and the line `0,0` are optional. The pace is taken to be steady between lines, so to plan a session that you haven't run, one line such as `1h,10km` will do. Pass `-` to read the log from standard input.

**Make a planning log a little longer than the workout.** Each change between distance and time is rounded, to a millisecond or a millimetre, and there's no tolerance for a limit that's missed by that much. `run for 2km run for 30min run for 3.5km say "Well done"` just fills the log `1h,11km`, but the script says that the log ends first, and leaves out the cue. `66min,12.1km` is the same pace, with room to spare.

## Who gets the voice

Prompts are placed in order of priority. At equal priority, cues go before reminders, and then whichever was due first. Each takes the earliest time in its window that's clear of quiet stretches and of the prompts already placed. If there's none, its short form is tried in the same way, after any wait that `early` calls for. If that fails too, it's **dropped**, or **cancelled** if it's a reminder whose window was cut short by the end of its block. A reminder that never came due is listed as cancelled too.

Cues are heard in the order in which they're due, across steps, rounds and blocks. Those that are due at the same moment keep the order in which the workout reaches them, except that one with higher priority may go first. A prompt never moves once it's placed, so a cue has room only where it keeps its order with the cues already placed, and is late, shortened or dropped accordingly. Its reason then says that it was held up by the other cue. A dropped cue holds nothing back, and reminders have no order to keep.

## What's proved, and what's tested

**Proved**, for any workout and any pace log once they've been read:
- Each time that a prompt comes due, it gets exactly one outcome, and nothing else is said.
- Every cue that's written directly in a `run` or round that has begun comes due or is listed as not reached, unless the log ends first.
- No two prompts overlap, or come closer than the workout's gap.
- Nothing is said while the log puts the runners in a quiet stretch, even if it ends with them standing in one.
- A prompt that's said is said whole, in its full or short form, inside its window.
- A cue with no `within` is over by the end of the step that it announces. One at the very end of a block announces none, so it may be heard in the step that follows.
- A reminder is over by its next turn, and by the end of its block and of every block around that.
- No cue is heard after one that was due later. Of two that are due together, the one that the workout reaches second is heard first only if it has the higher priority.
- No cue begins further ahead of its place in the workout than its `early` allows.
- A short form never ends before the full wording would have if said on time, unless the workout has reached its cue by the time that it begins.
- No `with … left` is heard in a step that another limit cuts short, and no other prompt is cancelled as untrue.
- A step with `extend` or `trim` ends at a clear point, unless a block around it or the log ends it first.
- A `run` with limits lasts at least half of the time to its planned end, unless a block around it or the log ends it first.
- A `with … left` that's heard in a moved step came due with just that much of the step left, to the millisecond. It may still be heard later in its window.
- A `with … left` that has no `within` is over within its full length plus 3 s of coming due, or isn't said.
- Apart from an untrue countdown, a prompt is late, shortened or left out only if the quiet stretches and prompts of at least its own priority left no room in its window to do better. For a cue, that's room that keeps its order and isn't too soon for a short form.
- A prompt is said in full and on time if that fits its window and meets no quiet stretch, and every other prompt that's said is over a gap before, or isn't due until a gap after. No cue's `early` changes that.
- A reminder never displaces a cue of higher or equal priority.
- A prompt is called "held up" if, and only if, it would have done better with no other prompts or quiet stretches. The first and last things blamed really were in its way, by taking its time or by the order of cues. If it isn't said, they blocked the first and the last time that its shortest wording could begin.
- The script has one row for each outcome, with its line, time and verdict, and one for each reminder that never came due and each cue that was cut off. Its rows are in order of time.

When a block ends, what's clear, where a step is moved to, when a prompt is due, when its window closes and when a countdown is untrue are all defined in [src/meaning.stet](src/meaning.stet), to the millisecond, and the program is proved to agree with that. Apart from steps that `extend` or `trim` has moved, it's also proved that no block runs past one of its limits, and that a `run` with limits lasts until one is reached, unless it's cut off from outside. That those definitions say what this page does is only tested.

**The proofs stop** at the two ends of the program, and these are only tested:
- Reading the two files. That includes the defaults, and finding the limit that a `with … left` counts to. In a step that isn't moved, it also includes working out how far into the step that countdown is due.
- Turning the rows into text: the words of a prompt and its `{round}`, the wording of its reason and the names in it, the times and distances as they're shown, and the totals. So are the rows that begin a block, tell of a moved step, mark a quiet stretch or end the run.
- The order of rows that have the same time.
- Which of two equally important prompts is placed first, which is named of several things that are in the way at once, and the count in "then 2 more".
- That `early` moves no step. The definitions of where steps end never look at it, but only a test compares a workout with and without it.
- That the program finishes. The proofs are about the runs that do.

The tests compare whole scripts, and each prompt's exact times, with a model that shares no code with the program and goes a millisecond at a time. Its generated sessions use every kind of statement and option, at paces that don't divide evenly. The tests also damage the example's files, and run several 24-hour sessions through the built program.

**Checked at run time:** a workout or a log that breaks the rules of its format is refused, with its line. None of the rules above relies on a check at run time.
