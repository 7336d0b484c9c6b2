# Workout Cues for Two

`cues` helps a blind runner and her guide to plan the spoken prompts of an interval session. You write the workout, with what should be said and the stretches of the route where the guide needs silence. The program plays it against a log of your pace, shares one voice among all the prompts, and prints a script of when each would be spoken, shortened or left out, and why. It doesn't speak them itself.

## Running it

The program reads two files. The first is the **workout**, such as [examples/intervals.cues](examples/intervals.cues). In it, a plain `say` is a **cue**, which comes due when the workout gets to it. With `every` in front, it's a **reminder**, which recurs until its block ends.

```cues
quiet "Mill Road" from 380m to 420m

repeat "Intervals" for 2 rounds {
  run for 400m {
    say "Interval {round}, go hard"
    every 48s say "Stay tall"
  }
  run for 1min { say "Ease off" }
}
```

The second is the **pace log**, such as [examples/intervals.csv](examples/intervals.csv), which says how many metres you had run by each time.

```csv
time,distance
2:00,480
7:00,1380
```

Build the program and run it, from this folder:

```sh
stet build -o tmp/cues
tmp/cues examples/intervals.cues examples/intervals.csv
```

It prints this script:

```text
0:00.0     0 m  begin      Intervals, round 1 of 2
0:00.0     0 m  spoken     "Interval 1, go hard" until 0:02.5, on time (line 5)
0:48.0   192 m  spoken     "Stay tall" until 0:49.5, on time (line 6)
1:35.0   380 m  quiet      Mill Road, until 1:45.0
1:36.0   384 m  cancelled  "Stay tall" didn't fit before its block ended at 1:40.0, held up by quiet stretch "Mill Road" (line 6)
1:45.0   420 m  spoken     "Ease off" until 1:46.5, 5.0 s late, held up by quiet stretch "Mill Road" (line 8)
2:40.0   600 m  begin      Intervals, round 2 of 2
2:40.0   600 m  spoken     "Interval 2, go hard" until 2:42.5, on time (line 5)
3:28.0   744 m  spoken     "Stay tall" until 3:29.5, on time (line 6)
4:16.0   888 m  spoken     "Stay tall" until 4:17.5, on time (line 6)
4:53.3  1000 m  spoken     "Ease off" until 4:54.8, on time (line 8)
5:53.3  1180 m  end        The workout is complete

8 prompts: 7 spoken, 0 shortened, 0 dropped, 1 cancelled.
```

Each row gives a time, a distance and what happens there. A prompt is **spoken** in full, or **shortened** if only its short form fits. It's **dropped** if there's no room for it while it's still useful, and **cancelled** if the end of its block takes away its chance. [examples/riverside.cues](examples/riverside.cues) is a fuller session, with [its log](examples/riverside.csv) and [its script](examples/riverside.txt).

The program exits with 0 once it has printed a script, even if prompts were dropped. It exits with 1 for a mistake in either file, with 2 for a wrong command line or a file that can't be read, and with 3 if output was lost. A closed pipe, as with `| head`, ends it quietly with 141.

## The pace log

Each line is `time,distance`, both counted from the start of the run. Bare numbers are seconds and metres, and you may write units, as in `90s,0.4km`. The header and the line `0,0` are optional.

**A log in bare kilometres or by the time of day is misread, with no warning.** `10:00,2.4` means 2.4 metres, so write `10:00,2.4km`. A log that begins at `07:30:00,0` has you standing still for seven and a half hours, so count its times from 0. Either slip can make a cue look on time when it would really fall in a quiet stretch.

The pace is taken to be steady between lines, so one line is enough to plan a session that you haven't run. Pass `-` to read it from standard input. The samples further down this page all use 4 m a second, so you can save one as `my.cues` and run it like this:

```sh
echo 1000,4000 | tmp/cues my.cues -
```

Make a planning log a little longer than the workout. Times and distances are rounded to a millisecond and a millimetre, so a log that only just covers the workout may end first, and lose its last cue.

## What's proved, and what's only tested

The compiler proves these rules for any workout and any pace log, once they've been read.

**The guide has room.**
- No two prompts overlap, or come closer than the workout's gap.
- Nothing is said while the log puts the runners in a quiet stretch, even if it ends with them standing in one.

**No prompt goes missing.**
- Each time that a prompt comes due, it gets exactly one outcome, and nothing else is said.
- Every cue that's written directly in a `run` or round that has begun comes due or is listed as not reached, unless the log ends first.
- The script has one row for each outcome, with its line, time and verdict, and one for each reminder that never came due and each cue that was cut off. Its rows are in order of time.

**Nothing is said too late.**
- A prompt that's said is said whole, in its full or short form, inside its window.
- A cue with no `within` is over by the end of the step that it announces, if it announces one.
- A reminder is over by its next turn, and by the end of its block and of every block around that.

**Cues keep their order, and don't come too soon.**
- No cue is heard after one that was due later. Of two that are due together, the one that the workout reaches second is heard first only if it has the higher priority.
- No cue begins further ahead of its place in the workout than its `early` allows.
- A short form never ends before the full wording would have if said on time, unless the workout has reached its cue by the time that it begins.

**The voice goes to what matters most.**
- A reminder never displaces a cue of higher or equal priority.
- Apart from an untrue countdown, a prompt is late, shortened or left out only if quiet stretches, prompts of at least its own priority and the rules above left it no room to do better.
- A prompt is said in full and on time if that fits its window and meets no quiet stretch, and every other prompt that's said is over a gap before, or isn't due until a gap after.
- A prompt is called "held up" just when it would have done better with no other prompts or quiet stretches. The first and last things blamed really were in its way.

**Countdowns tell the truth.**
- No `with … left` is heard in a step that another limit cuts short, and no other prompt is cancelled as untrue.
- One that's heard in a moved step came due with just that much of the step left, to the millisecond, though it may be heard later in its window.
- One with no `within` is over within its full length plus 3 s of coming due, or isn't said.

**Steps end where they should,** unless a block around them or the log ends them first.
- A step with `extend` or `trim` ends at a clear point, and lasts at least half of the time that was planned.
- No block that isn't moved runs past one of its limits, and such a `run` lasts until one is reached.

The proofs take their terms, such as when a block ends or a prompt is due, from [src/meaning.stet](src/meaning.stet). These things are **only tested**:
- Those definitions say what this page does.
- The two files are read correctly, with their defaults and the limit that each `with … left` counts to. A file that breaks its format is refused, with its line.
- The rows are worded correctly, with their `{round}`, reasons, times, distances and totals, and those that have the same time are in the right order.
- The rows that begin a block, tell of a moved step, mark a quiet stretch or end the run are right.
- Ties go the right way, both between equally important prompts and among things that are in the way at once.
- `early` moves no step.
- The program finishes. The proofs are about the runs that do.

None of the proved rules relies on a check at run time. The tests compare whole scripts with a model that shares no code with the program and goes a millisecond at a time. They also damage an example's files, run several 24-hour sessions through the built program, and run every workout whose script is shown on this page.

## The workout language

Times are written `90s`, `1.5min`, `1h` or `1:30`, and distances `400m`, `1.2km` or `1mi`. **`m` always means metres.** `#` starts a comment, and line breaks don't matter.

| Write | To |
|-|-|
| `run for 400m` | Run a step. With `for 400m or 2min`, it ends at whichever comes first. |
| `run for 5min { … }` | Do what's inside during the step. The step lasts to its limit, and cuts off anything longer. |
| `run for 400m extend for 5s clear` | Move the step's end later, if it would be in a quiet stretch or too near one. `trim` moves it earlier. See [below](#ending-a-step-clear-of-the-quiet-stretches). |
| `run { … }` | Group steps, so that a reminder can span them. |
| `repeat for 6 rounds or 20min or 4km { … }` | Repeat until any limit that you give is reached, even partway through a round. |
| `say "…"` | Give a **cue** at this point. |
| `every 1min say "…"` | Start a **reminder** that recurs by time or distance. Its first turn is one interval from here. |
| `after 2km say "…"` | Start a reminder that comes once. |
| `with 100m left say "…"` | Give a **countdown**, which reminds once before the limit of the `run` that it's directly in. Both have to be times, or both distances. |
| `quiet "Bridge" from 1.2km to 1.3km` | Keep a stretch of the route silent, measured from the start. It goes outside all blocks. |
| `gap 2s` | Leave the guide this much silence between prompts. It's 1 s by default, and goes outside all blocks. |

**`every` goes before its `say`, even across lines.** In `say "Drink" every 2min say "Go hard"`, it belongs to "Go hard", even if that's on the next line, so you'd hear "Drink" once and "Go hard" again and again. The same goes for `after` and `with … left`.

A `run` or a `repeat` may have a name, as in `repeat "Hills" for 4 rounds`, which marks its start in the script and isn't spoken. In a prompt, `{round}` is the round of the innermost repeat.

Reminders run alongside the steps that follow them, until the block that they're written in ends. Each round of a repeat counts as a block, and so does the whole workout. If the log ends first, the workout stops there, and the script says so.

### The options of `say`

| Option | Meaning | Default |
|-|-|-|
| `takes 2s` | How long it takes to say | 0.5 s a word, plus 0.5 s |
| `short "Go"` | Words to fall back on. A `takes` straight after them gives their length. | none |
| `priority 8` | A whole number. Higher wins. | 5 for a cue, and 3 for a reminder |
| `within 8s` or `within 30m` | Its window: how soon after it's due it has to be **finished** | Its length plus 10 s, or plus 3 s for a `with … left` |
| `early 3s` | For a cue only: how long before the workout reaches it that it's due. See [below](#counting-in). | It's due when it's reached |

A cue with no `within` also has to finish before the step that it announces does. That's the next `run` or whole `repeat` in its block, or else what's left of the block. A cue at the very end of a block announces nothing, so it may be heard in the step that follows. A reminder always has to finish before its next turn, and before its block ends.

A window that's a distance stays open while you stand, so a cue with `within 10m` can be said minutes late, after a long wait at a crossing.

### Who gets the voice

Prompts are placed in order of priority. At equal priority, cues go before reminders, and then whichever was due first. Each takes the earliest time in its window at which all of it is clear of quiet stretches and of the prompts already placed. If there's none, its short form is tried in the same way. If that fails too, it's listed when it was due as dropped, or as cancelled if it's a reminder whose window was closed by the end of its block. A reminder that never came due is listed as cancelled too.

Cues are heard in the order in which they're due. Those that are due at the same moment keep the order in which the workout reaches them, except that one with higher priority may go first. A prompt never moves once it's placed, so a cue may be late, shortened or dropped to keep its order, and its row then says that the other cue held it up.

### When a block is cut off

When a limit or a moved end cuts off a `run` or a round that has begun, each cue that's written directly in it and wasn't reached is cancelled:

```cues
repeat for 90s {
  run for 400m
  say "Ease off"
  run for 1min
}
```
```text
1:30.0  360 m  end        The workout is complete
1:30.0  360 m  cancelled  "Ease off" wasn't reached before its block ended (line 3)

1 prompt: 0 spoken, 0 shortened, 0 dropped, 1 cancelled.
```

**A cue that must be heard belongs at the start of the next step,** outside the block that may be cut off. This workout needs `run for 2min { say "Ease off" }` after its repeat.

A `with … left` is cancelled as **untrue** if another limit ends its step before the one that it counts to is reached. That may be the step's own other limit, as in `for 400m or 2min`, or a limit of any block around it.

### Counting in

A cue is normally due once its step has begun. To have it end as the step begins, make it `early` by its own length:

```cues
run for 200m
run "Effort" for 30s {
  say "Three, two, one, go" takes 3s early 3s
}
```
```text
0:47.0  188 m  spoken  "Three, two, one, go" until 0:50.0, on time (line 3)
0:50.0  200 m  begin   Effort
1:20.0  320 m  end     The workout is complete

1 prompt: 1 spoken, 0 shortened, 0 dropped, 0 cancelled.
```

`early` takes a time above 0. The cue is due that long before the workout really reaches it, but never before the workout's start, and its lateness and its window count from then and there. It may be spoken during the steps before, even outside its own block, and may run on across the change of step.

Its short form waits by the difference between the two lengths, or until the workout reaches the cue, if that's sooner. So with `short "Go"`, which takes 1 s, the count-in above could begin no sooner than 0:49.0, which is 2.0 s late. A window that this wait uses up, such as `within 2s`, is accepted, and the cue is listed as dropped.

- **It goes ahead of the cues that are due after it,** wherever they're written.
- **Give it at least the priority of the other cues at its change of step.** It never delays a cue of higher priority, so it's dropped if it can't be over a gap before one.
- **Give it a window if "go" mustn't be late.** With `takes 3s early 3s within 3s`, it ends just as the step begins, in either form, or isn't said. An extended step's last seconds are in a quiet stretch, so after one it's always dropped, and the step needs a plain cue too.
- **Leave room for it in the step before,** where it can displace a short `with … left`.

### Ending a step clear of the quiet stretches

If a step ends at a crossing, the cue for the next one may never be heard. To move its end, write `extend` or `trim` after a `run`'s limits, with a time or a distance above 0:

```cues
quiet "Road" from 100m to 140m
run for 30s extend for 5s clear
run for 200m { say "Go hard" }
```
```text
0:25.0  100 m  quiet     Road, until 0:35.0
0:30.0  120 m  extended  Ends at 0:35.0 instead of 0:30.0, for quiet stretch "Road" (line 2)
0:35.0  140 m  spoken    "Go hard" until 0:36.5, on time (line 3)
1:25.0  340 m  end       The workout is complete

1 prompt: 1 spoken, 0 shortened, 0 dropped, 0 cancelled.
```

A point is **clear** if every quiet stretch has been left, or begins at least that amount ahead. A distance is measured along the route, even beyond the log. A time goes by the log, so a stretch that it never reaches is no obstacle. The step's planned end is where its first limit is reached. If that's clear, or the log ends before it, nothing changes. Otherwise the step is **moved**:

- `extend` goes on until you leave the stretch that's in the way, and so on until the point is clear. If the log ends first, the script says so.
- `trim` goes back to that amount before the stretch begins, and so on until the point is clear. If that would leave less than half of the step's time, it's **extended instead**.

The new end replaces all of the step's own limits. What's inside the step goes by it, and the next step counts from there. The limits of the blocks around it still cut it off, clear or not.

In a moved step, every `with … left` is due that time or distance before the new end, and is untrue only if a block around the step cuts it off sooner. An extended step ends as you leave a stretch, so a short countdown often falls in that stretch and isn't heard.

#### How much clear road to ask for

- **To hear the change of step,** ask for the length of all that's said there, with the gaps between. "Ease off" takes 1.5 s, and with "Well done" after it they take 4 s, so `5s clear` is enough. Add the length and gap of any prompt with a higher priority that may come due then, and of any cue that's due sooner and may still be waiting, since clear road doesn't reserve the voice.
- **As a distance,** ask for what you cover in that time at your fastest: 5 s at 6 m a second is `30m clear`.
- **To keep a whole effort off the crossings,** put the option on the recovery before it, and ask for the effort plus room for the cue that ends it. Before a 400, that's `extend for 430m clear`. The 400 keeps its length, and there's room for both "Go" and "Ease off".
- **Don't ask for more than the route has.** A step is moved past every gap between stretches that's shorter than the amount, so a large one can make it very long, even with `trim`.

## Changing the program

[NOTES.md](NOTES.md) has the rules that must always hold, and the finer points that this page leaves out. In src/, `parser` and `log_file` read the two files, `timeline` finds when each prompt is due, `voice` places the prompts, `rehearsal` joins those two and states the main claims, and `script` writes the rows. A module's own tests are beside it, those of whole scripts are in src/tests/, and test/ tries the built program. To check a change, run `stet prove --thorough` and then `stet test --thorough --scripts`.
