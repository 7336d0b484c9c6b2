import ./log_file
import ./parser
import ./tests/helpers { road, steady }

fn timeline_of(source: Str, log: Str = steady) -> Timeline {
  build(parser.parse(source), log_file.parse(log))
}

// Lists each prompt in order of time, with the second at which it's due.
fn dues(source: Str, log: Str = steady) -> Text {
  in_order = timeline_of(source, log).occurrences.sorted_by(one => one.request.due)
  in_order.map(one => "{one.text}@{F64(one.request.due) / 1000.0}").join(" ")
}

fn deadlines(source: Str) -> List<(Int, Closing)> {
  timeline_of(source).occurrences.map(one => (one.request.deadline, one.closing))
}

test "steps end by time, by distance, or by whichever comes first" {
  expect dues(`say "a" run for 30s say "b" run for 400m say "c"`) == "a@0 b@30 c@130"
  expect dues(`run for 30s or 400m say "a" run for 5min or 400m say "b"`) == "a@30 b@130"
}

test "a run lasts to its limit, however long its body is" {
  expect dues(`run for 60s { run for 10s say "a" } say "b"`) == "a@10 b@60"
  expect dues(`run for 60s { run for 1km say "a" } say "b"`) == "b@60"
  expect dues(`run { run for 10s run for 40m } say "a"`) == "a@20"
}

test "at a limit, a closing cue is still due, but the next step isn't announced" {
  expect dues(`run for 40m { run for 10s say "done" }`) == "done@10"
  expect dues(`run for 40m { run for 10s say "go" run for 5s }`) == ""
}

test "the workout stops where the log does" {
  source = `say "a" run for 4km say "b"`
  expect dues(source) == "a@0 b@1000" and timeline_of(source).is_finished
  expect dues(source, "999,3999") == "a@0"

  short = timeline_of(source, "999,3999")
  expect not short.is_finished and short.end == 999_000
}

test "a window is a time or a distance" {
  expect deadlines(`say "a" within 5s say "b" within 100m say "c" within 5km run for 1s`)
    == [(5000, :window), (25_000, :window), (end_of_time, :window)]
}

test "a cue's window counts from just where its step ended, and not from the end of that millisecond" {
  // The step ends at 251 ms, by when the runners have gone 1.004 m.
  expect deadlines(`run for 1.001m say "a" within 3.999m run for 1min`) == [(1250, :window)]
}

test "by default a cue may be 10 s late, but doesn't outlast the step that it announces" {
  expect deadlines(`say "a" run for 60s`) == [(11_000, :window)]
  expect deadlines(`say "a" run for 4s run for 60s`) == [(4000, :step_end)]
  expect deadlines(`run for 4s { say "a" } run for 60s`) == [(4000, :step_end)]
  expect deadlines(`run for 4s { run for 4s say "a" } run for 1s`) == [(15_000, :window)]
}

test "by default a countdown may be 3 s late, moved or not, and other reminders 10 s" {
  body = `{ with 20s left say "a" takes 2s short "b" after 5s say "c" }`
  expect deadlines("{road} run for 30s {body}") == [(15_000, :window), (16_000, :window)]
  expect deadlines("{road} run for 30s extend for 5s clear {body}")
    == [(20_000, :window), (16_000, :window)]
}

test "a step that's over within a millisecond still ends the cue that announces it" {
  expect deadlines(`run for 1.001m say "Sprint" run for 0.001m run for 1min`) == [(251, :step_end)]
}

test "quiet stretches that are reached become spans of time" {
  source = `quiet "a" from 40m to 80m quiet "b" from 5km to 6km run for 1s`
  expect timeline_of(source).quiet
    == [Quiet { name: "a", span: Span { start: 10_000, end: 20_000 } }]
}

test "a repeat ends by rounds, by time or by distance, even partway through a round" {
  round = `{ say "go{round}" run for 100m say "easy" run for 15s }`
  expect dues(`repeat for 2 rounds ` + round + ` say "end"`)
    == "go1@0 easy@25 go2@40 easy@65 end@80"
  expect dues(`repeat for 65s ` + round + ` say "end"`) == "go1@0 easy@25 go2@40 end@65"
  expect dues(`repeat for 9 rounds or 200m ` + round + ` say "end"`)
    == "go1@0 easy@25 go2@40 end@50"
  expect dues(`repeat for 1 round or 1h ` + round + ` say "end"`) == "go1@0 easy@25 end@40"
}

test "an outer repeat cuts an inner one short, and each counts its own rounds" {
  source = `repeat for 35s { repeat for 2 rounds { say "in{round}" run for 10s } say "out{round}" }`
  expect dues(source) == "in1@0 in2@10 out1@20 in1@20 in2@30"
}

test "steps by distance don't drift, at a pace that doesn't divide evenly" {
  expect timeline_of("repeat for 700 rounds \{ run for 1m }", "233,700").is_finished
}

test "a repeat that's stopped by its limit ends at just that distance" {
  // The inner step ends in the same millisecond as the repeat, but 1 mm sooner.
  expect timeline_of(`repeat for 1m { run for 0.999m } run for 1.001m`).end == 501

  // This went round forever, since the inner repeat had no time left and so didn't move on.
  source = `run for 1.001m repeat for 1min { repeat for 0.001m { run for 1s } }`
  expect timeline_of(source).end == 60_251
}

test "a repeat of very many rounds stops with the log" {
  events = timeline_of(`repeat "Lap" for 9000000000000 rounds { run for 3km }`)
  expect not events.is_finished
  expect events.headings.map(heading => heading.time) == [0, 750_000]
  expect events.headings[1].title == "Lap, round 2 of 9000000000000"
}

test "timers and distance triggers run side by side, from where they're started" {
  source = `every 20s say "t" run for 10s every 100m say "d" after 15s say "once" run for 55s`
  expect dues(source) == "t@20 once@25 d@35 t@40 t@60 d@60"
}

test "a distance trigger waits while the runners stand, and a timer doesn't" {
  source = `every 40m say "d" every 25s say "t" run for 60s`
  expect dues(source, "10,40\n40,40\n60,120") == "d@10 t@25 d@50 t@50"
}

test "a block or a round cancels its own reminders, and no others" {
  expect dues(`every 25s say "out" run for 30s { every 10s say "in" } run for 30s`)
    == "in@10 in@20 out@25 out@50"
  expect dues(`repeat for 2 rounds { every 10s say "r{round}" run for 25s }`)
    == "r1@10 r1@20 r2@35 r2@45"
  expect dues(`repeat for 15s { run for 60s { every 10s say "deep" } } run for 60s`) == "deep@10"
}

test "a reminder's window closes at its next turn, or at the end of its block" {
  expect deadlines(`run for 12s { every 5s say "a" within 1min } run for 1min`)
    == [(10_000, :next_turn), (12_000, :block_end)]
}

test "a reminder that never comes due is recorded" {
  source = `run for 20s or 400m { with 100m left say "a" every 20s say "b" } run for 5min`
  expect dues(source) == ""
  expect timeline_of(source).lapses.map(one => "{one.text}@{one.block_end}")
    == ["a@20000", "b@20000"]
}

test "a new end replaces all of a step's limits, and the next step counts from there" {
  expect dues(road + `run for 30s or 130m extend for 5s clear say "a" run for 40m say "b"`)
    == "a@35 b@45"
  expect dues(road + `run for 30s trim for 20m clear say "a" run for 40m say "b"`) == "a@20 b@30"
}

test "inner steps, cues and reminders go by the new end" {
  body = ` for 5s clear { every 16s say "r" run for 32s say "a" run for 1h }`
  expect dues(road + "run for 30s extend" + body) == "r@16 a@32 r@32"
  expect dues(road + "run for 30s trim" + body) == "r@16"
  expect deadlines(road + `run for 16s say "a" run for 14s trim for 1s clear`)
    == [(24_000, :step_end)]
}

test "a block around a moved step still cuts it off, but has no say in where it's moved to" {
  expect dues(road + `run for 32s { run for 30s extend for 5s clear say "a" } say "b"`) == "b@32"
  expect dues(road + `run for 22s { run for 30s trim for 5s clear say "a" } say "b"`) == "a@20 b@22"
  expect dues(road + `run for 30s { run for 40s trim for 5s clear say "a" } say "b"`) == "b@30"
}

test "half of a step counts from its start to its planned end, whatever the blocks around it do" {
  expect dues(road + `run for 16s run for 14s trim for 3s clear say "a"`) == "a@35"
  expect dues(road + `run for 18s { run for 30s trim for 13s clear say "a" } say "b"`) == "b@18"
}

test "a step that's extended past the end of the log isn't finished" {
  expect not timeline_of(road + "run for 30s extend for 5s clear", "30,120").is_finished
  expect timeline_of(road + "run for 30s trim for 5s clear", "30,120").is_finished
}

test "a countdown is about its whole run, wherever it's written in the body" {
  expect dues("run for 60s \{ run for {each("20s", "1h")} with 10s left say \"a\" }") == "a@50"
}

test "a countdown goes by the new end, whichever limit it was written for" {
  body = ` for 5s clear { with 2s left say "t" with 20m left say "d" }`
  expect dues(road + "run for 30s or 1km extend" + body) == "d@30 t@33"
  expect dues(road + "run for 30s or 1km trim" + body) == "d@15 t@18"
  expect deadlines(road + "run for 30s or 1km trim" + body)
    == [(20_000, :block_end), (19_000, :window)]
}

test "a countdown never comes due at or before its step's start, or if the new end isn't reached" {
  trimmed = road + "run for 1s run for 29s or 1km trim for 5s clear"
  expect dues("{trimmed} \{ with {each("19s", "25s", "76m", "90m")} left say \"a\" }") == ""
  expect dues("{trimmed} \{ with {each("18.999s", "75.999m")} left say \"a\" }") == "a@1.001"
  expect dues(road + `run for 30s extend for 5s clear { with 20s left say "a" }`, "35,140") == ""
}

test "a countdown is untrue if its step is cut off while we wait at the new end's distance" {
  step = `run for 120m extend for 5s clear { with 100m left say "a" }`
  waiting = "35,140\n45,140\n55,180"
  expect timeline_of("{road} run for 44.999s \{ {step} }", waiting).occurrences[0].closing
    == :untrue(44_999)
  expect timeline_of("{road} run for 45s \{ {step} }", waiting).occurrences[0].closing == :window
}

test "a countdown in a step that isn't moved keeps to its own limit" {
  countdown = `{ with 100m left say "a" }`
  expect deadlines("{road} run for 20s or 120m trim for 5s clear {countdown}")
    == [(5000, :untrue(20_000))]
  expect deadlines("{road} run for 30s trim for 5s clear \{ run for 120m {countdown} }")
    == [(5000, :untrue(20_000))]
}

test "an early cue is due that long before it's reached, or else at the start" {
  expect dues(`run for 100m run for 5s run { run for 1s { say "a" early 20s } }`) == "a@10"
  expect dues("run for 100m say \"a\" early {each("25s", "25.001s", "270000h")}") == "a@0"
  expect dues(road + `run for 30s extend for 5s clear say "a" early 2s`) == "a@33"
}

test "an early cue that's never reached never comes due" {
  expect dues(`run for 10s { run for 11s say "a" early 5s }`) == ""
  expect dues(`run for 11s say "a" early 5s`, "10,40") == ""
}

test "an early cue's window counts from when and where it's due" {
  expect deadlines(
    "run for 30s say \"a\" early 20s {each("", "within 11s", "within 44m")} run for 9s"
  ) == [(21_000, :window)]
}

test "an early cue announces the step at its place, and not the one that it's due in" {
  expect deadlines(`run for 30s say "a" early 3s run for 2s run for 1min`) == [(32_000, :step_end)]
  expect deadlines(`run for 30s { run for 30s say "a" early 3s } run for 1s`) == [(38_000, :window)]
}
