import random
import ./model
import ./parser
import ./tests/helpers { road, script_of, steady }

test "each prompt says what became of it, and why" {
  source = """
    quiet "Gate" from 20m to 60m
    say "Off we go" takes 3s
    say "Keep left" takes 3s within 6s short "Left" takes 1s
    say "Lovely day" takes 2s within 10s
    say "Good luck" takes 2s within 20s
    run "Warm-up" for 1min
    """

  expect script_of(source) == """
    0:00.0    0 m  begin      Warm-up
    0:00.0    0 m  spoken     "Off we go" until 0:03.0, on time (line 2)
    0:00.0    0 m  dropped    "Lovely day" didn't fit before its window closed at 0:10.0, held up by "Off we go" at priority 5, then quiet stretch "Gate" (line 4)
    0:04.0   16 m  shortened  "Left" until 0:05.0, 4.0 s late: "Keep left" didn't fit before its window closed at 0:06.0, held up by "Off we go" at priority 5 (line 3)
    0:05.0   20 m  quiet      Gate, until 0:15.0
    0:15.0   60 m  spoken     "Good luck" until 0:17.0, 15.0 s late, held up by "Off we go" at priority 5, then quiet stretch "Gate" (line 5)
    1:00.0  240 m  end        The workout is complete

    4 prompts: 2 spoken, 1 shortened, 1 dropped, 0 cancelled.

    """
}

test "a log that ends in a quiet stretch leaves it quiet" {
  source = `quiet "Gate" from 20m to 60m run for 6s say "Go" within 1km run for 1km`
  expect script_of(source, "10,40") == """
    0:05.0  20 m  quiet    Gate, until the log ends
    0:06.0  24 m  dropped  "Go" didn't fit before the log ended, held up by quiet stretch "Gate" (line 1)
    0:10.0  40 m  end      The log ends before the workout does

    1 prompt: 0 spoken, 0 shortened, 1 dropped, 0 cancelled.

    """
}

test "a long wait names its first and last causes" {
  expect script_of(`say "a" say "b" say "c" say "d" run for 1min`)
    .contains(`6.0 s late, held up by "a" at priority 5, then 1 more, then "c" at priority 5`)
}

test "a cue that's longer than its step is dropped" {
  expect script_of(`say "Go" takes 3s run for 2s`)
    .contains(`dropped  "Go" didn't fit before its step ended at 0:02.0 (line 1)`)
}

test "what keeps a short form from being said on time is named" {
  // The full wording takes 3.5 s, so only "Go" could ever fit.
  cue = `say "Sprint to the next lamp post" short "Go" run for 3s`
  expect script_of("quiet \"Road\" from 0m to 40m {cue}")
    .contains(`its step ended at 0:03.0, held up by quiet stretch "Road" (line 1)`)
  expect script_of("quiet \"Road\" from 0m to 4m {cue}")
    .contains(`its step ended at 0:03.0, held up by quiet stretch "Road" (line 1)`)
}

test "a dropped prompt names what took its last chance" {
  // "Kerb" rules out the full wording, but without the road there'd be room for "Go".
  source = """
    quiet "Road" from 14m to 80m
    say "Kerb" takes 2s priority 9
    say "Sprint to the next lamp post" short "Go" within 5s
    run for 1min
    """

  expect script_of(source).contains(`held up by "Kerb" at priority 9, then quiet stretch "Road"`)
}

test "reminders give way to cues, and are cancelled with their block" {
  source = """
    run for 20s \{
      every 6s say "Relax" takes 3s
      after 1km say "Drink"
      run for 8s
      say "Kerb" takes 2s
    }
    run for 1min
    """

  expect script_of(source) == """
    0:06.0   24 m  dropped    "Relax" didn't fit before its next turn came at 0:12.0, held up by "Kerb" at priority 5 (line 2)
    0:08.0   32 m  spoken     "Kerb" until 0:10.0, on time (line 5)
    0:12.0   48 m  spoken     "Relax" until 0:15.0, on time (line 2)
    0:18.0   72 m  cancelled  "Relax" didn't fit before its block ended at 0:20.0 (line 2)
    0:20.0   80 m  cancelled  "Drink" hadn't come due when its block ended (line 3)
    1:20.0  320 m  end        The workout is complete

    5 prompts: 2 spoken, 0 shortened, 1 dropped, 2 cancelled.

    """
}

test "a cue waits for the one before it, and is dropped if its window closes first" {
  source = """
    quiet "Road" from 6m to 30m
    say "Turn left at the next gate"
    say "Then right"
    run for 60s
    """

  expect script_of(source, "100,300") == """
    0:00.0    0 m  dropped  "Then right" didn't fit before its window closed at 0:11.5, held up by "Turn left at the next gate" at priority 5 (line 3)
    0:02.0    6 m  quiet    Road, until 0:10.0
    0:10.0   30 m  spoken   "Turn left at the next gate" until 0:13.5, 10.0 s late, held up by quiet stretch "Road" (line 2)
    1:00.0  180 m  end      The workout is complete

    2 prompts: 1 spoken, 0 shortened, 1 dropped, 0 cancelled.

    """
}

test "a cue with time to wait is late, and a reminder doesn't wait" {
  source = """
    quiet "Road" from 6m to 30m
    say "Turn left at the next gate"
    say "Then right" within 20s
    after 0.5s say "Kerb"
    run for 60s
    """

  expect script_of(source, "100,300") == """
    0:00.5    2 m  spoken  "Kerb" until 0:01.5, on time (line 4)
    0:02.0    6 m  quiet   Road, until 0:10.0
    0:10.0   30 m  spoken  "Turn left at the next gate" until 0:13.5, 10.0 s late, held up by quiet stretch "Road" (line 2)
    0:14.5   44 m  spoken  "Then right" until 0:16.0, 14.5 s late, held up by "Turn left at the next gate" at priority 5 (line 3)
    1:00.0  180 m  end     The workout is complete

    3 prompts: 3 spoken, 0 shortened, 0 dropped, 0 cancelled.

    """
}

test "a cue isn't heard after the next step's, however long its window is" {
  source = """
    quiet "Bridge" from 0m to 100m
    say "Go hard" within 60s
    run for 20s
    say "Stop" priority 8 within 60s
    run for 60s
    """

  expect script_of(source, "100,300") == """
    0:00.0    0 m  quiet    Bridge, until 0:33.3
    0:00.0    0 m  dropped  "Go hard" didn't fit before its window closed at 1:00.0, held up by quiet stretch "Bridge", then "Stop" at priority 8 (line 2)
    0:33.3  100 m  spoken   "Stop" until 0:34.3, 13.4 s late, held up by quiet stretch "Bridge" (line 4)
    1:20.0  240 m  end      The workout is complete

    2 prompts: 1 spoken, 0 shortened, 1 dropped, 0 cancelled.

    """
}

test "a cue is shortened to stay ahead of a later one" {
  source = """
    say "Stride out to the lamp post" short "Stride" within 30s
    run for 3s
    say "Ease off" priority 8
    run for 30s
    """

  expect script_of(source, "100,300") == """
    0:00.0   0 m  shortened  "Stride" until 0:01.0, on time: "Stride out to the lamp post" didn't fit before its window closed at 0:30.0, held up by "Ease off" at priority 8 (line 1)
    0:03.0   9 m  spoken     "Ease off" until 0:04.5, on time (line 3)
    0:33.0  99 m  end        The workout is complete

    2 prompts: 1 spoken, 1 shortened, 0 dropped, 0 cancelled.

    """
}

test "of two cues that are due together, the higher priority may go first" {
  source = """
    run for 20s
    say "Good effort"
    say "Ease off" priority 8
    run for 30s
    """

  expect script_of(source, "100,300") == """
    0:20.0   60 m  spoken  "Ease off" until 0:21.5, on time (line 3)
    0:22.5   68 m  spoken  "Good effort" until 0:24.0, 2.5 s late, held up by "Ease off" at priority 8 (line 2)
    0:50.0  150 m  end     The workout is complete

    2 prompts: 2 spoken, 0 shortened, 0 dropped, 0 cancelled.

    """
}

test "a countdown is cancelled if an outer limit cuts its step short" {
  source = """
    repeat for 500m \{
      run for 400m \{
        with 350m left say "350 to go"
      }
    }
    """

  expect script_of(source, "1000,3000") == """
    0:16.6   50 m  spoken     "350 to go" until 0:18.6, on time (line 3)
    2:30.0  450 m  cancelled  "350 to go" would be untrue, since its step is cut short at 2:46.6 (line 3)
    2:46.6  500 m  end        The workout is complete

    2 prompts: 1 spoken, 0 shortened, 0 dropped, 1 cancelled.

    """
}

test "a countdown to the limit that comes second is cancelled, and takes no time" {
  source = """
    run for 400m or 120s \{
      with 100m left say "Hundred to go"
      with 10s left say "Ten seconds"
      after 101s say "Stay tall"
    }
    """

  expect script_of(source, "1000,3000") == """
    1:40.0  300 m  cancelled  "Hundred to go" would be untrue, since its step is cut short at 2:00.0 (line 2)
    1:41.0  303 m  spoken     "Stay tall" until 1:42.5, on time (line 4)
    1:50.0  330 m  spoken     "Ten seconds" until 1:51.5, on time (line 3)
    2:00.0  360 m  end        The workout is complete

    3 prompts: 2 spoken, 0 shortened, 0 dropped, 1 cancelled.

    """
}

test "a step isn't cut short by a limit that's reached with its own, or by the log's end" {
  source = """
    repeat for 400m \{
      run for 400m \{
        with 100m left say "Hundred to go"
      }
    }
    run for 400m \{
      with 100m left say "Hundred to go"
    }
    """

  expect script_of(source, "250,750") == """
    1:40.0  300 m  spoken  "Hundred to go" until 1:42.0, on time (line 3)
    3:53.3  700 m  spoken  "Hundred to go" until 3:55.3, on time (line 7)
    4:10.0  750 m  end     The log ends before the workout does

    2 prompts: 2 spoken, 0 shortened, 0 dropped, 0 cancelled.

    """
}

test "a limit cuts a step short if it's reached, even just as the log ends" {
  countdown = `run for 400m { with 350m left say "Go" }`
  source = each("run for 100m \{ {countdown} }", "repeat for 25s \{ run \{ {countdown} } }")
  expect script_of(source, "25,100")
    .contains(`cancelled  "Go" would be untrue, since its step is cut short at 0:25.0`)
  expect script_of(source, "24.999,99.999").contains(`spoken  "Go"`)
}

test "a step is cut short by a millisecond, but not by a millimetre within one" {
  countdown = `run for 400m { with 350m left say "Go" }`
  expect script_of("run for {each("399.996m", "99.999s")} \{ {countdown} }").contains("be untrue")
  expect script_of("run for {each("399.997m", "100s")} \{ {countdown} }").contains(`spoken  "Go"`)
}

test "a limit that's reached inside a step doesn't cut it short" {
  expect script_of(`run for 400m { with 350m left say "Go" run for 100m }`, "25,100")
    .contains(`spoken  "Go"`)
}

test "a distance window stays open while the runners stand" {
  source = `quiet "Kerb" from 0m to 4m say "Go" within 10m run for 100m`
  expect script_of(source, "1,4\n601,4\n625,100").contains(`"Go" until 10:02.0, 601.0 s late`)
}

test "a planning log needs room to spare, since a limit can be missed by rounding" {
  source = `run for 2km run for 30min run for 3.5km say "Well done"`
  expect script_of(source, "1h,11km").contains("The log ends before the workout does")
  expect script_of(source, "66min,12.1km").contains(`spoken  "Well done"`)
}

test "a step that would end in a quiet stretch is extended, so that the next cue is heard" {
  source = """
    quiet "Road" from 110m to 150m
    run for 40s extend for 5s clear
    run "Effort" for 90m \{
      say "Go hard"
    }
    """

  expect script_of(source, "100,300") == """
    0:36.6  110 m  quiet     Road, until 0:50.0
    0:40.0  120 m  extended  Ends at 0:50.0 instead of 0:40.0, for quiet stretch "Road" (line 2)
    0:50.0  150 m  begin     Effort
    0:50.0  150 m  spoken    "Go hard" until 0:51.5, on time (line 4)
    1:20.0  240 m  end       The workout is complete

    1 prompt: 1 spoken, 0 shortened, 0 dropped, 0 cancelled.

    """
}

test "a step is extended past one stretch after another, and one that's clear is left alone" {
  source = """
    quiet "Gate" from 300m to 330m
    quiet "Road" from 150m to 210m
    quiet "Bridge" from 450m to 480m
    run for 30s extend for 120m clear \{
      every 40s say "Stay tall"
      with 20s left say "Twenty seconds"
    }
    run for 90m trim for 30m clear \{
      say "Go hard"
    }
    say "Ease off"
    """

  expect script_of(source, "200,600") == """
    0:30.0   90 m  extended  Ends at 1:50.0 instead of 0:30.0, for quiet stretch "Road" (line 4)
    0:40.0  120 m  spoken    "Stay tall" until 0:41.5, on time (line 5)
    0:50.0  150 m  quiet     Road, until 1:10.0
    1:20.0  240 m  spoken    "Stay tall" until 1:21.5, on time (line 5)
    1:30.0  270 m  spoken    "Twenty seconds" until 1:31.5, on time (line 6)
    1:40.0  300 m  quiet     Gate, until 1:50.0
    1:50.0  330 m  spoken    "Go hard" until 1:51.5, on time (line 9)
    2:20.0  420 m  end       The workout is complete
    2:20.0  420 m  spoken    "Ease off" until 2:21.5, on time (line 11)

    5 prompts: 5 spoken, 0 shortened, 0 dropped, 0 cancelled.

    """
}

test "a trimmed step counts down to its new end, and cancels what would have come later" {
  source = """
    quiet "Road" from 270m to 330m
    run for 300m trim for 5s clear \{
      say "Go hard"
      with 270m left say "270 to go"
      with 60m left say "Sixty to go"
      after 87s say "Push"
    }
    run "Recovery" for 30s \{
      say "Ease off"
    }
    """

  expect script_of(source, "200,600") == """
    0:00.0    0 m  spoken     "Go hard" until 0:01.5, on time (line 3)
    1:05.0  195 m  spoken     "Sixty to go" until 1:07.0, on time (line 5)
    1:25.0  255 m  trimmed    Ends at 1:25.0 instead of 1:40.0, for quiet stretch "Road" (line 2)
    1:25.0  255 m  begin      Recovery
    1:25.0  255 m  spoken     "Ease off" until 1:26.5, on time (line 9)
    1:25.0  255 m  cancelled  "270 to go" hadn't come due when its block ended (line 4)
    1:25.0  255 m  cancelled  "Push" hadn't come due when its block ended (line 6)
    1:30.0  270 m  quiet      Road, until 1:50.0
    1:55.0  345 m  end        The workout is complete

    5 prompts: 3 spoken, 0 shortened, 0 dropped, 2 cancelled.

    """
}

test "a step that can't be trimmed is extended" {
  source = """
    quiet "Gate" from 30m to 60m
    quiet "Road" from 75m to 120m
    run for 90m or 60s trim for 30m clear \{
      with 18s left say "Eighteen seconds"
    }
    say "Ease off"
    run for 20s
    """

  expect script_of(source, "100,300") == """
    0:10.0   30 m  quiet     Gate, until 0:20.0
    0:22.0   66 m  spoken    "Eighteen seconds" until 0:23.5, on time (line 4)
    0:25.0   75 m  quiet     Road, until 0:40.0
    0:30.0   90 m  extended  Ends at 0:40.0 instead of 0:30.0, for quiet stretch "Road" (line 3)
    0:40.0  120 m  spoken    "Ease off" until 0:41.5, on time (line 6)
    1:00.0  180 m  end       The workout is complete

    2 prompts: 2 spoken, 0 shortened, 0 dropped, 0 cancelled.

    """
}

test "an outer limit cuts off an extended step, and makes its countdown untrue" {
  source = """
    quiet "Road" from 180m to 210m
    repeat for 55s \{
      run for 40s extend for 30s clear \{
        with 20s left say "Twenty seconds"
      }
      say "Go hard"
      run for 20s
    }
    say "Done"
    """

  expect script_of(source, "100,300") == """
    0:40.0  120 m  extended   Ends at 0:55.0 instead of 0:40.0, for quiet stretch "Road" (line 3)
    0:50.0  150 m  cancelled  "Twenty seconds" would be untrue, since its step is cut short at 0:55.0 (line 4)
    0:55.0  165 m  end        The workout is complete
    0:55.0  165 m  spoken     "Done" until 0:56.0, on time (line 9)
    0:55.0  165 m  cancelled  "Go hard" wasn't reached before its block ended (line 6)

    3 prompts: 1 spoken, 0 shortened, 0 dropped, 2 cancelled.

    """
}

test "a step is extended through a wait, and to the end of the log" {
  source = """
    quiet "Lights" from 90m to 120m
    quiet "Market" from 270m to 400m
    repeat for 2 rounds \{
      say "Round \{round}"
      run for 100m extend for 60m clear \{
        with 60m left say "Sixty to go"
      }
    }
    say "Done"
    """

  expect script_of(source, "40,120\n70,120\n130,300") == """
    0:00.0    0 m  spoken     "Round 1" until 0:01.5, on time (line 4)
    0:20.0   60 m  spoken     "Sixty to go" until 0:22.0, on time (line 6)
    0:30.0   90 m  quiet      Lights, until 1:10.0
    0:33.3  100 m  extended   Ends at 1:10.0 instead of 0:33.3, for quiet stretch "Lights" (line 5)
    1:10.0  120 m  spoken     "Round 2" until 1:11.5, on time (line 4)
    1:43.3  220 m  extended   Ends at 2:10.0 instead of 1:43.3, for quiet stretch "Market" (line 5)
    2:00.0  270 m  quiet      Market, until the log ends
    2:10.0  300 m  end        The log ends before the workout does
    2:10.0  300 m  cancelled  "Sixty to go" hadn't come due when its block ended (line 6)

    4 prompts: 3 spoken, 0 shortened, 0 dropped, 1 cancelled.

    """
}

// The rows, with single spaces, on a route whose one stretch lasts from 25 s to 35 s.
fn rows_by_the_road(steps: Str, log: Str = steady) -> List<Text> {
  lines = script_of("{road}\n{steps}", log).lines()
  lines[..lines.size - 2].map(line => line.words().list().join(" "))
}

test "moved steps come ahead of all other rows at their time, outer ones first" {
  steps = """
    run for 25s extend for 5s clear \{
      run for 100m extend for 5m clear \{ run for 25s say "Go" run "Last" for 1s }
    }
    """

  expect rows_by_the_road(steps)[..5] == [
    `0:25.0 100 m extended Ends at 0:35.0 instead of 0:25.0, for quiet stretch "Road" (line 2)`,
    `0:25.0 100 m extended Ends at 0:35.0 instead of 0:25.0, for quiet stretch "Road" (line 3)`,
    "0:25.0 100 m begin Last",
    "0:25.0 100 m quiet Road, until 0:35.0",
    `0:25.0 100 m dropped "Go" didn't fit before its step ended at 0:26.0, held up by quiet stretch "Road" (line 3)`,
  ]
}

test "a moved step's row allows for the limits around it, even ones that are moved" {
  step = `{ run for 30s trim for 5s clear }`
  row = `0:20.0 80 m trimmed Ends at 0:20.0 instead of 0:22.0, for quiet stretch "Road" (line 2)`
  expect rows_by_the_road("run for {each("22s", "28s trim for 3s clear")} {step}")[0] == row
}

test "a moved step has no row if it ends when it would have anyway" {
  (steps, log) = each(
    (`run for 20s { run for 30s trim for 5s clear }`, "1000,4000"),
    (`run for 30s { run for 30s extend for 5s clear }`, "1000,4000"),
    ("run for 30s extend for 5s clear", "30,120"),
    ("run for 80m trim for 20.001m clear", "1000,4000"),
  )

  expect not rows_by_the_road(steps, log).any(row => row.contains("Ends at"))
}

test "cues that are cut off stand at that end, after all other rows, innermost first" {
  steps = """
    after 1h say "Drink"
    repeat for 10s \{
      run \{ repeat for 3 rounds \{ run for 4s say "a\{round}" early 3s } say "b\{round}" }
      say "c\{round}" run for 1s \{ say "Never begun" } say "d" every 1s say "Never started"
    }
    say "Done"
    """

  expect rows_by_the_road(steps)[2..] == [
    "0:10.0 40 m end The workout is complete",
    `0:10.0 40 m spoken "Done" until 0:11.0, on time (line 7)`,
    `0:10.0 40 m cancelled "Drink" hadn't come due when its block ended (line 2)`,
    `0:10.0 40 m cancelled "a3" wasn't reached before its block ended (line 4)`,
    `0:10.0 40 m cancelled "b1" wasn't reached before its block ended (line 4)`,
    `0:10.0 40 m cancelled "c1" wasn't reached before its block ended (line 5)`,
    `0:10.0 40 m cancelled "d" wasn't reached before its block ended (line 5)`,
  ]
}

test "a limit lists the cues that it cuts off even just as the log ends, but only inside its block" {
  steps = `run { run for 10s { run { run for 20s say "In" } } say "Out" run for 5s }`
  expect rows_by_the_road(steps, "10,40")[1..]
    == [`0:10.0 40 m cancelled "In" wasn't reached before its block ended (line 2)`]
  expect rows_by_the_road(steps, "9.999,40").size == 1
}

test "with the clear road that README.md asks for, six 400s lose no change of step" (seed: u32) {
  var rng = random.new(seed), source = ""
  for _ in 0..3 {
    near = rng.below(4000)
    source.add("quiet \"Road\" from {near}m to {near + 1 + rng.below(200)}m\n")
  }

  source.add(
    `repeat for 6 rounds { run for 90s extend for 430m clear say "Go" run for 400m say "Ease off" }`
  )
  script = script_of(source, "2h,{14_000 + rng.below(29_000)}")
  expect script.count("on time") == 12
}

test "an early cue counts in a step, and may run on across the change" {
  source = """
    run for 200m
    run "Effort" for 30s \{
      say "Three, two, one, go" takes 3s early 3s
    }
    say "Three, two, one, stop" takes 3s early 2s
    """

  expect script_of(source, "200,800") == """
    0:47.0  188 m  spoken  "Three, two, one, go" until 0:50.0, on time (line 3)
    0:50.0  200 m  begin   Effort
    1:18.0  312 m  spoken  "Three, two, one, stop" until 1:21.0, on time (line 5)
    1:20.0  320 m  end     The workout is complete

    2 prompts: 2 spoken, 0 shortened, 0 dropped, 0 cancelled.

    """
}

test "an early cue has its own round, and isn't due before the start or for a round that never comes" {
  source = """
    repeat "Hills" for 3 rounds or 120s \{
      run for 40s \{
        say "Hill \{round}, go" early 2s
      }
      run for 20s \{
        say "Jog"
      }
    }
    """

  expect script_of(source, "300,900") == """
    0:00.0    0 m  begin   Hills, round 1 of 3
    0:00.0    0 m  spoken  "Hill 1, go" until 0:02.0, on time (line 3)
    0:40.0  120 m  spoken  "Jog" until 0:41.0, on time (line 6)
    0:58.0  174 m  spoken  "Hill 2, go" until 1:00.0, on time (line 3)
    1:00.0  180 m  begin   Hills, round 2 of 3
    1:40.0  300 m  spoken  "Jog" until 1:41.0, on time (line 6)
    2:00.0  360 m  end     The workout is complete

    4 prompts: 4 spoken, 0 shortened, 0 dropped, 0 cancelled.

    """
}

test "an early cue shares the voice with the step before" {
  source = """
    run for 30s \{
      with 4s left say "Nearly there"
    }
    run for 30s \{
      say "Three, two, one, go" takes 3s early 3s
    }
    """

  expect script_of(source, "100,300") == """
    0:26.0   78 m  cancelled  "Nearly there" didn't fit before its block ended at 0:30.0, held up by "Three, two, one, go" at priority 5 (line 2)
    0:27.0   81 m  spoken     "Three, two, one, go" until 0:30.0, on time (line 5)
    1:00.0  180 m  end        The workout is complete

    2 prompts: 1 spoken, 0 shortened, 0 dropped, 1 cancelled.

    """
}

test "an early cue's lateness and window count from when it's due" {
  source = """
    every 26s say "Check the tether" priority 9
    run for 30s
    run for 26s \{
      say "Three, two, one, go" takes 3s short "Go" early 3s within 4s
    }
    run for 20s \{
      say "Three, two, one, ease" takes 3s early 3s within 12m
    }
    """

  expect script_of(source, "100,300") == """
    0:26.0   78 m  spoken     "Check the tether" until 0:28.0, on time (line 1)
    0:29.0   87 m  shortened  "Go" until 0:30.0, 2.0 s late: "Three, two, one, go" didn't fit before its window closed at 0:31.0, held up by "Check the tether" at priority 9 (line 4)
    0:52.0  156 m  spoken     "Check the tether" until 0:54.0, on time (line 1)
    0:53.0  159 m  dropped    "Three, two, one, ease" didn't fit before its window closed at 0:57.0, held up by "Check the tether" at priority 9 (line 7)
    1:16.0  228 m  end        The workout is complete

    4 prompts: 2 spoken, 1 shortened, 1 dropped, 0 cancelled.

    """
}

test "an early cue goes by a moved step's real end" {
  source = """
    quiet "Road" from 100m to 150m
    run for 120m trim for 5s clear
    run for 60s \{
      say "Three, two, one, ease" takes 3s early 3s
    }
    """

  expect script_of(source, "200,800") == """
    0:17.0   68 m  spoken   "Three, two, one, ease" until 0:20.0, on time (line 4)
    0:20.0   80 m  trimmed  Ends at 0:20.0 instead of 0:30.0, for quiet stretch "Road" (line 2)
    0:25.0  100 m  quiet    Road, until 0:37.5
    1:20.0  320 m  end      The workout is complete

    1 prompt: 1 spoken, 0 shortened, 0 dropped, 0 cancelled.

    """
}

test "a count-in is heard ahead of the other cues at its change of step, or not at all" {
  (other, count_in) = (`say "Last one"`, `say "Ready, go" takes 3s early 3s`)
  expect script_of("run for 30s {other} {count_in} priority {each(5, 8)} run for 30s")
    .contains(`"Last one" until 0:32.5, 1.0 s late, held up by "Ready, go"`)
  expect script_of("run for 30s {other} priority 8 {count_in} run for 30s").contains(
    `dropped  "Ready, go" didn't fit before its window closed at 0:40.0, held up by "Last one" at priority 8`
  )
  expect script_of("run for 30s {count_in} {other} run for 30s").contains("2 spoken")
}

test "an early cue with the higher priority may go ahead of one that's due with it" {
  steps = `say "Relax" run for 3s say "Go" priority 8 early 3s run for 30s`
  script = script_of("run for 10s {steps}")
  expect script.contains(`"Go" until 0:11.0, on time`)
  expect script.contains(`"Relax" until 0:13.0, 2.0 s late`)
}

test "a count-in's short form isn't said ahead of a road, too soon for its step" {
  source = """
    quiet "Road" from 194m to 230m
    run for 200m
    run for 30s \{ say "Three, two, one, go" takes 3s early 3s short "Go" }
    """

  expect script_of(source) == """
    0:48.5  194 m  quiet      Road, until 0:57.5
    0:57.5  230 m  shortened  "Go" until 0:58.5, 10.5 s late: "Three, two, one, go" didn't fit before its window closed at 1:00.0, held up by quiet stretch "Road" (line 3)
    1:20.0  320 m  end        The workout is complete

    1 prompt: 0 spoken, 1 shortened, 0 dropped, 0 cancelled.

    """
}

test "an early cue's short form waits by the difference in length, or until it's reached" {
  source = """
    quiet "Gate" from 100m to 112m
    quiet "Road" from 234m to 260m
    quiet "Bridge" from 372m to 440m
    run for 30s
    run for 30s \{ say "Three, two, one, go" takes 3s early 3s short "Go" within 3s }
    run for 30s \{ say "Three, two, one, ease" takes 3s early 3s short "Ease" within 3s }
    run for 30s \{ say "Stride out to the lamp post" takes 5s early 1s short "Stride" }
    """

  expect script_of(source) == """
    0:25.0  100 m  quiet      Gate, until 0:28.0
    0:29.0  116 m  shortened  "Go" until 0:30.0, 2.0 s late: "Three, two, one, go" didn't fit before its window closed at 0:30.0, held up by quiet stretch "Gate" (line 5)
    0:57.0  228 m  dropped    "Three, two, one, ease" didn't fit before its window closed at 1:00.0, held up by quiet stretch "Road" (line 6)
    0:58.5  234 m  quiet      Road, until 1:05.0
    1:30.0  360 m  shortened  "Stride" until 1:31.0, 1.0 s late: "Stride out to the lamp post" didn't fit before its window closed at 1:44.0, held up by quiet stretch "Bridge" (line 7)
    1:33.0  372 m  quiet      Bridge, until 1:50.0
    2:00.0  480 m  end        The workout is complete

    3 prompts: 0 spoken, 2 shortened, 1 dropped, 0 cancelled.

    """
}

test "a short form waits even with nothing in its way, and is dropped if its window closes first" {
  count_in = `run for 30s say "Three, two, one, go" takes 3s short "Go"`
  expect script_of("{count_in} early 1s within 2s run for 30s").contains(
    `"Go" until 0:31.0, 1.0 s late: "Three, two, one, go" didn't fit before its window closed at 0:31.0 (line 1)`
  )
  expect script_of("{count_in} early 3s within 2.999s run for 30s").contains(
    `dropped  "Three, two, one, go" didn't fit before its window closed at 0:29.9 (line 1)`
  )
}

test "an early warning doesn't silence the steps that come between it and its place" {
  source = """
    run for 60s
    run for 20s \{ say "Sprint" }
    run for 20s \{ say "Ease off" }
    run for 60s \{ say "Hill in 30 seconds" early 30s }
    """

  expect script_of(source) == """
    1:00.0  240 m  spoken  "Sprint" until 1:01.0, on time (line 2)
    1:10.0  280 m  spoken  "Hill in 30 seconds" until 1:12.5, on time (line 4)
    1:20.0  320 m  spoken  "Ease off" until 1:21.5, on time (line 3)
    2:40.0  640 m  end     The workout is complete

    3 prompts: 3 spoken, 0 shortened, 0 dropped, 0 cancelled.

    """
}

test "a count-in doesn't silence the cue that closes the round before" {
  source = """
    repeat for 2 rounds \{
      run for 30s \{ say "Three, two, one, go" takes 3s early 3s priority 8 }
      run for 30s
      say "Round \{round} done"
    }
    """

  expect script_of(source) == """
    0:00.0    0 m  spoken  "Three, two, one, go" until 0:03.0, on time (line 2)
    0:57.0  228 m  spoken  "Three, two, one, go" until 1:00.0, on time (line 2)
    1:01.0  244 m  spoken  "Round 1 done" until 1:03.0, 1.0 s late, held up by "Three, two, one, go" at priority 8 (line 4)
    2:00.0  480 m  end     The workout is complete
    2:00.0  480 m  spoken  "Round 2 done" until 2:02.0, on time (line 4)

    4 prompts: 4 spoken, 0 shortened, 0 dropped, 0 cancelled.

    """
}

test "a cue that a trimmed step cuts off is listed" {
  source = """
    quiet "Road" from 410m to 440m
    run for 400m trim for 5s clear \{
      run for 200m \{ say "Fast" }
      run for 200m \{ say "Flat out" }
      say "Ease off"
    }
    run for 2min
    """

  expect script_of(source) == """
    0:00.0    0 m  spoken     "Fast" until 0:01.0, on time (line 3)
    0:50.0  200 m  spoken     "Flat out" until 0:51.5, on time (line 4)
    1:37.5  390 m  trimmed    Ends at 1:37.5 instead of 1:40.0, for quiet stretch "Road" (line 2)
    1:37.5  390 m  cancelled  "Ease off" wasn't reached before its block ended (line 5)
    1:42.5  410 m  quiet      Road, until 1:50.0
    3:37.5  870 m  end        The workout is complete

    3 prompts: 2 spoken, 0 shortened, 0 dropped, 1 cancelled.

    """
}

test "a cut-off round lists its cues, but a step that never began or that the log ends doesn't" {
  source = """
    repeat for 80s \{
      after 45s say "Drink"
      run \{
        run for 40s
        say "Ease off"
      }
      run for 20s \{ say "Jog" }
      say "Round \{round} done"
    }
    run for 1h \{
      run for 30min
      say "Halfway"
    }
    """

  expect script_of(source) == """
     0:40.0   160 m  spoken     "Ease off" until 0:41.5, on time (line 5)
     0:42.5   170 m  spoken     "Jog" until 0:43.5, 2.5 s late, held up by "Ease off" at priority 5 (line 7)
     0:45.0   180 m  spoken     "Drink" until 0:46.0, on time (line 2)
     1:00.0   240 m  spoken     "Round 1 done" until 1:02.0, on time (line 8)
     1:20.0   320 m  cancelled  "Drink" hadn't come due when its block ended (line 2)
     1:20.0   320 m  cancelled  "Ease off" wasn't reached before its block ended (line 5)
     1:20.0   320 m  cancelled  "Round 2 done" wasn't reached before its block ended (line 8)
    16:40.0  4000 m  end        The log ends before the workout does

    7 prompts: 4 spoken, 0 shortened, 0 dropped, 3 cancelled.

    """
}

test "a step is extended if trimming would leave less than half, and trimmed to exactly half" {
  source = """
    quiet "Road" from 421m to 470m
    quiet "Gate" from 970m to 1100m
    run for 400m \{ say "Sprint" }
    run for 15s trim for 5s clear \{ say "Walk" }
    run for 400m \{ say "Sprint again" }
    run for 40s trim for 5s clear \{ say "Walk again" }
    """

  expect script_of(source) == """
    0:00.0    0 m  spoken    "Sprint" until 0:01.0, on time (line 3)
    1:40.0  400 m  spoken    "Walk" until 1:41.0, on time (line 4)
    1:45.2  421 m  quiet     Road, until 1:57.5
    1:55.0  460 m  extended  Ends at 1:57.5 instead of 1:55.0, for quiet stretch "Road" (line 4)
    1:57.5  470 m  spoken    "Sprint again" until 1:59.0, on time (line 5)
    3:37.5  870 m  spoken    "Walk again" until 3:39.0, on time (line 6)
    3:57.5  950 m  trimmed   Ends at 3:57.5 instead of 4:17.5, for quiet stretch "Gate" (line 6)
    3:57.5  950 m  end       The workout is complete

    4 prompts: 4 spoken, 0 shortened, 0 dropped, 0 cancelled.

    """
}

test "a countdown may be only 3 s late, unless it has a window of its own" {
  source = """
    quiet "Road" from 290m to 335m
    quiet "Gate" from 690m to 712m
    quiet "Bridge" from 1090m to 1135m
    run for 400m \{ with 100m left say "100 to go" }
    run for 400m \{ with 100m left say "100 to go" }
    run for 400m \{ with 100m left say "100 to go" within 12s }
    """

  expect script_of(source) == """
    1:12.5   290 m  quiet    Road, until 1:23.7
    1:15.0   300 m  dropped  "100 to go" didn't fit before its window closed at 1:20.0, held up by quiet stretch "Road" (line 4)
    2:52.5   690 m  quiet    Gate, until 2:58.0
    2:58.0   712 m  spoken   "100 to go" until 3:00.0, 3.0 s late, held up by quiet stretch "Gate" (line 5)
    4:32.5  1090 m  quiet    Bridge, until 4:43.7
    4:43.7  1135 m  spoken   "100 to go" until 4:45.7, 8.8 s late, held up by quiet stretch "Bridge" (line 6)
    5:00.0  1200 m  end      The workout is complete

    3 prompts: 2 spoken, 0 shortened, 1 dropped, 0 cancelled.

    """
}

fn timings_of(source: Str, log: Str) -> List<Text> {
  Rehearsal { events, decisions } = rehearsal.rehearse(parser.parse(source), pace_log.parse(log))
  decisions.map(decision => {
    request = decision.request
    said: Text = if decision.outcome.span() is some(span) {
      "{span.start}..{span.end}"
    } else {
      "no time"
    }

    "\"{events.occurrences[request.id].text}\" has {request.due}..{request.deadline} and takes {said}"
  })
}

test "the script matches a model that goes a millisecond at a time" (seed: u32) {
  session = model.Session(seed, each(model.Grain.all), has_early_cues: each(false, true))
  expected = session.expected()
  expect timings_of(session.workout(), session.log()).sorted() == expected.timings

  lines = script_of(session.workout(), session.log()).lines().map(line => line.words().list())
  texts = lines.map(words => words.join(" "))
  expect texts.sorted() == expected.lines
  expect texts.filter(text => text.contains("wasn't reached")) == expected.unreached
  expect lines[..lines.size - 2].map(words => amounts.parse(words[0]).value).is_sorted()
}

test "`early` moves no step, and changes no other prompt's times" (seed: u32) {
  grain = each(model.Grain.all)
  session = model.Session(seed, grain, has_early_cues: true)
  twin = model.Session(seed, grain, has_early_cues: false)
  log = pace_log.parse(session.log())
  events = timeline.build(parser.parse(session.workout()), log)
  plain = timeline.build(parser.parse(twin.workout()), log)
  expect Timeline { ..events, occurrences: [] } == Timeline { ..plain, occurrences: [] }
  expect events.occurrences.size == plain.occurrences.size
  lines = session.workout().lines()
  for id, one in events.occurrences {
    if not lines[one.line - 1].contains("early") { expect one == plain.occurrences[id] }
  }
}

test "the model's sessions reach every verdict, every reason and both endings" {
  (grain, has_early_cues) = (each(model.Grain.all), each(false, true))
  var lines = List<Text>()
  for seed in 0..80 {
    lines.append(model.Session(u32(seed), grain, has_early_cues).expected().lines)
  }

  kinds = [
    "m spoken", "m shortened", "m dropped", "m cancelled", "The workout", "The log",
    "window closed", "step ended", "next turn came", "block ended at", "hadn't come due",
    "by quiet stretch", "at priority", "more, then", "would be untrue", "m extended", "m trimmed",
    "wasn't reached",
  ]

  expect kinds.filter(kind => lines.count(line => line.contains(kind)) < 5) == []
}

test "the model's workouts use all of the language" {
  workouts =
    List.filled_by(40, seed => model.Session(u32(seed), :ragged, has_early_cues: true).workout())
  lines = workouts.join("").lines()
  expect workouts.count(workout => not workout.starts_with("gap")) >= 5
  expect lines.count(line => line.starts_with("repeat") and not line.contains("rounds")) >= 5
  expect [" left ", `{round}`, `run "`, `repeat "`, "extend", "trim", "s clear", "m clear"].all(
    word => lines.count(line => line.contains(word)) >= 5
  )

  option = each("takes", "priority", "short", "within", "early")
  expect lines.count(line => line.contains("say") and line.contains(option)) >= 5
  expect lines.count(line => line.contains("say") and not line.contains(option)) >= 5
}

const example_workout: [u8] = embed "../examples/riverside.cues"
const example_log: [u8] = embed "../examples/riverside.csv"
const example_script: [u8] = embed "../examples/riverside.txt"

test "the README's example" {
  expect script_of(example_workout.utf8_lossy(), example_log.utf8_lossy()).bytes == example_script
}

// Changes one byte, or cuts the file off there.
fn damaged(file: [u8], position: u16, new_byte: u8?) -> Text {
  var bytes = copy file
  index = Int(position) % bytes.size
  if new_byte is some(byte) { bytes[index] = byte } else { bytes.truncate(index) }
  bytes.utf8_lossy()
}

test "a damaged file gives a script, or a mistake on one of its lines" (
  position: u16,
  new_byte: u8?,
  is_log: Bool,
) {
  source = if is_log {
    example_workout.utf8_lossy()
  } else {
    damaged(example_workout, position, new_byte)
  }

  log = if is_log { damaged(example_log, position, new_byte) } else { example_log.utf8_lossy() }
  script = script_of(source, log) catch mistake {
    expect 1 <= mistake.line <= 1 + if is_log { log.count("\n") } else { source.count("\n") }
    return
  }

  expect script.ends_with(" cancelled.\n")
}
