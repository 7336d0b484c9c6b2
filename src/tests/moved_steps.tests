// Scripts with `extend` or `trim`.
import random
import ./helpers { rows_by_the_road, script_of }

test "a step that would end in a quiet stretch is extended, so that the next cue is heard" {
  source = """
    quiet "Road" from 110m to 150m
    run for 40s extend for 5s clear
    run "Effort" for 90m \{
      say "Go hard"
    }
    """

  expect script_of(source, "100,300") == """
    0:36.6  110 m  quiet     Road, until 0:50.0
    0:40.0  120 m  extended  Ends at 0:50.0 instead of 0:40.0, for quiet stretch "Road" (line 2)
    0:50.0  150 m  begin     Effort
    0:50.0  150 m  spoken    "Go hard" until 0:51.5, on time (line 4)
    1:20.0  240 m  end       The workout is complete

    1 prompt: 1 spoken, 0 shortened, 0 dropped, 0 cancelled.

    """
}

test "a step is extended past one stretch after another, and one that's clear is left alone" {
  source = """
    quiet "Gate" from 300m to 330m
    quiet "Road" from 150m to 210m
    quiet "Bridge" from 450m to 480m
    run for 30s extend for 120m clear \{
      every 40s say "Stay tall"
      with 20s left say "Twenty seconds"
    }
    run for 90m trim for 30m clear \{
      say "Go hard"
    }
    say "Ease off"
    """

  expect script_of(source, "200,600") == """
    0:30.0   90 m  extended  Ends at 1:50.0 instead of 0:30.0, for quiet stretch "Road" (line 4)
    0:40.0  120 m  spoken    "Stay tall" until 0:41.5, on time (line 5)
    0:50.0  150 m  quiet     Road, until 1:10.0
    1:20.0  240 m  spoken    "Stay tall" until 1:21.5, on time (line 5)
    1:30.0  270 m  spoken    "Twenty seconds" until 1:31.5, on time (line 6)
    1:40.0  300 m  quiet     Gate, until 1:50.0
    1:50.0  330 m  spoken    "Go hard" until 1:51.5, on time (line 9)
    2:20.0  420 m  end       The workout is complete
    2:20.0  420 m  spoken    "Ease off" until 2:21.5, on time (line 11)

    5 prompts: 5 spoken, 0 shortened, 0 dropped, 0 cancelled.

    """
}

test "a step is extended through a wait, and to the end of the log" {
  source = """
    quiet "Lights" from 90m to 120m
    quiet "Market" from 270m to 400m
    repeat for 2 rounds \{
      say "Round \{round}"
      run for 100m extend for 60m clear \{
        with 60m left say "Sixty to go"
      }
    }
    say "Done"
    """

  expect script_of(source, "40,120\n70,120\n130,300") == """
    0:00.0    0 m  spoken     "Round 1" until 0:01.5, on time (line 4)
    0:20.0   60 m  spoken     "Sixty to go" until 0:22.0, on time (line 6)
    0:30.0   90 m  quiet      Lights, until 1:10.0
    0:33.3  100 m  extended   Ends at 1:10.0 instead of 0:33.3, for quiet stretch "Lights" (line 5)
    1:10.0  120 m  spoken     "Round 2" until 1:11.5, on time (line 4)
    1:43.3  220 m  extended   Ends at 2:10.0 instead of 1:43.3, for quiet stretch "Market" (line 5)
    2:00.0  270 m  quiet      Market, until the log ends
    2:10.0  300 m  end        The log ends before the workout does
    2:10.0  300 m  cancelled  "Sixty to go" hadn't come due when its block ended (line 6)

    4 prompts: 3 spoken, 0 shortened, 0 dropped, 1 cancelled.

    """
}

test "a trimmed step counts down to its new end, and cancels what would have come later" {
  source = """
    quiet "Road" from 270m to 330m
    run for 300m trim for 5s clear \{
      say "Go hard"
      with 270m left say "270 to go"
      with 60m left say "Sixty to go"
      after 87s say "Push"
    }
    run "Recovery" for 30s \{
      say "Ease off"
    }
    """

  expect script_of(source, "200,600") == """
    0:00.0    0 m  spoken     "Go hard" until 0:01.5, on time (line 3)
    1:05.0  195 m  spoken     "Sixty to go" until 1:07.0, on time (line 5)
    1:25.0  255 m  trimmed    Ends at 1:25.0 instead of 1:40.0, for quiet stretch "Road" (line 2)
    1:25.0  255 m  begin      Recovery
    1:25.0  255 m  spoken     "Ease off" until 1:26.5, on time (line 9)
    1:25.0  255 m  cancelled  "270 to go" hadn't come due when its block ended (line 4)
    1:25.0  255 m  cancelled  "Push" hadn't come due when its block ended (line 6)
    1:30.0  270 m  quiet      Road, until 1:50.0
    1:55.0  345 m  end        The workout is complete

    5 prompts: 3 spoken, 0 shortened, 0 dropped, 2 cancelled.

    """
}

test "a step that can't be trimmed is extended" {
  source = """
    quiet "Gate" from 30m to 60m
    quiet "Road" from 75m to 120m
    run for 90m or 60s trim for 30m clear \{
      with 18s left say "Eighteen seconds"
    }
    say "Ease off"
    run for 20s
    """

  expect script_of(source, "100,300") == """
    0:10.0   30 m  quiet     Gate, until 0:20.0
    0:22.0   66 m  spoken    "Eighteen seconds" until 0:23.5, on time (line 4)
    0:25.0   75 m  quiet     Road, until 0:40.0
    0:30.0   90 m  extended  Ends at 0:40.0 instead of 0:30.0, for quiet stretch "Road" (line 3)
    0:40.0  120 m  spoken    "Ease off" until 0:41.5, on time (line 6)
    1:00.0  180 m  end       The workout is complete

    2 prompts: 2 spoken, 0 shortened, 0 dropped, 0 cancelled.

    """
}

test "a step is extended if trimming would leave less than half, and trimmed to exactly half" {
  source = """
    quiet "Road" from 421m to 470m
    quiet "Gate" from 970m to 1100m
    run for 400m \{ say "Sprint" }
    run for 15s trim for 5s clear \{ say "Walk" }
    run for 400m \{ say "Sprint again" }
    run for 40s trim for 5s clear \{ say "Walk again" }
    """

  expect script_of(source) == """
    0:00.0    0 m  spoken    "Sprint" until 0:01.0, on time (line 3)
    1:40.0  400 m  spoken    "Walk" until 1:41.0, on time (line 4)
    1:45.2  421 m  quiet     Road, until 1:57.5
    1:55.0  460 m  extended  Ends at 1:57.5 instead of 1:55.0, for quiet stretch "Road" (line 4)
    1:57.5  470 m  spoken    "Sprint again" until 1:59.0, on time (line 5)
    3:37.5  870 m  spoken    "Walk again" until 3:39.0, on time (line 6)
    3:57.5  950 m  trimmed   Ends at 3:57.5 instead of 4:17.5, for quiet stretch "Gate" (line 6)
    3:57.5  950 m  end       The workout is complete

    4 prompts: 4 spoken, 0 shortened, 0 dropped, 0 cancelled.

    """
}

test "a moved step's row allows for the limits around it, even ones that are moved" {
  step = `{ run for 30s trim for 5s clear }`
  row = `0:20.0 80 m trimmed Ends at 0:20.0 instead of 0:22.0, for quiet stretch "Road" (line 2)`
  expect rows_by_the_road("run for {each("22s", "28s trim for 3s clear")} {step}")[0] == row
}

test "a moved step has no row if it ends when it would have anyway" {
  (steps, log) = each(
    (`run for 20s { run for 30s trim for 5s clear }`, "1000,4000"),
    (`run for 30s { run for 30s extend for 5s clear }`, "1000,4000"),
    ("run for 30s extend for 5s clear", "30,120"),
    ("run for 80m trim for 20.001m clear", "1000,4000"),
  )

  expect not rows_by_the_road(steps, log).any(row => row.contains("Ends at"))
}

test "with the clear road that README.md asks for, six 400s lose no change of step" (seed: u32) {
  var rng = random.new(seed), source = ""
  for _ in 0..3 {
    near = rng.below(4000)
    source.add("quiet \"Road\" from {near}m to {near + 1 + rng.below(200)}m\n")
  }

  source.add(
    `repeat for 6 rounds { run for 90s extend for 430m clear say "Go" run for 400m say "Ease off" }`
  )
  script = script_of(source, "2h,{14_000 + rng.below(29_000)}")
  expect script.count("on time") == 12
}
