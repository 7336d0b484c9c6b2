// Scripts with an `early` cue.
import ./helpers { script_of }

test "an early cue counts in a step, and may run on across the change" {
  source = """
    run for 200m
    run "Effort" for 30s \{
      say "Three, two, one, go" takes 3s early 3s
    }
    say "Three, two, one, stop" takes 3s early 2s
    """

  expect script_of(source, "200,800") == """
    0:47.0  188 m  spoken  "Three, two, one, go" until 0:50.0, on time (line 3)
    0:50.0  200 m  begin   Effort
    1:18.0  312 m  spoken  "Three, two, one, stop" until 1:21.0, on time (line 5)
    1:20.0  320 m  end     The workout is complete

    2 prompts: 2 spoken, 0 shortened, 0 dropped, 0 cancelled.

    """
}

test "an early cue has its own round, and isn't due before the start or for a round that never comes" {
  source = """
    repeat "Hills" for 3 rounds or 120s \{
      run for 40s \{
        say "Hill \{round}, go" early 2s
      }
      run for 20s \{
        say "Jog"
      }
    }
    """

  expect script_of(source, "300,900") == """
    0:00.0    0 m  begin   Hills, round 1 of 3
    0:00.0    0 m  spoken  "Hill 1, go" until 0:02.0, on time (line 3)
    0:40.0  120 m  spoken  "Jog" until 0:41.0, on time (line 6)
    0:58.0  174 m  spoken  "Hill 2, go" until 1:00.0, on time (line 3)
    1:00.0  180 m  begin   Hills, round 2 of 3
    1:40.0  300 m  spoken  "Jog" until 1:41.0, on time (line 6)
    2:00.0  360 m  end     The workout is complete

    4 prompts: 4 spoken, 0 shortened, 0 dropped, 0 cancelled.

    """
}

test "an early cue shares the voice with the step before" {
  source = """
    run for 30s \{
      with 4s left say "Nearly there"
    }
    run for 30s \{
      say "Three, two, one, go" takes 3s early 3s
    }
    """

  expect script_of(source, "100,300") == """
    0:26.0   78 m  cancelled  "Nearly there" didn't fit before its block ended at 0:30.0, held up by "Three, two, one, go" at priority 5 (line 2)
    0:27.0   81 m  spoken     "Three, two, one, go" until 0:30.0, on time (line 5)
    1:00.0  180 m  end        The workout is complete

    2 prompts: 1 spoken, 0 shortened, 0 dropped, 1 cancelled.

    """
}

test "an early cue's lateness and window count from when it's due" {
  source = """
    every 26s say "Check the tether" priority 9
    run for 30s
    run for 26s \{
      say "Three, two, one, go" takes 3s short "Go" early 3s within 4s
    }
    run for 20s \{
      say "Three, two, one, ease" takes 3s early 3s within 12m
    }
    """

  expect script_of(source, "100,300") == """
    0:26.0   78 m  spoken     "Check the tether" until 0:28.0, on time (line 1)
    0:29.0   87 m  shortened  "Go" until 0:30.0, 2.0 s late: "Three, two, one, go" didn't fit before its window closed at 0:31.0, held up by "Check the tether" at priority 9 (line 4)
    0:52.0  156 m  spoken     "Check the tether" until 0:54.0, on time (line 1)
    0:53.0  159 m  dropped    "Three, two, one, ease" didn't fit before its window closed at 0:57.0, held up by "Check the tether" at priority 9 (line 7)
    1:16.0  228 m  end        The workout is complete

    4 prompts: 2 spoken, 1 shortened, 1 dropped, 0 cancelled.

    """
}

test "an early cue goes by a moved step's real end" {
  source = """
    quiet "Road" from 100m to 150m
    run for 120m trim for 5s clear
    run for 60s \{
      say "Three, two, one, ease" takes 3s early 3s
    }
    """

  expect script_of(source, "200,800") == """
    0:17.0   68 m  spoken   "Three, two, one, ease" until 0:20.0, on time (line 4)
    0:20.0   80 m  trimmed  Ends at 0:20.0 instead of 0:30.0, for quiet stretch "Road" (line 2)
    0:25.0  100 m  quiet    Road, until 0:37.5
    1:20.0  320 m  end      The workout is complete

    1 prompt: 1 spoken, 0 shortened, 0 dropped, 0 cancelled.

    """
}

test "a count-in is heard ahead of the other cues at its change of step, or not at all" {
  (other, count_in) = (`say "Last one"`, `say "Ready, go" takes 3s early 3s`)
  expect script_of("run for 30s {other} {count_in} priority {each(5, 8)} run for 30s")
    .contains(`"Last one" until 0:32.5, 1.0 s late, held up by "Ready, go"`)
  expect script_of("run for 30s {other} priority 8 {count_in} run for 30s").contains(
    `dropped  "Ready, go" didn't fit before its window closed at 0:40.0, held up by "Last one" at priority 8`
  )
  expect script_of("run for 30s {count_in} {other} run for 30s").contains("2 spoken")
}

test "an early cue with the higher priority may go ahead of one that's due with it" {
  steps = `say "Relax" run for 3s say "Go" priority 8 early 3s run for 30s`
  script = script_of("run for 10s {steps}")
  expect script.contains(`"Go" until 0:11.0, on time`)
  expect script.contains(`"Relax" until 0:13.0, 2.0 s late`)
}

test "an early warning doesn't silence the steps that come between it and its place" {
  source = """
    run for 60s
    run for 20s \{ say "Sprint" }
    run for 20s \{ say "Ease off" }
    run for 60s \{ say "Hill in 30 seconds" early 30s }
    """

  expect script_of(source) == """
    1:00.0  240 m  spoken  "Sprint" until 1:01.0, on time (line 2)
    1:10.0  280 m  spoken  "Hill in 30 seconds" until 1:12.5, on time (line 4)
    1:20.0  320 m  spoken  "Ease off" until 1:21.5, on time (line 3)
    2:40.0  640 m  end     The workout is complete

    3 prompts: 3 spoken, 0 shortened, 0 dropped, 0 cancelled.

    """
}

test "a count-in doesn't silence the cue that closes the round before" {
  source = """
    repeat for 2 rounds \{
      run for 30s \{ say "Three, two, one, go" takes 3s early 3s priority 8 }
      run for 30s
      say "Round \{round} done"
    }
    """

  expect script_of(source) == """
    0:00.0    0 m  spoken  "Three, two, one, go" until 0:03.0, on time (line 2)
    0:57.0  228 m  spoken  "Three, two, one, go" until 1:00.0, on time (line 2)
    1:01.0  244 m  spoken  "Round 1 done" until 1:03.0, 1.0 s late, held up by "Three, two, one, go" at priority 8 (line 4)
    2:00.0  480 m  end     The workout is complete
    2:00.0  480 m  spoken  "Round 2 done" until 2:02.0, on time (line 4)

    4 prompts: 4 spoken, 0 shortened, 0 dropped, 0 cancelled.

    """
}

test "a count-in's short form isn't said ahead of a road, too soon for its step" {
  source = """
    quiet "Road" from 194m to 230m
    run for 200m
    run for 30s \{ say "Three, two, one, go" takes 3s early 3s short "Go" }
    """

  expect script_of(source) == """
    0:48.5  194 m  quiet      Road, until 0:57.5
    0:57.5  230 m  shortened  "Go" until 0:58.5, 10.5 s late: "Three, two, one, go" didn't fit before its window closed at 1:00.0, held up by quiet stretch "Road" (line 3)
    1:20.0  320 m  end        The workout is complete

    1 prompt: 0 spoken, 1 shortened, 0 dropped, 0 cancelled.

    """
}

test "an early cue's short form waits by the difference in length, or until it's reached" {
  source = """
    quiet "Gate" from 100m to 112m
    quiet "Road" from 234m to 260m
    quiet "Bridge" from 372m to 440m
    run for 30s
    run for 30s \{ say "Three, two, one, go" takes 3s early 3s short "Go" within 3s }
    run for 30s \{ say "Three, two, one, ease" takes 3s early 3s short "Ease" within 3s }
    run for 30s \{ say "Stride out to the lamp post" takes 5s early 1s short "Stride" }
    """

  expect script_of(source) == """
    0:25.0  100 m  quiet      Gate, until 0:28.0
    0:29.0  116 m  shortened  "Go" until 0:30.0, 2.0 s late: "Three, two, one, go" didn't fit before its window closed at 0:30.0, held up by quiet stretch "Gate" (line 5)
    0:57.0  228 m  dropped    "Three, two, one, ease" didn't fit before its window closed at 1:00.0, held up by quiet stretch "Road" (line 6)
    0:58.5  234 m  quiet      Road, until 1:05.0
    1:30.0  360 m  shortened  "Stride" until 1:31.0, 1.0 s late: "Stride out to the lamp post" didn't fit before its window closed at 1:44.0, held up by quiet stretch "Bridge" (line 7)
    1:33.0  372 m  quiet      Bridge, until 1:50.0
    2:00.0  480 m  end        The workout is complete

    3 prompts: 0 spoken, 2 shortened, 1 dropped, 0 cancelled.

    """
}

test "a short form waits even with nothing in its way, and is dropped if its window closes first" {
  count_in = `run for 30s say "Three, two, one, go" takes 3s short "Go"`
  expect script_of("{count_in} early 1s within 2s run for 30s").contains(
    `"Go" until 0:31.0, 1.0 s late: "Three, two, one, go" didn't fit before its window closed at 0:31.0 (line 1)`
  )
  expect script_of("{count_in} early 3s within 2.999s run for 30s").contains(
    `dropped  "Three, two, one, go" didn't fit before its window closed at 0:29.9 (line 1)`
  )
}

test "a count-in never delays a cue of higher priority" {
  source = """
    run for 30s
    say "Last one" priority 8
    say "Three, two, one, go" takes 3s early 3s
    run for 30s
    """

  expect script_of(source) == """
    0:27.0  108 m  dropped  "Three, two, one, go" didn't fit before its window closed at 0:40.0, held up by "Last one" at priority 8 (line 3)
    0:30.0  120 m  spoken   "Last one" until 0:31.5, on time (line 2)
    1:00.0  240 m  end      The workout is complete

    2 prompts: 1 spoken, 0 shortened, 1 dropped, 0 cancelled.

    """
}

test "a window that a short form's wait uses up is accepted, and the cue is dropped" {
  source = """
    run for 30s
    say "Three, two, one, go" takes 3s early 3s short "Go" within 2s
    run for 30s
    """

  expect script_of(source) == """
    0:27.0  108 m  dropped  "Three, two, one, go" didn't fit before its window closed at 0:29.0 (line 2)
    1:00.0  240 m  end      The workout is complete

    1 prompt: 0 spoken, 0 shortened, 1 dropped, 0 cancelled.

    """
}
