// Scripts in which a block ends before all of its cues are reached.
import ./helpers { rows_by_the_road, script_of }

test "a cue that a trimmed step cuts off is listed" {
  source = """
    quiet "Road" from 410m to 440m
    run for 400m trim for 5s clear \{
      run for 200m \{ say "Fast" }
      run for 200m \{ say "Flat out" }
      say "Ease off"
    }
    run for 2min
    """

  expect script_of(source) == """
    0:00.0    0 m  spoken     "Fast" until 0:01.0, on time (line 3)
    0:50.0  200 m  spoken     "Flat out" until 0:51.5, on time (line 4)
    1:37.5  390 m  trimmed    Ends at 1:37.5 instead of 1:40.0, for quiet stretch "Road" (line 2)
    1:37.5  390 m  cancelled  "Ease off" wasn't reached before its block ended (line 5)
    1:42.5  410 m  quiet      Road, until 1:50.0
    3:37.5  870 m  end        The workout is complete

    3 prompts: 2 spoken, 0 shortened, 0 dropped, 1 cancelled.

    """
}

test "a cut-off round lists its cues, but a step that never began or that the log ends doesn't" {
  source = """
    repeat for 80s \{
      after 45s say "Drink"
      run \{
        run for 40s
        say "Ease off"
      }
      run for 20s \{ say "Jog" }
      say "Round \{round} done"
    }
    run for 1h \{
      run for 30min
      say "Halfway"
    }
    """

  expect script_of(source) == """
     0:40.0   160 m  spoken     "Ease off" until 0:41.5, on time (line 5)
     0:42.5   170 m  spoken     "Jog" until 0:43.5, 2.5 s late, held up by "Ease off" at priority 5 (line 7)
     0:45.0   180 m  spoken     "Drink" until 0:46.0, on time (line 2)
     1:00.0   240 m  spoken     "Round 1 done" until 1:02.0, on time (line 8)
     1:20.0   320 m  cancelled  "Drink" hadn't come due when its block ended (line 2)
     1:20.0   320 m  cancelled  "Ease off" wasn't reached before its block ended (line 5)
     1:20.0   320 m  cancelled  "Round 2 done" wasn't reached before its block ended (line 8)
    16:40.0  4000 m  end        The log ends before the workout does

    7 prompts: 4 spoken, 0 shortened, 0 dropped, 3 cancelled.

    """
}

test "a limit lists the cues that it cuts off even just as the log ends, but only inside its block" {
  steps = `run { run for 10s { run { run for 20s say "In" } } say "Out" run for 5s }`
  expect rows_by_the_road(steps, "10,40")[1..]
    == [`0:10.0 40 m cancelled "In" wasn't reached before its block ended (line 2)`]
  expect rows_by_the_road(steps, "9.999,40").size == 1
}
