// Scripts with a `with … left`.
import ./helpers { script_of }

test "a countdown is cancelled if an outer limit cuts its step short" {
  source = """
    repeat for 500m \{
      run for 400m \{
        with 350m left say "350 to go"
      }
    }
    """

  expect script_of(source, "1000,3000") == """
    0:16.6   50 m  spoken     "350 to go" until 0:18.6, on time (line 3)
    2:30.0  450 m  cancelled  "350 to go" would be untrue, since its step is cut short at 2:46.6 (line 3)
    2:46.6  500 m  end        The workout is complete

    2 prompts: 1 spoken, 0 shortened, 0 dropped, 1 cancelled.

    """
}

test "a countdown to the limit that comes second is cancelled, and takes no time" {
  source = """
    run for 400m or 120s \{
      with 100m left say "Hundred to go"
      with 10s left say "Ten seconds"
      after 101s say "Stay tall"
    }
    """

  expect script_of(source, "1000,3000") == """
    1:40.0  300 m  cancelled  "Hundred to go" would be untrue, since its step is cut short at 2:00.0 (line 2)
    1:41.0  303 m  spoken     "Stay tall" until 1:42.5, on time (line 4)
    1:50.0  330 m  spoken     "Ten seconds" until 1:51.5, on time (line 3)
    2:00.0  360 m  end        The workout is complete

    3 prompts: 2 spoken, 0 shortened, 0 dropped, 1 cancelled.

    """
}

test "a step isn't cut short by a limit that's reached with its own, or by the log's end" {
  source = """
    repeat for 400m \{
      run for 400m \{
        with 100m left say "Hundred to go"
      }
    }
    run for 400m \{
      with 100m left say "Hundred to go"
    }
    """

  expect script_of(source, "250,750") == """
    1:40.0  300 m  spoken  "Hundred to go" until 1:42.0, on time (line 3)
    3:53.3  700 m  spoken  "Hundred to go" until 3:55.3, on time (line 7)
    4:10.0  750 m  end     The log ends before the workout does

    2 prompts: 2 spoken, 0 shortened, 0 dropped, 0 cancelled.

    """
}

test "a limit cuts a step short if it's reached, even just as the log ends" {
  countdown = `run for 400m { with 350m left say "Go" }`
  source = each("run for 100m \{ {countdown} }", "repeat for 25s \{ run \{ {countdown} } }")
  expect script_of(source, "25,100")
    .contains(`cancelled  "Go" would be untrue, since its step is cut short at 0:25.0`)
  expect script_of(source, "24.999,99.999").contains(`spoken  "Go"`)
}

test "a step is cut short by a millisecond, but not by a millimetre within one" {
  countdown = `run for 400m { with 350m left say "Go" }`
  expect script_of("run for {each("399.996m", "99.999s")} \{ {countdown} }").contains("be untrue")
  expect script_of("run for {each("399.997m", "100s")} \{ {countdown} }").contains(`spoken  "Go"`)
}

test "a limit that's reached inside a step doesn't cut it short" {
  expect script_of(`run for 400m { with 350m left say "Go" run for 100m }`, "25,100")
    .contains(`spoken  "Go"`)
}

test "an outer limit cuts off an extended step, and makes its countdown untrue" {
  source = """
    quiet "Road" from 180m to 210m
    repeat for 55s \{
      run for 40s extend for 30s clear \{
        with 20s left say "Twenty seconds"
      }
      say "Go hard"
      run for 20s
    }
    say "Done"
    """

  expect script_of(source, "100,300") == """
    0:40.0  120 m  extended   Ends at 0:55.0 instead of 0:40.0, for quiet stretch "Road" (line 3)
    0:50.0  150 m  cancelled  "Twenty seconds" would be untrue, since its step is cut short at 0:55.0 (line 4)
    0:55.0  165 m  end        The workout is complete
    0:55.0  165 m  spoken     "Done" until 0:56.0, on time (line 9)
    0:55.0  165 m  cancelled  "Go hard" wasn't reached before its block ended (line 6)

    3 prompts: 1 spoken, 0 shortened, 0 dropped, 2 cancelled.

    """
}

test "a countdown may be only 3 s late, unless it has a window of its own" {
  source = """
    quiet "Road" from 290m to 335m
    quiet "Gate" from 690m to 712m
    quiet "Bridge" from 1090m to 1135m
    run for 400m \{ with 100m left say "100 to go" }
    run for 400m \{ with 100m left say "100 to go" }
    run for 400m \{ with 100m left say "100 to go" within 12s }
    """

  expect script_of(source) == """
    1:12.5   290 m  quiet    Road, until 1:23.7
    1:15.0   300 m  dropped  "100 to go" didn't fit before its window closed at 1:20.0, held up by quiet stretch "Road" (line 4)
    2:52.5   690 m  quiet    Gate, until 2:58.0
    2:58.0   712 m  spoken   "100 to go" until 3:00.0, 3.0 s late, held up by quiet stretch "Gate" (line 5)
    4:32.5  1090 m  quiet    Bridge, until 4:43.7
    4:43.7  1135 m  spoken   "100 to go" until 4:45.7, 8.8 s late, held up by quiet stretch "Bridge" (line 6)
    5:00.0  1200 m  end      The workout is complete

    3 prompts: 2 spoken, 0 shortened, 1 dropped, 0 cancelled.

    """
}
