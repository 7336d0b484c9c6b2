// Scripts in which cues keep their order.
import ./helpers { script_of }

test "a cue waits for the one before it, and is dropped if its window closes first" {
  source = """
    quiet "Road" from 6m to 30m
    say "Turn left at the next gate"
    say "Then right"
    run for 60s
    """

  expect script_of(source, "100,300") == """
    0:00.0    0 m  dropped  "Then right" didn't fit before its window closed at 0:11.5, held up by "Turn left at the next gate" at priority 5 (line 3)
    0:02.0    6 m  quiet    Road, until 0:10.0
    0:10.0   30 m  spoken   "Turn left at the next gate" until 0:13.5, 10.0 s late, held up by quiet stretch "Road" (line 2)
    1:00.0  180 m  end      The workout is complete

    2 prompts: 1 spoken, 0 shortened, 1 dropped, 0 cancelled.

    """
}

test "a cue with time to wait is late, and a reminder doesn't wait" {
  source = """
    quiet "Road" from 6m to 30m
    say "Turn left at the next gate"
    say "Then right" within 20s
    after 0.5s say "Kerb"
    run for 60s
    """

  expect script_of(source, "100,300") == """
    0:00.5    2 m  spoken  "Kerb" until 0:01.5, on time (line 4)
    0:02.0    6 m  quiet   Road, until 0:10.0
    0:10.0   30 m  spoken  "Turn left at the next gate" until 0:13.5, 10.0 s late, held up by quiet stretch "Road" (line 2)
    0:14.5   44 m  spoken  "Then right" until 0:16.0, 14.5 s late, held up by "Turn left at the next gate" at priority 5 (line 3)
    1:00.0  180 m  end     The workout is complete

    3 prompts: 3 spoken, 0 shortened, 0 dropped, 0 cancelled.

    """
}

test "a cue isn't heard after the next step's, however long its window is" {
  source = """
    quiet "Bridge" from 0m to 100m
    say "Go hard" within 60s
    run for 20s
    say "Stop" priority 8 within 60s
    run for 60s
    """

  expect script_of(source, "100,300") == """
    0:00.0    0 m  quiet    Bridge, until 0:33.3
    0:00.0    0 m  dropped  "Go hard" didn't fit before its window closed at 1:00.0, held up by quiet stretch "Bridge", then "Stop" at priority 8 (line 2)
    0:33.3  100 m  spoken   "Stop" until 0:34.3, 13.4 s late, held up by quiet stretch "Bridge" (line 4)
    1:20.0  240 m  end      The workout is complete

    2 prompts: 1 spoken, 0 shortened, 1 dropped, 0 cancelled.

    """
}

test "a cue is shortened to stay ahead of a later one" {
  source = """
    say "Stride out to the lamp post" short "Stride" within 30s
    run for 3s
    say "Ease off" priority 8
    run for 30s
    """

  expect script_of(source, "100,300") == """
    0:00.0   0 m  shortened  "Stride" until 0:01.0, on time: "Stride out to the lamp post" didn't fit before its window closed at 0:30.0, held up by "Ease off" at priority 8 (line 1)
    0:03.0   9 m  spoken     "Ease off" until 0:04.5, on time (line 3)
    0:33.0  99 m  end        The workout is complete

    2 prompts: 1 spoken, 1 shortened, 0 dropped, 0 cancelled.

    """
}

test "of two cues that are due together, the higher priority may go first" {
  source = """
    run for 20s
    say "Good effort"
    say "Ease off" priority 8
    run for 30s
    """

  expect script_of(source, "100,300") == """
    0:20.0   60 m  spoken  "Ease off" until 0:21.5, on time (line 3)
    0:22.5   68 m  spoken  "Good effort" until 0:24.0, 2.5 s late, held up by "Ease off" at priority 8 (line 2)
    0:50.0  150 m  end     The workout is complete

    2 prompts: 2 spoken, 0 shortened, 0 dropped, 0 cancelled.

    """
}
