// Scripts in which a prompt's window decides what becomes of it.
import ./helpers { script_of }

test "a cue that's longer than its step is dropped" {
  expect script_of(`say "Go" takes 3s run for 2s`)
    .contains(`dropped  "Go" didn't fit before its step ended at 0:02.0 (line 1)`)
}

test "a distance window stays open while the runners stand" {
  source = `quiet "Kerb" from 0m to 4m say "Go" within 10m run for 100m`
  expect script_of(source, "1,4\n601,4\n625,100").contains(`"Go" until 10:02.0, 601.0 s late`)
}

test "reminders give way to cues, and are cancelled with their block" {
  source = """
    run for 20s \{
      every 6s say "Relax" takes 3s
      after 1km say "Drink"
      run for 8s
      say "Kerb" takes 2s
    }
    run for 1min
    """

  expect script_of(source) == """
    0:06.0   24 m  dropped    "Relax" didn't fit before its next turn came at 0:12.0, held up by "Kerb" at priority 5 (line 2)
    0:08.0   32 m  spoken     "Kerb" until 0:10.0, on time (line 5)
    0:12.0   48 m  spoken     "Relax" until 0:15.0, on time (line 2)
    0:18.0   72 m  cancelled  "Relax" didn't fit before its block ended at 0:20.0 (line 2)
    0:20.0   80 m  cancelled  "Drink" hadn't come due when its block ended (line 3)
    1:20.0  320 m  end        The workout is complete

    5 prompts: 2 spoken, 0 shortened, 1 dropped, 2 cancelled.

    """
}

test "a reminder loses its turn to a backlog of cues" {
  source = """
    gap 2s
    run for 25s \{
      say "Ready"
      say "Tether"
      say "Left"
      say "Go"
      every 6s say "Relax" takes 3s
    }
    run for 10s
    """

  expect script_of(source) == """
    0:00.0    0 m  spoken     "Ready" until 0:01.0, on time (line 3)
    0:03.0   12 m  spoken     "Tether" until 0:04.0, 3.0 s late, held up by "Ready" at priority 5 (line 4)
    0:06.0   24 m  spoken     "Left" until 0:07.0, 6.0 s late, held up by "Ready" at priority 5, then "Tether" at priority 5 (line 5)
    0:06.0   24 m  dropped    "Relax" didn't fit before its next turn came at 0:12.0, held up by "Left" at priority 5, then "Go" at priority 5 (line 7)
    0:09.0   36 m  spoken     "Go" until 0:10.0, 9.0 s late, held up by "Ready" at priority 5, then 1 more, then "Left" at priority 5 (line 6)
    0:12.0   48 m  spoken     "Relax" until 0:15.0, on time (line 7)
    0:18.0   72 m  spoken     "Relax" until 0:21.0, on time (line 7)
    0:24.0   96 m  cancelled  "Relax" didn't fit before its block ended at 0:25.0 (line 7)
    0:35.0  140 m  end        The workout is complete

    8 prompts: 6 spoken, 0 shortened, 1 dropped, 1 cancelled.

    """
}
