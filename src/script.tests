// The wording and the order of the rows. Whole scripts on other topics are in tests/.
import ./tests/helpers { rows_by_the_road, script_of }

test "each prompt says what became of it, and why" {
  source = """
    quiet "Gate" from 20m to 60m
    say "Off we go" takes 3s
    say "Keep left" takes 3s within 6s short "Left" takes 1s
    say "Lovely day" takes 2s within 10s
    say "Good luck" takes 2s within 20s
    run "Warm-up" for 1min
    """

  expect script_of(source) == """
    0:00.0    0 m  begin      Warm-up
    0:00.0    0 m  spoken     "Off we go" until 0:03.0, on time (line 2)
    0:00.0    0 m  dropped    "Lovely day" didn't fit before its window closed at 0:10.0, held up by "Off we go" at priority 5, then quiet stretch "Gate" (line 4)
    0:04.0   16 m  shortened  "Left" until 0:05.0, 4.0 s late: "Keep left" didn't fit before its window closed at 0:06.0, held up by "Off we go" at priority 5 (line 3)
    0:05.0   20 m  quiet      Gate, until 0:15.0
    0:15.0   60 m  spoken     "Good luck" until 0:17.0, 15.0 s late, held up by "Off we go" at priority 5, then quiet stretch "Gate" (line 5)
    1:00.0  240 m  end        The workout is complete

    4 prompts: 2 spoken, 1 shortened, 1 dropped, 0 cancelled.

    """
}

test "a long wait names its first and last causes" {
  expect script_of(`say "a" say "b" say "c" say "d" run for 1min`)
    .contains(`6.0 s late, held up by "a" at priority 5, then 1 more, then "c" at priority 5`)
}

test "what keeps a short form from being said on time is named" {
  // The full wording takes 3.5 s, so only "Go" could ever fit.
  cue = `say "Sprint to the next lamp post" short "Go" run for 3s`
  expect script_of("quiet \"Road\" from 0m to 40m {cue}")
    .contains(`its step ended at 0:03.0, held up by quiet stretch "Road" (line 1)`)
  expect script_of("quiet \"Road\" from 0m to 4m {cue}")
    .contains(`its step ended at 0:03.0, held up by quiet stretch "Road" (line 1)`)
}

test "a dropped prompt names what took its last chance" {
  // "Kerb" rules out the full wording, but without the road there'd be room for "Go".
  source = """
    quiet "Road" from 14m to 80m
    say "Kerb" takes 2s priority 9
    say "Sprint to the next lamp post" short "Go" within 5s
    run for 1min
    """

  expect script_of(source).contains(`held up by "Kerb" at priority 9, then quiet stretch "Road"`)
}

test "moved steps come ahead of all other rows at their time, outer ones first" {
  steps = """
    run for 25s extend for 5s clear \{
      run for 100m extend for 5m clear \{ run for 25s say "Go" run "Last" for 1s }
    }
    """

  expect rows_by_the_road(steps)[..5] == [
    `0:25.0 100 m extended Ends at 0:35.0 instead of 0:25.0, for quiet stretch "Road" (line 2)`,
    `0:25.0 100 m extended Ends at 0:35.0 instead of 0:25.0, for quiet stretch "Road" (line 3)`,
    "0:25.0 100 m begin Last",
    "0:25.0 100 m quiet Road, until 0:35.0",
    `0:25.0 100 m dropped "Go" didn't fit before its step ended at 0:26.0, held up by quiet stretch "Road" (line 3)`,
  ]
}

test "cues that are cut off stand at that end, after all other rows, innermost first" {
  steps = """
    after 1h say "Drink"
    repeat for 10s \{
      run \{ repeat for 3 rounds \{ run for 4s say "a\{round}" early 3s } say "b\{round}" }
      say "c\{round}" run for 1s \{ say "Never begun" } say "d" every 1s say "Never started"
    }
    say "Done"
    """

  expect rows_by_the_road(steps)[2..] == [
    "0:10.0 40 m end The workout is complete",
    `0:10.0 40 m spoken "Done" until 0:11.0, on time (line 7)`,
    `0:10.0 40 m cancelled "Drink" hadn't come due when its block ended (line 2)`,
    `0:10.0 40 m cancelled "a3" wasn't reached before its block ended (line 4)`,
    `0:10.0 40 m cancelled "b1" wasn't reached before its block ended (line 4)`,
    `0:10.0 40 m cancelled "c1" wasn't reached before its block ended (line 5)`,
    `0:10.0 40 m cancelled "d" wasn't reached before its block ended (line 5)`,
  ]
}

test "the rounds of nested repeats begin outermost first, ahead of their cues" {
  source = """
    every 100m say "Marker"
    repeat "Set" for 2 rounds \{
      repeat "Stride" for 2 rounds \{
        run for 60m \{ say "Stride \{round}" }
      }
      run for 10s \{ say "Set \{round} done" }
    }
    """

  expect script_of(source, "20,80\n40,80\n140,480") == """
    0:00.0    0 m  begin   Set, round 1 of 2
    0:00.0    0 m  begin   Stride, round 1 of 2
    0:00.0    0 m  spoken  "Stride 1" until 0:01.5, on time (line 4)
    0:15.0   60 m  begin   Stride, round 2 of 2
    0:15.0   60 m  spoken  "Stride 2" until 0:16.5, on time (line 4)
    0:45.0  100 m  spoken  "Marker" until 0:46.0, on time (line 1)
    0:50.0  120 m  spoken  "Set 1 done" until 0:52.0, on time (line 6)
    1:00.0  160 m  begin   Set, round 2 of 2
    1:00.0  160 m  begin   Stride, round 1 of 2
    1:00.0  160 m  spoken  "Stride 1" until 1:01.5, on time (line 4)
    1:10.0  200 m  spoken  "Marker" until 1:11.0, on time (line 1)
    1:15.0  220 m  begin   Stride, round 2 of 2
    1:15.0  220 m  spoken  "Stride 2" until 1:16.5, on time (line 4)
    1:30.0  280 m  spoken  "Set 2 done" until 1:32.0, on time (line 6)
    1:35.0  300 m  spoken  "Marker" until 1:36.0, on time (line 1)
    1:40.0  320 m  end     The workout is complete

    9 prompts: 9 spoken, 0 shortened, 0 dropped, 0 cancelled.

    """
}
