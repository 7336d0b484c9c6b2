// Scripts in which the log ends before the workout does.
import ./helpers { script_of }

test "a log that ends in a quiet stretch leaves it quiet" {
  source = `quiet "Gate" from 20m to 60m run for 6s say "Go" within 1km run for 1km`
  expect script_of(source, "10,40") == """
    0:05.0  20 m  quiet    Gate, until the log ends
    0:06.0  24 m  dropped  "Go" didn't fit before the log ended, held up by quiet stretch "Gate" (line 1)
    0:10.0  40 m  end      The log ends before the workout does

    1 prompt: 0 spoken, 0 shortened, 1 dropped, 0 cancelled.

    """
}

test "a planning log needs room to spare, since a limit can be missed by rounding" {
  source = `run for 2km run for 30min run for 3.5km say "Well done"`
  expect script_of(source, "1h,11km").contains("The log ends before the workout does")
  expect script_of(source, "66min,12.1km").contains(`spoken  "Well done"`)
}

test "a cue that's still waiting when the log ends is listed with its own line" {
  source = """
    quiet "Gate" from 20m to 60m
    run for 6s
    say "Go" within 1km
    run for 1km
    """

  expect script_of(source, "10,40") == """
    0:05.0  20 m  quiet    Gate, until the log ends
    0:06.0  24 m  dropped  "Go" didn't fit before the log ended, held up by quiet stretch "Gate" (line 3)
    0:10.0  40 m  end      The log ends before the workout does

    1 prompt: 0 spoken, 0 shortened, 1 dropped, 0 cancelled.

    """
}
