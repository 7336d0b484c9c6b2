quiet "Mill Road" from 380m to 420m

repeat "Intervals" for 2 rounds {
  run for 400m {
    say "Interval {round}, go hard"
    every 48s say "Stay tall"
  }
  run for 1min { say "Ease off" }
}
