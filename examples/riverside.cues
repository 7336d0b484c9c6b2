gap 2s  # room for the guide between prompts
quiet "Mill Road" from 680m to 735m
quiet "Footbridge" from 1.56km to 1.61km

every 1km say "Another kilometre done"

run "Warm-up" for 5min {
  say "Easy jog"
  every 90s say "Check the tether"
}

repeat "Intervals" for 2 rounds or 10min {
  run for 400m {
    say "Interval {round}, go hard" short "Go" priority 8 within 8s
    every 49s say "Tall and relaxed" takes 3s
    with 100m left say "One hundred to go" short "Hundred" priority 6 within 25m
  }
  run for 1min { say "Ease off" priority 8 }
}

# The 10 minutes could run out during an effort, so this step says to ease off too.
run "Cool-down" for 1min { say "Ease off to a walk" priority 8 }
say "Well run, both of you"
