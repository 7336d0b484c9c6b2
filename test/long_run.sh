#!/bin/sh
# Runs a crowded 24-hour workout against a log with a sample for every second, and checks the
# printed script for overlaps and for speech in quiet stretches.
set -e
. "$(dirname "$0")/helpers.sh"

awk 'BEGIN { for (t = 0; t <= 86400; t++) print t "," t * 3 }' > log
quiet_stretches 0 60 > plan
cat >> plan <<'END'
every 10m say "Step"
every 7s say "Breathe" within 1min
repeat for 24h {
  say "Go" priority 7
  run for 90m { every 4s say "Arms low and loose" short "Arms" priority 4 }
}
END

"$PROGRAM" plan - < log > out

# 25,919 steps, 12,342 breaths, and 2,880 rounds that each have one cue and seven reminders.
tail -1 out | grep -q '^61,301 prompts: '

check_script '
  $4 == "spoken" || $4 == "shortened" {
    for (i = 5; $i != "until"; i++) {}
    sub(",", "", $(i + 1))
    start = tenths($1); end = tenths($(i + 1))
    if (said++ && start < last_end + 10) { refuse("too close: " $0) }
    last_end = end

    # The first 20 s of every 200 s are quiet, until the 400th stretch.
    lap = int(start / 2000)
    if (lap < 400 && start % 2000 < 200 || lap < 399 && end > (lap + 1) * 2000) {
      refuse("not quiet: " $0)
    }
  }
  END { if (said < 20000) { refuse("only " said " prompts were said") } }
' out
