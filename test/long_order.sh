#!/bin/sh
# Runs 24 hours of numbered cues whose windows span many steps, past quiet stretches and among
# reminders that outrank them, and checks the printed script for cues that are out of order and for
# countdowns that are untrue.
set -e
. "$(dirname "$0")/helpers.sh"

quiet_stretches 0 90 > plan
cat >> plan <<'END'
every 17s say "Breathe" priority 9
repeat for 24h {
  say "Start {round} and stride out" within 5min
  run for 4s
  say "Stop {round}" priority 8 within 5min
  run for 60m or 12s { with 40m left say "Forty" priority 9 }
}
END

echo '25h,270km' | "$PROGRAM" plan - > out

# Each of the 5,400 rounds has a countdown to 60 m, in a step that ends after 36 m.
[ "$(grep -c 'cancelled  "Forty" would be untrue' out)" = 5400 ]

check_script '
  $4 == "spoken" && $5 ~ /^"(Start|Stop)$/ {
    place = 2 * int($6) + ($5 == "\"Stop")
    if (place <= last) { refuse("out of order: " $0) }
    last = place; said++
  }
  END { if (said < 5400) { refuse("only " said " cues were said") } }
' out
