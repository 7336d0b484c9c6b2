#!/bin/sh
# Runs 24 hours of numbered cues whose windows span many steps, past quiet stretches and among
# reminders that outrank them, and checks the printed script for cues that are out of order and for
# countdowns that are untrue.
set -e

awk 'BEGIN { for (i = 0; i < 400; i++) print "quiet \"q\" from " i * 600 "m to " i * 600 + 90 "m" }' > plan
cat >> plan <<'END'
every 17s say "Breathe" priority 9
repeat for 24h {
  say "Start {round} and stride out" within 5min
  run for 4s
  say "Stop {round}" priority 8 within 5min
  run for 60m or 12s { with 40m left say "Forty" priority 9 }
}
END

echo '25h,270km' | "$PROGRAM" plan - > out

# Each of the 5,400 rounds has a countdown to 60 m, in a step that ends after 36 m.
[ "$(grep -c 'cancelled  "Forty" would be untrue' out)" = 5400 ]

awk '
  $4 == "spoken" && $5 ~ /^"(Start|Stop)$/ {
    place = 2 * int($6) + ($5 == "\"Stop")
    if (place <= last) { print "out of order: " $0; exit 1 }
    last = place; said++
  }
  END { if (said < 5400) { print "only " said " cues were said"; exit 1 } }
' out
