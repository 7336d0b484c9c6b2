#!/bin/sh
# Runs 24 hours of count-ins after a step that ends by distance, and checks in the printed script
# that each one ends just as its own round begins. Then it makes them an hour early, and checks that
# the cues are heard in the order that they're due, and all on time once the first hour is over.
set -e

plan() {
  cat <<END
run for 30m
repeat "Lap" for 24h {
  say "Lap {round}, go" takes 3s early $1 within 2h
  run for 5s
  say "Ease {round}" takes 1s priority $2
  run for 15m
}
END
}

echo '25h,270km' > log

plan 3s 5 > plan
"$PROGRAM" plan log > out
tail -1 out | grep -q '^17,280 prompts: 17280 spoken'
awk '
  $5 == "\"Lap" { promised = $9 int($6) }
  $4 == "begin" && promised != $1 "," $7 { print "not counted in: " $0; exit 1 }
' out

for priority in 4 5 6; do
  plan 1h $priority > plan
  "$PROGRAM" plan log > out
  awk '
    $4 == "spoken" {
      # A lap takes 10 s, so its count-in is due 360 laps sooner. The first 360 are due at the start.
      place = ($5 == "\"Ease") ? 2 * (int($6) + 360) + 1 : 2 * int($6)
      if (place <= last) { print "out of order: " $0; exit 1 }
      last = place; said++
    }
    $1 ~ /:.*:/ && $5 ~ /^"/ && !/on time/ { print "not on time: " $0; exit 1 }
    END { if (said < 16560) { print "only " said " cues were said"; exit 1 } }
  ' out
done
