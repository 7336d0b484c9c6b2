#!/bin/sh
# Runs 24 hours of count-ins after a step that ends by distance, and checks in the printed script
# that each one ends just as its own round begins. Then it makes them an hour early, and checks that
# the cues are heard in the order that they're due, and all on time once the first hour is over.
set -e
. "$(dirname "$0")/helpers.sh"

plan() {
  cat <<END
run for 30m
repeat "Lap" for 24h {
  say "Lap {round}, go" takes 3s early $1 within 2h
  run for 5s
  say "Ease {round}" takes 1s priority $2
  run for 15m
}
END
}

echo '25h,270km' > log

plan 3s 5 > plan
"$PROGRAM" plan log > out
tail -1 out | grep -q '^17,280 prompts: 17280 spoken'
check_script '
  $5 == "\"Lap" { promised = $9 int($6) }
  $4 == "begin" && promised != $1 "," $7 { refuse("not counted in: " $0) }
' out

for priority in 4 5 6; do
  plan 1h $priority > plan
  "$PROGRAM" plan log > out
  check_script '
    $4 == "spoken" {
      # A lap takes 10 s, so its count-in is due 360 laps sooner. The first 360 are due at the start.
      place = ($5 == "\"Ease") ? 2 * (int($6) + 360) + 1 : 2 * int($6)
      if (place <= last) { refuse("out of order: " $0) }
      last = place; said++
    }
    $1 ~ /:.*:/ && $5 ~ /^"/ && !/on time/ { refuse("not on time: " $0) }
    END { if (said < 16560) { refuse("only " said " cues were said") } }
  ' out
done
