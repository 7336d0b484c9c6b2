#!/bin/sh
# Runs 24 hours of steps that are extended and trimmed, past 400 quiet stretches, and checks in the
# printed script that every change of step is heard on time, and that every countdown is true.
set -e
. "$(dirname "$0")/helpers.sh"

awk 'BEGIN { for (t = 0; t <= 86500; t++) print t "," t * 3 }' > log

# Evenly spaced stretches would always catch the same one of the two steps.
quiet_stretches 600 60 30 > plan
cat >> plan <<'END'
repeat for 24h {
  say "Go"
  run for 150m extend for 30m clear { with 30m left say "Soon" }
  say "Ease"
  run for 40s trim for 5s clear { with 10s left say "Soon" }
}
END

"$PROGRAM" plan log > out

check_script '
  { rows[$4]++ }
  $4 == "spoken" && $5 == "\"Soon\"" && /on time/ { promised = tenths($1) + 100; countdowns++ }
  $5 == "\"Go\"" || $5 == "\"Ease\"" {
    if ($4 != "spoken" || !/on time/) refuse("not heard on time: " $0)
    if (promised && tenths($1) != promised) refuse("not when the countdown said: " $0)
    promised = 0
  }
  END {
    if (!failed && (rows["extended"] < 50 || rows["trimmed"] < 50 || countdowns < 1000)) {
      refuse("only " rows["extended"] " extended, " rows["trimmed"] " trimmed and " countdowns " countdowns")
    }
  }
' out
