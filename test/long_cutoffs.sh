#!/bin/sh
# Runs 4,000 rounds whose steps are trimmed or extended, and checks in the printed script that
# each round's closing cue is said or listed just once, and that no step loses more than half.
set -e
. "$(dirname "$0")/helpers.sh"

quiet_stretches 600 60 30 > plan
cat >> plan <<'END'
repeat "Lap" for 4000 rounds {
  run for 20s trim for 5s clear { run for 20s say "Ease {round}" }
}
END

echo '30h,324km' | "$PROGRAM" plan - > out
tail -1 out | grep -q '^4,000 prompts: '

check_script '
  { rows[$4]++ }
  $4 == "begin" {
    if (rows["begin"] > 1 && tenths($1) - began < 100) refuse("less than half a step before: " $0)
    began = tenths($1)
  }
  $5 == "\"Ease" && int($6) != ++round { refuse("a cue is missing or repeated: " $0) }
  END {
    if (!failed && (rows["extended"] < 50 || rows["trimmed"] < 50 || rows["cancelled"] != rows["trimmed"])) {
      refuse(rows["extended"] " extended, " rows["trimmed"] " trimmed and " rows["cancelled"] " cancelled")
    }
  }
' out
