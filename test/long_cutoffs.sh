#!/bin/sh
# Runs 4,000 rounds whose steps are trimmed or extended, and checks in the printed script that
# each round's closing cue is said or listed just once, and that no step loses more than half.
set -e

awk 'BEGIN {
  for (i = 1; i <= 400; i++) {
    near = i * 600 + i * i % 11 * 30
    print "quiet \"q\" from " near "m to " near + 60 "m"
  }
}' > plan
cat >> plan <<'END'
repeat "Lap" for 4000 rounds {
  run for 20s trim for 5s clear { run for 20s say "Ease {round}" }
}
END

echo '30h,324km' | "$PROGRAM" plan - > out
tail -1 out | grep -q '^4,000 prompts: '

awk '
  function tenths(clock,   parts, count, i, total) {
    count = split(clock, parts, ":")
    for (i = 1; i <= count; i++) total = total * 60 + parts[i]
    return int(total * 10 + 0.5)
  }
  function refuse(why) { print why; failed = 1; exit 1 }
  { rows[$4]++ }
  $4 == "begin" {
    if (rows["begin"] > 1 && tenths($1) - began < 100) refuse("less than half a step before: " $0)
    began = tenths($1)
  }
  $5 == "\"Ease" && int($6) != ++round { refuse("a cue is missing or repeated: " $0) }
  END {
    if (!failed && (rows["extended"] < 50 || rows["trimmed"] < 50 || rows["cancelled"] != rows["trimmed"])) {
      refuse(rows["extended"] " extended, " rows["trimmed"] " trimmed and " rows["cancelled"] " cancelled")
    }
  }
' out
