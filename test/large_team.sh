#!/bin/sh
# Plans a large campaign for a team that hasn't time for all of it.
set -e

awk -f "$(dirname "$0")/town.awk" > town.txt

# Helper N has 60 + 8N minutes, and a bag of 50 + 5N.
awk 'BEGIN {
  for (n = 0; n < 40; n++) print "helper", n, "minutes", 60 + 8 * n, "bag", 50 + 5 * n
}' > team.txt

"$PROGRAM" town.txt --leaflets 30000 --team team.txt > plan.txt

grep -q "^LEFT OUT: Nobody has time for them" plan.txt

# Everyone keeps to their own bag and time, and uses nearly all of the time.
awk '
  /^HELPER/ { n = $5; sheets++ }
  / km, about / {
    spare = 60 + 8 * n - $(NF - 1) - ($(NF - 2) == "h" ? 60 * $(NF - 3) : 0)
    if (spare < 0 || spare > 30) is_wrong = 1
  }
  /^BAG/ { taken += $6; if ($6 > 50 + 5 * n) is_wrong = 1 }
  END { exit is_wrong || sheets != 40 || taken < 18000 }
' plan.txt
