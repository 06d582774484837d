#!/bin/sh
# Plans a large campaign with rests, for a team whose limits lie on both sides of three hours.
set -e

awk -f "$(dirname "$0")/town.awk" > town.txt

# Helper N has 150 + 5N minutes.
awk 'BEGIN { for (n = 0; n < 40; n++) print "helper", n, "minutes", 150 + 5 * n }' > team.txt

"$PROGRAM" town.txt --leaflets 30000 --team team.txt --rest 30 > plan.txt

# Everyone keeps to their limit, has the same time in the table as on their sheet, and has one rest
# if they're out for more than three hours. Nobody is then back in less than three and a half.
awk '
  / km .* min$/ { in_table[$1] = 60 * $(NF - 3) + $(NF - 1) }
  /^HELPER/ { n = $5; sheets++ }
  / km, about / { on_sheet[n] = 60 * $(NF - 3) + $(NF - 1) }
  /REST     Stop here for 30 min\.$/ { rests[n]++; all_rests++ }
  END {
    for (n = 0; n < 40; n++) {
      time = on_sheet[n]
      if (time != in_table[n] || time > 150 + 5 * n) exit 1
      if (rests[n] != (time > 180) || (time > 180 && time <= 210)) exit 1
    }
    exit sheets != 40 || all_rests < 20
  }
' plan.txt
