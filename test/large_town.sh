#!/bin/sh
# Plans a campaign far larger than a neighborhood's, on a town of 19,800 blocks, and adds up the
# printed sheets.
set -e

awk -f "$(dirname "$0")/town.awk" > town.txt

"$PROGRAM" town.txt --leaflets 30000 --helpers 40 --bag 200 > plan.txt

grep -q "It uses 30,000 of 30,000 leaflets" plan.txt
[ "$(grep -c '^HELPER [0-9]* OF 40$' plan.txt)" = 40 ]
[ "$(grep -c "^DONE: You're back at Surgery" plan.txt)" = 40 ]

# No bag is overfilled, and each is exactly used up by the deliveries that follow it.
tr -s ' \n' '\n' < plan.txt | awk '
  before == "Take" {
    if (in_bag != 0 || $0 > 200) is_wrong = 1
    in_bag = $0
    taken += $0
  }
  $0 ~ /^leaflets?,$/ && earlier ~ /\.$/ { in_bag -= before }
  { earlier = before; before = $0 }
  END { exit is_wrong || in_bag != 0 || taken != 30000 }
'
