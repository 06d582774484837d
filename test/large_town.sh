#!/bin/sh
# Plans a campaign far larger than a neighborhood's, on a town of 19,800 blocks, and adds up the
# printed sheets.
set -e

# Every tenth avenue is busy, and has a crossing at every fourth street.
awk 'BEGIN {
  size = 100
  for (x = 0; x < size; x++) for (y = 0; y < size; y++) {
    here = x "-" y; east = (x + 1) "-" y; north = x "-" (y + 1)
    boxes = "left " (5 + (7 * x + 3 * y) % 16) " no-ads " (x + y) % 3 " right " (x * y) % 21
    is_busy = x % 10 == 5
    print "junction", here, 120 * x, 100 * y
    if (x + 1 < size) print "street Street-" y, here, east, 120, boxes
    if (y + 1 < size) print "street Avenue-" x, here, north, 100, boxes, (is_busy ? "busy" : "")
    if (y + 1 < size && is_busy && y % 4 == 0) print "crossing", here, "toward", north
    if (x % 4 == 0 && y % 4 == 0) print "refill Box-" here, here, "south-west"
  }
  print "start Surgery 50-50 north-east"
}' > town.txt

"$PROGRAM" town.txt --leaflets 30000 --helpers 40 --bag 200 > plan.txt

grep -q "It uses 30,000 of 30,000 leaflets" plan.txt
[ "$(grep -c '^HELPER [0-9]* OF 40$' plan.txt)" = 40 ]
[ "$(grep -c "^DONE: You're back at Surgery" plan.txt)" = 40 ]

# No bag is overfilled, and each is exactly used up by the deliveries that follow it.
tr -s ' \n' '\n' < plan.txt | awk '
  before == "Take" {
    if (in_bag != 0 || $0 > 200) is_wrong = 1
    in_bag = $0
    taken += $0
  }
  $0 ~ /^leaflets?,$/ && earlier ~ /\.$/ { in_bag -= before }
  { earlier = before; before = $0 }
  END { exit is_wrong || in_bag != 0 || taken != 30000 }
'

# A team with too little time. Helper N has 60 + 8N minutes, and a bag of 50 + 5N.
awk 'BEGIN {
  for (n = 0; n < 40; n++) print "helper", n, "minutes", 60 + 8 * n, "bag", 50 + 5 * n
}' > team.txt

"$PROGRAM" town.txt --leaflets 30000 --team team.txt > plan.txt

grep -q "^LEFT OUT: Nobody has time for them" plan.txt

# Everyone keeps to their own bag and time, and uses nearly all of the time.
awk '
  /^HELPER/ { n = $5; sheets++ }
  / km, about / {
    spare = 60 + 8 * n - $(NF - 1) - ($(NF - 2) == "h" ? 60 * $(NF - 3) : 0)
    if (spare < 0 || spare > 30) is_wrong = 1
  }
  /^BAG/ { taken += $6; if ($6 > 50 + 5 * n) is_wrong = 1 }
  END { exit is_wrong || sheets != 40 || taken < 18000 }
' plan.txt
