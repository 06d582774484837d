#!/bin/sh
# Each of 2,000 hamlets has two houses on each side of one road. They only pay as a stretch of that
# road, so it's the worst case for trying roads.
set -e

awk 'BEGIN {
  print "junction 0 0 0"
  print "start Surgery 0 north"
  for (at = 1; at <= 4000; at++) {
    houses = 2 * (1 - at % 2)
    print "junction", at, 100 * at, 0
    print "street Road", at - 1, at, 100, "left", houses, "right", houses
  }
}' > road.txt

timeout 120 "$PROGRAM" road.txt --leaflets 1000 --worth 105 > plan.txt
grep -q "It uses 1,000 of 1,000 leaflets" plan.txt
