#!/bin/sh
# Each of 2,000 lone houses is on the way to the next, and none is worth the walk. It's the worst
# case for trying distant sides.
set -e

awk 'BEGIN {
  print "junction 0 0 0"
  print "start Surgery 0 north"
  for (at = 1; at <= 4000; at++) {
    print "junction", at, 100 * at, 0
    print "street Road", at - 1, at, 100, "left", 1 - at % 2, "right 0"
  }
}' > road.txt

code=0
timeout 60 "$PROGRAM" road.txt --leaflets 3000 2> errors.txt || code=$?
[ "$code" = 1 ] || { echo "exit $code, not 1" >&2; exit 1; }
grep -q "^LEFT OUT: The walk to reach them is too long" errors.txt
grep -q "^Road  *2,000  *2,000$" errors.txt
