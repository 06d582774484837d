#!/bin/sh
# Each of 10,000 busy blocks has two dead ends, and a bridge with no names over a lane. It's the
# worst case for checking a map of that size.
set -e

awk 'BEGIN {
  print "start Surgery w0 north"
  for (at = 0; at < 10000; at++) {
    print "junction w" at, 200 * at, 0
    print "junction e" at, 200 * at + 100, 0
    print "junction n" at, 200 * at + 50, 50
    print "junction s" at, 200 * at + 50, -50
    print "street Road-" at, "w" at, "e" at, "100 left 9 right 0 busy bridge"
    print "street Lane-" at, "n" at, "s" at, "100 left 0 right 0"
  }
}' > bridges.txt

timeout 60 "$PROGRAM" bridges.txt --leaflets 9 > plan.txt
grep -q "It uses 9 of 9 leaflets" plan.txt

# The very last lane is moved to just beyond the end of its road.
sed -E 's/^(junction [ns]9999) 1999850/\1 1999920/' bridges.txt > slip.txt
code=0
timeout 60 "$PROGRAM" slip.txt --leaflets 9 > plan.txt 2> errors.txt || code=$?
[ "$code" = 1 ] || { echo "exit $code, not 1" >&2; exit 1; }
[ ! -s plan.txt ]
grep -q "line 60000 of the map: Road-9999 is busy, .* Lane-9999 at most 20 m ahead" errors.txt
