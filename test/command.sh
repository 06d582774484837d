#!/bin/sh
# Runs the built program on a small map, for what only a real process shows.
set -e

cat > map.txt <<'MAP'
junction west 0 0
junction middle 150 0
junction east 300 0
junction head 150 120
street "High Street" west middle 150 left 20 right 18 no-ads 3 busy
street "High Street" middle east 150 left 22 right 16 busy
street "Elm Close" middle head 120 left 12 no-ads 2 right 9
crossing middle toward east
start Surgery middle north-west
refill Bakery middle south
MAP

# Runs the program, and fails unless it exits with the code that's given first.
exits_with() {
  wanted=$1
  shift
  code=0
  "$PROGRAM" "$@" 2> errors.txt || code=$?
  [ "$code" = "$wanted" ] || { echo "$*: exit $code, not $wanted" >&2; exit 1; }
}

exits_with 0 map.txt --leaflets 100 --helpers 2 --bag 40 > plan.txt
[ ! -s errors.txt ]
grep -q "It uses 92 of 100 leaflets, on 6 street sides, with 2 of 2 helpers" plan.txt
grep -q "cross High Street at the safe crossing" plan.txt

# A sheet that's printed again has to match the others that were handed out.
exits_with 0 - --leaflets 100 --helpers 2 --bag 40 < map.txt > again.txt
cmp plan.txt again.txt

# Without the crossing, nobody goes to the south side, and the organizer is told why.
grep -v '^crossing' map.txt | exits_with 0 - --leaflets 100 > plan.txt
grep -q "It uses 61 of 100 leaflets, on 4 street sides" plan.txt
grep -q "LEFT OUT: There's no safe walk from the start" plan.txt
[ "$(grep -c "cross High Street" plan.txt)" = 0 ]

exits_with 1 map.txt --leaflets 5 > plan.txt
[ ! -s plan.txt ]
exits_with 2 missing.txt --leaflets 100

if [ -w /dev/full ]; then
  exits_with 3 map.txt --leaflets 100 > /dev/full
  grep -q "the output was lost" errors.txt
fi
