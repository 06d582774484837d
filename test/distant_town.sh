#!/bin/sh
# The large town is 3 km from the start, so no side is worth its walk alone. It's the worst case for
# finding an opening.
set -e

awk -f "$(dirname "$0")/town.awk" | sed 's/^start/refill/' > town.txt
cat >> town.txt <<'MAP'
junction far -3000 0
street Lane far 0-0 3000 left 0 right 0
start Farm far north
MAP

printf 'helper Ann bag 15\nhelper Bo\nhelper Cy\nhelper Di\n' > team.txt
plan() { timeout 60 "$PROGRAM" town.txt --leaflets 30000 --team team.txt --minutes "$1"; }

code=0
plan 80 2> errors.txt || code=$?
[ "$code" = 1 ] || { echo "exit $code, not 1" >&2; exit 1; }
grep -q "and time limits$" errors.txt

for minutes in 100 120; do plan $minutes > plan.txt; done
