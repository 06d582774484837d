#!/bin/sh
# The example team's plan is the same with its own longest time as --minutes.
set -e

examples=$(dirname "$0")/../examples
plan() { "$PROGRAM" "$examples/millbrook.txt" --leaflets 3000 --team "$examples/team.txt" "$@"; }

plan > usual.txt
grep -q "It uses 2,999 of 3,000 leaflets" usual.txt
grep -q "about 7 h 50 min" usual.txt

plan --minutes 470 > limited.txt
cmp usual.txt limited.txt
