#!/bin/sh
# The README's first map and its plan are just as shown.
set -e

top=$(dirname "$0")/..

# Prints the README's example from one line to another.
shown() { sed -n "/^    $1/,/^    $2/p" "$top/README.md" | sed 's/^    //'; }

shown junction start | cmp - "$top/examples/small.txt"

grep -q "^    tmp/leaflets examples/small.txt --leaflets 50$" "$top/README.md"
"$PROGRAM" "$top/examples/small.txt" --leaflets 50 > plan.txt
shown "LEAFLET PLAN" DONE > shown.txt
tr -d '\f' < plan.txt | cmp - shown.txt
