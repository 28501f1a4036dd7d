#!/bin/sh
# Tallies the largest sample, a million trees, and checks that repeating a file changes nothing.
set -eu

"$PROGRAM" sample --out big --trees 1000000 > /dev/null

# The sample has faulty logs, so the exit code has to be 1.
tally() {
  code=0
  "$PROGRAM" tally "$@" --mill big/mill.csv || code=$?
  [ "$code" = 1 ]
}

tally big/early.stem big/late.stem --out haulers > once
tally big/late.stem big/early.stem big/late.stem > repeated
diff once repeated
grep -q '^Left out of the loads: 3 logs$' once

# The haulers' files have all of the loads between them.
total=$(awk '$1 == "Total" { print $4 }' once)
hauled=$(awk -F, 'FNR > 1 { loads += $5 } END { print loads }' haulers/berg.csv haulers/lund.csv)
[ "$total" -gt 10000 ]
[ "$total" = "$hauled" ]

"$PROGRAM" tree 1000000 big/late.stem --mill big/mill.csv > tree
grep -q '1000000 of machine 41' tree
