#!/bin/sh
# Tallies the largest sample, a million trees, and checks that repeating a file changes nothing.
set -eu
export LC_ALL=C

"$PROGRAM" sample --out big --trees 1000000 > /dev/null

# The sample has faulty logs, so the exit code has to be 1.
tally() {
  code=0
  "$PROGRAM" tally "$@" --mill big/mill.csv || code=$?
  [ "$code" = 1 ]
}

tally big/early.stem big/late.stem --out haulers > once
tally big/late.stem big/early.stem big/late.stem > repeated
diff once repeated
grep -q '^Left out of the loads: 3 logs$' once

# The haulers' files have all of the loads between them.
total=$(awk '$1 == "Total" { print $4 }' once)
hauled=$(awk -F, 'FNR > 1 { loads += $5 } END { print loads }' haulers/berg.csv haulers/lund.csv)
[ "$total" -gt 10000 ]
[ "$total" = "$hauled" ]

# A million pickups of a liter each come off one pile, and sending them twice changes nothing.
awk 'BEGIN {
  print "hauler,waybill,time,landing,grade,volume_m3,emptied"
  for (i = 0; i < 1000000; i++) print "berg," i ",2027-01-04T09:30:00Z,Bridge Road,pine saw,0.001,"
}' > pickups.csv
tally big/early.stem big/late.stem --pickups pickups.csv --pickups pickups.csv > picked
grep -q '^Picked up: 1,000,000 waybills$' picked
waiting=$(awk '/^Bridge Road  pine saw / { printf "%.3f", $7 - 1000 }' once)
grep -q "^Bridge Road  pine saw  *berg  *-  *$waiting " picked

"$PROGRAM" tree 1000000 big/late.stem --mill big/mill.csv > tree
grep -q '1000000 of machine 41' tree
