#!/bin/sh
# Tallies one landing of the largest sample, and checks that its rows and the haulers' files are
# those of the whole tally.
set -eu
export LC_ALL=C

"$PROGRAM" sample --out big --trees 1000000 > /dev/null

# Each landing of the sample has a faulty log, so the exit code has to be 1.
tally() {
  code=0
  "$PROGRAM" tally big/early.stem big/late.stem --mill big/mill.csv "$@" || code=$?
  [ "$code" = 1 ]
}

tally --out whole_haulers > whole
tally --out one_haulers --landing 'Bridge Road' > one
diff -r whole_haulers one_haulers

# The columns' widths may differ.
grep '^Bridge Road ' whole | tr -s ' ' > wanted
[ -s wanted ]
grep -e '^Bridge Road ' -e '^Quarry Gate ' one | tr -s ' ' | diff wanted -
