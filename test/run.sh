#!/bin/sh
# Runs the built program, $PROGRAM, in an empty folder.
set -eu

# Runs a command, saves what it prints in the files out and err, and checks its exit code.
expect_exit() {
  expected_code=$1
  shift
  code=0
  "$@" > out 2> err || code=$?
  if [ "$code" != "$expected_code" ]; then
    echo "$*: expected exit code $expected_code, but got $code: $(cat err)"
    exit 1
  fi
}

expect_text() {
  grep -qF -- "$2" "$1" || { echo "expected '$2' in $1, but got: $(cat "$1")"; exit 1; }
}

expect_exit 2 "$PROGRAM" tally missing --mill missing
expect_text err 'no such file or folder'

expect_exit 0 "$PROGRAM" --help
expect_text out usage

# These are README.md's examples.
expect_exit 0 "$PROGRAM" sample --out demo
expect_exit 1 "$PROGRAM" tally demo/early.stem demo/late.stem --mill demo/mill.csv --out demo/haulers
expect_text out 'Total                               2775  404.508     14'
expect_text demo/haulers/berg.csv 'Bridge Road,pine saw,345,95.766,3,11.766'
expect_exit 0 "$PROGRAM" tree 121 demo/early.stem --mill demo/mill.csv
expect_text out 'left out: overlaps log 2'

printf '%s\n' hauler,waybill,time,landing,grade,volume_m3,emptied \
  'berg,1041,2027-01-04T09:30:00Z,Bridge Road,pine saw,42,no' > pickups.csv
expect_exit 1 "$PROGRAM" tally demo/early.stem demo/late.stem --mill demo/mill.csv \
  --pickups pickups.csv --out demo/haulers
expect_text out 'Bridge Road  pine saw  95.766     42.000      53.766   0.000  -'
expect_text demo/haulers/berg.csv 'Bridge Road,pine saw,,53.766,2,11.766'

expect_exit 1 "$PROGRAM" tally demo/early.stem demo/late.stem --mill demo/mill.csv \
  --landing "Quarry Gate"
expect_text out 'Total                               1111  156.811      6'
expect_text out 'Left out of the loads: 1 log'

# A new folder may be spelled with /. at its end.
expect_exit 1 "$PROGRAM" tally demo/early.stem demo/late.stem --mill demo/mill.csv \
  --pickups pickups.csv --out dotted/.
diff -r demo/haulers dotted

tally_again() {
  expect_exit "$1" "$PROGRAM" tally demo/early.stem --mill demo/mill.csv --out demo/haulers
}

# A pipe and a link to a folder are ignored, and a huge file of another kind isn't read through.
mkdir demo/haulers/old
ln -s old demo/haulers/old.csv
mkfifo demo/haulers/pipe.csv
dd if=/dev/null of=demo/haulers/huge.csv bs=1048576 seek=100000 2> /dev/null
tally_again 1
rm demo/haulers/huge.csv

# A second name for a hauler's file would send another hauler to its piles.
ln demo/haulers/berg.csv demo/haulers/Berg2.csv
ln -s berg.csv demo/haulers/moe.csv
tally_again 2
expect_text err 'move or remove them: Berg2.csv, moe.csv'
rm demo/haulers/Berg2.csv

# A link that leads nowhere can't be checked.
rm demo/haulers/berg.csv
tally_again 2
expect_text err 'moe.csv: no such file or folder'

# A link isn't replaced, wherever it leads, and nor is a pipe. berg.csv would be saved first.
mkdir linked
cp demo/haulers/lund.csv linked/kept.txt
tally_into_linked() {
  expect_exit 2 "$PROGRAM" tally demo/early.stem --mill demo/mill.csv --out linked
  expect_text err "linked/lund.csv: $1, so move or remove it"
  [ ! -s out ]
  [ ! -e linked/berg.csv ]
  rm linked/lund.csv
}

for target in kept.txt ../demo/haulers/lund.csv ../demo/mill.csv . nowhere lund.csv; do
  ln -s "$target" linked/lund.csv
  tally_into_linked "it isn't an ordinary file"
done

mkfifo linked/lund.csv
tally_into_linked "it isn't an ordinary file"

# A huge file under a hauler's name isn't read through either.
dd if=/dev/null of=linked/lund.csv bs=1048576 seek=100000 2> /dev/null
tally_into_linked "it isn't a hauler's file"

# A transfer that stopped early.
head -c 50000 demo/late.stem > torn.stem
expect_exit 2 "$PROGRAM" tally demo/early.stem torn.stem --mill demo/mill.csv
expect_text err 'damaged or incomplete'
[ ! -s out ]

# A tally that can't be printed isn't reported as complete.
if [ -w /dev/full ]; then
  expect_exit 3 sh -c '"$PROGRAM" tally demo/early.stem --mill demo/mill.csv > /dev/full'
  expect_text err 'the output is incomplete'
fi
