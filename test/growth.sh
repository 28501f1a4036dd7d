#!/bin/sh
# Tallies inputs that have very many of one thing, in several orders. Each run takes a second or
# two, and would take minutes if its time grew with the square of that number.
set -eu
export LC_ALL=C
status=0

# Writes the file `in.stem`, whose records are printed by the awk statements in $1.
write_stem() {
  awk '
    function le(value, size) {
      for (; size > 0; size--) { printf "%c", value % 256; value = int(value / 256) }
    }
    function name(text) { le(length(text), 1); printf "%s", text }
    function calibration(at, diameter) { printf "C"; le(at, 4); le(diameter, 2); le(1000, 2) }

    # A site with one pine, which is 10 cm long and 60 mm thick, and has one log.
    function site(landing, number, measured, end) {
      printf "S"; name("Ridge"); name(landing); le(1, 1)
      le(number, 4); le(measured, 4); le(0, 1); le(2, 2); le(120, 1); le(0, 1)
      le(1, 1); le(0, 2); le(end, 2)
    }

    BEGIN { printf "STEM"; le(1, 1); le(7, 4); le(0, 4); '"$1"' }
  ' > body

  # A gzip file ends with the checksum and then the size.
  { cat body; gzip -1 < body | tail -c 8 | head -c 4; } > in.stem
}

# Tallies in.stem with mill.csv, and expects the exit code $2 and a line that matches $3. Any
# later arguments are passed on.
check() {
  what=$1 expected_code=$2 line=$3
  shift 3
  code=0
  timeout 30 "$PROGRAM" tally in.stem --mill mill.csv "$@" > out || code=$?
  if [ "$code" != "$expected_code" ] || ! grep -q "$line" out; then
    echo "$what: exit code $code (124 is a timeout), and expected $expected_code and '$line'"
    status=1
  fi
}

header=grade,species,min_length_cm,max_length_cm,min_top_mm,max_top_mm,hauler,load_m3

# Each of these awk expressions takes i through the numbers below n: rising, falling, and from both
# ends toward the middle.
for order in 'i' 'n - 1 - i' '(i % 2 ? n - (i + 1) / 2 : i / 2)'; do
  printf '%s\n' "$header" thick,,0,10,90,90,Berg,40 > mill.csv

  # The log is only 90 mm thick under the calibration at 1000.
  write_stem "n = 1500000
    for (i = 0; i < n; i++) { at = $order; calibration(at, at == 1000 ? 1500 : 1000) }
    site(\"Bridge\", 1, 1001, 10)"
  check "calibrations in the order $order" 0 '^Bridge  *thick '

  write_stem "n = 200000
    for (i = 0; i < n; i++) { k = $order; calibration(k, 1500); site(\"L\" k, k, k + 1, 10) }"
  check "landings in the order $order" 0 '^Total  *200000 .* 200000$'
  check "named landings in the order $order" 0 '^Total  *10000 .* 10000$' \
    $(awk 'BEGIN { for (i = 0; i < 10000; i++) print "--landing L" i * 20 }')

  write_stem "n = 200000
    for (copy = 0; copy < 2; copy++) for (i = 0; i < n; i++) site(\"Bridge\", $order, copy, 11)"
  check "faulty, changed trees in the order $order" 1 '^Repeated with .* 200,000 trees$'

  # Only the row with the grade g60 takes the log.
  echo "$header" > mill.csv
  awk "BEGIN { n = 100000; for (i = 0; i < n; i++) print $order }" |
    sed 's/.*/g&,,0,10,&,&,H&,40/' >> mill.csv
  write_stem 'site("Bridge", 1, 0, 10)'
  check "rows of the table in the order $order" 0 '^Bridge  *g60  *H60 '

  # Each landing is emptied in the second that its log is measured.
  printf '%s\n' "$header" thin,,0,10,60,60,Berg,40 > mill.csv
  write_stem 'for (i = 0; i < 200000; i++) site("L" i, i, 1, 10)'
  echo hauler,waybill,time,landing,grade,volume_m3,emptied > pickups.csv
  awk "BEGIN { n = 200000; for (i = 0; i < n; i++) print $order }" |
    sed 's/.*/Berg,&,1970-01-01T00:00:01Z,L&,thin,1,yes/' >> pickups.csv
  check "emptied piles in the order $order" 0 '^Total  *0  *0.000  *0$' --pickups pickups.csv
done

exit "$status"
