# Notes

## Open questions
None.

## Rules that must always hold
1. Each log is counted once, even when a later file repeats earlier trees.
2. A calibration applies only to trees that its machine measured after it.
3. A log that overlaps another, or runs beyond the measured trunk, is in no load. It's reported,
   unless `--landing` leaves its landing out.
4. A log gets a grade only if it has the length and diameter that the mill asks for, in whole
   centimeters and millimeters.
5. The loads shown for a pile clear exactly what's waiting, in the report and the haulers' files
   alike, and none of them is empty.
6. A hauler's file has all of that hauler's piles that pickups haven't cleared, and nobody else's,
   with or without `--landing`.
7. A damaged stem file is refused. It never turns into a smaller tally.
8. When a run with `--out` ends with 0 or 1, the only haulers' files in that folder that list piles
   are the ones that it wrote.
9. A run that's refused leaves every file in the folder as it was.
10. `tally` exits with 0 only if it lists no log as left out, no tree as changed, and no problem in
    the account of pickups. It always lists every changed tree, and without `--landing` all the rest.
11. Each pickup is taken off once, and only from its own pile, however the lists are ordered or
    repeated, and with or without its waybill's leading zeros.
12. Emptying a pile never removes wood that was measured later.
13. A pile shows the same figures with `--landing` as without it.
14. `tally` never replaces a file that has anything in it, unless it begins with a hauler's header.
15. No option that's given is silently dropped.

## Other rules
- A pile is one grade at one landing. The mill's table names its hauler and its truck's size.
- A repeated tree that has changed is a correction. The copy in the file that the machine saved last
  replaces the whole tree, and the tree is reported.
- A tree is known by its machine and its number. A machine that reused a number would have the two
  trees taken for copies of one, and reported as changed.
- Of two different copies of a tree that were saved in the same second, the one that's read last is
  kept. Nothing else depends on the order of the files.
- A calibration goes by its time, and not by which file it's in or where. It replaces the one before
  it, and doesn't apply to a tree that was measured in the same second. Until a machine's first
  calibration, sizes are taken as measured.
- Two different calibrations of one machine in the same second stop the run, as a damaged file does.
- Both of two overlapping logs are left out, even if one of them also runs beyond the trunk. Logs
  that only meet don't overlap.
- A log that doesn't end after it starts is reported and left out, and spoils no other log.
- The measured trunk ends at its last diameter. Cut positions are checked and shown as measured,
  before calibration.
- Lengths and diameters are rounded down to a centimeter and a millimeter before grading, so a log
  of 410.9 cm is within a maximum of 410. Nothing is taken off for bark.
- Volumes are shown to the nearest liter, so a column may not add up in its last digit. For a
  pile with no pickup, loads are worked out before that rounding.
- A sound log that fits no row is in its landing's "(no grade)" pile. It counts toward the total
  logs and volume, but has no hauler and no loads.
- A load holds one pile's wood, and goes by volume alone. So three logs of 0.126 m³ make two loads of
  0.2 m³, though no two of them fit together. Any remainder gets a truck, even one shown as 0.000 m³.
- The table's columns go by name. One that's missing or doubled is refused, and others are ignored.
- In an empty row of the table, tabs, line breaks and Unicode's other spaces count as spaces. A row
  isn't empty if it has something in a column that's ignored.
- Landings and grades are told apart by their exact spelling, so "Bridge" and "bridge " are two
  landings, each with its own loads.
- In the table, two haulers whose names differ only in case are refused, and so is a name that's
  blank, is over 251 bytes, begins with a dot, or has a slash, a backslash or a control character.
- `tree` refuses a table that has the grade "(no grade)", as `tally` does.
- A list of pickups is UTF-8. As in the table, the spaces that are dropped around a cell are plain
  spaces and tabs, and a missing or doubled column is refused, even if the list has no rows.
- A pickup's volume has only digits and a point, so `+1`, `1e2` and `1.0000` are refused. `yes` and
  `no` have to be in lower case.
- A pickup's time may have `t` or a space for `T`, and `z` for `Z`, but an offset such as `+01` or
  `+0100` is refused. A leap second counts as the second before it.
- If two rows of one waybill disagree, the message names the one that's read later, as it's spelled.
- Times are taken as given, and never compared with today's date.
- For `--landing`, a tree is at the landing of the copy that's counted, even if it has no sound log.
  A site with no trees puts no tree at its landing, and nor does a copy that a correction replaced.
- Bad input is refused before the names after `--landing` are checked. Each name that has no tree is
  then listed once, in the order given.
- A hauler's file is made for a spreadsheet. It begins with a byte-order mark, and a `'` goes before
  a name that would be taken for a formula or changed as a number, such as `=Gate`, `3-4` or `007`.
- A hauler with no piles gets a file with just the header.
- The haulers' files are replaced one by one, each of them whole. If a run fails partway, the rest
  are still the old ones, so a pile that changed hauler can be in two files or none until it's run
  again. A hauler's file never replaces an input.
- In the search for left-over files, `.csv` has to be in lower case, and a line of only whitespace is
  blank. Names are listed in the order of their bytes. Pipes and devices are ignored.
- A file under a hauler's name that can't be read is refused even if it's empty. One that has only a
  byte-order mark isn't empty, and a carriage return alone doesn't end the header's line.
- One message names all that's in the way of the haulers' files, in the table's order, and then what's
  left over.
- In the search for left-over files, a link is judged by what it leads to before the run, so a second
  name for a hauler's file can be left over. A `.csv` link that leads nowhere, or out of the folder,
  can't be read.
- On a disk that ignores case, BERG.csv is berg's file, and is replaced. Elsewhere it's another file.
- `sample` never replaces a file, and exits with 3 if one of its names is taken.
