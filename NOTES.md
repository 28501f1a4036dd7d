# Notes

## Rules that must always hold
1. Each log is counted once, even when a later file repeats earlier trees.
2. A calibration applies only to trees that its machine measured after it.
3. A log that overlaps another, or runs beyond the measured trunk, is in no load. It's reported,
   unless `--landing` leaves its landing out.
4. A log gets a grade only if it has the length and diameter that the mill asks for, in whole
   centimeters and millimeters.
5. The loads shown for a pile clear exactly what's waiting, in the report and the haulers' files
   alike, and none of them is empty.
6. A hauler's file has all of that hauler's piles that pickups haven't cleared, and nobody else's,
   with or without `--landing`.
7. A damaged stem file is refused. It never turns into a smaller tally.
8. When a run with `--out` ends with 0 or 1, the only haulers' files in that folder that list piles
   are the ones that it wrote.
9. A run that's refused leaves every file in the folder as it was.
10. `tally` exits with 0 only if it lists no log as left out, no tree as changed, and no problem in
    the account of pickups. It always lists every changed tree, and without `--landing` all the rest.
11. Each pickup is taken off once, and only from its own pile, however the lists are ordered or
    repeated, and with or without its waybill's leading zeros.
12. Emptying a pile never removes wood that was measured later.
13. A pile shows the same figures with `--landing` as without it.
14. `tally` never replaces a file that has anything in it, unless it begins with a hauler's header.
15. No option that's given is silently dropped.

## Other rules
These are the ones that neither SPEC.md nor README.md gives.

### Trees and calibrations
- Trees with the same machine and number are copies of one tree, even if the machine reused the
  number. If they differ, the tree is reported as changed, and the copy in the file that the machine
  saved last replaces the whole tree. Of two that were saved in the same second, the one that's read
  last is kept. Nothing else depends on the order of the files.
- A calibration goes by its time, and not by which file it's in or where. It replaces the one before
  it, and doesn't apply to a tree that was measured in the same second. Two different calibrations of
  one machine in the same second stop the run, as a damaged file does.
- A missing calibration isn't noticed. A tree gets the last one before it in the files that were
  given, and if there's none, its sizes are taken as measured.
- No trunk's shape is questioned, however unlikely, so a wild diameter can change a volume or a grade.

### Logs, piles and loads
- The measured trunk ends at its last diameter. Cut positions are checked and shown as measured,
  before calibration.
- Both of two overlapping logs are left out, even if one of them also runs beyond the trunk. Logs
  that only meet don't overlap. A log that doesn't end after it starts is reported and left out, and
  spoils no other log.
- Lengths and diameters are rounded down to a centimeter and a millimeter before grading, so a log
  of 410.9 cm is within a maximum of 410. Nothing is taken off for bark.
- Landings and grades are told apart by their exact spelling, so "Bridge" and "bridge " are two
  landings, each with its own loads.
- A pile is one grade at one landing. A sound log that fits no row is in its landing's "(no grade)"
  pile. It counts toward the total logs and volume, but has no hauler and no loads.
- Volumes are shown to the nearest liter, so a column may not add up in its last digit. For a
  pile with no pickup, loads are worked out before that rounding.
- A load holds one pile's wood, and goes by volume alone. So three logs of 0.126 m³ make two loads of
  0.2 m³, though no two of them fit together. Any remainder gets a truck, even one shown as 0.000 m³.

### The mill's table and the lists of pickups
- Both are UTF-8, and their columns go by name. A missing column is refused, even in a list that has
  no rows, and extra ones are ignored.
- A doubled column is refused even if it's one that's ignored, or the list has no rows.
- The spaces that are dropped around a cell are plain spaces and tabs. In an empty row, line breaks
  and Unicode's other spaces count too. A row isn't empty if it has something in an ignored column.
- In the table, two haulers whose names differ only in case are refused, and so is a name that's
  blank, is over 251 bytes, begins with a dot, or has a slash, a backslash or a control character.
- A pickup's volume has only digits and a point, so `+1`, `1e2` and `1.0000` are refused. `yes` and
  `no` have to be in lower case.
- A pickup's time may have `t` or a space for `T`, and `z` for `Z`, but an offset such as `+01` or
  `+0100` is refused. A leap second counts as the second before it.
- If two rows of one waybill disagree, the message names the one that's read later, as it's spelled.

### `--landing`
- A tree is at the landing of the copy that's counted, even if it has no sound log. A site with no
  trees puts no tree at its landing, and nor does a copy that was replaced.
- Bad input is refused before the names are checked. Each name that has no tree is then listed once,
  in the order given.

### The `--out` folder
- A hauler's file is made for a spreadsheet. It begins with a byte-order mark, and a `'` goes before
  a name that would be taken for a formula or changed as a number, such as `=Gate`, `3-4` or `007`.
- A name such as `MAR12` gets no `'` in a hauler's file, though a spreadsheet may take it for a date.
- A hauler with no piles gets a file with just the header.
- The haulers' files are replaced one by one, each of them whole. If a run fails partway, the rest
  are still the old ones, so a pile that changed hauler can be in two files or none until it's run
  again.
- An old hauler's file is known by having the header as its first line. The byte-order mark is
  optional, and the line may end with LF, CR LF or the file's end, but not a carriage return alone.
- Under a hauler's name, only such a file or one with no bytes is replaced, so one that has only a
  byte-order mark isn't. Nor is one of the run's inputs, anything that isn't an ordinary file, or a
  file that can't be read, even an empty one. On a disk that ignores case, BERG.csv is under berg's
  name. Elsewhere it's another file.
- Under any other name, an old hauler's file is left over if it's directly in the folder, its name
  ends in a lower-case `.csv`, and a later line has more than whitespace. Folders, pipes and devices
  are ignored. A link is judged by what it leads to before the run, so a second name for a hauler's
  file can be left over. A `.csv` file that can't be read stops the run too, and so does a `.csv` link
  that leads nowhere or out of the folder.
- One message names all that's in the way of the haulers' files, in the table's order, and then what's
  left over, in the order of the names' bytes.
- `sample` never replaces a file, and exits with 3 if one of its names is taken.
