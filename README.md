# stemtally

Reads a tree harvester's binary stem files, rebuilds each trunk, grades its logs against the mill's
table, and prints the piles and truckloads at each landing. It can take the haulers' pickups off the
piles, and write a small CSV file for each hauler. [FORMAT.md](FORMAT.md) describes the stem file,
and [NOTES.md](NOTES.md) has the finer rules.

## Running it

Build it with `stet build`, which writes tmp/main. Then:

    tmp/main sample --out demo
    tmp/main tally demo/early.stem demo/late.stem --mill demo/mill.csv --out demo/haulers
    tmp/main tree 121 demo/early.stem --mill demo/mill.csv

- `sample` makes up two stem files and a mill's table. It takes `--trees N`, from 10 to a million,
  and `--seed N`.
- `tally` takes stem files in any order, from any machines. With `--out` it writes HAULER.csv for
  each hauler in the table. With `--pickups` it takes off what has been hauled, as [below](#pickups).
  With `--landing` it reports on [only the landings named](#one-landing-at-a-time).
- `tree` shows one tree's calibration, logs and shape, such as a tree that `tally` reported.

The tally above prints:

    Landing      Grade          Hauler  Logs       m³  Loads  Last load m³
    Bridge Road  birch pulp     lund     185   27.896      1        27.896
    Bridge Road  pine saw       berg     345   95.766      3        11.766
    Bridge Road  softwood pulp  lund     837   42.290      2         2.290
    Bridge Road  spruce saw     berg     279   78.952      2        33.952
    Bridge Road  (no grade)     -         18    2.792      -             -
    Quarry Gate  birch pulp     lund     104   14.310      1        14.310
    Quarry Gate  pine saw       berg     223   63.093      2        21.093
    Quarry Gate  softwood pulp  lund     591   29.060      1        29.060
    Quarry Gate  spruce saw     berg     168   45.898      2         0.898
    Quarry Gate  (no grade)     -         25    4.450      -             -
    Total                               2775  404.508     14

    Left out of the loads: 3 logs
    Site         Machine  Tree  Log  Cut at cm  Fault
    North Ridge       41   121    1      0-495  overlaps log 2
    North Ridge       41   121    2    471-796  overlaps log 1
    Long Marsh        41   599    5  1789-2350  runs beyond the measured trunk

| Exit code | |
|-|-|
| 0 | All went well, as far as the report shows |
| 1 | The tally is complete, but it lists a tree as repeated with changes, a problem with pickups, or logs that were left out, as in the sample |
| 2 | An argument or an input can't be used, or a hauler's file is left over. Nothing was written |
| 3 | Some output couldn't be written |
| 141 | What was reading the output stopped early, as `head` does |

## Pickups

Save a hauler's list as pickups.csv:

    hauler,waybill,time,landing,grade,volume_m3,emptied
    berg,1041,2027-01-04T09:30:00Z,Bridge Road,pine saw,42,no

Then name it with `--pickups`, which may be repeated:

    tmp/main tally demo/early.stem demo/late.stem --mill demo/mill.csv \
      --pickups pickups.csv --out demo/haulers

That pile now shows what's waiting, and an account follows the piles:

    Landing      Grade          Hauler  Logs       m³  Loads  Last load m³
    Bridge Road  birch pulp     lund     185   27.896      1        27.896
    Bridge Road  pine saw       berg       -   53.766      2        11.766
    ...
    Total                                  -  362.508     13

    Picked up: 1 waybill
    Landing      Grade     Cut m³  Hauled m³  Waiting m³  Gap m³  Problem
    Bridge Road  pine saw  95.766     42.000      53.766   0.000  -

In berg.csv, its row is `Bridge Road,pine saw,,53.766,2,11.766`.

**A list's** columns go by name, and its empty rows are skipped. It may have only its header. Spaces
around a cell are dropped, except in `landing`. A cell that breaks these rules stops the run with 2:

| Column | |
|-|-|
| `hauler`, `waybill` | Not blank, and compared by exact spelling. The hauler needn't be in the mill's table |
| `landing`, `grade` | The same. `(no grade)` is the ungraded pile |
| `time` | RFC 3339, with Z or an offset such as `+01:00`. A fraction of a second is dropped |
| `volume_m3` | From 0 to 9999, with at most three decimals |
| `emptied` | `yes` if the truck took the last log, and otherwise `no` or empty |

Rows with the same hauler and waybill are one pickup, so a list can be sent again. If they differ in
another value, the run stops with 2. 42 equals 42.0, and times go by the instant.

**What's waiting** on a pile that has a pickup is the volume cut, to the nearest liter, less its
pickups, and never below zero. If the pile has been emptied, only the trees measured and the pickups
made after the second of its latest emptying count. A pile with any pickup shows no number of logs,
and if nothing is waiting, it's left out of the piles' table and the hauler's file.

**The account** has a row for each landing and grade that a pickup names. Cut and Hauled take no
notice of emptying, and Gap is Cut less Hauled less Waiting. The problem is "no such pile" if no
counted log has that landing and grade, or else "more hauled than cut" if the sum for what's waiting
went below zero. Either may be a typing slip that hides wood, so it gives exit code 1.

**Two limits:**
- An emptying hides wood if its date is too late, or if cut wood hadn't yet reached the landing. Only
  Gap shows that. Times are taken as given, and never compared with today's date.
- The stem files and the lists of pickups have to cover the same period.

## One landing at a time

Name a landing with `--landing`, which may be repeated, and goes with the other options:

    tmp/main tally demo/early.stem demo/late.stem --mill demo/mill.csv --landing "Quarry Gate"

Each pile shows the same figures as in the whole tally:

    Landing      Grade          Hauler  Logs       m³  Loads  Last load m³
    Quarry Gate  birch pulp     lund     104   14.310      1        14.310
    Quarry Gate  pine saw       berg     223   63.093      2        21.093
    Quarry Gate  softwood pulp  lund     591   29.060      1        29.060
    Quarry Gate  spruce saw     berg     168   45.898      2         0.898
    Quarry Gate  (no grade)     -         25    4.450      -             -
    Total                               1111  156.811      6

    Left out of the loads: 1 log
    Site        Machine  Tree  Log  Cut at cm  Fault
    Long Marsh       41   599    5  1789-2350  runs beyond the measured trunk

- Names go by exact spelling. If no tree is at a named landing, the run stops with 2. So does bad
  input, whichever landing it's about.
- The piles, their total and the logs that were left out are only those of the named landings.
- The account has their rows, and any row whose landing has no tree at all, since that may be a
  typing slip. Its heading counts the waybills in those rows. With no rows, there's no account.
- The list of changed trees stays whole.
- Exit code 1 goes by what's listed, so a left-out log or a problem that isn't shown doesn't cause it.
- **The haulers' files stay whole.** With `--out`, they still have the piles at every landing.

## Left-over files

If a hauler leaves the table, the old file would still send trucks to piles that another hauler now
has. So with `--out`, a file directly in the folder is *left over* if all of these hold:

- Its name ends in `.csv`, and this run wouldn't replace it.
- Its first line is the header of a hauler's file, with or without the byte-order mark, and with
  either line ending.
- Some later line isn't blank.

`tally` then names every such file and exits with 2, without printing or saving anything. Move or
remove them, and run it again. It never changes or deletes one itself. A `.csv` file that has to be
checked but can't be read stops the run in the same way. Other files and folders are ignored.

**A file whose header has been changed isn't recognized,** even if a spreadsheet only put quotes or
semicolons in it.

## The mill's table

    grade,species,min_length_cm,max_length_cm,min_top_mm,max_top_mm,hauler,load_m3
    pine saw,pine,490,505,160,500,berg,42
    pine saw,pine,430,445,160,500,berg,42
    pulp,,290,510,60,600,lund,38.5

A log gets the grade of the first row that it fits. The limits are inclusive, and the top is the end
farther from the butt. The species is pine, spruce, birch, aspen or other, or empty for any. `load_m3`
is the solid wood in one truckload. A grade's rows have to agree on the hauler and the load. After
the header, a row whose cells are all empty or only spaces is skipped, however many cells it has. No
grade may be called `(no grade)`.

## What's proved, and what's tested

`stet prove` proves the following for every input. The numbers are those of the rules in NOTES.md.
Except for freedom from panics, the proofs are about runs that finish. They cover the
tally's piles and lists, and laying those out as text is only tested.

| Rule | Proved | Where the proof stops |
|-|-|-|
| 1 | `tally` reads every file that it's given. Each tree in them is held once, under its machine and number, as a copy that was saved last, and no other tree is. A tree is listed as changed exactly when its copies differ. The order of the files and their repeats change no tree, unless two different copies were saved in the same second. | It starts from the records that the reader returns. |
| 1, 3 | Each pile has exactly the number and the volume of the sound logs of its landing and grade, and no pile is empty. A log's volume is that of its one-centimeter slices, calibrated and then rounded. | That the slices' formula gives real cubic meters is only tested. |
| 2 | Every calibration in the files is taken in under its machine, and a file is refused for its calibrations exactly when one contradicts another. The tally measures each tree under the last one that its machine made before it. No later one, and no other machine's, affects that choice. | That `tree` shows the same calibration is only tested. |
| 3 | A log is sound exactly when it has a length, ends on the measured trunk and overlaps no other log. So no centimeter of a counted log is off the trunk or in another log. Each other log is listed once, with a fault that it has, unless `--landing` leaves its landing out. | Which fault is named, if it has several, is only tested. |
| 4 | A log gets the grade of the first row that its species and its calibrated, rounded-down sizes fit, and has none only if no row fits. Rounding never gives a grade to a log that's too short or too thin for it. | The table is the one parsed from the file that was named, but the parsing is only tested. A log can be over a row's maximum by the fraction that's rounded off. |
| 5 | The loads worked out for a pile add up to the volume that's waiting, and none is empty or over the truck's size. | Whole logs may need more trucks than their volume does. That the report and the haulers' files show these loads, for that grade's truck, is only tested. |
| 6 | There's one file for each hauler in the table. It's made from what's waiting on each of that hauler's piles that pickups haven't cleared, once, and from no others. With `--out`, a run that completes has saved every one of those files, from the tally that it prints, before `--landing` narrows that, and saves no other. No file is saved until the system has said that it isn't one of the inputs, which include the lists of pickups, and no file's name is over 255 bytes. | Turning a file's piles into CSV, joining its name to the folder's, and refusing names that a disk would confuse, are only tested. |
| 7 | No bytes make the reader panic, and it accepts a file only if the checksum is right. Once a stem file, the table or a list of pickups has been refused, no tally is printed and no hauler's file is saved. | That the reader follows FORMAT.md is only tested. A checksum can't notice every change. The table has none, so one that's cut short but still well formed is accepted. |
| 8 | No hauler's file is saved until the folder has been locked and listed, and each `.csv` name that the run wouldn't replace has been checked and cleared. A check that fails stops the run. | The check itself, which reads a file and tells whether it lists a hauler's piles, is only tested. So are the message, that other files don't stop a run, and that the lock is held to the end. Other programs can ignore the lock. |
| 9 | A tally that exits with 2 has saved no file and printed no tally. | That each refusal gives 2 is only tested. |
| 10 | A tally that completes exits with 0 exactly when it lists no log as left out, no tree as changed and no problem in the account, and otherwise with 1. Without `--landing`, it lists all of those. With 0, every copy of every tree that was read is the same as the one that's counted. | |
| 11 | `tally` reads every list that it's given. If it goes on, it holds just the pickups in their rows, one for each hauler and waybill, so the rows' order and repeats don't change what's taken off. No pickup can name two piles. A pile with no pickup is left as it was cut. Any other is left with what's waiting, as defined above, from its own pickups alone. The whole account has a row for just the landings and grades that pickups name, with the right Cut, Hauled, Waiting and Problem. | It starts from the rows that the list's reader returns. That rows which agree are never refused is only tested, and so are the gap, the total, the number of waybills and the order of the rows. |
| 12 | The volume that a pile's pickups are taken from is exactly that of its logs from trees measured after all of its emptyings. Only pickups made after all of them are taken off it. | Rounding can drop up to half a liter. The times are those that the harvester and the driver gave, and reading a list's times is only tested. |
| 13 | With `--landing`, the report is made from just the named landings' piles and left-out logs, their rows of the account and those whose landing has no tree, and every changed tree. Each is exactly as in the whole tally. Without the option, nothing is dropped. A tally goes on only if each named landing has a tree, and the check of the names refuses no others. | The total, the number of waybills and the message for a name that has no tree are only tested. |

The writer of stem files, which `sample` uses, is also proved not to panic.

Only tested:
- The reader is compared with a plain one that's written from FORMAT.md, on drawn and altered records
  under a right checksum. What's written reads back, and a file that's cut short or has a changed bit
  is refused.
- The report, the exit code and the haulers' files are compared with a slow model. It draws tapered
  and bumpy trunks, cuts at any centimeter, files with several sites, and mill tables. Other tests
  shuffle, repeat and damage those files, or add pickups in lists that are shuffled and repeated,
  or name some landings.
- Drawn tallies are run into folders of drawn haulers' files and near misses, and the whole disk is
  compared with the model's. Examples cover links, unreadable files and a disk that ignores case.
- Volumes are compared with textbook shapes, and with thin slices that use the real π.
- Reading the table and the lists of pickups, and skipping their empty rows, the command line,
  the error messages, and the `tree` and `sample` commands.
- Two runs that write to one folder at once, and a crash or a failing disk during a save.
- Very many calibrations, landings, trees, pickups or rows of the table are read quickly, in several
  orders.

Checked as it runs: a total that overflowed would stop the program, and not wrap around.

A million trees, in 245 MB of files, were tallied in about 2 seconds with 750 MB of memory. Each log
is tried against the table's rows in turn, so a very long table slows that down. A million pickups
added about a second and 200 MB.
