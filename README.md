# stemtally

Reads a tree harvester's binary stem files, rebuilds each trunk, grades its logs against the mill's
table, and prints the piles and truckloads at each landing. It can take the haulers' pickups off the
piles, and write a small CSV file for each hauler. [FORMAT.md](FORMAT.md) describes the stem file,
and [NOTES.md](NOTES.md) has the finer rules.

## Running it

Build it with `stet build`, which writes tmp/main. Then:

    tmp/main sample --out demo
    tmp/main tally demo/early.stem demo/late.stem --mill demo/mill.csv --out demo/haulers
    tmp/main tree 121 demo/early.stem --mill demo/mill.csv

- `sample` makes up two stem files and a mill's table. It takes `--trees N`, from 10 to a million,
  and `--seed N`.
- `tally` takes stem files in any order, from any machines. With `--out` it writes HAULER.csv for
  each hauler in the table. With `--pickups` it takes off what has been hauled, as [below](#pickups).
  With `--landing` it reports on [only the landings named](#one-landing-at-a-time).
- `tree` shows one tree's calibration, logs and shape, such as a tree that `tally` reported.

Only `--pickups` and `--landing` may be repeated. A second `--mill`, `--out`, `--trees` or `--seed`
stops the run with 2, even if it has the same value.

An input can't be reached through a link that leads out of the `--out` folder. Name it by its real
path.

The tally above prints:

    Landing      Grade          Hauler  Logs       m³  Loads  Last load m³
    Bridge Road  birch pulp     lund     185   27.896      1        27.896
    Bridge Road  pine saw       berg     345   95.766      3        11.766
    Bridge Road  softwood pulp  lund     837   42.290      2         2.290
    Bridge Road  spruce saw     berg     279   78.952      2        33.952
    Bridge Road  (no grade)     -         18    2.792      -             -
    Quarry Gate  birch pulp     lund     104   14.310      1        14.310
    Quarry Gate  pine saw       berg     223   63.093      2        21.093
    Quarry Gate  softwood pulp  lund     591   29.060      1        29.060
    Quarry Gate  spruce saw     berg     168   45.898      2         0.898
    Quarry Gate  (no grade)     -         25    4.450      -             -
    Total                               2775  404.508     14

    Left out of the loads: 3 logs
    Site         Machine  Tree  Log  Cut at cm  Fault
    North Ridge       41   121    1      0-495  overlaps log 2
    North Ridge       41   121    2    471-796  overlaps log 1
    Long Marsh        41   599    5  1789-2350  runs beyond the measured trunk

| Exit code | |
|-|-|
| 0 | All went well, as far as the report shows |
| 1 | The tally is complete, but it lists a tree as repeated with changes, a problem with pickups, or logs that were left out, as in the sample |
| 2 | An argument or an input can't be used, or something in the `--out` folder is in the way or left over. Nothing was written |
| 3 | Some output couldn't be written |
| 141 | What was reading the output stopped early, as `head` does |

## Pickups

Save a hauler's list as pickups.csv:

    hauler,waybill,time,landing,grade,volume_m3,emptied
    berg,1041,2027-01-04T09:30:00Z,Bridge Road,pine saw,42,no

Then name it with `--pickups`, which may be repeated:

    tmp/main tally demo/early.stem demo/late.stem --mill demo/mill.csv \
      --pickups pickups.csv --out demo/haulers

That pile now shows what's waiting, and an account follows the piles:

    Landing      Grade          Hauler  Logs       m³  Loads  Last load m³
    Bridge Road  birch pulp     lund     185   27.896      1        27.896
    Bridge Road  pine saw       berg       -   53.766      2        11.766
    ...
    Total                                  -  362.508     13

    Picked up: 1 waybill
    Landing      Grade     Cut m³  Hauled m³  Waiting m³  Gap m³  Problem
    Bridge Road  pine saw  95.766     42.000      53.766   0.000  -

In berg.csv, its row is `Bridge Road,pine saw,,53.766,2,11.766`.

**A list's** columns go by name, and its empty rows are skipped. It may have only its header. Spaces
around a cell are dropped, except in `landing`. A cell that breaks these rules stops the run with 2:

| Column | |
|-|-|
| `hauler` | Not blank, and compared by exact spelling. It needn't be in the mill's table |
| `landing`, `grade` | Not blank, and compared by exact spelling. `(no grade)` is the ungraded pile |
| `waybill` | Not blank. If it has only the digits 0 to 9, leading zeros make no difference, so 01041 is 1041. Any other keeps its exact spelling, so W-07 and W-7 are two |
| `time` | RFC 3339, with Z or an offset such as `+01:00`. A fraction of a second is dropped |
| `volume_m3` | From 0 to 9999, with at most three decimals |
| `emptied` | `yes` if the truck took the last log, and otherwise `no` or empty |

Rows with the same hauler and waybill are one pickup, so a list can be sent again. If they differ in
another value, the run stops with 2. 42 equals 42.0, and times go by the instant.

**What's waiting** on a pile that has a pickup is the volume cut, to the nearest liter, less its
pickups, and never below zero. If the pile has been emptied, only the trees measured and the pickups
made after the second of its latest emptying count. A pile with any pickup shows no number of logs,
and if nothing is waiting, it's left out of the piles' table and the hauler's file.

**The account** has a row for each landing and grade that a pickup names. Cut and Hauled take no
notice of emptying, and Gap is Cut less Hauled less Waiting. A row's problem is the first of these
that it has. Each may be a typing slip that hides wood, so it gives exit code 1.

| Problem | |
|-|-|
| no such pile | No counted log has that landing and grade |
| more hauled than cut | The sum for what's waiting went below zero |
| gap far below zero | Gap is below zero by more than 1 m³, and also by more than a tenth of Cut, going by the figures as shown |

**Limits:**
- An emptying hides wood if its date is too late, or if cut wood hadn't yet reached the landing. Only
  Gap shows that. Times are taken as given, and never compared with today's date.
- A Gap that's less far below zero, or is above zero, is never a problem by itself, so a wrong date
  can still go unnoticed.
- The stem files and the lists of pickups have to cover the same period.
- A changed table also regrades wood that has been hauled.
- A truck that loads from two piles needs two waybills, such as 1041a and 1041b.
- A ditto mark (`"`) in a list opens a quotation, and can swallow rows.

## One landing at a time

Name a landing with `--landing`, which may be repeated, and goes with the other options:

    tmp/main tally demo/early.stem demo/late.stem --mill demo/mill.csv --landing "Quarry Gate"

Each pile shows the same figures as in the whole tally:

    Landing      Grade          Hauler  Logs       m³  Loads  Last load m³
    Quarry Gate  birch pulp     lund     104   14.310      1        14.310
    Quarry Gate  pine saw       berg     223   63.093      2        21.093
    Quarry Gate  softwood pulp  lund     591   29.060      1        29.060
    Quarry Gate  spruce saw     berg     168   45.898      2         0.898
    Quarry Gate  (no grade)     -         25    4.450      -             -
    Total                               1111  156.811      6

    Left out of the loads: 1 log
    Site        Machine  Tree  Log  Cut at cm  Fault
    Long Marsh       41   599    5  1789-2350  runs beyond the measured trunk

- Names go by exact spelling. If no tree is at a named landing, the run stops with 2. So does bad
  input, whichever landing it's about.
- The piles, their total and the logs that were left out are only those of the named landings.
- The account has their rows, and any row whose landing has no tree at all, since that may be a
  typing slip. Its heading counts the waybills in those rows. With no rows, there's no account.
- The list of changed trees stays whole.
- Exit code 1 goes by what's listed, so a left-out log or a problem that isn't shown doesn't cause it.
- **The haulers' files stay whole.** With `--out`, they still have the piles at every landing.

## What a hauler's file may replace

It replaces only an ordinary file that has no bytes, or whose first line is the header of a hauler's
file. The byte-order mark is optional, and the line may have either ending or none.

Anything else under that name, such as a list of pickups, a folder, a symbolic link or a file that
can't be read, stops the run with 2 before anything is printed or saved. The message names each one.
Move or remove them, and run it again. So **a hauler's file whose header a spreadsheet has changed has
to be moved before the next run.**

## Left-over files

If a hauler leaves the table, the old file would still send trucks to piles that another hauler now
has. So with `--out`, a file directly in the folder is *left over* if all of these hold:

- Its name ends in `.csv`, and this run wouldn't replace it.
- Its first line is the header of a hauler's file, with or without the byte-order mark, and with
  either line ending.
- Some later line isn't blank.

`tally` then names every such file and exits with 2, without printing or saving anything. Move or
remove them, and run it again. It never changes or deletes one itself. A `.csv` file that has to be
checked but can't be read stops the run in the same way. Other files and folders are ignored.

**A file whose header has been changed isn't recognized as left over,** even if a spreadsheet only put
quotes or semicolons in it.

## The mill's table

    grade,species,min_length_cm,max_length_cm,min_top_mm,max_top_mm,hauler,load_m3
    pine saw,pine,490,505,160,500,berg,42
    pine saw,pine,430,445,160,500,berg,42
    pulp,,290,510,60,600,lund,38.5

A log gets the grade of the first row that it fits. The limits are inclusive, and the top is the end
farther from the butt. The species is pine, spruce, birch, aspen or other, or empty for any. `load_m3`
is the solid wood in one truckload. A grade's rows have to agree on the hauler and the load. After
the header, a row whose cells are all empty or only spaces is skipped, however many cells it has. No
grade may be called `(no grade)`.

## What's proved, and what's tested

`stet prove` proves the rules below for every input. The numbers are those of the rules in NOTES.md.
All of them share three gaps, which are only tested:

- **Reading.** The proofs start from the trees, table rows, pickups and options once they've been
  read. They don't show that a file or the command line is read correctly.
- **Showing.** They end at the piles and lists that the report and the haulers' files are made from.
  They don't cover the text, the order of the rows, or the figures worked out for it: the rounded
  volumes, the loads shown, the total, Gap and the number of waybills. Nor do they cover what `tree`
  shows.
- **Finishing.** They don't show that good input always gives a tally.

**Each log is counted once (1).**
- `tally` reads every stem file that it's given, and counts each tree in them once, from the copy that
  was saved last. It lists a tree as changed exactly when its copies differ.
- Reordering or repeating the files changes no tree, unless two different copies of it were saved in
  the same second.
- Before pickups, a pile has exactly the number and the volume of the sound logs of its landing and
  grade. That the formula for a log's volume gives real cubic meters is only tested.

**A calibration applies only to later trees (2).**
- Each tree is measured under the last calibration that its own machine made before it, whichever of
  the files that's in.
- Two calibrations that contradict each other stop the run.

**A faulty log is in no pile (3).**
- A log is *sound*, and is counted, exactly when it has a length, ends on the measured trunk and
  overlaps no other log.
- Every other log is listed once, with a fault that it has, unless `--landing` leaves its landing out.
  Which fault is named, if it has several, is only tested.

**A log's grade follows the mill's table (4).**
- A log gets the grade of the first row that fits its species and its calibrated sizes, and has no
  grade only if no row fits.
- Sizes are rounded down. So a log is never too short or too thin for its grade, but it can be over a
  maximum by the fraction that's rounded off.

**The loads clear what's waiting (5).**
- The loads worked out for a volume add up to it, and none is empty or over the truck's size. That
  each pile is shown with those loads, for its own grade's truck, is only tested.
- Loads go by volume, so whole logs may need more trucks.

**Each hauler gets just that hauler's piles (6).**
- With `--out`, a tally that completes has saved one file for each hauler in the table, and no other.
  It's made from each of that hauler's piles that pickups haven't cleared, once, and from no others.
  `--landing` doesn't narrow it.
- No file is saved until the system has said that it isn't one of the run's inputs.
- No file's name is over 255 bytes. That the file goes under that name in the folder, and that names
  which a disk would confuse are refused, are only tested.

**A damaged stem file is refused (7).**
- A stem file is accepted only if its checksum is right, though a checksum can't notice every change.
  The table and the lists of pickups have none, so one that's cut short but well formed is accepted.
- Decoding or encoding a stem file never panics. That isn't proved of the rest of the program.
- Once any input has been refused, no tally is printed and no hauler's file is saved.

**No hauler's file is left over (8).** Only part of this is proved.
- No hauler's file is saved until every other `.csv` file in the folder has passed a check.
  That the check recognizes a left-over file, and lets other files pass, is only tested.
- That two runs into one folder take turns is only tested. Other programs can ignore the lock.

**A refused run changes no file (9).**
- A tally that exits with 2 has saved no file and printed no report. That each refusal gives 2 is
  only tested.

**The exit code goes by what's listed (10).**
- A tally that completes exits with 1 if it lists a left-out log, a changed tree or a problem in the
  account, and otherwise with 0. Without `--landing`, it lists all of those.

**Each pickup is taken off once, from its own pile (11).**
- `tally` reads every list that it's given, and takes one pickup for each hauler and waybill, however
  the rows are ordered or repeated.
- Two of a hauler's waybills are taken for one just when they're spelled alike, or have only digits
  and differ only in their leading zeros.
- A pile with no pickup stays as it was cut. Any other is left with [what's waiting](#pickups) after
  its own pickups alone.
- Without `--landing`, the account has a row for just the landings and grades that pickups name, with
  the right Cut, Hauled, Waiting and Problem.
- In a row with no problem, Hauled and Waiting together are over Cut by at most 1 m³, or by a tenth
  of Cut if that's more.

**An emptying never removes wood that was measured later (12).**
- An emptied pile starts again from exactly the trees measured after its latest emptying, and only
  later pickups are taken off those. Rounding can drop up to half a liter.
- "Later" goes by the times that the harvester and the driver gave.

**`--landing` changes no pile's figures (13).**
- The report is made from just the named landings' piles, left-out logs and rows of the account, with
  any row whose landing has no tree, and every changed tree. Each is exactly as in the whole tally.
- A named landing that has no tree stops the run.

**Only an empty file or a hauler's file is replaced (14).**
- No hauler's file is saved until each one's name has been found to be free, or to be that of an
  ordinary file that's empty or has the header as its first line.
- That takes it that no other program changes the folder between the check and the save. That the
  message names each thing that's in the way is only tested.

How the rest is tested:
- The reader of stem files is compared with a plain one that's written from FORMAT.md, on drawn and
  altered records under a right checksum. What's written reads back, and a file that's cut short or
  has a changed bit is refused.
- The report, the exit code and the haulers' files are compared with a slow model. It draws tapered
  and bumpy trunks, cuts at any centimeter, files with several sites, and mill tables. Other tests
  shuffle, repeat and damage those files, or add pickups in lists that are shuffled and repeated,
  or name some landings.
- Drawn tallies are run into folders of drawn haulers' files and near misses, and the whole disk is
  compared with the model's. Examples cover links, unreadable files and a disk that ignores case.
- Volumes are compared with textbook shapes, and with thin slices that use the real π.
- Reading the table and the lists of pickups, and skipping their empty rows, the command line,
  the error messages, and the `tree` and `sample` commands. So it's only tested that a repeated option
  is refused (15).
- Two runs that write to one folder at once, and a crash or a failing disk during a save.
- Very many calibrations, landings, trees, pickups or rows of the table are read quickly, in several
  orders.

Checked as it runs: a total that overflowed would stop the program, and not wrap around.

A million trees, in 245 MB of files, were tallied in about 2 seconds with 750 MB of memory. Each log
is tried against the table's rows in turn, so a very long table slows that down. A million pickups
added about a second and 200 MB.
