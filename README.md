# stemtally

stemtally tells log haulers how much wood is waiting for them, and how many trucks it will take.

A tree harvester measures each trunk and cuts it into logs, and records both in a *stem file*. The logs
are taken to a *landing*, a place at the roadside where trucks load, which has one *pile* for each of
the mill's grades. stemtally reads the stem files, grades each log, and prints the volume and the
truckloads of each pile. It can also write a small CSV file for each hauler.

## Tallying the piles

These commands build the program, make up two stem files and a mill's table, and tally them:

    stet build
    tmp/main sample --out demo
    tmp/main tally demo/early.stem demo/late.stem --mill demo/mill.csv --out demo/haulers

The tally prints:

    Landing      Grade          Hauler  Logs       m³  Loads  Last load m³
    Bridge Road  birch pulp     lund     185   27.896      1        27.896
    Bridge Road  pine saw       berg     345   95.766      3        11.766
    Bridge Road  softwood pulp  lund     837   42.290      2         2.290
    Bridge Road  spruce saw     berg     279   78.952      2        33.952
    Bridge Road  (no grade)     -         18    2.792      -             -
    Quarry Gate  birch pulp     lund     104   14.310      1        14.310
    Quarry Gate  pine saw       berg     223   63.093      2        21.093
    Quarry Gate  softwood pulp  lund     591   29.060      1        29.060
    Quarry Gate  spruce saw     berg     168   45.898      2         0.898
    Quarry Gate  (no grade)     -         25    4.450      -             -
    Total                               2775  404.508     14

    Left out of the loads: 3 logs
    Site         Machine  Tree  Log  Cut at cm  Fault
    North Ridge       41   121    1      0-495  overlaps log 2
    North Ridge       41   121    2    471-796  overlaps log 1
    Long Marsh        41   599    5  1789-2350  runs beyond the measured trunk

The second file repeats some of the first one's trees, but each log is counted once. Three logs have cut
positions that can't be right, so they're in no pile, and the run exits with 1 to say so. The folder
demo/haulers now has berg.csv and lund.csv, each with just that hauler's piles.

`tally` takes stem files in any order, from any machines. Without `--out`, it saves nothing.

## The mill's table

Every tally needs a table, in CSV, that says which logs make each grade and who hauls them:

    grade,species,min_length_cm,max_length_cm,min_top_mm,max_top_mm,hauler,load_m3
    pine saw,pine,490,505,160,500,berg,42
    pine saw,pine,430,445,160,500,berg,42
    pulp,,290,510,60,600,lund,38.5

A log gets the grade of the first row that it fits. The limits are inclusive, and the top is the end
farther from the butt. The species is pine, spruce, birch, aspen or other, or empty for any. `load_m3`
is the solid wood in one truckload. A grade's rows have to agree on the hauler and the load. After
the header, a row whose cells are all empty or only spaces is skipped, however many cells it has. No
grade may be called `(no grade)`.

## Pickups

A *pickup* is one truck's load from one pile, and its *waybill* is the numbered note that travels with
that load. Haulers send in lists of their pickups. To try one, save this as pickups.csv:

    hauler,waybill,time,landing,grade,volume_m3,emptied
    berg,1041,2027-01-04T09:30:00Z,Bridge Road,pine saw,42,no

Then name it with `--pickups`, which may be repeated:

    tmp/main tally demo/early.stem demo/late.stem --mill demo/mill.csv \
      --pickups pickups.csv --out demo/haulers

That pile now shows what's waiting, and an account follows the piles:

    Landing      Grade          Hauler  Logs       m³  Loads  Last load m³
    Bridge Road  birch pulp     lund     185   27.896      1        27.896
    Bridge Road  pine saw       berg       -   53.766      2        11.766
    ...
    Total                                  -  362.508     13

    Picked up: 1 waybill
    Landing      Grade     Cut m³  Hauled m³  Waiting m³  Gap m³  Problem
    Bridge Road  pine saw  95.766     42.000      53.766   0.000  -

In berg.csv, its row is `Bridge Road,pine saw,,53.766,2,11.766`.

**A list's** empty rows are skipped, and it may have only its header. Spaces around a cell are dropped,
except in `landing`. A cell that breaks these rules stops the run with 2:

| Column | |
|-|-|
| `hauler` | Not blank, and compared by exact spelling. It needn't be in the mill's table |
| `landing`, `grade` | Not blank, and compared by exact spelling. `(no grade)` is the ungraded pile |
| `waybill` | Not blank. If it has only the digits 0 to 9, leading zeros make no difference, so 01041 is 1041. Any other keeps its exact spelling, so W-07 and W-7 are two |
| `time` | RFC 3339, with Z or an offset such as `+01:00`. A fraction of a second is dropped |
| `volume_m3` | From 0 to 9999, with at most three decimals |
| `emptied` | `yes` if the truck took the last log, and otherwise `no` or empty |

Rows with the same hauler and waybill are one pickup, so a list can be sent again. If they differ in
another value, the run stops with 2. 42 equals 42.0, and times go by the instant.

**What's waiting** on a pile that has a pickup is the volume cut, to the nearest liter, less its
pickups, and never below zero. If the pile has been emptied, only the trees measured and the pickups
made after the second of its latest emptying count. A pile with any pickup shows no number of logs,
and if nothing is waiting, it's left out of the piles' table and the hauler's file.

**The account** has a row for each landing and grade that a pickup names. Cut and Hauled take no
notice of emptying, and Gap is Cut less Hauled less Waiting. A row's problem is the first of these
that it has. Each may be a typing slip that hides wood, so it gives exit code 1.

| Problem | |
|-|-|
| no such pile | No counted log has that landing and grade |
| more hauled than cut | The sum for what's waiting went below zero |
| gap far below zero | Gap is below zero by more than 1 m³, and also by more than a tenth of Cut, going by the figures as shown |

## One landing at a time

Name a landing with `--landing`, which may be repeated, and goes with the other options:

    tmp/main tally demo/early.stem demo/late.stem --mill demo/mill.csv --landing "Quarry Gate"

Each pile shows the same figures as in the whole tally:

    Landing      Grade          Hauler  Logs       m³  Loads  Last load m³
    Quarry Gate  birch pulp     lund     104   14.310      1        14.310
    Quarry Gate  pine saw       berg     223   63.093      2        21.093
    Quarry Gate  softwood pulp  lund     591   29.060      1        29.060
    Quarry Gate  spruce saw     berg     168   45.898      2         0.898
    Quarry Gate  (no grade)     -         25    4.450      -             -
    Total                               1111  156.811      6

    Left out of the loads: 1 log
    Site        Machine  Tree  Log  Cut at cm  Fault
    Long Marsh       41   599    5  1789-2350  runs beyond the measured trunk

- Names go by exact spelling. If no tree is at a named landing, the run stops with 2. So does bad
  input, whichever landing it's about.
- The piles, their total and the logs that were left out are only those of the named landings.
- The account has their rows, and any row whose landing has no tree at all, since that may be a
  typing slip. Its heading counts the waybills in those rows. With no rows, there's no account.
- The list of changed trees stays whole.
- Exit code 1 goes by what's listed, so a left-out log or a problem that isn't shown doesn't cause it.
- **The haulers' files stay whole.** With `--out`, they still have the piles at every landing.

## The other commands

`tree` shows one tree's calibration, logs and shape, such as a tree that `tally` reported:

    tmp/main tree 121 demo/early.stem --mill demo/mill.csv

`sample` makes up files to try. It takes `--trees N`, from 10 to a million, and `--seed N`.

## Exit codes and refusals

| Exit code | |
|-|-|
| 0 | All went well, as far as the report shows |
| 1 | The tally is complete, but it lists a tree as repeated with changes, a problem with pickups, or logs that were left out, as in the sample |
| 2 | An argument or an input can't be used, or something in the `--out` folder is in the way or left over. Nothing was written |
| 3 | Some output couldn't be written |
| 141 | What was reading the output stopped early, as `head` does |

A run is refused with 2, before it prints or saves anything, in these less obvious cases too:

- **An option is repeated,** even with the same value. Only `--pickups` and `--landing` may be.
- **Something is in the way of a hauler's file.** It replaces only an empty file or an earlier hauler's
  file, and never a list of pickups, a folder or a link. Move or remove what the message names.
- **An old hauler's file is left over.** If a hauler leaves the table, an old file that lists piles
  would still send trucks to them. `tally` never changes or deletes it, so move or remove it yourself.
- **An input is reached through a link that leads out of the `--out` folder.** Name it by its real path.

## Limits

- A hauler's file is known by its header. If a spreadsheet changes that, even by adding quotes or
  semicolons, the file is no longer replaced, and isn't noticed if it's left over.
- A table or a list of pickups that's cut short but well formed is accepted.
- An emptying hides wood if its date is too late, or if cut wood hadn't yet reached the landing. Only
  Gap shows that. Times are taken as given, and never compared with today's date.
- A Gap that's less far below zero, or is above zero, is never a problem by itself, so a wrong date
  can still go unnoticed.
- The stem files and the lists of pickups have to cover the same period.
- A changed table also regrades wood that has been hauled.
- A truck that loads from two piles needs two waybills, such as 1041a and 1041b.
- A ditto mark (`"`) in a list opens a quotation, and can swallow rows.

[NOTES.md](NOTES.md) has the finer rules and limits.

## What's proved, and what's tested

`stet prove` proves these rules for every input. The numbers are those of the rules in NOTES.md.

- **Trees (1, 2).** Each tree is counted once, from the copy that was saved last, under the last
  calibration that its own machine made before measuring it.
- **Logs (3, 4).** A log is counted exactly when it has a length, ends on the measured trunk and
  overlaps no other. The rest are reported, unless `--landing` leaves them out. A log's grade is that
  of the first row that fits, and before pickups, a pile has just the logs of its landing and grade.
- **Pickups (11, 12).** Each pickup is taken off once, from its own pile, and an emptying spares the
  trees that were measured after it. The account has the right Cut, Hauled, Waiting and Problem.
- **Loads (5).** The loads worked out for a volume add up to it, and none is empty or too large.
- **The report (10, 13).** `--landing` picks what's listed and changes no pile's figures. A complete tally
  exits with 1 if it lists a left-out log, a changed tree or a problem, and otherwise with 0.
- **Haulers' files (6, 14).** Each is made from all of that hauler's waiting piles and no others. It
  replaces only an empty file or a hauler's file, so long as no other program changes the folder.
- **Refusals (7, 9).** A stem file with a wrong checksum is refused, though a checksum can't notice
  every change. A tally that exits with 2 has printed no report and saved no file.

The proofs start once the inputs have been read, and end at the piles and lists that the output is made
from. So these things are only tested:

- The files and the command line are read correctly, and a repeated option is refused (15).
- The formula for a log's volume gives real cubic meters.
- The output has the right text and order, with the right rounding, loads, totals and Gap, and goes in
  the right files. Each refusal has the right message and exit code.
- Left-over files are recognized (8), two runs into one folder take turns, and a crash leaves each file
  whole.
- Good input gives a tally, and `tree` and `sample` do their jobs.

`stet test --scripts` runs the tests. Besides examples, they compare drawn tallies with a slow model, and
the reader of stem files with a plain one. Totals are checked as the program runs, so one that
overflowed would stop it.

## Speed

A million trees, in 245 MB of files, were tallied in about 2 seconds with 750 MB of memory. Each log
is tried against the table's rows in turn, so a very long table slows that down. A million pickups
added about a second and 200 MB.

## The code

Start at `run_tally` in src/main.stet. A tally is read by inputs.stet, sorted into piles by tally.stet,
has its pickups taken off by stock.stet, is saved by out_folder.stet and is laid out by report.stet.
Each module's tests are beside it, those that run the whole command are in src/end_to_end/, and the
scripts in test/ try the built program. [FORMAT.md](FORMAT.md) describes the stem file.
