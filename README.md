# stemtally

Reads a tree harvester's binary stem files, rebuilds each trunk, grades its logs against the mill's
table, and prints the piles and truckloads at each landing. It can also write a small CSV file for
each hauler. [FORMAT.md](FORMAT.md) describes the stem file, and [NOTES.md](NOTES.md) has the finer
rules.

## Running it

Build it with `stet build`, which writes tmp/main. Then:

    tmp/main sample --out demo
    tmp/main tally demo/early.stem demo/late.stem --mill demo/mill.csv --out demo/haulers
    tmp/main tree 121 demo/early.stem --mill demo/mill.csv

- `sample` makes up two stem files and a mill's table. It takes `--trees N`, from 10 to a million,
  and `--seed N`.
- `tally` takes stem files in any order, from any machines. With `--out` it writes HAULER.csv for
  each hauler in the table.
- `tree` shows one tree's calibration, logs and shape, such as a tree that `tally` reported.

The tally above prints:

    Landing      Grade          Hauler  Logs       m³  Loads  Last load m³
    Bridge Road  birch pulp     lund     185   27.896      1        27.896
    Bridge Road  pine saw       berg     345   95.766      3        11.766
    Bridge Road  softwood pulp  lund     837   42.290      2         2.290
    Bridge Road  spruce saw     berg     279   78.952      2        33.952
    Bridge Road  (no grade)     -         18    2.792      -             -
    Quarry Gate  birch pulp     lund     104   14.310      1        14.310
    Quarry Gate  pine saw       berg     223   63.093      2        21.093
    Quarry Gate  softwood pulp  lund     591   29.060      1        29.060
    Quarry Gate  spruce saw     berg     168   45.898      2         0.898
    Quarry Gate  (no grade)     -         25    4.450      -             -
    Total                               2775  404.508     14

    Left out of the loads: 3 logs
    Site         Machine  Tree  Log  Cut at cm  Fault
    North Ridge       41   121    1      0-495  overlaps log 2
    North Ridge       41   121    2    471-796  overlaps log 1
    Long Marsh        41   599    5  1789-2350  runs beyond the measured trunk

| Exit code | |
|-|-|
| 0 | All went well |
| 1 | The tally is complete, but some logs were left out, as they are in the sample |
| 2 | An argument or an input can't be used, and nothing was written |
| 3 | Some output couldn't be written |

## The mill's table

    grade,species,min_length_cm,max_length_cm,min_top_mm,max_top_mm,hauler,load_m3
    pine saw,pine,490,505,160,500,berg,42
    pine saw,pine,430,445,160,500,berg,42
    pulp,,290,510,60,600,lund,38.5

A log gets the grade of the first row that it fits. The limits are inclusive, and the top is the end
farther from the butt. The species is pine, spruce, birch, aspen or other, or empty for any. `load_m3`
is the solid wood in one truckload. A grade's rows have to agree on the hauler and the load.

## What's proved, and what's tested

Proved for every input:
- A tree is held once for its machine and number. The piles have exactly as many logs as the held
  trees have sound ones, and the number reported as left out is all the rest.
- A log is sound exactly when it has a length, ends on the measured trunk and overlaps no other log.
  So no centimeter of a counted log is off the trunk or in another log.
- Of a machine's calibrations, the one chosen for a tree is the last made before it was measured.
  Adding a later one doesn't change the choice.
- The row chosen for a log is the first that its species and sizes fit, and there's none only if no
  row fits.
- The loads worked out for a pile clear it, and none is empty or over the truck's size.
- The piles picked for a hauler are all of that hauler's, and no others.
- No bytes can make the stem file's reader panic.

Only tested:
- Reading and writing stem files, refusing damaged ones, and reading the table.
- That every tree and calibration in the files is taken in under the right machine, that the chosen
  calibration and row are applied, and that each log goes to the right pile or is the one reported.
  These are compared with a slow model on generated files.
- Lengths, diameters and volumes, which are compared with textbook shapes and thin slices.
- The text that's printed and saved, and two runs that write to one folder at once.

A million trees, in 245 MB of files, were tallied in about 2 seconds with 750 MB of memory.
