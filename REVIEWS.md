# Reviews

## 2027-01-07, at 60db62f

**No bug was found.**

### What I tried
- 3,000 drawn tallies against a separate model, with corrections, tied times, calibrations, faulty
  cuts, repeated lists, emptyings and `--landing`. The reports' figures, the exit codes and the
  haulers' files all agreed.
- A stem file cut at every byte, 1,500 altered ones under a right checksum, and the largest and
  smallest trees. Nothing panicked.
- Tables and lists with odd line endings, quotes, empty rows, columns, volumes and times. Landings
  named like options, paths, numbers and formulas, or with control characters, or of 255 bytes.
- Inputs from pipes, a full standard output, links, pipes and folders in the `--out` folder, and 150
  pairs of runs into one folder at once.
- A million trees with `--landing` took 1.3 s. 10,000 files with a million pickups, 50 haulers and
  5,000 named landings took 2.3 s.

### For the owner to decide
None of these breaks a rule, but each could hurt a user, and I saw each happen. "The sample" is what
`sample` writes, and its figures are for Bridge Road. The first three aren't in README.md or NOTES.md.

1. **A change to the mill's table brings hauled wood back.** Empty the sample's pine saw pile with a
   pickup of all 95.766 m³ on January 5, and then raise that grade's `min_top_mm` from 160 to 200.
   The hauled logs are graded again, so lund's softwood pulp grows from 42.290 to 60.806 m³. No problem
   is shown, only a Gap of -18.516 for pine saw. Should a log keep the grade that it was cut under?
2. **A hauler's file replaces any file of its name that isn't an input of that run.** Keep berg's
   list of pickups as haulers/berg.csv, and run with `--out haulers` but without `--pickups`. The list
   is lost, with no warning. Should a file without a hauler's header stop the run?
3. **A second `--mill` or `--out` silently replaces the first,** though `--pickups` and `--landing`
   add up. With the sample's table split in two, `--mill saw.csv --mill pulp.csv` grades every sawlog
   as pulp. Should a repeat be refused?
4. **With `--landing` and `--out`, a pile can leave a hauler's file with exit code 0.** A pickup at
   Quarry typed as 35 for 0.35 took that pile out of berg.csv, and `--landing Bridge` showed nothing
   wrong. This is the open question in NOTES.md.
5. **Exact spelling hides some slips.** Waybill 01041, sent again as 1041, as a spreadsheet would save
   it, is taken off twice: the sample's pine saw shows 11.766 m³ for 53.766, with no problem.
   `--landing Bridge` exits with 0 and shows neither the wood at "Bridge ", with a space, nor a pickup
   that was typed with another real landing's name.
6. **An emptying that's dated too late hides wood.** With 2072 for 2027, a pickup of 42 m³ that's marked
   as emptying leaves 53.766 m³ in Gap, and nothing waiting. The owner has accepted this one.
7. **A table or a list that's cut short can be accepted.** The sample's table, cut inside birch pulp's
   load of 36, gives that pile 10 loads for 1, and leaves the softwood pulp ungraded. A list that's
   cut before its last `yes` shows 5.766 m³ on a pile that was emptied.
8. **Two haulers can still be sent to one pile.** An old berg.csv with quotes in its header stayed
   beside the new moe.csv, with no warning. A run that fails partway, with exit code 3, also leaves
   old files beside new ones. It always does fail if a hauler's file is a symbolic link.
9. **A missing calibration isn't noticed.** If a file doesn't repeat the one in force, and the earlier
   file isn't given, sizes are taken as measured. A log of 0.423 m³ then showed as 0.350.

## 2027-01-07, a second review, at e3f2d2a

**Two small bugs were found.** Each refuses a good run, with a message. I saw no lost file, and no
figure that breaks a rule.

### Bugs
Both start from `tmp/main sample --out demo`.

1. **Good input is refused if it's reached through a link that leads out of the `--out` folder.** An
   office that links to the harvester's share, and runs with `--out .`, would meet this.

       mkdir office && cd office && ln -s ../demo stems
       ../tmp/main tally stems/early.stem stems/late.stem --mill ../demo/mill.csv --out .

   - *Right answer:* the sample's report, berg.csv and lund.csv, and exit code 1, as it gives with
     `--out haulers`. The user named these files, they can be read, and nothing would replace them.
     NOTES.md's rule on links that can't be read is only for a `.csv` link, and this isn't one.
   - *What it did:* exit code 2, with no report and no files. It said "stems/early.stem: access is
     denied", and advised editing package.stet. It does the same for a table or a list of pickups
     under stems/, and for a link to one file, such as latest.stem.
2. **`tally` fails if the `--out` folder is written with `/.` at its end.**

       tmp/main tally demo/early.stem demo/late.stem --mill demo/mill.csv --out demo/haulers/.

   - *Right answer:* the same as for `--out demo/haulers`, which is the same folder. `sample` takes
     this spelling, and `tally` takes `.` and `demo/haulers/./`.
   - *What it did:* exit code 3, with no report and no files, whether or not the folder was there. It
     said "(an invalid path, …): the path or the operation is invalid", and named no path.

### What I tried
- `tree`, on 1,000 drawn sets of files against a separate model, with several machines and tied and
  extreme calibrations. All 5,801 logs agreed. `sample` gave its three faulty logs for each of about
  1,000 sizes and seeds.
- 3,000 drawn layouts of one table and one list, with shuffled columns, mixed line endings, empty
  rows, and notes of several lines that look like rows. The tally never changed.
- Odd names for haulers, inputs, the `--out` folder and other files in it, including paths that aren't
  UTF-8. Odd numbers in the table. Stem files that were joined or padded, which were refused.
- 60 runs that were sent a kill or an interrupt at a random moment. Every hauler's file stayed whole,
  and the next run cleared up. A stem file that was rewritten during 300 runs gave a whole tally or 2.
- Corrections and calibrations that arrive after the wood was hauled. Each case gave exit code 1.
- 100 exports that each repeat all earlier trees, 10,000 trees of 255 logs, a million empty rows,
  16,384 columns, and 50,000 other files in the folder each took under a second. A million trees with
  a table of 5,940 rows took 13 s.

### For the owner to decide
The nine above are still open, and these are new. I saw each happen. Figures for a named grade are
the sample's, at Bridge Road.

10. **A pickup that's dated too early leaves hauled wood waiting.** README.md warns only of a date
    that's too late. Empty birch pulp with all 27.896 m³, but type 2026 for 2027, and the whole pile
    is still shown, with one load. An ordinary pickup isn't taken off either, if it's dated before its
    pile's emptying or in the same second: pine saw showed 50.676 m³ for 8.676. No problem is shown,
    only a negative Gap.
11. **`yes` silences "more hauled than cut".** A pickup of 42 m³ that's typed against birch pulp, which
    has 27.896, is a problem with `no`. With `yes` it's none, and the pile is gone. Should a Gap that's
    far below zero be a problem? That would catch this, 10 and 1.
12. **A truck that loads from two piles can't be entered under its one waybill.** Rows for 11 m³ of
    pine saw and 30 of spruce saw, with the same waybill, stop the whole tally with 2.
13. **Ditto marks in a column that's ignored can swallow a pickup.** In a list typed by hand, three
    rows ended with the notes `wet`, `"` and `"`. CSV reads the marks as quotes around the third row,
    so only two waybills were taken off, with exit code 0.
14. **A doubled column is refused even if it's one that's ignored,** such as two called `note`, in
    the table or a list. NOTES.md can be read either way, and the message doesn't name the column.
15. **No trunk's shape is questioned.** One diameter of 4000 mm in a 300 mm trunk made a log of
    0.350 m³ count as 1.241. A pole of 100 mm whose last two diameters read 300 was graded as a sawlog.
    Both gave exit code 0.
16. **A landing that's named like a date with a month's name gets no `'`** in a hauler's file, as with
    `MAR12` or `May 5`. A spreadsheet may then change it, though I had none to try.
