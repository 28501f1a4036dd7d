# Reviews

## 2027-01-07, at 60db62f

**No bug was found.**

### What I tried
- 3,000 drawn tallies against a separate model, with corrections, tied times, calibrations, faulty
  cuts, repeated lists, emptyings and `--landing`. The reports' figures, the exit codes and the
  haulers' files all agreed.
- A stem file cut at every byte, 1,500 altered ones under a right checksum, and the largest and
  smallest trees. Nothing panicked.
- Tables and lists with odd line endings, quotes, empty rows, columns, volumes and times. Landings
  named like options, paths, numbers and formulas, or with control characters, or of 255 bytes.
- Inputs from pipes, a full standard output, links, pipes and folders in the `--out` folder, and 150
  pairs of runs into one folder at once.
- A million trees with `--landing` took 1.3 s. 10,000 files with a million pickups, 50 haulers and
  5,000 named landings took 2.3 s.

### For the owner to decide
None of these breaks a rule, but each could hurt a user, and I saw each happen. "The sample" is what
`sample` writes, and its figures are for Bridge Road. The first three aren't in README.md or NOTES.md.

1. **A change to the mill's table brings hauled wood back.** Empty the sample's pine saw pile with a
   pickup of all 95.766 m³ on January 5, and then raise that grade's `min_top_mm` from 160 to 200.
   The hauled logs are graded again, so lund's softwood pulp grows from 42.290 to 60.806 m³. No problem
   is shown, only a Gap of -18.516 for pine saw. Should a log keep the grade that it was cut under?
2. **A hauler's file replaces any file of its name that isn't an input of that run.** Keep berg's
   list of pickups as haulers/berg.csv, and run with `--out haulers` but without `--pickups`. The list
   is lost, with no warning. Should a file without a hauler's header stop the run?
3. **A second `--mill` or `--out` silently replaces the first,** though `--pickups` and `--landing`
   add up. With the sample's table split in two, `--mill saw.csv --mill pulp.csv` grades every sawlog
   as pulp. Should a repeat be refused?
4. **With `--landing` and `--out`, a pile can leave a hauler's file with exit code 0.** A pickup at
   Quarry typed as 35 for 0.35 took that pile out of berg.csv, and `--landing Bridge` showed nothing
   wrong. This is the open question in NOTES.md.
5. **Exact spelling hides some slips.** Waybill 01041, sent again as 1041, as a spreadsheet would save
   it, is taken off twice: the sample's pine saw shows 11.766 m³ for 53.766, with no problem.
   `--landing Bridge` exits with 0 and shows neither the wood at "Bridge ", with a space, nor a pickup
   that was typed with another real landing's name.
6. **An emptying that's dated too late hides wood.** With 2072 for 2027, a pickup of 42 m³ that's marked
   as emptying leaves 53.766 m³ in Gap, and nothing waiting. The owner has accepted this one.
7. **A table or a list that's cut short can be accepted.** The sample's table, cut inside birch pulp's
   load of 36, gives that pile 10 loads for 1, and leaves the softwood pulp ungraded. A list that's
   cut before its last `yes` shows 5.766 m³ on a pile that was emptied.
8. **Two haulers can still be sent to one pile.** An old berg.csv with quotes in its header stayed
   beside the new moe.csv, with no warning. A run that fails partway, with exit code 3, also leaves
   old files beside new ones. It always does fail if a hauler's file is a symbolic link.
9. **A missing calibration isn't noticed.** If a file doesn't repeat the one in force, and the earlier
   file isn't given, sizes are taken as measured. A log of 0.423 m³ then showed as 0.350.
