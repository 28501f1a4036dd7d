# Notes

## Open questions
- **What has already been hauled?** The spec has no record of pickups, so a pile is everything that
  the given files say was cut for that landing.
- **Who hauls a pile?** The spec doesn't say. The mill's table names a hauler and a truck size for
  each grade, and a pile is one grade at one landing.
- **What if a repeated tree has changed?** It's taken as a correction. The copy in the file that the
  machine saved last replaces the whole tree, and the tree is reported.

## Rules that must always hold
1. Each log is counted once, even when a later file repeats earlier trees.
2. A calibration applies only to trees that its machine measured after it.
3. A log that overlaps another, or runs beyond the measured trunk, is reported and is in no load.
4. A log gets a grade only if it has the length and diameter that the mill asks for.
5. The loads shown for a pile are enough to clear it, and no truck is sent for nothing.
6. A hauler's file has all of that hauler's piles, and nobody else's.
7. A damaged file is refused. It never turns into a smaller tally.
