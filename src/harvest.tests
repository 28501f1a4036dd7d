import ./fixtures { calibration, cut, file_of, harvest_of, pole }
import ./stems { Site }

fn Harvest.entry(self, machine: MachineId, number: TreeNumber) -> Entry {
  @entries[TreeId { machine, number }]
}

test "a repeated tree is held once, and another machine's tree with its number is another tree" {
  (first, second) = (pole(1, 10, [cut(0, 400)]), pole(2, 20, []))
  harvest = harvest_of([
    file_of([first]),
    file_of([first, second, second], saved: 2000),
    file_of([first], machine: 2),
  ])

  expect harvest.entries.size == 3
  expect not harvest.entries.any((_, entry) => entry.is_revised)
}

test "the copy that was saved last is kept, in either order" {
  earlier = file_of([pole(1, 10, [cut(0, 400)])], saved: 1000)
  later = file_of([pole(1, 10, [cut(0, 400), cut(400, 800)])], saved: 2000, landing: "Gate")
  entry =
    harvest_of(if each(true, false) { [earlier, later] } else { [later, earlier] }).entry(1, 1)
  expect entry.stem.tree.cuts.size == 2
  expect entry.stem.landing == "Gate"
  expect entry.is_revised
}

test "of two copies that were saved in the same second, the one added last is kept" {
  harvest = harvest_of([file_of([pole(1, 10, [cut(0, 400)])]), file_of([pole(1, 10, [])])])
  expect harvest.entry(1, 1).stem.tree.cuts.is_empty()
}

test "a calibration reaches later trees in other files, but no earlier tree and no other machine" {
  harvest = harvest_of([
    file_of([pole(1, 10, []), pole(2, 30, [])], saved: 2000),
    file_of([], [calibration(20, 1100)]),
    file_of([pole(2, 30, [])], machine: 2),
  ])

  expect harvest.calibration_for(harvest.entry(1, 1).stem) is none
  expect harvest.calibration_for(harvest.entry(1, 2).stem) == calibration(20, 1100)
  expect harvest.calibration_for(harvest.entry(2, 2).stem) is none
}

test "calibrations that contradict each other are refused" {
  expect harvest_of([
    file_of([], [calibration(20, 1100)]),
    file_of([], [calibration(20, 900)]),
  ]) fails Contradiction { machine: 1, at: 20 }
}

test "reading a file again adds no tree and changes none" (sites: List<Site>, made: Calibration) {
  file = StemFile { machine: 1, saved: 1000, calibrations: [made], sites }
  (once, twice) = (harvest_of([file]), harvest_of([file, file]))
  expect (twice.entries, twice.histories) == (once.entries, once.histories)
}
