import ./fixtures { calibration, cut, emptying, file_of, harvest_of, pickup, pickups_of, pole }
import ./fixtures { small_table }
import ./pickups { Pickup }
import ./stems { StemFile }

fn tally_of(files: [StemFile], list: [Pickup] = []) -> Tally {
  count(harvest_of(files), mill.parse(small_table), pickups_of(list))
}

fn Tally.summary(self) -> List<Text> {
  @piles.map((id, pile) => "{id.landing} {id.grade?.name else "-"} {pile.logs} {pile.volume}")
}

test "a pile is one grade at one landing, whichever machine or row it comes from" {
  tally = tally_of([
    file_of([pole(1, 10, [cut(0, 400), cut(400, 700), cut(700, 800)])]),
    file_of([pole(1, 10, [cut(0, 500)])], machine: 2),
    file_of([pole(2, 10, [cut(0, 400)])], landing: "Gate"),
  ])

  expect tally.summary()
    == ["Bridge saw 2 282744", "Bridge pulp 1 94248", "Bridge - 1 31416", "Gate saw 1 125664"]
}

test "a repeated tree's logs are counted once, and its faults are reported once" {
  tree = pole(1, 10, [cut(0, 400), cut(700, 1001)])
  tally = tally_of([file_of([tree]), file_of([tree], saved: 2000)])
  expect tally.summary() == ["Bridge saw 1 125664"]
  expect tally.left_out.map(log => (log.at, log.fault)) == [(1, :beyond_trunk)]
  expect tally.revised.is_empty()
}

test "a calibration changes the grade of a later tree only" {
  trees = [pole(1, 20, [cut(0, 400)]), pole(2, 21, [cut(0, 400)])]
  expect tally_of([file_of(trees, [calibration(20, 500)])]).summary()
    == ["Bridge saw 1 125664", "Bridge pulp 1 31416"]
}

test "a length calibration doesn't move a cut on or off the trunk" {
  trees = [pole(1, 10, [cut(600, 1000)]), pole(2, 10, [cut(600, 1001)])]
  tally = tally_of([file_of(trees, [calibration(0, 1000, length: each(900, 1100))])])
  expect tally.left_out.map(log => log.tree.number) == [2]
}

test "an emptying spares the trees measured after its second, and other piles" {
  trees = [21, 19, 20].map(second => pole(u32(second), u32(second), [cut(0, 400), cut(400, 700)]))
  tally = tally_of([file_of(trees)], [emptying(20, 0), emptying(5, 0), pickup(30, 0)])
  expect tally.summary() == ["Bridge saw 3 376992", "Bridge pulp 3 282744"]
  expect tally.piles.map((_, pile) => pile.volume_since) == [125_664, 282_744]
}

test "a landing has a tree if a counted copy is there, even one with no sound log" {
  tally = tally_of([
    file_of([pole(1, 10, [cut(0, 400)])], landing: "Old"),
    file_of([pole(1, 10, [cut(700, 1001)])], saved: 2000, landing: "Gate"),
    file_of([pole(2, 10, [])], landing: "Ford"),
    file_of([], landing: "Idle"),
  ])

  expect tally.landings.keys() == ["Gate", "Ford"]
  expect tally.left_out.map(log => log.landing) == ["Gate"]
}
