import ./fixtures { cut, emptying, file_of, harvest_of, pickup, pickups_of, pole }
import ./fixtures { saw_pile, small_table }

// The only pile has a sawlog of 125.664 liters from each of the seconds 10, 20 and 30.
fn stock_after(list: [Pickup]) -> Stock {
  merged = harvest_of([file_of([10, 20, 30].map(at => pole(u32(at), u32(at), [cut(0, 400)])))])
  held = pickups_of(list)
  Stock.new(tally.count(merged, mill.parse(small_table), held), held)
}

test "pickups are taken off the volume cut, to the nearest liter" {
  stock = stock_after([pickup(5, 100), pickup(40, 27)])
  expect stock.piles.values() == [Waiting { logs: none, volume: 250_000 }]
  expect stock.account.values()
    == [Balance { waybills: 2, volume_cut: 377, hauled: 127, waiting: 250, problem: none }]
}

test "a pile with nothing waiting is left out, and one more liter is a problem" {
  liters = Liters(each(377, 378))
  stock = stock_after([pickup(40, liters)])
  expect stock.piles.is_empty() and stock.account[saw_pile].waiting == 0
  expect stock.has_problem() == (liters == 378)
}

test "only the trees and the pickups after the latest emptying's second count" {
  stock = stock_after([emptying(20, 900), emptying(15, 1), pickup(20, 50), pickup(21, 6)])
  expect stock.account.values()
    == [Balance { waybills: 4, volume_cut: 377, hauled: 957, waiting: 120, problem: none }]
  expect stock_after([emptying(30, 0), pickup(31, 1)]).account.values() == [
    Balance { waybills: 2, volume_cut: 377, hauled: 1, waiting: 0, problem: :more_hauled_than_cut },
  ]
}

test "a pickup that names no pile is a problem, and touches no other" {
  (landing, grade) = each(("bridge", some("saw")), ("Bridge", some("pulp")), ("Bridge", none))
  stock = stock_after([Pickup { ..emptying(40, 0), pile: PileName { landing, grade } }])
  expect stock.piles.values() == [Waiting { logs: 3, volume: 376_992 }]
  expect stock.account.values()
    == [Balance { waybills: 1, volume_cut: 0, hauled: 0, waiting: 0, problem: :no_such_pile }]
}

fn loads_for(volume: CubicCm) -> Loads { Waiting { logs: none, volume }.loads(40) }

test "a pile needs another load only when the last one is full" {
  expect loads_for(0) == Loads { count: 0, last: 0 }
  expect loads_for(1) == Loads { count: 1, last: 1 }
  expect loads_for(80_000_000) == Loads { count: 2, last: 40_000_000 }
  expect loads_for(80_000_001) == Loads { count: 3, last: 1 }
}
