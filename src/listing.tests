import ./fixtures { cut, file_of, harvest_of, pickup, pickups_of, pole, small_table }
import ./pickups { Pickup, PileName }
import ./mill

// Bridge has a sawlog. Gate has a sawlog and a faulty log. Ford's only tree has no logs.
fn listing_for(landings: List<Text>, picked_from: List<Text> = []) -> Listing {
  merged = harvest_of([
    file_of([pole(1, 10, [cut(0, 400)])]),
    file_of([pole(2, 10, [cut(0, 400), cut(700, 1001)])], landing: "Gate"),
    file_of([pole(3, 10, [])], landing: "Ford"),
  ])

  held = pickups_of(picked_from.map(landing => Pickup {
    ..pickup(20, 1),
    pile: PileName { landing, grade: "saw" },
  }))

  counted = tally.count(merged, mill.parse(small_table), held)
  Listing.new(counted, Stock.new(counted, held), landings)
}

test "only the named landings' piles and left-out logs are listed" {
  (bridge, gate) = (listing_for(["Bridge"]), listing_for(["Gate", "Ford", "Gate"]))
  expect bridge.stock.piles.keys().map(id => id.landing) == ["Bridge"]
  expect bridge.left_out.is_empty() and bridge.is_all_well()
  expect gate.stock.piles.keys().map(id => id.landing) == ["Gate"]
  expect gate.left_out.size == 1 and not gate.is_all_well()
}

test "naming no landing lists the same as naming them all" {
  picked_from: List<Text> = ["Bridge", "Ford", "gate"]
  expect listing_for([], picked_from) == listing_for(["Gate", "Ford", "Bridge"], picked_from)
}

test "the account keeps a landing that has no tree, but not one that only has no pile" {
  expect listing_for(["Bridge"], ["Bridge", "Gate", "Ford"]).is_all_well()

  listing = listing_for(["Bridge"], ["Bridge", "Gate", "Ford", "gate"])
  expect listing.stock.account.keys().map(name => name.landing) == ["Bridge", "gate"]
  expect not listing.is_all_well()
}
