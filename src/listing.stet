// Picks what the report lists, which is everything unless some landings are named.
import ./harvest { TreeId }
import ./stock { Stock }
import ./tally { LeftOut, Tally }

pub data Listing { stock: Stock, left_out: List<LeftOut>, revised: List<TreeId> }

pub fn Listing.new(tally: Tally, take stock: Stock, landings: [Text]) -> Listing {
  var listing = Listing { stock, left_out: tally.left_out, revised: tally.revised }
  if landings.is_empty() { return listing }

  named = Set.of(landings)
  listing.stock.piles.retain((id, _) => named.has(id.landing))
  listing.left_out.retain(log => named.has(log.landing))

  // A landing that has no tree may be a typing slip for one of those named.
  listing.stock.account.retain(
    (name, _) => named.has(name.landing) or not tally.landings.has(name.landing)
  )

  listing
}

pub fn Listing.is_all_well(self) -> Bool {
  @left_out.is_empty() and @revised.is_empty() and not @stock.has_problem()
}
