// Picks what the report lists, which is everything unless some landings are named.
import ./harvest { TreeId }
import ./pickups { PileName }
import ./stock { Stock }
import ./tally { LeftOut, PileId, Tally }

pub data Listing { stock: Stock, left_out: List<LeftOut>, revised: List<TreeId> }

spec fn covers(landings: [Text], landing: Text) -> Bool {
  landings.is_empty() or landings.has(landing)
}

pub fn Listing.new(tally: Tally, take stock: Stock, landings: [Text]) -> Listing {
  // Just the named landings' piles and rows are listed, with the figures that they have anyway.
  claim every id: PileId {
    result.stock.piles.get(id)
      == if covers(landings, id.landing) { (old stock).piles.get(id) } else { none }
  }

  claim every name: PileName {
    is_shown = covers(landings, name.landing) or not tally.landings.has(name.landing)
    result.stock.account.get(name) == if is_shown { (old stock).account.get(name) } else { none }
  }

  claim result.left_out == tally.left_out.filter(log => covers(landings, log.landing))
  claim result.revised == tally.revised
  claim if landings.is_empty() {
    identical(result.stock, old stock) and result.left_out == tally.left_out
  }

  // No truck is sent to a named landing with its trouble kept quiet.
  claim if result.is_all_well() {
    (every log in tally.left_out { not landings.has(log.landing) })
      and every name, row in (old stock).account {
        if landings.has(name.landing) { row.problem is none }
      }
  }

  var listing = Listing { stock, left_out: tally.left_out, revised: tally.revised }
  if landings.is_empty() { return listing }

  named = Set.of(landings)
  listing.stock.piles.retain((id, _) => named.has(id.landing))
  listing.left_out.retain(log => named.has(log.landing))

  // A landing that has no tree may be a typing slip for one of those named.
  listing.stock.account.retain(
    (name, _) => named.has(name.landing) or not tally.landings.has(name.landing)
  )

  listing
}

pub fn Listing.is_all_well(self) -> Bool {
  @left_out.is_empty() and @revised.is_empty() and not @stock.has_problem()
}
