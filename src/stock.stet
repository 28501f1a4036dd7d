// Takes the pickups off a tally's piles, which leaves what's waiting, and accounts for them.
import ./mill { Load, Mill }
import ./pickups { Pickup, Pickups, PileName, is_since }
import ./tally { Pile, PileId, Tally }
import ./trunk { Volume, liter, nearest_liters }

// A pile that has a pickup has no number of logs, since a waybill doesn't count them.
pub data Waiting { logs: Int?, volume: Volume }

pub type Problem = no_such_pile | more_hauled_than_cut

// One row of the account. Its volumes are in liters.
pub data Balance { cut: Int, hauled: Int, waiting: Int, problem: Problem? }

pub fn Balance.gap(self) -> Int { @cut - @hauled - @waiting }

pub data Stock { piles: Map<PileId, Waiting>, account: Map<PileName, Balance>, waybills: Size }

pub fn Stock.has_problem(self) -> Bool { @account.any((_, row) => row.problem is not none) }

pub spec fn Stock.follows(self, mill: Mill) -> Bool {
  every id, _ in @piles { id.follows(mill) }
}

// The tally has to have been counted with the same pickups.
pub fn Stock.new(tally: Tally, pickups: Pickups) -> Stock {
  claim every mill: Mill {
    if tally.follows(mill) { result.follows(mill) }
  }

  by_pile = pickups.by_waybill.values().group_by(pickup => pickup.pile)

  // A name's row stays like this if no pile has that name.
  var account = Map<PileName, Balance>(), piles = Map<PileId, Waiting>()
  for name, own in by_pile { account[name] = balance_of(Pile {}, own) }

  for id, pile in tally.piles {
    if by_pile.get(id.name()) is some(own) {
      balance = balance_of(pile, own)
      account[id.name()] = balance
      if balance.waiting > 0 {
        piles[id] = Waiting { logs: none, volume: balance.waiting * liter }
      }
    } else {
      piles[id] = Waiting { logs: pile.logs, volume: pile.volume }
    }
  }

  Stock { piles, account, waybills: pickups.by_waybill.size }
}

fn balance_of(pile: Pile, own: [Pickup]) -> Balance {
  hauled_since =
    own.sum(pickup => if is_since(pile.emptied, pickup.at) { pickup.liters } else { 0 })
  left = nearest_liters(pile.volume_since) - hauled_since
  Balance {
    cut: nearest_liters(pile.volume),
    hauled: own.sum(pickup => pickup.liters),
    waiting: max(left, 0),
    problem: if pile.logs == 0 {
      :no_such_pile
    } else if left < 0 {
      :more_hauled_than_cut
    } else {
      none
    },
  }
}

// All the loads but the last are full.
pub data Loads { count: Int, last: Volume }

pub fn Waiting.loads(self, capacity: Load) -> Loads {
  // Nothing is left behind, no truck is overloaded, and none goes empty.
  claim if @volume == 0 {
    result.count == 0 and result.last == 0
  } else {
    result.count >= 1
      and (result.count - 1) * capacity.units + result.last == @volume
      and 0 < result.last <= capacity.units
  }

  if @volume == 0 { return Loads { count: 0, last: 0 } }
  earlier_loads = (@volume - 1) / capacity.units
  Loads { count: earlier_loads + 1, last: @volume - earlier_loads * capacity.units }
}
