// Takes the pickups off a tally's piles, which leaves what's waiting, and accounts for them.
//
// It applies half of the emptying rule: only the pickups after a pile's latest emptying come off.
// The other half is in tally.stet, which has worked out the volume that was measured since then.
import ./mill { Load, Mill }
import ./pickups { Pickup, Pickups, PileName, Second, is_since }
import ./tally { Pile, PileId, Tally }
import ./volumes { CubicCm, Liters, nearest_liters }

// A pile that has a pickup has no number of logs, since a waybill doesn't count them.
pub data Waiting { logs: Int?, volume: CubicCm }

pub type Problem = no_such_pile | more_hauled_than_cut | gap_far_below_zero

// One row of the account.
pub data Balance {
  waybills: Size,
  volume_cut: Liters,  // All that was cut for the pile, whether or not it has been emptied.
  hauled: Liters,      // All of its pickups, likewise.
  waiting: Liters,     // What's left, counting from its latest emptying. It's never below zero.
  problem: Problem?,
}

pub fn Balance.gap(self) -> Liters { @volume_cut - @hauled - @waiting }

pub data Stock { piles: Map<PileId, Waiting>, account: Map<PileName, Balance> }

pub fn Stock.has_problem(self) -> Bool { @account.any((_, row) => row.problem is not none) }

pub spec fn Stock.follows(self, mill: Mill) -> Bool {
  every id, _ in @piles { id.follows(mill) }
}

// The claims convert by these, and not by volumes.stet, so that they check its conversions too.
const one_cubic_meter: Liters = 1000
spec fn as_cubic_cm(volume: Liters) -> Int { Int(volume) * 1000 }
spec fn rounded_to_liters(volume: CubicCm) -> Liters { Liters((volume + 500) / 1000) }

spec fn is_named(name: PileName, pickups: Pickups) -> Bool {
  any _, pickup in pickups.by_waybill { pickup.pile == name }
}

spec fn hauled_from(name: PileName, pickups: Pickups) -> Liters {
  pickups.by_waybill.values().filter(pickup => pickup.pile == name).sum(pickup => pickup.liters)
}

// The same for just the pickups that were made after all of the pile's emptyings.
spec fn hauled_lately(name: PileName, pickups: Pickups) -> Liters {
  pickups.by_waybill.values()
    .filter(pickup => pickup.pile == name)
    .sum(pickup => if pickups.spares(name, pickup.at) { pickup.liters } else { 0 })
}

spec fn is_waiting(shown: Waiting?, id: PileId, pile: Pile, pickups: Pickups) -> Bool {
  left = liters_left(id, pile, pickups)
  if not is_named(id.name(), pickups) {
    shown is some(whole) and whole.logs == pile.logs and whole.volume == pile.volume
  } else if left > 0 {
    shown is some(rest) and rest.logs is none and rest.volume == as_cubic_cm(left)
  } else {
    shown is none
  }
}

spec fn Balance.is_true_of(self, id: PileId, pile: Pile, pickups: Pickups) -> Bool {
  left = liters_left(id, pile, pickups)
  @volume_cut == rounded_to_liters(pile.volume)
    and @waiting == max(left, 0)
    and if left < 0 {
      @problem is some(:more_hauled_than_cut)
    } else if @gap() < -one_cubic_meter and 10 * @gap() < -@volume_cut {
      @problem is some(:gap_far_below_zero)
    } else {
      @problem is none
    }
}

spec fn Balance.has_no_pile(self) -> Bool {
  @volume_cut == 0 and @waiting == 0 and @problem is some(:no_such_pile)
}

// The sum for what's waiting, before it's stopped at zero.
spec fn liters_left(id: PileId, pile: Pile, pickups: Pickups) -> Liters {
  rounded_to_liters(pile.volume_since) - hauled_lately(id.name(), pickups)
}

pub fn Stock.new(tally: Tally, pickups: Pickups) -> Stock {
  proved require tally.is_counted_with(pickups), tally.has_distinct_names()

  // A pile loses its own pickups and no others, and is left out just when they've cleared it.
  claim every id, pile in tally.piles { is_waiting(result.piles.get(id), id, pile, pickups) }
  claim every id, _ in result.piles { tally.piles.has(id) }

  // Each pickup is in one row of the account, which agrees with its pile or says that there's none.
  claim every name: PileName { result.account.has(name) == is_named(name, pickups) }
  claim every name, row in result.account { row.hauled == hauled_from(name, pickups) }
  claim every id, pile in tally.piles {
    if result.account.get(id.name()) is some(row) { row.is_true_of(id, pile, pickups) }
  }

  claim every name, row in result.account {
    row.has_no_pile() or any id, _ in tally.piles { id.name() == name }
  }

  // No wood vanishes: what was cut since the emptying is shown or hauled, but for half a liter.
  claim every id, pile in tally.piles {
    half_a_liter = as_cubic_cm(1) / 2
    shown = result.piles.get(id)?.volume else 0
    shown + as_cubic_cm(hauled_lately(id.name(), pickups)) > pile.volume_since - half_a_liter
  }

  // A row that shows no problem accounts for little more wood than was ever cut.
  claim every _, row in result.account {
    if row.problem is none {
      row.hauled + row.waiting <= row.volume_cut + max(one_cubic_meter, row.volume_cut / 10)
    }
  }

  claim every mill: Mill {
    if tally.follows(mill) { result.follows(mill) }
  }

  by_pile = pickups.by_waybill.values().group_by(pickup => pickup.pile)

  // A name's row stays like this if no pile has that name.
  var account = Map<PileName, Balance>(), piles = Map<PileId, Waiting>()
  for name, own in by_pile {
    invariant every done: PileName {
      account.has(done) == (by_pile.has(done) and not _rest.has(done))
    }

    invariant every done, row in account {
      row.has_no_pile() and row.hauled == hauled_from(done, pickups)
    }

    account[name] = Balance.without_pile(own)
  }

  for id, pile in tally.piles {
    invariant every done, its_pile in tally.piles {
      _rest.has(done) or is_waiting(piles.get(done), done, its_pile, pickups)
    }

    invariant every done, _ in piles { tally.piles.has(done) and not _rest.has(done) }
    invariant every name: PileName { account.has(name) == by_pile.has(name) }
    invariant every name, row in account { row.hauled == hauled_from(name, pickups) }
    invariant every done, its_pile in tally.piles {
      if not _rest.has(done) and account.get(done.name()) is some(row) {
        row.is_true_of(done, its_pile, pickups)
      }
    }

    invariant every name, row in account {
      row.has_no_pile() or any done, _ in tally.piles { done.name() == name }
    }

    if by_pile.get(id.name()) is some(own) {
      balance = Balance.of_pile(pile, own)
      prove is_named(id.name(), pickups) and balance.is_true_of(id, pile, pickups)
      account[id.name()] = balance
      if balance.waiting > 0 {
        piles[id] = Waiting { logs: none, volume: balance.waiting.cubic_cm() }
      }
    } else {
      piles[id] = Waiting { logs: pile.logs, volume: pile.volume }
    }
  }

  Stock { piles, account }
}

// The row for pickups whose landing and grade no counted log has.
fn Balance.without_pile(own: [Pickup]) -> Balance {
  hauled = own.sum(pickup => pickup.liters)
  Balance { waybills: own.size, volume_cut: 0, hauled, waiting: 0, problem: :no_such_pile }
}

const gap_allowed: Liters = 1000  // Any pile's Gap may be a cubic meter below zero.

fn Balance.of_pile(pile: Pile, own: [Pickup]) -> Balance {
  hauled_since =
    own.sum(pickup => if is_since(pile.emptied, pickup.at) { pickup.liters } else { 0 })
  left = nearest_liters(pile.volume_since) - hauled_since
  var row = Balance {
    waybills: own.size,
    volume_cut: nearest_liters(pile.volume),
    hauled: own.sum(pickup => pickup.liters),
    waiting: max(left, 0),
    problem: none,
  }

  if left < 0 {
    row.problem = :more_hauled_than_cut
  } else if -row.gap() > max(gap_allowed, row.volume_cut / 10) {
    row.problem = :gap_far_below_zero
  }

  row
}

// What's taken off a pile doesn't depend on the order in which the pickups were read.
pub proof fn order_changes_nothing(a: Pickups, b: Pickups, name: PileName) {
  require a.by_waybill == b.by_waybill

  claim every at: Second { a.spares(name, at) == b.spares(name, at) }
  claim is_named(name, a) == is_named(name, b)
  claim hauled_from(name, a) == hauled_from(name, b)
  claim hauled_lately(name, a) == hauled_lately(name, b)

  permutation_of_equal_maps(a.by_waybill, b.by_waybill)
}

// All the loads but the last are full.
pub data Loads { count: Int, last: CubicCm }

pub fn Waiting.loads(self, capacity: Load) -> Loads {
  // Nothing is left behind, no truck is overloaded, and none goes empty.
  spec capacity_cubic_cm = capacity.units
  claim if @volume == 0 {
    result.count == 0 and result.last == 0
  } else {
    result.count >= 1
      and (result.count - 1) * capacity_cubic_cm + result.last == @volume
      and 0 < result.last <= capacity_cubic_cm
  }

  if @volume == 0 { return Loads { count: 0, last: 0 } }
  earlier_loads = (@volume - 1) / capacity.cubic_cm()
  Loads { count: earlier_loads + 1, last: @volume - earlier_loads * capacity.cubic_cm() }
}
