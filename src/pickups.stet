// Merges the haulers' lists of pickups, so that each pickup is held once however often it's sent.
import ./volumes { Liters }

// How a list names a pile, which needn't exist. The ungraded pile has no grade.
pub data PileName { landing: Text, grade: Text? }

pub data Waybill { hauler: Text, number: Text }

// A spreadsheet drops the zeros before a number, so they can't tell two waybills apart.
pub fn Waybill.unpadded(self) -> Waybill {
  if not @number.bytes.all(c => c is '0'..='9') { return self }
  first = @number.bytes.find_where(c => c != '0') else max(@number.size - 1, 0)
  Waybill { hauler: @hauler, number: @number[first..] }
}

// The short one has only digits, and the long one is the same with some zeros before it.
spec fn pads(long: [u8], short: [u8]) -> Bool {
  0 < short.size < long.size
    and (every c in short { '0' <= c <= '9' })
    and long.ends_with(short)
    and every at in 0..long.size - short.size { long[at] == '0' }
}

// Leading zeros never make two pickups of one, and nothing else makes one of two.
pub proof fn only_zeros_are_ignored(a: Waybill, b: Waybill) {
  claim (a.unpadded() == b.unpadded())
    == (a.hauler == b.hauler
      and (a.number == b.number or pads(a.number, b.number) or pads(b.number, a.number)))
}

pub type Second = Int  // Counted as a tree's time is, but it may be outside a stem file's range.
pub type PickupLiters = Liters where 0 <= it <= 9_999_000

pub data Pickup { at: Second, pile: PileName, liters: PickupLiters, is_emptying: Bool }

pub type Pickups {
  pub readonly by_waybill: Map<Waybill, Pickup> = Map(),  // Its keys are unpadded.
  emptyings: Map<PileName, Second> = Map(),               // The latest of each pile.
}
  claim every pile, latest in @emptyings {
    any _, pickup in @by_waybill { pickup.empties(pile) and pickup.at == latest }
  }

  claim every _, pickup in @by_waybill {
    if pickup.is_emptying {
      @emptyings.get(pickup.pile) is some(latest) and pickup.at <= latest
    }
  }

spec fn Pickup.empties(self, pile: PileName) -> Bool { @is_emptying and @pile == pile }

// No pickup emptied the pile in this second or a later one.
pub spec fn Pickups.spares(self, pile: PileName, at: Second) -> Bool {
  every _, pickup in @by_waybill {
    if pickup.empties(pile) { pickup.at < at }
  }
}

pub fn Pickups.new() -> Pickups {
  claim result.by_waybill.is_empty()

  Pickups {}
}

// Returns false if the waybill is already held with other values.
pub fn Pickups.add(edit self, written: Waybill, pickup: Pickup) -> Bool {
  spec key = written.unpadded()
  claim @by_waybill.get(key) == ((old @by_waybill).get(key) else pickup)
  claim result == (@by_waybill.get(key) == pickup)
  claim every other: Waybill {
    other == key or @by_waybill.get(other) == (old @by_waybill).get(other)
  }

  waybill = written.unpadded()
  if @by_waybill.get(waybill) is some(held) { return held == pickup }
  @by_waybill[waybill] = pickup
  if pickup.is_emptying {
    edit latest = @emptyings.get_or_insert(pickup.pile, pickup.at)
    latest = max(latest, pickup.at)
  }

  true
}

pub fn Pickups.last_emptied(self, pile: PileName) -> Second? {
  claim every at: Second { is_since(result, at) == @spares(pile, at) }

  @emptyings.get(pile)
}

// Whether a tree or a pickup from this second still counts, given its pile's latest emptying.
pub fn is_since(emptied: Second?, at: Second) -> Bool {
  if emptied is some(second) { at > second } else { true }
}
