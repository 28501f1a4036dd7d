// Merges the haulers' lists of pickups, so that each pickup is held once however often it's sent.

// How a list names a pile, which needn't exist. The ungraded pile has no grade.
pub data PileName { landing: Text, grade: Text? }

pub data Waybill { hauler: Text, number: Text }

pub type Second = Int  // Counted as a tree's time is, but it may be outside a stem file's range.
pub type PickupLiters = Int where 0 <= it <= 9_999_000

pub data Pickup { at: Second, pile: PileName, liters: PickupLiters, is_emptying: Bool }

pub type Pickups {
  pub readonly by_waybill: Map<Waybill, Pickup> = Map(),
  emptyings: Map<PileName, Second> = Map(),  // The latest of each pile.
}

pub fn Pickups.new() -> Pickups { Pickups {} }

// Returns false if the waybill is already held with other values.
pub fn Pickups.add(edit self, waybill: Waybill, pickup: Pickup) -> Bool {
  if @by_waybill.get(waybill) is some(held) { return held == pickup }
  @by_waybill[waybill] = pickup
  if pickup.is_emptying {
    edit latest = @emptyings.get_or_insert(pickup.pile, pickup.at)
    latest = max(latest, pickup.at)
  }

  true
}

pub fn Pickups.last_emptied(self, pile: PileName) -> Second? { @emptyings.get(pile) }

// Whether a tree or a pickup from this second still counts, given its pile's latest emptying.
pub fn is_since(emptied: Second?, at: Second) -> Bool {
  if emptied is some(second) { at > second } else { true }
}
