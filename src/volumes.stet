// The three units of volume, and how to get from one to another.

// Logs, piles and loads are worked out in cubic centimeters.
pub type CubicCm = Int where it >= 0

// Pickups and their account are in whole liters, and every volume is rounded to one to be shown.
pub type Liters = distinct Int

// The mill's table and the lists of pickups give cubic meters.
pub type CubicMeters = Decimal(6)

const cubic_cm_per_liter = 1000

pub fn nearest_liters(volume: CubicCm) -> Liters {
  Liters((volume + cubic_cm_per_liter / 2) / cubic_cm_per_liter)
}

pub fn Liters.cubic_cm(self) -> CubicCm {
  require self >= 0

  Int(self) * cubic_cm_per_liter
}

pub fn CubicMeters.cubic_cm(self) -> CubicCm {
  require self >= 0

  @units  // The sixth decimal place is a cubic centimeter.
}

// Drops any fraction of a liter.
pub fn CubicMeters.whole_liters(self) -> Liters { Liters(@units / cubic_cm_per_liter) }
