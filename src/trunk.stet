// A trunk's shape, and the sizes of the logs cut from it. The trunk is round, and tapers evenly
// from each reading to the next. Positions are as the machine measured them, and sizes are
// calibrated. The arithmetic is in integers, and each size is rounded once, at the end.
import ./stems { Calibration, Cut, Readings, Scale, Tree, step_cm }

pub type Volume = Int where it >= 0  // Cubic centimeters.

// The length and the diameter are rounded down, so that rounding never lifts a log to a grade's
// minimum.
pub data Dimensions { length_cm: Int, top_mm: Int, volume: Volume }

pub type Trunk { readings: Readings, scale: Scale }

pub fn Trunk.new(tree: Tree, calibration: Calibration?) -> Trunk {
  scale = calibration?.scale else Scale { diameter: 1000, length: 1000 }
  Trunk { readings: tree.readings, scale }
}

// Returns the position of the last reading.
pub fn Trunk.end(self) -> Int { (@readings.size - 1) * step_cm }

pub fn Trunk.true_length_cm(self, measured_cm: Int) -> Int { measured_cm * @scale.length / 1000 }

pub fn Trunk.diameter_mm(self, position: Int) -> Int {
  require 0 <= position <= @end()

  @fine_diameter(position) * @scale.diameter / (step_cm * 1000)
}

// Returns the uncalibrated diameter in tenths of a millimeter, which is exact between readings.
fn Trunk.fine_diameter(self, position: Int) -> Int {
  require 0 <= position <= @end()

  claim 0 < result <= stems.max_diameter_mm * step_cm

  (index, past) = (position / step_cm, position % step_cm)
  if past == 0 { return Int(@readings[index]) * step_cm }
  Int(@readings[index]) * (step_cm - past) + Int(@readings[index + 1]) * past
}

pub fn Trunk.measure(self, cut: Cut) -> Dimensions {
  proved require cut.start < cut.end <= @end()

  Dimensions {
    length_cm: @true_length_cm(cut.end - cut.start),
    top_mm: @diameter_mm(cut.end),
    volume: @volume(cut),
  }
}

// Adds up the pieces between readings. Each is a cone with its tip cut off, so with diameters a and
// b its volume is length * (a² + ab + b²) * π / 12.
fn Trunk.volume(self, cut: Cut) -> Volume {
  require cut.start < cut.end <= @end()

  var sum = 0, from = Int(cut.start)
  while from < cut.end {
    to = min((from / step_cm + 1) * step_cm, Int(cut.end))
    (a, b) = (@fine_diameter(from), @fine_diameter(to))
    sum += (to - from) * (a * a + a * b + b * b)
    from = to
  }

  // π is taken as 355/113, there are 100 fine units in a centimeter, and a scale is in thousandths.
  scaling = Int(@scale.diameter) * @scale.diameter * @scale.length
  sum.mul_div(355 * scaling, 113 * 12 * 100 * 100 * 1_000_000_000, :half_up)
    else panic("the largest trunk is less than 5,000 cubic meters")
}
