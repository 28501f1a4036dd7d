// A trunk's shape, and the sizes of the logs cut from it. The trunk is round, and tapers evenly
// from each reading to the next. Positions are as the machine measured them, and sizes are
// calibrated. The arithmetic is in integers, and each size is rounded once, at the end.
import ./stems { Calibration, Cut, Reading, Readings, Scale, Tree, step_cm }
import ./volumes { CubicCm }

// The length and the diameter are rounded down, so that rounding never lifts a log to a grade's
// minimum.
pub data Dimensions { length_cm: Int, top_mm: Int, volume: CubicCm }

pub type Trunk { pub readonly readings: Readings, pub readonly scale: Scale }

// Until a machine is calibrated, sizes are taken as measured.
pub spec fn scale_of(calibration: Calibration?) -> Scale {
  if calibration is some(made) { made.scale } else { Scale { diameter: 1000, length: 1000 } }
}

// The uncalibrated diameter, in tenths of a millimeter, on the line from one reading to the next.
pub spec fn taper(readings: [Reading], position: Int) -> Int {
  if position < 0 { return 0 }
  below = Int(readings.get(position / 10) else 0)
  above = Int(readings.get(position / 10 + 1) else 0)
  10 * below + (above - below) * (position % 10)
}

pub spec fn length_of(scale: Scale, cut: Cut) -> Int { (cut.end - cut.start) * scale.length / 1000 }

pub spec fn top_of(readings: [Reading], scale: Scale, cut: Cut) -> Int {
  taper(readings, cut.end) * scale.diameter / 10_000
}

// The volume of a cone with its tip cut off, in units of π / 120,000 cubic centimeters.
spec fn cone(length: Int, a: Int, b: Int) -> Int { length * (a * a + a * b + b * b) }

// The wood between two positions, a centimeter at a time.
spec fn slices(readings: [Reading], start: Int, end: Int) -> Int {
  decreases max(end - start, 0)

  if end <= start { return 0 }
  slices(readings, start, end - 1) + cone(1, taper(readings, end - 1), taper(readings, end))
}

// A log's calibrated volume, to the nearest cubic centimeter.
pub spec fn volume_of(readings: [Reading], scale: Scale, cut: Cut) -> Int {
  scaled =
    slices(readings, cut.start, cut.end) * (355 * (scale.diameter * scale.diameter * scale.length))
  divisor = 113 * 120_000 * 1_000_000_000
  (scaled + divisor / 2) / divisor
}

pub fn Trunk.new(tree: Tree, calibration: Calibration?) -> Trunk {
  claim result.readings == tree.readings and result.scale == scale_of(calibration)

  scale = calibration?.scale else Scale { diameter: 1000, length: 1000 }
  Trunk { readings: tree.readings, scale }
}

// Returns the position of the last reading.
pub fn Trunk.end(self) -> Int { (@readings.size - 1) * step_cm }

pub fn Trunk.true_length_cm(self, measured_cm: Int) -> Int { measured_cm * @scale.length / 1000 }

pub fn Trunk.diameter_mm(self, position: Int) -> Int {
  require 0 <= position <= @end()

  @fine_diameter(position) * @scale.diameter / (step_cm * 1000)
}

// Returns the uncalibrated diameter in tenths of a millimeter, which is exact between readings.
fn Trunk.fine_diameter(self, position: Int) -> Int {
  require 0 <= position <= @end()

  claim 0 < result <= stems.max_diameter_mm * step_cm
  claim result == taper(@readings, position)

  (index, past) = (position / step_cm, position % step_cm)
  if past == 0 { return Int(@readings[index]) * step_cm }
  Int(@readings[index]) * (step_cm - past) + Int(@readings[index + 1]) * past
}

pub fn Trunk.measure(self, cut: Cut) -> Dimensions {
  proved require cut.start < cut.end <= @end()

  claim result.length_cm == length_of(@scale, cut)
  claim result.top_mm == top_of(@readings, @scale, cut)
  claim result.volume == volume_of(@readings, @scale, cut)

  Dimensions {
    length_cm: @true_length_cm(cut.end - cut.start),
    top_mm: @diameter_mm(cut.end),
    volume: @volume(cut),
  }
}

// Adds up the pieces between readings. Each is a cone with its tip cut off, so with diameters a and
// b its volume is length * (a² + ab + b²) * π / 12.
fn Trunk.volume(self, cut: Cut) -> CubicCm {
  require cut.start < cut.end <= @end()

  claim result == volume_of(@readings, @scale, cut)

  var sum = 0, from = Int(cut.start)
  while from < cut.end {
    invariant cut.start <= from <= cut.end and sum == slices(@readings, cut.start, from)

    to = min((from / step_cm + 1) * step_cm, Int(cut.end))
    (a, b) = (@fine_diameter(from), @fine_diameter(to))
    proof piece_is_its_slices(@readings, cut.start, from, to)
    sum += (to - from) * (a * a + a * b + b * b)
    from = to
  }

  // π is taken as 355/113, there are 100 fine units in a centimeter, and a scale is in thousandths.
  scaling = Int(@scale.diameter) * @scale.diameter * @scale.length
  sum.mul_div(355 * scaling, 113 * 12 * 100 * 100 * 1_000_000_000, :half_up)
    else panic("the largest trunk is less than 5,000 cubic meters")
}

// Between two readings, one cone has the same volume as its slices.
proof fn piece_is_its_slices(readings: [Reading], start: Int, from: Int, to: Int) {
  require 0 <= start <= from <= to <= (from / 10 + 1) * 10
  decreases to - from

  claim slices(readings, start, to)
    == slices(readings, start, from) + cone(to - from, taper(readings, from), taper(readings, to))

  if to > from {
    piece_is_its_slices(readings, start, from, to - 1)

    // The trunk narrows by the same step in each centimeter.
    step = Int(readings.get(from / 10 + 1) else 0) - Int(readings.get(from / 10) else 0)
    cone_grows(
      to - from - 1,
      step,
      taper(readings, from),
      taper(readings, to - 1),
      taper(readings, to),
    )
  }
}

proof fn cone_grows(length: Int, step: Int, a: Int, b: Int, c: Int) {
  require b == a + step * length, c == b + step

  claim cone(length + 1, a, c) == cone(length, a, b) + cone(1, b, c)
}
