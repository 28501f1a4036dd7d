import math { pi }
import ./fixtures { calibration, cut, pole }
import ./stems { Reading }

fn trunk_of(readings: Readings, made: Calibration? = none) -> Trunk {
  Trunk.new(Tree { ..pole(1, 0, []), readings }, made)
}

test "a cylinder and a cone have their textbook volumes" {
  // π × 10² × 400
  expect Trunk.new(pole(1, 0, []), none).measure(cut(3, 403))
    == Dimensions { length_cm: 400, top_mm: 200, volume: 125_664 }

  // π × 1000 × (15² + 15 × 5 + 5²) / 3
  cone = trunk_of(List.filled_by(101, i => Reading(300 - 2 * i)))
  expect cone.measure(cut(0, 1000)) == Dimensions { length_cm: 1000, top_mm: 100, volume: 340_339 }
}

test "a calibration scales the length, the diameter and the volume" {
  // π × 11² × 392
  expect Trunk.new(pole(1, 0, []), calibration(0, 1100, length: 980)).measure(cut(0, 400))
    == Dimensions { length_cm: 392, top_mm: 220, volume: 149_012 }
}

test "sizes are interpolated between readings, and rounded down" {
  trunk = trunk_of([200, 191], calibration(0, 1000, length: 999))
  expect [0, 1, 5, 10].map(position => trunk.diameter_mm(position)) == [200, 199, 195, 191]
  expect trunk.measure(cut(0, 10)).length_cm == 9
}

test "the largest trunk can be measured" {
  trunk = trunk_of(List.filled(1001, Reading(4000)), calibration(0, 1500, length: 1500))
  expect trunk.measure(cut(0, 10_000))
    == Dimensions { length_cm: 15_000, top_mm: 6000, volume: 4_241_150_442 }
}

// Simpson's rule on each centimeter, which is exact here because the area is a quadratic.
fn sliced_volume(readings: [Reading], scale: Scale, start: Int, end: Int) -> F64 {
  var total = 0.0
  for position in start..end {
    (below, above) = (F64(readings[position / 10]), F64(readings[position / 10 + 1]))
    for (offset, weight) in [(0.0, 1.0), (0.5, 4.0), (1.0, 1.0)] {
      millimeters = below + (above - below) * (F64(position % 10) + offset) / 10.0
      radius = millimeters / 20.0 * F64(scale.diameter) / 1000.0
      total += pi * radius * radius * weight / 6.0
    }
  }

  total * F64(scale.length) / 1000.0
}

test "any log's volume is that of its thin slices" (
  readings: Readings,
  made: Calibration,
  a: u16,
  b: u16,
) {
  trunk = trunk_of(readings, made)
  (first, second) = (Int(a) % (trunk.end() + 1), Int(b) % (trunk.end() + 1))
  (start, end) = (min(first, second), max(first, second))
  if start == end { return }

  expected = sliced_volume(readings, made.scale, start, end)
  volume = trunk.measure(cut(u16(start), u16(end))).volume

  // That allows for rounding to a cubic centimeter, and for 355/113.
  expect (F64(volume) - expected).abs() <= 0.5 + expected / 10_000_000.0
}
