// Compares the path from bytes to piles with a slow model that's written from the spec's words. The
// generated numbers are few, so that trees repeat, times tie and cuts overlap.
import math { pi }
import ./fixtures { calibration, cut, small_table }
import ./harvest { Harvest }
import ./mill
import ./stem_file
import ./stems { Calibration, Cut, PerMille, Reading, Site, StemFile, Tree }
import ./tally

type Few = u8 where it <= 3
type Meters = u8 where it <= 11

data Log { start: Meters, length: Few }
data Felling { number: Few, measured: Few, is_pine: Bool, is_thick: Bool, logs: Logs }

data Export {
  is_second_machine: Bool,
  saved: Few,
  at_gate: Bool,
  calibrated: Few?,
  trees: Fellings,
}

type Logs = List<Log> where it.size <= 4
type Fellings = List<Felling> where it.size <= 5
type Exports = List<Export> where it.size <= 6

// Each trunk is a cylinder that's 10 m long, and each log is 2 to 5 m.
fn Felling.diameter_mm(self) -> Int {
  if @is_thick { 280 } else { 190 }
}

fn Log.cut(self) -> Cut { cut(u16(@start) * 100, (u16(@start) + @length + 2) * 100) }

fn Export.machine(self) -> u32 {
  if @is_second_machine { 2 } else { 1 }
}

fn Export.landing(self) -> Text {
  if @at_gate { "Gate" } else { "Bridge" }
}

// A calibration's time decides its scales, so that no two contradict each other.
fn calibration_at(at: Few) -> Calibration {
  calibration(at, PerMille([900, 1100, 950, 1050][at]), PerMille([1000, 1020, 990, 1000][at]))
}

fn Export.bytes(self) -> List<u8> {
  trees = @trees.map(tree => Tree {
    number: tree.number,
    measured: tree.measured,
    species: if tree.is_pine { :pine } else { :birch },
    readings: List.filled(101, Reading(tree.diameter_mm())),
    cuts: tree.logs.map(log => log.cut()),
  })

  stem_file.encode(StemFile {
    machine: @machine(),
    saved: @saved,
    calibrations: if @calibrated is some(at) { [calibration_at(at)] } else { [] },
    sites: [Site { name: "Ridge", landing: @landing(), trees }],
  })
}

data Expected { piles: Map<Text, List<F64>> = Map(), left_out: List<Text> = [] }

fn model(exports: [Export]) -> Expected {
  var last_copies = Map<(u32, Few), (Export, Felling)>()
  for export in exports.sorted_by(export => export.saved) {
    for tree in export.trees {
      last_copies[(export.machine(), tree.number)] = (export, tree)
    }
  }

  var expected = Expected {}
  for _, (export, tree) in last_copies {
    var diameter_scale = 1000, length_scale = 1000
    for at in 0..tree.measured {
      if exports.any(other => other.machine() == export.machine() and other.calibrated == at) {
        diameter_scale = calibration_at(at).scale.diameter
        length_scale = calibration_at(at).scale.length
      }
    }

    var claimants = List.filled(20, 0)  // How many logs claim each meter.
    for log in tree.logs {
      for edit n in claimants[log.start..][..log.length + 2] { n += 1 }
    }

    for at, log in tree.logs {
      meters = Int(log.length) + 2
      if log.start + meters > 10 or claimants[log.start..][..meters].any(n => n > 1) {
        expected.left_out.push("{export.machine()} {tree.number} {at}")
        continue
      }

      length = F64(meters * 100 * length_scale) / 1000.0
      diameter = F64(tree.diameter_mm() * diameter_scale) / 1000.0
      pile = "{export.landing()} {grade_of(tree.is_pine, length.floor(), diameter.floor())}"
      expected.piles.get_or_insert(pile, []).push(pi * (diameter / 20.0).powi(2) * length)
    }
  }

  expected
}

// This is small_table.
fn grade_of(is_pine: Bool, length: F64, diameter: F64) -> Str {
  is_saw_length = 400.0 <= length <= 410.0 or 490.0 <= length <= 500.0
  if is_pine and is_saw_length and 180.0 <= diameter <= 300.0 { return "saw" }
  if 300.0 <= length <= 500.0 { "pulp" } else { "none" }
}

test "the piles and the reported logs are the model's" (exports: Exports) {
  var merged = Harvest.new()
  for export in exports { merged.add_file(stem_file.decode(export.bytes())) }
  counted = tally.count(merged, mill.parse(small_table))
  expected = model(exports)

  expect counted.left_out.map(log => "{log.tree.machine} {log.tree.number} {log.at}").sorted()
    == expected.left_out.sorted()
  expect counted.piles.size == expected.piles.size
  for id, pile in counted.piles {
    volumes = expected.piles["{id.landing} {id.grade?.name else "none"}"]
    expect pile.logs == volumes.size

    // Each log's volume is rounded to a cubic centimeter, and uses 355/113 for π.
    expect (F64(pile.volume) - volumes.sum()).abs() <= 0.55 * F64(pile.logs)
  }
}
