// Small trees and files that several modules' tests share.
import ./stems { Calibration, Cut, Cuts, MachineId, Name, PerMille, Reading, Scale, Site }
import ./stems { StemFile, Time, Tree, TreeNumber }

pub fn cut(start: u16, end: u16) -> Cut { Cut { start, end } }

// A pine that's 10 m long, and 200 mm thick all the way.
pub fn pole(number: TreeNumber, measured: Time, cuts: Cuts) -> Tree {
  Tree { number, measured, species: :pine, readings: List.filled(101, Reading(200)), cuts }
}

pub fn calibration(at: Time, diameter: PerMille, length: PerMille = 1000) -> Calibration {
  Calibration { at, scale: Scale { diameter, length } }
}

pub fn file_of(
  trees: List<Tree>,
  calibrations: List<Calibration> = [],
  machine: MachineId = 1,
  saved: Time = 1000,
  landing: Name = "Bridge",
) -> StemFile {
  StemFile { machine, saved, calibrations, sites: [Site { name: "Ridge", landing, trees }] }
}
