// What a harvester records: sites, the trees felled there, the logs cut from each tree, and the
// calibrations of its measuring head. The limits here are those of FORMAT.md.

// A diameter is measured at the butt, and then after every step of this length.
pub const step_cm = 10
pub const max_diameter_mm = 4000
pub const max_readings = 1001  // That's a trunk of 100 m.

pub type MachineId = u32
pub type TreeNumber = u32
pub type Time = u32  // Seconds since 1970 began, in UTC.
pub type Name = Text where 1 <= it.size <= 255
pub type Reading = u16 where 1 <= it <= max_diameter_mm
pub type Readings = List<Reading> where 1 <= it.size <= max_readings
pub type Cuts = List<Cut> where it.size <= 255
pub type PerMille = u16 where 500 <= it <= 1500

// A file stores a species as its position here, so new ones have to go at the end.
pub type Species = pine | spruce | birch | aspen | other

// Where a log was sawn, in centimeters from the butt, before calibration. Nothing has checked that
// these make sense.
pub data Cut { start: u16, end: u16 }

pub data Tree {
  number: TreeNumber,
  measured: Time,
  species: Species,
  readings: Readings,  // Diameters in millimeters, before calibration.
  cuts: Cuts,
}

pub data Site { name: Name, landing: Name, trees: List<Tree> }

// The true size of something that the machine measures as 1000.
pub data Scale { diameter: PerMille, length: PerMille }
pub data Calibration { at: Time, scale: Scale }

pub data StemFile {
  machine: MachineId,
  saved: Time,
  calibrations: List<Calibration>,
  sites: List<Site>,
}

pub fn time_text(time: Time) -> Text { "{Moment.from_seconds(time)}" }
