// Small trees, files, harvests and pickups that several modules' tests share.
import ./harvest { Harvest }
import ./pickups { Pickup, PickupLiters, Pickups, PileName, Second, Waybill }
import ./stems { Calibration, Cut, Cuts, MachineId, Name, PerMille, Reading, Scale, Site }
import ./stems { StemFile, Time, Tree, TreeNumber }

pub fn cut(start: u16, end: u16) -> Cut { Cut { start, end } }

// A pine that's 10 m long, and 200 mm thick all the way.
pub fn pole(number: TreeNumber, measured: Time, cuts: Cuts) -> Tree {
  Tree { number, measured, species: :pine, readings: List.filled(101, Reading(200)), cuts }
}

// A pine that's 6.1 m long, and as thick at the top as at the butt.
pub fn thin_pine(number: TreeNumber, measured: Time, cuts: Cuts, diameter: Reading = 60) -> Tree {
  Tree { ..pole(number, measured, cuts), readings: List.filled(62, diameter) }
}

pub fn calibration(at: Time, diameter: PerMille, length: PerMille = 1000) -> Calibration {
  Calibration { at, scale: Scale { diameter, length } }
}

pub fn file_of(
  trees: List<Tree>,
  calibrations: List<Calibration> = [],
  machine: MachineId = 1,
  saved: Time = 1000,
  landing: Name = "Bridge",
) -> StemFile {
  StemFile { machine, saved, calibrations, sites: [Site { name: "Ridge", landing, trees }] }
}

pub fn harvest_of(files: [StemFile]) -> Harvest {
  var merged = Harvest.new()
  for file in files { merged.add_file(file) }
  merged
}

pub const table_header =
  "grade,species,min_length_cm,max_length_cm,min_top_mm,max_top_mm,hauler,load_m3\n"

// A 4 m log from a pole is a sawlog of 0.125664 m³, and a 3 m one is pulp of 0.094248 m³.
pub const small_table = table_header + """
  saw,pine,400,410,180,300,Berg,0.25
  saw,pine,490,500,180,300,Berg,0.25
  pulp,,300,500,50,600,Lund,40
  """

pub const pickups_header = "hauler,waybill,time,landing,grade,volume_m3,emptied\n"
pub const saw_pile = PileName { landing: "Bridge", grade: "saw" }

pub fn pickup(at: Second, liters: PickupLiters) -> Pickup {
  Pickup { at, pile: saw_pile, liters, is_emptying: false }
}

pub fn emptying(at: Second, liters: PickupLiters) -> Pickup {
  Pickup { ..pickup(at, liters), is_emptying: true }
}

// Gives each pickup its own waybill.
pub fn pickups_of(list: [Pickup]) -> Pickups {
  var held = Pickups.new()
  for at, made in list {
    expect held.add(Waybill { hauler: "Berg", number: "{at}" }, made)
  }

  held
}
