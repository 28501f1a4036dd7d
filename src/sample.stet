// Makes up two exports from one harvester, and a mill's table to go with them. The second export
// repeats some of the first one's trees, the machine is recalibrated in each, and each has one tree
// whose cuts are wrong.
import random { Rng }
import ./stem_file
import ./stems { Calibration, Cut, Reading, Readings, Scale, Site, Species, StemFile, Time, Tree }

pub type TreeCount = Int where 10 <= it <= 1_000_000

const machine = 41
const start_time = 1_799_042_400  // 2027-01-04, at 06:00 UTC.
const seconds_per_tree = 45

const mill_table = """
  grade,species,min_length_cm,max_length_cm,min_top_mm,max_top_mm,hauler,load_m3
  pine saw,pine,490,505,160,500,berg,42
  pine saw,pine,430,445,160,500,berg,42
  spruce saw,spruce,490,505,160,500,berg,45
  spruce saw,spruce,430,445,160,500,berg,45
  birch pulp,birch,290,510,60,600,lund,36
  softwood pulp,pine,290,510,60,600,lund,40
  softwood pulp,spruce,290,510,60,600,lund,40

  """

// Returns each file's name and contents.
pub fn files(tree_count: TreeCount, seed: Int) -> List<(Text, List<u8>)> {
  var rng = random.new(seed)
  var trees = List.filled_by(tree_count, index => make_tree(edit rng, index))
  half = tree_count / 2

  // Every tree has at least two logs.
  trees[tree_count / 5].cuts[1].start -= 25
  overrun(edit trees[tree_count - 2])

  first = Calibration { at: time_of(tree_count / 4), scale: Scale { diameter: 1015, length: 1000 } }
  second = Calibration {
    at: time_of(tree_count * 3 / 4),
    scale: Scale { diameter: 992, length: 1004 },
  }

  early = StemFile {
    machine,
    saved: time_of(half),
    calibrations: [first],
    sites: [Site { name: "North Ridge", landing: "Bridge Road", trees: copy trees[..half] }],
  }

  (repeated_from, moved_at) = (tree_count * 2 / 5, tree_count * 3 / 5)
  late = StemFile {
    machine,
    saved: time_of(tree_count),
    calibrations: [first, second],
    sites: [
      Site {
        name: "North Ridge",
        landing: "Bridge Road",
        trees: copy trees[repeated_from..moved_at],
      },
      Site { name: "Long Marsh", landing: "Quarry Gate", trees: copy trees[moved_at..] },
    ],
  }

  [
    ("early.stem", stem_file.encode(early)),
    ("late.stem", stem_file.encode(late)),
    ("mill.csv", copy mill_table.bytes),
  ]
}

fn time_of(index: Int) -> Time { Time(start_time + index * seconds_per_tree) }

// Makes the tree's last log end beyond its last reading.
fn overrun(edit tree: Tree) {
  last = tree.cuts.size - 1
  tree.cuts[last].end = u16(tree.readings.size * stems.step_cm + 30)
}

fn make_tree(edit rng: Rng, index: Int) -> Tree {
  species: Species = match rng.below(100) {
    0..=44 => :pine
    45..=84 => :spruce
    85..=97 => :birch
    else => :aspen
  }

  readings = make_readings(edit rng)
  cuts = make_cuts(readings, is_sawn: species is :pine | :spruce)
  Tree { number: u32(index + 1), measured: time_of(index), species, readings, cuts }
}

// The trunk flares at the butt and narrows faster in the crown. It's measured until it's too thin
// to use, and the bark makes each reading a little uneven.
fn make_readings(edit rng: Rng) -> Readings {
  base_mm = F64(rng.between(170, 400))
  height_m = 9.0 + base_mm / 25.0 + 3.0 * rng.float()
  var readings = List<Reading>()
  loop {
    meters = F64(readings.size * stems.step_cm) / 100.0
    diameter = base_mm * ((1.0 - meters / height_m).pow(0.7) + 0.15 * (-2.0 * meters).exp())
    if diameter < 65.0 { return readings }
    millimeters = diameter.round().to_int() else panic("a diameter is finite")
    readings.push(Reading(millimeters + rng.between(-1, 1)))
  }
}

// Cuts the longest sawlogs that are thick enough, and then pulpwood.
fn make_cuts(readings: Readings, is_sawn: Bool) -> List<Cut> {
  var cuts = List<Cut>(), start = 0
  loop {
    choices = if is_sawn { [(495, 165), (435, 165), (300, 0)] } else { [(400, 0), (300, 0)] }
    (length, _) = choices.first_where(
      ((length, min_top)) => readings.get((start + length).ceil_div(stems.step_cm)) is some(top)
        and top >= min_top
    ) else return cuts
    cuts.push(Cut { start: u16(start), end: u16(start + length) })
    start += length + 1  // The saw takes a centimeter.
  }
}
