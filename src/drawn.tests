// Draws stem files, a mill's table and pickups from a seed. The numbers that name things are few,
// so that trees repeat, times tie and cuts overlap. Generated values of these types were too sparse
// for that.
import random { Rng }
import ./fixtures { calibration, cut, pickups_header, table_header }
import ./stems { Calibration, Cut, PerMille, Reading, Site, Species, StemFile, Tree }

pub data Job { files: List<StemFile>, rows: List<TableRow> }

pub data TableRow {
  grade: Text,
  species: Species?,
  lengths: (Int, Int),
  tops: (Int, Int),
  hauler: Text,
  load_liters: Int,
}

pub const haulers: List<Text> = ["Berg", "Bergman", "Lund"]

pub fn job(seed: Int) -> Job {
  var rng = random.new(seed)

  // Files pick from the same trees, so exact repeats are as common as changed ones. A calibration's
  // machine and time decide its scales, so that no two contradict each other.
  trees = List.filled_by(6, _ => draw_tree(edit rng))
  calibrations = List.filled_by(2, _ => List.filled_by(4, at => draw_calibration(edit rng, at)))
  files = List.filled_by(rng.between(1, 6), _ => {
    machine = rng.between(1, 2)
    StemFile {
      machine: u32(machine),
      saved: u32(rng.below(4)),
      calibrations: picks(edit rng, calibrations[machine - 1], at_most: 2),
      sites: List.filled_by(pick(edit rng, [0, 1, 2, 2, 3]), _ => Site {
        name: pick(edit rng, ["Ridge", "Ridge", "Marsh"]),
        landing: pick(edit rng, ["Bridge", "Bridge", "Gate"]),
        trees: picks(edit rng, trees, at_most: 5),
      }),
    }
  })

  Job { files, rows: draw_rows(edit rng) }
}

fn pick<T: Copy>(edit rng: Rng, choices: [T]) -> T { choices[rng.below(choices.size)] }

fn picks<T: Copy>(edit rng: Rng, choices: [T], at_most: Int) -> List<T> {
  List.filled_by(rng.between(0, at_most), _ => pick(edit rng, choices))
}

// Mostly 0, so that sizes land on a limit, and otherwise just beside it or well away from it.
fn nudge(edit rng: Rng) -> Int { pick(edit rng, [0, 0, 0, 0, -1, 1, 10, rng.between(-9, 60)]) }

// The trunk is about 10 m long, and may be a cylinder, taper or have bumps.
fn draw_tree(edit rng: Rng) -> Tree {
  butt_mm = pick(edit rng, [190, 280]) + nudge(edit rng)
  (taper, bump) = (rng.below(3), pick(edit rng, [0, 0, 9]))
  readings = List.filled_by(
    101 + nudge(edit rng),
    i => Reading(max(butt_mm - i * taper / 2 + rng.between(-bump, bump), 1)),
  )

  var cuts = List<Cut>(), end = 0
  for _ in 0..rng.between(0, 5) {
    start = max((if rng.below(6) == 0 { rng.below(12) * 100 } else { end }) + nudge(edit rng), 0)
    end = max(start + pick(edit rng, [0, 2, 2, 3, 3, 4, 4, 5]) * 100 + nudge(edit rng), 0)
    cuts.insert(rng.between(0, cuts.size), cut(u16(start), u16(end)))
  }

  species = draw_species(edit rng)
  Tree { number: u32(rng.below(5)), measured: u32(rng.below(5)), species, readings, cuts }
}

fn draw_species(edit rng: Rng) -> Species {
  if rng.below(2) == 0 { :pine } else { pick(edit rng, Species.all) }
}

fn draw_calibration(edit rng: Rng, at: Int) -> Calibration {
  diameter = pick(edit rng, [900, 950, 1000, 1050, 1100, rng.between(500, 1500)])
  length = pick(edit rng, [990, 1000, 1000, 1020, rng.between(500, 1500)])
  calibration(u32(at), PerMille(diameter), PerMille(length))
}

// The rows overlap, a grade may have several, and a hauler may have several grades.
fn draw_rows(edit rng: Rng) -> List<TableRow> {
  grades = ["saw", "pulp", "pole", "veneer"].map(
    grade => (grade, pick(edit rng, haulers), pick(edit rng, [40, 250, 40_000]))
  )

  List.filled_by(rng.between(1, 10), _ => {
    (grade, hauler, load_liters) = pick(edit rng, grades)
    (length, top) = (rng.between(2, 4) * 100, pick(edit rng, [0, 50, 50, 180, 190, 280]))
    TableRow {
      grade,
      species: if rng.below(3) > 0 { none } else { draw_species(edit rng) },
      lengths: (length, length + pick(edit rng, [0, 10, 100, 100, 300])),
      tops: (top, top + pick(edit rng, [0, 90, 140, 550, 550])),
      hauler,
      load_liters,
    }
  })
}

// The names and contents of what's in a folder before a run: haulers' files, files that only just
// differ from those, and other files and folders.
pub fn folder(seed: Int) -> List<(Text, List<u8>)> {
  var rng = random.new(seed)
  header = "landing,grade,logs,volume_m3,loads,last_load_m3"
  names: List<Text> = ["Berg.csv", "Lund.csv", "berg.csv", "Moe.csv", "Åsa (copy).csv", ".csv"]
  other_names: List<Text> = [
    "Moe.CSV", "Moe.csv.bak", "Moecsv", "old.csv/Moe.csv", "Bergman.csv/Moe.csv",
  ]
  other_starts = [
    concat([header, ",notes"]),
    concat([header, "\r"]),
    concat([header.trim_suffix("3")]),
    concat([header.replace(",", ";")]),
    concat([" ", header]),
    concat(["\n", header]),
    concat([pickups_header]),
    [0xff],
    [],
  ]
  later_lines = [concat(["Bridge,saw,2,0.251,2,0.001"]), concat([","]), [0xc5], [], concat([" \t"])]

  List.filled_by(rng.between(0, 5), _ => {
    name = pick(edit rng, if rng.below(4) == 0 { other_names } else { names })
    start = if rng.below(4) == 0 { pick(edit rng, other_starts) } else { concat([header]) }
    var contents = concat([pick(edit rng, ["", "\u{feff}"]), start])
    for line in picks(edit rng, later_lines, at_most: 3) {
      contents.extend(pick(edit rng, ["\n", "\r\n"]))
      contents.extend(line)
    }

    contents.extend(pick(edit rng, ["", "\n", "\r\n"]))
    if rng.below(8) == 0 { contents.truncate(pick(edit rng, [0, 0, 1, 3])) }
    (name, contents)
  })
}

pub fn table_text(rows: [TableRow]) -> Text {
  var text: Text = table_header
  for row in rows {
    species = row.species.map(wanted => wanted.name) else ""
    limits = "{row.lengths.0},{row.lengths.1},{row.tops.0},{row.tops.1}"
    text.add("{row.grade},{species},{limits},{row.hauler},{cubic_meters(row.load_liters)}\n")
  }

  text
}

fn cubic_meters(liters: Int) -> Text { "{liters / 1000}.{(liters % 1000).zero_pad(3)}" }

// One real pickup, which the lists may give many times.
pub data Trip { pile: (Text, Text?), second: Int, liters: Int, is_last: Bool }

// Takes each pile's logs' volumes, so that a trip can take just about all that's there, or about
// a cubic meter more.
pub fn trips(seed: Int, piles: Map<(Text, Text?), List<Int>>) -> List<Trip> {
  var rng = random.new(seed)
  slips: List<(Text, Text?)> = [("Bridge ", "saw"), ("Bridge", "Saw"), ("Gate", none)]
  List.filled_by(rng.between(0, 8), _ => {
    pile = pick(edit rng, if piles.is_empty() or rng.below(12) == 0 { slips } else { piles.keys() })
    whole = (piles.get(pile)?.sum() else 0) / 1000
    too_much = pick(edit rng, [1000, 1001, whole + 1000, whole + 1001, 42_000])
    liters = pick(edit rng, [0, 1, whole / 9, whole / 9, whole / 3, whole, whole + 1, too_much])
    is_last = rng.below(if liters == too_much { 2 } else { 4 }) == 0
    Trip { pile, second: rng.between(-1, 5), liters, is_last }
  })
}

// The waybills in each list are all different.
const similar_waybills: List<List<Text>> = [
  ["0", "1", "10"],
  ["101", "11", "110"],
  ["18446744073709551616", "18446744073709551617", "0"],
  ["W-7", "W-07", "7"],
  ["7a", "07a", "7"],
  ["7", "+7", "7.0"],
  ["0 7", "7", "00 7"],
  ["0٧", "٧", "7"],
]

// Spreads the trips over some lists, in any order and with repeats that are spelled differently.
pub fn lists(seed: Int, made: [Trip]) -> List<Text> {
  var rng = random.new(seed), rows = List<Text>()
  numbers = pick(edit rng, similar_waybills)
  for at, trip in made {
    (hauler, number) = (["Berg", "berg", "Moe"][at % 3], numbers[at / 3])
    for _ in 0..rng.between(1, 3) {
      zeros = if number.bytes.all(c => c.is_digit()) { pick(edit rng, [0, 0, 1, 2, 40]) } else { 0 }
      rows.push("{hauler},{"0".repeat(zeros)}{number},{spell(edit rng, trip)}\n")
    }
  }

  rng.shuffle(edit rows)
  var texts = List.filled_by(rng.between(1, 3), _ => "{pickups_header}")
  for row in rows {
    texts[rng.below(texts.size)].add(row + pick(edit rng, ["", "", ",,\n"]))
  }

  texts
}

fn spell(edit rng: Rng, trip: Trip) -> Text {
  (ahead, ending) = pick(edit rng, [(0, "Z"), (0, ".999Z"), (3600, "+01:00"), (-1800, "-00:30")])
  time = "{Moment.from_seconds(trip.second + ahead)}".replace(".000Z", ending)
  var volume = cubic_meters(trip.liters)
  if rng.below(2) == 0 { volume = volume.without_trailing_zeros() }
  emptied = pick(edit rng, if trip.is_last { ["yes", " yes "] } else { ["no", ""] })
  "{time},{trip.pile.0},{trip.pile.1 else "(no grade)"},{volume},{emptied}"
}
