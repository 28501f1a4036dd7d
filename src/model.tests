// Compares the path from bytes to piles with a slow model that's written from the spec's words.
import ./drawn { Job, TableRow }
import ./harvest { Harvest }
import ./mill
import ./stem_file
import ./stems { Cut, Site, StemFile, Tree }
import ./tally { Tally }

// A pile's key is its landing and its grade's name, and its value is its logs' volumes.
pub data Expected {
  piles: Map<(Text, Text?), List<Int>> = Map(),
  left_out: List<Reported> = [],
  revised: List<(u32, u32)> = [],
}

pub data Reported { machine: u32, tree: u32, at: Int, site: Text, cut: Cut, fault: Text }

data Mention { machine: u32, site: Text, landing: Text, tree: Tree }

pub fn expected_of(files: [StemFile], rows: [TableRow]) -> Expected {
  var mentions = Map<(u32, u32), List<Mention>>()
  for file in files.sorted_by(file => file.saved) {
    for site in file.sites {
      for tree in site.trees {
        mention = Mention { machine: file.machine, site: site.name, landing: site.landing, tree }
        mentions.get_or_insert((file.machine, tree.number), []).push(mention)
      }
    }
  }

  var expected = Expected {}
  for id in mentions.keys().sorted() {
    last = mentions[id].last() else panic("a tree is only here if it's mentioned")
    if mentions[id].any(other => other != last) { expected.revised.push(id) }
    expected.add(last, scales_for(last, files), rows)
  }

  expected
}

// Goes through the seconds before the tree was measured. The diameter's scale comes first.
fn scales_for(mention: Mention, files: [StemFile]) -> (Int, Int) {
  var scales = (1000, 1000)
  for second in 0..mention.tree.measured {
    for file in files.filter(file => file.machine == mention.machine) {
      for made in file.calibrations {
        if made.at == second { scales = (Int(made.scale.diameter), Int(made.scale.length)) }
      }
    }
  }

  scales
}

fn Expected.add(edit self, mention: Mention, scales: (Int, Int), rows: [TableRow]) {
  Mention { machine, site, landing, tree } = mention
  for at, cut in tree.cuts {
    if fault_of(tree, at) is some(fault) {
      @left_out.push(Reported { machine, tree: tree.number, at, site, cut, fault })
      continue
    }

    length = (Int(cut.end) - cut.start) * scales.1 / 1000
    top = diameter_at(tree, 2 * Int(cut.end)) * scales.0 / 20_000
    row = rows.first_where(
      row => (row.species else tree.species) == tree.species
        and row.lengths.0 <= length <= row.lengths.1
        and row.tops.0 <= top <= row.tops.1
    )

    @piles.get_or_insert((landing, row?.grade), []).push(volume_of(tree, cut, scales))
  }
}

fn fault_of(tree: Tree, at: Size) -> Text? {
  cut = tree.cuts[at]
  if cut.start >= cut.end { return "doesn't end after it starts" }
  if cut.end > 10 * (tree.readings.size - 1) { return "runs beyond the measured trunk" }
  for other_at, other in tree.cuts {
    for centimeter in other.start..other.end {
      if other_at != at and cut.start <= centimeter < cut.end {
        return "overlaps log {other_at + 1}"
      }
    }
  }

  none
}

// The position is in half centimeters, and the diameter in twentieths of a millimeter.
fn diameter_at(tree: Tree, position: Int) -> Int {
  (below, above) = (tree.readings[position / 20], tree.readings[position.ceil_div(20)])
  20 * Int(below) + (Int(above) - below) * (position % 20)
}

// Simpson's rule on each centimeter, which is exact, to the nearest cubic centimeter. π is 355/113,
// as in the program, and trunk.tests compares that with the real one.
fn volume_of(tree: Tree, cut: Cut, scales: (Int, Int)) -> Int {
  var squares: i128 = 0
  for centimeter in Int(cut.start)..cut.end {
    for half, weight in [1, 4, 1] {
      squares += weight * diameter_at(tree, 2 * centimeter + half).pow(2)
    }
  }

  numerator = squares * 355 * scales.0 * scales.0 * scales.1
  denominator: i128 = 113 * 4 * 6 * 200 * 200 * 1_000_000_000
  Int((2 * numerator + denominator) / (2 * denominator))
}

fn tally_of(files: [StemFile], rows: [TableRow]) -> Tally {
  var merged = Harvest.new()
  for file in files { merged.add_file(stem_file.decode(stem_file.encode(file))) }
  tally.count(merged, mill.parse(drawn.table_text(rows)))
}

test "the piles, the reported logs and the changed trees are the model's" (seed: Int) {
  Job { files, rows } = drawn.job(seed)
  (counted, expected) = (tally_of(files, rows), expected_of(files, rows))

  expect counted.left_out.map(log => (log.tree.machine, log.tree.number, Int(log.at))).sorted()
    == expected.left_out.map(log => (log.machine, log.tree, log.at))
  expect counted.revised.map(id => (id.machine, id.number)).sorted() == expected.revised
  expect counted.piles.size == expected.piles.size
  for id, pile in counted.piles {
    volumes = expected.piles[(id.landing, id.grade?.name)]
    expect (pile.logs, pile.volume) == (volumes.size, volumes.sum())
  }
}

// Without this, a change to the draws could leave the comparison with little to compare.
test "the drawn jobs often have each thing that the rules are about" {
  jobs = List.filled_by(200, seed => drawn.job(seed))
  results = jobs.map(job => expected_of(job.files, job.rows))
  for fault in ["overlaps", "runs beyond", "doesn't end"] {
    expect results.count(each => each.left_out.any(log => log.fault.starts_with(fault))) >= 20
  }

  expect results.count(each => each.revised.size >= 2) >= 20
  expect results.count(each => each.piles.count(((_, grade), _) => grade is not none) >= 3) >= 20
  expect results.count(each => each.piles.any((_, volumes) => volumes.size >= 3)) >= 20
}
