// A slow model of the tally, written from the spec's words. The tests here compare it with the path
// from bytes to piles, and main.tests compares it with what's printed and saved.
import random
import ./drawn { Job, TableRow, Trip }
import ./fixtures { harvest_of }
import ./listing { Listing }
import ./mill
import ./pickups { Pickups }
import ./report
import ./stem_file
import ./stems { Cut, Site, StemFile, Tree }
import ./stock { Stock }
import ./tally { Tally }

// A pile's key is its landing and its grade's name, and its value is its logs' volumes.
pub data Expected {
  piles: Map<(Text, Text?), List<Int>> = Map(),
  logs: List<Counted> = [],
  left_out: List<Reported> = [],
  revised: List<(u32, u32)> = [],
  trips: List<Trip> = [],
  tree_landings: List<Text> = [],  // One for each tree.
}

pub data Counted { pile: (Text, Text?), second: Int, volume: Int }

pub data Reported {
  machine: u32,
  tree: u32,
  at: Int,
  site: Text,
  landing: Text,
  cut: Cut,
  fault: Text,
}

data Mention { machine: u32, site: Text, landing: Text, tree: Tree }

pub fn expected_of(files: [StemFile], rows: [TableRow]) -> Expected {
  var mentions = Map<(u32, u32), List<Mention>>()
  for file in files.sorted_by(file => file.saved) {
    for site in file.sites {
      for tree in site.trees {
        mention = Mention { machine: file.machine, site: site.name, landing: site.landing, tree }
        mentions.get_or_insert((file.machine, tree.number), []).push(mention)
      }
    }
  }

  var expected = Expected {}
  for id in mentions.keys().sorted() {
    last = mentions[id].last() else panic("a tree is only here if it's mentioned")
    if mentions[id].any(other => other != last) { expected.revised.push(id) }
    expected.add(last, scales_for(last, files), rows)
  }

  expected
}

pub fn with_drawn_trips(job: Job, seed: Int) -> Expected {
  expected = expected_of(job.files, job.rows)
  Expected { ..expected, trips: drawn.trips(seed, expected.piles) }
}

// As if the other landings' logs had never been cut or hauled.
pub fn Expected.only_at(self, named: [Text]) -> Expected {
  others = @tree_landings.filter(landing => not named.has(landing))
  Expected {
    ..self,
    piles: @piles.filter((pile, _) => not others.has(pile.0)),
    logs: @logs.filter(log => not others.has(log.pile.0)),
    left_out: @left_out.filter(log => not others.has(log.landing)),
    trips: @trips.filter(trip => not others.has(trip.pile.0)),
  }
}

// Goes through the seconds before the tree was measured. The diameter's scale comes first.
fn scales_for(mention: Mention, files: [StemFile]) -> (Int, Int) {
  var scales = (1000, 1000)
  for second in 0..mention.tree.measured {
    for file in files.filter(file => file.machine == mention.machine) {
      for made in file.calibrations {
        if made.at == second { scales = (Int(made.scale.diameter), Int(made.scale.length)) }
      }
    }
  }

  scales
}

fn Expected.add(edit self, mention: Mention, scales: (Int, Int), rows: [TableRow]) {
  Mention { machine, site, landing, tree } = mention
  @tree_landings.push(landing)
  for at, cut in tree.cuts {
    if fault_of(tree, at) is some(fault) {
      @left_out.push(Reported { machine, tree: tree.number, at, site, landing, cut, fault })
      continue
    }

    length = (Int(cut.end) - cut.start) * scales.1 / 1000
    top = diameter_at(tree, 2 * Int(cut.end)) * scales.0 / 20_000
    row = rows.first_where(
      row => (row.species else tree.species) == tree.species
        and row.lengths.0 <= length <= row.lengths.1
        and row.tops.0 <= top <= row.tops.1
    )

    pile: (Text, Text?) = (landing, row?.grade)
    volume = volume_of(tree, cut, scales)
    @piles.get_or_insert(pile, []).push(volume)
    @logs.push(Counted { pile, second: tree.measured, volume })
  }
}

fn fault_of(tree: Tree, at: Size) -> Text? {
  cut = tree.cuts[at]
  if cut.start >= cut.end { return "doesn't end after it starts" }
  if cut.end > 10 * (tree.readings.size - 1) { return "runs beyond the measured trunk" }
  for other_at, other in tree.cuts {
    for centimeter in other.start..other.end {
      if other_at != at and cut.start <= centimeter < cut.end {
        return "overlaps log {other_at + 1}"
      }
    }
  }

  none
}

// The position is in half centimeters, and the diameter in twentieths of a millimeter.
fn diameter_at(tree: Tree, position: Int) -> Int {
  (below, above) = (tree.readings[position / 20], tree.readings[position.ceil_div(20)])
  20 * Int(below) + (Int(above) - below) * (position % 20)
}

// Simpson's rule on each centimeter, which is exact, to the nearest cubic centimeter. π is 355/113,
// as in the program, and trunk.tests compares that with the real one.
fn volume_of(tree: Tree, cut: Cut, scales: (Int, Int)) -> Int {
  var squares: i128 = 0
  for centimeter in Int(cut.start)..cut.end {
    for half, weight in [1, 4, 1] {
      squares += weight * diameter_at(tree, 2 * centimeter + half).pow(2)
    }
  }

  numerator = squares * 355 * scales.0 * scales.0 * scales.1
  denominator: i128 = 113 * 4 * 6 * 200 * 200 * 1_000_000_000
  Int((2 * numerator + denominator) / (2 * denominator))
}

// Like the model's other volumes, these are in cubic centimeters.
data Account { cut: Int, hauled: Int, waiting: Int, problem: Text }

// Replays a pile's seconds in order, clearing it at the end of each one in which it was emptied.
fn Expected.account(self, pile: (Text, Text?)) -> Account? {
  trips = @trips.filter(trip => trip.pile == pile)
  if trips.is_empty() { return none }
  logs = @logs.filter(log => log.pile == pile)
  var added = 0, taken = 0
  for second in Set.of(logs.map(log => log.second) + trips.map(trip => trip.second))
      .keys()
      .sorted() {
    added += logs.filter(log => log.second == second).sum(log => log.volume)
    taken += trips.filter(trip => trip.second == second).sum(trip => trip.liters * 1000)
    if trips.any(trip => trip.second == second and trip.is_last) { (added, taken) = (0, 0) }
  }

  left = to_liter(added) - taken
  cut = to_liter(logs.sum(log => log.volume))
  (hauled, waiting) = (trips.sum(trip => trip.liters * 1000), max(left, 0))
  below_zero = hauled + waiting - cut
  Account {
    cut,
    hauled,
    waiting,
    problem: if logs.is_empty() {
      "no such pile"
    } else if left < 0 {
      "more hauled than cut"
    } else if below_zero > 1_000_000 and below_zero > cut / 10 {
      "gap far below zero"
    } else {
      "-"
    },
  }
}

fn to_liter(cubic_cm: Int) -> Int {
  cubic_cm - cubic_cm % 1000 + if cubic_cm % 1000 < 500 { 0 } else { 1000 }
}

fn Expected.problems(self) -> List<Text> {
  @trips.filter_map(trip => @account(trip.pile)?.problem).filter(problem => problem != "-")
}

fn in_order(piles: [(Text, Text?)]) -> List<(Text, Text?)> {
  piles.sorted_by(((landing, grade)) => (landing, grade else "~"))
}

data Line { landing: Text, logs: Int?, volume: Int, haulage: Haulage? }
data Haulage { grade: Text, hauler: Text, loads: Int, last_load: Int }

// Fills one truck after another from each pile.
fn Expected.lines(self, rows: [TableRow]) -> List<Line> {
  in_order(@piles.keys()).filter(key => @account(key)?.waiting != 0).map(key => {
    account = @account(key)
    volume = account?.waiting else @piles[key].sum()
    logs: Int? = if account is none { @piles[key].size } else { none }
    haulage = rows.first_where(row => row.grade == key.1).map(row => {
      var waiting = volume, loads = 0, last_load = 0
      while waiting > 0 {
        last_load = min(waiting, row.load_liters * 1000)
        waiting -= last_load
        loads += 1
      }

      Haulage { grade: row.grade, hauler: row.hauler, loads, last_load }
    })

    Line { landing: key.0, logs, volume, haulage }
  })
}

fn shown(cubic_cm: Int) -> Text { ((F64(cubic_cm) / 1000.0).round() / 1000.0).to_fixed(3) }

fn shown_logs(lines: [Line]) -> Text? {
  var total = 0
  for line in lines { total += try line.logs }
  "{total}"
}

// Returns the lines that `tally` prints, with one space between their words.
pub fn Expected.printed(self, rows: [TableRow]) -> List<Text> {
  lines = @lines(rows)
  var out: List<Text> = ["Landing Grade Hauler Logs m³ Loads Last load m³"]
  for line in lines {
    amounts = "{shown_logs([line]) else "-"} {shown(line.volume)}"
    out.push(match line.haulage {
      some(by) => "{line.landing} {by.grade} {by.hauler} {amounts} {by.loads} {shown(by.last_load)}"
      none => "{line.landing} (no grade) - {amounts} - -"
    })
  }

  (logs, volume) = (shown_logs(lines) else "-", lines.sum(line => line.volume))
  out.push("Total {logs} {shown(volume)} {lines.sum(line => line.haulage?.loads else 0)}")

  if not @trips.is_empty() {
    count = @trips.size.with_noun("waybill", "waybills")
    heading = "Landing Grade Cut m³ Hauled m³ Waiting m³ Gap m³ Problem"
    out.append(["", "Picked up: {count}", heading])
    for pile in in_order(Set.of(@trips.map(trip => trip.pile)).keys()) {
      Account { cut, hauled, waiting, problem } = @account(pile) else panic("it has a trip")
      amounts = [cut, hauled, waiting, cut - hauled - waiting].map(shown).join(" ")
      out.push("{pile.0.trim()} {pile.1 else "(no grade)"} {amounts} {problem}")
    }
  }

  if not @left_out.is_empty() {
    count = @left_out.size.with_noun("log", "logs")
    out.append(["", "Left out of the loads: {count}", "Site Machine Tree Log Cut at cm Fault"])
    for Reported { machine, tree, at, site, cut, fault, .. } in @left_out {
      out.push("{site} {machine} {tree} {at + 1} {cut.start}-{cut.end} {fault}")
    }
  }

  if not @revised.is_empty() {
    count = @revised.size.with_noun("tree", "trees")
    out.append(["", "Repeated with changes, and counted as last saved: {count}", "Machine Tree"])
    for (machine, tree) in @revised { out.push("{machine} {tree}") }
  }

  out
}

pub fn Expected.exit_code(self) -> Int {
  if @left_out.size + @revised.size + @problems().size == 0 { 0 } else { 1 }
}

// Returns none for a hauler who isn't in the table.
pub fn Expected.hauler_file(self, hauler: Str, rows: [TableRow]) -> Text? {
  if not rows.any(row => row.hauler == hauler) { return none }
  var text: Text = "\u{feff}landing,grade,logs,volume_m3,loads,last_load_m3\r\n"
  for line in @lines(rows) {
    if line.haulage is some(by) and by.hauler == hauler {
      amounts = "{shown_logs([line]) else ""},{shown(line.volume)},{by.loads},{shown(by.last_load)}"
      text.add("{line.landing},{by.grade},{amounts}\r\n")
    }
  }

  text
}

const hauler_columns = "landing,grade,logs,volume_m3,loads,last_load_m3"

// Returns the names of the haulers' files directly in the folder that list piles, in order.
pub fn files_with_piles(folder: Str, disk: Map<Text, List<u8>>) -> List<Text> {
  disk
    .filter_map((path, contents) => {
      name = try path.strip_prefix("{folder}/")
      lines = contents.utf8_lossy().trim_prefix("\u{feff}").lines().map(line => "{line}")
      has_piles = lines.first() == hauler_columns and lines[1..].any(line => not line.is_blank())
      if has_piles and name.ends_with(".csv") and not name.contains("/") { "{name}" } else { none }
    })
    .sorted()
}

// Returns why a hauler's file can't be saved at this path, or none if it can.
pub fn obstacle_at(path: Str, disk: Map<Text, List<u8>>) -> Text? {
  if disk.any((other, _) => other.starts_with("{path}/")) { return "it isn't an ordinary file" }
  contents = try disk.get(path)
  text = contents.utf8_lossy()
  (line, rest) = text.trim_prefix("\u{feff}").cut('\n')
  first_line = if rest is none { line } else { line.trim_suffix("\r") }
  if contents.is_empty() or first_line == hauler_columns { return none }
  "it isn't a hauler's file"
}

fn tally_of(files: [StemFile], rows: [TableRow]) -> Tally {
  merged = harvest_of(files.map(file => stem_file.decode(stem_file.encode(file))))
  tally.count(merged, mill.parse(drawn.table_text(rows)), Pickups.new())
}

test "the piles, the reported logs and the changed trees are the model's" (seed: Int) {
  Job { files, rows } = drawn.job(seed)
  (counted, expected) = (tally_of(files, rows), expected_of(files, rows))

  expect counted.left_out.map(log => (log.tree.machine, log.tree.number, Int(log.at))).sorted()
    == expected.left_out.map(log => (log.machine, log.tree, log.at))
  expect counted.revised.map(id => (id.machine, id.number)).sorted() == expected.revised
  expect counted.piles.size == expected.piles.size
  for id, pile in counted.piles {
    volumes = expected.piles[(id.landing, id.grade?.name)]
    expect (pile.logs, pile.volume) == (volumes.size, volumes.sum())
  }
}

fn report_of(counted: Tally) -> Text {
  report.text(Listing.new(counted, Stock.new(counted, Pickups.new()), []))
}

// The order of the files can only matter if a machine saved two of them in the same second.
fn has_tie(files: [StemFile]) -> Bool {
  Set.of(files.map(file => (file.machine, file.saved))).size < files.size
}

test "reordering and repeating files changes nothing, unless files tie" (seed: Int, order: Int) {
  Job { files, rows } = drawn.job(seed)
  var rng = random.new(order), mixed = files + files.filter(_ => rng.below(2) == 0)
  rng.shuffle(edit mixed)
  (before, after) = (tally_of(files, rows), tally_of(mixed, rows))

  expect after.revised.sorted() == before.revised.sorted()
  if not has_tie(files) { expect report_of(after) == report_of(before) }
}

// Without this, a change to the draws could leave the comparison with little to compare.
test "the drawn jobs often have each thing that the rules are about" {
  jobs = List.filled_by(200, seed => drawn.job(seed))
  results = jobs.map(job => expected_of(job.files, job.rows))
  for fault in ["overlaps", "runs beyond", "doesn't end"] {
    expect results.count(each => each.left_out.any(log => log.fault.starts_with(fault))) >= 20
  }

  expect results.count(each => each.revised.size >= 2) >= 20
  untied = jobs.filter(job => job.files.size >= 2 and not has_tie(job.files))
  expect untied.count(job => not expected_of(job.files, job.rows).revised.is_empty()) >= 20
  expect results.count(each => each.piles.count(((_, grade), _) => grade is not none) >= 3) >= 20
  expect results.count(each => each.piles.any((_, volumes) => volumes.size >= 3)) >= 20
}

test "the drawn trips often have each thing that the rules are about" {
  results = List.filled_by(200, seed => with_drawn_trips(drawn.job(seed), seed + 200))
  for problem in ["no such pile", "more hauled than cut", "gap far below zero"] {
    expect results.count(each => each.problems().has(problem)) >= 20
  }

  // A pile is emptied just before one of its logs is measured, in the same second, or just after.
  for delay in -1..=1 {
    fits = results.filter(each => each.trips.any(trip => {
      trip.is_last
        and each.logs.any(log => log.pile == trip.pile and log.second + delay == trip.second)
    }))

    expect fits.size >= 20
  }
}

test "naming a drawn landing often hides a pile, a fault or a problem, and keeps a slip" {
  pairs = List
    .filled_by(200, seed => with_drawn_trips(drawn.job(seed), seed + 200))
    .filter(whole => whole.tree_landings.has("Gate"))
    .map(whole => (whole, whole.only_at(["Gate"])))
  expect pairs.count(((whole, part)) => 0 < part.piles.size < whole.piles.size) >= 20
  expect pairs.count(((whole, part)) => part.left_out.size < whole.left_out.size) >= 20
  expect pairs.count(((whole, part)) => part.problems().size < whole.problems().size) >= 20
  expect pairs.count(((_, part)) => part.trips.any(trip => trip.pile.0 != "Gate")) >= 10
}

fn drawn_disk(seed: Int) -> Map<Text, List<u8>> {
  Map.of(drawn.folder(seed), ((name, contents)) => ("o/{name}", contents))
}

test "the drawn folders often have no file with piles, one, or several" {
  counts = List.filled_by(200, seed => files_with_piles("o", drawn_disk(seed)).size)
  for wanted in [0, 1, 2] { expect counts.count(count => min(count, 2) == wanted) >= 20 }
}

test "a drawn folder often has each kind of thing under a hauler's name" {
  disks = List.filled_by(1000, seed => drawn_disk(seed))
  expect disks.count(disk => obstacle_at("o/Bergman.csv", disk) is not none) >= 20
  expect disks.count(disk => obstacle_at("o/Berg.csv", disk) is not none) >= 20
  replaced = disks
    .filter(disk => obstacle_at("o/Berg.csv", disk) is none)
    .filter_map(disk => disk.get("o/Berg.csv")?.size)
  expect replaced.count(size => size == 0) >= 10 and replaced.count(size => size > 0) >= 20
}
