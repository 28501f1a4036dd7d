// The command line, the three commands and all of the program's writing.
import cli
import io
import system
import unicode
import ./failure { Failure }
import ./harvest { Harvest }
import ./haulers { HaulerFile }
import ./inputs { read_harvest, read_mill, read_pickups }
import ./listing { Listing }
import ./report
import ./sample
import ./stem_file
import ./stems { TreeNumber }
import ./stock { Stock }
import ./tally { Tally }
import ./tree_view

// Works out the log piles and truckloads at each landing, from a harvester's stem files.
type Command =
  | tally(files: StemFiles, TallyOptions)  // print each pile's volume and loads
  | tree(number: TreeNumber, files: StemFiles, TreeOptions)  // show one tree's logs and shape
  | sample(SampleOptions)  // make up two stem files and a mill's table

type StemFiles = List<cli.File> where it.size > 0

data TallyOptions {
  mill: cli.File,                // the mill's table of grades, as CSV
  pickups: List<cli.File> = [],  // take the pickups in this CSV file off the piles
  landings: List<Text> = [],     // report on only this landing, and any others named
  out: cli.File?,                // write a file for each hauler in this folder
}

data TreeOptions {
  mill: cli.File,  // the mill's table of grades, as CSV
}

data SampleOptions {
  out: cli.File,                  // write them in this folder
  trees: sample.TreeCount = 600,  // how many trees to fell
  seed: Int = 1,                  // the same seed gives the same trees
}

Command is cli.Cli
SampleOptions is cli.Cli { out as "--out FOLDER" }

TallyOptions is cli.Cli {
  mill as "--mill TABLE",
  pickups as "--pickups FILE",
  landings as "--landing NAME",
  out as "--out FOLDER"
}

TreeOptions is cli.Cli { mill as "--mill TABLE" }

const needs_attention_code: u8 = 1
const bad_input_code: u8 = 2
const write_failed_code: u8 = 3

// Nothing is printed or saved once an input has been refused.
claim before print(_) { has_good_input() }
claim before io.save(_, _, _) { has_good_input() }
claim never uses Stdout except [print, cli.read, cli.report]
claim never uses files except [files.read, save_hauler_files, save_sample]

spec fn has_good_input() -> Bool {
  io.read never failed
    and stem_file.decode never failed
    and Harvest.add_file never failed
    and read_mill never failed
    and read_pickups never failed
}

fn main() -> u8 {
  // The exit code of a tally that finishes is passed on, and one that fails can't pass for it.
  claim every run_tally returned code { result == code }
  claim every run_tally failed failure {
    result == if failure is :bad_input(_) { 2 } else { 3 }
  }

  command = cli.read<Command>("stemtally", reject_repeats: true) catch e { return cli.report(e) }
  run(command) catch failure {
    (code, message) = match failure {
      :bad_input(message) => (bad_input_code, message)
      :write_failed(message) => (write_failed_code, message)
    }

    io.report(code, "stemtally: {system.unquoted_line(message)}")
  }
}

fn run(command: Command) -> u8 {
  match command {
    :tally(files, options) => run_tally(files, options)
    :tree(number, files, options) => run_tree(number, files, options)
    :sample(options) => run_sample(options)
  }
}

fn run_tally(files: StemFiles, options: TallyOptions) -> u8 {
  // One tally is made, of the files, the table and the pickups that were named, and it's what is
  // printed and saved.
  claim tally.count.calls.size <= 1
  claim before tally.count(merged, table, _) {
    (last read_harvest(names) returned read and names == files and identical(read, merged))
      and last read_mill(name) returned rows
      and name == options.mill
      and rows == table
  }

  claim before tally.count(_, _, taken) {
    last read_pickups(names) returned read and names == options.pickups and identical(read, taken)
  }

  claim Stock.new.calls.size <= 1
  claim before Stock.new(made, taken) {
    last tally.count(_, _, used) returned counts
      and identical(counts, made)
      and identical(used, taken)
  }

  claim before haulers.files(made, table) {
    (last Stock.new returned left and identical(left, made))
      and last tally.count(_, used, _) returned _
      and used == table
  }

  claim before save_hauler_files(path, saved, kept) {
    options.out is some(out)
      and path == out.path()
      and last haulers.files returned made
      and made == saved
      and kept == files + [options.mill] + options.pickups
  }

  claim never uses files except [files.read, save_hauler_files]

  claim Listing.new.calls.size <= 1
  claim before Listing.new(made, whole, names) {
    names == options.landings
      and (last tally.count returned counts and identical(counts, made))
      and last Stock.new returned left
      and identical(left, whole)
  }

  claim before print(text) {
    last Listing.new returned shown and text == report.text(shown)
  }

  claim if succeeds {
    print returned _ and (options.out is none or save_hauler_files returned _)
  }

  claim if succeeds {
    last Listing.new returned shown
      and result
        == if shown.left_out.is_empty()
            and shown.revised.is_empty()
            and shown.stock.account.values().all(row => row.problem is none) {
              0
            } else {
              1
            }
  }

  claim if succeeds and options.landings.is_empty() {
    last tally.count returned counts
      and last Stock.new returned left
      and result
        == if counts.left_out.is_empty()
            and counts.revised.is_empty()
            and left.account.values().all(row => row.problem is none) {
              0
            } else {
              1
            }
  }

  // It goes on only if each named landing has a tree.
  claim before Stock.new(made, _) {
    every name in options.landings { made.landings.has(name) }
  }

  // A run that's refused has saved and printed nothing.
  claim if fails Failure.bad_input(_) { io.save never called and print never called }

  // No wood drops out unannounced: with 0, every copy of a tree is the same as the one counted.
  claim if succeeds and result == 0 {
    last read_harvest returned merged and every mention in merged.mentions {
      merged.entries.get(mention.stem.id()) is some(entry) and entry.stem == mention.stem
    }
  }

  grades = read_mill(options.mill)
  picked_up = read_pickups(options.pickups)
  counted = tally.count(read_harvest(files), grades, picked_up)
  refuse_unknown_landings(options.landings, counted)
  waiting = Stock.new(counted, picked_up)

  // The haulers' files replace earlier ones, so they have every landing's piles, whichever are
  // named.
  if options.out is some(folder) {
    inputs = files + [options.mill] + options.pickups
    save_hauler_files(folder.path(), haulers.files(waiting, grades), inputs) catch io.Error(e) {
      fail Failure.write_failed(e.unquoted())
    }
  }

  listed = Listing.new(counted, waiting, options.landings)
  print(report.text(listed))
  if listed.is_all_well() { 0 } else { needs_attention_code }
}

fn refuse_unknown_landings(names: [Text], counted: Tally) {
  claim succeeds == every name in names { counted.landings.has(name) }
  claim if fails { fails Failure.bad_input(_) }

  unknown = Set.of(names).difference(counted.landings)
  if not unknown.is_empty() {
    // The quotes show a stray space.
    quoted = unknown.map(name => "\"{name}\"").join(" or ")
    fail Failure.bad_input("there's no tree at the landing {quoted} in these files")
  }
}

// If several machines have a tree with this number, it shows them all.
fn run_tree(number: TreeNumber, files: StemFiles, options: TreeOptions) -> u8 {
  claim never uses files except [files.read]

  grades = read_mill(options.mill)
  merged = read_harvest(files)
  ids = merged.entries.keys().filter(id => id.number == number).sorted()
  if ids.is_empty() {
    fail Failure.bad_input("there's no tree {number} in these files")
  }

  views = ids.map(id => {
    stem = merged.entries[id].stem
    tree_view.text(stem, merged.calibration_for(stem), grades)
  })

  print(views.join("\n"))
  0
}

fn run_sample(options: SampleOptions) -> u8 {
  files = sample.files(options.trees, options.seed)
  save_sample(options.out.path(), files) catch io.Error(e) {
    fail Failure.write_failed(e.unquoted())
  }

  print("Wrote {files.map(((name, _)) => name).join(", ")}\n")
  0
}

// This never replaces a file, since the folder may have a real mill.csv.
fn save_sample(folder: Path, files: [(Text, List<u8>)]) {
  claim never uses files except [files.read, io.make_folders, io.save_new]

  for (name, _) in files {
    if io.exists("{folder}/{name}") { fail io.error("{folder}/{name}", :exists) }
  }

  io.make_folders(folder)
  for (name, contents) in files { io.save_new("{folder}/{name}", contents) }
}

fn path_in(folder: Path, name: Str) -> Path { "{folder}/{name}" }
fn path_of(file: HaulerFile, folder: Path) -> Path { path_in(folder, file.name()) }

spec fn was_told_apart(output: Path, input: cli.File) -> Bool {
  any io.is_same_file(a, b) returned false { a == output and b == input.path() }
}

spec fn was_found_replaceable(path: Path) -> Bool {
  any io.stat_no_follow(seen) returned found {
    seen == path
      and if found is some(stat) {
        stat.kind == :file and any may_replace(read) returned true { read == path }
      }
  }
}

fn save_hauler_files(folder: Path, files: [HaulerFile], inputs: [cli.File]) {
  // Each file is saved under its own name, and nothing else is written.
  claim before io.save(path, contents, _) {
    any file in files {
      path == path_of(file, folder) and contents == file.contents()
    }
  }

  claim if succeeds {
    every file in files {
      any io.save(path, contents, _) returned _ {
        path == path_of(file, folder) and contents == file.contents()
      }
    }
  }

  // No file is saved until it has been found to be none of the inputs.
  claim before io.save(path, _, _) {
    every input in inputs { was_told_apart(path, input) }
  }

  // Nor until the folder has been locked, and then found to have nothing to lose or left over.
  claim before obstacles(_, _, _) { io.Folder.lock returned _ }
  claim before left_over_problems(_, _) { io.Folder.lock returned _ }
  claim before io.save(_, _, _) {
    (every file in files { was_found_replaceable(path_of(file, folder)) })
      and last left_over_problems(checked, written) returned problems
      and problems.is_empty()
      and checked == folder
      and written == files
  }

  claim if fails Failure(_) { io.save never called }
  claim never uses files except [
    files.read,
    io.make_folders,
    io.Folder.open_to_edit,
    io.Folder.lock,
    io.save,
  ]

  io.make_folders(folder)

  // Without this, two runs at once could leave the haulers with files from different tallies, or
  // each miss the files that the other leaves over.
  _lock = io.Folder.open_to_edit(folder).lock()
  problems = obstacles(folder, files, inputs) + left_over_problems(folder, files)
  if not problems.is_empty() { fail Failure.bad_input(problems.join("; ")) }
  for file in files { io.save(path_of(file, folder), file.contents()) }
}

spec fn was_found_free(path: Path, inputs: [cli.File]) -> Bool {
  was_found_replaceable(path) and every input in inputs { was_told_apart(path, input) }
}

// Returns a message for each thing that saving these files would replace, but mustn't.
fn obstacles(folder: Path, files: [HaulerFile], inputs: [cli.File]) -> List<Text> {
  claim if result.is_empty() {
    every file in files { was_found_free(path_of(file, folder), inputs) }
  }

  var problems = List<Text>()
  for file in files {
    obstacle = obstacle_at(path_of(file, folder), inputs) catch e { some(e.unquoted()) }
    if obstacle is some(reason) { problems.push("{reason}, so move or remove it") }
  }

  problems
}

fn obstacle_at(path: Path, inputs: [cli.File]) -> Text? {
  claim if succeeds and result is none { was_found_free(path, inputs) }

  found = io.stat_no_follow(path)
  if found is some(stat) and stat.kind != :file {
    return "{path.display()}: it isn't an ordinary file"
  }

  for input in inputs {
    if io.is_same_file(path, input.path()) {
      return "{input.text()}: a hauler's file would overwrite this input"
    }
  }

  if found is none or may_replace(path) { return none }
  "{path.display()}: it isn't a hauler's file"
}

fn may_replace(path: Path) -> Bool {
  claim never uses files except [files.read]
  claim every contents: List<u8> {
    if succeeds and io.holds(path.display(), contents) {
      result == (contents.is_empty() or haulers.begins_with_header(contents))
    }
  }

  start = read_start(io.open(path))
  start.is_empty() or haulers.after_header(start) is not none
}

// Reads enough to tell a hauler's file by. Any other file may be huge.
fn read_start(file: io.File) -> List<u8> {
  file.read_exact(0, min(file.size(), haulers.max_header_bytes)) else fail file.error(:changed)
}

spec fn was_cleared(folder: Path, name: Str) -> Bool {
  any has_piles(parent, checked) returned false { parent == folder and checked == name }
}

// Returns messages about the files that would still list piles once these have been saved, or may.
fn left_over_problems(folder: Path, files: [HaulerFile]) -> List<Text> {
  claim if result.is_empty() {
    last names_kept(listed, written) returned kept
      and listed == folder
      and written == files
      and every name in kept {
        if name.ends_with(".csv") { was_cleared(folder, name) }
      }
  }

  names = names_kept(folder, files) catch e { return [e.unquoted()] }
  var left_over = List<Text>(), problems = List<Text>()
  for done, name in names {
    invariant if left_over.is_empty() and problems.is_empty() {
      every earlier in names[..done] {
        if earlier.ends_with(".csv") { was_cleared(folder, earlier) }
      }
    }

    if not name.ends_with(".csv") { continue }
    is_left_over = has_piles(folder, name) catch e {
      problems.push("can't tell whether a file is left over: {e.unquoted()}")
      continue
    }

    if is_left_over { left_over.push(name) }
  }

  if not left_over.is_empty() {
    advice = "haulers' files are left over in the --out folder, so move or remove them"
    problems.push("{advice}: {left_over.join(", ")}")
  }

  problems
}

spec fn is_replaced(folder: Path, name: Str, files: [HaulerFile]) -> Bool {
  any file in files {
    file.name() == name or any io.is_same_file(a, b) returned true {
      a == path_in(folder, name) and b == path_of(file, folder)
    }
  }
}

// Returns the names in the folder that saving these files wouldn't replace, in order.
fn names_kept(folder: Path, files: [HaulerFile]) -> List<Text> {
  claim if succeeds {
    last io.list_names(path) returned listed
      and path == folder
      and every name in listed { result.has(name) or is_replaced(folder, name, files) }
  }

  names = io.list_names(folder)
  written = Set.of(files.map(file => file.name()))

  // A disk that ignores case may list one of these files under another spelling.
  unlisted = written.difference(Set.of(names))
  spellings = Map.of(unlisted.keys(), name => (unicode.name_key(name), name))
  var kept = List<Text>()
  for done, name in names {
    invariant every earlier in names[..done] {
      kept.has(earlier) or is_replaced(folder, earlier, files)
    }

    is_respelled = spellings.get(unicode.name_key(name)) is some(spelling)
      and io.is_same_file(path_in(folder, name), path_in(folder, spelling))
    if not written.has(name) and not is_respelled { kept.push(name) }
  }

  kept
}

fn has_piles(folder: Path, name: Str) -> Bool {
  path = path_in(folder, name)
  if io.stat(path) is some(stat) and stat.kind != :file { return false }

  file = io.open(path)
  haulers.after_header(read_start(file)) is not none and haulers.lists_piles(file.read_all())
}

fn print(text: Str) {
  claim if fails { fails Failure.write_failed(_) }

  io.with_stdout(add => add(text)) catch e {
    fail Failure.write_failed("the output is incomplete: {e.text()}")
  }
}
