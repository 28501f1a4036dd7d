// The command line and its three commands. inputs.stet reads their files, and out_folder.stet saves
// what they make.
import cli
import io
import system
import ./failure { Failure }
import ./harvest { Harvest }
import ./haulers
import ./inputs { read_harvest, read_mill, read_pickups }
import ./listing { Listing }
import ./out_folder { save_hauler_files, save_sample }
import ./report
import ./sample
import ./stem_file
import ./stems { TreeNumber }
import ./stock { Stock }
import ./tally { Tally }
import ./tree_view

// Works out the log piles and truckloads at each landing, from a harvester's stem files.
type Command =
  | tally(files: StemFiles, TallyOptions)  // print each pile's volume and loads
  | tree(number: TreeNumber, files: StemFiles, TreeOptions)  // show one tree's logs and shape
  | sample(SampleOptions)  // make up two stem files and a mill's table

type StemFiles = List<cli.File> where it.size > 0

data TallyOptions {
  mill: cli.File,                // the mill's table of grades, as CSV
  pickups: List<cli.File> = [],  // take the pickups in this CSV file off the piles
  landings: List<Text> = [],     // report on only this landing, and any others named
  out: cli.File?,                // write a file for each hauler in this folder
}

data TreeOptions {
  mill: cli.File,  // the mill's table of grades, as CSV
}

data SampleOptions {
  out: cli.File,                  // write them in this folder
  trees: sample.TreeCount = 600,  // how many trees to fell
  seed: Int = 1,                  // the same seed gives the same trees
}

Command is cli.Cli
SampleOptions is cli.Cli { out as "--out FOLDER" }

TallyOptions is cli.Cli {
  mill as "--mill TABLE",
  pickups as "--pickups FILE",
  landings as "--landing NAME",
  out as "--out FOLDER"
}

TreeOptions is cli.Cli { mill as "--mill TABLE" }

const needs_attention_code: u8 = 1
const bad_input_code: u8 = 2
const write_failed_code: u8 = 3

// Nothing is printed or saved once an input has been refused.
claim before print(_) { has_good_input() }
claim before io.save(_, _, _) { has_good_input() }
claim never uses Stdout except [print, cli.read, cli.report]
claim never uses files except [files.read, save_hauler_files, save_sample]

spec fn has_good_input() -> Bool {
  io.read never failed
    and stem_file.decode never failed
    and Harvest.add_file never failed
    and read_mill never failed
    and read_pickups never failed
}

fn main() -> u8 {
  // The exit code of a tally that finishes is passed on, and one that fails can't pass for it.
  claim every run_tally returned code { result == code }
  claim every run_tally failed failure {
    result == if failure is :bad_input(_) { 2 } else { 3 }
  }

  command = cli.read<Command>("stemtally", reject_repeats: true) catch e { return cli.report(e) }
  run(command) catch failure {
    (code, message) = match failure {
      :bad_input(message) => (bad_input_code, message)
      :write_failed(message) => (write_failed_code, message)
    }

    io.report(code, "stemtally: {system.unquoted_line(message)}")
  }
}

fn run(command: Command) -> u8 {
  match command {
    :tally(files, options) => run_tally(files, options)
    :tree(number, files, options) => run_tree(number, files, options)
    :sample(options) => run_sample(options)
  }
}

fn run_tally(files: StemFiles, options: TallyOptions) -> u8 {
  // One tally is made, of the files, the table and the pickups that were named, and it's what is
  // printed and saved.
  claim tally.count.calls.size <= 1
  claim before tally.count(merged, table, _) {
    (last read_harvest(names) returned read and names == files and identical(read, merged))
      and last read_mill(name) returned rows
      and name == options.mill
      and rows == table
  }

  claim before tally.count(_, _, taken) {
    last read_pickups(names) returned read and names == options.pickups and identical(read, taken)
  }

  claim Stock.new.calls.size <= 1
  claim before Stock.new(made, taken) {
    last tally.count(_, _, used) returned counts
      and identical(counts, made)
      and identical(used, taken)
  }

  claim before haulers.files(made, table) {
    (last Stock.new returned left and identical(left, made))
      and last tally.count(_, used, _) returned _
      and used == table
  }

  claim before save_hauler_files(path, saved, kept) {
    options.out is some(out)
      and path == out.path()
      and last haulers.files returned made
      and made == saved
      and kept == files + [options.mill] + options.pickups
  }

  claim never uses files except [files.read, save_hauler_files]

  claim Listing.new.calls.size <= 1
  claim before Listing.new(made, whole, names) {
    names == options.landings
      and (last tally.count returned counts and identical(counts, made))
      and last Stock.new returned left
      and identical(left, whole)
  }

  claim before print(text) {
    last Listing.new returned shown and text == report.text(shown)
  }

  claim if succeeds {
    print returned _ and (options.out is none or save_hauler_files returned _)
  }

  claim if succeeds {
    last Listing.new returned shown
      and result
        == if shown.left_out.is_empty()
            and shown.revised.is_empty()
            and shown.stock.account.values().all(row => row.problem is none) {
              0
            } else {
              1
            }
  }

  claim if succeeds and options.landings.is_empty() {
    last tally.count returned counts
      and last Stock.new returned left
      and result
        == if counts.left_out.is_empty()
            and counts.revised.is_empty()
            and left.account.values().all(row => row.problem is none) {
              0
            } else {
              1
            }
  }

  // It goes on only if each named landing has a tree.
  claim before Stock.new(made, _) {
    every name in options.landings { made.landings.has(name) }
  }

  // A run that's refused has saved and printed nothing.
  claim if fails Failure.bad_input(_) { io.save never called and print never called }

  // No wood drops out unannounced: with 0, every copy of a tree is the same as the one counted.
  claim if succeeds and result == 0 {
    last read_harvest returned merged and every mention in merged.mentions {
      merged.entries.get(mention.stem.id()) is some(entry) and entry.stem == mention.stem
    }
  }

  grades = read_mill(options.mill)
  picked_up = read_pickups(options.pickups)
  counted = tally.count(read_harvest(files), grades, picked_up)
  refuse_unknown_landings(options.landings, counted)
  waiting = Stock.new(counted, picked_up)

  // The haulers' files replace earlier ones, so they have every landing's piles, whichever are
  // named.
  if options.out is some(folder) {
    inputs = files + [options.mill] + options.pickups
    save_hauler_files(folder.path(), haulers.files(waiting, grades), inputs) catch io.Error(e) {
      fail Failure.write_failed(e.unquoted())
    }
  }

  listed = Listing.new(counted, waiting, options.landings)
  print(report.text(listed))
  if listed.is_all_well() { 0 } else { needs_attention_code }
}

fn refuse_unknown_landings(names: [Text], counted: Tally) {
  claim succeeds == every name in names { counted.landings.has(name) }
  claim if fails { fails Failure.bad_input(_) }

  unknown = Set.of(names).difference(counted.landings)
  if not unknown.is_empty() {
    // The quotes show a stray space.
    quoted = unknown.map(name => "\"{name}\"").join(" or ")
    fail Failure.bad_input("there's no tree at the landing {quoted} in these files")
  }
}

// If several machines have a tree with this number, it shows them all.
fn run_tree(number: TreeNumber, files: StemFiles, options: TreeOptions) -> u8 {
  claim never uses files except [files.read]

  grades = read_mill(options.mill)
  merged = read_harvest(files)
  ids = merged.entries.keys().filter(id => id.number == number).sorted()
  if ids.is_empty() {
    fail Failure.bad_input("there's no tree {number} in these files")
  }

  views = ids.map(id => {
    stem = merged.entries[id].stem
    tree_view.text(stem, merged.calibration_for(stem), grades)
  })

  print(views.join("\n"))
  0
}

fn run_sample(options: SampleOptions) -> u8 {
  files = sample.files(options.trees, options.seed)
  save_sample(options.out.path(), files) catch io.Error(e) {
    fail Failure.write_failed(e.unquoted())
  }

  print("Wrote {files.map(((name, _)) => name).join(", ")}\n")
  0
}

fn print(text: Str) {
  claim if fails { fails Failure.write_failed(_) }

  io.with_stdout(add => add(text)) catch e {
    fail Failure.write_failed("the output is incomplete: {e.text()}")
  }
}
