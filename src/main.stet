// The command line and its three commands. inputs.stet reads their files, and out_folder.stet saves
// what they make.
import cli
import io
import system
import ./failure { Failure }
import ./harvest { Harvest, TreeId }
import ./haulers
import ./inputs { read_harvest, read_mill, read_pickups }
import ./listing { Listing }
import ./mill { Mill }
import ./out_folder { save_hauler_files, save_sample }
import ./pickups { Pickups }
import ./report
import ./sample
import ./stem_file
import ./stems { TreeNumber }
import ./stock { Stock }
import ./tally { LeftOut, Tally }
import ./tree_view

// Works out the log piles and truckloads at each landing, from a harvester's stem files.
type Command =
  | tally(files: StemFiles, TallyOptions)  // print each pile's volume and loads
  | tree(number: TreeNumber, files: StemFiles, TreeOptions)  // show one tree's logs and shape
  | sample(SampleOptions)  // make up two stem files and a mill's table

type StemFiles = List<cli.File> where it.size > 0

data TallyOptions {
  mill: cli.File,                // the mill's table of grades, as CSV
  pickups: List<cli.File> = [],  // take the pickups in this CSV file off the piles
  landings: List<Text> = [],     // report on only this landing, and any others named
  out: cli.File?,                // write a file for each hauler in this folder
}

data TreeOptions {
  mill: cli.File,  // the mill's table of grades, as CSV
}

data SampleOptions {
  out: cli.File,                  // write them in this folder
  trees: sample.TreeCount = 600,  // how many trees to fell
  seed: Int = 1,                  // the same seed gives the same trees
}

Command is cli.Cli
SampleOptions is cli.Cli { out as "--out FOLDER" }

TallyOptions is cli.Cli {
  mill as "--mill TABLE",
  pickups as "--pickups FILE",
  landings as "--landing NAME",
  out as "--out FOLDER"
}

TreeOptions is cli.Cli { mill as "--mill TABLE" }

const needs_attention_code: u8 = 1
const bad_input_code: u8 = 2
const write_failed_code: u8 = 3

// Nothing is printed or saved once an input has been refused.
claim before print(_) { has_good_input() }
claim before io.save(_, _, _) { has_good_input() }
claim never uses Stdout except [print, cli.read, cli.report]
claim never uses files except [files.read, save_hauler_files, save_sample]

spec fn has_good_input() -> Bool {
  io.read never failed
    and stem_file.decode never failed
    and Harvest.add_file never failed
    and read_mill never failed
    and read_pickups never failed
}

fn main() -> u8 {
  // The exit code of a tally that finishes is passed on, and one that fails can't pass for it.
  claim every run_tally returned code { result == code }
  claim every run_tally failed failure {
    result == if failure is :bad_input(_) { 2 } else { 3 }
  }

  command = cli.read<Command>("stemtally", reject_repeats: true) catch e { return cli.report(e) }
  run(command) catch failure {
    (code, message) = match failure {
      :bad_input(message) => (bad_input_code, message)
      :write_failed(message) => (write_failed_code, message)
    }

    io.report(code, "stemtally: {system.unquoted_line(message)}")
  }
}

fn run(command: Command) -> u8 {
  match command {
    :tally(files, options) => run_tally(files, options)
    :tree(number, files, options) => run_tree(number, files, options)
    :sample(options) => run_sample(options)
  }
}

fn run_tally(files: StemFiles, options: TallyOptions) -> u8 {
  // Counting. One tally is made, of the files, the table and the pickups that were named.
  claim tally.count.calls.size <= 1
  claim before tally.count(merged, table, taken) { were_read(merged, table, taken, files, options) }

  // Pickups. They're taken off that tally once, and only if each named landing has a tree.
  claim Stock.new.calls.size <= 1
  claim before Stock.new(counts, taken) { was_counted_with(counts, taken) }
  claim before Stock.new(counts, _) { has_trees_at(counts, options.landings) }

  // Saving. The haulers' files are made from the whole stock, and nothing else is written.
  claim before haulers.files(whole, table) { is_the_stock(whole) and is_the_table(table) }
  claim before save_hauler_files(folder, saved, spared) {
    options.out is some(out)
      and folder == out.path()
      and (last haulers.files returned made and made == saved)
      and spared == files + [options.mill] + options.pickups
  }

  claim never uses files except [files.read, save_hauler_files]

  // Printing. The report is of that same tally and stock, at the named landings.
  claim Listing.new.calls.size <= 1
  claim before Listing.new(counts, whole, names) {
    is_the_tally(counts) and is_the_stock(whole) and names == options.landings
  }

  claim before print(text) {
    last Listing.new returned shown and text == report.text(shown)
  }

  // Ending. A run that finishes has printed and saved, and one that's refused has done neither.
  claim if succeeds {
    print returned _ and (options.out is none or save_hauler_files returned _)
  }

  claim if fails Failure.bad_input(_) { io.save never called and print never called }

  // The exit code goes by what's listed, which is everything unless landings are named.
  claim if succeeds { is_code_for_listing(result) }
  claim if succeeds and options.landings.is_empty() { is_code_for_whole_tally(result) }
  claim if succeeds and result == 0 { every_copy_agrees() }

  grades = read_mill(options.mill)
  picked_up = read_pickups(options.pickups)
  counted = tally.count(read_harvest(files), grades, picked_up)
  refuse_unknown_landings(options.landings, counted)
  waiting = Stock.new(counted, picked_up)

  // The haulers' files replace earlier ones, so they have every landing's piles, whichever are
  // named.
  if options.out is some(folder) {
    inputs = files + [options.mill] + options.pickups
    save_hauler_files(folder.path(), haulers.files(waiting, grades), inputs) catch io.Error(e) {
      fail Failure.write_failed(e.unquoted())
    }
  }

  listed = Listing.new(counted, waiting, options.landings)
  print(report.text(listed))
  if listed.is_all_well() { 0 } else { needs_attention_code }
}

// These are the terms of run_tally's claims. Most say that a value came from an earlier step.
spec fn were_read(
  merged: Harvest,
  table: Mill,
  taken: Pickups,
  files: StemFiles,
  options: TallyOptions,
) -> Bool {
  (last read_harvest(names) returned trees and names == files and identical(trees, merged))
    and (last read_mill(name) returned rows and name == options.mill and rows == table)
    and (last read_pickups(lists) returned held
      and lists == options.pickups
      and identical(held, taken))
}

spec fn was_counted_with(counts: Tally, taken: Pickups) -> Bool {
  is_the_tally(counts) and last tally.count(_, _, used) returned _ and identical(used, taken)
}

spec fn is_the_table(table: Mill) -> Bool {
  last tally.count(_, used, _) returned _ and used == table
}

spec fn is_the_tally(counts: Tally) -> Bool {
  last tally.count returned made and identical(made, counts)
}

spec fn is_the_stock(whole: Stock) -> Bool {
  last Stock.new returned made and identical(made, whole)
}

spec fn is_code_for_listing(code: u8) -> Bool {
  last Listing.new returned shown and code == code_for(shown.left_out, shown.revised, shown.stock)
}

spec fn is_code_for_whole_tally(code: u8) -> Bool {
  last tally.count returned counts
    and last Stock.new returned whole
    and code == code_for(counts.left_out, counts.revised, whole)
}

spec fn code_for(left_out: [LeftOut], revised: [TreeId], waiting: Stock) -> u8 {
  has_no_problem = waiting.account.values().all(row => row.problem is none)
  if left_out.is_empty() and revised.is_empty() and has_no_problem { 0 } else { 1 }
}

// No wood drops out unannounced: every copy of a tree is the same as the one that's counted.
spec fn every_copy_agrees() -> Bool {
  last read_harvest returned merged and every mention in merged.mentions {
    merged.entries.get(mention.stem.id()) is some(entry) and entry.stem == mention.stem
  }
}

spec fn has_trees_at(counts: Tally, names: [Text]) -> Bool {
  every name in names { counts.landings.has(name) }
}

fn refuse_unknown_landings(names: [Text], counted: Tally) {
  claim succeeds == has_trees_at(counted, names)
  claim if fails { fails Failure.bad_input(_) }

  unknown = Set.of(names).difference(counted.landings)
  if not unknown.is_empty() {
    // The quotes show a stray space.
    quoted = unknown.map(name => "\"{name}\"").join(" or ")
    fail Failure.bad_input("there's no tree at the landing {quoted} in these files")
  }
}

// If several machines have a tree with this number, it shows them all.
fn run_tree(number: TreeNumber, files: StemFiles, options: TreeOptions) -> u8 {
  claim never uses files except [files.read]

  grades = read_mill(options.mill)
  merged = read_harvest(files)
  ids = merged.entries.keys().filter(id => id.number == number).sorted()
  if ids.is_empty() {
    fail Failure.bad_input("there's no tree {number} in these files")
  }

  views = ids.map(id => {
    stem = merged.entries[id].stem
    tree_view.text(stem, merged.calibration_for(stem), grades)
  })

  print(views.join("\n"))
  0
}

fn run_sample(options: SampleOptions) -> u8 {
  files = sample.files(options.trees, options.seed)
  save_sample(options.out.path(), files) catch io.Error(e) {
    fail Failure.write_failed(e.unquoted())
  }

  print("Wrote {files.map(((name, _)) => name).join(", ")}\n")
  0
}

fn print(text: Str) {
  claim if fails { fails Failure.write_failed(_) }

  io.with_stdout(add => add(text)) catch e {
    fail Failure.write_failed("the output is incomplete: {e.text()}")
  }
}
