// These tests run the real main on a simulated machine.
import csv
import server/scenarios { CommandResult, check_concurrent, read_file, run_command, write_file }
import ./drawn { Job }
import ./fixtures { cut, file_of, pickups_header, pole, small_table, thin_pine }
import ./model
import ./stem_file
import ./stems { Site, StemFile, Tree }
import ./end_to_end/setup { bare_header, bridge_row, files_on_disk, hauler_header }
import ./end_to_end/setup { left_over_advice, left_over_refusal, no_tree_refusal, poles_report }
import ./end_to_end/setup { refusal, save, save_three_trees, save_two_logs, six_oclock }
import ./end_to_end/setup { tally_and_save_sample, tally_sample, tally_with_pickups, with_poles }
import ./end_to_end/setup { with_sample }

// Runs a test on a machine that has the program and no files. Only this file can name `main`.
pub fn with_tool(scene: fn()) { scenarios.run(main, autostart: false, scene) }

test "an option that takes one value can't be repeated, even with the same one" with scenarios {
  with_poles(() => {
    write_file("new.csv", small_table)
    (command, option, first, second) = each(
      ("tally mon", "--mill", "mill.csv", "new.csv"),
      ("tally mon --mill mill.csv", "--out", "o", "p"),
      ("tree 1 mon", "--mill", "mill.csv", "new.csv"),
      ("sample --trees 10", "--out", "o", "p"),
      ("sample --out o", "--trees", "10", "11"),
      ("sample --out o --trees 10", "--seed", "1", "2"),
    )

    before = files_on_disk()
    result = run_command("{command} {option} {first} {option}{each(" ", "=")}{each(first, second)}")
    expect (result.exit_code, result.stdout) == (2, "")
    expect result.stderr.contains("{option} was given twice")
    expect files_on_disk() == before
  })
}

test "each hauler's file has that hauler's piles only" with scenarios {
  with_poles(() => {
    expect run_command("tally mon tue --mill mill.csv --out a/b")
      == CommandResult { stdout: poles_report }
    expect read_file("a/b/Berg.csv") == hauler_header + "Bridge,saw,2,0.251,2,0.001\r\n"
    expect read_file("a/b/Lund.csv") == hauler_header + "Bridge,pulp,1,0.094,1,0.094\r\n"
  })
}

// Saves a drawn job's inputs, and returns the command that tallies them.
fn save_job(job: Job) -> Text {
  write_file("mill.csv", drawn.table_text(job.rows))
  for at, file in job.files { save("f{at}", file) }
  "tally {List.filled_by(job.files.size, at => "f{at}").join(" ")} --mill mill.csv --out o"
}

// Saves the trips as drawn lists, and returns the options that name them.
fn save_lists(seed: Int, trips: [drawn.Trip]) -> Text {
  var options = ""
  for at, list in drawn.lists(seed, trips) {
    write_file("p{at}", list)
    options.add(" --pickups p{at}")
  }

  options
}

fn expect_as_modeled(command: Str, job: Job, expected: model.Expected, landings: List<Text> = []) {
  result = run_command(command)
  listed = if landings.is_empty() { expected } else { expected.only_at(landings) }
  expect result.stdout.lines().map(line => line.words().list().join(" "))
    == listed.printed(job.rows)
  expect (result.exit_code, result.stderr) == (listed.exit_code(), "")
  for hauler in drawn.haulers {
    expect read_file("o/{hauler}.csv") == expected.hauler_file(hauler, job.rows)
  }
}

test "what's printed and each hauler's file are the model's" (seed: Int) with scenarios {
  with_tool(() => {
    job = drawn.job(seed)
    expect_as_modeled(save_job(job), job, model.expected_of(job.files, job.rows))
  })
}

test "pickups come off as in the model, however their lists are ordered or repeated" (
  seed: Int,
  trips_seed: Int,
  lists_seed: Int,
) with scenarios {
  with_tool(() => {
    job = drawn.job(seed)
    expected = model.with_drawn_trips(job, trips_seed)
    expect_as_modeled(save_job(job) + save_lists(lists_seed, expected.trips), job, expected)
  })
}

test "--landing narrows the report as in the model, and leaves the haulers' files whole" (
  seed: Int,
  trips_seed: Int,
) with scenarios {
  with_tool(() => {
    job = drawn.job(seed)
    expected = model.with_drawn_trips(job, trips_seed)
    whole = save_job(job) + save_lists(seed, expected.trips)
    choices: List<List<Text>> = [["Gate"], ["Bridge"], ["Gate", "Bridge", "Gate"]]
    for landings in choices {
      command = whole + landings.map(name => " --landing {name}").join("")
      unknown = Set.of(landings).keys().filter(name => not expected.tree_landings.has(name))
      if unknown.is_empty() {
        expect_as_modeled(command, job, expected, landings)
      } else {
        before = files_on_disk()
        expect run_command(command)
          == no_tree_refusal(unknown.map(name => "\"{name}\"").join(" or "))
        expect files_on_disk() == before
      }
    }
  })
}

test "damage to any of the files stops the run before it prints or saves" (
  seed: Int,
  which: u8,
  position: u16,
  is_cut_short: Bool,
) with scenarios {
  with_tool(() => {
    job = drawn.job(seed)
    command = save_job(job)
    at = which % job.files.size
    var bytes = stem_file.encode(job.files[at])
    damaged_at = position % bytes.size
    if is_cut_short { bytes.truncate(damaged_at) } else { bytes[damaged_at] ^= 0x10 }
    write_file("f{at}", bytes)

    result = run_command(command)
    expect (result.exit_code, result.stdout) == (2, "")
    expect result.stderr.starts_with("stemtally: f{at}: ")
    expect drawn.haulers.all(hauler => read_file("o/{hauler}.csv") is none)
  })
}

test "a crash or a failing disk never leaves part of a hauler's file" with scenarios {
  with_poles(() => {
    // There's one hauler, since the files aren't replaced all at once.
    write_file("mill.csv", small_table.replace("Lund", "Berg"))
    save("wed", file_of([pole(5, 10, [cut(0, 400)])], landing: "Gate"))
    expect run_command("tally wed --mill mill.csv --out o").exit_code == 0
    scenarios.check_all_or_nothing("tally mon --mill mill.csv --out o")
  })
}

test "a hauler with no piles isn't left with an old file" with scenarios {
  with_poles(() => {
    save("wed", file_of([pole(5, 10, [cut(0, 400), cut(700, 1001)])], landing: "=Gate, east"))
    expect run_command("tally mon --mill mill.csv --out o").exit_code == 0
    expect run_command("tally wed --mill mill.csv --out o").exit_code == 1
    expect read_file("o/Lund.csv") == hauler_header

    // The ' stops a spreadsheet from running the name as a formula. The csv library quotes the
    // rest of such a row.
    expect read_file("o/Berg.csv")
      == hauler_header + `"'=Gate, east","saw","1","0.126","1","0.126"` + "\r\n"
  })
}

test "a hauler who leaves the table stops the run until the old file is moved" with scenarios {
  with_sample(() => {
    command = "tally demo/early.stem demo/late.stem --out haulers --mill"
    expect run_command("{command} demo/mill.csv").exit_code == 1
    old_table = read_file("demo/mill.csv") else panic("the sample has a table")
    write_file("new.csv", old_table.replace("berg", "moe"))

    before = files_on_disk()
    expect run_command("{command} new.csv") == left_over_refusal("berg.csv")
    expect files_on_disk() == before

    bergs = read_file("haulers/berg.csv")
    scenarios.remove_file("haulers/berg.csv")
    expect run_command("{command} new.csv").exit_code == 1
    expect read_file("haulers/moe.csv") == bergs
  })
}

test "other files, folders and haulers' files with no piles aren't left over" with scenarios {
  with_tool(() => {
    save_two_logs()
    write_file("out/berg.csv", hauler_header + "\r\n")
    write_file("out/moe.csv", hauler_header + "Quarry,pulp,1,0.008,1,0.008\r\n")
    write_file("out/prices.csv", "grade,price\npulp,38\n")
    write_file("out/lund.txt", bare_header + bridge_row)
    write_file("out/old.csv/lund.csv", bare_header + bridge_row)
    stdout = """
      Landing  Grade  Hauler  Logs     m³  Loads  Last load m³
      Bridge   pulp   moe        2  0.017      1         0.017
      Total                      2  0.017      1

      """
    expect run_command("tally a.stem --mill mill.csv --out out") == CommandResult { stdout }
    expect read_file("out/moe.csv") == hauler_header + bridge_row
  })
}

test "every file that's left over is named, in order" with scenarios {
  with_tool(() => {
    save_two_logs()
    write_file("out/berg.csv", hauler_header + bridge_row)
    write_file("out/lund.csv", bare_header + "Quarry,pulp,1,0.008,1,0.008")
    expect run_command("tally a.stem --mill mill.csv --out out")
      == left_over_refusal("berg.csv, lund.csv")
  })
}

test "a .csv file that can't be checked stops the run" with scenarios {
  with_poles(() => {
    for name in ["o/a.csv", "o/a.txt"] { write_file(name, "") }
    scenarios.main_host().edit_disk(disk => { disk.denied = ["o/a.csv", "o/a.txt"] })
    unreadable = "can't tell whether a file is left over: o/a.csv: access is denied"
    before = files_on_disk()
    expect run_command("tally mon --mill mill.csv --out o") == refusal(unreadable)
    expect files_on_disk() == before

    // It doesn't hide the files that are known to be left over.
    write_file("o/b.csv", hauler_header + bridge_row)
    result = run_command("tally mon --mill mill.csv --out o")
    expect result.stderr.contains(unreadable) and result.stderr.ends_with("remove them: b.csv\n")
  })
}

test "a hauler's file replaces an empty file, or one whose first line is the header"
    with scenarios {
  with_poles(() => {
    header = each("", "\u{feff}") + bare_header.trim() + each("", "\n", "\r\n", "\nanything")
    write_file("o/Berg.csv", header)
    write_file("o/Lund.csv", "")
    expect run_command("tally mon --mill mill.csv --out o")
      == CommandResult { stdout: poles_report }
    expect read_file("o/Berg.csv") == hauler_header + "Bridge,saw,2,0.251,2,0.001\r\n"
    expect read_file("o/Lund.csv") == hauler_header + "Bridge,pulp,1,0.094,1,0.094\r\n"
  })
}

test "one message names all that's in the way, and what's left over" with scenarios {
  with_poles(() => {
    write_file("mill.csv", small_table + "\npole,,600,900,50,200,Moe,30")
    write_file("o/Berg.csv", each("", hauler_header))
    write_file("o/Lund.csv/notes.txt", "")
    write_file("o/Moe.csv", each("\u{feff}", "\n", bare_header.replace("\n", "\r")))
    write_file("o/Old.csv", hauler_header + bridge_row)
    scenarios.main_host().edit_disk(disk => { disk.denied = ["o/Berg.csv"] })
    before = files_on_disk()
    expect run_command("tally mon --mill mill.csv --out o") == refusal(
      "o/Berg.csv: access is denied, so move or remove it; "
        + "o/Lund.csv: it isn't an ordinary file, so move or remove it; "
        + "o/Moe.csv: it isn't a hauler's file, so move or remove it; "
        + "{left_over_advice}: Old.csv"
    )
    expect files_on_disk() == before
  })
}

test "on a disk that ignores case, a list isn't replaced under another spelling" with scenarios {
  with_poles(() => {
    scenarios.main_host().edit_disk(disk => { disk.ignores_case = true })
    write_file("o/LUND.csv", pickups_header)
    before = files_on_disk()
    expect run_command("tally mon --mill mill.csv --out o")
      == refusal("o/Lund.csv: it isn't a hauler's file, so move or remove it")
    expect files_on_disk() == before
  })
}

test "a hauler's file in another case is left over, unless the disk ignores case" with scenarios {
  with_poles(() => {
    ignores_case = each(false, true)
    scenarios.main_host().edit_disk(disk => { disk.ignores_case = ignores_case })
    write_file("o/BERG.csv", hauler_header + bridge_row)
    result = run_command("tally mon --mill mill.csv --out o")
    if ignores_case {
      expect result == CommandResult { stdout: poles_report }
      expect read_file("o/BERG.csv") == hauler_header + "Bridge,saw,2,0.251,2,0.001\r\n"

      write_file("o/ Berg.csv", hauler_header + bridge_row)
      expect run_command("tally mon --mill mill.csv --out o") == left_over_refusal(" Berg.csv")
    } else {
      expect result == left_over_refusal("BERG.csv")
    }
  })
}

test "a run replaces only haulers' files and leaves no piles but its own, or changes nothing" (
  seed: Int,
  later_seed: Int,
) with scenarios {
  with_tool(() => {
    for (name, contents) in drawn.folder(seed) { write_file("o/{name}", contents) }
    for job in [drawn.job(seed), drawn.job(later_seed)] {
      command = save_job(job)
      written = job.rows.map(row => "{row.hauler}.csv")
      before = files_on_disk()
      result = run_command(command)
      after = files_on_disk()

      var problems = Set.of(written).keys().filter_map(name => {
        "o/{name}: {try model.obstacle_at("o/{name}", before)}, so move or remove it"
      })

      left_over = model.files_with_piles("o", before).filter(name => not written.has(name))
      if not left_over.is_empty() { problems.push("{left_over_advice}: {left_over.join(", ")}") }
      if problems.is_empty() {
        expected = model.expected_of(job.files, job.rows)
        expect result.exit_code == expected.exit_code()
        var wanted = before
        for row in job.rows {
          text = expected.hauler_file(row.hauler, job.rows) else panic("the hauler has a row")
          wanted["o/{row.hauler}.csv"] = text.into_bytes()
        }

        expect after == wanted
      } else {
        expect after == before
        expect result == refusal(problems.join("; "))
      }
    }
  })
}

test "two runs at once with different haulers don't both leave their files" with scenarios {
  with_poles(() => {
    write_file("new.csv", small_table.replace("Berg", "Moe"))
    check_concurrent("tally mon --mill mill.csv --out o", "tally mon --mill new.csv --out o")

    runs = ["mill", "new"].map(table => {
      scenarios.start_command("tally mon --mill {table}.csv --out p")
    })

    expect runs.filter_map(run => run.wait_for_exit(10s)).sorted() == [0, 2]
    expect ["Berg", "Moe"].count(hauler => read_file("p/{hauler}.csv") is not none) == 1
  })
}

test "a spreadsheet doesn't garble a landing's or a grade's name" with scenarios {
  with_poles(() => {
    // Excel takes a file with no byte-order mark for another encoding, and a bare 3-4 for a date.
    (name, cell) = each(("Åsen", "Åsen"), ("3-4", "'3-4"), ("007", "'007"), ("12", "12"))
    write_file("mill.csv", small_table.replace("saw", name))
    save("wed", file_of([pole(5, 10, [cut(0, 400)])], landing: name))
    expect run_command("tally wed --mill mill.csv --out o").exit_code == 0

    text = read_file("o/Berg.csv") else panic("the run saved it")
    expect csv.rows(text, ',')[1..] == [[cell, cell, "1", "0.126", "1", "0.126"]]
    expect text.starts_with("\u{feff}")
  })
}

test "no hauler's file is written if an input is bad, or would be overwritten" with scenarios {
  with_poles(() => {
    write_file("Lund.csv", small_table)
    expect run_command("tally mon mill.csv --mill mill.csv --out .")
      == refusal("mill.csv: it isn't a stem file")
    expect run_command("tally mon --mill Lund.csv --out .")
      == refusal("Lund.csv: a hauler's file would overwrite this input, so move or remove it")
    expect read_file("Lund.csv") == small_table
    expect read_file("Berg.csv") is none

    save("Lund.csv", file_of([]))
    expect run_command("tally mon Lund.csv --mill mill.csv --out .")
      == refusal("Lund.csv: a hauler's file would overwrite this input, so move or remove it")
    expect scenarios.read_file_bytes("Lund.csv") == stem_file.encode(file_of([]))
  })
}

test "a hauler's name that's too long for a file is refused before any is saved" with scenarios {
  with_poles(() => {
    write_file("mill.csv", small_table.replace("Lund", "å".repeat(126)))
    expect run_command("tally mon --mill mill.csv --out o")
      == refusal("mill.csv: hauler: has to be usable as a file's name, on line 4")
    expect read_file("o/Berg.csv") is none
  })
}

test "any hauler's name is either refused with nothing saved, or gets its file" (
  start: Text,
  end: Text,
) with scenarios {
  with_poles(() => {
    padding = max(each(0, 251, 252) - start.size - end.size, 0)
    name = "{start}{"x".repeat(padding)}{end}".trim_chars(ascii_set(" \t"))
    write_file("mill.csv", small_table.replace("Lund", "\"{name.replace("\"", "\"\"")}\""))
    result = run_command("tally mon --mill mill.csv --out o")
    if result.stderr.starts_with("stemtally: mill.csv: ") {
      expect (result.exit_code, read_file("o/Berg.csv")) == (2, none)
    } else {
      expect result.exit_code == 0
      expect read_file("o/{name}.csv") is some(text) and text.contains("Bridge,pulp,1,")
    }
  })
}

test "--out does the same however its folder is spelled" with scenarios {
  with_poles(() => {
    (folder, ending) = (each("o", "o/p", "."), each("/.", "/./.", "/", "/./", "//."))
    if each(false, true) {
      write_file("{folder}/Berg.csv".trim_prefix("./"), hauler_header)
    }

    result = run_command("tally mon --mill mill.csv --out {folder}{ending}")
    expect result == CommandResult { stdout: poles_report }
    after = files_on_disk()
    expect run_command("tally mon --mill mill.csv --out {folder}") == result
    expect files_on_disk() == after

    write_file("{folder}/Lund.csv".trim_prefix("./"), pickups_header)
    write_file("{folder}/Moe.csv".trim_prefix("./"), hauler_header + bridge_row)
    refused = run_command("tally mon --mill mill.csv --out {folder}{ending}")
    expect refused.exit_code == 2
    expect refused.stderr.contains("Lund.csv") and refused.stderr.ends_with("them: Moe.csv\n")
  })
}

test "--out out/. replaces an empty file and a bare header in out" with scenarios {
  with_sample(() => {
    write_file("out/berg.csv", "")
    write_file("out/lund.csv", bare_header.trim())
    expect run_command("{tally_sample} --out out/.") == run_command(tally_and_save_sample)
    for name in ["berg.csv", "lund.csv"] {
      expect read_file("out/{name}") == read_file("haulers/{name}")
      expect read_file("out/{name}") is some(text) and text.lines().size == 1 + 4
    }
  })
}

test "a folder that can't be written gives exit code 3" with scenarios {
  with_poles(() => {
    result = run_command("tally mon --mill mill.csv --out tue")
    expect (result.exit_code, result.stdout) == (3, "")
  })
}

test "two runs at once leave the files of one of them" with scenarios {
  with_poles(() => {
    save("wed", file_of([pole(5, 10, [cut(0, 400), cut(400, 700)])], landing: "Gate"))
    check_concurrent("tally mon --mill mill.csv --out o", "tally wed --mill mill.csv --out o")
  })
}

const sample_faults = """

  Left out of the loads: 3 logs
  Site         Machine  Tree  Log  Cut at cm  Fault
  North Ridge       41   121    1      0-495  overlaps log 2
  North Ridge       41   121    2    471-796  overlaps log 1
  Long Marsh        41   599    5  1789-2350  runs beyond the measured trunk

  """

test "a pickup comes off its pile, in the report and the hauler's file" with scenarios {
  with_sample(() => {
    row = "berg,1041,2027-01-04T09:30:00Z,Bridge Road,pine saw,42,no\n"
    write_file("one.csv", pickups_header + row)
    tables = """
      Landing      Grade          Hauler  Logs       m³  Loads  Last load m³
      Bridge Road  birch pulp     lund     185   27.896      1        27.896
      Bridge Road  pine saw       berg       -   53.766      2        11.766
      Bridge Road  softwood pulp  lund     837   42.290      2         2.290
      Bridge Road  spruce saw     berg     279   78.952      2        33.952
      Bridge Road  (no grade)     -         18    2.792      -             -
      Quarry Gate  birch pulp     lund     104   14.310      1        14.310
      Quarry Gate  pine saw       berg     223   63.093      2        21.093
      Quarry Gate  softwood pulp  lund     591   29.060      1        29.060
      Quarry Gate  spruce saw     berg     168   45.898      2         0.898
      Quarry Gate  (no grade)     -         25    4.450      -             -
      Total                                  -  362.508     13

      Picked up: 1 waybill
      Landing      Grade     Cut m³  Hauled m³  Waiting m³  Gap m³  Problem
      Bridge Road  pine saw  95.766     42.000      53.766   0.000  -

      """
    expect run_command("{tally_and_save_sample} --pickups one.csv{each("", " --pickups one.csv")}")
      == CommandResult { exit_code: 1, stdout: tables + sample_faults }
    expect read_file("haulers/berg.csv") is some(text)
      and text.starts_with(hauler_header + "Bridge Road,pine saw,,53.766,2,11.766\r\n")
  })
}

test "lists that overlap are merged, and piles that are cleared are left out" with scenarios {
  with_sample(() => {
    morning = pickups_header + """
      berg,1041,2027-01-04T09:30:00Z,Bridge Road,pine saw,42,no
      berg,1042,2027-01-04T09:45:00Z,Bridge Road,pine saw,29.5,yes

      """
    resent = """
      waybill,hauler,driver,landing,grade,time,emptied,volume_m3
      1041,lund,A,Bridge Road,softwood pulp,2027-01-05T08:00:00Z,no,2.29
      1043,berg,B,Bridge Road,pine saw,2027-01-04T12:00:00+01:00,,10
      ,,,,,,,
      1041,berg,B,Bridge Road,pine saw,2027-01-04T10:30:00+01:00,,42.0
      1042,lund,A,Quarry Gate,birch pulp,2027-01-05T10:00:00Z,no,14.310
      7,moe,C,Quarry Gate,spruce saw,2027-01-05T11:00:00.000Z,yes,46.2
      8,moe,C,Quarry Gate,(no grade),2027-01-05T12:00:00Z,no,3

      """
    write_file("morning.csv", morning)
    write_file("all.csv", resent)
    tables = """
      Landing      Grade          Hauler  Logs       m³  Loads  Last load m³
      Bridge Road  birch pulp     lund     185   27.896      1        27.896
      Bridge Road  pine saw       berg       -    9.245      1         9.245
      Bridge Road  softwood pulp  lund       -   40.000      1        40.000
      Bridge Road  spruce saw     berg     279   78.952      2        33.952
      Bridge Road  (no grade)     -         18    2.792      -             -
      Quarry Gate  pine saw       berg     223   63.093      2        21.093
      Quarry Gate  softwood pulp  lund     591   29.060      1        29.060
      Quarry Gate  (no grade)     -          -    1.450      -             -
      Total                                  -  252.489      8

      Picked up: 7 waybills
      Landing      Grade          Cut m³  Hauled m³  Waiting m³  Gap m³  Problem
      Bridge Road  pine saw       95.766     81.500       9.245   5.021  -
      Bridge Road  softwood pulp  42.290      2.290      40.000   0.000  -
      Quarry Gate  birch pulp     14.310     14.310       0.000   0.000  -
      Quarry Gate  spruce saw     45.898     46.200       0.000  -0.302  -
      Quarry Gate  (no grade)      4.450      3.000       1.450   0.000  -

      """
    expect run_command("{tally_and_save_sample} --pickups all.csv --pickups morning.csv")
      == CommandResult { exit_code: 1, stdout: tables + sample_faults }
    expect read_file("haulers/berg.csv")
      == hauler_header
        + "Bridge Road,pine saw,,9.245,1,9.245\r\n"
        + "Bridge Road,spruce saw,279,78.952,2,33.952\r\n"
        + "Quarry Gate,pine saw,223,63.093,2,21.093\r\n"
  })
}

test "a waybill that a spreadsheet saved without its zeros is taken off once" with scenarios {
  with_sample(() => {
    row = "berg,01041,2027-01-04T09:30:00Z,Bridge Road,pine saw,42,no\n"
    again = pickups_header + """
      berg,1041,2027-01-04T09:30:00Z,Bridge Road,pine saw,42,no
      lund,W-07,2027-01-05T08:00:00Z,Bridge Road,softwood pulp,10,no
      lund,W-7,2027-01-05T08:00:00Z,Bridge Road,softwood pulp,10,no
      berg,0,2027-01-05T09:00:00Z,Quarry Gate,pine saw,20,no
      berg,000,2027-01-05T09:00:00Z,Quarry Gate,pine saw,20,no
      berg,00123456789012345678901234567890,2027-01-05T10:00:00Z,Quarry Gate,spruce saw,5,no
      berg,123456789012345678901234567890,2027-01-05T10:00:00Z,Quarry Gate,spruce saw,5,no
      berg,123456789012345678901234567891,2027-01-05T10:00:00Z,Quarry Gate,spruce saw,5,no

      """
    write_file("first.csv", pickups_header + row)
    write_file("again.csv", again)
    tables = """
      Landing      Grade          Hauler  Logs       m³  Loads  Last load m³
      Bridge Road  birch pulp     lund     185   27.896      1        27.896
      Bridge Road  pine saw       berg       -   53.766      2        11.766
      Bridge Road  softwood pulp  lund       -   22.290      1        22.290
      Bridge Road  spruce saw     berg     279   78.952      2        33.952
      Bridge Road  (no grade)     -         18    2.792      -             -
      Quarry Gate  birch pulp     lund     104   14.310      1        14.310
      Quarry Gate  pine saw       berg       -   43.093      2         1.093
      Quarry Gate  softwood pulp  lund     591   29.060      1        29.060
      Quarry Gate  spruce saw     berg       -   35.898      1        35.898
      Quarry Gate  (no grade)     -         25    4.450      -             -
      Total                                  -  312.508     11

      Picked up: 6 waybills
      Landing      Grade          Cut m³  Hauled m³  Waiting m³  Gap m³  Problem
      Bridge Road  pine saw       95.766     42.000      53.766   0.000  -
      Bridge Road  softwood pulp  42.290     20.000      22.290   0.000  -
      Quarry Gate  pine saw       63.093     20.000      43.093   0.000  -
      Quarry Gate  spruce saw     45.898     10.000      35.898   0.000  -

      """
    expect run_command("{tally_sample} --pickups first.csv --pickups again.csv")
      == CommandResult { exit_code: 1, stdout: tables + sample_faults }
  })
}

test "rows of one waybill have to agree, with or without its zeros" with scenarios {
  with_tool(() => {
    save_two_logs()
    (first, second) = each(("0731", "731"), ("731", "00731"))
    row = "2027-01-05T09:00:00Z,Bridge,pulp"
    rows = "moe,{first},{row},0.005,no\nmoe,{second},{row},0.006,no\n"
    write_file("loads.csv", pickups_header + rows)
    expect run_command(tally_with_pickups)
      == refusal("loads.csv: an earlier row gives waybill {second} of moe other values, on line 3")
  })
}

fn tally_three_trees(rows: Str, options: Str = "") -> CommandResult {
  save_three_trees()
  write_file("loads.csv", pickups_header + rows)
  run_command("{tally_with_pickups} {options}")
}

test "an emptying takes its own second's trees and pickups, and no later ones" with scenarios {
  with_tool(() => {
    rows = """
      berg,1,2027-01-04T05:50:00Z,Bridge,pole,0,yes
      berg,2,2027-01-04T08:00:00+02:00,Bridge,pole,0.02,yes
      berg,3,2027-01-04T06:00:00Z,Bridge,pole,0.02,no
      berg,4,2027-01-04T06:00:01Z,Bridge,pole,0.005,no

      """
    stdout = """
      Landing  Grade  Hauler  Logs     m³  Loads  Last load m³
      Bridge   pole   berg       -  0.012      2         0.002
      Total                      -  0.012      2

      Picked up: 4 waybills
      Landing  Grade  Cut m³  Hauled m³  Waiting m³  Gap m³  Problem
      Bridge   pole    0.051      0.045       0.012  -0.006  -

      """
    expect tally_three_trees(rows) == CommandResult { stdout }
  })
}

test "a problem in the account gives exit code 1, with the haulers' files saved" with scenarios {
  with_tool(() => {
    rows = """
      berg,1,2027-01-04T06:10:00Z,Bridge,pole,0.052,no
      berg,2,2027-01-04T06:15:00Z,Brigde,pole,0.01,yes

      """
    stdout = """
      Landing  Grade  Hauler  Logs     m³  Loads  Last load m³
      Total                      0  0.000      0

      Picked up: 2 waybills
      Landing  Grade  Cut m³  Hauled m³  Waiting m³  Gap m³  Problem
      Bridge   pole    0.051      0.052       0.000  -0.001  more hauled than cut
      Brigde   pole    0.000      0.010       0.000  -0.010  no such pile

      """
    for options in ["", "--out o"] {
      expect tally_three_trees(rows, options) == CommandResult { exit_code: 1, stdout }
    }

    expect read_file("o/berg.csv") == hauler_header
  })
}

test "a Gap below zero by over 1 m³ and over a tenth of Cut is a problem" with scenarios {
  with_sample(() => {
    list = pickups_header + """
      lund,1,2026-01-05T09:00:00Z,Bridge Road,birch pulp,27.896,yes
      berg,2,2027-01-05T09:00:00Z,Bridge Road,pine saw,105.342,yes
      lund,3,2027-01-05T09:00:00Z,Bridge Road,softwood pulp,60,no
      berg,4,2027-01-05T09:00:00Z,Bridge Road,spruce saw,45,yes
      lund,5,2027-01-05T09:00:00Z,Bridge Road,(no grade),3.792,yes
      lund,6,2027-01-05T09:00:00Z,Quarry Gate,birch pulp,15.741,yes
      berg,7,2027-01-05T09:00:00Z,Quarry Gate,spruce saw,50.488,yes
      lund,8,2027-01-05T09:00:00Z,Quarry Gate,(no grade),5.451,yes

      """
    write_file("gaps.csv", list)
    tables = """
      Landing      Grade          Hauler  Logs       m³  Loads  Last load m³
      Bridge Road  birch pulp     lund       -   27.896      1        27.896
      Quarry Gate  pine saw       berg     223   63.093      2        21.093
      Quarry Gate  softwood pulp  lund     591   29.060      1        29.060
      Total                                  -  120.049      4

      Picked up: 8 waybills
      Landing      Grade          Cut m³  Hauled m³  Waiting m³   Gap m³  Problem
      Bridge Road  birch pulp     27.896     27.896      27.896  -27.896  gap far below zero
      Bridge Road  pine saw       95.766    105.342       0.000   -9.576  -
      Bridge Road  softwood pulp  42.290     60.000       0.000  -17.710  more hauled than cut
      Bridge Road  spruce saw     78.952     45.000       0.000   33.952  -
      Bridge Road  (no grade)      2.792      3.792       0.000   -1.000  -
      Quarry Gate  birch pulp     14.310     15.741       0.000   -1.431  -
      Quarry Gate  spruce saw     45.898     50.488       0.000   -4.590  gap far below zero
      Quarry Gate  (no grade)      4.450      5.451       0.000   -1.001  gap far below zero

      """
    expect run_command("{tally_sample} --pickups gaps.csv")
      == CommandResult { exit_code: 1, stdout: tables + sample_faults }
  })
}

test "an emptying that takes far more than was cut gives exit code 1" with scenarios {
  with_tool(() => {
    save_two_logs()
    write_file("loads.csv", pickups_header + "moe,1,2027-01-05T09:00:00Z,Bridge,pulp,42,yes\n")
    stdout = """
      Landing  Grade  Hauler  Logs     m³  Loads  Last load m³
      Total                      0  0.000      0

      Picked up: 1 waybill
      Landing  Grade  Cut m³  Hauled m³  Waiting m³   Gap m³  Problem
      Bridge   pulp    0.017     42.000       0.000  -41.983  gap far below zero

      """
    expect run_command(tally_with_pickups) == CommandResult { exit_code: 1, stdout }
  })
}

test "a list with only its header changes nothing" with scenarios {
  with_poles(() => {
    write_file("loads.csv", pickups_header)
    expect run_command("tally mon --mill mill.csv --pickups loads.csv")
      == CommandResult { stdout: poles_report }
  })
}

test "a list that can't be used, or that contradicts another, stops the run" with scenarios {
  with_tool(() => {
    (out, row) = (each("", "--out o"), "berg,W-77,2027-01-04T06:10:00Z,Bridge,pole,0.01")
    write_file("resent.csv", "{pickups_header}{row},yes\n")
    expect tally_three_trees("{row},no\n", "--pickups resent.csv {out}")
      == refusal("resent.csv: an earlier row gives waybill W-77 of berg other values, on line 2")

    reason = "time: has to be RFC 3339, with Z or an offset such as +01:00"
    expect tally_three_trees("berg,1,2027-01-04T09:30:00,Bridge,pole,0.01,no\n", out)
      == refusal("loads.csv: {reason}, on line 2")
    expect tally_three_trees("", "--pickups x {out}") == refusal("x: no such file or folder")
    expect read_file("o/berg.csv") is none
  })
}

test "a hauler's file never replaces a list of pickups" with scenarios {
  with_tool(() => {
    save_three_trees()
    list = pickups_header + "berg,1,2027-01-04T06:10:00Z,Bridge,pole,0.01,no\n"
    write_file("out/berg.csv", list)
    expect run_command("tally a.stem --mill mill.csv --pickups out/berg.csv --out out")
      == refusal("out/berg.csv: a hauler's file would overwrite this input, so move or remove it")
    expect read_file("out/berg.csv") == list
  })
}

test "a list of pickups that the run doesn't name isn't replaced either" with scenarios {
  with_sample(() => {
    row = "berg,01041,2027-01-04T09:30:00Z,Bridge Road,pine saw,42,no\n"
    write_file("haulers/berg.csv", pickups_header + row)
    before = files_on_disk()
    result = run_command(tally_and_save_sample)
    expect read_file("haulers/berg.csv") == pickups_header + row
    expect files_on_disk() == before
    expect result == refusal("haulers/berg.csv: it isn't a hauler's file, so move or remove it")
  })
}

test "tree and sample take no pickups" with scenarios {
  with_poles(() => {
    write_file("loads.csv", pickups_header)
    command = each("tree 1 mon --mill mill.csv", "sample --out s")
    expect run_command("{command} --pickups loads.csv").exit_code == 2
  })
}

test "--landing shows one landing's piles, their total and its left-out logs" with scenarios {
  with_sample(() => {
    stdout = """
      Landing      Grade          Hauler  Logs       m³  Loads  Last load m³
      Quarry Gate  birch pulp     lund     104   14.310      1        14.310
      Quarry Gate  pine saw       berg     223   63.093      2        21.093
      Quarry Gate  softwood pulp  lund     591   29.060      1        29.060
      Quarry Gate  spruce saw     berg     168   45.898      2         0.898
      Quarry Gate  (no grade)     -         25    4.450      -             -
      Total                               1111  156.811      6

      Left out of the loads: 1 log
      Site        Machine  Tree  Log  Cut at cm  Fault
      Long Marsh       41   599    5  1789-2350  runs beyond the measured trunk

      """
    expect run_command("{tally_sample} --landing 'Quarry Gate'")
      == CommandResult { exit_code: 1, stdout }
  })
}

test "the account has the named landing's rows, and those that may be slips" with scenarios {
  with_sample(() => {
    list = pickups_header + """
      berg,1041,2027-01-04T09:30:00Z,Bridge Road,pine saw,42,no
      berg,1042,2027-01-05T08:00:00Z,Quarry Gate,spruce saw,45,no
      berg,1043,2027-01-05T09:00:00Z,Bridge road,spruce saw,45,no
      berg,1044,2027-01-05T10:00:00Z,Bridge Road,pine saw,40,no
      lund,77,2027-01-05T11:00:00Z,Quarry Gate,birch saw,10,no

      """
    write_file("three.csv", list)
    stdout = """
      Landing      Grade          Hauler  Logs       m³  Loads  Last load m³
      Bridge Road  birch pulp     lund     185   27.896      1        27.896
      Bridge Road  pine saw       berg       -   13.766      1        13.766
      Bridge Road  softwood pulp  lund     837   42.290      2         2.290
      Bridge Road  spruce saw     berg     279   78.952      2        33.952
      Bridge Road  (no grade)     -         18    2.792      -             -
      Total                                  -  165.697      6

      Picked up: 3 waybills
      Landing      Grade       Cut m³  Hauled m³  Waiting m³   Gap m³  Problem
      Bridge Road  pine saw    95.766     82.000      13.766    0.000  -
      Bridge road  spruce saw   0.000     45.000       0.000  -45.000  no such pile

      Left out of the loads: 2 logs
      Site         Machine  Tree  Log  Cut at cm  Fault
      North Ridge       41   121    1      0-495  overlaps log 2
      North Ridge       41   121    2    471-796  overlaps log 1

      """
    expect run_command("{tally_sample} --pickups three.csv --landing 'Bridge Road'")
      == CommandResult { exit_code: 1, stdout }
  })
}

test "a named landing that has no tree stops the run, with nothing saved" with scenarios {
  with_sample(() => {
    command =
      "{each(tally_sample, tally_and_save_sample)} --landing 'Bridge Road' --landing 'quarry gate'"
    before = files_on_disk()
    expect run_command(command) == no_tree_refusal(`"quarry gate"`)
    expect run_command("{command} --landing 'Bridge Road ' --landing '' --landing 'quarry gate'")
      == no_tree_refusal(`"quarry gate" or "Bridge Road " or ""`)
    expect files_on_disk() == before
  })
}

test "bad input is refused, whichever landing it's about" with scenarios {
  with_sample(() => {
    row = "berg,1042,2027-01-05T08:00:00Z,Quarry Gate,spruce saw"
    write_file("clash.csv", "{pickups_header}{row},45,no\n{row},44,no\n")
    expect run_command("{tally_sample} --pickups clash.csv --landing {each("'Bridge Road'", "X")}")
      == refusal("clash.csv: an earlier row gives waybill 1042 of berg other values, on line 3")
  })
}

// Saves a.stem, which has trees at Bridge, Gate and Ford. Two logs at Gate overlap.
fn save_three_landings() {
  two = [cut(0, 300), cut(300, 600)]
  bridge: List<Tree> = [thin_pine(1, six_oclock, two), thin_pine(2, six_oclock + 1, [cut(0, 300)])]
  gate: List<Tree> = [
    thin_pine(3, six_oclock + 2, [cut(0, 300), cut(280, 580)]),
    thin_pine(4, six_oclock + 3, two),
  ]
  ford: List<Tree> = [thin_pine(5, six_oclock + 4, [cut(0, 300), cut(300, 380)], diameter: 50)]
  sites: List<stems.Site> = [
    stems.Site { name: "Ridge", landing: "Bridge", trees: bridge },
    stems.Site { name: "Marsh", landing: "Gate", trees: gate },
    stems.Site { name: "Ridge", landing: "Ford", trees: ford },
  ]
  save("a.stem", StemFile { machine: 7, saved: six_oclock + 24, calibrations: [], sites })
  write_file("mill.csv", fixtures.table_header + "pole,,290,310,50,100,berg,0.02\n")
}

const too_much_from_gate = "berg,1,2027-01-05T08:00:00Z,Gate,pole,0.02,no\n"

test "a left-out log or a problem that isn't shown doesn't give exit code 1" with scenarios {
  with_tool(() => {
    save_three_landings()
    write_file("loads.csv", pickups_header + too_much_from_gate)
    stdout = """
      Landing  Grade       Hauler  Logs     m³  Loads  Last load m³
      Bridge   pole        berg       3  0.025      2         0.005
      Ford     pole        berg       1  0.006      1         0.006
      Ford     (no grade)  -          1  0.002      -             -
      Total                           5  0.033      3

      """
    expect run_command("{tally_with_pickups} --landing Ford --landing Bridge --landing Ford")
      == CommandResult { stdout }
  })
}

test "a landing that has been cleared shows no piles, and its account" with scenarios {
  with_tool(() => {
    save_three_landings()
    emptying = "berg,2,2027-01-05T09:00:00Z,Bridge,pole,0.024,yes\n"
    write_file("loads.csv", pickups_header + too_much_from_gate + emptying)
    stdout = """
      Landing  Grade  Hauler  Logs     m³  Loads  Last load m³
      Total                      0  0.000      0

      Picked up: 1 waybill
      Landing  Grade  Cut m³  Hauled m³  Waiting m³  Gap m³  Problem
      Bridge   pole    0.025      0.024       0.000   0.001  -

      """
    expect run_command("{tally_with_pickups} --landing Bridge") == CommandResult { stdout }
  })
}

test "a changed tree at another landing is still listed" with scenarios {
  with_tool(() => {
    save_three_landings()
    site = stems.Site {
      name: "Marsh",
      landing: "Gate",
      trees: [thin_pine(4, six_oclock + 3, [cut(0, 300), cut(300, 600)], diameter: 62)],
    }

    save("b.stem", StemFile {
      machine: 7,
      saved: six_oclock + 4043,
      calibrations: [],
      sites: [site],
    })

    stdout = """
      Landing  Grade  Hauler  Logs     m³  Loads  Last load m³
      Bridge   pole   berg       3  0.025      2         0.005
      Total                      3  0.025      2

      Repeated with changes, and counted as last saved: 1 tree
      Machine  Tree
            7     4

      """
    expect run_command("tally a.stem b.stem --mill mill.csv --landing Bridge")
      == CommandResult { exit_code: 1, stdout }
  })
}

test "--landing never drops another landing's piles from a hauler's file" with scenarios {
  with_tool(() => {
    save_three_landings()
    command = "tally a.stem --mill mill.csv --landing Ford"
    expect run_command("{command} --out o") == run_command(command)
    expect read_file("o/berg.csv")
      == hauler_header
        + "Bridge,pole,3,0.025,2,0.005\r\n"
        + "Ford,pole,1,0.006,1,0.006\r\n"
        + "Gate,pole,2,0.017,1,0.017\r\n"
  })
}

test "tree and sample take no landing" with scenarios {
  with_poles(() => {
    command = each("tree 1 mon --mill mill.csv", "sample --out s")
    expect run_command("{command} --landing Bridge").exit_code == 2
  })
}
