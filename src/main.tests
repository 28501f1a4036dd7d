// These tests run the real main on a simulated machine.
import server/scenarios { CommandResult, read_file, run_command, write_file }
import ./drawn { Job }
import ./fixtures { cut, pickups_header, small_table, thin_pine }
import ./model
import ./stem_file
import ./stems { Site, StemFile, Tree }
import ./end_to_end/setup { files_on_disk, hauler_header, left_over_advice, no_tree_refusal }
import ./end_to_end/setup { poles_report, refusal, save, save_three_trees, save_two_logs }
import ./end_to_end/setup { six_oclock, tally_and_save_sample, tally_sample, tally_with_pickups }
import ./end_to_end/setup { with_poles, with_sample }

// Runs a test on a machine that has the program and no files. Only this file can name `main`.
pub fn with_tool(scene: fn()) { scenarios.run(main, autostart: false, scene) }

test "an option that takes one value can't be repeated, even with the same one" with scenarios {
  with_poles(() => {
    write_file("new.csv", small_table)
    (command, option, first, second) = each(
      ("tally mon", "--mill", "mill.csv", "new.csv"),
      ("tally mon --mill mill.csv", "--out", "o", "p"),
      ("tree 1 mon", "--mill", "mill.csv", "new.csv"),
      ("sample --trees 10", "--out", "o", "p"),
      ("sample --out o", "--trees", "10", "11"),
      ("sample --out o --trees 10", "--seed", "1", "2"),
    )

    before = files_on_disk()
    result = run_command("{command} {option} {first} {option}{each(" ", "=")}{each(first, second)}")
    expect (result.exit_code, result.stdout) == (2, "")
    expect result.stderr.contains("{option} was given twice")
    expect files_on_disk() == before
  })
}

// Saves a drawn job's inputs, and returns the command that tallies them.
fn save_job(job: Job) -> Text {
  write_file("mill.csv", drawn.table_text(job.rows))
  for at, file in job.files { save("f{at}", file) }
  "tally {List.filled_by(job.files.size, at => "f{at}").join(" ")} --mill mill.csv --out o"
}

// Saves the trips as drawn lists, and returns the options that name them.
fn save_lists(seed: Int, trips: [drawn.Trip]) -> Text {
  var options = ""
  for at, list in drawn.lists(seed, trips) {
    write_file("p{at}", list)
    options.add(" --pickups p{at}")
  }

  options
}

fn expect_as_modeled(command: Str, job: Job, expected: model.Expected, landings: List<Text> = []) {
  result = run_command(command)
  listed = if landings.is_empty() { expected } else { expected.only_at(landings) }
  expect result.stdout.lines().map(line => line.words().list().join(" "))
    == listed.printed(job.rows)
  expect (result.exit_code, result.stderr) == (listed.exit_code(), "")
  for hauler in drawn.haulers {
    expect read_file("o/{hauler}.csv") == expected.hauler_file(hauler, job.rows)
  }
}

test "what's printed and each hauler's file are the model's" (seed: Int) with scenarios {
  with_tool(() => {
    job = drawn.job(seed)
    expect_as_modeled(save_job(job), job, model.expected_of(job.files, job.rows))
  })
}

test "pickups come off as in the model, however their lists are ordered or repeated" (
  seed: Int,
  trips_seed: Int,
  lists_seed: Int,
) with scenarios {
  with_tool(() => {
    job = drawn.job(seed)
    expected = model.with_drawn_trips(job, trips_seed)
    expect_as_modeled(save_job(job) + save_lists(lists_seed, expected.trips), job, expected)
  })
}

test "--landing narrows the report as in the model, and leaves the haulers' files whole" (
  seed: Int,
  trips_seed: Int,
) with scenarios {
  with_tool(() => {
    job = drawn.job(seed)
    expected = model.with_drawn_trips(job, trips_seed)
    whole = save_job(job) + save_lists(seed, expected.trips)
    choices: List<List<Text>> = [["Gate"], ["Bridge"], ["Gate", "Bridge", "Gate"]]
    for landings in choices {
      command = whole + landings.map(name => " --landing {name}").join("")
      unknown = Set.of(landings).keys().filter(name => not expected.tree_landings.has(name))
      if unknown.is_empty() {
        expect_as_modeled(command, job, expected, landings)
      } else {
        before = files_on_disk()
        expect run_command(command)
          == no_tree_refusal(unknown.map(name => "\"{name}\"").join(" or "))
        expect files_on_disk() == before
      }
    }
  })
}

test "damage to any of the files stops the run before it prints or saves" (
  seed: Int,
  which: u8,
  position: u16,
  is_cut_short: Bool,
) with scenarios {
  with_tool(() => {
    job = drawn.job(seed)
    command = save_job(job)
    at = which % job.files.size
    var bytes = stem_file.encode(job.files[at])
    damaged_at = position % bytes.size
    if is_cut_short { bytes.truncate(damaged_at) } else { bytes[damaged_at] ^= 0x10 }
    write_file("f{at}", bytes)

    result = run_command(command)
    expect (result.exit_code, result.stdout) == (2, "")
    expect result.stderr.starts_with("stemtally: f{at}: ")
    expect drawn.haulers.all(hauler => read_file("o/{hauler}.csv") is none)
  })
}

test "a run replaces only haulers' files and leaves no piles but its own, or changes nothing" (
  seed: Int,
  later_seed: Int,
) with scenarios {
  with_tool(() => {
    for (name, contents) in drawn.folder(seed) { write_file("o/{name}", contents) }
    for job in [drawn.job(seed), drawn.job(later_seed)] {
      command = save_job(job)
      written = job.rows.map(row => "{row.hauler}.csv")
      before = files_on_disk()
      result = run_command(command)
      after = files_on_disk()

      var problems = Set.of(written).keys().filter_map(name => {
        "o/{name}: {try model.obstacle_at("o/{name}", before)}, so move or remove it"
      })

      left_over = model.files_with_piles("o", before).filter(name => not written.has(name))
      if not left_over.is_empty() { problems.push("{left_over_advice}: {left_over.join(", ")}") }
      if problems.is_empty() {
        expected = model.expected_of(job.files, job.rows)
        expect result.exit_code == expected.exit_code()
        var wanted = before
        for row in job.rows {
          text = expected.hauler_file(row.hauler, job.rows) else panic("the hauler has a row")
          wanted["o/{row.hauler}.csv"] = text.into_bytes()
        }

        expect after == wanted
      } else {
        expect after == before
        expect result == refusal(problems.join("; "))
      }
    }
  })
}

const sample_faults = """

  Left out of the loads: 3 logs
  Site         Machine  Tree  Log  Cut at cm  Fault
  North Ridge       41   121    1      0-495  overlaps log 2
  North Ridge       41   121    2    471-796  overlaps log 1
  Long Marsh        41   599    5  1789-2350  runs beyond the measured trunk

  """

test "a pickup comes off its pile, in the report and the hauler's file" with scenarios {
  with_sample(() => {
    row = "berg,1041,2027-01-04T09:30:00Z,Bridge Road,pine saw,42,no\n"
    write_file("one.csv", pickups_header + row)
    tables = """
      Landing      Grade          Hauler  Logs       m³  Loads  Last load m³
      Bridge Road  birch pulp     lund     185   27.896      1        27.896
      Bridge Road  pine saw       berg       -   53.766      2        11.766
      Bridge Road  softwood pulp  lund     837   42.290      2         2.290
      Bridge Road  spruce saw     berg     279   78.952      2        33.952
      Bridge Road  (no grade)     -         18    2.792      -             -
      Quarry Gate  birch pulp     lund     104   14.310      1        14.310
      Quarry Gate  pine saw       berg     223   63.093      2        21.093
      Quarry Gate  softwood pulp  lund     591   29.060      1        29.060
      Quarry Gate  spruce saw     berg     168   45.898      2         0.898
      Quarry Gate  (no grade)     -         25    4.450      -             -
      Total                                  -  362.508     13

      Picked up: 1 waybill
      Landing      Grade     Cut m³  Hauled m³  Waiting m³  Gap m³  Problem
      Bridge Road  pine saw  95.766     42.000      53.766   0.000  -

      """
    expect run_command("{tally_and_save_sample} --pickups one.csv{each("", " --pickups one.csv")}")
      == CommandResult { exit_code: 1, stdout: tables + sample_faults }
    expect read_file("haulers/berg.csv") is some(text)
      and text.starts_with(hauler_header + "Bridge Road,pine saw,,53.766,2,11.766\r\n")
  })
}

test "lists that overlap are merged, and piles that are cleared are left out" with scenarios {
  with_sample(() => {
    morning = pickups_header + """
      berg,1041,2027-01-04T09:30:00Z,Bridge Road,pine saw,42,no
      berg,1042,2027-01-04T09:45:00Z,Bridge Road,pine saw,29.5,yes

      """
    resent = """
      waybill,hauler,driver,landing,grade,time,emptied,volume_m3
      1041,lund,A,Bridge Road,softwood pulp,2027-01-05T08:00:00Z,no,2.29
      1043,berg,B,Bridge Road,pine saw,2027-01-04T12:00:00+01:00,,10
      ,,,,,,,
      1041,berg,B,Bridge Road,pine saw,2027-01-04T10:30:00+01:00,,42.0
      1042,lund,A,Quarry Gate,birch pulp,2027-01-05T10:00:00Z,no,14.310
      7,moe,C,Quarry Gate,spruce saw,2027-01-05T11:00:00.000Z,yes,46.2
      8,moe,C,Quarry Gate,(no grade),2027-01-05T12:00:00Z,no,3

      """
    write_file("morning.csv", morning)
    write_file("all.csv", resent)
    tables = """
      Landing      Grade          Hauler  Logs       m³  Loads  Last load m³
      Bridge Road  birch pulp     lund     185   27.896      1        27.896
      Bridge Road  pine saw       berg       -    9.245      1         9.245
      Bridge Road  softwood pulp  lund       -   40.000      1        40.000
      Bridge Road  spruce saw     berg     279   78.952      2        33.952
      Bridge Road  (no grade)     -         18    2.792      -             -
      Quarry Gate  pine saw       berg     223   63.093      2        21.093
      Quarry Gate  softwood pulp  lund     591   29.060      1        29.060
      Quarry Gate  (no grade)     -          -    1.450      -             -
      Total                                  -  252.489      8

      Picked up: 7 waybills
      Landing      Grade          Cut m³  Hauled m³  Waiting m³  Gap m³  Problem
      Bridge Road  pine saw       95.766     81.500       9.245   5.021  -
      Bridge Road  softwood pulp  42.290      2.290      40.000   0.000  -
      Quarry Gate  birch pulp     14.310     14.310       0.000   0.000  -
      Quarry Gate  spruce saw     45.898     46.200       0.000  -0.302  -
      Quarry Gate  (no grade)      4.450      3.000       1.450   0.000  -

      """
    expect run_command("{tally_and_save_sample} --pickups all.csv --pickups morning.csv")
      == CommandResult { exit_code: 1, stdout: tables + sample_faults }
    expect read_file("haulers/berg.csv")
      == hauler_header
        + "Bridge Road,pine saw,,9.245,1,9.245\r\n"
        + "Bridge Road,spruce saw,279,78.952,2,33.952\r\n"
        + "Quarry Gate,pine saw,223,63.093,2,21.093\r\n"
  })
}

test "a waybill that a spreadsheet saved without its zeros is taken off once" with scenarios {
  with_sample(() => {
    row = "berg,01041,2027-01-04T09:30:00Z,Bridge Road,pine saw,42,no\n"
    again = pickups_header + """
      berg,1041,2027-01-04T09:30:00Z,Bridge Road,pine saw,42,no
      lund,W-07,2027-01-05T08:00:00Z,Bridge Road,softwood pulp,10,no
      lund,W-7,2027-01-05T08:00:00Z,Bridge Road,softwood pulp,10,no
      berg,0,2027-01-05T09:00:00Z,Quarry Gate,pine saw,20,no
      berg,000,2027-01-05T09:00:00Z,Quarry Gate,pine saw,20,no
      berg,00123456789012345678901234567890,2027-01-05T10:00:00Z,Quarry Gate,spruce saw,5,no
      berg,123456789012345678901234567890,2027-01-05T10:00:00Z,Quarry Gate,spruce saw,5,no
      berg,123456789012345678901234567891,2027-01-05T10:00:00Z,Quarry Gate,spruce saw,5,no

      """
    write_file("first.csv", pickups_header + row)
    write_file("again.csv", again)
    tables = """
      Landing      Grade          Hauler  Logs       m³  Loads  Last load m³
      Bridge Road  birch pulp     lund     185   27.896      1        27.896
      Bridge Road  pine saw       berg       -   53.766      2        11.766
      Bridge Road  softwood pulp  lund       -   22.290      1        22.290
      Bridge Road  spruce saw     berg     279   78.952      2        33.952
      Bridge Road  (no grade)     -         18    2.792      -             -
      Quarry Gate  birch pulp     lund     104   14.310      1        14.310
      Quarry Gate  pine saw       berg       -   43.093      2         1.093
      Quarry Gate  softwood pulp  lund     591   29.060      1        29.060
      Quarry Gate  spruce saw     berg       -   35.898      1        35.898
      Quarry Gate  (no grade)     -         25    4.450      -             -
      Total                                  -  312.508     11

      Picked up: 6 waybills
      Landing      Grade          Cut m³  Hauled m³  Waiting m³  Gap m³  Problem
      Bridge Road  pine saw       95.766     42.000      53.766   0.000  -
      Bridge Road  softwood pulp  42.290     20.000      22.290   0.000  -
      Quarry Gate  pine saw       63.093     20.000      43.093   0.000  -
      Quarry Gate  spruce saw     45.898     10.000      35.898   0.000  -

      """
    expect run_command("{tally_sample} --pickups first.csv --pickups again.csv")
      == CommandResult { exit_code: 1, stdout: tables + sample_faults }
  })
}

test "rows of one waybill have to agree, with or without its zeros" with scenarios {
  with_tool(() => {
    save_two_logs()
    (first, second) = each(("0731", "731"), ("731", "00731"))
    row = "2027-01-05T09:00:00Z,Bridge,pulp"
    rows = "moe,{first},{row},0.005,no\nmoe,{second},{row},0.006,no\n"
    write_file("loads.csv", pickups_header + rows)
    expect run_command(tally_with_pickups)
      == refusal("loads.csv: an earlier row gives waybill {second} of moe other values, on line 3")
  })
}

fn tally_three_trees(rows: Str, options: Str = "") -> CommandResult {
  save_three_trees()
  write_file("loads.csv", pickups_header + rows)
  run_command("{tally_with_pickups} {options}")
}

test "an emptying takes its own second's trees and pickups, and no later ones" with scenarios {
  with_tool(() => {
    rows = """
      berg,1,2027-01-04T05:50:00Z,Bridge,pole,0,yes
      berg,2,2027-01-04T08:00:00+02:00,Bridge,pole,0.02,yes
      berg,3,2027-01-04T06:00:00Z,Bridge,pole,0.02,no
      berg,4,2027-01-04T06:00:01Z,Bridge,pole,0.005,no

      """
    stdout = """
      Landing  Grade  Hauler  Logs     m³  Loads  Last load m³
      Bridge   pole   berg       -  0.012      2         0.002
      Total                      -  0.012      2

      Picked up: 4 waybills
      Landing  Grade  Cut m³  Hauled m³  Waiting m³  Gap m³  Problem
      Bridge   pole    0.051      0.045       0.012  -0.006  -

      """
    expect tally_three_trees(rows) == CommandResult { stdout }
  })
}

test "a problem in the account gives exit code 1, with the haulers' files saved" with scenarios {
  with_tool(() => {
    rows = """
      berg,1,2027-01-04T06:10:00Z,Bridge,pole,0.052,no
      berg,2,2027-01-04T06:15:00Z,Brigde,pole,0.01,yes

      """
    stdout = """
      Landing  Grade  Hauler  Logs     m³  Loads  Last load m³
      Total                      0  0.000      0

      Picked up: 2 waybills
      Landing  Grade  Cut m³  Hauled m³  Waiting m³  Gap m³  Problem
      Bridge   pole    0.051      0.052       0.000  -0.001  more hauled than cut
      Brigde   pole    0.000      0.010       0.000  -0.010  no such pile

      """
    for options in ["", "--out o"] {
      expect tally_three_trees(rows, options) == CommandResult { exit_code: 1, stdout }
    }

    expect read_file("o/berg.csv") == hauler_header
  })
}

test "a Gap below zero by over 1 m³ and over a tenth of Cut is a problem" with scenarios {
  with_sample(() => {
    list = pickups_header + """
      lund,1,2026-01-05T09:00:00Z,Bridge Road,birch pulp,27.896,yes
      berg,2,2027-01-05T09:00:00Z,Bridge Road,pine saw,105.342,yes
      lund,3,2027-01-05T09:00:00Z,Bridge Road,softwood pulp,60,no
      berg,4,2027-01-05T09:00:00Z,Bridge Road,spruce saw,45,yes
      lund,5,2027-01-05T09:00:00Z,Bridge Road,(no grade),3.792,yes
      lund,6,2027-01-05T09:00:00Z,Quarry Gate,birch pulp,15.741,yes
      berg,7,2027-01-05T09:00:00Z,Quarry Gate,spruce saw,50.488,yes
      lund,8,2027-01-05T09:00:00Z,Quarry Gate,(no grade),5.451,yes

      """
    write_file("gaps.csv", list)
    tables = """
      Landing      Grade          Hauler  Logs       m³  Loads  Last load m³
      Bridge Road  birch pulp     lund       -   27.896      1        27.896
      Quarry Gate  pine saw       berg     223   63.093      2        21.093
      Quarry Gate  softwood pulp  lund     591   29.060      1        29.060
      Total                                  -  120.049      4

      Picked up: 8 waybills
      Landing      Grade          Cut m³  Hauled m³  Waiting m³   Gap m³  Problem
      Bridge Road  birch pulp     27.896     27.896      27.896  -27.896  gap far below zero
      Bridge Road  pine saw       95.766    105.342       0.000   -9.576  -
      Bridge Road  softwood pulp  42.290     60.000       0.000  -17.710  more hauled than cut
      Bridge Road  spruce saw     78.952     45.000       0.000   33.952  -
      Bridge Road  (no grade)      2.792      3.792       0.000   -1.000  -
      Quarry Gate  birch pulp     14.310     15.741       0.000   -1.431  -
      Quarry Gate  spruce saw     45.898     50.488       0.000   -4.590  gap far below zero
      Quarry Gate  (no grade)      4.450      5.451       0.000   -1.001  gap far below zero

      """
    expect run_command("{tally_sample} --pickups gaps.csv")
      == CommandResult { exit_code: 1, stdout: tables + sample_faults }
  })
}

test "an emptying that takes far more than was cut gives exit code 1" with scenarios {
  with_tool(() => {
    save_two_logs()
    write_file("loads.csv", pickups_header + "moe,1,2027-01-05T09:00:00Z,Bridge,pulp,42,yes\n")
    stdout = """
      Landing  Grade  Hauler  Logs     m³  Loads  Last load m³
      Total                      0  0.000      0

      Picked up: 1 waybill
      Landing  Grade  Cut m³  Hauled m³  Waiting m³   Gap m³  Problem
      Bridge   pulp    0.017     42.000       0.000  -41.983  gap far below zero

      """
    expect run_command(tally_with_pickups) == CommandResult { exit_code: 1, stdout }
  })
}

test "a list with only its header changes nothing" with scenarios {
  with_poles(() => {
    write_file("loads.csv", pickups_header)
    expect run_command("tally mon --mill mill.csv --pickups loads.csv")
      == CommandResult { stdout: poles_report }
  })
}

test "a list that can't be used, or that contradicts another, stops the run" with scenarios {
  with_tool(() => {
    (out, row) = (each("", "--out o"), "berg,W-77,2027-01-04T06:10:00Z,Bridge,pole,0.01")
    write_file("resent.csv", "{pickups_header}{row},yes\n")
    expect tally_three_trees("{row},no\n", "--pickups resent.csv {out}")
      == refusal("resent.csv: an earlier row gives waybill W-77 of berg other values, on line 2")

    reason = "time: has to be RFC 3339, with Z or an offset such as +01:00"
    expect tally_three_trees("berg,1,2027-01-04T09:30:00,Bridge,pole,0.01,no\n", out)
      == refusal("loads.csv: {reason}, on line 2")
    expect tally_three_trees("", "--pickups x {out}") == refusal("x: no such file or folder")
    expect read_file("o/berg.csv") is none
  })
}

test "tree and sample take no pickups" with scenarios {
  with_poles(() => {
    write_file("loads.csv", pickups_header)
    command = each("tree 1 mon --mill mill.csv", "sample --out s")
    expect run_command("{command} --pickups loads.csv").exit_code == 2
  })
}

test "--landing shows one landing's piles, their total and its left-out logs" with scenarios {
  with_sample(() => {
    stdout = """
      Landing      Grade          Hauler  Logs       m³  Loads  Last load m³
      Quarry Gate  birch pulp     lund     104   14.310      1        14.310
      Quarry Gate  pine saw       berg     223   63.093      2        21.093
      Quarry Gate  softwood pulp  lund     591   29.060      1        29.060
      Quarry Gate  spruce saw     berg     168   45.898      2         0.898
      Quarry Gate  (no grade)     -         25    4.450      -             -
      Total                               1111  156.811      6

      Left out of the loads: 1 log
      Site        Machine  Tree  Log  Cut at cm  Fault
      Long Marsh       41   599    5  1789-2350  runs beyond the measured trunk

      """
    expect run_command("{tally_sample} --landing 'Quarry Gate'")
      == CommandResult { exit_code: 1, stdout }
  })
}

test "the account has the named landing's rows, and those that may be slips" with scenarios {
  with_sample(() => {
    list = pickups_header + """
      berg,1041,2027-01-04T09:30:00Z,Bridge Road,pine saw,42,no
      berg,1042,2027-01-05T08:00:00Z,Quarry Gate,spruce saw,45,no
      berg,1043,2027-01-05T09:00:00Z,Bridge road,spruce saw,45,no
      berg,1044,2027-01-05T10:00:00Z,Bridge Road,pine saw,40,no
      lund,77,2027-01-05T11:00:00Z,Quarry Gate,birch saw,10,no

      """
    write_file("three.csv", list)
    stdout = """
      Landing      Grade          Hauler  Logs       m³  Loads  Last load m³
      Bridge Road  birch pulp     lund     185   27.896      1        27.896
      Bridge Road  pine saw       berg       -   13.766      1        13.766
      Bridge Road  softwood pulp  lund     837   42.290      2         2.290
      Bridge Road  spruce saw     berg     279   78.952      2        33.952
      Bridge Road  (no grade)     -         18    2.792      -             -
      Total                                  -  165.697      6

      Picked up: 3 waybills
      Landing      Grade       Cut m³  Hauled m³  Waiting m³   Gap m³  Problem
      Bridge Road  pine saw    95.766     82.000      13.766    0.000  -
      Bridge road  spruce saw   0.000     45.000       0.000  -45.000  no such pile

      Left out of the loads: 2 logs
      Site         Machine  Tree  Log  Cut at cm  Fault
      North Ridge       41   121    1      0-495  overlaps log 2
      North Ridge       41   121    2    471-796  overlaps log 1

      """
    expect run_command("{tally_sample} --pickups three.csv --landing 'Bridge Road'")
      == CommandResult { exit_code: 1, stdout }
  })
}

test "a named landing that has no tree stops the run, with nothing saved" with scenarios {
  with_sample(() => {
    command =
      "{each(tally_sample, tally_and_save_sample)} --landing 'Bridge Road' --landing 'quarry gate'"
    before = files_on_disk()
    expect run_command(command) == no_tree_refusal(`"quarry gate"`)
    expect run_command("{command} --landing 'Bridge Road ' --landing '' --landing 'quarry gate'")
      == no_tree_refusal(`"quarry gate" or "Bridge Road " or ""`)
    expect files_on_disk() == before
  })
}

test "bad input is refused, whichever landing it's about" with scenarios {
  with_sample(() => {
    row = "berg,1042,2027-01-05T08:00:00Z,Quarry Gate,spruce saw"
    write_file("clash.csv", "{pickups_header}{row},45,no\n{row},44,no\n")
    expect run_command("{tally_sample} --pickups clash.csv --landing {each("'Bridge Road'", "X")}")
      == refusal("clash.csv: an earlier row gives waybill 1042 of berg other values, on line 3")
  })
}

// Saves a.stem, which has trees at Bridge, Gate and Ford. Two logs at Gate overlap.
fn save_three_landings() {
  two = [cut(0, 300), cut(300, 600)]
  bridge: List<Tree> = [thin_pine(1, six_oclock, two), thin_pine(2, six_oclock + 1, [cut(0, 300)])]
  gate: List<Tree> = [
    thin_pine(3, six_oclock + 2, [cut(0, 300), cut(280, 580)]),
    thin_pine(4, six_oclock + 3, two),
  ]
  ford: List<Tree> = [thin_pine(5, six_oclock + 4, [cut(0, 300), cut(300, 380)], diameter: 50)]
  sites: List<stems.Site> = [
    stems.Site { name: "Ridge", landing: "Bridge", trees: bridge },
    stems.Site { name: "Marsh", landing: "Gate", trees: gate },
    stems.Site { name: "Ridge", landing: "Ford", trees: ford },
  ]
  save("a.stem", StemFile { machine: 7, saved: six_oclock + 24, calibrations: [], sites })
  write_file("mill.csv", fixtures.table_header + "pole,,290,310,50,100,berg,0.02\n")
}

const too_much_from_gate = "berg,1,2027-01-05T08:00:00Z,Gate,pole,0.02,no\n"

test "a left-out log or a problem that isn't shown doesn't give exit code 1" with scenarios {
  with_tool(() => {
    save_three_landings()
    write_file("loads.csv", pickups_header + too_much_from_gate)
    stdout = """
      Landing  Grade       Hauler  Logs     m³  Loads  Last load m³
      Bridge   pole        berg       3  0.025      2         0.005
      Ford     pole        berg       1  0.006      1         0.006
      Ford     (no grade)  -          1  0.002      -             -
      Total                           5  0.033      3

      """
    expect run_command("{tally_with_pickups} --landing Ford --landing Bridge --landing Ford")
      == CommandResult { stdout }
  })
}

test "a landing that has been cleared shows no piles, and its account" with scenarios {
  with_tool(() => {
    save_three_landings()
    emptying = "berg,2,2027-01-05T09:00:00Z,Bridge,pole,0.024,yes\n"
    write_file("loads.csv", pickups_header + too_much_from_gate + emptying)
    stdout = """
      Landing  Grade  Hauler  Logs     m³  Loads  Last load m³
      Total                      0  0.000      0

      Picked up: 1 waybill
      Landing  Grade  Cut m³  Hauled m³  Waiting m³  Gap m³  Problem
      Bridge   pole    0.025      0.024       0.000   0.001  -

      """
    expect run_command("{tally_with_pickups} --landing Bridge") == CommandResult { stdout }
  })
}

test "a changed tree at another landing is still listed" with scenarios {
  with_tool(() => {
    save_three_landings()
    site = stems.Site {
      name: "Marsh",
      landing: "Gate",
      trees: [thin_pine(4, six_oclock + 3, [cut(0, 300), cut(300, 600)], diameter: 62)],
    }

    save("b.stem", StemFile {
      machine: 7,
      saved: six_oclock + 4043,
      calibrations: [],
      sites: [site],
    })

    stdout = """
      Landing  Grade  Hauler  Logs     m³  Loads  Last load m³
      Bridge   pole   berg       3  0.025      2         0.005
      Total                      3  0.025      2

      Repeated with changes, and counted as last saved: 1 tree
      Machine  Tree
            7     4

      """
    expect run_command("tally a.stem b.stem --mill mill.csv --landing Bridge")
      == CommandResult { exit_code: 1, stdout }
  })
}

test "--landing never drops another landing's piles from a hauler's file" with scenarios {
  with_tool(() => {
    save_three_landings()
    command = "tally a.stem --mill mill.csv --landing Ford"
    expect run_command("{command} --out o") == run_command(command)
    expect read_file("o/berg.csv")
      == hauler_header
        + "Bridge,pole,3,0.025,2,0.005\r\n"
        + "Ford,pole,1,0.006,1,0.006\r\n"
        + "Gate,pole,2,0.017,1,0.017\r\n"
  })
}

test "tree and sample take no landing" with scenarios {
  with_poles(() => {
    command = each("tree 1 mon --mill mill.csv", "sample --out s")
    expect run_command("{command} --landing Bridge").exit_code == 2
  })
}
