// Tallies with --landing.
import server/scenarios { CommandResult, read_file, run_command, write_file }
import ../fixtures { cut, pickups_header, table_header, thin_pine }
import ../main { with_tool }
import ../stems { Site, StemFile, Tree }
import ./setup { files_on_disk, hauler_header, left_over_refusal, no_tree_refusal, refusal, save }
import ./setup { save_two_landings, six_oclock, tally_and_save_sample, tally_sample }
import ./setup { tally_with_pickups, with_sample }

// Saves a.stem, which has trees at Bridge, Gate and Ford. Two logs at Gate overlap.
fn save_three_landings() {
  two = [cut(0, 300), cut(300, 600)]
  bridge: List<Tree> = [thin_pine(1, six_oclock, two), thin_pine(2, six_oclock + 1, [cut(0, 300)])]
  gate: List<Tree> = [
    thin_pine(3, six_oclock + 2, [cut(0, 300), cut(280, 580)]),
    thin_pine(4, six_oclock + 3, two),
  ]
  ford: List<Tree> = [thin_pine(5, six_oclock + 4, [cut(0, 300), cut(300, 380)], diameter: 50)]
  sites: List<Site> = [
    Site { name: "Ridge", landing: "Bridge", trees: bridge },
    Site { name: "Marsh", landing: "Gate", trees: gate },
    Site { name: "Ridge", landing: "Ford", trees: ford },
  ]
  save("a.stem", StemFile { machine: 7, saved: six_oclock + 24, calibrations: [], sites })
  write_file("mill.csv", table_header + "pole,,290,310,50,100,berg,0.02\n")
}

const too_much_from_gate = "berg,1,2027-01-05T08:00:00Z,Gate,pole,0.02,no\n"

test "--landing shows one landing's piles, their total and its left-out logs" with scenarios {
  with_sample(() => {
    stdout = """
      Landing      Grade          Hauler  Logs       m³  Loads  Last load m³
      Quarry Gate  birch pulp     lund     104   14.310      1        14.310
      Quarry Gate  pine saw       berg     223   63.093      2        21.093
      Quarry Gate  softwood pulp  lund     591   29.060      1        29.060
      Quarry Gate  spruce saw     berg     168   45.898      2         0.898
      Quarry Gate  (no grade)     -         25    4.450      -             -
      Total                               1111  156.811      6

      Left out of the loads: 1 log
      Site        Machine  Tree  Log  Cut at cm  Fault
      Long Marsh       41   599    5  1789-2350  runs beyond the measured trunk

      """
    expect run_command("{tally_sample} --landing 'Quarry Gate'")
      == CommandResult { exit_code: 1, stdout }
  })
}

test "the account has the named landing's rows, and those that may be slips" with scenarios {
  with_sample(() => {
    list = pickups_header + """
      berg,1041,2027-01-04T09:30:00Z,Bridge Road,pine saw,42,no
      berg,1042,2027-01-05T08:00:00Z,Quarry Gate,spruce saw,45,no
      berg,1043,2027-01-05T09:00:00Z,Bridge road,spruce saw,45,no
      berg,1044,2027-01-05T10:00:00Z,Bridge Road,pine saw,40,no
      lund,77,2027-01-05T11:00:00Z,Quarry Gate,birch saw,10,no

      """
    write_file("three.csv", list)
    stdout = """
      Landing      Grade          Hauler  Logs       m³  Loads  Last load m³
      Bridge Road  birch pulp     lund     185   27.896      1        27.896
      Bridge Road  pine saw       berg       -   13.766      1        13.766
      Bridge Road  softwood pulp  lund     837   42.290      2         2.290
      Bridge Road  spruce saw     berg     279   78.952      2        33.952
      Bridge Road  (no grade)     -         18    2.792      -             -
      Total                                  -  165.697      6

      Picked up: 3 waybills
      Landing      Grade       Cut m³  Hauled m³  Waiting m³   Gap m³  Problem
      Bridge Road  pine saw    95.766     82.000      13.766    0.000  -
      Bridge road  spruce saw   0.000     45.000       0.000  -45.000  no such pile

      Left out of the loads: 2 logs
      Site         Machine  Tree  Log  Cut at cm  Fault
      North Ridge       41   121    1      0-495  overlaps log 2
      North Ridge       41   121    2    471-796  overlaps log 1

      """
    expect run_command("{tally_sample} --pickups three.csv --landing 'Bridge Road'")
      == CommandResult { exit_code: 1, stdout }
  })
}

test "a named landing that has no tree stops the run, with nothing saved" with scenarios {
  with_sample(() => {
    command =
      "{each(tally_sample, tally_and_save_sample)} --landing 'Bridge Road' --landing 'quarry gate'"
    before = files_on_disk()
    expect run_command(command) == no_tree_refusal(`"quarry gate"`)
    expect run_command("{command} --landing 'Bridge Road ' --landing '' --landing 'quarry gate'")
      == no_tree_refusal(`"quarry gate" or "Bridge Road " or ""`)
    expect files_on_disk() == before
  })
}

test "bad input is refused, whichever landing it's about" with scenarios {
  with_sample(() => {
    row = "berg,1042,2027-01-05T08:00:00Z,Quarry Gate,spruce saw"
    write_file("clash.csv", "{pickups_header}{row},45,no\n{row},44,no\n")
    expect run_command("{tally_sample} --pickups clash.csv --landing {each("'Bridge Road'", "X")}")
      == refusal("clash.csv: an earlier row gives waybill 1042 of berg other values, on line 3")
  })
}

test "a left-out log or a problem that isn't shown doesn't give exit code 1" with scenarios {
  with_tool(() => {
    save_three_landings()
    write_file("loads.csv", pickups_header + too_much_from_gate)
    stdout = """
      Landing  Grade       Hauler  Logs     m³  Loads  Last load m³
      Bridge   pole        berg       3  0.025      2         0.005
      Ford     pole        berg       1  0.006      1         0.006
      Ford     (no grade)  -          1  0.002      -             -
      Total                           5  0.033      3

      """
    expect run_command("{tally_with_pickups} --landing Ford --landing Bridge --landing Ford")
      == CommandResult { stdout }
  })
}

test "a landing that has been cleared shows no piles, and its account" with scenarios {
  with_tool(() => {
    save_three_landings()
    emptying = "berg,2,2027-01-05T09:00:00Z,Bridge,pole,0.024,yes\n"
    write_file("loads.csv", pickups_header + too_much_from_gate + emptying)
    stdout = """
      Landing  Grade  Hauler  Logs     m³  Loads  Last load m³
      Total                      0  0.000      0

      Picked up: 1 waybill
      Landing  Grade  Cut m³  Hauled m³  Waiting m³  Gap m³  Problem
      Bridge   pole    0.025      0.024       0.000   0.001  -

      """
    expect run_command("{tally_with_pickups} --landing Bridge") == CommandResult { stdout }
  })
}

test "a changed tree at another landing is still listed" with scenarios {
  with_tool(() => {
    save_three_landings()
    site = Site {
      name: "Marsh",
      landing: "Gate",
      trees: [thin_pine(4, six_oclock + 3, [cut(0, 300), cut(300, 600)], diameter: 62)],
    }

    save("b.stem", StemFile {
      machine: 7,
      saved: six_oclock + 4043,
      calibrations: [],
      sites: [site],
    })

    stdout = """
      Landing  Grade  Hauler  Logs     m³  Loads  Last load m³
      Bridge   pole   berg       3  0.025      2         0.005
      Total                      3  0.025      2

      Repeated with changes, and counted as last saved: 1 tree
      Machine  Tree
            7     4

      """
    expect run_command("tally a.stem b.stem --mill mill.csv --landing Bridge")
      == CommandResult { exit_code: 1, stdout }
  })
}

test "--landing never drops another landing's piles from a hauler's file" with scenarios {
  with_tool(() => {
    save_three_landings()
    command = "tally a.stem --mill mill.csv --landing Ford"
    expect run_command("{command} --out o") == run_command(command)
    expect read_file("o/berg.csv")
      == hauler_header
        + "Bridge,pole,3,0.025,2,0.005\r\n"
        + "Ford,pole,1,0.006,1,0.006\r\n"
        + "Gate,pole,2,0.017,1,0.017\r\n"
  })
}

test "a hauler with no pile at the named landing gets a file, which can be left over"
    with scenarios {
  with_tool(() => {
    save_two_landings()
    command = "tally a.stem --landing Gate --out out --mill"
    stdout = """
      Landing  Grade  Hauler  Logs     m³  Loads  Last load m³
      Gate     pulp   moe        2  0.017      1         0.017
      Total                      2  0.017      1

      """
    expect run_command("{command} mill.csv") == CommandResult { stdout }
    expect read_file("out/berg.csv") == hauler_header + "Bridge,pole,3,0.025,2,0.005\r\n"
    expect read_file("out/moe.csv") == hauler_header + "Gate,pulp,2,0.017,1,0.017\r\n"

    old_table = read_file("mill.csv") else panic("it was just saved")
    write_file("new.csv", old_table.replace("berg", "lund"))
    before = files_on_disk()
    expect run_command("{command} new.csv") == left_over_refusal("berg.csv")
    expect files_on_disk() == before
  })
}

test "a tree that a later file moves leaves the named landing, and is listed" with scenarios {
  with_tool(() => {
    save_two_landings()
    stdout = """
      Landing  Grade  Hauler  Logs     m³  Loads  Last load m³
      Bridge   pole   berg       1  0.008      1         0.008
      Total                      1  0.008      1

      Repeated with changes, and counted as last saved: 1 tree
      Machine  Tree
            7     1

      """
    expect run_command("tally b.stem a.stem --mill mill.csv --landing Bridge")
      == CommandResult { exit_code: 1, stdout }
  })
}
