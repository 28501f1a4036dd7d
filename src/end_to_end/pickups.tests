// Tallies with --pickups: what's left waiting, the account, and lists that are refused.
import server/scenarios { CommandResult, read_file, run_command, write_file }
import ../fixtures { pickups_header }
import ../main { with_tool }
import ../stems { Site, Tree }
import ./setup { hauler_header, poles_report, refusal, save_three_trees, save_two_logs }
import ./setup { tally_and_save_sample, tally_sample, tally_with_pickups, with_poles, with_sample }

const sample_faults = """

  Left out of the loads: 3 logs
  Site         Machine  Tree  Log  Cut at cm  Fault
  North Ridge       41   121    1      0-495  overlaps log 2
  North Ridge       41   121    2    471-796  overlaps log 1
  Long Marsh        41   599    5  1789-2350  runs beyond the measured trunk

  """

fn tally_three_trees(rows: Str, options: Str = "") -> CommandResult {
  save_three_trees()
  write_file("loads.csv", pickups_header + rows)
  run_command("{tally_with_pickups} {options}")
}

test "a pickup comes off its pile, in the report and the hauler's file" with scenarios {
  with_sample(() => {
    row = "berg,1041,2027-01-04T09:30:00Z,Bridge Road,pine saw,42,no\n"
    write_file("one.csv", pickups_header + row)
    tables = """
      Landing      Grade          Hauler  Logs       m³  Loads  Last load m³
      Bridge Road  birch pulp     lund     185   27.896      1        27.896
      Bridge Road  pine saw       berg       -   53.766      2        11.766
      Bridge Road  softwood pulp  lund     837   42.290      2         2.290
      Bridge Road  spruce saw     berg     279   78.952      2        33.952
      Bridge Road  (no grade)     -         18    2.792      -             -
      Quarry Gate  birch pulp     lund     104   14.310      1        14.310
      Quarry Gate  pine saw       berg     223   63.093      2        21.093
      Quarry Gate  softwood pulp  lund     591   29.060      1        29.060
      Quarry Gate  spruce saw     berg     168   45.898      2         0.898
      Quarry Gate  (no grade)     -         25    4.450      -             -
      Total                                  -  362.508     13

      Picked up: 1 waybill
      Landing      Grade     Cut m³  Hauled m³  Waiting m³  Gap m³  Problem
      Bridge Road  pine saw  95.766     42.000      53.766   0.000  -

      """
    expect run_command("{tally_and_save_sample} --pickups one.csv{each("", " --pickups one.csv")}")
      == CommandResult { exit_code: 1, stdout: tables + sample_faults }
    expect read_file("haulers/berg.csv") is some(text)
      and text.starts_with(hauler_header + "Bridge Road,pine saw,,53.766,2,11.766\r\n")
  })
}

test "lists that overlap are merged, and piles that are cleared are left out" with scenarios {
  with_sample(() => {
    morning = pickups_header + """
      berg,1041,2027-01-04T09:30:00Z,Bridge Road,pine saw,42,no
      berg,1042,2027-01-04T09:45:00Z,Bridge Road,pine saw,29.5,yes

      """
    resent = """
      waybill,hauler,driver,landing,grade,time,emptied,volume_m3
      1041,lund,A,Bridge Road,softwood pulp,2027-01-05T08:00:00Z,no,2.29
      1043,berg,B,Bridge Road,pine saw,2027-01-04T12:00:00+01:00,,10
      ,,,,,,,
      1041,berg,B,Bridge Road,pine saw,2027-01-04T10:30:00+01:00,,42.0
      1042,lund,A,Quarry Gate,birch pulp,2027-01-05T10:00:00Z,no,14.310
      7,moe,C,Quarry Gate,spruce saw,2027-01-05T11:00:00.000Z,yes,46.2
      8,moe,C,Quarry Gate,(no grade),2027-01-05T12:00:00Z,no,3

      """
    write_file("morning.csv", morning)
    write_file("all.csv", resent)
    tables = """
      Landing      Grade          Hauler  Logs       m³  Loads  Last load m³
      Bridge Road  birch pulp     lund     185   27.896      1        27.896
      Bridge Road  pine saw       berg       -    9.245      1         9.245
      Bridge Road  softwood pulp  lund       -   40.000      1        40.000
      Bridge Road  spruce saw     berg     279   78.952      2        33.952
      Bridge Road  (no grade)     -         18    2.792      -             -
      Quarry Gate  pine saw       berg     223   63.093      2        21.093
      Quarry Gate  softwood pulp  lund     591   29.060      1        29.060
      Quarry Gate  (no grade)     -          -    1.450      -             -
      Total                                  -  252.489      8

      Picked up: 7 waybills
      Landing      Grade          Cut m³  Hauled m³  Waiting m³  Gap m³  Problem
      Bridge Road  pine saw       95.766     81.500       9.245   5.021  -
      Bridge Road  softwood pulp  42.290      2.290      40.000   0.000  -
      Quarry Gate  birch pulp     14.310     14.310       0.000   0.000  -
      Quarry Gate  spruce saw     45.898     46.200       0.000  -0.302  -
      Quarry Gate  (no grade)      4.450      3.000       1.450   0.000  -

      """
    expect run_command("{tally_and_save_sample} --pickups all.csv --pickups morning.csv")
      == CommandResult { exit_code: 1, stdout: tables + sample_faults }
    expect read_file("haulers/berg.csv")
      == hauler_header
        + "Bridge Road,pine saw,,9.245,1,9.245\r\n"
        + "Bridge Road,spruce saw,279,78.952,2,33.952\r\n"
        + "Quarry Gate,pine saw,223,63.093,2,21.093\r\n"
  })
}

test "a waybill that a spreadsheet saved without its zeros is taken off once" with scenarios {
  with_sample(() => {
    row = "berg,01041,2027-01-04T09:30:00Z,Bridge Road,pine saw,42,no\n"
    again = pickups_header + """
      berg,1041,2027-01-04T09:30:00Z,Bridge Road,pine saw,42,no
      lund,W-07,2027-01-05T08:00:00Z,Bridge Road,softwood pulp,10,no
      lund,W-7,2027-01-05T08:00:00Z,Bridge Road,softwood pulp,10,no
      berg,0,2027-01-05T09:00:00Z,Quarry Gate,pine saw,20,no
      berg,000,2027-01-05T09:00:00Z,Quarry Gate,pine saw,20,no
      berg,00123456789012345678901234567890,2027-01-05T10:00:00Z,Quarry Gate,spruce saw,5,no
      berg,123456789012345678901234567890,2027-01-05T10:00:00Z,Quarry Gate,spruce saw,5,no
      berg,123456789012345678901234567891,2027-01-05T10:00:00Z,Quarry Gate,spruce saw,5,no

      """
    write_file("first.csv", pickups_header + row)
    write_file("again.csv", again)
    tables = """
      Landing      Grade          Hauler  Logs       m³  Loads  Last load m³
      Bridge Road  birch pulp     lund     185   27.896      1        27.896
      Bridge Road  pine saw       berg       -   53.766      2        11.766
      Bridge Road  softwood pulp  lund       -   22.290      1        22.290
      Bridge Road  spruce saw     berg     279   78.952      2        33.952
      Bridge Road  (no grade)     -         18    2.792      -             -
      Quarry Gate  birch pulp     lund     104   14.310      1        14.310
      Quarry Gate  pine saw       berg       -   43.093      2         1.093
      Quarry Gate  softwood pulp  lund     591   29.060      1        29.060
      Quarry Gate  spruce saw     berg       -   35.898      1        35.898
      Quarry Gate  (no grade)     -         25    4.450      -             -
      Total                                  -  312.508     11

      Picked up: 6 waybills
      Landing      Grade          Cut m³  Hauled m³  Waiting m³  Gap m³  Problem
      Bridge Road  pine saw       95.766     42.000      53.766   0.000  -
      Bridge Road  softwood pulp  42.290     20.000      22.290   0.000  -
      Quarry Gate  pine saw       63.093     20.000      43.093   0.000  -
      Quarry Gate  spruce saw     45.898     10.000      35.898   0.000  -

      """
    expect run_command("{tally_sample} --pickups first.csv --pickups again.csv")
      == CommandResult { exit_code: 1, stdout: tables + sample_faults }
  })
}

test "rows of one waybill have to agree, with or without its zeros" with scenarios {
  with_tool(() => {
    save_two_logs()
    (first, second) = each(("0731", "731"), ("731", "00731"))
    row = "2027-01-05T09:00:00Z,Bridge,pulp"
    rows = "moe,{first},{row},0.005,no\nmoe,{second},{row},0.006,no\n"
    write_file("loads.csv", pickups_header + rows)
    expect run_command(tally_with_pickups)
      == refusal("loads.csv: an earlier row gives waybill {second} of moe other values, on line 3")
  })
}

test "an emptying takes its own second's trees and pickups, and no later ones" with scenarios {
  with_tool(() => {
    rows = """
      berg,1,2027-01-04T05:50:00Z,Bridge,pole,0,yes
      berg,2,2027-01-04T08:00:00+02:00,Bridge,pole,0.02,yes
      berg,3,2027-01-04T06:00:00Z,Bridge,pole,0.02,no
      berg,4,2027-01-04T06:00:01Z,Bridge,pole,0.005,no

      """
    stdout = """
      Landing  Grade  Hauler  Logs     m³  Loads  Last load m³
      Bridge   pole   berg       -  0.012      2         0.002
      Total                      -  0.012      2

      Picked up: 4 waybills
      Landing  Grade  Cut m³  Hauled m³  Waiting m³  Gap m³  Problem
      Bridge   pole    0.051      0.045       0.012  -0.006  -

      """
    expect tally_three_trees(rows) == CommandResult { stdout }
  })
}

test "a problem in the account gives exit code 1, with the haulers' files saved" with scenarios {
  with_tool(() => {
    rows = """
      berg,1,2027-01-04T06:10:00Z,Bridge,pole,0.052,no
      berg,2,2027-01-04T06:15:00Z,Brigde,pole,0.01,yes

      """
    stdout = """
      Landing  Grade  Hauler  Logs     m³  Loads  Last load m³
      Total                      0  0.000      0

      Picked up: 2 waybills
      Landing  Grade  Cut m³  Hauled m³  Waiting m³  Gap m³  Problem
      Bridge   pole    0.051      0.052       0.000  -0.001  more hauled than cut
      Brigde   pole    0.000      0.010       0.000  -0.010  no such pile

      """
    for options in ["", "--out o"] {
      expect tally_three_trees(rows, options) == CommandResult { exit_code: 1, stdout }
    }

    expect read_file("o/berg.csv") == hauler_header
  })
}

test "a Gap below zero by over 1 m³ and over a tenth of Cut is a problem" with scenarios {
  with_sample(() => {
    list = pickups_header + """
      lund,1,2026-01-05T09:00:00Z,Bridge Road,birch pulp,27.896,yes
      berg,2,2027-01-05T09:00:00Z,Bridge Road,pine saw,105.342,yes
      lund,3,2027-01-05T09:00:00Z,Bridge Road,softwood pulp,60,no
      berg,4,2027-01-05T09:00:00Z,Bridge Road,spruce saw,45,yes
      lund,5,2027-01-05T09:00:00Z,Bridge Road,(no grade),3.792,yes
      lund,6,2027-01-05T09:00:00Z,Quarry Gate,birch pulp,15.741,yes
      berg,7,2027-01-05T09:00:00Z,Quarry Gate,spruce saw,50.488,yes
      lund,8,2027-01-05T09:00:00Z,Quarry Gate,(no grade),5.451,yes

      """
    write_file("gaps.csv", list)
    tables = """
      Landing      Grade          Hauler  Logs       m³  Loads  Last load m³
      Bridge Road  birch pulp     lund       -   27.896      1        27.896
      Quarry Gate  pine saw       berg     223   63.093      2        21.093
      Quarry Gate  softwood pulp  lund     591   29.060      1        29.060
      Total                                  -  120.049      4

      Picked up: 8 waybills
      Landing      Grade          Cut m³  Hauled m³  Waiting m³   Gap m³  Problem
      Bridge Road  birch pulp     27.896     27.896      27.896  -27.896  gap far below zero
      Bridge Road  pine saw       95.766    105.342       0.000   -9.576  -
      Bridge Road  softwood pulp  42.290     60.000       0.000  -17.710  more hauled than cut
      Bridge Road  spruce saw     78.952     45.000       0.000   33.952  -
      Bridge Road  (no grade)      2.792      3.792       0.000   -1.000  -
      Quarry Gate  birch pulp     14.310     15.741       0.000   -1.431  -
      Quarry Gate  spruce saw     45.898     50.488       0.000   -4.590  gap far below zero
      Quarry Gate  (no grade)      4.450      5.451       0.000   -1.001  gap far below zero

      """
    expect run_command("{tally_sample} --pickups gaps.csv")
      == CommandResult { exit_code: 1, stdout: tables + sample_faults }
  })
}

test "an emptying that takes far more than was cut gives exit code 1" with scenarios {
  with_tool(() => {
    save_two_logs()
    write_file("loads.csv", pickups_header + "moe,1,2027-01-05T09:00:00Z,Bridge,pulp,42,yes\n")
    stdout = """
      Landing  Grade  Hauler  Logs     m³  Loads  Last load m³
      Total                      0  0.000      0

      Picked up: 1 waybill
      Landing  Grade  Cut m³  Hauled m³  Waiting m³   Gap m³  Problem
      Bridge   pulp    0.017     42.000       0.000  -41.983  gap far below zero

      """
    expect run_command(tally_with_pickups) == CommandResult { exit_code: 1, stdout }
  })
}

test "a list with only its header changes nothing" with scenarios {
  with_poles(() => {
    write_file("loads.csv", pickups_header)
    expect run_command("tally mon --mill mill.csv --pickups loads.csv")
      == CommandResult { stdout: poles_report }
  })
}

test "a list that can't be used, or that contradicts another, stops the run" with scenarios {
  with_tool(() => {
    (out, row) = (each("", "--out o"), "berg,W-77,2027-01-04T06:10:00Z,Bridge,pole,0.01")
    write_file("resent.csv", "{pickups_header}{row},yes\n")
    expect tally_three_trees("{row},no\n", "--pickups resent.csv {out}")
      == refusal("resent.csv: an earlier row gives waybill W-77 of berg other values, on line 2")

    reason = "time: has to be RFC 3339, with Z or an offset such as +01:00"
    expect tally_three_trees("berg,1,2027-01-04T09:30:00,Bridge,pole,0.01,no\n", out)
      == refusal("loads.csv: {reason}, on line 2")
    expect tally_three_trees("", "--pickups x {out}") == refusal("x: no such file or folder")
    expect read_file("o/berg.csv") is none
  })
}
