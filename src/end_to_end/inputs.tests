// How the stem files and the mill's table are read or refused.
import server/scenarios { CommandResult, run_command, write_file }
import ../fixtures { calibration, cut, file_of, pole, small_table, table_header, thin_pine }
import ../main { with_tool }
import ../stem_file
import ./setup { files_on_disk, refusal, save, save_two_landings, save_two_logs, with_poles }

test "one input that can't be used stops the whole tally" with scenarios {
  with_poles(() => {
    write_file("torn", stem_file.encode(file_of([pole(9, 10, [])]))[..50])
    save("clash", file_of([], [calibration(60, 990), calibration(60, 1010)]))
    write_file("empty.csv", table_header)

    expect run_command("tally mon x --mill mill.csv") == refusal("x: no such file or folder")
    expect run_command("tally mon --mill x") == refusal("x: no such file or folder")
    expect run_command("tally mon --mill empty.csv") == refusal("empty.csv: the table has no rows")
    expect run_command("tally mon torn --mill mill.csv")
      == refusal("torn: it's damaged or incomplete: its checksum is wrong")
    expect run_command("tally mon clash --mill mill.csv")
      == refusal("clash: machine 1 has two different calibrations at 1970-01-01T00:01:00.000Z")
    expect run_command(each("tally mon", "tally --mill mill.csv", "")).exit_code == 2
  })
}

test "a table can't use the ungraded pile's name" with scenarios {
  with_poles(() => {
    write_file("mill.csv", small_table.replace("pulp", each("(no grade)", " (no grade)\t")))
    expect run_command("{each("tally", "tree 1")} mon --mill mill.csv")
      == refusal("mill.csv: grade: (no grade) is reserved for the ungraded pile, on line 4")
  })
}

test "empty rows in the table are skipped, and still count as lines" with scenarios {
  with_tool(() => {
    save_two_logs()
    trees = [thin_pine(1, 10, [cut(0, 300), cut(300, 600)]), thin_pine(2, 4096, [cut(0, 300)])]
    save("c.stem", file_of(trees, machine: 7, saved: 5141))
    (cleared, pulp) = (",,,,,,,\n", "pulp,,290,510,60,600,moe,40\n")
    rows = "{cleared}pole,,600,900,50,200,berg,30\n , ,\n  \n{pulp}{cleared}"
    write_file("mill.csv", table_header + rows)
    stdout = """
      Landing  Grade  Hauler  Logs     m³  Loads  Last load m³
      Bridge   pulp   moe        3  0.025      1         0.025
      Total                      3  0.025      1

      """
    expect run_command("tally a.stem c.stem --mill mill.csv") == CommandResult { stdout }

    write_file("mill.csv", "{table_header}{cleared}{pulp}{cleared},,,,,,moe,\n")
    expect run_command("tally a.stem --mill mill.csv")
      == refusal("mill.csv: grade: can't be blank, on line 5")
  })
}

test "calibrations in two files that contradict each other stop the tally" with scenarios {
  with_tool(() => {
    save_two_landings()
    save("c.stem", file_of([], [calibration(5, 1050, length: 1024)], machine: 7, saved: 30))
    save("d.stem", file_of([], [calibration(5, 1051, length: 1024)], machine: 7, saved: 21))
    expect run_command("tally a.stem c.stem d.stem --mill mill.csv")
      == refusal("d.stem: machine 7 has two different calibrations at 1970-01-01T00:00:05.000Z")
  })
}

test "a later file that's cut short stops the tally, with nothing saved" with scenarios {
  with_tool(() => {
    save_two_landings()
    whole = scenarios.read_file_bytes("b.stem") else panic("it was just saved")
    write_file("torn.stem", whole[..60])
    before = files_on_disk()
    expect run_command("tally a.stem torn.stem --mill mill.csv --out out")
      == refusal("torn.stem: it's damaged or incomplete: its checksum is wrong")
    expect files_on_disk() == before
  })
}
