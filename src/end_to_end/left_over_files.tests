// Which old haulers' files in the --out folder stop a run.
import server/scenarios { CommandResult, check_concurrent, read_file, run_command, write_file }
import ../fixtures { small_table }
import ../main { with_tool }
import ./setup { bare_header, bridge_row, files_on_disk, hauler_header, left_over_refusal }
import ./setup { poles_report, refusal, save_two_logs, with_poles, with_sample }

test "a hauler who leaves the table stops the run until the old file is moved" with scenarios {
  with_sample(() => {
    command = "tally demo/early.stem demo/late.stem --out haulers --mill"
    expect run_command("{command} demo/mill.csv").exit_code == 1
    old_table = read_file("demo/mill.csv") else panic("the sample has a table")
    write_file("new.csv", old_table.replace("berg", "moe"))

    before = files_on_disk()
    expect run_command("{command} new.csv") == left_over_refusal("berg.csv")
    expect files_on_disk() == before

    bergs = read_file("haulers/berg.csv")
    scenarios.remove_file("haulers/berg.csv")
    expect run_command("{command} new.csv").exit_code == 1
    expect read_file("haulers/moe.csv") == bergs
  })
}

test "other files, folders and haulers' files with no piles aren't left over" with scenarios {
  with_tool(() => {
    save_two_logs()
    write_file("out/berg.csv", hauler_header + "\r\n")
    write_file("out/moe.csv", hauler_header + "Quarry,pulp,1,0.008,1,0.008\r\n")
    write_file("out/prices.csv", "grade,price\npulp,38\n")
    write_file("out/lund.txt", bare_header + bridge_row)
    write_file("out/old.csv/lund.csv", bare_header + bridge_row)
    stdout = """
      Landing  Grade  Hauler  Logs     m³  Loads  Last load m³
      Bridge   pulp   moe        2  0.017      1         0.017
      Total                      2  0.017      1

      """
    expect run_command("tally a.stem --mill mill.csv --out out") == CommandResult { stdout }
    expect read_file("out/moe.csv") == hauler_header + bridge_row
  })
}

test "every file that's left over is named, in order" with scenarios {
  with_tool(() => {
    save_two_logs()
    write_file("out/berg.csv", hauler_header + bridge_row)
    write_file("out/lund.csv", bare_header + "Quarry,pulp,1,0.008,1,0.008")
    expect run_command("tally a.stem --mill mill.csv --out out")
      == left_over_refusal("berg.csv, lund.csv")
  })
}

test "a .csv file that can't be checked stops the run" with scenarios {
  with_poles(() => {
    for name in ["o/a.csv", "o/a.txt"] { write_file(name, "") }
    scenarios.main_host().edit_disk(disk => { disk.denied = ["o/a.csv", "o/a.txt"] })
    unreadable = "can't tell whether a file is left over: o/a.csv: access is denied"
    before = files_on_disk()
    expect run_command("tally mon --mill mill.csv --out o") == refusal(unreadable)
    expect files_on_disk() == before

    // It doesn't hide the files that are known to be left over.
    write_file("o/b.csv", hauler_header + bridge_row)
    result = run_command("tally mon --mill mill.csv --out o")
    expect result.stderr.contains(unreadable) and result.stderr.ends_with("remove them: b.csv\n")
  })
}

test "a hauler's file in another case is left over, unless the disk ignores case" with scenarios {
  with_poles(() => {
    ignores_case = each(false, true)
    scenarios.main_host().edit_disk(disk => { disk.ignores_case = ignores_case })
    write_file("o/BERG.csv", hauler_header + bridge_row)
    result = run_command("tally mon --mill mill.csv --out o")
    if ignores_case {
      expect result == CommandResult { stdout: poles_report }
      expect read_file("o/BERG.csv") == hauler_header + "Bridge,saw,2,0.251,2,0.001\r\n"

      write_file("o/ Berg.csv", hauler_header + bridge_row)
      expect run_command("tally mon --mill mill.csv --out o") == left_over_refusal(" Berg.csv")
    } else {
      expect result == left_over_refusal("BERG.csv")
    }
  })
}

test "two runs at once with different haulers don't both leave their files" with scenarios {
  with_poles(() => {
    write_file("new.csv", small_table.replace("Berg", "Moe"))
    check_concurrent("tally mon --mill mill.csv --out o", "tally mon --mill new.csv --out o")

    runs = ["mill", "new"].map(table => {
      scenarios.start_command("tally mon --mill {table}.csv --out p")
    })

    expect runs.filter_map(run => run.wait_for_exit(10s)).sorted() == [0, 2]
    expect ["Berg", "Moe"].count(hauler => read_file("p/{hauler}.csv") is not none) == 1
  })
}
