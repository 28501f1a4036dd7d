// What a hauler's file may replace.
import server/scenarios { CommandResult, read_file, run_command, write_file }
import ../fixtures { file_of, pickups_header, small_table }
import ../main { with_tool }
import ../stem_file
import ./setup { bare_header, bridge_row, files_on_disk, hauler_header, left_over_advice }
import ./setup { poles_report, refusal, save, save_three_trees, tally_and_save_sample, with_poles }
import ./setup { with_sample }

test "a hauler's file replaces an empty file, or one whose first line is the header"
    with scenarios {
  with_poles(() => {
    header = each("", "\u{feff}") + bare_header.trim() + each("", "\n", "\r\n", "\nanything")
    write_file("o/Berg.csv", header)
    write_file("o/Lund.csv", "")
    expect run_command("tally mon --mill mill.csv --out o")
      == CommandResult { stdout: poles_report }
    expect read_file("o/Berg.csv") == hauler_header + "Bridge,saw,2,0.251,2,0.001\r\n"
    expect read_file("o/Lund.csv") == hauler_header + "Bridge,pulp,1,0.094,1,0.094\r\n"
  })
}

test "one message names all that's in the way, and what's left over" with scenarios {
  with_poles(() => {
    write_file("mill.csv", small_table + "\npole,,600,900,50,200,Moe,30")
    write_file("o/Berg.csv", each("", hauler_header))
    write_file("o/Lund.csv/notes.txt", "")
    write_file("o/Moe.csv", each("\u{feff}", "\n", bare_header.replace("\n", "\r")))
    write_file("o/Old.csv", hauler_header + bridge_row)
    scenarios.main_host().edit_disk(disk => { disk.denied = ["o/Berg.csv"] })
    before = files_on_disk()
    expect run_command("tally mon --mill mill.csv --out o") == refusal(
      "o/Berg.csv: access is denied, so move or remove it; "
        + "o/Lund.csv: it isn't an ordinary file, so move or remove it; "
        + "o/Moe.csv: it isn't a hauler's file, so move or remove it; "
        + "{left_over_advice}: Old.csv"
    )
    expect files_on_disk() == before
  })
}

test "on a disk that ignores case, a list isn't replaced under another spelling" with scenarios {
  with_poles(() => {
    scenarios.main_host().edit_disk(disk => { disk.ignores_case = true })
    write_file("o/LUND.csv", pickups_header)
    before = files_on_disk()
    expect run_command("tally mon --mill mill.csv --out o")
      == refusal("o/Lund.csv: it isn't a hauler's file, so move or remove it")
    expect files_on_disk() == before
  })
}

test "no hauler's file is written if an input is bad, or would be overwritten" with scenarios {
  with_poles(() => {
    write_file("Lund.csv", small_table)
    expect run_command("tally mon mill.csv --mill mill.csv --out .")
      == refusal("mill.csv: it isn't a stem file")
    expect run_command("tally mon --mill Lund.csv --out .")
      == refusal("Lund.csv: a hauler's file would overwrite this input, so move or remove it")
    expect read_file("Lund.csv") == small_table
    expect read_file("Berg.csv") is none

    save("Lund.csv", file_of([]))
    expect run_command("tally mon Lund.csv --mill mill.csv --out .")
      == refusal("Lund.csv: a hauler's file would overwrite this input, so move or remove it")
    expect scenarios.read_file_bytes("Lund.csv") == stem_file.encode(file_of([]))
  })
}

test "a hauler's file never replaces a list of pickups" with scenarios {
  with_tool(() => {
    save_three_trees()
    list = pickups_header + "berg,1,2027-01-04T06:10:00Z,Bridge,pole,0.01,no\n"
    write_file("out/berg.csv", list)
    expect run_command("tally a.stem --mill mill.csv --pickups out/berg.csv --out out")
      == refusal("out/berg.csv: a hauler's file would overwrite this input, so move or remove it")
    expect read_file("out/berg.csv") == list
  })
}

test "a list of pickups that the run doesn't name isn't replaced either" with scenarios {
  with_sample(() => {
    row = "berg,01041,2027-01-04T09:30:00Z,Bridge Road,pine saw,42,no\n"
    write_file("haulers/berg.csv", pickups_header + row)
    before = files_on_disk()
    result = run_command(tally_and_save_sample)
    expect read_file("haulers/berg.csv") == pickups_header + row
    expect files_on_disk() == before
    expect result == refusal("haulers/berg.csv: it isn't a hauler's file, so move or remove it")
  })
}
