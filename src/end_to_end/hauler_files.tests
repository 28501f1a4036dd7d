// What the haulers' files hold, and how they're saved.
import csv
import server/scenarios { CommandResult, check_concurrent, read_file, run_command, write_file }
import ../fixtures { cut, file_of, pickups_header, pole, small_table }
import ./setup { bare_header, bridge_row, files_on_disk, hauler_header, poles_report, refusal }
import ./setup { save, tally_and_save_sample, tally_sample, with_poles, with_sample }

test "each hauler's file has that hauler's piles only" with scenarios {
  with_poles(() => {
    expect run_command("tally mon tue --mill mill.csv --out a/b")
      == CommandResult { stdout: poles_report }
    expect read_file("a/b/Berg.csv") == hauler_header + "Bridge,saw,2,0.251,2,0.001\r\n"
    expect read_file("a/b/Lund.csv") == hauler_header + "Bridge,pulp,1,0.094,1,0.094\r\n"
  })
}

test "a hauler with no piles isn't left with an old file" with scenarios {
  with_poles(() => {
    save("wed", file_of([pole(5, 10, [cut(0, 400), cut(700, 1001)])], landing: "=Gate, east"))
    expect run_command("tally mon --mill mill.csv --out o").exit_code == 0
    expect run_command("tally wed --mill mill.csv --out o").exit_code == 1
    expect read_file("o/Lund.csv") == hauler_header

    // The ' stops a spreadsheet from running the name as a formula. The csv library quotes the
    // rest of such a row.
    expect read_file("o/Berg.csv")
      == hauler_header + `"'=Gate, east","saw","1","0.126","1","0.126"` + "\r\n"
  })
}

test "a spreadsheet doesn't garble a landing's or a grade's name" with scenarios {
  with_poles(() => {
    // Excel takes a file with no byte-order mark for another encoding, and a bare 3-4 for a date.
    (name, cell) = each(("Åsen", "Åsen"), ("3-4", "'3-4"), ("007", "'007"), ("12", "12"))
    write_file("mill.csv", small_table.replace("saw", name))
    save("wed", file_of([pole(5, 10, [cut(0, 400)])], landing: name))
    expect run_command("tally wed --mill mill.csv --out o").exit_code == 0

    text = read_file("o/Berg.csv") else panic("the run saved it")
    expect csv.rows(text, ',')[1..] == [[cell, cell, "1", "0.126", "1", "0.126"]]
    expect text.starts_with("\u{feff}")
  })
}

test "a hauler's name that's too long for a file is refused before any is saved" with scenarios {
  with_poles(() => {
    write_file("mill.csv", small_table.replace("Lund", "å".repeat(126)))
    expect run_command("tally mon --mill mill.csv --out o")
      == refusal("mill.csv: hauler: has to be usable as a file's name, on line 4")
    expect read_file("o/Berg.csv") is none
  })
}

test "any hauler's name is either refused with nothing saved, or gets its file" (
  start: Text,
  end: Text,
) with scenarios {
  with_poles(() => {
    padding = max(each(0, 251, 252) - start.size - end.size, 0)
    name = "{start}{"x".repeat(padding)}{end}".trim_chars(ascii_set(" \t"))
    write_file("mill.csv", small_table.replace("Lund", "\"{name.replace("\"", "\"\"")}\""))
    result = run_command("tally mon --mill mill.csv --out o")
    if result.stderr.starts_with("stemtally: mill.csv: ") {
      expect (result.exit_code, read_file("o/Berg.csv")) == (2, none)
    } else {
      expect result.exit_code == 0
      expect read_file("o/{name}.csv") is some(text) and text.contains("Bridge,pulp,1,")
    }
  })
}

test "--out does the same however its folder is spelled" with scenarios {
  with_poles(() => {
    (folder, ending) = (each("o", "o/p", "."), each("/.", "/./.", "/", "/./", "//."))
    if each(false, true) {
      write_file("{folder}/Berg.csv".trim_prefix("./"), hauler_header)
    }

    result = run_command("tally mon --mill mill.csv --out {folder}{ending}")
    expect result == CommandResult { stdout: poles_report }
    after = files_on_disk()
    expect run_command("tally mon --mill mill.csv --out {folder}") == result
    expect files_on_disk() == after

    write_file("{folder}/Lund.csv".trim_prefix("./"), pickups_header)
    write_file("{folder}/Moe.csv".trim_prefix("./"), hauler_header + bridge_row)
    refused = run_command("tally mon --mill mill.csv --out {folder}{ending}")
    expect refused.exit_code == 2
    expect refused.stderr.contains("Lund.csv") and refused.stderr.ends_with("them: Moe.csv\n")
  })
}

test "--out out/. replaces an empty file and a bare header in out" with scenarios {
  with_sample(() => {
    write_file("out/berg.csv", "")
    write_file("out/lund.csv", bare_header.trim())
    expect run_command("{tally_sample} --out out/.") == run_command(tally_and_save_sample)
    for name in ["berg.csv", "lund.csv"] {
      expect read_file("out/{name}") == read_file("haulers/{name}")
      expect read_file("out/{name}") is some(text) and text.lines().size == 1 + 4
    }
  })
}

test "a folder that can't be written gives exit code 3" with scenarios {
  with_poles(() => {
    result = run_command("tally mon --mill mill.csv --out tue")
    expect (result.exit_code, result.stdout) == (3, "")
  })
}

test "a crash or a failing disk never leaves part of a hauler's file" with scenarios {
  with_poles(() => {
    // There's one hauler, since the files aren't replaced all at once.
    write_file("mill.csv", small_table.replace("Lund", "Berg"))
    save("wed", file_of([pole(5, 10, [cut(0, 400)])], landing: "Gate"))
    expect run_command("tally wed --mill mill.csv --out o").exit_code == 0
    scenarios.check_all_or_nothing("tally mon --mill mill.csv --out o")
  })
}

test "two runs at once leave the files of one of them" with scenarios {
  with_poles(() => {
    save("wed", file_of([pole(5, 10, [cut(0, 400), cut(400, 700)])], landing: "Gate"))
    check_concurrent("tally mon --mill mill.csv --out o", "tally wed --mill mill.csv --out o")
  })
}
