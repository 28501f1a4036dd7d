// The sample command.
import server/scenarios { CommandResult, read_file, run_command }
import ../fixtures { small_table }
import ../main { with_tool }
import ./setup { with_poles }

test "sample writes files that tally reads" with scenarios {
  with_tool(() => {
    expect run_command("sample --out s --trees 10")
      == CommandResult { stdout: "Wrote early.stem, late.stem, mill.csv\n" }
    expect run_command("tally s/early.stem s/late.stem --mill s/mill.csv").stdout
      .contains("Left out of the loads: 3 logs")
  })
}

test "sample writes nothing if one of its names is taken" with scenarios {
  with_poles(() => {
    expect run_command("sample --out . --trees 10").exit_code == 3
    expect read_file("mill.csv") == small_table
    expect scenarios.read_file_bytes("early.stem") is none
  })
}
