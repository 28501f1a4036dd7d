// Which options the command line takes. The other tests that run main are in end_to_end/.
import server/scenarios { run_command, write_file }
import ./fixtures { pickups_header, small_table }
import ./end_to_end/setup { files_on_disk, with_poles }

// Runs a test on a machine that has the program and no files. Only this file can name `main`.
pub fn with_tool(scene: fn()) { scenarios.run(main, autostart: false, scene) }

test "an option that takes one value can't be repeated, even with the same one" with scenarios {
  with_poles(() => {
    write_file("new.csv", small_table)
    (command, option, first, second) = each(
      ("tally mon", "--mill", "mill.csv", "new.csv"),
      ("tally mon --mill mill.csv", "--out", "o", "p"),
      ("tree 1 mon", "--mill", "mill.csv", "new.csv"),
      ("sample --trees 10", "--out", "o", "p"),
      ("sample --out o", "--trees", "10", "11"),
      ("sample --out o --trees 10", "--seed", "1", "2"),
    )

    before = files_on_disk()
    result = run_command("{command} {option} {first} {option}{each(" ", "=")}{each(first, second)}")
    expect (result.exit_code, result.stdout) == (2, "")
    expect result.stderr.contains("{option} was given twice")
    expect files_on_disk() == before
  })
}

test "tree and sample take no pickups" with scenarios {
  with_poles(() => {
    write_file("loads.csv", pickups_header)
    command = each("tree 1 mon --mill mill.csv", "sample --out s")
    expect run_command("{command} --pickups loads.csv").exit_code == 2
  })
}

test "tree and sample take no landing" with scenarios {
  with_poles(() => {
    command = each("tree 1 mon --mill mill.csv", "sample --out s")
    expect run_command("{command} --landing Bridge").exit_code == 2
  })
}
