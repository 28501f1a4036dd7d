// What a plain tally prints, and its exit code.
import server/scenarios { CommandResult, run_command }
import ../fixtures { cut, file_of, pole, thin_pine }
import ../main { with_tool }
import ../stems { Site, StemFile, Tree }
import ./setup { poles_report, save, save_two_logs, with_poles }

test "tally prints each pile, and a repeat changes nothing" with scenarios {
  with_poles(() => {
    expect run_command("tally {each("mon", "mon tue", "tue mon mon")} --mill mill.csv")
      == CommandResult { stdout: poles_report }
  })
}

test "faulty logs and changed trees are listed, and the exit code is 1" with scenarios {
  with_poles(() => {
    faulty = pole(3, 30, [cut(0, 400), cut(399, 700), cut(800, 800), cut(900, 1001)])
    save("sun", file_of([faulty, pole(1, 10, [])], saved: 500))
    stdout = poles_report + """

      Left out of the loads: 4 logs
      Site   Machine  Tree  Log  Cut at cm  Fault
      Ridge        1     3    1      0-400  overlaps log 2
      Ridge        1     3    2    399-700  overlaps log 1
      Ridge        1     3    3    800-800  doesn't end after it starts
      Ridge        1     3    4   900-1001  runs beyond the measured trunk

      Repeated with changes, and counted as last saved: 1 tree
      Machine  Tree
            1     1

      """
    expect run_command("tally mon sun --mill mill.csv") == CommandResult { exit_code: 1, stdout }
  })
}

test "a changed tree gives exit code 1, though no log is left out" with scenarios {
  with_tool(() => {
    save_two_logs()
    site = Site { name: "Marsh", landing: "Quarry", trees: [thin_pine(1, 4096, [cut(0, 300)])] }

    save("b.stem", StemFile { machine: 7, saved: 5146, calibrations: [], sites: [site] })
    stdout = """
      Landing  Grade  Hauler  Logs     m³  Loads  Last load m³
      Quarry   pulp   moe        1  0.008      1         0.008
      Total                      1  0.008      1

      Repeated with changes, and counted as last saved: 1 tree
      Machine  Tree
            7     1

      """
    expect run_command("tally a.stem b.stem --mill mill.csv{each("", " --out o")}")
      == CommandResult { exit_code: 1, stdout }
  })
}

test "a file with no trees gives an empty tally" with scenarios {
  with_poles(() => {
    save("idle", file_of([]))
    stdout = """
      Landing  Grade  Hauler  Logs     m³  Loads  Last load m³
      Total                      0  0.000      0

      """
    expect run_command("tally idle --mill mill.csv") == CommandResult { stdout }
  })
}
