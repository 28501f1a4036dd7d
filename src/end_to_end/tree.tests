// The tree command.
import server/scenarios { CommandResult, run_command }
import ../fixtures { calibration, cut, file_of, pole }
import ../stems { Reading, Site, Tree }
import ./setup { refusal, save, with_poles }

test "tree shows a tree's calibration, logs and shape" with scenarios {
  with_poles(() => {
    readings = List.filled_by(36, i => Reading(200 - 2 * i))
    tree = Tree { ..pole(7, 120, [cut(0, 300), cut(300, 340), cut(340, 351)]), readings }
    save("wed", file_of([tree], [calibration(60, 1050, length: 1010)]))
    stdout = """
      Tree        7 of machine 1, pine
      Site        Ridge
      Landing     Bridge
      Measured    1970-01-01T00:02:00.000Z
      Calibrated  1970-01-01T00:01:00.000Z, diameters × 1.050, lengths × 1.010

      Log  Cut at cm  Length cm  Top mm     m³  Grade
        1      0-300        303     147  0.077  pulp
        2    300-340         40     138  0.006  (no grade)
        3    340-351          -       -      -  left out: runs beyond the measured trunk

      At cm  Diameter mm
          0          210  ########################################
        100          189  ####################################
        200          168  ################################
        300          147  ############################
        350          136  ##########################

      """
    expect run_command("tree 7 mon wed --mill mill.csv") == CommandResult { stdout }
    expect run_command("tree 7 mon --mill mill.csv") == refusal("there's no tree 7 in these files")
  })
}

test "tree shows each machine's last copy of the tree, under its own calibration" with scenarios {
  with_poles(() => {
    save("old", file_of([pole(7, 120, [cut(0, 300)])], saved: 500))
    save("new", file_of([pole(7, 120, [cut(0, 400)])]))
    save("other", file_of([pole(7, 120, [cut(0, 500)])], machine: 2))
    save("set", file_of([], [calibration(60, 1100), calibration(120, 900)], machine: 2))

    lines = run_command("tree 7 other new old set --mill mill.csv").stdout
      .lines()
      .map(line => line.words().list().join(" "))
      .filter(line => ["Tree ", "Calibrated ", "1 "].any(start => line.starts_with(start)))
    expect lines == [
      "Tree 7 of machine 1, pine",
      "Calibrated not yet",
      "1 0-400 400 200 0.126 saw",
      "Tree 7 of machine 2, pine",
      "Calibrated 1970-01-01T00:01:00.000Z, diameters × 1.100, lengths × 1.000",
      "1 0-500 500 220 0.190 saw",
    ]
  })
}
