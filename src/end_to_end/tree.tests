// The tree command.
import server/scenarios { CommandResult, run_command }
import ../fixtures { calibration, cut, file_of, pole }
import ../stems { Reading, Tree }
import ./setup { refusal, save, with_poles, with_sample }

test "tree shows a tree's calibration, logs and shape" with scenarios {
  with_poles(() => {
    readings = List.filled_by(36, i => Reading(200 - 2 * i))
    tree = Tree { ..pole(7, 120, [cut(0, 300), cut(300, 340), cut(340, 351)]), readings }
    save("wed", file_of([tree], [calibration(60, 1050, length: 1010)]))
    stdout = """
      Tree        7 of machine 1, pine
      Site        Ridge
      Landing     Bridge
      Measured    1970-01-01T00:02:00.000Z
      Calibrated  1970-01-01T00:01:00.000Z, diameters × 1.050, lengths × 1.010

      Log  Cut at cm  Length cm  Top mm     m³  Grade
        1      0-300        303     147  0.077  pulp
        2    300-340         40     138  0.006  (no grade)
        3    340-351          -       -      -  left out: runs beyond the measured trunk

      At cm  Diameter mm
          0          210  ########################################
        100          189  ####################################
        200          168  ################################
        300          147  ############################
        350          136  ##########################

      """
    expect run_command("tree 7 mon wed --mill mill.csv") == CommandResult { stdout }
    expect run_command("tree 7 mon --mill mill.csv") == refusal("there's no tree 7 in these files")
  })
}

test "tree shows each machine's last copy of the tree, under its own calibration" with scenarios {
  with_poles(() => {
    save("old", file_of([pole(7, 120, [cut(0, 300)])], saved: 500))
    save("new", file_of([pole(7, 120, [cut(0, 400)])]))
    save("other", file_of([pole(7, 120, [cut(0, 500)])], machine: 2))
    save("set", file_of([], [calibration(60, 1100), calibration(120, 900)], machine: 2))

    lines = run_command("tree 7 other new old set --mill mill.csv").stdout
      .lines()
      .map(line => line.words().list().join(" "))
      .filter(line => ["Tree ", "Calibrated ", "1 "].any(start => line.starts_with(start)))
    expect lines == [
      "Tree 7 of machine 1, pine",
      "Calibrated not yet",
      "1 0-400 400 200 0.126 saw",
      "Tree 7 of machine 2, pine",
      "Calibrated 1970-01-01T00:01:00.000Z, diameters × 1.100, lengths × 1.000",
      "1 0-500 500 220 0.190 saw",
    ]
  })
}

test "tree shows the sample's log that runs beyond its trunk" with scenarios {
  with_sample(() => {
    stdout = """
      Tree        599 of machine 41, spruce
      Site        Long Marsh
      Landing     Quarry Gate
      Measured    2027-01-04T13:28:30.000Z
      Calibrated  2027-01-04T11:37:30.000Z, diameters × 0.992, lengths × 1.004

      Log  Cut at cm  Length cm  Top mm     m³  Grade
        1      0-495        496     327  0.510  spruce saw
        2    496-991        496     269  0.349  spruce saw
        3   992-1487        496     203  0.221  spruce saw
        4  1488-1788        301     159  0.078  softwood pulp
        5  1789-2350          -       -      -  left out: runs beyond the measured trunk

      At cm  Diameter mm
          0          440  ########################################
        100          377  ###################################
        200          361  #################################
        300          349  ################################
        400          338  ###############################
        500          327  ##############################
        600          315  #############################
        700          304  ############################
        800          290  ###########################
        900          279  ##########################
       1000          266  #########################
       1100          254  ########################
       1200          241  ######################
       1300          230  #####################
       1400          215  ####################
       1500          201  ###################
       1600          186  #################
       1700          171  ################
       1800          157  ###############
       1900          141  #############
       2000          124  ############
       2100          108  ##########
       2200           88  ########
       2300           68  #######
       2310           63  ######

      """
    expect run_command("tree 599 demo/early.stem demo/late.stem --mill demo/mill.csv")
      == CommandResult { stdout }
  })
}

test "tree passes over a calibration from the tree's own second" with scenarios {
  with_sample(() => {
    stdout = """
      Tree        451 of machine 41, aspen
      Site        Long Marsh
      Landing     Quarry Gate
      Measured    2027-01-04T11:37:30.000Z
      Calibrated  2027-01-04T07:52:30.000Z, diameters × 1.015, lengths × 1.000

      Log  Cut at cm  Length cm  Top mm     m³  Grade
        1      0-400        400     348  0.448  (no grade)
        2    401-801        400     302  0.332  (no grade)
        3   802-1202        400     252  0.243  (no grade)
        4  1203-1603        400     199  0.162  (no grade)
        5  1604-2004        400     137  0.091  (no grade)
        6  2005-2305        300      84  0.030  (no grade)

      At cm  Diameter mm
          0          448  ########################################
        100          387  ###################################
        200          370  ##################################
        300          359  #################################
        400          348  ################################
        500          336  ##############################
        600          323  #############################
        700          313  ############################
        800          302  ###########################
        900          290  ##########################
       1000          278  #########################
       1100          264  ########################
       1200          252  #######################
       1300          241  ######################
       1400          227  #####################
       1500          212  ###################
       1600          199  ##################
       1700          185  #################
       1800          171  ################
       1900          156  ##############
       2000          138  #############
       2100          122  ###########
       2200          103  ##########
       2300           85  ########
       2390           64  ######

      """
    expect run_command("tree 451 demo/early.stem demo/late.stem --mill demo/mill.csv")
      == CommandResult { stdout }
  })
}
