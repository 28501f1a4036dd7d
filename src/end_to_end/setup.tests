// What the end-to-end tests share. They run the real main on a simulated machine.
import server/scenarios { CommandResult, run_command, write_file }
import ../fixtures { cut, file_of, pole, small_table, table_header, thin_pine }
import ../main { with_tool }
import ../stem_file
import ../stems { Site, StemFile, Time, Tree }

pub fn save(name: Str, file: StemFile) { write_file(name, stem_file.encode(file)) }

pub fn files_on_disk() -> Map<Text, List<u8>> {
  scenarios.main_host().edit_disk(disk => disk.files)
}

// Runs a test on a machine that has mill.csv, and the stem files mon and tue. Both have tree 2.
pub fn with_poles(scene: fn()) {
  with_tool(() => {
    write_file("mill.csv", small_table)
    repeated = pole(2, 20, [cut(0, 400), cut(400, 700), cut(700, 800)])
    save("mon", file_of([pole(1, 10, [cut(0, 400)]), repeated]))
    save("tue", file_of([repeated], saved: 2000))
    scene()
  })
}

// What a tally of mon prints, with or without tue.
pub const poles_report = """
  Landing  Grade       Hauler  Logs     m³  Loads  Last load m³
  Bridge   pulp        Lund       1  0.094      1         0.094
  Bridge   saw         Berg       2  0.251      2         0.001
  Bridge   (no grade)  -          1  0.031      -             -
  Total                           4  0.377      3

  """

// Runs a test on a machine that has the sample in the folder demo.
pub fn with_sample(scene: fn()) {
  with_tool(() => {
    expect run_command("sample --out demo")
      == CommandResult { stdout: "Wrote early.stem, late.stem, mill.csv\n" }
    scene()
  })
}

pub const tally_sample = "tally demo/early.stem demo/late.stem --mill demo/mill.csv"
pub const tally_and_save_sample = tally_sample + " --out haulers"

// Saves a.stem, whose tree 1 gives two logs at Bridge, and a table in which moe hauls them.
pub fn save_two_logs() {
  tree = thin_pine(1, 10, [cut(0, 300), cut(300, 600)])
  save("a.stem", file_of([tree], machine: 7, saved: 28))
  write_file("mill.csv", table_header + "pulp,,290,510,60,600,moe,40\n")
}

// Saves a table, and a.stem, which has two pines for berg at Bridge and a birch for moe at Gate.
// It also saves b.stem, a later file that moves the first pine to Gate.
pub fn save_two_landings() {
  two = [cut(0, 300), cut(300, 600)]
  (first, second) = (thin_pine(1, 10, two), thin_pine(2, 10, [cut(0, 300)]))
  birch = Tree { ..thin_pine(3, 10, two), species: :birch }
  ridge = Site { name: "Ridge", landing: "Bridge", trees: [first, second] }
  marsh = Site { name: "Marsh", landing: "Gate", trees: [birch] }
  moved = Site { ..marsh, trees: [first] }
  save("a.stem", StemFile { machine: 7, saved: 24, calibrations: [], sites: [ridge, marsh] })
  save("b.stem", StemFile { machine: 7, saved: 4100, calibrations: [], sites: [moved] })
  rows = "pole,pine,290,310,50,100,berg,0.02\npulp,birch,290,510,60,600,moe,40\n"
  write_file("mill.csv", table_header + rows)
}

pub const six_oclock: Time = 1_799_042_400  // 2027-01-04T06:00:00Z

// Saves a.stem, which has a tree from `six_oclock` and one from the second on each side of it, and
// a table in which berg hauls their logs.
pub fn save_three_trees() {
  two = [cut(0, 300), cut(300, 600)]
  trees = [1, 2, 3].map(n => thin_pine(u32(n), u32(six_oclock + n - 2), two))
  save("a.stem", file_of(trees, machine: 7, saved: six_oclock + 15))
  write_file("mill.csv", table_header + "pole,,290,310,50,100,berg,0.01\n")
}

// Tallies a.stem, less the pickups that the test has written to loads.csv.
pub const tally_with_pickups = "tally a.stem --mill mill.csv --pickups loads.csv"

// Lines of a hauler's file. The bare header has no byte-order mark or carriage return.
pub const hauler_header = "\u{feff}landing,grade,logs,volume_m3,loads,last_load_m3\r\n"
pub const bare_header = "landing,grade,logs,volume_m3,loads,last_load_m3\n"
pub const bridge_row = "Bridge,pulp,2,0.017,1,0.017\r\n"

pub fn refusal(message: Str) -> CommandResult {
  CommandResult { exit_code: 2, stderr: "stemtally: {message}\n" }
}

pub fn no_tree_refusal(names: Str) -> CommandResult {
  refusal("there's no tree at the landing {names} in these files")
}

pub const left_over_advice =
  "haulers' files are left over in the --out folder, so move or remove them"

pub fn left_over_refusal(names: Str) -> CommandResult { refusal("{left_over_advice}: {names}") }
