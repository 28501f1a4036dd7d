// Shows one tree: its calibration, its logs and its trunk's shape. A reported log can be looked up
// this way.
import unicode
import ./display { cubic_meters, describe_fault, span, thousandths }
import ./harvest { Stem }
import ./mill { Mill, no_grade }
import ./stems { Calibration }
import ./tally
import ./trunk { Trunk }

const row_step_cm = 100
const widest_bar = 40

pub fn text(stem: Stem, calibration: Calibration?, mill: Mill) -> Text {
  trunk = Trunk.new(stem.tree, calibration)
  [heading(stem, calibration), log_table(stem, trunk, mill), shape(trunk)].join("\n")
}

fn heading(stem: Stem, calibration: Calibration?) -> Text {
  calibrated: Text = if calibration is some(made) {
    (diameters, lengths) = (thousandths(made.scale.diameter), thousandths(made.scale.length))
    "{stems.time_text(made.at)}, diameters × {diameters}, lengths × {lengths}"
  } else {
    "not yet"
  }

  rows: List<List<Text>> = [
    ["Tree", "{stem.tree.number} of machine {stem.machine}, {stem.tree.species.name}"],
    ["Site", stem.site],
    ["Landing", stem.landing],
    ["Measured", stems.time_text(stem.tree.measured)],
    ["Calibrated", calibrated],
  ]

  unicode.format_table(rows, [])
}

fn log_table(stem: Stem, trunk: Trunk, mill: Mill) -> Text {
  proved require trunk.readings == stem.tree.readings

  var rows: List<List<Text>> = [["Log", "Cut at cm", "Length cm", "Top mm", "m³", "Grade"]]
  for at, cut in stem.tree.cuts {
    cells: List<Text> = match tally.judge(stem, trunk, at, mill) {
      :left_out(fault) => ["-", "-", "-", "left out: {describe_fault(fault)}"]
      :counted(size, grade) => [
        "{size.length_cm}",
        "{size.top_mm}",
        cubic_meters(size.volume),
        grade?.name else no_grade,
      ]
    }

    rows.push(["{at + 1}", span(cut)] + cells)
  }

  unicode.format_table(rows, [:right, :right, :right, :right, :right])
}

// Draws the trunk from the butt, with a row for each meter and one for the last reading.
fn shape(trunk: Trunk) -> Text {
  var positions = List<Int>()
  for position in 0..trunk.end() by row_step_cm { positions.push(position) }
  positions.push(trunk.end())

  // The bars are in proportion to the thickest, which may round down to 0 mm.
  thickest =
    positions.map(position => trunk.diameter_mm(position)).max() else panic("there's an end")
  var rows: List<List<Text>> = [["At cm", "Diameter mm"]]
  for position in positions {
    diameter = trunk.diameter_mm(position)
    width = if thickest == 0 { 0 } else { (diameter * widest_bar).ceil_div(thickest) }
    rows.push(["{position}", "{diameter}", "#".repeat(width)])
  }

  unicode.format_table(rows, [:right, :right])
}
