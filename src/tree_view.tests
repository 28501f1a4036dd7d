import ./fixtures { small_table }

test "any tree is shown with a row for each log and each meter" (
  stem: Stem,
  calibration: Calibration?,
) {
  lines = text(stem, calibration, mill.parse(small_table)).lines().size
  shape_rows = (stem.tree.readings.size - 1).ceil_div(10) + 1
  expect lines == 9 + stem.tree.cuts.size + shape_rows
}
