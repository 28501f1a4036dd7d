// A spreadsheet saves a cleared row as a line of commas, which the program's CSV inputs may have.
import csv

// Turns each empty row after the header into blank lines, which `csv.named_reader` skips but still
// counts. Its caller couldn't skip the row, since it stops at one with too few or too many cells.
pub fn erase(text: Str) -> Text {
  var lines = text.split('\n').list(), reader = csv.reader(text, ','), is_header = true

  // If this can't read a row, it leaves the rest for that reader, which reports the first mistake.
  while reader.next() catch _ { false } {
    if not is_header and reader.row.all(cell => cell.is_blank()) {
      line_breaks = reader.row.sum(cell => cell.count("\n"))
      for line in reader.line..=reader.line + line_breaks { lines[line - 1] = "" }
    }

    is_header = false
  }

  lines.join("\n")
}
