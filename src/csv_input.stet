// What the two CSV inputs, the mill's table and a list of pickups, have in common.
import csv

// Why an input can't be used. The message is for the user, and doesn't name the file.
pub data BadCsv { message: Text }

pub fn BadCsv.on_line(line: Int, reason: Str) -> BadCsv {
  BadCsv { message: "{reason}, on line {line}" }
}

// A spreadsheet saves a cleared row as a line of commas. This turns each empty row after the header
// into blank lines, which `csv.named_reader` skips but still counts. Its caller couldn't skip the
// row, since it stops at one with too few or too many cells.
pub fn erase_empty_rows(text: Str) -> Text {
  var lines = text.split('\n').list(), reader = csv.reader(text, ','), is_header = true

  // If this can't read a row, it leaves the rest for that reader, which reports the first mistake.
  while reader.next() catch _ { false } {
    if not is_header and reader.row.all(cell => cell.is_blank()) {
      line_breaks = reader.row.sum(cell => cell.count("\n"))
      for line in reader.line..=reader.line + line_breaks { lines[line - 1] = "" }
    }

    is_header = false
  }

  lines.join("\n")
}
