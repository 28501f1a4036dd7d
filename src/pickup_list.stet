// Reads a hauler's list of pickups, which is a CSV file.
import csv
import time
import ./csv_input { BadCsv, erase_empty_rows }
import ./mill { no_grade }
import ./pickups { Pickup, PickupLiters, PileName, Second, Waybill }
import ./volumes { CubicMeters }

pub data Row { line: Int, waybill: Waybill, pickup: Pickup }

const columns = ["hauler", "waybill", "time", "landing", "grade", "volume_m3", "emptied"]

// The mill's table drops the same ones, so any of its grades can be named here.
const spaces = ascii_set(" \t")

pub fn parse(bytes: [u8]) -> List<Row> {
  text = bytes.utf8() else {
    at = bytes.split('\n').list().find_where(line => line.utf8() is none)
      else panic("no character spans two lines")
    fail BadCsv.on_line(at + 1, "it isn't UTF-8")
  }

  read_rows(erase_empty_rows(text)) catch csv.ParseError(reason) {
    fail BadCsv { message: "{reason}" }
  }
}

fn read_rows(text: Str) -> List<Row> {
  var reader = csv.named_reader(text, ','), rows = List<Row>()
  reader.rename_columns(name => name.trim_chars(spaces))
  if columns.first_where(column => not reader.names.has(column)) is some(missing) {
    fail BadCsv.on_line(reader.line, "{missing}: there's no column with this name")
  }

  while reader.next() { rows.push(read_row(reader)) }
  rows
}

fn read_row(reader: csv.Reader) -> Row {
  line = reader.line
  for column in ["hauler", "waybill", "landing", "grade"] {
    if cell(reader, column).is_blank() { fail BadCsv.on_line(line, "{column}: can't be blank") }
  }

  at = read_time(trimmed(reader, "time"))
    else fail BadCsv.on_line(line, "time: has to be RFC 3339, with Z or an offset such as +01:00")
  liters = read_liters(trimmed(reader, "volume_m3")) else fail BadCsv.on_line(
    line,
    "volume_m3: has to be from 0 to 9999, with at most three decimals",
  )
  is_emptying = match trimmed(reader, "emptied") {
    "yes" => true
    "no" | "" => false
    else => fail BadCsv.on_line(line, "emptied: has to be yes, no or empty")
  }

  grade = trimmed(reader, "grade")
  pile = PileName {
    landing: cell(reader, "landing"),  // A stem file's landing may begin or end with a space.
    grade: if grade == no_grade { none } else { grade },
  }

  waybill = Waybill { hauler: trimmed(reader, "hauler"), number: trimmed(reader, "waybill") }
  Row { line, waybill, pickup: Pickup { at, pile, liters, is_emptying } }
}

fn cell(reader: csv.Reader, column: Str) -> Str {
  reader.get(column) else panic("the header was checked")
}

fn trimmed(reader: csv.Reader, column: Str) -> Str { cell(reader, column).trim_chars(spaces) }

fn read_time(text: Str) -> Second? {
  moment = try time.parse(text)

  // `time.parse` also takes the offsets +01 and +0100, which RFC 3339 doesn't have.
  if text[text.size - 1] is not 'Z' | 'z' and text[text.size - 3] != ':' { return none }

  // It takes a leap second for the next one, so an emptying would remove that later second's trees.
  is_leap_second = text.bytes["yyyy-mm-ddThh:mm:".size..].starts_with("60")
  moment.seconds() - if is_leap_second { 1 } else { 0 }
}

fn read_liters(text: Str) -> PickupLiters? {
  // `read` also takes a sign, an exponent and further decimals that are 0.
  (_, decimals) = text.cut('.')
  if not text.bytes.all(c => c is '0'..='9' | '.') or (decimals?.size else 0) > 3 { return none }
  PickupLiters.of((try CubicMeters.read(text)).whole_liters())
}
