import ./fixtures { emptying, pickup, pickups_header }

const good_row = "berg,7,1970-01-01T00:01:00Z,Bridge,saw,42,no"

// A list whose only row is the good one with another cell in this column.
fn list_with(column: Str, cell: Str) -> Text {
  var cells = good_row.split(',').list()
  cells[columns.find(column) else panic("it's a column")] = cell
  pickups_header + cells.join(",")
}

fn pickup_with(column: Str, cell: Str) -> Pickup { parse(list_with(column, cell))[0].pickup }

fn mistake_in(bytes: [u8]) -> Text {
  _ = parse(bytes) catch e { return e.message }
  "accepted"
}

test "columns go by name, empty rows are skipped, and a list may have no rows" {
  text = "\u{feff}waybill, hauler ,driver,landing,grade,time,emptied,volume_m3\r\n"
    + ",,,,,,,\r\n , \r\n"
    + " 007\t, Berg ,Åsa,Bridge, saw , 1970-01-01T00:01:00Z , yes , 1.5 \r\n"
  waybill = Waybill { hauler: "Berg", number: "007" }
  expect parse(text) == [Row { line: 4, waybill, pickup: emptying(60, 1500) }]
  expect parse(each(pickups_header, pickups_header.trim())).is_empty()
}

test "a column that's missing or doubled is refused, even with no rows" {
  column = each(columns)
  expect mistake_in("\n" + pickups_header.replace(column, "notes") + each("", good_row))
    == "{column}: there's no column with this name, on line 2"
  expect mistake_in("{column}{each("", " ")},{pickups_header}")
    == "two columns have the same name, on line 1"
}

test "a file that isn't a table is refused, with its line" {
  start = "{pickups_header}{good_row}\n,,\n"
  expect mistake_in("") == "hauler: there's no column with this name, on line 1"
  expect mistake_in(concat([start, [0xc5], "sa"])) == "it isn't UTF-8, on line 4"
  expect mistake_in(start + "\"") == "a quote isn't closed, on line 4"
  expect mistake_in(start + good_row.trim_suffix(",no"))
    == "a row has a different number of cells than the header, on line 4"
}

test "a landing keeps its spaces, and (no grade) is the ungraded pile" {
  expect pickup_with("landing", " Bridge ").pile.landing == " Bridge "
  expect pickup_with("grade", " (no grade)").pile.grade is none
  expect pickup_with("grade", "(No grade)").pile.grade == "(No grade)"
}

test "a name can't be blank" {
  column = each("hauler", "waybill", "landing", "grade")
  expect mistake_in(list_with(column, each("", " ", "\u{a0}")))
    == "{column}: can't be blank, on line 2"
}

test "a time is an instant, without its fraction" {
  (text, second) = each(
    ("1970-01-01T01:01:00+01:00", 60),
    ("1969-12-31T23:31:00-00:30", 60),
    ("1970-01-01t00:01:00.9999999999z", 60),
    ("1970-01-01 00:01:00Z", 60),
    ("1969-12-31T23:59:59.5Z", -1),
    ("9999-12-31T23:59:59Z", 253_402_300_799),
    ("2017-01-01T00:00:00Z", 1_483_228_800),
    ("2016-12-31T23:59:60Z", 1_483_228_799),
  )

  expect pickup_with("time", text).at == second
}

test "any other time is refused" {
  endings = ["", "T09:30Z", "T09:30:00", "T09:30:00+01", "T09:30:00+0100", "T24:00:00Z"]
  for text in ["", "60", "2027-02-29T09:30:00Z"] + endings.map(ending => "2027-01-04{ending}") {
    expect mistake_in(list_with("time", text))
      == "time: has to be RFC 3339, with Z or an offset such as +01:00, on line 2"
  }
}

test "a volume is from 0 to 9999, with at most three decimals" {
  for (text, liters) in [("0", 0), (".001", 1), ("042.0", 42_000), ("9999.000", 9_999_000)] {
    expect pickup_with("volume_m3", text).liters == volumes.Liters(liters)
  }

  for text in ["", ".", "9999.001", "-1", "+1", "1.0000", "0.0001", "1e2", "1..2", "\"1,5\""] {
    expect mistake_in(list_with("volume_m3", text))
      == "volume_m3: has to be from 0 to 9999, with at most three decimals, on line 2"
  }
}

test "emptied is yes, no or empty" {
  expect pickup_with("emptied", each("no", "", " ")) == pickup(60, 42_000)
  expect mistake_in(list_with("emptied", each("Yes", "y", "true", "1")))
    == "emptied: has to be yes, no or empty, on line 2"
}

test "any cell is either read, or refused with its column and line" (text: Text) {
  column = each(columns)
  message = mistake_in(list_with(column, "\"{text.replace("\"", "\"\"")}\""))
  expect message == "accepted" or (message.starts_with(column) and message.ends_with("on line 2"))
}
