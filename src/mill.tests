import ./fixtures { small_table, table_header }

fn row_for(species: Species, length_cm: Int, top_mm: Int) -> Size? {
  parse(small_table).row_for(species, Dimensions { length_cm, top_mm, volume: 0 })
}

test "the first row that fits decides, and its limits are inclusive" {
  expect row_for(:pine, each(400, 410), each(180, 300)) == 0
  expect row_for(:pine, 495, 200) == 1
  expect row_for(:pine, each(399, 411), 200) == 2
  expect row_for(:pine, 400, each(179, 301)) == 2
}

test "a row takes its own species, or any if it names none" {
  expect row_for(each(Species.spruce, Species.other), 400, 200) == 2
  expect row_for(:pine, 299, 200) is none
}

test "a table that a spreadsheet saved is read" {
  mill = parse("\u{feff}{table_header}\"saw, long\", pine ,1,2,3,4, Åsa Berg ,38.5\r\n")
  expect mill.rows.map(row => "{row.grade}|{row.hauler}|{row.load_m3.units}")
    == ["saw, long|Åsa Berg|38500000"]
}

fn mistake_in(rows: Str) -> Text {
  _ = parse(table_header + rows) catch e { return e.message }
  "accepted"
}

test "a mistake in the table is named, with its line" {
  expect mistake_in("") == "the table has no rows"
  expect mistake_in("a,,2,1,1,2,B,40") == "min_length_cm is above max_length_cm, on line 2"
  expect mistake_in("a,,1,2,2,1,B,40") == "min_top_mm is above max_top_mm, on line 2"
  expect mistake_in("a,,1,2,1,2,B,40\na,,3,4,1,2,{each("C,40", "B,41")}")
    == "an earlier row gives this grade another hauler or load, on line 3"
  expect mistake_in("a,,1,2,1,2,B,40\nb,,3,4,1,2,b,40")
    == "an earlier row spells this hauler as B, on line 3"
}

type Choice = Int where 0 <= it <= 2

test "a table is accepted just when every two of its rows agree" (
  rows: List<(Choice, Choice, Bool)>,
) {
  haulers = ["Åsa", "åSA", "Berg"]
  lines = rows.map(
    ((
      grade,
      hauler,
      is_big,
    )) => "g{grade},,1,2,1,2,{haulers[hauler]},{if is_big { 41 } else { 40 }}"
  )

  grades_agree = rows.all(a => rows.all(b => a.0 != b.0 or a == b))
  has_both_spellings = rows.any(row => row.1 == 0) and rows.any(row => row.1 == 1)
  expect (mistake_in(lines.join("\n")) == "accepted")
    == (not rows.is_empty() and grades_agree and not has_both_spellings)
}

// A row with one empty or blank cell for each choice. The last kind of cell takes two lines.
fn empty_row(cells: [Choice]) -> Text { cells.map(kind => ["", "  ", "\" \n\""][kind]).join(",") }

test "empty rows change nothing but the numbers of later lines" (
  gaps: List<List<List<Choice>>>,
  is_crlf: Bool,
) {
  ending = if is_crlf { "\r\n" } else { "\n" }

  // A real row goes between each two gaps. Its grade has a line that only looks like an empty row.
  var padded = "", plain = ""
  for at, gap in gaps {
    row = if at == 0 { "" } else { "\"g\n,,\n{at}\",,1,2,1,2,B,40{ending}" }
    plain.add(row)
    padded.add(row)
    for cells in gap { padded.add(empty_row(cells) + ending) }
  }

  if plain.is_empty() {
    expect mistake_in(padded) == "the table has no rows"
  } else {
    expect parse(table_header + padded).rows == parse(table_header + plain).rows
    expect parse(table_header + padded.trim_suffix(ending)).rows == parse(table_header + plain).rows
  }

  for (row, mistake) in [
    (",,,,,,B,", "grade: can't be blank"),
    (",,B", "a row has a different number of cells than the header"),
    (",,,,,,,,B", "a row has a different number of cells than the header"),
    ("a,,2,1,1,2,B,40", "min_length_cm is above max_length_cm"),
    (",,\"", "a quote isn't closed"),
  ] {
    expect mistake_in(padded + row) == "{mistake}, on line {2 + padded.count("\n")}"
  }
}

test "a cell that can't be used is refused" {
  expect mistake_in("a,,1,2,1,2,B,0") == "load_m3: has to be more than 0, on line 2"
  expect mistake_in("a,,-1,2,1,2,B,40") == "min_length_cm: can't be negative, on line 2"
  expect mistake_in(",,1,2,1,2,B,40") == "grade: can't be blank, on line 2"
  expect mistake_in("a,oak,1,2,1,2,B,40").starts_with("species: must be one of the allowed values")
  expect mistake_in("a,,1,2") == "a row has a different number of cells than the header, on line 2"
  expect mistake_in("a,,1,2,1,2,{each("", "..", "a/b", "a\\b", "a\tb")},40")
    == "hauler: has to be usable as a file's name, on line 2"
}

test "a hauler's name may have 251 bytes" {
  expect mistake_in("a,,1,2,1,2,{"x".repeat(251)},40") == "accepted"
}

test "a table that lacks a column, or has one twice, is refused" {
  // A missing species mustn't be taken for an empty cell, which would let in any species.
  name = each(table_header.trim().split(',').list())
  row = "a,pine,1,2,1,2,B,40"
  expect parse(table_header.replace(name, "notes") + row) fails
  expect parse("{name},{table_header}1,{row}") fails
}
