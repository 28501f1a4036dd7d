// The mill's table: the lengths and diameters that make each grade, and who hauls it.
import csv
import unicode
import ./csv_input { BadCsv, erase_empty_rows }
import ./stems { Species }
import ./trunk { Dimensions }
import ./volumes { CubicMeters }

pub type Load = CubicMeters where it > 0, "has to be more than 0"
type Limit = Int where it >= 0, "can't be negative"
type GradeName = Text where not it.is_blank(), "can't be blank"
pub type Hauler = Text where is_file_name(it), "has to be usable as a file's name"

// The report and the lists of pickups call the ungraded pile this, so no row may.
pub const no_grade = "(no grade)"

const max_hauler_bytes = 251  // With ".csv", that's the 255 that a file's name may have.

fn is_file_name(name: Str) -> Bool {
  name.size <= max_hauler_bytes
    and not name.is_blank()
    and not name.starts_with(".")
    and not name.char_list().any(c => c is '/' | '\\' or c.is_unsafe_to_print())
}

pub data Row {
  grade: GradeName,
  species: Species?,  // An empty cell takes any species.
  min_length_cm: Limit,
  max_length_cm: Limit,
  min_top_mm: Limit,
  max_top_mm: Limit,
  hauler: Hauler,
  load_m3: Load,
}

Row is csv.Csv

// What all of a grade's rows agree on.
pub data Grade { name: Text, hauler: Hauler, load: Load }

pub fn Row.as_grade(self) -> Grade { Grade { name: @grade, hauler: @hauler, load: @load_m3 } }

pub type Mill { pub readonly rows: List<Row> }
  claim has_clear_names(@rows)

// A grade's name stands for one grade, and never for the ungraded pile.
spec fn has_clear_names(rows: [Row]) -> Bool {
  every row in rows {
    row.grade != no_grade and every other in rows {
      if other.grade == row.grade { other.hauler == row.hauler and other.load_m3 == row.load_m3 }
    }
  }
}

pub fn parse(text: Str) -> Mill {
  rows = read_rows(erase_empty_rows(text)) catch e {
    match e {
      BadCsv(mistake) => fail mistake
      csv.ParseError(reason) => fail BadCsv { message: "{reason}" }
      csv.RecordError(reason) => fail BadCsv { message: "{reason}" }
    }
  }

  if rows.is_empty() { fail BadCsv { message: "the table has no rows" } }
  Mill { rows }
}

fn read_rows(text: Str) -> List<Row> {
  claim if succeeds { has_clear_names(result) }

  var reader = csv.named_reader(text, ','), rows = List<Row>(), earlier = EarlierRows {}
  while reader.next() {
    invariant has_clear_names(rows)
    invariant every done in rows { earlier.grades.get(done.grade) == done.as_grade() }

    row = reader.decode<Row>(csv.RecordOptions { trim_cells: true })
    if row.mistake(earlier) is some(mistake) { fail BadCsv.on_line(reader.line, mistake) }

    earlier.add(row)
    rows.push(row)
  }

  rows
}

// What a row has to agree with. Haulers go by `unicode.name_key`.
type EarlierRows { grades: Map<Text, Grade> = Map(), haulers: Map<Text, Hauler> = Map() }

fn EarlierRows.add(edit self, row: Row) {
  @grades[row.grade] = row.as_grade()
  @haulers[unicode.name_key(row.hauler)] = row.hauler
}

fn Row.mistake(self, earlier: EarlierRows) -> Text? {
  if @grade == no_grade { return "grade: {no_grade} is reserved for the ungraded pile" }
  if @min_length_cm > @max_length_cm { return "min_length_cm is above max_length_cm" }
  if @min_top_mm > @max_top_mm { return "min_top_mm is above max_top_mm" }
  if earlier.grades.get(@grade) is some(grade) and grade != @as_grade() {
    return "an earlier row gives this grade another hauler or load"
  }

  // On a disk that ignores case, one's file would overwrite the other's.
  if earlier.haulers.get(unicode.name_key(@hauler)) is some(spelling) and spelling != @hauler {
    return "an earlier row spells this hauler as {spelling}"
  }

  none
}

pub spec fn meets(row: Row, species: Species, length_cm: Int, top_mm: Int) -> Bool {
  (if row.species is some(wanted) { wanted == species })
    and length_cm >= row.min_length_cm
    and length_cm <= row.max_length_cm
    and top_mm >= row.min_top_mm
    and top_mm <= row.max_top_mm
}

pub spec fn Mill.grade_for(self, species: Species, length_cm: Int, top_mm: Int) -> Grade? {
  row = @rows[try @rows.find_where(row => meets(row, species, length_cm, top_mm))]
  Grade { name: row.grade, hauler: row.hauler, load: row.load_m3 }
}

// Returns the position of the first row that takes this log.
pub fn Mill.row_for(self, species: Species, log: Dimensions) -> Size? {
  claim (result is none)
    == every row in @rows { not meets(row, species, log.length_cm, log.top_mm) }
  claim if result is some(at) {
    at < @rows.size
      and meets(@rows[at], species, log.length_cm, log.top_mm)
      and every earlier in 0..at {
        not meets(@rows[earlier], species, log.length_cm, log.top_mm)
      }
  }

  @rows.find_where(
    row => (row.species is none or row.species == species)
      and row.min_length_cm <= log.length_cm <= row.max_length_cm
      and row.min_top_mm <= log.top_mm <= row.max_top_mm
  )
}
