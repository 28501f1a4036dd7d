// Makes the file that each hauler is sent, which lists only that hauler's piles, and recognizes one
// from an earlier run.
import csv
import ./display
import ./mill { Hauler, Mill }
import ./stock { Stock, Waiting }
import ./tally { PileId }

const byte_order_mark = "\u{feff}"  // Without it, Excel doesn't read a file as UTF-8.
const header = "landing,grade,logs,volume_m3,loads,last_load_m3"
pub const max_header_bytes = byte_order_mark.size + header.size + "\r\n".size

pub data HaulerFile { hauler: Hauler, piles: List<(PileId, Waiting)> }

pub spec fn hauls(hauler: Str, id: PileId) -> Bool { id.grade is some(g) and g.hauler == hauler }

// The file has each of its hauler's piles once, as it is in the stock, and nothing else.
pub spec fn HaulerFile.is_right_for(self, stock: Stock) -> Bool {
  (every listed in @piles {
    hauls(@hauler, listed.0) and stock.piles.get(listed.0) == listed.1
  })
    and every id, pile in stock.piles {
      if hauls(@hauler, id) { @piles.count_of((id, pile)) == 1 }
    }
}

// A hauler with no piles gets a file too, so that it replaces the one from an earlier run.
pub fn files(stock: Stock, mill: Mill) -> List<HaulerFile> {
  claim every file in result { file.is_right_for(stock) }
  claim every file in result {
    any row in mill.rows { row.hauler == file.hauler }
  }

  claim every row in mill.rows {
    any file in result { file.hauler == row.hauler }
  }

  claim result.all_distinct(file => file.hauler)

  // No pile that has a grade is left waiting with no hauler told of it.
  claim if stock.follows(mill) {
    every id, pile in stock.piles {
      id.grade is none or any file in result { file.piles.has((id, pile)) }
    }
  }

  piles = display.sorted_piles(stock)
  Set.of(mill.rows.map(row => row.hauler))
    .map(hauler => HaulerFile { hauler, piles: piles_for(hauler, piles) })
}

fn piles_for(hauler: Str, piles: [(PileId, Waiting)]) -> List<(PileId, Waiting)> {
  claim every pile in piles {
    result.has(pile) == (pile.0.grade is some(g) and g.hauler == hauler)
  }

  claim every pile in result { piles.has(pile) }
  claim every pile in result { result.count_of(pile) == piles.count_of(pile) }

  piles.filter(((id, _)) => id.grade is some(grade) and grade.hauler == hauler)
}

pub fn HaulerFile.name(self) -> Text {
  claim result == @hauler + ".csv"
  claim result.size <= 255  // A disk takes no longer name.

  "{@hauler}.csv"
}

// The file is for a spreadsheet, which has to leave the names in the first two columns as they are.
pub fn HaulerFile.contents(self) -> Text {
  var writer = csv.Writer.for_people(',', [:words, :words])
  writer.write_row(header.split(',').map(name => "{name}"))
  for (id, pile) in @piles {
    grade = id.grade else panic("only a graded pile has a hauler")
    loads = pile.loads(grade.load)
    (volume, last) = (display.cubic_meters(pile.volume), display.cubic_meters(loads.last))
    logs = pile.logs.map(count => "{count}") else ""
    writer.write_row([id.landing, grade.name, logs, volume, "{loads.count}", last])
  }

  byte_order_mark + writer.take_text()
}

spec fn has_first_line(contents: [u8], line: [u8]) -> Bool {
  contents == line
    or contents.starts_with(line + ['\n'])
    or contents.starts_with(line + ['\r', '\n'])
}

pub spec fn begins_with_header(contents: [u8]) -> Bool {
  has_first_line(contents, header) or has_first_line(contents, byte_order_mark.bytes + header.bytes)
}

// Returns none unless the first line is the header of a hauler's file.
pub fn after_header(contents: [u8]) -> [u8]? {
  claim (result is not none) == begins_with_header(contents)

  rest = try (contents.strip_prefix(byte_order_mark) else contents).strip_prefix(header)
  if rest.is_empty() { return rest }
  rest.strip_prefix("\r\n") else rest.strip_prefix("\n")
}

// A spreadsheet may have saved the file again in another encoding, so its rows needn't be UTF-8.
pub fn lists_piles(contents: [u8]) -> Bool {
  after_header(contents) is some(rows) and not rows.utf8_lossy().is_blank()
}
