// Makes the file that each hauler is sent, which lists only that hauler's piles.
import csv
import ./mill { Grade, Mill }
import ./report
import ./tally { Pile, PileId, Tally }

pub data HaulerFile { name: Text, contents: Text }

// A hauler with no piles gets a file too, so that it replaces the one from an earlier run.
pub fn files(tally: Tally, mill: Mill) -> List<HaulerFile> {
  piles = report.sorted_piles(tally)
  Set.of(mill.rows.map(row => row.hauler))
    .map(hauler => HaulerFile { name: "{hauler}.csv", contents: to_csv(piles_for(hauler, piles)) })
}

fn piles_for(hauler: Str, piles: [(PileId, Pile)]) -> List<(PileId, Pile)> {
  claim every pile in piles {
    result.has(pile) == (pile.0.grade is some(g) and g.hauler == hauler)
  }

  claim every pile in result { piles.has(pile) }

  piles.filter(((id, _)) => id.grade is some(grade) and grade.hauler == hauler)
}

fn to_csv(piles: [(PileId, Pile)]) -> Text {
  var writer = csv.Writer.for_people(',')
  writer.write_row(["landing", "grade", "logs", "volume_m3", "loads", "last_load_m3"])
  for (id, pile) in piles {
    grade = id.grade else panic("only a graded pile has a hauler")
    loads = pile.loads(grade.load)
    (volume, last) = (report.cubic_meters(pile.volume), report.cubic_meters(loads.last))
    writer.write_row([id.landing, grade.name, "{pile.logs}", volume, "{loads.count}", last])
  }

  writer.take_text()
}
