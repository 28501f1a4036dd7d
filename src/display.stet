// What the outputs have in common. The report, the haulers' files and the view of a tree get their
// figures, their order of piles and their words for a log from here.
import ./cuts { Fault }
import ./pickups { PileName }
import ./stems { Cut }
import ./stock { Stock, Waiting }
import ./tally { PileId }
import ./volumes { CubicCm, Liters, nearest_liters }

// Shows a number of thousandths with three decimals.
pub fn thousandths(count: Int) -> Text {
  sign = if count < 0 { "-" } else { "" }
  "{sign}{count.abs() / 1000}.{(count.abs() % 1000).zero_pad(3)}"
}

pub fn liters_as_cubic_meters(volume: Liters) -> Text { thousandths(Int(volume)) }

// Shows a volume in cubic meters, to the nearest liter.
pub fn cubic_meters(volume: CubicCm) -> Text { liters_as_cubic_meters(nearest_liters(volume)) }

expect [0, 499, 500, 12_345_678].map(volume => cubic_meters(volume))
  == ["0.000", "0.000", "0.001", "12.346"]

// Orders the piles by landing and then by grade, with a landing's ungraded pile last.
pub fn pile_order(name: PileName) -> (Text, Bool, Text) {
  (name.landing, name.grade is none, name.grade else "")
}

pub fn sorted_piles(stock: Stock) -> List<(PileId, Waiting)> {
  claim every listed in result { stock.piles.get(listed.0) == listed.1 }
  claim every id, pile in stock.piles { result.count_of((id, pile)) == 1 }

  stock.piles.map((id, pile) => (id, pile)).sorted_by(((id, _)) => pile_order(id.name()))
}

pub fn span(cut: Cut) -> Text { "{cut.start}-{cut.end}" }

pub fn describe_fault(fault: Fault) -> Text {
  match fault {
    :no_length => "doesn't end after it starts"
    :beyond_trunk => "runs beyond the measured trunk"
    :overlaps(other) => "overlaps log {other + 1}"
  }
}
