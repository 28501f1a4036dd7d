// Lays out a tally for the terminal.
import unicode
import ./display { cubic_meters, describe_fault, liters_as_cubic_meters, pile_order, sorted_piles }
import ./harvest { TreeId }
import ./listing { Listing }
import ./mill { no_grade }
import ./stock { Problem, Stock, Waiting }
import ./tally { LeftOut }

pub fn text(listing: Listing) -> Text {
  Listing { stock, left_out, revised } = listing
  var sections: List<Text> = [pile_table(stock)]
  if not stock.account.is_empty() { sections.push(account_table(stock)) }
  if not left_out.is_empty() { sections.push(left_out_table(left_out)) }
  if not revised.is_empty() { sections.push(revised_table(revised)) }
  sections.join("\n")
}

fn pile_table(stock: Stock) -> Text {
  var rows: List<List<Text>> = [
    ["Landing", "Grade", "Hauler", "Logs", "m³", "Loads", "Last load m³"],
  ]
  var total = Waiting { logs: 0, volume: 0 }, total_loads = 0
  for (id, pile) in sorted_piles(stock) {
    total.logs = if total.logs is some(sum) and pile.logs is some(more) { sum + more } else { none }
    total.volume += pile.volume
    (logs, volume) = (log_count(pile), cubic_meters(pile.volume))
    if id.grade is some(grade) {
      loads = pile.loads(grade.load)
      total_loads += loads.count
      last = cubic_meters(loads.last)
      rows.push([id.landing, grade.name, grade.hauler, logs, volume, "{loads.count}", last])
    } else {
      rows.push([id.landing, no_grade, "-", logs, volume, "-", "-"])
    }
  }

  rows.push(["Total", "", "", log_count(total), cubic_meters(total.volume), "{total_loads}"])
  unicode.format_table(rows, [:left, :left, :left, :right, :right, :right, :right])
}

fn log_count(pile: Waiting) -> Text { pile.logs.map(logs => "{logs}") else "-" }

fn account_table(stock: Stock) -> Text {
  var rows: List<List<Text>> = [
    ["Landing", "Grade", "Cut m³", "Hauled m³", "Waiting m³", "Gap m³", "Problem"],
  ]
  for name in stock.account.keys().sorted_by(name => pile_order(name)) {
    row = stock.account[name]
    volumes = [row.volume_cut, row.hauled, row.waiting, row.gap()].map(liters_as_cubic_meters)
    problem = row.problem.map(describe_problem) else "-"
    rows.push([name.landing, name.grade else no_grade] + volumes + [problem])
  }

  waybills = stock.account.values().sum(row => Int(row.waybills))
  "Picked up: {waybills.with_noun("waybill", "waybills")}\n"
    + unicode.format_table(rows, [:left, :left, :right, :right, :right, :right])
}

fn describe_problem(problem: Problem) -> Text {
  match problem {
    :no_such_pile => "no such pile"
    :more_hauled_than_cut => "more hauled than cut"
    :gap_far_below_zero => "gap far below zero"
  }
}

fn left_out_table(left_out: [LeftOut]) -> Text {
  var rows: List<List<Text>> = [["Site", "Machine", "Tree", "Log", "Cut at cm", "Fault"]]
  for log in left_out.sorted_by(log => (log.tree, log.at)) {
    (machine, number) = ("{log.tree.machine}", "{log.tree.number}")
    (span, fault) = (display.span(log.cut), describe_fault(log.fault))
    rows.push([log.site, machine, number, "{log.at + 1}", span, fault])
  }

  "Left out of the loads: {left_out.size.with_noun("log", "logs")}\n"
    + unicode.format_table(rows, [:left, :right, :right, :right, :right])
}

fn revised_table(trees: [TreeId]) -> Text {
  var rows: List<List<Text>> = [["Machine", "Tree"]]
  for id in trees.sorted() { rows.push(["{id.machine}", "{id.number}"]) }
  "Repeated with changes, and counted as last saved: {trees.size.with_noun("tree", "trees")}\n"
    + unicode.format_table(rows, [:right, :right])
}
