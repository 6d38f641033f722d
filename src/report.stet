// The report: the oldest water that each street was given, what was thrown away to freshen it, and
// where every liter went. The same lines go on the screen, and to the terminal after a quit.
import ./columns { line_up }
import ./look { days_if_any, liters }
import ./street { Street }
import ./village { Village }

pub data Line { text: Text, is_flagged: Bool = false }

pub data Report { headings: List<Text>, lines: List<Line> }

const flag = " STALE"

// The room for a row on the narrowest terminal, beside its flag and a scroll bar.
const row_columns = 80 - flag.size - 1

const headings: List<List<Text>> = [
  ["", "", "At taps", "Oldest,", "Oldest,", "Flushed,", "Flushed,"],
  ["Street", "Homes", "now", "past week", "ever", "past week", "in all"],
]

pub fn of(village: Village) -> Report {
  rows = line_up(headings + village.streets.map(street => cells(street)), row_columns)
  var lines = List<Line>()
  for at, street in village.streets {
    is_flagged = street.record.is_flagged()
    row = rows[headings.size + at]
    lines.push(Line { text: if is_flagged { row + flag } else { row }, is_flagged })
  }

  lines.push(Line { text: "" })
  for text in line_up(balance(village), row_columns) { lines.push(Line { text }) }
  Report { headings: copy rows[..headings.size], lines }
}

pub fn Report.text(self) -> Text { (@headings + @lines.map(line => line.text)).join("\n") }

fn cells(street: Street) -> List<Text> {
  (record, past_week) = (street.record, street.record.history.past_week())
  [
    street.name,
    "{street.plan.homes}",
    days_if_any(record.tap_age),
    days_if_any(past_week.oldest_age),
    days_if_any(record.oldest_age),
    liters(past_week.flushed_liters),
    liters(record.flushed_liters),
  ]
}

fn balance(village: Village) -> List<List<Text>> {
  ledger = village.ledger
  flushed_by_streets = village.streets.sum(street => street.record.flushed_liters)
  var rows: List<List<Text>> = [
    ["Pumped in", liters(ledger.pumped)],
    ["= used at taps", liters(ledger.used)],
    ["+ flushed", liters(flushed_by_streets)],
  ]
  if ledger.flushed > flushed_by_streets {
    rows.push(["+ flushed, streets dug up", liters(ledger.flushed - flushed_by_streets)])
  }

  rows.push(["+ drained for works", liters(ledger.drained)])
  rows.push(["+ in the tank", liters(village.tank.water.liters)])
  rows.push(["+ in the pipes", liters(village.mains.liters())])
  if ledger.unmet > 0 { rows.push(["Homes went short by", liters(ledger.unmet)]) }
  rows
}
