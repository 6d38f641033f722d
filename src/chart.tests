// Returns the axis after this many half days, with a flush in each one that's listed.
fn axis_after(periods: Size, flushes: [Int]) -> Text {
  var history = History.new(), frame = Frame.new((80, 2))
  for period in 0..periods {
    if flushes.has(period) { history.note_flushed(1) }
    history.end_period()
  }

  draw(edit frame, [], history, periods * period_minutes)
  frame.text().lines()[1].pad_end(80)
}

test "week 13 doesn't read as week 1, at the edge or beside a flush" {
  expect not axis_after(12 * 14 + 4, []).ends_with("wk 1")
  expect not axis_after(13 * 14, [12 * 14 + 5]).contains("wk 1▲")
}

test "a week's number is on the axis in full if it has room, and otherwise not at all" (
  count: u16,
  flushed_ago: List<u8>,
) {
  periods = Int(count) % 1600 + 70
  flushes = flushed_ago.map(ago => periods - 1 - ago % 64)
  axis = axis_after(periods, flushes).char_list()[15..].map(char => "{char}")
  for column in 0..axis.size {
    period = periods + 1 - axis.size + column
    if period % 14 != 0 { continue }
    number = "{period / 14 + 1}"
    (from, to) = (column + 4, column + 4 + number.size)
    cells = axis[min(from, axis.size)..min(to, axis.size)]
    if to <= axis.size and not cells.has("▲") {
      expect cells.join("") == number
    } else {
      expect cells.all(cell => cell.to_int() is none)
    }
  }
}
