// Returns the axis after this many half days, with a flush in each one that's listed.
fn axis_after(periods: Size, flushes: [Int]) -> Text {
  var history = History.new(), frame = Frame.new((80, 2))
  for period in 0..periods {
    if flushes.has(period) { history.note_flushed(1) }
    history.end_period()
  }

  draw(edit frame, [], history, periods * period_minutes)
  frame.text().lines()[1]
}

test "week 13 doesn't read as week 1, at the edge or beside a flush" {
  expect not axis_after(12 * 14 + 4, []).ends_with("wk 1")
  expect not axis_after(13 * 14, [12 * 14 + 5]).contains("wk 1▲")
}
