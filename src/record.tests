test "a street is flagged above seven days, until fresher water reaches its taps" {
  var record = Record.new()
  record.note_taps(Water.fresh(1, 0), 7 * day)
  expect not record.is_flagged()
  record.note_taps(Water.fresh(1, 0), 7 * day + 1)
  expect record.is_flagged()
  record.note_taps(Water.empty(), 8 * day)
  expect record.is_flagged()
  record.note_taps(Water.fresh(1, 8 * day), 9 * day)
  expect not record.is_flagged() and record.oldest_age == 7 * day + 1
}

test "one stale liter among fresh ones flags the street" {
  var record = Record.new(), water = Water.fresh(1, 0)
  water.pour(Water.fresh(1000, 10 * day))
  record.note_taps(water, 10 * day)
  expect record.is_flagged() and record.tap_age == 10 * day
}

test "water from the hydrant is counted as thrown away, and not as delivered" {
  var record = Record.new()
  record.note_hydrant(Water.fresh(500, 0))
  expect record.flushed_liters == 500 and record.oldest_age is none and not record.is_flagged()
}
