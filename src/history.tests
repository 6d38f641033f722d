test "a period counts in the past week for exactly seven days after it ends" {
  var history = History.new()
  history.note_age(90)
  history.note_age(30)
  history.note_flushed(400)
  history.note_flushed(100)
  expect history.past_week() == Period {}
  for _ in 0..14 {
    history.end_period()
    expect history.past_week() == Period { oldest_age: 90, flushed_liters: 500 }
    history.note_age(20)
  }

  history.end_period()
  expect history.past_week() == Period { oldest_age: 20 }
}

test "a long run keeps only its latest periods" {
  var history = History.new()
  for age in 1..=1000 {
    history.note_age(age)
    history.end_period()
  }

  expect history.past.size == 280 and history.past.last()?.oldest_age == 1000
}
