fn liters_between(daily_liters: Size, from: Minute, to: Minute) -> Int {
  var total = 0
  for now in from..to { total += liters_due(daily_liters, now) }
  total
}

test "any 24 hours add up to exactly a day's use" (daily_liters: u32, from: u16) {
  expect liters_between(daily_liters, from, Int(from) + day) == daily_liters
}

test "more is drawn at breakfast than at night" {
  expect liters_between(1000, 7 * hour, 8 * hour) == 85
  expect liters_between(1000, 3 * hour, 4 * hour) == 6
}

test "homes come before hydrants, and a shortage is shared in proportion" {
  wanted = Draws { taps: [10, 0, 30], hydrants: [0, 100, 300] }
  expect ration(wanted, 1000) == wanted
  expect ration(wanted, 80) == Draws { taps: [10, 0, 30], hydrants: [0, 10, 30] }
  expect ration(wanted, 20) == Draws { taps: [5, 0, 15], hydrants: [0, 0, 0] }
  expect ration(wanted, 0) == Draws { taps: [0, 0, 0], hydrants: [0, 0, 0] }
}
