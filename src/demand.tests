fn liters_between(daily_liters: Size, from: Minute, to: Minute) -> Int {
  var total = 0
  for now in from..to { total += liters_due(daily_liters, now) }
  total
}

test "any 24 hours add up to exactly a day's use" (daily_liters: u32, from: u16) {
  expect liters_between(daily_liters, from, Int(from) + day) == daily_liters
}

test "more is drawn at breakfast than at night" {
  expect liters_between(1000, 7 * hour, 8 * hour) == 85
  expect liters_between(1000, 3 * hour, 4 * hour) == 6
}

test "homes come before hydrants, and a shortage is shared in proportion" (now: Minute) {
  wanted = Draws { taps: [10, 0, 30], hydrants: [0, 100, 300] }
  expect ration(wanted, 1000, now) == wanted
  expect ration(wanted, 80, now) == Draws { taps: [10, 0, 30], hydrants: [0, 10, 30] }
  expect ration(wanted, 20, now) == Draws { taps: [5, 0, 15], hydrants: [0, 0, 0] }
  expect ration(wanted, 0, now) == Draws { taps: [0, 0, 0], hydrants: [0, 0, 0] }
}

test "in any day of a steady shortage, each tap and hydrant is within 10 liters of its share" (
  amounts: [u8; 4],
  supply: u8,
  from: u32,
) {
  wanted = amounts.map(liters => Size(liters))
  var given = [0; 4]
  is_for_taps = each(true, false)
  for now in Int(from)..Int(from) + day {
    shares = if is_for_taps {
      ration(Draws { taps: wanted, hydrants: [] }, supply, now).taps
    } else {
      ration(Draws { taps: [], hydrants: wanted }, supply, now).hydrants
    }

    for at, liters in shares { given[at] += liters }
  }

  for at, liters in wanted {
    expect (given[at] * wanted.sum() - given.sum() * liters).abs() <= 10 * wanted.sum()
  }
}
