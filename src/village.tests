import ./clock { day, week }

// A small tank and a busy main, which feeds a dead end. The main is street 0, and the dead end 1.
fn with_dead_end(plan: Plan) -> Village {
  var village = Village.new(20_000, Levels { start: 50, stop: 100 })
  _ = village.lay(:tank, :right, Plan { homes: 100 })
  _ = village.lay(:end_of(0), :right, plan)
  village
}

// It holds 3,534 liters, and its one home takes nearly nine days to use that much.
const quiet = Plan { homes: 1 }

fn tap_age(village: Village, at: Size) -> Size {
  village.streets[at].record.tap_age else panic("its taps haven't run")
}

test "a quiet dead end goes stale, while the main that feeds it stays fresh" {
  var village = with_dead_end(quiet)
  village.run(3 * week)
  expect tap_age(village, 0) < day and not village.streets[0].record.is_flagged()
  expect 8 * day < tap_age(village, 1) < 10 * day and village.streets[1].record.is_flagged()
  expect village.ledger.used == 21 * 101 * 400 and village.ledger.unmet == 0
}

test "a street with no homes is never flagged, however old its water is" {
  var village = with_dead_end(Plan { homes: 0 })
  village.run(2 * week)
  expect village.mains.pipes[1].water.oldest() == 0 and village.mains.pipes[1].passed == 0
  expect village.streets[1].record.oldest_age is none and not village.streets[1].record.is_flagged()
}

test "homes that ask for more than the pump gives go short, and that's counted" {
  var village = with_dead_end(Plan { homes: 5000 })
  village.run(day)
  expect village.ledger.unmet > 0 and village.ledger.used + village.ledger.unmet == 5100 * 400
}

test "a street can't end at the tank or at another street's end" {
  var village = with_dead_end(quiet)
  expect village.lay(:end_of(0), :left, quiet) is none
  expect village.lay(:end_of(0), :down, quiet) == 2
  expect village.lay(:end_of(1), :down, quiet) == 3
  expect village.lay(:end_of(3), :left, quiet) is none
}
