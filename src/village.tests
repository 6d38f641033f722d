import ./clock { day, week }
import ./flush { Flush }

// A small tank and a busy main, which feeds a dead end. The main is street 0, and the dead end 1.
fn with_dead_end(plan: Plan) -> Village {
  var village = Village.new(20_000, Levels { start: 50, stop: 100 })
  _ = village.lay(:tank, :right, Plan { homes: 100 })
  _ = village.lay(:end_of(0), :right, plan)
  village
}

// It holds 3,534 liters, and its one home takes nearly nine days to use that much.
const quiet = Plan { homes: 1 }

fn tap_age(village: Village, at: Size) -> Size {
  village.streets[at].record.tap_age else panic("its taps haven't run")
}

test "a quiet dead end goes stale, while the main that feeds it stays fresh" {
  var village = with_dead_end(quiet)
  village.run(3 * week)
  expect tap_age(village, 0) < day and not village.streets[0].record.is_flagged()
  expect 8 * day < tap_age(village, 1) < 10 * day and village.streets[1].record.is_flagged()
  expect village.ledger.used == 21 * 101 * 400 and village.ledger.unmet == 0
}

test "a street with no homes is never flagged, however old its water is" {
  var village = with_dead_end(Plan { homes: 0 })
  village.run(2 * week)
  expect village.mains.pipes[1].water.oldest() == 0 and village.mains.pipes[1].passed == 0
  expect village.streets[1].record.oldest_age is none and not village.streets[1].record.is_flagged()
}

test "homes that ask for more than the pump gives go short, and that's counted" {
  var village = with_dead_end(Plan { homes: 5000 })
  village.run(day)
  expect village.ledger.unmet > 0 and village.ledger.used + village.ledger.unmet == 5100 * 400
}

test "a street can't end at the tank or at another street's end" {
  var village = with_dead_end(quiet)
  expect village.lay(:end_of(0), :left, quiet) is none
  expect village.lay(:end_of(0), :down, quiet) == 2
  expect village.lay(:end_of(1), :down, quiet) == 3
  expect village.lay(:end_of(3), :left, quiet) is none
}

test "a narrower pipe freshens a dead end for good, for one draining" {
  var village = with_dead_end(quiet)
  village.run(2 * week)
  village.set_plan(1, Plan { ..quiet, diameter: :mm50 })
  expect village.ledger.drained == 3534 - 393 and village.streets[1].record.is_flagged()
  village.run(2 * week)
  expect tap_age(village, 1) < 2 * day and village.ledger.drained == 3534 - 393
}

test "lower refill levels send younger water from the tank" {
  var high = with_dead_end(quiet)
  high.resize_tank(200_000)
  var low = copy high
  high.set_tank_levels(Levels { start: 90, stop: 100 })
  low.set_tank_levels(Levels { start: 20, stop: 30 })
  high.run(2 * week)
  low.run(2 * week)
  expect tap_age(high, 0) > 4 * day and tap_age(low, 0) < 2 * day
}

test "a flag goes when the last home does, and stale water flags the street when one returns" {
  var village = with_dead_end(quiet)
  village.run(2 * week)
  village.set_plan(1, Plan { homes: 0 })
  expect not village.streets[1].record.is_flagged()
  village.set_plan(1, quiet)
  village.run(60)
  expect village.streets[1].record.is_flagged()
}

test "only a dead end can be dug up, and its water is counted as drained" {
  var village = with_dead_end(quiet)
  expect not village.dig_up(0) and village.streets.size == 2
  expect village.dig_up(1) and village.dig_up(0) and village.ledger.drained == 2 * 3534
  village.run(60)
  expect village.ledger.used == 0
}

test "a pipe that's larger than the whole tank can be filled" {
  var village = with_dead_end(quiet)
  village.set_plan(1, Plan { diameter: :mm300, meters: 5000 })
  expect village.mains.pipes[1].water.liters == 353_429 and village.tank.water.liters == 20_000
}

// The dead end has been stale for days, and it's eight in the morning.
fn gone_stale() -> Village {
  var village = with_dead_end(quiet)
  village.run(2 * week + 8 * 60)
  village
}

test "a dead end is freshened by its own hydrant, and not by one upstream" {
  var upstream = gone_stale(), full = gone_stale()
  upstream.set_hydrant(0, :flushing(10))
  full.set_hydrant(1, :flushing(4))
  upstream.run(30)
  full.run(30)
  expect upstream.ledger.flushed == 10_000 and upstream.streets[1].record.is_flagged()
  expect full.streets[1].record.flushed_liters == 4000 and tap_age(full, 1) < day
  expect full.streets[1].hydrant is :shut and full.streets[0].record.flushed_liters == 0
}

test "a flushed dead end is stale again in about a week" {
  var village = gone_stale()
  village.set_hydrant(1, :flushing(10))
  village.run(6 * day)
  expect not village.streets[1].record.is_flagged()
  village.run(day + 60)
  expect village.streets[1].record.is_flagged()
}

test "old water from a hydrant doesn't flag a street with no homes" {
  var village = with_dead_end(Plan { homes: 0 })
  village.run(2 * week)
  village.set_hydrant(1, :flushing(1))
  village.run(10)
  expect village.ledger.flushed == 1000 and village.streets[1].record.oldest_age is none
}

test "a routine flush keeps a dead end fresh, at a price" {
  var village = with_dead_end(Plan { ..quiet, flush_every: 3, flush_minutes: 5 })
  village.run(3 * week)
  expect village.streets[1].record.oldest_age is some(age) and 3 * day < age < 4 * day
  expect village.ledger.flushed == 7 * 5000
}

test "the narrowest pipe on the way limits a hydrant" {
  var village = with_dead_end(quiet)
  expect village.hydrant_flow(1) == 1000
  village.set_plan(0, Plan { diameter: :mm50 })
  expect village.hydrant_flow(1) == 177
}

test "a hydrant that's left open empties the tank, but the homes still get their water" {
  var village = with_dead_end(quiet)
  village.set_hydrant(1, :open)
  village.run(day)
  expect village.tank.water.liters == 0 and village.streets[1].hydrant is :open
  expect village.ledger.used == 101 * 400 and village.ledger.unmet == 0
}

fn last_flush(village: Village) -> Flush {
  village.streets[1].record.last_flush else panic("it hasn't been flushed")
}

test "a flush's record says what it cost, what it gained and how long that lasted" {
  var village = gone_stale()
  before = tap_age(village, 1)
  village.set_hydrant(1, :open)
  village.run(2)
  village.set_hydrant(1, :flushing(3))
  village.run(2)
  expect last_flush(village) == Flush { age_before: before, liters: 4000, outcome: :running }
  village.run(1)
  expect last_flush(village).outcome == :untested(village.now)
  village.run(day)
  expect last_flush(village).outcome is :holding(age, _) and age < day
  village.run(2 * week)
  expect last_flush(village).outcome is :wore_off(_, lasted) and 6 * day < lasted <= 7 * day
  expect last_flush(village).liters == 5000
}

test "a flush that's too short leaves the taps stale" {
  var village = with_dead_end(Plan { ..quiet, meters: 400 })
  village.run(4 * week)
  village.set_hydrant(1, :flushing(1))
  village.run(day)
  expect last_flush(village).outcome is :still_stale(age) and age > 2 * week
}
