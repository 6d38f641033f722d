import ./clock { day, week }
import ./flush { Flush }
import ./look

// A small tank and a busy main, which feeds a dead end. The main is street 0, and the dead end 1.
fn with_dead_end(plan: Plan) -> Village {
  var village = Village.new(20_000, Levels { start: 50, stop: 100 })
  _ = village.lay(:tank, :right, Plan { homes: 100 })
  _ = village.lay(:end_of(0), :right, plan)
  village
}

// It holds 3,534 liters, and its one home takes nearly nine days to use that much.
const quiet = Plan { homes: 1 }

fn tap_age(village: Village, at: Size) -> Size {
  village.streets[at].record.tap_age else panic("its taps haven't run")
}

test "a quiet dead end goes stale, while the main that feeds it stays fresh" {
  var village = with_dead_end(quiet)
  village.run(3 * week)
  expect tap_age(village, 0) < day and not village.streets[0].record.is_flagged()
  expect 8 * day < tap_age(village, 1) < 10 * day and village.streets[1].record.is_flagged()
  expect village.ledger.used == 21 * 101 * 400 and village.ledger.unmet == 0
}

test "running for a while is the same as stepping through each minute" {
  var ran = with_dead_end(Plan { ..quiet, flush_every: 1 })
  var stepped = copy ran
  ran.run(day + 1)
  for _ in 0..=day { stepped.step() }
  expect ran == stepped
}

test "a street with no homes is never flagged, however old its water is" {
  var village = with_dead_end(Plan { homes: 0 })
  village.run(2 * week)
  expect village.mains.pipes[1].water.oldest() == 0 and village.mains.pipes[1].passed == 0
  expect village.streets[1].record.oldest_age is none and not village.streets[1].record.is_flagged()
}

test "homes that ask for more than the pump gives go short, and that's counted" {
  var village = with_dead_end(Plan { homes: 5000 })
  village.run(day)
  expect village.ledger.unmet > 0 and village.ledger.used + village.ledger.unmet == 5100 * 400
}

test "a small street gets its part of a long shortage, whether it was laid first or last" {
  var village = Village.new(10_000, Levels { start: 60, stop: 90 })
  _ = village.lay(:tank, :right, quiet)
  _ = village.lay(:tank, :left, Plan { homes: 30_000 })
  _ = village.lay(:tank, :up, quiet)
  village.run(8 * day)

  // The pump meets 7.2% of the demand, which is 230 of a quiet street's 3,200 liters.
  for at in [0, 2] {
    expect 200 <= village.mains.pipes[at].passed <= 260
    expect village.streets[at].record.is_flagged()
  }
}

// `step` claims fair shares to within a liter a minute, and this is about how those errors add up.
// If rounding favors nobody, they grow like the square root of the liters or the minutes, whichever
// are fewer. If it favors somebody, they grow in step with them.
test "rounding favors no street over the days of a shortage" (
  homes: [u8; 4],
  crowded_at: u8,
  crowd: u16,
) {
  var village = Village.new(1000, Levels { start: 60, stop: 90 })
  for at, few in homes {
    count = if at == crowded_at % 4 { 3000 + Int(crowd) } else { few % 16 + 1 }
    _ = village.lay(:tank, Direction.all[at], Plan { homes: count })
  }

  var exact = [0.0; 4]
  for now in 0..2 * day {
    wanted = village.streets.map(street => street.taps_want(now))
    used_before = village.ledger.used
    village.step()
    part = F64(village.ledger.used - used_before) / F64(wanted.sum())
    for at, liters in wanted { exact[at] += part * F64(liters) }
  }

  for at, share in exact {
    given = village.mains.pipes[at].passed
    expect (F64(given) - share).abs() <= 5.0 + 5.0 * min(share, F64(2 * day) / 4.0).sqrt()
  }
}

test "a street can't end at the tank or at another street's end" {
  var village = with_dead_end(quiet)
  expect village.lay(:end_of(0), :left, quiet) is none
  expect village.lay(:end_of(0), :down, quiet) == 2
  expect village.lay(:end_of(1), :down, quiet) == 3
  expect village.lay(:end_of(3), :left, quiet) is none
}

test "a narrower pipe freshens a dead end for good, for one draining" {
  var village = with_dead_end(quiet)
  village.run(2 * week)
  village.set_plan(1, Plan { ..quiet, diameter: :mm50 })
  expect village.ledger.drained == 3534 - 393 and village.streets[1].record.is_flagged()
  village.run(2 * week)
  expect tap_age(village, 1) < 2 * day and village.ledger.drained == 3534 - 393
}

test "lower refill levels send younger water from the tank" {
  var high = with_dead_end(quiet)
  high.resize_tank(200_000)
  var low = copy high
  high.set_tank_levels(Levels { start: 90, stop: 100 })
  low.set_tank_levels(Levels { start: 20, stop: 30 })
  high.run(2 * week)
  low.run(2 * week)
  expect tap_age(high, 0) > 4 * day and tap_age(low, 0) < 2 * day
}

test "a street that stops using water loses its flag until it starts again, but not its record" {
  var village = with_dead_end(quiet)
  village.run(2 * week)
  oldest_age = village.streets[1].record.oldest_age else panic("its taps have run")
  village.set_plan(1, each(Plan { homes: 0 }, Plan { ..quiet, daily_liters_per_home: 0 }))
  expect not village.streets[1].record.is_flagged()
  expect village.streets[1].record.oldest_age == oldest_age
  village.set_plan(1, quiet)
  village.run(60)
  expect village.streets[1].record.is_flagged()
}

test "only a dead end can be dug up, and its water is counted as drained" {
  var village = with_dead_end(quiet)
  expect not village.dig_up(0) and village.streets.size == 2
  expect village.dig_up(1) and village.dig_up(0) and village.ledger.drained == 2 * 3534
  village.run(60)
  expect village.ledger.used == 0
}

test "what doesn't fit in a smaller tank is drained for works, and not used or flushed" {
  var village = with_dead_end(quiet)
  village.resize_tank(15_000)
  expect village.ledger == Ledger { pumped: 20_000 + 2 * 3534, drained: 5000 }
}

test "a pipe that's larger than the whole tank can be filled" {
  var village = with_dead_end(quiet)
  village.set_plan(1, Plan { diameter: :mm300, meters: 5000 })
  expect village.mains.pipes[1].water.liters == 353_429 and village.tank.water.liters == 20_000
}

test "with no power, works can take the tank's last liter, but not one more" {
  var village = with_dead_end(quiet)
  village.set_power(false)
  var lower = copy village
  village.resize_tank(3534)
  lower.resize_tank(3533)

  before = lower
  longer = Plan { ..quiet, meters: 400 }
  expect lower.lay(:tank, :up, quiet) fails TankTooLow { needed: 3534, held: 3533 }
  expect lower.set_plan(1, longer) fails TankTooLow { needed: 3535, held: 3533 }
  expect lower.lay(:tank, :right, quiet) is none and lower == before

  expect village.lay(:tank, :up, quiet) == 2 and village.tank.water.liters == 0
  expect village.ledger.pumped == 20_000 + 2 * 3534
}

test "with no power and a dry tank, works that need no water still go ahead" {
  var village = with_dead_end(quiet)
  village.set_power(false)
  village.run(day)
  village.set_plan(0, Plan { homes: 3 })
  village.set_plan(1, Plan { ..quiet, diameter: :mm50 })
  expect village.streets[0].plan.homes == 3 and village.ledger.drained == 3534 - 393
  expect village.dig_up(1) and village.tank.water.liters == 0
}

// The dead end has been stale for days, and it's eight in the morning.
fn gone_stale() -> Village {
  var village = with_dead_end(quiet)
  village.run(2 * week + 8 * 60)
  village
}

test "a dead end is freshened by its own hydrant, and not by one upstream" {
  var upstream = gone_stale(), full = gone_stale()
  upstream.set_hydrant(0, :flushing(10))
  full.set_hydrant(1, :flushing(4))
  upstream.run(30)
  full.run(30)
  expect upstream.ledger.flushed == 10_000 and upstream.streets[1].record.is_flagged()
  expect full.streets[1].record.flushed_liters == 4000 and tap_age(full, 1) < day
  expect full.streets[1].hydrant is :shut and full.streets[0].record.flushed_liters == 0
}

test "a flushed dead end is stale again in about a week" {
  var village = gone_stale()
  village.set_hydrant(1, :flushing(10))
  village.run(6 * day)
  expect not village.streets[1].record.is_flagged()
  village.run(day + 60)
  expect village.streets[1].record.is_flagged()
}

test "old water from a hydrant doesn't flag a street with no homes" {
  var village = with_dead_end(Plan { homes: 0 })
  village.run(2 * week)
  village.set_hydrant(1, :flushing(1))
  village.run(10)
  expect village.ledger.flushed == 1000 and village.streets[1].record.oldest_age is none
}

test "a routine flush keeps a dead end fresh, at a price" {
  var village = with_dead_end(Plan { ..quiet, flush_every: 3, flush_minutes: 5 })
  village.run(3 * week)
  expect village.streets[1].record.oldest_age is some(age) and 3 * day < age < 4 * day
  expect village.ledger.flushed == 7 * 5000
}

test "a routine flush starts at 09:00 on every nth day, counted from the model's first" {
  var village = with_dead_end(quiet), running_at = List<Int>()
  village.run(day)
  village.set_plan(1, Plan { ..quiet, flush_every: 3, flush_minutes: 2 })
  for now in day..week {
    before = village.ledger.flushed
    village.step()
    if village.ledger.flushed > before { running_at.push(now) }
  }

  expect running_at.map(now => look.date(now))
    == ["Week 1, Thu 09:00", "Week 1, Thu 09:01", "Week 1, Sun 09:00", "Week 1, Sun 09:01"]
}

test "a routine flush leaves alone a hydrant that's open already" {
  var village = with_dead_end(Plan { ..quiet, flush_every: 1, flush_minutes: 2 })
  (opened, later) = each((Hydrant.open, Hydrant.open), (:flushing(30), :flushing(20)))
  village.run(9 * 60 - 1)
  village.set_hydrant(1, opened)
  village.run(10)
  expect village.streets[1].hydrant == later
}

test "the narrowest pipe on the way limits a hydrant" {
  var village = with_dead_end(quiet)
  expect village.hydrant_flow(1) == 1000
  village.set_plan(0, Plan { diameter: :mm50 })
  expect village.hydrant_flow(1) == 177
}

test "a hydrant that's left open empties the tank, but the homes still get their water" {
  var village = with_dead_end(quiet)
  village.set_hydrant(1, :open)
  village.run(day)
  expect village.tank.water.liters == 0 and village.streets[1].hydrant is :open
  expect village.ledger.used == 101 * 400 and village.ledger.unmet == 0
}

fn last_flush(village: Village) -> Flush {
  village.streets[1].record.last_flush else panic("it hasn't been flushed")
}

test "a flush's record says what it cost, what it gained and how long that lasted" {
  var village = gone_stale()
  before = tap_age(village, 1)
  village.set_hydrant(1, :open)
  village.run(2)
  village.set_hydrant(1, :flushing(3))
  village.run(2)
  expect last_flush(village) == Flush { age_before: before, liters: 4000, outcome: :running }
  village.run(1)
  expect last_flush(village).outcome == :untested(village.now)
  village.run(day)
  expect last_flush(village).outcome is :holding(age, _) and age < day
  village.run(2 * week)
  expect last_flush(village).outcome is :wore_off(_, lasted) and 6 * day < lasted <= 7 * day
  expect last_flush(village).liters == 5000
}

test "a flush that's too short leaves the taps stale" {
  var village = with_dead_end(Plan { ..quiet, meters: 400 })
  village.run(4 * week)
  village.set_hydrant(1, :flushing(1))
  village.run(day)
  expect last_flush(village).outcome is :still_stale(age) and age > 2 * week
}

type Work =
  | lay(from: u8, Direction)
  | replan(at: u8, diameter: street.Diameter, meters: u8, homes: u8)
  | dig_up(u8)
  | set_hydrant(at: u8, Hydrant)
  | resize_tank(u16)
  | set_levels(Levels)
  | run(u8)

fn carry_out(edit village: Village, work: Work) {
  count = village.streets.size
  match work {
    :lay(from, direction) => {
      at = from % (count + 1)
      _ = village.lay(if at == count { :tank } else { :end_of(at) }, direction, Plan {})
    }
    :replan(at, diameter, meters, homes) => if count > 0 {
      village.set_plan(at % count, Plan { diameter, meters, homes })
    }
    :dig_up(at) => if count > 0 { _ = village.dig_up(at % count) }
    :set_hydrant(at, hydrant) => if count > 0 { village.set_hydrant(at % count, hydrant) }
    :resize_tank(capacity) => village.resize_tank(capacity)
    :set_levels(levels) => village.set_tank_levels(levels)
    :run(minutes) => village.run(minutes)
  }
}

test "whatever is done, each pipe is full and joins neighbors, and the books agree" (
  works: List<Work>,
) {
  var village = with_dead_end(quiet), flushed_by_gone_streets = 0
  for work in works.first_items(40) {
    flushed_before = village.streets.sum(street => street.record.flushed_liters)
    carry_out(edit village, work)
    flushed = village.streets.sum(street => street.record.flushed_liters)
    if work is :dig_up(_) { flushed_by_gone_streets += flushed_before - flushed }
    expect village.ledger.flushed == flushed + flushed_by_gone_streets

    for at, pipe in village.mains.pipes {
      street = village.streets[at]
      expect pipe.water.liters == street.plan.liters_held()
      expect Direction.all.any(way => village.place_of(pipe.feeder).next(way) == street.place)
      expect village.junction_at(street.place) == :end_of(at)
    }
  }
}

// The model is a row of streets that keeps every liter by itself, as the minute it was pumped. It
// shares only the daily pattern of use with the code. A 25 mm pipe's hydrant draws 44 liters a
// minute, so the pump always keeps up.
test "the records agree with a model of single liters" (sizes: List<(u8, u8)>, opened: List<u8>) {
  var village = Village.new(1000, Levels { start: 40, stop: 90 })
  plans = sizes.first_items(4)
    .map(((meters, homes)) => Plan { diameter: :mm25, meters: Int(meters) + 5, homes: homes % 64 })
  for at, plan in plans {
    _ = village.lay(if at == 0 { :tank } else { :end_of(at - 1) }, :right, plan)
  }

  var tank = List.filled(900, 0), is_pumping = false
  var pipes = plans.map(plan => List.filled(plan.liters_held(), 0))
  var oldest = plans.map(_ => -1), flushed = plans.map(_ => 0)
  for now in 0..120 {
    open_at = Int(opened.get(now / 10) else 255) % 8
    for at in 0..plans.size {
      village.set_hydrant(at, if at == open_at { :open } else { :shut })
    }

    village.step()

    is_pumping = is_pumping or tank.size <= 400
    if is_pumping { tank.grow_by(min(600, 900 - tank.size), now) }
    is_pumping = is_pumping and tank.size < 900

    // The farthest street's share is at the front of what flows, and a street's taps come before
    // its hydrant.
    for at in reverse 0..plans.size {
      tap_liters = demand.liters_due(plans[at].homes * 400, now)
      for liter in 0..tap_liters + if at == open_at { 44 } else { 0 } {
        var pumped_at = tank.remove(0)
        for pipe in 0..=at {
          pipes[pipe].push(pumped_at)
          pumped_at = pipes[pipe].remove(0)
        }

        if liter < tap_liters {
          oldest[at] = max(oldest[at], now - pumped_at)
        } else {
          flushed[at] += 1
        }

        if liter == 0 and tap_liters > 0 {
          expect village.streets[at].record.tap_age == now - pumped_at
        }
      }
    }
  }

  expect village.streets.map(street => street.record.oldest_age else -1) == oldest
  expect village.streets.map(street => Int(street.record.flushed_liters)) == flushed
  expect village.tank.water.liters == tank.size
}
