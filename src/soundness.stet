// What's true of every village that the trainee can make, beyond what its types claim. One that
// comes from a file has to be checked for it.
import ./clock { Minute }
import ./flush { Flush }
import ./grid { Direction, Place }
import ./history { History, Period, period_minutes, periods_kept }
import ./record { Record }
import ./street { Street }
import ./tank { Tank, pump_liters_per_minute }
import ./village { Village }
import ./water { Water }

pub fn is_sound(village: Village) -> Bool {
  is_countable(village)
    and is_on_the_grid(village)
    and is_named_in_order(village)
    and is_water_in_order(village)
    and is_pump_reading_possible(village.tank)
    and is_history_within(village.tank_history, village.now, village.now)
    and village.streets.all(street => understates_nothing(street.record, village.now))
    and village.streets.all(street => is_hydrant_as_recorded(street))
}

// Past these, the model's arithmetic would soon overflow.
const max_setting = 100_000_000
const max_amount = 1_000_000_000_000
const max_total = 1 << 55

fn is_countable(village: Village) -> Bool {
  plans = village.streets.map(street => street.plan)
  plans.all(plan => {
    settings = [
      plan.meters,
      plan.homes,
      plan.daily_liters_per_home,
      plan.flush_minutes,
      plan.flush_every else 1,
    ]
    settings.all(setting => setting <= max_setting)
  })
    and plans.sum(plan => i128(plan.daily_liters())) <= max_amount
    and 0 < village.tank.capacity <= max_amount
    and max(village.now, village.streets_laid) <= max_amount
    and max(village.ledger.pumped, village.ledger.unmet) <= max_total
    and village.mains.pipes.all(pipe => pipe.passed <= village.ledger.pumped)
}

// Each street joins neighboring places, and none ends at another junction.
fn is_on_the_grid(village: Village) -> Bool {
  var taken = Set<Place>.of([village.place_of(:tank)])
  for at, street in village.streets {
    start = village.place_of(village.mains.pipes[at].feeder)
    if taken.has(street.place) or not Direction.all.any(way => start.next(way) == street.place) {
      return false
    }

    taken.add(street.place)
  }

  true
}

// So no two streets share a name, now or when more are laid.
fn is_named_in_order(village: Village) -> Bool {
  var next = 0
  for street in village.streets {
    number = street.number() else return false
    if not (next <= number < village.streets_laid) { return false }
    next = number + 1
  }

  true
}

// No liter overtakes another, so water only gets older from the pump to the end of each branch.
fn is_water_in_order(village: Village) -> Bool {
  tank_outlet = oldest_in_order(village.tank.water, village.now) else return false
  var outlets = List<Minute>()
  for pipe in village.mains.pipes {
    inlet = if pipe.feeder is :end_of(feeder) { outlets[feeder] } else { tank_outlet }
    outlets.push(oldest_in_order(pipe.water, inlet) else return false)
  }

  true
}

// Returns when the liter at the outlet was pumped, or none if any is younger than one behind it.
// The liter that's next to come in was pumped at `inlet`.
fn oldest_in_order(water: Water, inlet: Minute) -> Minute? {
  times = water.pump_times() + [inlet]
  if times.is_sorted() { times[0] } else { none }
}

// The pump gives no more than its rate, and nothing without power.
fn is_pump_reading_possible(tank: Tank) -> Bool {
  tank.last_delivery() <= if tank.has_power { pump_liters_per_minute } else { 0 }
}

// An open hydrant has an opening until it gives water, and a running flush from then on. A shut one
// has neither.
fn is_hydrant_as_recorded(street: Street) -> Bool {
  is_opening = street.record.opening is not none
  is_flushing = street.record.last_flush?.outcome is some(:running)
  if street.hydrant is :shut { not (is_opening or is_flushing) } else { is_opening != is_flushing }
}

// The report's oldest age and flushed total are no less than what the street's chart, its hydrant
// or its last flush shows, and no age or time is more than the clock allows.
fn understates_nothing(record: Record, now: Minute) -> Bool {
  oldest = record.oldest_age else -1
  oldest <= now
    and is_history_within(record.history, oldest, now)
    and periods(record.history).sum(period => i128(period.flushed_liters)) <= record.flushed_liters
    and (record.hydrant_liters else 0) <= record.flushed_liters
    and (record.opening?.age_before else -1) <= oldest
    and if record.last_flush is some(last) {
      last.liters <= record.flushed_liters and is_flush_within(last, oldest, now)
    } else {
      record.flushed_liters == 0
    }
}

fn is_history_within(history: History, oldest: Int, now: Minute) -> Bool {
  history.past.size <= min(now / period_minutes, periods_kept)
    and periods(history).all(period => (period.oldest_age else -1) <= oldest)
}

fn periods(history: History) -> List<Period> { history.past + [history.current] }

fn is_flush_within(flush: Flush, oldest: Int, now: Minute) -> Bool {
  (flush.age_before else -1) <= oldest and match flush.outcome {
    :running | :interrupted(none, _) => true
    :untested(time) => time <= now
    :still_stale(age) | :interrupted(some(age), _) => age <= oldest
    :holding(age, time) | :wore_off(age, time) => age <= oldest and time <= now
  }
}
