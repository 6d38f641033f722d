// What came out at the end of one street, in a minute or in some weeks.
import ./clock { Minute }
import ./record { stale_age }
import ./water { Water }

pub data Tally {
  tap_liters: Size = 0,
  // Those of the taps' liters that were stale, each by its own age.
  stale_liters: Size = 0,
  // The age in minutes of the oldest liter at the taps, if they ran.
  oldest_age: Size? = none,
  flushed_liters: Size = 0,
}

// It's true to a minute in which the taps gave liters that were pumped at these times. It spells
// out seven days, so that it checks `stale_age` too.
pub spec fn Tally.counts(self, liters: [Int], now: Minute) -> Bool {
  @tap_liters == liters.size
    and @stale_liters == liters.count(pumped_at => pumped_at < now - 7 * 24 * 60)
    and if @oldest_age is some(age) {
      liters.has(now - age) and every pumped_at in liters { now - pumped_at <= age }
    } else {
      liters.size == 0
    }
}

pub fn Tally.of_minute(taps: Water, flushed_liters: Size, now: Minute) -> Tally {
  claim result.counts(taps.each_liter(), now) and result.flushed_liters == flushed_liters

  pumped_at = taps.oldest() else return Tally { flushed_liters }
  Tally {
    tap_liters: taps.liters,
    stale_liters: taps.liters_pumped_before(now - stale_age),
    oldest_age: now - pumped_at,
    flushed_liters,
  }
}

pub spec fn is_sum(sum: Tally, a: Tally, b: Tally) -> Bool {
  sum.tap_liters == a.tap_liters + b.tap_liters
    and sum.stale_liters == a.stale_liters + b.stale_liters
    and (sum.oldest_age else -1) == max(a.oldest_age else -1, b.oldest_age else -1)
    and sum.flushed_liters == a.flushed_liters + b.flushed_liters
}

pub fn Tally.add(edit self, other: Tally) {
  claim is_sum(self, old self, other)

  @tap_liters += other.tap_liters
  @stale_liters += other.stale_liters
  if other.oldest_age is some(age) { @oldest_age = max(age, @oldest_age else age) }
  @flushed_liters += other.flushed_liters
}

// Returns none if no tap ran.
pub fn Tally.stale_percent(self) -> Int? {
  claim (result is none) == (@tap_liters == 0)
  claim if result is some(percent) {
    (percent - 1) * @tap_liters < 100 * @stale_liters <= percent * @tap_liters
  }

  // Even one stale liter shows.
  claim if result == 0 { @stale_liters == 0 }

  if @tap_liters == 0 { none } else { (100 * @stale_liters).ceil_div(@tap_liters) }
}

test "a liter is stale by its own age, whatever comes with it" {
  var taps = Water.fresh(2, 0)
  taps.pour(Water.fresh(5, 1))
  expect Tally.of_minute(taps, 9, stale_age + 1)
    == Tally { tap_liters: 7, stale_liters: 2, oldest_age: stale_age + 1, flushed_liters: 9 }
}
