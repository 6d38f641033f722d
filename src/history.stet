// The last few months at one place in the network, half a day at a time.
import json { Json }
import ./clock { hour, week }

pub const period_minutes = 12 * hour
pub const periods_per_week = week / period_minutes
pub const periods_kept = 20 * periods_per_week

pub data Period {
  // The age in minutes of the oldest water that was delivered, if any was.
  oldest_age: Size? = none,
  flushed_liters: Size = 0,
}

pub type History { pub readonly past: List<Period> = [], pub readonly current: Period = Period {} }

pub History is Json

pub fn History.new() -> History { History {} }

pub fn History.note_age(edit self, age: Size) {
  @current.oldest_age = max(age, @current.oldest_age else age)
}

pub fn History.note_flushed(edit self, liters: Size) { @current.flushed_liters += liters }

pub fn History.end_period(edit self) {
  @past.push(replace(edit @current, Period {}))
  if @past.size > periods_kept { @past.remove(0) }
}

// Sums up the seven days that ended at the last noon or midnight. It leaves out the period that's
// under way, so that a weekly flush is always counted exactly once.
pub fn History.past_week(self) -> Period {
  periods = @past.last_items(periods_per_week)
  Period {
    oldest_age: periods.filter_map(period => period.oldest_age).max(),
    flushed_liters: periods.sum(period => period.flushed_liters),
  }
}
