// The words and colors that every screen uses for ages, times and amounts.
import extra/tui { Style }
import ./clock { Minute, day, hour, week }
import ./record { stale_age }

pub const muted = Style { dim: true }
pub const strong = Style { bold: true }
pub const alarm = Style { color: :numbered(196), bold: true }

// A cell that's filled from the bottom by this many eighths.
pub const eighths = [" ", "▁", "▂", "▃", "▄", "▅", "▆", "▇", "█"]

// Water of up to `max_age` minutes has this color. The blues and greens end where stale begins.
pub table Band | max_age: Int    | label: Str | color: u8 {
  new          | 2 * day         | "2"        | 33
  young        | 3 * day         | "3"        | 39
  middling     | 4 * day         | "4"        | 44
  aging        | 5 * day         | "5"        | 42
  tired        | stale_age       | "7"        | 148
  stale        | 10 * day        | "10"       | 214
  staler       | 14 * day        | "14"       | 202
  foul         | 21 * day        | "21"       | 196
  forgotten    | Int.max_value() | "more"     | 163
}

pub fn Band.style(self) -> Style { Style { color: :numbered(@color) } }

pub fn age_style(age: Int) -> Style {
  band = Band.all.first_where(band => age <= band.max_age) else panic("the last band has no end")
  band.style()
}

// This rounds up, so that an age is never understated and stale water never reads as 7.0 days.
pub fn days(minutes: Size) -> Text {
  tenths = (minutes * 10).ceil_div(day)
  "{tenths / 10}.{tenths % 10} d"
}

pub fn days_if_any(minutes: Size?) -> Text {
  if minutes is some(age) { days(age) } else { "-" }
}

pub fn liters(count: Int) -> Text { "{count.with_commas()} L" }

const day_names = ["Mon", "Tue", "Wed", "Thu", "Fri", "Sat", "Sun"]

pub fn date(now: Minute) -> Text {
  time = "{(now % day / hour).zero_pad(2)}:{(now % hour).zero_pad(2)}"
  "Week {now / week + 1}, {day_names[now % week / day]} {time}"
}

expect days(0) == "0.0 d" and days(7 * day) == "7.0 d" and days(7 * day + 1) == "7.1 d"
expect date(0) == "Week 1, Mon 00:00" and date(2 * week - 1) == "Week 2, Sun 23:59"
expect age_style(7 * day) == Band.tired.style() and age_style(7 * day + 1) == Band.stale.style()
