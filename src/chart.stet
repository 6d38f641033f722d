// A bar chart of the oldest water in each half day, with the newest bar on the right.
import extra/tui { Frame }
import ./clock { Minute, day, week }
import ./history { History, period_minutes, periods_per_week }
import ./look

// The room on the left for the title and the scale.
const margin = 15

const week_mark = "┴wk "

// `title` has a line for each of the first rows.
pub fn draw(edit frame: Frame, title: [Str], history: History, now: Minute) {
  // The bars have all the rows above the axis.
  rows = frame.rows - 1
  if rows < 1 or frame.columns <= margin { return }

  periods = copy history.past.last_items(frame.columns - margin - 1) + [history.current]
  top = max(periods.filter_map(period => period.oldest_age).max() else 0, 1).round_up(week)
  for row, line in title.first_items(rows) { frame.put(0, row, line, look.muted) }
  frame.put(0, rows, "▲ flush", look.muted)
  frame.put(margin - 7, 0, "{top / day} d┐".pad_start(7), look.muted)
  for row in 1..rows { frame.put(margin - 1, row, "│", look.muted) }
  frame.put(margin - 2, rows, "0└" + "─".repeat(frame.columns - margin), look.muted)

  // Labels go first, so that a flush's mark is never hidden by one.
  first_period = now / period_minutes + 1 - periods.size
  first_column = frame.columns - periods.size
  for at in 0..periods.size {
    if (first_period + at) % periods_per_week != 0 { continue }
    frame.put(first_column + at, rows, week_mark, look.muted)

    // A number that lost a digit to the edge or a flush's mark would read as another week.
    number = "{(first_period + at) / periods_per_week + 1}"
    start = at + week_mark.char_count()
    end = start + number.size
    if end <= periods.size and periods[start..end].all(period => period.flushed_liters == 0) {
      frame.put(first_column + start, rows, number, look.muted)
    }
  }

  for at, period in periods {
    if period.flushed_liters > 0 { frame.put(first_column + at, rows, "▲", look.strong) }
    age = period.oldest_age else continue
    height = (age * 8 * rows).ceil_div(top)
    for level in 0..height.ceil_div(8) {
      frame.put(
        first_column + at,
        rows - 1 - level,
        look.eighths[min(height - 8 * level, 8)],
        look.age_style(age),
      )
    }
  }
}

test "each half day has a bar, and a flush has a mark" {
  var history = History.new(), frame = Frame.new((25, 3))
  for period in 0..16 {
    if period == 12 { history.note_flushed(1) }
    history.note_age(if period <= 12 { period * day } else { 2 * day })
    history.end_period()
  }

  draw(edit frame, ["Oldest"], history, 8 * day)
  expect frame.text().lines().map(line => "{line.trim_end()}")
    == ["Oldest    14 d┐ ▂▃▄▅▆", "              │██████▃▃▃", "▲ flush      0└─────▲─┴wk"]
}
