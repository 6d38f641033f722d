// What README.md tells a newcomer to try. Change that page and these tests together.
import ./app { App }
import ./clock
import ./desk { Desk, right, shift_tab, shows, to_the_tank }
import ./look
import ./sample

const readme: [u8] = embed "../README.md"

fn is_in_readme(lines: [Str]) -> Bool {
  readme.contains("```\n{lines.map(line => "{line.trim_end()}").join("\n")}\n```")
}

test "the README's example runs as it's shown" {
  set_time_limit(120s)
  var desk = Desk.new(App.new(sample.lived_in()))
  expect is_in_readme(desk.screen().lines())

  desk.wait(1s)
  desk.press("byf ")
  desk.wait(17s)
  expect desk.flush_line().ends_with("but stale 3.0 d later.")
    and readme.contains(desk.flush_line())

  lower_levels = "c" + to_the_tank + "\t----\t----"
  for keys in ["by" + shift_tab + "+++++++", "cby+++", "cby\t---", lower_levels] {
    desk.press(keys)
    desk.trial()
  }

  expect is_in_readme(desk.press(right.repeat(9)).lines()[3..18])
}

test "the README's tour: a narrower pipe nearly clears the worst street, and a lower tank does" {
  var desk = Desk.new(App.new(sample.lived_in()))
  expect shows(desk.press("---"), "Hydrant, shut 177 L/min")
  desk.app.village.run(4 * clock.week)
  expect look.days_if_any(desk.app.village.streets[9].record.history.past_week().oldest_age)
    == "7.4 d"

  desk.press(to_the_tank + "\t----\t----")
  desk.app.village.run(4 * clock.week)
  record = desk.app.village.streets[9].record
  expect record.history.past_week().oldest_age is some(age) and age <= 7 * clock.day
  expect record.flushed_liters == 0
}
