// What README.md tells a newcomer to try. Change that page and these tests together.
import ./app { App }
import ./clock
import ./desk { Desk, shows, to_the_tank }
import ./look
import ./sample

test "the README's tour: a narrower pipe nearly clears the worst street, and a lower tank does" {
  var desk = Desk.new(App.new(sample.lived_in()))
  expect shows(desk.press("---"), "Hydrant, shut 177 L/min")
  desk.app.village.run(4 * clock.week)
  expect look.days_if_any(desk.app.village.streets[9].record.history.past_week().oldest_age)
    == "7.4 d"

  desk.press(to_the_tank + "\t----\t----")
  desk.app.village.run(4 * clock.week)
  record = desk.app.village.streets[9].record
  expect record.history.past_week().oldest_age is some(age) and age <= 7 * clock.day
  expect record.flushed_liters == 0
}
