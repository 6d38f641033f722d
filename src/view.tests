import ./clock
import ./desk {
  Desk, down, escape, kept_sample, left, one_street, right, shift_tab, shows, to_the_tank, up,
}
import ./sample
import ./soundness
import ./street { Plan }

test "the clock runs at the speed that it shows, and stops while paused" {
  var desk = one_street()
  expect desk.wait(1s).contains("Week 1, Mon 06:00  6 hours/s")
  desk.press("]")
  expect desk.wait(1s).contains("Week 1, Tue 06:00  1 day/s")
  desk.press(" ")
  expect desk.wait(1s).contains("Week 1, Tue 06:00  PAUSED")
  desk.press(" ]]]")
  expect desk.wait(1s).contains("Week 2, Tue 06:00  1 week/s")
}

test "the cursor starts on the worst street, and the arrows move it to the nearest junction" {
  var desk = Desk.new(App.new(sample.lived_in()))
  expect desk.screen().contains("2 flagged") and desk.app.cursor == :end_of(9)
  desk.press(right + down)
  expect desk.app.cursor == :end_of(9)
  desk.press(up + left)
  expect desk.app.cursor == :end_of(2)
  desk.press(down + left + left + left)
  expect desk.app.cursor is :tank
}

test "Tab goes through a street's settings, and - and + change them" {
  var desk = one_street()
  screen = desk.press("-\t++\t-\t=\t-\t+++")
  expect desk.app.village.streets[0].plan == Plan {
    diameter: :mm100,
    meters: 300,
    homes: 3,
    daily_liters_per_home: 450,
    flush_minutes: 9,
    flush_every: 3,
  }

  expect shows(screen, "Routine flush - every 3 d +") and shows(screen, "Pipe holds 2,356 L")
  expect shows(screen, "Drawn beyond 1,350 L/day") and shows(screen, "Used up in 1.8 d")
  expect shows(desk.press("\t"), "Pipe - 100 mm +")
  expect shows(desk.press(shift_tab), "Routine flush - every 3 d +")
}

test "a street's settings stop at their ends" {
  var desk = one_street()
  screen = desk.press(("-".repeat(20) + "\t").repeat(6))
  expect desk.app.village.streets[0].plan
    == Plan { diameter: :mm25, meters: 50, homes: 0, daily_liters_per_home: 0, flush_minutes: 1 }
  expect shows(screen, "Used up in never")
  expect shows(desk.press("+".repeat(20)), "Pipe - 300 mm +")
}

test "the tank's levels can't cross, and it can't shrink to nothing" {
  var desk = one_street()
  desk.press(left)
  expect shows(desk.press("-".repeat(30)), "Size - 10,000 L +")
  expect shows(desk.press("\t" + "+".repeat(30)), "Refill from - 85% +")
  expect shows(desk.press("\t" + "+".repeat(30)), "Refill up to - 100% +")
  expect shows(desk.press("-".repeat(30)), "Refill up to - 90% +")
  expect shows(desk.press("\t\t" + "-".repeat(30)), "Refill from - 0% +")
}

test "w, a, s and d sketch a branching network, and a loop is refused" {
  var desk = one_street()
  expect desk.press("dwa").contains("Mill Ln") and desk.app.village.streets.size == 4
  expect desk.press("s").contains("can't form a loop") and desk.app.village.streets.size == 4
  expect not desk.press(down).contains("can't form a loop")
  desk.press("s")
  expect desk.app.village.mains.pipes[4].feeder == :end_of(0)
}

test "x digs back along a dead end, and stops at a fork" {
  var desk = one_street()
  desk.press("ww" + down + down + "d" + left + up + up)
  expect desk.press("xxx").contains("Church St feeds other streets")
  expect desk.app.village.streets.map(street => street.name) == ["Church St", "Mill Ln"]
  expect desk.press(right + "xxx").contains("The tank can't be dug up")
  expect desk.app.village.streets.is_empty()
}

test "starting over asks first" {
  var desk = one_street()
  expect desk.press("n").contains("Start over?")
  expect not desk.press("x" + escape).contains("Start over?") and desk.app.village.streets.size == 1
  desk.press("nv")
  expect desk.app.village.streets.size == 12
  desk.press("nb")
  expect desk.app.village.streets.is_empty() and desk.app.village.now == 0
}

test "every part of the screen flags a street from its taps, and not from its pipe or its past" {
  (nowhere, everywhere) = (List.filled(4, false), List.filled(4, true))
  var desk = one_street(Plan { homes: 0, daily_liters_per_home: 50 })
  desk.app.village.run(8 * clock.day)
  expect desk.flags_shown() == nowhere

  // A home moves in, then uses nothing, and then draws again.
  desk.press("\t\t+")
  desk.wait(1s)
  expect desk.flags_shown() == everywhere
  desk.press("\t-")
  expect desk.flags_shown() == nowhere
  desk.press("+")
  desk.wait(1s)
  expect desk.flags_shown() == everywhere

  // It takes a long flush, since the tank's water is as old.
  desk.app.village.set_hydrant(0, :flushing(200))
  desk.wait(1s)
  expect desk.flags_shown() == nowhere
}

test "the clock waits while the help is open" {
  var desk = one_street()
  desk.press("?")
  expect desk.wait(1s).contains("Things to try") and desk.app.village.now == 0
  desk.press(escape)
  expect not desk.wait(1s).contains("Things to try") and desk.app.village.now == 360
}

test "any keys on a screen of any size leave a sound village, with the cursor on a junction" (
  choices: List<u8>,
  columns: u8,
  rows: u8,
) {
  var desk = one_street()
  desk.session.resize((Int(columns), Int(rows % 64)))
  for choice in choices.first_items(60) {
    events = desk.session.active_events()
    desk.session.send_event(events[choice % events.size])
    desk.wait(100ms)
    village = desk.app.village
    expect village.junction_at(village.place_of(desk.app.cursor)) == desk.app.cursor
    expect soundness.is_sound(village)
  }
}

test "the README's tour: a narrower pipe nearly clears the worst street, and a lower tank does" {
  var desk = Desk.new(App.new(sample.lived_in()))
  expect shows(desk.press("---"), "Hydrant, shut 177 L/min")
  desk.app.village.run(4 * clock.week)
  expect look.days_if_any(desk.app.village.streets[9].record.history.past_week().oldest_age)
    == "7.4 d"

  desk.press(to_the_tank + "\t----\t----")
  desk.app.village.run(4 * clock.week)
  record = desk.app.village.streets[9].record
  expect record.history.past_week().oldest_age is some(age) and age <= 7 * clock.day
  expect record.flushed_liters == 0
}

test "at 80 by 24, the keys for keeping and trials are on the map and in the help" {
  var desk = kept_sample()
  expect desk.screen().contains("k keep  b go back  t trial  c compare trials")
  expect desk.screen().contains("Hydrant, shut")
  screen = desk.press("?")
  expect help.lines().all(line => screen.contains(line)) and screen.contains("esc back")
}

test "at 80 by 24, the key for the power is on the map and in the help" {
  var desk = kept_sample()
  expect desk.screen()
    .contains("f flush  o open/shut  p power  space pause  [] speed  r report  ? help  q quit")
  expect desk.press("?").contains("p cuts the pump's power or restores it")
}
