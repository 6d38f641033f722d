import ./clock
import ./desk { Desk, down, escape, kept_sample, left, one_street, right, up }
import ./sample
import ./soundness
import ./street { Plan }

test "the clock runs at the speed that it shows, and stops while paused" {
  var desk = one_street()
  expect desk.wait(1s).contains("Week 1, Mon 06:00  6 hours/s")
  desk.press("]")
  expect desk.wait(1s).contains("Week 1, Tue 06:00  1 day/s")
  desk.press(" ")
  expect desk.wait(1s).contains("Week 1, Tue 06:00  PAUSED")
  desk.press(" ]]]")
  expect desk.wait(1s).contains("Week 2, Tue 06:00  1 week/s")
}

test "the clock waits while the help is open" {
  var desk = one_street()
  desk.press("?")
  expect desk.wait(1s).contains("Things to try") and desk.app.village.now == 0
  desk.press(escape)
  expect not desk.wait(1s).contains("Things to try") and desk.app.village.now == 360
}

test "the cursor starts on the worst street, and the arrows move it to the nearest junction" {
  var desk = Desk.new(App.new(sample.lived_in()))
  expect desk.screen().contains("2 flagged") and desk.app.cursor == :end_of(9)
  desk.press(right + down)
  expect desk.app.cursor == :end_of(9)
  desk.press(up + left)
  expect desk.app.cursor == :end_of(2)
  desk.press(down + left + left + left)
  expect desk.app.cursor is :tank
}

test "w, a, s and d sketch a branching network, and a loop is refused" {
  var desk = one_street()
  expect desk.press("dwa").contains("Mill Ln") and desk.app.village.streets.size == 4
  expect desk.press("s").contains("can't form a loop") and desk.app.village.streets.size == 4
  expect not desk.press(down).contains("can't form a loop")
  desk.press("s")
  expect desk.app.village.mains.pipes[4].feeder == :end_of(0)
}

test "x digs back along a dead end, and stops at a fork" {
  var desk = one_street()
  desk.press("ww" + down + down + "d" + left + up + up)
  expect desk.press("xxx").contains("Church St feeds other streets")
  expect desk.app.village.streets.map(street => street.name) == ["Church St", "Mill Ln"]
  expect desk.press(right + "xxx").contains("The tank can't be dug up")
  expect desk.app.village.streets.is_empty()
}

test "starting over asks first" {
  var desk = one_street()
  expect desk.press("n").contains("Start over?")
  expect not desk.press("x" + escape).contains("Start over?") and desk.app.village.streets.size == 1
  desk.press("nv")
  expect desk.app.village.streets.size == 12
  desk.press("nb")
  expect desk.app.village.streets.is_empty() and desk.app.village.now == 0
}

test "every part of the screen flags a street from its taps, and not from its pipe or its past" {
  (nowhere, everywhere) = (List.filled(4, false), List.filled(4, true))
  var desk = one_street(Plan { homes: 0, daily_liters_per_home: 50 })
  desk.app.village.run(8 * clock.day)
  expect desk.flags_shown() == nowhere

  // A home moves in, then uses nothing, and then draws again.
  desk.press("\t\t+")
  desk.wait(1s)
  expect desk.flags_shown() == everywhere
  desk.press("\t-")
  expect desk.flags_shown() == nowhere
  desk.press("+")
  desk.wait(1s)
  expect desk.flags_shown() == everywhere

  // It takes a long flush, since the tank's water is as old.
  desk.app.village.set_hydrant(0, :flushing(200))
  desk.wait(1s)
  expect desk.flags_shown() == nowhere
}

test "at 80 by 24, the keys for keeping and trials are on the map and in the help" {
  var desk = kept_sample()
  expect desk.screen().contains("k keep  b go back  t trial  c compare trials")
  expect desk.screen().contains("Hydrant, shut")
  screen = desk.press("?")
  expect help.lines().all(line => screen.contains(line)) and screen.contains("esc back")
}

test "at 80 by 24, the key for the power is on the map and in the help" {
  var desk = kept_sample()
  expect desk.screen()
    .contains("f flush  o open/shut  p power  space pause  [] speed  r report  ? help  q quit")
  expect desk.press("?").contains("p cuts the pump's power or restores it")
}

test "any keys on a screen of any size leave a sound village, with the cursor on a junction" (
  choices: List<u8>,
  columns: u8,
  rows: u8,
) {
  var desk = one_street()
  desk.session.resize((Int(columns), Int(rows % 64)))
  for choice in choices.first_items(60) {
    events = desk.session.active_events()
    desk.session.send_event(events[choice % events.size])
    desk.wait(100ms)
    village = desk.app.village
    expect village.junction_at(village.place_of(desk.app.cursor)) == desk.app.cursor
    expect soundness.is_sound(village)
  }
}
