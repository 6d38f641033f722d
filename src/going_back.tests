// Keeping a village and going back to it, within one run. src/keeping.tests covers its file.
import ./clock
import ./desk { escape, kept_sample, one_street, shows }
import ./sample

test "b asks, and then y undoes a remedy and the week that followed it" {
  var desk = kept_sample()
  expect desk.screen().contains("only until you quit")
  desk.press("---f ")
  desk.app.village.run(clock.week)
  changed = desk.app.village
  expect desk.press("b").contains("The kept village is at Week 4, Mon 00:00.")
  desk.wait(1s)
  expect not desk.press(escape).contains("Go back?")
  expect desk.app.village == changed and not desk.app.is_paused

  screen = desk.press("by")
  expect screen.contains("Week 4, Mon 00:00  PAUSED") and screen.contains("Quarry Rd")
  expect shows(screen, "Pipe - 150 mm +") and shows(screen, "At the taps 16.0 d")
  balance = desk.press("r")
  expect shows(balance, "Pumped in 1,163,378 L") and shows(balance, "+ flushed 0 L")
  expect shows(balance, "+ drained for works 0 L") and desk.app.village == sample.lived_in()
}

test "the kept village is the first until k replaces it, and starting over leaves it alone" {
  var desk = one_street()
  first = desk.app.village
  desk.press("ddnvby")
  expect desk.app.village == first
  desk.press("sfk")
  second = desk.app.village
  desk.press("xbynbby")
  expect desk.app.village == second and second != first
}

test "going back leaves the cursor at its place on the map, or else on the tank" {
  var desk = kept_sample()
  desk.press("xs")
  expect desk.app.cursor == :end_of(11)
  desk.press("by")
  expect desk.app.cursor == :end_of(9)
  desk.press("sby")
  expect desk.app.cursor is :tank
}
