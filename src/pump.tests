// The pump's reading and power cuts, as the trainee sees them.
import ./desk { escape, kept_sample, right, shows, to_the_tank, warnings }
import ./look

test "a pump that starts and stops within each minute isn't shown as off" {
  var desk = kept_sample()
  desk.press("o" + to_the_tank + ("-".repeat(20) + "\t").repeat(3))
  expect shows(desk.run_to("Mon 00:30"), "Pump 500 L/min")
  expect shows(desk.press("a" + right), "Pump 500 L/min")
  expect shows(desk.press("p"), "Pump no power")
  expect shows(desk.press("p"), "Pump off")
  expect shows(desk.run_to("Mon 00:31"), "Pump 500 L/min")
}

test "with the power cut the sample runs dry, and the pump starts again once it's back" {
  var desk = kept_sample()
  expect warnings(desk.screen()) == [] and desk.held_and_pumped() == (132_430, 1_163_378)
  expect warnings(desk.press("p")) == ["NO POWER"]
  expect shows(desk.press(to_the_tank), "Pump no power")
  expect shows(desk.run_to("Tue 00:00"), "Holds 86,030 L")
  expect warnings(desk.run_to("Wed 20:09")) == ["NO POWER"]
  screen = desk.run_to("Wed 20:10")
  expect warnings(screen) == ["TANK DRY"]
  expect shows(screen, "Holds 0 L") and shows(screen, "Pump no power")
  desk.run_to("Thu 00:00")
  balance = desk.press("r")
  expect shows(balance, "Homes went short by 6,770 L") and shows(balance, "Pumped in 1,163,378 L")

  desk.press("rp")
  expect warnings(desk.run_to("Thu 00:01")) == [] and desk.held_and_pumped() == (595, 1_163_978)
  desk.run_to("Fri 00:00")
  expect shows(desk.press("r"), "Homes went short by 6,770 L")
}

test "a cut ends a refill, and the pump then waits for the lower level" {
  var desk = kept_sample()
  desk.press("p" + to_the_tank)
  desk.run_to("Tue 00:00")
  desk.press("p")
  expect shows(desk.run_to("Tue 00:10"), "Pump 600 L/min")
  expect desk.held_and_pumped() == (91_943, 1_169_378)
  expect shows(desk.press("pp"), "Pump off")
  expect shows(desk.run_to("Tue 05:05"), "Pump off") and desk.held_and_pumped().1 == 1_169_378
  expect shows(desk.run_to("Tue 05:06"), "Pump 600 L/min") and desk.held_and_pumped().1 == 1_169_978
}

test "works lower the tank while the power is cut, and are made up once it's back" {
  var desk = kept_sample()
  expect shows(desk.press("p+"), "Pipe - 200 mm +") and desk.held_and_pumped().0 == 126_245
  expect shows(desk.press("sr"), "in the pipes 66,267 L")
  expect desk.held_and_pumped() == (122_711, 1_163_378)
  desk.press("rps")
  expect desk.held_and_pumped() == (122_711, 1_166_912)
}

test "works that the tank can't fill during a cut are refused, and the screen says why" {
  var desk = kept_sample()
  desk.press("p")
  desk.run_to("Wed 20:00")
  before = desk.app.village
  (keys, needed) = each(("s", "3,534 L"), ("+", "6,185 L"), ("\t+", "884 L"))
  held = look.liters(before.tank.water.liters)
  expect desk.press(keys)
    .contains("That takes {needed} to fill. The power is cut, and the tank holds {held}.")
  expect desk.app.village == before and desk.app.cursor == :end_of(9)
  expect desk.press("w").contains("can't form a loop")
}

test "a flush during a cut comes out of the tank" {
  var desk = kept_sample()
  desk.press("pf")
  screen = desk.run_to("Mon 00:10")
  expect screen.contains("Hydrant, shut") and screen.contains("Last flush: 10,000 L")
  expect desk.held_and_pumped() == (122_343, 1_163_378)
}

test "every page warns of a cut or a dry tank, and p only works on the map" {
  var desk = kept_sample()
  (time, warning) = each(("Mon 00:00", "NO POWER"), ("Thu 00:00", "TANK DRY"))
  desk.press("p")
  desk.run_to(time)
  for key in ["r", "c", "?", "b", "n"] {
    expect warnings(desk.press("{key}p")) == [warning] and not desk.app.village.tank.has_power
    expect warnings(desk.press(escape)) == [warning]
  }
}

test "going back undoes a cut, and starting over gives a village with power" {
  var desk = kept_sample()
  expect warnings(desk.press("p" + each("by", "nv", "nb"))) == []
  expect desk.app.village.tank.has_power
}
