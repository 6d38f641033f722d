import ./desk {
  down, escape, kept_sample, left, one_street, right, shift_tab, shows, to_the_tank, warnings,
}
import ./sample

test "a trial measures the sample, and leaves it as it was" {
  var desk = kept_sample()
  expect shows(desk.trial(), "1 60% 90% 2 44,800 L 4% 0 L 0 L")
  expect desk.screen().contains("Quarry Rd")
  expect shows(desk.screen(), "1 150 mm 10 min never 16.1 d 100% 0 L")
  expect desk.press(right).contains("Elm Close") and shows(desk.screen(), "never 9.8 d 100% 0 L")
  expect desk.press(right).contains("Farm Track") and shows(desk.screen(), "never - - 0 L")
  expect desk.press(right).contains("Farm Track")
  expect desk.press("c").contains("lay pipe") and desk.app.village == sample.lived_in()
  expect desk.press("c").contains("Quarry Rd")
  expect desk.press("c" + to_the_tank + "c").contains("Church St") and desk.app.cursor is :tank
  expect desk.press(left + right).contains("High St")
}

test "three remedies are compared from the same kept village" {
  var desk = kept_sample()
  for remedy in [shift_tab + "+++++++", "cby+++", "cby\t---"] {
    desk.press(remedy)
    desk.trial()
  }

  screen = desk.screen()
  expect shows(screen, "1 60% 90% 2 36,424 L 3% 40,000 L 0 L")
  expect shows(screen, "2 60% 90% 1 22,400 L 2% 90,000 L 0 L")
  expect shows(screen, "3 60% 90% 2 26,600 L 3% 0 L 0 L")
  expect shows(screen, "1 150 mm 10 min every 7 d 10.5 d 63% 40,000 L")
  expect shows(screen, "2 150 mm 10 min every 3 d 7.0 d 0% 90,000 L")
  expect shows(screen, "3 50 mm 10 min never 7.4 d 19% 0 L")
}

test "a rarer routine costs more if more of its flushes fall in the last four weeks" {
  var desk = kept_sample()
  desk.press(shift_tab + "+".repeat(16))
  desk.trial()
  desk.press("c+")
  screen = desk.trial()
  expect shows(screen, "1 60% 90% 2 41,050 L 4% 10,000 L 0 L")
  expect shows(screen, "2 60% 90% 2 40,480 L 4% 20,000 L 0 L")
  expect shows(screen, "1 150 mm 10 min every 16 d 15.9 d 84% 10,000 L")
  expect shows(screen, "2 150 mm 10 min every 17 d 16.1 d 81% 20,000 L")
}

test "in a trial, one flush wears off, and an open hydrant stays open" {
  var desk = kept_sample()
  desk.press("f")
  expect shows(desk.trial(), "1 60% 90% 2 44,800 L 4% 0 L 0 L")
  desk.press("cbyo")
  expect shows(desk.trial(), "2 60% 90% 0 0 L 0% 22,892,800 L 0 L")
  expect shows(desk.press("cr"), "+ flushed 0 L")
}

test "a trial's copy stays without power for all eight weeks" {
  var desk = kept_sample()
  desk.press("p")
  expect shows(desk.trial(), "1 60% 90% 0 0 L - 0 L 1,299,200 L")
  expect warnings(desk.press("c")) == ["NO POWER"]
  expect desk.held_and_pumped() == (132_430, 1_163_378)
}

test "a trial's row has its own refill levels, and what homes went short in its last four weeks" {
  var desk = one_street(Plan { homes: 30_000 })
  desk.press(left + "\t-\t+")

  // Even at night they want more than the pump gives, so it's 28 × (12,000,000 - 864,000).
  expect shows(desk.trial(), "1 55% 95% 0 0 L 0% 0 L 311,808,000 L")
  expect shows(desk.press("cbyc"), "1 55% 95%")
}

test "trials match a street by its place, and not by its name or when it was laid" {
  var desk = one_street(Plan { diameter: :mm40 })
  desk.trial()
  desk.press("cxw" + down + "d")
  expect desk.press("c").contains("Market St") and shows(desk.screen(), "1 40 mm")
  expect desk.press(left).contains("High St") and shows(desk.screen(), "1 not laid")
}

test "the latest six trials are listed, until starting over clears them" {
  set_time_limit(120s)
  var desk = kept_sample()
  desk.press("x")
  expect shows(desk.trial(), "1 60% 90% 1 22,400 L 2% 0 L 0 L")
  expect desk.press("cby" + down + "kc").contains("Quarry Rd")
    and shows(desk.screen(), "1 not laid")
  for _ in 0..6 {
    desk.press("c")
    desk.trial()
  }

  rows = desk.screen().lines().filter(line => line.contains("60%")).map(line => "{line[..1]}")
  expect rows == ["2", "3", "4", "5", "6", "7"]
  expect shows(desk.screen(), "7 150 mm 10 min never 16.1 d 100% 0 L")
  expect desk.screen().contains("q quit") and not desk.screen().contains("…")

  desk.press("cnb")
  expect shows(desk.trial(), "1 60% 90% 0 0 L - 0 L 0 L") and desk.screen().count("60%") == 1
  expect not desk.press(left + right).contains("Pipe")
  desk.press("cby")
  expect desk.app.village == sample.lived_in()
}

test "the clock stops during a trial and on its page, and then goes on" {
  var desk = one_street()
  desk.trial()
  desk.wait(1s)
  expect desk.app.village.now == 0
  desk.press(escape)
  expect desk.wait(1s).contains("Week 1, Mon 06:00")
}

test "a running trial ignores the map's keys, and Esc abandons it with no row or number" {
  var desk = one_street()
  before = desk.app.village
  desk.press("txfdkbynbtc")
  expect desk.wait(1s).contains("A trial is running")
  expect not desk.press(escape).contains("A trial is running") and desk.app.village == before
  expect desk.press("c").contains("No trials yet. On the map, press t")
  desk.press("c")
  expect shows(desk.trial(), "1 60% 90%")
}
