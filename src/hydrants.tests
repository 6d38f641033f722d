// Opening and shutting hydrants: what that does to the clock, and the flow that the panel shows.
import ./clock
import ./desk { dry_sample, kept_sample, left, one_street, shows }
import ./street { Plan }

test "a hydrant that's opened by hand runs until it's shut, at any speed" {
  var desk = one_street()
  desk.press("o]]]")
  expect desk.wait(1s).contains("TANK DRY") and desk.screen().contains("1 day/s")
  desk.press("o")
  flushed = desk.app.village.ledger.flushed
  expect not desk.wait(1s).contains("TANK DRY") and desk.app.village.ledger.flushed == flushed
  expect desk.press(left + "f").contains("The tank has no hydrant")
}

test "a flush stays in slow motion when a second hydrant is opened and shut" {
  var desk = one_street()
  desk.press("fdoo")
  expect desk.wait(1s).contains("3 min/s") and desk.app.village.streets[0].hydrant is :flushing(_)
}

test "a hydrant that was opened before going back doesn't slow the kept village's routine flush" {
  var desk = one_street(Plan { flush_every: 1 })
  desk.app.village.run(9 * clock.hour + 1)
  expect desk.press("kf").contains("3 min/s")
  expect desk.press("by ").contains("6 hours/s") and desk.screen().contains("≈OPEN≈")
}

test "a hydrant that has just been opened shows no flow until a minute has run" {
  (start, flow) = each((dry_sample(), "0"), (kept_sample(), "1,000"))
  var desk = start
  expect shows(desk.press("f"), "Hydrant, OPEN -│")
  desk.app.village.step()
  expect shows(desk.screen(), "Hydrant, OPEN {flow} L/min")
  expect shows(desk.press("oo"), "Hydrant, OPEN -│")
}

test "the screen doesn't promise a hydrant more than a dry tank gives it" {
  var desk = one_street(Plan { homes: 0 })
  desk.press("o")
  desk.app.village.run(clock.day)
  expect shows(desk.screen(), "Hydrant, OPEN 600 L/min")
  expect desk.press("d").contains("Press f to throw away up to 10,000 L, and see what that buys.")
}

test "an open hydrant's flow on the panel is what its street's flushed total just rose by" (
  diameter: street.Diameter,
  homes: u16,
  has_rival: Bool,
  minutes: u8,
) {
  var desk = one_street(Plan { diameter, homes: homes % 8000 })
  desk.app.village.resize_tank(10_000)
  desk.press(if has_rival { "do" + left + "o" } else { "o" })
  desk.app.village.run(minutes)
  before = desk.app.village.streets[0].record.flushed_liters
  desk.app.village.step()
  liters = desk.app.village.streets[0].record.flushed_liters - before
  expect shows(desk.screen(), "Hydrant, OPEN {liters.with_commas()} L/min")
}
