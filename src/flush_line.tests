import ./app { App }
import ./clock
import ./desk {
  Desk, down, dry_sample, flushed_sample, kept_sample, left, one_street, right, shift_tab, up,
}
import ./sample
import ./street { Plan }
import ./village_file

const quarry_flush = "Last flush: 10,000 L. Taps 16.0 d → 5.1 d"

test "a flush runs in slow motion, and then the screen follows what it bought" {
  var desk = Desk.new(App.new(sample.lived_in()))
  expect desk.screen().contains("Press f to throw away up to 10,000 L")
  desk.press("f")

  // The beat that was already due comes after 100 ms, and four slow ones follow it.
  screen = desk.wait(1500ms)
  expect screen.contains("3 min/s") and screen.contains("≈OPEN≈")
  expect screen.contains("Flushing: 5,000 L thrown away so far.")
  expect desk.wait(4s).contains("6 hours/s")

  // The flush pulls in Mill Ln's water, which is far from new itself.
  expect desk.screen().contains("Last flush: 10,000 L. Taps 16.0 d → 5.1 d")
  expect desk.screen().contains("and not stale") and desk.screen().contains("1 flagged")
  expect desk.wait(16s).contains("but stale 3.0 d later") and desk.screen().contains("2 flagged")
}

test "the screen says so when a flush leaves the taps stale" {
  var desk = one_street(Plan { flush_minutes: 1 })
  desk.app.village.run(8 * clock.day)
  desk.press("f")
  expect desk.wait(1s).contains("Last flush: 1,000 L. Taps 8.0 d → 8.1 d, which is stale.")
}

test "a flush gets no credit for the weeks when nobody drew water" {
  var desk = one_street(Plan { homes: 1, flush_minutes: 1 })
  desk.press("f")
  expect desk.wait(1s).contains("and not stale")
  desk.press("\t\t-")
  desk.app.village.run(4 * clock.week)
  expect not desk.screen().contains("d later")
  desk.press("+")
  expect not desk.wait(1s).contains("d later")
  expect desk.screen().contains("Last flush: 1,000 L. Taps - → 0.1 d, and then out of use.")
}

test "a flush of an empty street isn't judged by the water that a home gets weeks later" {
  var desk = one_street(Plan { homes: 0, flush_minutes: 1 })
  desk.press("f")
  desk.app.village.run(4 * clock.week)
  desk.press("\t\t+")
  expect desk.wait(1s).contains("Last flush: 1,000 L. No tap was in use to show what it bought.")
  expect desk.screen().contains("1 flagged")
}

test "a flush gets no credit for a later change to its own pipe, or to one that feeds it" {
  var desk = flushed_sample("Mon 01:00")
  desk.press(each("---", "\t+", "-+", up + "-" + down))
  expect desk.flush_line() == "{quarry_flush}, and then a pipe was changed."
  desk.run_to_week(12)
  expect desk.flush_line() == "{quarry_flush}, and then a pipe was changed."
}

test "a flush is still judged after works on another branch, and its verdict outlasts later ones" {
  var desk = flushed_sample("Mon 01:00")
  expect desk.press(left + "-").contains("Elm Close")
  desk.press(right)
  desk.run_to_week(5)
  expect desk.flush_line() == "{quarry_flush}, but stale 3.0 d later."
  desk.press("-p")
  desk.run_to_week(6)
  expect desk.flush_line() == "{quarry_flush}, but stale 3.0 d later."
}

test "a pipe that's changed before any tap has run leaves a flush unjudged" {
  var desk = flushed_sample("Mon 00:10")
  desk.press("-")
  for time in ["Mon 00:10", "Mon 01:00"] {
    desk.run_to(time)
    expect desk.flush_line()
      == "Last flush: 10,000 L. A pipe was changed before it could be judged."
  }
}

test "a flush is still judged after works while it ran, and keys that change no pipe" {
  var desk = one_street(Plan { diameter: :mm200, meters: 2000, flush_minutes: 1 })
  desk.press("f+")
  desk.app.village.resize_tank(2000)
  desk.app.village.run(clock.hour)
  expect desk.press("+p\t+").contains("That takes 3,534 L to fill.")
  desk.press("\t+\t+\t+\t+pd" + left)
  expect desk.flush_line() == "Last flush: 1,000 L. Taps - → 0.1 d, and not stale 0.1 d later."
}

test "a flush gets no credit once a cut has emptied the tank" {
  var desk = kept_sample()
  desk.press("pf")
  expect desk.run_to("Wed 00:00").contains("{quarry_flush}, and not stale 2.0 d later.")
  expect desk.run_to("Wed 17:01").contains("{quarry_flush}, and not stale 2.8 d later.")
  desk.run_to("Wed 17:02")
  expect desk.flush_line() == "{quarry_flush}, and then the tank ran dry."
  desk.press("p-")
  desk.run_to_week(6)
  desk.app.village = village_file.decode(village_file.encode(desk.app.village))
  expect desk.flush_line() == "{quarry_flush}, and then the tank ran dry."
}

test "a flush is still judged after a cut that the tank outlasts" {
  var desk = kept_sample()
  desk.press("pf")
  desk.run_to("Tue 00:00")
  desk.press("p")
  desk.run_to_week(5)
  expect desk.flush_line() == "{quarry_flush}, but stale 3.0 d later."
}

test "a flush whose last minute empties the tank is left unjudged" {
  var desk = one_street(Plan { homes: 1, flush_minutes: 2 })
  desk.app.village.resize_tank(2000)
  desk.press("pf")
  desk.app.village.run(2)
  expect desk.flush_line() == "Last flush: 2,000 L. The tank ran dry before it could be judged."
}

// An earlier version kept this after the next test's keys. Don't write it again.
const out_of_use_file: [u8] = embed "out_of_use.village"

test "the first reason to stop judging a flush stands, also in a file that was kept earlier" {
  var desk = flushed_sample("Mon 01:00")
  desk.press("\t\t--" + shift_tab.repeat(2) + "-\t\t++")
  expect desk.flush_line() == "{quarry_flush}, and then out of use."

  reopened = village_file.decode(out_of_use_file)
  expect reopened == desk.app.village
  desk.app.village = reopened
  expect desk.flush_line() == "{quarry_flush}, and then out of use."
  desk.run_to_week(5)
  expect desk.flush_line() == "{quarry_flush}, and then out of use."
}

test "opening and shutting a hydrant while paused leaves the last flush as it was" {
  var desk = flushed_sample("Mon 01:00")
  expect desk.press("o").contains("Flushing: 0 L thrown away so far.")
  desk.press("o")
  expect desk.flush_line() == "{quarry_flush}, and not stale 0.1 d later."
  desk.run_to_week(5)
  for keys in ["", "-", "oo"] {
    desk.press(keys)
    expect desk.flush_line() == "{quarry_flush}, but stale 3.0 d later."
  }
}

test "an opening that gives no water doesn't hide works from the last flush" {
  var desk = flushed_sample("Mon 01:00")
  desk.press("o-o")
  expect desk.flush_line() == "{quarry_flush}, and then a pipe was changed."
}

test "ten minutes of an open hydrant on a dry tank aren't a flush" {
  var desk = dry_sample()
  desk.press("f")
  expect desk.run_to("Thu 00:10").contains("Hydrant, shut")
  expect desk.flush_line().starts_with("Never flushed.")
}
