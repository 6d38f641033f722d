import ./clock { day, week }
import ./desk { down, flushed_sample, kept_sample, left, one_street, shows }
import ./sample
import ./street { Plan }

// The figures in the balance, in the order they're printed.
fn figures(village: Village) -> List<Int> {
  lines = of(village).text().cut_text("\n\n").1 else panic("there's no balance")
  lines.lines().map(line => {
    words = line.words().list()
    words[words.size - 2].replace(",", "").to_int() else panic("there's no figure in {line}")
  })
}

test "a street's row has its oldest water, and what was thrown away to freshen it" {
  var village = sample.blank()
  _ = village.lay(:tank, :right, Plan { homes: 0 })
  _ = village.lay(:tank, :left, Plan { homes: 1 })
  village.set_hydrant(0, :flushing(2))
  village.run(week)
  village.set_hydrant(0, :flushing(3))
  village.run(day)

  // Nothing but the water that was there at the start has reached a tap.
  expect of(village).text().lines()[..4] == [
    "                  At taps    Oldest,  Oldest,   Flushed,  Flushed,",
    "Street     Homes      now  past week     ever  past week    in all",
    "Church St      0        -          -        -    3,000 L   5,000 L",
    "High St        1    8.0 d      8.0 d    8.0 d        0 L       0 L STALE",
  ]
}

test "the oldest water ever is remembered after a street has been freshened" {
  var village = sample.lived_in()
  village.set_plan(9, Plan { diameter: :mm25, homes: 40 })
  village.run(2 * week)
  row = of(village).lines[9]
  ages = row.text.words().filter_map(word => word.to_float())
  expect not row.is_flagged and ages[1] <= ages[2] < 7.0 and ages[3] > 16.0
}

test "the printed balance adds up, even after a flushed street is dug up" {
  var village = sample.lived_in()
  village.set_hydrant(9, :flushing(7))
  village.set_hydrant(10, :flushing(2))
  village.run(day)
  _ = village.dig_up(9)
  printed = figures(village)
  expect printed[1..5] == [22 * 116 * 400, 2000, 7000, 7952]
  expect printed.size == 7 and printed[0] == printed[1..].sum()
}

test "the report says so if homes went short" {
  var village = sample.blank()
  _ = village.lay(:tank, :right, Plan { homes: 5000 })
  expect not of(village).text().contains("went short")
  village.run(day)
  expect figures(village).last() == 5000 * 400 - village.ledger.used
}

test "r shows the report while the clock runs, and a long one scrolls" {
  var desk = one_street()
  expect desk.press("r").contains("Pumped in")
  expect shows(desk.wait(4s), "Church St 4 1.0 d 1.0 d 1.0 d 0 L 0 L")
  expect desk.press("r").contains("Pipe holds")
  expect not desk.press("d".repeat(30) + "r").contains("Pumped in")
  expect desk.press(down.repeat(30)).contains("in the pipes")
}

test "a flag and a large flushed total both fit in the report at 80 columns" {
  set_time_limit(120s)
  var desk = one_street()
  desk.press("d".repeat(30) + left.repeat(40) + "ao")
  desk.app.village.run(18 * week)
  flushed = look.liters(desk.app.village.ledger.flushed)
  screen = desk.press("r" + down.repeat(40))
  expect screen.contains("0 L STALE") and screen.count(flushed) == 2
}

test "dry taps go on showing their last age, and keep their flag" {
  var desk = kept_sample()
  desk.press("p")
  desk.run_to_week(6)
  screen = desk.press("r")
  expect shows(screen, "Church St 14 2.9 d - 3.3 d 0 L 0 L")
  expect shows(screen, "Quarry Rd 2 15.9 d - 16.1 d 0 L 0 L STALE")
  expect shows(screen, "Homes went short by 517,170 L")
}

test "a flush is in the past week's column only from the next noon or midnight" {
  var desk = flushed_sample("Mon 01:00")
  expect shows(desk.press("r"), "Quarry Rd 2 5.1 d 16.1 d 16.1 d 0 L 10,000 L")
  expect shows(desk.run_to("Mon 12:00"), "Quarry Rd 2 5.6 d 16.1 d 16.1 d 10,000 L 10,000 L")
}
