import ./desk { kept_sample, left, one_street, shift_tab, shows, to_the_tank }
import ./street { Plan }

test "Tab goes through a street's settings, and - and + change them" {
  var desk = one_street()
  screen = desk.press("-\t++\t-\t=\t-\t+++")
  expect desk.app.village.streets[0].plan == Plan {
    diameter: :mm100,
    meters: 300,
    homes: 3,
    daily_liters_per_home: 450,
    flush_minutes: 9,
    flush_every: 3,
  }

  expect shows(screen, "Routine flush - every 3 d +") and shows(screen, "Pipe holds 2,356 L")
  expect shows(screen, "Drawn beyond 1,350 L/day") and shows(screen, "Used up in 1.8 d")
  expect shows(desk.press("\t"), "Pipe - 100 mm +")
  expect shows(desk.press(shift_tab), "Routine flush - every 3 d +")
}

test "a street's settings stop at their ends" {
  var desk = one_street()
  screen = desk.press(("-".repeat(20) + "\t").repeat(6))
  expect desk.app.village.streets[0].plan
    == Plan { diameter: :mm25, meters: 50, homes: 0, daily_liters_per_home: 0, flush_minutes: 1 }
  expect shows(screen, "Used up in never")
  expect shows(desk.press("+".repeat(20)), "Pipe - 300 mm +")
}

test "the tank's levels can't cross, and it can't shrink to nothing" {
  var desk = one_street()
  desk.press(left)
  expect shows(desk.press("-".repeat(30)), "Size - 10,000 L +")
  expect shows(desk.press("\t" + "+".repeat(30)), "Refill from - 85% +")
  expect shows(desk.press("\t" + "+".repeat(30)), "Refill up to - 100% +")
  expect shows(desk.press("-".repeat(30)), "Refill up to - 90% +")
  expect shows(desk.press("\t\t" + "-".repeat(30)), "Refill from - 0% +")
}

test "the tank's readings leave out a hydrant that has just been opened" {
  var desk = kept_sample()
  screen = desk.press(each("", "o") + to_the_tank)
  expect shows(screen, "Holds 132,430 L") and shows(screen, "Level 88%")
  expect shows(screen, "Homes draw 46,400 L/day") and shows(screen, "Used up in 2.9 d")
  expect shows(screen, "Oldest water 2.1 d") and shows(screen, "Pump 600 L/min")
}

test "a blank sheet's tank is never used up, and its pump is off" {
  var desk = kept_sample()
  screen = desk.press("nb ")
  expect shows(screen, "Homes draw 0 L/day") and shows(screen, "Used up in never")
  expect shows(screen, "Pump off")
}
