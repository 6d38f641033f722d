import json
import ./app { App }
import ./clock { day }
import ./desk { Desk, escape, kept_sample, left, right, to_the_tank }
import ./sample
import ./street { Plan }

fn drawn(village: Village, cursor: Junction, size: (Int, Int)) -> Frame {
  var frame = Frame.new(size)
  draw(edit frame, village, cursor)
  frame
}

// One home, at the end of a pipe that holds 3,534 liters.
fn one_street() -> Village {
  var village = sample.blank()
  _ = village.lay(:tank, :right, Plan { homes: 1 })
  village
}

test "the arrow in a pipe moves with the water, and a stale street is marked" {
  var village = one_street()
  expect drawn(village, :tank, (30, 6)).text().contains("▶■■■■■■●")
  village.run(4 * day)
  expect drawn(village, :tank, (30, 6)).text().contains("■■■▶■■■●")
  village.run(4 * day)
  expect drawn(village, :tank, (30, 6)).text().contains("■■■■■■▶!")
}

test "fresh water shows at the near end of a pipe, behind the old" {
  var village = one_street()
  village.run(8 * day)
  village.resize_tank(1000)
  village.set_hydrant(0, :flushing(3))
  village.run(3)
  pipe =
    drawn(village, :tank, (30, 6)).runs().flat_map(row => row.filter(run => run.text.contains("■")))
  expect pipe.map(run => run.style) == [look.Band.new.style(), look.Band.stale.style()]
}

test "a village that's larger than the screen scrolls to the cursor" {
  var village = sample.blank(), end = Junction.tank
  for _ in 0..12 {
    end = :end_of(village.lay(end, :left, Plan {}) else panic("there's room"))
  }

  expect drawn(village, :tank, (40, 6)).text().contains("Tank")
  expect drawn(village, :end_of(5), (40, 6)).text().contains("Bridge")
  expect drawn(village, end, (40, 6)).text().contains("Farm")
  expect not drawn(village, end, (40, 6)).text().contains("Tank")
}

test "the map's left edge doesn't make 16.0 d read as 6.0 d" {
  var desk = kept_sample()
  desk.press("ddddd" + left.repeat(3))
  expect desk.ages_on_map() == ["6.1 d"]
}

test "the map's right edge doesn't make 16.0 d read as 1" {
  var desk = kept_sample()
  desk.press(to_the_tank + "aa" + right.repeat(3))
  expect desk.ages_on_map().last_items(3) == ["6.1 d", "4.1 d", "9.1 d"]
}

test "the tank doesn't make 1050.1 d read as 050.1 d" {
  set_time_limit(120s)
  var desk = kept_sample()
  desk.press("p")
  desk.run_to_week(154)
  desk.press("p")
  desk.app.village.run(3)
  ages = desk.app.village.streets.map(street => look.days_if_any(street.record.tap_age))
  expect ages[0] == "1050.1 d" and desk.ages_on_map().all(shown => ages.has(shown))
  expect desk.ages_on_map().has(ages[1]) and ages[1].size == 8
}

test "a dialog doesn't cover the end of an age" {
  var desk = kept_sample()
  desk.press("ddddd" + left.repeat(5))
  ages = desk.app.village.streets.map(street => look.days_if_any(street.record.tap_age))
  desk.press("b")
  expect desk.ages_on_map().filter(shown => not ages.has(shown)) == []
}

test "a dialog doesn't make the panel's 16.0 d read as 6.0 d" {
  var desk = kept_sample()
  screen = desk.press(each("b", "n", "t"))
  expect screen.count("6.0 d") == screen.count("16.0 d")
}

// Every street has the same age, so that a piece of one can't pass for another's.
test "every age on the map is whole, whatever the village, the screen's size or the dialog" (
  moves: List<(Direction, Bool)>,
  digits: u8,
  columns: u8,
  rows: u8,
) {
  age = Int(10).pow(digits % 9) * day
  blank = json.encode(sample.blank()).replace(`"now":0`, "\"now\":{age}")
  var desk = Desk.new(App.new(json.decode_saved<Village>(blank)))
  desk.press(" dds")
  for (direction, lays) in moves.first_items(30) {
    if lays { desk.app.lay(direction) } else { desk.app.move_cursor(direction) }
  }

  for at in 0..desk.app.village.streets.size { desk.app.village.set_plan(at, Plan { homes: 100 }) }
  desk.app.village.step()
  expect desk.app.village.streets.all(street => street.record.tap_age == age)

  for size in [(80, 24), (Int(columns), Int(rows % 64))] {
    desk.session.resize(size)
    has_room = size.0 >= 80 and size.1 >= 24 and age < 1000 * day
    if has_room and desk.app.cursor is not :tank { expect not desk.ages_on_map().is_empty() }
    for dialog in ["", "b", "n", "?", "t"] {
      desk.press(dialog)
      expect desk.ages_on_map().filter(shown => shown != look.days(age)) == []
      desk.press(escape)
    }
  }
}
