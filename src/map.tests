import ./clock { day }
import ./sample
import ./street { Plan }

fn drawn(village: Village, cursor: Junction, size: (Int, Int)) -> Frame {
  var frame = Frame.new(size)
  draw(edit frame, village, cursor)
  frame
}

// One home, at the end of a pipe that holds 3,534 liters.
fn one_street() -> Village {
  var village = sample.blank()
  _ = village.lay(:tank, :right, Plan { homes: 1 })
  village
}

test "the arrow in a pipe moves with the water, and a stale street is marked" {
  var village = one_street()
  expect drawn(village, :tank, (30, 6)).text().contains("▶■■■■■■●")
  village.run(4 * day)
  expect drawn(village, :tank, (30, 6)).text().contains("■■■▶■■■●")
  village.run(4 * day)
  expect drawn(village, :tank, (30, 6)).text().contains("■■■■■■▶!")
}

test "fresh water shows at the near end of a pipe, behind the old" {
  var village = one_street()
  village.run(8 * day)
  village.resize_tank(1000)
  village.set_hydrant(0, :flushing(3))
  village.run(3)
  pipe =
    drawn(village, :tank, (30, 6)).runs().flat_map(row => row.filter(run => run.text.contains("■")))
  expect pipe.map(run => run.style) == [look.Band.new.style(), look.Band.stale.style()]
}

test "a village that's larger than the screen scrolls to the cursor" {
  var village = sample.blank(), end = Junction.tank
  for _ in 0..12 {
    end = :end_of(village.lay(end, :left, Plan {}) else panic("there's room"))
  }

  expect drawn(village, :tank, (40, 6)).text().contains("Tank")
  expect drawn(village, :end_of(5), (40, 6)).text().contains("Bridge")
  expect drawn(village, end, (40, 6)).text().contains("Farm")
  expect not drawn(village, end, (40, 6)).text().contains("Tank")
}
