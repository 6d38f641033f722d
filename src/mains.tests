// A trunk of 10 liters that feeds two branches of 4. All of its water was pumped at minute 0.
fn fork() -> Mains {
  var mains = Mains.new()
  for (feeder, liters) in [(Junction.tank, 10), (:end_of(0), 4), (:end_of(0), 4)] {
    mains.lay(feeder)
    mains.widen(mains.pipes.size - 1, Water.fresh(liters, 0))
  }

  mains
}

test "a branch that nobody draws from stands still while the trunk turns over" {
  var mains = fork()
  outflows = mains.advance(Water.fresh(100, 7), [0, 100, 0])
  expect mains.pipes.map(pipe => pipe.water)
    == [Water.fresh(10, 7), Water.fresh(4, 7), Water.fresh(4, 0)]
  expect outflows.map(water => water.liters) == [0, 100, 0]
}

test "new water arrives only after all that was ahead of it" {
  var mains = fork()
  expect mains.advance(Water.fresh(14, 7), [0, 0, 14])[2] == Water.fresh(14, 0)
  expect mains.advance(Water.fresh(1, 8), [0, 0, 1])[2] == Water.fresh(1, 7)
}

test "a wider pipe fills from its feeder, and not straight from the tank" {
  var mains = fork()
  mains.widen(1, Water.fresh(10, 7))
  expect mains.pipes[0].water == Water.fresh(10, 7) and mains.pipes[1].water == Water.fresh(14, 0)
}

test "digging up a dead end leaves the other pipes joined as they were" {
  var mains = fork()
  mains.lay(:end_of(2))
  expect not mains.is_dead_end(2)
  expect mains.dig_up(1).liters == 4
  expect mains.route_to(:end_of(2)) == [2, 1, 0]
}

// The model keeps every liter by itself, and finds each pipe's flow by walking up from each draw.
test "the mains agree with a model of single liters" (
  layout: List<(u8, u8)>,
  minutes: List<List<u8>>,
) {
  var mains = Mains.new(), feeders = List<Int>(), model = List<List<Int>>()
  for at, (choice, size) in layout.first_items(8) {
    feeder = choice % (at + 1) - 1
    liters = Int(size % 16) + 1
    mains.lay(if feeder < 0 { :tank } else { :end_of(feeder) })
    mains.widen(at, Water.fresh(liters, 0))
    feeders.push(feeder)
    model.push(List.filled(liters, 0))
  }

  for now, choices in minutes.first_items(20) {
    draws = List.filled_by(model.size, at => Size((choices.get(at) else 0) % 12))
    outflows = mains.advance(Water.fresh(draws.sum(), now), draws)

    var flows = List.filled(model.size, 0), ends = List.filled(model.size, List<Int>())
    for at, liters in draws {
      var pipe = at
      while pipe >= 0 {
        flows[pipe] += liters
        pipe = feeders[pipe]
      }
    }

    for at, feeder in feeders {
      for _ in 0..flows[at] {
        model[at].push(if feeder < 0 { now } else { ends[feeder].remove(0) })
        ends[at].push(model[at].remove(0))
      }
    }

    expect outflows.map(water => liter_by_liter(water)) == ends
    expect mains.pipes.map(pipe => liter_by_liter(pipe.water)) == model
  }
}

fn liter_by_liter(take water: Water) -> List<Int> {
  var times = List<Int>()
  while water.liters > 0 {
    times.push(water.draw(1).oldest() else panic("it's one liter"))
  }

  times
}
