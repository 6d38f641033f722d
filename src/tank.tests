fn half_to_full() -> Tank { Tank.new(2000, Levels { start: 50, stop: 100 }, 0) }

test "the pump waits for the lower level, and then runs up to the upper one" {
  var tank = half_to_full()
  _ = tank.draw(999)
  expect tank.refill(1) == 0
  _ = tank.draw(1)
  expect tank.refill(2) == 600 and tank.is_pumping
  expect tank.refill(3) == 400 and not tank.is_pumping
  _ = tank.draw(10)
  expect tank.refill(4) == 0
}

test "the pump stops if its upper level is moved below the water" {
  var tank = half_to_full()
  _ = tank.draw(1000)
  _ = tank.refill(1)
  tank.set_levels(Levels { start: 10, stop: 20 })
  expect tank.refill(2) == 0 and not tank.is_pumping and tank.water.liters == 1600
}

test "a lower level of 0 starts the pump when the tank is empty" {
  var tank = Tank.new(2000, Levels { start: 0, stop: 100 }, 0)
  _ = tank.draw(2000)
  expect tank.refill(1) == 600
}

test "with no power the pump gives nothing, even to an empty tank, and doesn't make that up" {
  var tank = half_to_full()
  tank.set_power(false)
  _ = tank.draw(2000)
  expect tank.refill(1) == 0 and tank.refill(2) == 0 and not tank.is_pumping
  tank.set_power(true)
  expect not tank.is_pumping and tank.refill(3) == 600
}

test "a smaller tank drains only what doesn't fit" {
  var tank = half_to_full()
  expect tank.resize(1500) == 500
  expect tank.resize(3000) == 0 and tank.water.liters == 1500
}

test "water that's pumped through waits behind all that the tank held" {
  var tank = half_to_full()
  expect tank.pump_through(1500, 7) == Water.fresh(1500, 0)
  expect tank.draw(500) == Water.fresh(500, 0) and tank.water == Water.fresh(1500, 7)
}
