// Builds water from pairs of liters and the minute they were pumped, starting at the outlet.
fn water_of(parcels: [(Size, Minute)]) -> Water {
  var water = Water.empty()
  for (liters, pumped_at) in parcels { water.pour(Water.fresh(liters, pumped_at)) }
  water
}

test "water leaves in the order it entered, and a parcel can be split" {
  var water = water_of([(5, 10), (3, 20)])
  expect water.draw(6) == water_of([(5, 10), (1, 20)])
  expect water == water_of([(2, 20)])
}

test "a flow that's larger than the pipe pushes some of itself out" {
  var pipe = water_of([(4, 1)])
  expect pipe.pass(water_of([(10, 2)])) == water_of([(4, 1), (6, 2)])
  expect pipe == water_of([(4, 2)])
}

test "liters from the same minute join into one parcel" {
  expect water_of([(1, 7), (0, 8), (2, 7)]).parcels.size == 1
}

test "the oldest liter is found wherever it is" {
  expect water_of([(1, 9), (1, 4), (1, 6)]).oldest() == 4
  expect Water.empty().oldest() is none
}

test "samples are evenly spread from the outlet to the inlet" {
  expect water_of([(30, 1), (1, 2), (9, 3)]).samples(4) == [1, 1, 1, 3]
  expect water_of([(1, 5)]).samples(3) == [5, 5, 5]
  expect Water.empty().samples(3).is_empty()
}
