test "a pipe holds its cross-section times its length" {
  expect Plan { diameter: :mm150, meters: 200 }.liters_held() == 3534
  expect Plan { diameter: :mm100, meters: 1000 }.liters_held() == 7854
  expect Plan { diameter: :mm25, meters: 50 }.liters_held() == 25
}

test "no two streets share a name" {
  made =
    List.filled_by(100, number => Street.new(number, Place { east: 0, south: 0 }, Plan {}).name)
  expect Set.of(made).size == 100
}

test "a street's number can be told from its name" (number: Size) {
  expect Street.new(number, Place { east: 0, south: 0 }, Plan {}).number() == number
}
