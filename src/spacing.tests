const two_in_five = Limit { option: "sunroof", at_most: 2, in_any: 5 }

// Each S is a car with a sunroof.
fn count(cars: Str, on_line: Size = 0) -> Int {
  violations(two_in_five, cars.bytes.map(car => car == 'S'), on_line)
}

test "two sunroofs in any five cars are allowed, and three aren't" {
  expect count("") == 0
  expect count("SS...SS...SS") == 0
  expect count("S.S.S") == 1
}

test "a tighter crowd counts for more, wherever it is" {
  expect count("....SS.S....") == 2
  expect count(each("SSS", "SSS.....", ".....SSS", ".....SSS.....")) == 3
}

test "cars on the line count only while they share a window with one that isn't" {
  expect count("S.S.S...", on_line: 4) == 1
  expect count("S.S.S...", on_line: 5) == 0
}

test "there are no violations exactly when no run of cars is over the limit" (
  limit: Limit,
  cars: List<Bool>,
) {
  var is_broken = false
  for start in 0..cars.size {
    if cars[start..].first_items(limit.in_any).count(has => has) > limit.at_most {
      is_broken = true
    }
  }

  expect (violations(limit, cars, 0) > 0) == is_broken
}
