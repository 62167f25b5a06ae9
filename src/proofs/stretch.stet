// Why a frozen stretch keeps every car that a change doesn't name.
part of stretch

// `Outcome.new` claims what this requires.
pub proof fn no_car_is_pushed_out(
  before: List<CarId>,
  after: List<CarId>,
  named: List<CarId>,
  old_length: Size,
  at: Size,
) {
  require unmoved(after, named) == unmoved(before, named)
  require at < min(old_length, before.size), not named.has(before[at])
  claim if traced(before, after, named) returns cars
      and length_to_keep(cars, old_length) returns new_length {
    after[..new_length].has(before[at])
  }

  // The same unnamed cars are ahead of it as before, and all of those were in the stretch.
  new_at = index_of_unmoved(after, named, unmoved(before[..at], named).size)
  splits_at(before, named, at)
  splits_at(after, named, new_at)
  prove unmoved(after[..new_at], named) == unmoved(before[..at], named)
  prove every car in after[..new_at] { named.has(car) or before[..at].has(car) }
  prove if traced(before, after, named) returns cars { is_kept(cars, new_at, old_length) }
}

proof fn splits_at(cars: [CarId], named: [CarId], at: Int) {
  require 0 <= at < cars.size, not named.has(cars[at])
  claim unmoved(cars, named)
    == unmoved(cars[..at], named) + [cars[at]] + unmoved(cars[at + 1..], named)
}

// Where the unnamed car is that has `ahead` others before it.
spec fn index_of_unmoved(cars: [CarId], named: [CarId], ahead: Int) -> Int {
  claim if 0 <= ahead < unmoved(cars, named).size {
    0 <= result < cars.size
      and not named.has(cars[result])
      and unmoved(cars[..result], named).size == ahead
  }

  if cars.size == 0 { return 0 }
  earlier = cars[..cars.size - 1]
  if ahead < unmoved(earlier, named).size {
    index_of_unmoved(earlier, named, ahead)
  } else {
    earlier.size
  }
}
