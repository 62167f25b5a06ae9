// Why changes that are made in turn keep every car.
part of outcome

// This is the one that README.md means. It covers a change or a whole batch, since `Outcome.new`
// claims to leave just what `in_turn` does.
pub proof fn no_car_is_lost_or_doubled(singles: [Single], start: Draft, car: CarId) {
  claim if in_turn(singles, start) is some(end) {
    appearances(end, car) == appearances(lineup_of(start.plan), car)
  }

  last = singles.last() else return
  earlier = singles[..singles.size - 1]
  no_car_is_lost_or_doubled(earlier, start, car)
  if in_turn(earlier, start) is some(midway) { keeps_cars(last, midway, start.on_line, car) }
}

proof fn named_cars_are_planned(singles: [Single], start: Draft, car: CarId) {
  claim if in_turn(singles, start) is some(end) and singles.any(single => single.names(car)) {
    is_planned(lineup_of(start.plan), car) and is_planned(end, car)
  }

  last = singles.last() else return
  earlier = singles[..singles.size - 1]
  named_cars_are_planned(earlier, start, car)
  no_car_is_lost_or_doubled(earlier, start, car)
  if in_turn(earlier, start) is some(midway) { keeps_cars(last, midway, start.on_line, car) }
}

proof fn keeps_cars(single: Single, before: Lineup, on_line: Int, car: CarId) {
  claim if single.made_on(before, on_line) is some(after) {
    appearances(after, car) == appearances(before, car)
      and if single.names(car) { is_planned(before, car) }
  }

  after = single.made_on(before, on_line) else return
  match single {
    :pull(_) => prove appearances(after, car) == appearances(before, car)
    :swap(_) => prove appearances(after, car) == appearances(before, car)
    :advance(placement) => {
      from = before.upcoming.find(placement.car) else return
      at = placement.to - on_line - 1
      cars = before.upcoming
      prove cars == cars[..at] + cars[at..from] + [placement.car] + cars[from + 1..]
      prove appearances(after, car) == appearances(before, car)
    }
    :reinstate(_) => prove appearances(after, car) == appearances(before, car)
  }
}

spec fn appearances(lineup: Lineup, car: CarId) -> Int {
  lineup.upcoming.count(each => each == car) + lineup.held.count(each => each == car)
}

spec fn is_planned(lineup: Lineup, car: CarId) -> Bool { appearances(lineup, car) > 0 }
