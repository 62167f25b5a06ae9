// Why the cars that have no move keep their order.
part of change

proof fn others_keep_order(plan: Plan<CarId>, step: Step, told: [Move]) {
  require plan.allows(step)
  require match step {
    :pull(from) | :advance(from, _) => told.any(move => move.car == plan.upcoming[from])
    :swap(one, other) => told.any(move => move.car == plan.upcoming[one])
      and told.any(move => move.car == plan.upcoming[other])
    :reinstate(held_at, _) => told.any(move => move.car == plan.held[held_at])
  }

  claim unmoved(rearranged(plan, step).upcoming, told) == unmoved(plan.upcoming, told)
  claim unmoved(rearranged(plan, step).held, told) == unmoved(plan.held, told)

  // Taking the moved cars out of the old order and the new one leaves the same list.
  after = rearranged(plan, step)
  match step {
    :pull(from) => skips_moved(plan.upcoming, from, told)
    :advance(from, to) => {
      skips_moved(plan.upcoming, from, told)
      skips_moved(after.upcoming, to, told)
    }
    :swap(one, other) => {
      (near, far) = (min(one, other), max(one, other))
      skips_moved(plan.upcoming, far, told)
      skips_moved(after.upcoming, far, told)
      skips_moved(plan.upcoming.without(far), near, told)
      skips_moved(after.upcoming.without(far), near, told)
    }
    :reinstate(held_at, to) => {
      skips_moved(plan.held, held_at, told)
      skips_moved(after.upcoming, to, told)
    }
  }
}

proof fn skips_moved(cars: [CarId], at: Int, told: [Move]) {
  require 0 <= at < cars.size, told.any(move => move.car == cars[at])
  claim unmoved(cars.without(at), told) == unmoved(cars, told)
}
