// Why the cars that have no move keep their order.
part of change

proof fn others_keep_order(plan: Plan<CarId>, step: Step, moved: [CarId]) {
  require plan.allows(step)
  require match step {
    :pull(from) | :advance(from, _) => moved.has(plan.upcoming[from])
    :swap(one, other) => moved.has(plan.upcoming[one]) and moved.has(plan.upcoming[other])
    :reinstate(held_at, _) => moved.has(plan.held[held_at])
  }

  claim unmoved(rearranged(plan, step).upcoming, moved) == unmoved(plan.upcoming, moved)
  claim unmoved(rearranged(plan, step).held, moved) == unmoved(plan.held, moved)

  // Taking the moved cars out of the old order and the new one leaves the same list.
  after = rearranged(plan, step)
  match step {
    :pull(from) => skips_moved(plan.upcoming, from, moved)
    :advance(from, to) => {
      skips_moved(plan.upcoming, from, moved)
      skips_moved(after.upcoming, to, moved)
    }
    :swap(one, other) => {
      (near, far) = (min(one, other), max(one, other))
      skips_moved(plan.upcoming, far, moved)
      skips_moved(after.upcoming, far, moved)
      skips_moved(plan.upcoming.without(far), near, moved)
      skips_moved(after.upcoming.without(far), near, moved)
    }
    :reinstate(held_at, to) => {
      skips_moved(plan.held, held_at, moved)
      skips_moved(after.upcoming, to, moved)
    }
  }
}

proof fn skips_moved(cars: [CarId], at: Int, moved: [CarId]) {
  require 0 <= at < cars.size, moved.has(cars[at])
  claim unmoved(cars.without(at), moved) == unmoved(cars, moved)
}
