// What's true of any one step that a plan allows. No other proof needs these.
part of plan

import ../names { CarId }

// README.md's "no change or batch loses a car or doubles one" is `no_car_is_lost_or_doubled` in
// proofs/outcome.stet, which covers the steps that changes come to. This adds that no other step
// could either, and goes by `rearranged` itself, without that proof's account of a change.
pub proof fn every_step_keeps_every_car(plan: Plan<CarId>, step: Step, car: CarId) {
  require plan.allows(step)
  claim times_planned(rearranged(plan, step), car) == times_planned(plan, car)
}

spec fn times_planned(plan: Plan<CarId>, car: CarId) -> Int {
  plan.upcoming.count(each => each == car) + plan.held.count(each => each == car)
}

// `Outcome.new` refuses whatever would leave the sequence as it is. This adds that one step never
// does, so it takes a batch of two or more changes to get `no_effect`.
pub proof fn every_step_has_an_effect(plan: Plan<CarId>, step: Step) {
  require plan.allows(step), has_no_car_twice(plan)
  claim order_after(plan.upcoming, plan.held, step) != plan.upcoming
}

spec fn has_no_car_twice(plan: Plan<CarId>) -> Bool {
  cars = plan.upcoming + plan.held
  every later in 0..cars.size {
    every earlier in 0..later { cars[earlier] != cars[later] }
  }
}
