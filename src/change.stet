// What a scheduler asks for, and which step that is in a given plan.
part proofs/change

import json { Json }
import ./names { CarId }
import ./plan { Plan, Position, rearranged, Step }

pub type Change = pull(Pull) | advance(Placement) | swap(Swap) | reinstate(Placement)
pub data Pull { car: CarId }
pub data Placement { car: CarId, to: Position }
pub data Swap { car: CarId, other: CarId } where car != other, "needs two different cars"

pub Change is Json { tag = :member("kind") }
pub Pull is Json
pub Placement is Json
pub Swap is Json

pub fn Swap.reversed(self) -> Swap { Swap { car: @other, other: @car } }

pub fn Change.cars(self) -> List<CarId> {
  match self {
    :pull(Pull { car }) | :advance(Placement { car, .. }) | :reinstate(Placement { car, .. }) => [
      car,
    ]
    :swap(Swap { car, other }) => [car, other]
  }
}

// Why a change can't be made, whoever consents.
pub type Obstacle =
  | car_on_line
  | car_on_hold
  | car_not_on_hold
  | position_on_line
  | position_not_earlier
  | position_past_end

// `on_line` is how many cars come before the plan. The change's cars must have been ordered.
pub fn Change.step(self, plan: Plan<CarId>, on_line: Size) -> Step {
  claim if succeeds {
    plan.allows(result) and @is_made(plan, rearranged(plan, result), on_line)
  }

  // No other car is moved. With the claim of `moves`, that means that the rest keep their order.
  claim if succeeds {
    every move in moves(plan, on_line, result) { @names(move.car) }
  }

  claim succeeds == @is_possible(plan, on_line)
  claim if succeeds and self is :swap(Swap { car, other }) {
    result is :swap(car_at, other_at)
      and plan.upcoming.find(car) == car_at
      and plan.upcoming.find(other) == other_at
  }

  match self {
    :pull(Pull { car }) => :pull(index_of_car(plan, car))
    :swap(Swap { car, other }) => :swap(index_of_car(plan, car), index_of_car(plan, other))
    :advance(placement) => {
      (from, to) = (index_of_car(plan, placement.car), index_of_position(placement.to, on_line))
      if to >= from { fail Obstacle.position_not_earlier }
      :advance(from, to)
    }
    :reinstate(placement) => {
      held_at = plan.held.find(placement.car) else fail Obstacle.car_not_on_hold
      to = index_of_position(placement.to, on_line)
      if to > plan.upcoming.size { fail Obstacle.position_past_end }
      :reinstate(held_at, to)
    }
  }
}

// Whether the change's cars have ended up where it asked for them.
spec fn Change.is_made(self, before: Plan<CarId>, after: Plan<CarId>, on_line: Int) -> Bool {
  match self {
    :pull(Pull { car }) => after.held.has(car)
    :advance(Placement { car, to }) | :reinstate(Placement { car, to }) =>
      after.upcoming.get(to - on_line - 1) == some(car)
    :swap(Swap { car, other }) => before.upcoming.find(car) is some(one)
      and before.upcoming.find(other) is some(two)
      and after.upcoming.get(one) == some(other)
      and after.upcoming.get(two) == some(car)
  }
}

spec fn Change.names(self, named: CarId) -> Bool {
  match self {
    :pull(Pull { car }) | :advance(Placement { car, .. }) | :reinstate(Placement { car, .. }) =>
      named == car
    :swap(Swap { car, other }) => named == car or named == other
  }
}

spec fn Change.is_possible(self, plan: Plan<CarId>, on_line: Int) -> Bool {
  match self {
    :pull(Pull { car }) => is_upcoming(plan, car)
    :swap(Swap { car, other }) => is_upcoming(plan, car) and is_upcoming(plan, other)
    :advance(Placement { car, to }) => is_upcoming(plan, car)
      and plan.upcoming.find(car) is some(ahead)
      and on_line < to <= on_line + ahead
    :reinstate(Placement { car, to }) =>
      plan.held.has(car) and on_line < to <= on_line + plan.upcoming.size + 1
  }
}

spec fn is_upcoming(plan: Plan<CarId>, car: CarId) -> Bool {
  plan.upcoming.has(car) and not plan.held.has(car)
}

fn index_of_car(plan: Plan<CarId>, car: CarId) -> Size {
  if plan.held.has(car) { fail Obstacle.car_on_hold }
  plan.upcoming.find(car) else fail Obstacle.car_on_line
}

fn index_of_position(position: Position, on_line: Size) -> Size {
  if position <= on_line { fail Obstacle.position_on_line }
  Size.of(position - on_line - 1) else fail Obstacle.position_past_end
}

// A car's old and new position, where none means on hold. Cars that have no move keep their order,
// and close up or make room.
pub data Move { car: CarId, from: Position?, to: Position? }
pub Move is Json { writes_null = true }

pub fn moves(plan: Plan<CarId>, on_line: Size, step: Step) -> List<Move> {
  require plan.allows(step)
  claim tell_whole_change(result, plan, rearranged(plan, step), on_line) by {
    others_keep_order(plan, step, result)
  }

  first = on_line + 1
  match step {
    :pull(from) => [Move { car: plan.upcoming[from], from: first + from, to: none }]
    :advance(from, to) => [Move { car: plan.upcoming[from], from: first + from, to: first + to }]
    :swap(one, other) => [
      Move { car: plan.upcoming[one], from: first + one, to: first + other },
      Move { car: plan.upcoming[other], from: first + other, to: first + one },
    ]
    :reinstate(held_at, to) => [Move { car: plan.held[held_at], from: none, to: first + to }]
  }
}

// Whether someone who knows `before` can work out `after` from the moves: each car leaves and
// arrives where its move says, and the others keep their order.
spec fn tell_whole_change(
  told: [Move],
  before: Plan<CarId>,
  after: Plan<CarId>,
  on_line: Int,
) -> Bool {
  (every move in told {
    is_at(before, on_line, move.car, move.from) and is_at(after, on_line, move.car, move.to)
  })
    and unmoved(after.upcoming, told) == unmoved(before.upcoming, told)
    and unmoved(after.held, told) == unmoved(before.held, told)
}

spec fn is_at(plan: Plan<CarId>, on_line: Int, car: CarId, place: Position?) -> Bool {
  match place {
    some(position) => plan.upcoming.get(position - on_line - 1) == some(car)
    none => plan.held.has(car)
  }
}

spec fn unmoved(cars: [CarId], told: [Move]) -> [CarId] {
  cars.filter(car => not told.any(move => move.car == car))
}
