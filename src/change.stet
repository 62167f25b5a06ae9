// What a scheduler asks for, and which step that is in a given plan.
part proofs/change

import json { Json }
import ./draft { Draft }
import ./names { CarId }
import ./plan { Plan, Position, rearranged, Step }

pub type Change = pull(Pull) | advance(Placement) | swap(Swap) | reinstate(Placement) | batch(Batch)

// Any change but a batch.
pub type Single = pull(Pull) | advance(Placement) | swap(Swap) | reinstate(Placement)

pub data Batch { changes: List<Single> } where 1 <= changes.size <= 100, "needs 1 to 100 changes"
pub data Pull { car: CarId }
pub data Placement { car: CarId, to: Position }
pub data Swap { car: CarId, other: CarId } where car != other, "needs two different cars"

pub Change is Json { tag = :member("kind") }
pub Single is Json { tag = :member("kind") }
pub Batch is Json
pub Pull is Json
pub Placement is Json
pub Swap is Json

pub fn Swap.reversed(self) -> Swap { Swap { car: @other, other: @car } }

// The changes to make, in order.
pub fn Change.singles(self) -> List<Single> {
  claim match (self, result[..]) {
    (:batch(batch), singles) => singles == batch.changes
    (:pull(asked), [:pull(only)]) => only == asked
    (:advance(asked), [:advance(only)]) | (:reinstate(asked), [:reinstate(only)]) => only == asked
    (:swap(asked), [:swap(only)]) => only == asked
    else => false
  }

  claim result.size >= 1

  match self {
    :pull(pull) => [:pull(pull)]
    :advance(placement) => [:advance(placement)]
    :swap(cars) => [:swap(cars)]
    :reinstate(placement) => [:reinstate(placement)]
    :batch(batch) => batch.changes
  }
}

// The same change, with `last` in place of its last or only one.
pub fn Change.ending_with(self, last: Single) -> Change {
  claim result.singles() == @singles().with_item_at(@singles().size - 1, last)
  claim (result is :batch(_)) == (self is :batch(_))

  match (self, last) {
    (:batch(Batch { changes }), _) =>
      :batch(Batch { changes: changes[..changes.size - 1] + [last] })
    (_, :pull(pull)) => :pull(pull)
    (_, :advance(placement)) => :advance(placement)
    (_, :swap(cars)) => :swap(cars)
    (_, :reinstate(placement)) => :reinstate(placement)
  }
}

// Whether they ask for the same changes, in the same order.
pub fn Change.is_same_as(self, other: Change) -> Bool {
  (ours, theirs) = (@singles(), other.singles())
  ours.size == theirs.size and every at in 0..ours.size { ours[at].is_same_as(theirs[at]) }
}

fn Single.is_same_as(self, other: Single) -> Bool {
  self == other or (self is :swap(cars) and other == :swap(cars.reversed()))
}

// Each car that the change names, once, in the order first named.
pub fn Change.cars(self) -> List<CarId> {
  claim every single in @singles() { single.is_among(result) }
  claim every car in result { @singles().any(single => single.names(car)) }

  var cars = List<CarId>()
  for single in @singles() {
    for car in single.cars() { cars.push_unique(car) }
  }

  cars
}

pub fn Single.cars(self) -> List<CarId> {
  claim every car: CarId { result.has(car) == @names(car) }

  match self {
    :pull(Pull { car }) | :advance(Placement { car, .. }) | :reinstate(Placement { car, .. }) => [
      car,
    ]
    :swap(Swap { car, other }) => [car, other]
  }
}

// Why a change can't be made, whoever consents.
pub type Obstacle =
  | unknown_car
  | car_on_line
  | car_on_hold
  | car_not_on_hold
  | position_on_line
  | position_not_earlier
  | position_past_end
  | no_effect

// The change's cars must have been ordered, since one that isn't in the draft is taken to be on the
// line. `outcome.check_ordered` sees to that.
pub fn Single.step(self, draft: Draft) -> Step {
  spec plan = draft.plan
  claim if succeeds {
    plan.allows(result) and @is_made(plan, rearranged(plan, result), draft.on_line)
  }

  // No other car is moved.
  claim every moved: List<CarId> {
    if succeeds and @is_among(moved) { others_are_in_order(plan, rearranged(plan, result), moved) }
  } by {
    if succeeds and @is_among(moved) { others_keep_order(plan, result, moved) }
  }

  claim @made_on(lineup_of(plan), draft.on_line)
    == if succeeds { some(lineup_of(rearranged(plan, result))) } else { none }
  claim succeeds == @is_possible(plan, draft.on_line)
  claim if succeeds and self is :swap(Swap { car, other }) {
    result is :swap(car_at, other_at)
      and plan.upcoming.find(car) == car_at
      and plan.upcoming.find(other) == other_at
  }

  match self {
    :pull(Pull { car }) => :pull(index_of_car(draft, car))
    :swap(Swap { car, other }) => :swap(index_of_car(draft, car), index_of_car(draft, other))
    :advance(placement) => {
      (from, to) =
        (index_of_car(draft, placement.car), index_of_position(placement.to, draft.on_line))
      if to >= from { fail Obstacle.position_not_earlier }
      :advance(from, to)
    }
    :reinstate(placement) => {
      held_at = draft.find_held(placement.car) else fail Obstacle.car_not_on_hold
      to = index_of_position(placement.to, draft.on_line)
      if to > draft.upcoming_count() { fail Obstacle.position_past_end }
      :reinstate(held_at, to)
    }
  }
}

// A plan, for claims.
pub spec data Lineup { upcoming: List<CarId>, held: List<CarId> }

pub spec fn lineup_of(plan: Plan<CarId>) -> Lineup {
  Lineup { upcoming: plan.upcoming, held: plan.held }
}

// What the change leaves, or none if it can't be made.
pub spec fn Single.made_on(self, before: Lineup, on_line: Int) -> Lineup? {
  Lineup { upcoming, held } = before
  match self {
    :pull(Pull { car }) => {
      if held.has(car) { return none }
      Lineup { upcoming: upcoming.without(try upcoming.find(car)), held: held + [car] }
    }
    :swap(Swap { car, other }) => {
      if held.has(car) or held.has(other) { return none }
      (one, two) = (try upcoming.find(car), try upcoming.find(other))
      Lineup { upcoming: upcoming.with_item_at(one, other).with_item_at(two, car), held }
    }
    :advance(Placement { car, to }) => {
      (from, at) = (try upcoming.find(car), to - on_line - 1)
      if held.has(car) or not (0 <= at < from) { return none }
      Lineup { upcoming: upcoming[..at] + [car] + upcoming[at..from] + upcoming[from + 1..], held }
    }
    :reinstate(Placement { car, to }) => {
      (from, at) = (try held.find(car), to - on_line - 1)
      if not (0 <= at <= upcoming.size) { return none }
      Lineup { upcoming: upcoming[..at] + [car] + upcoming[at..], held: held.without(from) }
    }
  }
}

// Whether the change's cars have ended up where it asked for them.
spec fn Single.is_made(self, before: Plan<CarId>, after: Plan<CarId>, on_line: Int) -> Bool {
  match self {
    :pull(Pull { car }) => after.held.has(car)
    :advance(Placement { car, to }) | :reinstate(Placement { car, to }) =>
      after.upcoming.get(to - on_line - 1) == some(car)
    :swap(Swap { car, other }) => before.upcoming.find(car) is some(one)
      and before.upcoming.find(other) is some(two)
      and after.upcoming.get(one) == some(other)
      and after.upcoming.get(two) == some(car)
  }
}

pub spec fn Single.is_among(self, cars: [CarId]) -> Bool {
  match self {
    :pull(Pull { car }) | :advance(Placement { car, .. }) | :reinstate(Placement { car, .. }) =>
      cars.has(car)
    :swap(Swap { car, other }) => cars.has(car) and cars.has(other)
  }
}

pub spec fn Single.names(self, named: CarId) -> Bool {
  match self {
    :pull(Pull { car }) | :advance(Placement { car, .. }) | :reinstate(Placement { car, .. }) =>
      named == car
    :swap(Swap { car, other }) => named == car or named == other
  }
}

spec fn Single.is_possible(self, plan: Plan<CarId>, on_line: Int) -> Bool {
  match self {
    :pull(Pull { car }) => is_upcoming(plan, car)
    :swap(Swap { car, other }) => is_upcoming(plan, car) and is_upcoming(plan, other)
    :advance(Placement { car, to }) => is_upcoming(plan, car)
      and plan.upcoming.find(car) is some(ahead)
      and on_line < to <= on_line + ahead
    :reinstate(Placement { car, to }) =>
      plan.held.has(car) and on_line < to <= on_line + plan.upcoming.size + 1
  }
}

spec fn is_upcoming(plan: Plan<CarId>, car: CarId) -> Bool {
  plan.upcoming.has(car) and not plan.held.has(car)
}

fn index_of_car(draft: Draft, car: CarId) -> Size {
  if draft.find_held(car) is not none { fail Obstacle.car_on_hold }
  draft.find_upcoming(car) else fail Obstacle.car_on_line
}

fn index_of_position(position: Position, on_line: Size) -> Size {
  if position <= on_line { fail Obstacle.position_on_line }
  Size.of(position - on_line - 1) else fail Obstacle.position_past_end
}

// A car's old and new position, where none means on hold. Cars that have no move keep their order,
// and close up or make room.
pub data Move { car: CarId, from: Position?, to: Position? }
pub Move is Json { writes_null = true }

pub fn moves(cars: [CarId], before: Draft, after: Draft) -> List<Move> {
  claim result.map(move => move.car) == cars
  claim every move in result {
    is_at(before.plan, before.on_line, move.car, move.from)
      and is_at(after.plan, after.on_line, move.car, move.to)
  }

  cars.map(car => Move { car, from: before.position_of(car), to: after.position_of(car) })
}

pub spec fn is_at(plan: Plan<CarId>, on_line: Int, car: CarId, place: Position?) -> Bool {
  match place {
    some(position) => plan.upcoming.get(position - on_line - 1) == some(car)
    none => not plan.upcoming.has(car)
  }
}

pub spec fn others_are_in_order(before: Plan<CarId>, after: Plan<CarId>, moved: [CarId]) -> Bool {
  unmoved(after.upcoming, moved) == unmoved(before.upcoming, moved)
    and unmoved(after.held, moved) == unmoved(before.held, moved)
}

pub spec fn unmoved(cars: [CarId], moved: [CarId]) -> [CarId] {
  cars.filter(car => not moved.has(car))
}
