// A plan that steps are being tried on, which remembers the stored plan that it began as.
import ./names { CarId }
import ./plan { hold_after, order_after, Plan, Position, rearranged, Step }

// Ids are slow to compare and to copy, so a draft goes by numbers. A car's number is its index in
// the stored plan, counting the upcoming cars and then those on hold.
data Origin { plan: Plan<CarId>, number_of: Map<CarId, Size>, numbers: Plan<Size> }

pub type Draft {
  pub readonly on_line: Size,  // how many cars come before the plan
  pub readonly stored: ProofOnly<Plan<CarId>>,
  pub readonly plan: ProofOnly<Plan<CarId>>,
  origin: Frozen<Origin>,
  numbers: Plan<Size>,
}
  claim @origin.plan == @stored
  claim every car, number in @origin.number_of {
    (@stored.upcoming + @stored.held).get(number) == car
  }
  claim are_numbered(@stored.upcoming, @origin.numbers.upcoming, @origin.number_of)
  claim are_numbered(@plan.upcoming, @numbers.upcoming, @origin.number_of)
  claim are_numbered(@plan.held, @numbers.held, @origin.number_of)

spec fn are_numbered(cars: [CarId], numbers: [Size], number_of: Map<CarId, Size>) -> Bool {
  cars.size == numbers.size and every at, car in cars { number_of.get(car) == numbers[at] }
}

pub fn Draft.new(plan: Plan<CarId>, on_line: Size) -> Draft {
  claim result.stored == plan and result.plan == plan and result.on_line == on_line

  var number_of = Map<CarId, Size>()
  for number, car in plan.upcoming + plan.held { number_of[car] = number }

  numbers = Plan<Size> {
    upcoming: plan.upcoming.map(car => number_of[car]),
    held: plan.held.map(car => number_of[car]),
  }

  Draft {
    on_line,
    stored: proof_only(plan),
    plan: proof_only(plan),
    origin: Frozen.of(Origin { plan, number_of, numbers }),
    numbers,
  }
}

pub fn Draft.upcoming_count(self) -> Size {
  claim result == @plan.upcoming.size

  @numbers.upcoming.size
}

pub fn Draft.find_upcoming(self, car: CarId) -> Size? {
  claim result == @plan.upcoming.find(car)

  @numbers.upcoming.find(try @origin.number_of.get(car))
}

pub fn Draft.find_held(self, car: CarId) -> Size? {
  claim result == @plan.held.find(car)

  @numbers.held.find(try @origin.number_of.get(car))
}

// Returns none unless the car is upcoming.
pub fn Draft.position_of(self, car: CarId) -> Position? {
  claim match result {
    some(position) => @plan.upcoming.find(car) is some(at) and position == @on_line + at + 1
    none => not @plan.upcoming.has(car)
  }

  @find_upcoming(car).map(at => @on_line + at + 1)
}

pub fn Draft.upcoming_car(self, at: Size) -> CarId? {
  claim result == @plan.upcoming.get(at)

  numbered(@origin.plan, try @numbers.upcoming.get(at))
}

pub fn Draft.allows(self, step: Step) -> Bool {
  claim result == @plan.allows(step)

  @numbers.allows(step)
}

pub fn Draft.after(self, step: Step) -> Draft {
  require @allows(step)
  claim result.plan.upcoming == order_after(@plan.upcoming, @plan.held, step)
  claim result.plan.held == hold_after(@plan.upcoming, @plan.held, step)
  claim result.stored == @stored and result.on_line == @on_line

  numbers = rearranged(@numbers, step)
  spec plan = Plan<CarId> {
    upcoming: order_after(@plan.upcoming, @plan.held, step),
    held: hold_after(@plan.upcoming, @plan.held, step),
  }

  Draft { ..self, plan: proof_only(plan), numbers }
}

// Both drafts must have begun as the same plan.
pub fn Draft.has_plan_of(self, other: Draft) -> Bool {
  claim if result and @stored == other.stored { @plan == other.plan }

  @numbers == other.numbers
}

// The first index at which the upcoming cars aren't the stored ones, or none if they all are.
pub fn Draft.first_difference(self) -> Size? {
  claim (result is none) == (@plan.upcoming == @stored.upcoming)
  claim every stretch_length: Int {
    (result is some(at) and at < stretch_length)
      == is_touched(stretch_length, @stored.upcoming, @plan.upcoming)
  }

  (stored, now) = (@origin.numbers.upcoming, @numbers.upcoming)
  for at in 0..max(stored.size, now.size) {
    if stored.get(at) != now.get(at) { return at }
  }

  none
}

// Whether any position of a frozen stretch gets a different car.
pub spec fn is_touched(stretch_length: Int, before: [CarId], after: [CarId]) -> Bool {
  any at in 0..stretch_length { after.get(at) != before.get(at) }
}

pub fn Draft.to_plan(self) -> Plan<CarId> {
  claim result == @plan

  @arranged(@origin.plan)
}

// Takes an item for each car of the stored plan, and puts each where its car is now.
pub fn Draft.arranged<T: Copy + Owned>(self, stored: Plan<T>) -> Plan<T> {
  Plan {
    upcoming: @numbers.upcoming.map(number => numbered(stored, number)),
    held: @numbers.held.map(number => numbered(stored, number)),
  }
}

fn numbered<T: Copy + Owned>(plan: Plan<T>, number: Size) -> T {
  if number < plan.upcoming.size {
    plan.upcoming[number]
  } else {
    plan.held[number - plan.upcoming.size]
  }
}
