// The part of the build order that can still change.
part proofs/plan

// A place in the whole sequence. The first car that the plant ever built is at 1.
pub type Position = Int where it >= 1

// The cars that aren't on the line yet. An item stands for one car, as its id or a fact about it.
pub data Plan<T> { upcoming: List<T> = [], held: List<T> = [] }

pub fn Plan.size(self) -> Int { @upcoming.size + @held.size }

// A rearrangement of a plan. Each number is an index into `upcoming`, apart from `held_at`.
pub type Step =
  | pull(from: Size)
  | advance(from: Size, to: Size)
  | swap(one: Size, other: Size)
  | reinstate(held_at: Size, to: Size)

pub fn Plan.allows(self, step: Step) -> Bool {
  match step {
    :pull(from) => from < @upcoming.size
    :advance(from, to) => to < from < @upcoming.size
    :swap(one, other) => one != other and max(one, other) < @upcoming.size
    :reinstate(held_at, to) => held_at < @held.size and to <= @upcoming.size
  }
}

pub fn rearranged<T: Copy + Owned>(plan: Plan<T>, step: Step) -> Plan<T> {
  require plan.allows(step)
  claim identical(result.upcoming[..], order_after(plan.upcoming, plan.held, step))
  claim identical(result.held[..], hold_after(plan.upcoming, plan.held, step))

  var upcoming = copy plan.upcoming, held = copy plan.held
  match step {
    :pull(from) => held.push(upcoming.remove(from))
    :advance(from, to) => {
      car = upcoming.remove(from)
      upcoming.insert(to, car)
    }
    :swap(one, other) => upcoming.swap(one, other)
    :reinstate(held_at, to) => upcoming.insert(to, held.remove(held_at))
  }

  Plan { upcoming, held }
}

// The upcoming cars after a step, for claims. A step that the plan doesn't allow changes nothing.
pub spec fn order_after<T: Exact>(upcoming: [T], held: [T], step: Step) -> [T] {
  match step {
    :pull(from) if from < upcoming.size => upcoming.without(from)
    :advance(from, to) if to < from < upcoming.size =>
      upcoming[..to] + [upcoming[from]] + upcoming[to..from] + upcoming[from + 1..]
    :swap(one, other) if max(one, other) < upcoming.size =>
      upcoming.with_item_at(one, upcoming[other]).with_item_at(other, upcoming[one])
    :reinstate(held_at, to) if held_at < held.size and to <= upcoming.size =>
      upcoming[..to] + [held[held_at]] + upcoming[to..]
    else => upcoming
  }
}

pub spec fn hold_after<T: Exact>(upcoming: [T], held: [T], step: Step) -> [T] {
  match step {
    :pull(from) if from < upcoming.size => held + [upcoming[from]]
    :reinstate(held_at, to) if held_at < held.size and to <= upcoming.size => held.without(held_at)
    else => held
  }
}
