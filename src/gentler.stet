// Looks for positions that would disturb the plant less than the one that was asked for.
import ./change { Placement, Single, Swap }
import ./plan { order_after, Step }
import ./survey { Impact, Survey, swap_is_symmetric }

// How many positions are tried on each side of the one asked for, and behind a frozen stretch.
const tries_each_side = 20
const tries_behind_stretch = 10

// Only these and the longest get that many tries. Any other stretch gets one.
const shortest_stretches = 20

pub data Suggestion { change: Single, impacts: List<Impact> }

// `change` is a batch's last, or else the only one, and the survey's draft has any earlier ones.
// A swap gets new partners for its `car`, and then for its `other`. `step` is the change's own.
pub fn suggest(survey: Survey, change: Single, step: Step) -> List<Suggestion> {
  claim identical(result[..], match (change, step) {
    (:swap(cars), :swap(car_at, other_at)) =>
      search(survey, change, step) + search(survey, :swap(cars.reversed()), :swap(other_at, car_at))
    else => search(survey, change, step)[..]
  })

  claim if survey.impacts(step) returns asked {
    every offer in result { is_gentler(offer.impacts, asked) }
  }

  for_car = search(survey, change, step)
  (:swap(cars), :swap(car_at, other_at)) = (change, step) else return for_car
  proof swap_is_symmetric(survey, car_at, other_at)
  for_car + search(survey, :swap(cars.reversed()), :swap(other_at, car_at))
}

// Finds other places for the change's `car`. The nearest comes first, and a farther one is offered
// only if it's better in some way than each nearer one.
fn search(survey: Survey, change: Single, step: Step) -> List<Suggestion> {
  claim every offer in result {
    offer.is_honest(survey) and is_same_wish(offer.change, change)
  }

  claim if survey.impacts(step) returns asked {
    every offer in result { is_gentler(offer.impacts, asked) }
  }

  wanted = target(step) else return []
  asked = survey.impacts(step)
  original = burden(asked)
  var found = List<Suggestion>()
  for index in candidates(survey, wanted) {
    // Nothing is offered until it has been tried and has turned out gentler.
    invariant every offer in found {
      offer.is_honest(survey)
        and is_same_wish(offer.change, change)
        and is_gentler(offer.impacts, asked)
    }

    other = retargeted(survey, change, index) else continue
    other_step = other.step(survey.draft) catch _ { continue }
    if survey.draft.after(other_step).first_difference() is none { continue }
    impacts = survey.impacts(other_step)
    cost = burden(impacts)
    if cost == original or not cost.is_within(original) { continue }
    if found.any(nearer => burden(nearer.impacts).is_within(cost)) { continue }
    found.push(Suggestion { change: other, impacts })
    if cost.parties == 0 { break }
  }

  found
}

// A swap gets the same suggestions whichever car is named first.
pub proof fn either_car_may_come_first(survey: Survey, one: Swap, other: Swap) {
  require one.car == other.other, one.other == other.car
  claim if Single.swap(one).step(survey.draft) returns step
      and Single.swap(other).step(survey.draft) returns other_step
      and suggest(survey, :swap(one), step) returns offers
      and suggest(survey, :swap(other), other_step) returns other_offers {
    is_permutation(offers, other_offers)
  }
}

// Whether the change can be made, has an effect, and would have just the impacts that come with it.
spec fn Suggestion.is_honest(self, survey: Survey) -> Bool {
  @change.step(survey.draft) returns step
    and order_after(survey.draft.plan.upcoming, survey.draft.plan.held, step)
      != survey.draft.stored.upcoming
    and survey.impacts(step) returns _
    and survey.impacts(step) == @impacts
}

// Whether they do the same thing to the same car.
spec fn is_same_wish(offered: Single, wanted: Single) -> Bool {
  match (offered, wanted) {
    (:advance(one), :advance(other)) | (:reinstate(one), :reinstate(other)) => one.car == other.car
    (:swap(one), :swap(other)) => one.car == other.car
    else => false
  }
}

spec fn is_gentler(offered: [Impact], asked: [Impact]) -> Bool {
  offered.size <= asked.size
    and total_added(offered) <= total_added(asked)
    and (offered.size < asked.size or total_added(offered) < total_added(asked))
}

spec fn total_added(impacts: [Impact]) -> Int {
  impacts.sum(impact => impact.worsened.sum(one => one.added_violations))
}

data Burden { parties: Int, added_violations: Int }

fn burden(impacts: [Impact]) -> Burden {
  claim result.parties == impacts.size and result.added_violations == total_added(impacts)

  added_violations = impacts.sum(impact => impact.worsened.sum(limit => limit.added_violations))
  Burden { parties: impacts.size, added_violations }
}

fn Burden.is_within(self, other: Burden) -> Bool {
  @parties <= other.parties and @added_violations <= other.added_violations
}

// The index that the step takes its car to. A pulled car has none to choose.
fn target(step: Step) -> Size? {
  match step {
    :pull(_) => none
    :advance(_, to) | :swap(_, to) | :reinstate(_, to) => to
  }
}

// The indexes worth trying, nearest first. A try may read the whole sequence once for each limit,
// so these are just the ones around `wanted`, and those where frozen stretches run out.
fn candidates(survey: Survey, wanted: Size) -> List<Int> {
  size = survey.draft.upcoming_count()
  var ends =
    survey.stakes.map(stake => stake.stretch_length).filter(end => wanted < end <= size).sorted()
  ends.dedup()

  var indexes = List<Int>()
  for index in wanted - tries_each_side..=wanted + tries_each_side { indexes.push(index) }
  for rank, end in ends {
    tries = if rank < shortest_stretches or rank == ends.size - 1 {
      tries_behind_stretch
    } else {
      1
    }

    for index in end..end + tries { indexes.push_unique(index) }
  }

  indexes.filter(index => 0 <= index <= size).sorted_by(index => (index - wanted).abs())
}

// The same change with its car going to `index`. For a swap, that means another partner.
fn retargeted(survey: Survey, change: Single, index: Size) -> Single? {
  to = survey.draft.on_line + index + 1
  match change {
    :pull(_) => none
    :advance(placement) => :advance(Placement { car: placement.car, to })
    :reinstate(placement) => :reinstate(Placement { car: placement.car, to })
    :swap(Swap { car, .. }) => {
      other = try survey.draft.upcoming_car(index)
      if other == car { none } else { :swap(Swap { car, other }) }
    }
  }
}
