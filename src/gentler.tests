import random
import ./change { Batch, Change, Pull }
import ./judgment { Judgment, Offer }
import ./model { alone, lone_sunroof, Model, random_options, random_plant }
import ./names { CarId }
import ./plan { Plan, Position }
import ./spacing { Limit }
import ./state { Car, Options, Party, State }

fn offers_for(state: State, change: Change) -> List<Offer> {
  Judgment(Survey(state), change).offers()
}

// Cars "1" to "200" are in order, and "0" is on hold. Suppliers freeze 30 and 100 cars. The roof
// station takes two sunroofs in any five, and cars 101 and 102 already have them.
fn suggested(change: Change) -> List<Change> {
  var state = State()
  for number in 0..=200 {
    options: Options = if number is 0 | 101 | 102 | 150 { ["sunroof"] } else { [] }
    state.cars.put("{number}", Car { options })
  }

  state.set_plan(Plan<CarId> {
    upcoming: List.filled_by(200, at => CarId("{at + 1}")),
    held: ["0"],
  })

  limit = Limit { option: "sunroof", at_most: 2, in_any: 5 }
  state.parties.put("roof", Party { kind: :station, frozen_cars: 0, limits: [limit] })
  state.parties.put("seats", Party { kind: :supplier, frozen_cars: 30, limits: [] })
  state.parties.put("dashboards", Party { kind: :supplier, frozen_cars: 100, limits: [] })
  offers_for(state, change).map(found => found.change)
}

fn advance(car: CarId, to: Int) -> Change { :advance(Placement { car, to }) }

test "positions behind each frozen stretch are offered, and then one that's well spaced" {
  expect suggested(advance("150", 2)) == [advance("150", 31), advance("150", 106)]
}

test "positions on both sides are offered, while each is better in some way than the nearer ones" {
  expect suggested(advance("150", 100)) == [99, 98, 106].map(to => advance("150", to))
}

test "a swap is offered another partner, and a held car another place" {
  expect suggested(:swap(Swap { car: "150", other: "104" }))
    == [
      Swap { car: "150", other: "105" },
      Swap { car: "150", other: "102" },
      Swap { car: "104", other: "149" },
    ].map(cars => Change.swap(cars))
  expect suggested(:reinstate(Placement { car: "0", to: 104 }))
    == [105, 106].map(to => Change.reinstate(Placement { car: "0", to }))
}

test "nothing is offered for a harmless change, a pull, or a car that would have to go back" {
  expect suggested(each(advance("150", 120), :pull(Pull { car: "5" }), advance("20", 10))) == []
}

test "the search goes 20 positions back, where each is a little better than the last" {
  model = lone_sunroof(on_line: 1, back: 1)
  change = advance(model.cars[101], 2)
  offers = offers_for(model.state(), change)
  expect offers.map(offer => offer.change)
    == List.filled_by(20, at => advance(model.cars[101], 3 + at))
}

test "10 positions are tried behind the 20 shortest stretches and the longest, and 1 behind others" {
  (rank, tries) = each((1, 10), (20, 10), (21, 1), (22, 1), (23, 10))
  behind = each(0, 1, 9, 10)

  // Every other car has a sunroof, so the one on hold is well spaced only in the gap.
  var model = Model {}
  gap = rank * 30 + behind
  for at in 0..720 {
    distance = if at < gap { gap - 1 - at } else { at - gap }
    _ = model.order(if distance % 2 == 1 { ["sunroof"] } else { [] })
  }

  model.options["held"] = ["sunroof"]
  limit = Limit { option: "sunroof", at_most: 1, in_any: 2 }
  model.parties["roof"] = Party { kind: :station, frozen_cars: 0, limits: [limit] }

  // There are 23 lengths, and two suppliers have each.
  for number in 0..46 {
    model.parties["{number}"] = Party {
      kind: :supplier,
      frozen_cars: (number / 2 + 1) * 30,
      limits: [],
    }
  }

  change = Change.reinstate(Placement { car: "held", to: 5 })
  offers = offers_for(model.state(), change).map(offer => offer.change)
  expect offers.has(:reinstate(Placement { car: "held", to: gap + 1 })) == (behind < tries)
}

// How many parties are asked, and how many violations are added.
fn harm(model: Model, change: Change) -> (Int, Int)? {
  impacts = model.impacts(try model.after(change))
  (impacts.size, impacts.flat_map(impact => impact.worsened).sum(one => one.added_violations))
}

fn is_no_worse(one: (Int, Int), other: (Int, Int)) -> Bool { one.0 <= other.0 and one.1 <= other.1 }

// The plant as a batch's earlier changes leave it, and the last change, or the only one.
fn last_of(model: Model, change: Change) -> (Model, Single) {
  singles = change.singles()
  var midway = copy model
  for single in singles[..singles.size - 1] {
    midway.cars = midway.after(alone(single)) else panic("it can be made")
  }

  (midway, singles[singles.size - 1])
}

fn with_last(change: Change, last: Single) -> Change {
  :batch(Batch { changes }) = change else return alone(last)
  :batch(Batch { changes: changes[..changes.size - 1] + [last] })
}

// The same change, with its car going `offset` places further back.
fn shifted(model: Model, single: Single, offset: Int) -> Single? {
  match single {
    :pull(_) => none
    :advance(Placement { car, to }) => :advance(Placement { car, to: try Position.of(to + offset) })
    :reinstate(Placement { car, to }) =>
      :reinstate(Placement { car, to: try Position.of(to + offset) })
    :swap(Swap { car, other }) => {
      partner = try model.cars.get((try model.cars.find(other)) + offset)
      if partner == car { none } else { :swap(Swap { car, other: partner }) }
    }
  }
}

test "by the model, each suggestion is possible, true and gentler, and none nearby is missed" (
  seed: u64,
) {
  var rng = random.new(seed)
  model = random_plant(edit rng, most_on_line: 20, windows: [2, 3, 5, 12])
  change = model.random_change(edit rng)
  original = harm(model, change) else return
  offers = offers_for(model.state(), change)

  (midway, last) = last_of(model, change)
  groups = wordings(last).map(wording => {
    (wording, offers.filter(offer => last_of(model, offer.change).1.cars()[0] == wording.cars()[0]))
  })

  expect groups.flat_map(((_, group)) => group) == offers
  for (wording, group) in groups {
    var offered = List<(Int, Int)>()
    for offer in group {
      expect model.after(offer.change) is some(after) and offer.impacts == model.impacts(after)
      cost = harm(model, offer.change) else panic("it can be made")
      expect cost != original and is_no_worse(cost, original)
      expect not offered.any(nearer => is_no_worse(nearer, cost))
      offered.push(cost)
    }

    for offset in -20..=20 {
      other = shifted(midway, wording, offset) else continue
      cost = harm(model, with_last(change, other)) else continue
      if cost != original and is_no_worse(cost, original) {
        expect offered.any(found => is_no_worse(found, cost))
      }
    }
  }
}

// A plant with some 400 cars upcoming, and up to 60 more suppliers. Some of their stretches are
// equally long, and some go past the last car.
fn random_long_plant(edit rng: random.Rng) -> Model {
  var model = random_plant(edit rng, most_on_line: 20, windows: [2, 3, 5, 12])
  for _ in 0..370 { _ = model.order(random_options(edit rng)) }
  for number in 0..rng.below(61) {
    model.parties["{number}"] = Party {
      kind: :supplier,
      frozen_cars: 7 * rng.below(60),
      limits: [],
    }
  }

  model
}

// Whether README.md says that the upcoming car's place at `index` is tried.
fn is_searched(model: Model, wanted: Int, index: Int) -> Bool {
  lengths = Set.of(model.parties.keys().map(party => model.stretch_length(party)))
    .keys()
    .filter(length => wanted < length <= model.cars.size - model.on_line)
  (index - wanted).abs() <= 20 or lengths.any(length => {
    gets_ten = lengths.count(other => other <= length) <= 20 or lengths.max() == length
    index == length or (gets_ten and length < index < length + 10)
  })
}

// Each way to ask for the change, beginning with its own.
fn wordings(change: Single) -> List<Single> {
  :swap(Swap { car, other }) = change else return [change]
  [change, :swap(Swap { car: other, other: car })]
}

// The other places that should be offered for the last change's `car`.
fn gentler_than(model: Model, change: Change) -> List<Change> {
  (midway, last) = last_of(model, change)
  (some(after), some(original)) =
    (model.after(change), harm(model, change)) else panic("it can be made")
  position = midway.moves(alone(last), after)[0].to else return []
  wanted = position - model.on_line - 1
  indexes = List.filled_by(midway.cars.size - model.on_line + 1, index => index)
  var offers = List<Change>(), costs: List<(Int, Int)> = [original]
  for index in indexes.sorted_by(index => (index - wanted).abs()) {
    if not is_searched(midway, wanted, index) { continue }
    offer = with_last(change, shifted(midway, last, index - wanted) else continue)
    cost = harm(model, offer) else continue
    if is_no_worse(cost, original) and not costs.any(nearer => is_no_worse(nearer, cost)) {
      offers.push(offer)
      costs.push(cost)
    }
  }

  offers
}

test "among many frozen stretches, the suggestions are just the model's" (seed: u64) {
  var rng = random.new(seed)
  model = random_long_plant(edit rng)
  change = model.random_change(edit rng)
  if model.after(change) is none { return }
  offers = offers_for(model.state(), change)
  expect offers.map(offer => offer.change) == wordings(last_of(model, change).1)
    .flat_map(last => gentler_than(model, with_last(change, last)))
}
