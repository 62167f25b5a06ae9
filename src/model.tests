// A plain model of the plant, for tests to compare against. It keeps the whole sequence in one
// list, counts every window afresh, and uses the real code's records but none of its functions.
import random
import ./change { Batch, Change, Move, Placement, Pull, Single, Swap }
import ./names { CarId, Name }
import ./plan { Plan }
import ./spacing { Limit }
import ./state { Car, FrozenCars, Options, Party, PartyKind, State }
import ./survey { Impact, Worsening }

pub data Model {
  cars: List<CarId> = [],
  on_line: Size = 0,
  options: Map<CarId, Options> = Map(),  // for every ordered car
  parties: Map<Text, Party> = Map(),
  extra_lengths: Map<Text, Int> = Map(),  // by how much a stretch is longer than its `frozen_cars`
  pulls: List<CarId> = [],                // the car of each pull that `make` has made, oldest first
}

pub fn Model.order(edit self, options: Options) -> CarId {
  car = CarId("{@options.size}")
  @cars.push(car)
  @options[car] = options
  car
}

pub fn Model.held(self) -> List<CarId> {
  @options.keys()
    .filter(car => not @cars.has(car))
    .sorted_by(car => @pulls.find_last_where(pulled => pulled == car) else -1)
}

pub fn Model.launch(edit self) {
  @on_line += 1
  for name in @extra_lengths.keys() { @extra_lengths[name] = max(@extra_lengths[name] - 1, 0) }
}

pub fn Model.set_party(
  edit self,
  name: Str,
  kind: PartyKind,
  frozen_cars: FrozenCars,
  listed: [Limit],
) {
  keeps_length = @parties.get(name) is some(earlier) and earlier.frozen_cars <= frozen_cars
  extra_length = if keeps_length { max(@stretch_length(name) - frozen_cars, 0) } else { 0 }
  @extra_lengths[name] = extra_length
  @parties[name] = Party { kind, frozen_cars, limits: first_listed(listed) }
}

fn first_listed(take limits: List<Limit>) -> List<Limit> {
  for at in reverse 0..limits.size {
    if limits.find(limits[at]) != at { _ = limits.remove(at) }
  }

  limits
}

pub fn Model.stretch_length(self, party: Str) -> Int {
  @parties[party].frozen_cars + (@extra_lengths.get(party) else 0)
}

pub fn Model.stretch(self, party: Str) -> List<CarId> {
  @cars[@on_line..].first_items(@stretch_length(party))
}

pub fn Model.frozen_through(self, party: Str) -> Int? {
  @cars.find(try @stretch(party).last()).map(at => at + 1)
}

pub fn Model.make(edit self, change: Change) {
  (before, named) = (copy self, named_cars(change))
  @rearrange(change)
  for name in @parties.keys() {
    had = before.stretch(name)
    kept = had.filter(car => {
      at = @cars.find(car) else return false
      @cars[@on_line..at].all(ahead => had.has(ahead) or named.has(ahead))
    })

    @extra_lengths[name] = 0
    while not kept.all(car => @stretch(name).has(car)) { @extra_lengths[name] += 1 }
  }
}

fn Model.rearrange(edit self, change: Change) {
  match change {
    :batch(batch) => for single in batch.changes { @rearrange(alone(single)) }
    else => @cars = @after(change) else panic("it can be made")
  }

  if change is :pull(Pull { car }) { @pulls.push(car) }
}

// The number of a batch's first change that can't be made, if it has one.
pub fn Model.first_impossible(self, change: Change) -> Int? {
  :batch(batch) = change else return none
  var midway = copy self
  for at, single in batch.changes { midway.cars = midway.after(alone(single)) else return at + 1 }
  none
}

// A batch's change, as it would be asked for by itself.
pub fn alone(single: Single) -> Change {
  match single {
    :pull(pull) => :pull(pull)
    :advance(placement) => :advance(placement)
    :swap(cars) => :swap(cars)
    :reinstate(placement) => :reinstate(placement)
  }
}

// The sequence after a change, or none if it can't be made.
pub fn Model.after(self, change: Change) -> List<CarId>? {
  cars = match change {
    :pull(Pull { car }) => @cars.filter(other => other != car)
    :swap(Swap { car, other }) => {
      if not @cars.has(car) or not @cars.has(other) { return none }
      @cars.map(one => if one == car { other } else if one == other { car } else { one })
    }
    :advance(Placement { car, to }) => {
      if to > try @cars.find(car) { return none }
      @cars[..to - 1] + [car] + @cars[to - 1..].filter(other => other != car)
    }
    :reinstate(Placement { car, to }) => {
      if not @held().has(car) or to > @cars.size + 1 { return none }
      @cars[..to - 1] + [car] + @cars[to - 1..]
    }
    :batch(batch) => {
      var midway = copy self
      for single in batch.changes { midway.cars = try midway.after(alone(single)) }
      midway.cars
    }
  }

  if cars != @cars and cars.first_items(@on_line) == @cars[..@on_line] { cars } else { none }
}

pub fn named_cars(change: Change) -> List<CarId> {
  match change {
    :swap(Swap { car, other }) => [car, other]
    :pull(Pull { car }) | :advance(Placement { car, .. }) | :reinstate(Placement { car, .. }) => [
      car,
    ]
    :batch(batch) => batch.changes.flat_map(single => named_cars(alone(single)))
  }
}

// What a change asks for, which is the same however it's worded.
pub fn meaning(change: Change) -> List<Change> {
  match change {
    :batch(batch) => batch.changes.flat_map(single => meaning(alone(single)))
    :swap(Swap { car, other }) if other < car => [:swap(Swap { car: other, other: car })]
    else => [change]
  }
}

pub fn Model.moves(self, change: Change, after: [CarId]) -> List<Move> {
  var named = List<CarId>()
  for car in named_cars(change) { named.push_unique(car) }
  named.map(car => Move {
    car,
    from: @cars.find(car).map(at => at + 1),
    to: after.find(car).map(at => at + 1),
  })
}

// What it would do to each party, if the sequence became `after`.
pub fn Model.impacts(self, after: [CarId]) -> List<Impact> {
  var impacts = List<Impact>()
  for name in @parties.keys().sorted() {
    party = @parties[name]
    end = @on_line + @stretch_length(name)
    touches_frozen = after.first_items(end) != @cars.first_items(end)
    worsened = party.limits
      .map(limit => Worsening {
        limit,
        added_violations: @excess(limit, after) - @excess(limit, @cars),
      })
      .filter(worsening => worsening.added_violations > 0)
    if touches_frozen or not worsened.is_empty() {
      impacts.push(Impact { party: name, touches_frozen, worsened })
    }
  }

  impacts
}

fn Model.excess(self, limit: Limit, cars: [CarId]) -> Int {
  has_option = cars.map(car => @options[car].has(limit.option))
  var total = 0
  for start in 1 - limit.in_any..cars.size {
    window = has_option[max(start, 0)..min(start + limit.in_any, cars.size)]
    total += max(window.count(has => has) - limit.at_most, 0)
  }

  total
}

// The same plant, as the server would store it.
pub fn Model.state(self) -> State {
  var state = State()
  for car, options in @options { state.cars.put(car, Car { options }) }
  for name, party in @parties { state.parties.put(name, party) }
  for name in @extra_lengths.keys() {
    state.kept_through.put(name, @on_line + @stretch_length(name))
  }

  for at, car in @cars[..@on_line] { state.line.put(at + 1, car) }
  state.set_plan(Plan<CarId> { upcoming: @cars[@on_line..], held: @held() })
  state
}

// The roof station takes one sunroof in any 100 cars. One is `back` places before the next car to
// be launched, and the other is the last car, 100 places after it.
pub fn lone_sunroof(on_line: Size, back: Size) -> Model {
  var model = Model { on_line }
  for at in 0..=on_line + 100 {
    _ = model.order(if at == on_line - back or at == on_line + 100 { ["sunroof"] } else { [] })
  }

  limit = Limit { option: "sunroof", at_most: 1, in_any: 100 }
  model.parties["roof"] = Party { kind: :station, frozen_cars: 0, limits: [limit] }
  model
}

const option_names: List<Name> = ["sunroof", "rails", "towbar"]

// A car may list an option twice, which counts once.
pub fn random_options(edit rng: random.Rng) -> Options {
  List.filled_by(rng.below(3), _ => option_names[rng.below(option_names.size)])
}

// About a third of the cars have each option, so these limits are often just met or just broken.
pub fn random_station(edit rng: random.Rng, windows: [Int], most_frozen: Int) -> Party {
  limits = List.filled_by(rng.below(3), _ => {
    in_any = windows[rng.below(windows.size)]
    at_most = min(in_any / 4 + rng.below(2), in_any - 1)
    Limit { option: option_names[rng.below(2)], at_most, in_any }
  })

  Party { kind: :station, frozen_cars: rng.below(most_frozen + 1), limits: first_listed(limits) }
}

// A plant with up to 60 cars upcoming and 3 on hold.
pub fn random_plant(
  edit rng: random.Rng,
  most_on_line: Int = 250,
  windows: [Int] = [1, 2, 5, 30, 99, 100],
) -> Model {
  var model = Model { on_line: rng.below(most_on_line + 1) }
  held_count = rng.below(4)
  for _ in 0..model.on_line + 2 + rng.below(59) + held_count {
    _ = model.order(random_options(edit rng))
  }

  model.cars.truncate(model.cars.size - held_count)
  for name in ["paint", "roof", "trim"] {
    model.parties[name] = random_station(edit rng, windows, 10)
  }

  model.parties["seats"] = Party { kind: :supplier, frozen_cars: rng.below(70), limits: [] }
  for name, party in model.parties {
    if party.frozen_cars > 0 { model.extra_lengths[name] = rng.below(3) }
  }

  model
}

// This can usually be made, but may reach one place onto the line or past the end.
pub fn Model.random_single(self, edit rng: random.Rng) -> Single {
  (first, held) = (max(@on_line - 1, 0), @held())
  cars = @cars[first..] + held
  (car, other) = (cars[rng.below(cars.size)], cars[rng.below(cars.size)])
  to = first + 1 + rng.below(@cars.size + 2 - first)
  match rng.below(5) {
    0 => :pull(Pull { car })
    1 => :reinstate(Placement { car: rng.choice(held) else car, to })
    2 | 3 if car != other => :swap(Swap { car, other })
    else => :advance(Placement { car, to })
  }
}

// Half of these are batches. Few of a batch's changes are impossible when it's drawn, and many go
// back to a car that it has named, so as to undo part of it.
pub fn Model.random_change(self, edit rng: random.Rng) -> Change {
  if rng.below(2) == 0 { return alone(@random_single(edit rng)) }
  count = 1 + rng.below(5)
  var midway = copy self, changes = List<Single>()
  while changes.size < count {
    single = if rng.below(3) == 0 and rng.choice(changes) is some(earlier) {
      @random_return(edit rng, earlier)
    } else {
      midway.random_single(edit rng)
    }

    after = midway.after(alone(single))
    if after is some(cars) { midway.cars = cars }
    if after is not none or rng.below(12) == 0 { changes.push(single) }
  }

  :batch(Batch { changes })
}

// A change that takes the car of an earlier one back to about where it began.
fn Model.random_return(self, edit rng: random.Rng, earlier: Single) -> Single {
  match earlier {
    :pull(Pull { car }) =>
      :reinstate(Placement { car, to: 1 + (@cars.find(car) else @on_line) + rng.below(3) })
    :swap(cars) => :swap(cars)
    :advance(Placement { car, .. }) | :reinstate(Placement { car, .. }) => :pull(Pull { car })
  }
}

// The same change as another scheduler might word it, or now and then one that only shares some of
// its changes, or has them in another order.
pub fn random_echo(edit rng: random.Rng, change: Change) -> Change {
  var changes = change.singles().map(single => match single {
    :swap(Swap { car, other }) if rng.below(2) == 0 => Single.swap(Swap { car: other, other: car })
    else => single
  })

  if rng.below(4) == 0 { rng.shuffle(edit changes) }
  if rng.below(4) == 0 { changes.truncate(1 + rng.below(changes.size)) }
  if changes.size == 1 and rng.below(4) > 0 { alone(changes[0]) } else { :batch(Batch { changes }) }
}
