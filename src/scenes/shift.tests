// Gives random actions to both a running server and the model, and compares them after each one.
import json { Json }
import random
import server/scenarios { TestClient }
import ../change { Move }
import ../desk { Case, Desk }
import ../main { with_server }
import ../model { Model, random_echo, random_options, random_station }
import ../names { CarId }
import ../review { Decision }
import ../spacing { Limit }
import ./helpers/calls { appoint, log_in, represent }

with scenarios

const party_names: List<Text> = ["roof", "seats", "trim"]

// `ids` has the server's id for each of the model's cases.
data Shift {
  manager: TestClient,
  scheduler: TestClient,
  representatives: Map<Text, TestClient> = Map(),
  desk: Desk = Desk { plant: Model {} },
  ids: List<Text> = [],
}

test "through a random shift, the server agrees with the model" (seed: u64) {
  with_server(() => work(seed))
}

// Each party's representative has its name.
fn work(seed: u64) {
  manager = log_in("meg")
  scheduler = appoint(manager, "sam", `{"role":"scheduler"}`)
  var rng = random.new(seed), shift = Shift { manager, scheduler }
  for party in party_names {
    shift.set_party(edit rng, party)
    shift.representatives[party] = represent(manager, party, party)
  }

  for _ in 0..10 { shift.order(edit rng) }
  for _ in 0..60 {
    if rng.below(4) == 0 {
      shift.list_limits_again(edit rng, ["roof", "trim"][rng.below(2)])
    }

    before = copy shift.desk
    shift.act(edit rng)
    shift.expect_same_requests()
    shift.expect_same_sequence()
    shift.expect_same_parties()
    if shift.desk.version > before.version { shift.expect_notices(before) }
    cars = shift.desk.plant.options.keys()
    shift.expect_same_lookups(cars[rng.below(cars.size)])
  }

  for car in shift.desk.plant.options.keys() { shift.expect_same_lookups(car) }
}

fn Shift.act(edit self, edit rng: random.Rng) {
  match rng.below(40) {
    0..=10 => @submit(edit rng)
    11..=13 => @launch()
    14..=16 => @order(edit rng)
    17..=19 => @set_party(edit rng, party_names[rng.below(party_names.size)])
    else => if not @ids.is_empty() { @act_on_request(edit rng) }
  }
}

fn Shift.submit(edit self, edit rng: random.Rng) {
  open = @desk.cases.filter(case => case.status == "open")
  change = if rng.below(4) == 0 and rng.choice(open) is some(case) {
    random_echo(edit rng, case.change)
  } else {
    @desk.plant.random_change(edit rng)
  }

  body = json.object().put("change", change).put("comment", "case {@ids.size}")
  reply = @scheduler.post("/requests", body.finish())
  if @desk.plant.first_impossible(change) is some(number) {
    expect reply.text_at("message").contains("change {number} ")
  }

  is_possible = @desk.submit(change)
  expect reply.status() == if is_possible { 201 } else { 409 }
  if is_possible { @ids.push(reply.text_at("id")) }
}

fn Shift.launch(edit self) {
  car = @desk.plant.cars.get(@desk.plant.on_line) else return
  expect @scheduler.post("/line", json.object().put("car", car).finish()).status() == 201
  @desk.plant.launch()
  @desk.review_again()
}

fn Shift.order(edit self, edit rng: random.Rng) {
  options = random_options(edit rng)
  car = json.object().put("id", @desk.plant.order(options)).put("options", options).finish()
  expect @scheduler.post("/cars", `{"cars":[` + car + "]}").status() == 201
  @desk.review_again()
}

fn Shift.set_party(edit self, edit rng: random.Rng, name: Str) {
  station = random_station(edit rng, [2, 3, 5], 4)
  @save_party(name, station.frozen_cars, station.limits)
}

// Saves the limits that a party already has, in any order, and perhaps some of them twice.
fn Shift.list_limits_again(edit self, edit rng: random.Rng, name: Str) {
  party = @desk.plant.parties[name]
  var limits = party.limits + party.limits.filter(_ => rng.below(2) == 0)
  rng.shuffle(edit limits)
  @save_party(name, party.frozen_cars, limits)
}

fn Shift.save_party(edit self, name: Str, frozen_cars: Int, limits: List<Limit>) {
  frozen = json.object().put("frozen_cars", frozen_cars)
  if name == "seats" {
    expect @manager.put("/suppliers/{name}", frozen.finish()).status() == 204
    @desk.plant.set_party(name, :supplier, frozen_cars, [])
  } else {
    expect @manager.put("/stations/{name}", frozen.put("limits", limits).finish()).status() == 204
    @desk.plant.set_party(name, :station, frozen_cars, limits)
  }

  @desk.review_again()
}

// This is usually an open request, its latest revision and a party that it's waiting for.
fn Shift.act_on_request(edit self, edit rng: random.Rng) {
  all = List.filled_by(@ids.size, at => at)
  at = mostly(edit rng, all.filter(at => @desk.cases[at].status == "open"), all)
  case = @desk.cases[at]
  revision = mostly(edit rng, [case.revision], [case.revision - 1, case.revision + 1])
  party = mostly(edit rng, case.waiting_for, party_names)
  (path, body) = ("/requests/{@ids[at]}", json.object().put("revision", revision))
  (reply, expected) = match rng.below(12) {
    0 => (@scheduler.post("{path}/withdraw", ""), @desk.withdraw(at))
    1 => (@scheduler.post("{path}/apply", ""), @desk.apply(at))
    2..=4 => (
      @manager.post("{path}/override", body.put("station", party).put("comment", "rush").finish()),
      @desk.override(at, revision, party, "meg"),
    )
    else => {
      decision: Decision = if rng.below(5) == 0 { :refuse } else { :consent }
      (
        @representatives[party].post("{path}/answer", body.put("decision", decision.name).finish()),
        @desk.answer(at, revision, party, decision),
      )
    }
  }

  expect (if reply.status() == 200 { "" } else { reply.text_at("error") }) == expected
}

fn mostly<T: Copy + Owned>(edit rng: random.Rng, usual: [T], others: [T]) -> T {
  choices = if usual.is_empty() or rng.below(8) == 0 { others } else { usual }
  choices[rng.below(choices.size)]
}

fn Shift.expect_same_requests(self) {
  listed = @manager.get("/requests?limit=200").json_at("requests")
  var cases = json.decode<List<Case>>(listed)
  for edit case in cases {
    if case.lapsed_because != "already_made" { case.lapsed_because = none }
  }

  expect cases == @desk.cases
}

data Slot { position: Int, car: CarId, options: List<Text> }
data Page is Json { version: Int, on_line: Int, cars: List<Slot>, on_hold: List<CarId> }

fn Shift.expect_same_sequence(self) {
  page = json.decode<Page>(@scheduler.get("/sequence?from=1").body)
  expect page.cars.map(slot => slot.car) == @desk.plant.cars
  expect page.on_hold == @desk.plant.held()
  expect page.version == @desk.version and page.on_line == @desk.plant.on_line
}

data ListedParty is Json { name: Text, frozen_cars: Int, frozen_through: Int?, limits: List<Limit> }

fn Shift.expect_same_parties(self) {
  plant = @desk.plant
  expect json.decode<List<ListedParty>>(@scheduler.get("/parties").json_at("parties"))
    == party_names.map(name => ListedParty {
      name,
      frozen_cars: plant.parties[name].frozen_cars,
      frozen_through: plant.frozen_through(name),
      limits: plant.parties[name].limits,
    })
}

data PulledBy { request: Text, comment: Text }

data Lookup is Json {
  car: CarId,
  options: List<Text>,
  status: Text,
  position: Int?,
  open_requests: List<Text>,
  pulled_by: PulledBy?,
}

fn Shift.expect_same_lookups(self, car: CarId) {
  found = json.decode<Lookup>(@scheduler.get("/cars/{car}").body)
  expect found == @modeled_lookup(car, none)
  if found.position is some(position) {
    page = json.decode<Page>(@scheduler.get("/sequence?from={position}&limit=1").body)
    expect page.cars == [Slot { position, car, options: found.options }]
  }

  for party, client in @representatives {
    expect json.decode<Lookup>(client.get("/cars/{car}").body) == @modeled_lookup(car, party)
  }
}

fn Shift.modeled_lookup(self, car: CarId, party: Text?) -> Lookup {
  position = @desk.plant.cars.find(car).map(at => at + 1)
  Lookup {
    car,
    options: @desk.plant.options[car].map(option => "{option}"),
    status: match position {
      none => "on_hold"
      some(place) if place <= @desk.plant.on_line => "on_line"
      else => "upcoming"
    },
    position,
    open_requests: @desk.open_cases(car, party).map(at => @ids[at]),
    pulled_by: @desk.puller(car, party)
      .map(at => PulledBy { request: @ids[at], comment: "case {at}" }),
  }
}

data Entry { car: CarId, position: Int }
data Correction is Json { moves: List<Move>, entered: List<Entry>, frozen_through: Int? }

fn entries_of(plant: Model, party: Str) -> List<Entry> {
  cars = plant.stretch(party)
  List.filled_by(cars.size, at => Entry { car: cars[at], position: plant.on_line + at + 1 })
}

// Just those who were disturbed get a notice, and it takes them from the old sequence to the new,
// and from their old stretch to their new one.
fn Shift.expect_notices(self, before: Desk) {
  disturbed = before.plant.impacts(@desk.plant.cars).map(impact => impact.party)
  for party, client in @representatives {
    reply = client.get("/parties/{party}/notices?after={before.version}")
    expect reply.int_at("notices.size") == if disturbed.has(party) { 1 } else { 0 }
    (had, has) = (entries_of(before.plant, party), entries_of(@desk.plant, party))
    if not disturbed.has(party) {
      expect has == had
      continue
    }

    at = @ids.find(reply.text_at("notices.0.request")) else panic("it was submitted")
    expect reply.int_at("notices.0.version") == @desk.version
      and @desk.cases[at].version == @desk.version
    notice = json.decode<Correction>(reply.json_at("notices.0"))
    expect replay(before.plant.cars, notice.moves) == @desk.plant.cars
    expect new_stretch(had, notice) == has
    expect notice.entered == has.filter(entry => not had.any(earlier => earlier.car == entry.car))
  }
}

// What README.md tells a party to do.
fn new_stretch(had: [Entry], notice: Correction) -> List<Entry> {
  last = notice.frozen_through else return []
  first = (had + notice.entered)[0].position
  var others =
    had.map(entry => entry.car).filter(car => not notice.moves.any(move => move.car == car))
  List.filled_by(last - first + 1, offset => {
    position = first + offset
    given = notice.entered.first_where(entry => entry.position == position)?.car
      else notice.moves.first_where(move => move.to == position)?.car
    Entry { car: given else others.remove(0), position }
  })
}

// A supplier empties the old positions, from the back, and then fills the new ones from the front.
fn replay(take cars: List<CarId>, moves: [Move]) -> List<CarId> {
  for move in reverse moves.sorted_by(move => move.from else 0) {
    if move.from is some(from) { expect cars.remove(from - 1) == move.car }
  }

  for move in moves.sorted_by(move => move.to else 0) {
    if move.to is some(to) { cars.insert(to - 1, move.car) }
  }

  cars
}
