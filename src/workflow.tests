// Compares the workflow with a plain model, which keeps the whole sequence in one list and calls
// none of the real code. Cars are numbers there.
import ./change { Placement, Pull, Swap }
import ./plan { Plan }
import ./review { Answer }
import ./spacing { Limit }
import ./state { Car, Options, Party }

const car_count = 9
const signature = Signature { name: "someone", at: Moment.epoch(), comment: "" }

const parties: List<(Text, Party)> = [
  (
    "roof",
    Party {
      kind: :station,
      frozen_cars: 1,
      limits: [
        Limit { option: "sunroof", at_most: 2, in_any: 5 },
        Limit { option: "rails", at_most: 1, in_any: 3 },
      ],
    },
  ),
  ("seats", Party { kind: :supplier, frozen_cars: 3, limits: [] }),
  (
    "trim",
    Party {
      kind: :station,
      frozen_cars: 0,
      limits: [Limit { option: "sunroof", at_most: 1, in_any: 2 }],
    },
  ),
]

fn options_of(car: Int) -> Options {
  match car {
    0 | 6 => ["sunroof", "rails"]
    2 | 5 => ["sunroof"]
    3 => ["rails"]
    else => []
  }
}

type Number = Int where 0 <= it < car_count

type Wish =
  | pull(Number)
  | advance(Number, Number)
  | swap(Number, Number)
  | reinstate(Number, Number)

data Model { cars: List<Int>, on_line: Size = 0 }

// The sequence after a wish, or none if it can't be granted.
fn Model.after(self, wish: Wish) -> List<Int>? {
  cars = match wish {
    :pull(car) => @cars.filter(other => other != car)
    :swap(a, b) => {
      if not @cars.has(a) or not @cars.has(b) { return none }
      @cars.map(car => if car == a { Int(b) } else if car == b { Int(a) } else { car })
    }
    :advance(car, to) => {
      if to >= try @cars.find(car) { return none }
      @cars[..to] + [Int(car)] + @cars[to..].filter(other => other != car)
    }
    :reinstate(car, to) => {
      if @cars.has(car) or to > @cars.size { return none }
      @cars[..to] + [Int(car)] + @cars[to..]
    }
  }

  if cars != @cars and cars.first_items(@on_line) == @cars[..@on_line] { cars } else { none }
}

fn Model.disturbed_by(self, after: [Int]) -> List<Text> {
  parties
    .filter(((_, party)) => {
      end = @on_line + party.frozen_cars
      after.first_items(end) != @cars.first_items(end)
        or party.limits.any(limit => excess(limit, after) > excess(limit, @cars))
    })
    .map(((name, _)) => name)
}

fn excess(limit: Limit, cars: [Int]) -> Int {
  var total = 0
  for start in 1 - limit.in_any..cars.size {
    window = cars[max(start, 0)..min(start + limit.in_any, cars.size)]
    total += max(window.count(car => options_of(car).has(limit.option)) - limit.at_most, 0)
  }

  total
}

fn id_of(car: Int) -> CarId { CarId("{car}") }

fn change_for(wish: Wish) -> Change {
  match wish {
    :pull(car) => :pull(Pull { car: id_of(car) })
    :swap(a, b) => :swap(Swap { car: id_of(a), other: id_of(b) })
    :advance(car, to) => :advance(Placement { car: id_of(car), to: to + 1 })
    :reinstate(car, to) => :reinstate(Placement { car: id_of(car), to: to + 1 })
  }
}

// `consent` picks an open request, and the first party that it's waiting for consents.
type Event = submit(Wish) | consent(Number) | launch

test "the sequence, who is asked and who is notified all agree with the model" (
  events: [Event; 24],
) {
  var model = Model { cars: List.filled_by(car_count, car => car) }, state = State()
  for car in model.cars { state.cars.put(id_of(car), Car { options: options_of(car) }) }
  for (name, party) in parties { state.parties.put(name, party) }
  state.set_plan(Plan<CarId> { upcoming: model.cars.map(id_of) })

  var open = Map<Text, Wish>()
  for turn, event in events {
    var id = "{turn}"
    match event {
      :launch => {
        _ = launch(edit state, id_of(model.cars.get(model.on_line) else continue))
        model.on_line += 1
      }
      :submit(:swap(a, b)) if a == b => continue  // A Swap can't hold this.
      :submit(wish) if model.after(wish) is none => {
        expect submit(edit state, id, change_for(wish), signature) fails error.Error {
          status: 409,
          ..,
        }
      }
      :submit(wish) => {
        submit(edit state, id, change_for(wish), signature)
        open[id] = wish
      }
      :consent(pick) => {
        if open.is_empty() { continue }
        id = open.keys()[pick % open.size]
        var review = error.found(state.requests.get(id))
        if review.asks.first_where(ask => not ask.is_settled()) is some(ask) {
          review.answer(review.revision, ask.impact.party, Answer { decision: :consent, signature })
        }

        save_or_apply(edit state, id, review, signature.at)
      }
    }

    if state.requests.get(id)?.status is some(:applied(version)) {
      after = error.found(model.after(error.found(open.swap_remove(id))))
      notified = parties.map(((name, _)) => name).filter(name => state.notices.has((name, version)))
      expect notified == model.disturbed_by(after)
      model.cars = after
    }

    open.retain((_, wish) => model.after(wish) is not none)
    expect_same(state, model, open)
  }
}

fn expect_same(state: State, model: Model, open: Map<Text, Wish>) {
  expect state.line.all().values() + state.plan().upcoming == model.cars.map(id_of)
  held = List.filled_by(car_count, car => car).filter(car => not model.cars.has(car))
  expect state.plan().held.sorted() == held.map(id_of)
  expect state.open_requests().size == open.size
  for (id, review) in state.open_requests() {
    after = error.found(model.after(error.found(open.get(id))))
    expect review.asks.map(ask => ask.impact.party) == model.disturbed_by(after)
  }
}
