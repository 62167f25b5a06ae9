// Compares the workflow with the plain model, in thousands of short runs on one small plant.
import ./change { Placement, Pull, Swap }
import ./model { Model }
import ./review { Answer }
import ./spacing { Limit }
import ./state { Options, Party }

const car_count = 9
const signature = Signature { name: "someone", at: Moment.epoch(), comment: "" }

const parties: List<(Text, Party)> = [
  (
    "roof",
    Party {
      kind: :station,
      frozen_cars: 1,
      limits: [
        Limit { option: "sunroof", at_most: 2, in_any: 5 },
        Limit { option: "rails", at_most: 1, in_any: 3 },
      ],
    },
  ),
  ("seats", Party { kind: :supplier, frozen_cars: 3, limits: [] }),
  (
    "trim",
    Party {
      kind: :station,
      frozen_cars: 0,
      limits: [Limit { option: "sunroof", at_most: 1, in_any: 2 }],
    },
  ),
]

fn options_of(car: Int) -> Options {
  match car {
    0 | 6 => ["sunroof", "rails"]
    2 | 5 => ["sunroof"]
    3 => ["rails"]
    else => []
  }
}

type Number = Int where 0 <= it < car_count

type Wish =
  | pull(Number)
  | advance(Number, Number)
  | swap(Number, Number)
  | reinstate(Number, Number)

fn id_of(car: Int) -> CarId { CarId("{car}") }

fn change_for(wish: Wish) -> Change {
  match wish {
    :pull(car) => :pull(Pull { car: id_of(car) })
    :swap(a, b) => :swap(Swap { car: id_of(a), other: id_of(b) })
    :advance(car, to) => :advance(Placement { car: id_of(car), to: to + 1 })
    :reinstate(car, to) => :reinstate(Placement { car: id_of(car), to: to + 1 })
  }
}

// `consent` picks an open request, and the first party that it's waiting for consents. If there's
// none, a scheduler applies it.
type Event = submit(Wish) | consent(Number) | launch

test "the sequence, who is asked and who is notified all agree with the model" (
  events: [Event; 24],
) {
  var model = Model { parties: Map.of_pairs(parties) }
  for car in 0..car_count { _ = model.order(options_of(car)) }

  var state = model.state(), open = Map<Text, Change>()
  for turn, event in events {
    var id = "{turn}"
    match event {
      :launch => {
        _ = launch(edit state, model.cars.get(model.on_line) else continue)
        model.on_line += 1
      }
      :submit(:swap(a, b)) if a == b => continue  // A Swap can't hold this.
      :submit(wish) if model.after(change_for(wish)) is none => {
        expect submit(edit state, id, change_for(wish), signature) fails error.Error {
          status: 409,
          ..,
        }
      }
      :submit(wish) => {
        submit(edit state, id, change_for(wish), signature)
        open[id] = change_for(wish)
      }
      :consent(pick) => {
        if open.is_empty() { continue }
        id = open.keys()[pick % open.size]
        var review = error.found(state.requests.get(id))
        if review.asks.first_where(ask => not ask.is_settled()) is some(ask) {
          review.answer(review.revision, ask.impact.party, Answer { decision: :consent, signature })
          save_or_apply(edit state, id, review, signature.at)
        } else {
          apply(edit state, id, review, signature.at)
        }
      }
    }

    if state.requests.get(id)?.status is some(:applied(version)) {
      after = error.found(model.after(error.found(open.swap_remove(id))))
      notified = parties.map(((name, _)) => name).filter(name => state.notices.has((name, version)))
      expect notified == model.impacts(after).map(impact => impact.party)
      model.cars = after
    }

    open.retain((_, change) => model.after(change) is not none)
    expect_same(state, model, open)
  }
}

fn expect_same(state: State, model: Model, open: Map<Text, Change>) {
  expect state.line.all().values() + state.plan().upcoming == model.cars
  expect state.plan().held.sorted() == model.held()
  expect state.open_requests().size == open.size
  for (id, review) in state.open_requests() {
    after = error.found(model.after(error.found(open.get(id))))
    expect review.asks.map(ask => ask.impact) == model.impacts(after)
  }
}
