// Compares the workflow with the plain model, in thousands of short runs on one small plant.
import ./change { Batch, Placement, Pull, Single, Swap }
import ./model { alone, meaning, Model }
import ./review { Answer }
import ./spacing { Limit }
import ./state { Options, Party }

const car_count = 9
const signature = Signature { name: "someone", at: Moment.epoch(), comment: "" }

const parties: List<(Text, Party)> = [
  (
    "roof",
    Party {
      kind: :station,
      frozen_cars: 1,
      limits: [
        Limit { option: "sunroof", at_most: 2, in_any: 5 },
        Limit { option: "rails", at_most: 1, in_any: 3 },
      ],
    },
  ),
  ("seats", Party { kind: :supplier, frozen_cars: 3, limits: [] }),
  (
    "trim",
    Party {
      kind: :station,
      frozen_cars: 0,
      limits: [Limit { option: "sunroof", at_most: 1, in_any: 2 }],
    },
  ),
]

fn options_of(car: Int) -> Options {
  match car {
    0 | 6 => ["sunroof", "rails"]
    2 | 5 => ["sunroof"]
    3 => ["rails"]
    else => []
  }
}

type Number = Int where 0 <= it < car_count

type Wish =
  | pull(Number)
  | advance(Number, Number)
  | swap(Number, Number)
  | reinstate(Number, Number)

fn id_of(car: Int) -> CarId { CarId("{car}") }

fn single_for(wish: Wish) -> Single? {
  match wish {
    :swap(a, b) if a == b => none  // A Swap can't hold this.
    :pull(car) => :pull(Pull { car: id_of(car) })
    :swap(a, b) => :swap(Swap { car: id_of(a), other: id_of(b) })
    :advance(car, to) => :advance(Placement { car: id_of(car), to: to + 1 })
    :reinstate(car, to) => :reinstate(Placement { car: id_of(car), to: to + 1 })
  }
}

fn change_for(event: Event) -> Change? {
  match event {
    :submit(wish) => alone(try single_for(wish))
    :submit_two(first, second) =>
      :batch(Batch { changes: [try single_for(first), try single_for(second)] })
    :submit_return(car, wish, to) => {
      (out, back) = (try single_for(:pull(car)), try single_for(:reinstate(car, to)))
      :batch(Batch { changes: [out, try single_for(wish), back] })
    }
    :consent(_) | :launch => none
  }
}

// `submit_return` pulls a car, makes another change and reinstates the car, all in one batch.
// `consent` picks an open request, and the first party that it's waiting for consents. If there's
// none, a scheduler applies it.
type Event =
  | submit(Wish)
  | submit_two(Wish, Wish)
  | submit_return(Number, Wish, Number)
  | consent(Number)
  | launch

test "the sequence, who is asked and who is notified all agree with the model" (
  events: [Event; 24],
) {
  var model = Model { parties: Map.of_pairs(parties) }
  for car in 0..car_count { _ = model.order(options_of(car)) }

  var state = model.state(), open = Map<Text, Change>()
  for turn, event in events {
    var id = "{turn}"
    match event {
      :launch => {
        _ = launch(edit state, model.cars.get(model.on_line) else continue)
        model.launch()
      }
      :submit(_) | :submit_two(_, _) | :submit_return(_, _, _) => {
        change = change_for(event) else continue
        if model.after(change) is none {
          expect submit(edit state, id, change, signature) fails error.Error { status: 409, .. }
        } else {
          submit(edit state, id, change, signature)
          open[id] = change
        }
      }
      :consent(pick) => {
        if open.is_empty() { continue }
        id = open.keys()[pick % open.size]
        var review = error.found(state.requests.get(id))
        if review.asks.first_where(ask => not ask.is_settled()) is some(ask) {
          review.answer(review.revision, ask.impact.party, Answer { decision: :consent, signature })
          save_or_apply(edit state, id, review, signature.at)
        } else {
          apply(edit state, id, review, signature.at)
        }
      }
    }

    if state.requests.get(id)?.status is some(:applied(version)) {
      change = error.found(open.swap_remove(id))
      after = error.found(model.after(change))
      notified = parties.map(((name, _)) => name).filter(name => state.notices.has((name, version)))
      expect notified == model.impacts(after).map(impact => impact.party)
      model.make(change)
      open.retain((_, other) => meaning(other) != meaning(change))
    }

    open.retain((_, change) => model.after(change) is not none)
    expect_same(state, model, open)
  }
}

fn expect_same(state: State, model: Model, open: Map<Text, Change>) {
  expect state.line.all().values() + state.plan().upcoming == model.cars
  expect state.plan().held == model.held()
  expect state.open_requests().size == open.size
  for (id, review) in state.open_requests() {
    after = error.found(model.after(error.found(open.get(id))))
    expect review.asks.map(ask => ask.impact) == model.impacts(after)
    expect review.moves == model.moves(review.change, after)
  }
}
