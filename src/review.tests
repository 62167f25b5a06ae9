import error
import server/saved_state
import ./access { Representative }
import ./audit
import ./change { Placement, Pull }
import ./model { Model }
import ./request_view { RequestView }
import ./spacing { Limit }
import ./state { Party, State }
import ./survey { Worsening }
import ./workflow

const signature = Signature { name: "someone", at: Moment.epoch(), comment: "" }
const yes = Answer { decision: :consent, signature }
const no = Answer { decision: :refuse, signature }
const seats = Impact { party: "seats", touches_frozen: true, worsened: [] }

fn roof(added_violations: Int) -> Impact {
  limit = Limit { option: "sunroof", at_most: 2, in_any: 5 }
  Impact { party: "roof", touches_frozen: false, worsened: [Worsening { limit, added_violations }] }
}

fn pulled_from(from: Int) -> List<Move> { [Move { car: "a", from, to: none }] }

fn sample() -> Review {
  Review(:pull(Pull { car: "a" }), signature, pulled_from(3), [roof(1), seats])
}

test "a change is approved once everyone consents, and is applied once" {
  var review = sample()
  review.answer(1, "seats", yes)
  expect review.check_approved() fails :still_waiting
  expect review.answer(1, "paint", yes) fails :not_asked
  review.answer(1, "roof", yes)
  review.mark_applied(1)
  expect review.check_approved() fails :closed
  expect review.withdraw() fails :closed
}

test "a supplier can't be overridden, and its refusal is final" {
  var review = sample()
  expect review.override(1, "seats", signature) fails :cannot_override
  review.answer(1, "seats", no)
  expect review.status is :refused
  expect review.answer(1, "seats", yes) fails :closed
}

test "a refusal over spacing stands until it's overridden or taken back" {
  var review = sample()
  review.answer(1, "roof", no)
  review.answer(1, "seats", yes)
  expect review.status is :open and not review.is_approved()
  if each(true, false) {
    review.override(1, "roof", signature)
  } else {
    review.answer(1, "roof", yes)
  }

  expect review.is_approved()
}

test "only a party whose impact has changed is asked again" {
  var review = sample()
  review.answer(1, "seats", yes)
  review.override(1, "roof", signature)
  review.revise(pulled_from(3), [roof(1), seats])
  expect review.revision == 1 and review.is_approved()

  review.revise(pulled_from(3), [roof(2), seats])
  expect review.asks.map(ask => ask.is_settled()) == [false, true]
  expect review.answer(1, "roof", yes) fails :outdated
}

test "everyone is asked again if the moves have changed" {
  var review = sample()
  review.answer(1, "seats", yes)
  review.revise(pulled_from(2), [roof(1), seats])
  expect review.revision == 2 and review.asks.all(ask => ask.answer is none)
}

// A plant as it could be stored before overrides were kept to spacing. Request 1 would advance G
// into the roof station's frozen stretch, and the manager has overridden that station.
fn overridden_stretch() -> State {
  var model = Model { cars: ["A", "B", "C", "D", "E", "F", "G", "H"] }
  for car in model.cars {
    model.options[car] = if car is "A" | "D" | "G" { ["sunroof"] } else { [] }
  }

  limit = Limit { option: "sunroof", at_most: 1, in_any: 2 }
  model.parties["roof"] = Party { kind: :station, frozen_cars: 3, limits: [limit] }
  model.parties["seats"] = Party { kind: :supplier, frozen_cars: 8, limits: [] }

  var state = model.state()
  state.roles.put("roof", :representative(Representative { party: "roof" }))
  state.roles.put("seats", :representative(Representative { party: "seats" }))
  workflow.submit(edit state, "1", :advance(Placement { car: "G", to: 2 }), signature)
  _ = state.requests.update("1", review => review.asks[0].override = signature)
  state
}

// The party answers request 1, in a write that has to pass the rules.
fn respond(edit state: State, party: Str, answer: Answer) {
  before = copy state
  var review = error.found(state.requests.get("1")), tx = saved_state.fake_tx(party, signature.at)
  review.answer(1, party, answer)
  workflow.save_or_apply(edit state, "1", review, signature.at)
  saved_state.run_rules(before, state, edit tx)
  expect tx.broken_rule is none
}

fn shown(state: State) -> RequestView { RequestView("1", error.found(state.requests.get("1"))) }

test "a saved override of a frozen stretch is still shown, but the station has to consent" {
  var state = overridden_stretch()
  if each(false, true) {
    _ = state.requests.update("1", review => review.asks[0].answer = no)
  }

  workflow.revise_open_requests(edit state)
  expect shown(state).status == "open" and shown(state).waiting_for == ["roof", "seats"]

  respond(edit state, "seats", yes)
  expect state.plan().upcoming.join(" ") == "A B C D E F G H"
  respond(edit state, "roof", yes)
  expect state.plan().upcoming.join(" ") == "A G B C D E F H"
  expect shown(state).status == "applied" and shown(state).asks[0].overridden is not none
}

test "a saved override of a frozen stretch doesn't stop the station from ending the request" {
  var state = overridden_stretch()
  respond(edit state, "roof", no)
  expect shown(state).status == "refused"
}

test "a request applied by a stretch's override reads as it did, though no write may make another" {
  var review = error.found(overridden_stretch().requests.get("1"))
  review.answer(1, "seats", yes)
  review.status = :applied(1)
  view = RequestView("1", review)
  expect view.status == "applied" and view.waiting_for == [] and view.asks[0].overridden is not none
  expect not audit.respects_frozen_stretches(review)
}
