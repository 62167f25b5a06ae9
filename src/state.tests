// These tests break each rule in `State.rules` on purpose. The routes never do, so nothing else
// would notice if a rule were weakened or removed.
import ./change { Placement }
import ./review { Answer, Signature }
import ./workflow

const signature = Signature { name: "someone", at: Moment.epoch(), comment: "" }

// "a" is on the line, and "e" is on hold. The roof station can't take two sunroofs in a row.
// Request 1 would put "d" right behind "a".
fn sample_state() -> State {
  var state = State {}
  state.roles.put("meg", :manager)
  state.roles.put("sam", :scheduler)
  state.roles.put("rosa", :representative(access.Representative { party: "roof" }))
  for car in ["b", "c", "e"] { state.cars.put(car, Car { options: [] }) }
  for car in ["a", "d"] { state.cars.put(car, Car { options: ["sunroof"] }) }
  state.line.put(1, "a")
  state.set_plan(Plan { upcoming: ["b", "c", "d"], held: ["e"] })
  limit = Limit { option: "sunroof", at_most: 1, in_any: 2 }
  state.parties.put("roof", Party { kind: :station, frozen_cars: 0, limits: [limit] })
  workflow.submit(edit state, "1", :advance(Placement { car: "d", to: 2 }), signature)
  state
}

// Returns the name of the first rule that `user_id` would break by this edit of the sample.
fn broken_rule(user_id: Str, make_edit: fn(edit State)) -> Text? {
  rule_broken_from(sample_state(), user_id, make_edit)
}

fn rule_broken_from(before: State, user_id: Str, make_edit: fn(edit State)) -> Text? {
  var after = copy before, tx = saved_state.fake_tx(user_id, Moment.epoch())
  make_edit(edit after)
  saved_state.run_rules(before, after, edit tx)
  tx.broken_rule.map(rule => "{rule.text()}")
}

test "only a manager gives out roles" {
  expect broken_rule("meg", state => state.roles.put("sam", :manager)) is none
  expect broken_rule("sam", state => state.roles.put("sam", :manager))
    == "only a manager gives out roles"
}

test "every ordered car appears exactly once" {
  rule = "every ordered car appears exactly once"
  held: List<CarId> = each([], ["d"], ["a"], ["x"], ["e", "e"])
  expect broken_rule("sam", state => state.set_plan(Plan { upcoming: ["b", "c", "d"], held }))
    == rule
  expect broken_rule("sam", state => state.cars.put("x", Car { options: [] })) == rule
  expect broken_rule("sam", state => state.cars.remove("a")) == rule
  expect broken_rule("sam", state => state.line.put(2, "b")) == rule
}

test "cars on the line never move" {
  expect broken_rule("sam", state => state.line.put(1, "b")) == "cars on the line never move"
  expect broken_rule("sam", state => state.line.remove(1)) == "cars on the line never move"
}

test "only a manager sets up parties" {
  party = Party { kind: :supplier, frozen_cars: 0, limits: [] }
  expect broken_rule("meg", state => state.parties.put("seats", party)) is none
  expect broken_rule("sam", state => state.parties.put("seats", party))
    == "only a manager sets up parties"
}

fn consent_for_roof(edit state: State) {
  var review = state.requests.get("1") else panic("the sample has it")
  review.answer(1, "roof", Answer { decision: :consent, signature }) catch _ { panic("it's asked") }
  workflow.save_or_apply(edit state, "1", review, signature.at)
}

test "nobody is disturbed without consent or an override" {
  rule = "nobody is disturbed without consent or an override"
  crowded = Plan<CarId> { upcoming: ["d", "b", "c"], held: ["e"] }
  expect broken_rule("sam", state => state.set_plan(crowded)) == rule
  expect broken_rule("rosa", state => {
    consent_for_roof(edit state)
    expect state.plan() == crowded
  }) is none

  swapped = Plan<CarId> { upcoming: ["b", "d", "c"], held: ["e"] }
  var before = sample_state()
  frozen_cars = each(1, 2)
  before.parties.put("seats", Party { kind: :supplier, frozen_cars, limits: [] })
  expect (rule_broken_from(before, "sam", state => state.set_plan(swapped)) == rule)
    == (frozen_cars == 2)
}

test "a closed request never changes" {
  var before = sample_state()
  consent_for_roof(edit before)
  expect rule_broken_from(before, "meg", state => state.requests.remove("1"))
    == "a closed request never changes"
}

fn override_roof(edit state: State) {
  var review = state.requests.get("1") else panic("the sample has it")
  review.override(1, "roof", signature) catch _ { panic("its spacing gets worse") }
  workflow.save_or_apply(edit state, "1", review, signature.at)
}

test "nobody answers for someone else" {
  rule = "nobody answers for someone else"
  expect broken_rule("meg", override_roof) is none
  expect broken_rule(each("sam", "rosa"), override_roof) == rule
  expect broken_rule(each("sam", "meg"), consent_for_roof) == rule
}

test "everyone who is disturbed gets a notice, and keeps it" {
  expect broken_rule("rosa", state => {
    consent_for_roof(edit state)
    state.notices.remove(("roof", 1))
  }) == "everyone who is disturbed gets a notice"

  var before = sample_state()
  consent_for_roof(edit before)
  expect rule_broken_from(before, "meg", state => state.notices.remove(("roof", 1)))
    == "versions and notices never change"
}
