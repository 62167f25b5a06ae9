// These tests break each rule on purpose. The routes never do, so nothing else would notice if a
// rule were weakened or removed.
import ./access
import ./change { Batch, Change, Move, Placement, Pull, Swap }
import ./names { CarId }
import ./plan { Plan }
import ./review { Answer, Review, Signature }
import ./spacing { Limit }
import ./state { Car, Notice, Party }
import ./stretch { Entry, NewStretch }
import ./survey { Worsening }
import ./workflow

const signature = Signature { name: "someone", at: Moment.epoch(), comment: "" }
const who_applies = "only a scheduler, or the last consent or override, applies a request"

// "a" is on the line, and "e" is on hold. The roof station can't take two sunroofs in a row.
// Request 1 would put "d" right behind "a".
fn sample_state() -> State {
  var state = State()
  state.roles.put("meg", :manager)
  state.roles.put("sam", :scheduler)
  state.roles.put("rosa", :representative(access.Representative { party: "roof" }))
  for car in ["b", "c", "e"] { state.cars.put(car, Car { options: [] }) }
  for car in ["a", "d"] { state.cars.put(car, Car { options: ["sunroof"] }) }
  state.line.put(1, "a")
  state.set_plan(Plan { upcoming: ["b", "c", "d"], held: ["e"] })
  limit = Limit { option: "sunroof", at_most: 1, in_any: 2 }
  state.parties.put("roof", Party { kind: :station, frozen_cars: 0, limits: [limit] })
  workflow.submit(edit state, "1", :advance(Placement { car: "d", to: 2 }), signature)
  state
}

// The roof station has frozen "b", which request 1 would shift back.
fn frozen_sample() -> State {
  var state = sample_state()
  _ = state.parties.update("roof", roof => roof.frozen_cars = 1)
  workflow.revise_open_requests(edit state)
  settle_only(edit state, :consent)
  state
}

fn sample_request(state: State) -> Review {
  state.requests.get("1") else panic("the sample has it")
}

fn sample_impacts() -> List<Impact> { sample_request(sample_state()).asks.map(ask => ask.impact) }

// Returns the name of the first rule that `user_id` would break by this edit of the sample.
fn broken_rule(user_id: Str, make_edit: fn(edit State)) -> Text? {
  rule_broken_from(sample_state(), user_id, make_edit)
}

fn rule_broken_from(before: State, user_id: Str, make_edit: fn(edit State)) -> Text? {
  var after = copy before, tx = saved_state.fake_tx(user_id, Moment.epoch())
  make_edit(edit after)
  saved_state.run_rules(before, after, edit tx)
  tx.broken_rule.map(rule => "{rule.text()}")
}

// Saves request 1 as if it had shown these moves and this impact.
fn show_instead(edit state: State, moves: [Move], impacts: [Impact]) {
  review = sample_request(state)
  state.requests.put("1", Review(review.change, signature, moves, impacts))
}

fn revise_sample(edit state: State, moves: [Move], impacts: [Impact]) {
  _ = state.requests.update("1", review => review.revise(moves, impacts))
}

fn apply_sample(edit state: State) {
  review = sample_request(state)
  if not review.is_approved() { panic("it has nobody to wait for") }
  workflow.apply(edit state, "1", review, signature.at)
}

type Means = consent | override

// Request 1, once the roof station has consented to it or been overridden.
fn settled(state: State, means: Means) -> Review {
  var review = sample_request(state)
  {
    match means {
      :consent => review.answer(review.revision, "roof", Answer { decision: :consent, signature })
      :override => review.override(review.revision, "roof", signature)
    }
  } catch _ {
    panic("its spacing gets worse")
  }

  review
}

fn settle_only(edit state: State, means: Means) { state.requests.put("1", settled(state, means)) }

fn settle_and_apply(edit state: State, means: Means) {
  workflow.save_or_apply(edit state, "1", settled(state, means), signature.at)
}

test "only a manager gives out roles" {
  expect broken_rule("meg", state => state.roles.put("sam", :manager)) is none
  expect broken_rule("sam", state => state.roles.put("sam", :manager))
    == "only a manager gives out roles"
}

test "a manager from the server's settings has no powers left once they're dismissed" {
  before = sample_state()
  var after = copy before, tx = saved_state.fake_tx("max", Moment.epoch(), role: 1)
  if each(true, false) { after.roles.put("max", :manager) } else { after.parties.remove("roof") }
  saved_state.run_rules(before, after, edit tx)
  expect tx.broken_rule is some(rule) and "{rule.text()}".starts_with("only a manager")
}

test "every ordered car appears exactly once" {
  rule = "every ordered car appears exactly once"
  held: List<CarId> = each([], ["d"], ["a"], ["x"], ["e", "e"])
  expect broken_rule("sam", state => state.set_plan(Plan { upcoming: ["b", "c", "d"], held }))
    == rule
  expect broken_rule("sam", state => state.cars.put("x", Car { options: [] })) == rule
  expect broken_rule("sam", state => state.cars.remove("a")) == rule
  expect broken_rule("sam", state => state.line.put(2, "b")) == rule
}

test "cars on the line never move" {
  expect broken_rule("sam", state => state.line.put(1, "b")) == "cars on the line never move"
  expect broken_rule("sam", state => state.line.remove(1)) == "cars on the line never move"
}

test "a launched car takes the next position" {
  rule = "a launched car takes the next position"
  expect broken_rule("sam", state => state.line.put(0, "b")) == rule

  position = each(2, 3)
  expect broken_rule("sam", state => {
    state.line.put(position, "b")
    state.set_plan(Plan { upcoming: ["c", "d"], held: ["e"] })
  }) == if position == 2 { none } else { rule }
}

test "only a manager sets up parties" {
  party = Party { kind: :supplier, frozen_cars: 0, limits: [] }
  expect broken_rule("meg", state => state.parties.put("seats", party)) is none
  expect broken_rule("sam", state => state.parties.put("seats", party))
    == "only a manager sets up parties"
}

test "nobody is disturbed without consent or an override" {
  rule = "nobody is disturbed without consent or an override"
  crowded = Plan<CarId> { upcoming: ["d", "b", "c"], held: ["e"] }
  expect broken_rule("sam", state => state.set_plan(crowded)) == rule
  expect broken_rule("rosa", state => {
    settle_and_apply(edit state, :consent)
    expect state.plan() == crowded
  }) is none

  swapped = Plan<CarId> { upcoming: ["b", "d", "c"], held: ["e"] }
  var before = sample_state()
  frozen_cars = each(1, 2)
  before.parties.put("seats", Party { kind: :supplier, frozen_cars, limits: [] })
  expect (rule_broken_from(before, "sam", state => state.set_plan(swapped)) == rule)
    == (frozen_cars == 2)
}

test "a closed request never changes" {
  var before = sample_state()
  settle_and_apply(edit before, :consent)
  expect rule_broken_from(before, "meg", state => state.requests.remove("1"))
    == "a closed request never changes"
}

test "nobody answers for someone else" {
  rule = "nobody answers for someone else"
  expect broken_rule("meg", state => settle_and_apply(edit state, :override)) is none
  expect broken_rule(each("sam", "rosa"), state => settle_and_apply(edit state, :override)) == rule
  expect broken_rule(each("sam", "meg"), state => settle_and_apply(edit state, :consent)) == rule
}

test "everyone who is disturbed gets a notice, and keeps it" {
  expect broken_rule("rosa", state => {
    settle_and_apply(edit state, :consent)
    state.notices.remove(("roof", 1))
  }) == "everyone who is disturbed gets a notice"

  var before = sample_state()
  settle_and_apply(edit before, :consent)
  expect rule_broken_from(before, "meg", state => state.notices.remove(("roof", 1)))
    == "versions and notices never change"
}

test "the sequence changes just as a request's moves show" {
  rule = "the sequence changes just as a request's moves show"

  // Each of these harms the roof station just as much as the request that it consented to.
  other_plan: Plan<CarId> = each(
    Plan<CarId> { upcoming: ["d", "c", "b"], held: ["e"] },
    Plan<CarId> { upcoming: ["d", "b"], held: ["e", "c"] },
    Plan<CarId> { upcoming: ["d", "b", "c", "e"], held: [] },
  )
  expect broken_rule("rosa", state => {
    settle_and_apply(edit state, :consent)
    state.set_plan(other_plan)
  }) == rule
}

test "a request is applied and a version is made together, or not at all" {
  rule = "the sequence changes just as a request's moves show"
  (unchanged, harmless) = (sample_state().plan(), Change.swap(Swap { car: "b", other: "c" }))
  expect broken_rule("sam", state => workflow.submit(edit state, "2", harmless, signature)) is none
  expect broken_rule("sam", state => state.versions.put(each(1, 2), "1")) == rule
  expect broken_rule("sam", state => {
    workflow.submit(edit state, "2", harmless, signature)
    (keeps_plan, keeps_version) = each((true, false), (false, true), (false, false))
    if not keeps_plan { state.set_plan(unchanged) }
    if not keeps_version { state.versions.remove(1) }
  }) == rule
}

test "a request's changes are all made, in order" {
  rule = "a request's changes are all made, in order"
  both = Change.batch(Batch { changes: [:pull(Pull { car: "d" }), :pull(Pull { car: "c" })] })
  expect broken_rule("sam", state => workflow.submit(edit state, "2", both, signature)) is none

  // The moves don't show the order of the hold.
  expect broken_rule("sam", state => {
    workflow.submit(edit state, "2", both, signature)
    state.set_plan(Plan { upcoming: ["b"], held: ["e", "c", "d"] })
  }) == rule

  // This makes just the first change, and its moves say so.
  expect broken_rule("sam", state => {
    workflow.submit(edit state, "2", :pull(Pull { car: "d" }), signature)
    var half = Review(both, signature, [Move { car: "d", from: 4, to: none }], [])
    if not half.is_approved() { panic("it asks nobody") }
    half.mark_applied(1)
    state.requests.put("2", half)
  }) == rule
}

test "a consent to other moves doesn't let a change through" {
  var before = sample_state()
  shown = each(
    Move { car: "d", from: 4, to: 3 },
    Move { car: "d", from: 3, to: 2 },
    Move { car: "d", from: none, to: 2 },
    Move { car: "d", from: 4, to: none },
    Move { car: "d", from: 4, to: 1 },
    Move { car: "d", from: 4, to: 9 },
  )
  show_instead(edit before, [shown], sample_impacts())
  expect rule_broken_from(before, "rosa", state => settle_and_apply(edit state, :consent))
    == "the sequence changes just as a request's moves show"
}

test "a notice repeats its request's moves" {
  rule = "a notice repeats its request's moves"
  notice = Notice {
    request: "1",
    issued_at: signature.at,
    moves: [Move { car: "d", from: 4, to: 2 }],
    stretch: NewStretch { entered: [], frozen_through: none },
  }

  expect broken_rule("sam", state => state.notices.put(("roof", 1), notice)) == rule

  (version, sent) = each(
    (1, Notice { ..notice, moves: [Move { car: "d", from: 4, to: 3 }] }),
    (1, Notice { ..notice, moves: [] }),
    (1, Notice { ..notice, request: "2" }),
    (2, notice),
  )
  expect broken_rule("rosa", state => {
    settle_and_apply(edit state, :consent)
    expect state.notices.get(("roof", 1)) == notice
    state.notices.put(("roof", version), sent)
  }) == rule
}

test "an answer counts only for what was shown" {
  rule = "an answer counts only for what was shown"
  shown = sample_impacts()[0]  // for a move from 4
  crowded = Impact { ..shown, worsened: [Worsening { ..shown.worsened[0], added_violations: 2 }] }
  (user_id, from, impact) = each(
    ("rosa", 5, shown),
    ("rosa", 4, crowded),
    ("rosa", 4, Impact { ..shown, touches_frozen: true }),
    ("meg", 5, shown),
    ("meg", 4, crowded),
  )
  means: Means = if user_id == "meg" { :override } else { :consent }
  (moves, impacts) = ([Move { car: "d", from, to: 2 }], [impact])

  expect broken_rule(user_id, state => settle_only(edit state, means)) is none
  expect broken_rule(user_id, state => revise_sample(edit state, moves, impacts)) is none
  expect broken_rule(user_id, state => show_instead(edit state, moves, impacts)) == rule
  expect broken_rule(user_id, state => {
    revise_sample(edit state, moves, impacts)
    settle_only(edit state, means)
  }) == rule

  var unseen = sample_state()
  unseen.requests.remove("1")
  expect rule_broken_from(unseen, user_id, state => {
    state = sample_state()
    settle_only(edit state, means)
  }) == rule
}

test "a consent isn't carried over to other moves by someone else's write" {
  var before = sample_state()
  settle_only(edit before, :consent)
  expect rule_broken_from(before, "sam", state => {
    revise_sample(edit state, [Move { car: "d", from: 5, to: 2 }], sample_impacts())
    settle_only(edit state, :consent)
  }) == "an answer counts only for what was shown"
}

test "an answer or an override stays while what it was given for does" {
  rule = "an answer or an override stays while what it was given for does"
  var before = sample_state()
  settle_only(edit before, each(Means.all))
  (user_id, moves) = (each("rosa", "meg", "sam"), [Move { car: "d", from: 4, to: 2 }])

  // It makes no difference whether another party is now asked too.
  var impacts = sample_impacts()
  if each(false, true) {
    impacts.push(Impact { party: "seats", touches_frozen: true, worsened: [] })
  }

  expect rule_broken_from(before, user_id, state => revise_sample(edit state, moves, impacts))
    is none
  expect rule_broken_from(before, user_id, state => state.requests.remove("1")) == rule
  expect rule_broken_from(before, user_id, state => {
    revise_sample(edit state, [], [])
    revise_sample(edit state, moves, impacts)
  }) == rule
}

test "a request never goes back to a revision that it has had" {
  var before = sample_state()
  moves = [Move { car: "d", from: 5, to: 2 }]
  revise_sample(edit before, moves, sample_impacts())
  expect rule_broken_from(before, "sam", state => show_instead(edit state, moves, sample_impacts()))
    == "an answer counts only for what was shown"
}

test "a consent or an override doesn't cover harm that wasn't shown" {
  rule = "nobody is disturbed without consent or an override"
  Worsening { limit, added_violations } = sample_impacts()[0].worsened[0]
  shown = each(
    Worsening { limit, added_violations: added_violations + 1 },
    Worsening { limit: Limit { ..limit, option: "rails" }, added_violations },
  )

  var before = sample_state()
  moves = [Move { car: "d", from: 4, to: 2 }]
  show_instead(edit before, moves, [
    Impact { party: "roof", touches_frozen: false, worsened: [shown] },
  ])
  expect rule_broken_from(before, "rosa", state => settle_and_apply(edit state, :consent)) == rule
  expect rule_broken_from(before, "meg", state => settle_and_apply(edit state, :override)) == rule
}

test "an override doesn't cover a station whose spacing is only said to get worse" {
  var before = sample_state()
  before.parties.put("roof", Party { kind: :station, frozen_cars: 1, limits: [] })
  expect rule_broken_from(before, "meg", state => settle_and_apply(edit state, :override))
    == "nobody is disturbed without consent or an override"
}

test "an override doesn't cover a frozen stretch that's only said to be untouched" {
  var before = sample_state()
  _ = before.parties.update("roof", roof => roof.frozen_cars = 1)
  expect rule_broken_from(before, "meg", state => settle_and_apply(edit state, :override))
    == "nobody is disturbed without consent or an override"
}

test "a write can't retire a party and disturb it too" {
  expect broken_rule("meg", state => {
    state.parties.put("roof", Party { kind: :station, frozen_cars: 0, limits: [] })
    workflow.submit(edit state, "2", :advance(Placement { car: "d", to: 2 }), signature)
  }) == "nobody is disturbed without consent or an override"
}

test "only a scheduler applies a request that had nobody to wait for" {
  user_id = each("sam", "rosa", "meg")
  expected: Text? = if user_id == "sam" { none } else { who_applies }
  var before = sample_state()
  settle_only(edit before, each(Means.all))
  expect rule_broken_from(before, user_id, apply_sample) == expected

  harmless = Change.swap(Swap { car: "b", other: "c" })
  expect broken_rule(user_id, state => workflow.submit(edit state, "2", harmless, signature))
    == expected
}

test "a write that frees a request of its last party can't apply it too" {
  var before = sample_state()
  before.parties.put("roof", Party { kind: :station, frozen_cars: 0, limits: [] })
  expect rule_broken_from(before, "meg", state => {
    workflow.revise_open_requests(edit state)
    apply_sample(edit state)
  }) == who_applies
}

test "no change pushes a car that it doesn't name out of a frozen stretch" {
  rule = "no change pushes a car that it doesn't name out of a frozen stretch"
  var before = frozen_sample()
  expect rule_broken_from(before, "sam", apply_sample) is none
  expect rule_broken_from(before, "sam", state => {
    apply_sample(edit state)
    state.kept_through.remove("roof")
  }) == rule

  apply_sample(edit before)
  frozen_cars = each(0, 1)
  expect rule_broken_from(before, "meg", state => {
    _ = state.parties.update("roof", roof => roof.frozen_cars = frozen_cars)
    state.kept_through.remove("roof")
  }) == if frozen_cars == 0 { none } else { rule }
}

test "a notice gives its party's new stretch" {
  (arrival, stayer) = (Entry { car: "d", position: 2 }, Entry { car: "b", position: 3 })
  right = NewStretch { entered: [arrival], frozen_through: 3 }
  wrong: NewStretch? = each(
    none,
    some(NewStretch { ..right, entered: [] }),
    some(NewStretch { ..right, entered: [arrival, stayer] }),
    some(NewStretch { ..right, entered: [Entry { car: "d", position: 3 }] }),
    some(NewStretch { ..right, frozen_through: 2 }),
  )
  expect rule_broken_from(frozen_sample(), "sam", state => {
    apply_sample(edit state)
    expect state.notices.get(("roof", 1))?.stretch == right
    _ = state.notices.update(("roof", 1), notice => notice.stretch = wrong)
  }) == "a notice gives its party's new stretch"
}
