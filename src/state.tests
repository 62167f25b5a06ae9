// These tests break each rule in `State.rules` on purpose. The routes never do, so nothing else
// would notice if a rule were weakened or removed.

fn sample_state() -> State {
  var state = State {}
  state.roles.put("meg", :manager)
  state.roles.put("sam", :scheduler)
  for car in ["a", "b", "c", "d", "e"] { state.cars.put(car, Car { options: [] }) }
  state.line.put(1, "a")
  state.set_plan(Plan { upcoming: ["b", "c", "d"], held: ["e"] })
  state
}

// Returns the name of the first rule that `user_id` would break by this edit of the sample.
fn broken_rule(user_id: Str, make_edit: fn(edit State)) -> Text? {
  before = sample_state()
  var after = copy before, tx = saved_state.fake_tx(user_id, Moment.epoch())
  make_edit(edit after)
  saved_state.run_rules(before, after, edit tx)
  tx.broken_rule.map(rule => "{rule.text()}")
}

test "only a manager gives out roles" {
  expect broken_rule("meg", state => state.roles.put("sam", :manager)) is none
  expect broken_rule("sam", state => state.roles.put("sam", :manager))
    == "only a manager gives out roles"
}

test "every ordered car appears exactly once" {
  rule = "every ordered car appears exactly once"
  held: List<CarId> = each([], ["d"], ["a"], ["x"], ["e", "e"])
  expect broken_rule("sam", state => state.set_plan(Plan { upcoming: ["b", "c", "d"], held }))
    == rule
  expect broken_rule("sam", state => state.cars.put("x", Car { options: [] })) == rule
  expect broken_rule("sam", state => state.cars.remove("a")) == rule
  expect broken_rule("sam", state => state.line.put(2, "b")) == rule
}

test "cars on the line never move" {
  expect broken_rule("sam", state => state.line.put(1, "b")) == "cars on the line never move"
  expect broken_rule("sam", state => state.line.remove(1)) == "cars on the line never move"
}

test "only a manager sets up parties" {
  party = Party { kind: :supplier, frozen_cars: 0, limits: [] }
  expect broken_rule("meg", state => state.parties.put("seats", party)) is none
  expect broken_rule("sam", state => state.parties.put("seats", party))
    == "only a manager sets up parties"
}
