// Ten cars are on the line, so "a" is at position 11.
fn sample() -> Draft {
  Draft(Plan<CarId> { upcoming: ["a", "b", "c", "d"], held: ["x"] }, 10)
}

// The upcoming cars after a change, and then those on hold.
fn after(change: Single) -> Text {
  changed = sample().after(change.step(sample())).to_plan()
  "{changed.upcoming.join("")}/{changed.held.join("")}"
}

test "each kind of change moves its cars, and the others keep their order" {
  expect after(:pull(Pull { car: "b" })) == "acd/xb"
  expect after(:advance(Placement { car: "c", to: 11 })) == "cabd/x"
  expect after(:swap(Swap { car: "d", other: "a" })) == "dbca/x"
  expect after(:reinstate(Placement { car: "x", to: 12 })) == "axbcd/"
  expect after(:reinstate(Placement { car: "x", to: 15 })) == "abcdx/"
}

test "no change reaches onto the line" {
  expect after(:pull(Pull { car: "built" })) fails :car_on_line
  expect after(:swap(Swap { car: "a", other: "built" })) fails :car_on_line
  expect after(:advance(Placement { car: "c", to: 10 })) fails :position_on_line
  expect after(:reinstate(Placement { car: "x", to: 10 })) fails :position_on_line
}

test "a change that makes no sense says why" {
  expect after(:pull(Pull { car: "x" })) fails :car_on_hold
  expect after(:advance(Placement { car: "c", to: each(13, 14) })) fails :position_not_earlier
  expect after(:reinstate(Placement { car: "a", to: 12 })) fails :car_not_on_hold
  expect after(:reinstate(Placement {
    car: "x",
    to: each(16, Int.max_value()),
  })) fails :position_past_end
}

fn moves_of(change: Single) -> List<Move> {
  moves(change.cars(), sample(), sample().after(change.step(sample())))
}

test "moves give positions in the whole sequence" {
  expect moves_of(:pull(Pull { car: "b" })) == [Move { car: "b", from: 12, to: none }]
  expect moves_of(:advance(Placement { car: "c", to: 11 })) == [Move { car: "c", from: 13, to: 11 }]
  expect moves_of(:reinstate(Placement { car: "x", to: 15 }))
    == [Move { car: "x", from: none, to: 15 }]
  expect moves_of(:swap(Swap { car: "d", other: "a" }))
    == [Move { car: "d", from: 14, to: 11 }, Move { car: "a", from: 11, to: 14 }]
}
