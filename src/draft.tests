fn sample() -> Draft {
  Draft(Plan<CarId> { upcoming: ["a", "b", "c"], held: ["x"] }, 10)
}

test "a draft finds its cars where its steps have left them" {
  draft = sample().after(:pull(0)).after(:reinstate(0, 2))
  expect draft.to_plan() == Plan<CarId> { upcoming: ["b", "c", "x"], held: ["a"] }
  expect draft.position_of("x") == 13 and draft.upcoming_car(2) == "x"
  expect draft.find_held("a") == 0 and draft.position_of("a") is none
  expect draft.find_held("built") is none and draft.find_upcoming("built") is none
}

test "a draft differs from the stored plan only where its steps haven't been undone" {
  pulled = sample().after(:pull(0))
  expect pulled.first_difference() == 0
  expect pulled.after(:reinstate(1, 0)).first_difference() is none
  expect pulled.after(:swap(0, 1)).after(:reinstate(1, 0)).first_difference() == 1
}

test "a sequence that's longer or shorter differs where the shorter one ends" {
  expect sample().after(:pull(2)).first_difference() == 2
  expect sample().after(:reinstate(0, 3)).first_difference() == 3
}
