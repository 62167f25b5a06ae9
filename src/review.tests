import ./change { Pull }
import ./spacing { Limit }
import ./survey { Worsening }

const signature = Signature { name: "someone", at: Moment.epoch(), comment: "" }
const yes = Answer { decision: :consent, signature }
const no = Answer { decision: :refuse, signature }
const seats = Impact { party: "seats", touches_frozen: true, worsened: [] }

fn roof(added_violations: Int) -> Impact {
  limit = Limit { option: "sunroof", at_most: 2, in_any: 5 }
  Impact { party: "roof", touches_frozen: false, worsened: [Worsening { limit, added_violations }] }
}

fn pulled_from(from: Int) -> List<Move> { [Move { car: "a", from, to: none }] }

fn sample() -> Review {
  Review(:pull(Pull { car: "a" }), signature, pulled_from(3), [roof(1), seats])
}

test "a change is approved once everyone consents, and is applied once" {
  var review = sample()
  review.answer(1, "seats", yes)
  expect review.check_approved() fails :still_waiting
  expect review.answer(1, "paint", yes) fails :not_asked
  review.answer(1, "roof", yes)
  review.mark_applied(1)
  expect review.check_approved() fails :closed
  expect review.withdraw() fails :closed
}

test "a supplier can't be overridden, and its refusal is final" {
  var review = sample()
  expect review.override(1, "seats", signature) fails :cannot_override
  review.answer(1, "seats", no)
  expect review.status is :refused
  expect review.answer(1, "seats", yes) fails :closed
}

test "a refusal over spacing stands until it's overridden or taken back" {
  var review = sample()
  review.answer(1, "roof", no)
  review.answer(1, "seats", yes)
  expect review.status is :open and not review.is_approved()
  if each(true, false) {
    review.override(1, "roof", signature)
  } else {
    review.answer(1, "roof", yes)
  }

  expect review.is_approved()
}

test "only a party whose impact has changed is asked again" {
  var review = sample()
  review.answer(1, "seats", yes)
  review.override(1, "roof", signature)
  review.revise(pulled_from(3), [roof(1), seats])
  expect review.revision == 1 and review.is_approved()

  review.revise(pulled_from(3), [roof(2), seats])
  expect review.asks.map(ask => ask.is_settled()) == [false, true]
  expect review.answer(1, "roof", yes) fails :outdated
}

test "everyone is asked again if the moves have changed" {
  var review = sample()
  review.answer(1, "seats", yes)
  review.revise(pulled_from(2), [roof(1), seats])
  expect review.revision == 2 and review.asks.all(ask => ask.answer is none)
}
