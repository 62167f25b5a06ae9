// Reads a request that was stored before a limit counted once, and so may list one twice in an
// impact.
part of review

pub Review is store.Row {
  version = 2

  // An open request drops the repeats, and a closed one reads as it did.
  fn upgrade(take old: ReviewV1) -> Review {
    var asks = copy old.asks
    if old.status is :open {
      for edit ask in asks { ask.impact.worsened = Set.of(ask.impact.worsened).keys() }
    }

    Review {
      change: old.change,
      submitted: old.submitted,
      moves: old.moves,
      asks,
      revision: old.revision,
      status: old.status,
      lapsed_change: old.lapsed_change,
    }
  }
}

data ReviewV1 {
  change: Change,
  submitted: Signature,
  moves: List<Move>,
  asks: List<Ask>,
  revision: Int = 1,
  status: Status = :open,
  lapsed_change: Int? = none,
}
  where status is not :applied(_) or every ask in asks {
    ask.answer?.decision == :consent or (ask.override is not none and ask.impact.worsened.size > 0)
  }

pub ReviewV1 is store.Row
