// A request as clients see it.
import json { Json }
import ./change { Change, Move }
import ./review { Ask, Decision, LapseReason, Review, Signature }
import ./survey { Worsening }

pub data RequestView {
  id: Text,
  status: Text,
  revision: Int,
  change: Change,
  submitted: Signed,
  moves: List<Move>,
  asks: List<AskView>,
  waiting_for: List<Text>,
  version: Int?,
  lapsed_because: LapseReason?,
  lapsed_change: Int?,
}

pub RequestView is Json

pub data AskView {
  party: Text,
  touches_frozen: Bool,
  worsened: List<Worsening>,
  decision: Decision?,
  answered: Signed?,
  overridden: Signed?,
}

pub data Signed { by: Text, at: Moment, comment: Text }

pub fn RequestView.new(id: Str, review: Review) -> RequestView {
  waiting = review.asks.filter(ask => review.status is :open and not ask.is_settled())
  RequestView {
    id,
    status: review.status.word(),
    revision: review.revision,
    change: review.change,
    submitted: signed(review.submitted),
    moves: review.moves,
    asks: review.asks.map(ask => ask_view(ask)),
    waiting_for: waiting.map(ask => ask.impact.party),
    version: if review.status is :applied(version) { version } else { none },
    lapsed_because: if review.status is :lapsed(reason) { reason } else { none },
    lapsed_change: review.lapsed_change,
  }
}

fn ask_view(ask: Ask) -> AskView {
  AskView {
    party: ask.impact.party,
    touches_frozen: ask.impact.touches_frozen,
    worsened: ask.impact.worsened,
    decision: ask.answer?.decision,
    answered: ask.answer.map(answer => signed(answer.signature)),
    overridden: ask.override.map(signature => signed(signature)),
  }
}

fn signed(signature: Signature) -> Signed {
  Signed { by: signature.name, at: signature.at, comment: signature.comment }
}
