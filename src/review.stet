// A request for a change, from its submission to its end: who is asked, and what they've said.
part upgrades/review

import server/store
import ./change { Change, Move, Obstacle }
import ./outcome { Blocked }
import ./survey { Impact }

pub type Comment = Text where it.size <= 500
pub data Signature { name: Text, at: Moment, comment: Comment }

pub type Decision = consent | refuse
pub data Answer { decision: Decision, signature: Signature }

// One party's part in a review.
pub data Ask { impact: Impact, answer: Answer? = none, override: Signature? = none }

// Data from before overrides were kept to spacing may hold one of a touched frozen stretch. That's
// kept, but doesn't count.
pub fn Ask.is_settled(self) -> Bool {
  @answer?.decision == :consent or (@can_be_overridden() and @override is not none)
}

fn Ask.can_be_overridden(self) -> Bool {
  not @impact.touches_frozen and not @impact.worsened.is_empty()
}

pub type Status = open | applied(version: Int) | refused | withdrawn | lapsed(LapseReason)

// The obstacle that an open request has come to have, or else that another has made its change.
pub type LapseReason =
  | car_on_line
  | car_on_hold
  | car_not_on_hold
  | position_on_line
  | position_not_earlier
  | position_past_end
  | no_effect
  | already_made

pub fn Status.word(self) -> Text {
  match self {
    :open => "open"
    :applied(_) => "applied"
    :refused => "refused"
    :withdrawn => "withdrawn"
    :lapsed(_) => "lapsed"
  }
}

// `revision` goes up whenever the moves or the impacts change. An answer names the revision that
// its giver read.
pub type Review {
  pub readonly change: Change,
  pub readonly submitted: Signature,
  pub readonly moves: List<Move>,
  pub readonly asks: List<Ask>,
  pub readonly revision: Int = 1,
  pub readonly status: Status = :open,
  pub readonly lapsed_change: Int? = none,  // the number of the change that made a batch lapse
}
  claim if @status is :applied(_) {
    every ask in @asks {
      ask.answer?.decision == :consent
        or (ask.override is not none and ask.impact.worsened.size > 0)
    }
  }

pub type Rejection = closed | outdated | not_asked | cannot_override | still_waiting

pub fn Review.new(
  change: Change,
  submitted: Signature,
  moves: [Move],
  impacts: [Impact],
) -> Review {
  claim result.asks.map(ask => ask.impact) == impacts
  claim every ask in result.asks { ask.answer is none and ask.override is none }

  Review { change, submitted, moves, asks: impacts.map(impact => Ask { impact }) }
}

pub fn Review.is_approved(self) -> Bool { @status is :open and @asks.all(ask => ask.is_settled()) }

// A refusal ends the review, unless the manager could still override it.
pub fn Review.answer(edit self, revision: Int, party: Str, answer: Answer) {
  claim succeeds
    == ((old @status) is :open
      and revision == old @revision
      and (old @asks).any(ask => ask.impact.party == party))

  // The answer is recorded as it was given, for that party and no other. A refusal is final unless
  // it's over spacing alone.
  claim if succeeds {
    any i, ask in old @asks {
      ask.impact.party == party
        and @asks == (old @asks).with_item_at(i, Ask { ..ask, answer })
        and if answer.decision is :consent or is_only_spacing(ask.impact) {
          @status is :open
        } else {
          @status is :refused
        }
    }
  }

  // A refusal is never what lets a change through.
  claim if answer.decision is :refuse and @is_approved() { (old self).is_approved() }

  at = @find_ask(revision, party)
  @asks[at].answer = answer
  if answer.decision is :refuse and not @asks[at].can_be_overridden() { @status = :refused }
}

// If the station has already been overridden, the first override stands.
pub fn Review.override(edit self, revision: Int, station: Str, signature: Signature) {
  claim if succeeds { revision == old @revision and (old @status) is :open }
  claim if succeeds {
    any i, ask in old @asks {
      ask.impact.party == station
        and is_only_spacing(ask.impact)
        and @asks
          == (old @asks).with_item_at(i, Ask { ..ask, override: ask.override else signature })
    }
  }

  at = @find_ask(revision, station)
  if not @asks[at].can_be_overridden() { fail Rejection.cannot_override }
  if @asks[at].override is none { @asks[at].override = signature }
}

spec fn is_only_spacing(impact: Impact) -> Bool {
  impact.worsened.size > 0 and not impact.touches_frozen
}

// Brings the review up to date. An answer or an override is kept exactly if the moves and that
// party's impact are still what it was given for. Such an impact stays as it was shown.
pub fn Review.revise(edit self, moves: [Move], impacts: [Impact]) {
  require @status is :open
  claim @moves == moves and @asks.size == impacts.size
  claim every at, ask in @asks { ask.impact.is_same_as(impacts[at]) }
  claim every ask in @asks {
    if ask.answer is not none or ask.override is not none {
      old @moves == moves and (old @asks).has(ask)
    }
  }

  claim every impact: Impact {
    if old @moves == moves
        and (old @asks).first_where(ask => ask.impact.is_same_as(impact)) is some(earlier)
        and @asks.first_where(ask => ask.impact.is_same_as(impact)) is some(later) {
      later == earlier
    }
  }

  claim (@revision == old @revision) == (@moves == old @moves and @asks == old @asks)

  earlier: [Ask] = if @moves == moves { @asks } else { [] }
  asks = impacts.map(impact => earlier.first_where(ask => ask.impact.is_same_as(impact))
    else Ask { impact })
  if @moves == moves and @asks == asks { return }
  @asks = asks
  @moves = moves
  @revision += 1
}

pub fn Review.check_approved(self) {
  claim succeeds == @is_approved()

  @check_open()
  if not @is_approved() { fail Rejection.still_waiting }
}

pub fn Review.mark_applied(edit self, version: Int) {
  proved require @is_approved()

  @status = :applied(version)
}

pub fn Review.withdraw(edit self) {
  @check_open()
  @status = :withdrawn
}

pub fn Review.lapse(edit self, blocked: Blocked) {
  require @status is :open

  @status = :lapsed(reason_for(blocked.obstacle))
  @lapsed_change = blocked.change_number
}

fn reason_for(obstacle: Obstacle) -> LapseReason {
  match obstacle {
    :unknown_car => panic("a request's cars were ordered, and an order is never canceled")
    :car_on_line => :car_on_line
    :car_on_hold => :car_on_hold
    :car_not_on_hold => :car_not_on_hold
    :position_on_line => :position_on_line
    :position_not_earlier => :position_not_earlier
    :position_past_end => :position_past_end
    :no_effect => :no_effect
  }
}

pub fn Review.lapse_as_already_made(edit self) {
  require @status is :open

  @status = :lapsed(:already_made)
}

fn Review.check_open(self) {
  if @status is not :open { fail Rejection.closed }
}

fn Review.find_ask(self, revision: Int, party: Str) -> Size {
  @check_open()
  if revision != @revision { fail Rejection.outdated }
  @asks.find_where(ask => ask.impact.party == party) else fail Rejection.not_asked
}
