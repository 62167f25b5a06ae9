// A plain model of requests, from their submission to their notices, written from NOTES.md. Each
// action returns the error code that the server should give, or "" if it should work.
import json { Json }
import ./change { Change, Move }
import ./model { meaning, Model, named_cars }
import ./names { CarId }
import ./review { Decision }
import ./survey { Impact, Worsening }

// These have the shape of the server's responses, less their ids, times and comments.
pub data Signer { by: Text }

pub data Question {
  party: Text,
  touches_frozen: Bool,
  worsened: List<Worsening>,
  decision: Decision? = none,
  answered: Signer? = none,
  overridden: Signer? = none,
}

fn Question.needs_consent(self) -> Bool { @touches_frozen or @worsened.is_empty() }

fn Question.is_like(self, other: Question) -> Bool {
  (@party, @touches_frozen) == (other.party, other.touches_frozen)
    and Set.of(@worsened.map(one => "{one}")) == Set.of(other.worsened.map(one => "{one}"))
}

pub data Case {
  change: Change,
  status: Text = "open",
  revision: Int = 0,
  moves: List<Move> = [],
  asks: List<Question> = [],
  waiting_for: List<Text> = [],
  version: Int? = none,
  lapsed_because: Text? = none,  // Only "already_made" is modeled.
  lapsed_change: Int? = none,
}

pub Case is Json

pub data Desk {
  plant: Model,
  cases: List<Case> = [],
  version: Int = 0,
  pullers: List<Size> = [],  // the case behind each of the plant's `pulls`
}

pub fn Desk.submit(edit self, change: Change) -> Bool {
  if @plant.after(change) is none { return false }
  @cases.push(Case { change })
  @review_again()
  _ = @apply(@cases.size - 1)
  true
}

// Each party's representative has its name.
pub fn Desk.answer(edit self, at: Size, revision: Int, party: Str, decision: Decision) -> Text {
  edit case = @cases[at]
  edit ask = case.asks.first_where(ask => ask.party == party) else return "not_found"
  if case.status != "open" { return "closed" }
  if revision != case.revision { return "outdated" }
  ask.decision = decision
  ask.answered = Signer { by: party }
  if decision is :refuse and ask.needs_consent() { case.status = "refused" }
  is_last_consent = decision is :consent and case.waiting_for == [party]
  @review_again()
  if is_last_consent { _ = @apply(at) }
  ""
}

pub fn Desk.override(edit self, at: Size, revision: Int, station: Str, manager: Str) -> Text {
  edit case = @cases[at]
  if case.status != "open" { return "closed" }
  if revision != case.revision { return "outdated" }
  edit ask = case.asks.first_where(ask => ask.party == station) else return "not_asked"
  if ask.needs_consent() { return "cannot_override" }
  if ask.overridden is none { ask.overridden = Signer { by: manager } }
  is_last = case.waiting_for == [station]
  @review_again()
  if is_last { _ = @apply(at) }
  ""
}

pub fn Desk.withdraw(edit self, at: Size) -> Text {
  if @cases[at].status != "open" { return "closed" }
  @cases[at].status = "withdrawn"
  @review_again()
  ""
}

pub fn Desk.apply(edit self, at: Size) -> Text {
  edit case = @cases[at]
  if case.status != "open" { return "closed" }
  if not case.waiting_for.is_empty() { return "still_waiting" }
  @version += 1
  case.status = "applied"
  case.version = @version
  @plant.make(case.change)
  @pullers.grow_to(@plant.pulls.size, at)
  made = meaning(@cases[at].change)
  for edit other in @cases {
    if other.status == "open"
        and meaning(other.change) == made
        and @plant.after(other.change) is not none {
      other.status = "lapsed"
      other.lapsed_because = "already_made"
    }
  }

  @review_again()
  ""
}

// The open cases that name a car, as a party's representative sees them, or else a scheduler.
pub fn Desk.open_cases(self, car: CarId, party: Text?) -> List<Size> {
  List.filled_by(@cases.size, at => Size(at)).filter(at => {
    case = @cases[at]
    case.status == "open" and named_cars(case.change).has(car) and case.is_shown_to(party)
  })
}

// The case that put a car on hold, if it's on hold and the party may see that.
pub fn Desk.puller(self, car: CarId, party: Text?) -> Size? {
  if @plant.cars.has(car) { return none }
  at = @pullers[try @plant.pulls.find_last_where(pulled => pulled == car)]
  if @cases[at].is_shown_to(party) { at } else { none }
}

fn Case.is_shown_to(self, party: Text?) -> Bool {
  party is none or @asks.any(ask => ask.party == party)
}

// Call this after any edit of the plant.
pub fn Desk.review_again(edit self) {
  for edit case in @cases {
    if case.status == "open" { case.review_again(@plant) }
    waiting = case.asks.filter(ask => ask.decision != some(:consent) and ask.overridden is none)
    case.waiting_for = if case.status == "open" { waiting.map(ask => ask.party) } else { [] }
  }
}

fn Case.review_again(edit self, plant: Model) {
  after = plant.after(@change) else {
    @status = "lapsed"
    @lapsed_change = plant.first_impossible(@change)
    return
  }

  moves = plant.moves(@change, after)
  var asks = plant.impacts(after)
    .map(Impact { party, touches_frozen, worsened } => Question { party, touches_frozen, worsened })
  for edit ask in asks {
    for earlier in @asks {
      if moves == @moves and earlier.is_like(ask) { ask = copy earlier }
    }
  }

  if moves != @moves or asks != @asks { @revision += 1 }
  @moves = moves
  @asks = asks
}
