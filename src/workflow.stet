// How requests act on the stored sequence, and how the sequence acts back on those still open.
import error
import ./audit
import ./change { Change }
import ./draft { Draft }
import ./judgment { Judgment }
import ./names { CarId }
import ./outcome { Blocked, check_ordered, Outcome }
import ./plan { Position }
import ./review { Review, Signature }
import ./state { Notice, State }
import ./stretch
import ./survey { Survey }

const max_open_requests = 100

pub fn submit(edit state: State, id: Str, change: Change, signature: Signature) {
  if state.requests.has(id) { panic("each request gets a new id") }
  judgment = judge(state, change)
  review = Review(change, signature, judgment.moves, judgment.impacts)
  if not review.is_approved() and state.open_requests().size >= max_open_requests {
    fail error.conflict(
      "At most {max_open_requests} requests can be open.",
      code: "too_many_requests",
    )
  }

  save_or_apply(edit state, id, review, signature.at)
}

// Saves a review, and makes its change if nobody is left to wait for. One that already had nobody
// stays open until a scheduler applies it.
pub fn save_or_apply(edit state: State, id: Str, take review: Review, now: Moment) {
  awaits_scheduler = state.requests.get(id) is some(saved) and saved.is_approved()
  if review.is_approved() and not awaits_scheduler {
    apply(edit state, id, review, now)
  } else {
    state.requests.put(id, review)
  }
}

pub fn apply(edit state: State, id: Str, take review: Review, now: Moment) {
  proved require review.is_approved()

  version = state.versions.size() + 1
  review.mark_applied(version)
  before = state.plan()
  outcome = Outcome(review.change, Draft(before, state.line.size())) catch _ {
    panic("a request lapses as soon as it can't be made")
  }

  after = outcome.after.to_plan()
  cars = stretch.traced(before.upcoming, after.upcoming, review.change.cars())
  state.set_plan(after)
  state.versions.insert(version, id)

  // A party that wasn't asked has the same cars in its stretch as before.
  for ask in review.asks {
    new_stretch = stretch.follow_change(edit state, ask.impact.party, cars)
    notice = Notice { request: id, issued_at: now, moves: review.moves, stretch: new_stretch }
    state.notices.insert((ask.impact.party, version), notice)
  }

  state.requests.put(id, review)
  revise_open_requests(edit state, just_made: review.change)
}

// The caller names the car, so that a repeated or outdated call can't launch the wrong one.
pub fn launch(edit state: State, car: CarId) -> Position {
  var plan = state.plan()
  if plan.upcoming.first() != some(car) {
    fail error.conflict("That isn't the next car in the sequence.", code: "not_next")
  }

  position = state.line.size() + 1
  state.line.insert(position, plan.upcoming.remove(0))
  state.set_plan(plan)
  revise_open_requests(edit state)
  position
}

// Call this after any edit of the sequence or the parties. It never applies a request, even one
// that has nobody left to wait for, since its scheduler may no longer want it.
pub fn revise_open_requests(edit state: State, just_made: Change? = none) {
  open = state.open_requests()
  if open.is_empty() { return }
  survey = Survey(state)
  for (id, review) in open {
    revised = if just_made is some(change) and change.is_same_as(review.change) {
      lapsed_as_repeat(review, survey.draft)
    } else {
      brought_up_to_date(review, survey)
    }

    if revised != review { state.requests.put(id, revised) }
  }
}

fn brought_up_to_date(take review: Review, survey: Survey) -> Review {
  claim (old review).status is :open and result.status is not :applied(_)
  claim audit.keeps_answers(old review, result)

  judgment = Judgment(survey, review.change) catch blocked {
    review.lapse(blocked)
    return review
  }

  review.revise(judgment.moves, judgment.impacts)
  review
}

// If the change couldn't be made again anyway, the request lapses for that reason instead.
fn lapsed_as_repeat(take review: Review, draft: Draft) -> Review {
  claim (old review).status is :open and result.status is not :applied(_)
  claim audit.keeps_answers(old review, result)

  _ = Outcome(review.change, draft) catch blocked {
    review.lapse(blocked)
    return review
  }

  review.lapse_as_already_made()
  review
}

// Judges a change that a client has sent. Fails with the response for one that can't be made.
pub fn judge(state: State, change: Change) -> Judgment {
  survey = Survey(state)
  {
    check_ordered(change, survey.draft, car => state.cars.has(car))
    Judgment(survey, change)
  } catch blocked {
    fail explain(blocked)
  }
}

fn explain(blocked: Blocked) -> error.Error {
  message: error.Sentence = match (blocked.obstacle, blocked.change_number) {
    (:no_effect, _) => "That would leave the sequence just as it is."
    (:unknown_car, none) => "No such car has been ordered."
    (:unknown_car, some(number)) =>
      "The batch's change {number} names a car that hasn't been ordered."
    (_, none) => "That change can't be made to the sequence as it is now."
    (_, some(number)) =>
      "The batch's change {number} can't be made to the sequence as it would be by then."
  }

  error.conflict(message, code: "{blocked.obstacle}")
}
