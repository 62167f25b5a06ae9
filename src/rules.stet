// The rules that every write has to pass, whichever route made it. If one is broken, nothing is
// saved. A rule that has a `proved require` is also proved for every route.
//
// The numbers are those of NOTES.md. Its rules 8 and 13 to 15 have no guard here, and README.md
// says what proves or tests them.
part of state

import server/saved_state { Tx }
import ./audit
import ./survey { Impact }

pub State is saved_state.Stored {
  keeps_members = true

  fn rules(before: State, after: State, edit tx: Tx) {
    // A new table won't compile until it's listed here, as a reminder to give it rules.
    State {
      roles: _,
      cars: _,
      line: _,
      plans: _,
      parties: _,
      kept_through: _,
      requests: _,
      versions: _,
      notices: _,
    } = after

    // A function passes its helpers' `proved require` lines on to its callers, here the routes,
    // only if it has one itself.
    proved require true

    guard_set_up(before, after, edit tx)
    guard_cars(before, after, edit tx)

    // The rules below look up each car of the sequence, so they need those above.
    if tx.broken_rule is not none { return }
    impacts = audit.disturbances(before, after)
    guard_history(before, after, edit tx)
    guard_consent(before, after, impacts, edit tx)
    guard_changes(before, after, edit tx)
    guard_stretches(before, after, edit tx)
    guard_notices(before, after, impacts, edit tx)
    guard_answers(before, after, edit tx)
  }
}

// Every rule about consent rests on who has which role, and on how the parties are set up.
fn guard_set_up(before: State, after: State, edit tx: Tx) {
  is_manager = before.roles.get(tx.user_id) is some(:manager)

  // A manager who is named in the server's settings takes their role in a change with no caller.
  // They keep their `tx.role` if they're dismissed, so that isn't enough by itself.
  is_from_settings = tx.role > 0 and tx.caller_id == ""
  roles_are_managed = tx.keeps_rule(
    "only a manager gives out roles",
    after.roles.all_changes(
      before.roles,
      (id, _, _) => is_manager or (is_from_settings and id == tx.user_id),
    ),
  )
  proved require roles_are_managed

  parties_are_managed = tx.keeps_rule(
    "only a manager sets up parties",
    after.parties.all_changes(before.parties, (_, _, _) => is_manager),
  )
  proved require parties_are_managed
}

// Rules 1 and 2.
fn guard_cars(before: State, after: State, edit tx: Tx) {
  tx.guard_rule("every ordered car appears exactly once", audit.keeps_every_car(before, after))

  line_is_fixed =
    tx.keeps_rule("cars on the line never move", after.line.all_old_rows(before.line, _ => false))
  proved require line_is_fixed

  // Positions are counted from the line's size, and the audit finds launched cars by it.
  line_has_no_gap = tx.keeps_rule(
    "a launched car takes the next position",
    after.line.all_changes(
      before.line,
      (position, _, _) => before.line.size() < position <= after.line.size(),
    ),
  )
  proved require line_has_no_gap
}

// The groups below look at what a write adds, so it mustn't edit the record of an earlier one.
fn guard_history(before: State, after: State, edit tx: Tx) {
  history_is_fixed = tx.keeps_rule(
    "versions and notices never change",
    after.versions.all_old_rows(before.versions, _ => false)
      and after.notices.all_old_rows(before.notices, _ => false),
  )
  proved require history_is_fixed

  closed_is_fixed = tx.keeps_rule(
    "a closed request never changes",
    after.requests.all_old_rows(before.requests, review => review.status is :open),
  )
  proved require closed_is_fixed
}

// Rules 3, 4 and 6, and the half of 5 that leaves nobody out.
fn guard_consent(before: State, after: State, impacts: [Impact], edit tx: Tx) {
  tx.guard_rule(
    "nobody is disturbed without consent or an override",
    audit.has_approval(before, after, impacts),
  )

  // This can't be a claim on `Review`, since a request that was applied before overrides were kept
  // to spacing may break it.
  stretches_are_respected = tx.keeps_rule(
    "a frozen stretch is touched only with its owner's consent",
    after.requests.all_changes(
      before.requests,
      (_, _, now) => audit.respects_frozen_stretches(now),
    ),
  )
  proved require stretches_are_respected

  is_scheduler = before.roles.get(tx.user_id) is some(:scheduler)
  tx.guard_rule(
    "only a scheduler, or the last consent or override, applies a request",
    is_scheduler or audit.applies_only_by_settling(before, after),
  )
}

// Rule 7, and the moves that rule 10 has a notice repeat.
fn guard_changes(before: State, after: State, edit tx: Tx) {
  tx.guard_rule(
    "the sequence changes just as a request's moves show",
    audit.follows_moves(before, after),
  )

  tx.guard_rule(
    "a request's changes are all made, in order",
    audit.makes_every_change(before, after),
  )
}

// Rule 9.
fn guard_stretches(before: State, after: State, edit tx: Tx) {
  tx.guard_rule(
    "no change pushes a car that it doesn't name out of a frozen stretch",
    audit.keeps_frozen_cars(before, after),
  )
}

// Rule 10.
fn guard_notices(before: State, after: State, impacts: [Impact], edit tx: Tx) {
  tx.guard_rule(
    "everyone who is disturbed gets a notice",
    impacts.all(impact => after.notices.has((impact.party, before.versions.size() + 1))),
  )

  tx.guard_rule("a notice repeats its request's moves", audit.has_only_true_notices(before, after))
  tx.guard_rule(
    "a notice gives its party's new stretch",
    audit.notices_give_stretches(before, after),
  )
}

// Rules 11 and 12.
fn guard_answers(before: State, after: State, edit tx: Tx) {
  role = before.roles.get(tx.user_id)
  tx.guard_rule(
    "nobody answers for someone else",
    after.requests.all_changes(
      before.requests,
      (_, was, now) => audit.has_only_own_answers(role, was, now),
    ),
  )

  tx.guard_rule(
    "an answer counts only for what was shown",
    after.requests.all_changes(
      before.requests,
      (_, was, now) => audit.has_only_informed_answers(was, now),
    ),
  )

  answers_are_kept = tx.keeps_rule(
    "an answer or an override stays while what it was given for does",
    after.requests.all_changes(before.requests, (_, was, now) => audit.keeps_answers(was, now)),
  )
  proved require answers_are_kept
}
