// The stored data, and the rules that every write has to pass. Rows are kept in memory, and each
// write is synced to a log on disk before its response is sent.
part indexes, upgrades/party

import server/saved_state { Tx }
import server/store
import ./access { Role }
import ./audit
import ./change { Move }
import ./names { CarId, Name }
import ./plan { Plan, Position }
import ./review { Review }
import ./spacing { each_once, Limit, Limits }
import ./stretch { Entry }

pub type Options = List<Name> where it.size <= 50
pub data Car { options: Options }

pub type PartyKind = station | supplier
pub type FrozenCars = Int where it >= 0

// A party's frozen stretch is at least the next `frozen_cars` cars to go on the line.
pub data Party { kind: PartyKind, frozen_cars: FrozenCars, limits: Limits }
  where kind is :station or limits.is_empty()

// A notice that was issued before stretches could grow has no `stretch`.
pub data Notice { request: Text, issued_at: Moment, moves: List<Move>, stretch: NewStretch? }
pub data NewStretch { entered: List<Entry>, frozen_through: Position? }

pub type State {
  pub roles: store.Table<Text, Role> = store.Table(),  // by member id
  pub cars: store.Table<Text, Car> = store.Table(),    // every car ever ordered, by id
  // This has every car ever launched, by position.
  pub line: store.Table<Int, CarId, store.InMemory, LineIndexes> = store.Table(),
  // This has one row. As a plain field, it would be copied by every write.
  plans: store.Table<Int, Plan<CarId>> = store.Table(),
  pub parties: store.Table<Text, Party> = store.Table(),  // by name
  // By party, the position that its stretch has to reach to keep its cars. The line catches up with
  // it, so a launch needn't edit this.
  pub kept_through: store.Table<Text, Size> = store.Table(),
  pub requests: store.Table<Text, Review, store.InMemory, RequestIndexes> = store.Table(),  // by id
  pub versions: store.Table<Int, Text> = store.Table(),  // the request that made each version
  pub notices: store.Table<(Text, Int), Notice> = store.Table(),  // by party and version
}

pub State is store.Tables

pub const database = saved_state.Database<State>.new()

pub fn State.new() -> State { State {} }

pub fn State.plan(self) -> Plan<CarId> { @plans.get(0) else Plan<CarId> {} }

pub fn State.set_plan(edit self, take plan: Plan<CarId>) { @plans.put(0, plan) }

pub fn State.has_plan_of(self, before: State) -> Bool {
  @plans.all_changes(before.plans, (_, _, _) => false)
}

// How many positions a party's frozen stretch covers. It may run past the last car.
pub fn State.stretch_length(self, name: Str, party: Party) -> FrozenCars {
  max(party.frozen_cars, (@kept_through.get(name) else 0) - @line.size())
}

// The position of the last car in a party's frozen stretch, or none if it has no cars.
pub fn State.frozen_through(self, name: Str, party: Party, upcoming_count: Size) -> Position? {
  count = min(@stretch_length(name, party), upcoming_count)
  if count > 0 { @line.size() + count } else { none }
}

pub fn State.has_stretches_of(self, before: State) -> Bool {
  @has_plan_of(before)
    and @parties.all_changes(before.parties, (_, _, _) => false)
    and @kept_through.all_changes(before.kept_through, (_, _, _) => false)
}

pub fn State.options_of(self, car: Str) -> Options {
  (@cars.get(car) else panic("only ordered cars are in the sequence")).options
}

pub spec fn State.has_option(self, car: CarId, option: Str) -> Bool {
  @cars.row(car) is some(ordered) and ordered.options.any(each => each == option)
}

// The last `count` cars that were launched, or all of them if there are fewer.
pub fn State.end_of_line(self, count: Size) -> List<CarId> {
  claim result.size == min(count, @line.size())
  claim every at in 0..result.size {
    @line.row(@line.size() - result.size + at + 1) == some(result[at])
  }

  size = min(count, @line.size())
  List.filled_by(
    size,
    at => @line.get(@line.size() - size + at + 1) else panic("the line has no gap"),
  )
}

pub State is saved_state.Stored {
  keeps_members = true

  // This runs after every write, whichever route made it. If a rule is broken, nothing is saved.
  fn rules(before: State, after: State, edit tx: Tx) {
    // A new table won't compile until it's listed here.
    State {
      roles,
      cars: _,
      line,
      plans: _,
      parties,
      kept_through: _,
      requests,
      versions,
      notices,
    } = after

    is_manager = before.roles.get(tx.user_id) is some(:manager)

    // A manager who is named in the server's settings takes their role in a change with no caller.
    // They keep their `tx.role` if they're dismissed, so that isn't enough by itself.
    is_from_settings = tx.role > 0 and tx.caller_id == ""
    roles_are_managed = tx.keeps_rule(
      "only a manager gives out roles",
      roles.all_changes(
        before.roles,
        (id, _, _) => is_manager or (is_from_settings and id == tx.user_id),
      ),
    )
    proved require roles_are_managed

    parties_are_managed = tx.keeps_rule(
      "only a manager sets up parties",
      parties.all_changes(before.parties, (_, _, _) => is_manager),
    )
    proved require parties_are_managed

    tx.guard_rule("every ordered car appears exactly once", audit.keeps_every_car(before, after))

    line_is_fixed =
      tx.keeps_rule("cars on the line never move", line.all_old_rows(before.line, _ => false))
    proved require line_is_fixed

    // Positions are counted from the line's size, and the audit finds launched cars by it.
    line_has_no_gap = tx.keeps_rule(
      "a launched car takes the next position",
      line.all_changes(
        before.line,
        (position, _, _) => before.line.size() < position <= line.size(),
      ),
    )
    proved require line_has_no_gap

    // The rules below look up each car of the sequence, so they need those above.
    if tx.broken_rule is not none { return }
    impacts = audit.disturbances(before, after)
    tx.guard_rule(
      "nobody is disturbed without consent or an override",
      audit.has_approval(before, after, impacts),
    )

    tx.guard_rule(
      "everyone who is disturbed gets a notice",
      impacts.all(impact => notices.has((impact.party, before.versions.size() + 1))),
    )

    history_is_fixed = tx.keeps_rule(
      "versions and notices never change",
      versions.all_old_rows(before.versions, _ => false)
        and notices.all_old_rows(before.notices, _ => false),
    )
    proved require history_is_fixed

    closed_is_fixed = tx.keeps_rule(
      "a closed request never changes",
      requests.all_old_rows(before.requests, review => review.status is :open),
    )
    proved require closed_is_fixed

    tx.guard_rule(
      "the sequence changes just as a request's moves show",
      audit.follows_moves(before, after),
    )

    tx.guard_rule(
      "a request's changes are all made, in order",
      audit.makes_every_change(before, after),
    )

    tx.guard_rule(
      "no change pushes a car that it doesn't name out of a frozen stretch",
      audit.keeps_frozen_cars(before, after),
    )

    tx.guard_rule(
      "a notice repeats its request's moves",
      audit.has_only_true_notices(before, after),
    )

    tx.guard_rule(
      "a notice gives its party's new stretch",
      audit.notices_give_stretches(before, after),
    )

    role = before.roles.get(tx.user_id)
    tx.guard_rule(
      "nobody answers for someone else",
      requests.all_changes(
        before.requests,
        (_, was, now) => audit.has_only_own_answers(role, was, now),
      ),
    )

    tx.guard_rule(
      "an answer counts only for what was shown",
      requests.all_changes(
        before.requests,
        (_, was, now) => audit.has_only_informed_answers(was, now),
      ),
    )

    tx.guard_rule(
      "only a scheduler, or the last consent or override, applies a request",
      role is some(:scheduler) or audit.applies_only_by_settling(before, after),
    )

    // This can't be a claim on `Review`, since some requests that are stored as applied break it.
    stretches_are_respected = tx.keeps_rule(
      "a frozen stretch is touched only with its owner's consent",
      requests.all_changes(before.requests, (_, _, now) => audit.respects_frozen_stretches(now)),
    )
    proved require stretches_are_respected

    answers_are_kept = tx.keeps_rule(
      "an answer or an override stays while what it was given for does",
      requests.all_changes(before.requests, (_, was, now) => audit.keeps_answers(was, now)),
    )
    proved require answers_are_kept
  }
}
