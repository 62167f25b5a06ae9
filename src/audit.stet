// The tests behind src/rules.stet. They compare the sequence before a write with the one after it.
// They make changes, count violations and find the cars of a stretch in ways of their own, so that
// a slip in the steps, the surveys or the workflow isn't repeated here.
//
// They do read the stored plant as a survey does, including each stretch's `stretch.length`. So
// they wouldn't notice if that were wrong, and it's the model in src/model.tests that checks it.
import ./access { Role }
import ./change { Move, Placement, Pull, Single, Swap }
import ./names { CarId }
import ./plan { Plan }
import ./review { Ask, Review }
import ./spacing { Limit }
import ./state { State }
import ./stretch { Entry, NewStretch }
import ./survey { Impact, Worsening }

// Whether each car that was planned or has just been ordered is now planned or has just been
// launched, once, and no other car is.
pub fn keeps_every_car(before: State, after: State) -> Bool {
  if not after.cars.all_old_rows(before.cars, _ => false) { return false }
  ordered = after.cars.size() - before.cars.size()
  launched = after.line.all().after(before.line.size()).values()
  if ordered == 0 and launched.is_empty() and after.has_plan_of(before) { return true }

  (was, now) = (before.plan(), after.plan())
  planned = Set.of(was.upcoming + was.held)
  placed = launched + now.upcoming + now.held
  placed.size == was.size() + ordered
    and Set.of(placed).size == placed.size
    and placed.all(car => planned.has(car) or (after.cars.has(car) and not before.cars.has(car)))
}

// The cars that this write launches, and then those that it leaves upcoming.
fn new_order(before: State, after: State) -> List<CarId> {
  after.line.all().after(before.line.size()).values() + after.plan().upcoming
}

// Launching cars and ordering new ones don't count.
fn is_rearranged(before: State, after: State) -> Bool {
  if after.has_plan_of(before) { return false }
  was = before.plan()
  new_order(before, after).first_items(was.upcoming.size) != was.upcoming
    or after.plan().held != was.held
}

// The request that this write makes the next version from.
fn applied_request(before: State, after: State) -> (Text, Review)? {
  version = before.versions.size() + 1
  id = try after.versions.get(version)
  review = try after.requests.get(id)
  if review.status == :applied(version) { (id, review) } else { none }
}

// Whether this write either applies one request, and leaves the sequence just as its moves showed,
// or else applies none and rearranges nothing.
pub fn follows_moves(before: State, after: State) -> Bool {
  applied = applied_request(before, after)
  applies_no_other = after.requests.all_changes(before.requests, (id, was, now) => {
    now?.status is not some(:applied(_))
      or was?.status is some(:applied(_))
      or applied is some((applied_id, _)) and id == applied_id
  })

  added_versions = after.versions.size() - before.versions.size()
  applies_no_other and match applied {
    some((_, review)) => added_versions == 1
      and replayed(before.plan().upcoming, before.line.size(), review.moves)
        == some(new_order(before, after))
    none => added_versions == 0 and not is_rearranged(before, after)
  }
}

// What a supplier would make of a notice: take out each moved car, and then put each in at its new
// position, nearest first. Returns none if the moves don't fit these cars.
fn replayed(upcoming: [CarId], on_line: Size, moves: [Move]) -> List<CarId>? {
  var cars = upcoming.filter(car => not moves.any(move => move.car == car))
  for move in moves.sorted_by(move => move.to else 0) {
    if move.from != upcoming.find(move.car).map(at => on_line + at + 1) { return none }
    at = (move.to else continue) - on_line - 1
    if not (0 <= at <= cars.size) { return none }
    cars.insert(at, move.car)
  }

  cars
}

// Whether this write applies no request, or else leaves the sequence and the hold just as all of
// its changes would, one after another.
pub fn makes_every_change(before: State, after: State) -> Bool {
  (_, review) = applied_request(before, after) else return true
  var plan = before.plan()
  for single in review.change.singles() {
    plan = changed(plan, before.line.size(), single) else return false
  }

  plan.upcoming == new_order(before, after) and plan.held == after.plan().held
}

// Returns none if the change doesn't fit these cars.
fn changed(take plan: Plan<CarId>, on_line: Size, single: Single) -> Plan<CarId>? {
  match single {
    :pull(Pull { car }) => plan.held.push(plan.upcoming.remove(try plan.upcoming.find(car)))
    :swap(Swap { car, other }) =>
      plan.upcoming.swap(try plan.upcoming.find(car), try plan.upcoming.find(other))
    :advance(Placement { car, to }) | :reinstate(Placement { car, to }) => {
      edit source = if single is :advance(_) { plan.upcoming } else { plan.held }
      _ = source.remove(try source.find(car))
      at = to - on_line - 1
      if not (0 <= at <= plan.upcoming.size) { return none }
      plan.upcoming.insert(at, car)
    }
  }

  plan
}

// Whether each frozen car has been launched or is still in its stretch, unless the request that
// this write applies names it, or the write lowers that party's `frozen_cars`.
pub fn keeps_frozen_cars(before: State, after: State) -> Bool {
  if stretch.are_unchanged(before, after) { return true }
  named = applied_request(before, after).map(((_, review)) => review.change.cars()) else []
  launched = after.line.all().after(before.line.size()).values()
  (was, now) = (before.plan().upcoming, after.plan().upcoming)
  before.parties.all().to_list().all(((name, earlier)) => {
    party = after.parties.get(name) else return false
    if party.frozen_cars < earlier.frozen_cars { return true }

    // By `follows_moves`, the cars that aren't named keep their order, so the last will do for all.
    old_stretch = was.first_items(stretch.length(before, name, earlier))
    last = old_stretch.last_where(car => not named.has(car)) else return true
    launched.has(last)
      or now.first_items(stretch.length(after, name, party)).find_last(last) is not none
  })
}

// What this write does to each party whose frozen stretch it touches, or whose spacing it worsens.
// If it also edits a party, then that's judged both as it was and as it is.
pub fn disturbances(before: State, after: State) -> List<Impact> {
  if not is_rearranged(before, after) { return [] }
  var parties = before.parties.all().to_list()
  for party in after.parties.all().to_list() { parties.push_unique(party) }

  limits = parties.flat_map(((_, party)) => party.limits)
  reach = limits.map(limit => limit.in_any).max() else 0
  recent = before.line.all().reversed().limit(reach).values().reversed()
  (was, now) = (before.plan().upcoming, new_order(before, after))
  places_before = places_by_option(after, limits, recent + was)
  places_after = places_by_option(after, limits, recent + now)
  parties.filter_map(((name, party)) => {
    length = stretch.length(before, name, party)
    touches_frozen = was.first_items(length) != now.first_items(length)
    worsened = party.limits.filter_map(limit => {
      added_violations =
        crowding(limit, places_after[limit.option]) - crowding(limit, places_before[limit.option])
      if added_violations > 0 { Worsening { limit, added_violations } } else { none }
    })

    if touches_frozen or not worsened.is_empty() {
      Impact { party: name, touches_frozen, worsened }
    } else {
      none
    }
  })
}

// For each limit's option, the indexes of the cars that have it, in order.
fn places_by_option(state: State, limits: [Limit], cars: [CarId]) -> Map<Text, List<Int>> {
  var places = Map<Text, List<Int>>()
  for limit in limits { places[limit.option] = [] }
  for at, car in cars {
    for option in state.options_of(car) {
      // A car may list an option twice.
      if edit places.get(option) is some(found) and found.last() != some(at) { found.push(at) }
    }
  }

  places
}

// Counts violations by cars and not by windows: a car is one too many in each window that also
// holds the `at_most` before it. Windows that are wholly on the line count too, as much before as
// after.
fn crowding(limit: Limit, places: [Int]) -> Int {
  var total = 0
  for last in limit.at_most..places.size {
    total += max(limit.in_any - (places[last] - places[last - limit.at_most]), 0)
  }

  total
}

// Whether this write applies a request that showed each of these impacts, and in which each of
// their parties has consented or been overridden.
pub fn has_approval(before: State, after: State, impacts: [Impact]) -> Bool {
  (_, review) = applied_request(before, after) else return impacts.is_empty()
  impacts.all(impact => review.asks.any(ask => are_alike(ask.impact, impact) and ask.is_settled()))
}

// Whether the request isn't applied, or else each party whose frozen stretch it touches has
// consented.
pub fn respects_frozen_stretches(after: Review?) -> Bool {
  review = after else return true
  review.status is not :applied(_)
    or review.asks.all(ask => not ask.impact.touches_frozen or ask.answer?.decision == :consent)
}

// Whether this write applies no request, or else gives it a consent or an override that it was
// waiting for.
pub fn applies_only_by_settling(before: State, after: State) -> Bool {
  (id, review) = applied_request(before, after) else return true
  earlier = before.requests.get(id) else return false
  awaited = earlier.asks.filter(ask => not ask.is_settled()).map(ask => ask.impact)
  review.asks.any(ask => ask.is_settled() and awaited.has(ask.impact))
}

// Whether each new notice is for the version that this write makes, and repeats its request's
// moves.
pub fn has_only_true_notices(before: State, after: State) -> Bool {
  applied = applied_request(before, after)
  after.notices.all_changes(before.notices, ((_, version), _, now) => {
    notice = now else return true
    applied is some((id, review))
      and version == before.versions.size() + 1
      and notice.request == id
      and notice.moves == review.moves
  })
}

// Whether each new notice lists just the cars that have come into its party's frozen stretch, and
// says where that now ends.
pub fn notices_give_stretches(before: State, after: State) -> Bool {
  if after.notices.size() == before.notices.size() { return true }
  var index_of = Map<CarId, Int>()
  for at, car in before.plan().upcoming { index_of[car] = at }

  (now, on_line) = (after.plan().upcoming, after.line.size())
  old_indexes = now.map(car => index_of.get(car))
  after.notices.all_changes(before.notices, ((name, _), _, notice) => {
    (some(earlier), some(party)) =
      (before.parties.get(name), after.parties.get(name)) else return false
    old_length = stretch.length(before, name, earlier)
    var expected = NewStretch { entered: [], frozen_through: none }
    for at, car in now.first_items(stretch.length(after, name, party)) {
      position = on_line + at + 1
      was_frozen = old_indexes[at] is some(old_index) and old_index < old_length
      if not was_frozen { expected.entered.push(Entry { car, position }) }
      expected.frozen_through = position
    }

    notice?.stretch == expected
  })
}

// Whether each new answer comes from its party's representative, and each new override from a
// manager. `role` is the writer's.
pub fn has_only_own_answers(role: Role?, before: Review?, after: Review?) -> Bool {
  review = after else return true
  for ask in review.asks {
    if ask.answer is none and ask.override is none { continue }
    earlier = before?.asks.first_where(other => other.impact == ask.impact)
    is_own = role is some(:representative(speaker)) and speaker.party == ask.impact.party
    if ask.answer != earlier?.answer and not is_own { return false }
    if ask.override != earlier?.override and role is not some(:manager) { return false }
  }

  true
}

// Whether each answer and override is to moves and an impact that the request already showed, and
// any edit of what it shows makes a new revision, so that an answer on its way is turned down.
pub fn has_only_informed_answers(before: Review?, after: Review?) -> Bool {
  review = after else return true
  answered = review.asks.filter(ask => ask.answer is not none or ask.override is not none)
  earlier = before else return answered.is_empty()
  shown = earlier.asks.map(ask => ask.impact)
  if earlier.moves == review.moves and shown == review.asks.map(ask => ask.impact) {
    return review.revision >= earlier.revision
  }

  review.revision > earlier.revision
    and answered.all(ask => earlier.moves == review.moves and shown.has(ask.impact))
}

// Whether each override is still there, and each party that had answered still has an answer,
// unless the moves or its impact have changed. `has_only_own_answers` says who may replace one.
pub fn keeps_answers(before: Review?, after: Review?) -> Bool {
  earlier = before else return true
  review = after else return false
  earlier.moves != review.moves or earlier.asks.all(ask => {
    (ask.answer is none and ask.override is none)
      or is_kept(ask_about(earlier, ask.impact), ask_about(review, ask.impact))
  })
}

fn ask_about(review: Review, impact: Impact) -> read Ask? {
  review.asks.first_where(ask => are_alike(ask.impact, impact))
}

// Whether they differ only in how their limits are listed.
fn are_alike(one: Impact, other: Impact) -> Bool {
  one.party == other.party
    and one.touches_frozen == other.touches_frozen
    and one.worsened.all(worsening => other.worsened.has(worsening))
    and other.worsened.all(worsening => one.worsened.has(worsening))
}

fn is_kept(before: read Ask?, after: read Ask?) -> Bool {
  (some(was), some(now)) = (before, after) else return true
  (was.answer is none or now.answer is not none)
    and (was.override is none or now.override == was.override)
}
