// The tests behind `State.rules`. They compare the sequence before a write with the one after it,
// and use neither steps nor surveys, so that a slip in those isn't repeated here.
import ./access { Role }
import ./review { Review }
import ./spacing { Limit, longest_window, violations }
import ./state { State }

// Whether each car that was planned or has just been ordered is now planned or has just been
// launched, once, and no other car is.
pub fn keeps_every_car(before: State, after: State) -> Bool {
  if not after.cars.all_old_rows(before.cars, _ => false) { return false }
  ordered = after.cars.size() - before.cars.size()
  launched = after.line.all().after(before.line.size()).values()
  if ordered == 0 and launched.is_empty() and after.has_plan_of(before) { return true }

  (was, now) = (before.plan(), after.plan())
  planned = Set.of(was.upcoming + was.held)
  placed = launched + now.upcoming + now.held
  placed.size == was.size() + ordered
    and Set.of(placed).size == placed.size
    and placed.all(car => planned.has(car) or (after.cars.has(car) and not before.cars.has(car)))
}

// The parties whose frozen stretch this write touches, or whose spacing it worsens. Launching cars
// and ordering new ones disturb nobody.
pub fn disturbed_parties(before: State, after: State) -> List<Text> {
  if after.has_plan_of(before) { return [] }
  was = before.plan().upcoming
  now = after.line.all().after(before.line.size()).values() + after.plan().upcoming
  if now.first_items(was.size) == was and after.plan().held == before.plan().held { return [] }

  recent = before.line.all().reversed().limit(longest_window).values().reversed()
  options_before = after.limited_options(recent + was)
  options_after = after.limited_options(recent + now)
  var disturbed = List<Text>()
  for (name, party) in after.parties.all().to_list() {
    is_touched = was.first_items(party.frozen_cars) != now.first_items(party.frozen_cars)
    if is_touched or party.limits.any(limit => {
      count(limit, options_after, recent.size) > count(limit, options_before, recent.size)
    }) {
      disturbed.push(name)
    }
  }

  disturbed
}

fn count(limit: Limit, columns: Map<Text, List<Bool>>, on_line: Size) -> Int {
  has_option = columns.get(limit.option) else panic("each limit's option has a column")
  violations(limit, has_option, on_line)
}

// Whether this write applies a request in which the party has consented or been overridden.
pub fn has_approval(before: State, after: State, party: Str) -> Bool {
  id = after.versions.get(before.versions.size() + 1) else return false
  review = after.requests.get(id) else return false
  review.asks.any(ask => ask.impact.party == party and ask.is_settled())
}

// Whether each new answer comes from its party's representative, and each new override from a
// manager. `role` is the writer's.
pub fn has_only_own_answers(role: Role?, before: Review?, after: Review?) -> Bool {
  review = after else return true
  for ask in review.asks {
    if ask.answer is none and ask.override is none { continue }
    earlier = before?.asks.first_where(other => other.impact == ask.impact)
    is_own = role is some(:representative(speaker)) and speaker.party == ask.impact.party
    if ask.answer != earlier?.answer and not is_own { return false }
    if ask.override != earlier?.override and role is not some(:manager) { return false }
  }

  true
}
