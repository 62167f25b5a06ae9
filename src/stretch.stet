// A party's frozen stretch: how long it is, and how it follows its cars through a change.
//
// A stretch begins at the next car to go on the line. Two stored numbers say where it ends:
// - `Party.frozen_cars` is its least length, which the manager sets.
// - `State.kept_through` is the position that it has to reach to keep the cars that it had before
//   its last change. The line catches up with that, so a launch needn't edit it.
//
// Its `length` goes by whichever of those reaches further, even past the last car. `frozen_through`
// is what clients are told, the position of the last car that's really in it.
part proofs/stretch

import ./change { unmoved }
import ./names { CarId }
import ./plan { Position }
import ./state { FrozenCars, Party, State }

pub fn length(state: State, name: Str, party: Party) -> FrozenCars {
  max(party.frozen_cars, (state.kept_through.get(name) else 0) - state.line.size())
}

// Returns none if the stretch has no cars.
pub fn frozen_through(state: State, name: Str, party: Party, upcoming_count: Size) -> Position? {
  count = min(length(state, name, party), upcoming_count)
  if count > 0 { state.line.size() + count } else { none }
}

// Whether a write has left alone the plan and the numbers that say where each stretch ends.
pub fn are_unchanged(before: State, after: State) -> Bool {
  after.has_plan_of(before)
    and after.parties.all_changes(before.parties, (_, _, _) => false)
    and after.kept_through.all_changes(before.kept_through, (_, _, _) => false)
}

// Lowering `frozen_cars` drops a stretch's extra length, and no other edit of its party does.
pub fn follow_edit(edit state: State, name: Str, before: Party, after: Party) {
  if after.frozen_cars < before.frozen_cars { state.kept_through.remove(name) }
}

// What a notice tells a party of its stretch.
pub data NewStretch { entered: List<Entry>, frozen_through: Position? }
pub data Entry { car: CarId, position: Position }

// Stores how far a party's stretch reaches after a change, whose `cars` come from `traced`.
pub fn follow_change(edit state: State, name: Str, cars: [Traced]) -> NewStretch {
  party = state.parties.get(name) else panic("a party is never deleted")
  (on_line, old_length) = (state.line.size(), length(state, name, party))
  state.kept_through.put(name, on_line + length_to_keep(cars, old_length))
  NewStretch {
    entered: entered(cars, old_length, length(state, name, party), on_line),
    frozen_through: frozen_through(state, name, party, cars.size),
  }
}

// A car that's upcoming after a change. Its `old_index` is none if it was on hold.
pub data Traced { id: CarId, old_index: Size?, is_named: Bool }

// Takes the upcoming cars before a change and after it, and the cars that it names. Ids are slow to
// find, so this is done once for all of the parties.
pub fn traced(before: [CarId], after: [CarId], named: [CarId]) -> List<Traced> {
  claim result.size == after.size
  claim every at, car in result {
    car.id == after[at]
      and car.old_index == before.find(car.id)
      and car.is_named == named.has(car.id)
  }

  var index_of = Map<CarId, Size>()
  for at, car in before {
    if not index_of.has(car) { index_of[car] = at }
  }

  after.map(car => Traced { id: car, old_index: index_of.get(car), is_named: named.has(car) })
}

fn Traced.was_within(self, old_length: Int) -> Bool { @old_index is some(at) and at < old_length }

// How long a stretch has to be to keep the cars that it had. It gives up those on hold, and those
// behind a car that was outside it and that the change doesn't name.
fn length_to_keep(cars: [Traced], old_length: Int) -> Size {
  claim every at in 0..cars.size {
    if is_kept(cars, at, old_length) { at < result }
  }

  claim result == 0 or is_kept(cars, result - 1, old_length)

  reach = cars.find_where(car => not car.was_within(old_length) and not car.is_named) else cars.size
  last_kept = cars[..reach].find_last_where(car => car.was_within(old_length)) else return 0
  last_kept + 1
}

spec fn is_kept(cars: [Traced], at: Int, old_length: Int) -> Bool {
  cars.get(at) is some(car)
    and car.was_within(old_length)
    and every ahead in cars[..at] { ahead.was_within(old_length) or ahead.is_named }
}

// The cars that are in a stretch now and weren't before, lowest first.
fn entered(cars: [Traced], old_length: Int, new_length: Int, on_line: Size) -> List<Entry> {
  claim every at, car in cars {
    if at < new_length and not car.was_within(old_length) {
      result.any(entry => entry.position == on_line + at + 1)
    }
  }

  claim every entry in result {
    entry.position <= on_line + new_length
      and cars.get(entry.position - on_line - 1) is some(car)
      and car.id == entry.car
      and not car.was_within(old_length)
  }

  var entries = List<Entry>()
  for at, car in cars.first_items(new_length) {
    if not car.was_within(old_length) {
      entries.push(Entry { car: car.id, position: on_line + at + 1 })
    }
  }

  entries
}
