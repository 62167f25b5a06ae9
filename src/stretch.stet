// How a frozen stretch follows its cars through a change.
part proofs/stretch

import ./change { unmoved }
import ./names { CarId }
import ./plan { Position }

// A car that's upcoming after a change. Its `old_index` is none if it was on hold.
pub data Traced { id: CarId, old_index: Size?, is_named: Bool }

// Takes the upcoming cars before a change and after it, and the cars that it names. Ids are slow to
// find, so this is done once for all of the parties.
pub fn traced(before: [CarId], after: [CarId], named: [CarId]) -> List<Traced> {
  claim result.size == after.size
  claim every at, car in result {
    car.id == after[at]
      and car.old_index == before.find(car.id)
      and car.is_named == named.has(car.id)
  }

  var index_of = Map<CarId, Size>()
  for at, car in before {
    if not index_of.has(car) { index_of[car] = at }
  }

  after.map(car => Traced { id: car, old_index: index_of.get(car), is_named: named.has(car) })
}

fn Traced.was_within(self, old_length: Int) -> Bool { @old_index is some(at) and at < old_length }

// How long a stretch has to be to keep the cars that it had. It gives up those on hold, and those
// behind a car that was outside it and that the change doesn't name.
pub fn length_to_keep(cars: [Traced], old_length: Int) -> Size {
  claim every at in 0..cars.size {
    if is_kept(cars, at, old_length) { at < result }
  }

  claim result == 0 or is_kept(cars, result - 1, old_length)

  reach = cars.find_where(car => not car.was_within(old_length) and not car.is_named) else cars.size
  last_kept = cars[..reach].find_last_where(car => car.was_within(old_length)) else return 0
  last_kept + 1
}

spec fn is_kept(cars: [Traced], at: Int, old_length: Int) -> Bool {
  cars.get(at) is some(car)
    and car.was_within(old_length)
    and every ahead in cars[..at] { ahead.was_within(old_length) or ahead.is_named }
}

pub data Entry { car: CarId, position: Position }

// The cars that are in a stretch now and weren't before, lowest first.
pub fn entered(cars: [Traced], old_length: Int, new_length: Int, on_line: Size) -> List<Entry> {
  claim every at, car in cars {
    if at < new_length and not car.was_within(old_length) {
      result.any(entry => entry.position == on_line + at + 1)
    }
  }

  claim every entry in result {
    entry.position <= on_line + new_length
      and cars.get(entry.position - on_line - 1) is some(car)
      and car.id == entry.car
      and not car.was_within(old_length)
  }

  var entries = List<Entry>()
  for at, car in cars.first_items(new_length) {
    if not car.was_within(old_length) {
      entries.push(Entry { car: car.id, position: on_line + at + 1 })
    }
  }

  entries
}
