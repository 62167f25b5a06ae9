// How a frozen stretch follows its cars through a change.
import ./names { CarId }
import ./plan { Position }

// A car that's upcoming after a change. Its `old_index` is none if it was on hold.
pub data Traced { id: CarId, old_index: Size?, is_named: Bool }

// Takes the upcoming cars before a change and after it, and the cars that it names. Ids are slow to
// find, so this is done once for all of the parties.
pub fn traced(before: [CarId], after: [CarId], named: [CarId]) -> List<Traced> {
  var index_of = Map<CarId, Size>()
  for at, car in reverse before { index_of[car] = at }

  after.map(car => Traced { id: car, old_index: index_of.get(car), is_named: named.has(car) })
}

fn Traced.was_within(self, old_length: Int) -> Bool { @old_index is some(at) and at < old_length }

// How long a stretch has to be to keep the cars that it had. It gives up those on hold, and those
// behind a car that was outside it and that the change doesn't name.
pub fn length_to_keep(cars: [Traced], old_length: Int) -> Size {
  reach = cars.find_where(car => not car.was_within(old_length) and not car.is_named) else cars.size
  last_kept = cars[..reach].find_last_where(car => car.was_within(old_length)) else return 0
  last_kept + 1
}

pub data Entry { car: CarId, position: Position }

// The cars that are in a stretch now and weren't before, lowest first.
pub fn entered(cars: [Traced], old_length: Int, new_length: Int, on_line: Size) -> List<Entry> {
  var entries = List<Entry>()
  for at, car in cars.first_items(new_length) {
    if not car.was_within(old_length) {
      entries.push(Entry { car: car.id, position: on_line + at + 1 })
    }
  }

  entries
}
