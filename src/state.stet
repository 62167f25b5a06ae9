// The stored data, and the rules that every write has to pass. Rows are kept in memory, and each
// write is synced to a log on disk before its response is sent.
import server/saved_state { Tx }
import server/store
import ./access { Role }
import ./names { CarId, Name }
import ./plan { Plan }
import ./spacing { Limit }

pub type Options = List<Name> where it.size <= 50
pub data Car { options: Options }

pub type PartyKind = station | supplier
pub type FrozenCars = Int where it >= 0

// A party's frozen stretch is the next `frozen_cars` cars to go on the line.
pub data Party { kind: PartyKind, frozen_cars: FrozenCars, limits: List<Limit> }
  where kind is :station or limits.is_empty()

pub type State {
  pub roles: store.Table<Text, Role> = store.Table(),  // by member id
  pub cars: store.Table<Text, Car> = store.Table(),    // every car ever ordered, by id
  pub line: store.Table<Int, CarId> = store.Table(),   // every car ever launched, by position
  // This has one row. As a plain field, it would be copied by every write.
  plans: store.Table<Int, Plan<CarId>> = store.Table(),
  pub parties: store.Table<Text, Party> = store.Table(),  // by name
}

pub State is store.Tables

pub const database = saved_state.Database<State>.new()

pub fn State.plan(self) -> Plan<CarId> { @plans.get(0) else Plan<CarId> {} }

pub fn State.set_plan(edit self, take plan: Plan<CarId>) { @plans.put(0, plan) }

pub fn State.options_of(self, car: Str) -> Options {
  (@cars.get(car) else panic("only ordered cars are in the sequence")).options
}

pub State is saved_state.Stored {
  keeps_members = true

  // This runs after every write, whichever route made it. If a rule is broken, nothing is saved.
  fn rules(before: State, after: State, edit tx: Tx) {
    // A new table won't compile until it's listed here.
    State { roles, cars: _, line, plans: _, parties } = after

    // Only a manager who is named in the server's settings has a `tx.role`.
    is_manager = before.roles.get(tx.user_id) is some(:manager) or tx.role > 0
    tx.guard_rule(
      "only a manager gives out roles",
      roles.all_changes(before.roles, (_, _, _) => is_manager),
    )

    tx.guard_rule(
      "only a manager sets up parties",
      parties.all_changes(before.parties, (_, _, _) => is_manager),
    )

    tx.guard_rule("every ordered car appears exactly once", keeps_every_car(before, after))

    line_is_fixed =
      tx.keeps_rule("cars on the line never move", line.all_old_rows(before.line, _ => false))
    proved require line_is_fixed
  }
}

// Whether each car that was planned or has just been ordered is now planned or has just been
// launched, once, and no other car is.
fn keeps_every_car(before: State, after: State) -> Bool {
  if not after.cars.all_old_rows(before.cars, _ => false) { return false }
  ordered = after.cars.size() - before.cars.size()
  launched = after.line.all().after(before.line.size()).values()
  if ordered == 0
      and launched.is_empty()
      and after.plans.all_changes(before.plans, (_, _, _) => false) {
    return true
  }

  (was, now) = (before.plan(), after.plan())
  planned = Set.of(was.upcoming + was.held)
  placed = launched + now.upcoming + now.held
  placed.size == was.size() + ordered
    and Set.of(placed).size == placed.size
    and placed.all(car => planned.has(car) or (after.cars.has(car) and not before.cars.has(car)))
}
