// The stored data. Rows are kept in memory, and each write has to pass src/rules.stet, and is
// synced to a log on disk before its response is sent.
part indexes, rules, upgrades/party

import server/saved_state
import server/store
import ./access { Role }
import ./change { Move }
import ./names { CarId, Name }
import ./plan { Plan, Position }
import ./review { Review }
import ./spacing { each_once, Limit, Limits }
import ./stretch { NewStretch }

pub type Options = List<Name> where it.size <= 50
pub data Car { options: Options }

pub type PartyKind = station | supplier
pub type FrozenCars = Int where it >= 0

// src/stretch.stet says how `frozen_cars` makes a frozen stretch.
pub data Party { kind: PartyKind, frozen_cars: FrozenCars, limits: Limits }
  where kind is :station or limits.is_empty()

// A notice that was issued before stretches could grow has no `stretch`.
pub data Notice { request: Text, issued_at: Moment, moves: List<Move>, stretch: NewStretch? }

pub type State {
  pub roles: store.Table<Text, Role> = store.Table(),  // by member id
  pub cars: store.Table<Text, Car> = store.Table(),    // every car ever ordered, by id
  // This has every car ever launched, by position.
  pub line: store.Table<Int, CarId, store.InMemory, LineIndexes> = store.Table(),
  // This has one row. As a plain field, it would be copied by every write.
  plans: store.Table<Int, Plan<CarId>> = store.Table(),
  pub parties: store.Table<Text, Party> = store.Table(),  // by name
  // This is by party. Leave it to src/stretch.stet, which says what it means.
  pub kept_through: store.Table<Text, Size> = store.Table(),
  pub requests: store.Table<Text, Review, store.InMemory, RequestIndexes> = store.Table(),  // by id
  pub versions: store.Table<Int, Text> = store.Table(),  // the request that made each version
  pub notices: store.Table<(Text, Int), Notice> = store.Table(),  // by party and version
}

pub State is store.Tables

pub const database = saved_state.Database<State>.new()

pub fn State.new() -> State { State {} }

pub fn State.plan(self) -> Plan<CarId> { @plans.get(0) else Plan<CarId> {} }

pub fn State.set_plan(edit self, take plan: Plan<CarId>) { @plans.put(0, plan) }

pub fn State.has_plan_of(self, before: State) -> Bool {
  @plans.all_changes(before.plans, (_, _, _) => false)
}

pub fn State.options_of(self, car: Str) -> Options {
  (@cars.get(car) else panic("only ordered cars are in the sequence")).options
}

pub spec fn State.has_option(self, car: CarId, option: Str) -> Bool {
  @cars.row(car) is some(ordered) and ordered.options.any(each => each == option)
}

// The last `count` cars that were launched, or all of them if there are fewer.
pub fn State.end_of_line(self, count: Size) -> List<CarId> {
  claim result.size == min(count, @line.size())
  claim every at in 0..result.size {
    @line.row(@line.size() - result.size + at + 1) == some(result[at])
  }

  size = min(count, @line.size())
  List.filled_by(
    size,
    at => @line.get(@line.size() - size + at + 1) else panic("the line has no gap"),
  )
}
