// Reads a party that was stored before a limit counted once, and so may have one twice.
part of state

pub Party is store.Row {
  version = 2
  fn upgrade(take old: PartyV1) -> Party {
    Party { kind: old.kind, frozen_cars: old.frozen_cars, limits: each_once(old.limits) }
  }
}

data PartyV1 { kind: PartyKind, frozen_cars: FrozenCars, limits: List<Limit> }
  where kind is :station or limits.is_empty()

pub PartyV1 is store.Row
