// What a change comes to, once each of its single changes has been made in turn.
part proofs/outcome

import ./change {
  Batch, Change, is_at, Lineup, lineup_of, Move, moves, Obstacle, others_are_in_order, Single,
}
import ./draft { Draft }
import ./names { CarId }
import ./plan { rearranged, Step }

// `midway` is the draft that the last change is made on, by `last_step`.
pub data Outcome { midway: Draft, last: Single, last_step: Step, after: Draft, moves: List<Move> }

// If one of a batch's changes is at fault, `change_number` says which, counting from 1.
pub data Blocked { obstacle: Obstacle, change_number: Int? }

// Fails if the change names a car that was never ordered. That's blamed before anything else that's
// wrong with the same change, but not before an earlier change of the batch that can't be made.
pub fn check_ordered(change: Change, start: Draft, is_ordered: fn(CarId) -> Bool) {
  at = change.singles().find_where(single => not single.cars().all(is_ordered)) else return
  _ = after_first(at, change, start)
  fail blocked(change, at, :unknown_car)
}

// The change's cars must have been ordered.
pub fn Outcome.new(change: Change, start: Draft) -> Outcome {
  // It leaves the sequence and the hold just as its changes would one after another.
  claim if succeeds {
    in_turn(change.singles(), start) == some(lineup_of(result.after.plan))
  }

  claim succeeds
    == (in_turn(change.singles(), start) is some(end) and end.upcoming != start.stored.upcoming)

  // A number is that of a batch's first change that can't be made.
  claim if fails Blocked { change_number: some(number), .. } {
    change is :batch(Batch { changes })
      and 1 <= number <= changes.size
      and in_turn(changes[..number - 1], start) is not none
      and in_turn(changes[..number], start) is none
  }

  // A survey that's put on `midway` judges `last_step` by the net effect of the whole change.
  claim if succeeds {
    result.midway.stored == start.stored
      and result.midway.on_line == start.on_line
      and result.midway.plan.allows(result.last_step)
      and result.after.plan == rearranged(result.midway.plan, result.last_step)
  }

  // The moves tell the whole of it.
  claim if succeeds {
    result.moves.map(move => move.car) == change.cars()
      and others_are_in_order(start.plan, result.after.plan, change.cars())
      and every move in result.moves {
        is_at(start.plan, start.on_line, move.car, move.from)
          and is_at(result.after.plan, start.on_line, move.car, move.to)
      }
  }

  // A car that has no position is on hold.
  claim if succeeds {
    every move in result.moves {
      (move.from is not none or start.plan.held.has(move.car))
        and (move.to is not none or result.after.plan.held.has(move.car))
    }
  }

  (singles, cars) = (change.singles(), change.cars())
  last_at = singles.size - 1
  midway = after_first(last_at, change, start)
  last = singles[last_at]
  last_step = last.step(midway) catch obstacle { fail blocked(change, last_at, obstacle) }
  after = midway.after(last_step)
  if after.first_difference() is none { fail Blocked { obstacle: :no_effect, change_number: none } }
  prove every car in cars {
    is_planned(lineup_of(start.plan), car) and is_planned(lineup_of(after.plan), car)
  } by {
    named_cars_are_planned(singles, start, car)
  }

  Outcome { midway, last, last_step, after, moves: moves(cars, start, after) }
}

// The draft that a batch's first `count` changes leave.
fn after_first(count: Size, change: Change, start: Draft) -> Draft {
  singles = change.singles()
  var midway = copy start
  for at, single in singles[..count] {
    invariant midway.stored == start.stored and midway.on_line == start.on_line
    invariant in_turn(singles[..at], start) == some(lineup_of(midway.plan))

    // Each change moves only cars that it names, so the rest stay in order throughout.
    invariant others_are_in_order(start.plan, midway.plan, change.cars())

    midway = midway.after(single.step(midway) catch obstacle { fail blocked(change, at, obstacle) })
  }

  midway
}

fn blocked(change: Change, at: Size, obstacle: Obstacle) -> Blocked {
  Blocked { obstacle, change_number: if change is :batch(_) { at + 1 } else { none } }
}

spec fn in_turn(singles: [Single], start: Draft) -> Lineup? {
  last = singles.last() else return lineup_of(start.plan)
  last.made_on(try in_turn(singles[..singles.size - 1], start), start.on_line)
}
