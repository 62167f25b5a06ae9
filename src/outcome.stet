// What a change comes to, once each of its single changes has been made in turn.
import ./change { Change, Move, Obstacle, Single }
import ./draft { Draft }
import ./plan { Step }

// `midway` is the draft that the last change is made on, by `last_step`.
pub data Outcome { midway: Draft, last: Single, last_step: Step, after: Draft, moves: List<Move> }

// If one of a batch's changes is at fault, `change_number` says which, counting from 1.
pub data Blocked { obstacle: Obstacle, change_number: Int? }

pub fn Outcome.new(change: Change, start: Draft) -> Outcome {
  singles = change.singles()
  last_at = singles.size - 1
  var midway = copy start
  for at, single in singles[..last_at] {
    midway = midway.after(single.step(midway) catch obstacle { fail blocked(change, at, obstacle) })
  }

  last = singles[last_at]
  last_step = last.step(midway) catch obstacle { fail blocked(change, last_at, obstacle) }
  after = midway.after(last_step)
  if after.first_difference() is none { fail Blocked { obstacle: :no_effect, change_number: none } }
  Outcome { midway, last, last_step, after, moves: change.moves(start, after) }
}

fn blocked(change: Change, at: Size, obstacle: Obstacle) -> Blocked {
  Blocked { obstacle, change_number: if change is :batch(_) { at + 1 } else { none } }
}
