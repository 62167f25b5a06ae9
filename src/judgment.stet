// What a whole change would do: which cars it moves, whom it disturbs, and what would be gentler.
import ./change { Change, Move, Single }
import ./gentler { suggest }
import ./outcome { Outcome }
import ./plan { Step }
import ./survey { Impact, Survey }

// A survey judges one step, by the net effect. So a change is judged by its last step, in a survey
// of the draft that its earlier ones leave. That survey is `midway`.
pub type Judgment {
  pub readonly moves: List<Move>,
  pub readonly impacts: List<Impact>,
  change: Change,
  midway: Survey,
  last: Single,
  last_step: Step,
}

// Fails with `Blocked` if the change can't be made. Its cars must have been ordered, as a stored
// request's were. One survey will do for many changes.
pub fn Judgment.new(survey: Survey, change: Change) -> Judgment {
  Outcome { midway: draft, last, last_step, moves, .. } = Outcome(change, survey.draft)
  midway = survey.on(draft)
  Judgment { moves, impacts: midway.impacts(last_step), change, midway, last, last_step }
}

// A whole change that's gentler than the one that was judged.
pub data Offer { change: Change, impacts: List<Impact> }

pub fn Judgment.offers(self) -> List<Offer> {
  suggest(@midway, @last, @last_step)
    .map(found => Offer { change: @change.ending_with(found.change), impacts: found.impacts })
}
