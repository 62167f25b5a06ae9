// The routes that look at the sequence's spacing, and at what a change would do, and save nothing.
import error
import json { Json }
import server/http { Request, SignedIn }
import server/verbs { Verbs }
import ./access
import ./change { Change, Move, moves, Obstacle }
import ./plan { Step }
import ./spacing { Limit }
import ./state { database, State }
import ./survey { Impact, Survey }

pub fn add_routes(edit router: http.Router<Text>) {
  router.read("GET /spacing", show_spacing)
  router.read("POST /previews", preview)
}

data LimitView { station: Text, limit: Limit, violations: Int }
data Spacing is Json { limits: List<LimitView> }

fn show_spacing(caller: SignedIn<Text>, request: Request) -> Spacing {
  database.read(request, state => {
    access.permit(state, caller.id, :look)
    limits = Survey(state).stakes.flat_map(stake => stake.tracks.map(track => {
      LimitView { station: stake.party, limit: track.limit, violations: track.violations }
    }))

    Spacing { limits }
  })
}

data Preview is Json { moves: List<Move>, impacts: List<Impact> }

fn preview(caller: SignedIn<Text>, request: Request, change: Change) -> Preview {
  database.read(request, state => {
    access.permit(state, caller.id, :look)
    (step, survey) = (step_for(state, change), Survey(state))
    Preview { moves: moves(survey.plan, survey.on_line, step), impacts: survey.impacts(step) }
  })
}

// Fails with the response for a change that can't be made.
pub fn step_for(state: State, change: Change) -> Step {
  if not change.cars().all(car => state.cars.has(car)) {
    fail error.conflict("No such car has been ordered.", code: "unknown_car")
  }

  change.step(state.plan(), state.line.size()) catch obstacle {
    fail error.conflict(
      "That change can't be made to the sequence as it is now.",
      code: "{obstacle}",
    )
  }
}
