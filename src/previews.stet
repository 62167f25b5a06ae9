// The routes that look at the sequence's spacing, and at what a change would do, and save nothing.
import json { Json }
import server/http { Request, SignedIn }
import server/verbs { Verbs }
import ./access
import ./change { Change, Move }
import ./judgment { Offer }
import ./spacing { Limit }
import ./state { database }
import ./survey { Impact, Survey }
import ./workflow

pub fn add_routes(edit router: http.Router<Text>) {
  router.read("GET /spacing", show_spacing)
  router.read("POST /previews", preview)
}

data LimitView { station: Text, limit: Limit, violations: Int }
data Spacing is Json { limits: List<LimitView> }

fn show_spacing(caller: SignedIn<Text>, request: Request) -> Spacing {
  database.read(request, state => {
    access.permit(state, caller.id, :look)
    limits = Survey(state).stakes.flat_map(stake => stake.tracks.map(track => {
      LimitView { station: stake.party, limit: track.limit, violations: track.violations }
    }))

    Spacing { limits }
  })
}

data Preview is Json { moves: List<Move>, impacts: List<Impact>, suggestions: List<Offer> }

fn preview(caller: SignedIn<Text>, request: Request, change: Change) -> Preview {
  database.read(request, state => {
    access.permit(state, caller.id, :look)
    judgment = workflow.judge(state, change)
    Preview { moves: judgment.moves, impacts: judgment.impacts, suggestions: judgment.offers() }
  })
}
