// The route from which a station or a supplier collects its correction notices.
import error
import json { Json }
import server/http { Request, SignedIn }
import server/verbs { Verbs }
import ./access
import ./change { Move }
import ./plan { Position }
import ./state { database }
import ./stretch { Entry }

pub fn add_routes(edit router: http.Router<Text>) {
  router.read("GET /parties/:name/notices", list)
}

type PageSize = Int where 1 <= it <= 1_000

// `after` is the version of the last notice that the client has dealt with.
data Wanted is http.Query { after: Size = 0, limit: PageSize = 100 }

// A notice that was issued before stretches could grow leaves out the last two fields.
data NoticeView {
  version: Int,
  request: Text,
  issued_at: Moment,
  moves: List<Move>,
  entered: List<Entry>?,
  frozen_through: Position??,
}

data Notices is Json { notices: List<NoticeView> }

fn list(caller: SignedIn<Text>, request: Request, name: Str, wanted: Wanted) -> Notices {
  database.read(request, state => {
    access.permit_notices(state, caller.id, name)
    if not state.parties.has(name) { fail error.not_found() }
    rows = state.notices.all().under(name).after((name, wanted.after)).limit(wanted.limit)
    notices = rows.to_list().map((((_, version), notice)) => {
      NoticeView {
        version,
        request: notice.request,
        issued_at: notice.issued_at,
        moves: notice.moves,
        entered: notice.stretch?.entered,
        frozen_through: notice.stretch.map(told => told.frozen_through),
      }
    })

    Notices { notices }
  })
}
