// The routes that submit requests, answer them and show them.
import error
import json { Json }
import server/http { Created, Reply, Request, Response, SignedIn }
import server/saved_state { Tx }
import server/verbs { Verbs }
import ./access
import ./change { Change }
import ./names { Name }
import ./request_view { RequestView }
import ./review { Answer, Comment, Decision, Rejection, Signature }
import ./state { database, State }
import ./workflow

pub fn add_routes(edit router: http.Router<Text>) {
  router.write("POST /requests", submit)
  router.read("GET /requests", list)
  router.read("GET /requests/:id", show)
  router.write("POST /requests/:id/answer", answer)
  router.write("POST /requests/:id/override", override)
  router.write("POST /requests/:id/withdraw", withdraw)
  router.write("POST /requests/:id/apply", apply)
}

data Submission is Json { change: Change, comment: Comment = "" }

fn submit(caller: SignedIn<Text>, request: Request, sent: Submission) -> Response {
  database.write(request, caller, (state, tx) => {
    access.permit(state, tx.user_id, :schedule)
    id = tx.new_id()
    workflow.submit(edit state, id, sent.change, sign(tx, sent.comment))
    Created(view(state, tx.user_id, id)).respond()
  })
}

type PageSize = Int where 1 <= it <= 200
type StatusFilter = open | applied | refused | withdrawn | lapsed
data Wanted is http.Query { status: StatusFilter?, from: Text = "", limit: PageSize = 50 }

data RequestPage { requests: List<RequestView>, next: Text? }
RequestPage is Json { writes_null = true }

fn list(caller: SignedIn<Text>, request: Request, wanted: Wanted) -> RequestPage {
  database.read(request, state => {
    party: Text? = access.confined_to(state, caller.id)
    key: (Text, Text) = (party else "", wanted.status?.name else "")
    rows = state.requests.all_with_key(it => it.party_and_status, key)
    page = rows.page(wanted.from, wanted.limit, (id, review) => RequestView(id, review))
    RequestPage { requests: page.items, next: page.next }
  })
}

fn show(caller: SignedIn<Text>, request: Request, id: Str) -> RequestView {
  database.read(request, state => view(state, caller.id, id))
}

data SentAnswer is Json { revision: Int, decision: Decision, comment: Comment = "" }

fn answer(caller: SignedIn<Text>, request: Request, id: Str, sent: SentAnswer) -> Response {
  database.write(request, caller, (state, tx) => {
    party = access.own_party(state, tx.user_id)
    var review = access.review(state, tx.user_id, id)
    given = Answer { decision: sent.decision, signature: sign(tx, sent.comment) }
    review.answer(sent.revision, party, given) catch rejection { fail explain(rejection) }
    workflow.save_or_apply(edit state, id, review, tx.now)
    http.json_of(200, view(state, tx.user_id, id))
  })
}

data Override is Json { revision: Int, station: Name, comment: Comment }
  where not comment.is_blank(), "needs a comment that says why"

fn override(caller: SignedIn<Text>, request: Request, id: Str, sent: Override) -> Response {
  database.write(request, caller, (state, tx) => {
    access.permit(state, tx.user_id, :manage)
    var review = access.review(state, tx.user_id, id)
    signature = sign(tx, sent.comment)
    review.override(sent.revision, sent.station, signature) catch rejection {
      fail explain(rejection)
    }

    workflow.save_or_apply(edit state, id, review, tx.now)
    http.json_of(200, view(state, tx.user_id, id))
  })
}

fn withdraw(caller: SignedIn<Text>, request: Request, id: Str) -> Response {
  database.write(request, caller, (state, tx) => {
    access.permit(state, tx.user_id, :schedule)
    var review = access.review(state, tx.user_id, id)
    review.withdraw() catch rejection { fail explain(rejection) }
    state.requests.put(id, review)
    http.json_of(200, view(state, tx.user_id, id))
  })
}

// This is for a request that has stopped disturbing those whom it was waiting for.
fn apply(caller: SignedIn<Text>, request: Request, id: Str) -> Response {
  database.write(request, caller, (state, tx) => {
    access.permit(state, tx.user_id, :schedule)
    review = access.review(state, tx.user_id, id)
    review.check_approved() catch rejection { fail explain(rejection) }
    workflow.apply(edit state, id, review, tx.now)
    http.json_of(200, view(state, tx.user_id, id))
  })
}

pub fn view(state: State, member_id: Str, id: Str) -> RequestView {
  RequestView(id, access.review(state, member_id, id))
}

fn sign(tx: Tx, comment: Comment) -> Signature {
  member = tx.members.get(tx.user_id) else panic("the caller is signed in")
  Signature { name: member.name, at: tx.now, comment }
}

fn explain(rejection: Rejection) -> error.Error {
  match rejection {
    :closed => error.conflict("This request is no longer open.", code: "closed")
    :outdated =>
      error.conflict("That isn't this request's latest revision. Read it again.", code: "outdated")
    :not_asked => error.conflict("This request doesn't disturb that party.", code: "not_asked")
    :cannot_override => error.conflict(
      "This change touches that party's frozen stretch, which always needs its own consent.",
      code: "cannot_override",
    )
    :still_waiting =>
      error.conflict("This request is still waiting for consent.", code: "still_waiting")
  }
}
