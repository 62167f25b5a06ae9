// The route that says where one car is, and what's happening to it.
import error
import json { Json }
import server/http { Request, SignedIn }
import server/verbs { Verbs }
import ./access
import ./names { CarId, Name }
import ./plan { Position }
import ./state { database, Options, State }

pub fn add_routes(edit router: http.Router<Text>) { router.read("GET /cars/:id*", show) }

pub type CarStatus = on_line | upcoming | on_hold
pub data PulledBy { request: Text, comment: Text }

pub data CarView {
  car: CarId,
  options: Options,
  status: CarStatus,
  position: Position?,
  open_requests: List<Text>,
  pulled_by: PulledBy?,
}

CarView is Json { writes_null = true }

// `id` takes any text, so that one that no car could have is refused like one that wasn't ordered.
fn show(caller: SignedIn<Text>, request: Request, id: http.WithSlashes) -> CarView {
  database.read(request, state => view(state, caller.id, id.text))
}

pub fn view(state: State, member_id: Str, id: Str) -> CarView {
  claim succeeds
    == (state.roles.row(member_id) is not none
      and CarId.of(id) is not none
      and state.cars.row(id) is not none)
  claim if succeeds {
    result.car == id
      and state.cars.row(id)?.options == some(result.options)
      and is_there(state, result.car, result.status, result.position)
      and (result.status is :on_hold or result.pulled_by is none)
  }

  access.permit(state, member_id, :look)
  confinement = access.confined_to(state, member_id)
  car = error.found(CarId.of(id))
  ordered = error.found(state.cars.get(car))
  (status, position) = place_of(state, car)
  open_requests = state.open_requests()
    .filter(((_, review)) => review.change.cars().has(car) and access.may_see(confinement, review))
    .map(((request, _)) => request)
  pulled_by = if status is :on_hold { reason_for_hold(state, confinement, car) } else { none }
  CarView { car, options: ordered.options, status, position, open_requests, pulled_by }
}

spec fn is_there(state: State, car: CarId, status: CarStatus, place: Position?) -> Bool {
  match (status, place) {
    (:on_line, some(position)) => state.line.row(position) == some(car)
    (:upcoming, some(position)) =>
      state.plan().upcoming.get(position - state.line.size() - 1) == some(car)
    (:on_hold, none) => state.plan().held.has(car)
    else => false
  }
}

// If the last pull is hidden, an earlier one won't do, since that isn't why the car is held.
fn reason_for_hold(state: State, confinement: Name?, car: CarId) -> PulledBy? {
  (request, review) = state.last_pull(car) else panic("only a request puts a car on hold")
  if not access.may_see(confinement, review) { return none }
  PulledBy { request, comment: review.submitted.comment }
}

// The car must have been ordered.
fn place_of(state: State, car: CarId) -> (CarStatus, Position?) {
  if state.position_on_line(car) is some(position) { return (:on_line, position) }
  plan = state.plan()
  if plan.upcoming.find(car) is some(at) { return (:upcoming, state.line.size() + at + 1) }
  if not plan.held.has(car) { panic("every ordered car is in the sequence or on hold") }
  (:on_hold, none)
}
