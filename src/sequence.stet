// The routes that order cars, put them on the line and show where they are.
import error
import json { Json }
import server/http { Created, Reply, Request, Response, SignedIn }
import server/verbs { Verbs }
import ./access
import ./names { CarId }
import ./plan { Position }
import ./state { Car, database, Options, State }
import ./workflow

// That's over a week's work for a large plant.
const max_planned_cars = 10_000

pub fn add_routes(edit router: http.Router<Text>) {
  router.with(http.Options { max_body: 4 << 20 }, group => group.write("POST /cars", order))
  router.write("POST /line", launch)
  router.read("GET /sequence", show_sequence)
}

data OrderedCar { id: CarId, options: Options = [] }
data Order is Json { cars: List<OrderedCar> } where not cars.is_empty(), "needs at least one car"
data Placed is Json { first_position: Position, last_position: Position }

fn order(caller: SignedIn<Text>, request: Request, new: Order) -> Response {
  database.write(request, caller, (state, tx) => {
    access.permit(state, tx.user_id, :schedule)
    var plan = state.plan()
    if plan.size() + new.cars.size > max_planned_cars {
      fail error.conflict(
        "At most {max_planned_cars} cars can be upcoming or on hold.",
        code: "too_many_cars",
      )
    }

    end = state.line.size() + plan.upcoming.size
    for car in new.cars {
      if state.cars.has(car.id) {
        fail error.conflict("A car can only be ordered once.", code: "already_ordered")
      }

      state.cars.insert(car.id, Car { options: car.options })
      plan.upcoming.push(car.id)
    }

    state.set_plan(plan)
    workflow.revise_open_requests(edit state)
    Created(Placed { first_position: end + 1, last_position: end + new.cars.size }).respond()
  })
}

data Launch is Json { car: CarId }
data Slot is Json { position: Position, car: CarId, options: Options }

fn launch(caller: SignedIn<Text>, request: Request, next: Launch) -> Response {
  database.write(request, caller, (state, tx) => {
    access.permit(state, tx.user_id, :schedule)
    position = workflow.launch(edit state, next.car)
    Created(slot(state, position, next.car)).respond()
  })
}

type PageSize = Int where 1 <= it <= 10_000
data Wanted is http.Query { from: Position?, limit: PageSize = 1_000 }

data SequencePage {
  version: Int,
  on_line: Int,
  cars: List<Slot>,
  next: Position?,
  on_hold: List<CarId>,
}

SequencePage is Json { writes_null = true }

fn show_sequence(caller: SignedIn<Text>, request: Request, wanted: Wanted) -> SequencePage {
  database.read(request, state => {
    access.permit(state, caller.id, :look)
    (plan, on_line) = (state.plan(), state.line.size())
    first = wanted.from else (on_line + 1)
    left = on_line + plan.upcoming.size - first + 1
    var cars = List<Slot>()
    for offset in 0..min(left, wanted.limit) {
      position = first + offset
      car = state.line.get(position) else plan.upcoming[position - on_line - 1]
      cars.push(slot(state, position, car))
    }

    next: Position? = if left > wanted.limit { first + wanted.limit } else { none }
    SequencePage { version: state.versions.size(), on_line, cars, next, on_hold: plan.held }
  })
}

fn slot(state: State, position: Position, car: CarId) -> Slot {
  Slot { position, car, options: state.options_of(car) }
}
