// The routes that set up stations and suppliers. Both are parties, and share one set of names.
import error
import json { Json }
import server/http { Request, Response, SignedIn }
import server/verbs { Verbs }
import ./access
import ./names { Name }
import ./plan { Position }
import ./spacing { each_once, Limit }
import ./state { database, FrozenCars, Party, PartyKind }
import ./stretch
import ./workflow

const max_parties = 200
const max_limits = 100

pub fn add_routes(edit router: http.Router<Text>) {
  router.write("PUT /stations/:name", put_station)
  router.write("PUT /suppliers/:name", put_supplier)
  router.read("GET /parties", list)
}

// No field has a default, so that leaving one out can't drop a party's protection.
data Station is Json { frozen_cars: FrozenCars, limits: List<Limit> }
data Supplier is Json { frozen_cars: FrozenCars }

fn put_station(caller: SignedIn<Text>, request: Request, name: Name, station: Station) -> Response {
  put(caller, request, name, Party {
    kind: :station,
    frozen_cars: station.frozen_cars,
    limits: each_once(station.limits),
  })
}

fn put_supplier(
  caller: SignedIn<Text>,
  request: Request,
  name: Name,
  supplier: Supplier,
) -> Response {
  put(caller, request, name, Party {
    kind: :supplier,
    frozen_cars: supplier.frozen_cars,
    limits: [],
  })
}

fn put(caller: SignedIn<Text>, request: Request, name: Name, party: Party) -> Response {
  database.write(request, caller, (state, tx) => {
    access.permit(state, tx.user_id, :manage)
    if state.parties.get(name) is some(existing) {
      if existing.kind != party.kind {
        fail error.conflict("That name belongs to a {existing.kind}.", code: "taken")
      }

      stretch.follow_edit(edit state, name, existing, party)
    }

    state.parties.put(name, party)
    limit_count = state.parties.all().values().sum(other => other.limits.size)
    if state.parties.size() > max_parties or limit_count > max_limits {
      fail error.conflict(
        "A plant has at most {max_parties} parties and {max_limits} limits.",
        code: "plant_too_large",
      )
    }

    workflow.revise_open_requests(edit state)
    http.empty(204)
  })
}

data PartyView {
  name: Text,
  kind: PartyKind,
  frozen_cars: Int,
  frozen_through: Position?,
  limits: List<Limit>,
}

PartyView is Json { writes_null = true }

data PartyList is Json { parties: List<PartyView> }

fn list(caller: SignedIn<Text>, request: Request) -> PartyList {
  database.read(request, state => {
    access.permit(state, caller.id, :look)
    upcoming_count = state.plan().upcoming.size
    parties = state.parties.all().to_list().map(((name, party)) => {
      PartyView {
        name,
        kind: party.kind,
        frozen_cars: party.frozen_cars,
        frozen_through: stretch.frozen_through(state, name, party, upcoming_count),
        limits: party.limits,
      }
    })

    PartyList { parties }
  })
}
