// Looking up one car by its id.
import json
import server/scenarios { anonymous, Reply, TestClient }
import ../main { restart }
import ./helpers/calls {
  advance, answer, batch, launch, path_of, pull, reinstate, sign_up, submit, swap_cars,
}
import ./helpers/plants { with_small_plant }
import ./helpers/readings { reason, refusal, reread }

with scenarios

// A car's status and position, as in "upcoming 4".
fn place(client: TestClient, car: Str) -> Text {
  found = client.get("/cars/{car}")
  "{found.text_at("status")} {found.json_at("position")}"
}

fn open_for(client: TestClient, car: Str) -> Text {
  client.get("/cars/{car}").json_at("open_requests")
}

fn ids_of(requests: [Reply]) -> Text { json.encode(requests.map(request => request.text_at("id"))) }

fn pulled_by(client: TestClient, car: Str) -> Text {
  client.get("/cars/{car}").json_at("pulled_by")
}

test "anyone who has a role can look up a car's options and its place" {
  with_small_plant(plant => {
    upcoming = `{"car":"D","options":["sunroof"],"status":"upcoming","position":4,"open_requests":[],"pulled_by":null}`
    launched = `{"car":"A","options":["sunroof"],"status":"on_line","position":1,"open_requests":[],"pulled_by":null}`
    expect plant.scheduler.get("/cars/D").body == upcoming
    _ = launch(plant.scheduler, "A")
    for client in [plant.scheduler, plant.manager, plant.seats] {
      expect client.get("/cars/A").body == launched and client.get("/cars/D").body == upcoming
    }
  })
}

test "a car is found on hold, or however long ago it was launched, even after a restart" {
  with_small_plant(plant => {
    _ = submit(plant, pull("G"))
    for car in "A B C D E F H".words() { _ = launch(plant.scheduler, car) }
    restart()
    expect ["A", "G", "H"].map(car => place(plant.roof, car))
      == ["on_line 1", "on_hold null", "on_line 7"]
    expect plant.roof.get("/cars/G").json_at("options") == `["sunroof"]`
  })
}

test "a car lists the open requests that name it, and not those that only shift it" {
  with_small_plant(plant => {
    swap = submit(plant, swap_cars("B", "E"))
    pulls = submit(plant, batch([pull("C"), pull("B")]))
    expect ["B", "E", "C", "D"].map(car => open_for(plant.scheduler, car))
      == [ids_of([swap, pulls]), ids_of([swap]), ids_of([pulls]), "[]"]

    expect plant.scheduler.post("{path_of(swap)}/withdraw", "").status() == 200
    expect ["B", "E"].map(car => open_for(plant.scheduler, car)) == [ids_of([pulls]), "[]"]
  })
}

test "a batch is listed once for a car that it names twice, even if the car ends where it began" {
  with_small_plant(plant => {
    request = submit(plant, batch([pull("H"), swap_cars("B", "C"), reinstate("H", 8)]))
    expect open_for(plant.scheduler, "H") == ids_of([request])
  })
}

test "a representative finds only the open requests that ask their party" {
  with_small_plant(plant => {
    (early, crowding) = (submit(plant, swap_cars("G", "A")), submit(plant, advance("G", 5)))
    expect open_for(plant.manager, "G") == ids_of([early, crowding])
    expect open_for(plant.seats, "G") == ids_of([early])
    expect open_for(plant.roof, "G") == ids_of([crowding])
  })
}

test "a held car says which request pulled it and why, until it's reinstated" {
  with_small_plant(plant => {
    request = submit(plant, pull("H"), "Paint defect")
    held = `{"car":"H","options":[],"status":"on_hold","position":null,"open_requests":[],`
    expect plant.scheduler.get("/cars/H").body
      == held + `"pulled_by":` + reason(request, "Paint defect") + "}"

    expect submit(plant, reinstate("H", 8)).text_at("status") == "applied"
    expect place(plant.scheduler, "H") == "upcoming 8" and pulled_by(plant.scheduler, "H") == "null"
  })
}

test "a supplier follows a pull from its request to the hold" {
  with_small_plant(plant => {
    (request, seats) = (submit(plant, pull("B"), "No seat covers"), plant.seats)
    expect place(seats, "B") == "upcoming 2" and open_for(seats, "B") == ids_of([request])
    expect pulled_by(seats, "B") == "null"

    _ = answer(seats, request, "consent")
    expect place(seats, "B") == "on_hold null" and open_for(seats, "B") == "[]"
    expect pulled_by(seats, "B") == reason(request, "No seat covers")
    expect place(seats, "C") == "upcoming 2"
  })
}

test "a batch that pulls a held car again is why it's held, even after a restart" {
  with_small_plant(plant => {
    _ = submit(plant, pull("H"), "Paint defect")
    request = submit(plant, batch([reinstate("H", 8), swap_cars("E", "F"), pull("H")]))
    if each(false, true) { restart() }
    expect pulled_by(plant.scheduler, "H") == reason(request, "")
    expect place(plant.scheduler, "E") == "upcoming 6" and pulled_by(plant.scheduler, "E") == "null"
  })
}

test "the last pull is the one that was applied last, and not one that was only asked for" {
  with_small_plant(plant => {
    first = submit(plant, pull("B"), "submitted first")
    out_and_back = submit(plant, batch([pull("B"), reinstate("B", 3)]), "applied first")
    expect answer(plant.seats, out_and_back, "consent").int_at("version") == 1
    _ = submit(plant, pull("B"), "never applied")
    expect answer(plant.seats, reread(plant, first), "consent").int_at("version") == 2
    expect pulled_by(plant.scheduler, "B") == reason(first, "submitted first")
  })
}

test "a representative isn't told of a pull that didn't ask their party, or of an older one" {
  with_small_plant(plant => {
    _ = answer(plant.seats, submit(plant, pull("B"), "No seat covers"), "consent")
    expect place(plant.roof, "B") == "on_hold null" and pulled_by(plant.roof, "B") == "null"

    _ = submit(plant, reinstate("B", 8))
    again = submit(plant, pull("B"), "Paint defect")
    expect pulled_by(plant.manager, "B") == reason(again, "Paint defect")
    expect place(plant.seats, "B") == "on_hold null" and pulled_by(plant.seats, "B") == "null"
  })
}

test "an id that wasn't ordered gets 404, but only from someone who has a role" {
  with_small_plant(plant => {
    stranger = sign_up("stranger")
    unknown: List<Text> = ["Z", "d", "D".repeat(41), "D".repeat(4_000), "D%20", "%C3%A9", "D%2FE"]
    for id in unknown {
      expect refusal(plant.scheduler.get("/cars/{id}")) == "404 not_found"
    }

    for id in ["D", "Z", "D".repeat(41)] {
      expect refusal(stranger.get("/cars/{id}")) == "403 no_role"
      expect anonymous().get("/cars/{id}").status() == 401
    }
  })
}

test "an address that the server can't read is refused for a car as it is for a request" {
  with_small_plant(plant => {
    route = each("/cars", "/requests")
    ids: List<Text> = ["%00", "..", "%FF", "D".repeat(5_000)]
    expect ids.map(id => refusal(plant.scheduler.get("{route}/{id}")))
      == ["400 odd_path", "400 odd_path", "400 bad_http", "414 long_address"]
  })
}
