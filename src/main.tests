// These tests run the real server on a simulated network, disk and clock.
import json
import server/scenarios { anonymous, Reply, TestClient }
import ./scenes/helpers/calls {
  advance, answer, appoint, batch, freeze, launch, log_in, make_with_consent, override, path_of,
  pull, reinstate, represent, sign_up, submit, swap_cars,
}
import ./scenes/helpers/plants { Plant, with_plant, with_small_plant }
import ./scenes/helpers/readings {
  column, frozen_through, moves_in, notices_of, progress, reason, refusal, reread, stretch_notice,
  whole_sequence,
}
import ./shift

with scenarios

// Runs the real server, with `manager` as its first manager, on a disk that starts with `files`.
pub fn with_server_of(manager: Str, files: [(Str, [u8])], scene: fn()) {
  scenarios.run(
    main,
    settings: ["MANAGER_NAME={manager}", "MANAGER_PASSWORD={manager} password"],
    files: files,
    scene,
  )
}

pub fn with_server(scene: fn()) { with_server_of("meg", [], scene) }

// Kills the server, and starts it on the same data.
pub fn restart(settings: [Text] = []) {
  scenarios.kill()
  scenarios.start(settings)
}

test "an applied change sends a correction notice to each party that it disturbs" {
  with_plant(plant => {
    request = submit(plant, swap_cars("b", "h"))
    expect plant.seats.get("/parties/seats/notices").int_at("notices.size") == 0
    _ = answer(plant.seats, request, "consent")
    _ = submit(plant, pull("i"))
    _ = override(plant.manager, submit(plant, advance("s3", 6)), "roof")
    _ = answer(plant.seats, submit(plant, pull("c")), "consent")

    notices = plant.seats.get("/parties/seats/notices")
    expect column(notices, "notices", "version") == "1 4"
    expect notices.json_at("notices.0.moves")
      == `[{"car":"b","from":2,"to":11},{"car":"h","from":11,"to":2}]`
    expect notices.json_at("notices.1.moves") == `[{"car":"c","from":3,"to":null}]`
    expect column(plant.seats.get("/parties/seats/notices?after=1"), "notices", "version") == "4"
    expect column(plant.roof.get("/parties/roof/notices"), "notices", "version") == "3"
    expect refusal(plant.roof.get("/parties/seats/notices")) == "403 not_allowed"
    expect plant.manager.get("/parties/tires/notices").status() == 404
  })
}

// A car's status and position, as in "upcoming 4".
fn place(client: TestClient, car: Str) -> Text {
  found = client.get("/cars/{car}")
  "{found.text_at("status")} {found.json_at("position")}"
}

test "anyone who has a role can look up a car's options and its place" {
  with_small_plant(plant => {
    upcoming = `{"car":"D","options":["sunroof"],"status":"upcoming","position":4,"open_requests":[],"pulled_by":null}`
    launched = `{"car":"A","options":["sunroof"],"status":"on_line","position":1,"open_requests":[],"pulled_by":null}`
    expect plant.scheduler.get("/cars/D").body == upcoming
    _ = launch(plant.scheduler, "A")
    for client in [plant.scheduler, plant.manager, plant.seats] {
      expect client.get("/cars/A").body == launched and client.get("/cars/D").body == upcoming
    }
  })
}

test "a car is found on hold, or however long ago it was launched, even after a restart" {
  with_small_plant(plant => {
    _ = submit(plant, pull("G"))
    for car in "A B C D E F H".words() { _ = launch(plant.scheduler, car) }
    restart()
    expect ["A", "G", "H"].map(car => place(plant.roof, car))
      == ["on_line 1", "on_hold null", "on_line 7"]
    expect plant.roof.get("/cars/G").json_at("options") == `["sunroof"]`
  })
}

fn open_for(client: TestClient, car: Str) -> Text {
  client.get("/cars/{car}").json_at("open_requests")
}

fn ids_of(requests: [Reply]) -> Text { json.encode(requests.map(request => request.text_at("id"))) }

test "a car lists the open requests that name it, and not those that only shift it" {
  with_small_plant(plant => {
    swap = submit(plant, swap_cars("B", "E"))
    pulls = submit(plant, batch([pull("C"), pull("B")]))
    expect ["B", "E", "C", "D"].map(car => open_for(plant.scheduler, car))
      == [ids_of([swap, pulls]), ids_of([swap]), ids_of([pulls]), "[]"]

    expect plant.scheduler.post("{path_of(swap)}/withdraw", "").status() == 200
    expect ["B", "E"].map(car => open_for(plant.scheduler, car)) == [ids_of([pulls]), "[]"]
  })
}

test "a batch is listed once for a car that it names twice, even if the car ends where it began" {
  with_small_plant(plant => {
    request = submit(plant, batch([pull("H"), swap_cars("B", "C"), reinstate("H", 8)]))
    expect open_for(plant.scheduler, "H") == ids_of([request])
  })
}

test "a representative finds only the open requests that ask their party" {
  with_small_plant(plant => {
    (early, crowding) = (submit(plant, swap_cars("G", "A")), submit(plant, advance("G", 5)))
    expect open_for(plant.manager, "G") == ids_of([early, crowding])
    expect open_for(plant.seats, "G") == ids_of([early])
    expect open_for(plant.roof, "G") == ids_of([crowding])
  })
}

fn pulled_by(client: TestClient, car: Str) -> Text {
  client.get("/cars/{car}").json_at("pulled_by")
}

test "a held car says which request pulled it and why, until it's reinstated" {
  with_small_plant(plant => {
    request = submit(plant, pull("H"), "Paint defect")
    held = `{"car":"H","options":[],"status":"on_hold","position":null,"open_requests":[],`
    expect plant.scheduler.get("/cars/H").body
      == held + `"pulled_by":` + reason(request, "Paint defect") + "}"

    expect submit(plant, reinstate("H", 8)).text_at("status") == "applied"
    expect place(plant.scheduler, "H") == "upcoming 8" and pulled_by(plant.scheduler, "H") == "null"
  })
}

test "a supplier follows a pull from its request to the hold" {
  with_small_plant(plant => {
    (request, seats) = (submit(plant, pull("B"), "No seat covers"), plant.seats)
    expect place(seats, "B") == "upcoming 2" and open_for(seats, "B") == ids_of([request])
    expect pulled_by(seats, "B") == "null"

    _ = answer(seats, request, "consent")
    expect place(seats, "B") == "on_hold null" and open_for(seats, "B") == "[]"
    expect pulled_by(seats, "B") == reason(request, "No seat covers")
    expect place(seats, "C") == "upcoming 2"
  })
}

test "a batch that pulls a held car again is why it's held, even after a restart" {
  with_small_plant(plant => {
    _ = submit(plant, pull("H"), "Paint defect")
    request = submit(plant, batch([reinstate("H", 8), swap_cars("E", "F"), pull("H")]))
    if each(false, true) { restart() }
    expect pulled_by(plant.scheduler, "H") == reason(request, "")
    expect place(plant.scheduler, "E") == "upcoming 6" and pulled_by(plant.scheduler, "E") == "null"
  })
}

test "the last pull is the one that was applied last, and not one that was only asked for" {
  with_small_plant(plant => {
    first = submit(plant, pull("B"), "submitted first")
    out_and_back = submit(plant, batch([pull("B"), reinstate("B", 3)]), "applied first")
    expect answer(plant.seats, out_and_back, "consent").int_at("version") == 1
    _ = submit(plant, pull("B"), "never applied")
    expect answer(plant.seats, reread(plant, first), "consent").int_at("version") == 2
    expect pulled_by(plant.scheduler, "B") == reason(first, "submitted first")
  })
}

test "a representative isn't told of a pull that didn't ask their party, or of an older one" {
  with_small_plant(plant => {
    _ = answer(plant.seats, submit(plant, pull("B"), "No seat covers"), "consent")
    expect place(plant.roof, "B") == "on_hold null" and pulled_by(plant.roof, "B") == "null"

    _ = submit(plant, reinstate("B", 8))
    again = submit(plant, pull("B"), "Paint defect")
    expect pulled_by(plant.manager, "B") == reason(again, "Paint defect")
    expect place(plant.seats, "B") == "on_hold null" and pulled_by(plant.seats, "B") == "null"
  })
}

test "an id that wasn't ordered gets 404, but only from someone who has a role" {
  with_small_plant(plant => {
    stranger = sign_up("stranger")
    unknown: List<Text> = ["Z", "d", "D".repeat(41), "D".repeat(4_000), "D%20", "%C3%A9", "D%2FE"]
    for id in unknown {
      expect refusal(plant.scheduler.get("/cars/{id}")) == "404 not_found"
    }

    for id in ["D", "Z", "D".repeat(41)] {
      expect refusal(stranger.get("/cars/{id}")) == "403 no_role"
      expect anonymous().get("/cars/{id}").status() == 401
    }
  })
}

test "an address that the server can't read is refused for a car as it is for a request" {
  with_small_plant(plant => {
    route = each("/cars", "/requests")
    ids: List<Text> = ["%00", "..", "%FF", "D".repeat(5_000)]
    expect ids.map(id => refusal(plant.scheduler.get("{route}/{id}")))
      == ["400 odd_path", "400 odd_path", "400 bad_http", "414 long_address"]
  })
}

test "a frozen car that's shifted back still can't be pulled without its supplier" {
  with_small_plant(plant => {
    make_with_consent(plant, advance("H", 2))
    preview = plant.scheduler.post("/previews", advance("F", 2))
    expect progress(submit(plant, pull("C"))) == `open 1 ["seats"]`
    expect column(preview, "suggestions", "change.to") == "5"
  })
}

test "a stretch grows to keep its cars, even over a restart, and gives up one that's pulled" {
  with_small_plant(plant => {
    make_with_consent(plant, advance("H", 2))
    if each(false, true) { restart() }
    expect frozen_through(plant) == "null 4"
    expect plant.seats.get("/parties").int_at("parties.1.frozen_cars") == 3
    expect stretch_notice(plant, "seats") == `[{"car":"H","position":2}] 4`
    make_with_consent(plant, pull("C"))
    expect frozen_through(plant) == "null 3" and stretch_notice(plant, "seats") == "[] 3"
  })
}

test "a longer stretch outlasts what doesn't touch it, and each launch shortens it" {
  with_small_plant(plant => {
    make_with_consent(plant, advance("H", 2))
    freeze(plant.manager, "seats", 3)
    expect frozen_through(plant) == "null 4"
    harmless = submit(plant, batch([pull("C"), reinstate("C", 4), swap_cars("E", "F")]))
    expect harmless.text_at("status") == "applied" and frozen_through(plant) == "null 4"
    _ = launch(plant.scheduler, "A")
    expect frozen_through(plant) == "null 4"
    _ = launch(plant.scheduler, "H")
    expect frozen_through(plant) == "null 5"
  })
}

test "only lowering a party's frozen cars drops its extra length" {
  with_small_plant(plant => {
    make_with_consent(plant, batch([advance("H", 2), advance("F", 2)]))
    for (frozen_cars, through) in [(4, 5), (2, 2), (3, 3), (Int.max_value(), 8)] {
      freeze(plant.manager, "seats", frozen_cars)
      expect frozen_through(plant) == "null {through}"
    }

    make_with_consent(plant, pull("H"))
    for car in whole_sequence(plant.seats).words() { _ = launch(plant.scheduler, car) }
    expect frozen_through(plant) == "null null"
  })
}

test "a swapped car stays frozen unless it ends up behind a car that wasn't" {
  with_small_plant(plant => {
    (change, entered, through) = each(
      (swap_cars("C", "D"), `[{"car":"D","position":3}]`, 4),
      (swap_cars("B", "H"), `[{"car":"H","position":2}]`, 3),
    )
    make_with_consent(plant, change)
    expect stretch_notice(plant, "seats") == "{entered} {through}"
    expect frozen_through(plant) == "null {through}"
  })
}

test "a station's longer stretch reaches open requests, and can't be overridden" {
  with_small_plant(frozen_roof: 3, frozen_seats: 0, plant => {
    request = submit(plant, advance("G", 4))
    expect request.json_at("asks.0.touches_frozen") == "false"
    _ = answer(plant.roof, submit(plant, swap_cars("C", "D")), "consent")
    revised = reread(plant, request)
    expect revised.int_at("asks.0.worsened.size") == 1
    expect refusal(override(plant.manager, revised, "roof")) == "409 cannot_override"
  })
}

test "a notice says which cars enter a stretch, even if they've changed since the consent" {
  with_small_plant(plant => {
    freeze(plant.manager, "dash", 3)
    dash = represent(plant.manager, "dee", "dash")
    request = answer(plant.seats, submit(plant, pull("C")), "consent")
    expect submit(plant, swap_cars("D", "E")).text_at("status") == "applied"
    expect progress(reread(plant, request)) == `open 1 ["dash"]`
    _ = answer(dash, request, "consent")
    expect whole_sequence(dash) == "A B E D F G H"

    if each(false, true) { _ = launch(plant.scheduler, "A") }
    for party in ["dash", "seats"] {
      expect stretch_notice(plant, party) == `[{"car":"E","position":3}] 3`
    }
  })
}

test "a notice to a party that has no frozen cars says so" {
  with_small_plant(plant => {
    _ = answer(plant.roof, submit(plant, advance("G", 5)), "consent")
    expect stretch_notice(plant, "roof") == "[] null"
  })
}

// These are data folders of the small plant, from the last release whose stretches didn't grow. In
// the first, H was advanced to 2. In the second, seats has 8 frozen cars and roof has its limit
// twice. One advance of G to 5 was withdrawn, and roof has consented to another.
const older_advanced = embed "../test/older/advanced/"
const older_doubled = embed "../test/older/doubled/"

// A scene can't check a real password hash, so it signs up people of its own.
fn with_older_plant(folder: [(Str, [u8])], scene: fn(Plant)) {
  paths = folder.map(((name, _)) => "data/{name}")
  files = List.filled_by(folder.size, at => (paths[at][..], folder[at].1))
  with_server_of("max", files, () => {
    manager = log_in("max")
    scene(Plant {
      manager,
      scheduler: appoint(manager, "sue", `{"role":"scheduler"}`),
      roof: represent(manager, "rob", "roof"),
      seats: represent(manager, "sal", "seats"),
    })
  })
}

test "in older data, a stretch starts at its frozen cars, and a notice reads as it did" {
  with_older_plant(older_advanced, plant => {
    expect whole_sequence(plant.seats) == "A H B C D E F G" and frozen_through(plant) == "null 3"
    notices = notices_of(plant, "seats")
    expect moves_in(notices, "notices.0.moves") == "H 8>2"
    expect not notices.contains("entered") and not notices.contains("frozen_through")
  })
}

test "in older data, a limit that's listed twice counts once, except in a closed request" {
  with_older_plant(older_doubled, plant => {
    if each(false, true) { expect launch(plant.scheduler, "A").status() == 201 }
    expect column(plant.roof.get("/spacing"), "limits", "limit.option") == "sunroof"
    requests = plant.roof.get("/requests")
    expect column(requests, "requests", "status") == "withdrawn open"
    expect column(requests, "requests", "asks.0.worsened.size") == "2 1"

    request = plant.seats.get("/requests/{requests.text_at("requests.1.id")}")
    expect progress(request) == `open 1 ["seats"]`
    expect answer(plant.seats, request, "consent").text_at("status") == "applied"
  })
}

test "through a random shift, the server agrees with the model" (seed: u64) {
  with_server(() => {
    manager = log_in("meg")
    scheduler = appoint(manager, "sam", `{"role":"scheduler"}`)
    shift.work(seed, manager, scheduler, party => represent(manager, party, party))
  })
}
