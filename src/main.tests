// These tests run the real server on a simulated network, disk and clock.
import json
import tasks
import server/scenarios { anonymous, Reply, TestClient }
import ./scenes/helpers/calls {
  advance, answer, appoint, batch, freeze, launch, log_in, make_with_consent, override, path_of,
  pull, reinstate, represent, sign_up, submit, swap_cars,
}
import ./scenes/helpers/plants { Plant, with_plant, with_small_plant }
import ./scenes/helpers/readings {
  column, frozen_through, line_up, moves_in, notices_of, progress, reason, refusal, reread,
  stretch_notice, whole_sequence,
}
import ./shift

with scenarios

// Runs the real server, with `manager` as its first manager, on a disk that starts with `files`.
pub fn with_server_of(manager: Str, files: [(Str, [u8])], scene: fn()) {
  scenarios.run(
    main,
    settings: ["MANAGER_NAME={manager}", "MANAGER_PASSWORD={manager} password"],
    files: files,
    scene,
  )
}

pub fn with_server(scene: fn()) { with_server_of("meg", [], scene) }

// Kills the server, and starts it on the same data.
pub fn restart(settings: [Text] = []) {
  scenarios.kill()
  scenarios.start(settings)
}

test "an applied change sends a correction notice to each party that it disturbs" {
  with_plant(plant => {
    request = submit(plant, swap_cars("b", "h"))
    expect plant.seats.get("/parties/seats/notices").int_at("notices.size") == 0
    _ = answer(plant.seats, request, "consent")
    _ = submit(plant, pull("i"))
    _ = override(plant.manager, submit(plant, advance("s3", 6)), "roof")
    _ = answer(plant.seats, submit(plant, pull("c")), "consent")

    notices = plant.seats.get("/parties/seats/notices")
    expect column(notices, "notices", "version") == "1 4"
    expect notices.json_at("notices.0.moves")
      == `[{"car":"b","from":2,"to":11},{"car":"h","from":11,"to":2}]`
    expect notices.json_at("notices.1.moves") == `[{"car":"c","from":3,"to":null}]`
    expect column(plant.seats.get("/parties/seats/notices?after=1"), "notices", "version") == "4"
    expect column(plant.roof.get("/parties/roof/notices"), "notices", "version") == "3"
    expect refusal(plant.roof.get("/parties/seats/notices")) == "403 not_allowed"
    expect plant.manager.get("/parties/tires/notices").status() == 404
  })
}

test "a batch asks each party once, and makes one version with one notice for each" {
  with_small_plant(plant => {
    request = submit(plant, batch([pull("B"), pull("C")]))
    expect request.json_at("change") == batch([pull("B"), pull("C")])
    expect moves_in(request) == "B 2>null, C 3>null"
    expect column(request, "asks", "party") == "roof seats"
    expect request.int_at("asks.0.worsened.0.added_violations") == 1
    expect request.json_at("asks.1.touches_frozen") == "true"
    expect progress(answer(plant.seats, request, "consent")) == `open 1 ["roof"]`
    expect line_up(plant) == "0: A B C D E F G H []"

    expect override(plant.manager, request, "roof").text_at("status") == "applied"
    expect line_up(plant) == `1: A D E F G H ["B","C"]`
    for party in ["roof", "seats"] {
      notices = notices_of(plant, party)
      expect notices.int_at("notices.size") == 1
      expect moves_in(notices, "notices.0.moves") == "B 2>null, C 3>null"
    }
  })
}

test "spacing that's worse only midway asks nobody, and a refusal ends the whole batch" {
  with_small_plant(plant => {
    change = batch([pull("B"), pull("C"), swap_cars("D", "E")])
    request = submit(plant, change)
    expect column(request, "asks", "party") == "seats"
    expect moves_in(request) == "B 2>null, C 3>null, D 4>3, E 5>2"
    expect plant.roof.get(path_of(request)).status() == 404
    expect answer(plant.seats, request, "refuse").text_at("status") == "refused"
    expect line_up(plant) == "0: A B C D E F G H []"

    _ = answer(plant.seats, submit(plant, change), "consent")
    expect line_up(plant) == `1: A E D F G H ["B","C"]`
    expect notices_of(plant, "roof").int_at("notices.size") == 0
  })
}

test "a stretch that's touched only midway asks nobody" {
  with_small_plant(plant => {
    request = submit(plant, batch([pull("B"), swap_cars("E", "F"), reinstate("B", 2)]))
    expect request.text_at("status") == "applied" and line_up(plant) == "1: A B C D F E G H []"
    expect moves_in(request) == "B 2>2, E 5>6, F 6>5"
    for party in ["roof", "seats"] { expect notices_of(plant, party).int_at("notices.size") == 0 }
  })
}

test "a car that a batch names has a move, even to the position that it had" {
  with_small_plant(plant => {
    request = submit(plant, batch([pull("D"), pull("F"), reinstate("F", 6)]))
    expect request.text_at("status") == "applied" and line_up(plant) == `1: A B C E G F H ["D"]`
    expect moves_in(request) == "D 4>null, F 6>6"
  })
}

test "pulled cars join the hold in the order of their last pulls" {
  with_small_plant(plant => {
    _ = submit(plant, batch([pull("H"), pull("G")]))
    again = [reinstate("H", 1), pull("H")]
    expect refusal(submit(plant, batch(again))) == "409 no_effect"

    request = submit(plant, batch([pull("E"), pull("F")] + again + [reinstate("E", 1), pull("E")]))
    expect moves_in(request) == "E 5>null, F 6>null, H null>null"
    expect line_up(plant) == `2: A B C D ["G","F","H","E"]`
  })
}

// What a preview of the change gets, and what a request for it gets.
fn both_replies(plant: Plant, change: Str) -> List<Reply> {
  [plant.scheduler.post("/previews", change), submit(plant, change)]
}

fn expect_nothing_saved(plant: Plant) {
  expect plant.manager.get("/requests").int_at("requests.size") == 0
  expect line_up(plant) == "0: A B C D E F G H []"
}

test "a batch gets the 409 of its first change that can't be made" {
  with_small_plant(plant => {
    for (changes, code, number) in [
      (batch([pull("E"), swap_cars("E", "F"), pull("Z")]), "car_on_hold", 2),
      (batch([pull("E"), swap_cars("E", "Z"), pull("E")]), "unknown_car", 2),
      (batch([pull("E"), pull("F"), reinstate("E", 8)]), "position_past_end", 3),
      (batch([pull("B"), advance("E", 4)]), "position_not_earlier", 2),
      (batch([reinstate("E", 1)]), "car_not_on_hold", 1),
      (batch([reinstate("Z", 1)]), "unknown_car", 1),
    ] {
      for reply in both_replies(plant, changes) {
        expect refusal(reply) == "409 {code}"
          and reply.text_at("message").contains("change {number} ")
      }
    }

    expect_nothing_saved(plant)
  })
}

test "a batch has to have an effect, and 1 to 100 changes of the other kinds" {
  with_small_plant(plant => {
    swap = swap_cars("E", "F")
    for count in [2, 100] {
      for reply in both_replies(plant, batch(List.filled(count, swap))) {
        expect refusal(reply) == "409 no_effect"
      }
    }

    for change in [
      batch([]),
      batch(List.filled(101, swap)),
      batch([batch([swap])]),
      batch([pull("Z"), swap_cars("E", "E")]),
      `{"kind":"batch"}`,
    ] {
      for reply in both_replies(plant, change) { expect reply.status() == 400 }
    }

    expect_nothing_saved(plant)
  })
}

test "an open batch keeps its answers, and lapses whole once a change can't be made" {
  with_small_plant(plant => {
    (request, single) = (submit(plant, batch([pull("C"), pull("B")])), submit(plant, pull("B")))
    _ = answer(plant.seats, request, "consent")
    expect submit(plant, pull("H")).text_at("status") == "applied"
    _ = launch(plant.scheduler, "A")
    expect progress(reread(plant, request)) == `open 1 ["roof"]`

    _ = launch(plant.scheduler, "B")
    lapsed = reread(plant, request)
    expect lapsed.text_at("status") == "lapsed"
      and lapsed.text_at("lapsed_because") == "car_on_line"
    expect lapsed.int_at("lapsed_change") == 2 and line_up(plant) == `1: A B C D E F G ["H"]`

    lapsed_single = reread(plant, single)
    expect lapsed_single.contains("lapsed_because") and not lapsed_single.contains("lapsed_change")
  })
}

test "a batch lapses once it would change nothing" {
  with_small_plant(plant => {
    change = batch([pull("B"), reinstate("B", 3)])
    preview = plant.scheduler.post("/previews", change)
    expect column(preview, "impacts", "party") == "seats" and preview.json_at("suggestions") == "[]"

    request = submit(plant, change)
    _ = answer(plant.seats, submit(plant, swap_cars("B", "C")), "consent")
    lapsed = reread(plant, request)
    expect lapsed.text_at("status") == "lapsed" and lapsed.text_at("lapsed_because") == "no_effect"
    expect not lapsed.contains("lapsed_change")
  })
}

// A car's status and position, as in "upcoming 4".
fn place(client: TestClient, car: Str) -> Text {
  found = client.get("/cars/{car}")
  "{found.text_at("status")} {found.json_at("position")}"
}

test "anyone who has a role can look up a car's options and its place" {
  with_small_plant(plant => {
    upcoming = `{"car":"D","options":["sunroof"],"status":"upcoming","position":4,"open_requests":[],"pulled_by":null}`
    launched = `{"car":"A","options":["sunroof"],"status":"on_line","position":1,"open_requests":[],"pulled_by":null}`
    expect plant.scheduler.get("/cars/D").body == upcoming
    _ = launch(plant.scheduler, "A")
    for client in [plant.scheduler, plant.manager, plant.seats] {
      expect client.get("/cars/A").body == launched and client.get("/cars/D").body == upcoming
    }
  })
}

test "a car is found on hold, or however long ago it was launched, even after a restart" {
  with_small_plant(plant => {
    _ = submit(plant, pull("G"))
    for car in "A B C D E F H".words() { _ = launch(plant.scheduler, car) }
    restart()
    expect ["A", "G", "H"].map(car => place(plant.roof, car))
      == ["on_line 1", "on_hold null", "on_line 7"]
    expect plant.roof.get("/cars/G").json_at("options") == `["sunroof"]`
  })
}

fn open_for(client: TestClient, car: Str) -> Text {
  client.get("/cars/{car}").json_at("open_requests")
}

fn ids_of(requests: [Reply]) -> Text { json.encode(requests.map(request => request.text_at("id"))) }

test "a car lists the open requests that name it, and not those that only shift it" {
  with_small_plant(plant => {
    swap = submit(plant, swap_cars("B", "E"))
    pulls = submit(plant, batch([pull("C"), pull("B")]))
    expect ["B", "E", "C", "D"].map(car => open_for(plant.scheduler, car))
      == [ids_of([swap, pulls]), ids_of([swap]), ids_of([pulls]), "[]"]

    expect plant.scheduler.post("{path_of(swap)}/withdraw", "").status() == 200
    expect ["B", "E"].map(car => open_for(plant.scheduler, car)) == [ids_of([pulls]), "[]"]
  })
}

test "a batch is listed once for a car that it names twice, even if the car ends where it began" {
  with_small_plant(plant => {
    request = submit(plant, batch([pull("H"), swap_cars("B", "C"), reinstate("H", 8)]))
    expect open_for(plant.scheduler, "H") == ids_of([request])
  })
}

test "a representative finds only the open requests that ask their party" {
  with_small_plant(plant => {
    (early, crowding) = (submit(plant, swap_cars("G", "A")), submit(plant, advance("G", 5)))
    expect open_for(plant.manager, "G") == ids_of([early, crowding])
    expect open_for(plant.seats, "G") == ids_of([early])
    expect open_for(plant.roof, "G") == ids_of([crowding])
  })
}

fn pulled_by(client: TestClient, car: Str) -> Text {
  client.get("/cars/{car}").json_at("pulled_by")
}

test "a held car says which request pulled it and why, until it's reinstated" {
  with_small_plant(plant => {
    request = submit(plant, pull("H"), "Paint defect")
    held = `{"car":"H","options":[],"status":"on_hold","position":null,"open_requests":[],`
    expect plant.scheduler.get("/cars/H").body
      == held + `"pulled_by":` + reason(request, "Paint defect") + "}"

    expect submit(plant, reinstate("H", 8)).text_at("status") == "applied"
    expect place(plant.scheduler, "H") == "upcoming 8" and pulled_by(plant.scheduler, "H") == "null"
  })
}

test "a supplier follows a pull from its request to the hold" {
  with_small_plant(plant => {
    (request, seats) = (submit(plant, pull("B"), "No seat covers"), plant.seats)
    expect place(seats, "B") == "upcoming 2" and open_for(seats, "B") == ids_of([request])
    expect pulled_by(seats, "B") == "null"

    _ = answer(seats, request, "consent")
    expect place(seats, "B") == "on_hold null" and open_for(seats, "B") == "[]"
    expect pulled_by(seats, "B") == reason(request, "No seat covers")
    expect place(seats, "C") == "upcoming 2"
  })
}

test "a batch that pulls a held car again is why it's held, even after a restart" {
  with_small_plant(plant => {
    _ = submit(plant, pull("H"), "Paint defect")
    request = submit(plant, batch([reinstate("H", 8), swap_cars("E", "F"), pull("H")]))
    if each(false, true) { restart() }
    expect pulled_by(plant.scheduler, "H") == reason(request, "")
    expect place(plant.scheduler, "E") == "upcoming 6" and pulled_by(plant.scheduler, "E") == "null"
  })
}

test "the last pull is the one that was applied last, and not one that was only asked for" {
  with_small_plant(plant => {
    first = submit(plant, pull("B"), "submitted first")
    out_and_back = submit(plant, batch([pull("B"), reinstate("B", 3)]), "applied first")
    expect answer(plant.seats, out_and_back, "consent").int_at("version") == 1
    _ = submit(plant, pull("B"), "never applied")
    expect answer(plant.seats, reread(plant, first), "consent").int_at("version") == 2
    expect pulled_by(plant.scheduler, "B") == reason(first, "submitted first")
  })
}

test "a representative isn't told of a pull that didn't ask their party, or of an older one" {
  with_small_plant(plant => {
    _ = answer(plant.seats, submit(plant, pull("B"), "No seat covers"), "consent")
    expect place(plant.roof, "B") == "on_hold null" and pulled_by(plant.roof, "B") == "null"

    _ = submit(plant, reinstate("B", 8))
    again = submit(plant, pull("B"), "Paint defect")
    expect pulled_by(plant.manager, "B") == reason(again, "Paint defect")
    expect place(plant.seats, "B") == "on_hold null" and pulled_by(plant.seats, "B") == "null"
  })
}

test "an id that wasn't ordered gets 404, but only from someone who has a role" {
  with_small_plant(plant => {
    stranger = sign_up("stranger")
    unknown: List<Text> = ["Z", "d", "D".repeat(41), "D".repeat(4_000), "D%20", "%C3%A9", "D%2FE"]
    for id in unknown {
      expect refusal(plant.scheduler.get("/cars/{id}")) == "404 not_found"
    }

    for id in ["D", "Z", "D".repeat(41)] {
      expect refusal(stranger.get("/cars/{id}")) == "403 no_role"
      expect anonymous().get("/cars/{id}").status() == 401
    }
  })
}

test "an address that the server can't read is refused for a car as it is for a request" {
  with_small_plant(plant => {
    route = each("/cars", "/requests")
    ids: List<Text> = ["%00", "..", "%FF", "D".repeat(5_000)]
    expect ids.map(id => refusal(plant.scheduler.get("{route}/{id}")))
      == ["400 odd_path", "400 odd_path", "400 bad_http", "414 long_address"]
  })
}

test "a frozen car that's shifted back still can't be pulled without its supplier" {
  with_small_plant(plant => {
    make_with_consent(plant, advance("H", 2))
    preview = plant.scheduler.post("/previews", advance("F", 2))
    expect progress(submit(plant, pull("C"))) == `open 1 ["seats"]`
    expect column(preview, "suggestions", "change.to") == "5"
  })
}

test "a stretch grows to keep its cars, even over a restart, and gives up one that's pulled" {
  with_small_plant(plant => {
    make_with_consent(plant, advance("H", 2))
    if each(false, true) { restart() }
    expect frozen_through(plant) == "null 4"
    expect plant.seats.get("/parties").int_at("parties.1.frozen_cars") == 3
    expect stretch_notice(plant, "seats") == `[{"car":"H","position":2}] 4`
    make_with_consent(plant, pull("C"))
    expect frozen_through(plant) == "null 3" and stretch_notice(plant, "seats") == "[] 3"
  })
}

test "a longer stretch outlasts what doesn't touch it, and each launch shortens it" {
  with_small_plant(plant => {
    make_with_consent(plant, advance("H", 2))
    freeze(plant.manager, "seats", 3)
    expect frozen_through(plant) == "null 4"
    harmless = submit(plant, batch([pull("C"), reinstate("C", 4), swap_cars("E", "F")]))
    expect harmless.text_at("status") == "applied" and frozen_through(plant) == "null 4"
    _ = launch(plant.scheduler, "A")
    expect frozen_through(plant) == "null 4"
    _ = launch(plant.scheduler, "H")
    expect frozen_through(plant) == "null 5"
  })
}

test "only lowering a party's frozen cars drops its extra length" {
  with_small_plant(plant => {
    make_with_consent(plant, batch([advance("H", 2), advance("F", 2)]))
    for (frozen_cars, through) in [(4, 5), (2, 2), (3, 3), (Int.max_value(), 8)] {
      freeze(plant.manager, "seats", frozen_cars)
      expect frozen_through(plant) == "null {through}"
    }

    make_with_consent(plant, pull("H"))
    for car in whole_sequence(plant.seats).words() { _ = launch(plant.scheduler, car) }
    expect frozen_through(plant) == "null null"
  })
}

test "a swapped car stays frozen unless it ends up behind a car that wasn't" {
  with_small_plant(plant => {
    (change, entered, through) = each(
      (swap_cars("C", "D"), `[{"car":"D","position":3}]`, 4),
      (swap_cars("B", "H"), `[{"car":"H","position":2}]`, 3),
    )
    make_with_consent(plant, change)
    expect stretch_notice(plant, "seats") == "{entered} {through}"
    expect frozen_through(plant) == "null {through}"
  })
}

test "a station's longer stretch reaches open requests, and can't be overridden" {
  with_small_plant(frozen_roof: 3, frozen_seats: 0, plant => {
    request = submit(plant, advance("G", 4))
    expect request.json_at("asks.0.touches_frozen") == "false"
    _ = answer(plant.roof, submit(plant, swap_cars("C", "D")), "consent")
    revised = reread(plant, request)
    expect revised.int_at("asks.0.worsened.size") == 1
    expect refusal(override(plant.manager, revised, "roof")) == "409 cannot_override"
  })
}

test "a notice says which cars enter a stretch, even if they've changed since the consent" {
  with_small_plant(plant => {
    freeze(plant.manager, "dash", 3)
    dash = represent(plant.manager, "dee", "dash")
    request = answer(plant.seats, submit(plant, pull("C")), "consent")
    expect submit(plant, swap_cars("D", "E")).text_at("status") == "applied"
    expect progress(reread(plant, request)) == `open 1 ["dash"]`
    _ = answer(dash, request, "consent")
    expect whole_sequence(dash) == "A B E D F G H"

    if each(false, true) { _ = launch(plant.scheduler, "A") }
    for party in ["dash", "seats"] {
      expect stretch_notice(plant, party) == `[{"car":"E","position":3}] 3`
    }
  })
}

test "a notice to a party that has no frozen cars says so" {
  with_small_plant(plant => {
    _ = answer(plant.roof, submit(plant, advance("G", 5)), "consent")
    expect stretch_notice(plant, "roof") == "[] null"
  })
}

// These are data folders of the small plant, from the last release whose stretches didn't grow. In
// the first, H was advanced to 2. In the second, seats has 8 frozen cars and roof has its limit
// twice. One advance of G to 5 was withdrawn, and roof has consented to another.
const older_advanced = embed "../test/older/advanced/"
const older_doubled = embed "../test/older/doubled/"

// A scene can't check a real password hash, so it signs up people of its own.
fn with_older_plant(folder: [(Str, [u8])], scene: fn(Plant)) {
  paths = folder.map(((name, _)) => "data/{name}")
  files = List.filled_by(folder.size, at => (paths[at][..], folder[at].1))
  with_server_of("max", files, () => {
    manager = log_in("max")
    scene(Plant {
      manager,
      scheduler: appoint(manager, "sue", `{"role":"scheduler"}`),
      roof: represent(manager, "rob", "roof"),
      seats: represent(manager, "sal", "seats"),
    })
  })
}

test "in older data, a stretch starts at its frozen cars, and a notice reads as it did" {
  with_older_plant(older_advanced, plant => {
    expect whole_sequence(plant.seats) == "A H B C D E F G" and frozen_through(plant) == "null 3"
    notices = notices_of(plant, "seats")
    expect moves_in(notices, "notices.0.moves") == "H 8>2"
    expect not notices.contains("entered") and not notices.contains("frozen_through")
  })
}

test "in older data, a limit that's listed twice counts once, except in a closed request" {
  with_older_plant(older_doubled, plant => {
    if each(false, true) { expect launch(plant.scheduler, "A").status() == 201 }
    expect column(plant.roof.get("/spacing"), "limits", "limit.option") == "sunroof"
    requests = plant.roof.get("/requests")
    expect column(requests, "requests", "status") == "withdrawn open"
    expect column(requests, "requests", "asks.0.worsened.size") == "2 1"

    request = plant.seats.get("/requests/{requests.text_at("requests.1.id")}")
    expect progress(request) == `open 1 ["seats"]`
    expect answer(plant.seats, request, "consent").text_at("status") == "applied"
  })
}

test "when a consent races the line, the car is either pulled or launched" {
  with_plant(plant => {
    request = submit(plant, pull("a"))
    replies = simulate(only: [], () => tasks.map_index(3, i => match i {
      0 => answer(plant.roof, request, "consent")
      1 => answer(plant.seats, request, "consent")
      else => launch(plant.scheduler, "a")
    }))

    outcome = "{replies[2].status()} {reread(plant, request).text_at("status")} {plant.roof.get("/sequence").json_at("on_hold")}"
    expect outcome is `201 lapsed []` | `409 applied ["a"]`
  })
}

test "of two changes that are harmless only apart, one waits for consent" {
  with_plant(plant => {
    changes = [pull("d"), pull("e")]
    statuses =
      simulate(only: [], () => tasks.map_index(2, i => submit(plant, changes[i]).text_at("status")))
    expect statuses.sorted() == ["applied", "open"]
  })
}

// Each run has a different fault: a crash, a power loss, a full disk or a failed sync.
test "whatever fails, a change and its notice are saved together, and once" {
  with_plant(plant => {
    request = submit(plant, swap_cars("b", "c"))
    seats = plant.seats.with_header("idempotency-key", "k")
    reply = simulate(() => answer(seats, request, "consent"))

    version = seats.get("/sequence").int_at("version")
    expect seats.get("/parties/seats/notices").int_at("notices.size") == version
    if reply.end is :status(200) { expect version == 1 }

    expect answer(seats, request, "consent").int_at("version") == 1
    expect whole_sequence(seats) == "a c b s1 s2 d e f g s3 h i"
  })
}

const whole_batch = `1: A E D F G H ["B","C"]`
const no_batch = "0: A B C D E F G H []"

fn submit_three(plant: Plant) -> Reply {
  submit(plant, batch([pull("B"), pull("C"), swap_cars("D", "E")]))
}

test "whatever fails, a batch is saved whole with its notice, or not at all" {
  with_small_plant(plant => {
    request = submit_three(plant)
    seats = plant.seats.with_header("idempotency-key", "k")
    reply = simulate(() => answer(seats, request, "consent"))

    outcome = (
      line_up(plant),
      reread(plant, request).text_at("status"),
      notices_of(plant, "seats").int_at("notices.size"),
    )
    expect outcome == (whole_batch, "applied", 1)
      or (outcome == (no_batch, "open", 0) and reply.end is not :status(200))
    expect answer(seats, request, "consent").int_at("version") == 1
      and line_up(plant) == whole_batch
  })
}

test "those who read the sequence while a batch is applied see all of it or none" {
  with_small_plant(plant => {
    request = submit_three(plant)
    seen = simulate(only: [], () => tasks.map_index(4, i => {
      if i == 0 { _ = answer(plant.seats, request, "consent") }
      line_up(plant)
    }))

    expect seen[0] == whole_batch and seen.all(each => each == whole_batch or each == no_batch)
  })
}

test "those who look up a car while a batch is applied see it as it was before or after" {
  with_small_plant(plant => {
    request = submit_three(plant)
    before = plant.seats.get("/cars/C").body
    seen = simulate(only: [], () => tasks.map_index(4, i => {
      if i == 0 { _ = answer(plant.seats, request, "consent") }
      plant.seats.get("/cars/C").body
    }))

    after = plant.seats.get("/cars/C")
    expect after.json_at("pulled_by") == reason(request, "")
    expect seen[0] == after.body and seen.all(each => each == before or each == after.body)
  })
}

test "of two batches that need the same car, one is applied and the other lapses whole" {
  with_small_plant(plant => {
    requests = [submit_three(plant), submit(plant, batch([pull("H"), pull("C")]))]
    _ = simulate(
      only: [],
      () => tasks.map_index(2, i => answer(plant.seats, requests[i], "consent")),
    )
    outcome =
      (requests.map(request => reread(plant, request).text_at("status")).join(" "), line_up(plant))
    expect outcome == ("applied lapsed", whole_batch)
      or outcome == ("lapsed applied", `1: A B D E F G ["H","C"]`)
  })
}

test "when two requests for one swap get their consents at once, the cars are swapped once" {
  with_small_plant(plant => {
    requests = [submit(plant, swap_cars("B", "C")), submit(plant, swap_cars("C", "B"))]
    statuses = simulate(
      only: [],
      () => tasks.map_index(2, i => answer(plant.seats, requests[i], "consent").status()),
    )
    expect statuses.sorted() == [200, 409] and line_up(plant) == "1: A C B D E F G H []"
  })
}

test "through a random shift, the server agrees with the model" (seed: u64) {
  with_server(() => {
    manager = log_in("meg")
    scheduler = appoint(manager, "sam", `{"role":"scheduler"}`)
    shift.work(seed, manager, scheduler, party => represent(manager, party, party))
  })
}
