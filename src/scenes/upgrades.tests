// Starting the server on data that an earlier release wrote.
import server/scenarios
import ../main { with_server_of }
import ./helpers/calls { answer, appoint, launch, log_in, represent }
import ./helpers/plants { Plant }
import ./helpers/readings {
  column, frozen_through, moves_in, notices_of, progress, stretch_notice, whole_sequence,
}

with scenarios

// These are data folders of the small plant, from the last release before stretches could grow,
// which is also the last that counted a limit twice. In the first, H was advanced to 2. In the
// second, seats has 8 frozen cars and roof has its limit twice. One advance of G to 5 was
// withdrawn, and roof has consented to another.
const advanced = embed "../../test/releases/fixed_stretches/advanced/"
const doubled = embed "../../test/releases/fixed_stretches/doubled/"

// This one is from the first release whose stretches grow. A swap of B with C has made its repeat
// lapse, and H was reinstated to 4, which lengthened the stretch of a supplier called dash. A pull
// of C is waiting for dash. Each line of the replies has a path, and what that release said to it.
const waiting = embed "../../test/releases/growing_stretches/waiting/"
const waiting_replies: Str = embed "../../test/releases/growing_stretches/waiting.txt"

// A scene can't check a real password hash, so it signs up people of its own.
fn with_saved_plant(folder: [(Str, [u8])], scene: fn(Plant)) {
  paths = folder.map(((name, _)) => "data/{name}")
  files = List.filled_by(folder.size, at => (paths[at][..], folder[at].1))
  with_server_of("max", files, () => {
    manager = log_in("max")
    scene(Plant {
      manager,
      scheduler: appoint(manager, "sue", `{"role":"scheduler"}`),
      roof: represent(manager, "rob", "roof"),
      seats: represent(manager, "sal", "seats"),
    })
  })
}

test "a stretch from before they could grow starts at its frozen cars, and its notice is as it was" {
  with_saved_plant(advanced, plant => {
    expect whole_sequence(plant.seats) == "A H B C D E F G" and frozen_through(plant) == "null 3"
    notices = notices_of(plant, "seats")
    expect moves_in(notices, "notices.0.moves") == "H 8>2"
    expect not notices.contains("entered") and not notices.contains("frozen_through")
  })
}

test "a limit that was saved twice now counts once, except in a closed request" {
  with_saved_plant(doubled, plant => {
    if each(false, true) { expect launch(plant.scheduler, "A").status() == 201 }
    expect column(plant.roof.get("/spacing"), "limits", "limit.option") == "sunroof"
    requests = plant.roof.get("/requests")
    expect column(requests, "requests", "status") == "withdrawn open"
    expect column(requests, "requests", "asks.0.worsened.size") == "2 1"

    request = plant.seats.get("/requests/{requests.text_at("requests.1.id")}")
    expect progress(request) == `open 1 ["seats"]`
    expect answer(plant.seats, request, "consent").text_at("status") == "applied"
  })
}

test "a saved lapse, a longer stretch and a request that's waiting all carry on as they were" {
  with_saved_plant(waiting, plant => {
    for line in waiting_replies.lines() {
      (path, reply) = line.cut(' ')
      expect reply == plant.manager.get(path).body[..]
    }

    id = plant.manager.get("/cars/C").text_at("open_requests.0")
    dash = represent(plant.manager, "dot", "dash")
    _ = answer(dash, dash.get("/requests/{id}"), "consent")
    expect whole_sequence(dash) == "A B H D E F G"
    expect stretch_notice(plant, "seats") == `[{"car":"H","position":3}] 3`
    expect stretch_notice(plant, "dash") == "[] 5"
  })
}
