// Starting the server on data that an earlier release wrote.
import server/scenarios
import ../main { with_server_of }
import ./helpers/calls { answer, appoint, launch, log_in, represent }
import ./helpers/plants { Plant }
import ./helpers/readings { column, frozen_through, moves_in, notices_of, progress, whole_sequence }

with scenarios

// These are data folders of the small plant, from the last release whose stretches didn't grow. In
// the first, H was advanced to 2. In the second, seats has 8 frozen cars and roof has its limit
// twice. One advance of G to 5 was withdrawn, and roof has consented to another.
const older_advanced = embed "../../test/older/advanced/"
const older_doubled = embed "../../test/older/doubled/"

// A scene can't check a real password hash, so it signs up people of its own.
fn with_older_plant(folder: [(Str, [u8])], scene: fn(Plant)) {
  paths = folder.map(((name, _)) => "data/{name}")
  files = List.filled_by(folder.size, at => (paths[at][..], folder[at].1))
  with_server_of("max", files, () => {
    manager = log_in("max")
    scene(Plant {
      manager,
      scheduler: appoint(manager, "sue", `{"role":"scheduler"}`),
      roof: represent(manager, "rob", "roof"),
      seats: represent(manager, "sal", "seats"),
    })
  })
}

test "in older data, a stretch starts at its frozen cars, and a notice reads as it did" {
  with_older_plant(older_advanced, plant => {
    expect whole_sequence(plant.seats) == "A H B C D E F G" and frozen_through(plant) == "null 3"
    notices = notices_of(plant, "seats")
    expect moves_in(notices, "notices.0.moves") == "H 8>2"
    expect not notices.contains("entered") and not notices.contains("frozen_through")
  })
}

test "in older data, a limit that's listed twice counts once, except in a closed request" {
  with_older_plant(older_doubled, plant => {
    if each(false, true) { expect launch(plant.scheduler, "A").status() == 201 }
    expect column(plant.roof.get("/spacing"), "limits", "limit.option") == "sunroof"
    requests = plant.roof.get("/requests")
    expect column(requests, "requests", "status") == "withdrawn open"
    expect column(requests, "requests", "asks.0.worsened.size") == "2 1"

    request = plant.seats.get("/requests/{requests.text_at("requests.1.id")}")
    expect progress(request) == `open 1 ["seats"]`
    expect answer(plant.seats, request, "consent").text_at("status") == "applied"
  })
}
