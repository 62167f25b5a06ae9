// Who gets a correction notice, and what it says.
import server/scenarios
import ./helpers/calls {
  advance, answer, freeze, launch, override, pull, represent, submit, swap_cars,
}
import ./helpers/plants { with_plant, with_small_plant }
import ./helpers/readings { column, progress, refusal, reread, stretch_notice, whole_sequence }

with scenarios

test "an applied change sends a correction notice to each party that it disturbs" {
  with_plant(plant => {
    request = submit(plant, swap_cars("b", "h"))
    expect plant.seats.get("/parties/seats/notices").int_at("notices.size") == 0
    _ = answer(plant.seats, request, "consent")
    _ = submit(plant, pull("i"))
    _ = override(plant.manager, submit(plant, advance("s3", 6)), "roof")
    _ = answer(plant.seats, submit(plant, pull("c")), "consent")

    notices = plant.seats.get("/parties/seats/notices")
    expect column(notices, "notices", "version") == "1 4"
    expect notices.json_at("notices.0.moves")
      == `[{"car":"b","from":2,"to":11},{"car":"h","from":11,"to":2}]`
    expect notices.json_at("notices.1.moves") == `[{"car":"c","from":3,"to":null}]`
    expect column(plant.seats.get("/parties/seats/notices?after=1"), "notices", "version") == "4"
    expect column(plant.roof.get("/parties/roof/notices"), "notices", "version") == "3"
    expect refusal(plant.roof.get("/parties/seats/notices")) == "403 not_allowed"
    expect plant.manager.get("/parties/tires/notices").status() == 404
  })
}

test "a notice says which cars enter a stretch, even if they've changed since the consent" {
  with_small_plant(plant => {
    freeze(plant.manager, "dash", 3)
    dash = represent(plant.manager, "dee", "dash")
    request = answer(plant.seats, submit(plant, pull("C")), "consent")
    expect submit(plant, swap_cars("D", "E")).text_at("status") == "applied"
    expect progress(reread(plant, request)) == `open 1 ["dash"]`
    _ = answer(dash, request, "consent")
    expect whole_sequence(dash) == "A B E D F G H"

    if each(false, true) { _ = launch(plant.scheduler, "A") }
    for party in ["dash", "seats"] {
      expect stretch_notice(plant, party) == `[{"car":"E","position":3}] 3`
    }
  })
}

test "a notice to a party that has no frozen cars says so" {
  with_small_plant(plant => {
    _ = answer(plant.roof, submit(plant, advance("G", 5)), "consent")
    expect stretch_notice(plant, "roof") == "[] null"
  })
}
