// When the manager can override a station, and how long that lasts.
import server/scenarios
import ./helpers/calls { advance, answer, appoint, launch, override, pull, submit }
import ./helpers/plants { with_plant, with_small_plant }
import ./helpers/readings { progress, refusal, reread, whole_sequence }

with scenarios

test "the manager can override a station over its spacing, and nothing else" {
  with_plant(plant => {
    expect refusal(override(plant.manager, submit(plant, pull("a")), "roof"))
      == "409 cannot_override"

    request = submit(plant, advance("s3", 3))
    expect answer(plant.roof, request, "refuse").text_at("status") == "open"
    expect refusal(override(plant.scheduler, request, "roof")) == "403 not_allowed"
    expect refusal(override(plant.manager, request, "seats")) == "409 cannot_override"
    expect override(plant.manager, request, "roof").json_at("waiting_for") == `["seats"]`

    applied = answer(plant.seats, request, "consent")
    expect applied.text_at("status") == "applied"
    expect applied.text_at("asks.0.decision") == "refuse"
    expect applied.text_at("asks.0.overridden.by") == "meg"
  })
}

test "a station's frozen stretch needs its consent, even if its spacing gets worse too" {
  with_small_plant(frozen_roof: 3, frozen_seats: 0, plant => {
    request = submit(plant, advance("G", 2))
    turned_down = override(plant.manager, request, "roof")
    expect turned_down.status() == 409 and turned_down.text_at("error") == "cannot_override"
    expect turned_down.text_at("message").contains("frozen stretch")
    expect answer(plant.roof, request, "refuse").text_at("status") == "refused"

    _ = answer(plant.roof, submit(plant, advance("G", 2)), "consent")
    expect whole_sequence(plant.roof) == "A G B C D E F H"
  })
}

test "behind its frozen stretch, a station's refusal can be overridden" {
  with_small_plant(frozen_roof: 3, frozen_seats: 0, plant => {
    request = submit(plant, advance("G", 5))
    expect answer(plant.roof, request, "refuse").text_at("status") == "open"
    _ = override(plant.manager, request, "roof")
    expect whole_sequence(plant.roof) == "A B C D G E F H"
  })
}

test "an override lasts until the line brings the change into the station's frozen stretch" {
  with_small_plant(frozen_roof: 3, frozen_seats: 8, plant => {
    request = override(plant.manager, submit(plant, advance("G", 5)), "roof")
    _ = launch(plant.scheduler, "A")
    expect progress(reread(plant, request)) == `open 1 ["seats"]`
    _ = launch(plant.scheduler, "B")
    revised = reread(plant, request)
    expect progress(revised) == `open 2 ["roof","seats"]`
    expect refusal(override(plant.manager, revised, "roof")) == "409 cannot_override"
  })
}

test "an override outlasts its giver's role, and another manager's override" {
  with_small_plant(frozen_roof: 3, frozen_seats: 8, plant => {
    request = override(plant.manager, submit(plant, advance("G", 5)), "roof")
    deputy = appoint(plant.manager, "max", `{"role":"manager"}`)
    expect deputy.delete("/people/meg/role").status() == 204
    expect reread(plant, request).body == request.body
    expect override(deputy, request, "roof").text_at("asks.0.overridden.by") == "meg"
  })
}
