// Setting up stations and suppliers, and listing a station's limits.
import server/scenarios
import ./helpers/calls { advance, answer, freeze, limit_roof, override, represent, submit }
import ./helpers/plants { Plant, with_plant, with_small_plant }
import ./helpers/readings { column, progress, refusal, reread, stretch_notice, whole_sequence }

with scenarios

test "a manager sets up stations, suppliers and those who speak for them" {
  with_plant(Plant { manager, seats, .. } => {
    expect column(seats.get("/parties"), "parties", "kind") == "station supplier"
    expect refusal(seats.put("/suppliers/seats", `{"frozen_cars":9}`)) == "403 not_allowed"
    expect refusal(manager.put("/stations/seats", `{"frozen_cars":1,"limits":[]}`)) == "409 taken"

    stranger = `{"role":"representative","party":"tires"}`
    expect refusal(manager.put("/people/sid/role", stranger)) == "409 unknown_party"

    no_limit = `{"frozen_cars":1,"limits":[{"option":"sunroof","at_most":5,"in_any":5}]}`
    expect manager.put("/stations/roof", no_limit).status() == 400
  })
}

test "a limit that's listed twice counts once, where it's first listed" {
  with_small_plant(extras: ["sunroof", "rails"], plant => {
    limit_roof(plant.manager, "rails sunroof rails ".repeat(each(1, 50)))
    expect column(plant.roof.get("/parties"), "parties.0.limits", "option") == "rails sunroof"
    expect column(plant.roof.get("/spacing"), "limits", "limit.option") == "rails sunroof"
    preview = plant.roof.post("/previews", advance("G", 5))
    expect column(preview, "impacts.0.worsened", "limit.option") == "rails sunroof"
  })
}

test "saving a station's limits in another order, or one twice, loses no answer or override" {
  with_small_plant(frozen_seats: 8, extras: ["sunroof", "rails"], plant => {
    limit_roof(plant.manager, "sunroof rails")
    submitted = submit(plant, advance("G", 5))
    request = match each("consent", "refuse", "override") {
      "override" => override(plant.manager, submitted, "roof")
      decision => answer(plant.roof, submitted, decision)
    }

    for options in ["rails sunroof", "rails sunroof rails"] {
      limit_roof(plant.manager, options)
      expect reread(plant, request).body == request.body
    }
  })
}

test "a consent to limits in their old order outlasts a new revision, and still counts" {
  with_small_plant(frozen_seats: 8, extras: ["sunroof", "rails"], plant => {
    limit_roof(plant.manager, "sunroof rails")
    request = answer(plant.roof, submit(plant, advance("G", 5)), "consent")
    limit_roof(plant.manager, "rails sunroof rails")
    freeze(plant.manager, "dash", 8)
    revised = reread(plant, request)
    expect progress(revised) == `open 2 ["dash","seats"]`
    for client in [represent(plant.manager, "dee", "dash"), plant.seats] {
      _ = answer(client, revised, "consent")
    }

    expect whole_sequence(plant.roof) == "A B C D G E F H"
    expect stretch_notice(plant, "roof") == "[] null"
  })
}
