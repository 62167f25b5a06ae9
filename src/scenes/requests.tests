// A request, from its submission to its end.
import server/scenarios { TestClient }
import ./helpers/calls {
  advance, answer, launch, override, path_of, pull, reinstate, submit, swap_cars,
}
import ./helpers/plants { with_plant, with_small_plant }
import ./helpers/readings { column, progress, refusal, reread, whole_sequence }

with scenarios

fn listed(client: TestClient, path: Str) -> Text {
  column(client.get(path), "requests", "change.car")
}

test "a change that disturbs nobody is made at once" {
  with_plant(plant => {
    expect submit(plant, pull("h")).int_at("version") == 1
    expect plant.seats.get("/sequence").json_at("on_hold") == `["h"]`
    expect submit(plant, reinstate("h", 5)).int_at("version") == 2
    expect whole_sequence(plant.seats) == "a b c s1 h s2 d e f g s3 i"
  })
}

test "a change waits for everyone whom it disturbs" {
  with_plant(plant => {
    request = submit(plant, advance("s3", 3))
    expect request.json_at("waiting_for") == `["roof","seats"]`
    expect refusal(answer(plant.scheduler, request, "consent")) == "403 not_allowed"
    expect refusal(answer(plant.manager, request, "consent")) == "403 not_allowed"
    expect answer(plant.roof, request, "consent").json_at("waiting_for") == `["seats"]`
    expect whole_sequence(plant.roof) == "a b c s1 s2 d e f g s3 h i"

    applied = answer(plant.seats, request, "consent")
    expect applied.text_at("status") == "applied"
    expect column(applied, "asks", "answered.by") == "rosa sid"
    expect whole_sequence(plant.roof) == "a b s3 c s1 s2 d e f g h i"
  })
}

test "a supplier's refusal ends a request, which parties that weren't asked can't see" {
  with_plant(plant => {
    request = submit(plant, pull("c"))
    expect plant.roof.get(path_of(request)).status() == 404
    expect answer(plant.roof, request, "consent").status() == 404
    expect answer(plant.seats, request, "refuse").text_at("status") == "refused"
    expect refusal(answer(plant.seats, request, "consent")) == "409 closed"
    expect plant.seats.get("/sequence").int_at("version") == 0
  })
}

test "as the line moves, a request reaches more frozen stretches, and then lapses" {
  with_plant(plant => {
    request = submit(plant, pull("b"))
    _ = launch(plant.scheduler, "a")
    expect refusal(answer(plant.seats, request, "consent")) == "409 outdated"
    expect answer(plant.seats, reread(plant, request), "consent").json_at("waiting_for")
      == `["roof"]`
    _ = launch(plant.scheduler, "b")
    expect reread(plant, request).text_at("lapsed_because") == "car_on_line"
  })
}

test "a consent doesn't cover harm that another change has added since" {
  with_plant(plant => {
    request = submit(plant, advance("s3", 2))
    expect answer(plant.roof, request, "consent").json_at("waiting_for") == `["seats"]`
    expect answer(plant.seats, submit(plant, swap_cars("c", "s2")), "consent").int_at("version")
      == 1
    expect reread(plant, request).json_at("waiting_for") == `["roof","seats"]`
  })
}

test "a new supplier is asked about requests that are already open" {
  with_plant(plant => {
    request = submit(plant, pull("c"))
    _ = plant.manager.put("/suppliers/dashboards", `{"frozen_cars":8}`)
    expect reread(plant, request).json_at("waiting_for") == `["dashboards","seats"]`
  })
}

test "a consent outlasts its giver's role, and the scheduler's" {
  with_small_plant(frozen_roof: 3, frozen_seats: 8, plant => {
    request = answer(plant.seats, submit(plant, advance("G", 5)), "consent")
    for name in ["sid", "sam"] {
      expect plant.manager.delete("/people/{name}/role").status() == 204
    }

    later = plant.manager.get(path_of(request))
    expect progress(later) == `open 1 ["roof"]`
    expect later.text_at("asks.1.decision") == "consent" and later.body == request.body
  })
}

test "a request that no longer disturbs anyone waits for a scheduler to apply it" {
  with_plant(plant => {
    request = submit(plant, advance("s3", 6))
    expect refusal(plant.scheduler.post("{path_of(request)}/apply", "")) == "409 still_waiting"
    _ = submit(plant, swap_cars("s1", "i"))
    expect reread(plant, request).text_at("status") == "open"
    expect plant.scheduler.post("{path_of(request)}/apply", "").int_at("version") == 2
    expect refusal(plant.scheduler.post("{path_of(request)}/apply", "")) == "409 closed"
  })
}

test "a refusal, or a repeated consent or override, doesn't apply a request in a scheduler's place" {
  with_plant(plant => {
    request = submit(plant, advance("s3", 3))
    _ = override(plant.manager, request, "roof")
    _ = plant.manager.put("/suppliers/seats", `{"frozen_cars":2}`)
    ready = reread(plant, request)
    expect ready.text_at("status") == "open" and ready.json_at("waiting_for") == "[]"

    reply = match each("refuse", "consent", "override") {
      "override" => override(plant.manager, ready, "roof")
      decision => answer(plant.roof, ready, decision)
    }

    expect reply.text_at("status") == "open"
    expect whole_sequence(plant.roof) == "a b c s1 s2 d e f g s3 h i"
    expect plant.scheduler.post("{path_of(request)}/apply", "").int_at("version") == 1
  })
}

test "requests are listed by status, to those whom they concern" {
  with_plant(plant => {
    requests = ["a", "b", "c", "i"].map(car => submit(plant, pull(car)))
    expect plant.scheduler.post("{path_of(requests[1])}/withdraw", "").status() == 200
    expect refusal(answer(plant.seats, requests[1], "consent")) == "409 closed"
    expect listed(plant.manager, "/requests") == "a b c i"
    expect listed(plant.scheduler, "/requests?status=withdrawn") == "b"
    expect listed(plant.seats, "/requests?status=open") == "a c"
    expect listed(plant.roof, "/requests") == "a"

    next = plant.manager.get("/requests?limit=3").text_at("next")
    expect listed(plant.manager, "/requests?from={next}") == "i"
  })
}
