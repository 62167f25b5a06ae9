// Which routes each role may use.
import json
import server/access_test { Customer }
import server/request_search
import server/scenarios
import ../main { with_server }
import ./helpers/calls {
  advance, answer, appoint, batch, launch, log_in, order, override, path_of, pull, reinstate,
  represent, sign_up, submit, submit_as, swap_cars,
}
import ./helpers/plants { Plant, with_plant }
import ./helpers/readings { refusal }

with scenarios

// A crew's set-up is replayed, and launches a car each time. These cars keep the line from reaching
// the crew's own, and the position that it names.
fn with_backlog(scene: fn()) {
  with_server(() => {
    scheduler = appoint(log_in("meg"), "sam", `{"role":"scheduler"}`)
    _ = order(scheduler, List.filled_by(30, number => "backlog-{number}").join(" "))
    scene()
  })
}

// The next two tests want several customers. Here each is a crew at the same plant.
fn set_up_crew(name: Str) -> Customer {
  (manager, party) = (log_in("meg"), name.lower_ascii())
  _ = manager.put(
    "/stations/{party}",
    `{"frozen_cars":0,"limits":[{"option":"sunroof","at_most":1,"in_any":2}]}`,
  )
  _ = manager.put("/suppliers/{party}-seats", `{"frozen_cars":20}`)
  scheduler = appoint(manager, "{name}-scheduler", `{"role":"scheduler"}`)
  (roof, seats) = (
    represent(manager, "{name}-leader", party),
    represent(manager, "{name}-supplier", "{party}-seats"),
  )
  deputy = appoint(manager, "{name}-dismissed", `{"role":"manager"}`)
  password = "{name}-dismissed password"
  passwords = json.object().put("password", password).put("new_password", password).finish()
  dismissed = deputy.with_login(deputy.post("/password", passwords))
  _ = manager.delete("/people/{name}-dismissed/role")

  plant = Plant { manager, scheduler, roof, seats }
  cars = ["a", "s1", "b", "s2", "c", "s3", "d"].map(car => "{car}-{name}")
  _ = order(scheduler, cars.join(" "))
  _ = launch(scheduler, scheduler.get("/sequence").text_at("cars.0.car"))

  // The access test makes up the other kinds of change from a route's first example, and keeps its
  // `car`. So both routes begin with an advance: a held car can't be swapped, and the next one to
  // be launched can't be advanced.
  movable = advance("d-{name}", 20)
  _ = scheduler.post("/previews", movable)
  _ = submit(plant, movable)

  // This stays open, so it can be sent again.
  _ = submit(plant, pull(scheduler.get("/sequence").text_at("cars.0.car")))

  // This crowds two sunroofs, until one of them is pulled.
  crowding = submit(plant, pull("c-{name}"))
  _ = answer(roof, crowding, "refuse")
  _ = submit(plant, pull("s3-{name}"))
  _ = scheduler.post("{path_of(crowding)}/apply", "")
  _ = override(manager, submit(plant, pull("b-{name}")), party)

  for change in [
    reinstate("c-{name}", 20),
    pull("backlog-19"),
    swap_cars("d-{name}", "backlog-19"),
    batch([
      movable,
      pull("d-{name}"),
      reinstate("d-{name}", 20),
      swap_cars("d-{name}", "backlog-19"),
    ]),
  ] {
    _ = scheduler.post("/previews", change)
    _ = submit(plant, change)
  }

  writes = "POST PUT DELETE /* except /join /login /logout /password /previews"
  Customer {
    people: [manager, scheduler, roof, seats, dismissed],
    refused: [
      (manager, "{writes} /people/* /stations/* /suppliers/* /requests/:id/override"),
      (scheduler, "{writes} /cars /line /requests /requests/:id/withdraw /requests/:id/apply"),
      (roof, "{writes} /requests/:id/answer"),
      (dismissed, "/* except /join /login /logout /password /healthz"),
    ],
  }
}

test "every kind of change needs a role to preview, and a scheduler to submit" {
  with_plant(plant => {
    _ = submit(plant, pull("i"))
    single = each(pull("a"), advance("d", 1), swap_cars("a", "d"), reinstate("i", 1))
    change = each(single, batch([single]))
    stranger = sign_up("stranger")
    expect refusal(stranger.post("/previews", change)) == "403 no_role"
    expect refusal(submit_as(stranger, change)) == "403 no_role"
    for client in [plant.manager, plant.roof, plant.seats] {
      expect client.post("/previews", change).status() == 200
      expect refusal(submit_as(client, change)) == "403 not_allowed"
    }

    expect submit(plant, change).status() == 201
  })
}

test "each role can use only its own routes" {
  set_time_limit(5m)
  access_test.run(with_backlog, set_up_crew, [:shared("/*")])
}

test "no series of requests breaks a rule or causes a panic" (seed: request_search.Seed) {
  set_time_limit(120s)
  request_search.run(with_backlog, seed, set_up_crew)
}
