// How a frozen stretch grows and shrinks.
import server/scenarios
import ../main { restart }
import ./helpers/calls {
  advance, answer, batch, freeze, launch, make_with_consent, order, override, path_of, pull,
  reinstate, represent, submit, swap_cars,
}
import ./helpers/plants { with_small_plant }
import ./helpers/readings {
  column, frozen_through, notices_of, progress, refusal, reread, stretch_notice, whole_sequence,
}

with scenarios

test "a frozen car that's shifted back still can't be pulled without its supplier" {
  with_small_plant(plant => {
    make_with_consent(plant, advance("H", 2))
    preview = plant.scheduler.post("/previews", advance("F", 2))
    expect progress(submit(plant, pull("C"))) == `open 1 ["seats"]`
    expect column(preview, "suggestions", "change.to") == "5"
  })
}

test "a stretch grows to keep its cars, even over a restart, and gives up one that's pulled" {
  with_small_plant(plant => {
    make_with_consent(plant, advance("H", 2))
    if each(false, true) { restart() }
    expect frozen_through(plant) == "null 4"
    expect plant.seats.get("/parties").int_at("parties.1.frozen_cars") == 3
    expect stretch_notice(plant, "seats") == `[{"car":"H","position":2}] 4`
    make_with_consent(plant, pull("C"))
    expect frozen_through(plant) == "null 3" and stretch_notice(plant, "seats") == "[] 3"
  })
}

test "a longer stretch outlasts what doesn't touch it, and each launch shortens it" {
  with_small_plant(plant => {
    make_with_consent(plant, advance("H", 2))
    freeze(plant.manager, "seats", 3)
    expect frozen_through(plant) == "null 4"
    harmless = submit(plant, batch([pull("C"), reinstate("C", 4), swap_cars("E", "F")]))
    expect harmless.text_at("status") == "applied" and frozen_through(plant) == "null 4"
    _ = launch(plant.scheduler, "A")
    expect frozen_through(plant) == "null 4"
    _ = launch(plant.scheduler, "H")
    expect frozen_through(plant) == "null 5"
  })
}

test "only lowering a party's frozen cars drops its extra length" {
  with_small_plant(plant => {
    make_with_consent(plant, batch([advance("H", 2), advance("F", 2)]))
    for (frozen_cars, through) in [(4, 5), (2, 2), (3, 3), (Int.max_value(), 8)] {
      freeze(plant.manager, "seats", frozen_cars)
      expect frozen_through(plant) == "null {through}"
    }

    make_with_consent(plant, pull("H"))
    for car in whole_sequence(plant.seats).words() { _ = launch(plant.scheduler, car) }
    expect frozen_through(plant) == "null null"
  })
}

test "a swapped car stays frozen unless it ends up behind a car that wasn't" {
  with_small_plant(plant => {
    (change, entered, through) = each(
      (swap_cars("C", "D"), `[{"car":"D","position":3}]`, 4),
      (swap_cars("B", "H"), `[{"car":"H","position":2}]`, 3),
    )
    make_with_consent(plant, change)
    expect stretch_notice(plant, "seats") == "{entered} {through}"
    expect frozen_through(plant) == "null {through}"
  })
}

test "a station's longer stretch reaches open requests, and can't be overridden" {
  with_small_plant(frozen_roof: 3, frozen_seats: 0, plant => {
    request = submit(plant, advance("G", 4))
    expect request.json_at("asks.0.touches_frozen") == "false"
    _ = answer(plant.roof, submit(plant, swap_cars("C", "D")), "consent")
    revised = reread(plant, request)
    expect revised.int_at("asks.0.worsened.size") == 1
    expect refusal(override(plant.manager, revised, "roof")) == "409 cannot_override"
  })
}

test "a stretch that runs past the last car takes in new orders, with no notice" {
  with_small_plant(frozen_seats: 10, plant => {
    expect frozen_through(plant) == "null 8"
    _ = order(plant.scheduler, "I J K")
    expect frozen_through(plant) == "null 10"
    expect notices_of(plant, "seats").int_at("notices.size") == 0
    expect submit(plant, pull("K")).text_at("status") == "applied"

    request = submit(plant, pull("J"))
    expect progress(request) == `open 1 ["seats"]`
    _ = answer(plant.seats, request, "consent")
    expect stretch_notice(plant, "seats") == "[] 9"
  })
}

test "a reinstated car lengthens only the stretch that it enters" {
  with_small_plant(plant => {
    freeze(plant.manager, "dash", 5)
    expect submit(plant, pull("H")).text_at("status") == "applied"
    request = submit(plant, reinstate("H", 4))
    expect progress(request) == `open 1 ["dash"]`
    _ = answer(represent(plant.manager, "dee", "dash"), request, "consent")
    expect whole_sequence(plant.seats) == "A B C H D E F G"
    expect stretch_notice(plant, "dash") == `[{"car":"H","position":4}] 6`
    expect notices_of(plant, "seats").int_at("notices.size") == 0

    _ = launch(plant.scheduler, "A")
    expect frozen_through(plant) == "6 null 4"
    _ = launch(plant.scheduler, "B")
    expect frozen_through(plant) == "7 null 5"
  })
}

test "dropping a stretch's extra length frees a request that only it covered" {
  with_small_plant(plant => {
    make_with_consent(plant, batch([advance("H", 2), advance("F", 2)]))
    expect whole_sequence(plant.seats) == "A F H B C D E G"
    expect stretch_notice(plant, "seats") == `[{"car":"F","position":2},{"car":"H","position":3}] 5`

    request = submit(plant, pull("C"))
    freeze(plant.manager, "seats", 4)
    expect frozen_through(plant) == "null 5"
    expect progress(reread(plant, request)) == `open 1 ["seats"]`
    freeze(plant.manager, "seats", 3)
    expect frozen_through(plant) == "null 3" and progress(reread(plant, request)) == "open 2 []"

    expect plant.scheduler.post("{path_of(request)}/apply", "").int_at("version") == 2
    expect column(notices_of(plant, "seats"), "notices", "version") == "1"
    expect notices_of(plant, "roof").int_at("notices.size") == 0
  })
}
