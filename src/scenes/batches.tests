// Several changes that are asked for as one.
import server/scenarios
import ./helpers/calls {
  answer, batch, launch, override, path_of, pull, reinstate, submit, swap_cars,
}
import ./helpers/plants { with_small_plant }
import ./helpers/readings { column, line_up, moves_in, notices_of, progress, refusal, reread }

with scenarios

test "a batch asks each party once, and makes one version with one notice for each" {
  with_small_plant(plant => {
    request = submit(plant, batch([pull("B"), pull("C")]))
    expect request.json_at("change") == batch([pull("B"), pull("C")])
    expect moves_in(request) == "B 2>null, C 3>null"
    expect column(request, "asks", "party") == "roof seats"
    expect request.int_at("asks.0.worsened.0.added_violations") == 1
    expect request.json_at("asks.1.touches_frozen") == "true"
    expect progress(answer(plant.seats, request, "consent")) == `open 1 ["roof"]`
    expect line_up(plant) == "0: A B C D E F G H []"

    expect override(plant.manager, request, "roof").text_at("status") == "applied"
    expect line_up(plant) == `1: A D E F G H ["B","C"]`
    for party in ["roof", "seats"] {
      notices = notices_of(plant, party)
      expect notices.int_at("notices.size") == 1
      expect moves_in(notices, "notices.0.moves") == "B 2>null, C 3>null"
    }
  })
}

test "spacing that's worse only midway asks nobody, and a refusal ends the whole batch" {
  with_small_plant(plant => {
    change = batch([pull("B"), pull("C"), swap_cars("D", "E")])
    request = submit(plant, change)
    expect column(request, "asks", "party") == "seats"
    expect moves_in(request) == "B 2>null, C 3>null, D 4>3, E 5>2"
    expect plant.roof.get(path_of(request)).status() == 404
    expect answer(plant.seats, request, "refuse").text_at("status") == "refused"
    expect line_up(plant) == "0: A B C D E F G H []"

    _ = answer(plant.seats, submit(plant, change), "consent")
    expect line_up(plant) == `1: A E D F G H ["B","C"]`
    expect notices_of(plant, "roof").int_at("notices.size") == 0
  })
}

test "a stretch that's touched only midway asks nobody" {
  with_small_plant(plant => {
    request = submit(plant, batch([pull("B"), swap_cars("E", "F"), reinstate("B", 2)]))
    expect request.text_at("status") == "applied" and line_up(plant) == "1: A B C D F E G H []"
    expect moves_in(request) == "B 2>2, E 5>6, F 6>5"
    for party in ["roof", "seats"] { expect notices_of(plant, party).int_at("notices.size") == 0 }
  })
}

test "a car that a batch names has a move, even to the position that it had" {
  with_small_plant(plant => {
    request = submit(plant, batch([pull("D"), pull("F"), reinstate("F", 6)]))
    expect request.text_at("status") == "applied" and line_up(plant) == `1: A B C E G F H ["D"]`
    expect moves_in(request) == "D 4>null, F 6>6"
  })
}

test "pulled cars join the hold in the order of their last pulls" {
  with_small_plant(plant => {
    _ = submit(plant, batch([pull("H"), pull("G")]))
    again = [reinstate("H", 1), pull("H")]
    expect refusal(submit(plant, batch(again))) == "409 no_effect"

    request = submit(plant, batch([pull("E"), pull("F")] + again + [reinstate("E", 1), pull("E")]))
    expect moves_in(request) == "E 5>null, F 6>null, H null>null"
    expect line_up(plant) == `2: A B C D ["G","F","H","E"]`
  })
}

test "an open batch keeps its answers, and lapses whole once a change can't be made" {
  with_small_plant(plant => {
    (request, single) = (submit(plant, batch([pull("C"), pull("B")])), submit(plant, pull("B")))
    _ = answer(plant.seats, request, "consent")
    expect submit(plant, pull("H")).text_at("status") == "applied"
    _ = launch(plant.scheduler, "A")
    expect progress(reread(plant, request)) == `open 1 ["roof"]`

    _ = launch(plant.scheduler, "B")
    lapsed = reread(plant, request)
    expect lapsed.text_at("status") == "lapsed"
      and lapsed.text_at("lapsed_because") == "car_on_line"
    expect lapsed.int_at("lapsed_change") == 2 and line_up(plant) == `1: A B C D E F G ["H"]`

    lapsed_single = reread(plant, single)
    expect lapsed_single.contains("lapsed_because") and not lapsed_single.contains("lapsed_change")
  })
}

test "a batch lapses once it would change nothing" {
  with_small_plant(plant => {
    change = batch([pull("B"), reinstate("B", 3)])
    preview = plant.scheduler.post("/previews", change)
    expect column(preview, "impacts", "party") == "seats" and preview.json_at("suggestions") == "[]"

    request = submit(plant, change)
    _ = answer(plant.seats, submit(plant, swap_cars("B", "C")), "consent")
    lapsed = reread(plant, request)
    expect lapsed.text_at("status") == "lapsed" and lapsed.text_at("lapsed_because") == "no_effect"
    expect not lapsed.contains("lapsed_change")
  })
}
