// The gentler positions that a preview offers.
import server/scenarios { TestClient }
import ../main { with_server }
import ./helpers/calls {
  advance, appoint, batch, freeze, log_in, order, pull, reinstate, submit, swap_cars,
}
import ./helpers/plants { with_plant, with_small_plant }
import ./helpers/readings { column }

with scenarios

// The cars C1 to C1200 have no options, and there are six suppliers. The scene gets a scheduler.
fn with_long_plant(scene: fn(TestClient)) {
  with_server(() => {
    manager = log_in("meg")
    for cars in [30, 40, 50, 60, 100, 1_000] { freeze(manager, "supplier-{cars}", cars) }
    scheduler = appoint(manager, "sam", `{"role":"scheduler"}`)
    expect order(scheduler, List.filled_by(1_200, at => "C{at + 1}").join(" ")).status() == 201
    scene(scheduler)
  })
}

test "a preview's suggestion can be submitted as it is" {
  with_plant(plant => {
    preview = plant.scheduler.post("/previews", advance("s3", 6))
    expect column(preview, "suggestions", "change.to") == "7 8 9"
    expect submit(plant, preview.json_at("suggestions.2.change")).text_at("status") == "applied"
  })
}

test "a preview offers the position behind each frozen stretch" {
  with_long_plant(scheduler => {
    preview = scheduler.post("/previews", advance("C500", 5))
    expect column(preview, "suggestions", "change.to") == "31 41 51 61 101"
    expect column(preview, "suggestions", "impacts.size") == "5 4 3 2 1"
  })
}

test "a swap is offered a way out of a frozen stretch, whichever car is named first" {
  with_long_plant(scheduler => {
    preview = scheduler.post("/previews", each(swap_cars("C500", "C5"), swap_cars("C5", "C500")))
    expect column(preview, "suggestions", "change.car") == "C500 C500 C500 C500 C500"
    expect column(preview, "suggestions", "change.other") == "C31 C41 C51 C61 C101"
  })
}

test "a swap's suggestions keep its first car, and then its second" {
  with_small_plant(frozen_roof: 3, frozen_seats: 0, plant => {
    preview = plant.scheduler.post("/previews", swap_cars("B", "G"))
    expect column(preview, "suggestions", "change.car") == "B G G"
    expect column(preview, "suggestions", "change.other") == "F A D"
    touched = `[{"party":"roof","touches_frozen":true,"worsened":[]}]`
    expect [0, 1, 2].map(at => preview.json_at("suggestions.{at}.impacts"))
      == [touched, touched, "[]"]

    reversed = plant.scheduler.post("/previews", swap_cars("G", "B"))
    expect column(reversed, "suggestions", "change.car") == "G G B"
    expect column(reversed, "suggestions", "change.other") == "A D F"
  })
}

test "a batch is offered other ends, which are judged by the whole batch's net effect" {
  with_small_plant(plant => {
    pulls = [pull("B"), pull("C")]
    preview = plant.scheduler.post("/previews", batch(pulls + [swap_cars("H", "D")]))
    expect column(preview, "impacts", "party") == "roof seats"
    expect preview.int_at("suggestions.size") == 1
    expect preview.json_at("suggestions.0.change") == batch(pulls + [swap_cars("D", "E")])
    expect column(preview, "suggestions.0.impacts", "party") == "seats"

    later = plant.scheduler.post("/previews", batch([pull("D"), reinstate("D", 7)]))
    expect column(later, "impacts", "party") == "roof"
    expect later.int_at("suggestions.size") == 1 and later.json_at("suggestions.0.impacts") == "[]"
    expect later.json_at("suggestions.0.change") == batch([pull("D"), reinstate("D", 8)])
    expect submit(plant, later.json_at("suggestions.0.change")).text_at("status") == "applied"
  })
}

test "the search goes on past an end that would have no effect, and a pull has no other ends" {
  with_small_plant(plant => {
    // Position 4 is nearer, and would put D back where it was.
    preview = plant.scheduler.post("/previews", batch([pull("D"), reinstate("D", 3)]))
    expect column(preview, "suggestions", "change.changes.1.to") == "5"

    pulled = plant.scheduler.post("/previews", batch([advance("G", 2), pull("H")]))
    expect pulled.int_at("impacts.size") == 2 and pulled.json_at("suggestions") == "[]"
  })
}
