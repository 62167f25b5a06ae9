// Whom a change disturbs.
import server/scenarios
import ./helpers/calls { advance, answer, launch, order, pull, submit, swap_cars }
import ./helpers/plants { Plant, with_plant }
import ./helpers/readings { column, refusal, whole_sequence }

with scenarios

fn disturbed(plant: Plant, change: Str) -> Text {
  column(plant.scheduler.post("/previews", change), "impacts", "party")
}

test "a frozen stretch covers exactly its cars, and moves on with the line" {
  with_plant(plant => {
    expect disturbed(plant, swap_cars("b", "a")) == "roof seats"
    expect disturbed(plant, pull("c")) == "seats"
    expect disturbed(plant, pull("s1")) == ""
    _ = launch(plant.scheduler, "a")
    expect disturbed(plant, pull("s1")) == "seats"
    expect refusal(plant.scheduler.post("/previews", pull("a"))) == "409 car_on_line"
    expect refusal(plant.scheduler.post("/previews", pull("z"))) == "409 unknown_car"
  })
}

test "spacing counts the cars that are already on the line" {
  with_plant(Plant { scheduler, .. } => {
    for car in "a b c s1 s2".words() { _ = launch(scheduler, car) }
    preview = scheduler.post("/previews", advance("s3", 7))
    expect preview.json_at("moves") == `[{"car":"s3","from":10,"to":7}]`
    expect preview.json_at("impacts.0.touches_frozen") == "false"
    expect preview.int_at("impacts.0.worsened.0.added_violations") == 2
  })
}

test "a station is asked only if its spacing gets worse, as when a plain car is pulled" {
  with_plant(plant => {
    _ = order(plant.scheduler, "s4 s5")
    expect plant.roof.get("/spacing").int_at("limits.0.violations") == 1
    expect disturbed(plant, pull("h")) == "roof"
    expect disturbed(plant, swap_cars("h", "i")) == ""
    expect disturbed(plant, pull("s4")) == ""
  })
}

test "a window of 100 protects its station from a car that was launched 99 places ago" {
  with_plant(plant => {
    roof = `{"frozen_cars":0,"limits":[{"option":"sunroof","at_most":1,"in_any":100}]}`
    _ = plant.manager.put("/stations/roof", roof)
    _ = plant.manager.put("/suppliers/seats", `{"frozen_cars":0}`)
    _ = order(plant.scheduler, List.filled_by(97, number => "{number}").join(" ") + " s4")
    for car in whole_sequence(plant.scheduler).words().list()[..108] {
      _ = launch(plant.scheduler, car)
    }

    // "s3" is at position 10.
    request = submit(plant, advance("s4", 109))
    expect request.int_at("asks.0.worsened.0.added_violations") == 1
    expect answer(plant.roof, request, "consent").text_at("status") == "applied"
  })
}
