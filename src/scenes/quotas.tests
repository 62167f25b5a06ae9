// Going over a quota. test/run.stet runs the largest plant that's allowed.
import server/scenarios
import ./helpers/calls { order, pull, submit }
import ./helpers/plants { with_plant }
import ./helpers/readings { refusal }

with scenarios

test "a write that would go over a quota is refused" {
  with_plant(plant => {
    cars = List.filled_by(10_000 - 12, number => "{number}")
    for _ in 0..100 { expect submit(plant, pull("a")).status() == 201 }
    expect refusal(submit(plant, pull("a"))) == "409 too_many_requests"
    expect submit(plant, pull("i")).text_at("status") == "applied"
    expect refusal(order(plant.scheduler, cars.join(" ") + " extra")) == "409 too_many_cars"

    limits =
      List.filled_by(100, at => `{"option":"rails","at_most":0,"in_any":` + "{at + 1}\}").join(",")
    station = `{"frozen_cars":0,"limits":[` + limits + "]}"
    expect refusal(plant.manager.put("/stations/trim", station)) == "409 plant_too_large"
    expect plant.manager.get("/parties").int_at("parties.size") == 2
  })
}
