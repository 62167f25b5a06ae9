// Ordering cars, launching them and reading the sequence.
import server/scenarios
import ../main { with_server }
import ./helpers/calls { appoint, launch, log_in, order, pull, submit }
import ./helpers/plants { with_small_plant }
import ./helpers/readings { column, refusal, whole_sequence }

with scenarios

test "a car is ordered once, and an order is taken whole or not at all" {
  with_server(() => {
    sam = appoint(log_in("meg"), "sam", `{"role":"scheduler"}`)
    expect whole_sequence(sam) == ""
    expect order(sam, "a b").status() == 201
    expect refusal(order(sam, each("c a", "c c"))) == "409 already_ordered"
    expect order(sam, "").status() == 400
    expect order(sam, "c s1").body == `{"first_position":3,"last_position":4}`
    expect whole_sequence(sam) == "a b c s1"
  })
}

test "cars go on the line in order, and keep their positions" {
  with_server(() => {
    sam = appoint(log_in("meg"), "sam", `{"role":"scheduler"}`)
    expect refusal(launch(sam, "a")) == "409 not_next"
    _ = order(sam, "s1 b c")
    expect launch(sam, "s1").body == `{"position":1,"car":"s1","options":["sunroof"]}`
    expect refusal(launch(sam, each("s1", "c"))) == "409 not_next"
    expect column(sam.get("/sequence"), "cars", "position") == "2 3"

    page = sam.get("/sequence?from=1&limit=2")
    expect column(page, "cars", "car") == "s1 b" and page.int_at("next") == 3
    expect sam.get("/sequence?from={Int.max_value()}").int_at("cars.size") == 0
  })
}

test "a page begins at the next car to be launched, unless it's asked to begin elsewhere" {
  with_small_plant(plant => {
    for car in ["A", "B"] { _ = launch(plant.scheduler, car) }
    _ = submit(plant, pull("H"))
    for (query, cars, next) in [
      ("limit=2", "C D", "5"),
      ("from=2&limit=3", "B C D", "5"),
      ("from=5&limit=3", "E F G", "null"),
      ("from=8", "", "null"),
    ] {
      page = plant.scheduler.get("/sequence?{query}")
      expect column(page, "cars", "car") == cars and page.json_at("next") == next
      expect page.int_at("on_line") == 2 and page.json_at("on_hold") == `["H"]`
    }
  })
}
