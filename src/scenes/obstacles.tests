// What a preview and a request get for a change that can't be made.
import server/scenarios { Reply }
import ./helpers/calls { advance, batch, launch, pull, reinstate, submit, swap_cars }
import ./helpers/plants { Plant, with_small_plant }
import ./helpers/readings { line_up, refusal }

with scenarios

// What a preview of the change gets, and what a request for it gets.
fn both_replies(plant: Plant, change: Str) -> List<Reply> {
  [plant.scheduler.post("/previews", change), submit(plant, change)]
}

fn expect_nothing_saved(plant: Plant) {
  expect plant.manager.get("/requests").int_at("requests.size") == 0
  expect line_up(plant) == "0: A B C D E F G H []"
}

test "a batch gets the 409 of its first change that can't be made" {
  with_small_plant(plant => {
    for (changes, code, number) in [
      (batch([pull("E"), swap_cars("E", "F"), pull("Z")]), "car_on_hold", 2),
      (batch([pull("E"), swap_cars("E", "Z"), pull("E")]), "unknown_car", 2),
      (batch([pull("E"), pull("F"), reinstate("E", 8)]), "position_past_end", 3),
      (batch([pull("B"), advance("E", 4)]), "position_not_earlier", 2),
      (batch([reinstate("E", 1)]), "car_not_on_hold", 1),
      (batch([reinstate("Z", 1)]), "unknown_car", 1),
    ] {
      for reply in both_replies(plant, changes) {
        expect refusal(reply) == "409 {code}"
          and reply.text_at("message").contains("change {number} ")
      }
    }

    expect_nothing_saved(plant)
  })
}

test "a batch has to have an effect, and 1 to 100 changes of the other kinds" {
  with_small_plant(plant => {
    swap = swap_cars("E", "F")
    for count in [2, 100] {
      for reply in both_replies(plant, batch(List.filled(count, swap))) {
        expect refusal(reply) == "409 no_effect"
      }
    }

    for change in [
      batch([]),
      batch(List.filled(101, swap)),
      batch([batch([swap])]),
      batch([pull("Z"), swap_cars("E", "E")]),
      `{"kind":"batch"}`,
    ] {
      for reply in both_replies(plant, change) { expect reply.status() == 400 }
    }

    expect_nothing_saved(plant)
  })
}

test "a car that was never ordered is blamed first, and otherwise the first car that's at fault" {
  with_small_plant(plant => {
    _ = launch(plant.scheduler, "A")
    _ = submit(plant, pull("H"))
    for (change, code) in [
      (swap_cars("H", "Z"), "unknown_car"),
      (swap_cars("A", "Z"), "unknown_car"),
      (reinstate("Z", 3), "unknown_car"),
      (advance("Z", 1), "unknown_car"),
      (swap_cars("A", "H"), "car_on_line"),
      (swap_cars("H", "A"), "car_on_hold"),
      (reinstate("A", 3), "car_not_on_hold"),
      (batch([swap_cars("H", "A"), pull("Z")]), "car_on_hold"),
    ] {
      for reply in both_replies(plant, change) { expect refusal(reply) == "409 {code}" }
    }

    for reply in both_replies(plant, batch([swap_cars("H", "A"), pull("Z")])) {
      expect reply.text_at("message").contains("change 1 ")
    }
  })
}

test "a 409 says in words what's wrong, and with which of a batch's changes" {
  with_small_plant(plant => {
    for (change, message) in [
      (pull("Z"), "No such car has been ordered."),
      (advance("B", 3), "That change can't be made to the sequence as it is now."),
      (batch([pull("B"), pull("Z")]), "The batch's change 2 names a car that hasn't been ordered."),
      (
        batch([pull("B"), pull("B")]),
        "The batch's change 2 can't be made to the sequence as it would be by then.",
      ),
      (batch([pull("B"), reinstate("B", 2)]), "That would leave the sequence just as it is."),
    ] {
      for reply in both_replies(plant, change) { expect reply.text_at("message") == message }
    }
  })
}
