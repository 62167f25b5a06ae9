// Requests that lapse because another has made the same change.
import server/scenarios
import ./helpers/calls {
  advance, answer, batch, make_with_consent, path_of, pull, reinstate, submit, swap_cars,
}
import ./helpers/plants { with_small_plant }
import ./helpers/readings { progress, refusal, reread, whole_sequence }

with scenarios

test "a swap that's asked for twice is made once, unless it's asked for again afterwards" {
  with_small_plant(plant => {
    (first, second) = (submit(plant, swap_cars("B", "C")), submit(plant, swap_cars("C", "B")))
    _ = answer(plant.seats, first, "consent")
    lapsed = plant.seats.get(path_of(second))
    expect progress(lapsed) == "lapsed 1 []" and lapsed.text_at("lapsed_because") == "already_made"
    expect refusal(answer(plant.seats, lapsed, "consent")) == "409 closed"
    expect whole_sequence(plant.seats) == "A C B D E F G H"
    expect submit(plant, swap_cars("B", "C")).text_at("status") == "open"
  })
}

test "a batch is already made only by the same changes, in the same order" {
  with_small_plant(plant => {
    (near, far) = (swap_cars("B", "C"), swap_cars("E", "F"))
    same = submit(plant, batch([swap_cars("C", "B"), far]))
    others =
      [near, batch([far, near]), batch([near, far, pull("H")])].map(change => submit(plant, change))
    make_with_consent(plant, batch([near, far]))
    lapsed = reread(plant, same)
    expect lapsed.text_at("lapsed_because") == "already_made"
      and not lapsed.contains("lapsed_change")
    expect others.all(other => reread(plant, other).text_at("status") == "open")

    make_with_consent(plant, batch([near]))
    expect reread(plant, others[0]).text_at("lapsed_because") == "already_made"
  })
}

test "a repeated request that can no longer be made lapses for that reason" {
  with_small_plant(plant => {
    (change, obstacle) = each(
      (pull("C"), "car_on_hold"),
      (advance("H", 2), "position_not_earlier"),
      (batch([pull("B"), reinstate("B", 3)]), "no_effect"),
    )
    second = submit(plant, change)
    make_with_consent(plant, change)
    expect reread(plant, second).text_at("lapsed_because") == obstacle
  })
}

test "a batch of one change is already made by that change alone" {
  with_small_plant(plant => {
    first = submit(plant, batch([swap_cars("B", "C")]))
    make_with_consent(plant, swap_cars("C", "B"))
    lapsed = reread(plant, first)
    expect lapsed.text_at("status") == "lapsed" and not lapsed.contains("lapsed_change")
    expect lapsed.text_at("lapsed_because") == "already_made"
    expect whole_sequence(plant.seats) == "A C B D E F G H"
  })
}
