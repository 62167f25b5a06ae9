// The two plants that most scenes begin in.
import server/scenarios { TestClient }
import ../../main { with_server }
import ./calls { appoint, freeze, limit_roof, log_in, order, order_with, represent }

pub data Plant { manager: TestClient, scheduler: TestClient, roof: TestClient, seats: TestClient }

pub fn with_plant(scene: fn(Plant)) { with_server(() => scene(set_up_plant())) }

// The roof station freezes one car, and takes two sunroofs in any five. The supplier of seats
// freezes three cars.
pub fn set_up_plant() -> Plant {
  manager = log_in("meg")
  roof = `{"frozen_cars":1,"limits":[{"option":"sunroof","at_most":2,"in_any":5}]}`
  expect manager.put("/stations/roof", roof).status() == 204
  freeze(manager, "seats", 3)
  plant = staffed(manager)
  expect order(plant.scheduler, "a b c s1 s2 d e f g s3 h i").status() == 201
  plant
}

// Of the cars A to H, A, D and G have the `extras`. The roof station takes one sunroof in any two.
pub fn with_small_plant(
  frozen_roof: Int = 0,
  frozen_seats: Int = 3,
  extras: [Str] = ["sunroof"],
  scene: fn(Plant),
) {
  with_server(() => {
    manager = log_in("meg")
    limit_roof(manager, "sunroof", frozen_roof)
    freeze(manager, "seats", frozen_seats)
    plant = staffed(manager)
    ordered = order_with(plant.scheduler, "A B C D E F G H", extras, id => id is "A" | "D" | "G")
    expect ordered.status() == 201
    scene(plant)
  })
}

// Appoints the plant's other people. Its parties must have been set up.
fn staffed(manager: TestClient) -> Plant {
  Plant {
    manager,
    scheduler: appoint(manager, "sam", `{"role":"scheduler"}`),
    roof: represent(manager, "rosa", "roof"),
    seats: represent(manager, "sid", "seats"),
  }
}
