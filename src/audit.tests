import random
import ./model { lone_sunroof, Model, random_plant }

fn audited(model: Model, cars: [CarId]) -> List<Impact> {
  disturbances(model.state(), Model { ..model, cars }.state())
}

test "on a long line, the audit agrees with the model" (seed: u64) {
  var rng = random.new(seed)
  model = random_plant(edit rng)
  for _ in 0..4 {
    change = model.random_change(edit rng)
    if model.after(change) is some(after) { expect audited(model, after) == model.impacts(after) }
  }
}

test "the audit's window of 100 reaches back 99 cars onto the line, and no further" {
  (on_line, back) = (each(100, 101, 250), each(98, 99, 100))
  model = lone_sunroof(on_line, back)
  var cars = copy model.cars
  cars.swap(on_line, on_line + 100)
  expect audited(model, cars).sum(impact => impact.worsened[0].added_violations) == 100 - back
}
