import random
import ./change { Change, Placement }
import ./judgment { Judgment }
import ./model { alone, lone_sunroof, Model, random_plant }

fn surveyed(model: Model, change: Change) -> List<Impact> {
  Judgment(Survey(model.state()), change).impacts
}

test "on a long line, the impacts agree with the model" (seed: u64) {
  var rng = random.new(seed)
  model = random_plant(edit rng)
  for _ in 0..4 {
    change = model.random_change(edit rng)
    if model.after(change) is some(after) { expect surveyed(model, change) == model.impacts(after) }
  }
}

test "after earlier changes, the impacts are those of the net effect" (seed: u64) {
  var rng = random.new(seed)
  model = random_plant(edit rng)
  survey = Survey(model.state())
  var midway = copy model, draft = copy survey.draft
  for _ in 0..8 {
    single = midway.random_single(edit rng)
    midway.cars = midway.after(alone(single)) else continue
    step = single.step(draft)
    expect survey.on(draft).impacts(step) == model.impacts(midway.cars)
    draft = draft.after(step)
  }
}

test "a window of 100 reaches back 99 cars onto the line, and no further" {
  (on_line, back) = (each(100, 101, 250), each(98, 99, 100))
  model = lone_sunroof(on_line, back)
  impacts = surveyed(model, :advance(Placement { car: model.cars[on_line + 100], to: on_line + 1 }))
  expect impacts.sum(impact => impact.worsened[0].added_violations) == 100 - back
}
