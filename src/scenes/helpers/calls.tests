// What people do in a scene: signing up, setting up parties, ordering, asking and answering.
import json
import server/scenarios { anonymous, as_user, Reply, TestClient }
import ./plants { Plant }

pub fn sign_up(name: Str) -> TestClient {
  as_user(name).with_login(anonymous().post("/join", "name={name}&password={name}+password", :form))
}

pub fn log_in(name: Str) -> TestClient {
  as_user(name)
    .with_login(anonymous().post("/login", "name={name}&password={name}+password", :form))
}

pub fn appoint(manager: TestClient, name: Str, role: Str) -> TestClient {
  person = sign_up(name)
  expect manager.put("/people/{name}/role", role).status() == 204
  person
}

pub fn represent(manager: TestClient, name: Str, party: Str) -> TestClient {
  appoint(manager, name, json.object().put("role", "representative").put("party", party).finish())
}

pub fn freeze(manager: TestClient, supplier: Str, frozen_cars: Int) {
  body = json.object().put("frozen_cars", frozen_cars).finish()
  expect manager.put("/suppliers/{supplier}", body).status() == 204
}

// Gives the roof station a limit of one in any two for each of these options.
pub fn limit_roof(manager: TestClient, options: Str, frozen_cars: Int = 0) {
  limits = options.words().map(
    option => "{json.object().put("option", option).put("at_most", 1).put("in_any", 2).finish()}"
  )
  roof = "\{\"frozen_cars\":{frozen_cars},\"limits\":[{limits.join(",")}]\}"
  expect manager.put("/stations/roof", roof).status() == 204
}

// Orders a car for each word. Those whose ids begin with "s" have a sunroof.
pub fn order(scheduler: TestClient, ids: Str) -> Reply {
  order_with(scheduler, ids, ["sunroof"], id => id.starts_with("s"))
}

pub fn order_with(
  scheduler: TestClient,
  ids: Str,
  extras: [Str],
  has_extras: fn(Str) -> Bool,
) -> Reply {
  cars = ids.words().map(id => {
    options: List<Text> = if has_extras(id) { extras.map(extra => "{extra}") } else { [] }
    "{json.object().put("id", id).put("options", options).finish()}"
  })

  scheduler.post("/cars", `{"cars":[` + cars.join(",") + "]}")
}

pub fn launch(scheduler: TestClient, car: Str) -> Reply {
  scheduler.post("/line", json.object().put("car", car).finish())
}

pub fn pull(car: Str) -> Text { json.object().put("kind", "pull").put("car", car).finish() }

pub fn advance(car: Str, to: Int) -> Text {
  json.object().put("kind", "advance").put("car", car).put("to", to).finish()
}

pub fn swap_cars(car: Str, other: Str) -> Text {
  json.object().put("kind", "swap").put("car", car).put("other", other).finish()
}

pub fn reinstate(car: Str, to: Int) -> Text {
  json.object().put("kind", "reinstate").put("car", car).put("to", to).finish()
}

pub fn batch(changes: [Text]) -> Text { `{"kind":"batch","changes":[` + changes.join(",") + "]}" }

pub fn submit(plant: Plant, change: Str, comment: Str? = none) -> Reply {
  submit_as(plant.scheduler, change, comment)
}

pub fn submit_as(client: TestClient, change: Str, comment: Str? = none) -> Reply {
  remark = comment.map(text => `,"comment":` + json.quote(text)) else ""
  client.post("/requests", `{"change":` + change + remark + "}")
}

pub fn path_of(request: Reply) -> Text { "/requests/{request.text_at("id")}" }

// Answers the revision that `request` shows.
pub fn answer(client: TestClient, request: Reply, decision: Str) -> Reply {
  body = json.object().put("revision", request.int_at("revision")).put("decision", decision)
  client.post("{path_of(request)}/answer", body.finish())
}

pub fn override(client: TestClient, request: Reply, station: Str) -> Reply {
  body = json.object()
    .put("revision", request.int_at("revision"))
    .put("station", station)
    .put("comment", "rush order")
  client.post("{path_of(request)}/override", body.finish())
}

pub fn make_with_consent(plant: Plant, change: Str) {
  expect answer(plant.seats, submit(plant, change), "consent").text_at("status") == "applied"
}
