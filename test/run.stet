// Runs the built server at the largest size that it allows, and then kills and restarts it.
import exec
import json
import settings
import unix
import web

const car_count = 10_000

fn start() -> exec.Child {
  program = settings.program("PROGRAM") else panic("PROGRAM isn't set")
  options = exec.Start {
    output: :pipe,
    error: :inherit,
    settings: [
      exec.EnvVar { name: "MANAGER_NAME", value: "meg" },
      exec.EnvVar { name: "MANAGER_PASSWORD", value: "a long password" },
    ],
    overrides: exec.any_environment(),
  }

  :started(server) = exec.start(program, options) else panic("the server didn't start")
  if Exec.stream(server, :output)?.next() is none { panic("the server didn't start") }
  server
}

// Fails unless the response is a 2xx, and comes within 3 seconds.
fn call(client: web.Client, method: Str, path: Url, body: Str = "") -> json.Doc {
  sent: web.Body = if body.is_empty() { :empty } else { :bytes("application/json", body) }
  started = Clock.monotonic()
  response = client.request(path, web.Request { method, body: sent, max_body: 64 << 20 })
  if Clock.monotonic() - started >= 3s { panic("a call took 3 seconds or more") }
  json.parse(if response.body.is_empty() { "null" } else { response.body.utf8_lossy() })
}

fn sign_in(route: Url, name: Str) -> web.Client {
  url = settings.url("URL") else panic("URL isn't set")
  var client = web.Client { site: web.site(url) }
  login = json.object().put("name", name).put("password", "a long password").finish()
  client.auth = web.bearer_from_secret(call(client, "POST", route, login).at("token").text(), url)
  client
}

// Names are as long as they can be, and differ only at the end, which makes them slow to compare.
fn name(number: Int) -> Text { number.zero_pad(40) }

// No two stretches are equally long, so a preview has to look behind each one.
fn set_up_parties(manager: web.Client) {
  for number in 0..100 {
    limit = json.object().put("option", name(number)).put("at_most", 40).put("in_any", 100).finish()
    station = "\{\"frozen_cars\":{100 + number * 90},\"limits\":[{limit}]\}"
    _ = call(manager, "PUT", "/stations/{name(number)}", station)
    supplier = json.object().put("frozen_cars", 9_011 + number).finish()
    _ = call(manager, "PUT", "/suppliers/{name(100 + number)}", supplier)
  }
}

fn order_cars(scheduler: web.Client, first: Int, count: Size) {
  cars = List.filled_by(count, offset => {
    options = List.filled_by(50, option => name(((first + offset) / 3 * 7 + option) % 100))
    "{json.object().put("id", name(first + offset)).put("options", options).finish()}"
  })

  _ = call(scheduler, "POST", "/cars", `{"cars":[` + cars.join(",") + "]}")
}

fn pull(car: Int) -> Text {
  json.object().put("kind", "pull").put("car", name(car)).finish()
}

fn advance(car: Int, to: Int) -> Text {
  json.object().put("kind", "advance").put("car", name(car)).put("to", to).finish()
}

fn swap_cars(car: Int, other: Int) -> Text {
  json.object().put("kind", "swap").put("car", name(car)).put("other", name(other)).finish()
}

fn batch(changes: [Text]) -> Text { `{"kind":"batch","changes":[` + changes.join(",") + "]}" }

// A batch of 100 changes. All but the last name cars near the end, which take the longest to find.
fn batch_ending(last: Text) -> Text {
  swaps = List.filled_by(99, at => swap_cars(9_500 + 2 * at, 9_501 + 2 * at))
  batch(swaps + [last])
}

fn check_preview(scheduler: web.Client, change: Str) {
  preview = call(scheduler, "POST", "/previews", change)
  if preview.at("impacts").items().count() != 199 { panic("a party wasn't asked") }
}

fn submit(scheduler: web.Client, change: Str) -> json.Doc {
  call(scheduler, "POST", "/requests", `{"change":` + change + "}")
}

fn open_ids(scheduler: web.Client) -> List<Text> {
  var ids = List<Text>(), from = ""
  loop {
    page = call(scheduler, "GET", "/requests?status=open&from={from}")
    for request in page.at("requests").items() { ids.push(request.at("id").text()) }
    from = page.at("next").opt_text() else return ids
  }
}

// Puts 100 batches in place of the open requests, and has each kind of write review them again.
fn check_batches(manager: web.Client, scheduler: web.Client) {
  for number, id in open_ids(scheduler) {
    _ = call(scheduler, "POST", "/requests/{id}/withdraw")
    _ = submit(scheduler, batch_ending(advance(car_count - number, 50)))
  }

  _ = call(scheduler, "POST", "/line", json.object().put("car", name(2)).finish())
  order_cars(scheduler, car_count + 2, 1)
  _ = call(manager, "PUT", "/suppliers/{name(101)}", `{"frozen_cars":9000}`)
  for last in [advance(car_count, 50), swap_cars(50, car_count), swap_cars(30, 60)] {
    check_preview(scheduler, batch_ending(last))
  }

  // The last consent applies this, which gives every open batch new moves.
  _ = call(scheduler, "POST", "/requests/{open_ids(scheduler)[0]}/withdraw")
  give_every_consent(manager, submit(scheduler, batch_ending(pull(20))))
  if open_ids(scheduler).size != 99 { panic("a batch wasn't applied, or another has lapsed") }
}

fn give_every_consent(manager: web.Client, request: json.Doc) {
  (id, representative) = (request.at("id").text(), sign_in("/login", "sid"))
  for party in request.at("waiting_for").items() {
    role = json.object().put("role", "representative").put("party", party.text()).finish()
    _ = call(manager, "PUT", "/people/sid/role", role)
    _ = call(representative, "POST", "/requests/{id}/answer", `{"revision":1,"decision":"consent"}`)
  }
}

// Twice asks for 99 advances into every stretch, and a swap. Call this with 2 cars on the line.
fn check_stretches(manager: web.Client, scheduler: web.Client) {
  _ = call(scheduler, "POST", "/requests/{open_ids(scheduler)[0]}/withdraw")
  change = batch(List.filled_by(99, at => advance(9_300 + at, 10)) + [swap_cars(9_400, 9_401)])
  repeat = submit(scheduler, change).at("id").text()
  give_every_consent(manager, submit(scheduler, change))
  if call(scheduler, "GET", "/requests/{repeat}").at("lapsed_because").text() != "already_made" {
    panic("a repeated batch lapsed for the wrong reason")
  }

  // This supplier has 9,110 frozen cars.
  page = call(scheduler, "GET", "/parties/{name(199)}/notices?after=2")
  notice = page.at("notices").item(0)
  if notice.at("entered").items().count() != 99 or notice.at("frozen_through").int() != 9_211 {
    panic("a stretch didn't grow by 99 cars")
  }
}

// Call this while 99 batches are open, each of which names car 9,500.
fn check_lookups(scheduler: web.Client) {
  named = call(scheduler, "GET", "/cars/{name(9_500)}")
  if named.at("open_requests").items().count() != 99 { panic("an open batch isn't listed") }
  launched = call(scheduler, "GET", "/cars/{name(2)}")
  if launched.at("position").int() != 2 { panic("a launched car isn't found") }
  pulled_by = call(scheduler, "GET", "/cars/{name(20)}").at("pulled_by").at("request").text()
  if call(scheduler, "GET", "/requests/{pulled_by}").at("version").int() != 2 {
    panic("a held car names the wrong request")
  }
}

fn main() {
  var server = start()
  (manager, scheduler) = (sign_in("/login", "meg"), sign_in("/join", "sam"))
  _ = call(manager, "PUT", "/people/sam/role", `{"role":"scheduler"}`)
  _ = sign_in("/join", "sid")
  set_up_parties(manager)
  for first in 1..=car_count by 1_000 { order_cars(scheduler, first, 1_000) }

  // Each of these asks all 200 parties, and is reviewed again by each of the writes that follow.
  for number in 0..100 { _ = submit(scheduler, advance(car_count - number, 50)) }
  _ = call(scheduler, "POST", "/line", json.object().put("car", name(1)).finish())
  order_cars(scheduler, car_count + 1, 1)
  _ = call(manager, "PUT", "/suppliers/{name(100)}", `{"frozen_cars":0}`)
  pulled = submit(scheduler, pull(car_count + 1))
  if pulled.at("status").text() != "applied" { panic("a harmless change wasn't applied") }

  check_preview(scheduler, advance(car_count, 50))
  check_preview(scheduler, swap_cars(50, car_count))
  check_preview(scheduler, swap_cars(30, 60))  // Every stretch covers both, which is the most work.
  _ = call(scheduler, "GET", "/spacing")
  _ = call(scheduler, "GET", "/parties")
  check_batches(manager, scheduler)

  _ = exec.stop(server, :kill, 0s)
  server = start()
  sequence = call(scheduler, "GET", "/sequence?from=1&limit={car_count}")
  if sequence.at("cars").items().count() != car_count { panic("a car is lost") }
  if sequence.at("on_hold").item(0).text() != name(car_count + 1) { panic("the change is lost") }
  if sequence.at("on_hold").item(1).text() != name(20) { panic("the batch is lost") }
  open = call(scheduler, "GET", "/requests?status=open&limit=200")
  if open.at("requests").item(0).at("waiting_for").items().count() != 199 {
    panic("a request is lost")
  }

  check_lookups(scheduler)
  check_stretches(manager, scheduler)

  // On Windows, :term is a kill.
  stopped = exec.stop(server, :term, 10s)
  if stopped is not :exited(0) and Process.system() is not :windows {
    panic("the server didn't stop cleanly")
  }
}
