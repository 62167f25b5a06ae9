// What a scene reads back from the server, mostly as a short text that's easy to compare.
import json
import server/scenarios { Reply, TestClient }
import ./calls { path_of }
import ./plants { Plant }

// A refusal's status and code, as in "403 no_role".
pub fn refusal(reply: Reply) -> Text { "{reply.status()} {reply.text_at("error")}" }

// One field of each item of a reply's list, joined by spaces.
pub fn column(reply: Reply, list: Str, field: Str) -> Text {
  List.filled_by(reply.int_at("{list}.size"), i => reply.text_at("{list}.{i}.{field}")).join(" ")
}

pub fn whole_sequence(client: TestClient) -> Text {
  column(client.get("/sequence?from=1"), "cars", "car")
}

// The version, the sequence and the hold.
pub fn line_up(plant: Plant) -> Text {
  page = plant.scheduler.get("/sequence?from=1")
  "{page.int_at("version")}: {column(page, "cars", "car")} {page.json_at("on_hold")}"
}

// Each party's `frozen_through`, in the order of their names.
pub fn frozen_through(plant: Plant) -> Text {
  parties = plant.scheduler.get("/parties")
  List
    .filled_by(parties.int_at("parties.size"), at => parties.json_at("parties.{at}.frozen_through"))
    .join(" ")
}

pub fn reread(plant: Plant, request: Reply) -> Reply { plant.scheduler.get(path_of(request)) }

// A request's status, its revision and whom it's waiting for.
pub fn progress(request: Reply) -> Text {
  "{request.text_at("status")} {request.int_at("revision")} {request.json_at("waiting_for")}"
}

// As in "B 2>null, D 4>3".
pub fn moves_in(reply: Reply, list: Str = "moves") -> Text {
  List
    .filled_by(reply.int_at("{list}.size"), at => {
      move = "{list}.{at}"
      "{reply.text_at("{move}.car")} {reply.json_at("{move}.from")}>{reply.json_at("{move}.to")}"
    })
    .join(", ")
}

pub fn notices_of(plant: Plant, party: Str) -> Reply {
  plant.manager.get("/parties/{party}/notices")
}

// The `entered` and the `frozen_through` of a party's latest notice.
pub fn stretch_notice(plant: Plant, party: Str) -> Text {
  notices = notices_of(plant, party)
  last = "notices.{notices.int_at("notices.size") - 1}"
  "{notices.json_at("{last}.entered")} {notices.json_at("{last}.frozen_through")}"
}

pub fn reason(request: Reply, comment: Str) -> Text {
  json.object().put("request", request.text_at("id")).put("comment", comment).finish()
}
