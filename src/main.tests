// These tests run the real server on a simulated network, disk and clock.
import tasks
import server/scenarios { Reply, TestClient, anonymous, as_user }

with scenarios

fn with_server(scene: fn()) {
  scenarios.run(main, settings: ["MANAGER_NAME=meg", "MANAGER_PASSWORD=meg password"], scene)
}

fn sign_up(name: Str) -> TestClient {
  as_user(name).with_login(anonymous().post("/join", "name={name}&password={name}+password", :form))
}

fn log_in(name: Str) -> TestClient {
  as_user(name)
    .with_login(anonymous().post("/login", "name={name}&password={name}+password", :form))
}

fn appoint(manager: TestClient, name: Str, role: Str) -> TestClient {
  person = sign_up(name)
  expect manager.put("/people/{name}/role", role).status() == 204
  person
}

// A refusal's status and code, as in "403 no_role".
fn refusal(reply: Reply) -> Text { "{reply.status()} {reply.text_at("error")}" }

test "only a manager gives out roles, and never their own" {
  with_server(() => {
    (meg, sam) = (log_in("meg"), sign_up("sam"))
    expect refusal(sam.put("/people/sam/role", `{"role":"manager"}`)) == "403 no_role"
    expect meg.put("/people/sam/role", `{"role":"scheduler"}`).status() == 204
    expect refusal(sam.put("/people/sam/role", `{"role":"manager"}`)) == "403 not_allowed"
    expect refusal(meg.delete("/people/MEG/role")) == "409 own_role"
    expect meg.delete("/people/nobody/role").status() == 404
    expect meg.delete("/people/sam/role").status() == 204
    expect refusal(sam.delete("/people/meg/role")) == "403 no_role"
  })
}

test "when two managers dismiss each other at once, one stays" {
  with_server(() => {
    meg = log_in("meg")
    pairs = [(copy meg, "max"), (appoint(meg, "max", `{"role":"manager"}`), "meg")]
    statuses = simulate(
      only: [],
      () => tasks.map_index(2, i => pairs[i].0.delete("/people/{pairs[i].1}/role").status()),
    )
    expect statuses.sorted() == [204, 403]
  })
}
