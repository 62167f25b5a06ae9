// Joining, passwords, and the roles that a manager gives out.
import json
import tasks
import server/scenarios { anonymous, as_user }
import ../main { restart, with_server }
import ./helpers/calls { appoint, log_in, sign_up }
import ./helpers/plants { with_plant }
import ./helpers/readings { column, refusal }

with scenarios

test "only a manager gives out roles, and never their own" {
  with_server(() => {
    (meg, sam) = (log_in("meg"), sign_up("sam"))
    expect refusal(sam.put("/people/sam/role", `{"role":"manager"}`)) == "403 no_role"
    expect meg.put("/people/sam/role", `{"role":"scheduler"}`).status() == 204
    expect refusal(sam.put("/people/sam/role", `{"role":"manager"}`)) == "403 not_allowed"
    expect refusal(meg.delete("/people/MEG/role")) == "409 own_role"
    expect meg.delete("/people/nobody/role").status() == 404
    expect meg.delete("/people/sam/role").status() == 204
    expect refusal(sam.delete("/people/meg/role")) == "403 no_role"
  })
}

test "whatever name someone joined with, they can be given a role and lose it" {
  with_server(() => {
    name = each("Jo Bloggs", "Jürgen", "a%2Fb", "sid@seats.example", "rosa@roof")
    login = json.object().put("name", name).put("password", "a long password").finish()
    (meg, person) = (log_in("meg"), as_user(name).with_login(anonymous().post("/join", login)))
    path = "/people/{name.percent_encode()}/role"
    expect meg.put(path, `{"role":"scheduler"}`).status() == 204
    expect person.get("/sequence").status() == 200
    expect meg.delete(path).status() == 204
    expect refusal(person.get("/sequence")) == "403 no_role"
  })
}

test "a manager can list who has which role" {
  with_plant(plant => {
    people = plant.manager.get("/people")
    expect column(people, "people", "name") == "meg sam rosa sid"
    expect people.json_at("people.3.access") == `{"role":"representative","party":"seats"}`
    expect refusal(plant.scheduler.get("/people")) == "403 not_allowed"
  })
}

test "the first manager can replace the password in the server's settings" {
  with_server(() => {
    passwords = `{"password":"meg password","new_password":"a better secret"}`
    expect log_in("meg").post("/password", passwords).status() == 200
    restart()
    expect anonymous().post("/login", `{"name":"meg","password":"meg password"}`).status() == 401
    expect anonymous().post("/login", `{"name":"meg","password":"a better secret"}`).status() == 200
  })
}

test "a new name in the server's settings adds another manager" {
  with_server(() => {
    restart(["MANAGER_NAME=max", "MANAGER_PASSWORD=max password"])
    expect log_in("max").delete("/people/meg/role").status() == 204
    expect refusal(log_in("meg").get("/people")) == "403 no_role"
  })
}

test "when two managers dismiss each other at once, one stays" {
  with_server(() => {
    meg = log_in("meg")
    pairs = [(copy meg, "max"), (appoint(meg, "max", `{"role":"manager"}`), "meg")]
    statuses = simulate(
      only: [],
      () => tasks.map_index(2, i => pairs[i].0.delete("/people/{pairs[i].1}/role").status()),
    )
    expect statuses.sorted() == [204, 403]
  })
}
