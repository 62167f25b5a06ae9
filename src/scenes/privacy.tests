// What a party can't find out. Each test runs twice, with a secret that differs, and compares
// every response.
import server/scenarios { anonymous }
import server/two_worlds
import ../main { with_server }
import ./helpers/calls { answer, path_of, pull, sign_up, submit, swap_cars }
import ./helpers/plants { set_up_plant }

with scenarios

test "a party can't tell that there's a request that doesn't ask it" {
  set_time_limit(120s)
  two_worlds.run(with_server, worlds => {
    plant = set_up_plant()
    _ = submit(plant, pull("a"))
    outsiders = [plant.roof, sign_up("stranger"), anonymous()]
    hidden = worlds.secretly(owner: plant.seats, outsiders, () => submit(plant, pull("c")))
    _ = submit(plant, swap_cars("a", "b"))
    _ = answer(plant.roof, hidden, "consent")
    for client in outsiders {
      _ = client.post("/password", `{"password":"a wrong guess","new_password":"a better secret"}`)
    }

    worlds.also_get(["/requests?limit=1", "/requests?limit=2", "/requests?status=open&limit=1"])
    worlds.also_get(["/cars/a", "/cars/c"])
  })
}

test "a party can't tell why a car was pulled by a request that didn't ask it" {
  set_time_limit(120s)
  two_worlds.run(with_server, worlds => {
    plant = set_up_plant()
    hidden = worlds.secretly_either(
      owner: plant.scheduler,
      outsiders: [plant.seats],
      () => submit(plant, pull("i"), "Paint defect"),
      () => submit(plant, pull("i"), "Unpaid order"),
    )
    _ = plant.seats.post("{path_of(hidden)}/apply", "")
    _ = plant.seats.post(
      "/password",
      `{"password":"a wrong guess","new_password":"a better secret"}`,
    )
    worlds.also_get(["/cars/i"])
  })
}
