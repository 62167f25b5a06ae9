// These tests run the real server on a simulated network, disk and clock.
import server/scenarios
import ./scenes/helpers/calls { appoint, log_in, represent }
import ./shift

with scenarios

// Runs the real server, with `manager` as its first manager, on a disk that starts with `files`.
pub fn with_server_of(manager: Str, files: [(Str, [u8])], scene: fn()) {
  scenarios.run(
    main,
    settings: ["MANAGER_NAME={manager}", "MANAGER_PASSWORD={manager} password"],
    files: files,
    scene,
  )
}

pub fn with_server(scene: fn()) { with_server_of("meg", [], scene) }

// Kills the server, and starts it on the same data.
pub fn restart(settings: [Text] = []) {
  scenarios.kill()
  scenarios.start(settings)
}

test "through a random shift, the server agrees with the model" (seed: u64) {
  with_server(() => {
    manager = log_in("meg")
    scheduler = appoint(manager, "sam", `{"role":"scheduler"}`)
    shift.work(seed, manager, scheduler, party => represent(manager, party, party))
  })
}
