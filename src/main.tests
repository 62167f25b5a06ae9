// Starts the real server on a simulated network, disk and clock. The tests that do so are in
// scenes/, with a file for each subject, and the helpers that they share are in scenes/helpers/.
import server/scenarios

// Runs the real server, with `manager` as its first manager, on a disk that starts with `files`.
pub fn with_server_of(manager: Str, files: [(Str, [u8])], scene: fn()) {
  scenarios.run(
    main,
    settings: ["MANAGER_NAME={manager}", "MANAGER_PASSWORD={manager} password"],
    files: files,
    scene,
  )
}

pub fn with_server(scene: fn()) { with_server_of("meg", [], scene) }

// Kills the server, and starts it on the same data.
pub fn restart(settings: [Text] = []) {
  scenarios.kill()
  scenarios.start(settings)
}
