// The tests in scenes/ run the real server on a simulated network, disk and clock. Each file there
// has one subject.
import server/scenarios

pub fn with_server(scene: fn()) {
  scenarios.run(main, settings: ["ADMIN_NAME=admin", "ADMIN_PASSWORD=admin password"], scene)
}
