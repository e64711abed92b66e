// The tests that run the whole server are in scenes/, with a file for each subject.
import server/scenarios

// Runs a scene on an empty service, whose one account is the admin Ada's.
pub fn with_server(scene: fn()) {
  scenarios.run(main, settings: ["ADMIN_NAME=ada", "ADMIN_PASSWORD=ada password"], scene)
}
