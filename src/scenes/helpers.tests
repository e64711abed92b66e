// What the scenes in this folder share. A scene runs the real server on a simulated network, disk
// and clock, which starts at 09:00 on 2027-03-01.
import json
import server/scenarios { Reply, TestClient, anonymous, as_user }

pub fn log_in(name: Str) -> TestClient {
  as_user(name)
    .with_login(anonymous().post("/login", "name={name}&password={name}+password", :form))
}

pub fn add_person(by: TestClient, name: Str, role: Str) -> Reply {
  person = json.object().put("name", name).put("password", "{name} password").put("role", role)
  by.post("/people", person.finish())
}

// Adds a person in this role, and logs them in.
pub fn hire(name: Str, role: Str) -> TestClient {
  expect add_person(log_in("ada"), name, role).status() == 201
  log_in(name)
}
