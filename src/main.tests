// These tests run the real server on a simulated network, disk and clock, which starts at 09:00 on
// 2027-03-01.
import json
import server/scenarios { Reply, TestClient, anonymous, as_user, kill, start }

with scenarios

fn with_server(scene: fn()) {
  scenarios.run(main, settings: ["ADMIN_NAME=ada", "ADMIN_PASSWORD=ada password"], scene)
}

fn log_in(name: Str) -> TestClient {
  as_user(name)
    .with_login(anonymous().post("/login", "name={name}&password={name}+password", :form))
}

fn add_person(by: TestClient, name: Str, role: Str) -> Reply {
  person = json.object().put("name", name).put("password", "{name} password").put("role", role)
  by.post("/people", person.finish())
}

// Adds a person in this role, and logs them in.
fn hire(name: Str, role: Str) -> TestClient {
  expect add_person(log_in("ada"), name, role).status() == 201
  log_in(name)
}

test "managers add and remove the people below them" {
  with_server(() => {
    (mo, wes) = (hire("mo", "manager"), hire("wes", "warehouse"))
    expect add_person(wes, "wil", "warehouse").status() == 403
    expect add_person(mo, "al", "admin").status() == 403
    expect wes.get("/people").status() == 403
    expect mo.get("/people").int_at("items.size") == 3
    cursor = mo.get("/people?limit=2").text_at("next")
    expect mo.get("/people?from={cursor}").int_at("items.size") == 1

    peer = add_person(mo, "mia", "manager").text_at("id")
    expect mo.delete("/people/{peer}").status() == 403

    id = add_person(mo, "wil", "warehouse").text_at("id")
    wil = log_in("wil")
    expect mo.delete("/people/{id}").status() == 204
    expect wil.post("/fixtures", `{"id":"F1","model":"Spot 700"}`).status() == 401
  })
}

test "a new password replaces the one that the manager chose" {
  with_server(() => {
    change = `{"old_password":"wes password","new_password":"only wes knows"}`
    expect hire("wes", "warehouse").put("/password", change).status() == 200
    expect anonymous().post("/login", `{"name":"wes","password":"wes password"}`).status() == 401
    expect anonymous().post("/login", `{"name":"wes","password":"only wes knows"}`).status() == 200
  })
}

test "a fixture survives a crash, and its id can't be used again" {
  with_server(() => {
    ada = log_in("ada")
    fixture = `{"id":"F1","model":"Spot 700"}`
    expect anonymous().post("/fixtures", fixture).status() == 401
    expect ada.post("/fixtures", fixture).status() == 201
    expect ada.post("/fixtures", `{"id":"F/1","model":"Spot 700"}`).status() == 400

    kill()
    start([])
    expect ada.post("/fixtures", fixture).text_at("error") == "id_taken"
  })
}
