// These tests run the real server on a simulated network, disk and clock, which starts at 09:00 on
// 2027-03-01.
import server/scenarios { TestClient, anonymous, as_user, kill, start }

with scenarios

fn with_server(scene: fn()) {
  scenarios.run(main, settings: ["ADMIN_NAME=ada", "ADMIN_PASSWORD=ada password"], scene)
}

fn log_in(name: Str) -> TestClient {
  as_user(name)
    .with_login(anonymous().post("/login", "name={name}&password={name}+password", :form))
}

test "a fixture survives a crash, and its id can't be used again" {
  with_server(() => {
    ada = log_in("ada")
    fixture = `{"id":"F1","model":"Spot 700"}`
    expect anonymous().post("/fixtures", fixture).status() == 401
    expect ada.post("/fixtures", fixture).status() == 201
    expect ada.post("/fixtures", `{"id":"F/1","model":"Spot 700"}`).status() == 400

    kill()
    start([])
    expect ada.post("/fixtures", fixture).text_at("error") == "id_taken"
  })
}
