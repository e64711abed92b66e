// Registering fixtures and parts, and listing them.
import server/scenarios { anonymous, kill, start }
import ../main { with_server }
import ./helpers { add_fixture, add_part, hire, log_in }

with scenarios

test "a fixture survives a crash, and its id can't be used again" {
  with_server(() => {
    ada = log_in("ada")
    fixture = `{"id":"F1","model":"Spot 700"}`
    expect anonymous().post("/fixtures", fixture).status() == 401
    expect ada.post("/fixtures", fixture).status() == 201
    expect ada.post("/fixtures", `{"id":"F/1","model":"Spot 700"}`).status() == 400

    kill()
    start([])
    expect ada.post("/fixtures", fixture).text_at("error") == "id_taken"
  })
}

test "the warehouse registers a part, and only a manager corrects it" {
  with_server(() => {
    (mo, wes) = (hire("mo", "manager"), hire("wes", "warehouse"))
    add_part(wes, "L1", "lamp", life: 7_500)
    expect wes.post("/parts", `{"id":"L1","kind":"fan","life_hours":9}`).status() == 409
    expect wes.post("/parts", `{"id":"L2","kind":"lamp"}`).status() == 400

    correction = `{"life_hours":750,"prior_hours":12.5}`
    expect wes.put("/parts/L1", correction).status() == 403
    expect mo.put("/parts/L2", correction).status() == 404
    expect mo.put("/parts/L1", correction).status() == 200
    expect wes.get("/parts").json_at("items")
      == `[{"id":"L1","kind":"lamp","life_hours":750.00,"prior_hours":12.50}]`
  })
}

test "fixtures are listed a page at a time" {
  with_server(() => {
    ada = log_in("ada")
    for id in ["F3", "F1", "F2"] { add_fixture(ada, id) }
    first = ada.get("/fixtures?limit=2")
    expect first.int_at("items.size") == 2 and first.text_at("items.1.id") == "F2"
    expect ada.get("/fixtures?from={first.text_at("next")}").text_at("items.0.id") == "F3"
  })
}
