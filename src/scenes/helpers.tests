// What the scenes in this folder share. A scene runs the real server on a simulated network, disk
// and clock, which starts at 09:00 on 2027-03-01.
import json
import time
import server/scenarios { Reply, TestClient, anonymous, as_user, checkpoint, move_clock }
import ../main { with_server }

pub fn log_in(name: Str) -> TestClient {
  as_user(name)
    .with_login(anonymous().post("/login", "name={name}&password={name}+password", :form))
}

pub fn add_person(by: TestClient, name: Str, role: Str) -> Reply {
  person = json.object().put("name", name).put("password", "{name} password").put("role", role)
  by.post("/people", person.finish())
}

// Adds a person in this role, and logs them in.
pub fn hire(name: Str, role: Str) -> TestClient {
  expect add_person(log_in("ada"), name, role).status() == 201
  log_in(name)
}

// Lets a test write JSON with single quotes, and with < and > for braces.
pub fn body(text: Str) -> Text { text.replace("'", "\"").replace("<", "\{").replace(">", "}") }

// The start of this hour, on this day of June 2026.
pub fn june(day: Int, hour: Int = 0) -> Text {
  "2026-06-{day.zero_pad(2)}T{hour.zero_pad(2)}:00:00.000Z"
}

// Sets the server's clock, which is then a moment past this time. It logs Ada in again, since a
// session isn't good before it began.
pub fn set_clock(at: Str) -> TestClient {
  wanted = time.parse(at) else panic("a test gives a real time")
  move_clock(Duration.from_ms(wanted.ms() - checkpoint().at))
  log_in("ada")
}

// A reply's status, and its code if it's a refusal, as in "201" or "409 not_out".
pub fn outcome(reply: Reply) -> Text {
  if reply.status() < 400 {
    "{reply.status()}"
  } else {
    "{reply.status()} {reply.text_at("error")}"
  }
}

pub fn expect_saved(reply: Reply) { expect outcome(reply) == "201" }

pub fn expect_withdrawn(reply: Reply) { expect outcome(reply) == "204" }

pub fn add_fixture(by: TestClient, id: Str) {
  expect_saved(by.post("/fixtures", body("<'id':'{id}','model':'Spot 700'>")))
}

pub fn add_part(by: TestClient, id: Str, kind: Str, life: Int = 750, prior: Int = 0) {
  part = body("<'id':'{id}','kind':'{kind}','life_hours':{life},'prior_hours':{prior}>")
  expect_saved(by.post("/parts", part))
}

pub fn add_rental(by: TestClient, id: Str) {
  expect_saved(by.post("/rentals", body("<'id':'{id}','customer':'Opera North'>")))
}

// Registers the fixtures F and G, the rentals R and S, the lamps L, L2 and L3, the modules M and
// M2, and the fan N. The parts are all new. A test that needs a used lamp adds one, and names it
// for its prior hours, as in L500. The scene is given Ada, who's an admin, and Wes, who works in
// the warehouse.
pub fn with_stock(scene: fn(TestClient, TestClient)) {
  with_server(() => {
    ada = log_in("ada")
    expect_saved(add_person(ada, "wes", "warehouse"))
    wes = log_in("wes")
    for id in ["F", "G"] { add_fixture(wes, id) }
    for id in ["R", "S"] { add_rental(wes, id) }
    for id in ["L", "L2", "L3"] { add_part(wes, id, "lamp", life: 750) }
    for id in ["M", "M2"] { add_part(wes, id, "module", life: 20_000) }
    add_part(wes, "N", "fan", life: 20_000)
    scene(ada, wes)
  })
}

// The same stock, with the clock set to this time. The scene is given Ada.
pub fn with_stock_at(now: Str, scene: fn(TestClient)) {
  with_stock((_, _) => scene(set_clock(now)))
}
