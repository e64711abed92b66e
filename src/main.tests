// These tests run the real server on a simulated network, disk and clock, which starts at 09:00 on
// 2027-03-01.
import json
import tasks
import server/access_test { Customer }
import server/request_search
import server/scenarios {
  Reply, TestClient, anonymous, as_user, checkpoint, kill, move_clock, start, wait,
}
import ./scenes/helpers { add_fixture, add_part, add_person, add_rental, body, hire, june, log_in }

with scenarios

pub fn with_server(scene: fn()) {
  scenarios.run(main, settings: ["ADMIN_NAME=ada", "ADMIN_PASSWORD=ada password"], scene)
}

// Midnight at the start of this day of February 2027.
fn feb(day: Int) -> Text { "2027-02-{day.zero_pad(2)}T00:00:00Z" }

fn read_meter(by: TestClient, fixture: Str, day: Int, hours: Int) -> Reply {
  by.post("/fixtures/{fixture}/readings", body("<'at':'{feb(day)}','hours':{hours}>"))
}

fn replace_meter(by: TestClient, fixture: Str, day: Int, old_hours: Int, new_hours: Int) -> Reply {
  change = body("<'at':'{feb(day)}','old_hours':{old_hours},'new_hours':{new_hours}>")
  by.post("/fixtures/{fixture}/meter-replacements", change)
}

// Each move is a part and where it goes. That's "shelf", or an id, where a fixture's starts with F
// or G. It may be followed by " as a relamp".
fn swap_at(by: TestClient, at: Str, moves: [(Text, Text)]) -> Reply {
  listed = moves.map(((part, words)) => {
    to = words.trim_suffix(" as a relamp")
    relamp = if to == words { "" } else { ",'relamp':true" }
    kind = if to.starts_with("F") or to.starts_with("G") { "fixture" } else { "module" }
    if to == "shelf" {
      "<'part':'{part}','to':'shelf'{relamp}>"
    } else {
      "<'part':'{part}','to':<'{kind}':'{to}'>{relamp}>"
    }
  })

  by.post("/swaps", body("<'at':'{at}','moves':[{listed.join(",")}]>"))
}

fn swap_parts(by: TestClient, day: Int, moves: [(Text, Text)]) -> Reply {
  swap_at(by, feb(day), moves)
}

// Registers the fixtures F1 and F2, the modules M1 and M2, and the lamps L1 and L2.
fn stock_up(by: TestClient) {
  for n in 1..=2 {
    add_fixture(by, "F{n}")
    add_part(by, "M{n}", "module", life: 20_000)
    add_part(by, "L{n}", "lamp")
  }
}

fn depart(by: TestClient, rental: Str, day: Int, fixtures: [Text]) -> Reply {
  load = json.object().put("at", feb(day)).put("fixtures", fixtures).finish()
  by.post("/rentals/{rental}/departures", load)
}

fn bring_back(by: TestClient, rental: Str, day: Int, fixtures: [Text]) -> Reply {
  load = json.object().put("at", feb(day)).put("fixtures", fixtures).finish()
  by.post("/rentals/{rental}/returns", load)
}

fn post_load(by: TestClient, path: Str, at: Str, fixtures: [Text]) -> Reply {
  by.post(path, json.object().put("at", at).put("fixtures", fixtures).finish())
}

fn replacement(at: Str, old_hours: Int?, new_hours: Int) -> Text {
  known = if old_hours is some(hours) { "'old_hours':{hours}," } else { "" }
  body("<'at':'{at}',{known}'new_hours':{new_hours}>")
}

test "an id that nothing could have is just unknown" {
  with_server(() => {
    ada = log_in("ada")
    stock_up(ada)
    for id in ["", "no.such", "x".repeat(20_000)] {
      expect swap_parts(ada, 1, [("L1", id)]).status() == 404
    }

    // The library refuses a path that's much longer than this.
    for id in ["no.such", "x".repeat(4_000)] {
      expect read_meter(ada, id, 1, 0).status() == 404
      expect depart(ada, id, 1, ["F1"]).status() == 404
      corrected = ada.put("/fixtures/{id}/meter-replacements/{feb(1)}", replacement(feb(1), 1, 0))
      expect corrected.status() == 404
      for list in ["fixtures", "swaps", "reports/parts", "reports/rentals"] {
        expect ada.get("/{list}/{id}").status() == 404
      }

      for path in [
        "swaps/{id}",
        "fixtures/{id}/readings/{feb(1)}",
        "fixtures/{id}/trips/{feb(1)}",
        "fixtures/{id}/returns/{feb(1)}",
        "fixtures/{id}/storage/{feb(1)}",
      ] {
        expect ada.delete("/{path}").status() == 404
      }
    }
  })
}

test "a request that's just past a limit is refused" {
  with_server(() => {
    ada = log_in("ada")
    stock_up(ada)
    add_rental(ada, "R1")
    add_fixture(ada, "f1")  // Case matters, so this isn't F1.
    expect ada.post("/fixtures", body("<'id':'{"F".repeat(65)}','model':'Spot'>")).status() == 400
    expect ada.post("/fixtures/F1/readings", body("<'at':'{feb(1)}','hours':10000000.01>")).status()
      == 400
    expect swap_parts(ada, 1, List.filled_by(101, n => ("L{n}", "F{n}"))).status() == 400

    too_many = List.filled_by(1_001, n => "F{n}")
    expect depart(ada, "R1", 1, too_many).status() == 400
    expect bring_back(ada, "R1", 2, too_many).status() == 400
    expect ada.get("/fixtures?limit=201").status() == 400
    expect ada.get("/reports/tour?hours=1{"&fixture=F1".repeat(201)}").status() == 400
  })
}

test "no swap, replacement, departure or return can be dated in the future" {
  with_server(() => {
    ada = log_in("ada")
    stock_up(ada)
    add_rental(ada, "R1")
    _ = depart(ada, "R1", 1, ["F2"])
    entries = [
      ("/swaps", "'moves':[<'part':'L1','to':'shelf'>]"),
      ("/fixtures/F1/meter-replacements", "'new_hours':0"),
      ("/rentals/R1/departures", "'fixtures':['F1']"),
      ("/rentals/R1/returns", "'fixtures':['F2']"),
    ]

    for status in [400, 201] {
      for (path, rest) in entries {
        expect ada.post(path, body("<'at':'2027-03-01T09:01:00Z',{rest}>")).status() == status
      }

      wait(1m)
    }
  })
}

test "of two entries that contradict each other and arrive at once, only one is saved" {
  with_server(() => {
    people = [hire("wes", "warehouse"), hire("wil", "warehouse")]
    stock_up(people[0])
    statuses = simulate(only: [], () => tasks.map_index(4, i => match i {
      0 => read_meter(people[0], "F1", 1, 50).status()
      1 => read_meter(people[1], "F1", 2, 40).status()
      2 => swap_parts(people[0], 1, [("M1", "M2")]).status()
      else => swap_parts(people[1], 2, [("M2", "M1")]).status()
    }))

    expect statuses[..2].sorted() == [201, 409] and statuses[2..].sorted() == [201, 409]
  })
}

// Gives the next two tests a working request for each route. There's only one company, so each of
// their "customers" is just some more of its people and its stock.
fn set_up_team(name: Str) -> Customer {
  (manager, worker) = (hire("{name}-manager", "manager"), hire("{name}-worker", "warehouse"))
  expect add_person(log_in("ada"), "{name}-admin", "admin").status() == 201
  (fixture, module, rental) = ("F-{name}", "M-{name}", "R-{name}")
  add_fixture(worker, fixture)
  add_part(worker, module, "module")
  add_rental(worker, rental)
  _ = swap_parts(worker, 1, [(module, fixture)])
  add_part(worker, "L-{name}", "lamp")
  _ = swap_parts(worker, 2, [("L-{name}", "{module} as a relamp")])
  _ = read_meter(worker, fixture, 1, 10)
  _ = replace_meter(worker, fixture, 3, 20, 0)
  _ = worker.put("/fixtures/{fixture}/meter-replacements/{feb(3)}", replacement(feb(3), 21, 0))
  _ = depart(worker, rental, 2, [fixture])
  _ = bring_back(worker, rental, 4, [fixture])
  _ = post_load(worker, "/storage/put-aways", feb(4), [fixture])
  _ = post_load(worker, "/storage/take-outs", feb(6), [fixture])
  _ = manager.get("/reports/tour?hours=10")
  Customer {
    people: [manager, worker],
    refused: [(worker, "/reports/*"), (worker, "/people/*"), (worker, "PUT /parts/:id")],
  }
}

test "strangers see nothing, and the warehouse can't use the managers' routes" {
  set_time_limit(5m)
  access_test.run(with_server, set_up_team, [:shared("/*")])
}

test "no sequence of requests breaks a rule or gets a 500" (seed: request_search.Seed) {
  set_time_limit(120s)
  request_search.run(with_server, seed, set_up_team)
}
