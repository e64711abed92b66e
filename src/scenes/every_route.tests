// The server library's own searches, which call every route as every kind of caller.
import server/access_test { Customer }
import server/request_search
import server/scenarios
import ../main { with_server }
import ./entries {
  come_back, correct_replacement, depart, put_away, read_meter, replace_meter, swap_parts, take_out,
}
import ./helpers { add_fixture, add_part, add_person, add_rental, expect_saved, hire, june, log_in }

with scenarios

// Gives these tests a working request for each route. There's only one company, so each of their
// "customers" is just some more of its people and its stock.
fn set_up_team(name: Str) -> Customer {
  (manager, worker) = (hire("{name}-manager", "manager"), hire("{name}-worker", "warehouse"))
  expect_saved(add_person(log_in("ada"), "{name}-admin", "admin"))
  (fixture, module, rental) = ("F-{name}", "M-{name}", "R-{name}")
  add_fixture(worker, fixture)
  add_part(worker, module, "module")
  add_rental(worker, rental)
  expect_saved(swap_parts(worker, june(1), [(module, fixture)]))
  add_part(worker, "L-{name}", "lamp")
  expect_saved(swap_parts(worker, june(2), [("L-{name}", "{module} as a relamp")]))
  expect_saved(read_meter(worker, june(1), fixture, 10))
  expect_saved(replace_meter(worker, june(3), fixture, 20, 0))
  expect correct_replacement(worker, june(3), fixture, june(3), 21, 0).status() == 200
  expect_saved(depart(worker, june(2), rental, [fixture]))
  expect_saved(come_back(worker, june(4), rental, [fixture]))
  expect_saved(put_away(worker, june(4), [fixture]))
  expect_saved(take_out(worker, june(6), [fixture]))
  expect manager.get("/reports/tour?hours=10").status() == 200
  Customer {
    people: [manager, worker],
    refused: [(worker, "/reports/*"), (worker, "/people/*"), (worker, "PUT /parts/:id")],
  }
}

test "strangers see nothing, and the warehouse can't use the managers' routes" {
  set_time_limit(5m)
  access_test.run(with_server, set_up_team, [:shared("/*")])
}

test "no sequence of requests breaks a rule or gets a 500" (seed: request_search.Seed) {
  set_time_limit(120s)
  request_search.run(with_server, seed, set_up_team)
}
