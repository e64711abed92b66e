// Posting and withdrawing meter readings and replacements.
import tasks
import server/scenarios
import ./entries { read_meter, replace_meter, withdraw }
import ./helpers { expect_saved, expect_withdrawn, june, outcome, with_stock }

with scenarios

test "a late reading has to agree with those on both sides of it" {
  with_stock((_, wes) => {
    expect_saved(read_meter(wes, june(1), "F", 100))
    expect_saved(read_meter(wes, june(5), "F", 160))

    expect outcome(read_meter(wes, june(3), "F", 99)) == "409 meter_runs_backward"
    expect outcome(read_meter(wes, june(3), "F", 149)) == "409 meter_outruns_clock"
    expect outcome(read_meter(wes, june(4), "F", 161)) == "409 meter_runs_backward"
    expect outcome(read_meter(wes, june(3), "F", 111)) == "409 meter_outruns_clock"
    expect outcome(read_meter(wes, june(5), "F", 160)) == "409 already_recorded"
    expect_saved(read_meter(wes, june(3), "F", 130))

    listed = wes.get("/fixtures/F/readings")
    expect listed.int_at("items.size") == 3
    expect listed.json_at("items.1") == `{"at":"2026-06-03T00:00:00.000Z","hours":130.00}`
  })
}

test "a reading needs a known fixture, a past time and hours that a meter could show" {
  with_stock((ada, _) => {
    expect outcome(read_meter(ada, june(1), "H", 100)) == "404 unknown_fixture"
    expect ada.get("/fixtures/H/readings").status() == 404
    expect read_meter(ada, june(1), "F", -1).status() == 400
    for at in ["2027-03-02T00:00:00Z", "1969-12-31T23:59:59Z", "yesterday"] {
      expect read_meter(ada, at, "F", 1).status() == 400
    }
  })
}

test "an entry can be withdrawn, unless the readings around it depend on it" {
  with_stock((_, wes) => {
    expect_saved(read_meter(wes, june(1), "F", 100))
    expect outcome(read_meter(wes, june(5), "F", 10)) == "409 meter_runs_backward"
    expect_saved(replace_meter(wes, june(3), "F", 120, 0))
    expect_saved(read_meter(wes, june(5), "F", 10))

    expect outcome(withdraw(wes, june(3), "F", "readings")) == "409 meter_runs_backward"
    expect_withdrawn(withdraw(wes, june(5), "F", "readings"))
    expect_withdrawn(withdraw(wes, june(3), "F", "readings"))
    expect outcome(withdraw(wes, june(3), "F", "readings")) == "404 not_found"
    expect wes.get("/fixtures/F/readings").int_at("items.size") == 1
  })
}

test "of two readings that contradict each other and arrive at once, only one is saved" {
  with_stock((ada, wes) => {
    outcomes = simulate(only: [], () => tasks.map_index(2, i => match i {
      0 => outcome(read_meter(wes, june(1), "F", 50))
      else => outcome(read_meter(ada, june(2), "F", 40))
    }))

    expect outcomes.sorted() == ["201", "409 meter_runs_backward"]
  })
}
