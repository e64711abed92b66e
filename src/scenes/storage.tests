// Put-aways and take-outs: which are accepted, and what they do to the hours.
import tasks
import server/scenarios { Reply, TestClient }
import ../state { Handling }
import ./entries {
  come_back, depart, put_away, read_meter, replace_meter, swap_parts, take_out, withdraw,
}
import ./helpers { expect_saved, expect_withdrawn, june, outcome, with_stock }
import ./lookups { column, exactly, part_hours, range_at, rental_hours, stored_since, verdict }

with scenarios

// L goes into F on 1 June.
fn with_lamp_in_f(scene: fn(TestClient, TestClient)) {
  with_stock((ada, wes) => {
    expect_saved(swap_parts(ada, june(1), [("L", "F")]))
    scene(ada, wes)
  })
}

test "the warehouse posts, lists and withdraws storage entries, one fixture's at a time" {
  with_lamp_in_f((_, wes) => {
    both = put_away(wes, june(2), ["F", "G"])
    expect both.status() == 201 and both.text_at("at") == june(2)
    expect_saved(take_out(wes, june(1), ["F"]))

    first = wes.get("/fixtures/F/storage?limit=1")
    expect first.json_at("items") == `[{"at":"2026-06-02T00:00:00.000Z","kind":"put_away"}]`
    expect wes.get("/fixtures/F/storage?from={first.text_at("next")}").json_at("items")
      == `[{"at":"2026-06-01T00:00:00.000Z","kind":"take_out"}]`
    expect outcome(wes.get("/fixtures/H/storage")) == "404 unknown_fixture"

    expect_withdrawn(withdraw(wes, june(2), "F", "storage"))
    expect outcome(withdraw(wes, june(2), "F", "storage")) == "404 not_found"
    for id in ["F", "G"] {
      expect wes.get("/fixtures/{id}/storage").int_at("items.size") == 1
    }
  })
}

fn handle(by: TestClient, at: Str, handling: Handling, fixtures: [Text]) -> Reply {
  match handling {
    :put_away => put_away(by, at, fixtures)
    :take_out => take_out(by, at, fixtures)
  }
}

test "a put-away or a take-out with one bad fixture saves none of them" {
  with_lamp_in_f((ada, _) => {
    handling = each(Handling.all)
    for (second, refusal) in [("H", "404 unknown_fixture"), ("F", "409 already_recorded")] {
      refused = handle(ada, june(2), handling, ["F", second])
      expect outcome(refused) == refusal and refused.text_at("field") == "fixtures[1]"
    }

    expect handle(ada, june(2), handling, []).status() == 400
    expect handle(ada, june(2), handling, List.filled_by(1_001, n => "F{n}")).status() == 400
    expect handle(ada, "2027-03-01T09:01:00Z", handling, ["F"]).status() == 400
    expect ada.get("/fixtures/F/storage").int_at("items.size") == 0
  })
}

test "a put-away shares its instant with no take-out or departure" {
  with_lamp_in_f((ada, _) => {
    expect_saved(put_away(ada, june(2), ["F"]))
    expect outcome(take_out(ada, june(2), ["F"])) == "409 already_recorded"
    expect outcome(depart(ada, june(2), "R", ["F"])) == "409 already_recorded"

    expect_saved(depart(ada, june(3), "R", ["F"]))
    expect outcome(put_away(ada, june(3), ["F"])) == "409 already_recorded"
    expect_saved(take_out(ada, june(3), ["F"]))
  })
}

test "storage lasts from the first of some put-aways until a take-out or a departure" {
  with_lamp_in_f((ada, _) => {
    expect stored_since(ada, "F") == "null"
    for day in [5, 2, 8] { expect_saved(put_away(ada, june(day), ["F"])) }
    expect stored_since(ada, "F") == june(2)
    expect_saved(take_out(ada, june(3), ["F"]))
    expect stored_since(ada, "F") == june(5)
    expect_saved(depart(ada, june(6), "R", ["F"]))
    expect stored_since(ada, "F") == june(8)
    expect_withdrawn(withdraw(ada, june(8), "F", "storage"))
    expect stored_since(ada, "F") == "null"
  })
}

test "a reading can't show running in storage, until a departure explains it" {
  with_lamp_in_f((ada, _) => {
    expect_saved(read_meter(ada, june(1), "F", 0))
    expect_saved(put_away(ada, june(1), ["F"]))
    expect outcome(read_meter(ada, june(10), "F", 30)) == "409 ran_in_storage"
    expect outcome(read_meter(ada, june(10), "F", 300)) == "409 meter_outruns_clock"

    expect_saved(depart(ada, june(8), "R", ["F"]))
    expect_saved(read_meter(ada, june(10), "F", 30))
    expect stored_since(ada, "F") == "null"
    expect outcome(withdraw(ada, june(8), "F", "trips")) == "409 ran_in_storage"
  })
}

test "running in storage is the last reason for refusing, and names the two readings" {
  with_lamp_in_f((ada, _) => {
    expect_saved(read_meter(ada, june(1), "F", 0))
    expect_saved(read_meter(ada, june(5), "F", 40))
    refused = put_away(ada, june(2), ["G", "F"])
    expect outcome(refused) == "409 ran_in_storage" and refused.text_at("field") == "fixtures[1]"
    for words in [june(1), june(5), "a take-out or a departure may need posting first"] {
      expect refused.text_at("message").contains(words)
    }

    expect ada.get("/fixtures/G/storage").int_at("items.size") == 0

    // Here the other reason is a later fixture's, and then a later pair of readings'.
    expect outcome(put_away(ada, june(2), ["F", "H"])) == "404 unknown_fixture"
    expect outcome(put_away(ada, june(1), ["F"])) == "409 ran_in_storage"
    expect_saved(take_out(ada, june(3), ["F"]))
    expect_saved(put_away(ada, june(1), ["F"]))
    expect outcome(read_meter(ada, june(3), "F", 41)) == "409 meter_runs_backward"
  })
}

test "a replacement can't be withdrawn if the one meter would have run in storage" {
  with_lamp_in_f((ada, _) => {
    expect_saved(read_meter(ada, june(1), "F", 0))
    expect_saved(put_away(ada, june(1), ["F"]))
    expect outcome(replace_meter(ada, june(2), "F", 1, 9)) == "409 ran_in_storage"
    expect_saved(replace_meter(ada, june(2), "F", none, 9))
    expect_saved(read_meter(ada, june(3), "F", 9))
    expect outcome(withdraw(ada, june(2), "F", "readings")) == "409 ran_in_storage"
  })
}

test "a put-away and a reading that contradict each other and arrive at once can't both be saved" {
  with_lamp_in_f((ada, wes) => {
    expect_saved(read_meter(ada, june(1), "F", 0))
    outcomes = simulate(only: [], () => tasks.map_index(2, i => match i {
      0 => outcome(read_meter(ada, june(10), "F", 30))
      else => outcome(put_away(wes, june(2), ["F"]))
    }))

    expect outcomes.sorted() == ["201", "409 ran_in_storage"]
  })
}

test "a fixture that's put away gains no more hours, and so can be cleared" {
  with_lamp_in_f((ada, _) => {
    expect_saved(read_meter(ada, june(1), "F", 0))
    expect_saved(read_meter(ada, june(10), "F", 100))
    expect verdict(ada, "F") == "too_little_life" and stored_since(ada, "F") == "null"

    expect_saved(put_away(ada, june(11), ["F"]))
    expect part_hours(ada, "L") == "100.00 to 124.00, 24.00 unmetered"
    expect verdict(ada, "F") == "cleared" and stored_since(ada, "F") == june(11)
    expect ada.get("/reports/tour?hours=300").json_at("items.0.parts.0.hours_left") == "626.00"

    expect_saved(put_away(ada, june(10), ["F"]))
    expect part_hours(ada, "L") == exactly(100) and stored_since(ada, "F") == june(10)

    for day in [10, 11] { expect_withdrawn(withdraw(ada, june(day), "F", "storage")) }
    expect verdict(ada, "F") == "too_little_life"
  })
}

test "storage on either side of a rental raises its lowest figure" {
  with_lamp_in_f((ada, _) => {
    expect_saved(read_meter(ada, june(1), "F", 0))
    expect_saved(depart(ada, june(2), "R", ["F"]))
    expect_saved(come_back(ada, june(12), "R", ["F"]))
    expect_saved(read_meter(ada, june(13), "F", 100))
    expect rental_hours(ada, "R") == "52.00 to 100.00"

    expect_saved(put_away(ada, june(1), ["F"]))
    expect rental_hours(ada, "R") == "76.00 to 100.00"

    expect_saved(put_away(ada, june(12), ["F"]))
    report = ada.get("/reports/rentals/R")
    for path in ["hours", "fixtures.0.hours", "parts.0.hours"] {
      expect range_at(report, path) == "100.00 to 100.00"
    }
  })
}

test "storage narrows the ranges on both sides of a swap, as far as the meter allows" {
  with_lamp_in_f((ada, _) => {
    expect_saved(read_meter(ada, june(1), "F", 500))
    expect_saved(read_meter(ada, june(5), "F", 540))
    expect_saved(swap_parts(ada, june(4), [("L", "shelf"), ("L2", "F")]))
    expect part_hours(ada, "L") == "16.00 to 40.00, 0.00 unmetered"
    expect outcome(put_away(ada, june(2), ["F"])) == "409 ran_in_storage"

    figures = ada.get("/reports/parts").json_at("items.0")
    expect_saved(take_out(ada, june(4), ["F"]))
    expect ada.get("/reports/parts").json_at("items.0") == figures
    for day in [2, 5] { expect_saved(put_away(ada, june(day), ["F"])) }
    for id in ["L", "L2"] {
      expect part_hours(ada, id) == "16.00 to 24.00, 0.00 unmetered"
    }

    expect outcome(put_away(ada, june(1, hour: 12), ["F"])) == "409 ran_in_storage"
    expect outcome(withdraw(ada, june(4), "F", "storage")) == "409 ran_in_storage"
    expect_saved(put_away(ada, june(1, hour: 16), ["F"]))
    expect part_hours(ada, "L") == exactly(16) and part_hours(ada, "L2") == exactly(24)
  })
}

test "stored time isn't unmetered before the first reading, or under a dead meter" {
  with_lamp_in_f((ada, _) => {
    expect_saved(put_away(ada, june(2), ["F"]))
    expect_saved(take_out(ada, june(9), ["F"]))
    expect_saved(read_meter(ada, june(10), "F", 1_000))
    expect_saved(put_away(ada, june(11), ["F"]))
    expect_saved(replace_meter(ada, june(20), "F", none, 0))
    expect part_hours(ada, "L") == "0.00 to 72.00, 72.00 unmetered"
    expect stored_since(ada, "F") == june(11)

    listed = ada.get("/fixtures/F/storage")
    expect column(listed, "items", "at") == [june(11), june(9), june(2)]
    expect column(listed, "items", "kind") == ["put_away", "take_out", "put_away"]
  })
}

test "a lamp gains nothing in a stored fixture that's never read, which still has its line" {
  with_lamp_in_f((ada, _) => {
    expect_saved(put_away(ada, june(1), ["F"]))
    expect_saved(swap_parts(ada, june(2), [("L", "G")]))
    expect_saved(read_meter(ada, june(1), "G", 0))
    expect_saved(read_meter(ada, june(3), "G", 48))
    expect_saved(put_away(ada, june(3), ["G"]))
    expect part_hours(ada, "L") == exactly(24)
    expect ada.get("/reports/parts/L").json_at("fixtures.0")
      == `{"id":"F","hours":{"low":0.00,"high":0.00,"unmetered":0.00}}`

    expect_saved(put_away(ada, june(5), ["F"]))
    expect stored_since(ada, "F") == june(1)
    expect_saved(take_out(ada, june(4), ["F"]))
    expect stored_since(ada, "F") == june(5)
  })
}
