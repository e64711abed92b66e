// Departures and returns, and how each is withdrawn.
import tasks
import server/scenarios { TestClient }
import ./entries { come_back, depart, put_away, read_meter, take_out, withdraw }
import ./helpers { expect_saved, expect_withdrawn, june, outcome, with_stock }
import ./lookups { out_on, rental_hours, stored_since, text_or_null }

with scenarios

// When each of a fixture's trips was returned, latest first.
fn returns(by: TestClient, fixture: Str) -> List<Text> {
  listed = by.get("/fixtures/{fixture}/trips")
  List.filled_by(listed.int_at("items.size"), i => text_or_null(listed, "items.{i}.returned"))
}

test "a fixture is out on one rental at a time, however late that's posted" {
  with_stock((_, wes) => {
    expect outcome(wes.post("/rentals", `{"id":"R","customer":"Ballet"}`)) == "409 id_taken"
    expect wes.get("/rentals").int_at("items.size") == 2
    expect outcome(depart(wes, june(1), "T", ["F"])) == "404 unknown_rental"
    expect depart(wes, june(1), "R", ["F", "H"]).text_at("field") == "fixtures[1]"
    expect outcome(come_back(wes, june(8), "R", ["F"])) == "409 not_out"

    expect_saved(depart(wes, june(10), "S", ["F"]))
    expect_saved(depart(wes, june(1), "R", ["F", "G"]))
    expect outcome(depart(wes, june(1), "S", ["G"])) == "409 already_recorded"
    expect outcome(come_back(wes, june(11), "R", ["F"])) == "409 not_out"
    expect_saved(come_back(wes, june(10), "R", ["F", "G"]))
    expect outcome(come_back(wes, june(9), "R", ["G"])) == "409 already_returned"
    expect outcome(depart(wes, june(5), "S", ["G"])) == "409 already_out"
    expect out_on(wes, "F") == "S" and out_on(wes, "G") == "null"

    expect_withdrawn(withdraw(wes, june(10), "F", "trips"))
    expect outcome(withdraw(wes, june(10), "F", "trips")) == "404 not_found"
    expect wes.get("/fixtures/F/trips").json_at("items")
      == `[{"rental":"R","departed":"2026-06-01T00:00:00.000Z","returned":"2026-06-10T00:00:00.000Z"}]`
  })
}

test "a put-away ends a rental that has no return" {
  with_stock((ada, _) => {
    expect_saved(read_meter(ada, june(1), "F", 0))
    expect_saved(depart(ada, june(1), "R", ["F"]))
    expect_saved(put_away(ada, june(3), ["F"]))
    expect_saved(read_meter(ada, june(10), "F", 20))
    expect out_on(ada, "F") == "null" and rental_hours(ada, "R") == "20.00 to 20.00"

    expect outcome(come_back(ada, june(4), "R", ["F"])) == "409 not_out"
    expect_saved(come_back(ada, june(3), "R", ["F"]))
    expect outcome(come_back(ada, june(4), "R", ["F"])) == "409 already_returned"

    refused = put_away(ada, june(2), ["G", "F"])
    expect outcome(refused) == "409 already_out" and refused.text_at("field") == "fixtures[1]"
    expect ada.get("/fixtures/G/storage").int_at("items.size") == 0
    expect outcome(put_away(ada, june(1), ["F"])) == "409 already_recorded"
  })
}

test "withdrawing a mistaken departure leaves the real trip's return" {
  with_stock((_, wes) => {
    expect_saved(depart(wes, june(1), "R", ["F"]))
    expect_saved(come_back(wes, june(10), "R", ["F"]))
    trips = wes.get("/fixtures/F/trips").json_at("items")

    expect_saved(depart(wes, june(2), "R", ["F"]))
    expect_withdrawn(withdraw(wes, june(2), "F", "trips"))
    expect wes.get("/fixtures/F/trips").json_at("items") == trips and out_on(wes, "F") == "null"
  })
}

test "a return goes with its departure if a put-away had ended the trip before" {
  with_stock((ada, _) => {
    expect_saved(depart(ada, june(1), "R", ["F"]))
    expect_saved(put_away(ada, june(5), ["F"]))
    expect_saved(depart(ada, june(10), "R", ["F"]))
    expect_saved(come_back(ada, june(15), "R", ["F"]))
    expect rental_hours(ada, "R") == "0.00 to 216.00"

    expect_withdrawn(withdraw(ada, june(10), "F", "trips"))
    expect ada.get("/fixtures/F/trips").json_at("items")
      == `[{"rental":"R","departed":"2026-06-01T00:00:00.000Z","returned":null}]`
    expect rental_hours(ada, "R") == "0.00 to 96.00" and stored_since(ada, "F") == june(5)

    expect_withdrawn(withdraw(ada, june(5), "F", "storage"))
    expect out_on(ada, "F") == "R"
  })
}

test "a return that went with its departure has to be posted again" {
  with_stock((_, wes) => {
    for (departed, returned) in [(1, 8), (10, 15)] {
      expect_saved(depart(wes, june(departed), "R", ["F"]))
      expect_saved(come_back(wes, june(returned), "R", ["F"]))
    }

    expect_withdrawn(withdraw(wes, june(10), "F", "trips"))
    expect returns(wes, "F") == [june(8)]
    expect_withdrawn(withdraw(wes, june(8), "F", "returns"))
    expect returns(wes, "F") == ["null"] and out_on(wes, "F") == "R"
    expect_saved(come_back(wes, june(15), "R", ["F"]))
  })
}

test "a return of several fixtures saves none of them if one is a repeat" {
  with_stock((_, wes) => {
    expect_saved(depart(wes, june(1), "R", ["F", "G"]))
    expect_saved(come_back(wes, june(8), "R", ["F"]))

    refused = come_back(wes, june(8), "R", ["G", "F"])
    expect outcome(refused) == "409 already_recorded" and refused.text_at("field") == "fixtures[1]"
    expect out_on(wes, "G") == "R"
    expect_saved(come_back(wes, june(8), "R", ["G"]))
  })
}

test "a wrong return can be withdrawn, and the right one isn't taken for a repeat" {
  with_stock((ada, wes) => {
    expect_saved(read_meter(wes, june(1), "F", 0))
    expect_saved(put_away(wes, june(1), ["F"]))
    expect_saved(depart(wes, june(2), "R", ["F"]))
    expect_saved(come_back(wes, june(8), "R", ["F"]))
    expect_saved(read_meter(wes, june(12), "F", 60))
    expect rental_hours(ada, "R") == "0.00 to 60.00"

    expect outcome(come_back(wes, june(8), "R", ["F"])) == "409 already_recorded"
    refused = come_back(wes, june(12), "R", ["F"])
    expect outcome(refused) == "409 already_returned"
    expect refused.text_at("message").contains(june(8))

    expect_withdrawn(withdraw(wes, june(8), "F", "returns"))
    expect returns(wes, "F") == ["null"] and out_on(wes, "F") == "R"
    expect outcome(withdraw(wes, june(8), "F", "returns")) == "404 not_found"
    expect_saved(come_back(wes, june(12), "R", ["F"]))
    expect rental_hours(ada, "R") == "60.00 to 60.00"
  })
}

test "withdrawing a return leaves another trip's alone" {
  with_stock((_, wes) => {
    expect_saved(depart(wes, june(1), "R", ["F"]))
    expect_saved(come_back(wes, june(20), "R", ["F"]))
    refused = come_back(wes, june(5), "R", ["F"])
    expect outcome(refused) == "409 already_returned"
    expect refused.text_at("message").contains(june(20))

    expect_saved(depart(wes, june(15), "R", ["F"]))
    expect_saved(come_back(wes, june(5), "R", ["F"]))
    expect_withdrawn(withdraw(wes, june(5), "F", "returns"))
    expect outcome(withdraw(wes, june(15), "F", "returns")) == "404 not_found"
    expect returns(wes, "F") == [june(20), "null"]
  })
}

test "README.md's ways to correct a departure or a take-out work after the meter has been read" {
  with_stock((ada, wes) => {
    expect_saved(read_meter(wes, june(1), "F", 0))
    expect_saved(put_away(wes, june(1), ["F"]))
    expect_saved(depart(wes, june(2), "R", ["F"]))
    expect_saved(come_back(wes, june(8), "R", ["F"]))
    expect_saved(read_meter(wes, june(8), "F", 60))
    expect_saved(put_away(wes, june(8), ["F"]))

    // The departure's time is wrong, in either direction.
    for (wrong, right) in [(2, 4), (4, 3)] {
      expect_saved(depart(wes, june(right), "R", ["F"]))
      expect_withdrawn(withdraw(wes, june(wrong), "F", "trips"))
      expect returns(wes, "F") == [june(8)]
    }

    // So is its rental.
    expect outcome(withdraw(wes, june(3), "F", "trips")) == "409 ran_in_storage"
    expect_saved(take_out(wes, june(3), ["F"]))
    expect_withdrawn(withdraw(wes, june(3), "F", "trips"))
    expect_saved(depart(wes, june(3), "S", ["F"]))
    expect_saved(come_back(wes, june(8), "S", ["F"]))
    expect_withdrawn(withdraw(wes, june(3), "F", "storage"))
    expect rental_hours(ada, "R") == "0.00 to 0.00" and rental_hours(ada, "S") == "60.00 to 60.00"

    // A take-out's time is wrong.
    expect_saved(take_out(wes, june(10), ["F"]))
    expect_saved(read_meter(wes, june(12), "F", 70))
    expect outcome(withdraw(wes, june(10), "F", "storage")) == "409 ran_in_storage"
    expect_saved(take_out(wes, june(11), ["F"]))
    expect_withdrawn(withdraw(wes, june(10), "F", "storage"))
  })
}

test "of two different returns that arrive at once, the loser is told of the other" {
  with_stock((ada, wes) => {
    expect_saved(depart(wes, june(1), "R", ["F"]))
    people = [ada, wes]
    outcomes = simulate(only: [], () => tasks.map_index(2, i => {
      outcome(come_back(people[i], june(8 + i), "R", ["F"]))
    }))

    expect outcomes.sorted() == ["201", "409 already_returned"]
    expect returns(wes, "F") == [june(if outcomes[0] == "201" { 8 } else { 9 })]
  })
}

test "a return and another rental's departure that arrive at once can't overlap" {
  with_stock((ada, wes) => {
    expect_saved(depart(wes, june(1), "R", ["F"]))
    outcomes = simulate(only: [], () => tasks.map_index(2, i => match i {
      0 => outcome(come_back(wes, june(10), "R", ["F"]))
      else => outcome(depart(ada, june(5), "S", ["F"]))
    }))

    expect outcomes == ["201", "409 already_out"] or outcomes == ["409 not_out", "201"]
    expect out_on(wes, "F") == if outcomes[0] == "201" { "null" } else { "S" }
  })
}

test "a return and an earlier put-away that arrive at once can't both be saved" {
  with_stock((ada, wes) => {
    expect_saved(depart(ada, june(1), "R", ["F"]))
    outcomes = simulate(only: [], () => tasks.map_index(2, i => match i {
      0 => outcome(come_back(ada, june(10), "R", ["F"]))
      else => outcome(put_away(wes, june(5), ["F"]))
    }))

    expect outcomes == ["201", "409 already_out"] or outcomes == ["409 not_out", "201"]
  })
}
