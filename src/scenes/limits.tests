// The limits on ids, sizes and times that many routes share.
import server/scenarios { wait }
import ./entries {
  come_back, correct_replacement, depart, read_meter, replace_meter, swap_parts, withdraw,
}
import ./helpers { add_fixture, body, expect_saved, june, with_stock }

with scenarios

test "an id that nothing could have is just unknown" {
  with_stock((ada, _) => {
    for id in ["", "no.such", "x".repeat(20_000)] {
      expect swap_parts(ada, june(1), [("L", id)]).status() == 404
    }

    // The library refuses a path that's much longer than this.
    for id in ["no.such", "x".repeat(4_000)] {
      expect read_meter(ada, june(1), id, 0).status() == 404
      expect depart(ada, june(1), id, ["F"]).status() == 404
      expect correct_replacement(ada, june(1), id, june(1), 1, 0).status() == 404
      for list in ["fixtures", "swaps", "reports/parts", "reports/rentals"] {
        expect ada.get("/{list}/{id}").status() == 404
      }

      expect ada.delete("/swaps/{id}").status() == 404
      for list in ["readings", "trips", "returns", "storage"] {
        expect withdraw(ada, june(1), id, list).status() == 404
      }
    }
  })
}

test "a request that's just past a limit is refused" {
  with_stock((ada, _) => {
    add_fixture(ada, "f")  // Case matters, so this isn't F.
    expect ada.post("/fixtures", body("<'id':'{"F".repeat(65)}','model':'Spot'>")).status() == 400
    too_high = body("<'at':'{june(1)}','hours':10000000.01>")
    expect ada.post("/fixtures/F/readings", too_high).status() == 400
    expect swap_parts(ada, june(1), List.filled_by(101, n => ("L{n}", "F{n}"))).status() == 400

    too_many = List.filled_by(1_001, n => "F{n}")
    expect depart(ada, june(1), "R", too_many).status() == 400
    expect come_back(ada, june(2), "R", too_many).status() == 400
    expect ada.get("/fixtures?limit=201").status() == 400
    expect ada.get("/reports/tour?hours=1{"&fixture=F".repeat(201)}").status() == 400
  })
}

test "no swap, replacement, departure or return can be dated in the future" {
  with_stock((ada, _) => {
    expect_saved(depart(ada, june(1), "R", ["G"]))
    soon = "2027-03-01T09:01:00Z"
    for status in [400, 201] {
      expect swap_parts(ada, soon, [("L", "shelf")]).status() == status
      expect replace_meter(ada, soon, "F", none, 0).status() == status
      expect depart(ada, soon, "R", ["F"]).status() == status
      expect come_back(ada, soon, "R", ["G"]).status() == status
      wait(1m)
    }
  })
}
