// Reports while the server's clock is behind an entry.
import tasks
import time
import server/scenarios { TestClient, checkpoint, kill, start }
import ./entries {
  come_back, depart, put_away, read_meter, replace_meter, swap_parts, take_out, withdraw,
  withdraw_swap,
}
import ./helpers {
  add_part, expect_saved, expect_withdrawn, june, outcome, set_clock, with_stock, with_stock_at,
}
import ./lookups { range_at, verdict }

with scenarios

const report_paths: List<Text> = [
  "/reports/tour?hours=300",
  "/reports/tour?hours=300&fixture=F",
  "/reports/parts",
  "/reports/parts/L400",
  "/reports/rentals",
  "/reports/rentals/R",
]

fn expect_clock_behind(by: TestClient, latest: Str) {
  for path in report_paths {
    refused = by.get(path)
    expect outcome(refused) == "409 clock_behind" and refused.text_at("message").contains(latest)
  }
}

fn expect_reports(by: TestClient) {
  for path in report_paths { expect by.get(path).status() == 200 }
}

// L400 goes into F on 1 June, when F reads 0. The clock is at 10 June.
fn with_clock_in_june(scene: fn(TestClient)) {
  with_stock_at(june(10), ada => {
    add_part(ada, "L400", "lamp", prior: 400)
    expect_saved(swap_parts(ada, june(1), [("L400", "F")]))
    expect_saved(read_meter(ada, june(1), "F", 0))
    scene(ada)
  })
}

test "a clock that's behind a swap can't clear a worn fixture, even after a restart" {
  with_clock_in_june(ada => {
    // It's a moment over nine days since the reading.
    expect range_at(ada.get("/reports/parts/L400"), "hours") == "400.00 to 616.01"
    latest = swap_parts(ada, june(6), [("L2", "shelf")])
    expect verdict(ada, "F") == "too_little_life"

    behind = set_clock(june(2))
    expect_clock_behind(behind, june(6))
    kill()
    start([])
    expect_clock_behind(behind, june(6))
    expect behind.get("/fixtures/F").status() == 200

    if each(false, true) {
      _ = set_clock(june(6))
    } else {
      expect_withdrawn(withdraw_swap(behind, latest))
    }

    expect_reports(behind)
  })
}

test "a clock that's behind comes after a report's 400s and before its 404s, and stops no posting" {
  with_stock((_, wes) => {
    expect_saved(swap_parts(wes, june(6), [("L2", "shelf")]))
    behind = set_clock(june(2))
    expect outcome(behind.get("/reports/tour?hour=300")) == "400 unknown_name"
    for path in ["/reports/tour?hours=-1", "/reports/parts?limit=201"] {
      expect behind.get(path).status() == 400
    }

    for path in ["/reports/parts/H", "/reports/tour?hours=300&fixture=H"] {
      expect outcome(behind.get(path)) == "409 clock_behind"
    }

    expect_saved(read_meter(behind, june(2), "F", 0))
    expect outcome(set_clock(june(6)).get("/reports/parts/H")) == "404 unknown_part"
  })
}

type FixtureEntry = reading | replacement | departure | rental_return | put_away | take_out

test "another fixture's entry of any kind shows that the clock is behind" {
  with_clock_in_june(ada => {
    (posted, list) = match each(FixtureEntry.all) {
      :reading => (read_meter(ada, june(6), "G", 0), "readings")
      :replacement => (replace_meter(ada, june(6), "G", none, 0), "readings")
      :departure => (depart(ada, june(6), "R", ["G"]), "trips")
      :rental_return => {
        expect_saved(depart(ada, june(1), "R", ["G"]))
        (come_back(ada, june(6), "R", ["G"]), "returns")
      }
      :put_away => (put_away(ada, june(6), ["G"]), "storage")
      :take_out => (take_out(ada, june(6), ["G"]), "storage")
    }

    expect_saved(posted)
    behind = set_clock(june(2))
    expect_clock_behind(behind, june(6))

    if each(false, true) {
      _ = set_clock(june(6))
    } else {
      expect_withdrawn(withdraw(behind, june(6), "G", list))
    }

    expect_reports(behind)
  })
}

test "an entry that's dated this very moment doesn't hold up a report that arrives with it" {
  with_stock((ada, wes) => {
    statuses = simulate(only: [], () => tasks.map_index(4, i => {
      if i % 2 == 0 { return ada.get(report_paths[i]).status() }
      now = time.format(Moment.from_ms(checkpoint().at))
      swap_parts(wes, now, [(if i == 1 { "L" } else { "L2" }, "F")]).status()
    }))

    expect statuses == [200, 201, 200, 201]
  })
}
