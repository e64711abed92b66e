// Which lamps a relamp displaces, and the moves that it adds for them.
import tasks
import server/scenarios { Reply, TestClient }
import ./entries { put_away, read_meter, swap_parts, withdraw_swap }
import ./helpers { add_part, body, expect_saved, expect_withdrawn, june, outcome, with_stock }
import ./lookups { column, exactly, held, part_hours, verdict }

with scenarios

// L500 goes into F with N on 1 June. F runs for 100 hours by 10 June and 40 more by 15 June, when
// it's put away.
fn with_worn_lamp(scene: fn(TestClient)) {
  with_stock((ada, _) => {
    add_part(ada, "L500", "lamp", prior: 500)
    expect_saved(swap_parts(ada, june(1), [("L500", "F"), ("N", "F")]))
    for (day, hours) in [(1, 0), (10, 100), (15, 140)] {
      expect_saved(read_meter(ada, june(day), "F", hours))
    }

    expect_saved(put_away(ada, june(15), ["F"]))
    scene(ada)
  })
}

fn displaced(swap: Reply) -> Text { swap.json_at("taken_out") }

test "only a lamp that goes into a fixture or a module can be a relamp" {
  with_worn_lamp(ada => {
    add_part(ada, "clamp", "other")
    for (part, to) in [("N", "G"), ("M", "G"), ("clamp", "M"), ("L500", "shelf")] {
      refused = swap_parts(ada, june(10), [("L2", "F as a relamp"), (part, "{to} as a relamp")])
      expect outcome(refused) == "400 bad_relamp" and refused.text_at("field") == "moves[1]"
      expect held(ada, "F") == "L500 N"
    }

    for (part, to, refusal) in [
      ("L500", "shelf", "400 bad_relamp"),
      ("X", "shelf", "404 unknown_part"),
      ("N", "F9", "400 bad_relamp"),
      ("L2", "N", "404 unknown_place"),
    ] {
      expect outcome(swap_parts(ada, june(10), [(part, "{to} as a relamp")])) == refusal
    }

    plain = body("<'at':'{june(10)}','moves':[<'part':'N','to':'shelf','relamp':false>]>")
    expect_saved(ada.post("/swaps", plain))
  })
}

test "a relamp displaces the old lamp, and leaves the fan" {
  with_worn_lamp(ada => {
    reply = swap_parts(ada, june(10), [("L2", "F as a relamp")])
    expect reply.json_at("moves") == `[{"part":"L2","to":{"fixture":"F"},"relamp":true}]`
    expect displaced(reply) == `["L500"]`
    expect part_hours(ada, "L500") == exactly(600) and part_hours(ada, "L2") == exactly(40)
    expect part_hours(ada, "N") == exactly(140)
    expect held(ada, "F") == "L2 N" and verdict(ada, "F") == "cleared"
    expect ada.get("/parts/L500/moves").json_at("items.0")
      == body("<'at':'{june(10)}','to':'shelf','swap':'{reply.text_at("id")}'>")
  })
}

test "a move that isn't a relamp leaves the old lamp in" {
  with_worn_lamp(ada => {
    moves = body("[<'part':'L2','to':<'fixture':'F'>{each("", ",'relamp':false")}>]")
    reply = ada.post("/swaps", body("<'at':'{june(10)}','moves':{moves}>"))
    expect reply.json_at("moves") == moves and displaced(reply) == "[]"
    expect part_hours(ada, "L500") == exactly(640)
    expect held(ada, "F") == "L2 L500 N" and verdict(ada, "F") == "too_little_life"
  })
}

test "a relamp displaces every lamp there that has no move of its own" {
  with_worn_lamp(ada => {
    expect_saved(swap_parts(ada, june(2), [("L3", "F")]))
    if each(false, true) {
      expect displaced(swap_parts(ada, june(10), [("L2", "F as a relamp"), ("L3", "G")]))
        == `["L500"]`
      expect held(ada, "G") == "L3"
    } else {
      expect displaced(swap_parts(ada, june(10), [("L2", "F as a relamp")])) == `["L3","L500"]`
    }

    expect held(ada, "F") == "L2 N"
  })
}

test "a relamp only displaces the lamps that are directly in its fixture or module" {
  with_worn_lamp(ada => {
    add_part(ada, "clamp", "other")
    expect_saved(swap_parts(ada, june(2), [("M", "F"), ("L3", "M"), ("clamp", "F")]))
    (host, lamps, left) =
      each(("M", `["L3"]`, "L2 L500 M N clamp"), ("F", `["L500"]`, "L2 L3 M N clamp"))

    expect displaced(swap_parts(ada, june(10), [("L2", "{host} as a relamp")])) == lamps
    expect held(ada, "F") == left
  })
}

test "a relamp can fill an empty fixture, or rob another" {
  with_worn_lamp(ada => {
    expect displaced(swap_parts(ada, june(10), [("L2", "G as a relamp")])) == "[]"
    expect displaced(swap_parts(ada, june(12), [("L500", "G as a relamp")])) == `["L2"]`
    expect held(ada, "G") == "L500" and verdict(ada, "F") == `missing_parts ["lamp"]`
  })
}

test "lamps that go in together stay together, until one is relamped alone" {
  with_worn_lamp(ada => {
    both = swap_parts(ada, june(10), [("L2", "F as a relamp"), ("L3", "F as a relamp")])
    expect displaced(both) == `["L500"]` and held(ada, "F") == "L2 L3 N"
    alone = swap_parts(ada, june(12), [("L2", "F as a relamp")])
    expect displaced(alone) == `["L3"]` and held(ada, "F") == "L2 N"
  })
}

test "the lamps that one swap displaces from several places are in order of id" {
  with_worn_lamp(ada => {
    expect_saved(swap_parts(ada, june(2), [("L2", "G")]))
    reply = swap_parts(ada, june(10), [("L", "F as a relamp"), ("L3", "G as a relamp")])
    expect displaced(reply) == `["L2","L500"]`
  })
}

// This needs no readings, and a shorter scene is run in more orders.
test "of two relamps that arrive at once, only one displaces the old lamp" {
  with_stock((ada, wes) => {
    expect_saved(swap_parts(ada, june(1), [("L", "F"), ("N", "F")]))
    people = [ada, wes]
    lamps = simulate(only: [], () => tasks.map_index(2, i => {
      displaced(swap_parts(people[i], june(10), [("L{i + 2}", "F as a relamp")]))
    }))

    expect lamps.sorted() == [`["L"]`, "[]"] and held(ada, "F") == "L2 L3 N"
  })
}

fn reports(by: TestClient) -> List<Text> {
  paths = ["/reports/parts", "/reports/parts/L500", "/reports/tour?hours=300", "/fixtures/F"]
  paths.map(path => by.get(path).body)
}

test "withdrawing a relamp puts the old lamp back" {
  with_worn_lamp(ada => {
    before = reports(ada)
    relamp = swap_parts(ada, june(14), [("L2", "F as a relamp")])
    expect part_hours(ada, "L500") == "616.00 to 640.00, 0.00 unmetered"
    expect part_hours(ada, "L2") == "0.00 to 24.00, 0.00 unmetered"

    expect_withdrawn(withdraw_swap(ada, relamp))
    expect part_hours(ada, "L500") == exactly(640) and reports(ada) == before
    expect ada.get("/parts/L500/moves").int_at("items.size") == 1
    expect ada.get("/parts/L2/moves").int_at("items.size") == 0
  })
}

test "a relamp displaces the lamp that was there, whatever order the swaps are posted in" {
  with_worn_lamp(ada => {
    swaps: List<(Int, (Text, Text))> = [
      (5, ("L500", "G")),
      (5, ("L2", "F")),
      (10, ("L3", "F as a relamp")),
    ]

    for i in each([0, 1, 2], [0, 2, 1], [1, 2, 0], [2, 0, 1], [2, 1, 0]) {
      expect_saved(swap_parts(ada, june(swaps[i].0), [swaps[i].1]))
    }

    expect held(ada, "F") == "L3 N" and held(ada, "G") == "L500"
    expect part_hours(ada, "L2") == "4.00 to 100.00, 0.00 unmetered"
    expect ada.get("/reports/tour?hours=300&fixture=G").json_at("items.0.missing") == "[]"
  })
}

// A part's moves, read in pages of this size, as in "10 shelf ID" for one on 10 June.
fn moves_of(by: TestClient, part: Str, limit: Int = 50) -> List<Text> {
  var moves = List<Text>(), from = ""
  loop {
    page = by.get("/parts/{part}/moves?limit={limit}&from={from}")
    size = page.int_at("items.size")
    for i in 0..size {
      to = if page.json_at("items.{i}.to") == `"shelf"` { "shelf" } else { "fitted" }
      moves.push("{page.text_at("items.{i}.at")[8..10]} {to} {page.text_at("items.{i}.swap")}")
    }

    expect 1 <= size <= limit and moves.size <= 50
    if page.json_at("next") == "null" { return moves }
    expect size == limit
    from = page.text_at("next")
  }
}

// How `moves_of` shows a lamp that this swap fitted.
fn fitted_by(swap: Reply) -> Text { "{swap.text_at("at")[8..10]} fitted {swap.text_at("id")}" }

// How it shows one that this swap displaced.
fn displaced_by(swap: Reply) -> Text { "{swap.text_at("at")[8..10]} shelf {swap.text_at("id")}" }

test "added moves are paged along with the posted ones" {
  with_worn_lamp(ada => {
    var expected = List<Text>()
    for day in 10..16 by 2 {
      expected.push(fitted_by(swap_parts(ada, june(day), [("L2", "G as a relamp")])))
      expected.push(displaced_by(swap_parts(ada, june(day + 1), [("L3", "G as a relamp")])))
    }

    for limit in 1..=7 { expect moves_of(ada, "L2", limit) == expected.reversed() }
  })
}

test "a cursor keeps its place among a lamp's moves when the relamp is withdrawn" {
  with_stock((_, wes) => {
    expect_saved(swap_parts(wes, june(1), [("L2", "F")]))
    relamp = swap_parts(wes, june(5), [("L3", "F as a relamp")])
    expect_saved(swap_parts(wes, june(8), [("L2", "G")]))

    first = wes.get("/parts/L2/moves?limit=1")
    expect column(first, "items", "at") == [june(8)]
    after_posted = "/parts/L2/moves?from={first.text_at("next")}"
    after_added = "/parts/L2/moves?from={wes.get("/parts/L2/moves?limit=2").text_at("next")}"
    expect column(wes.get(after_posted), "items", "at") == [june(5), june(1)]
    expect column(wes.get(after_added), "items", "at") == [june(1)]

    expect_withdrawn(withdraw_swap(wes, relamp))
    for path in [after_posted, after_added] {
      rest = wes.get(path)
      expect column(rest, "items", "at") == [june(1)] and rest.json_at("next") == "null"
    }
  })
}

test "an added move follows the swaps that are posted or withdrawn after it" {
  with_worn_lamp(ada => {
    [fitted] = moves_of(ada, "L500") else panic("it was fitted once")
    later = swap_parts(ada, june(12), [("L3", "F as a relamp")])
    expect moves_of(ada, "L500") == [displaced_by(later), fitted]

    earlier = swap_parts(ada, june(10), [("L2", "F as a relamp")])
    expect moves_of(ada, "L500") == [displaced_by(earlier), fitted]
    expect moves_of(ada, "L2") == [displaced_by(later), fitted_by(earlier)]

    own = swap_parts(ada, june(10), [("L500", "G")])
    expect moves_of(ada, "L500") == [fitted_by(own), fitted] and held(ada, "G") == "L500"

    for posted in [earlier, own] { expect_withdrawn(withdraw_swap(ada, posted)) }
    expect moves_of(ada, "L500") == [displaced_by(later), fitted]
  })
}

test "of two relamps at one instant, the first that's still posted has the added move" {
  with_worn_lamp(ada => {
    first = swap_parts(ada, june(10), [("L3", "F as a relamp")])
    second = swap_parts(ada, june(10), [("L2", "F as a relamp")])
    expect displaced(second) == "[]" and moves_of(ada, "L500")[0] == displaced_by(first)

    expect_withdrawn(withdraw_swap(ada, first))
    expect moves_of(ada, "L500")[0] == displaced_by(second) and held(ada, "F") == "L2 N"
  })
}
