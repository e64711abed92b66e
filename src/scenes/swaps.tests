// Posting, reading and withdrawing swaps. relamps.tests has the moves that a relamp adds.
import json
import tasks
import server/scenarios { TestClient }
import ./entries { swap_parts, withdraw_swap }
import ./helpers { add_part, body, expect_saved, expect_withdrawn, june, outcome, with_stock }
import ./lookups { column }

with scenarios

test "a module takes its lamp to another fixture, until the swap is withdrawn" {
  with_stock((_, wes) => {
    moved = swap_parts(wes, june(9), [("M", "G")])
    expect_saved(swap_parts(wes, june(1), [("L", "M"), ("M", "F")]))
    expect wes.get("/fixtures/F").int_at("parts.size") == 0
    expect wes.get("/fixtures/G").json_at("parts.1")
      == `{"id":"L","kind":"lamp","inside":{"module":"M"}}`
    expect wes.get("/parts/M/moves").text_at("items.0.swap") == moved.text_at("id")

    expect_withdrawn(withdraw_swap(wes, moved))
    expect outcome(withdraw_swap(wes, moved)) == "404 not_found"
    expect wes.get("/fixtures/F").int_at("parts.size") == 2
  })
}

test "a swap with one bad move saves none of them" {
  with_stock((ada, _) => {
    for (part, to, refusal) in [
      ("L9", "F", "404 unknown_part"),
      ("L2", "F9", "404 unknown_place"),
      ("L2", "L", "404 unknown_place"),
      ("L", "G", "409 already_recorded"),
    ] {
      refused = swap_parts(ada, june(1), [("L", "F"), (part, to)])
      expect outcome(refused) == refusal and refused.text_at("field") == "moves[1]"
    }

    expect swap_parts(ada, june(1), []).status() == 400
    expect ada.get("/parts/L/moves").int_at("items.size") == 0
  })
}

test "neither a late swap nor a withdrawn one can put a module inside itself" {
  with_stock((ada, _) => {
    expect_saved(swap_parts(ada, june(10), [("M", "M2")]))
    expect outcome(swap_parts(ada, june(5), [("M2", "M")])) == "409 nesting_loop"

    shelved = swap_parts(ada, june(8), [("M2", "shelf")])
    expect_saved(swap_parts(ada, june(5), [("M2", "M")]))
    expect outcome(withdraw_swap(ada, shelved)) == "409 nesting_loop"
    expect_saved(swap_parts(ada, june(12), [("M2", "M"), ("M", "F")]))
  })
}

test "of two swaps that make a loop and arrive at once, only one is saved" {
  with_stock((ada, wes) => {
    outcomes = simulate(only: [], () => tasks.map_index(2, i => match i {
      0 => outcome(swap_parts(wes, june(1), [("M", "M2")]))
      else => outcome(swap_parts(ada, june(2), [("M2", "M")]))
    }))

    expect outcomes.sorted() == ["201", "409 nesting_loop"]
  })
}

// This runs many times, with a crash, a power loss or a bad disk at each write in turn.
test "whatever fails, a swap is saved whole or not at all, and a retry saves it once" {
  with_stock((ada, _) => {
    keyed = ada.with_header("idempotency-key", "relamp")
    reply = simulate(() => swap_parts(keyed, june(2), [("M", "F"), ("L", "M")]))

    saved = ada.get("/parts/M/moves").int_at("items.size")
    expect ada.get("/parts/L/moves").int_at("items.size") == saved
    if reply.end is :status(201) { expect saved == 1 }

    expect_saved(swap_parts(keyed, june(2), [("M", "F"), ("L", "M")]))
    expect ada.get("/fixtures/F").int_at("parts.size") == 2
  })
}

test "a cursor that isn't from this part's moves leads to their first page" {
  with_stock((_, wes) => {
    for day in [1, 2] {
      expect_saved(swap_parts(wes, june(day), [("L", "F"), ("L2", "G")]))
    }

    others = ["/parts/L2/moves", "/fixtures"].map(path => wes.get("{path}?limit=1").text_at("next"))
    for from in others + ["junk", "0", "L", "L.", "L.-1", "L.99999999999999999999"] {
      expect column(wes.get("/parts/L/moves?from={from}"), "items", "at") == [june(2), june(1)]
    }
  })
}

test "a swap shows its moves, its relamps and the lamps that it now displaces" {
  with_stock((ada, wes) => {
    add_part(wes, "L4", "lamp")
    expect_saved(swap_parts(ada, june(1), [("L3", "G")]))
    relamp = "<'part':'L4','to':<'fixture':'G'>,'relamp':true>"
    plain = "<'part':'L2','to':<'fixture':'F'>,'relamp':false>"
    posted = ada.post("/swaps", body("<'at':'{june(10)}','moves':[{relamp},{plain}]>"))
    id = posted.text_at("id")

    moves = "[<'part':'L2','to':<'fixture':'F'>>,{relamp}]"
    expect wes.get("/swaps/{id}").body
      == body("<'id':'{id}','at':'{june(10)}','moves':{moves},'taken_out':['L3']>")

    expect_saved(swap_parts(ada, june(2), [("L", "G")]))
    expect wes.get("/swaps/{id}").json_at("taken_out") == `["L","L3"]`

    expect_withdrawn(withdraw_swap(wes, posted))
    for gone in [id, "unknown"] { expect outcome(wes.get("/swaps/{gone}")) == "404 not_found" }
  })
}

// Their ids begin alike, so that a wrong order shows.
const lamp_ids: List<Text> = ["L", "L-1", "L2", "L_", "l"]

const lamp_places: List<Text> = [
  "shelf", "F", "G", "M", "F as a relamp", "G as a relamp", "M as a relamp",
]

// A swap has one of three days, and may move each lamp. They're posted in reverse order of id.
type Day = Int where 1 <= it <= 3
type PlaceIndex = Int where 0 <= it < lamp_places.size
data DrawnSwap { day: Day, places: [PlaceIndex?; 5] }

// Where each lamp went and when, including by the moves that relamps added.
fn all_moves(by: TestClient) -> List<Text> {
  lamp_ids.flat_map(lamp => {
    listed = by.get("/parts/{lamp}/moves")
    List.filled_by(listed.int_at("items.size"), i => {
      "{lamp} {listed.text_at("items.{i}.at")} {listed.json_at("items.{i}.to")}"
    })
  })
}

test "what a swap shows is all that withdrawing it undoes, and enough to post it again" (
  drawn: [DrawnSwap; 5],
) {
  set_time_limit(120s)
  with_stock((ada, _) => {
    for id in ["L-1", "L_", "l"] { add_part(ada, id, "lamp") }

    var ids = List<Text>()
    for DrawnSwap { day, places } in drawn {
      var moves = List<(Text, Text)>()
      for i, place in reverse places {
        if place is some(index) { moves.push((lamp_ids[i], lamp_places[index])) }
      }

      reply = swap_parts(ada, june(day), moves)
      if reply.status() == 201 { ids.push(reply.text_at("id")) }
    }

    before = all_moves(ada)
    for id in ids {
      shown = ada.get("/swaps/{id}")
      expect shown.status() == 200
      moved = column(shown, "moves", "part")
      added =
        lamp_ids.filter(lamp => not moved.has(lamp) and ada.get("/parts/{lamp}/moves").contains(id))
      expect moved.is_sorted() and shown.json_at("taken_out") == json.encode(added)

      expect_withdrawn(withdraw_swap(ada, shown))
      again = body("<'at':{shown.json_at("at")},'moves':{shown.json_at("moves")}>")
      expect_saved(ada.post("/swaps", again))
      expect all_moves(ada) == before
    }
  })
}
