// A tour's verdict by the life that's left, and which fixtures it lists.
import server/scenarios { Reply, wait }
import ../main { with_server }
import ./entries { come_back, depart, put_away, read_meter, swap_parts, withdraw }
import ./helpers {
  add_fixture, add_part, add_rental, body, expect_saved, expect_withdrawn, june, log_in, outcome,
  set_clock, with_stock, with_stock_at,
}
import ./lookups { column, verdict }

with scenarios

test "README.md's example has the reply that it shows, on any later day" {
  with_server(() => {
    ada = log_in("ada")
    add_fixture(ada, "F1")
    for id in ["L1", "L2"] { add_part(ada, id, "lamp") }
    add_rental(ada, "R1")
    expect_saved(swap_parts(ada, june(1), [("L1", "F1")]))
    expect_saved(read_meter(ada, june(1), "F1", 500))
    expect_saved(depart(ada, june(1), "R1", ["F1"]))
    expect_saved(swap_parts(ada, june(4), [("L1", "shelf"), ("L2", "F1")]))
    expect_saved(come_back(ada, june(5), "R1", ["F1"]))
    expect_saved(read_meter(ada, june(5), "F1", 540))
    expect_saved(put_away(ada, june(5), ["F1"]))

    lamp = "'id':'L2','lasts':true,'hours_left':726.00,'life_hours':750.00"
    hours = "'hours':<'low':0.00,'high':24.00,'unmetered':0.00>"
    fixture = "'id':'F1','model':'Spot 700','verdict':'cleared','missing':[],'out_on':null"
    item = "<{fixture},'stored_since':'{june(5)}','parts':[<{lamp},{hours}>]>"
    for now in [june(6), "2046-06-06T00:00:00Z"] {
      expect set_clock(now).get("/reports/tour?hours=300").body
        == body("<'items':[{item}],'next':null>")
    }
  })
}

test "a fixture is cleared by the highest figure of its most worn part, however deep that is" {
  with_stock_at(june(29, hour: 9), ada => {
    add_part(ada, "L600", "lamp", prior: 600)
    expect_saved(read_meter(ada, june(1), "F", 0))
    expect_saved(swap_parts(ada, june(1), [("M2", "M"), ("M", "F")]))
    expect_saved(swap_parts(ada, june(10), [("L600", "M2")]))
    expect_saved(read_meter(ada, june(29, hour: 9), "F", 100))

    // The lamp has run 600 to 700 of its 750 hours, and the moment since that reading.
    expect verdict(ada, "F", "49.9") == "cleared"
    expect verdict(ada, "F", "50.01") == "too_little_life"
    all = ada.get("/reports/tour?hours=60")
    expect all.json_at("items.0.parts.1.lasts") == "true"
    expect all.text_at("items.0.parts.2.id") == "L600"
      and all.json_at("items.0.parts.2.lasts") == "false"
    expect all.text_at("items.1.verdict") == "no_parts"

    expect_saved(swap_parts(ada, june(28), [("L600", "shelf"), ("L", "M2")]))
    expect verdict(ada, "F", "600") == "cleared"
    expect ada.get("/reports/tour?hours=1&fixture=F&fixture=H").status() == 404
    expect ada.get("/reports/tour?hours={each("", "-1", "many")}").status() == 400
  })
}

test "an old reading can't clear a fixture that may have run since" {
  with_stock_at(june(29, hour: 9), ada => {
    expect_saved(swap_parts(ada, june(28), [("L", "F")]))
    expect_saved(read_meter(ada, june(28), "F", 0))
    expect verdict(ada, "F", "700") == "cleared"

    wait(24h)
    expect verdict(ada, "F", "700") == "too_little_life"
    expect_saved(read_meter(ada, june(30, hour: 9), "F", 2))
    expect verdict(ada, "F", "700") == "cleared"
  })
}

test "a tour shows the life that each part is sure to have left, even when that's below zero" {
  with_stock_at(june(29, hour: 9), ada => {
    add_part(ada, "L700", "lamp", prior: 700)
    expect_saved(read_meter(ada, june(1), "F", 0))
    expect_saved(swap_parts(ada, june(1), [("M", "F")]))
    expect_saved(swap_parts(ada, june(2), [("L700", "M")]))
    expect_saved(read_meter(ada, june(28), "F", 30))

    // It's a moment over 33 hours since that reading.
    path = "/reports/tour?hours=10{each("", "&fixture=F")}"
    tour = ada.get(path)
    expect tour.text_at("items.0.verdict") == "too_little_life"
    expect tour.json_at("items.0.parts.0.hours_left") == "19936.99"
    expect tour.json_at("items.0.parts.1.hours_left") == "-13.01"
    expect tour.json_at("items.0.parts.1.hours") == `{"low":706.00,"high":763.01,"unmetered":33.01}`

    expect ada.put("/parts/L700", `{"life_hours":173.01,"prior_hours":100}`).status() == 200
    corrected = ada.get(path)
    expect corrected.text_at("items.0.verdict") == "cleared"
    expect corrected.json_at("items.0.parts.1.life_hours") == "173.01"
    expect corrected.json_at("items.0.parts.1.hours_left") == "10.00"
  })
}

test "a tour shows the rental that a fixture is still out on, and may clear it anyway" {
  with_stock_at(june(29), ada => {
    expect_saved(swap_parts(ada, june(28), [("L", "F")]))
    expect_saved(depart(ada, june(10), "S", ["F"]))
    expect_saved(depart(ada, june(1), "R", ["F"]))

    path = "/reports/tour?hours=10{each("", "&fixture=F&fixture=G")}"
    tour = ada.get(path)
    expect tour.text_at("items.0.out_on") == "S" and tour.text_at("items.0.verdict") == "cleared"
    expect tour.json_at("items.1.out_on") == "null"

    expect_saved(come_back(ada, june(12), "S", ["F"]))
    expect ada.get(path).json_at("items.0.out_on") == "null"
    expect_withdrawn(withdraw(ada, june(10), "F", "trips"))
    expect ada.get(path).text_at("items.0.out_on") == "R"
  })
}

fn listed_ids(page: Reply) -> List<Text> { column(page, "items", "id") }

test "a tour refuses a misspelled name, and lists each named fixture once" {
  with_stock((ada, _) => {
    for (query, name) in [("hours=300&fixtures=F", "fixtures"), ("hour=300", "hour")] {
      refused = ada.get("/reports/tour?{query}")
      expect outcome(refused) == "400 unknown_name" and refused.text_at("field") == name
    }

    expect listed_ids(ada.get("/reports/tour?hours=300&fixture=G&fixture=F&fixture=G"))
      == ["G", "F"]
    first = ada.get("/reports/tour?hours=300&limit=1")
    expect listed_ids(first) == ["F"]
    expect listed_ids(ada.get("/reports/tour?hours=300&from={first.text_at("next")}")) == ["G"]
  })
}

test "a tour that names fixtures isn't paged, and only a tour refuses a misspelled name" {
  with_stock((ada, _) => {
    tour = ada.get("/reports/tour?hours=300&fixture=G&fixture=F&limit=1")
    expect listed_ids(tour) == ["G", "F"] and tour.json_at("next") == "null"
    expect listed_ids(ada.get("/fixtures?limt=1")) == ["F", "G"]
  })
}

// The parts of a tour's query. A stranger has any name at all, which is sent escaped.
type Light = f | g | h
type QueryPart = named(Light) | escaped(Light) | gap | near_miss(NearMiss) | stranger(Text)
type NearMiss = Int where 0 <= it < near_misses.size

const near_misses: List<Text> = [
  "fixtures=f", "Fixture=f", "fixture[]=f", "fixture+=f", "%ff=f", "=f", "f",
]

test "a tour lists what was named, in that order and once each, or refuses what it can't follow" (
  parts: [QueryPart; 12],
) {
  set_time_limit(120s)
  with_server(() => {
    ada = log_in("ada")
    for light in Light.all { add_fixture(ada, light.name) }

    var path = "/reports/tour?hours=300", named = List<Text>()
    for part in parts {
      match part {
        :named(light) | :escaped(light) => {
          path += if part is :named(_) { "&fixture={light}" } else { "&%66ixture={light}" }
          named.push_unique("{light}")
        }
        :gap => path += "&"
        :near_miss(i) => expect outcome(ada.get("{path}&{near_misses[i]}")) == "400 unknown_name"
        :stranger(name) => if not ["hours", "fixture", "limit", "from"].has(name) {
          expect outcome(ada.get("{path}&{name.percent_encode()}=1")) == "400 unknown_name"
        }
      }

      expect listed_ids(ada.get(path)) == if named.is_empty() { ["f", "g", "h"] } else { named }
    }
  })
}
