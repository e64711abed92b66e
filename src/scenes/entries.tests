// The one way for a scene to post or withdraw each kind of entry. Each returns the server's reply.
import json
import server/scenarios { Reply, TestClient }
import ./helpers { body }

pub fn read_meter(by: TestClient, at: Str, fixture: Str, hours: Int) -> Reply {
  by.post("/fixtures/{fixture}/readings", body("<'at':'{at}','hours':{hours}>"))
}

fn replacement(at: Str, old_hours: Int?, new_hours: Int) -> Text {
  known = if old_hours is some(hours) { "'old_hours':{hours}," } else { "" }
  body("<'at':'{at}',{known}'new_hours':{new_hours}>")
}

pub fn replace_meter(
  by: TestClient,
  at: Str,
  fixture: Str,
  old_hours: Int?,
  new_hours: Int,
) -> Reply {
  by.post("/fixtures/{fixture}/meter-replacements", replacement(at, old_hours, new_hours))
}

// Corrects the replacement that's recorded at `wrong_at`.
pub fn correct_replacement(
  by: TestClient,
  wrong_at: Str,
  fixture: Str,
  at: Str,
  old_hours: Int?,
  new_hours: Int,
) -> Reply {
  path = "/fixtures/{fixture}/meter-replacements/{wrong_at}"
  by.put(path, replacement(at, old_hours, new_hours))
}

// Each move is a part and where it goes. That's "shelf", or an id, where a fixture's starts with F
// or G. It may be followed by " as a relamp".
pub fn swap_parts(by: TestClient, at: Str, moves: [(Text, Text)]) -> Reply {
  listed = moves.map(((part, words)) => {
    to = words.trim_suffix(" as a relamp")
    relamp = if to == words { "" } else { ",'relamp':true" }
    kind = if to.starts_with("F") or to.starts_with("G") { "fixture" } else { "module" }
    if to == "shelf" {
      "<'part':'{part}','to':'shelf'{relamp}>"
    } else {
      "<'part':'{part}','to':<'{kind}':'{to}'>{relamp}>"
    }
  })

  by.post("/swaps", body("<'at':'{at}','moves':[{listed.join(",")}]>"))
}

fn load(at: Str, fixtures: [Text]) -> Text {
  json.object().put("at", at).put("fixtures", fixtures).finish()
}

pub fn depart(by: TestClient, at: Str, rental: Str, fixtures: [Text]) -> Reply {
  by.post("/rentals/{rental}/departures", load(at, fixtures))
}

pub fn come_back(by: TestClient, at: Str, rental: Str, fixtures: [Text]) -> Reply {
  by.post("/rentals/{rental}/returns", load(at, fixtures))
}

pub fn put_away(by: TestClient, at: Str, fixtures: [Text]) -> Reply {
  by.post("/storage/put-aways", load(at, fixtures))
}

pub fn take_out(by: TestClient, at: Str, fixtures: [Text]) -> Reply {
  by.post("/storage/take-outs", load(at, fixtures))
}

// `list` is "readings", "trips", "returns" or "storage".
pub fn withdraw(by: TestClient, at: Str, fixture: Str, list: Str) -> Reply {
  by.delete("/fixtures/{fixture}/{list}/{at}")
}

// `swap` is a reply that shows it.
pub fn withdraw_swap(by: TestClient, swap: Reply) -> Reply {
  by.delete("/swaps/{swap.text_at("id")}")
}
