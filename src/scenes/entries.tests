// The one way for a scene to post or withdraw each kind of entry. Each returns the server's reply.
import server/scenarios { Reply, TestClient }
import ./helpers { body }

pub fn read_meter(by: TestClient, at: Str, fixture: Str, hours: Int) -> Reply {
  by.post("/fixtures/{fixture}/readings", body("<'at':'{at}','hours':{hours}>"))
}

fn replacement(at: Str, old_hours: Int?, new_hours: Int) -> Text {
  known = if old_hours is some(hours) { "'old_hours':{hours}," } else { "" }
  body("<'at':'{at}',{known}'new_hours':{new_hours}>")
}

pub fn replace_meter(
  by: TestClient,
  at: Str,
  fixture: Str,
  old_hours: Int?,
  new_hours: Int,
) -> Reply {
  by.post("/fixtures/{fixture}/meter-replacements", replacement(at, old_hours, new_hours))
}

// `list` is "readings", "trips", "returns" or "storage".
pub fn withdraw(by: TestClient, at: Str, fixture: Str, list: Str) -> Reply {
  by.delete("/fixtures/{fixture}/{list}/{at}")
}
