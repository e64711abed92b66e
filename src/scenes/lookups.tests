// What scenes read back from the server, in forms that are short to compare.
import server/scenarios { Reply, TestClient }

// One field of each item of the list at this path of a reply.
pub fn column(reply: Reply, list: Str, field: Str) -> List<Text> {
  List.filled_by(reply.int_at("{list}.size"), i => reply.text_at("{list}.{i}.{field}"))
}

// The hours at this path of a reply, as in "30.00 to 40.00".
pub fn range_at(reply: Reply, path: Str) -> Text {
  "{reply.json_at("{path}.low")} to {reply.json_at("{path}.high")}"
}

// A part's hours, as in "16.00 to 40.00, 0.00 unmetered".
pub fn part_hours(by: TestClient, part: Str) -> Text {
  report = by.get("/reports/parts/{part}")
  "{range_at(report, "hours")}, {report.json_at("hours.unmetered")} unmetered"
}

// What `part_hours` gives if the readings leave no doubt.
pub fn exactly(hours: Int) -> Text { "{hours}.00 to {hours}.00, 0.00 unmetered" }

// A fixture's verdict for a tour, and any kinds that it's missing, as in `no_parts ["lamp"]`.
pub fn verdict(by: TestClient, fixture: Str, hours: Str = "300") -> Text {
  tour = by.get("/reports/tour?hours={hours}&fixture={fixture}")
  "{tour.text_at("items.0.verdict")} {tour.json_at("items.0.missing")}".trim_suffix(" []")
}

// The ids of the parts that are in a fixture now, in order, as in "L N".
pub fn held(by: TestClient, fixture: Str) -> Text {
  column(by.get("/fixtures/{fixture}"), "parts", "id").sorted().join(" ")
}

pub fn rental_hours(by: TestClient, rental: Str) -> Text {
  range_at(by.get("/reports/rentals/{rental}"), "hours")
}

// The text at this path of a reply, or "null".
pub fn text_or_null(reply: Reply, path: Str) -> Text {
  if reply.json_at(path) == "null" { "null" } else { reply.text_at(path) }
}

pub fn out_on(by: TestClient, fixture: Str) -> Text {
  text_or_null(by.get("/fixtures/{fixture}"), "out_on")
}

// A fixture's `stored_since`, which has to be the same in a tour, whether or not that names it.
pub fn stored_since(by: TestClient, fixture: Str) -> Text {
  since = text_or_null(by.get("/fixtures/{fixture}"), "stored_since")
  for query in ["", "&fixture={fixture}"] {
    tour = by.get("/reports/tour?hours=300{query}")
    i = column(tour, "items", "id").find(fixture) else panic("the tour lists it")
    expect text_or_null(tour, "items.{i}.stored_since") == since
  }

  since
}
