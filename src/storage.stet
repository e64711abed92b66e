// When each fixture was stored unpowered. That's from a put-away until its next take-out or
// departure, by the entries' own times, whenever they were posted.
import error
import json { Json }
import server/http { Created, Reply, Request, Response }
import server/verbs { Verbs }
import ./access { Worker }
import ./history { in_order, is_fitted }
import ./meter
import ./paging { Page, Wanted }
import ./readings
import ./rentals { Load }
import ./state { database, Handling, State }
import ./timeline { Instant, Span, end_of_time }
import ./trips
import ./worlds { is_in_storage }

pub fn add_routes(edit router: http.Router<Text>) {
  router.write("POST /storage/put-aways", post_put_away)
  router.write("POST /storage/take-outs", post_take_out)
  router.read("GET /fixtures/:id/storage", list)
  router.write("DELETE /fixtures/:id/storage/:at", delete)
}

// Returns when the fixture's present unbroken storage began.
pub fn stored_since(state: State, fixture: Str) -> Instant? {
  claim (result is not none) == is_in_storage(state, fixture, end_of_time - 1)
  claim if result is some(began) {
    not is_in_storage(state, fixture, began - 1)
      and every t in began..end_of_time { is_in_storage(state, fixture, t) }
  }

  var since: Instant? = none
  for row in state.storage.all().under(fixture).before((fixture, end_of_time)).reversed() {
    (_, at) = row.key()
    if row.value() is :take_out or trips.next_departure(state, fixture, at) < end_of_time { break }
    since = at
  }

  since
}

// Returns the pieces of a span for which the fixture wasn't stored, in order.
pub fn unstored(state: State, fixture: Str, during: Span) -> List<Span> {
  claim in_order(result)
  claim every t: Int {
    is_fitted(result, t) == (during.has(t) and not is_in_storage(state, fixture, t))
  }

  var found = List<Span>(), to = during.to
  for row in state.storage.all().under(fixture).before((fixture, during.to)).reversed() {
    (_, at) = row.key()
    freed = if row.value() is :take_out { at } else { trips.next_departure(state, fixture, at) }
    from = max(freed, during.from)
    if from < to { found.push(Span { from, to }) }
    to = at
    if to <= during.from { break }
  }

  if during.from < to { found.push(Span { from: during.from, to }) }
  found.reversed()
}

// Returns the time from `at` until the fixture's next put-away, take-out or departure. An entry at
// `at` makes no difference to whether it's stored at any other time.
pub fn until_next_entry(state: State, fixture: Str, at: Instant) -> Span {
  next = state.storage.all().under(fixture).after((fixture, at)).limit(1).keys()
  Span {
    from: at,
    to: min(next.first()?.1 else end_of_time, trips.next_departure(state, fixture, at)),
  }
}

// Looks in and around a span for two readings that the meter must have run in storage between, and
// returns their times.
pub fn overrun(state: State, fixture: Str, around: Span) -> Span? {
  claim (result is none) == worlds.had_time_around(state, fixture, around.from, around.to)

  marks = readings.marks_around(state, fixture, around.from, around.to)
  if marks.size < 2 { return none }
  free = unstored(state, fixture, Span { from: marks[0].at, to: marks[marks.size - 1].at })
  for i in 1..marks.size {
    if meter.ran_in_storage(marks[i - 1], marks[i], free) {
      return Span { from: marks[i - 1].at, to: marks[i].at }
    }
  }

  none
}

pub fn check_meter(state: State, fixture: Str, around: Span) {
  found = overrun(state, fixture, around) else return
  (from, to) = (timeline.moment(found.from), timeline.moment(found.to))
  fail error.conflict(
    "the meter would have run in storage from {from} to {to}, so a take-out or a departure may need posting first",
    code: "ran_in_storage",
  )
}

pub fn record(edit state: State, fixtures: [Text], at: Instant, handling: Handling) {
  for i, fixture in fixtures {
    add_entry(edit state, fixture, at, handling) catch e {
      fail error.with_field(e, "fixtures[{i}]")
    }
  }

  // A take-out only leaves a meter more time.
  if handling is :take_out { return }

  // This waits for all of the fixtures, since any other reason for refusing comes first.
  for i, fixture in fixtures {
    check_meter(state, fixture, until_next_entry(state, fixture, at)) catch e {
      fail error.with_field(e, "fixtures[{i}]")
    }
  }
}

fn add_entry(edit state: State, fixture: Str, at: Instant, handling: Handling) {
  _ = state.fixture(fixture)
  if state.storage.has((fixture, at)) {
    fail error.conflict(
      "the fixture already has a put-away or a take-out at that time",
      code: "already_recorded",
    )
  }

  if handling is :put_away and state.trips.has((fixture, at)) {
    fail error.conflict(
      "the fixture already has a departure at that time",
      code: "already_recorded",
    )
  }

  if handling is :put_away and trips.is_before_a_return(state, fixture, at) {
    fail error.conflict("the fixture was out on a rental at that time", code: "already_out")
  }

  state.storage.insert((fixture, at), handling)
}

pub fn withdraw(edit state: State, fixture: Str, at: Instant) {
  if not state.storage.has((fixture, at)) { fail error.not_found() }
  state.storage.remove((fixture, at))
  check_meter(state, fixture, until_next_entry(state, fixture, at))
}

fn post_put_away(caller: Worker, request: Request, load: Load) -> Response {
  post(caller, request, load, :put_away)
}

fn post_take_out(caller: Worker, request: Request, load: Load) -> Response {
  post(caller, request, load, :take_out)
}

fn post(caller: Worker, request: Request, load: Load, handling: Handling) -> Response {
  database.write(request, caller, (state, tx) => {
    at = timeline.posted(load.at, tx.now)
    record(edit state, load.fixtures, at, handling)
    Created(Load { ..load, at: timeline.moment(at) }).respond()
  })
}

data EntryJson is Json { at: Moment, kind: Handling }

fn list(_: Worker, request: Request, id: Str, wanted: Wanted) -> Page<EntryJson> {
  database.read(request, state => {
    _ = state.fixture(id)
    rows = state.storage.all().under(id).reversed()
    page = rows.page(wanted.from, wanted.limit, ((_, at), kind) => {
      some(EntryJson { at: timeline.moment(at), kind })
    })

    paging.reply(page)
  })
}

fn delete(caller: Worker, request: Request, id: Str, at: Moment) -> Response {
  database.write(request, caller, (state, _) => {
    withdraw(edit state, id, error.found(timeline.instant(at)))
    http.empty(204)
  })
}
