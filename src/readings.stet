// Meter readings and meter replacements. They're kept in the order of when they happened, whenever
// they were posted.
import error
import json { Json }
import server/http { Created, Reply, Request, Response }
import server/verbs { Verbs }
import ./access { Worker }
import ./hours { Hours }
import ./meter { Event, Mark, Replacement }
import ./paging { Page, Wanted }
import ./state { database, State }
import ./storage
import ./timeline { Instant, Span }
import ./worlds { are_neighbors, has_mark }

pub fn add_routes(edit router: http.Router<Text>) {
  router.write("POST /fixtures/:id/readings", post_reading)
  router.write("POST /fixtures/:id/meter-replacements", post_replacement)
  router.write("PUT /fixtures/:id/meter-replacements/:at", put_replacement)
  router.read("GET /fixtures/:id/readings", list)
  router.write("DELETE /fixtures/:id/readings/:at", delete)
}

// Whether these are some of the fixture's marks, in order and with none skipped.
spec fn are_in_a_row(marks: [Mark], state: State, fixture: Str) -> Bool {
  every i, mark in marks {
    has_mark(state, fixture, mark) and (i == 0 or are_neighbors(state, fixture, marks[i - 1], mark))
  }
}

// Whether each mark that's left out is beyond one that's already outside the time from `from` to
// `to`.
pub spec fn are_marks_around(
  marks: [Mark],
  state: State,
  fixture: Str,
  from: Instant,
  to: Instant,
) -> Bool {
  are_in_a_row(marks, state, fixture) and every t: Instant {
    if state.readings.row((fixture, t)) is not none {
      marks.any(mark => mark.at == t)
        or (marks.size > 0 and (t < marks[0].at < from or to < marks[marks.size - 1].at < t))
    }
  }
}

// Returns the marks that bear on the time between `from` and `to`, in order. Those are the ones in
// it, and the nearest on each side.
pub fn marks_around(state: State, fixture: Str, from: Instant, to: Instant) -> List<Mark> {
  proved require from <= to
  claim are_marks_around(result, state, fixture, from, to)
  claim every i in 1..result.size { result[i - 1].at <= to and from <= result[i].at }

  var marks = List<Mark>()
  if state.readings.all().under(fixture).before((fixture, from)).reversed().first() is some(row) {
    marks.push(Mark { at: row.key().1, event: row.value() })
  }

  for row in state.readings.all().under(fixture).from((fixture, from)) {
    invariant are_in_a_row(marks, state, fixture)
    invariant every i, mark in marks { mark.at <= to and (i == 0 or from <= mark.at) }
    invariant every key: (Text, Instant) {
      _rest.rows_left().has(key)
        == (key.0 == fixture
          and state.readings.row(key) is not none
          and key.1 > (marks.last()?.at else -1))
    }

    invariant every t: Instant {
      if state.readings.row((fixture, t)) is not none
          and marks.size > 0
          and t <= marks[marks.size - 1].at {
        marks.any(mark => mark.at == t) or t < marks[0].at < from
      }
    }

    (_, at) = row.key()
    marks.push(Mark { at, event: row.value() })
    if at > to { break }
  }

  marks
}

// Whether every mark is of a registered fixture, and agrees with its neighbors.
pub spec fn are_possible(state: State) -> Bool {
  worlds.readings_agree(state) and every key: (Text, Instant) {
    state.readings.row(key) is none or state.fixtures.row(key.0) is not none
  }
}

// Whether the neighbors that meet at this time agree, or those on either side of it.
spec fn agree_around(state: State, fixture: Str, at: Instant) -> Bool {
  every earlier: Mark {
    every later: Mark {
      if are_neighbors(state, fixture, earlier, later) and earlier.at <= at <= later.at {
        meter.agree(earlier, later)
      }
    }
  }
}

pub data Disagreement { earlier: Instant, later: Instant, fault: meter.Fault }

// Looks for two marks that can't both be true, after one at this time was added or removed.
pub fn disagreement(state: State, fixture: Str, at: Instant) -> Disagreement? {
  claim (result is none) == agree_around(state, fixture, at)

  marks = marks_around(state, fixture, at, at)
  for i in 1..marks.size {
    fault = meter.fault(marks[i - 1], marks[i]) else continue
    return Disagreement { earlier: marks[i - 1].at, later: marks[i].at, fault }
  }

  none
}

fn check_agreement(state: State, fixture: Str, at: Instant) {
  found = disagreement(state, fixture, at) else return
  (from, to) = (timeline.moment(found.earlier), timeline.moment(found.later))
  match found.fault {
    :runs_backward => fail error.conflict(
      "the meter would run backward from {from} to {to}, so if it was replaced, post that first",
      code: "meter_runs_backward",
    )
    :outruns_clock => fail error.conflict(
      "the meter would gain more hours than passed from {from} to {to}",
      code: "meter_outruns_clock",
    )
  }
}

fn check_storage(state: State, fixture: Str, at: Instant) {
  storage.check_meter(state, fixture, Span { from: at, to: at })
}

fn add_mark(edit state: State, fixture: Str, mark: Mark) {
  if state.readings.has((fixture, mark.at)) {
    fail error.conflict("the meter already has an entry at that time", code: "already_recorded")
  }

  state.readings.insert((fixture, mark.at), mark.event)
}

pub fn record(edit state: State, fixture: Str, mark: Mark) {
  claim if succeeds and are_possible(old state) { are_possible(state) }
  claim if succeeds and storage.are_possible(old state) { storage.are_possible(state) }

  // A new mark for a registered fixture is only refused if it disagrees with the others, or with
  // the fixture's storage.
  claim if (old state).fixtures.has(fixture) and not (old state).readings.has((fixture, mark.at)) {
    has_mark(state, fixture, mark)
      and (succeeds or not (worlds.readings_agree(state) and worlds.nothing_ran_in_storage(state)))
  }

  _ = state.fixture(fixture)
  add_mark(edit state, fixture, mark)
  check_agreement(state, fixture, mark.at)
  check_storage(state, fixture, mark.at)
}

pub fn withdraw(edit state: State, fixture: Str, at: Instant) {
  claim if succeeds and are_possible(old state) { are_possible(state) }
  claim if succeeds and storage.are_possible(old state) { storage.are_possible(state) }

  if not state.readings.has((fixture, at)) { fail error.not_found() }
  state.readings.remove((fixture, at))
  check_agreement(state, fixture, at)
  check_storage(state, fixture, at)
}

// Puts a mark in the place of the replacement at this time. Only the result is checked, since the
// readings on either side may disagree without one or the other.
pub fn correct(edit state: State, fixture: Str, at: Instant, mark: Mark) {
  claim if succeeds and are_possible(old state) { are_possible(state) }
  claim if succeeds and storage.are_possible(old state) { storage.are_possible(state) }

  // It leaves no trace of the mistake, and changes nothing else.
  spec was = (old state).readings
  claim identical(state, State { ..old state, readings: state.readings })
  claim if succeeds {
    every key: (Text, Instant) {
      state.readings.row(key)
        == if key.0 == fixture and key.1 == mark.at {
          mark.event
        } else if key.0 == fixture and key.1 == at {
          none
        } else {
          was.row(key)
        }
    }
  }

  // Only a replacement goes. If the mark's time is free, it's only refused for an impossible
  // result.
  claim if was.row((fixture, at)) is some(:replacement(_))
      and (mark.at == at or was.row((fixture, mark.at)) is none) {
    has_mark(state, fixture, mark)
      and (succeeds or not (worlds.readings_agree(state) and worlds.nothing_ran_in_storage(state)))
  } else {
    fails
  }

  if state.readings.get((fixture, at)) is not some(:replacement(_)) { fail error.not_found() }
  state.readings.remove((fixture, at))
  add_mark(edit state, fixture, mark)

  // Running in storage is the last reason for refusing, and a refusal names the earliest readings.
  (earlier, later) = (min(at, mark.at), max(at, mark.at))
  check_agreement(state, fixture, earlier)
  check_agreement(state, fixture, later)
  check_storage(state, fixture, earlier)
  check_storage(state, fixture, later)
}

// A reading has `hours`. A replacement has `new_hours`, and `old_hours` if they're known.
data MarkJson is Json {
  at: Moment,
  hours: Hours? = none,
  old_hours: Hours? = none,
  new_hours: Hours? = none,
}

fn mark_json(when: Instant, event: Event) -> MarkJson {
  at = timeline.moment(when)
  match event {
    :reading(hours) => MarkJson { at, hours }
    :replacement(change) => MarkJson {
      at,
      old_hours: change.old_hours,
      new_hours: change.new_hours,
    }
  }
}

data NewReading is Json { at: Moment, hours: Hours }

fn post_reading(caller: Worker, request: Request, id: Str, new: NewReading) -> Response {
  post(caller, request, id, new.at, :reading(new.hours))
}

data NewReplacement is Json { at: Moment, old_hours: Hours?, new_hours: Hours }

fn NewReplacement.event(self) -> Event {
  :replacement(Replacement { old_hours: @old_hours, new_hours: @new_hours })
}

fn post_replacement(caller: Worker, request: Request, id: Str, new: NewReplacement) -> Response {
  post(caller, request, id, new.at, new.event())
}

fn put_replacement(
  caller: Worker,
  request: Request,
  id: Str,
  at: Moment,
  new: NewReplacement,
) -> Response {
  database.write(request, caller, (state, tx) => {
    mark = Mark { at: timeline.posted(new.at, tx.now), event: new.event() }
    correct(edit state, id, error.found(timeline.instant(at)), mark)
    http.json_of(200, mark_json(mark.at, mark.event))
  })
}

fn post(caller: Worker, request: Request, fixture: Str, when: Moment, event: Event) -> Response {
  database.write(request, caller, (state, tx) => {
    at = timeline.posted(when, tx.now)
    record(edit state, fixture, Mark { at, event })
    Created(mark_json(at, event)).respond()
  })
}

fn list(_: Worker, request: Request, id: Str, wanted: Wanted) -> Page<MarkJson> {
  database.read(request, state => {
    _ = state.fixture(id)
    rows = state.readings.all().under(id).reversed()
    paging.reply(
      rows.page(wanted.from, wanted.limit, ((_, at), event) => some(mark_json(at, event)))
    )
  })
}

fn delete(caller: Worker, request: Request, id: Str, at: Moment) -> Response {
  database.write(request, caller, (state, _) => {
    withdraw(edit state, id, error.found(timeline.instant(at)))
    http.empty(204)
  })
}
