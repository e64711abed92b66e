// When each fixture was stored unpowered. That's from a put-away until its next take-out or
// departure, by the entries' own times, whenever they were posted.
part proofs/storage

import error
import ./history { in_order, in_spans }
import ./meter { Mark }
import ./readings
import ./state { Handling, State }
import ./timeline { Instant, Span, end_of_time }
import ./trips
import ./worlds { is_in_storage }

// Whether every entry is of a registered fixture, and no meter must have run in storage.
pub spec fn are_possible(state: State) -> Bool {
  worlds.nothing_ran_in_storage(state) and every key: (Text, Instant) {
    state.storage.row(key) is none or state.fixtures.row(key.0) is not none
  }
}

// Returns when the fixture's present unbroken storage began.
pub fn stored_since(state: State, fixture: Str) -> Instant? {
  claim (result is not none) == is_in_storage(state, fixture, end_of_time - 1)
  claim if result is some(began) and trips.are_possible(state) {
    not is_in_storage(state, fixture, began - 1)
      and every t in began..end_of_time { is_in_storage(state, fixture, t) }
  }

  var since: Instant? = none
  for row in state.storage.all().under(fixture).before((fixture, end_of_time)).reversed() {
    invariant every key: (Text, Instant) {
      _rest.rows_left().has(key)
        == (key.0 == fixture
          and key.1 < (since else end_of_time)
          and state.storage.row(key) is not none)
    }

    invariant if since is some(began) {
      began < end_of_time
        and state.storage.row((fixture, began)) == :put_away
        and trips.no_departure_between(state, fixture, began, end_of_time)
        and every t: Instant {
          if began < t < end_of_time { state.storage.row((fixture, t)) != :take_out }
        }
    }

    (_, at) = row.key()
    if row.value() is :take_out or trips.next_departure(state, fixture, at) < end_of_time { break }
    since = at
  }

  since
}

// Returns the pieces of a span for which the fixture wasn't stored, in order.
pub fn unstored(state: State, fixture: Str, during: Span) -> List<Span> {
  claim in_order(result)
  claim every t: Int {
    in_spans(result, t) == (during.has(t) and not is_in_storage(state, fixture, t))
  }

  var found = List<Span>(), to = during.to
  for row in state.storage.all().under(fixture).before((fixture, during.to)).reversed() {
    invariant to == during.to or during.from < to < during.to
    invariant every key: (Text, Instant) {
      _rest.rows_left().has(key)
        == (key.0 == fixture and key.1 < to and state.storage.row(key) is not none)
    }

    invariant every i in 1..found.size { found[i].to <= found[i - 1].from }
    invariant every span in found { to <= span.from }
    invariant every t: Int {
      in_spans(found, t) == (to <= t and during.has(t) and not is_in_storage(state, fixture, t))
    }

    (_, at) = row.key()
    freed = if row.value() is :take_out { at } else { trips.next_departure(state, fixture, at) }
    prove every t in at..to { is_in_storage(state, fixture, t) == (t < freed) }
    from = max(freed, during.from)
    if from < to { found.push(Span { from, to }) }
    to = at
    if to <= during.from { break }
  }

  if during.from < to { found.push(Span { from: during.from, to }) }
  found.reversed()
}

// Returns the time from `at` until the fixture's next put-away, take-out or departure. An entry at
// `at` makes no difference to whether it's stored at any other time.
pub fn until_next_entry(state: State, fixture: Str, at: Instant) -> Span {
  claim result.from == at
  claim every t: Instant { t <= result.to or not is_quiet(state, fixture, at, t) }

  next = state.storage.all().under(fixture).after((fixture, at)).limit(1).keys()
  Span {
    from: at,
    to: min(next.first()?.1 else end_of_time, trips.next_departure(state, fixture, at)),
  }
}

// Looks in and around a span for two readings that the meter must have run in storage between, and
// returns their times.
pub fn overrun(state: State, fixture: Str, around: Span) -> Span? {
  claim (result is none) == worlds.had_time_around(state, fixture, around.from, around.to)

  marks = readings.marks_around(state, fixture, around.from, around.to)
  if marks.size < 2 { return none }
  prove every j in 0..marks.size { marks[0].at <= marks[j].at <= marks[marks.size - 1].at }
  free = unstored(state, fixture, Span { from: marks[0].at, to: marks[marks.size - 1].at })
  for i in 1..marks.size {
    invariant every j in 1..i { worlds.had_time(state, fixture, marks[j - 1], marks[j]) }

    proof worlds.spans_give_unstored_time(free, state, fixture, marks[i - 1].at, marks[i].at)
    if meter.ran_in_storage(marks[i - 1], marks[i], free) {
      return Span { from: marks[i - 1].at, to: marks[i].at }
    }
  }

  prove every earlier: Mark {
    every later: Mark {
      if worlds.are_neighbors(state, fixture, earlier, later)
          and earlier.at <= around.to
          and around.from <= later.at {
        worlds.had_time(state, fixture, earlier, later)
      }
    }
  } by {
    if marks.find_where(mark => mark.at == later.at) is some(i) and i > 0 {
      prove marks[i - 1] == earlier and marks[i] == later
    }
  }

  none
}

pub fn check_meter(state: State, fixture: Str, around: Span) {
  claim succeeds == worlds.had_time_around(state, fixture, around.from, around.to)

  found = overrun(state, fixture, around) else return
  (from, to) = (timeline.moment(found.from), timeline.moment(found.to))
  fail error.conflict(
    "the meter would have run in storage from {from} to {to}, so a take-out or a departure may need posting first",
    code: "ran_in_storage",
  )
}

// Checks the meter after a change at this time that may have lengthened some storage.
pub fn check_meter_from(state: State, fixture: Str, at: Instant) {
  check_meter(state, fixture, until_next_entry(state, fixture, at))
}

// Records a put-away or a take-out of each fixture.
pub fn record(edit state: State, fixtures: [Text], at: Instant, handling: Handling) {
  claim if succeeds and are_possible(old state) { are_possible(state) }
  claim if succeeds and trips.are_possible(old state) { trips.are_possible(state) }

  spec before = state
  for i, fixture in fixtures {
    invariant every key: (Text, Instant) {
      state.storage.row(key) == before.storage.row(key)
        or (key.1 == at
          and fixtures[..i].has(key.0)
          and state.fixtures.row(key.0) is not none
          and before.storage.row(key) is none
          and state.storage.row(key) == handling)
    }

    add_entry(edit state, fixture, at, handling) catch e {
      fail error.with_field(e, "fixtures[{i}]")
    }
  }

  // A take-out only leaves a meter more time. A put-away's check waits for all of the fixtures,
  // since any other reason for refusing comes first.
  if handling is :put_away {
    for i, fixture in fixtures {
      check_meter_from(state, fixture, at) catch e { fail error.with_field(e, "fixtures[{i}]") }
    }
  }

  proof checking_near_the_change_is_enough(before, state, at)
}

fn add_entry(edit state: State, fixture: Str, at: Instant, handling: Handling) {
  _ = state.fixture(fixture)
  if state.storage.has((fixture, at)) {
    fail error.conflict(
      "the fixture already has a put-away or a take-out at that time",
      code: "already_recorded",
    )
  }

  if handling is :put_away and state.trips.has((fixture, at)) {
    fail error.conflict(
      "the fixture already has a departure at that time",
      code: "already_recorded",
    )
  }

  if handling is :put_away and trips.is_before_a_return(state, fixture, at) {
    fail error.conflict("the fixture was out on a rental at that time", code: "already_out")
  }

  state.storage.insert((fixture, at), handling)
}

pub fn withdraw(edit state: State, fixture: Str, at: Instant) {
  claim if succeeds and are_possible(old state) { are_possible(state) }
  claim if succeeds and trips.are_possible(old state) { trips.are_possible(state) }

  spec before = state
  if not state.storage.has((fixture, at)) { fail error.not_found() }
  state.storage.remove((fixture, at))
  check_meter_from(state, fixture, at)
  proof checking_near_the_change_is_enough(before, state, at)
}
