// When each fixture was out, and on which rental. A trip lasts from its departure until its return,
// or until the fixture's next departure or put-away if no return was posted.
import error
import ./nesting { Stay }
import ./state { State, Trip }
import ./storage
import ./timeline { Instant, Span, end_of_time }
import ./worlds { is_in_storage }

// Whether each trip has a registered fixture and rental, none leaves as it's put away, and any
// return comes after its own departure and no later than the next departure or put-away.
pub spec fn are_possible(state: State) -> Bool {
  every key: (Text, Instant) {
    if state.trips.row(key) is some(trip) {
      state.fixtures.row(key.0) is not none
        and state.rentals.row(trip.rental) is not none
        and state.storage.row(key) != :put_away
        and if trip.returned is some(back) {
          key.1 < back and no_end_between(state, key.0, key.1, back)
        } else {
          true
        }
    }
  }
}

// Whether the fixture has no departure that's strictly between these times.
pub spec fn no_departure_between(state: State, fixture: Str, from: Int, to: Int) -> Bool {
  every t: Instant {
    if from < t < to { state.trips.row((fixture, t)) is none }
  }
}

// Whether it has no put-away between them either.
spec fn no_end_between(state: State, fixture: Str, from: Int, to: Int) -> Bool {
  no_departure_between(state, fixture, from, to) and every t: Instant {
    if from < t < to { state.storage.row((fixture, t)) != :put_away }
  }
}

// Whether the fixture was out at time `t`, on a trip that left at `departed`.
spec fn is_away(state: State, fixture: Str, departed: Instant, t: Int) -> Bool {
  trip = state.trips.row((fixture, departed)) else return false
  departed <= t
    and if trip.returned is some(back) {
      t < back
    } else {
      no_end_between(state, fixture, departed, t + 1)
    }
}

pub proof fn a_fixture_is_on_one_trip_at_a_time(
  state: State,
  fixture: Text,
  a: Instant,
  b: Instant,
  t: Instant,
) {
  require are_possible(state), is_away(state, fixture, a, t), is_away(state, fixture, b, t)
  claim a == b
}

pub proof fn a_fixture_on_a_trip_is_not_in_storage(
  state: State,
  fixture: Text,
  departed: Instant,
  t: Instant,
) {
  require are_possible(state), is_away(state, fixture, departed, t)
  claim not is_in_storage(state, fixture, t)
}

pub fn next_departure(state: State, fixture: Str, after: Instant) -> Instant {
  claim result == end_of_time or (after < result and state.trips.row((fixture, result)) is not none)
  claim no_departure_between(state, fixture, after, result)

  next = state.trips.all().under(fixture).after((fixture, after)).limit(1).keys()
  next.first()?.1 else end_of_time
}

// Returns when a trip that left at this time ends, if it has no return.
fn latest_end(state: State, fixture: Str, departed: Instant) -> Instant {
  claim result == end_of_time
    or (departed < result
      and (state.trips.row((fixture, result)) is not none
        or state.storage.row((fixture, result)) == :put_away))
  claim no_end_between(state, fixture, departed, result)

  next = next_departure(state, fixture, departed)
  for row in state.storage.all().under(fixture).after((fixture, departed)).before((fixture, next)) {
    if row.value() is :put_away { return row.key().1 }
  }

  next
}

// Returns the fixture's last departure before this time, and its trip.
fn last_before(state: State, fixture: Str, at: Instant) -> (Instant, Trip)? {
  claim if result is some((departed, trip)) {
    departed < at and state.trips.row((fixture, departed)) == trip
  }

  claim no_departure_between(state, fixture, result?.0 else -1, at)

  rows = state.trips.all().under(fixture).before((fixture, at)).reversed().limit(1).to_list()
  ((_, departed), trip) = try rows.first()
  (departed, trip)
}

// Returns the trip, if any, that has this time strictly between its departure and its return.
fn trip_across(state: State, fixture: Str, at: Instant) -> (Instant, Trip)? {
  (departed, trip) = try last_before(state, fixture, at)
  if trip.returned is some(back) and back > at { (departed, trip) } else { none }
}

pub fn is_before_a_return(state: State, fixture: Str, at: Instant) -> Bool {
  trip_across(state, fixture, at) is not none
}

// Returns whether this trip is over by the next departure or put-away, and starts once the one
// before is over.
pub fn fits(state: State, fixture: Str, departed: Instant, trip: Trip) -> Bool {
  claim if are_possible(state) and state.trips.row((fixture, departed)) == trip { result }

  if state.storage.get((fixture, departed)) == :put_away { return false }
  if trip.returned is some(back) and not (departed < back <= latest_end(state, fixture, departed)) {
    return false
  }

  not is_before_a_return(state, fixture, departed)
}

// Adds a trip, or changes its return. No meter needs checking, since a departure can only shorten
// some storage, and a return neither begins nor ends any. But storage is defined by the table of
// trips, so even for a return, the prover has to be shown that no meter has lost time.
fn save(edit state: State, fixture: Str, departed: Instant, take trip: Trip) {
  claim if storage.are_possible(old state) { storage.are_possible(state) }

  spec before = state
  state.trips.put((fixture, departed), trip)
  proof storage.checking_near_the_change_is_enough(before, state, departed)
}

pub type Direction = out | back

// Records a departure or a return of each fixture.
pub fn record(edit state: State, rental: Str, fixtures: [Text], at: Instant, direction: Direction) {
  spec was_possible = are_possible(old state) and storage.are_possible(old state)
  claim if succeeds and was_possible and state.rentals.has(rental) {
    are_possible(state) and storage.are_possible(state)
  }

  for i, fixture in fixtures {
    // Each fixture's entry keeps the records possible, so the whole load does.
    invariant if was_possible and state.rentals.has(rental) {
      are_possible(state) and storage.are_possible(state)
    }

    {
      match direction {
        :out => depart(edit state, rental, fixture, at)
        :back => come_back(edit state, rental, fixture, at)
      }
    } catch e {
      fail error.with_field(e, "fixtures[{i}]")
    }
  }
}

fn depart(edit state: State, rental: Str, fixture: Str, at: Instant) {
  claim if succeeds { state.trips.row((fixture, at))?.rental == rental }
  claim if succeeds and are_possible(old state) and state.rentals.has(rental) {
    are_possible(state)
  }

  claim if succeeds and storage.are_possible(old state) { storage.are_possible(state) }

  _ = state.fixture(fixture)
  if state.trips.has((fixture, at)) {
    fail error.conflict(
      "the fixture already has a departure at that time",
      code: "already_recorded",
    )
  }

  if state.storage.get((fixture, at)) == :put_away {
    fail error.conflict("the fixture already has a put-away at that time", code: "already_recorded")
  }

  var trip = Trip { rental }
  if trip_across(state, fixture, at) is some((departed, earlier)) {
    if earlier.rental != rental {
      fail error.conflict("the fixture was out on another rental at that time", code: "already_out")
    }

    // Had this departure been posted on time, that return would have been its own.
    trip.returned = earlier.returned
    save(edit state, fixture, departed, Trip { rental })
  }

  save(edit state, fixture, at, trip)
}

// Whether one state is the other with a return at this time added to one of the fixture's trips.
spec fn differ_by_return(without: State, added: State, fixture: Str, at: Instant) -> Bool {
  identical(added, State { ..without, trips: added.trips }) and any departed: Instant {
    without.trips.row((fixture, departed)) is some(trip)
      and trip.returned is none
      and added.trips.row((fixture, departed)) == Trip { ..trip, returned: at }
      and every key: (Text, Instant) {
        (key.0 == fixture and key.1 == departed) or added.trips.row(key) == without.trips.row(key)
      }
  }
}

fn come_back(edit state: State, rental: Str, fixture: Str, at: Instant) {
  claim if succeeds { differ_by_return(old state, state, fixture, at) }
  claim if succeeds and are_possible(old state) { are_possible(state) }
  claim if succeeds and storage.are_possible(old state) { storage.are_possible(state) }

  _ = state.fixture(fixture)
  not_out = error.conflict("the fixture wasn't out on this rental at that time", code: "not_out")
  (departed, trip) = last_before(state, fixture, at) else fail not_out
  if trip.rental != rental { fail not_out }
  if trip.returned == at {
    fail error.conflict("that trip already has a return", code: "already_recorded")
  }

  if trip.returned is some(back) {
    fail error.conflict(
      "that trip's return is recorded at {timeline.moment(back)}, so if that's wrong, withdraw it first",
      code: "already_returned",
    )
  }

  if latest_end(state, fixture, departed) < at { fail not_out }
  save(edit state, fixture, departed, Trip { ..trip, returned: at })
}

pub fn withdraw_return(edit state: State, fixture: Str, at: Instant) {
  claim if succeeds { differ_by_return(state, old state, fixture, at) }
  claim if succeeds and are_possible(old state) { are_possible(state) }
  claim if succeeds and storage.are_possible(old state) { storage.are_possible(state) }

  // Any return can be withdrawn.
  claim if are_possible(old state) {
    succeeds == any departed: Instant { (old state).trips.row((fixture, departed))?.returned == at }
  }

  (departed, trip) = error.found(last_before(state, fixture, at))
  if trip.returned != at { fail error.not_found() }
  save(edit state, fixture, departed, Trip { ..trip, returned: none })
}

// Withdraws the departure at this time. Its return goes too, unless the fixture was still out on
// the same rental.
pub fn withdraw(edit state: State, fixture: Str, at: Instant) {
  claim if succeeds and are_possible(old state) { are_possible(state) }
  claim if succeeds and storage.are_possible(old state) { storage.are_possible(state) }

  spec before = state
  trip = error.found(state.trips.get((fixture, at)))
  state.trips.remove((fixture, at))

  // Had this departure never been posted, its return would have ended that trip.
  if last_before(state, fixture, at) is some((departed, earlier))
      and earlier.rental == trip.rental
      and earlier.returned is none
      and latest_end(state, fixture, departed) > at {
    state.trips.put((fixture, departed), trip)
  }

  // It may have been all that ended some storage.
  storage.check_meter_from(state, fixture, at)
  proof storage.checking_near_the_change_is_enough(before, state, at)
}

// Returns the rental that the fixture is still out on.
pub fn current_rental(state: State, fixture: Str) -> Text? {
  claim every rental: Text {
    (result == rental) == any departed: Instant {
      state.trips.row((fixture, departed)) == Trip { rental }
        and is_away(state, fixture, departed, end_of_time - 1)
    }
  }

  (departed, trip) = try last_before(state, fixture, end_of_time)
  is_out = trip.returned is none and latest_end(state, fixture, departed) == end_of_time
  if is_out { trip.rental } else { none }
}

fn span_of(state: State, fixture: Str, departed: Instant, trip: Trip) -> Span {
  claim if state.trips.row((fixture, departed)) == trip {
    every t in 0..end_of_time { result.has(t) == is_away(state, fixture, departed, t) }
  }

  Span { from: departed, to: trip.returned else latest_end(state, fixture, departed) }
}

// Returns the time that each of a rental's fixtures was away on it.
pub fn on_rental(state: State, rental: Str) -> List<Stay> {
  rows = state.trips.all_with_key(it => it.rental, rental).to_list()
  rows.map((((fixture, departed), trip)) => Stay {
    fixture,
    span: span_of(state, fixture, departed, trip),
  })
}

// Returns the pieces of a stay for which its fixture was away, each with its rental.
pub fn split_by_rental(state: State, stay: Stay) -> List<(Text, Stay)> {
  Stay { fixture, span } = stay
  start = last_before(state, fixture, span.from)?.0 else span.from
  rows =
    state.trips.all().under(fixture).from((fixture, start)).before((fixture, span.to)).to_list()
  rows.filter_map((((_, departed), trip)) => {
    (trip.rental, Stay { fixture, span: try span_of(state, fixture, departed, trip).overlap(span) })
  })
}
