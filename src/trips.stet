// When each fixture was out, and on which rental. A trip lasts from its departure until its return,
// or until the fixture's next departure if no return was posted.
import error
import ./nesting { Stay }
import ./state { State, Trip }
import ./timeline { Instant, Span, end_of_time }

fn next_departure(state: State, fixture: Str, after: Instant) -> Instant {
  next = state.trips.all().under(fixture).after((fixture, after)).limit(1).keys()
  next.first()?.1 else end_of_time
}

// Returns the fixture's last departure before this time, and its trip.
fn last_before(state: State, fixture: Str, at: Instant) -> (Instant, Trip)? {
  rows = state.trips.all().under(fixture).before((fixture, at)).reversed().limit(1).to_list()
  ((_, departed), trip) = try rows.first()
  (departed, trip)
}

// Returns whether this trip is over by the next one, and starts once the one before is over.
pub fn fits(state: State, fixture: Str, departed: Instant, trip: Trip) -> Bool {
  if trip.returned is some(back)
      and not (departed < back <= next_departure(state, fixture, departed)) {
    return false
  }

  (_, earlier) = last_before(state, fixture, departed) else return true
  not (earlier.returned is some(back) and back > departed)
}

pub fn depart(edit state: State, rental: Str, fixture: Str, at: Instant) {
  _ = state.fixture(fixture)
  if state.trips.has((fixture, at)) {
    fail error.conflict(
      "the fixture already has a departure at that time",
      code: "already_recorded",
    )
  }

  var trip = Trip { rental }
  if last_before(state, fixture, at) is some((departed, earlier))
      and earlier.returned is some(back)
      and back > at {
    if earlier.rental != rental {
      fail error.conflict("the fixture was out on another rental at that time", code: "already_out")
    }

    // Had this departure been posted on time, that return would have been its own.
    trip.returned = back
    state.trips.put((fixture, departed), Trip { rental })
  }

  state.trips.insert((fixture, at), trip)
}

pub fn come_back(edit state: State, rental: Str, fixture: Str, at: Instant) {
  _ = state.fixture(fixture)
  not_out = error.conflict("the fixture wasn't out on this rental at that time", code: "not_out")
  (departed, trip) = last_before(state, fixture, at) else fail not_out
  if trip.rental != rental { fail not_out }
  if trip.returned is not none {
    fail error.conflict("that trip already has a return", code: "already_recorded")
  }

  state.trips.put((fixture, departed), Trip { ..trip, returned: at })
}

// Withdraws the departure at this time, along with its return.
pub fn withdraw(edit state: State, fixture: Str, departed: Instant) {
  if not state.trips.has((fixture, departed)) { fail error.not_found() }
  state.trips.remove((fixture, departed))
}

// Returns the rental that the fixture hasn't come back from.
pub fn current_rental(state: State, fixture: Str) -> Text? {
  (_, trip) = try last_before(state, fixture, end_of_time)
  if trip.returned is none { trip.rental } else { none }
}

fn span_of(state: State, fixture: Str, departed: Instant, trip: Trip) -> Span {
  Span { from: departed, to: trip.returned else next_departure(state, fixture, departed) }
}

// Returns the time that each of a rental's fixtures was away on it.
pub fn on_rental(state: State, rental: Str) -> List<Stay> {
  rows = state.trips.all_with_key(it => it.rental, rental).to_list()
  rows.map((((fixture, departed), trip)) => Stay {
    fixture,
    span: span_of(state, fixture, departed, trip),
  })
}

// Returns the pieces of a stay for which its fixture was away, each with its rental.
pub fn split_by_rental(state: State, stay: Stay) -> List<(Text, Stay)> {
  Stay { fixture, span } = stay
  start = last_before(state, fixture, span.from)?.0 else span.from
  rows =
    state.trips.all().under(fixture).from((fixture, start)).before((fixture, span.to)).to_list()
  rows.filter_map((((_, departed), trip)) => {
    (trip.rental, Stay { fixture, span: try span_of(state, fixture, departed, trip).overlap(span) })
  })
}
