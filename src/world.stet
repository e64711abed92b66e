// Ties the stored readings to what may really have happened. Only claims use these definitions.
import ./history { History, fixture_time }
import ./meter { Mark }
import ./state { State }
import ./timeline { Instant }

pub spec fn is_stored(state: State, fixture: Str, mark: Mark) -> Bool {
  state.readings.row((fixture, mark.at)) == mark.entry
}

// Whether these are two of the fixture's marks, with no other between them.
pub spec fn are_neighbors(state: State, fixture: Str, earlier: Mark, later: Mark) -> Bool {
  is_stored(state, fixture, earlier)
    and is_stored(state, fixture, later)
    and earlier.at < later.at
    and every t: Instant {
      if earlier.at < t < later.at { state.readings.row((fixture, t)) is none }
    }
}

// Whether this time has gone by. A later reading shows that it has, even if the clock is set back.
pub spec fn is_past(state: State, fixture: Str, t: Int, now: Instant) -> Bool {
  t < now or any later: Instant {
    t < later and state.readings.row((fixture, later)) is not none
  }
}

// Whether this history would have led to all of the fixture's readings, and is all in the past.
pub spec fn fits_readings(on: History, state: State, fixture: Str, now: Instant) -> Bool {
  meter_agrees = every earlier: Mark {
    every later: Mark {
      if are_neighbors(state, fixture, earlier, later)
          and meter.advance(earlier, later) is some(ran) {
        fixture_time(on, earlier.at, later.at) == ran
      }
    }
  }

  meter_agrees and every t: Int {
    if on.has(t) { is_past(state, fixture, t, now) }
  }
}
