// Ties the readings and storage entries to what may really have happened. Only claims use these
// definitions.
part proofs/worlds

import ./history { History, fixture_time, in_spans }
import ./meter { Mark }
import ./state { State }
import ./timeline { Instant, Span, end_of_time }
import ./whereabouts { is_inside }

pub spec fn has_mark(state: State, fixture: Str, mark: Mark) -> Bool {
  state.readings.row((fixture, mark.at)) == mark.event
}

// Whether these are two of the fixture's marks, with no other between them.
pub spec fn are_neighbors(state: State, fixture: Str, earlier: Mark, later: Mark) -> Bool {
  has_mark(state, fixture, earlier)
    and has_mark(state, fixture, later)
    and earlier.at < later.at
    and every t: Instant {
      if earlier.at < t < later.at { state.readings.row((fixture, t)) is none }
    }
}

// Whether this is the fixture's earliest mark.
pub spec fn is_first(state: State, fixture: Str, mark: Mark) -> Bool {
  has_mark(state, fixture, mark) and every t: Instant {
    if t < mark.at { state.readings.row((fixture, t)) is none }
  }
}

// Whether the fixture had been put away by this time, and had no take-out or departure since.
pub spec fn is_in_storage(state: State, fixture: Str, t: Int) -> Bool {
  any since: Instant {
    since <= t and state.storage.row((fixture, since)) == :put_away and every later: Instant {
      if since < later <= t {
        state.storage.row((fixture, later)) != :take_out
          and state.trips.row((fixture, later)) is none
      }
    }
  }
}

// How long the fixture wasn't in storage between two times.
pub spec fn unstored_time(state: State, fixture: Str, from: Int, to: Int) -> Int {
  claim 0 <= result <= max(to - from, 0)
  decreases to - from

  if to <= from { return 0 }
  unstored_time(state, fixture, from, to - 1)
    + if is_in_storage(state, fixture, to - 1) { 0 } else { 1 }
}

// Whether the records have an entry of any kind that's dated at this time.
pub spec fn has_entry_at(state: State, t: Instant) -> Bool {
  // A new table won't compile until it's listed here.
  State { fixtures: _, parts: _, rentals: _, readings, moves, trips, storage } = state
  any key: (Text, Instant) {
    is_dated = readings.row(key) is not none
      or moves.row(key) is not none
      or trips.row(key) is not none
      or storage.row(key) is not none
    (is_dated and key.1 == t) or trips.row(key)?.returned == t
  }
}

// Whether the records show that a clock with this time is behind.
pub spec fn is_behind(state: State, now: Instant) -> Bool {
  any t: Instant { now < t and has_entry_at(state, t) }
}

// Whether this history would have led to all of the fixture's readings, is all in the past, and
// has it off whenever it's stored.
pub spec fn fits_readings(on: History, state: State, fixture: Str, now: Instant) -> Bool {
  meter_agrees = every earlier: Mark {
    every later: Mark {
      if are_neighbors(state, fixture, earlier, later)
          and meter.advance(earlier, later) is some(ran) {
        fixture_time(on, earlier.at, later.at) == ran
      }
    }
  }

  // The first meter may have begun at any figure, but not below zero.
  meter_has_room = every first: Mark {
    if is_first(state, fixture, first) and meter.shown_at(first) is some(shown) {
      fixture_time(on, 0, first.at) <= shown
    }
  }

  meter_agrees and meter_has_room and every t: Int {
    if on.has(t) { t < now and not is_in_storage(state, fixture, t) }
  }
}

// A history for every fixture.
pub spec data World { histories: SpecMap<Text, History> }

pub spec fn World.history(self, fixture: Str) -> History {
  @histories.get(fixture) else SpecSet<Int>()
}

pub spec fn World.with_history(self, fixture: Str, on: History) -> World {
  claim identical(result.history(fixture), on)
  claim every other: Text {
    other == fixture or identical(result.history(other), @history(other))
  }

  World { histories: @histories.with_entry(fixture, on) }
}

// Whether this world would have led to all of the readings, with no fixture running in storage.
pub spec fn World.fits(self, state: State, now: Instant) -> Bool {
  every fixture: Text { fits_readings(@history(fixture), state, fixture, now) }
}

// How long a part had run by this time. It runs just while it's inside a fixture that's on.
pub spec fn World.running_time(self, state: State, part: Str, to: Instant) -> Int {
  decreases to

  if to == 0 { return 0 }
  runs = any fixture: Text {
    is_inside(state, part, fixture, to - 1) and @history(fixture).has(to - 1)
  }

  @running_time(state, part, to - 1) + if runs { 1 } else { 0 }
}

// How long a part had been inside fixtures that weren't stored, by this time.
pub spec fn time_in_service(state: State, part: Str, to: Instant) -> Int {
  decreases to

  if to == 0 { return 0 }
  serves = any fixture: Text {
    is_inside(state, part, fixture, to - 1) and not is_in_storage(state, fixture, to - 1)
  }

  time_in_service(state, part, to - 1) + if serves { 1 } else { 0 }
}

// Whether no meter runs backward, or faster than the clock.
pub spec fn readings_agree(state: State) -> Bool {
  every fixture: Text {
    every earlier: Mark {
      every later: Mark {
        if are_neighbors(state, fixture, earlier, later) { meter.agree(earlier, later) }
      }
    }
  }
}

// Whether the meter gained no more between two marks than the time that the fixture wasn't stored.
pub spec fn had_time(state: State, fixture: Str, earlier: Mark, later: Mark) -> Bool {
  (meter.advance(earlier, later) else 0) <= unstored_time(state, fixture, earlier.at, later.at)
}

// Whether that's so of all the neighboring marks that reach into the time from `from` to `to`.
pub spec fn had_time_around(state: State, fixture: Str, from: Int, to: Int) -> Bool {
  every earlier: Mark {
    every later: Mark {
      if are_neighbors(state, fixture, earlier, later) and earlier.at <= to and from <= later.at {
        had_time(state, fixture, earlier, later)
      }
    }
  }
}

pub spec fn nothing_ran_in_storage(state: State) -> Bool {
  every fixture: Text { had_time_around(state, fixture, 0, end_of_time) }
}

// Readings that agree could really have happened, so a claim about the worlds that fit isn't empty.
pub proof fn some_world_fits(state: State, now: Instant) {
  require readings_agree(state), nothing_ran_in_storage(state), not is_behind(state, now)
  claim any world: World { world.fits(state, now) }

  fixtures = state.readings.entries().map(row => row.0.0)
  world = sample_world(state, fixtures)
  prove every fixture: Text { fits_readings(world.history(fixture), state, fixture, now) } by {
    sample_history_fits(state, fixture, end_of_time, now)
  }
}
