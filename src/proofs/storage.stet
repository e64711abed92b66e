// Shows that after a change, only the readings around it have to be checked against the storage.
part of storage

// Whether the fixture has no put-away, take-out or departure after `from`, up to and including
// `to`.
spec fn is_quiet(state: State, fixture: Str, from: Int, to: Int) -> Bool {
  every t: Instant {
    if from < t <= to {
      state.storage.row((fixture, t)) is none and state.trips.row((fixture, t)) is none
    }
  }
}

// Whether the meter had time for its readings from `at` until the fixture's next entry.
pub spec fn had_time_from(state: State, fixture: Str, at: Instant) -> Bool {
  every t: Instant {
    if at <= t and is_quiet(state, fixture, at, t) { worlds.had_time_around(state, fixture, t, t) }
  }
}

// Whether storage entries and departures were only added or removed at this time, and no reading
// was.
pub spec fn differ_only_at(before: State, after: State, at: Instant) -> Bool {
  every key: (Text, Instant) {
    after.readings.row(key) == before.readings.row(key)
      and (key.1 == at
        or (after.storage.row(key) == before.storage.row(key)
          and (after.trips.row(key) is none) == (before.trips.row(key) is none)))
  }
}

// Whether the fixture gained a put-away at this time, or lost a take-out or a departure.
spec fn may_lengthen_storage(before: State, after: State, fixture: Str, at: Instant) -> Bool {
  (was, handling) = (before.storage.row((fixture, at)), after.storage.row((fixture, at)))
  (was != handling and (handling == :put_away or was == :take_out))
    or (before.trips.row((fixture, at)) is not none and after.trips.row((fixture, at)) is none)
}

// A change at one time leaves every meter enough time, if each fixture whose storage may have grown
// was checked from then until its next entry.
pub proof fn checking_near_the_change_is_enough(before: State, after: State, at: Instant) {
  require differ_only_at(before, after, at)
  require every fixture: Text {
    not may_lengthen_storage(before, after, fixture, at) or had_time_from(after, fixture, at)
  }

  claim if worlds.nothing_ran_in_storage(before) { worlds.nothing_ran_in_storage(after) }

  if not worlds.nothing_ran_in_storage(before) { return }
  prove every fixture: Text {
    every earlier: Mark {
      every later: Mark {
        if worlds.are_neighbors(after, fixture, earlier, later) {
          worlds.had_time(after, fixture, earlier, later)
        }
      }
    }
  } by {
    prove worlds.are_neighbors(before, fixture, earlier, later)
    if not worlds.had_time(after, fixture, earlier, later) {
      // Any storage that's new is next to the change, so these two marks would have been checked.
      prove every t in earlier.at..later.at {
        is_in_storage(before, fixture, t) or not is_in_storage(after, fixture, t)
      }
    }
  }
}
