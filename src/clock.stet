// Notices a server clock that's behind. No entry can be posted for the future, so one that's later
// than the clock shows that the clock is wrong, or was.
import error
import server/http { Request }
import ./state { database, State }
import ./timeline { Instant }
import ./worlds { has_entry_at, is_behind }

// Returns the time of the latest entry of any kind, or 0 if there's none.
fn latest_entry(state: State) -> Instant {
  claim result == 0 or has_entry_at(state, result)
  claim not is_behind(state, result)

  reading = state.readings.all_by(it => it.time).reversed().limit(1).keys().first()?.1 else 0
  move = state.moves.all_by(it => it.time).reversed().limit(1).keys().first()?.1 else 0
  handling = state.storage.all_by(it => it.time).reversed().limit(1).keys().first()?.1 else 0
  max(max(reading, move), max(handling, latest_trip_entry(state)))
}

fn latest_trip_entry(state: State) -> Instant {
  rows = state.trips.all_by(it => it.time).reversed().limit(1).to_list()
  ((_, departed), trip) = rows.first() else return 0
  trip.last_entry(departed)
}

// The records, and a time that none of their entries is later than.
pub type Present { pub readonly state: read State, pub readonly now: Instant }
  claim not is_behind(@state, @now)

pub fn checked(state: State, now: Instant) -> Present {
  claim fails == is_behind(state, now)
  claim if succeeds { identical(result.state, state) and result.now == now }

  latest = latest_entry(state)
  if now < latest {
    fail error.conflict(
      "the server's clock is behind the latest entry, which is dated {timeline.moment(latest)}",
      code: "clock_behind",
    )
  }

  Present { state, now }
}

// Makes a report as of now, unless the clock is behind an entry.
pub fn report<T: Copy + Owned>(
  request: Request,
  make: pure fn(Present) -> T fails error.Error,
) -> T {
  now = timeline.present(Clock.now())
  database.read(request, state => make(checked(state, now)))
}
