// Puts readings, moves, trips and storage together into hours. No total is saved, so there's
// nothing for a late or a withdrawn entry to put right. A clock that's behind would undercount
// them, so every caller has to show that no entry is later than `now`.
part proofs/usage

import ./history { History, exact_ms, part_time }
import ./hours { Range, in_ms }
import ./meter { Mark }
import ./nesting { Stay, has_stay }
import ./readings
import ./state { Part, State }
import ./storage
import ./timeline { Instant, Span, end_of_time }
import ./trips
import ./worlds { World, are_neighbors, fits_readings, is_behind, is_in_storage }

// Whether the fixture's readings and storage allow it to have run for exactly this long during
// these spans.
spec fn could_be_in_fixture(
  ran: Int,
  state: State,
  fixture: Str,
  spans: [Span],
  now: Instant,
) -> Bool {
  any on: History {
    fits_readings(on, state, fixture, now) and part_time(on, spans, 0, end_of_time) == ran
  }
}

// Whether a range has all such times, and no others. It says nothing if the readings are
// impossible.
spec fn is_range_in_fixture(
  range: Range,
  state: State,
  fixture: Str,
  spans: [Span],
  now: Instant,
) -> Bool {
  every on: History {
    if fits_readings(on, state, fixture, now) {
      range.low <= part_time(on, spans, 0, end_of_time) <= range.high
        and every ran in range.low..=range.high {
          could_be_in_fixture(ran, state, fixture, spans, now)
        }
    }
  }
}

// Returns one fixture's running time during these spans, which are in order.
fn in_fixture(state: State, fixture: Str, spans: [Span], now: Instant) -> Range {
  proved require not is_behind(state, now)
  claim is_range_in_fixture(result, state, fixture, spans, now)

  whole = Span { from: spans[0].from, to: spans[spans.size - 1].to }
  marks = readings.marks_around(state, fixture, whole.from, whole.to)

  // Storage outside the spans matters too, since it leaves the meter less time between two marks.
  reach = Span {
    from: min(whole.from, marks.first()?.at else whole.from),
    to: max(whole.to, marks.last()?.at else whole.to),
  }

  unstored = storage.unstored(state, fixture, reach)
  live = timeline.common(spans, unstored)
  range = meter.credit(marks, live, unstored, now)
  proof nearby_marks_are_enough(range, marks, live, unstored, state, fixture, whole, now)
  proof stored_time_adds_nothing(range, state, fixture, spans, live, now)
  range
}

// Returns the running time during these stays, in each of their fixtures. A fixture's stays are
// credited together, since two that fall between the same readings share the same hours.
pub fn by_fixture(state: State, stays: [Stay], now: Instant) -> Map<Text, Range> {
  proved require not is_behind(state, now)
  claim every stay in stays { result.has(stay.fixture) }
  claim every fixture, range in result { is_range_during(range, state, stays, [fixture], now) }

  var ranges = Map<Text, Range>()
  groups = stays.group_by(stay => stay.fixture)
  for fixture, group in groups {
    invariant every stay in stays { ranges.has(stay.fixture) or _rest.has(stay.fixture) }

    spans = group.map(stay => stay.span).sorted_by(span => span.from)
    range = in_fixture(state, fixture, spans, now)
    proof one_fixture_is_a_start(range, state, stays, fixture, spans, now)
    ranges[fixture] = range
  }

  ranges
}

// Returns the running time during these stays. One fixture's meter says nothing about another's, so
// their ranges just add up.
pub fn during(state: State, stays: [Stay], now: Instant) -> Range {
  proved require not is_behind(state, now)
  claim if nesting.in_order(stays) {
    is_range_during(result, state, stays, fixtures_of(stays), now)
  }

  var total = Range {}
  spec var done: List<Text> = []
  ranges = by_fixture(state, stays, now)
  for fixture, range in ranges {
    invariant every stay in stays { done.has(stay.fixture) or _rest.has(stay.fixture) }

    // The total is the exact range for the fixtures so far.
    invariant if nesting.in_order(stays) { is_range_during(total, state, stays, done, now) }

    spec so_far = total
    total = total.plus(range)
    prove if nesting.in_order(stays) {
      is_range_during(total, state, stays, done + [fixture], now)
    } by {
      fixtures_add_up(so_far, range, total, state, stays, done, fixture, now)
    }

    spec done += [fixture]
  }

  prove every world: World {
    time_in(world, stays, done, end_of_time)
      == time_in(world, stays, fixtures_of(stays), end_of_time)
  } by {
    only_the_stays_matter(world, world, stays, done, fixtures_of(stays), end_of_time)
  }

  total
}

fn during_each(state: State, labeled: [(Text, Stay)], now: Instant) -> Map<Text, Range> {
  proved require not is_behind(state, now)

  var ranges = Map<Text, Range>()
  for label, group in labeled.group_by(pair => pair.0) {
    ranges[label] = during(state, group.map(pair => pair.1), now)
  }

  ranges
}

// All that a part has really run in this world, in milliseconds.
pub spec fn true_time(world: World, state: State, id: Str, part: Part) -> Int {
  exact_ms(part.prior_hours) + world.running_time(state, id, end_of_time)
}

spec fn could_be_true_time(ran: Int, state: State, id: Str, part: Part, now: Instant) -> Bool {
  any world: World {
    world.fits(state, now) and true_time(world, state, id, part) == ran
  }
}

// Whether a range has the part's true hours in every world that fits the records, and no others.
pub spec fn is_lifetime(range: Range, state: State, id: Str, part: Part, now: Instant) -> Bool {
  every world: World {
    if world.fits(state, now) {
      range.low <= true_time(world, state, id, part) <= range.high
        and every ran in range.low..=range.high { could_be_true_time(ran, state, id, part, now) }
    }
  }
}

// Returns all the hours that a part has ever run.
pub fn lifetime(state: State, id: Str, part: Part, now: Instant) -> Range {
  proved require not is_behind(state, now)
  claim is_lifetime(result, state, id, part, now)

  // Time in a stored fixture adds nothing, even to the highest figure.
  claim if any world: World { world.fits(state, now) } {
    result.high <= exact_ms(part.prior_hours) + worlds.time_in_service(state, id, end_of_time)
  }

  (prior, stays) = (in_ms(part.prior_hours), nesting.stays(state, id))
  gained = during(state, stays, now)
  total = Range { low: prior, high: prior }.plus(gained)
  proof prior_hours_are_added(gained, total, state, stays, id, part, now)
  prove every world: World {
    if world.fits(state, now) {
      world.running_time(state, id, end_of_time) <= worlds.time_in_service(state, id, end_of_time)
    }
  } by {
    nothing_runs_in_storage(world, state, id, now, end_of_time)
  }

  total
}

// Returns what a part gained on each rental that it was out on.
pub fn rentals_of_part(state: State, part: Str, now: Instant) -> Map<Text, Range> {
  proved require not is_behind(state, now)

  during_each(
    state,
    nesting.stays(state, part).flat_map(stay => trips.split_by_rental(state, stay)),
    now,
  )
}

// Returns what each part gained on a rental.
pub fn parts_on_rental(state: State, rental: Str, now: Instant) -> Map<Text, Range> {
  proved require not is_behind(state, now)

  var fitted = List<(Text, Stay)>()
  for away in trips.on_rental(state, rental) {
    for fitting in nesting.contents(state, away.fixture, away.span) {
      fitted.push((fitting.part, Stay { fixture: away.fixture, span: fitting.span }))
    }
  }

  during_each(state, fitted, now)
}
