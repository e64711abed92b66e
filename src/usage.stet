// Puts readings, moves and trips together into hours. No total is stored, so there's nothing for a
// late or a withdrawn entry to put right.
part proofs/usage

import ./history { History, part_time }
import ./hours { Range, in_ms }
import ./meter { Mark, horizon }
import ./nesting { Stay }
import ./readings
import ./state { Part, State }
import ./timeline { Instant, Span, end_of_time }
import ./trips
import ./world { fits_readings }

// Whether the fixture's readings allow it to have run for exactly this long during these spans.
spec fn could_be_in_fixture(
  ran: Int,
  state: State,
  fixture: Str,
  spans: [Span],
  now: Instant,
) -> Bool {
  any on: History {
    fits_readings(on, state, fixture, now) and part_time(on, spans, 0, end_of_time) == ran
  }
}

// Whether a range has all such times, and no others. It says nothing if the readings are
// impossible.
spec fn is_range_in_fixture(
  range: Range,
  state: State,
  fixture: Str,
  spans: [Span],
  now: Instant,
) -> Bool {
  every on: History {
    if fits_readings(on, state, fixture, now) {
      range.low <= part_time(on, spans, 0, end_of_time) <= range.high
        and every ran in range.low..=range.high {
          could_be_in_fixture(ran, state, fixture, spans, now)
        }
    }
  }
}

// Returns one fixture's running time during these spans, which are in order.
fn in_fixture(state: State, fixture: Str, spans: [Span], now: Instant) -> Range {
  claim is_range_in_fixture(result, state, fixture, spans, now)

  whole = Span { from: spans[0].from, to: spans[spans.size - 1].to }
  marks = readings.marks_around(state, fixture, whole.from, whole.to)
  range = meter.credit(marks, spans, now)
  proof history.ends_are_outermost(spans)
  proof nearby_marks_are_enough(range, marks, spans, state, fixture, whole, now)
  range
}

// Returns the running time during these stays, in each of their fixtures. A fixture's stays are
// credited together, since two that fall between the same readings share the same hours.
pub fn by_fixture(state: State, stays: [Stay], now: Instant) -> Map<Text, Range> {
  var ranges = Map<Text, Range>()
  for fixture, group in stays.group_by(stay => stay.fixture) {
    spans = group.map(stay => stay.span).sorted_by(span => span.from)
    ranges[fixture] = in_fixture(state, fixture, spans, now)
  }

  ranges
}

// Returns the running time during these stays. One fixture's meter says nothing about another's, so
// their ranges just add up.
pub fn during(state: State, stays: [Stay], now: Instant) -> Range {
  var total = Range {}
  for _, range in by_fixture(state, stays, now) { total = total.plus(range) }
  total
}

fn during_each(state: State, labeled: [(Text, Stay)], now: Instant) -> Map<Text, Range> {
  var ranges = Map<Text, Range>()
  for label, group in labeled.group_by(pair => pair.0) {
    ranges[label] = during(state, group.map(pair => pair.1), now)
  }

  ranges
}

// Returns all the hours that a part has ever run.
pub fn lifetime(state: State, id: Str, part: Part, now: Instant) -> Range {
  prior = in_ms(part.prior_hours)
  Range { low: prior, high: prior }.plus(during(state, nesting.stays(state, id), now))
}

// Returns what a part gained on each rental that it was out on.
pub fn rentals_of_part(state: State, part: Str, now: Instant) -> Map<Text, Range> {
  during_each(
    state,
    nesting.stays(state, part).flat_map(stay => trips.split_by_rental(state, stay)),
    now,
  )
}

// Returns what each part gained on a rental.
pub fn parts_on_rental(state: State, rental: Str, now: Instant) -> Map<Text, Range> {
  var fitted = List<(Text, Stay)>()
  for away in trips.on_rental(state, rental) {
    for fitting in nesting.contents(state, away.fixture, away.span) {
      fitted.push((fitting.part, Stay { fixture: away.fixture, span: fitting.span }))
    }
  }

  during_each(state, fitted, now)
}
