// Builds a world that fits the readings, a pair of neighbors at a time.
part of worlds

// The fixture's last mark before this time.
spec fn mark_before(state: State, fixture: Str, to: Instant) -> Mark? {
  claim if result is some(mark) { mark.at < to and has_mark(state, fixture, mark) }
  claim every t: Instant {
    if t < to and state.readings.row((fixture, t)) is not none {
      result is some(mark) and t <= mark.at
    }
  }

  decreases to

  if to == 0 { return none }
  event = state.readings.row((fixture, to - 1)) else return mark_before(state, fixture, to - 1)
  Mark { at: to - 1, event }
}

// A span for each millisecond before this time in which the fixture wasn't stored.
spec fn unstored_spans(state: State, fixture: Str, to: Instant) -> [Span] {
  claim every t: Int {
    in_spans(result, t) == (0 <= t < to and not is_in_storage(state, fixture, t))
  }

  decreases to

  if to == 0 { return [] }
  earlier = unstored_spans(state, fixture, to - 1)
  if is_in_storage(state, fixture, to - 1) {
    earlier
  } else {
    earlier + [Span { from: to - 1, to }]
  }
}

pub proof fn spans_give_unstored_time(
  spans: [Span],
  state: State,
  fixture: Str,
  from: Int,
  to: Int,
) {
  require every t in from..to { in_spans(spans, t) == not is_in_storage(state, fixture, t) }
  claim history.time_in_spans(spans, from, to) == unstored_time(state, fixture, from, to)
  decreases to - from

  if from < to {
    spans_give_unstored_time(spans, state, fixture, from, to - 1)
  }
}

// A history that fits the fixture's marks up to this time.
spec fn sample_history(state: State, fixture: Str, to: Instant) -> History {
  decreases to

  earlier = mark_before(state, fixture, to) else return SpecSet<Int>()
  on = sample_history(state, fixture, earlier.at)
  event = state.readings.row((fixture, to)) else return on
  unstored = unstored_spans(state, fixture, to)
  history.rewritten(on, [], unstored, earlier.at, to, 0, meter.advance(earlier, Mark {
    at: to,
    event,
  }))
}

spec fn fits_pair(on: History, state: State, fixture: Str, earlier: Mark, later: Mark) -> Bool {
  if are_neighbors(state, fixture, earlier, later) and meter.advance(earlier, later) is some(ran) {
    fixture_time(on, earlier.at, later.at) == ran
  } else {
    true
  }
}

proof fn sample_history_fits(state: State, fixture: Text, to: Instant, now: Instant) {
  spec on = sample_history(state, fixture, to)

  require readings_agree(state), nothing_ran_in_storage(state), not is_behind(state, now)

  claim every t: Int {
    if on.has(t) { t < now and not is_in_storage(state, fixture, t) }
  }

  claim every first: Mark {
    if is_first(state, fixture, first) { fixture_time(on, 0, first.at) == 0 }
  }

  claim every a: Mark {
    every b: Mark {
      if b.at <= to { fits_pair(on, state, fixture, a, b) }
    }
  }

  decreases to

  if mark_before(state, fixture, to) is some(earlier) {
    sample_history_fits(state, fixture, earlier.at, now)
    if state.readings.row((fixture, to)) is some(event) {
      later = Mark { at: to, event }
      so_far = sample_history(state, fixture, earlier.at)
      unstored = unstored_spans(state, fixture, to)
      spans_give_unstored_time(unstored, state, fixture, earlier.at, to)
      history.rewriting_works(
        so_far,
        [],
        unstored,
        earlier.at,
        to,
        0,
        meter.advance(earlier, later),
      )
    }
  }
}

spec fn sample_world(state: State, fixtures: [Text]) -> World {
  claim every id: Text {
    identical(
      result.history(id),
      if fixtures.has(id) { sample_history(state, id, end_of_time) } else { SpecSet<Int>() },
    )
  }

  first = fixtures.first() else return World { histories: SpecMap<Text, History>() }
  sample_world(state, fixtures[1..]).with_history(first, sample_history(state, first, end_of_time))
}
