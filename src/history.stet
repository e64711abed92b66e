// What really happened, which the service never knows and only claims speak of.
import ./timeline { Span }

// The milliseconds in which a fixture was running. A plain Set only has room for 1,193 hours.
pub type History = SpecSet<Int>

pub spec fn is_fitted(spans: [Span], t: Int) -> Bool {
  any span in spans { span.from <= t < span.to }
}

// How long the fixture ran between two times.
pub spec fn fixture_time(on: History, from: Int, to: Int) -> Int {
  decreases to - from

  if to <= from {
    0
  } else {
    fixture_time(on, from, to - 1) + if on.has(to - 1) { 1 } else { 0 }
  }
}

// How long a part ran between two times, which it does only while it's fitted and the fixture is
// on.
pub spec fn part_time(on: History, spans: [Span], from: Int, to: Int) -> Int {
  decreases to - from

  if to <= from { return 0 }
  part_time(on, spans, from, to - 1)
    + if on.has(to - 1) and is_fitted(spans, to - 1) { 1 } else { 0 }
}

// How long a part was fitted between two times.
pub spec fn fitted_time(spans: [Span], from: Int, to: Int) -> Int {
  decreases to - from

  if to <= from {
    0
  } else {
    fitted_time(spans, from, to - 1) + if is_fitted(spans, to - 1) { 1 } else { 0 }
  }
}

pub proof fn times_add_up(on: History, spans: [Span], from: Int, middle: Int, to: Int) {
  require from <= middle <= to
  claim part_time(on, spans, from, to)
    == part_time(on, spans, from, middle) + part_time(on, spans, middle, to)
  claim fitted_time(spans, from, to)
    == fitted_time(spans, from, middle) + fitted_time(spans, middle, to)
  decreases to - middle

  if middle < to { times_add_up(on, spans, from, middle, to - 1) }
}

// A part runs no longer than it's fitted, or than its fixture runs. The rest of the fixture's
// running has to fit in the time that the part was out.
pub proof fn part_time_is_bounded(on: History, spans: [Span], from: Int, to: Int) {
  require from <= to
  claim 0 <= part_time(on, spans, from, to) <= fitted_time(spans, from, to)
  claim 0
    <= fixture_time(on, from, to) - part_time(on, spans, from, to)
    <= to - from - fitted_time(spans, from, to)
  decreases to - from

  if from < to { part_time_is_bounded(on, spans, from, to - 1) }
}

pub spec fn in_order(spans: [Span]) -> Bool {
  every i in 1..spans.size { spans[i - 1].to <= spans[i].from }
}

// Spans that are in order don't overlap, so the last adds all of its own time.
pub proof fn last_span_adds_its_time(spans: [Span], from: Int, to: Int) {
  require in_order(spans), spans.size > 0
  claim fitted_time(spans, from, to)
    == fitted_time(spans[..spans.size - 1], from, to)
      + max(min(spans[spans.size - 1].to, to) - max(spans[spans.size - 1].from, from), 0)
  decreases to - from

  if from < to { last_span_adds_its_time(spans, from, to - 1) }
}
