// What really happened, which the service never knows and only claims speak of.
import ./hours { Figure }
import ./timeline { Instant, Span }

// The milliseconds in which a fixture was running. A plain Set only has room for 1,193 hours.
pub type History = SpecSet<Int>

// Hours in milliseconds. A Figure's units are hundredths of an hour, of 36,000 ms each. Claims use
// this and not the code's `ms_per_hundredth`, so that a slip in that can't change both.
pub spec fn exact_ms(hours: Figure) -> Int { hours.units * 36_000 }

pub spec fn in_spans(spans: [Span], t: Int) -> Bool {
  any span in spans { span.from <= t < span.to }
}

pub spec fn lie_within(spans: [Span], others: [Span]) -> Bool {
  every t: Int { not in_spans(spans, t) or in_spans(others, t) }
}

pub spec fn runs_only_in(on: History, spans: [Span], from: Int, to: Int) -> Bool {
  every t in from..to { not on.has(t) or in_spans(spans, t) }
}

// How long the fixture ran between two times.
pub spec fn fixture_time(on: History, from: Int, to: Int) -> Int {
  decreases to - from

  if to <= from {
    0
  } else {
    fixture_time(on, from, to - 1) + if on.has(to - 1) { 1 } else { 0 }
  }
}

// How long a part ran between two times, which it does only while it's fitted and the fixture is
// on.
pub spec fn part_time(on: History, spans: [Span], from: Int, to: Int) -> Int {
  decreases to - from

  if to <= from { return 0 }
  part_time(on, spans, from, to - 1)
    + if on.has(to - 1) and in_spans(spans, to - 1) { 1 } else { 0 }
}

// How much of the time from `from` to `to` is in the spans.
pub spec fn time_in_spans(spans: [Span], from: Int, to: Int) -> Int {
  claim 0 <= result <= max(to - from, 0)
  decreases to - from

  if to <= from {
    0
  } else {
    time_in_spans(spans, from, to - 1) + if in_spans(spans, to - 1) { 1 } else { 0 }
  }
}

pub proof fn times_add_up(on: History, spans: [Span], from: Int, middle: Int, to: Int) {
  require from <= middle <= to
  claim part_time(on, spans, from, to)
    == part_time(on, spans, from, middle) + part_time(on, spans, middle, to)
  claim time_in_spans(spans, from, to)
    == time_in_spans(spans, from, middle) + time_in_spans(spans, middle, to)
  decreases to - middle

  if middle < to { times_add_up(on, spans, from, middle, to - 1) }
}

// A part runs no longer than it's fitted, or than its fixture runs. The rest of the fixture's
// running has to fit in the time that the part was out and the fixture wasn't stored.
pub proof fn part_time_is_bounded(
  on: History,
  spans: [Span],
  unstored: [Span],
  from: Int,
  to: Int,
) {
  require from <= to, lie_within(spans, unstored)
  claim 0 <= part_time(on, spans, from, to) <= time_in_spans(spans, from, to)
  claim if runs_only_in(on, unstored, from, to) {
    0
      <= fixture_time(on, from, to) - part_time(on, spans, from, to)
      <= time_in_spans(unstored, from, to) - time_in_spans(spans, from, to)
  }

  decreases to - from

  if from < to { part_time_is_bounded(on, spans, unstored, from, to - 1) }
}

pub proof fn fewer_spans_take_less_time(spans: [Span], others: [Span], from: Int, to: Int) {
  require every t in from..to { not in_spans(spans, t) or in_spans(others, t) }
  claim time_in_spans(spans, from, to) <= time_in_spans(others, from, to)
  decreases to - from

  if from < to { fewer_spans_take_less_time(spans, others, from, to - 1) }
}

pub spec fn in_order(spans: [Span]) -> Bool {
  every i in 1..spans.size { spans[i - 1].to <= spans[i].from }
}

// Spans that are in order don't overlap, so the last adds all of its own time.
pub proof fn last_span_adds_its_time(spans: [Span], from: Int, to: Int) {
  require in_order(spans), spans.size > 0
  claim time_in_spans(spans, from, to)
    == time_in_spans(spans[..spans.size - 1], from, to)
      + max(min(spans[spans.size - 1].to, to) - max(spans[spans.size - 1].from, from), 0)
  decreases to - from

  if from < to { last_span_adds_its_time(spans, from, to - 1) }
}

pub proof fn other_times_are_ignored(a: History, b: History, spans: [Span], from: Int, to: Int) {
  require every t in from..to { a.has(t) == b.has(t) }
  claim fixture_time(a, from, to) == fixture_time(b, from, to)
  claim part_time(a, spans, from, to) == part_time(b, spans, from, to)
  decreases to - from

  if from < to { other_times_are_ignored(a, b, spans, from, to - 1) }
}

// Rewrites a history between two times, so that the fixture runs for `inside` while the part is
// fitted, and for `outside` at other times in `unstored`. If `outside` is none, the times that it
// isn't fitted are left as they were.
pub spec fn rewritten(
  on: History,
  spans: [Span],
  unstored: [Span],
  from: Instant,
  to: Instant,
  inside: Int,
  outside: Int?,
) -> History {
  decreases to - from

  if to <= from { return on }
  t = to - 1
  if in_spans(spans, t) {
    earlier = rewritten(on, spans, unstored, from, t, max(inside - 1, 0), outside)
    return if inside > 0 { earlier.with_key(t) } else { earlier.without(t) }
  }

  left = outside else return rewritten(on, spans, unstored, from, t, inside, none)
  if not in_spans(unstored, t) {
    return rewritten(on, spans, unstored, from, t, inside, left).without(t)
  }

  earlier = rewritten(on, spans, unstored, from, t, inside, max(left - 1, 0))
  if left > 0 { earlier.with_key(t) } else { earlier.without(t) }
}

pub proof fn rewriting_works(
  on: History,
  spans: [Span],
  unstored: [Span],
  from: Instant,
  to: Instant,
  inside: Int,
  outside: Int?,
) {
  require from <= to, 0 <= inside <= time_in_spans(spans, from, to)
  require lie_within(spans, unstored)
  require if outside is some(left) {
    0 <= left <= time_in_spans(unstored, from, to) - time_in_spans(spans, from, to)
  }

  spec new = rewritten(on, spans, unstored, from, to, inside, outside)
  claim part_time(new, spans, from, to) == inside
  claim if outside is some(left) { fixture_time(new, from, to) == inside + left }
  claim outside is none or runs_only_in(new, unstored, from, to)
  claim every t: Int {
    new.has(t) == on.has(t) or (from <= t < to and (in_spans(spans, t) or outside is not none))
  }

  decreases to - from

  if from < to {
    t = to - 1
    earlier_inside = if in_spans(spans, t) { max(inside - 1, 0) } else { inside }
    earlier_outside = if not in_spans(spans, t)
        and in_spans(unstored, t)
        and outside is some(left) {
      some(max(left - 1, 0))
    } else {
      outside
    }

    rewriting_works(on, spans, unstored, from, t, earlier_inside, earlier_outside)
    other_times_are_ignored(
      rewritten(on, spans, unstored, from, t, earlier_inside, earlier_outside),
      new,
      spans,
      from,
      t,
    )
  }
}
