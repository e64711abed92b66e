// Times and stretches of time. They're kept as whole milliseconds, so that sums of them are exact.
import error
import ./history { in_order, in_spans }

// Later than any time that can be posted. Whatever hasn't ended yet lasts until then.
pub const end_of_time = 1 << 48

// Milliseconds since the start of 1970.
pub type Instant = Int where 0 <= it <= end_of_time

// This includes `from` but not `to`.
pub data Span { from: Instant, to: Instant } where from <= to

pub const all_time = Span { from: 0, to: end_of_time }
pub const after_every_entry = Span { from: end_of_time - 1, to: end_of_time }

pub spec fn Span.has(self, t: Int) -> Bool { @from <= t < @to }

// Returns none if the two have no time in common.
pub fn Span.overlap(self, other: Span) -> Span? {
  (from, to) = (max(@from, other.from), min(@to, other.to))
  if from < to { Span { from, to } } else { none }
}

// How much of this span is between two times.
pub fn Span.time_between(self, from: Instant, to: Instant) -> Int {
  max(min(@to, to) - max(@from, from), 0)
}

// Returns those of some spans, which are in order, that reach into the time from `from` to `to`.
pub fn reaching(spans: [Span], from: Instant, to: Instant) -> [Span] {
  claim if in_order(spans) {
    in_order(result) and every t in from..to { in_spans(result, t) == in_spans(spans, t) }
  }

  later = spans[spans.partition_point(span => span.to <= from)..]
  later[..later.partition_point(span => span.from < to)]
}

// Returns the pieces of this span that are in some others, which are in order.
fn Span.overlaps(self, others: [Span]) -> List<Span> {
  proved require in_order(others)
  claim every t: Int { in_spans(result, t) == (@has(t) and in_spans(others, t)) }
  claim every piece in result { @from <= piece.from and piece.to <= @to }

  reaching(others, @from, @to).filter_map(other => @overlap(other))
}

// Returns the time that's in both of two lists of spans. They're in order, and so is the result.
pub fn common(spans: [Span], others: [Span]) -> List<Span> {
  require every i in 1..spans.size { spans[i - 1].to <= spans[i].from }
  proved require in_order(others)
  claim every t: Int {
    in_spans(result, t) == (in_spans(spans, t) and in_spans(others, t))
  }

  claim every span in result {
    spans.size > 0 and spans[0].from <= span.from and span.to <= spans[spans.size - 1].to
  }

  var found = List<Span>()
  for span in spans { found.append(span.overlaps(others)) }

  found
}

pub fn instant(moment: Moment) -> Instant? { Instant.of(moment.ms()) }

pub fn moment(at: Instant) -> Moment { Moment.from_ms(at) }

// Converts the server's own clock.
pub fn present(now: Moment) -> Instant { instant(now) else panic("the clock is set after 1970") }

// Converts the time that's given for an entry, which has to have happened already.
pub fn posted(at: Moment, now: Moment) -> Instant {
  when = if at.ms() <= now.ms() { instant(at) } else { none }
  error.check_field("at", when, "must be between 1970 and now")
}
