// Times and stretches of time. They're kept as whole milliseconds, so that sums of them are exact.
import error

// Later than any time that can be posted. Whatever hasn't ended yet lasts until then.
pub const end_of_time = 1 << 48

// Milliseconds since the start of 1970.
pub type Instant = Int where 0 <= it <= end_of_time

// This includes `from` but not `to`.
pub data Span { from: Instant, to: Instant } where from <= to

pub const all_time = Span { from: 0, to: end_of_time }
pub const after_every_entry = Span { from: end_of_time - 1, to: end_of_time }

pub spec fn Span.has(self, t: Int) -> Bool { @from <= t < @to }

// Returns none if the two have no time in common.
pub fn Span.overlap(self, other: Span) -> Span? {
  (from, to) = (max(@from, other.from), min(@to, other.to))
  if from < to { Span { from, to } } else { none }
}

// How much of this span is between two times.
pub fn Span.time_between(self, from: Instant, to: Instant) -> Int {
  max(min(@to, to) - max(@from, from), 0)
}

pub fn instant(moment: Moment) -> Instant? { Instant.of(moment.ms()) }

pub fn moment(at: Instant) -> Moment { Moment.from_ms(at) }

// Converts the server's own clock.
pub fn present(now: Moment) -> Instant { instant(now) else panic("the clock is set after 1970") }

// Converts the time that's given for an entry, which has to have happened already.
pub fn posted(at: Moment, now: Moment) -> Instant {
  when = if at.ms() <= now.ms() { instant(at) } else { none }
  error.check_field("at", when, "must be between 1970 and now")
}
