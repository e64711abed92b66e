// Times and stretches of time. They're kept as whole milliseconds, so that sums of them are exact.

// Later than any time that can be posted. Whatever hasn't ended yet lasts until then.
pub const end_of_time = 1 << 48

// Milliseconds since the start of 1970.
pub type Instant = Int where 0 <= it <= end_of_time

// This includes `from` but not `to`.
pub data Span { from: Instant, to: Instant } where from <= to

// How much of this span is between two times.
pub fn Span.time_between(self, from: Instant, to: Instant) -> Int {
  max(min(@to, to) - max(@from, from), 0)
}
