// What a fixture's meter says about when it ran, and so how long a part inside it can have run.
import ./hours { Hours, Range, in_ms }
import ./timeline { Instant, Span }

pub type Entry = reading(Hours) | replacement(Replacement)

// `old_hours` is none if the old meter couldn't be read.
pub data Replacement { old_hours: Hours?, new_hours: Hours }

pub data Mark { at: Instant, entry: Entry }

// What the meter showed just before this entry.
fn Entry.hours_before(self) -> Hours? {
  match self {
    :reading(hours) => hours
    :replacement(change) => change.old_hours
  }
}

// What the meter showed just after this entry.
fn Entry.hours_after(self) -> Hours {
  match self {
    :reading(hours) => hours
    :replacement(change) => change.new_hours
  }
}

// How long the fixture ran between two neighboring marks, if the meter says.
fn metered(earlier: Mark, later: Mark) -> Int? {
  in_ms(try later.entry.hours_before()) - in_ms(earlier.entry.hours_after())
}

pub type Fault = runs_backward | outruns_clock

// Returns why two neighboring marks can't both be true, or none if they can.
pub fn fault(earlier: Mark, later: Mark) -> Fault? {
  ran = try metered(earlier, later)
  if ran < 0 { :runs_backward } else if ran > later.at - earlier.at { :outruns_clock } else { none }
}

// A part was fitted for `fitted` of a window of time, and the fixture ran for `ran` of it. At most,
// all of that running was while the part was in. At least, it was what wouldn't fit in the rest.
fn share(window: Int, fitted: Int, ran: Int?) -> Range {
  known = ran else return Range { high: fitted, unmetered: fitted }
  Range { low: max(known - (window - fitted), 0), high: min(known, fitted) }
}

fn time_fitted(spans: [Span], from: Instant, to: Instant) -> Int {
  spans.sum(span => span.time_between(from, to))
}

// Returns how long a part ran in a fixture that has these marks, if it was fitted during `spans`.
// Before the first mark, and from the last until `now`, the fixture may have been on or off.
pub fn credit(marks: [Mark], spans: [Span], now: Instant) -> Range {
  require every i in 1..marks.size { marks[i - 1].at < marks[i].at }
  require every i in 1..spans.size { spans[i - 1].to <= spans[i].from }

  var total = Range {}, from: Instant = 0
  for i, mark in marks {
    ran = if i == 0 { none } else { metered(marks[i - 1], mark) }
    total = total.plus(share(mark.at - from, time_fitted(spans, from, mark.at), ran))
    from = mark.at
  }

  until = max(now, from)
  total.plus(share(until - from, time_fitted(spans, from, until), none))
}
