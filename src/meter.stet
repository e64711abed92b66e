// What a fixture's meter says about when it ran, and so how long a part inside it can have run.
import ./history { History, fitted_time, fixture_time, in_order, part_time }
import ./hours { Hours, Range, in_ms }
import ./timeline { Instant, Span }

pub type Entry = reading(Hours) | replacement(Replacement)

// `old_hours` is none if the old meter couldn't be read.
pub data Replacement { old_hours: Hours?, new_hours: Hours }

pub data Mark { at: Instant, entry: Entry }

// What the meter showed just before this entry.
fn Entry.hours_before(self) -> Hours? {
  match self {
    :reading(hours) => hours
    :replacement(change) => change.old_hours
  }
}

// What the meter showed just after this entry.
fn Entry.hours_after(self) -> Hours {
  match self {
    :reading(hours) => hours
    :replacement(change) => change.new_hours
  }
}

// How long the fixture ran between two neighboring marks, if the meter says.
fn metered(earlier: Mark, later: Mark) -> Int? {
  in_ms(try later.entry.hours_before()) - in_ms(earlier.entry.hours_after())
}

pub type Fault = runs_backward | outruns_clock

// Returns why two neighboring marks can't both be true, or none if they can.
pub fn fault(earlier: Mark, later: Mark) -> Fault? {
  claim (result is none)
    == if advance(earlier, later) is some(gained) {
      0 <= gained <= later.at - earlier.at
    } else {
      true
    }

  ran = try metered(earlier, later)
  if ran < 0 { :runs_backward } else if ran > later.at - earlier.at { :outruns_clock } else { none }
}

// A part was fitted for `fitted` of a window of time, and the fixture ran for `ran` of it. At most,
// all of that running was while the part was in. At least, it was what wouldn't fit in the rest.
fn share(window: Int, fitted: Int, ran: Int?) -> Range {
  // The range has every split of the running time that's possible, and no other.
  claim if ran is some(whole) {
    every inside: Int {
      (result.low <= inside <= result.high)
        == (0 <= inside <= fitted and 0 <= whole - inside <= window - fitted)
    }
  }

  known = ran else return Range { high: fitted, unmetered: fitted }
  Range { low: max(known - (window - fitted), 0), high: min(known, fitted) }
}

fn time_fitted(spans: [Span], from: Instant, to: Instant) -> Int {
  proved require in_order(spans)
  claim result == fitted_time(spans, from, to)

  var total = 0
  for i, span in spans {
    proof history.last_span_adds_its_time(spans[..i + 1], from, to)
    total += span.time_between(from, to)
  }

  total
}

// Carries a part's range on through one more window, in which the fixture ran for `ran`.
fn extend(total: Range, spans: [Span], from: Instant, to: Instant, ran: Int?) -> Range {
  proved require in_order(spans) and from <= to
  claim result.low >= total.low
    and result.high - total.high <= fitted_time(spans, 0, to) - fitted_time(spans, 0, from)
  claim if ran is some(known) and fitted_time(spans, from, to) == to - from {
    result.low >= total.low + known
  }

  claim every on: History {
    if ran is none or ran == fixture_time(on, from, to) {
      result.low - total.low
        <= part_time(on, spans, 0, to) - part_time(on, spans, 0, from)
        <= result.high - total.high
    }
  } by {
    // The true time splits at `from`.
    history.times_add_up(on, spans, 0, from, to)

    // Its piece in this window has the bounds that `share` works out.
    history.part_time_is_bounded(on, spans, from, to)
  }

  total.plus(share(to - from, time_fitted(spans, from, to), ran))
}

// How far one meter moved between two neighboring marks. Hours are in hundredths, of 36,000 ms
// each.
spec fn advance(earlier: Mark, later: Mark) -> Int? {
  start = match earlier.entry {
    :reading(hours) => hours.units
    :replacement(change) => change.new_hours.units
  }

  match later.entry {
    :reading(hours) => (hours.units - start) * 36_000
    :replacement(change) => if change.old_hours is some(hours) {
      (hours.units - start) * 36_000
    } else {
      none
    }
  }
}

// Whether this history would have led to these readings.
spec fn explains(on: History, marks: [Mark]) -> Bool {
  every i in 1..marks.size {
    if advance(marks[i - 1], marks[i]) is some(ran) {
      fixture_time(on, marks[i - 1].at, marks[i].at) == ran
    }
  }
}

// What the fixture's meters, old and new, counted up to its first `count` marks, in the gaps that
// the part was fitted all through.
spec fn counted_while_fitted(marks: [Mark], spans: [Span], count: Int) -> Int {
  if count < 2 or count > marks.size { return 0 }
  (earlier, later) = (marks[count - 2], marks[count - 1])
  stayed = fitted_time(spans, earlier.at, later.at) == later.at - earlier.at
  counted_while_fitted(marks, spans, count - 1)
    + if stayed { advance(earlier, later) else 0 } else { 0 }
}

// This is `now`, unless the clock has been set back to before the last mark.
spec fn horizon(marks: [Mark], now: Int) -> Int { max(now, marks.last()?.at else 0) }

// Returns how long a part ran in a fixture that has these marks, if it was fitted during `spans`.
// Before the first mark, and from the last until `now`, the fixture may have been on or off.
pub fn credit(marks: [Mark], spans: [Span], now: Instant) -> Range {
  require every i in 1..marks.size { marks[i - 1].at < marks[i].at }
  require every i in 1..spans.size { spans[i - 1].to <= spans[i].from }

  // Whenever the fixture really ran, the part's true hours are in the range.
  claim every on: History {
    if explains(on, marks) {
      result.low <= part_time(on, spans, 0, horizon(marks, now)) <= result.high
    }
  }

  // A part gains hours only while it's fitted.
  claim 0 <= result.low and result.high <= fitted_time(spans, 0, horizon(marks, now))

  // No replacement takes away the hours that an earlier meter counted.
  claim result.low >= counted_while_fitted(marks, spans, marks.size)

  var total = Range {}, from: Instant = 0
  for i, mark in marks {
    invariant from == if i == 0 { 0 } else { marks[i - 1].at }
    invariant 0 <= total.low and total.high <= fitted_time(spans, 0, from)
    invariant total.low >= counted_while_fitted(marks, spans, i)
    invariant every on: History {
      if explains(on, marks) { total.low <= part_time(on, spans, 0, from) <= total.high }
    }

    ran = if i == 0 { none } else { metered(marks[i - 1], mark) }
    total = extend(total, spans, from, mark.at, ran)
    from = mark.at
  }

  extend(total, spans, from, max(now, from), none)
}
