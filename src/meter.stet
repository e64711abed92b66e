// What a fixture's meter says about when it ran, and so how long a part inside it can have run.
part proofs/meter

import ./history {
  History, exact_ms, fixture_time, in_order, in_spans, lie_within, part_time, runs_only_in,
  time_in_spans,
}
import ./hours { Hours, Range, in_ms }
import ./timeline { Instant, Span }

// What was seen of a meter, or done to it. A Mark adds the time.
pub type Event = reading(Hours) | replacement(Replacement)

// `old_hours` is none if the old meter couldn't be read.
pub data Replacement { old_hours: Hours?, new_hours: Hours }

pub data Mark { at: Instant, event: Event }

// What the meter showed just before this event.
fn Event.hours_before(self) -> Hours? {
  match self {
    :reading(hours) => hours
    :replacement(change) => change.old_hours
  }
}

// What the meter showed just after this event.
fn Event.hours_after(self) -> Hours {
  match self {
    :reading(hours) => hours
    :replacement(change) => change.new_hours
  }
}

// How long the fixture ran between two neighboring marks, if the meter says.
fn metered(earlier: Mark, later: Mark) -> Int? {
  in_ms(try later.event.hours_before()) - in_ms(earlier.event.hours_after())
}

pub type Fault = runs_backward | outruns_clock

// Returns why two neighboring marks can't both be true, or none if they can.
pub fn fault(earlier: Mark, later: Mark) -> Fault? {
  claim (result is none) == agree(earlier, later)

  ran = try metered(earlier, later)
  if ran < 0 { :runs_backward } else if ran > later.at - earlier.at { :outruns_clock } else { none }
}

// Whether the meter gained more between two neighboring marks than the time that the fixture wasn't
// stored.
pub fn ran_in_storage(earlier: Mark, later: Mark, unstored: [Span]) -> Bool {
  proved require in_order(unstored)
  claim result == ((advance(earlier, later) else 0) > time_in_spans(unstored, earlier.at, later.at))

  metered(earlier, later) is some(ran) and ran > time_within(unstored, earlier.at, later.at)
}

// A part was fitted for `fitted` of a window's unstored time, and the fixture ran for `ran` of it.
// At most, all of that running was while the part was in. At least, it was what wouldn't fit in the
// rest.
fn share(window: Int, fitted: Int, ran: Int?) -> Range {
  // The range has every split of the running time that's possible, and no other.
  claim if ran is some(whole) {
    every inside: Int {
      (result.low <= inside <= result.high)
        == (0 <= inside <= fitted and 0 <= whole - inside <= window - fitted)
    }
  }

  known = ran else return Range { high: fitted, unmetered: fitted }
  Range { low: max(known - (window - fitted), 0), high: min(known, fitted) }
}

fn time_within(spans: [Span], from: Instant, to: Instant) -> Int {
  proved require in_order(spans)
  claim result == time_in_spans(spans, from, to)

  var total = 0
  near = timeline.reaching(spans, from, to)
  for i, span in near {
    invariant total == time_in_spans(near[..i], from, to)

    proof history.last_span_adds_its_time(near[..i + 1], from, to)
    total += span.time_between(from, to)
  }

  total
}

// A part's range up to the fixture's first mark. The meter may have begun at any figure, so the
// fixture may not have run at all, but it can't have run for more than the meter shows.
fn until_first(first: Mark, spans: [Span]) -> Range {
  proved require in_order(spans)

  spec fitted = time_in_spans(spans, 0, first.at)
  claim result.low == 0 and result.unmetered == result.high
  claim result.high == min(fitted, shown_at(first) else fitted)

  whole = time_within(spans, 0, first.at)
  most = if first.event.hours_before() is some(shown) { min(whole, in_ms(shown)) } else { whole }
  Range { high: most, unmetered: most }
}

// Carries a part's range on through one more window, in which the fixture ran for `ran`.
fn extend(
  total: Range,
  spans: [Span],
  unstored: [Span],
  from: Instant,
  to: Instant,
  ran: Int?,
) -> Range {
  proved require in_order(spans) and in_order(unstored) and from <= to
  proved require lie_within(spans, unstored)
  claim result.low >= total.low
    and result.high - total.high <= time_in_spans(spans, 0, to) - time_in_spans(spans, 0, from)

  // What's added is no more than this window allows.
  spec fitted = time_in_spans(spans, from, to)
  spec window = time_in_spans(unstored, from, to)
  claim result.high - total.high <= fitted
  claim if ran is some(known) {
    result.high - total.high <= known and known - (result.low - total.low) <= window - fitted
  }

  claim if 0 <= (ran else 0) <= window { result.low - total.low <= result.high - total.high }
  claim result.unmetered == total.unmetered + if ran is none { fitted } else { 0 }

  claim every on: History {
    if ran is none or (ran == fixture_time(on, from, to) and runs_only_in(on, unstored, from, to)) {
      result.low - total.low
        <= part_time(on, spans, 0, to) - part_time(on, spans, 0, from)
        <= result.high - total.high
    }
  } by {
    // The true time splits at `from`.
    history.times_add_up(on, spans, 0, from, to)

    // Its piece in this window has the bounds that `share` works out.
    history.part_time_is_bounded(on, spans, unstored, from, to)
  }

  total.plus(share(time_within(unstored, from, to), time_within(spans, from, to), ran))
}

// How far one meter moved between two neighboring marks.
pub spec fn advance(earlier: Mark, later: Mark) -> Int? {
  start = match earlier.event {
    :reading(hours) => exact_ms(hours)
    :replacement(change) => exact_ms(change.new_hours)
  }

  match later.event {
    :reading(hours) => exact_ms(hours) - start
    :replacement(change) => if change.old_hours is some(hours) {
      exact_ms(hours) - start
    } else {
      none
    }
  }
}

// All that a meter had counted when it reached this mark, if it could be read.
pub spec fn shown_at(mark: Mark) -> Int? {
  match mark.event {
    :reading(hours) => exact_ms(hours)
    :replacement(change) => if change.old_hours is some(hours) { exact_ms(hours) } else { none }
  }
}

// Whether the part was fitted before all of these marks. The earliest is then the fixture's first.
pub spec fn predates(spans: [Span], marks: [Mark]) -> Bool {
  marks.size > 0 and any span in spans { span.from < marks[0].at }
}

// Whether this history would have led to these readings, which are the ones around these spans,
// without running in storage.
pub spec fn explains(on: History, marks: [Mark], spans: [Span], unstored: [Span]) -> Bool {
  meter_agrees = every i in 1..marks.size {
    if advance(marks[i - 1], marks[i]) is some(ran) {
      fixture_time(on, marks[i - 1].at, marks[i].at) == ran
        and runs_only_in(on, unstored, marks[i - 1].at, marks[i].at)
    }
  }

  meter_agrees
    and if predates(spans, marks) and shown_at(marks[0]) is some(shown) {
      fixture_time(on, 0, marks[0].at) <= shown
    } else {
      true
    }
}

// How much of the part's fitted time before the first mark is more than the meter showed there.
spec fn too_long_for_first(marks: [Mark], spans: [Span]) -> Int {
  first = marks.first() else return 0
  shown = shown_at(first) else return 0
  max(time_in_spans(spans, 0, first.at) - shown, 0)
}

// How long the part was fitted in the gaps that a meter covers, up to the first `count` marks.
spec fn fitted_while_metered(marks: [Mark], spans: [Span], count: Int) -> Int {
  if count < 2 or count > marks.size { return 0 }
  (earlier, later) = (marks[count - 2], marks[count - 1])
  fitted_while_metered(marks, spans, count - 1)
    + if advance(earlier, later) is none { 0 } else { time_in_spans(spans, earlier.at, later.at) }
}

// Whether the meter neither ran backward nor outran the clock between two neighboring marks.
pub spec fn agree(earlier: Mark, later: Mark) -> Bool {
  if advance(earlier, later) is some(gained) { 0 <= gained <= later.at - earlier.at } else { true }
}

// Whether no meter ran backward, or gained more than the time that the fixture wasn't stored.
pub spec fn all_agree(marks: [Mark], unstored: [Span]) -> Bool {
  every i in 1..marks.size {
    0
      <= (advance(marks[i - 1], marks[i]) else 0)
      <= time_in_spans(unstored, marks[i - 1].at, marks[i].at)
  }
}

// Whether two histories differ only where these marks and spans have a say, which is before `to`,
// and while the part is fitted, or between the marks, or before them if the part was there first.
// The first adds no running in storage.
pub spec fn same_elsewhere(
  a: History,
  b: History,
  marks: [Mark],
  spans: [Span],
  unstored: [Span],
  to: Int,
) -> Bool {
  every t: Int {
    if a.has(t) != b.has(t) {
      t < to
        and (b.has(t) or in_spans(unstored, t))
        and (in_spans(spans, t)
          or (predates(spans, marks) and t < marks[0].at)
          or (marks.size > 0 and marks[0].at <= t < marks[marks.size - 1].at))
    }
  }
}

// Whether some history leads to these readings, and has the part run for exactly `ran` by `to`. It
// has to follow `rest` at other times, so that it can also suit the readings that aren't listed.
pub spec fn could_have_run(
  rest: History,
  marks: [Mark],
  spans: [Span],
  unstored: [Span],
  to: Int,
  ran: Int,
) -> Bool {
  any on: History {
    explains(on, marks, spans, unstored)
      and part_time(on, spans, 0, to) == ran
      and same_elsewhere(on, rest, marks, spans, unstored, to)
  }
}

pub spec fn is_all_possible(
  range: Range,
  marks: [Mark],
  spans: [Span],
  unstored: [Span],
  to: Int,
) -> Bool {
  range.low <= range.high and every rest: History {
    every ran in range.low..=range.high { could_have_run(rest, marks, spans, unstored, to, ran) }
  }
}

// Returns how long a part ran in a fixture that has these marks, if it was fitted during `spans`.
// The fixture could only run during `unstored`, which has to include all of `spans`. From the last
// mark until `now`, it may have been on or off. Earlier marks may be left out, so long as one
// that's listed is from before the part was fitted.
pub fn credit(marks: [Mark], spans: [Span], unstored: [Span], now: Instant) -> Range {
  proved require in_order(unstored) and lie_within(spans, unstored)
  proved require every mark in marks { mark.at <= now }
  require every i in 1..marks.size { marks[i - 1].at < marks[i].at }
  require every i in 1..spans.size { spans[i - 1].to <= spans[i].from }

  // Whenever the fixture really ran, the part's true hours are in the range.
  claim every on: History {
    if explains(on, marks, spans, unstored) {
      result.low <= part_time(on, spans, 0, now) <= result.high
    }
  }

  // The range is no wider than that, since every figure in it is one that the readings allow.
  claim if all_agree(marks, unstored) { is_all_possible(result, marks, spans, unstored, now) }

  // Those two say nothing of `unmetered`. It's the fitted time that no pair of readings covers,
  // less any that the first reading rules out.
  claim result.unmetered + too_long_for_first(marks, spans)
    == time_in_spans(spans, 0, now) - fitted_while_metered(marks, spans, marks.size)

  // A part gains hours only while it's fitted. The exact range implies this for marks that agree,
  // but this holds for any marks, and wouldn't share a slip in the definition of `explains`.
  claim 0 <= result.low and result.high <= time_in_spans(spans, 0, now)

  var total = Range {}, from: Instant = 0
  for i, mark in marks {
    invariant from == if i == 0 { 0 } else { marks[i - 1].at }
    invariant 0 <= total.low and total.high <= time_in_spans(spans, 0, from)
    invariant total.unmetered + too_long_for_first(marks[..i], spans)
      == time_in_spans(spans, 0, from) - fitted_while_metered(marks, spans, i)
    invariant if all_agree(marks, unstored) {
      is_all_possible(total, marks[..i], spans, unstored, from)
    }

    invariant every on: History {
      if explains(on, marks, spans, unstored) {
        total.low <= part_time(on, spans, 0, from) <= total.high
      }
    }

    if i == 0 {
      total = until_first(mark, spans)
      proof first_window_is_exact(total, marks[..1], spans, unstored)
    } else {
      ran = metered(marks[i - 1], mark)
      spec so_far = total
      proof history.fewer_spans_take_less_time(spans, unstored, from, mark.at)
      total = extend(total, spans, unstored, from, mark.at, ran)
      prove if all_agree(marks, unstored) {
        is_all_possible(total, marks[..i + 1], spans, unstored, mark.at)
      } by {
        stays_possible(
          so_far,
          total,
          marks[..i],
          marks[..i + 1],
          spans,
          unstored,
          from,
          mark.at,
          ran,
        )
      }
    }

    from = mark.at
  }

  whole = extend(total, spans, unstored, from, now, none)
  prove if all_agree(marks, unstored) { is_all_possible(whole, marks, spans, unstored, now) } by {
    stays_possible(total, whole, marks, marks, spans, unstored, from, now, none)
  }

  whole
}
