// Shows that every figure in a range is possible, by building its history a window at a time.
part of meter

// Up to the first mark, a part may have run for any time that both its stay and the meter allow.
proof fn first_window_is_exact(range: Range, marks: [Mark], spans: [Span], unstored: [Span]) {
  require marks.size == 1, lie_within(spans, unstored)

  spec to = marks[0].at
  spec fitted = time_in_spans(spans, 0, to)

  require range.low == 0, range.high == min(fitted, shown_at(marks[0]) else fitted)

  claim is_all_possible(range, marks, spans, unstored, to)
  claim every on: History {
    if explains(on, marks, spans, unstored) { 0 <= part_time(on, spans, 0, to) <= range.high }
  }

  prove every rest: History {
    every ran in 0..=range.high { could_have_run(rest, marks, spans, unstored, to, ran) }
  } by {
    outside = if predates(spans, marks) { some(0) } else { none }
    history.rewriting_works(rest, spans, unstored, 0, to, ran, outside)
  }
}

// Whether this is the window after the marks that are `done`. It ends at one more mark, or at none.
spec fn is_next_window(done: [Mark], marks: [Mark], from: Int, to: Int, ran: Int?) -> Bool {
  n = done.size
  from <= to
    and n <= marks.size <= n + 1
    and (every i in 0..n { marks[i] == done[i] and done[i].at <= from })
    and (if marks.size > n {
      n > 0
        and from == done[n - 1].at
        and to == marks[n].at
        and ran == advance(marks[n - 1], marks[n])
    } else {
      ran is none
    })
}

spec fn is_possible_share(
  spans: [Span],
  unstored: [Span],
  from: Int,
  to: Int,
  ran: Int?,
  inside: Int,
) -> Bool {
  lie_within(spans, unstored)
    and 0 <= inside <= time_in_spans(spans, from, to)
    and 0
      <= (ran else inside) - inside
      <= time_in_spans(unstored, from, to) - time_in_spans(spans, from, to)
}

proof fn one_more_window(
  rest: History,
  on: History,
  done: [Mark],
  marks: [Mark],
  spans: [Span],
  unstored: [Span],
  from: Instant,
  to: Instant,
  ran: Int?,
  inside: Int,
) {
  require is_next_window(done, marks, from, to, ran),
    is_possible_share(spans, unstored, from, to, ran, inside)
  require explains(on, done, spans, unstored), same_elsewhere(on, rest, done, spans, unstored, from)
  claim could_have_run(rest, marks, spans, unstored, to, part_time(on, spans, 0, from) + inside)

  outside = if ran is some(known) { some(known - inside) } else { none }
  new = history.rewritten(on, spans, unstored, from, to, inside, outside)
  history.rewriting_works(on, spans, unstored, from, to, inside, outside)

  // Nothing before this window has changed, so the earlier readings are still explained.
  history.other_times_are_ignored(on, new, spans, 0, from)
  if done.size > 0 {
    history.other_times_are_ignored(on, new, spans, 0, done[0].at)
  }

  prove every i in 1..done.size {
    fixture_time(new, marks[i - 1].at, marks[i].at) == fixture_time(on, done[i - 1].at, done[i].at)
  }
}

proof fn stays_possible(
  total: Range,
  next: Range,
  done: [Mark],
  marks: [Mark],
  spans: [Span],
  unstored: [Span],
  from: Instant,
  to: Instant,
  ran: Int?,
) {
  require is_next_window(done, marks, from, to, ran),
    is_all_possible(total, done, spans, unstored, from)
  require next.low - total.low <= next.high - total.high
  require is_possible_share(spans, unstored, from, to, ran, next.low - total.low)
  require is_possible_share(spans, unstored, from, to, ran, next.high - total.high)
  claim is_all_possible(next, marks, spans, unstored, to)

  prove every rest: History {
    every figure in next.low..=next.high {
      could_have_run(rest, marks, spans, unstored, to, figure)
    }
  } by {
    inside = min(figure - total.low, next.high - total.high)
    prove could_have_run(rest, done, spans, unstored, from, figure - inside)
    prove every on: History {
      if explains(on, done, spans, unstored)
          and part_time(on, spans, 0, from) == figure - inside
          and same_elsewhere(on, rest, done, spans, unstored, from) {
        could_have_run(rest, marks, spans, unstored, to, figure)
      }
    } by {
      one_more_window(rest, on, done, marks, spans, unstored, from, to, ran, inside)
    }
  }
}
