// Carries the claims of `meter.credit` over to all of the stored readings.
part of usage

// Whether `marks` are those that bear on all of these spans.
spec fn surround(marks: [Mark], spans: [Span], state: State, fixture: Str, whole: Span) -> Bool {
  readings.are_marks_around(marks, state, fixture, whole.from, whole.to)
    and every span in spans { whole.from <= span.from and span.to <= whole.to }
}

proof fn nothing_runs_later(on: History, spans: [Span], from: Int, to: Int) {
  require from <= to, every t in from..to { not (on.has(t) and history.is_fitted(spans, t)) }
  claim part_time(on, spans, 0, to) == part_time(on, spans, 0, from)
  decreases to - from

  if from < to { nothing_runs_later(on, spans, from, to - 1) }
}

// A history that fits all of the readings fits the nearby ones.
proof fn fits_nearby(
  on: History,
  marks: [Mark],
  spans: [Span],
  state: State,
  fixture: Str,
  whole: Span,
  now: Instant,
) {
  require surround(marks, spans, state, fixture, whole), fits_readings(on, state, fixture, now)
  claim meter.explains(on, marks) and meter.all_agree(marks)
  claim part_time(on, spans, 0, end_of_time) == part_time(on, spans, 0, horizon(marks, now))

  nothing_runs_later(on, spans, horizon(marks, now), end_of_time)
  prove every i in 1..marks.size { meter.agree(marks[i - 1], marks[i]) } by {
    history.part_time_is_bounded(on, spans, marks[i - 1].at, marks[i].at)
  }
}

// It still fits all of them after a change that the nearby ones allow.
proof fn still_fits(
  on: History,
  rest: History,
  marks: [Mark],
  spans: [Span],
  state: State,
  fixture: Str,
  whole: Span,
  now: Instant,
) {
  require surround(marks, spans, state, fixture, whole), fits_readings(rest, state, fixture, now)
  require meter.explains(on, marks),
    meter.same_elsewhere(on, rest, marks, spans, horizon(marks, now))
  claim fits_readings(on, state, fixture, now)

  prove every earlier: Mark {
    every later: Mark {
      if world.are_neighbors(state, fixture, earlier, later)
          and meter.advance(earlier, later) is some(ran) {
        history.fixture_time(on, earlier.at, later.at) == ran
      }
    }
  } by {
    if marks.find_where(mark => mark.at == later.at) is some(i) and i > 0 {
      prove marks[i - 1] == earlier and marks[i] == later
    } else {
      prove marks.size > 0
        and (later.at <= marks[0].at < whole.from
          or whole.to < marks[marks.size - 1].at <= earlier.at)
      history.other_times_are_ignored(on, rest, spans, earlier.at, later.at)
    }
  }
}

proof fn nearby_marks_are_enough(
  range: Range,
  marks: [Mark],
  spans: [Span],
  state: State,
  fixture: Str,
  whole: Span,
  now: Instant,
) {
  spec to = horizon(marks, now)

  require surround(marks, spans, state, fixture, whole)
  require every on: History {
    if meter.explains(on, marks) { range.low <= part_time(on, spans, 0, to) <= range.high }
  }

  require if meter.all_agree(marks) { meter.is_all_possible(range, marks, spans, to) }

  claim is_range_in_fixture(range, state, fixture, spans, now)

  prove every on: History {
    if fits_readings(on, state, fixture, now) {
      meter.explains(on, marks)
        and meter.all_agree(marks)
        and part_time(on, spans, 0, end_of_time) == part_time(on, spans, 0, to)
    }
  } by {
    fits_nearby(on, marks, spans, state, fixture, whole, now)
  }

  prove every rest: History {
    every ran in range.low..=range.high {
      if fits_readings(rest, state, fixture, now) {
        could_be_in_fixture(ran, state, fixture, spans, now)
      }
    }
  } by {
    prove meter.could_have_run(rest, marks, spans, to, ran)
    prove every on: History {
      if meter.explains(on, marks) and meter.same_elsewhere(on, rest, marks, spans, to) {
        fits_readings(on, state, fixture, now)
      }
    } by {
      still_fits(on, rest, marks, spans, state, fixture, whole, now)
    }
  }
}
