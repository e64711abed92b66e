// Carries the claims of `meter.credit` over to all of the saved readings, and then to every
// fixture.
part of usage

// Whether `marks` are those that bear on all of these spans, and `unstored` has no stored time, and
// all the other time between the marks.
spec fn surround(
  marks: [Mark],
  spans: [Span],
  unstored: [Span],
  state: State,
  fixture: Str,
  whole: Span,
) -> Bool {
  readings.are_marks_around(marks, state, fixture, whole.from, whole.to)
    and every span in spans { whole.from <= span.from and span.to <= whole.to }
    and every t: Int {
      if is_in_storage(state, fixture, t) {
        not history.in_spans(unstored, t)
      } else {
        history.in_spans(unstored, t)
          or marks.size == 0
          or not (marks[0].at <= t < marks[marks.size - 1].at)
      }
    }
}

// A history that fits all of the readings fits the nearby ones.
proof fn fits_nearby(
  on: History,
  marks: [Mark],
  spans: [Span],
  unstored: [Span],
  state: State,
  fixture: Str,
  whole: Span,
  now: Instant,
) {
  require surround(marks, spans, unstored, state, fixture, whole),
    fits_readings(on, state, fixture, now)
  claim meter.explains(on, marks, spans, unstored) and meter.all_agree(marks, unstored)
  claim part_time(on, spans, 0, end_of_time) == part_time(on, spans, 0, now)

  prove every i in 1..marks.size {
    history.runs_only_in(on, unstored, marks[i - 1].at, marks[i].at)
      and 0
        <= history.fixture_time(on, marks[i - 1].at, marks[i].at)
        <= history.time_in_spans(unstored, marks[i - 1].at, marks[i].at)
  }

  if meter.predates(spans, marks) { prove worlds.is_first(state, fixture, marks[0]) }
}

// It still fits all of them after a change that the nearby ones allow.
proof fn still_fits(
  on: History,
  rest: History,
  marks: [Mark],
  spans: [Span],
  unstored: [Span],
  state: State,
  fixture: Str,
  whole: Span,
  now: Instant,
) {
  require surround(marks, spans, unstored, state, fixture, whole),
    fits_readings(rest, state, fixture, now)
  require meter.explains(on, marks, spans, unstored),
    meter.same_elsewhere(on, rest, marks, spans, unstored, now)
  claim fits_readings(on, state, fixture, now)

  prove every first: Mark {
    if worlds.is_first(state, fixture, first) and meter.shown_at(first) is some(shown) {
      history.fixture_time(on, 0, first.at) <= shown
    }
  } by {
    prove marks.size > 0 and first.at <= marks[0].at
    if meter.predates(spans, marks) {
      prove marks[0] == first
    } else {
      history.other_times_are_ignored(on, rest, spans, 0, first.at)
    }
  }

  prove every earlier: Mark {
    every later: Mark {
      if are_neighbors(state, fixture, earlier, later)
          and meter.advance(earlier, later) is some(ran) {
        history.fixture_time(on, earlier.at, later.at) == ran
      }
    }
  } by {
    if marks.find_where(mark => mark.at == later.at) is some(i) and i > 0 {
      prove marks[i - 1] == earlier and marks[i] == later
    } else {
      prove marks.size > 0
        and (later.at <= marks[0].at < whole.from
          or whole.to < marks[marks.size - 1].at <= earlier.at)
    }
  }
}

proof fn nearby_marks_are_enough(
  range: Range,
  marks: [Mark],
  spans: [Span],
  unstored: [Span],
  state: State,
  fixture: Str,
  whole: Span,
  now: Instant,
) {
  require surround(marks, spans, unstored, state, fixture, whole)
  require every on: History {
    if meter.explains(on, marks, spans, unstored) {
      range.low <= part_time(on, spans, 0, now) <= range.high
    }
  }

  require if meter.all_agree(marks, unstored) {
    meter.is_all_possible(range, marks, spans, unstored, now)
  }

  claim is_range_in_fixture(range, state, fixture, spans, now)

  prove every on: History {
    if fits_readings(on, state, fixture, now) {
      meter.explains(on, marks, spans, unstored)
        and meter.all_agree(marks, unstored)
        and part_time(on, spans, 0, end_of_time) == part_time(on, spans, 0, now)
    }
  } by {
    fits_nearby(on, marks, spans, unstored, state, fixture, whole, now)
  }

  prove every rest: History {
    every ran in range.low..=range.high {
      if fits_readings(rest, state, fixture, now) {
        could_be_in_fixture(ran, state, fixture, spans, now)
      }
    }
  } by {
    prove every on: History {
      if meter.explains(on, marks, spans, unstored)
          and meter.same_elsewhere(on, rest, marks, spans, unstored, now) {
        fits_readings(on, state, fixture, now)
      }
    } by {
      still_fits(on, rest, marks, spans, unstored, state, fixture, whole, now)
    }
  }
}

// A fixture is off while it's stored, so leaving that time out of the spans changes no range.
proof fn stored_time_adds_nothing(
  range: Range,
  state: State,
  fixture: Str,
  spans: [Span],
  live: [Span],
  now: Instant,
) {
  require is_range_in_fixture(range, state, fixture, live, now)
  require every t: Int {
    is_in_storage(state, fixture, t) or history.in_spans(live, t) == history.in_spans(spans, t)
  }

  claim is_range_in_fixture(range, state, fixture, spans, now)
}

spec fn fixtures_of(stays: [Stay]) -> [Text] { stays.map(stay => stay.fixture) }

// How long some of the fixtures had run by this time, during these stays.
spec fn time_in(world: World, stays: [Stay], fixtures: [Text], to: Int) -> Int {
  decreases to

  if to <= 0 { return 0 }
  runs = any id in fixtures {
    has_stay(stays, id, to - 1) and world.history(id).has(to - 1)
  }

  time_in(world, stays, fixtures, to - 1) + if runs { 1 } else { 0 }
}

spec fn could_be_during(
  ran: Int,
  state: State,
  stays: [Stay],
  fixtures: [Text],
  now: Instant,
) -> Bool {
  any world: World {
    world.fits(state, now) and time_in(world, stays, fixtures, end_of_time) == ran
  }
}

// This is `is_range_in_fixture` for several fixtures.
spec fn is_range_during(
  range: Range,
  state: State,
  stays: [Stay],
  fixtures: [Text],
  now: Instant,
) -> Bool {
  every world: World {
    if world.fits(state, now) {
      range.low <= time_in(world, stays, fixtures, end_of_time) <= range.high
        and every ran in range.low..=range.high {
          could_be_during(ran, state, stays, fixtures, now)
        }
    }
  }
}

proof fn only_the_stays_matter(
  a: World,
  b: World,
  stays: [Stay],
  in_a: [Text],
  in_b: [Text],
  to: Int,
) {
  require every stay in stays { in_a.has(stay.fixture) == in_b.has(stay.fixture) }
  require every id in in_a { identical(a.history(id), b.history(id)) }
  claim time_in(a, stays, in_a, to) == time_in(b, stays, in_b, to)
  decreases to

  if to > 0 { only_the_stays_matter(a, b, stays, in_a, in_b, to - 1) }
}

proof fn time_in_one(world: World, stays: [Stay], fixture: Text, spans: [Span], to: Instant) {
  require every t: Instant { history.in_spans(spans, t) == has_stay(stays, fixture, t) }
  claim time_in(world, stays, [fixture], to) == part_time(world.history(fixture), spans, 0, to)
  decreases to

  if to > 0 { time_in_one(world, stays, fixture, spans, to - 1) }
}

proof fn one_fixture_is_a_start(
  range: Range,
  state: State,
  stays: [Stay],
  fixture: Text,
  spans: [Span],
  now: Instant,
) {
  require every t: Instant { history.in_spans(spans, t) == has_stay(stays, fixture, t) }
  require is_range_in_fixture(range, state, fixture, spans, now)
  claim is_range_during(range, state, stays, [fixture], now)

  prove every world: World {
    time_in(world, stays, [fixture], end_of_time)
      == part_time(world.history(fixture), spans, 0, end_of_time)
  } by {
    time_in_one(world, stays, fixture, spans, end_of_time)
  }

  prove every world: World {
    every on: History {
      if world.fits(state, now) and fits_readings(on, state, fixture, now) {
        could_be_during(part_time(on, spans, 0, end_of_time), state, stays, [fixture], now)
      }
    }
  } by {
    prove world.with_history(fixture, on).fits(state, now)
    time_in_one(world.with_history(fixture, on), stays, fixture, spans, end_of_time)
  }
}

// A part is in one fixture at a time, so its time in one more is added whole.
proof fn time_in_one_more(world: World, stays: [Stay], done: [Text], fixture: Text, to: Int) {
  require nesting.in_order(stays), not done.has(fixture)
  claim time_in(world, stays, done + [fixture], to)
    == time_in(world, stays, done, to) + time_in(world, stays, [fixture], to)
  decreases to

  if to > 0 { time_in_one_more(world, stays, done, fixture, to - 1) }
}

// Any history of one fixture can go with any histories of the others.
proof fn worlds_mix(
  a: World,
  b: World,
  state: State,
  stays: [Stay],
  done: [Text],
  fixture: Text,
  now: Instant,
) {
  require nesting.in_order(stays), not done.has(fixture), a.fits(state, now), b.fits(state, now)

  spec ran = time_in(a, stays, done, end_of_time) + time_in(b, stays, [fixture], end_of_time)
  claim could_be_during(ran, state, stays, done + [fixture], now)

  mixed = a.with_history(fixture, b.history(fixture))
  only_the_stays_matter(a, mixed, stays, done, done, end_of_time)
  only_the_stays_matter(b, mixed, stays, [fixture], [fixture], end_of_time)
  time_in_one_more(mixed, stays, done, fixture, end_of_time)
}

proof fn fixtures_add_up(
  so_far: Range,
  more: Range,
  total: Range,
  state: State,
  stays: [Stay],
  done: [Text],
  fixture: Text,
  now: Instant,
) {
  require nesting.in_order(stays), not done.has(fixture)
  require is_range_during(so_far, state, stays, done, now)
  require is_range_during(more, state, stays, [fixture], now)
  require total.low == so_far.low + more.low, total.high == so_far.high + more.high
  claim is_range_during(total, state, stays, done + [fixture], now)

  prove every world: World {
    time_in(world, stays, done + [fixture], end_of_time)
      == time_in(world, stays, done, end_of_time) + time_in(world, stays, [fixture], end_of_time)
  } by {
    time_in_one_more(world, stays, done, fixture, end_of_time)
  }

  prove every world: World {
    every ran in total.low..=total.high {
      if world.fits(state, now) { could_be_during(ran, state, stays, done + [fixture], now) }
    }
  } by {
    last = min(ran - so_far.low, more.high)
    prove could_be_during(ran - last, state, stays, done, now)
    prove every a: World {
      every b: World {
        if a.fits(state, now)
            and time_in(a, stays, done, end_of_time) == ran - last
            and b.fits(state, now)
            and time_in(b, stays, [fixture], end_of_time) == last {
          could_be_during(ran, state, stays, done + [fixture], now)
        }
      }
    } by {
      worlds_mix(a, b, state, stays, done, fixture, now)
    }
  }
}

proof fn time_in_all(world: World, state: State, stays: [Stay], part: Str, to: Instant) {
  require nesting.are_stays_of(stays, state, part, timeline.all_time)
  claim time_in(world, stays, fixtures_of(stays), to) == world.running_time(state, part, to)
  decreases to

  if to > 0 { time_in_all(world, state, stays, part, to - 1) }
}

proof fn prior_hours_are_added(
  gained: Range,
  total: Range,
  state: State,
  stays: [Stay],
  id: Str,
  part: Part,
  now: Instant,
) {
  spec prior = exact_ms(part.prior_hours)

  require nesting.are_stays_of(stays, state, id, timeline.all_time)
  require is_range_during(gained, state, stays, fixtures_of(stays), now)
  require total.low == prior + gained.low, total.high == prior + gained.high

  claim is_lifetime(total, state, id, part, now)

  prove every world: World {
    true_time(world, state, id, part)
      == prior + time_in(world, stays, fixtures_of(stays), end_of_time)
  } by {
    time_in_all(world, state, stays, id, end_of_time)
  }

  prove every world: World {
    every ran in total.low..=total.high {
      if world.fits(state, now) { could_be_true_time(ran, state, id, part, now) }
    }
  } by {
    prove could_be_during(ran - prior, state, stays, fixtures_of(stays), now)
  }
}

proof fn nothing_runs_in_storage(world: World, state: State, part: Str, now: Instant, to: Instant) {
  require world.fits(state, now)
  claim world.running_time(state, part, to) <= worlds.time_in_service(state, part, to)
  decreases to

  if to > 0 { nothing_runs_in_storage(world, state, part, now, to - 1) }
}
