// The invariants of the searches through modules, and why they're enough.
part of nesting

// Whether what `follow` has found and what it has yet to look at are true, and in order of time.
spec fn is_lined_up(state: State, part: Str, stays: [Stay], waiting: [(Place, Span, Int)]) -> Bool {
  stays_are_true = every stay in stays {
    every t: Instant {
      if stay.span.has(t) { is_inside(state, part, stay.fixture, t) }
    }
  }

  waiting_is_true = every entry in waiting {
    entry.2 >= 0 and every t: Instant {
      if entry.1.has(t) { outward(state, part, t, entry.2) == entry.0 }
    }
  }

  earliest_is_on_top = every j in 0..waiting.size {
    every i in 0..j { waiting[j].1.to <= waiting[i].1.from }
  }

  stays_come_first = every stay in stays {
    every entry in waiting { stay.span.to <= entry.1.from }
  }

  stays_are_true and waiting_is_true and in_order(stays) and earliest_is_on_top and stays_come_first
}

// Whether `chain` starts with the modules that lead to each place that's waiting.
spec fn is_chained(
  state: State,
  part: Str,
  during: Span,
  chain: [Text],
  waiting: [(Place, Span, Int)],
) -> Bool {
  deepest_is_on_top = every j in 0..waiting.size {
    every i in 0..j { waiting[i].2 <= waiting[j].2 }
  }

  deepest_is_on_top and every entry in waiting {
    is_piece_of(entry.1, during) and entry.2 <= chain.size and every level in 0..entry.2 {
      every t: Instant {
        if entry.1.has(t) { outward(state, part, t, level) == :module(chain[level]) }
      }
    }
  }
}

spec fn is_pending(waiting: [(Place, Span, Int)], t: Instant) -> Bool {
  any entry in waiting { entry.1.has(t) }
}

// Whether the way out from the part is known to end at this time, and any fixture there has a stay.
spec fn is_settled(state: State, part: Str, stays: [Stay], t: Instant) -> Bool {
  is_somewhere(state, part, t) and every fixture: Text {
    if is_inside(state, part, fixture, t) { has_stay(stays, fixture, t) }
  }
}

spec fn is_following(
  state: State,
  part: Str,
  during: Span,
  stays: [Stay],
  waiting: [(Place, Span, Int)],
) -> Bool {
  is_lined_up(state, part, stays, waiting) and every t: Instant {
    if during.has(t) { is_pending(waiting, t) or is_settled(state, part, stays, t) }
  }
}

// Whether `contents` has found that this place is the fixture, or was in it, at this time.
spec fn is_reached(found: [Fitting], fixture: Str, during: Span, place: Place, t: Instant) -> Bool {
  match place {
    :fixture(id) => id == fixture and during.has(t)
    :module(id) => lists(found, id, t)
    :shelf => false
  }
}

spec fn is_waiting(waiting: [(Place, Span)], place: Place, t: Instant) -> Bool {
  any entry in waiting { entry.0 == place and entry.1.has(t) }
}

// Whether this place is the fixture, or is in it, all through a span that's within `during`.
spec fn is_within(state: State, fixture: Str, during: Span, place: Place, span: Span) -> Bool {
  every t: Instant {
    if span.has(t) {
      during.has(t)
        and (place == :fixture(fixture)
          or (place is :module(id) and is_inside(state, id, fixture, t)))
    }
  }
}

proof fn is_inside_with_its_host(state: State, part: Str, fixture: Str, t: Instant) {
  spec host = place_of(state, part, t)

  require host == :fixture(fixture) or (host is :module(id) and is_inside(state, id, fixture, t))

  claim is_inside(state, part, fixture, t)

  if host is :module(id) {
    prove every depth: Depth {
      if outward(state, id, t, depth.levels) == :fixture(fixture) {
        is_inside(state, part, fixture, t)
      }
    } by {
      whereabouts.follows_its_module(state, part, id, t, depth.levels)
      whereabouts.ends_there(state, part, t, Depth { levels: depth.levels + 1 })
    }
  } else {
    whereabouts.ends_there(state, part, t, Depth { levels: 1 })
  }
}

// A list that has all that's directly in the fixture, and in each of its own parts, has everything.
proof fn every_depth_is_listed(
  state: State,
  found: [Fitting],
  fixture: Str,
  during: Span,
  part: Str,
  t: Instant,
  levels: Int,
) {
  require every inner: Text {
    if is_reached(found, fixture, during, place_of(state, inner, t), t) { lists(found, inner, t) }
  }

  require during.has(t), outward(state, part, t, levels) == :fixture(fixture)
  claim lists(found, part, t)
  decreases levels

  if place_of(state, part, t) is :module(id) {
    whereabouts.follows_its_module(state, part, id, t, levels - 1)
    every_depth_is_listed(state, found, fixture, during, id, t, levels - 1)
  } else {
    whereabouts.ends_there(state, part, t, Depth { levels: 1 })
  }
}
