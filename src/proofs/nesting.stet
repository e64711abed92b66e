// The invariants of the searches through modules, and why they're enough.
part of nesting

// Whether `contents` has found that this place is the fixture, or was in it, at this time.
spec fn is_reached(found: [Fitting], fixture: Str, during: Span, place: Place, t: Instant) -> Bool {
  match place {
    :fixture(id) => id == fixture and during.has(t)
    :module(id) => lists(found, id, t)
    :shelf => false
  }
}

spec fn is_waiting(waiting: [(Place, Span)], place: Place, t: Instant) -> Bool {
  any entry in waiting { entry.0 == place and entry.1.has(t) }
}

// Whether this place is the fixture, or is in it, all through a span that's within `during`.
spec fn is_within(state: State, fixture: Str, during: Span, place: Place, span: Span) -> Bool {
  every t: Instant {
    if span.has(t) {
      during.has(t)
        and (place == :fixture(fixture)
          or (place is :module(id) and is_inside(state, id, fixture, t)))
    }
  }
}

proof fn is_inside_with_its_host(state: State, part: Str, fixture: Str, t: Instant) {
  spec host = place_of(state, part, t)

  require host == :fixture(fixture) or (host is :module(id) and is_inside(state, id, fixture, t))

  claim is_inside(state, part, fixture, t)

  if host is :module(id) {
    prove every depth: Depth {
      if outward(state, id, t, depth.levels) == :fixture(fixture) {
        is_inside(state, part, fixture, t)
      }
    } by {
      whereabouts.follows_its_module(state, part, id, t, depth.levels)
      whereabouts.ends_there(state, part, t, Depth { levels: depth.levels + 1 })
    }
  } else {
    whereabouts.ends_there(state, part, t, Depth { levels: 1 })
  }
}

// A list that has all that's directly in the fixture, and in each of its own parts, has everything.
proof fn every_depth_is_listed(
  state: State,
  found: [Fitting],
  fixture: Str,
  during: Span,
  part: Str,
  t: Instant,
  levels: Int,
) {
  require every inner: Text {
    if is_reached(found, fixture, during, place_of(state, inner, t), t) { lists(found, inner, t) }
  }

  require during.has(t), outward(state, part, t, levels) == :fixture(fixture)
  claim lists(found, part, t)
  decreases levels

  if place_of(state, part, t) is :module(id) {
    whereabouts.follows_its_module(state, part, id, t, levels - 1)
    every_depth_is_listed(state, found, fixture, during, id, t, levels - 1)
  } else {
    whereabouts.ends_there(state, part, t, Depth { levels })
    whereabouts.ends_there(state, part, t, Depth { levels: 1 })
  }
}
