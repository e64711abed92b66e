// Works out what was inside what, and when. A part stays where a move put it until its next move,
// or until a relamp displaces it, and goes wherever the module that holds it goes.
part proofs/nesting

import ./state { Kind, Place, State }
import ./timeline { Instant, Span, end_of_time }
import ./whereabouts {
  Depth, has_no_loop, is_inside, is_relamp_of, is_displaced_at, is_somewhere, has_been_displaced,
  last_move, outward, place_of,
}

// A stretch of time in one fixture.
pub data Stay { fixture: Text, span: Span }

pub spec fn in_order(stays: [Stay]) -> Bool {
  every j in 0..stays.size {
    every i in 0..j { stays[i].span.to <= stays[j].span.from }
  }
}

// Whether these stays are all of a part's time in fixtures during a span, with none of it twice.
pub spec fn are_stays_of(stays: [Stay], state: State, part: Str, during: Span) -> Bool {
  in_order(stays) and every t: Instant {
    every fixture: Text {
      if during.has(t) {
        has_stay(stays, fixture, t) == is_inside(state, part, fixture, t)
      }
    }
  }
}

pub spec fn has_stay(stays: [Stay], fixture: Str, t: Int) -> Bool {
  any stay in stays { stay.fixture == fixture and stay.span.has(t) }
}

// The time from `at` until the part's next move.
fn until_next_move(state: State, part: Str, at: Instant) -> Span {
  claim result.from == at
  claim result.to == end_of_time
    or (result.to > at and state.moves.row((part, result.to)) is not none)
  claim every t: Instant {
    if at < t < result.to { state.moves.row((part, t)) is none }
  }

  next = state.moves.all().under(part).after((part, at)).limit(1).keys()
  Span { from: at, to: next.first()?.1 else end_of_time }
}

// When `host` is first relamped after this time.
fn next_relamp(state: State, host: Place, after: Instant) -> Instant? {
  claim if result is some(at) {
    after < at and any part: Text { is_relamp_of(state.moves.row((part, at)), host) }
  }

  claim every key: (Text, Instant) {
    if after < key.1 and is_relamp_of(state.moves.row(key), host) {
      result is some(at) and at <= key.1
    }
  }

  host_key = host.key()
  next = state.moves.all_by(it => it.relamp).after((host_key, after)).limit(1).keys()
  first = try next.first()
  move = state.moves.get(first) else panic("an index only has saved rows")
  if move.to.key() == host_key { first.1 } else { none }
}

// When a part leaves `host`, where its own moves keep it for this span. A relamp at either end of
// the span doesn't count, since the part has a move of its own then.
fn leaves(state: State, part: Str, host: Place, span: Span) -> Instant {
  claim span.from <= result <= span.to
  claim every t: Instant {
    if span.has(t) {
      has_been_displaced(state, part, host, span.from, t) == (result <= t)
    }
  }

  if state.parts.get(part)?.kind != :lamp { return span.to }
  min(next_relamp(state, host, span.from) else end_of_time, span.to)
}

// When a relamp displaces a part from `host`, if one does, after its move there at this time.
pub fn displaced_at(state: State, part: Str, host: Place, went_in: Instant) -> Instant? {
  claim if state.moves.row((part, went_in))?.to == host and host is not :shelf {
    every t: Instant {
      (result == t)
        == (last_move(state, part, t) == went_in and is_displaced_at(state, part, host, t))
    }
  }

  span = until_next_move(state, part, went_in)
  left = leaves(state, part, host, span)
  if left < span.to { left } else { none }
}

// Returns the lamps that a relamp displaces from `host` at this time.
pub fn displaced_from(state: State, host: Place, at: Instant) -> List<Text> {
  claim host is :shelf
    or every part: Text { result.has(part) == is_displaced_at(state, part, host, at) }

  moves_in = state.moves.all_with_key(it => it.host, host.key()).keys()
  var lamps = List<Text>()
  for i, (part, went_in) in moves_in {
    invariant host is :shelf or every lamp in lamps { is_displaced_at(state, lamp, host, at) }
    invariant host is :shelf or every key in moves_in[..i] {
      if last_move(state, key.0, at) == key.1 and is_displaced_at(state, key.0, host, at) {
        lamps.has(key.0)
      }
    }

    prove state.moves.row((part, went_in))?.to == host
    if displaced_at(state, part, host, went_in) == at { lamps.push(part) }
  }

  lamps
}

// Asking this once saves a search for each move, in records that have no relamp.
fn has_relamps(state: State) -> Bool {
  claim result or every key: (Text, Instant) { state.moves.row(key)?.is_relamp != true }

  not state.moves.all_by(it => it.relamp).limit(1).keys().is_empty()
}

// Returns where the part was directly during a span, in order. Time on the shelf may be left out.
fn places(state: State, part: Str, during: Span) -> List<(Place, Span)> {
  claim every entry in result { is_placed(state, part, during, entry.0, entry.1) }
  claim every j in 0..result.size {
    every i in 0..j { result[i].1.to <= result[j].1.from }
  }

  claim every t: Instant {
    if during.has(t) { covers(result, t) or place_of(state, part, t) == :shelf }
  }

  may_be_removed = has_relamps(state)
  var found = List<(Place, Span)>(), to = during.to
  for row in state.moves.all().under(part).before((part, during.to)).reversed() {
    invariant to == during.to or during.from < to < during.to
    invariant every key: (Text, Instant) {
      _rest.rows_left().has(key)
        == (key.0 == part and key.1 < to and state.moves.row(key) is not none)
    }

    invariant latest_first(found)
    invariant every entry in found {
      to <= entry.1.from and is_placed(state, part, during, entry.0, entry.1)
    }

    invariant every t: Instant {
      if to <= t < during.to { covers(found, t) or place_of(state, part, t) == :shelf }
    }

    (at, host) = (row.key().1, row.value().to)
    from = max(at, during.from)
    left = if may_be_removed { leaves(state, part, host, Span { from: at, to }) } else { to }
    prove at <= left <= to
    prove every t: Instant {
      if at <= t < to {
        place_of(state, part, t) == if t < left { host } else { :shelf }
      }
    }

    if from < left { found.push((host, Span { from, to: left })) }
    if from == during.from { break }
    to = from
  }

  found.reversed()
}

// Follows a part outward through the modules that held it. Returns none if that goes in a circle.
fn follow(state: State, part: Str, during: Span) -> List<Stay>? {
  claim if result is some(found) {
    are_stays_of(found, state, part, during) and every t: Instant {
      if during.has(t) { is_somewhere(state, part, t) }
    }
  }

  claim if result is none and during.from < during.to {
    any t: Instant { during.has(t) and not is_somewhere(state, part, t) }
  }

  var stays = List<Stay>()
  var chain = List<Text>()  // the modules between the part and the place that's being looked at
  var waiting: List<(Place, Span, Int)> = [(:module(part), during, 0)]
  while waiting.pop() is some((place, span, depth)) {
    invariant is_following(state, part, during, stays, waiting)
    invariant is_chained(state, part, during, chain, waiting)

    spec waiting_before = waiting
    match place {
      :shelf => {}
      :fixture(fixture) => stays.push(Stay { fixture, span })
      :module(id) => {
        chain.truncate(depth)
        prove every level, inner in chain {
          if inner == id and span.from < span.to { not is_somewhere(state, part, span.from) }
        } by {
          whereabouts.a_repeat_is_a_loop(state, part, span.from, level, depth)
        }

        if chain.has(id) { return none }
        chain.push(id)
        hosts = places(state, id, span)
        for i, (host, time) in reverse hosts {
          invariant is_lined_up(state, part, stays, waiting)
          invariant is_chained(state, part, during, chain, waiting)
          invariant every entry in waiting {
            every j in 0..i { hosts[j].1.to <= entry.1.from }
          }

          invariant every t: Instant {
            if is_pending(waiting_before, t) or covers(hosts[i..], t) { is_pending(waiting, t) }
          }

          waiting.push((host, time, depth + 1))
        }
      }
    }

    prove every t: Instant {
      if span.has(t) and not is_pending(waiting, t) { is_settled(state, part, stays, t) }
    } by {
      whereabouts.ends_there(state, part, t, Depth { levels: depth + 1 })
    }
  }

  stays
}

// Whether every move is of a registered part to a real place, and no module is ever inside itself.
pub spec fn is_possible(state: State) -> Bool {
  has_no_loop(state) and every key: (Text, Instant) {
    if state.moves.row(key) is some(move) { is_real_move(state, key.0, move.to) }
  }
}

pub spec fn is_real_move(state: State, part: Str, to: Place) -> Bool {
  state.parts.row(part) is not none and match to {
    :fixture(id) => state.fixtures.row(id) is not none
    :module(id) => state.parts.row(id)?.kind == :module
    :shelf => true
  }
}

// Looks for a module that's inside itself, after a move of this part was added or removed. A late
// entry can cause that at any time up to the part's next move.
pub fn makes_a_loop(state: State, part: Str, at: Instant) -> Bool {
  claim result == not whereabouts.is_somewhere_from(state, part, at)

  span = until_next_move(state, part, at)
  span.from < span.to and follow(state, part, span) is none
}

// Returns each time that the part was in a fixture, directly or inside modules, in order.
pub fn stays(state: State, part: Str) -> List<Stay> {
  claim are_stays_of(result, state, part, timeline.all_time)

  follow(state, part, timeline.all_time) else panic("State.rules refuses a loop")
}

// A stretch of time in which a part was directly inside `host`.
pub data Fitting { part: Text, host: Place, span: Span }

spec fn lists(fittings: [Fitting], part: Str, t: Instant) -> Bool {
  any fitting in fittings { fitting.part == part and fitting.span.has(t) }
}

// Returns each time that a part was directly inside this host.
fn fittings_in(state: State, host: Place) -> List<Fitting> {
  claim are_fittings_in(result, state, host)

  moves_in = state.moves.all_with_key(it => it.host, host.key()).keys()
  may_be_removed = has_relamps(state)
  var found = List<Fitting>()
  for i, (part, at) in moves_in {
    invariant every fitting in found {
      every t: Instant {
        if fitting.span.has(t) { place_of(state, fitting.part, t) == host or host is :shelf }
      }
    }

    invariant every key in moves_in[..i] {
      every t: Instant {
        if t < end_of_time
            and last_move(state, key.0, t) == key.1
            and place_of(state, key.0, t) is not :shelf {
          lists(found, key.0, t)
        }
      }
    }

    span = until_next_move(state, part, at)
    to = if may_be_removed { leaves(state, part, host, span) } else { span.to }
    prove state.moves.row((part, at))?.to == host

    found.push(Fitting { part, host, span: Span { from: at, to } })
  }

  found
}

// Returns what was inside a fixture during a span, at every depth.
pub fn contents(state: State, fixture: Str, during: Span) -> List<Fitting> {
  claim every part: Text {
    every t: Instant {
      lists(result, part, t) == (during.has(t) and is_inside(state, part, fixture, t))
    }
  }

  claim every fitting in result { fitting.span.has(fitting.span.from) }

  var found = List<Fitting>(), waiting: List<(Place, Span)> = [(:fixture(fixture), during)]

  // A module is searched once for each time that it was fitted, but its moves are only read once.
  var known = Map<Place, List<Fitting>>()
  while waiting.pop() is some((host, host_span)) {
    invariant every place, fittings in known { are_fittings_in(fittings, state, place) }
    invariant every entry in waiting { is_within(state, fixture, during, entry.0, entry.1) }
    invariant every it in found { is_within(state, fixture, during, :module(it.part), it.span) }

    // What's directly inside something that has been found is listed, or is still to be looked for.
    invariant every inner: Text {
      every t: Instant {
        if is_reached(found, fixture, during, place_of(state, inner, t), t) {
          lists(found, inner, t) or is_waiting(waiting, place_of(state, inner, t), t)
        }
      }
    }

    direct = known.get_or_insert_by(host, () => fittings_in(state, host))
    for i, fitting in direct {
      invariant every inner: Text {
        every t: Instant {
          if is_reached(found, fixture, during, place_of(state, inner, t), t) {
            lists(found, inner, t)
              or is_waiting(waiting, place_of(state, inner, t), t)
              or (host_span.has(t) and lists(direct[i..], inner, t))
          }
        }
      }

      span = fitting.span.overlap(host_span) else continue
      part = fitting.part
      prove every t: Instant {
        if span.has(t) { is_inside(state, part, fixture, t) }
      } by {
        is_inside_with_its_host(state, part, fixture, t)
      }

      found.push(Fitting { part, host, span })
      waiting.push((:module(part), span))
    }
  }

  prove every part: Text {
    every t: Instant {
      every depth: Depth {
        if during.has(t) and outward(state, part, t, depth.levels) == :fixture(fixture) {
          lists(found, part, t)
        }
      }
    }
  } by {
    every_depth_is_listed(state, found, fixture, during, part, t, depth.levels)
  }

  found
}

// Returns what's inside a fixture now that every recorded move has been made.
pub fn fitted_now(state: State, fixture: Str) -> List<Fitting> {
  claim every part: Text {
    (any fitting in result { fitting.part == part })
      == whereabouts.is_fitted_now(state, part, fixture)
  }

  contents(state, fixture, timeline.after_every_entry)
}

// Returns the kinds of part that were inside a fixture at some time during a span.
pub fn kinds_held(state: State, fixture: Str, during: Span) -> Set<Kind> {
  claim every kind: Kind {
    result.has(kind)
      == any t: Instant { during.has(t) and whereabouts.holds(state, fixture, kind, t) }
  }

  fittings = contents(state, fixture, during)
  prove every fitting in fittings { lists(fittings, fitting.part, fitting.span.from) }
  Set.of(fittings.map(fitting => state.moved_part(fitting.part).kind))
}
