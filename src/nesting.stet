// Works out what was inside what, and when, at every depth. A part goes wherever the module that
// holds it goes.
part proofs/nesting

import ./placements { Fitting, are_fittings_in, covers, is_piece_of, lists }
import ./state { Kind, Place, State }
import ./timeline { Instant, Span, end_of_time }
import ./whereabouts { Depth, has_no_loop, is_inside, is_somewhere, outward, place_of }

// A stretch of time in one fixture.
pub data Stay { fixture: Text, span: Span }

pub spec fn in_order(stays: [Stay]) -> Bool {
  every j in 0..stays.size {
    every i in 0..j { stays[i].span.to <= stays[j].span.from }
  }
}

// Whether these stays are all of a part's time in fixtures during a span, with none of it twice.
pub spec fn are_stays_of(stays: [Stay], state: State, part: Str, during: Span) -> Bool {
  in_order(stays) and every t: Instant {
    every fixture: Text {
      if during.has(t) {
        has_stay(stays, fixture, t) == is_inside(state, part, fixture, t)
      }
    }
  }
}

pub spec fn has_stay(stays: [Stay], fixture: Str, t: Int) -> Bool {
  any stay in stays { stay.fixture == fixture and stay.span.has(t) }
}

// Follows a part outward through the modules that held it. Returns none if that goes in a circle.
fn follow(state: State, part: Str, during: Span) -> List<Stay>? {
  claim if result is some(found) {
    are_stays_of(found, state, part, during) and every t: Instant {
      if during.has(t) { is_somewhere(state, part, t) }
    }
  }

  claim if result is none and during.from < during.to {
    any t: Instant { during.has(t) and not is_somewhere(state, part, t) }
  }

  var stays = List<Stay>()
  var chain = List<Text>()  // the modules between the part and the place that's being looked at
  var waiting: List<(Place, Span, Int)> = [(:module(part), during, 0)]
  while waiting.pop() is some((place, span, depth)) {
    invariant is_following(state, part, during, stays, waiting)
    invariant is_chained(state, part, during, chain, waiting)

    spec waiting_before = waiting
    match place {
      :shelf => {}
      :fixture(fixture) => stays.push(Stay { fixture, span })
      :module(id) => {
        chain.truncate(depth)
        prove every level, inner in chain {
          if inner == id and span.from < span.to { not is_somewhere(state, part, span.from) }
        } by {
          whereabouts.a_repeat_is_a_loop(state, part, span.from, level, depth)
        }

        if chain.has(id) { return none }
        chain.push(id)
        hosts = placements.places(state, id, span)
        for i, (host, time) in reverse hosts {
          invariant is_lined_up(state, part, stays, waiting)
          invariant is_chained(state, part, during, chain, waiting)
          invariant every entry in waiting {
            every j in 0..i { hosts[j].1.to <= entry.1.from }
          }

          invariant every t: Instant {
            if is_pending(waiting_before, t) or covers(hosts[i..], t) { is_pending(waiting, t) }
          }

          waiting.push((host, time, depth + 1))
        }
      }
    }

    prove every t: Instant {
      if span.has(t) and not is_pending(waiting, t) { is_settled(state, part, stays, t) }
    } by {
      whereabouts.ends_there(state, part, t, Depth { levels: depth + 1 })
    }
  }

  stays
}

// Whether every move is of a registered part to a real place, and no module is ever inside itself.
pub spec fn is_possible(state: State) -> Bool {
  has_no_loop(state) and every key: (Text, Instant) {
    if state.moves.row(key) is some(move) { is_real_move(state, key.0, move.to) }
  }
}

pub spec fn is_real_move(state: State, part: Str, to: Place) -> Bool {
  state.parts.row(part) is not none and match to {
    :fixture(id) => state.fixtures.row(id) is not none
    :module(id) => state.parts.row(id)?.kind == :module
    :shelf => true
  }
}

// Looks for a module that's inside itself, after a move of this part was added or removed. A late
// entry can cause that at any time up to the part's next move.
pub fn makes_a_loop(state: State, part: Str, at: Instant) -> Bool {
  claim result == not whereabouts.is_somewhere_from(state, part, at)

  span = placements.until_next_move(state, part, at)
  span.from < span.to and follow(state, part, span) is none
}

// Returns each time that the part was in a fixture, directly or inside modules, in order.
pub fn stays(state: State, part: Str) -> List<Stay> {
  claim are_stays_of(result, state, part, timeline.all_time)

  follow(state, part, timeline.all_time) else panic("State.rules refuses a loop")
}

// Returns what was inside a fixture during a span, at every depth.
pub fn contents(state: State, fixture: Str, during: Span) -> List<Fitting> {
  claim every part: Text {
    every t: Instant {
      lists(result, part, t) == (during.has(t) and is_inside(state, part, fixture, t))
    }
  }

  claim every fitting in result { fitting.span.has(fitting.span.from) }

  var found = List<Fitting>(), waiting: List<(Place, Span)> = [(:fixture(fixture), during)]

  // A module is searched once for each time that it was fitted, but its moves are only read once.
  var known = Map<Place, List<Fitting>>()
  while waiting.pop() is some((host, host_span)) {
    invariant every place, fittings in known { are_fittings_in(fittings, state, place) }
    invariant every entry in waiting { is_within(state, fixture, during, entry.0, entry.1) }
    invariant every it in found { is_within(state, fixture, during, :module(it.part), it.span) }

    // What's directly inside something that has been found is listed, or is still to be looked for.
    invariant every inner: Text {
      every t: Instant {
        if is_reached(found, fixture, during, place_of(state, inner, t), t) {
          lists(found, inner, t) or is_waiting(waiting, place_of(state, inner, t), t)
        }
      }
    }

    direct = known.get_or_insert_by(host, () => placements.fittings_in(state, host))
    for i, fitting in direct {
      invariant every inner: Text {
        every t: Instant {
          if is_reached(found, fixture, during, place_of(state, inner, t), t) {
            lists(found, inner, t)
              or is_waiting(waiting, place_of(state, inner, t), t)
              or (host_span.has(t) and lists(direct[i..], inner, t))
          }
        }
      }

      span = fitting.span.overlap(host_span) else continue
      part = fitting.part
      prove every t: Instant {
        if span.has(t) { is_inside(state, part, fixture, t) }
      } by {
        is_inside_with_its_host(state, part, fixture, t)
      }

      found.push(Fitting { part, host, span })
      waiting.push((:module(part), span))
    }
  }

  prove every part: Text {
    every t: Instant {
      every depth: Depth {
        if during.has(t) and outward(state, part, t, depth.levels) == :fixture(fixture) {
          lists(found, part, t)
        }
      }
    }
  } by {
    every_depth_is_listed(state, found, fixture, during, part, t, depth.levels)
  }

  found
}

// Returns what's inside a fixture now that every recorded move has been made.
pub fn fitted_now(state: State, fixture: Str) -> List<Fitting> {
  claim every part: Text {
    (any fitting in result { fitting.part == part })
      == whereabouts.is_fitted_now(state, part, fixture)
  }

  contents(state, fixture, timeline.after_every_entry)
}

// Returns the kinds of part that were inside a fixture at some time during a span.
pub fn kinds_held(state: State, fixture: Str, during: Span) -> Set<Kind> {
  claim every kind: Kind {
    result.has(kind)
      == any t: Instant { during.has(t) and whereabouts.holds(state, fixture, kind, t) }
  }

  fittings = contents(state, fixture, during)
  prove every fitting in fittings { lists(fittings, fitting.part, fitting.span.from) }
  Set.of(fittings.map(fitting => state.moved_part(fitting.part).kind))
}
