// Where the saved moves say that a part was at each instant. Only claims use these definitions,
// which share no code with the searches in placements.stet and nesting.stet.
import ./state { Kind, Move, Place, State }
import ./timeline { Instant, end_of_time }

// When the part last moved, at or before this time.
pub spec fn last_move(state: State, part: Str, t: Instant) -> Instant? {
  claim if result is some(at) { at <= t and state.moves.row((part, at)) is not none }
  claim every other: Instant {
    if other <= t and state.moves.row((part, other)) is not none {
      result is some(at) and other <= at
    }
  }

  decreases t

  if state.moves.row((part, t)) is not none { return t }
  if t == 0 { none } else { last_move(state, part, t - 1) }
}

// Whether a saved row is a relamp of this place.
pub spec fn is_relamp_of(row: Move?, place: Place) -> Bool {
  row is some(move) and move.is_relamp and move.to == place
}

// Whether the part is a lamp, and its place was relamped after it went in, and no later than `t`.
pub spec fn has_been_displaced(
  state: State,
  part: Str,
  place: Place,
  went_in: Int,
  t: Int,
) -> Bool {
  state.parts.row(part)?.kind == :lamp and any key: (Text, Instant) {
    went_in < key.1 <= t and is_relamp_of(state.moves.row(key), place)
  }
}

// A part is where its last move put it, and is on the shelf until its first or once it's displaced.
pub spec fn place_of(state: State, part: Str, t: Instant) -> Place {
  at = last_move(state, part, t) else return :shelf
  to = state.moves.row((part, at))?.to else :shelf
  if has_been_displaced(state, part, to, at, t) { :shelf } else { to }
}

// Whether the part is a lamp that's directly in a place just before that's relamped, and has no
// move of its own at that instant.
pub spec fn is_displaced_at(state: State, part: Str, place: Place, at: Instant) -> Bool {
  0 < at < end_of_time
    and state.parts.row(part)?.kind == :lamp
    and place_of(state, part, at - 1) == place
    and state.moves.row((part, at)) is none
    and any new: Text { is_relamp_of(state.moves.row((new, at)), place) }
}

// What's this many levels out from a part. There's nothing beyond a fixture or the shelf.
pub spec fn outward(state: State, part: Str, t: Instant, levels: Int) -> Place {
  decreases levels

  if levels <= 0 { return :module(part) }
  inner = outward(state, part, t, levels - 1)
  if inner is :module(id) { place_of(state, id, t) } else { inner }
}

pub spec data Depth { levels: Int }

// Whether the part is in the fixture, directly or inside any number of modules.
pub spec fn is_inside(state: State, part: Str, fixture: Str, t: Instant) -> Bool {
  any depth: Depth { outward(state, part, t, depth.levels) == :fixture(fixture) }
}

// Whether it's in the fixture once every recorded move has been made.
pub spec fn is_fitted_now(state: State, part: Str, fixture: Str) -> Bool {
  is_inside(state, part, fixture, end_of_time - 1)
}

// Whether the fixture has a part of this kind in it, at any depth.
pub spec fn holds(state: State, fixture: Str, kind: Kind, t: Instant) -> Bool {
  any part: Text {
    is_inside(state, part, fixture, t) and state.parts.row(part)?.kind == kind
  }
}

// Whether it held a lamp, a fan or a module at some time, and has none of that kind now.
pub spec fn is_missing(state: State, fixture: Str, kind: Kind) -> Bool {
  once_held = any t: Instant { t < end_of_time and holds(state, fixture, kind, t) }
  kind is not :other and once_held and not holds(state, fixture, kind, end_of_time - 1)
}

// Whether the modules around the part come to an end, as they do unless one is inside itself.
pub spec fn is_somewhere(state: State, part: Str, t: Instant) -> Bool {
  any depth: Depth { outward(state, part, t, depth.levels) is not :module(_) }
}

pub spec fn has_no_loop(state: State) -> Bool {
  every part: Text {
    every t: Instant { t == end_of_time or is_somewhere(state, part, t) }
  }
}

// Whether the part is somewhere from this time until its next move.
pub spec fn is_somewhere_from(state: State, part: Str, at: Instant) -> Bool {
  every t: Instant {
    if at <= t < end_of_time and (last_move(state, part, t) else 0) <= at {
      is_somewhere(state, part, t)
    }
  }
}

// Whether that's so at each move that was added, changed or removed.
pub spec fn moved_parts_are_somewhere(before: State, after: State) -> Bool {
  every key: (Text, Instant) {
    after.moves.row(key) == before.moves.row(key) or is_somewhere_from(after, key.0, key.1)
  }
}

proof fn nothing_is_beyond(state: State, part: Str, t: Instant, levels: Int, more: Int) {
  claim if levels <= more and outward(state, part, t, levels) is not :module(_) {
    outward(state, part, t, more) == outward(state, part, t, levels)
  }

  decreases more - levels

  if levels < more { nothing_is_beyond(state, part, t, levels, more - 1) }
}

// Once the way out reaches a fixture or the shelf, the part is there and nowhere else.
pub proof fn ends_there(state: State, part: Str, t: Instant, depth: Depth) {
  spec end = outward(state, part, t, depth.levels)

  require end is not :module(_)

  claim is_somewhere(state, part, t)
  claim every fixture: Text {
    is_inside(state, part, fixture, t) == (end == :fixture(fixture))
  }

  prove every other: Depth {
    outward(state, part, t, other.levels) is :module(_)
      or outward(state, part, t, other.levels) == end
  } by {
    nothing_is_beyond(state, part, t, depth.levels, other.levels)
  }
}

// A part goes wherever its module goes.
pub proof fn follows_its_module(state: State, part: Str, module: Str, t: Instant, levels: Int) {
  require place_of(state, part, t) == :module(module), levels >= 0
  claim outward(state, part, t, levels + 1) == outward(state, module, t, levels)
  decreases levels

  if levels > 0 { follows_its_module(state, part, module, t, levels - 1) }
}

pub proof fn no_moves_make_no_loop(state: State) {
  require every key: (Text, Instant) { state.moves.row(key) is none }
  claim has_no_loop(state)

  prove every part: Text {
    every t: Instant { is_somewhere(state, part, t) }
  } by {
    ends_there(state, part, t, Depth { levels: 1 })
  }
}

// A way out that comes back to a module goes round for ever.
pub proof fn a_repeat_is_a_loop(state: State, part: Str, t: Instant, first: Int, second: Int) {
  require 0 <= first < second, outward(state, part, t, second) is :module(_)
  require outward(state, part, t, first) == outward(state, part, t, second)
  claim not is_somewhere(state, part, t)

  prove every depth: Depth { outward(state, part, t, depth.levels) is :module(_) } by {
    goes_round(state, part, t, first, second, depth.levels)
  }
}

proof fn goes_round(state: State, part: Str, t: Instant, first: Int, second: Int, levels: Int) {
  require 0 <= first < second, outward(state, part, t, second) is :module(_)
  require outward(state, part, t, first) == outward(state, part, t, second)
  claim outward(state, part, t, levels) is :module(_)
  claim if levels >= second {
    outward(state, part, t, levels) == outward(state, part, t, levels - second + first)
  }

  decreases levels

  if levels > second {
    goes_round(state, part, t, first, second, levels - 1)
    goes_round(state, part, t, first, second, levels - second + first)
  }
}

// Whether all that holds a part is a module, and wasn't a lamp before. So no relamp moves it.
pub spec fn hosts_are_modules(before: State, after: State) -> Bool {
  every key: (Text, Instant) {
    if after.moves.row(key) is some(move) and move.to is :module(id) {
      is_module(before, after, id)
    }
  }
}

spec fn is_module(before: State, after: State, part: Str) -> Bool {
  after.parts.row(part)?.kind == :module and before.parts.row(part)?.kind != :lamp
}

proof fn is_somewhere_with_its_host(state: State, part: Str, t: Instant) {
  require if place_of(state, part, t) is :module(id) { is_somewhere(state, id, t) }
  claim is_somewhere(state, part, t)

  if place_of(state, part, t) is :module(id) {
    prove every depth: Depth {
      outward(state, id, t, depth.levels) is :module(_) or is_somewhere(state, part, t)
    } by {
      if outward(state, id, t, depth.levels) is not :module(_) {
        follows_its_module(state, part, id, t, depth.levels)
        ends_there(state, part, t, Depth { levels: depth.levels + 1 })
      }
    }
  } else {
    ends_there(state, part, t, Depth { levels: 1 })
  }
}

// A module's old way out either still stands, or leads to one that was moved and checked.
proof fn is_still_somewhere(before: State, after: State, part: Text, t: Instant, levels: Int) {
  require moved_parts_are_somewhere(before, after), t < end_of_time
  require hosts_are_modules(before, after), is_module(before, after, part)
  require outward(before, part, t, levels) is not :module(_)
  claim is_somewhere(after, part, t)
  decreases levels

  if place_of(after, part, t) != place_of(before, part, t) {
    at = max(last_move(before, part, t) else 0, last_move(after, part, t) else 0)

    // The later of its two last moves is one that changed, so it was checked.
    prove after.moves.row((part, at)) != before.moves.row((part, at))
  } else {
    if place_of(after, part, t) is :module(id) {
      follows_its_module(before, part, id, t, levels - 1)
      is_still_somewhere(before, after, id, t, levels - 1)
    }

    is_somewhere_with_its_host(after, part, t)
  }
}

// So checking just the moves that a change touches rules out every loop, at every time. A relamp
// moves other lamps too, but a lamp is somewhere whenever its module is.
pub proof fn checking_moved_parts_is_enough(before: State, after: State) {
  require has_no_loop(before), moved_parts_are_somewhere(before, after)
  require hosts_are_modules(before, after)
  claim has_no_loop(after)

  prove every part: Text {
    every t: Instant {
      every depth: Depth {
        if t < end_of_time
            and is_module(before, after, part)
            and outward(before, part, t, depth.levels) is not :module(_) {
          is_somewhere(after, part, t)
        }
      }
    }
  } by {
    is_still_somewhere(before, after, part, t, depth.levels)
  }

  prove every part: Text {
    every t: Instant {
      if t < end_of_time { is_somewhere(after, part, t) }
    }
  } by {
    is_somewhere_with_its_host(after, part, t)
  }
}
