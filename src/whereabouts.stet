// Where the stored moves say that a part was at each instant. Only claims use these definitions,
// which share no code with the searches in nesting.stet.
import ./state { Place, State }
import ./timeline { Instant, end_of_time }

// When the part last moved, at or before this time.
pub spec fn last_move(state: State, part: Str, t: Instant) -> Instant? {
  claim if result is some(at) { at <= t and state.moves.row((part, at)) is not none }
  claim every other: Instant {
    if other <= t and state.moves.row((part, other)) is not none {
      result is some(at) and other <= at
    }
  }

  decreases t

  if state.moves.row((part, t)) is not none { return t }
  if t == 0 { none } else { last_move(state, part, t - 1) }
}

// A part is where its last move put it, and is on the shelf until its first.
pub spec fn place_of(state: State, part: Str, t: Instant) -> Place {
  at = last_move(state, part, t) else return :shelf
  state.moves.row((part, at))?.to else :shelf
}

// What's this many levels out from a part. There's nothing beyond a fixture or the shelf.
pub spec fn outward(state: State, part: Str, t: Instant, levels: Int) -> Place {
  decreases levels

  if levels <= 0 { return :module(part) }
  inner = outward(state, part, t, levels - 1)
  if inner is :module(id) { place_of(state, id, t) } else { inner }
}

pub spec data Depth { levels: Int }

// Whether the part is in the fixture, directly or inside any number of modules.
pub spec fn is_inside(state: State, part: Str, fixture: Str, t: Instant) -> Bool {
  any depth: Depth { outward(state, part, t, depth.levels) == :fixture(fixture) }
}

// Whether it's in the fixture once every recorded move has been made.
pub spec fn is_fitted_now(state: State, part: Str, fixture: Str) -> Bool {
  is_inside(state, part, fixture, end_of_time - 1)
}

// Whether the modules around the part come to an end, as they do unless one is inside itself.
pub spec fn is_somewhere(state: State, part: Str, t: Instant) -> Bool {
  any depth: Depth { outward(state, part, t, depth.levels) is not :module(_) }
}

proof fn nothing_is_beyond(state: State, part: Str, t: Instant, levels: Int, more: Int) {
  claim if levels <= more and outward(state, part, t, levels) is not :module(_) {
    outward(state, part, t, more) == outward(state, part, t, levels)
  }

  decreases more - levels

  if levels < more { nothing_is_beyond(state, part, t, levels, more - 1) }
}

// Once the way out reaches a fixture or the shelf, the part is there and nowhere else.
pub proof fn ends_there(state: State, part: Str, t: Instant, depth: Depth) {
  spec end = outward(state, part, t, depth.levels)

  require end is not :module(_)

  claim is_somewhere(state, part, t)
  claim every fixture: Text {
    is_inside(state, part, fixture, t) == (end == :fixture(fixture))
  }

  prove every other: Depth {
    outward(state, part, t, other.levels) is :module(_)
      or outward(state, part, t, other.levels) == end
  } by {
    nothing_is_beyond(state, part, t, depth.levels, other.levels)
    nothing_is_beyond(state, part, t, other.levels, depth.levels)
  }
}

// A part goes wherever its module goes.
pub proof fn follows_its_module(state: State, part: Str, module: Str, t: Instant, levels: Int) {
  require place_of(state, part, t) == :module(module), levels >= 0
  claim outward(state, part, t, levels + 1) == outward(state, module, t, levels)
  decreases levels

  if levels > 0 { follows_its_module(state, part, module, t, levels - 1) }
}
