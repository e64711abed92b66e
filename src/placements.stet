// Works out what held each part directly, and when. A move keeps a part in its host until its next
// move, or until a relamp displaces it. nesting.stet builds on this, and needn't know of relamps.
import ./state { Place, State }
import ./timeline { Instant, Span, end_of_time }
import ./whereabouts { has_been_displaced, is_displaced_at, is_relamp_of, last_move, place_of }

// The time from `at` until the part's next move.
pub fn until_next_move(state: State, part: Str, at: Instant) -> Span {
  claim result.from == at
  claim result.to == end_of_time
    or (result.to > at and state.moves.row((part, result.to)) is not none)
  claim every t: Instant {
    if at < t < result.to { state.moves.row((part, t)) is none }
  }

  next = state.moves.all().under(part).after((part, at)).limit(1).keys()
  Span { from: at, to: next.first()?.1 else end_of_time }
}

// When `host` is first relamped after this time.
fn next_relamp(state: State, host: Place, after: Instant) -> Instant? {
  claim if result is some(at) {
    after < at and any part: Text { is_relamp_of(state.moves.row((part, at)), host) }
  }

  claim every key: (Text, Instant) {
    if after < key.1 and is_relamp_of(state.moves.row(key), host) {
      result is some(at) and at <= key.1
    }
  }

  host_key = host.key()
  next = state.moves.all_by(it => it.relamp).after((host_key, after)).limit(1).keys()
  first = try next.first()
  move = state.moves.get(first) else panic("an index only has saved rows")
  if move.to.key() == host_key { first.1 } else { none }
}

// When a part leaves its host, and whether that's because a relamp displaces it.
data Exit { at: Instant, is_displaced: Bool }

fn Exit.displaced_at(self) -> Instant? {
  if @is_displaced { @at } else { none }
}

// Finds when parts leave their hosts. It asks once whether the records have any relamp, which saves
// a search for each move if they don't.
type Exits { state: read State, has_relamps: Bool }
  claim @has_relamps or every key: (Text, Instant) { @state.moves.row(key)?.is_relamp != true }

fn Exits.new(state: State) -> Exits {
  has_relamps = not state.moves.all_by(it => it.relamp).limit(1).keys().is_empty()
  Exits { state, has_relamps }
}

// How a part leaves `host`, where its own moves keep it for this span. A relamp at either end of
// the span doesn't count, since the part has a move of its own then.
fn Exits.within(self, part: Str, host: Place, span: Span) -> Exit {
  claim span.from <= result.at <= span.to and result.is_displaced == (result.at < span.to)
  claim every t: Instant {
    if span.has(t) {
      has_been_displaced(@state, part, host, span.from, t) == (result.at <= t)
    }
  }

  if @has_relamps
      and @state.parts.get(part)?.kind == :lamp
      and next_relamp(@state, host, span.from) is some(at)
      and at < span.to {
    return Exit { at, is_displaced: true }
  }

  Exit { at: span.to, is_displaced: false }
}

// The same, for a caller that only knows when the part went in.
fn Exits.after(self, part: Str, host: Place, went_in: Instant) -> Exit {
  claim if @state.moves.row((part, went_in))?.to == host and host is not :shelf {
    every t: Instant {
      (result.is_displaced and result.at == t)
        == (last_move(@state, part, t) == went_in and is_displaced_at(@state, part, host, t))
    }
  }

  @within(part, host, until_next_move(@state, part, went_in))
}

// Whether a span is within another, and is only empty if that one is.
pub spec fn is_piece_of(span: Span, whole: Span) -> Bool {
  whole.from <= span.from
    and span.to <= whole.to
    and (span.from < span.to or whole.from == whole.to)
}

// Whether the part was directly in this place all through a span that's within `during`.
spec fn is_placed(state: State, part: Str, during: Span, place: Place, span: Span) -> Bool {
  is_piece_of(span, during) and every t: Instant {
    if span.has(t) { place_of(state, part, t) == place }
  }
}

pub spec fn covers(found: [(Place, Span)], t: Instant) -> Bool {
  any entry in found { entry.1.has(t) }
}

spec fn latest_first(found: [(Place, Span)]) -> Bool {
  every j in 0..found.size {
    every i in 0..j { found[j].1.to <= found[i].1.from }
  }
}

// Returns where the part was directly during a span, in order. Time on the shelf may be left out.
pub fn places(state: State, part: Str, during: Span) -> List<(Place, Span)> {
  claim every entry in result { is_placed(state, part, during, entry.0, entry.1) }
  claim every j in 0..result.size {
    every i in 0..j { result[i].1.to <= result[j].1.from }
  }

  claim every t: Instant {
    if during.has(t) { covers(result, t) or place_of(state, part, t) == :shelf }
  }

  exits = Exits(state)
  var found = List<(Place, Span)>(), to = during.to
  for row in state.moves.all().under(part).before((part, during.to)).reversed() {
    invariant to == during.to or during.from < to < during.to
    invariant every key: (Text, Instant) {
      _rest.rows_left().has(key)
        == (key.0 == part and key.1 < to and state.moves.row(key) is not none)
    }

    invariant latest_first(found)
    invariant every entry in found {
      to <= entry.1.from and is_placed(state, part, during, entry.0, entry.1)
    }

    invariant every t: Instant {
      if to <= t < during.to { covers(found, t) or place_of(state, part, t) == :shelf }
    }

    (at, host) = (row.key().1, row.value().to)
    from = max(at, during.from)
    left = exits.within(part, host, Span { from: at, to }).at
    prove at <= left <= to
    prove every t: Instant {
      if at <= t < to {
        place_of(state, part, t) == if t < left { host } else { :shelf }
      }
    }

    if from < left { found.push((host, Span { from, to: left })) }
    if from == during.from { break }
    to = from
  }

  found.reversed()
}

// A stretch of time in which a part was directly inside `host`.
pub data Fitting { part: Text, host: Place, span: Span }

pub spec fn lists(fittings: [Fitting], part: Str, t: Instant) -> Bool {
  any fitting in fittings { fitting.part == part and fitting.span.has(t) }
}

// Whether these are just the times that any part was directly in this place.
pub spec fn are_fittings_in(fittings: [Fitting], state: State, host: Place) -> Bool {
  host is :shelf or every part: Text {
    every t: Instant {
      lists(fittings, part, t) == (t < end_of_time and place_of(state, part, t) == host)
    }
  }
}

// Returns each time that a part was directly inside this host.
pub fn fittings_in(state: State, host: Place) -> List<Fitting> {
  claim are_fittings_in(result, state, host)

  moves_in = state.moves.all_with_key(it => it.host, host.key()).keys()
  exits = Exits(state)
  var found = List<Fitting>()
  for i, (part, at) in moves_in {
    invariant every fitting in found {
      every t: Instant {
        if fitting.span.has(t) { place_of(state, fitting.part, t) == host or host is :shelf }
      }
    }

    invariant every key in moves_in[..i] {
      every t: Instant {
        if t < end_of_time
            and last_move(state, key.0, t) == key.1
            and place_of(state, key.0, t) is not :shelf {
          lists(found, key.0, t)
        }
      }
    }

    to = exits.after(part, host, at).at
    prove state.moves.row((part, at))?.to == host

    found.push(Fitting { part, host, span: Span { from: at, to } })
  }

  found
}

// Returns the lamps that a relamp displaces from `host` at this time.
pub fn displaced_from(state: State, host: Place, at: Instant) -> List<Text> {
  claim host is :shelf
    or every part: Text { result.has(part) == is_displaced_at(state, part, host, at) }

  moves_in = state.moves.all_with_key(it => it.host, host.key()).keys()
  exits = Exits(state)
  var lamps = List<Text>()
  for i, (part, went_in) in moves_in {
    invariant host is :shelf or every lamp in lamps { is_displaced_at(state, lamp, host, at) }
    invariant host is :shelf or every key in moves_in[..i] {
      if last_move(state, key.0, at) == key.1 and is_displaced_at(state, key.0, host, at) {
        lamps.has(key.0)
      }
    }

    prove state.moves.row((part, went_in))?.to == host
    if exits.after(part, host, went_in).displaced_at() == at { lamps.push(part) }
  }

  lamps
}

// Returns the swap that a relamp's added moves belong to. If several swaps relamp one host at one
// instant, that's the first that was posted, since later ids sort later.
pub fn relamping_swap(state: State, host: Place, at: Instant) -> Text {
  relamps = state.moves.all_with_key(it => it.relamp, (host.key(), at)).values()
  relamps.map(move => move.swap).min() else panic("the host was relamped then")
}

// A move that was posted, or one to the shelf that a relamp added.
pub data ListedMove { at: Instant, to: Place, swap: Text }

// Returns a part's last `count` moves before this time, or as many as it has, latest first.
pub fn last_moves(state: State, part: Str, before: Instant, count: Int) -> List<ListedMove> {
  exits = Exits(state)
  var moves = List<ListedMove>()
  for row in state.moves.all().under(part).before((part, before)).reversed() {
    (went_in, posted) = (row.key().1, row.value())
    if exits.after(part, posted.to, went_in).displaced_at() is some(at) and at < before {
      moves.push(ListedMove { at, to: :shelf, swap: relamping_swap(state, posted.to, at) })
    }

    moves.push(ListedMove { at: went_in, to: posted.to, swap: posted.swap })
    if moves.size >= count { break }
  }

  moves.truncate(count)
  moves
}
