// Part swaps. A swap is some moves that were made at one time, such as an old lamp to the shelf and
// a new one into its fixture. A move says only where a part went, so swaps can come in any order.
// That goes for a relamp too: the moves that it adds are worked out from the others on each read.
import error
import json { Json }
import server/http { Created, Reply, Request, Response }
import server/verbs { Verbs }
import ./access { Worker }
import ./nesting
import ./paging { Page, Wanted }
import ./placements
import ./state { database, Move, Place, State, Tag }
import ./timeline { Instant }
import ./whereabouts { place_of }

pub fn add_routes(edit router: http.Router<Text>) {
  router.write("POST /swaps", post)
  router.read("GET /swaps/:id", show)
  router.write("DELETE /swaps/:id", delete)
  router.read("GET /parts/:id/moves", list_moves)
}

// `relamp` is optional so that a posting's reply shows each move as it was posted.
pub data NewMove is Json { part: Tag, to: Place, relamp: Bool? = none }

fn NewMove.is_relamp(self) -> Bool { @relamp == true }

// Whether a move is saved as it was posted, and is only a relamp if it fits a lamp.
spec fn is_recorded(state: State, at: Instant, move: NewMove) -> Bool {
  fits_a_lamp = state.parts.row(move.part)?.kind == :lamp and move.to is not :shelf
  state.moves.row((move.part, at)) is some(saved)
    and saved.to == move.to
    and saved.is_relamp == (move.relamp == true)
    and (fits_a_lamp or not saved.is_relamp)
}

pub fn record(edit state: State, swap: Str, at: Instant, moves: [NewMove]) {
  claim if succeeds {
    every move in moves { is_recorded(state, at, move) }
  }

  // It only adds moves of this swap, so withdrawing the swap leaves the records as they were.
  claim identical(state, State { ..old state, moves: state.moves })
  claim if succeeds {
    every key: (Text, Instant) {
      (was, now) = ((old state).moves.row(key), state.moves.row(key))
      now == was or (was is none and now?.swap == swap)
    }
  }

  // A part that isn't listed or a lamp stays where it was, at every time.
  claim if succeeds {
    every part: Text {
      if state.parts.row(part)?.kind != :lamp and every move in moves { move.part != part } {
        every t: Instant { place_of(state, part, t) == place_of(old state, part, t) }
      }
    }
  }

  claim if succeeds and nesting.is_possible(old state) { nesting.is_possible(state) }
  claim if succeeds { whereabouts.moved_parts_are_somewhere(old state, state) }

  spec before = state
  for i, move in moves {
    invariant every made in moves[..i] {
      is_recorded(state, at, made) and nesting.is_real_move(state, made.part, made.to)
    }

    invariant every key: (Text, Instant) {
      state.moves.row(key) == before.moves.row(key)
        or (key.1 == at
          and before.moves.row(key) is none
          and state.moves.row(key)?.swap == swap
          and any made in moves[..i] { made.part == key.0 })
    }

    add_move(edit state, swap, at, move) catch e { fail error.with_field(e, "moves[{i}]") }
  }

  // This waits for all of the moves, since one may undo what would be a loop with another.
  for i, move in moves {
    invariant every made in moves[..i] { whereabouts.is_somewhere_from(state, made.part, at) }

    check_no_loop(state, move.part, at)
  }

  prove if nesting.is_possible(before) { whereabouts.has_no_loop(state) } by {
    whereabouts.checking_moved_parts_is_enough(before, state)
  }
}

fn add_move(edit state: State, swap: Str, at: Instant, move: NewMove) {
  kind = state.part(move.part).kind
  if move.is_relamp() and (kind is not :lamp or move.to is :shelf) {
    fail error.bad_request("a relamp puts a lamp in a fixture or a module", code: "bad_relamp")
  }

  if not state.can_hold_parts(move.to) {
    fail error.new(404, "there's no such fixture or module", code: "unknown_place")
  }

  if state.moves.has((move.part, at)) {
    fail error.conflict("the part already has a move at that time", code: "already_recorded")
  }

  state.moves.insert((move.part, at), Move { to: move.to, swap, is_relamp: move.is_relamp() })
}

pub fn withdraw(edit state: State, swap: Str) {
  claim if succeeds and nesting.is_possible(old state) { nesting.is_possible(state) }
  claim if succeeds { whereabouts.moved_parts_are_somewhere(old state, state) }

  // It removes all of the swap's moves, and nothing else.
  claim identical(state, State { ..old state, moves: state.moves })
  claim if succeeds {
    every key: (Text, Instant) {
      was = (old state).moves.row(key)
      state.moves.row(key) == if was?.swap == swap { none } else { was }
    }
  }

  spec before = state
  keys = state.moves.all_with_key(it => it.swap, swap).keys()
  if keys.is_empty() { fail error.not_found() }
  for i, key in keys {
    invariant every other: (Text, Instant) {
      state.moves.row(other) == if keys[..i].has(other) { none } else { before.moves.row(other) }
    }

    state.moves.remove(key)
  }

  for i, (part, at) in keys {
    invariant every key in keys[..i] { whereabouts.is_somewhere_from(state, key.0, key.1) }

    check_no_loop(state, part, at)
  }

  prove if nesting.is_possible(before) { whereabouts.has_no_loop(state) } by {
    whereabouts.checking_moved_parts_is_enough(before, state)
  }
}

fn check_no_loop(state: State, part: Str, at: Instant) {
  if nesting.makes_a_loop(state, part, at) {
    fail error.conflict("a module would be inside itself, then or later", code: "nesting_loop")
  }
}

// Returns the lamps that a recorded swap's relamps displace, in order of id.
pub fn displaced_lamps(state: State, swap: Str, at: Instant, moves: [NewMove]) -> List<Text> {
  hosts = Set.of(moves.filter(move => move.is_relamp()).map(move => move.to))
  own = hosts.keys().filter(host => placements.relamping_swap(state, host, at) == swap)
  own.flat_map(host => placements.displaced_from(state, host, at)).sorted()
}

type Moves = List<NewMove> where 1 <= it.size <= 100, "must have 1 to 100 moves"
data NewSwap is Json { at: Moment, moves: Moves }
data SwapJson is Json { id: Text, at: Moment, moves: List<NewMove>, taken_out: List<Text> }

fn post(caller: Worker, request: Request, new: NewSwap) -> Response {
  database.write(request, caller, (state, tx) => {
    (id, at) = (tx.new_id(), timeline.posted(new.at, tx.now))
    record(edit state, id, at, new.moves)
    lamps = displaced_lamps(state, id, at, new.moves)
    Created(SwapJson { id, at: timeline.moment(at), moves: new.moves, taken_out: lamps }).respond()
  })
}

fn show(_: Worker, request: Request, id: Str) -> SwapJson {
  database.read(request, state => {
    rows = state.moves.all_with_key(it => it.swap, id).to_list()  // in order of part
    ((_, at), _) = error.found(rows.first())
    moves = rows.map((((part, _), move)) => {
      NewMove { part, to: move.to, relamp: if move.is_relamp { true } else { none } }
    })

    SwapJson {
      id,
      at: timeline.moment(at),
      moves,
      taken_out: displaced_lamps(state, id, at, moves),
    }
  })
}

fn delete(caller: Worker, request: Request, id: Str) -> Response {
  database.write(request, caller, (state, _) => {
    withdraw(edit state, id)
    http.empty(204)
  })
}

data MoveJson is Json { at: Moment, to: Place, swap: Text }

// The store's cursors can only name a saved row, and a page may end at an added move. So this list
// has its own, which is the part and the time of the page's last move.
fn cursor(part: Str, at: Instant) -> Text { "{part}.{at}" }

// Returns none for any other text, which then gets the first page, as it does in every list.
fn cursor_time(part: Str, text: Str) -> Instant? {
  Instant.of(try (try text.strip_prefix("{part}.")).to_int())
}

fn list_moves(_: Worker, request: Request, id: Str, wanted: Wanted) -> Page<MoveJson> {
  database.read(request, state => {
    _ = state.part(id)
    before = cursor_time(id, wanted.from) else timeline.end_of_time

    // One more than a page shows whether there's another.
    moves = placements.last_moves(state, id, before, wanted.limit + 1)
    next = if moves.size > wanted.limit {
      some(cursor(id, moves[wanted.limit - 1].at))
    } else {
      none
    }

    items = moves.first_items(wanted.limit).map(move => {
      MoveJson { at: timeline.moment(move.at), to: move.to, swap: move.swap }
    })

    Page { items, next }
  })
}
