import ./state { Move }

fn with_moves(moves: [(Text, Instant, Place)]) -> State {
  var state = State {}
  for (part, at, to) in moves { state.moves.insert((part, at), Move { to, swap: "" }) }
  state
}

fn stay(fixture: Str, from: Instant, to: Instant) -> Stay {
  Stay { fixture, span: Span { from, to } }
}

// The lamp is in the holder from 10 to 50. The holder is in the head, which moves from A to B
// at 30.
fn travelling_head() -> State {
  with_moves([
    ("lamp", 10, :module("holder")),
    ("lamp", 50, :shelf),
    ("lamp", 60, :fixture("A")),
    ("holder", 0, :module("head")),
    ("head", 20, :fixture("A")),
    ("head", 30, :fixture("B")),
  ])
}

test "a part goes wherever its module goes" {
  expect stays(travelling_head(), "lamp")
    == [stay("A", 20, 30), stay("B", 30, 50), stay("A", 60, end_of_time)]
}

test "a fixture holds what its modules hold" {
  state = travelling_head()
  found = contents(state, "B", Span { from: 0, to: 55 })
  expect found.map(it => (it.part, it.span.from, it.span.to))
    == [("head", 30, 55), ("holder", 30, 55), ("lamp", 30, 50)]
  expect fitted_now(state, "A").map(it => it.part) == ["lamp"]
  expect fitted_now(state, "B").map(it => it.part) == ["head", "holder"]
}

test "two modules may hold each other in turn, but not at once" {
  in_turn = with_moves([("a", 0, :module("b")), ("a", 10, :shelf), ("b", 10, :module("a"))])
  expect not makes_a_loop(in_turn, "a", 0) and not makes_a_loop(in_turn, "b", 10)

  at_once = with_moves([("a", 0, :module("b")), ("b", 10, :module("a")), ("c", 5, :module("a"))])
  expect makes_a_loop(at_once, each("a", "c"), 5)
}
