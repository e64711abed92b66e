// These tests break each rule in `State.rules` on purpose. The routes never do, so nothing else
// would notice if a rule were weakened.

const hour = 3_600_000

fn sample() -> State {
  var state = State {}
  state.fixtures.insert("F", Fixture { model: "Spot" })
  state.parts.insert("L", Part { kind: :lamp, life_hours: 750, prior_hours: 20 })
  state.parts.insert("M", Part { kind: :module, life_hours: 9_000, prior_hours: 0 })
  state.readings.insert(("F", 10 * hour), :reading(100))
  state
}

// Returns whether the rules let someone in the warehouse make this edit to the sample.
fn is_allowed(make_edit: fn(edit State)) -> Bool {
  before = sample()
  var after = copy before, tx = saved_state.fake_tx("wes", Moment.epoch())
  make_edit(edit after)
  saved_state.run_rules(before, after, edit tx)
  tx.broken_rule is none
}

test "a fixture is never removed" { expect not is_allowed(state => state.fixtures.remove("F")) }

test "a fixture's readings agree with each other" {
  expect is_allowed(state => state.readings.put(("F", 12 * hour), :reading(102)))
  expect not is_allowed(state => state.readings.put(("F", 12 * hour), :reading(103)))
  expect not is_allowed(state => state.readings.put(("F", 8 * hour), :reading(101)))
  expect not is_allowed(state => state.readings.put(("G", 8 * hour), :reading(101)))
}

test "the warehouse can add a part, but not change or remove one" {
  fresh = Part { kind: :lamp, life_hours: 750, prior_hours: 0 }
  expect is_allowed(state => state.parts.put("L2", fresh))
  expect not is_allowed(state => state.parts.put("L", fresh))
  expect not is_allowed(state => state.parts.remove("L"))
}

fn may_move(part: Str, to: Place) -> Bool {
  is_allowed(state => state.moves.put((part, 0), Move { to, swap: "s" }))
}

test "a part moves to a real place that isn't inside itself" {
  expect may_move("L", :module("M")) and may_move("M", :fixture("F"))
  expect not may_move("X", :shelf) and not may_move("L", :fixture("G"))
  expect not may_move("M", :module("L")) and not may_move("M", :module("M"))
}
