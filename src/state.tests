// These tests break each rule in `State.rules` on purpose. The routes never do, so nothing else
// would notice if a rule were weakened.

const hour = 3_600_000

fn sample() -> State {
  var state = State {}
  state.fixtures.insert("F", Fixture { model: "Spot" })
  state.parts.insert("L", Part { kind: :lamp, life_hours: 750, prior_hours: 20 })
  state.parts.insert("M", Part { kind: :module, life_hours: 9_000, prior_hours: 0 })
  state.rentals.insert("R", Rental { customer: "Opera" })
  state.trips.insert(("F", 10), Trip { rental: "R", returned: 20 })
  state.storage.insert(("F", 40), :put_away)
  state.storage.insert(("F", 2 * hour), :take_out)
  state.readings.insert(("F", 10 * hour), :reading(100))
  state
}

// Returns whether the rules let someone in the warehouse make this edit to the sample.
fn is_allowed(make_edit: fn(edit State)) -> Bool { is_allowed_from(sample(), make_edit) }

fn is_allowed_from(before: State, make_edit: fn(edit State)) -> Bool {
  var after = copy before, tx = saved_state.fake_tx("wes", Moment.epoch())
  make_edit(edit after)
  saved_state.run_rules(before, after, edit tx)
  tx.broken_rule is none
}

test "a fixture is never removed" { expect not is_allowed(state => state.fixtures.remove("F")) }

test "a fixture's readings agree with each other" {
  expect is_allowed(state => state.readings.put(("F", 12 * hour), :reading(102)))
  expect not is_allowed(state => state.readings.put(("F", 12 * hour), :reading(103)))
  expect not is_allowed(state => state.readings.put(("F", 8 * hour), :reading(101)))
  expect not is_allowed(state => state.readings.put(("G", 8 * hour), :reading(101)))
}

test "the warehouse can add a part, but not change or remove one" {
  fresh = Part { kind: :lamp, life_hours: 750, prior_hours: 0 }
  expect is_allowed(state => state.parts.put("L2", fresh))
  expect not is_allowed(state => state.parts.put("L", fresh))
  expect not is_allowed(state => state.parts.remove("L"))
}

fn may_move(part: Str, to: Place) -> Bool {
  is_allowed(state => state.moves.put((part, 0), Move { to, swap: "s" }))
}

test "a part moves to a real place that isn't inside itself" {
  expect may_move("L", :module("M")) and may_move("M", :fixture("F"))
  expect not may_move("X", :shelf) and not may_move("L", :fixture("G"))
  expect not may_move("M", :module("L")) and not may_move("M", :module("M"))
}

test "a rental is never removed" { expect not is_allowed(state => state.rentals.remove("R")) }

fn may_travel(departed: Instant, returned: Instant?, rental: Str = "R") -> Bool {
  is_allowed(state => state.trips.put(("F", departed), Trip { rental, returned }))
}

test "a fixture is out on one rental at a time" {
  expect may_travel(5, 10) and may_travel(5, none) and may_travel(20, 30)
  expect not may_travel(5, 11) and not may_travel(19, none) and not may_travel(30, 25)
  expect not may_travel(20, 30, rental: "S")
}

fn may_handle(at: Instant, handling: Handling, fixture: Str = "F") -> Bool {
  is_allowed(state => state.storage.put((fixture, at), handling))
}

test "a fixture isn't put away while it's out on a rental" {
  expect may_handle(9, :put_away) and may_handle(20, :put_away) and may_handle(10, :take_out)
  expect not may_handle(10, :put_away) and not may_travel(40, none)
  expect may_handle(15, :take_out) and not may_handle(15, :put_away)
  expect may_travel(30, 40) and may_travel(30, none) and not may_travel(30, 41)
  expect not may_handle(9, :take_out, fixture: "G")
}

// Returns whether the rules allow this edit to a fixture that ran for three of the hours from 10
// to 14, and was stored for the other.
fn had_time_after(make_edit: fn(edit State)) -> Bool {
  var before = sample()
  before.readings.insert(("F", 14 * hour), :reading(103))
  before.storage.insert(("F", 12 * hour), :put_away)
  before.trips.insert(("F", 13 * hour), Trip { rental: "R" })
  is_allowed_from(before, make_edit)
}

test "no meter runs in storage" {
  expect had_time_after(state => state.storage.put(("F", 14 * hour), :put_away))
  expect not had_time_after(state => state.storage.put(("F", 14 * hour - 1), :put_away))
  expect not had_time_after(state => state.readings.put(("F", 14 * hour), :reading(103.01)))
  expect not had_time_after(state => state.storage.remove(("F", 2 * hour)))
  expect not had_time_after(state => state.trips.remove(("F", 13 * hour)))
}
