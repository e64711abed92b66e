const hour = 3_600_000

fn reading(at: Int, hours: Hours) -> Mark { Mark { at: at * hour, event: :reading(hours) } }

fn replacement(at: Int, old_hours: Hours?, new_hours: Hours) -> Mark {
  Mark { at: at * hour, event: :replacement(Replacement { old_hours, new_hours }) }
}

// Returns the lowest, highest and unmetered hours. All times are in hours.
fn credited(marks: [Mark], spans: [(Int, Int)], now: Int) -> (Int, Int, Int) {
  fitted = spans.map(((from, to)) => Span { from: from * hour, to: to * hour })
  range = credit(marks, fitted, [timeline.all_time], now * hour)
  (range.low / hour, range.high / hour, range.unmetered / hour)
}

test "a part that's fitted from one reading to the next gets exactly the difference" {
  expect credited([reading(0, 500), reading(100, 540)], [(0, 100)], 200) == (40, 40, 0)
}

test "a swap between readings gives a range, which the clock narrows" {
  marks = [reading(0, 500), reading(100, 540)]
  expect credited(marks, [(0, 50)], 100) == (0, 40, 0)
  expect credited(marks, [(0, 90)], 100) == (30, 40, 0)
  expect credited(marks, [(90, 100)], 100) == (0, 10, 0)
}

test "a part that's fitted twice between readings isn't given the same hours twice" {
  expect credited([reading(0, 500), reading(100, 540)], [(0, 45), (55, 100)], 100) == (30, 40, 0)
}

test "hours carry on across a new meter" {
  marks = [reading(0, 500), replacement(50, 530, 7), reading(100, 27)]
  expect credited(marks, [(0, 100)], 100) == (50, 50, 0)
}

test "a dead meter may have run the whole time since its last reading" {
  marks = [reading(0, 500), reading(20, 510), replacement(50, none, 0), reading(100, 20)]
  expect credited(marks, [(0, 100)], 100) == (30, 60, 30)
}

test "time outside the readings counts toward the highest figure only" {
  expect credited([], [(5, 999)], 30) == (0, 25, 25)
  expect credited([reading(10, 500), reading(20, 504)], [(5, 999)], 30) == (4, 19, 15)
}

test "a part has run no longer before the first entry than the meter showed there" {
  expect credited([reading(10, 0), reading(20, 4)], [(5, 999)], 30) == (4, 14, 10)
  expect credited([reading(10, 3)], [(0, 2), (5, 10)], 30) == (0, 3, 3)
  expect credited([replacement(10, 3, 900)], [(0, 10)], 30) == (0, 3, 3)
  expect credited([replacement(10, none, 0)], [(0, 10)], 30) == (0, 10, 10)
}

test "a clock that's at the last reading leaves just the metered hours" {
  expect credited([reading(10, 0), reading(20, 4)], [(10, 999)], 20) == (4, 4, 0)
}

test "a meter can stand still or keep up with the clock, and no more" {
  expect fault(reading(0, 10), reading(5, 10)) is none
  expect fault(reading(0, 10), reading(5, 15)) is none
  expect fault(reading(0, 10), reading(5, 9.99)) == :runs_backward
  expect fault(reading(0, 10), reading(5, 15.01)) == :outruns_clock
  expect fault(reading(0, 10), replacement(5, 9, 0)) == :runs_backward
  expect fault(reading(0, 10), replacement(5, none, 900)) is none
  expect fault(replacement(0, 900, 0), reading(5, 3)) is none
}
