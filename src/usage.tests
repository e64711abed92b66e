// Compares the service with a model of a world that's six hours old. The model knows no formula for
// a range. It tries every way that a fixture could have been on or off in each hour, keeps those
// that its meter allows, and takes the least and the most.
import ./meter { Mark, Replacement }
import ./state { Fixture, Place, Rental }
import ./swaps { NewMove }
import ./tours

const hour = 3_600_000
const age = 6

type Time = Int where 0 <= it <= age
type Dial = Int where 0 <= it <= 4
type Light = f | g
type Piece = head | holder | lamp
type Job = opera | ballet
type Spot = in_light(Light) | in_head | in_holder | on_shelf

// Each step says when it happened, so a list of them is posted in no particular order.
type Step =
  | read_meter(Light, Time, Dial)
  | replace_meter(Light, Time, Dial?, Dial)
  | unread(Light, Time)
  | move(Piece, Time, Spot)
  | unmove(Piece, Time)
  | depart(Light, Time, Job)
  | come_back(Light, Time, Job)

type Model {
  dials: Map<(Light, Int), (Int?, Int)> = Map(),  // what the meter showed before and after
  moves: Map<(Piece, Int), Spot> = Map(),
  departures: Map<(Light, Int), Job> = Map(),
  returns: Map<(Light, Int), Job> = Map(),
}

// Bit t of a history says whether the fixture was on in hour t.
fn is_on(history: Int, t: Int) -> Bool { (history >> t) % 2 == 1 }

fn Model.allows(self, light: Light, history: Int) -> Bool {
  var dial: Int? = none
  for t in 0..=age {
    if @dials.get((light, t)) is some((before, after)) {
      if dial is not none and before is not none and dial != before { return false }
      dial = after
    }

    if is_on(history, t) { dial = dial.map(shown => shown + 1) }
  }

  true
}

fn Model.histories(self, light: Light) -> List<Int> {
  List.filled_by(1 << age, history => history).filter(history => @allows(light, history))
}

// Returns a light or the shelf, or none if the piece is lost in a loop.
fn Model.outermost(self, piece: Piece, t: Int) -> Spot? {
  var inner = piece
  for _ in Piece.all {
    var spot = Spot.on_shelf
    for earlier in 0..=t { spot = @moves.get((inner, earlier)) else spot }
    match spot {
      :in_head => inner = :head
      :in_holder => inner = :holder
      :in_light(_) | :on_shelf => return spot
    }
  }

  none
}

fn Model.job(self, light: Light, t: Int) -> Job? {
  var job: Job? = none
  for earlier in 0..=t {
    if @returns.has((light, earlier)) { job = none }
    job = @departures.get((light, earlier)) else job
  }

  job
}

fn Model.is_possible(self) -> Bool {
  for t in 0..=age {
    if Piece.all.any(piece => @outermost(piece, t) is none) { return false }
  }

  Light.all.all(light => not @histories(light).is_empty())
    and @returns.all(((light, t), job) => @job(light, t - 1) == job)
}

// Returns whether the step should be accepted. If not, the model is to be thrown away.
fn Model.try_step(edit self, step: Step) -> Bool {
  is_new = match step {
    :read_meter(light, t, dial) => add(edit @dials, (light, t), (some(Int(dial)), Int(dial)))
    :replace_meter(light, t, was, dial) =>
      add(edit @dials, (light, t), (was.map(n => Int(n)), Int(dial)))
    :unread(light, t) => @dials.swap_remove((light, t)) is not none
    :move(piece, t, spot) => add(edit @moves, (piece, t), spot)
    :unmove(piece, t) => @moves.swap_remove((piece, t)) is not none
    :depart(light, t, job) => add(edit @departures, (light, t), job)
    :come_back(light, t, job) => add(edit @returns, (light, t), job)
  }

  is_new and @is_possible()
}

fn add<K: Key + Copy + Owned, V: Owned>(edit map: Map<K, V>, take key: K, take value: V) -> Bool {
  if map.has(key) { return false }
  map[key] = value
  true
}

// The least and the most that the lights can have run, in the hours that count.
fn Model.bounds(self, counts: fn(Light, Int) -> Bool) -> (Int, Int) {
  var low = 0, high = 0
  for light in Light.all {
    counted = List.filled_by(age, t => t).filter(t => counts(light, t))
    totals = @histories(light).map(history => counted.count(t => is_on(history, t))).sorted()
    low += totals[0] * hour
    high += totals[totals.size - 1] * hour
  }

  (low, high)
}

fn Model.is_in(self, piece: Piece, light: Light, t: Int) -> Bool {
  @outermost(piece, t) == some(:in_light(light))
}

const life = 6

fn stocked() -> State {
  var state = State {}
  for light in Light.all { state.fixtures.insert(light.name, Fixture { model: "Spot" }) }
  for job in Job.all {
    state.rentals.insert(job.name, Rental { customer: "Someone" })
  }

  for piece in Piece.all {
    state.parts.insert(piece.name, Part {
      kind: if piece is :lamp { :lamp } else { :module },
      life_hours: whole(life),
      prior_hours: 0,
    })
  }

  state
}

fn whole(n: Int) -> hours.Hours { hours.Figure.units(n * 100) }

fn place(spot: Spot) -> Place {
  match spot {
    :in_light(light) => :fixture(light.name)
    :in_head => :module("head")
    :in_holder => :module("holder")
    :on_shelf => :shelf
  }
}

fn post(edit state: State, step: Step) {
  match step {
    :read_meter(light, t, dial) =>
      readings.record(edit state, light.name, Mark { at: t * hour, entry: :reading(whole(dial)) })
    :replace_meter(light, t, was, dial) => {
      change = Replacement { old_hours: was.map(n => whole(n)), new_hours: whole(dial) }
      readings.record(edit state, light.name, Mark { at: t * hour, entry: :replacement(change) })
    }
    :unread(light, t) => readings.withdraw(edit state, light.name, t * hour)
    :move(piece, t, spot) => swaps.record(edit state, "{piece} {t}", t * hour, [
      NewMove { part: piece.name, to: place(spot) },
    ])
    :unmove(piece, t) => swaps.withdraw(edit state, "{piece} {t}")
    :depart(light, t, job) => trips.depart(edit state, job.name, light.name, t * hour)
    :come_back(light, t, job) => trips.come_back(edit state, job.name, light.name, t * hour)
  }
}

fn is_accepted(edit state: State, step: Step) -> Bool {
  var draft = copy state
  post(edit draft, step) catch _ { return false }
  state = draft
  true
}

fn ends(range: Range?) -> (Int, Int) { (range?.low else 0, range?.high else 0) }

fn expect_same_hours(state: State, model: Model) {
  now = age * hour
  for piece in Piece.all {
    total = lifetime(state, piece.name, state.part(piece.name), now)
    expect ends(total) == model.bounds((light, t) => model.is_in(piece, light, t))
    for job in Job.all {
      gained =
        model.bounds((light, t) => model.is_in(piece, light, t) and model.job(light, t) == job)
      expect ends(rentals_of_part(state, piece.name, now).get(job.name)) == gained
      expect ends(parts_on_rental(state, job.name, now).get(piece.name)) == gained
    }
  }

  for job in Job.all {
    total = during(state, trips.on_rental(state, job.name), now)
    expect ends(total) == model.bounds((light, t) => model.job(light, t) == job)
  }
}

fn expect_same_clearance(state: State, model: Model) {
  for fixture in Light.all {
    fitted = Piece.all.filter(piece => model.is_in(piece, fixture, age))
    highest = fitted.map(piece => model.bounds((light, t) => model.is_in(piece, light, t)).1).max()
    for tour in 0..=life {
      should_clear = highest is some(used) and used + tour * hour <= life * hour
      expect (tours.assess(state, fixture.name, whole(tour), age * hour).verdict is :cleared)
        == should_clear
    }
  }
}

// A fixed count of steps, since a generated list is seldom long enough for its steps to meet.
test "refusals, ranges and clearances are exactly the model's" (steps: [Step; 40]) {
  set_time_limit(120s)
  var state = stocked(), model = Model {}
  for i, step in steps {
    var next = copy model
    should_accept = next.try_step(step)
    expect is_accepted(edit state, step) == should_accept
    if should_accept { model = next }
    if i % 10 == 9 {
      expect_same_hours(state, model)
      expect_same_clearance(state, model)
    }
  }
}

test "a late second departure on one rental takes over the return that follows it" {
  var state = stocked()
  for step in [Step.depart(:g, 0, :ballet), :come_back(:g, 2, :ballet), :depart(:g, 1, :ballet)] {
    expect is_accepted(edit state, step)
  }

  expect state.trips.all().values().map(trip => trip.returned) == [none, some(2 * hour)]
}
