// Compares the service with a model of a world that's six hours old. The model knows no formula for
// a range. It tries every way that a fixture could have been on or off in each hour, keeps those
// that its meter and its storage allow, and takes the least and the most.
import server/saved_state
import ./clock
import ./meter { Mark, Replacement }
import ./state { Fixture, Handling, Kind, Place, Rental }
import ./storage
import ./swaps { NewMove }
import ./tours

const hour = 3_600_000
const age = 6
const longest_life = 12
const highest_dial = 4

type Time = Int where 0 <= it <= age
type Dial = Int where 0 <= it <= highest_dial
type Light = f | g
type Piece = head | holder | lamp | spare  // two modules and two lamps
type Job = opera | ballet
type Spot = in_light(Light) | in_head | in_holder | on_shelf

type Shift = (Piece, Spot)

// Each piece's life and prior hours.
data Rating { life: Life, prior: Dial }
type Life = Int where 0 <= it <= longest_life
type Ratings = [Rating; 4]

// Each step says when it happened, so a list of them is posted in no particular order.
type Step =
  | read_meter(Light, Time, Dial)
  | replace_meter(Light, Time, Dial?, Dial)
  | unread(Light, Time)
  | correct_meter(Light, Time, Time, Dial?, Dial)  // the replacement at the first time is wrong
  | move(Piece, Time, Spot)
  | move_together(Time, Shift, Shift, Shift?)
  | relamp(Time, Shift, Shift?)  // only the first move is the relamp
  | unmove(Piece, Time)          // withdraws the swap whose first move was this piece's
  | depart(Light, Time, Job)
  | come_back(Light, Time, Job)
  | undepart(Light, Time)
  | unreturn(Light, Time)
  | handle(Light, Time, Handling)
  | unhandle(Light, Time)

fn together(first: Shift, second: Shift, third: Shift?) -> List<Shift> {
  if third is some(last) { [first, second, last] } else { [first, second] }
}

fn pair(first: Shift, second: Shift?) -> List<Shift> {
  if second is some(last) { [first, last] } else { [first] }
}

type Model {
  ratings: Ratings,
  dials: Map<(Light, Int), (Int?, Int)> = Map(),  // what the meter showed before and after
  replacements: Set<(Light, Int)> = Set(),        // those of the dials that aren't readings
  moves: Map<(Piece, Int), Spot> = Map(),
  swaps: Map<(Piece, Int), List<Shift>> = Map(),
  relamps: Map<(Piece, Int), Spot> = Map(),  // those of the moves that are relamps
  departures: Map<(Light, Int), Job> = Map(),
  returns: Map<(Light, Int), Job> = Map(),
  handlings: Map<(Light, Int), Handling> = Map(),
}

// Bit t of a history says whether the fixture was on in hour t.
fn is_on(history: Int, t: Int) -> Bool { (history >> t) % 2 == 1 }

fn Model.allows(self, light: Light, history: Int) -> Bool {
  List.filled_by(highest_dial + 1, dial => dial).any(dial => @allows_from(dial, light, history))
}

// Whether the entries are what the meters would have shown, if the first began at this figure.
fn Model.allows_from(self, start: Int, light: Light, history: Int) -> Bool {
  var dial = start
  for t in 0..=age {
    if @dials.get((light, t)) is some((before, after)) {
      if before is some(shown) and shown != dial { return false }
      dial = after
    }

    if is_on(history, t) { dial += 1 }
  }

  true
}

fn Model.histories(self, light: Light) -> List<Int> {
  @metered_histories(light).filter(history => @stays_off_in_storage(light, history))
}

// These suit the meter, but may have the light run in storage.
fn Model.metered_histories(self, light: Light) -> List<Int> {
  List.filled_by(1 << age, history => history).filter(history => @allows(light, history))
}

// Where the piece is in hour t, if each swap is carried out in its turn.
fn Model.spot(self, piece: Piece, t: Int) -> Spot {
  var spot = Spot.on_shelf
  for earlier in 0..=t {
    is_relamped = Piece.all.any(new => @relamps.get((new, earlier)) == spot)
    if kind_of(piece) is :lamp and is_relamped { spot = :on_shelf }
    spot = @moves.get((piece, earlier)) else spot
  }

  spot
}

// The lamps that were directly in this spot just before t, and have no move of their own then.
fn Model.old_lamps(self, spot: Spot, t: Int) -> List<Piece> {
  Piece.all.filter(piece => {
    kind_of(piece) is :lamp and @spot(piece, t - 1) == spot and not @moves.has((piece, t))
  })
}

// Returns a light or the shelf, or none if the piece is lost in a loop.
fn Model.outermost(self, piece: Piece, t: Int) -> Spot? {
  var inner = piece
  for _ in Piece.all {
    spot = @spot(inner, t)
    match spot {
      :in_head => inner = :head
      :in_holder => inner = :holder
      :in_light(_) | :on_shelf => return spot
    }
  }

  none
}

fn Model.is_put_away_at(self, light: Light, t: Int) -> Bool {
  @handlings.get((light, t)) == :put_away
}

// When the storage that the light is in during hour t began.
fn Model.stored_since(self, light: Light, t: Int) -> Int? {
  var since: Int? = none
  for earlier in 0..=t {
    if @is_put_away_at(light, earlier) {
      since = since else earlier
    } else if @handlings.has((light, earlier)) or @departures.has((light, earlier)) {
      since = none
    }
  }

  since
}

fn Model.job(self, light: Light, t: Int) -> Job? {
  var job: Job? = none
  for earlier in 0..=t {
    if @returns.has((light, earlier)) or @is_put_away_at(light, earlier) { job = none }
    job = @departures.get((light, earlier)) else job
  }

  job
}

fn Model.stays_off_in_storage(self, light: Light, history: Int) -> Bool {
  List.filled_by(age, t => t).all(t => not is_on(history, t) or @stored_since(light, t) is none)
}

fn Model.must_run_in_storage(self) -> Bool { Light.all.any(light => @histories(light).is_empty()) }

fn Model.is_possible(self) -> Bool {
  for t in 0..=age {
    if Piece.all.any(piece => @outermost(piece, t) is none) { return false }
  }

  Light.all.all(light => not @metered_histories(light).is_empty())
    and @returns.all(((light, t), job) => @job(light, t - 1) == job)
    and @departures.all(((light, t), _) => not @is_put_away_at(light, t))
}

type Outcome = accepted | ran_in_storage | refused_otherwise

// Returns what should come of the step. If it's refused, the model is to be thrown away.
fn Model.try_step(edit self, step: Step) -> Outcome {
  is_new = match step {
    :read_meter(light, t, dial) => add(edit @dials, (light, t), (some(Int(dial)), Int(dial)))
    :replace_meter(light, t, was, dial) => @add_replacement(light, t, was, dial)
    :unread(light, t) => @remove_dial(light, t)
    :correct_meter(light, wrong, t, was, dial) => @replacements.has((light, wrong))
      and @remove_dial(light, wrong)
      and @add_replacement(light, t, was, dial)
    :move(piece, t, spot) => @add_swap(t, [(piece, spot)])
    :move_together(t, first, second, third) => @add_swap(t, together(first, second, third))
    :relamp(t, (piece, spot), other) => kind_of(piece) is :lamp
      and spot is not :on_shelf
      and @add_swap(t, pair((piece, spot), other))
      and add(edit @relamps, (piece, t), spot)
    :unmove(piece, t) => @remove_swap(piece, t)
    :depart(light, t, job) => add(edit @departures, (light, t), job)
    :come_back(light, t, job) => add(edit @returns, (light, t), job)
    :undepart(light, t) => @remove_departure(light, t)
    :unreturn(light, t) => @returns.swap_remove((light, t)) is not none
    :handle(light, t, handling) => add(edit @handlings, (light, t), handling)
    :unhandle(light, t) => @handlings.swap_remove((light, t)) is not none
  }

  if not (is_new and @is_possible()) { return :refused_otherwise }
  if @must_run_in_storage() { :ran_in_storage } else { :accepted }
}

fn Model.add_replacement(edit self, light: Light, t: Int, was: Dial?, dial: Dial) -> Bool {
  @replacements.add((light, t))
  add(edit @dials, (light, t), (was.map(n => Int(n)), Int(dial)))
}

fn Model.remove_dial(edit self, light: Light, t: Int) -> Bool {
  _ = @replacements.swap_remove((light, t))
  @dials.swap_remove((light, t)) is not none
}

fn Model.add_swap(edit self, t: Int, shifts: [Shift]) -> Bool {
  for (piece, spot) in shifts {
    if not add(edit @moves, (piece, t), spot) { return false }
  }

  add(edit @swaps, (shifts[0].0, t), copy shifts)
}

fn Model.remove_swap(edit self, first: Piece, t: Int) -> Bool {
  shifts = @swaps.swap_remove((first, t)) else return false
  for (piece, _) in shifts { _ = @moves.swap_remove((piece, t)) }
  _ = @relamps.swap_remove((first, t))
  true
}

// A return only goes too if it can't be true without that departure.
fn Model.remove_departure(edit self, light: Light, t: Int) -> Bool {
  if @departures.swap_remove((light, t)) is none { return false }
  for later in t + 1..=age {
    if @returns.get((light, later)) != @job(light, later - 1) {
      _ = @returns.swap_remove((light, later))
    }
  }

  true
}

fn add<K: Key + Copy + Owned, V: Owned>(edit map: Map<K, V>, take key: K, take value: V) -> Bool {
  if map.has(key) { return false }
  map[key] = value
  true
}

// Whether one meter was read both before and after this hour.
fn Model.is_metered(self, light: Light, t: Int) -> Bool {
  dials = List.filled_by(age + 1, at => @dials.get((light, at)))
  next = dials[t + 1..].filter_map(dial => dial).first() else return false
  next.0 is not none and dials[..t + 1].any(dial => dial is not none)
}

// How many of these hours each history is on for, from the least to the most.
fn times_on(histories: [Int], counted: [Int]) -> List<Int> {
  histories.map(history => counted.count(t => is_on(history, t))).sorted()
}

// The least and the most that the lights can have run, in the hours that count.
fn Model.bounds(self, counts: fn(Light, Int) -> Bool) -> Range {
  var range = Range {}
  for light in Light.all {
    counted = List.filled_by(age, t => t).filter(t => counts(light, t))
    if counted.is_empty() { continue }
    histories = @histories(light)
    totals = times_on(histories, counted)
    unmetered = times_on(histories, counted.filter(t => not @is_metered(light, t)))
    range.low += totals[0] * hour
    range.high += totals[totals.size - 1] * hour
    range.unmetered += unmetered[unmetered.size - 1] * hour
  }

  range
}

fn Model.lifetime(self, piece: Piece) -> Range {
  prior = @ratings[Int(piece)].prior * hour
  gained = @bounds((light, t) => @is_in(piece, light, t))
  Range { ..gained, low: prior + gained.low, high: prior + gained.high }
}

fn Model.is_in(self, piece: Piece, light: Light, t: Int) -> Bool {
  @outermost(piece, t) == some(:in_light(light))
}

fn kind_of(piece: Piece) -> Kind {
  if piece is :lamp | :spare { :lamp } else { :module }
}

fn Model.holds(self, light: Light, kind: Kind, t: Int) -> Bool {
  Piece.all.any(piece => kind_of(piece) == kind and @is_in(piece, light, t))
}

fn Model.missing(self, light: Light) -> List<Kind> {
  [Kind.lamp, :module].filter(kind => {
    List.filled_by(age, t => t).any(t => @holds(light, kind, t)) and not @holds(light, kind, age)
  })
}

fn stocked(ratings: Ratings) -> State {
  var state = State {}
  for light in Light.all { state.fixtures.insert(light.name, Fixture { model: "Spot" }) }
  for job in Job.all {
    state.rentals.insert(job.name, Rental { customer: "Someone" })
  }

  for piece in Piece.all {
    state.parts.insert(piece.name, Part {
      kind: kind_of(piece),
      life_hours: whole(ratings[Int(piece)].life),
      prior_hours: whole(ratings[Int(piece)].prior),
    })
  }

  state
}

fn whole(n: Int) -> hours.Hours { hours.Figure.units(n * 100) }

fn place(spot: Spot) -> Place {
  match spot {
    :in_light(light) => :fixture(light.name)
    :in_head => :module("head")
    :in_holder => :module("holder")
    :on_shelf => :shelf
  }
}

fn new_moves(shifts: [Shift], is_relamp: Bool) -> List<NewMove> {
  var moves = shifts.map(((piece, spot)) => NewMove { part: piece.name, to: place(spot) })
  moves[0].relamp = is_relamp
  moves
}

fn post_swap(edit state: State, t: Time, shifts: [Shift], is_relamp: Bool = false) {
  swaps.record(edit state, "{shifts[0].0} {t}", t * hour, new_moves(shifts, is_relamp))
}

fn replacement(t: Time, was: Dial?, dial: Dial) -> Mark {
  change = Replacement { old_hours: was.map(n => whole(n)), new_hours: whole(dial) }
  Mark { at: t * hour, event: :replacement(change) }
}

fn post(edit state: State, step: Step) {
  match step {
    :read_meter(light, t, dial) =>
      readings.record(edit state, light.name, Mark { at: t * hour, event: :reading(whole(dial)) })
    :replace_meter(light, t, was, dial) =>
      readings.record(edit state, light.name, replacement(t, was, dial))
    :correct_meter(light, wrong, t, was, dial) =>
      readings.correct(edit state, light.name, wrong * hour, replacement(t, was, dial))
    :unread(light, t) => readings.withdraw(edit state, light.name, t * hour)
    :move(piece, t, spot) => post_swap(edit state, t, [(piece, spot)])
    :move_together(t, first, second, third) =>
      post_swap(edit state, t, together(first, second, third))
    :relamp(t, first, other) => post_swap(edit state, t, pair(first, other), is_relamp: true)
    :unmove(piece, t) => swaps.withdraw(edit state, "{piece} {t}")
    :depart(light, t, job) => trips.record(edit state, job.name, ["{light}"], t * hour, :out)
    :come_back(light, t, job) => trips.record(edit state, job.name, ["{light}"], t * hour, :back)
    :undepart(light, t) => trips.withdraw(edit state, light.name, t * hour)
    :unreturn(light, t) => trips.withdraw_return(edit state, light.name, t * hour)
    :handle(light, t, handling) => storage.record(edit state, ["{light}"], t * hour, handling)
    :unhandle(light, t) => storage.withdraw(edit state, light.name, t * hour)
  }
}

fn outcome(edit state: State, step: Step) -> Outcome {
  var draft = copy state
  post(edit draft, step) catch e {
    return if e.code == "ran_in_storage" { :ran_in_storage } else { :refused_otherwise }
  }

  // A rule that's too strict would turn a fair entry into a 500.
  var tx = saved_state.fake_tx("wes", Moment.epoch())
  saved_state.run_rules(state, draft, edit tx)
  expect tx.broken_rule is none

  state = draft
  :accepted
}

fn is_accepted(edit state: State, step: Step) -> Bool { outcome(edit state, step) is :accepted }

fn line(ranges: Map<Text, Range>, id: Str) -> Range { ranges.get(id) else Range {} }

fn expect_same_hours(state: State, model: Model) {
  now = age * hour
  for piece in Piece.all {
    expect lifetime(state, piece.name, state.part(piece.name), now) == model.lifetime(piece)
    for fixture in Light.all {
      expect line(by_fixture(state, nesting.stays(state, piece.name), now), fixture.name)
        == model.bounds((light, t) => light == fixture and model.is_in(piece, light, t))
    }

    for job in Job.all {
      gained =
        model.bounds((light, t) => model.is_in(piece, light, t) and model.job(light, t) == job)
      expect line(rentals_of_part(state, piece.name, now), job.name) == gained
      expect line(parts_on_rental(state, job.name, now), piece.name) == gained
    }
  }

  for job in Job.all {
    away = trips.on_rental(state, job.name)
    expect during(state, away, now) == model.bounds((light, t) => model.job(light, t) == job)
    for fixture in Light.all {
      expect line(by_fixture(state, away, now), fixture.name)
        == model.bounds((light, t) => light == fixture and model.job(light, t) == job)
    }
  }
}

fn expect_same_clearance(state: State, model: Model) {
  for fixture in Light.all {
    expect trips.current_rental(state, fixture.name) == model.job(fixture, age).map(job => "{job}")
    expect storage.stored_since(state, fixture.name).map(at => at / hour)
      == model.stored_since(fixture, age)

    fitted = Piece.all.filter(piece => model.is_in(piece, fixture, age))
    left = fitted.map(piece => model.ratings[Int(piece)].life - model.lifetime(piece).high / hour)
    missing = model.missing(fixture)
    for tour in 0..=longest_life {
      found = tours.assess(state, fixture.name, whole(tour), age * hour)
      expect found.missing == missing
      expect found.verdict == match left.min() {
        none => :no_parts
        some(_) if not missing.is_empty() => :missing_parts
        some(least) => if least >= tour { :cleared } else { :too_little_life }
      }

      parts = found.parts.sorted_by(part => part.id[..])
      expect parts.map(part => part.id) == fitted.map(piece => "{piece}")
      expect parts.map(part => (part.hours_left.units, part.lasts))
        == left.map(n => (n * 100, n >= tour))
    }
  }
}

fn Model.has_entry_after(self, t: Int) -> Bool {
  @dials.any(((_, at), _) => at > t)
    or @moves.any(((_, at), _) => at > t)
    or @departures.any(((_, at), _) => at > t)
    or @returns.any(((_, at), _) => at > t)
    or @handlings.any(((_, at), _) => at > t)
}

fn refuses_clock(state: State, now: Instant) -> Bool {
  _ = clock.checked(state, now) catch _ { return true }
  false
}

// Tries a clock that's at each hour, and one that's a millisecond short of the next.
fn expect_same_clock_check(state: State, model: Model) {
  for t in 0..=age {
    for now in [t * hour, (t + 1) * hour - 1] {
      expect refuses_clock(state, now) == model.has_entry_after(t)
    }
  }
}

// A fixed count of steps, since a generated list is seldom long enough for its steps to meet.
test "refusals, ranges and clearances are exactly the model's" (
  ratings: Ratings,
  steps: [Step; 100],
) {
  set_time_limit(120s)
  var state = stocked(ratings), model = Model { ratings }
  for i, step in steps {
    var next = copy model
    expected = next.try_step(step)
    expect outcome(edit state, step) == expected
    if expected is :accepted { model = next }
    expect_same_clock_check(state, model)
    if expected is :accepted and step is :relamp(t, first, other) {
      moves = new_moves(pair(first, other), is_relamp: true)
      expect swaps.displaced_lamps(state, "{first.0} {t}", t * hour, moves)
        == model.old_lamps(first.1, t).map(piece => "{piece}")
    }

    if i % 10 == 9 {
      expect_same_hours(state, model)
      expect_same_clearance(state, model)
    }
  }
}

// Returns the step that withdraws this one, if it posts an entry.
fn undo(step: Step) -> Step? {
  match step {
    :read_meter(light, t, _) | :replace_meter(light, t, _, _) => :unread(light, t)
    :move(piece, t, _) | :move_together(t, (piece, _), _, _) | :relamp(t, (piece, _), _) =>
      :unmove(piece, t)
    :depart(light, t, _) => :undepart(light, t)
    :handle(light, t, _) => :unhandle(light, t)
    :come_back(light, t, _) => :unreturn(light, t)
    :correct_meter(_, _, _, _, _) => none
    :unread(_, _) | :unmove(_, _) | :undepart(_, _) | :unreturn(_, _) | :unhandle(_, _) => none
  }
}

test "an entry that's posted and then withdrawn leaves the records as they were" (
  steps: [Step; 100],
) {
  set_time_limit(120s)
  var state = stocked([Rating { life: 6, prior: 0 }; 4])
  for step in steps {
    before = copy state
    if not is_accepted(edit state, step) { continue }
    withdrawal = undo(step) else continue

    var after = copy state
    expect is_accepted(edit after, withdrawal)
    expect after.readings.all().to_list() == before.readings.all().to_list()
    expect after.moves.all().to_list() == before.moves.all().to_list()
    expect after.trips.all().to_list() == before.trips.all().to_list()
    expect after.storage.all().to_list() == before.storage.all().to_list()
  }
}

// Returns the code that a step is refused with, or "ok".
fn answer(state: State, step: Step) -> Text {
  var draft = copy state
  post(edit draft, step) catch e { return "{e.code}" }
  "ok"
}

// Staff take `already_recorded` to mean that their entry is saved.
test "a return is called a repeat just when it's in the records" (steps: [Step; 100]) {
  set_time_limit(120s)
  ratings = [Rating { life: 6, prior: 0 }; 4]
  var state = stocked(ratings), model = Model { ratings }
  for step in steps {
    if not is_accepted(edit state, step) { continue }
    expect model.try_step(step) is :accepted
    :come_back(light, _, _) = step else continue
    for t in 0..=age {
      for job in Job.all {
        expect (answer(state, :come_back(light, t, job)) == "already_recorded")
          == (model.returns.get((light, t)) == job)
      }
    }
  }
}

// Random steps seldom leave a replacement that can't be withdrawn, so this one starts with it. The
// old meter is read at 1 hour, and the new one at 5.
test "a replacement can be corrected to just those that the other entries allow" (
  old_reading: Dial,
  new_reading: Dial,
  handlings: [(Time, Handling); 2],
) {
  set_time_limit(120s)
  ratings = [Rating { life: 6, prior: 0 }; 4]
  var state = stocked(ratings), model = Model { ratings }
  steps: List<Step> = [
    :move(:lamp, 0, :in_light(:f)),
    :replace_meter(:f, 3, old_reading, new_reading),
    :read_meter(:f, 1, old_reading),
    :read_meter(:f, 5, new_reading),
  ]

  for step in steps + handlings.map(((t, handling)) => Step.handle(:f, t, handling)) {
    if is_accepted(edit state, step) { expect model.try_step(step) is :accepted }
  }

  for t in 0..=age {
    for dial in 0..=highest_dial {
      for was in [none] + List.filled_by(highest_dial + 1, n => Dial.of(n)) {
        step = Step.correct_meter(:f, 3, t, was, dial)
        var corrected = copy state, next = copy model
        expected = next.try_step(step)
        expect outcome(edit corrected, step) == expected
        if expected is :accepted {
          expect lifetime(corrected, "lamp", state.part("lamp"), age * hour) == next.lifetime(:lamp)
        }
      }
    }
  }
}

test "a late second departure on one rental takes over the return that follows it" {
  var state = stocked([Rating { life: 6, prior: 0 }; 4])
  for step in [Step.depart(:g, 0, :ballet), :come_back(:g, 2, :ballet), :depart(:g, 1, :ballet)] {
    expect is_accepted(edit state, step)
  }

  expect state.trips.all().values().map(trip => trip.returned) == [none, some(2 * hour)]
}

test "a swap can't be withdrawn if any of its moves is all that prevents a loop" {
  var state = stocked([Rating { life: 6, prior: 0 }; 4])
  for step in [
    Step.move(:holder, 0, :in_head),
    :move_together(1, (:lamp, :on_shelf), (:holder, :on_shelf), none),
    :move(:head, 2, :in_holder),
  ] {
    expect is_accepted(edit state, step)
  }

  expect not is_accepted(edit state, :unmove(:lamp, 1))
}
