// The saved data, and the rules that every change to it has to pass.
import error
import json { Json }
import server/saved_state { Tx }
import server/store
import ./access { Role }
import ./hours { Hours }
import ./meter
import ./nesting
import ./readings
import ./storage
import ./timeline { Instant, Span }
import ./trips
import ./whereabouts

// The company's own name for a fixture, a part or a rental, such as the one on its barcode.
pub type Tag = Text where is_tag(it), "must be 1 to 64 letters, digits, - or _"

const tag_characters = ascii_set_where(c => c is 'a'..='z' | 'A'..='Z' | '0'..='9' | '-' | '_')

fn is_tag(text: Str) -> Bool {
  1 <= text.size <= 64 and text.bytes.all(c => tag_characters.has(c))
}

pub type Label = Text where 1 <= it.size <= 200, "must have 1 to 200 bytes"

pub data Fixture { model: Label }

// Only a module can hold other parts.
pub type Kind = lamp | fan | module | other
pub Kind is Json

// `prior_hours` is how long it had run before the first swap that's recorded here.
pub data Part { kind: Kind, life_hours: Hours, prior_hours: Hours }

pub type Place = fixture(Text) | module(Text) | shelf
pub Place is Json

// How an index names a place. It's one text and not a pair, since the index of relamps adds a time,
// and a proof can't follow a range of keys that have three parts.
pub fn Place.key(self) -> Text {
  match self {
    :fixture(id) => "fixture {id}"
    :module(id) => "module {id}"
    :shelf => "shelf"
  }
}

// Each of the four tables of entries has a `time` index. Their keys begin with a fixture or a part,
// so without it, clock.stet would read every row to find the latest entry, before every report.
pub data ReadingIndexes { time: store.Index<Int> }

ReadingIndexes is store.Indexes<(Text, Instant), meter.Event> {
  fn add_keys(edit self, key: (Text, Instant), _event: meter.Event) { @time.add(key.1) }
}

// A swap is the moves that were posted together, and is only saved as the id that they share.
// The moves that a relamp adds aren't saved, since a late entry can change them.
pub data Move { to: Place, swap: Text, is_relamp: Bool = false }

pub data MoveIndexes {
  host: store.Index<Text>,
  swap: store.Index<Text>,
  relamp: store.Index<(Text, Int)>,  // by the host and the time
  time: store.Index<Int>,
}

MoveIndexes is store.Indexes<(Text, Instant), Move> {
  fn add_keys(edit self, key: (Text, Instant), move: Move) {
    @host.add(move.to.key())
    @swap.add(move.swap)
    @time.add(key.1)
    if move.is_relamp { @relamp.add((move.to.key(), key.1)) }
  }
}

pub data Rental { customer: Label }

// One fixture's time away on a rental.
pub data Trip { rental: Text, returned: Instant? = none }

// The time of its return, or of its departure if it has none, which is its key in the `time` index.
pub fn Trip.last_entry(self, departed: Instant) -> Instant { max(departed, @returned else 0) }

pub data TripIndexes { rental: store.Index<Text>, time: store.Index<Int> }

TripIndexes is store.Indexes<(Text, Instant), Trip> {
  fn add_keys(edit self, key: (Text, Instant), trip: Trip) {
    @rental.add(trip.rental)
    @time.add(trip.last_entry(key.1))
  }
}

// A put-away stores a fixture unpowered, and a take-out ends that.
pub type Handling = put_away | take_out
pub Handling is Json

pub data StorageIndexes { time: store.Index<Int> }

StorageIndexes is store.Indexes<(Text, Instant), Handling> {
  fn add_keys(edit self, key: (Text, Instant), _handling: Handling) { @time.add(key.1) }
}

// Keys are plain text and not Tags, so that looking up a malformed id just finds nothing.
pub type State {
  pub fixtures: store.Table<Text, Fixture> = store.Table(),
  pub parts: store.Table<Text, Part> = store.Table(),
  pub rentals: store.Table<Text, Rental> = store.Table(),

  // By fixture and time.
  pub readings: store.Table<(Text, Instant), meter.Event, store.InMemory, ReadingIndexes> =
    store.Table(),

  // By part and time, so a part can't be in two places at once.
  pub moves: store.Table<(Text, Instant), Move, store.InMemory, MoveIndexes> = store.Table(),

  // By fixture and time of departure.
  pub trips: store.Table<(Text, Instant), Trip, store.InMemory, TripIndexes> = store.Table(),

  // By fixture and time.
  pub storage: store.Table<(Text, Instant), Handling, store.InMemory, StorageIndexes> =
    store.Table(),
}

pub State is store.Tables

pub const database = saved_state.Database<State>.new()

pub fn State.fixture(self, id: Str) -> Fixture {
  @fixtures.get(id) else fail error.new(404, "no fixture has that id", code: "unknown_fixture")
}

pub fn State.part(self, id: Str) -> Part {
  @parts.get(id) else fail error.new(404, "no part has that id", code: "unknown_part")
}

pub fn State.rental(self, id: Str) -> Rental {
  @rentals.get(id) else fail error.new(404, "no rental has that id", code: "unknown_rental")
}

// Looks up a part whose id came from a saved move.
pub fn State.moved_part(self, id: Str) -> Part {
  @parts.get(id) else panic("only a registered part is moved, and none is removed")
}

pub fn State.can_hold_parts(self, place: Place) -> Bool {
  match place {
    :fixture(id) => @fixtures.has(id)
    :module(id) => @parts.get(id)?.kind == :module
    :shelf => true
  }
}

pub State is saved_state.Stored {
  keeps_members = true

  // The routes refuse these cases themselves, with a reason. This is for the day that one forgets.
  fn rules(before: State, after: State, edit tx: Tx) {
    // A new table won't compile until it's listed here, so that it isn't left without a rule.
    State { fixtures: _, parts: _, rentals: _, readings: _, moves: _, trips: _, storage: _ } = after

    kept_fixtures = tx.keeps_rule("a fixture is never removed", fixtures_stay(before, after))
    proved require kept_fixtures

    kept_rentals = tx.keeps_rule("a rental is never removed", rentals_stay(before, after))
    proved require kept_rentals

    kept_parts = tx.keeps_rule(
      "a part keeps its kind, and only a manager corrects its figures",
      parts_stay(before, after, tx.role),
    )
    proved require kept_parts

    readings_ok = readings_agree(before, after)
    tx.guard_rule("a fixture's readings agree with each other", readings_ok)

    moves_ok = moves_are_possible(before, after)
    tx.guard_rule("a part moves to a real place that isn't inside itself", moves_ok)

    trips_ok = trips_fit(before, after)
    tx.guard_rule("a fixture is out on one rental at a time", trips_ok)

    storage_ok = storage_fits(before, after)
    tx.guard_rule("a fixture isn't put away while it's out on a rental", storage_ok)

    meters_ok = meters_had_time(before, after)
    tx.guard_rule("no meter runs in storage", meters_ok)

    // No route can take possible records to impossible ones, or set off a guard on the way.
    if not tx.skips_proof {
      proved require if before.is_possible() { after.is_possible() }
      proved require if before.is_possible() { readings_ok and moves_ok and trips_ok }
      proved require if before.is_possible() { storage_ok and meters_ok }
    }
  }
}

fn fixtures_stay(before: State, after: State) -> Bool {
  after.fixtures.all_changes(before.fixtures, (_, _, fixture) => fixture is not none)
}

fn rentals_stay(before: State, after: State) -> Bool {
  after.rentals.all_changes(before.rentals, (_, _, rental) => rental is not none)
}

// `rank` is that of the role of whoever made the change.
fn parts_stay(before: State, after: State, rank: Int) -> Bool {
  after.parts.all_changes(before.parts, (_, old_part, new_part) => {
    old_part is none or (new_part?.kind == old_part?.kind and rank >= Role.manager.rank)
  })
}

fn readings_agree(before: State, after: State) -> Bool {
  after.readings.all_changes(before.readings, ((fixture, at), _, _) => {
    after.fixtures.has(fixture) and readings.disagreement(after, fixture, at) is none
  })
}

fn moves_are_possible(before: State, after: State) -> Bool {
  after.moves.all_changes(before.moves, ((part, at), _, move) => {
    if move is some(made) and not (after.parts.has(part) and after.can_hold_parts(made.to)) {
      return false
    }

    not nesting.makes_a_loop(after, part, at)
  })
}

fn trips_fit(before: State, after: State) -> Bool {
  after.trips.all_changes(before.trips, ((fixture, departed), _, new_trip) => {
    trip = new_trip else return true
    after.fixtures.has(fixture)
      and after.rentals.has(trip.rental)
      and trips.fits(after, fixture, departed, trip)
  })
}

fn storage_fits(before: State, after: State) -> Bool {
  after.storage.all_changes(before.storage, ((fixture, at), _, handling) => {
    if handling != :put_away { return after.fixtures.has(fixture) }
    after.fixtures.has(fixture)
      and not after.trips.has((fixture, at))
      and not trips.is_before_a_return(after, fixture, at)
  })
}

// A meter can only be left short of time by a change to its readings, or by one that may lengthen
// some storage, which a take-out or a departure never does.
fn meters_had_time(before: State, after: State) -> Bool {
  after.readings.all_changes(before.readings, ((fixture, at), _, _) => {
    storage.overrun(after, fixture, Span { from: at, to: at }) is none
  })
    and after.storage.all_changes(before.storage, ((fixture, at), _, handling) => {
      handling == :take_out or after.had_time_from(fixture, at)
    })
    and after.trips.all_changes(before.trips, ((fixture, at), _, trip) => {
      trip is not none or after.had_time_from(fixture, at)
    })
}

// Whether the meter had time for its readings, after an entry that may have lengthened some
// storage.
fn State.had_time_from(self, fixture: Str, at: Instant) -> Bool {
  storage.overrun(self, fixture, storage.until_next_entry(self, fixture, at)) is none
}

// Whether all that the records say could be true. The rules only look at the rows around a change,
// and this is about every row.
spec fn State.is_possible(self) -> Bool {
  readings.are_possible(self)
    and nesting.is_possible(self)
    and trips.are_possible(self)
    and storage.are_possible(self)
}

pub proof fn a_new_store_is_possible() {
  claim State {}.is_possible()

  whereabouts.no_moves_make_no_loop(State {})
}
