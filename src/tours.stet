// The managers' report of which fixtures can last through a proposed tour.
import error
import json { Json }
import url
import server/http { Later, Request }
import server/verbs { Verbs }
import ./access { Manager }
import ./clearance { Clearance, PartCheck, Verdict, Wear }
import ./clock { Present }
import ./history { exact_ms }
import ./hours { Hours }
import ./nesting
import ./paging { Page, Wanted }
import ./state { Fixture, Kind, Label, State, Tag }
import ./storage
import ./timeline { Instant }
import ./trips
import ./usage
import ./whereabouts { is_fitted_now, is_missing }
import ./worlds { World, is_behind }

pub fn add_routes(edit router: http.Router<Text>) { router.read("GET /reports/tour", check_tour) }

// Whether the tour would really take this part past its life. An unregistered part has none.
spec fn wears_out(world: World, state: State, id: Str, tour: Hours) -> Bool {
  part = state.parts.row(id) else return true
  usage.true_time(world, state, id, part) + exact_ms(tour) > exact_ms(part.life_hours)
}

// Whether that happens in some world that fits the readings.
spec fn may_wear_out(state: State, id: Str, tour: Hours, now: Instant) -> Bool {
  any world: World { world.fits(state, now) and wears_out(world, state, id, tour) }
}

// Returns the kinds of part that the fixture once held, and has none of now.
fn missing_kinds(state: State, fixture: Str) -> List<Kind> {
  claim every kind: Kind { result.has(kind) == is_missing(state, fixture, kind) }
  claim result == [Kind.lamp, :fan, :module].filter(kind => result.has(kind))

  once = nesting.kinds_held(state, fixture, timeline.all_time)
  still = nesting.kinds_held(state, fixture, timeline.after_every_entry)
  [Kind.lamp, :fan, :module].filter(kind => once.has(kind) and not still.has(kind))
}

pub fn assess(state: State, fixture: Str, tour: Hours, now: Instant) -> Clearance {
  proved require not is_behind(state, now)

  // It checks every part that's in the fixture, at any depth, and no other.
  claim every id: Text {
    (any check in result.parts { check.id == id }) == is_fitted_now(state, id, fixture)
  }

  // It lists just the kinds that the fixture has lost, once each and in order.
  claim every kind: Kind { result.missing.has(kind) == is_missing(state, fixture, kind) }
  claim result.missing == [Kind.lamp, :fan, :module].filter(kind => result.missing.has(kind))

  claim (result.verdict is :no_parts) == (result.parts.size == 0)
  claim (result.verdict is :missing_parts) == (result.parts.size > 0 and result.missing.size > 0)

  // A fixture is cleared just when it has parts, has lost no kind of part, and all of them last.
  spec is_short = any kind: Kind { is_missing(state, fixture, kind) }
  spec all_last = every check in result.parts { check.lasts }
  claim (result.verdict is :cleared) == (result.parts.size > 0 and not is_short and all_last)

  // No part of a cleared fixture outlives its rating on tour, whenever the fixtures really ran.
  claim if result.verdict is :cleared {
    every id: Text {
      not (is_fitted_now(state, id, fixture) and may_wear_out(state, id, tour, now))
    }
  }

  // A part only holds its fixture back if the readings leave room for it to wear out.
  claim if any world: World { world.fits(state, now) } {
    every check in result.parts { check.lasts == not may_wear_out(state, check.id, tour, now) }
  }

  fitted = nesting.fitted_now(state, fixture).map(fitting => {
    part = state.moved_part(fitting.part)
    Wear {
      part: fitting.part,
      life: part.life_hours,
      used: usage.lifetime(state, fitting.part, part, now),
    }
  })

  clearance.assess(fitted, missing_kinds(state, fixture), tour)
}

data FixtureCheck {
  id: Text,
  model: Label,
  verdict: Verdict,
  missing: List<Kind>,
  out_on: Text?,
  stored_since: Moment?,
  parts: List<PartCheck>,
}

FixtureCheck is Json { writes_null = true }

fn check_fixture(present: Present, id: Str, fixture: Fixture, tour: Hours) -> FixtureCheck {
  Present { state, now } = present
  Clearance { verdict, missing, parts } = assess(state, id, tour, now)
  FixtureCheck {
    id,
    model: fixture.model,
    verdict,
    missing,
    out_on: trips.current_rental(state, id),
    stored_since: storage.stored_since(state, id).map(timeline.moment),
    parts,
  }
}

type Named = List<Tag> where it.size <= 200, "can be given 200 times at most"

// As in ?hours=300&fixture=F1&fixture=F2. If no fixture is named, they're all checked, in pages.
data Tour is http.Query { hours: Hours, fixture: Named = [] }

// The library ignores a name that it doesn't know, so ?fixtures=F1 would check the whole fleet.
fn check_query_names(request: Request) {
  (_, query) = request.target().cut('?')
  for param in url.parse_query(query else "") {
    if param.name is not "hours" | "fixture" | "limit" | "from" {
      unknown =
        error.bad_request("a tour takes only hours, fixture, limit and from", code: "unknown_name")
      fail error.with_field(unknown, param.name)
    }
  }
}

// The query is read after its names are checked, so that ?hour=300 is refused for its spelling.
fn check_tour(
  _: Manager,
  request: Request,
  asked: Later<Tour>,
  paged: Later<Wanted>,
) -> Page<FixtureCheck> {
  check_query_names(request)
  (tour, wanted) = (asked.read(), paged.read())
  clock.report(request, present => {
    if not tour.fixture.is_empty() {
      items = Set.of(tour.fixture)
        .map(id => check_fixture(present, id, present.state.fixture(id), tour.hours))
      return Page { items, next: none }
    }

    page = present.state.fixtures.all().page(wanted.from, wanted.limit, (id, fixture) => {
      some(check_fixture(present, id, fixture, tour.hours))
    })

    paging.reply(page)
  })
}
