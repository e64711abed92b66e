// The managers' reports of hours, by part and by rental.
import json { Json }
import server/http { Request }
import server/verbs { Verbs }
import ./access { Manager }
import ./hours { Figures, Hours, Range }
import ./nesting
import ./paging { Page, Wanted }
import ./state { database, Kind, Label }
import ./timeline
import ./trips
import ./usage

pub fn add_routes(edit router: http.Router<Text>) {
  router.read("GET /reports/parts", list_parts)
  router.read("GET /reports/parts/:id", show_part)
  router.read("GET /reports/rentals", list_rentals)
  router.read("GET /reports/rentals/:id", show_rental)
}

// The hours that go with one fixture, part or rental.
data Line is Json { id: Text, hours: Figures }

fn lines(ranges: Map<Text, Range>) -> List<Line> {
  ranges.map((id, range) => Line { id, hours: range.figures() }).sorted_by(line => line.id[..])
}

data PartSummary is Json { id: Text, kind: Kind, life_hours: Hours, hours: Figures }

fn list_parts(_: Manager, request: Request, wanted: Wanted) -> Page<PartSummary> {
  now = timeline.present(Clock.now())
  database.read(request, state => {
    page = state.parts.all().page(wanted.from, wanted.limit, (id, part) => {
      total = usage.lifetime(state, id, part, now)
      some(PartSummary { id, kind: part.kind, life_hours: part.life_hours, hours: total.figures() })
    })

    paging.reply(page)
  })
}

data PartReport is Json {
  id: Text,
  kind: Kind,
  life_hours: Hours,
  prior_hours: Hours,
  hours: Figures,
  fixtures: List<Line>,
  rentals: List<Line>,
}

fn show_part(_: Manager, request: Request, id: Str) -> PartReport {
  now = timeline.present(Clock.now())
  database.read(request, state => {
    part = state.part(id)
    PartReport {
      id,
      kind: part.kind,
      life_hours: part.life_hours,
      prior_hours: part.prior_hours,
      hours: usage.lifetime(state, id, part, now).figures(),
      fixtures: lines(usage.by_fixture(state, nesting.stays(state, id), now)),
      rentals: lines(usage.rentals_of_part(state, id, now)),
    }
  })
}

// A rental's hours are those of all its fixtures, added up.
data RentalSummary is Json { id: Text, customer: Label, hours: Figures }

fn list_rentals(_: Manager, request: Request, wanted: Wanted) -> Page<RentalSummary> {
  now = timeline.present(Clock.now())
  database.read(request, state => {
    page = state.rentals.all().page(wanted.from, wanted.limit, (id, rental) => {
      total = usage.during(state, trips.on_rental(state, id), now)
      some(RentalSummary { id, customer: rental.customer, hours: total.figures() })
    })

    paging.reply(page)
  })
}

data RentalReport is Json {
  id: Text,
  customer: Label,
  hours: Figures,
  fixtures: List<Line>,
  parts: List<Line>,
}

fn show_rental(_: Manager, request: Request, id: Str) -> RentalReport {
  now = timeline.present(Clock.now())
  database.read(request, state => {
    customer = state.rental(id).customer
    away = trips.on_rental(state, id)
    RentalReport {
      id,
      customer,
      hours: usage.during(state, away, now).figures(),
      fixtures: lines(usage.by_fixture(state, away, now)),
      parts: lines(usage.parts_on_rental(state, id, now)),
    }
  })
}
