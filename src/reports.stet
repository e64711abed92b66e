// The managers' reports of hours, by part and by rental.
import json { Json }
import server/http { Request }
import server/verbs { Verbs }
import ./access { Manager }
import ./clock { Present }
import ./hours { Figures, Hours, Range }
import ./nesting
import ./paging { Page, Wanted }
import ./state { Kind, Label, Part, Rental }
import ./trips
import ./usage

pub fn add_routes(edit router: http.Router<Text>) {
  router.read("GET /reports/parts", list_parts)
  router.read("GET /reports/parts/:id", show_part)
  router.read("GET /reports/rentals", list_rentals)
  router.read("GET /reports/rentals/:id", show_rental)
}

// The hours that go with one fixture, part or rental.
data Line is Json { id: Text, hours: Figures }

fn lines(ranges: Map<Text, Range>) -> List<Line> {
  ranges.map((id, range) => Line { id, hours: range.figures() }).sorted_by(line => line.id[..])
}

data PartSummary is Json { id: Text, kind: Kind, life_hours: Hours, hours: Figures }

fn part_summary(present: Present, id: Str, part: Part) -> PartSummary {
  total = usage.lifetime(present.state, id, part, present.now)
  PartSummary { id, kind: part.kind, life_hours: part.life_hours, hours: total.figures() }
}

fn list_parts(_: Manager, request: Request, wanted: Wanted) -> Page<PartSummary> {
  clock.report(request, present => {
    page = present.state.parts.all()
      .page(wanted.from, wanted.limit, (id, part) => some(part_summary(present, id, part)))

    paging.reply(page)
  })
}

data PartReport is Json {
  id: Text,
  kind: Kind,
  life_hours: Hours,
  prior_hours: Hours,
  hours: Figures,
  fixtures: List<Line>,
  rentals: List<Line>,
}

fn show_part(_: Manager, request: Request, id: Str) -> PartReport {
  clock.report(request, present => {
    Present { state, now } = present
    part = state.part(id)
    PartReport {
      id,
      kind: part.kind,
      life_hours: part.life_hours,
      prior_hours: part.prior_hours,
      hours: usage.lifetime(state, id, part, now).figures(),
      fixtures: lines(usage.by_fixture(state, nesting.stays(state, id), now)),
      rentals: lines(usage.rentals_of_part(state, id, now)),
    }
  })
}

// A rental's hours are those of all its fixtures, added up.
data RentalSummary is Json { id: Text, customer: Label, hours: Figures }

fn rental_summary(present: Present, id: Str, rental: Rental) -> RentalSummary {
  total = usage.during(present.state, trips.on_rental(present.state, id), present.now)
  RentalSummary { id, customer: rental.customer, hours: total.figures() }
}

fn list_rentals(_: Manager, request: Request, wanted: Wanted) -> Page<RentalSummary> {
  clock.report(request, present => {
    page = present.state.rentals.all().page(wanted.from, wanted.limit, (id, rental) => {
      some(rental_summary(present, id, rental))
    })

    paging.reply(page)
  })
}

data RentalReport is Json {
  id: Text,
  customer: Label,
  hours: Figures,
  fixtures: List<Line>,
  parts: List<Line>,
}

fn show_rental(_: Manager, request: Request, id: Str) -> RentalReport {
  clock.report(request, present => {
    Present { state, now } = present
    customer = state.rental(id).customer
    away = trips.on_rental(state, id)
    RentalReport {
      id,
      customer,
      hours: usage.during(state, away, now).figures(),
      fixtures: lines(usage.by_fixture(state, away, now)),
      parts: lines(usage.parts_on_rental(state, id, now)),
    }
  })
}
