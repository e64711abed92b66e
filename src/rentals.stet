// The routes for rentals, and for the fixtures that leave on them and come back. trips.stet has
// their rules.
import error
import json { Json }
import server/http { Created, Reply, Request, Response }
import server/verbs { Verbs }
import ./access { Worker }
import ./loads { Load }
import ./paging { Page, Wanted }
import ./state { database, Label, Rental, Tag }
import ./timeline
import ./trips { Direction }

pub fn add_routes(edit router: http.Router<Text>) {
  router.write("POST /rentals", add)
  router.read("GET /rentals", list)
  router.write("POST /rentals/:id/departures", post_departure)
  router.write("POST /rentals/:id/returns", post_return)
  router.read("GET /fixtures/:id/trips", list_trips)
  router.write("DELETE /fixtures/:id/trips/:at", delete_trip)
  router.write("DELETE /fixtures/:id/returns/:at", delete_return)
}

data RentalJson is Json { id: Tag, customer: Label }

fn add(caller: Worker, request: Request, new: RentalJson) -> Response {
  database.write(request, caller, (state, _) => {
    if state.rentals.has(new.id) {
      fail error.conflict("another rental has that id", code: "id_taken")
    }

    state.rentals.insert(new.id, Rental { customer: new.customer })
    Created(new).respond()
  })
}

fn list(_: Worker, request: Request, wanted: Wanted) -> Page<RentalJson> {
  database.read(request, state => {
    page = state.rentals.all().page(wanted.from, wanted.limit, (id, rental) => {
      some(RentalJson { id, customer: rental.customer })
    })

    paging.reply(page)
  })
}

fn post_departure(caller: Worker, request: Request, id: Str, load: Load) -> Response {
  post(caller, request, id, load, :out)
}

fn post_return(caller: Worker, request: Request, id: Str, load: Load) -> Response {
  post(caller, request, id, load, :back)
}

fn post(
  caller: Worker,
  request: Request,
  rental: Str,
  load: Load,
  direction: Direction,
) -> Response {
  database.write(request, caller, (state, tx) => {
    _ = state.rental(rental)
    at = timeline.posted(load.at, tx.now)
    trips.record(edit state, rental, load.fixtures, at, direction)
    load.created(at)
  })
}

data TripJson { rental: Text, departed: Moment, returned: Moment? }
TripJson is Json { writes_null = true }

fn list_trips(_: Worker, request: Request, id: Str, wanted: Wanted) -> Page<TripJson> {
  database.read(request, state => {
    _ = state.fixture(id)
    rows = state.trips.all().under(id).reversed()
    page = rows.page(wanted.from, wanted.limit, ((_, departed), trip) => {
      returned = trip.returned.map(timeline.moment)
      some(TripJson { rental: trip.rental, departed: timeline.moment(departed), returned })
    })

    paging.reply(page)
  })
}

fn delete_trip(caller: Worker, request: Request, id: Str, at: Moment) -> Response {
  database.write(request, caller, (state, _) => {
    trips.withdraw(edit state, id, error.found(timeline.instant(at)))
    http.empty(204)
  })
}

fn delete_return(caller: Worker, request: Request, id: Str, at: Moment) -> Response {
  database.write(request, caller, (state, _) => {
    trips.withdraw_return(edit state, id, error.found(timeline.instant(at)))
    http.empty(204)
  })
}
