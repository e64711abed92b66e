// The routes for put-aways and take-outs. storage.stet has their rules.
import error
import json { Json }
import server/http { Request, Response }
import server/verbs { Verbs }
import ./access { Worker }
import ./loads { Load }
import ./paging { Page, Wanted }
import ./state { database, Handling }
import ./storage
import ./timeline

pub fn add_routes(edit router: http.Router<Text>) {
  router.write("POST /storage/put-aways", post_put_away)
  router.write("POST /storage/take-outs", post_take_out)
  router.read("GET /fixtures/:id/storage", list)
  router.write("DELETE /fixtures/:id/storage/:at", delete)
}

fn post_put_away(caller: Worker, request: Request, load: Load) -> Response {
  post(caller, request, load, :put_away)
}

fn post_take_out(caller: Worker, request: Request, load: Load) -> Response {
  post(caller, request, load, :take_out)
}

fn post(caller: Worker, request: Request, load: Load, handling: Handling) -> Response {
  database.write(request, caller, (state, tx) => {
    at = timeline.posted(load.at, tx.now)
    storage.record(edit state, load.fixtures, at, handling)
    load.created(at)
  })
}

data HandlingJson is Json { at: Moment, kind: Handling }

fn list(_: Worker, request: Request, id: Str, wanted: Wanted) -> Page<HandlingJson> {
  database.read(request, state => {
    _ = state.fixture(id)
    rows = state.storage.all().under(id).reversed()
    page = rows.page(wanted.from, wanted.limit, ((_, at), kind) => {
      some(HandlingJson { at: timeline.moment(at), kind })
    })

    paging.reply(page)
  })
}

fn delete(caller: Worker, request: Request, id: Str, at: Moment) -> Response {
  database.write(request, caller, (state, _) => {
    storage.withdraw(edit state, id, error.found(timeline.instant(at)))
    http.empty(204)
  })
}
