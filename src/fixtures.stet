// The routes for fixtures, which are the lights that have an hour meter.
import error
import json { Json }
import server/http { Created, Reply, Request, Response }
import server/verbs { Verbs }
import ./access { Worker }
import ./nesting
import ./paging { Page, Wanted }
import ./state { database, Fixture, Kind, Label, Place, Tag }
import ./storage
import ./timeline
import ./trips

pub fn add_routes(edit router: http.Router<Text>) {
  router.write("POST /fixtures", add)
  router.read("GET /fixtures", list)
  router.read("GET /fixtures/:id", show)
}

data FixtureJson is Json { id: Tag, model: Label }

fn add(caller: Worker, request: Request, new: FixtureJson) -> Response {
  database.write(request, caller, (state, _) => {
    if state.fixtures.has(new.id) {
      fail error.conflict("another fixture has that id", code: "id_taken")
    }

    state.fixtures.insert(new.id, Fixture { model: new.model })
    Created(new).respond()
  })
}

fn list(_: Worker, request: Request, wanted: Wanted) -> Page<FixtureJson> {
  database.read(request, state => {
    page = state.fixtures.all().page(wanted.from, wanted.limit, (id, fixture) => {
      some(FixtureJson { id, model: fixture.model })
    })

    paging.reply(page)
  })
}

data FittedJson is Json { id: Text, kind: Kind, inside: Place }

data FixtureDetail {
  id: Text,
  model: Label,
  out_on: Text?,
  stored_since: Moment?,
  parts: List<FittedJson>,
}

FixtureDetail is Json { writes_null = true }

fn show(_: Worker, request: Request, id: Str) -> FixtureDetail {
  database.read(request, state => {
    model = state.fixture(id).model
    parts = nesting.fitted_now(state, id).map(fitting => {
      FittedJson {
        id: fitting.part,
        kind: state.moved_part(fitting.part).kind,
        inside: fitting.host,
      }
    })

    stored_since = storage.stored_since(state, id).map(timeline.moment)
    FixtureDetail { id, model, out_on: trips.current_rental(state, id), stored_since, parts }
  })
}
