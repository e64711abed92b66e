// The routes for parts, which have no meter of their own.
import error
import json { Json }
import server/http { Created, Reply, Request, Response }
import server/verbs { Verbs }
import ./access { Manager, Worker }
import ./hours { Hours }
import ./nesting
import ./paging { Page, Wanted }
import ./state { database, Kind, Part, State, Tag }
import ./whereabouts

pub fn add_routes(edit router: http.Router<Text>) {
  router.write("POST /parts", add)
  router.read("GET /parts", list)
  router.write("PUT /parts/:id", correct)
}

data PartJson is Json { id: Tag, kind: Kind, life_hours: Hours, prior_hours: Hours = 0 }

fn part_json(id: Tag, part: Part) -> PartJson {
  PartJson { id, kind: part.kind, life_hours: part.life_hours, prior_hours: part.prior_hours }
}

// Where a part is depends on whether it's a lamp, so a change to the parts needs this.
proof fn keeps_loops_out(before: State, after: State) {
  require identical(after, State { ..before, parts: after.parts })
  require every id: Text {
    before.parts.row(id) is none or after.parts.row(id)?.kind == before.parts.row(id)?.kind
  }

  claim if nesting.is_possible(before) { nesting.is_possible(after) }

  if nesting.is_possible(before) { whereabouts.checking_moved_parts_is_enough(before, after) }
}

fn add(caller: Worker, request: Request, new: PartJson) -> Response {
  database.write(request, caller, (state, _) => {
    if state.parts.has(new.id) {
      fail error.conflict("another part has that id", code: "id_taken")
    }

    part = Part { kind: new.kind, life_hours: new.life_hours, prior_hours: new.prior_hours }
    spec before = state
    state.parts.insert(new.id, part)
    proof keeps_loops_out(before, state)
    Created(new).respond()
  })
}

fn list(_: Worker, request: Request, wanted: Wanted) -> Page<PartJson> {
  database.read(request, state => {
    paging.reply(
      state.parts.all().page(wanted.from, wanted.limit, (id, part) => some(part_json(id, part)))
    )
  })
}

// Both are required, so that leaving one out can't wipe a part's prior hours.
data Correction is Json { life_hours: Hours, prior_hours: Hours }

fn correct(caller: Manager, request: Request, id: Tag, correction: Correction) -> Response {
  database.write(request, caller, (state, _) => {
    var part = state.part(id)
    part.life_hours = correction.life_hours
    part.prior_hours = correction.prior_hours
    spec before = state
    state.parts.put(id, part)
    proof keeps_loops_out(before, state)
    http.json_of(200, part_json(id, part))
  })
}
