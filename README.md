# Hours on Every Lamp

An HTTP service that passes stage lights' hour meter readings down to the lamps, fans and modules that were fitted at the time. The warehouse posts readings, meter replacements, swaps, departures and put-aways, however late. Managers see hours by part and by rental, and which fixtures can last through a tour.

Hours come as `{"low": 16.00, "high": 40.00, "unmetered": 0.00}`. The two ends differ when a swap or a departure fell between readings. `unmetered` is the part of `high` that no pair of readings covers, such as the time since the last one, when the fixture may have been on throughout unless it was stored. **So read the meters and put the fixtures away before checking a tour.** NOTES.md has that decision and the others.

## Running it

    stet build
    ADMIN_NAME=ada ADMIN_PASSWORD='a long password' tmp/main

It listens on `HOST` and `PORT` (127.0.0.1:8080), and saves its data in the folder `DATA` (data/). `HOSTS` lists the names that it answers to once it's deployed. If no admin can log in, start it with a new `ADMIN_NAME` to add another. In another shell:

    TOKEN=$(curl -s 127.0.0.1:8080/login --json '{"name": "ada", "password": "a long password"}' | sed 's/.*"token":"\([^"]*\)".*/\1/')
    api() { curl -s -w '\n' -H "Authorization: Bearer $TOKEN" "127.0.0.1:8080$1" ${2:+--json} ${2:+"$2"}; }

    api /fixtures '{"id": "F1", "model": "Spot 700"}'
    api /parts '{"id": "M1", "kind": "module", "life_hours": 20000}'
    api /parts '{"id": "L1", "kind": "lamp", "life_hours": 750}'
    api /swaps '{"at": "2026-06-01T00:00:00Z", "moves": [{"part": "M1", "to": {"fixture": "F1"}}, {"part": "L1", "to": {"module": "M1"}}]}'
    api /fixtures/F1/readings '{"at": "2026-06-01T00:00:00Z", "hours": 500}'
    api /fixtures/F1/readings '{"at": "2026-06-05T00:00:00Z", "hours": 540}'
    api /swaps '{"at": "2026-06-04T00:00:00Z", "moves": [{"part": "L1", "to": "shelf"}]}'
    api /reports/parts/L1
    api '/reports/tour?hours=300'

The lamp came out a day before the second reading, so it ran from 16 to 40 of the fixture's 40 hours.

## Routes

Anyone who is signed in may use these. `at` is when the thing happened, in RFC 3339, and a `?` marks an optional field.

| Route | Body, or what it gives |
|-|-|
| `POST /fixtures` | `id`, `model` |
| `POST /parts` | `id`, `kind` (`lamp`, `fan`, `module` or `other`), `life_hours`, `prior_hours?` for a used part |
| `POST /rentals` | `id`, `customer` |
| `POST /fixtures/:id/readings` | `at`, `hours` |
| `POST /fixtures/:id/meter-replacements` | `at`, `old_hours?` if the old meter could be read, `new_hours` |
| `POST /swaps` | `at`, `moves` as above, each with `relamp?`. List the part that came out as well as the one that went in, unless it's a relamp |
| `POST /rentals/:id/departures`, `/returns` | `at`, `fixtures` (a list of ids) |
| `POST /storage/put-aways`, `/take-outs` | `at`, `fixtures` |
| `GET /fixtures`, `/parts`, `/rentals` | What's registered |
| `GET /fixtures/:id` | What's in it now, the rental that it's `out_on`, and when it's been `stored_since` |
| `GET /fixtures/:id/readings`, `/fixtures/:id/trips`, `/fixtures/:id/storage`, `/parts/:id/moves` | What was posted, latest first, and the moves that relamps added |
| `DELETE /fixtures/:id/readings/:at`, `/fixtures/:id/trips/:at`, `/fixtures/:id/storage/:at`, `/swaps/:id` | Withdraws a mistaken reading or replacement, departure, put-away or take-out, or swap |
| `PUT /password`, `POST /logout` | `old_password` and `new_password`, for the first |

These are for managers.

| Route | Body, or what it gives |
|-|-|
| `GET /reports/parts`, `/reports/parts/:id` | Each part's hours, and one part's by fixture and by rental |
| `GET /reports/rentals`, `/reports/rentals/:id` | Each rental's fixture hours, and one rental's by fixture and by part |
| `GET /reports/tour?hours=300` | Whether each fixture can run that many more hours: the first that applies of `no_parts`, `missing_parts`, `too_little_life` and `cleared`, with the kinds that it's `missing`, its `out_on` and `stored_since`, and each part's `hours_left`. Add `&fixture=F1&fixture=F2` to check just those |
| `PUT /parts/:id` | `life_hours`, `prior_hours`, to correct them |
| `POST /people`, `GET /people`, `DELETE /people/:id` | `name`, `password`, `role` (`warehouse`, `manager` or `admin`), for the first |

A list is `{"items": […], "next": …}`, and takes `?limit=` and `?from=NEXT`. A refusal has an `error` code and a `message`. Send an `idempotency-key` header to make a retry safe.

## Relamping

To change a lamp without looking up the old one, mark the new lamp's move as a relamp:

    api /parts '{"id": "L2", "kind": "lamp", "life_hours": 750}'
    api /parts '{"id": "L3", "kind": "lamp", "life_hours": 750}'
    api /swaps '{"at": "2026-06-04T00:00:00Z", "moves": [{"part": "L2", "to": {"module": "M1"}}]}'
    api /swaps '{"at": "2026-06-05T00:00:00Z", "moves": [{"part": "L3", "to": {"module": "M1"}, "relamp": true}]}'

The swap gains a move to the shelf for each lamp that was directly in that fixture or module just before, unless the lamp has a move of its own at that instant. A lamp that's deeper, inside a module there, stays. The reply lists those lamps, here as `"taken_out": ["L2"]`, and its `moves` has only the posted ones. Withdrawing the swap withdraws the added moves too. A relamp of a part that isn't a lamp, or to the shelf, is refused as `bad_relamp`.

**A relamp takes out every lamp that's there.** To change just one of several, leave `relamp` out and list the old lamp's move to the shelf, as in any other swap.

The added moves follow the records, so that a late entry counts as if it had been on time. If a swap that's posted later shows that another lamp was there, the relamp takes out that one instead. `taken_out` is as of the reply, and `GET /parts/:id/moves` is always up to date.

## Storage

A fixture is stored, and doesn't run, from a put-away until its next take-out or departure. Readings, meter replacements and swaps don't end that, and a return doesn't begin it. So the daily routine is to return, read and put away:

    api /rentals '{"id": "R1", "customer": "Opera North"}'
    api /rentals/R1/departures '{"at": "2026-06-06T08:00:00Z", "fixtures": ["F1"]}'

    api /rentals/R1/returns '{"at": "2026-06-12T16:00:00Z", "fixtures": ["F1"]}'
    api /fixtures/F1/readings '{"at": "2026-06-12T16:00:00Z", "hours": 600}'
    api /storage/put-aways '{"at": "2026-06-12T16:00:00Z", "fixtures": ["F1"]}'

Its parts then gain nothing until it next leaves. Post a take-out to power it in the warehouse, and afterward read it and put it away again. A put-away also ends a rental that has no return. A posting or a withdrawal that would have a meter gain more than the time its fixture wasn't stored is refused as `ran_in_storage`, and then a take-out or a departure may need posting first.

**The service trusts the records.** It can't know of a take-out or a departure that nobody has posted. Until the entry is posted, the highest figures may be too low, and a tour may be wrongly cleared.

## Missing parts

A fixture is missing a lamp if it held one at some time, and holds none now. The same goes for a fan and for a module, but parts of kind `other` are never missed. A tour lists those kinds in `missing`, in the order `lamp`, `fan`, `module`, and doesn't clear the fixture. "Held" means directly or inside modules, by the swaps' own times, whenever they were posted. Moves at one instant happen together, and a withdrawn swap counts for nothing.

The records don't say what a model ought to hold, so the rule has limits:
- It doesn't count, so it won't notice that one of two lamps has gone.
- It can't miss a part that was never entered.
- A fixture that's converted to LED needs its new light source registered as a lamp.

## What's proved, and what's tested

**Proved of a part's hours,** from the saved readings, moves, relamps, departures and storage entries (`usage.lifetime`):
- Its true hours are its prior hours, plus the time that it spent in any fixture that was on, directly or inside any number of modules. Whenever the fixtures really ran, if that agrees with the readings and none ran in storage, those hours are within its range. So it gains hours only while it's fitted, and a new meter resets nothing.
- The range is no wider than that: every figure in it is one that the readings and the storage allow, with no meter below zero. Rounding then moves each end outward by less than a hundredth of an hour.
- Time in a stored fixture adds nothing: the highest figure is at most its prior hours plus its time in fixtures that weren't stored.
- For one fixture's given readings, and the times that a part was fitted and not stored, `unmetered` is as much of those as no pair of readings covers, less any that the first rules out, and the rest of the highest figure is at most what the meters counted (`meter.credit`).

**Proved of a tour** (`tours.assess`):
- It checks every part that's in the fixture, at any depth, and no other.
- `missing` has just the kinds that the fixture once held and now doesn't, in the order above. That depends only on the stored moves' own times, and on the parts' kinds.
- The verdict is `no_parts` just when the fixture is empty, and `missing_parts` just when it isn't and something is missing.
- The fixture is cleared just when it has parts, isn't missing a lamp, a fan or a module, and the readings and the storage leave no way for the tour to take one of them past its life.
- Given a part's life and range, `hours_left` is its life less its highest figure, rounded down.

**Proved of a relamp** (`swaps.record`, `swaps.withdraw` and `nesting.taken_out_of`):
- The lamps that it takes out of a fixture or a module are just those that were directly there the moment before, and have no move of their own at that instant. That depends only on the stored moves' own times, and on the parts' kinds.
- A swap never moves a fan, a module or a part of kind `other` that it doesn't list, out of whatever directly holds it.
- Posting a swap only adds moves with its id, and withdrawing it removes just the moves with that id. Ids are taken to be new, so the records are then as they were.
- Only a lamp's move into a fixture or a module is ever saved as a relamp.

**Proved of `stored_since`** (`storage.stored_since`): it's null just when the fixture isn't stored, and is otherwise when its unbroken storage began.

**Proved of every route** (`State.rules`, and `add_routes` in main.stet):
- Starting from an empty store, no meter ever runs backward or faster than the clock, or gains more than the time that its fixture wasn't stored, no module is inside itself at any time, no fixture is out on two rentals at once or both out and stored, and every entry names things that are registered. Such records can always be explained by some running history, so the claims above are never empty.
- Fixtures, parts and rentals are never removed. A part keeps its kind, and only a manager changes its figures.
- Every route but the login and `/healthz` asks for a signed-in caller, and every `GET /reports/…` asks for the server library's staff role. That this role means a manager, and that the library turns others away, is only tested.

**Where the proofs stop.** They cover calls that return, so they don't rule out a panic or a timeout, and they take the store's word for what its tables do. They assume that every swap and meter replacement has been posted, and every take-out or departure that ended some storage, and that the server's clock isn't behind: while it is, the hours since a fixture's last reading are undercounted. Reading a request, passing its values and the clock to the functions above, and writing the reply are only tested.

**Only tested:** hours by rental, the lines by fixture, `unmetered` across fixtures, `out_on`, gathering those lamps into `taken_out`, that `ran_in_storage` is the last reason for refusing, and that a fair entry is accepted and counts the same however late it's posted. These and the proved figures are compared with a model that tries every on-and-off history of a small world, with entries posted and withdrawn in any order. An entry that's posted and then withdrawn is tested to leave the records as they were. Roles, limits, the list of a part's moves, which swap an added move belongs to, the codes and messages of refusals, simultaneous posts, crashes and the largest requests are tested on the server.

**Checked at every save,** as well as proved: the rules about stored data, for the rows around each change. Nothing checks the whole store again at startup.
