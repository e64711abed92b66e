# Hours on Every Lamp

This is an HTTP service for a company that rents out stage lights. Each light, or *fixture*, has an hour meter, but the lamps, fans and modules that are swapped between fixtures have none. The service passes a meter's hours down to the parts that were fitted at the time.

Warehouse staff post *entries*, however late: meter readings and replacements, swaps of parts, departures and returns, and put-aways and take-outs from storage. Managers see the hours by part and by rental, and which fixtures can last through a tour. NOTES.md has the rules that must always hold, and the finer points that this page leaves out.

## Running it

Build the server, and start it with a name and a password for its first admin:

    stet build
    ADMIN_NAME=ada ADMIN_PASSWORD='a long password' tmp/main

It listens on `HOST` and `PORT` (127.0.0.1:8080), and saves its data in the folder `DATA` (data/). `HOSTS` lists the names that it answers to once it's deployed. If no admin can log in, start it with a new `ADMIN_NAME` to add another.

## From a new fixture to a tour

In another shell, log in:

    TOKEN=$(curl -s 127.0.0.1:8080/login --json '{"name": "ada", "password": "a long password"}' | sed 's/.*"token":"\([^"]*\)".*/\1/')
    api() { curl -s -w '\n' -H "Authorization: Bearer $TOKEN" "127.0.0.1:8080$1" ${2:+--json} ${2:+"$2"}; }

Register a fixture, two lamps and a rental:

    api /fixtures '{"id": "F1", "model": "Spot 700"}'
    api /parts '{"id": "L1", "kind": "lamp", "life_hours": 750}'
    api /parts '{"id": "L2", "kind": "lamp", "life_hours": 750}'
    api /rentals '{"id": "R1", "customer": "Opera North"}'

On 1 June the fixture gets its first lamp, is read, and leaves. On 4 June its lamp is changed. On 5 June it comes back, is read again, and is put away:

    api /swaps '{"at": "2026-06-01T00:00:00Z", "moves": [{"part": "L1", "to": {"fixture": "F1"}}]}'
    api /fixtures/F1/readings '{"at": "2026-06-01T00:00:00Z", "hours": 500}'
    api /rentals/R1/departures '{"at": "2026-06-01T00:00:00Z", "fixtures": ["F1"]}'
    api /swaps '{"at": "2026-06-04T00:00:00Z", "moves": [{"part": "L1", "to": "shelf"}, {"part": "L2", "to": {"fixture": "F1"}}]}'
    api /rentals/R1/returns '{"at": "2026-06-05T00:00:00Z", "fixtures": ["F1"]}'
    api /fixtures/F1/readings '{"at": "2026-06-05T00:00:00Z", "hours": 540}'
    api /storage/put-aways '{"at": "2026-06-05T00:00:00Z", "fixtures": ["F1"]}'

Now ask which fixtures can last through a tour of 300 hours:

    api '/reports/tour?hours=300'

The reply comes on one line, and is spread out here:

    {"items": [{
      "id": "F1", "model": "Spot 700", "verdict": "cleared", "missing": [],
      "out_on": null, "stored_since": "2026-06-05T00:00:00.000Z",
      "parts": [{
        "id": "L2", "lasts": true, "hours_left": 726.00, "life_hours": 750.00,
        "hours": {"low": 0.00, "high": 24.00, "unmetered": 0.00}
      }]
    }], "next": null}

The fixture ran for 40 hours between its readings, but the meter can't say when. L2 was in it for just the last day, so its hours are a range, from 0 to 24. Even at the highest figure it has 726 hours left, so F1 is `cleared`. Otherwise the verdict would be the first that applies of `no_parts`, `missing_parts` and `too_little_life`.

`unmetered` is the part of `high` that no pair of readings covers. Unless a fixture is stored, it may have been on ever since its last reading, so its parts' highest figures grow with the clock. F1 was put away as it was read, which is why this reply is the same on any later day. **So read the meters and put the fixtures away before checking a tour.**

## Routes

Anyone who is signed in may use these, and those in the next section. `at` is when the thing happened, in RFC 3339, and a `?` marks an optional field.

| Route | Body, or what it gives |
|-|-|
| `POST /fixtures` | `id`, `model` |
| `POST /parts` | `id`, `kind` (`lamp`, `fan`, `module` or `other`), `life_hours`, `prior_hours?` for a used part |
| `POST /rentals` | `id`, `customer` |
| `POST /fixtures/:id/readings` | `at`, `hours` |
| `POST /fixtures/:id/meter-replacements` | `at`, `old_hours?` if the old meter could be read, `new_hours` |
| `POST /swaps` | `at`, `moves`. Each has a `part`, a `to` (`{"fixture": ID}`, `{"module": ID}` or `"shelf"`) and `relamp?`. List the part that came out as well as the one that went in, unless it's a relamp |
| `POST /rentals/:id/departures`, `/returns` | `at`, `fixtures` (a list of ids) |
| `POST /storage/put-aways`, `/take-outs` | `at`, `fixtures` |
| `GET /fixtures`, `/parts`, `/rentals` | What's registered |
| `GET /fixtures/:id` | What's in it now, the rental that it's `out_on`, and when it's been `stored_since` |
| `GET /swaps/:id` | Its `at`, its posted `moves` in order of part id, with `"relamp": true` on each relamp, and its `taken_out` as the records now stand |
| `GET /fixtures/:id/readings`, `/fixtures/:id/trips`, `/fixtures/:id/storage`, `/parts/:id/moves` | What was posted, latest first, and the moves that relamps added |
| `PUT /password` | `old_password`, `new_password` |
| `POST /logout` | Nothing. It ends the session |

These are for managers and admins.

| Route | Body, or what it gives |
|-|-|
| `GET /reports/parts`, `/reports/parts/:id` | Each part's hours, and one part's by fixture and by rental |
| `GET /reports/rentals`, `/reports/rentals/:id` | Each rental's fixture hours, and one rental's by fixture and by part |
| `GET /reports/tour?hours=300` | Each fixture's verdict, as above. Add `&fixture=F1&fixture=F2` to check just those, each listed once. Any name but `hours`, `fixture`, `limit` and `from` is refused as `unknown_name` |
| `PUT /parts/:id` | `life_hours`, `prior_hours`, to correct them |
| `POST /people` | `name`, `password`, `role` (`warehouse`, `manager` or `admin`) |
| `GET /people`, `DELETE /people/:id` | Lists the people, or removes one |

A list is `{"items": […], "next": …}`, and takes `?limit=` and `?from=NEXT`. A request that's refused changes nothing, and its reply has an `error` code and a `message`. Send an `idempotency-key` header to make a retry safe.

## Correcting an entry

In these paths, `:at` is the time of the mistaken entry.

| Entry | To correct it |
|-|-|
| A reading | `DELETE /fixtures/:id/readings/:at`, and post the right one |
| A meter replacement | `PUT /fixtures/:id/meter-replacements/:at`, with the right time and figures in a replacement's body. Only the result is checked, so it works after the new meter has been read. If the meter was never replaced, withdraw it as you would a reading |
| A swap | `GET /parts/:id/moves` has its id. **Read `GET /swaps/:id` first, since withdrawing a swap undoes all of its moves,** in every fixture, and puts back the lamps in `taken_out`. Then `DELETE /swaps/:id`, and post those `moves` again with the mistake put right |
| A departure | If its time is wrong, post the right one, and then `DELETE /fixtures/:id/trips/:at`. If its rental is wrong, withdraw it first, and post it and its return again. If that's refused as `ran_in_storage`, post a take-out at the departure's time, and withdraw the take-out at the end |
| A return | `DELETE /fixtures/:id/returns/:at`, which leaves its departure, and post the right one. Until then the right one is refused as `already_returned`, which gives the recorded time, and **isn't saved** |
| A put-away | `DELETE /fixtures/:id/storage/:at`, and post the right one |
| A take-out | Post the right one, and then `DELETE /fixtures/:id/storage/:at`, since a reading may depend on there being one |

Departures, returns, put-aways and take-outs are withdrawn one fixture at a time. Withdrawing a departure can take its return too, so look at `GET /fixtures/:id/trips` afterward. An entry that was refused because of the mistake has to be posted again.

## Relamping

To change a lamp without looking up the old one, mark the new lamp's move as a relamp. This goes on from the example:

    api /parts '{"id": "L3", "kind": "lamp", "life_hours": 750}'
    api /swaps '{"at": "2026-06-06T00:00:00Z", "moves": [{"part": "L3", "to": {"fixture": "F1"}, "relamp": true}]}'

**A relamp displaces every lamp that was directly in that fixture or module just before,** unless the lamp has a move of its own at that instant. A lamp that's deeper, inside a module there, stays. So to change just one of several, leave `relamp` out and list the old lamp's move to the shelf. A relamp of a part that isn't a lamp, or to the shelf, is refused as `bad_relamp`.

The swap gains a move to the shelf for each displaced lamp. The reply lists those lamps, here as `"taken_out": ["L2"]`, and its `moves` has only the posted ones. The added moves follow the records, so if a swap that's posted or withdrawn later shows that another lamp was there, the relamp displaces that one instead.

## Storage

A fixture is stored, and doesn't run, from a put-away until its next take-out or departure. Readings, meter replacements and swaps don't end that, and a return doesn't begin it. Post a take-out to power a fixture in the warehouse, and afterward read it and put it away again.

A posting or a withdrawal that would have a meter gain more than the time its fixture wasn't stored is refused as `ran_in_storage`, and then a take-out or a departure may need posting first.

## Missing parts

A fixture is missing a lamp if it held one at some time, and holds none now. The same goes for a fan and for a module, but parts of kind `other` are never missed. A tour lists those kinds in `missing`, in the order `lamp`, `fan`, `module`, and doesn't clear the fixture. "Held" means directly or inside modules, by the swaps' own times, whenever they were posted. Moves at one instant happen together, and a withdrawn swap counts for nothing.

The records don't say what a model ought to hold, so the rule has limits:
- It doesn't count, so it won't notice that one of two lamps has gone.
- It can't miss a part that was never entered.
- A fixture that's converted to LED needs its new light source registered as a lamp.

## The clock

The hours since a fixture's last reading are counted by the server's clock. While that's earlier than any entry's time, every report is refused as `clock_behind`, and the message gives the latest entry's time. Other routes still work. Put the clock right, or if the entry was posted while the clock was ahead, withdraw it.

## Backups

The service makes no backups by itself. To take one, stop the server, copy the whole data folder to another disk or machine, as with `cp -a`, and start the server again. To restore one, stop the server and put the copy in the folder's place. Never replace the folder while the server is running.

**If the data folder is missing, the server starts as an empty service.** So once it has data, set `DATA_THERE=1`, and it will refuse to start instead.

## Limits

- **The service trusts the records.** It can't know of a swap, a meter replacement, a take-out or a departure that nobody has posted. Until that's posted, the highest figures may be too low, and a tour may be wrongly cleared.
- **A clock that's behind, but not behind any entry, goes unnoticed,** and can do the same harm.
- A part's kind can't be corrected, and its id stays taken. If the kind is wrong, register the part again under another id.
- A request for several fixtures is saved whole or not at all, even when it's refused as `already_recorded`. The reply's `field`, such as `fixtures[1]`, names the one at fault, and the others have to be posted again without it.
- Reports slow down over the years if modules change fixtures weekly, or if meters are seldom read. After five such years, a page of 200 took about 5 seconds.

## What's proved, and what's tested

**Proved of a part's total hours** (`usage.lifetime`):
- Its true hours are within its range, whenever the fixtures really ran. True hours are its prior hours, plus its time in any fixture that was on, directly or inside modules. So it gains hours only while it's fitted, and a new meter resets nothing.
- The range is no wider than it has to be: the readings and the storage allow every figure in it. Rounding then moves each end outward by less than a hundredth of an hour.
- Time in a stored fixture adds nothing, even to the highest figure.

**Proved of a tour** (`tours.assess`):
- It checks every part that's in the fixture, at any depth, and no other.
- `missing` has just those of `lamp`, `fan` and `module` that the fixture once held and now doesn't, in that order, whatever order the swaps were posted in.
- The verdict is `no_parts` just when the fixture is empty, and `missing_parts` just when it isn't and something is missing.
- The fixture is cleared just when it has parts, nothing is missing, and the readings and the storage leave no way for the tour to take a part past its life.

**Proved of swaps and relamps** (`swaps.record`, `swaps.withdraw` and `placements.displaced_from`):
- A relamp displaces just the lamps that were directly in its fixture or module the moment before, and have no move of their own at that instant, whatever order the swaps were posted in.
- A swap never takes a fan, a module or a part of kind `other` out of what holds it, unless it lists that part.
- An accepted swap's moves are saved as they were posted, and each relamp among them puts a lamp in a fixture or a module.
- Posting a swap and then withdrawing it leaves the records as they were. This relies on the server library to give each swap a new id.

**Proved of corrections** (`readings.correct`, `trips.come_back` and `trips.withdraw_return`):
- Correcting a replacement leaves the records with the new entry in place of the old, and nothing else changed. Once its figures and its time have been read, it's refused only if there's no such replacement, another entry has the new time, or the result would be impossible.
- Posting a return adds it to one of the fixture's trips that had none, and changes nothing else. Any recorded return can be withdrawn, which takes away just that.

**Proved of the clock** (`clock.checked`): its check fails just when some entry is later than the clock, and no route works out any hours or a verdict by a clock that would fail it.

**Proved of `stored_since`** (`storage.stored_since`): it's null just when the fixture isn't stored, and is otherwise when its unbroken storage began.

**Proved of every route** (`State.rules`, and `add_routes` in main.stet):
- No meter ever runs backward or faster than the clock, or gains more than the time that its fixture wasn't stored. So unless the clock is behind an entry, there's some way that the fixtures could have run by now to give the readings.
- No module is ever inside itself, no fixture is out on two rentals at once or both out and stored, and every entry names things that are registered.
- Fixtures, parts and rentals are never removed. A part keeps its kind, and only a manager changes its figures.
- Every route but the login and `/healthz` asks for a signed-in caller, and every report asks for the server library's staff role. That this role means a manager, and that the library turns others away, is only tested.

The rules about the records are also checked at every save, for the rows around the change. Nothing checks the whole store again at startup.

**What the proofs assume.** They take every entry to be true, and the records and the clock to be free of the faults in the first two limits above. They also trust the store, and don't rule out a request that panics or times out.

**These jobs are only tested:**
- Reading a request, passing its values and the clock to the functions above, and writing the reply.
- That a fair entry or withdrawal is accepted, and that an entry counts the same however late it's posted.
- That a departure, a put-away or a take-out is saved as it was posted, that a return goes to the right trip, and that withdrawing anything but a swap or a return removes just what it should.
- That a refused request changes nothing, which is left to the store.
- That a swap with no relamp moves no lamp that it doesn't list.
- Hours by rental, a report's lines by fixture, and `out_on`.
- `unmetered`, and the figures beside each part in a tour. The arithmetic for `unmetered` in one fixture and for `hours_left` is proved, but not that it's given the right values.
- Gathering a relamp's lamps into `taken_out`, which swap an added move belongs to, the list of a part's moves, and what `GET /swaps/:id` shows.
- Which fixtures a tour lists.
- Roles, limits, and the codes, messages and order of refusals.

The figures, the verdicts and which entries are accepted are compared with a model that tries every on-and-off history of a small world, with entries posted, corrected and withdrawn in any order. The tests of the whole server include simultaneous posts, crashes and the largest requests. `stet prove --thorough` checks the proofs, and `stet test --thorough --scripts` runs the tests.
