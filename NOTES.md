# Notes

## Rules that must always hold
1. A part gains hours only while it's fitted in a fixture, directly or inside modules. Time in a stored fixture adds nothing, even to its highest figure.
2. Replacing a meter never resets a part's hours.
3. A part's range has every figure that the readings and the storage allow, and no other. So whenever the fixtures really ran, its true hours are in it.
4. A fixture is cleared for a tour just when it has parts, every part's highest figure leaves enough life, and it still has a lamp, a fan and a module if it ever held one.
5. An entry counts just as if it had been posted on time, however late it comes, and in whatever order.
6. The records never say something impossible: a meter that runs backward, faster than the clock or in storage, a part in two places or inside itself, or a fixture that's out on two rentals, or both out and stored.
7. Only the company's people can post entries, and only its managers can see the reports.
8. A relamp never displaces a fan, a module or a part of kind `other`.
9. After a relamp or a return is withdrawn, or a replacement is corrected, every report is as if the mistake had never been posted, going by the entries that are still recorded.
10. A refused correction changes nothing.
11. No fixture is cleared while the service holds an entry that's later than its clock.

## Other rules

### Entries
- An entry's time is from 1970 up to the server's present, and is kept to the millisecond.
- One instant holds at most one reading or replacement for a fixture, one departure for a fixture, one put-away or take-out for a fixture, and one move for a part. It never holds both a put-away and a departure for a fixture.
- An entry that contradicts those posted so far is refused, even if one that's still to come would explain it. So post a replacement before the new meter's readings, which would seem to run backward, and a departure before its return.
- A withdrawal is refused if what's left would be impossible.
- A correction of a replacement is `not_found` if the fixture is unknown, as a withdrawal is. So is a repeat of one that changed the time, unless it has the same idempotency key.

### Hours
- Readings are exact, and a replacement counts as a reading of both meters. A meter that shows whole hours can tick over between two readings that are minutes apart, and the second is then refused for outrunning the clock. No margin is added for a meter's rounding, so put one in the tour's hours.
- The time before a fixture's first reading is unmetered, up to the hours that the reading shows. So if a swap is dated back past an old replacement, post the replacement too, or the part's highest figure will be too low.
- The time from a dead meter's last reading to its replacement is unmetered too, apart from any storage.
- A part's prior hours are added to whatever its swaps earn it, however far back they're dated.
- Hours have two decimal places. A lowest figure is rounded down, and a highest one up.
- Each line of a report is a range of its own, so the lines' ends needn't add up to the total's.

### Swaps
- Only a module holds other parts, to any depth. There are no sockets, so a fixture or a module can hold any number of each kind, or none.
- A lamp's own move at a relamp's instant is accepted even if it's posted after the relamp, and takes the added move's place.
- If two swaps relamp one place at one instant, the added moves belong to the one that was posted first, and pass to the other if that's withdrawn.
- The reply to posting a swap shows `relamp` on just the moves that were posted with it, even as `false`.

### Rentals and storage
- A rental ends for each fixture at its return, if one is posted, and otherwise at its next departure or put-away. A take-out never ends one. A trip that was ended without a return is still listed with `returned` null.
- A put-away that's strictly between a departure and its return is refused as `already_out`. A return after the put-away that ended its rental is refused as `not_out`, but a second return for one trip is `already_recorded` at the first one's time and `already_returned` at any other, even after a put-away.
- Withdrawing a departure takes its return too, unless the fixture was still out on that rental when it left, and then the return ends that earlier trip. A return that went with its departure has to be posted again, even if the earlier trip later loses its own.
- A put-away of a stored fixture, or a take-out of one that isn't stored, is kept in case a later posting or withdrawal gives it an effect.

### Tours
- A part may use exactly the last of its life on a tour.
- A fixture that's still out can be cleared, since a tour is checked as of now. `out_on` shows that it may run more before the tour starts.
- A tour that names fixtures lists them in that order, and isn't paged.

### The order of refusals
- Within one move, `bad_relamp` comes after `unknown_part` and before the other refusals.
- `ran_in_storage` is the last reason for refusing, across all the fixtures of one request. If several pairs of readings are at fault, it names the first such fixture's earliest pair.
- A report's 400s come before `clock_behind`, and that comes before a 404 for an unknown id.
- Only a tour refuses a query name that it doesn't know, and `unknown_name` comes before its other 400s.

### People
- A manager can give roles up to their own, and remove only people below them. An admin can remove anyone but themselves, so one is always left. To replace a forgotten password, remove the person and add them again.

### Sizes
- An id is 1 to 64 letters, digits, `-` or `_`, and case matters.
- Posted hours go up to 10,000,000. A swap has at most 100 posted moves, a departure, a return, a put-away or a take-out 1,000 fixtures, and a page 200 items. A tour names at most 200 fixtures, counting repeats.
- Swaps and nesting have no limit, and a report on extreme records may be slow: a rental's or a tour's if a module and its parts were each moved tens of thousands of times, and a tour's if modules are nested thousands deep. A part's is slow too if its fixture went on thousands of rentals, and was put away after each, between two readings.
- A relamp reads every move into its fixture or module, so a swap whose places have had about 200,000 between them could reach the store's limit of about a second for a write.
