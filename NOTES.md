# Notes

## Open questions
- Should withdrawing a return bring back one that went with its departure? A fixture leaves on the 1st, is wrongly returned on the 8th, wrongly leaves again on the 10th, and is returned on the 15th. Withdrawing the departure of the 10th takes the return of the 15th with it, since the first trip has one. If the return of the 8th is withdrawn next, the trip is left open, though without that mistake it would have ended on the 15th. Rule 15 is taken to be about the entries that are still recorded, so the return of the 15th has to be posted again, as does any entry that a mistake got refused.

## Rules that must always hold
1. A part gains hours only while it's fitted in a fixture, directly or inside modules.
2. Replacing a meter never resets a part's hours.
3. A part's lowest and highest possible hours agree with the recorded readings: whenever the fixtures really ran, its true hours are between them.
4. A fixture is cleared for a tour only if every part's highest figure leaves enough life.
5. An entry that's posted days late counts just as if it had been posted on time.
6. The records never say something impossible: a meter that runs backward or faster than the clock, a part in two places or inside itself, or a fixture out on two rentals.
7. Only the company's people can post entries, and only its managers can see the reports.
8. A fixture that once held a lamp, a fan or a module, and now has none of that kind, is never cleared. Any other fixture that has parts is cleared if they all have enough life.
9. The order in which swaps are posted makes no difference to what's missing.
10. No part gains an hour, even in its highest figure, from time in a stored fixture.
11. A part's range has every figure that the readings and the storage allow, and no other, whatever order the entries were posted in.
12. The records never have a fixture both stored and out on a rental, or a meter that must have run in storage.
13. A relamp never takes out a fan, a module or a part of kind `other`.
14. A relamp that's posted and then withdrawn leaves every report as it was.
15. After a replacement is corrected or a return is withdrawn, every report is as if the mistake had never been posted.
16. A refused correction changes nothing.
17. No fixture is cleared while the service holds an entry that's later than its clock.

## Other rules
- A fixture may have run since its last reading, even in the warehouse, unless it's stored. Every other hour since then is in its parts' highest figures, until a new reading takes it out.
- A fixture is stored from a put-away until its next take-out or departure. A put-away of a stored fixture, or a take-out of one that isn't stored, is kept in case a later posting or withdrawal gives it an effect.
- `ran_in_storage` is the last reason for refusing, across all the fixtures of one request. If several pairs of readings are at fault, it names the first such fixture's earliest pair.
- Every meter replacement is assumed to be posted, so a fixture has run no longer before its first reading than that reading shows. If a part's swap is dated back past an old replacement, post the replacement too, or the part's highest figure will be too low.
- Readings are exact. A meter that shows whole hours can tick over between two readings that are minutes apart, and the second is then refused for outrunning the clock. No margin is added for a meter's rounding, so put one in the tour's hours.
- A rental ends for each fixture at its return, if one is posted, and otherwise at its next departure or put-away. A take-out never ends one. A trip that was ended without a return is still listed with `returned` null.
- A put-away that's strictly between a departure and its return is refused as `already_out`. A return after the put-away that ended its rental is refused as `not_out`, but a second return for one trip is `already_recorded` at the first one's time and `already_returned` at any other, even after a put-away.
- A fixture with no parts isn't cleared. One that has only ever had a fan or an empty module recorded can be.
- A fixture that's still out can be cleared, since a tour is checked as of now. `out_on` shows that it may run more before the tour starts.
- A new meter's reading is refused as running backward until its replacement is posted, and then has to be posted again.
- Swaps and nesting have no limit, and a report on extreme records may be slow: a rental's or a tour's if a module and its parts were each moved tens of thousands of times, and a tour's if modules are nested thousands deep. A part's is slow too if its fixture went on thousands of rentals, and was put away after each, between two readings. A relamp reads every move into its fixture or module, so a swap whose places have had about 200,000 between them could reach the store's limit of about a second for a write.
- An entry's time is from 1970 up to the server's present, and is kept to the millisecond.
- `unknown_name` comes before a tour's other 400s. Other routes ignore a query name that they don't know. A tour that names fixtures isn't paged, and a repeated one counts toward its 200.
- `clock_behind` comes after a report's 400s, and before a 404 for an unknown id.
- An entry that contradicts those posted so far is refused, even if one that's still to come would explain it. So post a replacement before the new meter's readings, a departure before its return, and a take-out or a departure before a reading that shows running after a put-away.
- A withdrawal is refused if what's left would be impossible. Withdrawing a departure takes its return too, unless the fixture was still out on that rental when it left, and then the return ends that earlier trip.
- A correction of a replacement is `not_found` if the fixture is unknown, as a withdrawal is. So is a repeat of one that changed the time, unless it has the same idempotency key.
- One instant holds at most one reading or replacement for a fixture, one departure for a fixture, one put-away or take-out for a fixture, and one move for a part. It never holds both a put-away and a departure for a fixture. A replacement counts as a reading of both meters.
- The time before a fixture's first reading is unmetered, up to the hours that it shows. So is all of the time from a dead meter's last reading to its replacement. Stored time is never unmetered.
- There are no sockets: fitting a lamp doesn't take out the one that's there, unless the move is a relamp. Only a module holds parts, to any depth.
- A relamp shelves each lamp that's directly in its fixture or module just before its time, and has no move of its own at that instant. Posting or withdrawing another swap can change which lamps those are, since the added moves follow the records, so `taken_out` is only as of the reply.
- A lamp's own move at a relamp's instant is accepted even if it's posted after the relamp, and takes the added move's place.
- If two swaps relamp one place at one instant, the added moves belong to the one that was posted first, and pass to the other if that's withdrawn.
- Within one move, `bad_relamp` comes after `unknown_part` and before the other refusals. The reply to posting a swap shows `relamp` on just the moves that were posted with it, even as `false`.
- No swap is refused for leaving a fixture short of a part.
- A part's prior hours are added to whatever its swaps earn it, however far back they're dated.
- A part may use exactly the last of its life on a tour.
- Hours have two decimal places. A lowest figure is rounded down, and a highest one up.
- Each line of a report is a range of its own, so the lines' ends needn't add up to the total's.
- An id is 1 to 64 letters, digits, `-` or `_`, and case matters. Fixtures, parts and rentals are never removed.
- A manager can give roles up to their own, and remove only people below them. An admin can remove anyone but themselves, so one is always left. To replace a forgotten password, remove the person and add them again.
- Posted hours go up to 10,000,000. A swap has at most 100 posted moves, a departure, a return, a put-away or a take-out 1,000 fixtures, and a page or a tour's named fixtures 200.
