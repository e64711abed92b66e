# Notes

## Open questions
- **Can a fixture have run since its last reading?** The spec doesn't say, so the service assumes that it can, even in the warehouse. Every hour since then is in its parts' highest figures, until a new reading takes it out. So read the meters before checking a tour.
- **Can a meter have been replaced without anyone posting it?** The service assumes not, so a fixture has run no longer before its first reading than that reading shows. If a part's swap is dated back past an old replacement, post the replacement too, or the part's highest figure will be too low. The alternative is to count every hour before the first reading, which no later reading would ever take back.
- **Are readings exact?** They're taken to be. A meter that shows whole hours can tick over between two readings that are minutes apart, and the second is then refused for outrunning the clock. No margin is added for a meter's rounding, so put one in the tour's hours.
- **When does a rental end?** The spec only has departures. Here it ends for each fixture at its return, if one is posted, and otherwise at its next departure.
- **Is a fixture with no recorded parts cleared?** Here it isn't, since that more likely means that nobody has entered its lamp. But one that has only ever had a fan or an empty module recorded is, because the service doesn't know what each model should hold.
- **Should a fixture that's still out be cleared?** Here it can be, since a tour is checked as of now, and `out_on` shows that it may run more before the tour starts. The alternative is to refuse it until it's back, or to take the tour's start and count every hour until then.
- **Should a new meter's reading wait for a late replacement?** Here it's refused as running backward, and has to be posted again once the replacement is in. The alternative is to hold it until then, but a mistyped reading would be held too.
- **Should swaps and nesting have a limit?** They have none, and two reports grow faster than the records do. A rental's takes 0.1 s if one module and its lamp were each moved 500 times during it, 5 s at 3,000, and times out at 10,000. A tour's takes 1 s for modules nested 1,000 deep, and 15 s at 3,000. Only the company's own people could post such records.

## Rules that must always hold
1. A part gains hours only while it's fitted in a fixture, directly or inside modules.
2. Replacing a meter never resets a part's hours.
3. A part's lowest and highest possible hours agree with the recorded readings: whenever the fixtures really ran, its true hours are between them.
4. A fixture is cleared for a tour only if every part's highest figure leaves enough life.
5. An entry that's posted days late counts just as if it had been posted on time.
6. The records never say something impossible: a meter that runs backward or faster than the clock, a part in two places or inside itself, or a fixture out on two rentals.
7. Only the company's people can post entries, and only its managers can see the reports.
8. A fixture that once held a lamp, a fan or a module, and now has none of that kind, is never cleared. Any other fixture that has parts is cleared if they all have enough life.
9. The order in which swaps are posted makes no difference to what's missing.

## Other rules
- An entry's time is from 1970 up to the server's present, and is kept to the millisecond.
- An entry that contradicts those posted so far is refused, even if one that's still to come would explain it. So post a replacement before the new meter's readings, and a departure before its return.
- A withdrawal is refused if what's left would be impossible. Withdrawing a departure takes its return too, unless the fixture was already out on that rental, and then the return ends that earlier trip. So to correct a return, withdraw each departure that it could belong to, and post them again.
- One instant holds at most one reading or replacement for a fixture, one departure for a fixture, and one move for a part. A replacement counts as a reading of both meters.
- The time before a fixture's first reading is unmetered, up to the hours that it shows. So is all of the time from a dead meter's last reading to its replacement.
- There are no sockets: fitting a lamp doesn't take out the one that's there. Only a module holds parts, to any depth.
- No swap is refused for leaving a fixture short of a part.
- A part's prior hours are added to whatever its swaps earn it, however far back they're dated.
- A part may use exactly the last of its life on a tour.
- Hours have two decimal places. A lowest figure is rounded down, and a highest one up.
- Each line of a report is a range of its own, so the lines' ends needn't add up to the total's.
- An id is 1 to 64 letters, digits, `-` or `_`, and case matters. Fixtures, parts and rentals are never removed.
- A manager can give roles up to their own, and remove only people below them. An admin can remove anyone but themselves, so one is always left. To replace a forgotten password, remove the person and add them again.
- Posted hours go up to 10,000,000. A swap has at most 100 moves, a departure or a return 1,000 fixtures, and a page or a tour's named fixtures 200.
