# Notes

## Open questions
- **Can a fixture have run since its last reading?** The spec doesn't say, so the service assumes that it can, even in the warehouse. Every hour since then is in its parts' highest figures, until a new reading takes it out. So read the meters before checking a tour.
- **Are readings exact?** They're taken to be. A meter that shows whole hours can tick over between two readings that are minutes apart, and the second is then refused for outrunning the clock. No margin is added for a meter's rounding, so put one in the tour's hours.
- **When does a rental end?** The spec only has departures. Here it ends for each fixture at its return, if one is posted, and otherwise at its next departure.
- **Is a fixture with no recorded parts cleared?** Here it isn't, since that more likely means that nobody has entered its lamp.

## Rules that must always hold
1. A part gains hours only while it's fitted in a fixture, directly or inside modules.
2. Replacing a meter never resets a part's hours.
3. A part's lowest and highest possible hours agree with the recorded readings: whenever the fixtures really ran, its true hours are between them.
4. A fixture is cleared for a tour only if every part's highest figure leaves enough life.
5. An entry that's posted days late counts just as if it had been posted on time.
6. The records never say something impossible: a meter that runs backward or faster than the clock, a part in two places or inside itself, or a fixture out on two rentals.
7. Only the company's people can post entries, and only its managers can see the reports.
