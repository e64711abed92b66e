# Reviews

## 2027-01-08, of cc76bb2
**No bug found.** All of this was tried on the built server:
- About 1,200 random histories of readings, replacements, swaps, relamps, rentals and storage, posted and withdrawn in any order, with many at one instant. A separately written model agreed on what's accepted, both ends of every range and line, `taken_out`, the paged list of moves and each tour's verdict.
- Odd hours, times, ids, cursors and misspelled fields. Strangers, each role, removed people, and two admins removing each other at once.
- A relamp repeated with one idempotency key, across a restart too. 100 relamps of one fixture at one instant, from 16 callers. A kill while busy. Data saved by the build before relamps.
- Five years of weekly rentals of 1,000 fixtures, read every four weeks. The slowest report, a page of 200 rentals, took 2 s.

A server clock that's behind wasn't tried.

### For the owner to decide
Each of these looks deliberate, but could hurt a user. Lamps have 750 hours of life, tours are for 300, and dates are in June 2026.

1. **A late swap can lose a lamp to a relamp, and no reply says so.** L3 goes into F on the 1st, and L2 relamps F on the 10th, with `taken_out` `["L3"]`. Then L, with 500 prior hours, is posted late as going into F on the 2nd. That reply has `taken_out` `[]`, but L is now shelved on the 10th, and F is `cleared` on L2 alone. If L was really left in, it's no longer counted. Withdrawing a swap can do the same. This is the open question in NOTES.md. Should such a reply name the lamps that it changes?
2. **A relamp used for one of two lamps clears the fixture.** F holds L, at 600 hours, and L3, and is `too_little_life`. Staff change just L3, but post it as a relamp. Both are shelved, and F is `cleared`. The ticket asks for this, and `taken_out` is the only sign. Nothing notices later that one of two lamps has gone.
3. **A fixture stays cleared after a reading is refused.** F has a new lamp, reads 0 and is put away on the 1st, and leaves with no departure posted. Its reading of 600 on the 30th is refused as `ran_in_storage`, and F is still `cleared`, at 0 hours, until the departure is posted. The manager sees no sign of the refusal. Likewise, if a meter was replaced at 600 and that isn't posted, a first reading of 5 gives 0 to 5 hours, and `cleared`.
4. **Anyone in the warehouse can rewrite anyone's entries.** A worker withdrew an admin's reading of 600 and posted 60, and F went from `too_little_life` to `cleared`. Only the server's log shows it. Should withdrawing an old entry take a manager?
5. **A part that's registered as the wrong kind can't be put right.** `PUT /parts/:id` refuses `kind`, and the id stays taken. A lamp that's entered as `other` is left in by a relamp, and is never missed.
6. **NOTES.md's way to correct a return is refused after the daily routine.** F reads 0 and is put away on the 1st, departs on the 2nd, is wrongly returned on the 8th, and reads 60 on the 12th. Withdrawing the departure is `ran_in_storage`. It works if a take-out is first posted at the departure's time, so that's five requests for each fixture, counting the take-out's withdrawal. Should a return be withdrawable by itself?
7. **A fixture that's still out can be cleared with little to spare.** One with 310 hours left was `cleared`, with `out_on` set. The owner has already chosen this.
8. **Extreme records are slow, or refused.** A swap of 100 relamps took 0.75 s after 200,000 moves into its fixtures, and was refused as `over_cpu` after 300,000, with nothing saved. NOTES.md names that limit, but not this one: in the five years above, a page of 200 rentals took 10 s if the meters were read yearly, and a page of 50 took 11 s if they were read only at the start and the end.
