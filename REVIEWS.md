# Reviews

## 2027-01-08, of cc76bb2
**No bug found.** All of this was tried on the built server:
- About 1,200 random histories of readings, replacements, swaps, relamps, rentals and storage, posted and withdrawn in any order, with many at one instant. A separately written model agreed on what's accepted, both ends of every range and line, `taken_out`, the paged list of moves and each tour's verdict.
- Odd hours, times, ids, cursors and misspelled fields. Strangers, each role, removed people, and two admins removing each other at once.
- A relamp repeated with one idempotency key, across a restart too. 100 relamps of one fixture at one instant, from 16 callers. A kill while busy. Data saved by the build before relamps.
- Five years of weekly rentals of 1,000 fixtures, read every four weeks. The slowest report, a page of 200 rentals, took 2 s.

A server clock that's behind wasn't tried.

### For the owner to decide
Each of these looks deliberate, but could hurt a user. Lamps have 750 hours of life, tours are for 300, and dates are in June 2026.

1. **A late swap can lose a lamp to a relamp, and no reply says so.** L3 goes into F on the 1st, and L2 relamps F on the 10th, with `taken_out` `["L3"]`. Then L, with 500 prior hours, is posted late as going into F on the 2nd. That reply has `taken_out` `[]`, but L is now shelved on the 10th, and F is `cleared` on L2 alone. If L was really left in, it's no longer counted. Withdrawing a swap can do the same. This is the open question in NOTES.md. Should such a reply name the lamps that it changes?
2. **A relamp used for one of two lamps clears the fixture.** F holds L, at 600 hours, and L3, and is `too_little_life`. Staff change just L3, but post it as a relamp. Both are shelved, and F is `cleared`. The ticket asks for this, and `taken_out` is the only sign. Nothing notices later that one of two lamps has gone.
3. **A fixture stays cleared after a reading is refused.** F has a new lamp, reads 0 and is put away on the 1st, and leaves with no departure posted. Its reading of 600 on the 30th is refused as `ran_in_storage`, and F is still `cleared`, at 0 hours, until the departure is posted. The manager sees no sign of the refusal. Likewise, if a meter was replaced at 600 and that isn't posted, a first reading of 5 gives 0 to 5 hours, and `cleared`.
4. **Anyone in the warehouse can rewrite anyone's entries.** A worker withdrew an admin's reading of 600 and posted 60, and F went from `too_little_life` to `cleared`. Only the server's log shows it. Should withdrawing an old entry take a manager?
5. **A part that's registered as the wrong kind can't be put right.** `PUT /parts/:id` refuses `kind`, and the id stays taken. A lamp that's entered as `other` is left in by a relamp, and is never missed.
6. **NOTES.md's way to correct a return is refused after the daily routine.** F reads 0 and is put away on the 1st, departs on the 2nd, is wrongly returned on the 8th, and reads 60 on the 12th. Withdrawing the departure is `ran_in_storage`. It works if a take-out is first posted at the departure's time, so that's five requests for each fixture, counting the take-out's withdrawal. Should a return be withdrawable by itself?
7. **A fixture that's still out can be cleared with little to spare.** One with 310 hours left was `cleared`, with `out_on` set. The owner has already chosen this.
8. **Extreme records are slow, or refused.** A swap of 100 relamps took 0.75 s after 200,000 moves into its fixtures, and was refused as `over_cpu` after 300,000, with nothing saved. NOTES.md names that limit, but not this one: in the five years above, a page of 200 rentals took 10 s if the meters were read yearly, and a page of 50 took 11 s if they were read only at the start and the end.

## 2027-01-08, of d1fd255
**No bug found.** This review looked where the one above didn't. It used the built server, except for the clock, which was set back in a scenario test that isn't committed.
- 1,000 random true histories of rentals, storage, readings and replacements, each posted in five orders, with refused entries sent again. Every order ended with the same records.
- The data folder: files cut short, damaged or removed, the folder or its journal replaced while in use, a link to it, a second server on it, and no room to write.
- Accounts: odd names and passwords, sessions after a new password or a logout, and odd paths to the reports. Neither the password nor the token that was looked for was in the log or the data.
- One idempotency key across routes and people, and on a refusal, a withdrawal and the largest departure. A fixture listed twice, repeated fields, withdrawals by times with offsets, and a cursor across a restart.
- A clock that's set back, across a restart too.
- Ten years of weekly rentals and readings of 200 fixtures with ten parts each, with and without modules that change fixtures. Posting stayed quick while eight tours ran.

### For the owner to decide
These go on from the list above, with the same lamps, tours and dates.

9. **Withdrawing a swap undoes moves that the worker may not know of.** G holds L3. One swap relamps F with L, and G with W, which has 600 prior hours, so G is `too_little_life`. A worker who sees that L's move is wrong withdraws its swap, and G is now `cleared`, on L3. No route shows a swap's other moves, which may be 99, and the withdrawal's reply is empty. Nor does a part's list of moves say which were relamps, so posting them again takes the first reply or request. Should there be a `GET /swaps/:id`, or a way to withdraw one move?
10. **A clock that's behind clears a fixture, and the reply has no sign of it.** F's lamp had 400 hours at its last reading, nine days ago, and F isn't stored, so it's `too_little_life`. With the clock eight days back, it's `cleared`. README.md names this assumption, but the server could have told, since it held a swap that was now four days in its future. The log warned of the clock at the next write. Should a tour be refused then?
11. **A return that isn't saved can be refused as `already_recorded`.** F goes out on R from the 1st to the 5th, and from the 15th to the 20th. The first departure and the second return are posted first. The return of the 5th is then refused in just the words that a repeat gets. If staff take that as done, then once the second departure is posted, the first trip runs to the 15th. The return is accepted if it's sent again then. Should the refusal give the other return's time?
12. **A meter replacement can't simply be corrected once the new meter has been read.** F reads 500 on the 1st, its meter is replaced at 650 on the 10th, and the new one reads 10 on the 12th. The 650 is mistyped as 560, which takes 90 hours off each part. Withdrawing that is refused as `meter_runs_backward`, and posting it again as `already_recorded`. It works if a made-up replacement with no `old_hours` is posted just after it, and withdrawn at the end. No page says so.
13. **Tours slow down with the years if modules change fixtures weekly.** Each of 200 fixtures gets another module every week, with a lamp and two fans in it. A tour's page of 200 took 7 s after five years, and 24 s after ten, when eight at once all got 504. With the modules left in place it took 1 s after ten. That's 520 moves for each module, where NOTES.md warns only of tens of thousands. The default page of 50 took 6 s.
14. **A removed manager's other accounts go on working.** A manager added a second manager, named `аda` with a Cyrillic first letter, and was then removed. That account still read the reports, and in `GET /people` its name looks like the admin's. Only the log shows who added it.
15. **Lost records don't always stop the server.** This is the server library's way. After a kill, a journal that was cut in half opened with 95 of its 300 readings, and just a line in the log. After a clean stop, the same cut was refused. A missing data folder starts an empty service, with a warning, unless `DATA_THERE=1` is set. When the folder was swapped for a copy while in use, one more reading got 201 and wasn't there after a restart, and the rest got 503. README.md says nothing of backups or of `DATA_THERE`.
