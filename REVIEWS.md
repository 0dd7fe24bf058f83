# Reviews

## 2027-01-07, at e670e25: no bug found

I read the code and its claims, and tried these on the built server:
- 1,200 random histories of runs, voids, disputes and changes of spacing, with steps, midnights, the
  autumn change of clocks and heavier tests. The periods, windows, weak tests and refusals all agreed
  with a separate model of README.md and NOTES.md.
- README.md's session, odd times, loads, names and JSON, paging, strangers, each role, removed people
  and repeated keys.
- The same run eight times at once, a void during two changes of spacing, and two administrators
  removing each other.
- A kill during writes, which lost none of 1,349 acknowledged runs, and data reached through a link.
  A second server on the same data, and one whose data file was cut short, both refuse to start.
- The largest run (0.2 s), a history of 20,000 runs (0.3 s), and the windows of 20,000 requirements
  (0.7 s). With 100 requirements, voiding the oldest of 20,000 runs is refused with 422 `over_cpu` in
  place of 409. It's 409 with 10,000 runs, so no hospital would see that.

### For the owner to decide

I saw each of these. They follow the written rules, but could hurt someone, and the worst is first.
Unless it says otherwise, the spacing is 20 to 40 days, and day N is N days after `last_done_on`.

1. **Backdated runs clear misses.** On day 130, logging tests dated days 40, 80 and 120 takes `missed`
   from 3 to 0. The periods say `logged_late`, but no total counts those. One backdated heavier test
   cleared three of its misses, even after a later regular test and a change of spacing. Should a run
   that's very late need an administrator?
2. **A mistyped date can be beyond repair at once.** A test from day 40 is typed as day 41, and
   voided. The correction is `before_period`, so days 20 to 40 stay `missed`. Logging day 60's test
   before day 30's does the same. On day 85, a test typed as day 25 clears a real miss, and voiding it
   straight away gets `erases_miss`. Should a run be fully voidable on the day that it's logged?
3. **Changing an overdue test's spacing can count one lapse twice.** This adds to the open question
   in NOTES.md. On day 45, change it to 20 to 45. On day 46, days 20 to 40 and days 20 to 45 are both
   `missed`, and logging a test from day 38 clears only the second. A change to 20 to 60 turns the
   worker's entry from `overdue` to `open`, though no test was done.
4. **A change of spacing reaches back to runs that are logged after it.** A test done on day 22, as
   the list of windows said, is `too_soon` if the spacing becomes 28 to 30 before it's logged. A
   `too_soon` test from day 15 is `met` if it's voided and logged again after a change to 10 to 40.
   Should a run go by the spacing of the day that it was done?
5. **A heavier test isn't owed again when the run that met it is disputed.** The history says
   `disputed`, but the worker's list has no entry for it. README.md's remedy of retiring the
   requirement and adding it again can't bring it back, and retiring drops one that's still owed.
6. **Voiding can give a retired requirement a miss that can't be corrected.** A test meets it on day
   22, and it's retired on day 45. Void that run to mend a reading, and log it again. Days 20 to 40
   are now `missed`, since the correction isn't judged for a retired requirement.
7. **One requirement's change of spacing stops a void for all of them.** A run meets the weekly and
   the three-year test, and the weekly spacing changes the next day. Voiding gets `spacing_changed`,
   so a mistaken run keeps the three-year window moved.
8. **Two readings nearly a day apart count as unbroken running.** With no `max_reading_gap_minutes`,
   readings at 10:05 and at 10:00 the next day are `met`, with 1,435 minutes. Set that term.
9. **Weak tests that are logged out of order can avoid the heavier test.** Under a limit of two,
   logging days 35, 20 and 50, in that order, adds none.
10. **An outage can run right through a one-day window and miss it,** on the day that the clocks go
    forward. With readings at 23:30 on 2026-03-07 and 0:30 on 2026-03-09, the window of March 8 is
    `missed` for a test without steps, and met for one with steps.
