# Reviews

## 2027-01-07, at e670e25: no bug found

I read the code and its claims, and tried these on the built server:
- 1,200 random histories of runs, voids, disputes and changes of spacing, with steps, midnights, the
  autumn change of clocks and heavier tests. The periods, windows, weak tests and refusals all agreed
  with a separate model of README.md and NOTES.md.
- README.md's session, odd times, loads, names and JSON, paging, strangers, each role, removed people
  and repeated keys.
- The same run eight times at once, a void during two changes of spacing, and two administrators
  removing each other.
- A kill during writes, which lost none of 1,349 acknowledged runs, and data reached through a link.
  A second server on the same data, and one whose data file was cut short, both refuse to start.
- The largest run (0.2 s), a history of 20,000 runs (0.3 s), and the windows of 20,000 requirements
  (0.7 s). With 100 requirements, voiding the oldest of 20,000 runs is refused with 422 `over_cpu` in
  place of 409. It's 409 with 10,000 runs, so no hospital would see that.

### For the owner to decide

I saw each of these. They follow the written rules, but could hurt someone, and the worst is first.
Unless it says otherwise, the spacing is 20 to 40 days, and day N is N days after `last_done_on`.

1. **Backdated runs clear misses.** On day 130, logging tests dated days 40, 80 and 120 takes `missed`
   from 3 to 0. The periods say `logged_late`, but no total counts those. One backdated heavier test
   cleared three of its misses, even after a later regular test and a change of spacing. Should a run
   that's very late need an administrator?
2. **A mistyped date can be beyond repair at once.** A test from day 40 is typed as day 41, and
   voided. The correction is `before_period`, so days 20 to 40 stay `missed`. Logging day 60's test
   before day 30's does the same. On day 85, a test typed as day 25 clears a real miss, and voiding it
   straight away gets `erases_miss`. Should a run be fully voidable on the day that it's logged?
3. **Changing an overdue test's spacing can count one lapse twice.** This adds to the open question
   in NOTES.md. On day 45, change it to 20 to 45. On day 46, days 20 to 40 and days 20 to 45 are both
   `missed`, and logging a test from day 38 clears only the second. A change to 20 to 60 turns the
   worker's entry from `overdue` to `open`, though no test was done.
4. **A change of spacing reaches back to runs that are logged after it.** A test done on day 22, as
   the list of windows said, is `too_soon` if the spacing becomes 28 to 30 before it's logged. A
   `too_soon` test from day 15 is `met` if it's voided and logged again after a change to 10 to 40.
   Should a run go by the spacing of the day that it was done?
5. **A heavier test isn't owed again when the run that met it is disputed.** The history says
   `disputed`, but the worker's list has no entry for it. README.md's remedy of retiring the
   requirement and adding it again can't bring it back, and retiring drops one that's still owed.
6. **Voiding can give a retired requirement a miss that can't be corrected.** A test meets it on day
   22, and it's retired on day 45. Void that run to mend a reading, and log it again. Days 20 to 40
   are now `missed`, since the correction isn't judged for a retired requirement.
7. **One requirement's change of spacing stops a void for all of them.** A run meets the weekly and
   the three-year test, and the weekly spacing changes the next day. Voiding gets `spacing_changed`,
   so a mistaken run keeps the three-year window moved.
8. **Two readings nearly a day apart count as unbroken running.** With no `max_reading_gap_minutes`,
   readings at 10:05 and at 10:00 the next day are `met`, with 1,435 minutes. Set that term.
9. **Weak tests that are logged out of order can avoid the heavier test.** Under a limit of two,
   logging days 35, 20 and 50, in that order, adds none.
10. **An outage can run right through a one-day window and miss it,** on the day that the clocks go
    forward. With readings at 23:30 on 2026-03-07 and 0:30 on 2026-03-09, the window of March 8 is
    `missed` for a test without steps, and met for one with steps.

## 2027-01-07, at bb6216e: no bug found in a second review

I looked where the first review didn't. All but the clock was tried on the built server.
- **Upgrades.** Data from 80c28c6, d796834, b82a494 and 6d844ea, upgraded both in turn and directly,
  with 3,460 runs in the end. No answer changed but for the new fields. An old run's dispute reaches
  its window, and a new spacing stops its void. 6d844ea refuses data that has changes of spacing.
- **What README.md says isn't proved.** 10,000 verdicts with their reasons and `minutes_held`, and
  which of 4,000 heavier tests are accepted, agreed with a minute-by-minute model. Terms and readings
  came back as sent. 10,265 windows were in order, with the days and status that their histories give.
- **Accounts.** Changing a password, logging out, odd passwords, alike names, restarting with
  `ADMIN_NAME` set to a worker or a removed administrator, and who a history says logged a run.
- **Storage.** A limit on file size or memory refuses writes, and keeps the runs that were saved.
  Twelve copies taken during writes all opened. Of 15 flipped bits, 14 stopped the start and one lost
  no run. If the data folder is removed or swapped while in use, writes get 503.
- Readings in the years 0 and 9999, misspelled terms, and a simulated clock set back over a restart.

### For the owner to decide

I saw each of these, and none breaks a written rule. The worst is first. The test is 20 to 40 days and
30 minutes at 30% of 500 kW, and day N is N days after `last_done_on`.

1. **An outage that's logged late leaves a needless heavier test, and its misses.** Under a limit of
   two, log weak tests from days 20 and 40, and then a good outage from day 30. It's `met`, so the weak
   tests weren't in a row, but the heavier test stays owed and is `missed` after day 70. Should a good
   run from between them take it back?
2. **A mistyped `last_done_on` leaves false misses for good.** A date 370 days ago, as from a wrong
   year, gives 9 misses at once. It can't be edited, and the retired requirement's history keeps them.
   Should it be correctable until a run has been logged?
3. **A new requirement can't use a run that's already logged.** Log a good test from day 30, and then
   add the requirement. Days 20 to 40 are `missed`, and logging the run again gets `overlap`. Add all
   the requirements before entering old runs.
4. **An impossible load counts.** 10,000 kW on this generator, as from 100.00 without its point, is
   `met`. Should a reading far over the rating be refused?
5. **Light tests with too few readings never add the heavier test.** With a gap of 15 minutes allowed,
   three spaced tests at 100 kW, each with two readings 30 minutes apart, are `load_not_held` and not
   `weak`. Nothing mentions the gap. The regular period is still missed.
6. **An outage in parts isn't judged as one,** even if the parts share a reading. Forty minutes is
   `met`, but its two halves are `too_short`. One from day 20 to day 38 sets the window to days 58 to
   78, or to days 54 to 74 if it's split on day 34.
7. **A clock that's set back can hide a miss for good.** On day 45, set it to day 39, and change the
   spacing to 20 to 60 or retire the requirement. Putting the clock right doesn't bring the miss back.
8. **Copying a backup over a running server's files damages the data.** The next three runs got 201,
   and then the server wouldn't restart. Stop it first. README.md says nothing of backups.
9. **At limits that a small hospital is unlikely to reach:** retired requirements count toward the
   100. Nothing limits changes of spacing, and 1,000 with the longest reason took 1.6 GB of disk. With
   `STET_MEMORY=96M` and the store full, logins get 503 until that's raised. With 512M they still work.
