# Notes

## Rules that must always hold
1. A run counts only if it held the required load for enough unbroken minutes. For a test with
   steps, that's every step, in order and without a break.
2. A run that did so, in or after its window, does count, even if it was a real outage, unless the
   requirement rules outages out, or the run is refused under rule 8.
3. A test done too soon never moves the next window.
4. A missed period stays on record however many tests, or changes of spacing, follow it. Voiding a
   run on the day that it was logged leaves just the misses that there would be without it.
5. Enough properly spaced weak tests in a row, logged in order, always add the heavier test, and
   closer ones never do. It stays owed until it's done.
6. What was logged and decided is never lost or rewritten.
7. Only an administrator sets requirements, changes their spacing, or voids or disputes a run, and an
   inspector changes no records.
8. No newly logged run counts across more than 24 hours without a reading, or has a reading over
   twice its equipment's rating.
9. A disputed run is never shown as good evidence, its mark is never lost, and disputing moves no
   window and takes no miss off the record.
10. A run that follows the steps of an entry in the list of windows, inside its window, counts, unless
    it's refused under rule 8. That includes a window whose spacing was changed.
11. Steps change no answer for a test that has none, or for data that was saved before them.
12. Every change of spacing stays listed. It alters no earlier verdict, no period that was met, no
    count of weak tests and no heavier test that's owed. It never stops a test from being overdue.

## Other rules
- Spacing is in whole days of Montana's calendar, and both ends of a window are in it. "Every three
  years" is entered as 1,095 days.
- For a test without steps, a run is dated by the first reading of the stretch that held the load,
  and the next window is spaced from that stretch's last reading.
- For a test with steps, it's dated by the earliest moment, in or after the window, from which it did
  them all, even if that day has no reading. The next window is spaced from the last reading of the
  stretch that held the last step.
- If a long run's load breaks off and comes back, each later stretch is judged against the window
  that the last one left. So one run may meet several periods, though only one a day, and a period
  that passes between its stretches is missed. It's still one run, with one verdict for each test.
- An outage or a test that lasts into a window counts by its minutes inside it, which begin at
  midnight if the readings on both sides of it held the load. Without steps, it's dated by the later
  of the two.
- One reading under the required load breaks the minutes. They don't add up across it.
- After a miss, a test may be done on any day. Each further `max_days` without one is another miss,
  as is each further `within_days` for a heavier test.
- A run that was done in time but logged late counts until a later run has counted. It replaces the
  missed periods after its own, with those spaced from it. If the spacing has changed meanwhile, it's
  judged by the new window.
- Each period that a long run met is `logged_late` or not by its own `held_to`. Saved runs are shown
  by the same rule as new ones.
- A heavier test that was done in time but logged late drops that test's later misses.
- A run is judged once, as it's logged, for the requirements then in force. Older runs are logged
  first, and nobody can accept one afterward, unless the newer run is voided on the day that it was
  logged.
- A requirement with no `last_done_on` may be met from the day that it's added.
- A weak test is one in or after its window that carried some load for the required minutes, but not
  the required load. With steps, those minutes are their total. An outage is never weak. A weak test
  doesn't keep its period from being missed.
- A weak test adds to the count only if its day is at least `min_days`, and at least one day, from
  that of each weak test in the count, earlier or later. A closer one is still `weak`, and is listed
  in the history, but is never counted afterward. A good test starts the count again.
- A count that was saved with closer tests in it stays.
- Whether a heavier test asks for more goes by its percentages, and not by the rounded kilowatts.
- In terms, a null `minutes`, `load_percent` or `steps` is the same as leaving it out.
- Only one heavier test is owed at a time for a requirement. Its window opens on the day of the
  latest weak test in the count.
- Ratings, and terms other than the spacing, can't be edited. Retire the requirement and add another,
  with `last_done_on`. A retired one keeps its history, and owes nothing more.
- A run goes by the spacing in force when it's logged, even if it was done before a change.
- A change of spacing is refused if the requirement is retired, if it has those numbers already, if
  its regular test is overdue, or if the new due day is before today. The first of those is the reason
  that's given.
- A change that was saved while its test was overdue keeps its window, and the misses from before it
  are final, even if that window covers their days.
- A run is refused if its readings are out of order, in the future or more than 24 hours apart, if
  one is over twice the rating, or if it overlaps another run of the same equipment that isn't voided.
  The first of those is the reason that's given. The 24 hours are real ones, even when the clocks
  change. A load over the limit of 100,000 kW gets a plain 400 as it's read, ahead of them all.
- A run that was saved with a longer gap, or a higher reading, keeps its verdicts.
- A voided run stays on record. If it's voided on a later day than it was logged, so do the misses
  that it made final, and it can't be voided once a period that it began has been missed, or would be
  without the later runs. An administrator is only told to void those first if this one could then be
  voided that day.
- A run that met a regular test before its spacing changed can never be voided, so nor can the
  equipment's earlier runs. They all get `spacing_changed`, ahead of `not_latest` or `erases_miss`.
- A run of any age can be disputed, once, unless it's voided. That changes no verdict, window, miss
  or count of weak tests. It may still be voided, and until then no other run may overlap it.
- A period that a disputed run met is `disputed`, even if the run was logged late.
- A regular test's window is spaced from the last run that met it and isn't voided. If that run is
  disputed, so is the window, however many periods have been missed since.
- A miss that no later run or change of spacing has made final follows from the server's clock.
- An administrator can't remove themselves. For a forgotten password, remove the person and add them
  again. What they logged keeps their name.
- The limits are 200 pieces of equipment, each with 100 requirements and 20,000 runs, and 20,161
  readings in a run. Spacing, and the age of `last_done_on`, may be up to 3,660 days. A requirement
  may ask for up to 200% and 30 days of running. Loads have two decimal places, up to 100,000 kW.
  A run that takes over a second to judge, such as years of daily tests sent as one run for a hundred
  requirements, is refused, and can be logged in parts.
