# Notes

## Rules that must always hold
1. A run counts only if it held the required load for enough unbroken minutes. For a test with
   steps, that's every step, in order and without a break.
2. A run that did so, in or after its window, does count, unless it's an outage that the requirement
   rules out, or it's refused under rule 8. So a test that follows an entry in the list of windows
   counts, even if that window's spacing was changed.
3. A test done too soon never moves the next window.
4. A missed period stays on record however many tests, disputes or changes of spacing follow it.
   Voiding a run on the day that it was logged leaves just the misses that there would be without it.
5. Enough properly spaced weak tests in a row, logged in order, always add the heavier test, and
   closer ones never do. It stays owed until it's done.
6. What was logged and decided is never lost or rewritten. That includes each dispute and each change
   of spacing.
7. Only an administrator sets requirements, changes their spacing, or voids or disputes a run, and an
   inspector changes no records.
8. No newly logged run counts across more than 24 hours without a reading, or has a reading over
   twice its equipment's rating.
9. A disputed run is never shown as good evidence, and disputing moves no window.
10. A change of spacing alters no period that was met, no count of weak tests and no heavier test
    that's owed. It never stops a test from being overdue.

## Other rules
These are the ones that neither SPEC.md nor README.md gives.

### Requirements
- Whether a heavier test asks for more goes by its percentages, and not by the rounded kilowatts.
- In terms, a null `minutes`, `load_percent` or `steps` is the same as leaving it out.
- A retired requirement keeps its history, and owes nothing more.
- Where several reasons to refuse a change of spacing apply, the first of these is given: it's
  retired, it has those numbers already, it's overdue, or the new due day is past.

### Runs
- A run is refused if its readings are out of order or in the future, or if it overlaps another run
  of the same equipment that isn't voided, even a disputed one. Where several reasons apply, the first
  of these is given: a plain 400 for a load over 100,000 kW, `out_of_order`, `future_reading`,
  `reading_gap`, `load_too_high`, `overlap`.
- The 24 hours that two readings may be apart are real ones, even when the clocks change.
- One reading under the required load breaks the minutes. They don't add up across it.
- A run that lasts into a window counts by its minutes inside it, which begin at midnight if the
  readings on both sides of it held the load.
- Without steps, a run is dated by the first reading, in or after the window, of the stretch that held
  the load. With steps, its date may be a day that has no reading. Either way, the next window is
  spaced from the day of `held_to`.
- A long run whose load breaks off and comes back meets at most one period a day, and a period that
  passes between its stretches is missed. It still has one verdict for each test, but each period that
  it met is `logged_late` or not by its own `held_to`.

### Misses
- After a miss, each further `max_days` without a test is another miss, as is each further
  `within_days` for a heavier test.
- A backdated run that clears a miss replaces the regular test's later missed periods with those
  spaced from it, and drops a heavier test's.

### Weak tests
- A weak test is in or after its window, and is never an outage. It doesn't keep its period from
  being missed.
- One that's too close to another to be counted is still `weak`, and is listed in the history, but is
  never counted afterward.

### Voids and disputes
- On a later day than it was logged, a run can't be voided once a period that it began has been
  missed, or would be without the later runs. An administrator is only told to void those first if
  this one could then be voided that day.
- If a run gets `spacing_changed`, so do the equipment's earlier runs, ahead of `not_latest` or
  `erases_miss`.
- A run can be disputed just once, and not once it's voided. A disputed run may still be voided.

### People
- An administrator can't remove themselves. For a forgotten password, remove the person and add them
  again. What they logged keeps their name.

### Data from older versions
- What an older version decided stands, and is shown by today's rules. A run with a longer gap or a
  higher reading keeps its verdicts, and a count of weak tests keeps those that are too close. A change
  of spacing that was made while its test was overdue keeps its window, and the misses from before it
  are final, even if that window covers their days.

### Limits
- There may be 200 pieces of equipment, each with 20,000 runs, and 20,161 readings in a run. Spacing,
  and the age of `last_done_on`, may be up to 3,660 days. A requirement may ask for up to 200% and 30
  days of running. Loads have two decimal places, up to 100,000 kW.
- A run that takes over a second to judge, such as years of daily tests sent as one run for a hundred
  requirements, is refused, and can be logged in parts.
