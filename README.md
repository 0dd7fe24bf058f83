# Generator Test Windows

This HTTP service keeps a small hospital's generator tests within their minimum and maximum spacing.
An administrator enters what each test requires, and the maintenance worker logs each run's load
readings, including those of real power outages. The service decides which requirements each run met.
The worker can see when each test is next due, and inspectors can see the evidence for the past ones.

## The words that it uses

- A **requirement** is a test that one piece of equipment has to repeat, such as 30 minutes at 30% of
  its rating, every 20 to 40 days. Those numbers are its **terms**, and that's its **regular test**.
- A **run** is a test or an outage, with its readings. It **counts** for a test if it held the load
  for enough unbroken minutes, and wasn't too soon. Its **verdict** says whether it did, or why not.
- A **window** is the days on which the next test should be done, from the one that it opens through
  the one that it's due. It's spaced from the last run that counted, in whole days of Montana's
  calendar. "Every three years" is entered as 1,095 days.
- A **period** is one window in a requirement's history, with what became of it. It's **met** if a run
  counted in it, and **missed** if its due day passed without one. After a miss, the next period opens
  at once.
- A **weak test** ran for long enough, but under too little load. The terms may say that several in a
  row add a **heavier test**, such as 90 minutes at 50%. That's owed as well as the regular one, with
  its own window and periods, until a run meets it.

## Running it

Build the service and start it:

    stet build
    ADMIN_NAME=ada ADMIN_PASSWORD='a long password' tmp/main

That adds the first administrator, listens on 127.0.0.1:8080 and saves to data/. Set `HOST`, `PORT` or
`DATA` to change those.

The server keeps running, so **open a second terminal** for the rest. It needs bash, curl 7.82 or
later, Python 3 and GNU date. First log in, and add a worker, a generator and its monthly test:

    field() { python3 -c "import json, sys; print(json.load(sys.stdin)['$1'])"; }
    token=$(curl -s 127.0.0.1:8080/login --json '{"name": "ada", "password": "a long password"}' | field token)
    api() { curl -s -H "Authorization: Bearer $token" "127.0.0.1:8080$1" ${2:+--json "$2"}; echo; }

    api /people '{"name": "walt", "password": "change this soon", "role": "worker"}'
    north=$(api /equipment '{"name": "North generator", "rated_kw": 500}' | field id)
    monthly=$(api /equipment/$north/requirements '{
      "name": "Monthly", "last_done_on": "'$(date -I -d '25 days ago')'",
      "terms": {"min_days": 20, "max_days": 40, "minutes": 30, "load_percent": 30,
        "heavier_test": {"after_weak_tests": 3, "within_days": 30, "minutes": 90, "load_percent": 50}}
    }' | field id)

Then log an outage that has just ended:

    api /equipment/$north/runs '{"kind": "outage", "note": "Ice storm", "readings": [
      {"at": "'$(date -Iseconds -d '60 minutes ago')'", "kw": 210},
      {"at": "'$(date -Iseconds -d '40 minutes ago')'", "kw": 185.5},
      {"at": "'$(date -Iseconds -d '20 minutes ago')'", "kw": 190}]}'

It held the required 150 kW for 40 minutes, inside the window, so its verdict is `met`. The replies on
this page are shortened, and your dates will differ.

```json
{"kind": "outage", "results": [
  {"requirement": "Monthly", "test": "regular", "verdict": "met", "minutes_held": 40}]}
```

Ask when the next test is due:

    api /windows

Its window is 20 to 40 days after the outage:

```json
{"today": "2027-01-07", "windows": [
  {"requirement": "Monthly", "test": "regular", "status": "not_yet_open",
   "opens": "2027-01-27", "due": "2027-02-16", "minutes": 30, "load_kw": 150.00}]}
```

An inspector reads the history, which has the period that the outage met and the one that's pending:

    api /requirements/$monthly/history

## Before you rely on it

- **Stop the server before you restore a backup.** Copying one over the files of a running server
  damages the data.
- **Add all of the requirements before you enter old runs, and enter those oldest first.** A run is
  judged just once, as it's logged, for the requirements then in force. Once a run has counted for a
  test, one from an earlier day can't.
- **Set `max_reading_gap_minutes`.** Without it, two readings that are nearly a day apart count as
  unbroken running.
- **Check `last_done_on` and the spacing before you send them.** A mistyped `last_done_on` can leave
  misses on record for good. A mistyped spacing can't be put back once the old due day has passed,
  until a test counts.
- **Disputing the run that met a heavier test doesn't make that test owed again.** The history shows
  the dispute, but the worker's list of windows has no entry for it.
- **Retired requirements count toward the limit** of 100 for each piece of equipment.

NOTES.md has the rules that must always hold, the other limits and the finer points.

## Routes

The roles are `inspector`, `worker` and `administrator`, and each may do all that the one before it
may. A write that repeats an `Idempotency-Key` header isn't done twice.

| Route | Role | What it does |
|-|-|-|
| `POST /login` | anyone | Takes `name` and `password`, and returns a `token` |
| `POST /logout`, `POST /password` | inspector | The second takes `old_password` and `new_password` |
| `GET /windows` | inspector | Each test's next window, minutes and load, most urgent first |
| `GET /requirements/:id/history` | inspector | Every period, whether it was met or missed, and its evidence |
| `GET /equipment`, `GET /equipment/:id/requirements` | inspector | What has been set up |
| `GET /equipment/:id/runs` | inspector | Runs and their verdicts, last logged first. Pass `next` as `?from=` for more |
| `GET /runs/:id` | inspector | One run, with its readings |
| `POST /equipment/:id/runs` | worker | Logs a `test` or an `outage`, and returns a verdict for each requirement |
| `POST /runs/:id/void` | administrator | Takes back the equipment's latest run, for a `reason` |
| `POST /runs/:id/dispute` | administrator | Marks a run of any age as `disputed`, for a `reason` |
| `POST /equipment`, `POST /equipment/:id/requirements` | administrator | Sets up equipment and its tests |
| `POST /requirements/:id/spacing` | administrator | Changes `min_days` and `max_days`, for a `reason` |
| `POST /requirements/:id/retire` | administrator | Ends a requirement, for a `reason` |
| `GET /people`, `POST /people`, `DELETE /people/:id` | administrator | Manages accounts |

A new requirement has a `name` and `terms`. Its optional `last_done_on` is the date of the last test
from before this service kept the record. Without that, it may be met from the day that it's added.

| A requirement's `terms` | Meaning |
|-|-|
| `min_days`, `max_days` | The window opens and is due this many days after the last test that counted |
| `minutes`, `load_percent` | The unbroken running time, and the load as a share of `rated_kw`. It may be 0 |
| `steps` | In place of `minutes` and `load_percent`, a list of 2 to 6 steps that each have both. Each load is higher than the one before, and the minutes total at most 43,200 |
| `max_reading_gap_minutes` | Optional. Readings that are further apart break the running time. It can't lift the limit of 24 hours, below |
| `counts_outages` | Whether a real outage may count. It's true unless you set it |
| `heavier_test` | Optional. After `after_weak_tests` weak tests in a row, a run of its `minutes` and `load_percent`, or of its `steps`, is due in `within_days` |

A heavier test has to ask for more: doing just that would meet the regular test, and not the other way
round. A weak test doesn't count, but holds the heavier test's `weak_from_percent` for all of the
regular minutes. That's 1 unless you set it, and has to be under the highest regular load. A weak test
adds to the count only if its day is at least `min_days`, and at least one day, from that of each weak
test in the count, whether earlier or later.

A verdict is `met`, or else `weak`, `too_soon`, `too_short`, `load_not_held`,
`readings_too_far_apart`, `outage_not_accepted`, or `before_period` for a run that's dated before
the period now being waited on. A period is `met`, `logged_late`, `disputed`, `missed`, `pending` or
`retired`.

A period is `logged_late` if its run was logged on a day after both its due day and the day of its
evidence's `held_to`. So an outage that holds the load over the due day's midnight is `met` if it's
logged on the day that the load ended. **Readings after `held_to` give no more time.**

A history's fields `missed`, `logged_late` and `disputed` count the regular and heavier periods that
are shown so. A backdated run can clear a miss, so **read `logged_late` as well as `missed`**. A
long run whose load is held until the day that it's logged is in neither total, so check the times in
its evidence.

## Tests with steps

A load bank test has `steps`. This one, for a second generator, is 50% for 30 minutes and then 75% for
60, without a break. The run's verdict is `met`, and its `steps_held` is 2.

    south=$(api /equipment '{"name": "South generator", "rated_kw": 500}' | field id)
    api /equipment/$south/requirements '{
      "name": "Load bank", "last_done_on": "'$(date -I -d '310 days ago')'",
      "terms": {"min_days": 300, "max_days": 365,
        "steps": [{"minutes": 30, "load_percent": 50}, {"minutes": 60, "load_percent": 75}]}}'

    api /equipment/$south/runs '{"kind": "test", "readings": [
      {"at": "'$(date -Iseconds -d '200 minutes ago')'", "kw": 250},
      {"at": "'$(date -Iseconds -d '160 minutes ago')'", "kw": 250},
      {"at": "'$(date -Iseconds -d '155 minutes ago')'", "kw": 375},
      {"at": "'$(date -Iseconds -d '90 minutes ago')'", "kw": 375}]}'

A run does the steps if, from some moment, it holds at least each step's load for that step's
minutes, in order and back to back. A higher load serves for a lower step. The load between two
readings is the lower of them, so **take a reading as soon as you've raised the load**. A gap over
`max_reading_gap_minutes` breaks the whole sequence.

| Where | What a test with steps has |
|-|-|
| A run's result | `steps_held` is the most steps, counting from the first, that the run did on any day. `minutes_held` is at the first step's load |
| `GET /windows` | `steps` has each one's `minutes` and `load_kw`. The entry's own `minutes` is their total, and its `load_kw` is the last one's |
| A history's evidence | `held_from` is the earliest moment, in or after the window, from which the run did them, and its day dates the run. `held_to` is the last reading of the stretch that held the last step. `steps` has each one's required `load_kw`, `held_from` and `held_to` |

## Changing the spacing

When the policy changes, give a requirement its new spacing:

    api /requirements/$monthly/spacing '{"min_days": 25, "max_days": 35, "reason": "New policy"}'

The regular window moves at once. It's spaced by the new numbers from the last test that counted, or
else from `last_done_on`. With neither, it still opens on the day that the requirement was added.
Runs that are logged afterward go by the new numbers, so **log the runs that are already done
first**. Earlier verdicts, the periods that were met, the count of weak tests and a heavier test
that's owed stay as they were, and so do the periods that were missed.

While the regular test is `overdue` in the list of windows, its spacing can't be changed. Log a test
that counts first. An overdue heavier test doesn't stop a change.

A requirement's `spacing_changes` lists its changes, oldest first, each with `old_min_days`,
`old_max_days`, `min_days`, `max_days`, `reason`, `by` and `at`. A change is refused with 400 if the
requirement has those numbers already, 409 `already_retired` if it's retired, 409 `overdue` if its
regular test is overdue, and 409 `due_in_past` if the new due day is before today. The other terms
can't be edited, and nor can a rating. To change them, retire the requirement and add another, with
`last_done_on`. A new rating needs a new piece of equipment too.

## Mistakes

A test or an outage is refused with 400 `reading_gap` if two neighboring readings are more than 24
hours apart, whatever the terms say. The message has both times, in UTC, and nothing is saved. That
catches most mistyped dates, but a wrong hour, or the same wrong date on every reading, can't be
noticed. Log an outage with a longer gap in parts, oldest first.

It's refused with 400 `load_too_high` if a reading is over twice the equipment's `rated_kw`. The
message has the first such reading's time, in UTC, and nothing is saved. **A wrong load that's no
higher than twice the rating can't be noticed.**

**Void a mistaken run on the day that it was logged**, by midnight in Montana. That undoes it in full:
the windows, periods, weak tests and any heavier test are as if it had never been logged, and it stays
on record as voided. On a later day, the misses that it made final stay, and it can't be voided if
that would take a miss off the record (409 `erases_miss`). A run that was saved by a version without
this rule is always voided as on a later day.

On any day, only an equipment's latest run can be voided (409 `not_latest`), and not if it met a
regular test whose spacing has changed since (409 `spacing_changed`).

Dispute a run that can't be voided. That changes no verdict, window, miss or count of weak tests. In
a history, each period that the run met keeps its evidence and is `disputed`. The field `disputed`
counts those, and `disputed_run_ids` lists the disputed runs that were judged for the requirement and
aren't voided. An entry of `GET /windows` has `disputed` true if it's a regular test whose window is
spaced from a disputed run.

To get the true window back, retire the requirement and add it again, with the date of its last real
test as `last_done_on`.

## What's proved, and what isn't

SPEC.md makes three promises. Each is proved for all inputs, and not just tried on examples.

1. **A run counts only if it held the required load for enough unbroken minutes.** That goes by the
   readings that were typed, so a false reading can still make a run count.
2. **A test done too soon never moves the next window.** Nor does any other run that doesn't count.
3. **A missed period stays on record however many tests follow it.** Until a later run has counted, a
   run that's dated in or before that period can still clear it, however late it's logged, and setting
   the server's clock back can hide it. Voiding a run on the day that it was logged leaves just the
   misses that there would be without it.

Those proofs rely on Montana's calendar and on how requests are read, which are only tested, as are
signing in and surviving a crash. `stet prove --thorough` checks the proofs, and
`stet test --thorough --scripts` runs the tests. The rest of this section says just where each proof
stops.

The proofs take a run's times and loads as they were typed. A miss is called final once no run that's
logged can take it off the record.

### Judging a run

These are proved of the code that judges one run for one requirement, whenever it gives an answer:
- A run counts exactly when its readings held the required load for enough unbroken minutes, or did
  every step in order and back to back, in or after the window, and it isn't an outage that the
  requirement rules out. Its evidence is the earliest such stretch, to its end, and it's dated as
  NOTES.md says. That steps aren't dated before their window, or outside the run, is checked on
  every call, and the proofs about misses rely on that check.
- `steps_held` is the most steps that the run did on any day, and a test without steps has none.
- For a test without steps, the evidence is the first unbroken series of readings that carried the
  load for long enough. That adding steps to this service changed none of such a test's other answers
  is only tested.
- A run that doesn't count, such as one that's too soon, leaves the window as it was. One that
  counts sets the next window by the required spacing, and makes the misses before it final.
- If a run's load comes back on a later day, in or after that next window, it counts again by the
  same rules. A run never leaves a test owing that its later days show to have been done.
- A run that's logged late takes at most one miss off the regular test's count each time that it
  counts, and one more for each due day that it kept the load on past. There's no such limit for a
  heavier test.
- A weak test is counted exactly when it's properly spaced from each one in the count, and no
  heavier test is owed already. A closer one changes nothing, and a good test starts the count
  again. When the count reaches `after_weak_tests`, the heavier test is added, and opens on the day
  of the latest in the count. No later run clears that, or moves its deadline, without meeting it.
  That enough properly spaced ones always add it, if they're logged in order, is only tested.
- Undoing a run on the day that it was logged always works. It puts the window, the weak tests, the
  heavier test and which misses are final back just as they were. If the run didn't count and the
  spacing has changed since, the window keeps the new spacing.
- Undoing it on a later day does the same, except that the misses that it made final stay so, and it
  may be refused. That's only proved if the spacing hasn't changed since the run was logged.

### Changes of spacing

These are proved of the code that changes a requirement's spacing, and the code that voids a run:
- A change is accepted exactly when the requirement is in force, the numbers are new, the regular test
  isn't overdue, and the new due day isn't past. It's added to the end of the list, with the old
  numbers, the new ones and its reason.
- The regular window is spaced by the new numbers from the same day as before, and opens on that day
  if there has been no test. No other term or requirement changes, and nor does any run, verdict,
  count of weak tests or heavier test. It neither adds a miss nor takes one off the record.
- A run that had met the regular test before a change can't be voided.

### The saved data

These are proved of the saved data, for every route, including any that's added later:
- A new run is judged for each requirement in force on its equipment, by that equipment's rating and
  that requirement's terms, and what's saved is that judgment. Each reading has the day that the
  calendar gives for its time, and is at most 24 hours after the one before, so no new run counts
  across a longer gap. None of its readings is over twice that rating.
- What a requirement is waiting for changes only by such a judgment, by voiding a run, or by a change
  of spacing. So disputing moves no window, and changes no count of weak tests. No change of spacing
  stops a test from being overdue.
- Equipment, runs, readings and verdicts are never edited or deleted, and nor are terms, except by a
  change of spacing that's listed. A run can only be marked as disputed or voided, and a requirement
  as retired. No mark or listed change is removed or reworded.
- **A missed period stays on record.** It's final once a run that was done after it has met the same
  test, regular or heavier. Until a miss is final, just one thing can remove it: logging a run that
  counts, with a reading from on or before the period's last day. So **a backdated run can clear it**,
  however late that's logged. Setting the server's clock back can hide it too.
- The one exception is voiding a run on the day that it was logged, unless an older version saved it.
  That leaves just the misses that there would be without the run, and they're final just if they
  would be.

The first three are also checked on every write. The last two assume that this service saved all of
the data, and all five take the store's word for how its tables work.

### What people are shown

These are proved of what people are shown, up to where it's turned into JSON:
- The history shows as missed just the periods that are on record, and `missed` counts those that it
  shows. A period is only shown as met by a run that counted for it and isn't voided, with the times
  that it held the load. It's `disputed` exactly when that run is, and otherwise `logged_late` exactly
  when the run was logged on a day after both its due day and the day of `held_to`. So a history never
  shows a disputed run as good evidence.
- Evidence and entries of the list of windows have `steps` just if their test does, with each one's
  load and minutes. In evidence they go back to back, and the last ends with the evidence.
- `logged_late` and `disputed` count the periods that are shown so, and `disputed_run_ids` has just the
  disputed runs that were judged for the requirement and aren't voided.
- The list of windows has every test that's owed. A test counts if it keeps to an entry's days, load,
  minutes, steps and gap between readings, and it adds no miss if it's over by the due day. That's for
  **the entry as it stands when the run is logged**, even if its spacing was changed. Another run, a
  void or a change of spacing can move a window after you've read it. It's also for a run that's
  accepted, so not for one with a reading over twice the rating.
- An entry is `overdue` exactly when a period has been missed in the wait for its test.
- An entry is `disputed` exactly when it's for a regular test, and the last run that met that test
  and isn't voided is disputed. That the window is spaced from that same run is only tested.

### Only checked or tested

These are only checked on every write, which is refused if it breaks one: only an administrator sets
up, changes spacing, retires, voids or disputes, an inspector changes no records, only the latest run
is voided, and the quotas.

The rest isn't proved, and is at most tested. That includes:
- Montana's dates and midnights, which the proofs above rely on.
- Reading a request: that what's saved is what was sent, which terms are accepted, accepting a fair
  run, refusing overlaps, and what a refusal says.
- That a history shows every period that was met or is pending, each period once and in order, its
  weak tests, and who logged each run and when.
- The order of the windows, whether one is `open` or `not_yet_open`, `minutes_held`, the reason that's
  given when a run doesn't count, the results and marks that are shown on a run, and how changes of
  spacing are shown.
- That a fair void is accepted, such as one on the run's own day, or of a run that was logged after a
  change of spacing.
- Signing in, and who may read the records or manage accounts.
- Surviving crashes, disk faults and requests at the same time.
