# Generator Test Windows

An HTTP service that keeps a small hospital's generator tests within their minimum and maximum
spacing. An administrator enters the requirements, and the worker logs each run's load readings,
including real outages. The service decides which requirements each run met, and adds a heavier test
after too many weak ones. The worker gets the next windows, and inspectors get the history. NOTES.md
has the rules.

## Running it

    stet build
    ADMIN_NAME=ada ADMIN_PASSWORD='a long password' tmp/main

That adds the first administrator, listens on 127.0.0.1:8080 (`HOST`, `PORT`) and saves to data/
(`DATA`). This session, in bash with GNU date, sets up a monthly test and logs an outage that meets it:

    field() { python3 -c "import json, sys; print(json.load(sys.stdin)['$1'])"; }
    token=$(curl -s 127.0.0.1:8080/login --json '{"name": "ada", "password": "a long password"}' | field token)
    api() { curl -s -H "Authorization: Bearer $token" "127.0.0.1:8080$1" ${2:+--json "$2"}; echo; }

    api /people '{"name": "walt", "password": "change this soon", "role": "worker"}'
    north=$(api /equipment '{"name": "North generator", "rated_kw": 500}' | field id)
    monthly=$(api /equipment/$north/requirements '{
      "name": "Monthly", "last_done_on": "'$(date -I -d '25 days ago')'",
      "terms": {"min_days": 20, "max_days": 40, "minutes": 30, "load_percent": 30,
        "heavier_test": {"after_weak_tests": 3, "within_days": 30, "minutes": 90, "load_percent": 50}}
    }' | field id)

    api /equipment/$north/runs '{"kind": "outage", "note": "Ice storm", "readings": [
      {"at": "'$(date -Iseconds -d '60 minutes ago')'", "kw": 210},
      {"at": "'$(date -Iseconds -d '40 minutes ago')'", "kw": 185.5},
      {"at": "'$(date -Iseconds -d '20 minutes ago')'", "kw": 190}]}'
    api /windows
    api /requirements/$monthly/history

## Routes

The roles are `inspector`, `worker` and `administrator`, and each may do all that the one before it
may. A write that repeats an `Idempotency-Key` header isn't done twice.

| Route | Role | What it does |
|-|-|-|
| `POST /login` | anyone | Takes `name` and `password`, and returns a `token` |
| `POST /logout`, `POST /password` | inspector | The second takes `old_password` and `new_password` |
| `GET /windows` | inspector | Each test's next window, minutes and load, most urgent first |
| `GET /requirements/:id/history` | inspector | Every period, whether it was met or missed, and its evidence |
| `GET /equipment`, `GET /equipment/:id/requirements` | inspector | What has been set up |
| `GET /equipment/:id/runs` | inspector | Runs and their verdicts, last logged first. Pass `next` as `?from=` for more |
| `GET /runs/:id` | inspector | One run, with its readings |
| `POST /equipment/:id/runs` | worker | Logs a `test` or an `outage`, and returns a verdict for each requirement |
| `POST /runs/:id/void` | administrator | Takes back the equipment's latest run, for a `reason` |
| `POST /runs/:id/dispute` | administrator | Marks a run of any age as `disputed`, for a `reason` |
| `POST /equipment`, `POST /equipment/:id/requirements` | administrator | Sets up equipment and its tests |
| `POST /requirements/:id/retire` | administrator | Ends a requirement, for a `reason` |
| `GET /people`, `POST /people`, `DELETE /people/:id` | administrator | Manages accounts |

| A requirement's `terms` | Meaning |
|-|-|
| `min_days`, `max_days` | The window opens and is due this many days after the last test that counted |
| `minutes`, `load_percent` | The unbroken running time, and the load as a share of `rated_kw`. It may be 0 |
| `max_reading_gap_minutes` | Optional. Readings that are further apart break the running time. It can't lift the limit of 24 hours, below |
| `counts_outages` | Whether a real outage may count. It's true unless you set it |
| `heavier_test` | Optional. After `after_weak_tests` weak tests in a row, a run of its `minutes` and `load_percent` is due in `within_days`. A weak test holds `weak_from_percent` (1 unless you set it) for the regular minutes, but not the regular load. It adds to the count only if its day is at least `min_days`, and at least one day, from that of each weak test in the count |

A verdict is `met`, or else `weak`, `too_soon`, `too_short`, `load_not_held`,
`readings_too_far_apart`, `outage_not_accepted`, or `before_period` for a run that's dated before
the period now being waited on. A period is `met`, `logged_late`, `disputed`, `missed`, `pending` or
`retired`.

## Mistakes

A test or an outage is refused with 400 `reading_gap` if two neighboring readings are more than 24
hours apart, whatever the terms say. The message has both times, in UTC, and nothing is saved. That
catches most mistyped dates, but a wrong hour, or the same wrong date on every reading, can't be
noticed. Log an outage with a longer gap in parts, oldest first.

Only an equipment's latest run can be voided, and not if that would take a miss off the record
(409 `erases_miss`). Dispute such a run instead. That changes no verdict, window, miss or count of
weak tests. In a history, each period that the run met keeps its evidence and is `disputed`. The
field `disputed` counts those, and `disputed_run_ids` lists the disputed runs that were judged for
the requirement and aren't voided. An entry of `GET /windows` has `disputed` true if it's a regular
test whose window is spaced from a disputed run.

To get the true window back, retire the requirement and add it again, with the date of its last real
test as `last_done_on`.

## What's proved, and what isn't

These are proved of the code that judges one run for one requirement, whenever it gives an answer:
- A run counts exactly when its readings held the required load for enough unbroken minutes, in or
  after the window, and it isn't an outage that the requirement rules out. Its evidence is the
  earliest such stretch, to its end, and it's dated as NOTES.md says.
- A run that doesn't count, such as one that's too soon, leaves the window as it was. One that
  counts sets the next window by the required spacing, and makes the misses before it final.
- If a run's load comes back on a later day, in or after that next window, it counts again by the
  same rules. A run never leaves a test owing that its later days show to have been done.
- A run that's logged late takes at most one miss off the regular test's count each time that it
  counts. It only takes more if it held the load on over deadlines, and then one for each deadline.
- A weak test is counted exactly when it's properly spaced from each one in the count, and no
  heavier test is owed already. A closer one changes nothing, and a good test starts the count
  again. The one that's too many adds the heavier test, which opens on the day of the latest in the
  count. No later run clears that, or moves its deadline, without meeting it. That any three
  properly spaced ones are enough, under a limit of three and logged in order, is only tested.
- Undoing a run puts the window, the weak tests and the heavier test back as they were, except that
  the misses that it made final stay so.

These are proved of the saved data, for every route, including any that's added later:
- A new run is judged for each requirement in force on its equipment, by that equipment's rating and
  that requirement's terms, and what's saved is that judgment. Each reading has the day that the
  calendar gives for its time, and is at most 24 hours after the one before, so no new run counts
  across a longer gap.
- What a requirement is waiting for changes only by such a judgment, or by undoing a voided run.
  So disputing moves no window, and changes no count of weak tests.
- Equipment, terms, runs, readings and verdicts are never edited or deleted. A run can only be
  marked as disputed or voided, and a requirement as retired. No mark is removed or reworded.
- **A missed period stays on record.** Once a later run has counted, nothing removes it. Until then,
  neither time passing, nor voiding, nor disputing, nor retiring, nor any run that follows it does.
  Only logging a run that counts, and that has a reading from no later than the period's last day,
  can. Setting the server's clock back can hide a miss that isn't final.

The first three are also checked on every write. The last assumes that this service saved all of
the data, and all four take the store's word for how its tables work.

These are proved of what people are shown, up to where it's turned into JSON:
- The history shows as missed just the periods that are on record, and `missed` counts those that it
  shows. A period is only shown as met by a run that counted for it and isn't voided, with that
  run's evidence. It's `disputed` exactly when that run is, and otherwise `logged_late` exactly when
  the run was logged after it was due. So a disputed run is never shown as good evidence.
- `disputed` counts the periods that are shown as disputed, and `disputed_run_ids` has just the
  disputed runs that were judged for the requirement and aren't voided.
- The list of windows has every test that's owed. If a test follows an entry's days, minutes, load
  and gap between readings, and is the next run to be accepted, it counts, and no miss is added
  before it.
- An entry is `disputed` exactly when it's for a regular test, and the last run that met that test
  and isn't voided is disputed. That the window is spaced from that same run is only tested.

These are only checked on every write, which is refused if it breaks one: only an administrator sets
up, retires, voids or disputes, an inspector changes no records, only the latest run is voided, and
the quotas.

The rest is only tested. That includes Montana's dates and midnights, which the proofs above rely on,
that the history lists each period once and in order, its weak tests, the order and status of the
windows, `minutes_held`, the reason that's given when a run doesn't count, accepting a fair run and
refusing overlaps, what a refusal says, the marks that are shown on a run, signing in, and surviving
crashes, disk faults and requests at the same time.
