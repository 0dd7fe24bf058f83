// The routes for logging runs and reading them back.
import error
import json { Json }
import server/http { Created, Reply, Request, Response }
import server/verbs { Verbs }
import ./calendar
import ./checking { Kind, Verdict }
import ./load { Kilowatts, Reading, Readings }
import ./logbook
import ./roles { Administrator, Reader, Worker }
import ./signatures { SignatureView, Why, WithdrawalView, signature_view, withdrawal_view }
import ./state { database, Note, Run, Signature, State, Withdrawal }
import ./terms { Test }

// A reading each minute for two weeks.
const max_readings = 20_161

pub fn add_routes(edit router: http.Router<Text>) {
  router.read("GET /equipment/:id/runs", list)
  router.read("GET /runs/:id", show)
  router.write("POST /runs/:id/void", void)
  router.write("POST /runs/:id/dispute", dispute)
  router.with(http.Options { max_body: 4 << 20, cpu: 1s }, group => {
    group.write("POST /equipment/:id/runs", log_run)
  })
}

data Sample is Json { at: Moment, kw: Kilowatts }
type Samples = List<Sample> where 2 <= it.size <= max_readings, "must have 2 to 20,161 readings"

data ResultView is Json {
  requirement_id: Text,
  requirement: Text,
  test: Test,
  verdict: Verdict,
  minutes_held: Int,
  steps_held: Size?,
  adds_heavier_test: Bool,
}

data RunView is Json {
  id: Text,
  equipment_id: Text,
  kind: Kind,
  note: Text,
  started: Moment,
  ended: Moment,
  logged: SignatureView,
  voided: WithdrawalView?,
  disputed: WithdrawalView?,
  results: List<ResultView>,
  readings: List<Sample>? = none,
}

fn view(state: State, id: Str, run: Run) -> RunView {
  var results = List<ResultView>()
  for (requirement_id, requirement) in state.requirements_of(run.equipment) {
    // A requirement has no finding for the runs that were logged before it was added, or
    // after it was retired.
    finding = state.findings.get((requirement_id, id)) else continue
    for which in Test.all {
      checked = finding.check_of(which) else continue
      results.push(ResultView {
        requirement_id,
        requirement: requirement.name,
        test: which,
        verdict: checked.verdict,
        minutes_held: checked.longest_minutes,
        steps_held: checked.steps_held,
        adds_heavier_test: finding.adds_heavier_test,
      })
    }
  }

  RunView {
    id,
    equipment_id: run.equipment,
    kind: run.kind,
    note: run.note,
    started: run.started,
    ended: run.ended,
    logged: signature_view(run.logged),
    voided: run.voided.map(withdrawal_view),
    disputed: run.disputed.map(withdrawal_view),
    results,
  }
}

data NewRun is Json { kind: Kind, readings: Samples, note: Note = "" }

fn log_run(worker: Worker, request: Request, id: Str, new: NewRun) -> Response {
  database.write(request, worker.caller, (state, tx) => {
    readings = in_order(new.readings)
    run_id = tx.new_id()
    logbook.enter(edit state, run_id, id, new.kind, new.note, readings, Signature.of(tx))
    Created(view(state, run_id, state.run(run_id))).respond()
  })
}

// Readings out of order are refused and not sorted, since they usually mean a mistyped time.
fn in_order(samples: Samples) -> Readings {
  // The readings are the ones that were sent, and each has the date of its own time.
  claim if succeeds {
    result.items.size == samples.size and every i, reading in result.items {
      reading.at == samples[i].at
        and reading.kw == samples[i].kw
        and reading.day == calendar.day_of(reading.at)
    }
  }

  claim succeeds == every i in 1..samples.size { samples[i - 1].at < samples[i].at }

  items =
    samples.map(sample => Reading { at: sample.at, day: calendar.day_of(sample.at), kw: sample.kw })
  error.check(
    every i in 1..items.size { items[i - 1].at < items[i].at },
    "each reading must be later than the one before",
    code: "out_of_order",
  )

  Readings { items }
}

fn void(caller: Administrator, request: Request, id: Str, why: Why) -> Response {
  database.write(request, caller, (state, tx) => {
    logbook.void(edit state, id, Withdrawal { reason: why.reason, signature: Signature.of(tx) })
    http.json_of(200, view(state, id, state.run(id)))
  })
}

fn dispute(caller: Administrator, request: Request, id: Str, why: Why) -> Response {
  database.write(request, caller, (state, tx) => {
    logbook.dispute(edit state, id, Withdrawal { reason: why.reason, signature: Signature.of(tx) })
    http.json_of(200, view(state, id, state.run(id)))
  })
}

type PageSize = Int where 1 <= it <= 200
data Wanted is http.Query { from: Text = "", limit: PageSize = 50 }

data RunList { runs: List<RunView>, next: Text? }
RunList is Json { writes_null = true }

// The run that was logged last comes first.
fn list(_: Reader, request: Request, id: Str, wanted: Wanted) -> RunList {
  database.read(request, state => {
    _ = error.found(state.equipment.get(id))
    rows = state.runs.all_with_key(it => it.equipment, id).reversed()
    page = rows.page(wanted.from, wanted.limit, (run_id, run) => view(state, run_id, run))
    RunList { runs: page.items, next: page.next }
  })
}

fn show(_: Reader, request: Request, id: Str) -> RunView {
  database.read(request, state => {
    run = error.found(state.runs.get(id))
    readings = state.readings.get(id) else panic("a run is saved with its readings")
    samples = readings.items.map(reading => Sample { at: reading.at, kw: reading.kw })
    RunView { ..view(state, id, run), readings: samples }
  })
}
