// Checks the built server, for what a simulation can't show: real sockets, files and sizes.
import exec
import json { Json }
import settings
import time
import unix
import web

data Login is Json { name: Text, password: Text }
data LoggedIn is Json { token: Text }
data Added is Json { id: Text }
type Kilowatts = Decimal(2)

data Sample is Json { at: Moment, kw: Kilowatts }
data NewRun is Json { kind: Text, readings: List<Sample> }
data Step is Json { minutes: Int, load_percent: Int }
data Result is Json { verdict: Text }
data Run is Json { id: Text, results: List<Result>, readings: List<Sample> = [] }
data Window is Json { status: Text, disputed: Bool }
data Windows is Json { windows: List<Window> }
data History is Json { missed: Int, logged_late: Int, disputed_run_ids: List<Text> }
data NewSpacing is Json { min_days: Int, max_days: Int, reason: Text }
data Requirement is Json { spacing_changes: List<NewSpacing> }

const most_requirements = 100
const most_readings = 20_161

const administrator = Login { name: "ada", password: "a long password" }

// Starts the server, and waits until it says that it's ready.
fn start() -> exec.Child {
  program = settings.program("PROGRAM") else panic("PROGRAM isn't set")
  options = exec.Start {
    output: :pipe,
    error: :inherit,
    overrides: exec.any_environment(),
    settings: [
      exec.EnvVar { name: "ADMIN_NAME", value: "ada" },
      exec.EnvVar { name: "ADMIN_PASSWORD", value: "a long password" },
    ],
  }

  :started(server) = exec.start(program, options) else panic("the server didn't start")
  if Exec.stream(server, :output)?.next() is none { panic("the server didn't start") }
  server
}

// A daily test that was last done nearly ten years ago, which gives the longest history.
fn neglected_requirement() -> Text {
  last_done = time.date(Clock.now() - 24h * 3_650)
  """
    \{"name":"Daily","last_done_on":"{last_done}",
    "terms":\{"min_days":1,"max_days":1,"minutes":30,"load_percent":30}}
    """
}

// Two weeks that end now, with a reading each minute. The load is full, but for the minutes at
// which it dips.
fn longest_outage(dips_at: fn(Int) -> Bool) -> NewRun {
  ended = Clock.now().round_down(1s)
  readings = List.filled_by(most_readings, i => {
    Sample { at: ended - 1m * (most_readings - 1 - i), kw: if dips_at(i) { 0 } else { 500 } }
  })

  NewRun { kind: "outage", readings }
}

fn six_steps(minutes: Int) -> Text {
  json.encode(List.filled_by(6, i => Step { minutes, load_percent: 20 + 10 * i }))
}

// A daily test of six minutes, whose heavier test takes twelve.
fn stepped_requirement() -> Text {
  last_done = time.date(Clock.now() - 24h * 30)
  """
    \{"name":"Stepped","last_done_on":"{last_done}",
    "terms":\{"min_days":1,"max_days":1,"steps":{six_steps(1)},"max_reading_gap_minutes":10,
    "heavier_test":\{"after_weak_tests":1,"within_days":1,"steps":{six_steps(2)}}}}
    """
}

// Logs the outage for a new generator that owes both tests of the most stepped requirements.
fn check_steps(api: web.Client, outage: NewRun, verdict: Str) {
  south = api.post_json<Added>("/equipment", `{"name":"South","rated_kw":500}`)
  for _ in 0..most_requirements {
    _ = api.post_json<Added>("/equipment/{south.id}/requirements", stepped_requirement())
  }

  began = Clock.now().round_down(1s) - 24h * 20
  weak = NewRun {
    kind: "test",
    readings: [Sample { at: began, kw: 50 }, Sample { at: began + 6m, kw: 50 }],
  }

  _ = api.post_json<Run>("/equipment/{south.id}/runs", json.encode(weak))
  run = api.post_json<Run>("/equipment/{south.id}/runs", json.encode(outage))
  if run.results.count(result => result.verdict == verdict) != 2 * most_requirements {
    panic("a stepped test has the wrong verdict")
  }
}

// Gives the longest spacing, for the longest reason, to the requirement with the most misses, once
// a test has counted for it.
fn check_spacing(api: web.Client) {
  east = api.post_json<Added>("/equipment", `{"name":"East","rated_kw":500}`)
  added = api.post_json<Added>("/equipment/{east.id}/requirements", neglected_requirement())
  ended = Clock.now().round_down(1s)
  good = NewRun {
    kind: "test",
    readings: [Sample { at: ended - 30m, kw: 500 }, Sample { at: ended, kw: 500 }],
  }

  _ = api.post_json<Run>("/equipment/{east.id}/runs", json.encode(good))
  spacing = NewSpacing { min_days: 3_660, max_days: 3_660, reason: "x".repeat(2_000) }
  changed = api.post_json<Requirement>("/requirements/{added.id}/spacing", json.encode(spacing))
  if changed.spacing_changes != [spacing] { panic("the change isn't listed") }

  // The test's date in Montana may be a day behind the one that `last_done_on` was counted back
  // from.
  missed = api.get_json<History>("/requirements/{added.id}/history").missed
  if not (3_648 <= missed <= 3_649) { panic("{missed} misses were kept") }
}

// Voids the outage at once, for a new generator whose requirements all have the most misses.
fn check_voiding(api: web.Client, outage: NewRun) {
  west = api.post_json<Added>("/equipment", `{"name":"West","rated_kw":250}`)
  added = List.filled_by(most_requirements, _ => {
    api.post_json<Added>("/equipment/{west.id}/requirements", neglected_requirement())
  })

  path: Url = "/requirements/{added[0].id}/history"
  before = api.get_json<History>(path)
  run = api.post_json<Run>("/equipment/{west.id}/runs", json.encode(outage))
  if api.get_json<History>(path).logged_late == 0 { panic("no period was logged late") }

  _ = api.post_json<Run>("/runs/{run.id}/void", `{"reason":"It was the other generator."}`)
  after = api.get_json<History>(path)
  if after.logged_late != 0 or after.missed < before.missed { panic("the run left a trace") }
}

fn main() {
  url = settings.url("URL") else panic("URL isn't set")
  var api = web.Client { site: web.site(url) }, server = start()
  token = api.post_json<LoggedIn>("/login", json.encode(administrator)).token
  api.auth = web.bearer_from_secret(copy token, url)
  north = api.post_json<Added>("/equipment", `{"name":"North","rated_kw":500}`)
  requirements = List.filled_by(most_requirements, _ => {
    api.post_json<Added>("/equipment/{north.id}/requirements", neglected_requirement())
  })

  // With a dip twice a day, the run meets each daily period separately, which is the most work.
  outage = longest_outage(minute => minute % 720 == 360)
  run = api.post_json<Run>("/equipment/{north.id}/runs", json.encode(outage))
  if run.results.count(result => result.verdict == "met") != most_requirements {
    panic("the outage didn't meet every requirement")
  }

  _ = api.post_json<Run>("/runs/{run.id}/dispute", `{"reason":"It was the other generator."}`)

  // It's all really on the disk.
  _ = exec.stop(server, :kill, 0s)
  server = start()
  if api.get_json<Run>("/runs/{run.id}").readings != outage.readings { panic("the run is lost") }
  windows = api.get_json<Windows>("/windows").windows
  if windows.count(window => window.status != "overdue") != most_requirements {
    panic("the windows didn't move")
  }

  if not windows.all(window => window.disputed) { panic("a window isn't disputed") }

  history = api.get_json<History>("/requirements/{requirements[0].id}/history")
  if history.disputed_run_ids != [run.id] { panic("the dispute is lost") }

  // All but the outage's two weeks were missed. The time of day decides the exact count.
  if not (3_633 <= history.missed <= 3_636) { panic("{history.missed} periods were missed") }

  check_voiding(api, outage)
  check_spacing(api)
  check_steps(api, outage, "met")

  // These dips come just too often for the last steps, so each search goes to the run's end.
  check_steps(api, longest_outage(minute => minute % 6 == 0), "load_not_held")

  // On Windows, :term is a kill.
  stopped = exec.stop(server, :term, 10s)
  if stopped is not :exited(0) and Process.system() is not :windows {
    panic("the server didn't stop cleanly")
  }
}
