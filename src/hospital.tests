// Helpers for the tests that run the real server on a simulated network, disk and clock. Each such
// test starts at 2 a.m. in Montana on 2027-03-01.
import json
import time
import server/scenarios { Reply, TestClient, anonymous, as_user, checkpoint, move_clock }
import ./load { Hundredths }
import ./main
import ./sample_terms { SentTerms, monthly, yearly }

pub fn with_server(scene: fn()) {
  scenarios.run(main.main, settings: ["ADMIN_NAME=ada", "ADMIN_PASSWORD=ada password"], scene)
}

pub fn log_in(name: Str) -> TestClient {
  as_user(name)
    .with_login(anonymous().post("/login", "name={name}&password={name}+password", :form))
}

// Has the administrator add a person, and returns their id.
pub fn add_person(ada: TestClient, name: Str, role: Str) -> Text {
  person = json.object().put("name", name).put("password", "{name} password").put("role", role)
  ada.post("/people", person.finish()).text_at("id")
}

pub fn hire(ada: TestClient, name: Str, role: Str) -> TestClient {
  _ = add_person(ada, name, role)
  log_in(name)
}

// The date `n` days after 2027-11-08. Montana's clocks then stay on standard time for four months.
pub fn day(n: Int) -> Text {
  zero = time.parse("2027-11-08T12:00:00Z") else panic("that's a time")
  "{time.date(zero + 24h * n)}"
}

// A time of day, such as "10:00:00", on `day(n)`.
pub fn at(n: Int, clock: Str) -> Text { "{day(n)}T{clock}-07:00" }

// Readings on `day(n)`, from pairs of a time, such as "10:00", and a load.
pub fn on_day(n: Int, loads: [(Str, Hundredths)]) -> List<(Text, Hundredths)> {
  loads.map(((clock, kw)) => (at(n, "{clock}:00"), kw))
}

// An administrator, a worker, and the path of a 500 kW generator.
pub data Hospital { ada: TestClient, walt: TestClient, generator: Text }

pub fn Hospital.new() -> Hospital {
  ada = log_in("ada")
  id = ada.post("/equipment", `{"name":"North","rated_kw":500}`).text_at("id")
  Hospital { ada, walt: hire(ada, "walt", "worker"), generator: "/equipment/{id}" }
}

// Moves the clock to this date, in the evening unless a time is given, and renews the sessions.
pub fn Hospital.go_to(edit self, date: Str, clock: Str = "22:00:00") {
  moment = time.parse("{date}T{clock}-07:00") else panic("that's a date")
  move_clock(moment - Moment.from_ms(checkpoint().at))
  @ada = log_in("ada")
  @walt = log_in("walt")
}

data NewRequirement is json.Json { name: Text, terms: SentTerms, last_done_on: Text? }

pub fn requirement_json(name: Str, terms: SentTerms, last_done_on: Str?) -> Text {
  json.encode(NewRequirement { name, terms, last_done_on })
}

// Returns the new requirement's path.
pub fn Hospital.add_requirement(self, name: Str, terms: SentTerms, last_done_on: Str) -> Text {
  added = @ada.post("{@generator}/requirements", requirement_json(name, terms, last_done_on))
  "/requirements/{added.text_at("id")}"
}

// Moves to `day(0)`, and adds a requirement that was last done that day.
pub fn Hospital.add_monthly(edit self, terms: SentTerms = monthly) -> Text {
  @go_to(day(0))
  @add_requirement("Monthly", terms, day(0))
}

// Moves to `day(today)`, and adds a yearly load bank test whose window is `day(0)` to `day(65)`.
pub fn Hospital.add_load_bank(edit self, today: Int, terms: SentTerms = yearly) -> Text {
  @go_to(day(today))
  @add_requirement("Load bank", terms, day(-300))
}

// Has the administrator retire a requirement, given its path.
pub fn Hospital.retire(self, requirement: Str) -> Reply {
  @ada.post("{requirement}/retire", `{"reason":"The code has changed."}`)
}

pub fn spacing_json(min_days: Int, max_days: Int, reason: Str = "New policy") -> Text {
  json.object().put("min_days", min_days).put("max_days", max_days).put("reason", reason).finish()
}

// Has the administrator change a requirement's spacing, given its path.
pub fn Hospital.respace(self, requirement: Str, min_days: Int, max_days: Int) -> Reply {
  @ada.post("{requirement}/spacing", spacing_json(min_days, max_days))
}

// This is wider than the server's own type, so that a test can send what has to be refused.
data Sample is json.Json { at: Text, kw: Hundredths }

// Has the worker log a run, from pairs of a time and a load.
pub fn Hospital.log_readings(self, kind: Str, readings: [(Text, Hundredths)]) -> Reply {
  samples = readings.map(((at, kw)) => Sample { at, kw })
  @walt.post("{@generator}/runs", json.object().put("kind", kind).put("readings", samples).finish())
}

// The same for a run at a steady load, which began at 10 a.m. Mountain Standard Time.
pub fn Hospital.log(self, kind: Str, date: Str, minutes: Int, kw: Hundredths) -> Reply {
  began = time.parse("{date}T10:00:00-07:00") else panic("that's a date")
  @log_readings(kind, [(time.format(began), kw), (time.format(began + 1m * minutes), kw)])
}

// Moves to `day(n)`, and logs a test of 30 minutes on it.
pub fn Hospital.test_on(edit self, n: Int, kw: Hundredths = 200) -> Reply {
  @go_to(day(n))
  @log("test", day(n), 30, kw)
}

// Has the administrator dispute a run, given the reply to logging it.
pub fn Hospital.dispute(self, run: Reply) -> Reply {
  @ada.post("/runs/{run.text_at("id")}/dispute", `{"reason":"It was the other generator."}`)
}

// Has the administrator void a run, given the reply to logging it.
pub fn Hospital.void(self, run: Reply) -> Reply {
  @ada.post("/runs/{run.text_at("id")}/void", `{"reason":"A reading was mistyped."}`)
}

// Sums up a list in a reply, with a line of these fields for each item.
pub fn lines(reply: Reply, list: Str, fields: [Str]) -> List<Text> {
  List.filled_by(reply.int_at("{list}.size"), i => {
    fields.map(field => reply.text_at("{list}.{i}.{field}")).join(" ")
  })
}

pub fn verdicts(run: Reply) -> List<Text> { lines(run, "results", ["requirement", "verdict"]) }

pub fn stepped_results(run: Reply) -> List<Text> {
  lines(run, "results", ["verdict", "steps_held", "minutes_held"])
}

pub fn Hospital.windows(self) -> List<Text> {
  lines(@walt.get("/windows"), "windows", ["requirement", "status", "opens", "due"])
}

pub fn Hospital.disputed_windows(self) -> List<Text> {
  lines(@walt.get("/windows"), "windows", ["requirement", "test", "disputed"])
}

pub fn Hospital.periods(self, requirement: Str, list: Str = "periods") -> List<Text> {
  lines(@walt.get("{requirement}/history"), list, ["opens", "due", "outcome"])
}

// A history's `missed`, `logged_late` and `disputed`.
pub fn Hospital.totals(self, requirement: Str) -> List<Int> {
  history = @walt.get("{requirement}/history")
  [history.int_at("missed"), history.int_at("logged_late"), history.int_at("disputed")]
}

pub fn window(status: Str, opens: Int, due: Int) -> Text {
  "Monthly {status} {day(opens)} {day(due)}"
}

pub fn period(opens: Int, due: Int, outcome: Str) -> Text { "{day(opens)} {day(due)} {outcome}" }

pub fn refusal(reply: Reply) -> Text { "{reply.status()} {reply.text_at("error")}" }
