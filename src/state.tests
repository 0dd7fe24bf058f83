// These tests break each rule in `State.rules` on purpose. The routes never do, so nothing else
// would notice if a rule were weakened or removed.
import ./checking { Trial }
import ./cycle { Cycle }
import ./judging
import ./load { Kilowatts, Reading }
import ./logbook

const generator = Equipment { name: "North", rated_kw: 500 }
const signature = Signature { member: "1", name: "ann", at: Moment.epoch() }
const withdrawal = Withdrawal { reason: "a mistake", signature }
const monthly_terms = Terms { min_days: 20, max_days: 40, minutes: 30, load_percent: 30 }

const monthly = Requirement {
  equipment: "north",
  name: "Monthly",
  terms: monthly_terms,
  last_done: 0,
  added: signature,
  standing: Standing.first(monthly_terms, 0, 0),
}

const readings = Readings {
  items: [0m, 30m].map(after => Reading { at: Moment.epoch() + after, day: 0, kw: 200 }),
}

const run = Run {
  equipment: "north",
  kind: :test,
  note: "",
  started: readings.first().at,
  ended: readings.last().at,
  logged: signature,
}

const trial = Trial { kind: :test, rated_kw: 500, readings }
const finding = judging.judge(trial, monthly_terms, monthly.standing).finding

fn sample_state() -> State {
  var state = State {}
  state.equipment.insert("north", generator)
  state.requirements.insert("monthly", monthly)
  state.requirements.insert("retired", Requirement { ..monthly, retired: withdrawal })
  state.runs.insert("first", run)
  state.runs.insert("voided", Run { ..run, voided: withdrawal })
  state.readings.insert("first", readings)
  state.findings.insert(("monthly", "first"), finding)
  state
}

// Returns the first rule that's broken if someone in this role makes this edit, at this time.
fn broken_rule(before: State, role: Role, now: Moment, make_edit: fn(edit State)) -> Text? {
  var after = copy before, tx = saved_state.fake_tx("ann", now, role.rank)
  make_edit(edit after)
  saved_state.run_rules(before, after, edit tx)
  tx.broken_rule.map(rule => "{rule.text()}")
}

// Returns whether the rules let someone in this role make this edit to the sample state.
fn is_allowed(role: Role, make_edit: fn(edit State)) -> Bool {
  broken_rule(sample_state(), role, signature.at, make_edit) is none
}

// This is in the monthly test's window.
const logged = Signature { ..signature, at: calendar.start_of(26) }

fn readings_at(kw: Kilowatts) -> Readings {
  Readings {
    items: [0m, 30m].map(after => Reading { at: calendar.start_of(25) + after, day: 25, kw }),
  }
}

// Logs a run that meets the monthly test, as the route would.
fn log_second(edit state: State) {
  logbook.enter(edit state, "second", "north", :test, "", readings_at(200), logged) catch e {
    panic("the run is a fair one: {e}")
  }
}

test "only an administrator adds equipment" {
  role = each(Role.all)
  expect is_allowed(role, state => state.equipment.insert("south", generator))
    == (role is :administrator)
}

test "equipment is never changed or removed" {
  derated = Equipment { ..generator, rated_kw: 100 }
  expect not is_allowed(:administrator, state => state.equipment.put("north", derated))
  expect not is_allowed(:administrator, state => state.equipment.remove("north"))
}

test "there are at most 200 pieces of equipment" {
  total = each(200, 201)
  is_saved = is_allowed(:administrator, state => {
    for i in 1..total { state.equipment.insert("{i}", generator) }
  })

  expect is_saved == (total == 200)
}

test "only an administrator adds a requirement" {
  role = each(Role.all)
  expect is_allowed(role, state => state.requirements.insert("other", monthly))
    == (role is :administrator)
}

test "a requirement is never removed, and its terms only change by a listed spacing" {
  easier = Requirement { ..monthly, terms: Terms { ..monthly_terms, max_days: 400 } }
  expect not is_allowed(:administrator, state => state.requirements.put("monthly", easier))
  expect not is_allowed(:administrator, state => state.requirements.remove("monthly"))

  broken = broken_by_respacing(state => {
    _ = state.requirements.update("monthly", row => {
      row.terms = Terms { ..row.terms, minutes: 1 }
    })
  })

  expect broken == "a requirement's other terms are never changed or removed"
}

test "a piece of equipment has at most 100 requirements" {
  total = each(100, 101)
  is_saved = is_allowed(:administrator, state => {
    for i in 2..total { state.requirements.insert("{i}", monthly) }
  })

  expect is_saved == (total == 100)
}

test "what was logged and decided is never rewritten" {
  expect not is_allowed(:administrator, state => state.runs.put("first", Run { ..run, note: "a" }))
  expect not is_allowed(:administrator, state => state.runs.remove("first"))
  expect not is_allowed(:administrator, state => state.readings.remove("first"))
  expect not is_allowed(:administrator, state => state.findings.remove(("monthly", "first")))
}

test "an inspector changes no records" {
  role = each(Role.inspector, Role.worker)
  moved = Requirement { ..monthly, standing: Standing.first(monthly_terms, 5, 5) }
  (before, now) = (sample_state(), logged.at)
  broken = [
    broken_rule(before, role, now, state => state.requirements.put("monthly", moved)),
    broken_rule(before, role, now, state => state.runs.insert("second", run)),
    broken_rule(before, role, now, state => state.readings.insert("second", readings)),
    broken_rule(before, role, now, state => state.findings.insert(("monthly", "second"), finding)),
  ]

  expect broken.all(rule => (rule == "an inspector changes no records") == (role is :inspector))
  expect (broken_rule(before, role, now, log_second) is none) == (role is :worker)
}

test "a piece of equipment has at most 20,000 runs" {
  total = each(20_000, 20_001)
  var before = sample_state()
  for i in 3..total { before.runs.insert("{i}", run) }
  expect (broken_rule(before, :worker, logged.at, log_second) is none) == (total == 20_000)
}

// Returns the first rule that's broken if a fair run is logged, and then tampered with.
fn broken_by(tamper: fn(edit State)) -> Text? {
  broken_rule(sample_state(), :administrator, logged.at, state => {
    log_second(edit state)
    tamper(edit state)
  })
}

test "a reading has the date of its own time" {
  var items = readings_at(200).items
  items[1].day = each(24, 26)
  expect broken_by(state => state.readings.put("second", Readings { items }))
    == "a reading has the date of its own time"
}

test "a new run has a reading every 24 hours" {
  earlier = Reading { at: calendar.start_of(24) - 1ms, day: 23, kw: 200 }
  items = [earlier] + readings_at(200).items
  expect broken_by(state => state.readings.put("second", Readings { items }))
    == "a new run has a reading every 24 hours"
}

test "a new run has no reading over twice the rating" {
  var items = readings_at(200).items
  items[each(0, 1)].kw = 1_000.01
  expect broken_by(state => state.readings.put("second", Readings { items }))
    == "a new run has no reading over twice the rating"
}

test "a run is saved in full" {
  broken = [
    broken_by(state => state.readings.remove("second")),
    broken_by(state => state.findings.remove(("monthly", "second"))),
    broken_by(state => _ = state.runs.update("second", row => { row.logged.at = row.ended })),
    broken_by(state => _ = state.runs.update("second", row => { row.started -= 1m })),
    broken_by(state => _ = state.runs.update("second", row => { row.ended += 1m })),
    broken_by(state => _ = state.runs.update("second", row => { row.voided = withdrawal })),
    broken_by(state => _ = state.runs.update("second", row => { row.disputed = withdrawal })),
  ]

  expect broken.all(rule => rule == "a run is saved in full")
}

test "what's saved for a run is what was judged" {
  broken = [
    broken_by(state => state.readings.put("second", readings_at(149))),
    broken_by(state => state.findings.put(("monthly", "second"), finding)),
    broken_by(state => state.requirements.put("monthly", monthly)),
    broken_by(state => state.findings.insert(("retired", "second"), finding)),
    broken_by(state => state.findings.insert(("monthly", "voided"), finding)),
  ]

  expect broken.all(rule => rule == "what's saved for a run is what was judged")
}

test "only an administrator retires a requirement, and nobody brings one back" {
  role = each(Role.all)
  retired = Requirement { ..monthly, retired: withdrawal }
  expect is_allowed(role, state => state.requirements.put("monthly", retired))
    == (role is :administrator)

  expect not is_allowed(role, state => state.requirements.put("retired", monthly))
}

test "only an administrator voids a run, and nobody brings one back" {
  role = each(Role.all)
  expect is_allowed(role, state => state.runs.put("first", Run { ..run, voided: withdrawal }))
    == (role is :administrator)

  expect not is_allowed(role, state => state.runs.put("voided", run))
}

test "only an administrator disputes a run, and not one that's voided" {
  role = each(Role.all)
  disputed = Run { ..run, disputed: withdrawal }
  expect is_allowed(role, state => state.runs.put("first", disputed)) == (role is :administrator)
  expect not is_allowed(role, state => state.runs.put("voided", Run {
    ..disputed,
    voided: withdrawal,
  }))
}

test "a dispute is never removed or reworded, even as its run is voided" {
  var before = sample_state()
  before.runs.put("first", Run { ..run, disputed: withdrawal })
  disputed: Withdrawal? = each(none, some(Withdrawal { ..withdrawal, reason: "no mistake" }))
  voided: Withdrawal? = each(none, some(withdrawal))
  broken = broken_rule(before, :administrator, signature.at, state => {
    state.runs.put("first", Run { ..run, voided, disputed })
  })

  expect broken == "what was logged and decided is never rewritten"
}

test "disputing a run doesn't let its window move" {
  var before = sample_state()
  log_second(edit before)
  broken = broken_rule(before, :administrator, logged.at, state => {
    _ = state.runs.update("second", row => { row.disputed = withdrawal })
    state.requirements.put("monthly", monthly)
  })

  expect broken == "only a run or a new spacing changes what's owed"
}

test "nobody moves a window, drops a heavier test or forgives a miss without a run" {
  behind = Standing {
    regular: Cycle { ..monthly.standing.regular, settled: 1 },
    weak_days: [45],
    heavier: cycle.after_test(45, 0, 30),
  }

  var before = sample_state()
  before.requirements.put("monthly", Requirement { ..monthly, standing: behind })
  standing = each(
    Standing { ..behind, regular: cycle.after_test(5, 20, 40) },
    Standing { ..behind, regular: monthly.standing.regular },
    Standing { ..behind, weak_days: [] },
    Standing { ..behind, heavier: none },
  )

  broken = broken_rule(before, each(Role.worker, Role.administrator), logged.at, state => {
    state.requirements.put("monthly", Requirement { ..monthly, standing })
  })

  expect broken == "only a run or a new spacing changes what's owed"
}

test "a run for one requirement doesn't let another's window move, and a new one starts afresh" {
  standing = Standing.first(monthly_terms, 5, 5)
  id = each("retired", "new")
  moved = Requirement { ..monthly, standing, retired: sample_state().requirements.get(id)?.retired }
  expect broken_by(state => state.requirements.put(id, moved))
    == "only a run or a new spacing changes what's owed"
}

test "voiding undoes the latest run" {
  var before = sample_state()
  log_second(edit before)
  void = each("first", "second")
  marked = broken_rule(before, :administrator, logged.at, state => {
    _ = state.runs.update(void, row => { row.voided = withdrawal })
  })

  expect marked
    == if void == "first" { "only the latest run is voided" } else { "voiding a run undoes it" }

  undone = broken_rule(before, :administrator, logged.at, state => {
    _ = state.runs.update("second", row => { row.voided = withdrawal })
    state.requirements.put("monthly", monthly)
  })

  expect undone is none
}

// Changes the monthly test's spacing, as the route would.
fn respace(edit state: State, min_days: cycle.Wait, max_days: cycle.Interval, by: Signature) {
  spacing = Spacing { min_days, max_days }
  logbook.change_spacing(edit state, "monthly", spacing, "New policy", by) catch e {
    panic("the change is a fair one: {e}")
  }
}

// Returns the first rule that's broken if a test's spacing is changed for the second time, and
// that's then tampered with.
fn broken_by_respacing(tamper: fn(edit State)) -> Text? {
  var before = sample_state()
  log_second(edit before)
  respace(edit before, 20, 30, logged)
  later = Signature { ..signature, at: calendar.start_of(50) }
  broken_rule(before, :administrator, later.at, state => {
    respace(edit state, 25, 50, later)
    tamper(edit state)
  })
}

test "only an administrator changes the spacing" {
  role = each(Role.all)
  expect is_allowed(role, state => respace(edit state, 25, 35, signature))
    == (role is :administrator)
}

fn broken_by_list(tamper: fn(edit List<SpacingChange>)) -> Text? {
  broken_by_respacing(state => _ = state.spacing_changes.update("monthly", tamper))
}

fn broken_by_standing(tamper: fn(edit Standing)) -> Text? {
  broken_by_respacing(state => {
    _ = state.requirements.update("monthly", row => tamper(edit row.standing))
  })
}

test "a change of spacing is just what's listed, and stays listed" {
  expect broken_by_respacing(_ => {}) is none

  broken = [
    broken_by_respacing(state => state.spacing_changes.remove("monthly")),
    broken_by_respacing(state => state.spacing_changes.put("retired", [])),
    broken_by_list(changes => _ = changes.pop()),
    broken_by_list(changes => _ = changes.remove(0)),
    broken_by_list(changes => changes[0].reason = "Old policy"),
    broken_by_list(changes => changes[1].from = changes[0].from),
    broken_by_list(changes => changes[1].to = changes[0].from),
    broken_by_list(changes => changes[1].signature = logged),
    broken_by_list(changes => changes[1].ended.settled = 1),
    broken_by_list(changes => changes[1].last_counted = none),
    broken_by_standing(standing => standing.regular = cycle.after_test(26, 25, 50)),
    broken_by_standing(standing => standing.weak_days = [45]),
    broken_by_standing(standing => standing.heavier = cycle.after_test(45, 0, 30)),
  ]

  expect broken.all(rule => rule == "a change of spacing is just what's listed")
}

test "only a run stops a test from being overdue" {
  today = each(40, 41)
  (spacing, by) = (
    Spacing { min_days: 20, max_days: 400 },
    Signature { ..signature, at: calendar.start_of(today) },
  )
  wait = monthly.standing.regular
  broken = broken_rule(sample_state(), :administrator, by.at, state => {
    state.spacing_changes.put("monthly", [
      SpacingChange {
        from: monthly_terms.spacing(),
        to: spacing,
        reason: "New policy",
        signature: by,
        ended: Cycle { ..wait, settled: wait.missed_by(today) },
        last_counted: none,
      },
    ])

    state.requirements.put("monthly", Requirement {
      ..monthly,
      terms: monthly_terms.with_spacing(spacing),
      standing: monthly.standing.respaced(spacing, false),
    })
  })

  expect broken == if today == 40 { none } else { "only a run stops a test from being overdue" }
}

test "no run is voided across a change of spacing" {
  var before = sample_state()
  log_second(edit before)
  respace(edit before, 20, 30, logged)
  broken = broken_rule(before, :administrator, logged.at, state => {
    _ = state.runs.update("second", row => { row.voided = withdrawal })
    _ = state.requirements.update("monthly", row => { row.standing = monthly.standing })
  })

  expect broken == "no run is voided across a change of spacing"
}
