// The worker's list: when each test may next be done, and what it has to show.
import json { Json }
import time
import server/http { Request }
import server/verbs { Verbs }
import ./calendar { Day }
import ./judging { Test, Trial }
import ./load { Demand, Hundredths, Reading }
import ./roles { Reader }
import ./state { database, Equipment, Requirement, State }

pub fn add_routes(edit router: http.Router<Text>) { router.read("GET /windows", list) }

// In order of urgency.
pub type Status = overdue | open | not_yet_open

pub data StepView is Json { minutes: Int, load_kw: Hundredths }

// If it has `steps`, `minutes` is their total and `load_kw` is the last one's.
pub data NextWindow is Json {
  equipment_id: Text,
  equipment: Text,
  requirement_id: Text,
  requirement: Text,
  test: Test,
  status: Status,
  opens: time.Date,
  due: time.Date,
  was_due: time.Date?,
  minutes: Int,
  load_kw: Hundredths,
  steps: List<StepView>?,
  max_reading_gap_minutes: Int?,
  disputed: Bool = false,
}

data Windows is Json { today: time.Date, windows: List<NextWindow> }

fn list(_: Reader, request: Request) -> Windows {
  today = calendar.day_of(Clock.now())
  database.read(request, state => {
    Windows { today: calendar.date_of(today), windows: owed_tests(state, today) }
  })
}

// The most urgent is first.
pub fn owed_tests(state: State, today: Day) -> List<NextWindow> {
  // Each entry is for a requirement that's in force, and a test that follows it will count.
  claim every entry in result { is_offered(state, entry, today) }

  // No test that's owed is left out.
  claim every id: Text { is_listed(state, id, result) }

  var windows = List<NextWindow>()
  for row in state.requirements.all() {
    invariant every entry in windows { is_offered(state, entry, today) }
    invariant every id: Text { _rest.rows_left().has(id) or is_listed(state, id, windows) }

    requirement = row.value()
    if requirement.retired is not none { continue }
    equipment = state.equipment_of(requirement)
    if next_window(row.key(), requirement, equipment, :regular, today) is some(entry) {
      windows.push(NextWindow { ..entry, disputed: is_spaced_from_dispute(state, row.key()) })
    }

    if next_window(row.key(), requirement, equipment, :heavier, today) is some(entry) {
      windows.push(entry)
    }
  }

  windows.sort_by(window => (Int(window.status), window.was_due else window.due))
  windows
}

// Whether the regular window is spaced from a disputed run. It's spaced from the last run that met
// the test and isn't voided. The day can't say which that is, since two may have counted on it.
fn is_spaced_from_dispute(state: State, requirement_id: Str) -> Bool {
  claim result == last_to_count_is_disputed(state, requirement_id)

  for row in state.findings.all_with_key(it => it.met, requirement_id).reversed() {
    invariant every run_id: Text {
      if counts(state, requirement_id, run_id) { _rest.rows_left().has((requirement_id, run_id)) }
    }

    run = state.run(row.key().1)
    if run.voided is none { return run.disputed is not none }
  }

  false
}

// Whether the run met the requirement's regular test, and isn't voided.
spec fn counts(state: State, requirement_id: Str, run_id: Text) -> Bool {
  state.findings.row((requirement_id, run_id)) is some(finding)
    and finding.regular.verdict is :met
    and state.runs.row(run_id) is some(run)
    and run.voided is none
}

spec fn last_to_count_is_disputed(state: State, requirement_id: Str) -> Bool {
  any run_id: Text {
    counts(state, requirement_id, run_id)
      and state.runs.row(run_id)?.disputed is not none
      and every other: Text {
        if counts(state, requirement_id, other) { other <= run_id }
      }
  }
}

spec fn is_listed(state: State, id: Text, windows: [NextWindow]) -> Bool {
  requirement = state.requirements.row(id) else return true
  if requirement.retired is not none { return true }
  (any entry in windows { entry.requirement_id == id and entry.test is :regular })
    and (requirement.standing.heavier is none
      or any entry in windows { entry.requirement_id == id and entry.test is :heavier })
}

spec fn is_offered(state: State, entry: NextWindow, today: Day) -> Bool {
  state.requirements.row(entry.requirement_id) is some(requirement)
    and requirement.retired is none
    and state.equipment.row(requirement.equipment) is some(equipment)
    and describes(entry, requirement, equipment, today)
    and entry.disputed
      == (entry.test is :regular and last_to_count_is_disputed(state, entry.requirement_id))
}

// Whether the entry has the load and minutes of its test, and the days of the period that's
// pending.
spec fn describes(
  entry: NextWindow,
  requirement: Requirement,
  equipment: Equipment,
  today: Day,
) -> Bool {
  cycle = requirement.standing.cycle_of(entry.test) else return false
  terms = requirement.terms
  steps = match (entry.test, terms.heavier_test) {
    (:regular, _) => terms.all_steps()
    (:heavier, some(rule)) => rule.all_steps()
    (:heavier, none) => return false
  }

  0
      <= entry.load_kw.units * 100 - equipment.rated_kw.units * steps[steps.size - 1].load_percent
      < 100
    and entry.minutes == steps.sum(step => step.minutes)
    and entry.max_reading_gap_minutes == terms.max_reading_gap_minutes
    and entry.opens.day_number() == cycle.opens_after(cycle.missed_by(today))
    and entry.due.day_number() == cycle.due_after(cycle.missed_by(today))
}

// Whether these readings do what the entry asks, as the worker would read it.
spec fn follows(entry: NextWindow, items: [Reading], first: Int, last: Int) -> Bool {
  0 <= first <= last < items.size
    and items[last].at.micros() - items[first].at.micros() >= entry.minutes * 60_000_000
    and (every i in first..=last {
      items[i].day >= entry.opens.day_number() and items[i].kw.units >= entry.load_kw.units
    })
    and every i in first..last {
      if entry.max_reading_gap_minutes is some(gap) {
        items[i + 1].at.micros() - items[i].at.micros() <= gap * 60_000_000
      }
    }
}

// A test counts if any part of it follows its entry. If it's over by the day that's due, it adds no
// miss to those that there were when the entry was shown.
pub proof fn following_an_entry_counts(
  entry: NextWindow,
  requirement: Requirement,
  equipment: Equipment,
  today: Day,
  trial: Trial,
  first: Int,
  last: Int,
) {
  require describes(entry, requirement, equipment, today)
  require trial.kind is :test and trial.rated_kw == equipment.rated_kw
  require follows(entry, trial.readings.items, first, last)
  claim if judging.judge(trial, requirement.terms, requirement.standing) returns ruling {
    ruling.finding.check_of(entry.test) is some(checked)
      and checked.verdict is :met
      and requirement.standing.cycle_of(entry.test) is some(cycle)
      and if (every reading in trial.readings.items { reading.day <= entry.due.day_number() }) {
        checked.cycle.settled <= cycle.missed_by(today)
      }
  }

  if requirement.standing.cycle_of(entry.test) is some(cycle) {
    demand = match entry.test {
      :regular => requirement.terms.demand(equipment.rated_kw)
      :heavier => requirement.terms.heavier_demand(equipment.rated_kw)
    }

    if cycle.first_valid_day() returns from_day {
      prove entry.opens.day_number() >= from_day
      prove load.does_steps(
        trial.readings.items,
        demand,
        from_day,
        trial.readings.items[first].at.micros(),
        1,
      )
      prove load.is_held(trial.readings, demand, from_day)
    }

    prove every day: Day {
      if day <= entry.due.day_number() { cycle.missed_by(day) <= cycle.missed_by(today) }
    }
  }
}

// Returns none if that test isn't owed.
fn next_window(
  requirement_id: Str,
  requirement: Requirement,
  equipment: Equipment,
  which: Test,
  today: Day,
) -> NextWindow? {
  claim (result is none) == (requirement.standing.cycle_of(which) is none)
  claim if result is some(entry) {
    entry.requirement_id == requirement_id
      and entry.test == which
      and not entry.disputed
      and describes(entry, requirement, equipment, today)
  }

  cycle = try requirement.standing.cycle_of(which)
  demand = match which {
    :regular => requirement.terms.demand(equipment.rated_kw)
    :heavier => requirement.terms.heavier_demand(equipment.rated_kw)
  }

  window = cycle.next_window(today)
  is_overdue = cycle.missed_by(today) > 0
  NextWindow {
    equipment_id: requirement.equipment,
    equipment: equipment.name,
    requirement_id,
    requirement: requirement.name,
    test: which,
    status: if is_overdue {
      :overdue
    } else if today < window.opens {
      :not_yet_open
    } else {
      :open
    },
    opens: calendar.date_of(window.opens),
    due: calendar.date_of(window.due),
    was_due: if is_overdue { calendar.date_of(cycle.due) } else { none },
    minutes: demand.minutes(),
    load_kw: load.required_kw(demand.rated_kw, demand.last_step().load_percent),
    steps: steps_of(demand),
    max_reading_gap_minutes: demand.max_gap_minutes,
  }
}

fn steps_of(demand: Demand) -> List<StepView>? {
  if not demand.has_steps() { return none }
  demand.steps.map(step => {
    StepView {
      minutes: step.minutes,
      load_kw: load.required_kw(demand.rated_kw, step.load_percent),
    }
  })
}
