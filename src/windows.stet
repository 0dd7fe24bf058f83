// The worker's list: when each test may next be done, and what it has to show.
import json { Json }
import time
import server/http { Request }
import server/verbs { Verbs }
import ./calendar { Day }
import ./checking { Trial }
import ./judging
import ./load { Demand, Hundredths, Rating, Reading, Step }
import ./roles { Reader }
import ./state { database, Equipment, Requirement, State }
import ./terms { Test }

pub fn add_routes(edit router: http.Router<Text>) { router.read("GET /windows", list) }

// In order of urgency.
pub type Status = overdue | open | not_yet_open

pub data StepView is Json { minutes: Int, load_kw: Hundredths }

// If it has `steps`, `minutes` is their total and `load_kw` is the last one's.
pub data NextWindow is Json {
  equipment_id: Text,
  equipment: Text,
  requirement_id: Text,
  requirement: Text,
  test: Test,
  status: Status,
  opens: time.Date,
  due: time.Date,
  was_due: time.Date?,
  minutes: Int,
  load_kw: Hundredths,
  steps: List<StepView>?,
  max_reading_gap_minutes: Int?,
  disputed: Bool = false,
}

data Windows is Json { today: time.Date, windows: List<NextWindow> }

fn list(_: Reader, request: Request) -> Windows {
  today = calendar.day_of(Clock.now())
  database.read(request, state => {
    Windows { today: calendar.date_of(today), windows: owed_tests(state, today) }
  })
}

// The most urgent is first.
pub fn owed_tests(state: State, today: Day) -> List<NextWindow> {
  // Each entry is for a requirement that's in force, and a test that follows it will count.
  claim every entry in result { is_offered(state, entry, today) }

  // No test that's owed is left out.
  claim every id: Text { is_listed(state, id, result) }

  var windows = List<NextWindow>()
  for row in state.requirements.all() {
    invariant every entry in windows { is_offered(state, entry, today) }
    invariant every id: Text { _rest.rows_left().has(id) or is_listed(state, id, windows) }

    requirement = row.value()
    if requirement.retired is not none { continue }
    equipment = state.equipment_of(requirement)
    if next_window(row.key(), requirement, equipment, :regular, today) is some(entry) {
      windows.push(NextWindow { ..entry, disputed: is_spaced_from_dispute(state, row.key()) })
    }

    if next_window(row.key(), requirement, equipment, :heavier, today) is some(entry) {
      windows.push(entry)
    }
  }

  windows.sort_by(window => (Int(window.status), window.was_due else window.due))
  windows
}

// Whether the regular window is spaced from a disputed run.
fn is_spaced_from_dispute(state: State, requirement_id: Str) -> Bool {
  claim result == last_to_count_is_disputed(state, requirement_id)

  state.last_to_count(requirement_id) is some(run_id) and state.run(run_id).disputed is not none
}

spec fn last_to_count_is_disputed(state: State, requirement_id: Str) -> Bool {
  any run_id: Text {
    state.counts(requirement_id, run_id)
      and state.runs.row(run_id)?.disputed is not none
      and every other: Text {
        if state.counts(requirement_id, other) { other <= run_id }
      }
  }
}

spec fn is_listed(state: State, id: Text, windows: [NextWindow]) -> Bool {
  requirement = state.requirements.row(id) else return true
  if requirement.retired is not none { return true }
  (any entry in windows { entry.requirement_id == id and entry.test is :regular })
    and (requirement.standing.heavier is none
      or any entry in windows { entry.requirement_id == id and entry.test is :heavier })
}

spec fn is_offered(state: State, entry: NextWindow, today: Day) -> Bool {
  state.requirements.row(entry.requirement_id) is some(requirement)
    and requirement.retired is none
    and state.equipment.row(requirement.equipment) is some(equipment)
    and describes(entry, requirement, equipment, today)
    and entry.disputed
      == (entry.test is :regular and last_to_count_is_disputed(state, entry.requirement_id))
}

// Whether the entry has the load and minutes of its test, and the days of the period that's
// pending, and says if it's overdue.
spec fn describes(
  entry: NextWindow,
  requirement: Requirement,
  equipment: Equipment,
  today: Day,
) -> Bool {
  cycle = requirement.standing.cycle_of(entry.test) else return false
  terms = requirement.terms
  steps = match (entry.test, terms.heavier_test) {
    (:regular, _) => terms.all_steps()
    (:heavier, some(rule)) => rule.all_steps()
    (:heavier, none) => return false
  }

  load.is_rounded_up(entry.load_kw, equipment.rated_kw, steps[steps.size - 1].load_percent)
    and entry.minutes == steps.sum(step => step.minutes)
    and lists_steps(entry.steps, steps, equipment.rated_kw)
    and entry.max_reading_gap_minutes == terms.max_reading_gap_minutes
    and entry.opens.day_number() == cycle.opens_after(cycle.missed_by(today))
    and entry.due.day_number() == cycle.due_after(cycle.missed_by(today))
    and (entry.status is :overdue) == cycle.is_overdue(today)
}

spec fn lists_steps(listed: List<StepView>?, steps: [Step], rated_kw: Rating) -> Bool {
  views = listed else return steps.size == 1
  steps.size > 1 and views.size == steps.size and every i, step in steps {
    views[i].minutes == step.minutes
      and load.is_rounded_up(views[i].load_kw, rated_kw, step.load_percent)
  }
}

// Whether these readings do what the entry asks, as the worker would read it, from this
// microsecond.
spec fn follows(entry: NextWindow, items: [Reading], from: Int) -> Bool {
  steps = entry.steps else return keeps_to(entry, items, entry.load_kw, from, entry.minutes)
  every i, step in steps {
    began = from + steps[..i].sum(earlier => earlier.minutes) * 60_000_000
    keeps_to(entry, items, step.load_kw, began, step.minutes)
  }
}

// Whether they show this load for these minutes, after the midnight at which the window opens.
spec fn keeps_to(
  entry: NextWindow,
  items: [Reading],
  kw: Hundredths,
  from: Int,
  minutes: Int,
) -> Bool {
  (to, opens) = (from + minutes * 60_000_000, entry.opens.day_number())
  items.size > 0
    and items[0].at.micros() <= from
    and to <= items[items.size - 1].at.micros()
    and every i in 1..items.size {
      (earlier, later) = (items[i - 1], items[i])
      if earlier.at.micros() < to and from < later.at.micros() {
        earlier.kw.units >= kw.units
          and later.kw.units >= kw.units
          and later.day >= opens
          and (every day: Day {
            if earlier.day < day <= opens { calendar.start_of(day).micros() <= from }
          })
          and if entry.max_reading_gap_minutes is some(gap) {
            later.at.micros() - earlier.at.micros() <= gap * 60_000_000
          }
      }
    }
}

// A test counts if any part of it follows its entry. If it's over by the day that's due, it adds no
// miss to those that there were when the entry was shown.
pub proof fn following_an_entry_counts(
  entry: NextWindow,
  requirement: Requirement,
  equipment: Equipment,
  today: Day,
  trial: Trial,
  from: Int,
) {
  require describes(entry, requirement, equipment, today)
  require trial.kind is :test and trial.rated_kw == equipment.rated_kw
  require follows(entry, trial.readings.items, from)
  claim if judging.judge(trial, requirement.terms, requirement.standing) returns ruling {
    ruling.finding.check_of(entry.test) is some(checked)
      and checked.verdict is :met
      and requirement.standing.cycle_of(entry.test) is some(cycle)
      and if (every reading in trial.readings.items { reading.day <= entry.due.day_number() }) {
        checked.cycle.settled <= cycle.missed_by(today)
      }
  }

  if requirement.standing.cycle_of(entry.test) is some(cycle) {
    demand = requirement.terms.demand(entry.test, equipment.rated_kw)
    if cycle.first_valid_day() returns from_day {
      prove entry.opens.day_number() >= from_day
      load.steps_are_in_order(demand)
      if entry.steps is some(views) {
        prove every i in 0..=views.size {
          views[..i].sum(earlier => earlier.minutes) * 60_000_000 == demand.turn(i)
        }
      }

      prove load.does_steps(trial.readings.items, demand, from_day, from, demand.steps.size)
      prove load.is_held(trial.readings, demand, from_day)
    }

    prove every day: Day {
      if day <= entry.due.day_number() { cycle.missed_by(day) <= cycle.missed_by(today) }
    }
  }
}

// Returns none if that test isn't owed.
fn next_window(
  requirement_id: Str,
  requirement: Requirement,
  equipment: Equipment,
  which: Test,
  today: Day,
) -> NextWindow? {
  claim (result is none) == (requirement.standing.cycle_of(which) is none)
  claim if result is some(entry) {
    entry.requirement_id == requirement_id
      and entry.test == which
      and not entry.disputed
      and describes(entry, requirement, equipment, today)
  }

  cycle = try requirement.standing.cycle_of(which)
  demand = requirement.terms.demand(which, equipment.rated_kw)
  window = cycle.next_window(today)
  is_overdue = cycle.is_overdue(today)
  NextWindow {
    equipment_id: requirement.equipment,
    equipment: equipment.name,
    requirement_id,
    requirement: requirement.name,
    test: which,
    status: if is_overdue {
      :overdue
    } else if today < window.opens {
      :not_yet_open
    } else {
      :open
    },
    opens: calendar.date_of(window.opens),
    due: calendar.date_of(window.due),
    was_due: if is_overdue { calendar.date_of(cycle.due) } else { none },
    minutes: demand.minutes(),
    load_kw: load.required_kw(demand.rated_kw, demand.last_step().load_percent),
    steps: steps_of(demand),
    max_reading_gap_minutes: demand.max_gap_minutes,
  }
}

fn steps_of(demand: Demand) -> List<StepView>? {
  claim lists_steps(result, demand.steps, demand.rated_kw)

  if not demand.has_steps() { return none }
  demand.steps.map(step => {
    StepView {
      minutes: step.minutes,
      load_kw: load.required_kw(demand.rated_kw, step.load_percent),
    }
  })
}
