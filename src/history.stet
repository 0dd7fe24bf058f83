// The inspector's evidence: every period of a requirement, and the run that met it.
import error
import json { Json }
import time
import server/http { Request }
import server/verbs { Verbs }
import ./calendar { Day }
import ./cycle { Cycle }
import ./judging { Check, Kind }
import ./load { Rating }
import ./requirements { RequirementView, SignatureView }
import ./roles { Reader }
import ./state { database, Requirement, Run, State }

pub fn add_routes(edit router: http.Router<Text>) {
  router.read("GET /requirements/:id/history", show)
}

// `logged_late` is a period that was shown as missed, until a run from within it was logged.
// `retired` is the one that was pending when the requirement was retired.
pub type Outcome = met | logged_late | missed | pending | retired

pub data Evidence is Json {
  run_id: Text,
  kind: Kind,
  held_from: Moment,
  held_to: Moment,
  logged: SignatureView,
}

pub data Period is Json { opens: time.Date, due: time.Date, outcome: Outcome, evidence: Evidence? }

pub data WeakTest is Json { run_id: Text, started: Moment, adds_heavier_test: Bool }

pub data History is Json {
  as_of: time.Date,
  equipment: Text,
  rated_kw: Rating,
  requirement: RequirementView,
  missed: Int,
  periods: List<Period>,
  weak_tests: List<WeakTest>,
  heavier_periods: List<Period>,
  voided_run_ids: List<Text>,
}

fn show(_: Reader, request: Request, id: Str) -> History {
  today = calendar.day_of(Clock.now())
  database.read(request, state => of_requirement(state, id, today))
}

pub fn of_requirement(state: State, id: Str, today: Day) -> History {
  requirement = error.found(state.requirements.get(id))
  var regular = List<Period>(), heavier = List<Period>(), weak_tests = List<WeakTest>()
  var voided_run_ids = List<Text>()
  for row in state.findings.all().under(id) {
    (run_id, finding) = (row.key().1, row.value())
    run = state.run(run_id)
    if run.voided is not none {
      voided_run_ids.push(run_id)
      continue
    }

    add_ended(edit regular, finding.regular, run_id, run)
    if finding.heavier is some(checked) { add_ended(edit heavier, checked, run_id, run) }
    if finding.regular.verdict is :weak {
      weak_tests.push(WeakTest {
        run_id,
        started: run.started,
        adds_heavier_test: finding.adds_heavier_test,
      })
    }
  }

  add_current(edit regular, requirement, requirement.standing.regular, today)
  if requirement.standing.heavier is some(owed) {
    add_current(edit heavier, requirement, owed, today)
  }

  equipment = state.equipment_of(requirement)
  History {
    as_of: calendar.date_of(today),
    equipment: equipment.name,
    rated_kw: equipment.rated_kw,
    requirement: requirements.view(id, requirement),
    missed: count_missed(regular) + count_missed(heavier),
    periods: regular,
    weak_tests,
    heavier_periods: heavier,
    voided_run_ids,
  }
}

fn count_missed(periods: [Period]) -> Int { periods.count(period => period.outcome is :missed) }

// If the run ended a cycle, adds that cycle's periods.
fn add_ended(edit periods: List<Period>, checked: Check, run_id: Str, run: Run) {
  hold = checked.hold else return
  cycle = checked.cycle
  is_late = calendar.day_of(run.logged.at) > cycle.window(cycle.settled).due
  evidence = Evidence {
    run_id,
    kind: run.kind,
    held_from: hold.from,
    held_to: hold.to,
    logged: requirements.signature_view(run.logged),
  }

  add_missed(edit periods, cycle, cycle.settled)
  periods.push(period(cycle, cycle.settled, if is_late { :logged_late } else { :met }, evidence))
}

fn add_current(edit periods: List<Period>, requirement: Requirement, cycle: Cycle, today: Day) {
  missed = cycle.missed_by(requirement.as_of(today))
  outcome: Outcome = if requirement.retired is none { :pending } else { :retired }
  add_missed(edit periods, cycle, missed)
  periods.push(period(cycle, missed, outcome, none))
}

fn add_missed(edit periods: List<Period>, cycle: Cycle, count: Size) {
  for index in 0..count { periods.push(period(cycle, index, :missed, none)) }
}

fn period(cycle: Cycle, index: Size, outcome: Outcome, take evidence: Evidence?) -> Period {
  window = cycle.window(index)
  Period {
    opens: calendar.date_of(window.opens),
    due: calendar.date_of(window.due),
    outcome,
    evidence,
  }
}
