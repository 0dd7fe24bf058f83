// The inspector's evidence: every period of a requirement, and the run that met it.
import error
import json { Json }
import time
import server/http { Request }
import server/verbs { Verbs }
import ./calendar { Day }
import ./checking { Hold, Kind, Pass }
import ./cycle { Cycle }
import ./judging { Finding }
import ./load { Demand, Hundredths, Rating }
import ./misses { Miss }
import ./requirements { RequirementView }
import ./roles { Reader }
import ./signatures { SignatureView, signature_view }
import ./state { database, Requirement, Run, SpacingChange, State }
import ./terms { Terms, Test }

pub fn add_routes(edit router: http.Router<Text>) {
  router.read("GET /requirements/:id/history", show)
}

// `logged_late` is a period whose run was logged after both its due day and the day that the load
// was held to. `disputed` is one that was met, in time or late, by a run that has since been
// disputed. `retired` is the one that was pending when the requirement was retired.
pub type Outcome = met | logged_late | disputed | missed | pending | retired

// `load_kw` is what the step required.
pub data HeldStep is Json { load_kw: Hundredths, held_from: Moment, held_to: Moment }

pub data Evidence is Json {
  run_id: Text,
  kind: Kind,
  held_from: Moment,
  held_to: Moment,
  steps: List<HeldStep>?,
  logged: SignatureView,
}

pub data Period is Json { opens: time.Date, due: time.Date, outcome: Outcome, evidence: Evidence? }

pub data WeakTest is Json { run_id: Text, started: Moment, adds_heavier_test: Bool }

pub data History is Json {
  as_of: time.Date,
  equipment: Text,
  rated_kw: Rating,
  requirement: RequirementView,
  missed: Int,
  logged_late: Int,
  disputed: Int,
  periods: List<Period>,
  weak_tests: List<WeakTest>,
  heavier_periods: List<Period>,
  voided_run_ids: List<Text>,
  disputed_run_ids: List<Text>,
}

fn show(_: Reader, request: Request, id: Str) -> History {
  today = calendar.day_of(Clock.now())
  database.read(request, state => of_requirement(state, id, today))
}

pub fn of_requirement(state: State, id: Str, today: Day) -> History {
  claim succeeds == (state.requirements.row(id) is not none)

  // The periods that are shown as missed are just the ones on record.
  claim if succeeds {
    every miss: Miss {
      if miss.requirement == id {
        periods = if miss.test is :regular { result.periods } else { result.heavier_periods }
        shows(periods, miss) == miss.is_on_record(state, today)
      }
    }
  }

  claim if succeeds {
    result.missed
      == result.periods.count(period => period.outcome is :missed)
        + result.heavier_periods.count(period => period.outcome is :missed)
  }

  claim if succeeds {
    result.logged_late
      == result.periods.count(period => period.outcome is :logged_late)
        + result.heavier_periods.count(period => period.outcome is :logged_late)
  }

  claim if succeeds {
    result.disputed
      == result.periods.count(period => period.outcome is :disputed)
        + result.heavier_periods.count(period => period.outcome is :disputed)
  }

  claim if succeeds {
    every run_id: Text {
      result.disputed_run_ids.has(run_id) == is_in_dispute(state, id, run_id)
    }
  }

  // A period only has evidence from a run that counted for it and isn't voided.
  claim if succeeds {
    (every period in result.periods { is_backed(period, state, id, :regular) })
      and every period in result.heavier_periods { is_backed(period, state, id, :heavier) }
  }

  // A disputed run is never shown as good evidence.
  claim if succeeds {
    (every period in result.periods { warns_of_dispute(period, state) })
      and every period in result.heavier_periods { warns_of_dispute(period, state) }
  }

  // Nobody is called late for a run that they logged on the first day that they could.
  claim if succeeds {
    (every period in result.periods { blames_fairly(period, state) })
      and every period in result.heavier_periods { blames_fairly(period, state) }
  }

  requirement = error.found(state.requirements.get(id))
  equipment = state.equipment_of(requirement)
  var regular = Timeline(:regular, requirement.terms, equipment.rated_kw)
  var heavier = Timeline(:heavier, requirement.terms, equipment.rated_kw)
  var listed = ListedRuns {}

  // These share one walk, since reading the rows is much of a long history's time.
  for row in state.findings.all().under(id) {
    invariant every miss: Miss {
      if miss.requirement == id {
        shows(if miss.test is :regular { regular.periods } else { heavier.periods }, miss)
          == any run_id: Text {
            not _rest.rows_left().has((id, run_id)) and miss.is_settled_by(state, run_id)
          }
      }
    }

    invariant every run_id: Text {
      listed.disputed_ids.has(run_id)
        == (not _rest.rows_left().has((id, run_id)) and is_in_dispute(state, id, run_id))
    }

    invariant every period in regular.periods { is_backed(period, state, id, :regular) }
    invariant every period in heavier.periods { is_backed(period, state, id, :heavier) }

    (run_id, finding) = (row.key().1, row.value())
    run = state.run(run_id)
    regular.add_run(run_id, run, finding)
    heavier.add_run(run_id, run, finding)
    listed.add_run(run_id, run, finding)
  }

  insert_legacy_misses(edit regular.periods, state.changes_of(id))
  regular.add_current(requirement, today)
  heavier.add_current(requirement, today)

  History {
    as_of: calendar.date_of(today),
    equipment: equipment.name,
    rated_kw: equipment.rated_kw,
    requirement: requirements.view(state, id, requirement),
    missed: regular.count(:missed) + heavier.count(:missed),
    logged_late: regular.count(:logged_late) + heavier.count(:logged_late),
    disputed: regular.count(:disputed) + heavier.count(:disputed),
    periods: regular.periods,
    weak_tests: listed.weak_tests,
    heavier_periods: heavier.periods,
    voided_run_ids: listed.voided_ids,
    disputed_run_ids: listed.disputed_ids,
  }
}

// The runs that a history lists apart from its periods.
type ListedRuns {
  weak_tests: List<WeakTest> = [],
  voided_ids: List<Text> = [],
  disputed_ids: List<Text> = [],
}

fn ListedRuns.add_run(edit self, run_id: Str, run: Run, finding: Finding) {
  if run.voided is not none { return @voided_ids.push(run_id) }
  if run.disputed is not none { @disputed_ids.push(run_id) }
  if finding.regular.verdict is :weak {
    @weak_tests.push(WeakTest {
      run_id,
      started: run.started,
      adds_heavier_test: finding.adds_heavier_test,
    })
  }
}

// The periods of one of a requirement's tests, oldest first. If the terms have no such test, it has
// no `demand`, and stays empty.
type Timeline { test: Test, demand: Demand?, periods: List<Period> = [] }

fn Timeline.new(which: Test, terms: Terms, rated_kw: Rating) -> Timeline {
  Timeline { test: which, demand: terms.find_demand(which, rated_kw) }
}

fn Timeline.count(self, outcome: Outcome) -> Int {
  @periods.count(period => period.outcome == outcome)
}

fn Timeline.add_run(edit self, run_id: Str, run: Run, finding: Finding) {
  claim every miss: Miss {
    if miss.test == @test {
      shows(@periods, miss)
        == (shows(old @periods, miss)
          or (run.voided is none and miss.is_settled_by_finding(finding)))
    }
  }

  claim every period in @periods {
    (old @periods).has(period)
      or is_unmet(period)
      or (run.voided is none and @demand is some(demand) and any pass: Pass {
        finding.has_pass(@test, pass) and is_met_by(period, pass, demand, run_id, run)
      })
  }

  if run.voided is not none { return }
  passes = finding.passes(@test)
  if passes.is_empty() { return }
  demand = @demand else panic("a run only meets a test that the terms have")
  add_passes(edit @periods, passes, demand, run_id, run)
}

// Adds the periods of the wait that's going on, if this test is owed.
fn Timeline.add_current(edit self, requirement: Requirement, today: Day) {
  claim every miss: Miss {
    shows(@periods, miss)
      == (shows(old @periods, miss)
        or (requirement.standing.cycle_of(@test) is some(cycle)
          and miss.is_among(cycle, cycle.missed_by(requirement.as_of(today)))))
  }

  claim every period in @periods { (old @periods).has(period) or is_unmet(period) }

  cycle = requirement.standing.cycle_of(@test) else return
  missed = cycle.missed_by(requirement.as_of(today))
  outcome: Outcome = if requirement.retired is none { :pending } else { :retired }
  add_missed(edit @periods, cycle, missed)
  @periods.push(period_of(cycle, missed, outcome, none))
}

// Adds the periods of each wait that the run ended.
fn add_passes(edit periods: List<Period>, passes: [Pass], demand: Demand, run_id: Str, run: Run) {
  claim every miss: Miss {
    shows(periods, miss) == (shows(old periods, miss) or miss.is_settled_in(passes))
  }

  claim every period in periods {
    (old periods).has(period)
      or is_unmet(period)
      or any pass in passes { is_met_by(period, pass, demand, run_id, run) }
  }

  for pass in passes { add_ended(edit periods, pass, demand, run_id, run) }
}

fn add_ended(edit periods: List<Period>, pass: Pass, demand: Demand, run_id: Str, run: Run) {
  claim every miss: Miss {
    shows(periods, miss)
      == (shows(old periods, miss) or miss.is_among(pass.cycle, pass.cycle.settled))
  }

  claim every period in periods {
    (old periods).has(period) or is_unmet(period) or is_met_by(period, pass, demand, run_id, run)
  }

  Pass { hold, cycle } = pass
  logged_on = calendar.day_of(run.logged.at)
  is_late = logged_on > cycle.window(cycle.settled).due and logged_on > calendar.day_of(hold.to)
  outcome: Outcome = if run.disputed is not none {
    :disputed
  } else if is_late {
    :logged_late
  } else {
    :met
  }

  evidence = Evidence {
    run_id,
    kind: run.kind,
    held_from: hold.from,
    held_to: hold.to,
    steps: held_steps(hold, demand),
    logged: signature_view(run.logged),
  }

  add_missed(edit periods, cycle, cycle.settled)
  periods.push(period_of(cycle, cycle.settled, outcome, evidence))
}

fn held_steps(hold: Hold, demand: Demand) -> List<HeldStep>? {
  claim shows_steps(result, hold, demand)

  proof load.steps_are_in_order(demand)
  if not demand.has_steps() { return none }
  List.filled_by(demand.steps.size, i => {
    is_last = i == demand.steps.size - 1
    HeldStep {
      load_kw: load.required_kw(demand.rated_kw, demand.steps[i].load_percent),
      held_from: hold.from + 1us * demand.offset(i),
      held_to: if is_last { hold.to } else { hold.from + 1us * demand.offset(i + 1) },
    }
  })
}

fn add_missed(edit periods: List<Period>, cycle: Cycle, count: Size) {
  claim every miss: Miss {
    shows(periods, miss) == (shows(old periods, miss) or miss.is_among(cycle, count))
  }

  claim every period in periods { (old periods).has(period) or is_unmet(period) }

  for index in 0..count {
    invariant every miss: Miss {
      shows(periods, miss) == (shows(old periods, miss) or miss.is_among(cycle, index))
    }

    periods.push(period_of(cycle, index, :missed, none))
  }
}

fn period_of(cycle: Cycle, index: Size, outcome: Outcome, take evidence: Evidence?) -> Period {
  claim result.opens.day_number() == cycle.opens_after(index)
  claim result.due.day_number() == cycle.due_after(index)

  window = cycle.window(index)
  Period {
    opens: calendar.date_of(window.opens),
    due: calendar.date_of(window.due),
    outcome,
    evidence,
  }
}

// This is only for old data. Older versions let an overdue test's spacing be changed, and saved its
// misses with the change. Those go after the periods of the runs that had counted before it.
fn insert_legacy_misses(edit periods: List<Period>, changes: [SpacingChange]) {
  claim every miss: Miss {
    if miss.test is :regular {
      shows(periods, miss) == (shows(old periods, miss) or miss.is_in_legacy_change(changes))
    }
  }

  claim every period in periods { (old periods).has(period) or is_unmet(period) }

  for change in reverse changes {
    if change.ended.settled == 0 { continue }
    last_met =
      periods.find_last_where(it => it.evidence is some(met) and change.follows(met.run_id))
    insert_missed(edit periods, last_met.map(at => at + 1) else 0, change.ended)
  }
}

fn insert_missed(edit periods: List<Period>, at: Size, cycle: Cycle) {
  claim every miss: Miss {
    shows(periods, miss) == (shows(old periods, miss) or miss.is_among(cycle, cycle.settled))
  }

  claim every period in periods { (old periods).has(period) or is_unmet(period) }

  later = periods.split_off(at)
  add_missed(edit periods, cycle, cycle.settled)
  periods.append(later)
}

spec fn shows(periods: [Period], miss: Miss) -> Bool {
  any period in periods {
    period.outcome is :missed
      and period.opens.day_number() == miss.opens
      and period.due.day_number() == miss.due
  }
}

// Whether the run was judged for this requirement, and is disputed but not voided.
spec fn is_in_dispute(state: State, id: Str, run_id: Text) -> Bool {
  state.findings.row((id, run_id)) is not none
    and state.runs.row(run_id) is some(run)
    and run.disputed is not none
    and run.voided is none
}

spec fn warns_of_dispute(period: Period, state: State) -> Bool {
  evidence = period.evidence else return true
  state.runs.row(evidence.run_id)?.disputed is none or period.outcome is :disputed
}

spec fn blames_fairly(period: Period, state: State) -> Bool {
  if period.outcome is not :logged_late { return true }
  period.evidence is some(evidence)
    and state.runs.row(evidence.run_id) is some(run)
    and calendar.day_of(evidence.held_to) < calendar.day_of(run.logged.at)
}

spec fn is_unmet(period: Period) -> Bool {
  period.outcome is :missed | :pending | :retired and period.evidence is none
}

spec fn is_backed(period: Period, state: State, id: Str, which: Test) -> Bool {
  if is_unmet(period) { return true }
  period.evidence is some(evidence)
    and state.runs.row(evidence.run_id) is some(run)
    and run.voided is none
    and state.findings.row((id, evidence.run_id)) is some(finding)
    and demand_of(state, id, which) is some(demand)
    and any pass: Pass {
      finding.has_pass(which, pass) and is_met_by(period, pass, demand, evidence.run_id, run)
    }
}

spec fn demand_of(state: State, id: Str, which: Test) -> Demand? {
  requirement = try state.requirements.row(id)
  terms = requirement.terms
  Demand {
    rated_kw: (try state.equipment.row(requirement.equipment)).rated_kw,
    steps: if which is :regular { terms.all_steps() } else { (try terms.heavier_test).all_steps() },
    max_gap_minutes: terms.max_reading_gap_minutes,
  }
}

// Whether a stepped test's steps are shown back to back, each with its load and for just its
// minutes, except that the last ends with the hold.
spec fn shows_steps(shown: List<HeldStep>?, hold: Hold, demand: Demand) -> Bool {
  held = shown else return demand.steps.size == 1
  held.size > 1 and held.size == demand.steps.size and every i, step in demand.steps {
    load.is_rounded_up(held[i].load_kw, demand.rated_kw, step.load_percent)
      and held[i].held_from == (if i == 0 { hold.from } else { held[i - 1].held_to })
      and held[i].held_to
        == (if i == held.size - 1 { hold.to } else { held[i].held_from + 1m * step.minutes })
  }
}

// Whether it's the period that this run met, with its evidence, and marked if the run is disputed
// or else was logged late.
spec fn is_met_by(period: Period, pass: Pass, demand: Demand, run_id: Str, run: Run) -> Bool {
  period.evidence is some(evidence)
    and (evidence.run_id == run_id and evidence.kind == run.kind)
    and (evidence.held_from == pass.hold.from and evidence.held_to == pass.hold.to)
    and shows_steps(evidence.steps, pass.hold, demand)
    and period.opens.day_number() == pass.cycle.opens_after(pass.cycle.settled)
    and period.due.day_number() == pass.cycle.due_after(pass.cycle.settled)
    and period.outcome is :met | :logged_late | :disputed
    and (period.outcome is :disputed) == (run.disputed is not none)
    and (period.outcome is :logged_late)
      == (run.disputed is none
        and calendar.day_of(run.logged.at) > period.due.day_number()
        and calendar.day_of(run.logged.at) > calendar.day_of(evidence.held_to))
}
