// Checks that what a change saves is what was decided. `State.rules` calls these, and they repeat
// src/logbook.stet's work on purpose, so that a slip in one isn't in the other.
import ./calendar { Day }
import ./checking { Trial }
import ./cycle { Cycle }
import ./judging { Finding }
import ./standing { Standing }
import ./state { Requirement, Run, State }
import ./voiding { Timing }

// Whether a new run is saved with its readings and the true time, and has a finding for every
// requirement in force.
pub fn is_logged_in_full(before: State, after: State, id: Str, run: Run, now: Moment) -> Bool {
  readings = after.readings.get(id) else return false
  run.logged.at == now
    and run.voided is none
    and run.disputed is none
    and run.started == readings.first().at
    and run.ended == readings.last().at
    and run.ended <= now
    and has_every_finding(before, after, id, run.equipment)
}

fn has_every_finding(before: State, after: State, run_id: Str, equipment: Str) -> Bool {
  claim result == every id: Text {
    if before.requirements.row(id) is some(was) and was.equipment == equipment {
      was.retired is not none or after.findings.row((id, run_id)) is not none
    }
  }

  for (id, requirement) in before.requirements_of(equipment) {
    if requirement.retired is none and not after.findings.has((id, run_id)) { return false }
  }

  true
}

// Whether a new finding, and its requirement's standing, are what `judge` gives for a new run, by
// its equipment's rating and that requirement's terms.
pub fn is_as_judged(
  before: State,
  after: State,
  requirement_id: Str,
  run_id: Str,
  finding: Finding,
) -> Bool {
  requirement = before.requirements.get(requirement_id) else return false
  equipment = before.equipment.get(requirement.equipment) else return false
  run = after.runs.get(run_id) else return false
  readings = after.readings.get(run_id) else return false
  if before.runs.has(run_id) { return false }
  if run.equipment != requirement.equipment or requirement.retired is not none { return false }

  trial = Trial { kind: run.kind, rated_kw: equipment.rated_kw, readings }
  ruling = judging.judge(trial, requirement.terms, requirement.standing)
  finding == ruling.finding and after.requirements.get(requirement_id)?.standing == ruling.standing
}

// Whether each run that was logged after this one, on its equipment, is voided.
pub fn is_latest(state: State, id: Str, run: Run) -> Bool {
  later_runs = state.runs.all_with_key(it => it.equipment, run.equipment).after(id).values()
  later_runs.all(later => later.voided is not none)
}

// Whether the run met a regular test whose spacing has changed since.
pub fn precedes_respacing(state: State, run_id: Str, run: Run) -> Bool {
  state.requirements_of(run.equipment).any(((id, _)) => {
    state.findings.get((id, run_id))?.regular.verdict is some(:met)
      and state.changes_of(id).any(change => change.follows(run_id))
  })
}

// Whether each standing that a voided run had a finding for is what `undo` gives.
pub fn is_undone(before: State, after: State, run_id: Str, run: Run, today: Day) -> Bool {
  timing: Timing = if calendar.day_of(run.logged.at) == today { :same_day } else { :later_day }
  for (id, was) in before.requirements_of(run.equipment) {
    finding = before.findings.get((id, run_id)) else continue
    restored = voiding.undo(finding, was.standing, was.as_of(today), timing) else return false
    if after.requirements.get(id)?.standing != restored { return false }
  }

  true
}

// Whether a new requirement begins by waiting for its first test.
pub fn starts_afresh(requirement: Requirement, now: Moment) -> Bool {
  requirement.standing
    == Standing.first(requirement.terms, requirement.last_done, calendar.day_of(now))
}

// Whether the requirement's list of changes has gained one that says truly what was there before,
// and its spacing and standing are what that one gives.
pub fn is_respaced(before: State, after: State, id: Str, now: Moment) -> Bool {
  was = before.requirements.get(id) else return false
  requirement = after.requirements.get(id) else return false
  changes = after.changes_of(id)
  change = changes.last() else return false
  wait = was.standing.regular
  is_first_test = was.last_done is none and change.last_counted is none
  was.retired is none
    and changes[..changes.size - 1] == before.changes_of(id)
    and change.signature.at == now
    and change.from == was.terms.spacing()
    and change.to == requirement.terms.spacing()
    and change.ended == Cycle { ..wait, settled: wait.missed_by(calendar.day_of(now)) }
    and change.last_counted == before.last_to_count(id)
    and requirement.standing == was.standing.respaced(change.to, is_first_test)
}

// Whether this change logs or voids a run that has a finding for the requirement.
pub fn has_run_for(before: State, after: State, requirement_id: Str) -> Bool {
  not after.runs.all_changes(before.runs, (run_id, earlier, later) => {
    is_logged_or_voided = earlier is none or earlier?.voided != later?.voided
    not (is_logged_or_voided and after.findings.has((requirement_id, run_id)))
  })
}
