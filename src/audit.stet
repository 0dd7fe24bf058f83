// The conditions of `State.rules`, in that list's order. They repeat src/logbook.stet's work on
// purpose, so that a slip in one isn't in the other.
import ./calendar { Day }
import ./checking { Trial }
import ./cycle { Cycle }
import ./judging { Finding }
import ./standing { Standing }
import ./state { Requirement, Run, State, max_requirements_each, max_runs_each }
import ./voiding { Timing }

// One write to the stored data.
pub data Change { before: read State, after: read State, now: Moment }

// Who may do what

pub fn Change.edits_no_records(self) -> Bool {
  @after.requirements.all_changes(@before.requirements, (_, _, _) => false)
    and @after.runs.all_changes(@before.runs, (_, _, _) => false)
    and @after.readings.all_changes(@before.readings, (_, _, _) => false)
    and @after.findings.all_changes(@before.findings, (_, _, _) => false)
}

// Retiring a requirement is part of setting up.
pub fn Change.sets_up_nothing(self) -> Bool {
  @after.equipment.all_changes(@before.equipment, (_, _, _) => false)
    and @after.requirements.all_changes(@before.requirements, (_, earlier, later) => {
      earlier is not none and earlier?.retired == later?.retired
    })
}

pub fn Change.keeps_spacing(self) -> Bool {
  @after.spacing_changes.all_changes(@before.spacing_changes, (_, _, _) => false)
}

pub fn Change.voids_no_run(self) -> Bool {
  @after.runs.all_changes(@before.runs, (_, earlier, later) => earlier?.voided == later?.voided)
}

pub fn Change.disputes_no_run(self) -> Bool {
  @after.runs.all_changes(@before.runs, (_, earlier, later) => earlier?.disputed == later?.disputed)
}

// What never changes

pub fn Change.keeps_equipment(self) -> Bool {
  @after.equipment.all_old_rows(@before.equipment, _ => false)
}

// Easier terms would otherwise change what the past periods had to show.
pub fn Change.keeps_terms(self) -> Bool {
  @after.requirements.all_changes(@before.requirements, (_, earlier, later) => {
    was = earlier else return true
    later is some(now)
      and now == Requirement {
        ..was,
        terms: was.terms.with_spacing(now.terms.spacing()),
        standing: now.standing,
        retired: was.retired else now.retired,
      }
  })
}

pub fn Change.keeps_evidence(self) -> Bool {
  runs_are_only_marked = @after.runs.all_changes(@before.runs, (_, earlier, later) => {
    was = earlier else return true
    later is some(now)
      and was.voided is none
      and now == Run { ..was, voided: now.voided, disputed: was.disputed else now.disputed }
  })

  runs_are_only_marked
    and @after.readings.all_old_rows(@before.readings, _ => false)
    and @after.findings.all_old_rows(@before.findings, _ => false)
}

// Logging a run

pub fn Change.has_true_dates(self) -> Bool {
  @after.readings.all_changes(@before.readings, (_, _, later) => {
    later is some(saved) and saved.items.all(it => it.day == calendar.day_of(it.at))
  })
}

// A run is judged by the readings that are saved with it, so none counts across a longer gap. Runs
// from before this rule may have one, which is why the type of the readings allows it.
pub fn Change.has_no_long_gap(self) -> Bool {
  @after.readings.all_changes(@before.readings, (_, _, later) => {
    later is some(saved)
      and every i in 1..saved.items.size { saved.items[i].at - saved.items[i - 1].at <= 24h }
  })
}

// Runs from before this rule may have a higher reading, and keep their verdicts.
pub fn Change.has_possible_loads(self) -> Bool {
  @after.readings.all_changes(@before.readings, (id, _, later) => {
    later is some(saved)
      and @after.runs.get(id) is some(run)
      and @after.equipment.get(run.equipment) is some(equipment)
      and saved.items.all(it => it.kw.units <= 2 * equipment.rated_kw.units)
  })
}

pub fn Change.saves_runs_in_full(self) -> Bool {
  @after.runs.all_changes(@before.runs, (id, earlier, later) => {
    earlier is not none or (later is some(run) and @is_logged_in_full(id, run))
  })
}

// Whether a new run is saved with its readings and the true time, and has a finding for every
// requirement in force.
fn Change.is_logged_in_full(self, id: Str, run: Run) -> Bool {
  readings = @after.readings.get(id) else return false
  run.logged.at == @now
    and run.voided is none
    and run.disputed is none
    and run.started == readings.first().at
    and run.ended == readings.last().at
    and run.ended <= @now
    and @has_every_finding(id, run.equipment)
}

fn Change.has_every_finding(self, run_id: Str, equipment: Str) -> Bool {
  claim result == every id: Text {
    if @before.requirements.row(id) is some(was) and was.equipment == equipment {
      was.retired is not none or @after.findings.row((id, run_id)) is not none
    }
  }

  for (id, requirement) in @before.requirements_of(equipment) {
    if requirement.retired is none and not @after.findings.has((id, run_id)) { return false }
  }

  true
}

pub fn Change.saves_as_judged(self) -> Bool {
  @after.findings.all_changes(@before.findings, ((requirement_id, run_id), _, later) => {
    later is some(finding) and @is_as_judged(requirement_id, run_id, finding)
  })
}

// Whether a new finding, and its requirement's standing, are what `judge` gives for a new run, by
// its equipment's rating and that requirement's terms.
fn Change.is_as_judged(self, requirement_id: Str, run_id: Str, finding: Finding) -> Bool {
  requirement = @before.requirements.get(requirement_id) else return false
  equipment = @before.equipment.get(requirement.equipment) else return false
  run = @after.runs.get(run_id) else return false
  readings = @after.readings.get(run_id) else return false
  if @before.runs.has(run_id) { return false }
  if run.equipment != requirement.equipment or requirement.retired is not none { return false }

  trial = Trial { kind: run.kind, rated_kw: equipment.rated_kw, readings }
  ruling = judging.judge(trial, requirement.terms, requirement.standing)
  finding == ruling.finding and @after.requirements.get(requirement_id)?.standing == ruling.standing
}

// Voiding a run

pub fn Change.voids_only_the_latest(self) -> Bool {
  @after.runs.all_changes(@before.runs, (id, earlier, later) => {
    run = earlier else return true
    run.voided == later?.voided or is_latest(@before, id, run)
  })
}

// Whether each run that was logged after this one, on its equipment, is voided.
fn is_latest(state: State, id: Str, run: Run) -> Bool {
  later_runs = state.runs.all_with_key(it => it.equipment, run.equipment).after(id).values()
  later_runs.all(later => later.voided is not none)
}

// Undoing a run from before a change would bring back a window with the old spacing.
pub fn Change.voids_nothing_respaced(self) -> Bool {
  @after.runs.all_changes(@before.runs, (id, earlier, later) => {
    run = earlier else return true
    run.voided == later?.voided or not precedes_respacing(@before, id, run)
  })
}

// Whether the run met a regular test whose spacing has changed since.
fn precedes_respacing(state: State, run_id: Str, run: Run) -> Bool {
  state.requirements_of(run.equipment).any(((id, _)) => {
    state.findings.get((id, run_id))?.regular.verdict is some(:met)
      and state.changes_of(id).any(change => change.follows(run_id))
  })
}

pub fn Change.undoes_voided_runs(self) -> Bool {
  @after.runs.all_changes(@before.runs, (id, earlier, later) => {
    run = earlier else return true
    run.voided == later?.voided or @is_undone(id, run, calendar.day_of(@now))
  })
}

// Whether each standing that a voided run had a finding for is what `undo` gives.
fn Change.is_undone(self, run_id: Str, run: Run, today: Day) -> Bool {
  timing: Timing = if calendar.day_of(run.logged.at) == today { :same_day } else { :later_day }
  for (id, was) in @before.requirements_of(run.equipment) {
    finding = @before.findings.get((id, run_id)) else continue
    restored = voiding.undo(finding, was.standing, was.as_of(today), timing) else return false
    if @after.requirements.get(id)?.standing != restored { return false }
  }

  true
}

// What's owed

pub fn Change.respaces_as_listed(self) -> Bool {
  lists_are_true =
    @after.spacing_changes.all_changes(@before.spacing_changes, (id, _, _) => { @is_respaced(id) })

  lists_are_true and @after.requirements.all_changes(@before.requirements, (id, earlier, later) => {
    was = earlier else return true
    later?.terms == was.terms or @is_respaced(id)
  })
}

// Whether the requirement's list of changes has gained one that says truly what was there before,
// and its spacing and standing are what that one gives.
fn Change.is_respaced(self, id: Str) -> Bool {
  was = @before.requirements.get(id) else return false
  requirement = @after.requirements.get(id) else return false
  changes = @after.changes_of(id)
  change = changes.last() else return false
  wait = was.standing.regular
  is_first_test = was.last_done is none and change.last_counted is none
  was.retired is none
    and changes[..changes.size - 1] == @before.changes_of(id)
    and change.signature.at == @now
    and change.from == was.terms.spacing()
    and change.to == requirement.terms.spacing()
    and change.ended == Cycle { ..wait, settled: wait.missed_by(calendar.day_of(@now)) }
    and change.last_counted == @before.last_to_count(id)
    and requirement.standing == was.standing.respaced(change.to, is_first_test)
}

// With the rules above, this leaves no other way to move a window or drop a heavier test.
pub fn Change.moves_for_cause(self) -> Bool {
  @after.requirements.all_changes(@before.requirements, (id, earlier, later) => {
    requirement = later else return false
    was = earlier else return starts_afresh(requirement, @now)
    requirement.standing == was.standing or requirement.terms != was.terms or @has_run_for(id)
  })
}

// Whether a new requirement begins by waiting for its first test.
fn starts_afresh(requirement: Requirement, now: Moment) -> Bool {
  requirement.standing
    == Standing.first(requirement.terms, requirement.last_done, calendar.day_of(now))
}

// Whether this change logs or voids a run that has a finding for the requirement.
fn Change.has_run_for(self, requirement_id: Str) -> Bool {
  not @after.runs.all_changes(@before.runs, (run_id, earlier, later) => {
    is_logged_or_voided = earlier is none or earlier?.voided != later?.voided
    not (is_logged_or_voided and @after.findings.has((requirement_id, run_id)))
  })
}

pub fn Change.keeps_overdue(self) -> Bool {
  @after.requirements.all_changes(@before.requirements, (id, earlier, later) => {
    was = earlier else return true
    requirement = later else return false
    today = calendar.day_of(@now)
    not was.standing.regular.is_overdue(today)
      or requirement.standing.regular.is_overdue(today)
      or @has_run_for(id)
  })
}

// Quotas

pub fn Change.fits_requirement_quota(self) -> Bool {
  @after.requirements.all_new_values(
    @before.requirements,
    row => row.equipment,
    id => @after.requirements.count_by(it => it.equipment, id) <= max_requirements_each,
  )
}

pub fn Change.fits_run_quota(self) -> Bool {
  @after.runs.all_new_values(
    @before.runs,
    row => row.equipment,
    id => @after.runs.count_by(it => it.equipment, id) <= max_runs_each,
  )
}
