// The stored data, and the rules that every change to it follows.
import server/saved_state { Tx }
import server/store
import ./audit
import ./calendar { Day }
import ./checking { Kind }
import ./cycle { Cycle }
import ./judging { Finding }
import ./load { Rating, Readings }
import ./misses { Miss }
import ./roles { Role }
import ./standing { Standing }
import ./terms { Spacing, Terms }
import ./voiding { Timing }

pub const max_equipment = 200
pub const max_requirements_each = 100
pub const max_runs_each = 20_000

pub type Name = Text where not it.is_blank() and it.size <= 200, "must have 1 to 200 bytes"
pub type Note = Text where it.size <= 2_000
pub type Reason = Note where not it.is_blank(), "can't be blank"

pub data Equipment { name: Name, rated_kw: Rating }

// Who did something, and when. It has their name, since the record outlasts their account.
pub data Signature { member: Text, name: Text, at: Moment }

pub fn Signature.of(tx: Tx) -> Signature {
  member = tx.members.get(tx.user_id) else panic("a change's caller is a member")
  Signature { member: member.id, name: member.name, at: tx.now }
}

// Nothing is deleted from the record. It's withdrawn, and says by whom and why.
pub data Withdrawal { reason: Reason, signature: Signature }

pub data Requirement {
  equipment: Text,
  name: Name,
  terms: Terms,
  last_done: Day?,
  added: Signature,
  standing: Standing,
  retired: Withdrawal? = none,
}

// The day up to which its periods are counted, which stops when it's retired.
pub fn Requirement.as_of(self, today: Day) -> Day {
  if @retired is some(retired) { calendar.day_of(retired.signature.at) } else { today }
}

pub data RequirementIndexes { equipment: store.Index<Text> }

pub RequirementIndexes is store.Indexes<Text, Requirement> {
  fn add_keys(edit self, _id: Text, requirement: Requirement) {
    @equipment.add(requirement.equipment)
  }
}

// `ended` is the regular test's wait as it stood. Older versions changed an overdue test's spacing,
// and saved that wait with its misses settled. `last_counted` is the run that began it, if one did.
pub data SpacingChange {
  from: Spacing,
  to: Spacing,
  reason: Reason,
  signature: Signature,
  ended: Cycle,
  last_counted: Text?,
}

// Whether the run is the last that had counted before this change, or was logged before that one.
pub fn SpacingChange.follows(self, run_id: Str) -> Bool {
  @last_counted is some(last) and run_id <= last
}

// Voiding takes back what a run did. Disputing leaves that as it is, and warns whoever reads it.
pub data Run {
  equipment: Text,
  kind: Kind,
  note: Note,
  started: Moment,
  ended: Moment,
  logged: Signature,
  voided: Withdrawal? = none,
  disputed: Withdrawal? = none,
}

pub fn Run.timing_of_void(self, today: Day) -> Timing {
  if calendar.day_of(@logged.at) == today { :same_day } else { :later_day }
}

// `start` leaves out voided runs, so that a correction can cover the same time.
pub data RunIndexes { equipment: store.Index<Text>, start: store.Index<(Text, Moment)> }

pub RunIndexes is store.Indexes<Text, Run> {
  fn add_keys(edit self, _id: Text, run: Run) {
    @equipment.add(run.equipment)
    if run.voided is none { @start.add((run.equipment, run.started)) }
  }
}

// `met` has the findings of the runs that met a requirement's regular test, by that requirement.
pub data FindingIndexes { met: store.Index<Text> }

pub FindingIndexes is store.Indexes<(Text, Text), Finding> {
  fn add_keys(edit self, key: (Text, Text), finding: Finding) {
    if finding.regular.verdict is :met { @met.add(key.0) }
  }
}

// Ids are in the order that their rows were added.
pub type State {
  pub equipment: store.Table<Text, Equipment> = store.Table(),
  pub requirements: store.Table<Text, Requirement, store.InMemory, RequirementIndexes> =
    store.Table(),
  pub runs: store.Table<Text, Run, store.InMemory, RunIndexes> = store.Table(),
  pub readings: store.Table<Text, Readings> = store.Table(),  // by run

  // By requirement and run.
  pub findings: store.Table<(Text, Text), Finding, store.InMemory, FindingIndexes> = store.Table(),

  // By requirement, oldest first. They're kept apart from its row, which runs keep rewriting.
  pub spacing_changes: store.Table<Text, List<SpacingChange>> = store.Table(),
}

pub State is store.Tables

pub fn State.equipment_of(self, requirement: Requirement) -> Equipment {
  @equipment.get(requirement.equipment) else panic("equipment is never removed")
}

pub fn State.requirements_of(self, equipment: Str) -> List<(Text, Requirement)> {
  claim every (id, requirement) in result {
    @requirements.row(id) == requirement and requirement.equipment == equipment
  }

  claim every id: Text {
    if @requirements.row(id)?.equipment == equipment {
      any row in result { row.0 == id }
    }
  }

  claim every j in 0..result.size {
    every i in 0..j { result[i].0 != result[j].0 }
  }

  @requirements.all_with_key(it => it.equipment, equipment).to_list()
}

pub fn State.changes_of(self, requirement_id: Str) -> List<SpacingChange> {
  @spacing_changes.get(requirement_id) else []
}

// Whether voiding this run would mean undoing one that counted under the requirement's earlier
// spacing.
pub fn State.is_respaced_after(self, requirement_id: Str, run_id: Str) -> Bool {
  changes = @spacing_changes.get(requirement_id) else return false
  changes.last() is some(change) and change.follows(run_id)
}

// Looks up a run whose id came from the record, and not from a request.
pub fn State.run(self, id: Str) -> Run { @runs.get(id) else panic("a run is never removed") }

// Returns the run that the regular window is spaced from, which is the last that met the test and
// isn't voided. The day can't say which that is, since two may have counted on it.
pub fn State.last_to_count(self, requirement_id: Str) -> Text? {
  claim if result is some(last) { @counts(requirement_id, last) }
  claim every run_id: Text {
    if @counts(requirement_id, run_id) { result is some(last) and run_id <= last }
  }

  for row in @findings.all_with_key(it => it.met, requirement_id).reversed() {
    invariant every run_id: Text {
      if @counts(requirement_id, run_id) { _rest.rows_left().has((requirement_id, run_id)) }
    }

    if @run(row.key().1).voided is none { return row.key().1 }
  }

  none
}

// Whether the run met the requirement's regular test, and isn't voided.
pub spec fn State.counts(self, requirement_id: Str, run_id: Text) -> Bool {
  @findings.row((requirement_id, run_id)) is some(finding)
    and finding.regular.verdict is :met
    and @runs.row(run_id) is some(run)
    and run.voided is none
}

// What the proofs about misses rely on. A finding is for a run of its requirement's own equipment,
// and a regular test's periods are as long as its terms say, as are those that voiding can restore.
spec fn State.is_valid(self) -> Bool {
  (every key: (Text, Text) {
    if @findings.row(key) is some(finding) {
      @requirements.row(key.0) is some(requirement)
        and @runs.row(key.1)?.equipment == requirement.equipment
        and if @counts(key.0, key.1) and not @is_respaced_after(key.0, key.1) {
          finding.regular.cycle.interval == requirement.terms.max_days
        }
    }
  })
    and every id: Text {
      if @requirements.row(id) is some(requirement) {
        requirement.standing.regular.interval == requirement.terms.max_days
      }
    }
}

pub proof fn new_state_is_valid() { claim State {}.is_valid() }

pub const database = saved_state.Database<State>.new()

pub State is saved_state.Stored {
  keeps_members = true

  // This runs after every change, whichever route made it. If a rule is broken, nothing is saved.
  fn rules(before: State, after: State, edit tx: Tx) {
    // A new table won't compile until it's listed here.
    State { equipment, requirements, runs, readings, findings, spacing_changes } = after
    is_administrator = tx.role >= Role.administrator.rank

    equipment_is_fixed = equipment.all_old_rows(before.equipment, _ => false)
    kept_equipment_is_fixed =
      tx.keeps_rule("equipment is never changed or removed", equipment_is_fixed)
    proved require kept_equipment_is_fixed

    // Easier terms would otherwise change what the past periods had to show.
    terms_are_fixed = requirements.all_changes(before.requirements, (_, earlier, later) => {
      was = earlier else return true
      later is some(now)
        and now == Requirement {
          ..was,
          terms: was.terms.with_spacing(now.terms.spacing()),
          standing: now.standing,
          retired: was.retired else now.retired,
        }
    })

    kept_terms_are_fixed =
      tx.keeps_rule("a requirement's other terms are never changed or removed", terms_are_fixed)
    proved require kept_terms_are_fixed

    as_listed = spacing_changes.all_changes(before.spacing_changes, (id, _, _) => {
      audit.is_respaced(before, after, id, tx.now)
    })
      and requirements.all_changes(before.requirements, (id, earlier, later) => {
        was = earlier else return true
        later?.terms == was.terms or audit.is_respaced(before, after, id, tx.now)
      })

    kept_as_listed = tx.keeps_rule("a change of spacing is just what's listed", as_listed)
    proved require kept_as_listed

    respaced_by_administrator =
      is_administrator or spacing_changes.all_changes(before.spacing_changes, (_, _, _) => false)

    tx.guard_rule("only an administrator changes the spacing", respaced_by_administrator)

    runs_are_only_marked = runs.all_changes(before.runs, (_, earlier, later) => {
      was = earlier else return true
      later is some(now)
        and was.voided is none
        and now == Run { ..was, voided: now.voided, disputed: was.disputed else now.disputed }
    })

    evidence_is_fixed = runs_are_only_marked
      and readings.all_old_rows(before.readings, _ => false)
      and findings.all_old_rows(before.findings, _ => false)

    kept_evidence_is_fixed =
      tx.keeps_rule("what was logged and decided is never rewritten", evidence_is_fixed)
    proved require kept_evidence_is_fixed

    voided_by_administrator = is_administrator
      or runs.all_changes(before.runs, (_, earlier, later) => earlier?.voided == later?.voided)

    tx.guard_rule("only an administrator voids a run", voided_by_administrator)

    disputed_by_administrator = is_administrator
      or runs.all_changes(before.runs, (_, earlier, later) => earlier?.disputed == later?.disputed)

    tx.guard_rule("only an administrator disputes a run", disputed_by_administrator)

    inspector_only_reads = tx.role >= Role.worker.rank
      or (requirements.all_changes(before.requirements, (_, _, _) => false)
        and runs.all_changes(before.runs, (_, _, _) => false)
        and readings.all_changes(before.readings, (_, _, _) => false)
        and findings.all_changes(before.findings, (_, _, _) => false))

    tx.guard_rule("an inspector changes no records", inspector_only_reads)

    set_up_by_administrator = is_administrator
      or (equipment.all_changes(before.equipment, (_, _, _) => false)
        and requirements.all_changes(before.requirements, (_, earlier, later) => {
          earlier is not none and earlier?.retired == later?.retired
        }))

    tx.guard_rule("only an administrator sets up tests", set_up_by_administrator)

    truly_dated = readings.all_changes(before.readings, (_, _, later) => {
      later is some(saved) and saved.items.all(it => it.day == calendar.day_of(it.at))
    })

    kept_truly_dated = tx.keeps_rule("a reading has the date of its own time", truly_dated)
    proved require kept_truly_dated

    // A run is judged by the readings that are saved with it, so none counts across a longer gap.
    // Runs from before this rule may have one, which is why the type of the readings allows it.
    closely_read = readings.all_changes(before.readings, (_, _, later) => {
      later is some(saved)
        and every i in 1..saved.items.size { saved.items[i].at - saved.items[i - 1].at <= 24h }
    })

    kept_closely_read = tx.keeps_rule("a new run has a reading every 24 hours", closely_read)
    proved require kept_closely_read

    // Runs from before this rule may have a higher reading, and keep their verdicts.
    within_rating = readings.all_changes(before.readings, (id, _, later) => {
      later is some(saved)
        and runs.get(id) is some(run)
        and equipment.get(run.equipment) is some(machine)
        and saved.items.all(it => it.kw.units <= 2 * machine.rated_kw.units)
    })

    kept_within_rating =
      tx.keeps_rule("a new run has no reading over twice the rating", within_rating)
    proved require kept_within_rating

    logged_in_full = runs.all_changes(before.runs, (id, earlier, later) => {
      earlier is not none
        or (later is some(run) and audit.is_logged_in_full(before, after, id, run, tx.now))
    })

    kept_logged_in_full = tx.keeps_rule("a run is saved in full", logged_in_full)
    proved require kept_logged_in_full

    as_judged = findings.all_changes(before.findings, ((requirement_id, run_id), _, later) => {
      later is some(finding) and audit.is_as_judged(before, after, requirement_id, run_id, finding)
    })

    kept_as_judged = tx.keeps_rule("what's saved for a run is what was judged", as_judged)
    proved require kept_as_judged

    is_latest = runs.all_changes(before.runs, (id, earlier, later) => {
      run = earlier else return true
      run.voided == later?.voided or audit.is_latest(before, id, run)
    })

    tx.guard_rule("only the latest run is voided", is_latest)

    // Undoing it would bring back a window with the old spacing.
    voided_in_time = runs.all_changes(before.runs, (id, earlier, later) => {
      run = earlier else return true
      run.voided == later?.voided or not audit.precedes_respacing(before, id, run)
    })

    tx.guard_rule("no run is voided across a change of spacing", voided_in_time)

    as_undone = runs.all_changes(before.runs, (id, earlier, later) => {
      run = earlier else return true
      run.voided == later?.voided
        or audit.is_undone(before, after, id, run, calendar.day_of(tx.now))
    })

    kept_as_undone = tx.keeps_rule("voiding a run undoes it", as_undone)
    proved require kept_as_undone

    // With the rules above, this leaves no other way to move a window or drop a heavier test.
    moved_by_runs = requirements.all_changes(before.requirements, (id, earlier, later) => {
      now = later else return false
      was = earlier else return audit.starts_afresh(now, tx.now)
      now.standing == was.standing or now.terms != was.terms or audit.has_run_for(before, after, id)
    })

    kept_moved_by_runs =
      tx.keeps_rule("only a run or a new spacing changes what's owed", moved_by_runs)
    proved require kept_moved_by_runs

    stays_overdue = requirements.all_changes(before.requirements, (id, earlier, later) => {
      was = earlier else return true
      now = later else return false
      today = calendar.day_of(tx.now)
      not was.standing.regular.is_overdue(today)
        or now.standing.regular.is_overdue(today)
        or audit.has_run_for(before, after, id)
    })

    kept_stays_overdue = tx.keeps_rule("only a run stops a test from being overdue", stays_overdue)
    proved require kept_stays_overdue

    tx.guard_rule(
      "the equipment is within its quota",
      equipment.size() <= max_equipment,
      message: "There is too much equipment.",
    )

    tx.guard_rule(
      "the requirements are within their quota",
      requirements.all_new_values(
        before.requirements,
        row => row.equipment,
        id => {
          requirements.count_by(it => it.equipment, id) <= max_requirements_each
        },
      ),
      message: "This equipment has too many requirements.",
    )

    tx.guard_rule(
      "the runs are within their quota",
      runs.all_new_values(
        before.runs,
        row => row.equipment,
        id => { runs.count_by(it => it.equipment, id) <= max_runs_each },
      ),
      message: "This equipment has too many runs.",
    )

    if not tx.skips_proof {
      proved require if before.is_valid() { after.is_valid() }

      // A missed period stays on record however many tests follow it. A run that's voided on the
      // day that it was logged leaves just the misses that there would be without it.
      proved require every miss: Miss {
        if before.is_valid() { miss.is_kept(before, after, calendar.day_of(tx.now)) }
      }
    }
  }
}
