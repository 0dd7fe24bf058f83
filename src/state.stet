// The stored data, and the rules that every change to it follows.
import server/saved_state { Tx }
import server/store
import ./audit
import ./calendar { Day }
import ./checking { Kind }
import ./cycle { Cycle }
import ./judging { Finding }
import ./load { Rating, Readings }
import ./misses { Miss }
import ./roles { Role }
import ./standing { Standing }
import ./terms { Spacing, Terms }
import ./voiding { Timing }

pub const max_equipment = 200
pub const max_requirements_each = 100
pub const max_runs_each = 20_000

pub type Name = Text where not it.is_blank() and it.size <= 200, "must have 1 to 200 bytes"
pub type Note = Text where it.size <= 2_000
pub type Reason = Note where not it.is_blank(), "can't be blank"

pub data Equipment { name: Name, rated_kw: Rating }

// Who did something, and when. It has their name, since the record outlasts their account.
pub data Signature { member: Text, name: Text, at: Moment }

pub fn Signature.of(tx: Tx) -> Signature {
  member = tx.members.get(tx.user_id) else panic("a change's caller is a member")
  Signature { member: member.id, name: member.name, at: tx.now }
}

// Nothing is deleted from the record. It's withdrawn, and says by whom and why.
pub data Withdrawal { reason: Reason, signature: Signature }

pub data Requirement {
  equipment: Text,
  name: Name,
  terms: Terms,
  last_done: Day?,
  added: Signature,
  standing: Standing,
  retired: Withdrawal? = none,
}

// The day up to which its periods are counted, which stops when it's retired.
pub fn Requirement.as_of(self, today: Day) -> Day {
  if @retired is some(retired) { calendar.day_of(retired.signature.at) } else { today }
}

pub data RequirementIndexes { equipment: store.Index<Text> }

pub RequirementIndexes is store.Indexes<Text, Requirement> {
  fn add_keys(edit self, _id: Text, requirement: Requirement) {
    @equipment.add(requirement.equipment)
  }
}

// `ended` is the regular test's wait as it stood, and `last_counted` is the run that began it, if
// one did. `ended` only has settled misses in old data, from the versions that let an overdue
// test's spacing be changed.
pub data SpacingChange {
  from: Spacing,
  to: Spacing,
  reason: Reason,
  signature: Signature,
  ended: Cycle,
  last_counted: Text?,
}

// Whether the run is the last that had counted before this change, or was logged before that one.
pub fn SpacingChange.follows(self, run_id: Str) -> Bool {
  @last_counted is some(last) and run_id <= last
}

// Voiding takes back what a run did. Disputing leaves that as it is, and warns whoever reads it.
pub data Run {
  equipment: Text,
  kind: Kind,
  note: Note,
  started: Moment,
  ended: Moment,
  logged: Signature,
  voided: Withdrawal? = none,
  disputed: Withdrawal? = none,
}

pub fn Run.timing_of_void(self, today: Day) -> Timing {
  if calendar.day_of(@logged.at) == today { :same_day } else { :later_day }
}

// `start` leaves out voided runs, so that a correction can cover the same time.
pub data RunIndexes { equipment: store.Index<Text>, start: store.Index<(Text, Moment)> }

pub RunIndexes is store.Indexes<Text, Run> {
  fn add_keys(edit self, _id: Text, run: Run) {
    @equipment.add(run.equipment)
    if run.voided is none { @start.add((run.equipment, run.started)) }
  }
}

// `met` has the findings of the runs that met a requirement's regular test, by that requirement.
pub data FindingIndexes { met: store.Index<Text> }

pub FindingIndexes is store.Indexes<(Text, Text), Finding> {
  fn add_keys(edit self, key: (Text, Text), finding: Finding) {
    if finding.regular.verdict is :met { @met.add(key.0) }
  }
}

// Ids are in the order that their rows were added.
pub type State {
  pub equipment: store.Table<Text, Equipment> = store.Table(),
  pub requirements: store.Table<Text, Requirement, store.InMemory, RequirementIndexes> =
    store.Table(),
  pub runs: store.Table<Text, Run, store.InMemory, RunIndexes> = store.Table(),
  pub readings: store.Table<Text, Readings> = store.Table(),  // by run

  // By requirement and run.
  pub findings: store.Table<(Text, Text), Finding, store.InMemory, FindingIndexes> = store.Table(),

  // By requirement, oldest first. They're kept apart from its row, which runs keep rewriting.
  pub spacing_changes: store.Table<Text, List<SpacingChange>> = store.Table(),
}

pub State is store.Tables

pub fn State.equipment_of(self, requirement: Requirement) -> Equipment {
  @equipment.get(requirement.equipment) else panic("equipment is never removed")
}

pub fn State.requirements_of(self, equipment: Str) -> List<(Text, Requirement)> {
  claim every (id, requirement) in result {
    @requirements.row(id) == requirement and requirement.equipment == equipment
  }

  claim every id: Text {
    if @requirements.row(id)?.equipment == equipment {
      any row in result { row.0 == id }
    }
  }

  claim every j in 0..result.size {
    every i in 0..j { result[i].0 != result[j].0 }
  }

  @requirements.all_with_key(it => it.equipment, equipment).to_list()
}

pub fn State.changes_of(self, requirement_id: Str) -> List<SpacingChange> {
  @spacing_changes.get(requirement_id) else []
}

// Whether voiding this run would mean undoing one that counted under the requirement's earlier
// spacing.
pub fn State.is_respaced_after(self, requirement_id: Str, run_id: Str) -> Bool {
  changes = @spacing_changes.get(requirement_id) else return false
  changes.last() is some(change) and change.follows(run_id)
}

// Looks up a run whose id came from the record, and not from a request.
pub fn State.run(self, id: Str) -> Run { @runs.get(id) else panic("a run is never removed") }

// Returns the run that the regular window is spaced from, which is the last that met the test and
// isn't voided. The day can't say which that is, since two may have counted on it.
pub fn State.last_to_count(self, requirement_id: Str) -> Text? {
  claim if result is some(last) { @counts(requirement_id, last) }
  claim every run_id: Text {
    if @counts(requirement_id, run_id) { result is some(last) and run_id <= last }
  }

  for row in @findings.all_with_key(it => it.met, requirement_id).reversed() {
    invariant every run_id: Text {
      if @counts(requirement_id, run_id) { _rest.rows_left().has((requirement_id, run_id)) }
    }

    if @run(row.key().1).voided is none { return row.key().1 }
  }

  none
}

// Whether the run met the requirement's regular test, and isn't voided.
pub spec fn State.counts(self, requirement_id: Str, run_id: Text) -> Bool {
  @findings.row((requirement_id, run_id)) is some(finding)
    and finding.regular.verdict is :met
    and @runs.row(run_id) is some(run)
    and run.voided is none
}

// What the proofs about misses rely on. A finding is for a run of its requirement's own equipment,
// and a regular test's periods are as long as its terms say, as are those that voiding can restore.
spec fn State.is_valid(self) -> Bool {
  (every key: (Text, Text) {
    if @findings.row(key) is some(finding) {
      @requirements.row(key.0) is some(requirement)
        and @runs.row(key.1)?.equipment == requirement.equipment
        and if @counts(key.0, key.1) and not @is_respaced_after(key.0, key.1) {
          finding.regular.cycle.interval == requirement.terms.max_days
        }
    }
  })
    and every id: Text {
      if @requirements.row(id) is some(requirement) {
        requirement.standing.regular.interval == requirement.terms.max_days
      }
    }
}

pub proof fn new_state_is_valid() { claim State {}.is_valid() }

pub const database = saved_state.Database<State>.new()

pub State is saved_state.Stored {
  keeps_members = true

  // This runs after every change, whichever route made it. If a rule is broken, nothing is saved.
  fn rules(before: State, after: State, edit tx: Tx) {
    // A new table won't compile until it's listed here.
    State { equipment: _, requirements: _, runs: _, readings: _, findings: _, spacing_changes: _ } =
      after

    change = audit.Change { before, after, now: tx.now }

    // Who may do what
    may_log = tx.role >= Role.worker.rank
    is_admin = tx.role >= Role.administrator.rank
    tx.guard_rule("an inspector changes no records", may_log or change.edits_no_records())
    tx.guard_rule("only an administrator sets up tests", is_admin or change.sets_up_nothing())
    tx.guard_rule("only an administrator changes the spacing", is_admin or change.keeps_spacing())
    tx.guard_rule("only an administrator voids a run", is_admin or change.voids_no_run())
    tx.guard_rule("only an administrator disputes a run", is_admin or change.disputes_no_run())

    // What never changes
    same_equipment =
      tx.keeps_rule("equipment is never changed or removed", change.keeps_equipment())
    proved require same_equipment

    same_terms = tx.keeps_rule(
      "a requirement's other terms are never changed or removed",
      change.keeps_terms(),
    )
    proved require same_terms

    same_evidence =
      tx.keeps_rule("what was logged and decided is never rewritten", change.keeps_evidence())
    proved require same_evidence

    // Logging a run
    truly_dated = tx.keeps_rule("a reading has the date of its own time", change.has_true_dates())
    proved require truly_dated

    closely_read = tx.keeps_rule("a new run has a reading every 24 hours", change.has_no_long_gap())
    proved require closely_read

    possible =
      tx.keeps_rule("a new run has no reading over twice the rating", change.has_possible_loads())
    proved require possible

    in_full = tx.keeps_rule("a run is saved in full", change.saves_runs_in_full())
    proved require in_full

    as_judged = tx.keeps_rule("what's saved for a run is what was judged", change.saves_as_judged())
    proved require as_judged

    // Voiding a run
    tx.guard_rule("only the latest run is voided", change.voids_only_the_latest())
    tx.guard_rule("no run is voided across a change of spacing", change.voids_nothing_respaced())

    undone = tx.keeps_rule("voiding a run undoes it", change.undoes_voided_runs())
    proved require undone

    // What's owed
    as_listed =
      tx.keeps_rule("a change of spacing is just what's listed", change.respaces_as_listed())
    proved require as_listed

    for_cause =
      tx.keeps_rule("only a run or a new spacing changes what's owed", change.moves_for_cause())
    proved require for_cause

    stays_overdue =
      tx.keeps_rule("only a run stops a test from being overdue", change.keeps_overdue())
    proved require stays_overdue

    // Quotas
    tx.guard_rule(
      "the equipment is within its quota",
      after.equipment.size() <= max_equipment,
      message: "There is too much equipment.",
    )
    tx.guard_rule(
      "the requirements are within their quota",
      change.fits_requirement_quota(),
      message: "This equipment has too many requirements.",
    )
    tx.guard_rule(
      "the runs are within their quota",
      change.fits_run_quota(),
      message: "This equipment has too many runs.",
    )

    if not tx.skips_proof {
      proved require if before.is_valid() { after.is_valid() }

      // A missed period stays on record however many tests follow it. A run that's voided on the
      // day that it was logged leaves just the misses that there would be without it.
      proved require every miss: Miss {
        if before.is_valid() { miss.is_kept(before, after, calendar.day_of(tx.now)) }
      }
    }
  }
}
