// What it means for a miss to be on record. `State.rules` proves that every change keeps these, and
// src/history.stet that they're just what an inspector is shown. Nothing here runs.
import ./calendar { Day }
import ./checking { Pass, Trial }
import ./cycle { Cycle }
import ./judging { Finding }
import ./standing { Standing }
import ./state { SpacingChange, State }
import ./terms { Terms, Test }

// One period of one of a requirement's tests.
pub data Miss { requirement: Text, test: Test, opens: Day, due: Day }

// Whether it's one of the cycle's first `count` periods.
pub spec fn Miss.is_among(self, cycle: Cycle, count: Int) -> Bool {
  any index in 0..count {
    @opens == cycle.opens_after(index) and @due == cycle.due_after(index)
  }
}

// Whether a run that isn't voided ended a wait in which this period had been missed.
pub spec fn Miss.is_settled_by(self, state: State, run_id: Text) -> Bool {
  state.runs.row(run_id) is some(run)
    and run.voided is none
    and state.findings.row((@requirement, run_id)) is some(finding)
    and @is_settled_by_finding(finding)
}

// Whether it was missed in a wait that this finding's run ended.
pub spec fn Miss.is_settled_by_finding(self, finding: Finding) -> Bool {
  finding.check_of(@test) is some(checked)
    and checked.verdict is :met
    and (@is_among(checked.cycle, checked.cycle.settled)
      or (@test is :regular and @is_settled_in(finding.repeats)))
}

// Whether it was missed in a wait that one of these passes ended.
pub spec fn Miss.is_settled_in(self, passes: [Pass]) -> Bool {
  any pass in passes { @is_among(pass.cycle, pass.cycle.settled) }
}

// Whether it was missed in a wait that one of these changes of spacing ended. That's only so in old
// data, from the versions that let an overdue test's spacing be changed.
pub spec fn Miss.is_in_legacy_change(self, changes: [SpacingChange]) -> Bool {
  @test is :regular and any change in changes { @is_among(change.ended, change.ended.settled) }
}

// Whether it has been missed by `today`, in the wait that's going on now.
pub spec fn Miss.is_overdue(self, state: State, today: Day) -> Bool {
  state.requirements.row(@requirement) is some(requirement)
    and requirement.standing.cycle_of(@test) is some(cycle)
    and @is_among(cycle, cycle.missed_by(requirement.as_of(today)))
}

pub spec fn Miss.is_on_record(self, state: State, today: Day) -> Bool {
  @is_overdue(state, today)
    or @is_in_legacy_change(state.changes_of(@requirement))
    or any run_id: Text { @is_settled_by(state, run_id) }
}

// Whether a later run has counted, even if that one was voided on a later day. In old data, a miss
// that was saved with a change of spacing is final too.
pub spec fn Miss.is_final(self, state: State) -> Bool {
  (any run_id: Text { @is_settled_by(state, run_id) })
    or @is_in_legacy_change(state.changes_of(@requirement))
    or (state.requirements.row(@requirement) is some(requirement)
      and requirement.standing.cycle_of(@test) is some(cycle)
      and @is_among(cycle, cycle.settled))
}

// Whether a change logs a run that counts for this test, and that doesn't follow the period, since
// it has a reading from no later than the period's last day.
pub spec fn Miss.is_preceded_by_new_run(self, before: State, after: State) -> Bool {
  any run_id: Text {
    before.runs.row(run_id) is none
      and after.findings.row((@requirement, run_id)) is some(finding)
      and finding.check_of(@test)?.verdict is some(:met)
      and after.readings.row(run_id) is some(readings)
      and any reading in readings.items { reading.day <= @due }
  }
}

// Whether a change voids this run on the day that it was logged, and its finding for the
// requirement says what it found.
spec fn Miss.has_same_day_void(
  self,
  run_id: Text,
  before: State,
  after: State,
  today: Day,
) -> Bool {
  before.runs.row(run_id) is some(run)
    and run.voided is none
    and after.runs.row(run_id)?.voided is not none
    and calendar.day_of(run.logged.at) == today
    and before.findings.row((@requirement, run_id))?.settled_before is not none
}

// Whether it's on record, and final, just if it would be without this run. That's by the other runs
// and any old data, and by the wait that the run found, or else left alone.
spec fn Miss.is_as_without(self, run_id: Text, before: State, after: State, today: Day) -> Bool {
  requirement = before.requirements.row(@requirement) else return false
  finding = before.findings.row((@requirement, run_id)) else return false
  found = finding.standing_before() else return false
  wait = if finding.moves(@test) {
    found.cycle_of(@test)
  } else {
    requirement.standing.cycle_of(@test)
  }

  is_past = @is_in_legacy_change(before.changes_of(@requirement))
    or any other: Text { other != run_id and @is_settled_by(before, other) }

  @is_final(after) == (is_past or (wait is some(cycle) and @is_among(cycle, cycle.settled)))
    and @is_on_record(after, today)
      == (is_past
        or (wait is some(going) and @is_among(going, going.missed_by(requirement.as_of(today)))))
}

// Whether a change keeps it. Voiding a run on the day that it was logged leaves it as it would be
// without that run. Otherwise, nothing takes it off the record once it's final. Until then, only a
// run that doesn't follow it can.
pub spec fn Miss.is_kept(self, before: State, after: State, today: Day) -> Bool {
  if (any run_id: Text { @has_same_day_void(run_id, before, after, today) }) {
    return every run_id: Text {
      if @has_same_day_void(run_id, before, after, today) {
        @is_as_without(run_id, before, after, today)
      }
    }
  }

  if @is_final(before) { return @is_final(after) }
  if not @is_on_record(before, today) { return true }
  @is_on_record(after, today) or @is_preceded_by_new_run(before, after)
}

// A run that ends a wait makes each of its misses final, unless it has a reading from by then.
pub proof fn judging_keeps_a_miss(
  miss: Miss,
  trial: Trial,
  terms: Terms,
  standing: Standing,
  today: Day,
) {
  claim if judging.judge(trial, terms, standing) returns ruling {
    if standing.cycle_of(miss.test) is some(cycle)
        and miss.is_among(cycle, cycle.missed_by(today)) {
      ruling.standing.cycle_of(miss.test) == cycle
        or (ruling.finding.check_of(miss.test) is some(checked)
          and checked.verdict is :met
          and (miss.is_among(checked.cycle, checked.cycle.settled)
            or any reading in trial.readings.items { reading.day <= miss.due }))
    }
  }

  // A miss that was final already stays so, whatever the run's date.
  claim if judging.judge(trial, terms, standing) returns ruling {
    if standing.cycle_of(miss.test) is some(cycle) and miss.is_among(cycle, cycle.settled) {
      ruling.standing.cycle_of(miss.test) == cycle
        or (ruling.finding.check_of(miss.test) is some(checked)
          and checked.verdict is :met
          and miss.is_among(checked.cycle, checked.cycle.settled))
    }
  }

  // A run isn't dated before its readings, and settles each period that was due before its day.
  if judging.judge(trial, terms, standing) returns ruling {
    if standing.cycle_of(miss.test) is some(cycle)
        and ruling.finding.check_of(miss.test)?.hold is some(hold) {
      prove any reading in trial.readings.items { reading.day <= hold.first_day }
      prove if miss.is_among(cycle, cycle.missed_by(today)) and miss.due < hold.first_day {
        miss.is_among(cycle, cycle.missed_by(hold.first_day))
      }
    }
  }
}

pub proof fn waiting_keeps_a_miss(miss: Miss, state: State, today: Day, later: Day) {
  require today <= later
  claim if miss.is_on_record(state, today) { miss.is_on_record(state, later) }
}

// This holds even if the clock is set back.
pub proof fn a_final_miss_is_on_record(miss: Miss, state: State, today: Day) {
  claim if miss.is_final(state) { miss.is_on_record(state, today) }
}
