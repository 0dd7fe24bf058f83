// Enters runs in the stored record, voids or disputes them, and changes a requirement's spacing.
// The routes are in runs.stet and requirements.stet.
import error
import ./calendar { Day }
import ./checking { Kind, Trial }
import ./judging
import ./load { Readings }
import ./misses { Miss }
import ./standing { Standing }
import ./state { Note, Reason, Requirement, Run, Signature, SpacingChange, State, Withdrawal }
import ./terms { Spacing, Terms }
import ./voiding

// Saves a run, and what it did for each of its equipment's requirements. That's decided once, here.
pub fn enter(
  edit state: State,
  id: Str,
  equipment: Str,
  kind: Kind,
  note: Note,
  readings: Readings,
  logged: Signature,
) {
  claim if succeeds {
    state.readings.row(id) == readings
      and readings.has_no_long_gap()
      and state.runs.row(id) is some(run)
      and (run.equipment == equipment and run.kind == kind and run.note == note)
  }

  claim if succeeds {
    every miss: Miss { miss.is_kept(old state, state, calendar.day_of(logged.at)) }
  }

  rated_kw = error.found(state.equipment.get(equipment)).rated_kw
  (started, ended) = (readings.first().at, readings.last().at)
  error.check(ended <= logged.at, "readings can't be in the future", code: "future_reading")

  // A mistyped date would otherwise read as days of running.
  if readings.find_long_gap() is some((earlier, later)) {
    fail error.bad_request(
      "the readings at {earlier.at} and {later.at} are more than 24 hours apart",
      code: "reading_gap",
    )
  }

  // A lost decimal point would otherwise turn a light test into a good one.
  if readings.items.first_where(it => it.kw > rated_kw * 2) is some(reading) {
    fail error.bad_request(
      "the reading at {reading.at} is more than twice the equipment's rating",
      code: "load_too_high",
    )
  }

  if overlaps_a_run(state, equipment, started, ended) {
    fail error.conflict("Another run of this equipment covers that time.", code: "overlap")
  }

  trial = Trial { kind, rated_kw, readings }
  judge_for_each(edit state, id, equipment, trial)
  state.runs.insert(id, Run { equipment, kind, note, started, ended, logged })
  state.readings.insert(id, readings)

  spec today = calendar.day_of(logged.at)
  prove every miss: Miss { miss.is_kept(old state, state, today) } by {
    if (old state).requirements.row(miss.requirement) is some(was) {
      misses.judging_keeps_a_miss(miss, trial, was.terms, was.standing, today)
    }
  }
}

// Saves the run's finding, and the standing that it leaves, for each requirement in force.
fn judge_for_each(edit state: State, run_id: Str, equipment: Str, trial: Trial) {
  claim changes_only_judgments(old state, state, run_id)
  claim every id: Text {
    if (old state).requirements.row(id) is some(was) and was.equipment == equipment {
      is_judged(old state, state, id, run_id, trial)
    } else {
      is_untouched(old state, state, id, run_id)
    }
  }

  rows = state.requirements_of(equipment)
  for done, (id, requirement) in rows {
    invariant every i in 0..done { is_judged(old state, state, rows[i].0, run_id, trial) }
    invariant every other: Text {
      (any i in 0..done { rows[i].0 == other }) or is_untouched(old state, state, other, run_id)
    }

    if requirement.retired is not none { continue }
    ruling = judging.judge(trial, requirement.terms, requirement.standing)
    state.findings.insert((id, run_id), ruling.finding)
    if ruling.standing != requirement.standing {
      state.requirements.put(id, Requirement { ..requirement, standing: ruling.standing })
    }
  }
}

spec fn changes_only_judgments(before: State, after: State, run_id: Str) -> Bool {
  identical(after.equipment, before.equipment)
    and identical(after.runs, before.runs)
    and identical(after.readings, before.readings)
    and identical(after.spacing_changes, before.spacing_changes)
    and every key: (Text, Text) {
      key.1 == run_id or after.findings.row(key) == before.findings.row(key)
    }
}

spec fn is_untouched(before: State, after: State, id: Str, run_id: Str) -> Bool {
  after.requirements.row(id) == before.requirements.row(id)
    and after.findings.row((id, run_id)) == before.findings.row((id, run_id))
}

spec fn is_judged(before: State, after: State, id: Str, run_id: Str, trial: Trial) -> Bool {
  was = before.requirements.row(id) else return false
  if was.retired is not none { return is_untouched(before, after, id, run_id) }
  judging.judge(trial, was.terms, was.standing) returns _
    and before.findings.row((id, run_id)) is none
    and if judging.judge(trial, was.terms, was.standing) returns ruling {
      after.findings.row((id, run_id)) == ruling.finding
        and after.requirements.row(id) == Requirement { ..was, standing: ruling.standing }
    }
}

// This keeps one run from being logged twice. Saved runs don't overlap each other, so only the last
// one to start before `ended` can reach into this one.
fn overlaps_a_run(state: State, equipment: Str, started: Moment, ended: Moment) -> Bool {
  earlier = state.runs.all_by(it => it.start).under(equipment).before((equipment, ended))
  earlier.reversed().limit(1).values().any(run => run.ended > started)
}

// Marks a run as a mistake, and undoes what it did for each requirement. Only the latest one
// can be voided, since each later run was judged by the windows that it left.
pub fn void(edit state: State, id: Str, withdrawal: Withdrawal) {
  claim if succeeds and (old state).runs.row(id) is some(run) {
    every requirement_id: Text {
      if (old state).requirements.row(requirement_id)?.equipment == run.equipment {
        not (old state).is_respaced_after(requirement_id, id)
      }
    }
  }

  run = error.found(state.runs.get(id))
  if run.voided is not none { fail error.conflict(code: "already_voided") }
  if state.requirements_of(run.equipment).any(row => state.is_respaced_after(row.0, id)) {
    fail error.conflict(
      "The spacing has changed since this run, or a later one, counted. Dispute it instead.",
      code: "spacing_changed",
    )
  }

  today = calendar.day_of(withdrawal.signature.at)
  if has_later_run(state, id, run.equipment) {
    if can_void_back_to(state, id, run.equipment, today) {
      fail error.conflict("Void the runs that were logged after it first.", code: "not_latest")
    }

    fail error.conflict(
      "It's too late to void this run, even if the later ones are voided first. Dispute it instead.",
      code: "erases_miss",
    )
  }

  undo_for_each(edit state, id, run, today)
  state.runs.put(id, Run { ..run, voided: withdrawal })
}

// Whether the equipment has a run that was logged after this one, and isn't voided.
fn has_later_run(state: State, id: Str, equipment: Str) -> Bool {
  state.runs
    .all_with_key(it => it.equipment, equipment)
    .after(id)
    .any(row => row.value().voided is none)
}

// Whether this run could be voided today, once those after it were. Voiding can't be taken back, so
// this tries it on a copy before anyone is told to start.
fn can_void_back_to(state: State, id: Str, equipment: Str, today: Day) -> Bool {
  var draft = copy state
  for row in state.runs.all_with_key(it => it.equipment, equipment).from(id).reversed() {
    if row.value().voided is not none { continue }

    // allow(lost-edit): this is a dry run
    undo_for_each(edit draft, row.key(), row.value(), today) catch error.Error { status: 409, .. } {
      return false
    }
  }

  true
}

fn undo_for_each(edit state: State, run_id: Str, run: Run, today: Day) {
  claim changes_only_requirements(old state, state)
  claim if succeeds {
    every id: Text {
      if (old state).requirements.row(id) is some(was) and was.equipment == run.equipment {
        is_undone(old state, state, id, run_id, run, today)
      } else {
        is_untouched(old state, state, id, run_id)
      }
    }
  }

  timing = run.timing_of_void(today)
  rows = state.requirements_of(run.equipment)
  for done, (id, requirement) in rows {
    invariant changes_only_requirements(old state, state)
    invariant every i in 0..done { is_undone(old state, state, rows[i].0, run_id, run, today) }
    invariant every other: Text {
      (any i in 0..done { rows[i].0 == other }) or is_untouched(old state, state, other, run_id)
    }

    finding = state.findings.get((id, run_id)) else continue
    as_of = requirement.as_of(today)
    standing = voiding.undo(finding, requirement.standing, as_of, timing) else fail error.conflict(
      "A period that this run began has been missed. Dispute the run instead.",
      code: "erases_miss",
    )

    state.requirements.put(id, Requirement { ..requirement, standing })
  }
}

spec fn changes_only_requirements(before: State, after: State) -> Bool {
  identical(after, State { ..before, requirements: after.requirements })
}

spec fn is_undone(before: State, after: State, id: Str, run_id: Str, run: Run, today: Day) -> Bool {
  was = before.requirements.row(id) else return false
  finding = before.findings.row((id, run_id)) else return is_untouched(before, after, id, run_id)
  voiding.undo(finding, was.standing, was.as_of(today), run.timing_of_void(today)) is some(standing)
    and after.requirements.row(id) == Requirement { ..was, standing }
}

// Marks a run of any age as doubtful, and leaves all that it did in place.
pub fn dispute(edit state: State, id: Str, withdrawal: Withdrawal) {
  claim succeeds
    == ((old state).runs.row(id) is some(run) and run.voided is none and run.disputed is none)

  claim if succeeds and (old state).runs.row(id) is some(run) {
    state.runs.row(id) == Run { ..run, disputed: withdrawal }
  }

  // No verdict, window or count of weak tests changes, and nor does any other run.
  claim identical(state, State { ..old state, runs: state.runs })
  claim state.runs.differs_only_at((old state).runs, id)

  // It neither adds a miss nor takes one off the record.
  claim every miss: Miss {
    miss.is_final(state) == miss.is_final(old state) and every day: Day {
      miss.is_on_record(state, day) == miss.is_on_record(old state, day)
    }
  }

  run = error.found(state.runs.get(id))
  if run.voided is not none { fail error.conflict(code: "already_voided") }
  if run.disputed is not none { fail error.conflict(code: "already_disputed") }
  state.runs.put(id, Run { ..run, disputed: withdrawal })
}

// Gives a requirement new spacing, which its regular window follows at once.
pub fn change_spacing(
  edit state: State,
  id: Str,
  spacing: Spacing,
  reason: Reason,
  signature: Signature,
) {
  spec day = calendar.day_of(signature.at)
  claim succeeds
    == ((old state).requirements.row(id) is some(was)
      and was.retired is none
      and (spacing.min_days != was.terms.min_days or spacing.max_days != was.terms.max_days)
      and not was.standing.regular.is_overdue(day)
      and was.standing.regular.began + spacing.max_days >= day)

  claim if succeeds { is_respaced(old state, state, id, spacing) }
  claim if succeeds {
    lists_change(old state, state, id, spacing, reason, signature)
  }

  // No run or verdict changes, and nor does any other requirement.
  claim identical(state, State {
    ..old state,
    requirements: state.requirements,
    spacing_changes: state.spacing_changes,
  })

  claim state.requirements.differs_only_at((old state).requirements, id)
  claim state.spacing_changes.differs_only_at((old state).spacing_changes, id)

  // Nobody is let off a miss by it, and nobody is given one.
  claim every miss: Miss {
    miss.is_on_record(state, day) == miss.is_on_record(old state, day)
  }

  was = error.found(state.requirements.get(id))
  if was.retired is not none { fail error.conflict(code: "already_retired") }
  error.check(spacing != was.terms.spacing(), "the requirement already has that spacing")

  today = calendar.day_of(signature.at)
  if was.standing.regular.is_overdue(today) {
    fail error.conflict("This test is overdue. Log a test that counts first.", code: "overdue")
  }

  last_counted = state.last_to_count(id)
  is_first_test = was.last_done is none and last_counted is none
  standing = was.standing.respaced(spacing, is_first_test)
  if standing.regular.due < today {
    fail error.conflict("The test would have been due before today.", code: "due_in_past")
  }

  change = SpacingChange {
    from: was.terms.spacing(),
    to: spacing,
    reason,
    signature,
    ended: was.standing.regular,
    last_counted,
  }

  state.spacing_changes.put(id, state.changes_of(id) + [change])
  state.requirements.put(id, Requirement {
    ..was,
    terms: was.terms.with_spacing(spacing),
    standing,
  })
}

// Whether just the spacing and the regular window have changed, and that's spaced from the same
// day. With no earlier test, it opens on that day.
spec fn is_respaced(before: State, after: State, id: Str, spacing: Spacing) -> Bool {
  was = before.requirements.row(id) else return false
  now = after.requirements.row(id) else return false
  follows_a_test = was.last_done is not none or any run_id: Text { before.counts(id, run_id) }
  min_days = if follows_a_test { spacing.min_days } else { 0 }
  now.standing.regular.is_spaced_from(was.standing.regular.began, min_days, spacing.max_days)
    and now == Requirement {
      ..was,
      terms: Terms { ..was.terms, min_days: spacing.min_days, max_days: spacing.max_days },
      standing: Standing { ..was.standing, regular: now.standing.regular },
    }
}

spec fn lists_change(
  before: State,
  after: State,
  id: Str,
  spacing: Spacing,
  reason: Reason,
  signature: Signature,
) -> Bool {
  was = before.requirements.row(id) else return false
  change = after.changes_of(id).last() else return false
  after.changes_of(id) == before.changes_of(id) + [change]
    and (change.from.min_days == was.terms.min_days and change.from.max_days == was.terms.max_days)
    and (change.to == spacing and change.reason == reason and change.signature == signature)
    and every run_id: Text {
      if before.counts(id, run_id) { after.is_respaced_after(id, run_id) }
    }
}
