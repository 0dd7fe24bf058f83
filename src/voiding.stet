// What voiding its latest run does to a requirement's standing. That depends on whether it's voided
// on the day that it was logged, or on a later one.
import ./calendar { Day }
import ./checking { Trial }
import ./cycle { Cycle }
import ./judging { Finding }
import ./standing { Standing }
import ./terms { Terms, Test }

// When a run is voided, counting from the day that it was logged.
pub type Timing = same_day | later_day

// Returns the standing once the latest run, whose finding this is, is voided. Returns none if it's
// too late for that.
pub fn undo(finding: Finding, standing: Standing, today: Day, timing: Timing) -> Standing? {
  // A finding that an older version saved doesn't say what the run found, so it's always undone as
  // on a later day.
  if timing is :same_day and finding.standing_before() is some(found) {
    undo_on_same_day(finding, standing, found)
  } else {
    undo_on_later_day(finding, standing, today)
  }
}

// Returns the standing as if the run had never been logged, given the one that it `found`. A wait
// that it didn't move is left alone, since its spacing may have changed.
fn undo_on_same_day(finding: Finding, standing: Standing, found: Standing) -> Standing {
  Standing {
    regular: if finding.moves(:regular) { found.regular } else { standing.regular },
    weak_days: found.weak_days,
    heavier: if finding.moves(:heavier) { found.heavier } else { standing.heavier },
  }
}

// Returns the standing without the run, except that the misses that it settled stay settled.
// Returns none if a period that the run began has been missed, since that miss would go with it.
fn undo_on_later_day(finding: Finding, standing: Standing, today: Day) -> Standing? {
  claim if result is some(restored) {
    missed_in(restored, today) >= missed_in(standing, today) + settled_by(finding)
  }

  // It's only refused if a wait that the run began has a miss.
  claim (result is none)
    == ((finding.regular.verdict is :met and standing.regular.missed_by(today) > 0)
      or has_miss_within(finding)
      or ((finding.adds_heavier_test or finding.heavier?.verdict is some(:met))
        and standing.heavier is some(owed)
        and owed.missed_by(today) > 0))

  claim if missed_in(standing, today) == 0 and not has_miss_within(finding) { result is not none }

  // The misses that the run made final stay final.
  claim if result is some(restored) {
    every which: Test {
      if finding.check_of(which) is some(checked) and checked.verdict is :met {
        restored.cycle_of(which) == checked.cycle
      }
    }
  }

  if finding.repeats.any(pass => pass.cycle.settled > 0) { return none }

  var restored = Standing { ..standing, weak_days: finding.weak_days_before }
  if finding.moves(:regular) {
    if standing.regular.missed_by(today) > 0 { return none }
    restored.regular = finding.regular.cycle
  }

  if finding.moves(:heavier) {
    if standing.heavier is some(owed) and owed.missed_by(today) > 0 { return none }
    restored.heavier = finding.heavier?.cycle
  }

  restored
}

// Voiding a run on its own day is never refused, and leaves just the standing that it found. If it
// didn't count and the spacing has changed since, the window keeps the new spacing.
pub proof fn a_same_day_void_leaves_no_trace(
  trial: Trial,
  terms: Terms,
  before: Standing,
  respaced: Cycle,
  today: Day,
) {
  claim if judging.judge(trial, terms, before) returns ruling {
    undo(ruling.finding, ruling.standing, today, :same_day) == before
  }

  claim if judging.judge(trial, terms, before) returns ruling {
    ruling.finding.regular.verdict is :met
      or undo(ruling.finding, Standing { ..ruling.standing, regular: respaced }, today, :same_day)
        == Standing { ..before, regular: respaced }
  }
}

// Voiding a run on a later day puts the window, the weak tests and the heavier test back as they
// were before it. `current` may itself have been put back, so this covers voiding several runs,
// last first.
pub proof fn a_later_void_restores_the_standing(
  trial: Trial,
  terms: Terms,
  before: Standing,
  current: Standing,
  today: Day,
) {
  claim if judging.judge(trial, terms, before) returns ruling {
    if is_back_to(current, ruling.standing)
        and undo(ruling.finding, current, today, :later_day) is some(restored) {
      is_back_to(restored, before)
    }
  }
}

// Whether two standings are the same, except that more misses may be final in the first.
spec fn is_back_to(now: Standing, was: Standing) -> Bool {
  now.weak_days == was.weak_days
    and is_same_wait(now.regular, was.regular)
    and if was.heavier is some(owed) {
      now.heavier is some(still_owed) and is_same_wait(still_owed, owed)
    } else {
      now.heavier is none
    }
}

spec fn is_same_wait(now: Cycle, was: Cycle) -> Bool {
  now == Cycle { ..was, settled: now.settled } and now.settled >= was.settled
}

spec fn missed_in(standing: Standing, today: Day) -> Int {
  standing.regular.missed_by(today)
    + if standing.heavier is some(owed) { owed.missed_by(today) } else { 0 }
}

// Whether a period was missed between two that the run met.
spec fn has_miss_within(finding: Finding) -> Bool {
  any pass in finding.repeats { pass.cycle.settled > 0 }
}

// The misses in the cycles that a run found going on, and ended.
spec fn settled_by(finding: Finding) -> Int {
  (if finding.regular.verdict is :met { finding.regular.cycle.settled } else { 0 })
    + if finding.heavier is some(checked) and checked.verdict is :met {
      checked.cycle.settled
    } else {
      0
    }
}
