// Checks one run against one test: whether it counts, for which period, and if not, why not.
import json { Json }
import ./calendar { Day }
import ./cycle { Cycle }
import ./load { Demand, Rating, Readings, Steps, Stretch }
import ./terms { Terms }

pub type Kind = test | outage
pub Kind is Json

pub data Trial { kind: Kind, rated_kw: Rating, readings: Readings }

pub type Verdict =
  | met
  | weak
  | outage_not_accepted
  | before_period
  | too_soon
  | too_short
  | readings_too_far_apart
  | load_not_held

pub Verdict is Json

// When the load that made a run count began and ended. `first_day` dates the run, and the next
// window is spaced from `last_day`.
pub data Hold { from: Moment, to: Moment, first_day: Day, last_day: Day }

// How a run did against one test. `cycle` is the wait that it was judged in. If the run ended that
// wait, the misses before the run are settled in it. Only a test with steps has `steps_held`.
pub data Check {
  verdict: Verdict,
  hold: Hold?,
  longest_minutes: Int,
  steps_held: Size? = none,
  cycle: Cycle,
} where (verdict is :met) == (hold is not none)

// A period that a run met. `cycle` is the wait that this ended, with the misses before it settled.
pub data Pass { hold: Hold, cycle: Cycle }

pub fn Check.pass(self) -> Pass? { Pass { hold: try @hold, cycle: @cycle } }

pub fn check_run(trial: Trial, demand: Demand, counts_outages: Bool, cycle: Cycle) -> Check {
  // A run counts exactly when it held the load in or after the window.
  claim (result.verdict is :met)
    == ((trial.kind is :test or counts_outages)
      and load.is_held(trial.readings, demand, cycle.first_valid_day()))

  claim result.verdict is not :weak
  claim counts_steps(result, trial, demand)

  // It never counts for a day before the window, and makes up for no period that ended before it.
  claim if result.hold is some(hold) {
    hold.first_day >= cycle.first_valid_day()
      and result.cycle == Cycle { ..cycle, settled: cycle.missed_by(hold.first_day) }
  } else {
    result.cycle == cycle
  }

  claim if result.hold is some(hold) { is_evidence(hold, trial, demand, cycle) }

  // It's dated within its own readings.
  claim if result.hold is some(hold) {
    (any reading in trial.readings.items { reading.day <= hold.first_day })
      and any reading in trial.readings.items { reading.day >= hold.first_day }
  }

  // An inspector is never shown minutes that the readings don't cover, or in which the load dipped.
  claim if result.hold is some(hold) {
    hold.to.micros() - hold.from.micros() >= demand.minutes() * 60_000_000
      and (any reading in trial.readings.items { reading.at == hold.to })
      and every i, step in demand.steps {
        from = hold.from.micros() + demand.turn(i)
        to = if i == demand.steps.size - 1 {
          hold.to.micros()
        } else {
          from + step.minutes * 60_000_000
        }

        load.is_covered(trial.readings.items, demand.rated_kw, step.load_percent, from, to)
      }
  } by {
    load.a_held_load_is_covered(trial.readings, demand, cycle.first_valid_day())
  }

  steps_held = trial.readings.steps_held(demand)
  unmet = Check {
    verdict: :outage_not_accepted,
    hold: none,
    longest_minutes: trial.readings.longest_hold(demand),
    steps_held: if demand.has_steps() { steps_held } else { none },
    cycle,
  }

  if trial.kind is :outage and not counts_outages { return unmet }

  proof load.any_day_will_do(trial.readings, demand, cycle.first_valid_day())
  did_every_step = steps_held == demand.steps.size
  if did_every_step and find_pass(trial, demand, cycle) is some(pass) {
    Check { ..unmet, verdict: :met, hold: pass.hold, cycle: pass.cycle }
  } else {
    Check { ..unmet, verdict: shortfall(trial.readings, demand, did_every_step, cycle) }
  }
}

// Returns the first period of this wait in which the run held the load.
pub fn find_pass(trial: Trial, demand: Demand, cycle: Cycle) -> Pass? {
  claim (result is not none) == load.is_held(trial.readings, demand, cycle.first_valid_day())
  claim if result is some(pass) { is_pass(pass, trial, demand, cycle) }
  claim if result is some(pass) { takes_only_its_own_miss(pass, cycle) }

  stretch = try trial.readings.find_stretch(demand, cycle.first_valid_day())
  first = trial.readings.items[stretch.first]
  last = trial.readings.items[stretch.last]
  var first_day = first.day
  if demand.has_steps() {
    first_day = calendar.day_of(stretch.from)

    // The proofs about misses need this, and the time zone's rules don't promise it.
    earliest = max(cycle.first_valid_day(), trial.readings.first().day)
    if not (earliest <= first_day <= first.day) { panic("Montana's date never goes back") }
  }

  Pass {
    hold: Hold { from: stretch.from, to: last.at, first_day, last_day: last.day },
    cycle: Cycle { ..cycle, settled: cycle.missed_by(first_day) },
  }
}

// Says why a run didn't count, given whether it did every step on any day.
fn shortfall(readings: Readings, demand: Demand, did_every_step: Bool, cycle: Cycle) -> Verdict {
  claim result is not :met and result is not :weak

  (first, last) = (readings.first(), readings.last())
  valid_from = cycle.first_valid_day()
  if last.day < cycle.began or (cycle.settled > 0 and last.day < valid_from) {
    :before_period
  } else if last.day < valid_from or did_every_step {
    :too_soon
  } else if load.minutes_between(first, last) < demand.minutes() {
    :too_short
  } else if readings.steps_held(Demand { ..demand, max_gap_minutes: none }) == demand.steps.size {
    :readings_too_far_apart
  } else {
    :load_not_held
  }
}

// What these terms ask of this run's equipment, for a test with these steps.
pub spec fn asked(trial: Trial, terms: Terms, steps: Steps) -> Demand {
  Demand { rated_kw: trial.rated_kw, steps, max_gap_minutes: terms.max_reading_gap_minutes }
}

// Whether the run is of a kind that may count, and did these steps once the cycle's window had
// opened.
pub spec fn shows(trial: Trial, terms: Terms, steps: Steps, cycle: Cycle) -> Bool {
  (trial.kind is :test or terms.counts_outages)
    and load.is_held(trial.readings, asked(trial, terms, steps), cycle.first_valid_day())
}

// Whether a hold's times and days are those of the run's earliest stretch that counts, to its end.
spec fn is_evidence(hold: Hold, trial: Trial, demand: Demand, cycle: Cycle) -> Bool {
  items = trial.readings.items
  any stretch: Stretch {
    load.is_first_in_full(items, demand, cycle.first_valid_day(), stretch)
      and hold.from == stretch.from
      and hold.to == items[stretch.last].at
      and hold.first_day
        == (if demand.steps.size > 1 {
          calendar.day_of(hold.from)
        } else {
          items[stretch.first].day
        })
      and hold.last_day == items[stretch.last].day
  }
}

// Whether a check has `steps_held` just if its test has steps, and that's the most that the run
// did.
pub spec fn counts_steps(checked: Check, trial: Trial, demand: Demand) -> Bool {
  count = checked.steps_held else return demand.steps.size == 1
  demand.steps.size > 1 and load.is_most_steps(trial.readings.items, demand, load.any_day, count)
}

// Whether it has the run's evidence for this wait, and makes the misses before that final.
pub spec fn is_pass(pass: Pass, trial: Trial, demand: Demand, cycle: Cycle) -> Bool {
  is_evidence(pass.hold, trial, demand, cycle)
    and pass.cycle == Cycle { ..cycle, settled: cycle.missed_by(pass.hold.first_day) }
}

// Whether ending this wait, and spacing the next from the hold, takes at most one miss off the
// count, whatever day it's logged on. If the load was held over deadlines, it may take one more for
// each of those.
pub spec fn takes_only_its_own_miss(pass: Pass, cycle: Cycle) -> Bool {
  hold = pass.hold
  run_over = cycle.missed_by(hold.last_day) - cycle.missed_by(hold.first_day)
  every logged_on: Day {
    missed_since = max(0, (logged_on - hold.last_day).ceil_div(cycle.interval) - 1)
    pass.cycle.settled + missed_since >= cycle.missed_by(logged_on) - 1 - run_over
  }
}
