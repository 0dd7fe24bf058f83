// Decides what a run did for a requirement, and where that leaves the requirement.
import json { Json }
import ./calendar { Day }
import ./cycle { Cycle, Interval, Wait }
import ./load { Demand, Minutes, Percent, Rating, Readings }

// What the administrator requires of a test.
pub data Terms is Json {
  min_days: Wait,
  max_days: Interval,
  minutes: Minutes,
  load_percent: Percent,
  max_reading_gap_minutes: Minutes? = none,
  counts_outages: Bool = true,
} where min_days <= max_days, "min_days can't be more than max_days"

pub fn Terms.demand(self, rated_kw: Rating) -> Demand {
  Demand {
    rated_kw,
    percent: @load_percent,
    minutes: @minutes,
    max_gap_minutes: @max_reading_gap_minutes,
  }
}

pub type Kind = test | outage
pub Kind is Json

pub data Trial { kind: Kind, rated_kw: Rating, readings: Readings }

pub type Verdict =
  | met
  | outage_not_accepted
  | before_period
  | too_soon
  | too_short
  | readings_too_far_apart
  | load_not_held

pub Verdict is Json

// When the load that made a run count began and ended.
pub data Hold { from: Moment, to: Moment, first_day: Day, last_day: Day }

// How a run did against one test. `cycle` is the wait that it was judged in. If the run ended that
// wait, the misses before the run are settled in it.
pub data Check { verdict: Verdict, hold: Hold?, longest_minutes: Int, cycle: Cycle }
  where (verdict is :met) == (hold is not none)

pub fn check_run(trial: Trial, demand: Demand, counts_outages: Bool, cycle: Cycle) -> Check {
  // A run counts exactly when it held the load in or after the window.
  claim (result.verdict is :met)
    == ((trial.kind is :test or counts_outages)
      and load.is_held(trial.readings, demand, cycle.first_valid_day()))

  // It never counts for a day before the window, and makes up for no period that ended before it.
  claim if result.hold is some(hold) {
    hold.first_day >= cycle.first_valid_day()
      and result.cycle == Cycle { ..cycle, settled: cycle.missed_by(hold.first_day) }
  } else {
    result.cycle == cycle
  }

  longest_minutes = trial.readings.longest_hold(demand)
  if trial.kind is :outage and not counts_outages {
    return Check { verdict: :outage_not_accepted, hold: none, longest_minutes, cycle }
  }

  stretch = trial.readings.find_stretch(demand, cycle.first_valid_day()) else {
    verdict = shortfall(trial.readings, demand, cycle)
    return Check { verdict, hold: none, longest_minutes, cycle }
  }

  (first, last) = (trial.readings.items[stretch.first], trial.readings.items[stretch.last])
  Check {
    verdict: :met,
    hold: Hold { from: first.at, to: last.at, first_day: first.day, last_day: last.day },
    longest_minutes,
    cycle: Cycle { ..cycle, settled: cycle.missed_by(first.day) },
  }
}

// Says why a run didn't count.
fn shortfall(readings: Readings, demand: Demand, cycle: Cycle) -> Verdict {
  claim result is not :met

  (first, last) = (readings.first(), readings.last())
  valid_from = cycle.first_valid_day()
  if last.day < cycle.began or (cycle.settled > 0 and last.day < valid_from) {
    :before_period
  } else if last.day < valid_from or readings.longest_hold(demand) >= demand.minutes {
    :too_soon
  } else if load.minutes_between(first, last) < demand.minutes {
    :too_short
  } else if readings.longest_hold(Demand { ..demand, max_gap_minutes: none }) >= demand.minutes {
    :readings_too_far_apart
  } else {
    :load_not_held
  }
}

// What a requirement is waiting for.
pub data Standing { regular: Cycle }

// The test after one on `last_done` is spaced from it. With no earlier test, the first one may be
// done from today.
pub fn first_standing(terms: Terms, last_done: Day?, today: Day) -> Standing {
  regular = match last_done {
    some(day) => cycle.after_test(day, terms.min_days, terms.max_days)
    none => cycle.after_test(today, 0, terms.max_days)
  }

  Standing { regular }
}

// What was decided about one run for one requirement.
pub data Finding { regular: Check }

pub data Ruling { finding: Finding, standing: Standing }

pub fn judge(trial: Trial, terms: Terms, standing: Standing) -> Ruling {
  regular = check_run(trial, terms.demand(trial.rated_kw), terms.counts_outages, standing.regular)
  var next = copy standing
  if regular.hold is some(hold) {
    next.regular = cycle.after_test(hold.last_day, terms.min_days, terms.max_days)
  }

  Ruling { finding: Finding { regular }, standing: next }
}
