// Decides what a run did for a requirement, and where that leaves the requirement.
import ./calendar { Day }
import ./checking {
  Check, Hold, Pass, Trial, asked, check_run, counts_steps, find_pass, is_pass, shows,
  takes_only_its_own_miss,
}
import ./cycle { Cycle }
import ./load { Demand }
import ./standing { Standing }
import ./terms { Terms, Test }
import ./weak_tests { are_apart, counts_weak_test, is_weak_on, weak_steps }

// How many misses were final in each of a standing's waits.
pub data Settled { regular: Size, heavier: Size }

// What was decided about one run for one requirement. It has a `heavier` check if that test was
// already owed. It keeps all that's needed to undo it.
//
// A long run's load may break off and come back in a later window. `repeats` has the regular
// periods that it met in that way, in order.
//
// Findings that older versions saved have no `settled_before`, and so can't be undone in full.
pub data Finding {
  regular: Check,
  repeats: List<Pass> = [],
  heavier: Check?,
  adds_heavier_test: Bool,
  weak_days_before: List<Day>,
  settled_before: Settled? = none,
}

// The standing that the run was judged in.
pub fn Finding.standing_before(self) -> Standing? {
  settled = try @settled_before
  Standing {
    regular: Cycle { ..@regular.cycle, settled: settled.regular },
    weak_days: @weak_days_before,
    heavier: @heavier.map(checked => Cycle { ..checked.cycle, settled: settled.heavier }),
  }
}

// Whether the run ended or began a wait for that test.
pub fn Finding.moves(self, which: Test) -> Bool {
  @check_of(which)?.verdict is some(:met) or (which is :heavier and @adds_heavier_test)
}

pub fn Finding.check_of(self, which: Test) -> Check? {
  match which {
    :regular => @regular
    :heavier => @heavier
  }
}

// The periods of that test which the run met, in order.
pub fn Finding.passes(self, which: Test) -> List<Pass> {
  claim every pass: Pass { result.has(pass) == @has_pass(which, pass) }

  first = @check_of(which)?.pass() else return []
  if which is :regular { [first] + @repeats } else { [first] }
}

pub spec fn Finding.has_pass(self, which: Test, pass: Pass) -> Bool {
  @check_of(which)?.pass() is some(first)
    and (pass == first or (which is :regular and @repeats.has(pass)))
}

pub data Ruling { finding: Finding, standing: Standing }

pub fn judge(trial: Trial, terms: Terms, standing: Standing) -> Ruling {
  claim (result.finding.regular.verdict is :met)
    == shows(trial, terms, terms.all_steps(), standing.regular)

  spec regular_demand = asked(trial, terms, terms.all_steps())
  claim settles(result.finding.regular, trial, regular_demand, standing.regular)
  claim counts_steps(result.finding.regular, trial, regular_demand)

  // Only a run that counts moves the window.
  claim if result.finding.regular.hold is some(hold) {
    repeats = result.finding.repeats
    last_day = held_until(hold, repeats, repeats.size)
    are_repeats(repeats, trial, terms, hold)
      and result.standing.regular.is_spaced_from(last_day, terms.min_days, terms.max_days)
  } else {
    result.standing.regular == standing.regular and result.finding.repeats.size == 0
  }

  // Nobody is left owing a test that the run's later days show to have been done.
  claim if result.finding.regular.verdict is :met {
    left = result.standing.regular
    not load.is_held(trial.readings, regular_demand, max(left.opens, left.began + 1))
  }

  // Testing early never buys time.
  claim if (every reading in trial.readings.items { reading.day < standing.regular.opens }) {
    result.standing.regular == standing.regular
  }

  // Testing late never hides a miss.
  claim if (every reading in trial.readings.items { reading.day > standing.regular.due }) {
    result.standing.regular == standing.regular or result.finding.regular.cycle.settled >= 1
  }

  // Nor does logging late.
  claim if result.finding.regular.pass() is some(pass) {
    takes_only_its_own_miss(pass, standing.regular)
  }

  claim (result.finding.regular.verdict is :weak)
    == (trial.kind is :test
      and terms.heavier_test is some(rule)
      and shows(trial, terms, weak_steps(terms, rule), standing.regular)
      and not shows(trial, terms, terms.all_steps(), standing.regular))

  // A properly spaced weak test is counted unless a heavier one is owed already, and nothing else
  // adds a heavier one.
  claim if result.finding.regular.verdict is :weak and standing.heavier is none {
    any day: Day {
      is_weak_on(day, trial, terms, standing.regular)
        and counts_weak_test(standing, result.standing, terms, day)
    }
  } else {
    (standing.heavier is not none or result.standing.heavier is none)
      and (result.finding.regular.verdict is :met
        or result.standing.weak_days == standing.weak_days)
  }

  // Nobody hires a load bank for trying again too soon.
  claim every counted in standing.weak_days {
    if (every reading in trial.readings.items { not are_apart(counted, reading.day, terms) }) {
      not result.finding.adds_heavier_test
    }
  }

  // A good test starts the count again. Only weak tests that were done after it, in or after the
  // window that it sets, are left.
  claim if result.finding.regular.verdict is :met {
    result.standing.weak_days == standing.weak_days.filter(
      day => day > result.standing.regular.began and day >= result.standing.regular.opens
    )
  }

  // A heavier test stays owed, with the same deadline, until a run meets it. If that run is late,
  // the misses before it are made final.
  claim if standing.heavier is some(owed) and terms.heavier_test is some(rule) {
    result.finding.heavier is some(checked)
      and (checked.verdict is :met) == shows(trial, terms, rule.all_steps(), owed)
      and settles(checked, trial, asked(trial, terms, rule.all_steps()), owed)
      and counts_steps(checked, trial, asked(trial, terms, rule.all_steps()))
      and result.standing.heavier == if checked.verdict is :met { none } else { standing.heavier }
  }

  // Doing the heavier test late never hides its miss.
  claim if standing.heavier is some(owed)
      and (every reading in trial.readings.items { reading.day > owed.due }) {
    result.standing.heavier == standing.heavier
      or (result.finding.heavier is some(checked) and checked.cycle.settled >= 1)
  }

  claim (result.finding.heavier is none) == (standing.heavier is none)
  claim result.finding.adds_heavier_test
    == (standing.heavier is none and result.standing.heavier is not none)

  claim result.finding.standing_before() == standing

  var regular =
    check_run(trial, terms.demand(:regular, trial.rated_kw), terms.counts_outages, standing.regular)
  var next = copy standing, repeats = List<Pass>()
  if regular.hold is some(hold) {
    repeats = find_repeats(trial, terms, hold)
    last_day = repeats.last()?.hold.last_day else hold.last_day
    next.regular = cycle.after_test(last_day, terms.min_days, terms.max_days)

    // A good test that's logged late doesn't excuse the weak ones that were done after it.
    next.weak_days.retain(day => day > last_day and day >= last_day + terms.min_days)
  } else if weak_tests.find_day(trial, terms, standing.regular) is some(day) {
    regular.verdict = :weak
    if standing.heavier is none {
      weak_tests.count(edit next, terms, day)
      prove counts_weak_test(standing, next, terms, day)  // This saves a long search.
    }
  }

  var heavier: Check? = none
  if standing.heavier is some(owed) {
    demand = terms.demand(:heavier, trial.rated_kw)
    checked = check_run(trial, demand, terms.counts_outages, owed)
    if checked.verdict is :met { next.heavier = none }
    heavier = checked
  }

  adds_heavier_test = standing.heavier is none and next.heavier is not none
  finding = Finding {
    regular,
    repeats,
    heavier,
    adds_heavier_test,
    weak_days_before: standing.weak_days,
    settled_before: Settled {
      regular: standing.regular.settled,
      heavier: standing.heavier?.settled else 0,
    },
  }

  Ruling { finding, standing: next }
}

// Returns the later periods that a run met, after its `first` hold. Each opens on a later day than
// the last hold ended, even with no minimum spacing, so no minutes count twice.
fn find_repeats(trial: Trial, terms: Terms, first: Hold) -> List<Pass> {
  claim are_repeats(result, trial, terms, first)
  claim every day: Day {
    if day == held_until(first, result, result.size) + max(terms.min_days, 1) {
      not load.is_held(trial.readings, asked(trial, terms, terms.all_steps()), day)
    }
  }

  var repeats = List<Pass>(), last_day = first.last_day
  loop {
    invariant last_day == held_until(first, repeats, repeats.size)

    wait = cycle.after_test(last_day, max(terms.min_days, 1), terms.max_days)
    pass = find_pass(trial, terms.demand(:regular, trial.rated_kw), wait) else return repeats
    last_day = pass.hold.last_day
    repeats.push(pass)
  }
}

// Whether a check has the run's evidence and makes the misses before it final, or else has neither.
spec fn settles(checked: Check, trial: Trial, demand: Demand, cycle: Cycle) -> Bool {
  pass = checked.pass() else return checked.cycle == cycle
  is_pass(pass, trial, demand, cycle)
}

// The day on which a run's load was last held, by its first hold and `count` of its repeats.
spec fn held_until(first: Hold, repeats: [Pass], count: Int) -> Int {
  if repeats.get(count - 1) is some(pass) { pass.hold.last_day } else { first.last_day }
}

// Whether the run met this period on a later day, in the wait that's spaced from `day`.
spec fn is_repeat(pass: Pass, trial: Trial, terms: Terms, day: Int) -> Bool {
  wait = Cycle { ..pass.cycle, settled: 0 }
  wait.is_spaced_from(day, max(terms.min_days, 1), terms.max_days)
    and is_pass(pass, trial, asked(trial, terms, terms.all_steps()), wait)
    and takes_only_its_own_miss(pass, wait)
}

spec fn are_repeats(repeats: [Pass], trial: Trial, terms: Terms, first: Hold) -> Bool {
  every i, pass in repeats { is_repeat(pass, trial, terms, held_until(first, repeats, i)) }
}
