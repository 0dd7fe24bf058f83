// Decides what a run did for a requirement, and where that leaves the requirement.
import json { Json }
import ./calendar { Day }
import ./cycle { Cycle, Interval, Wait }
import ./load { Demand, Minutes, Percent, Rating, Readings, Step, Steps, Stretch }
import ./voiding

pub type WeakCount = Int where 1 <= it <= 100

pub type RisingSteps = List<Step>
  where 2 <= it.size <= load.max_steps, "must have 2 to 6 steps",
    load.rises(it), "must have loads that rise",
    it.sum(step => step.minutes) <= load.max_minutes, "can't total more than 43,200 minutes"

// A test is given as `steps`, or as `minutes` and `load_percent`. Returns none for any other mix.
fn steps_in(minutes: Minutes?, load_percent: Percent?, steps: RisingSteps?) -> Steps? {
  match (minutes, load_percent, steps) {
    (some(length), some(percent), none) => load.steady(length, percent)
    (none, none, some(rising)) => rising
    else => none
  }
}

// The test that's added after `after_weak_tests` properly spaced weak ones in a row. A weak test
// holds `weak_from_percent` for all of the regular minutes, but doesn't count. That floor keeps a
// weekly run with no load from being taken for a weak monthly test.
pub data HeavierTest is Json {
  after_weak_tests: WeakCount,
  weak_from_percent: Percent = 1,
  within_days: Interval,
  minutes: Minutes? = none,
  load_percent: Percent? = none,
  steps: RisingSteps? = none,
}
  where steps_in(minutes, load_percent, steps) is not none,
    "needs either minutes and load_percent, or steps"

// What the administrator requires of a test.
pub data Terms is Json {
  min_days: Wait,
  max_days: Interval,
  minutes: Minutes? = none,
  load_percent: Percent? = none,
  steps: RisingSteps? = none,
  max_reading_gap_minutes: Minutes? = none,
  counts_outages: Bool = true,
  heavier_test: HeavierTest? = none,
}
  where min_days <= max_days, "min_days can't be more than max_days",
    steps_in(minutes, load_percent, steps) is not none,
    "needs either minutes and load_percent, or steps",
    (if heavier_test is some(heavier) and steps_in(minutes, load_percent, steps) is some(regular) {
      heavier.asks_more_than(regular)
    }), "heavier_test needs more load or more minutes, and no less of either",
    (if heavier_test is some(heavier) and load_percent is some(percent) {
      heavier.weak_from_percent < percent
    }), "weak_from_percent must be less than load_percent",
    (if heavier_test is some(heavier) and steps is some(rising) {
      heavier.weak_from_percent < rising[rising.size - 1].load_percent
    }), "weak_from_percent must be less than the last step's load_percent"

fn HeavierTest.asks_more_than(self, regular: Steps) -> Bool {
  heavier = @all_steps()
  load.would_meet(heavier, regular) and not load.would_meet(regular, heavier)
}

// Whether these are the steps that were given, or else one of the given minutes and load.
spec fn are_as_given(
  found: [Step],
  minutes: Minutes?,
  percent: Percent?,
  steps: RisingSteps?,
) -> Bool {
  if steps is some(given) { return found == given }
  found.size == 1 and found[0].minutes == minutes and found[0].load_percent == percent
}

pub fn HeavierTest.all_steps(self) -> Steps {
  claim are_as_given(result, @minutes, @load_percent, @steps)

  steps_in(@minutes, @load_percent, @steps) else panic("a test is given in just one form")
}

pub fn Terms.all_steps(self) -> Steps {
  claim are_as_given(result, @minutes, @load_percent, @steps)

  steps_in(@minutes, @load_percent, @steps) else panic("a test is given in just one form")
}

pub fn Terms.demand(self, rated_kw: Rating) -> Demand {
  Demand { rated_kw, steps: @all_steps(), max_gap_minutes: @max_reading_gap_minutes }
}

pub fn Terms.heavier_demand(self, rated_kw: Rating) -> Demand {
  heavier = @heavier_test else panic("a heavier test is only owed under terms that have one")
  Demand { ..@demand(rated_kw), steps: heavier.all_steps() }
}

// The only terms that can be changed.
pub data Spacing { min_days: Wait, max_days: Interval } where min_days <= max_days

pub fn Terms.spacing(self) -> Spacing { Spacing { min_days: @min_days, max_days: @max_days } }

pub fn Terms.with_spacing(self, spacing: Spacing) -> Terms {
  Terms { ..self, min_days: spacing.min_days, max_days: spacing.max_days }
}

pub type Kind = test | outage
pub Kind is Json

// One of the two tests that a requirement can be waiting for.
pub type Test = regular | heavier
pub Test is Json

pub data Trial { kind: Kind, rated_kw: Rating, readings: Readings }

pub type Verdict =
  | met
  | weak
  | outage_not_accepted
  | before_period
  | too_soon
  | too_short
  | readings_too_far_apart
  | load_not_held

pub Verdict is Json

// When the load that made a run count began and ended. `first_day` dates the run, and the next
// window is spaced from `last_day`.
pub data Hold { from: Moment, to: Moment, first_day: Day, last_day: Day }

// How a run did against one test. `cycle` is the wait that it was judged in. If the run ended that
// wait, the misses before the run are settled in it. Only a test with steps has `steps_held`.
pub data Check {
  verdict: Verdict,
  hold: Hold?,
  longest_minutes: Int,
  steps_held: Size? = none,
  cycle: Cycle,
} where (verdict is :met) == (hold is not none)

// A period that a run met. `cycle` is the wait that this ended, with the misses before it settled.
pub data Pass { hold: Hold, cycle: Cycle }

pub fn Check.pass(self) -> Pass? { Pass { hold: try @hold, cycle: @cycle } }

// Whether a hold's times and days are those of the run's earliest stretch that counts, to its end.
spec fn is_evidence(hold: Hold, trial: Trial, demand: Demand, cycle: Cycle) -> Bool {
  items = trial.readings.items
  any stretch: Stretch {
    load.is_first_in_full(items, demand, cycle.first_valid_day(), stretch)
      and hold.from == stretch.from
      and hold.to == items[stretch.last].at
      and hold.first_day
        == (if demand.steps.size > 1 {
          calendar.day_of(hold.from)
        } else {
          items[stretch.first].day
        })
      and hold.last_day == items[stretch.last].day
  }
}

// Whether a check has `steps_held` just if its test has steps, and that's the most that the run
// did.
spec fn counts_steps(checked: Check, trial: Trial, demand: Demand) -> Bool {
  count = checked.steps_held else return demand.steps.size == 1
  demand.steps.size > 1 and load.is_most_steps(trial.readings.items, demand, load.any_day, count)
}

pub fn check_run(trial: Trial, demand: Demand, counts_outages: Bool, cycle: Cycle) -> Check {
  // A run counts exactly when it held the load in or after the window.
  claim (result.verdict is :met)
    == ((trial.kind is :test or counts_outages)
      and load.is_held(trial.readings, demand, cycle.first_valid_day()))

  claim result.verdict is not :weak
  claim counts_steps(result, trial, demand)

  // It never counts for a day before the window, and makes up for no period that ended before it.
  claim if result.hold is some(hold) {
    hold.first_day >= cycle.first_valid_day()
      and result.cycle == Cycle { ..cycle, settled: cycle.missed_by(hold.first_day) }
  } else {
    result.cycle == cycle
  }

  claim if result.hold is some(hold) { is_evidence(hold, trial, demand, cycle) }

  // An inspector is never shown minutes that the readings don't cover, or in which the load dipped.
  claim if result.hold is some(hold) {
    hold.to.micros() - hold.from.micros() >= demand.minutes() * 60_000_000
      and (any reading in trial.readings.items { reading.at == hold.to })
      and every i, step in demand.steps {
        from = hold.from.micros() + demand.turn(i)
        to = if i == demand.steps.size - 1 {
          hold.to.micros()
        } else {
          from + step.minutes * 60_000_000
        }

        load.is_covered(trial.readings.items, demand.rated_kw, step.load_percent, from, to)
      }
  } by {
    load.a_held_load_is_covered(trial.readings, demand, cycle.first_valid_day())
  }

  steps_held = trial.readings.steps_held(demand)
  unmet = Check {
    verdict: :outage_not_accepted,
    hold: none,
    longest_minutes: trial.readings.longest_hold(demand),
    steps_held: if demand.has_steps() { steps_held } else { none },
    cycle,
  }

  if trial.kind is :outage and not counts_outages { return unmet }

  proof load.any_day_will_do(trial.readings, demand, cycle.first_valid_day())
  did_every_step = steps_held == demand.steps.size
  if did_every_step and find_pass(trial, demand, cycle) is some(pass) {
    Check { ..unmet, verdict: :met, hold: pass.hold, cycle: pass.cycle }
  } else {
    Check { ..unmet, verdict: shortfall(trial.readings, demand, did_every_step, cycle) }
  }
}

// Returns the first period of this wait in which the run held the load.
fn find_pass(trial: Trial, demand: Demand, cycle: Cycle) -> Pass? {
  claim (result is not none) == load.is_held(trial.readings, demand, cycle.first_valid_day())
  claim if result is some(pass) { is_pass(pass, trial, demand, cycle) }
  claim if result is some(pass) { takes_only_its_own_miss(pass, cycle) }

  stretch = try trial.readings.find_stretch(demand, cycle.first_valid_day())
  first = trial.readings.items[stretch.first]
  last = trial.readings.items[stretch.last]
  var first_day = first.day
  if demand.has_steps() {
    first_day = calendar.day_of(stretch.from)

    // The proofs about misses need this, and the time zone's rules don't promise it.
    earliest = max(cycle.first_valid_day(), trial.readings.first().day)
    if not (earliest <= first_day <= first.day) { panic("Montana's date never goes back") }
  }

  Pass {
    hold: Hold { from: stretch.from, to: last.at, first_day, last_day: last.day },
    cycle: Cycle { ..cycle, settled: cycle.missed_by(first_day) },
  }
}

// Whether it has the run's evidence for this wait, and makes the misses before that final.
spec fn is_pass(pass: Pass, trial: Trial, demand: Demand, cycle: Cycle) -> Bool {
  is_evidence(pass.hold, trial, demand, cycle)
    and pass.cycle == Cycle { ..cycle, settled: cycle.missed_by(pass.hold.first_day) }
}

// Whether ending this wait, and spacing the next from the hold, takes at most one miss off the
// count, whatever day it's logged on. If the load was held over deadlines, it may take one more for
// each of those.
spec fn takes_only_its_own_miss(pass: Pass, cycle: Cycle) -> Bool {
  hold = pass.hold
  run_over = cycle.missed_by(hold.last_day) - cycle.missed_by(hold.first_day)
  every logged_on: Day {
    missed_since = max(0, (logged_on - hold.last_day).ceil_div(cycle.interval) - 1)
    pass.cycle.settled + missed_since >= cycle.missed_by(logged_on) - 1 - run_over
  }
}

// Says why a run didn't count, given whether it did every step on any day.
fn shortfall(readings: Readings, demand: Demand, did_every_step: Bool, cycle: Cycle) -> Verdict {
  claim result is not :met and result is not :weak

  (first, last) = (readings.first(), readings.last())
  valid_from = cycle.first_valid_day()
  if last.day < cycle.began or (cycle.settled > 0 and last.day < valid_from) {
    :before_period
  } else if last.day < valid_from or did_every_step {
    :too_soon
  } else if load.minutes_between(first, last) < demand.minutes() {
    :too_short
  } else if readings.steps_held(Demand { ..demand, max_gap_minutes: none }) == demand.steps.size {
    :readings_too_far_apart
  } else {
    :load_not_held
  }
}

// What a requirement is waiting for. `weak_days` has the day of each weak test that was counted
// since the last good one, and `heavier` is the wait for a heavier test, while one is owed.
pub data Standing { regular: Cycle, weak_days: List<Day> = [], heavier: Cycle? = none }

pub fn Standing.cycle_of(self, which: Test) -> Cycle? {
  match which {
    :regular => @regular
    :heavier => @heavier
  }
}

// The test after one on `last_done` is spaced from it. With no earlier test, the first one may be
// done from today.
pub fn first_standing(terms: Terms, last_done: Day?, today: Day) -> Standing {
  claim result.weak_days.size == 0 and result.heavier is none
  claim if last_done is some(day) {
    result.regular.is_spaced_from(day, terms.min_days, terms.max_days)
  } else {
    result.regular.is_spaced_from(today, 0, terms.max_days)
  }

  regular = match last_done {
    some(day) => cycle.after_test(day, terms.min_days, terms.max_days)
    none => cycle.after_test(today, 0, terms.max_days)
  }

  Standing { regular }
}

// Spaces the regular window anew, from the same day. A first test may still be done from that day.
pub fn respace(standing: Standing, spacing: Spacing, is_first_test: Bool) -> Standing {
  min_days = if is_first_test { 0 } else { spacing.min_days }
  Standing {
    ..standing,
    regular: cycle.after_test(standing.regular.began, min_days, spacing.max_days),
  }
}

// How many misses were final in each of a standing's waits.
pub data Settled { regular: Size, heavier: Size }

// What was decided about one run for one requirement. It has a `heavier` check if that test was
// already owed. It keeps all that's needed to undo it.
//
// A long run's load may break off and come back in a later window. `repeats` has the regular
// periods that it met in that way, in order.
//
// Findings that older versions saved have no `settled_before`, and so can't be undone in full.
pub data Finding {
  regular: Check,
  repeats: List<Pass> = [],
  heavier: Check?,
  adds_heavier_test: Bool,
  weak_days_before: List<Day>,
  settled_before: Settled? = none,
}

// The standing that the run was judged in.
pub fn Finding.standing_before(self) -> Standing? {
  settled = try @settled_before
  Standing {
    regular: Cycle { ..@regular.cycle, settled: settled.regular },
    weak_days: @weak_days_before,
    heavier: @heavier.map(checked => Cycle { ..checked.cycle, settled: settled.heavier }),
  }
}

// Whether the run ended or began a wait for that test.
pub fn Finding.moves(self, which: Test) -> Bool {
  @check_of(which)?.verdict is some(:met) or (which is :heavier and @adds_heavier_test)
}

pub fn Finding.check_of(self, which: Test) -> Check? {
  match which {
    :regular => @regular
    :heavier => @heavier
  }
}

// The periods of that test which the run met, in order.
pub fn Finding.passes(self, which: Test) -> List<Pass> {
  claim every pass: Pass { result.has(pass) == @has_pass(which, pass) }

  first = @check_of(which)?.pass() else return []
  if which is :regular { [first] + @repeats } else { [first] }
}

pub spec fn Finding.has_pass(self, which: Test, pass: Pass) -> Bool {
  @check_of(which)?.pass() is some(first)
    and (pass == first or (which is :regular and @repeats.has(pass)))
}

pub data Ruling { finding: Finding, standing: Standing }

// What these terms ask of this run's equipment, for a test with these steps.
spec fn asked(trial: Trial, terms: Terms, steps: Steps) -> Demand {
  Demand { rated_kw: trial.rated_kw, steps, max_gap_minutes: terms.max_reading_gap_minutes }
}

// Whether the run is of a kind that may count, and did these steps once the cycle's window had
// opened.
spec fn shows(trial: Trial, terms: Terms, steps: Steps, cycle: Cycle) -> Bool {
  (trial.kind is :test or terms.counts_outages)
    and load.is_held(trial.readings, asked(trial, terms, steps), cycle.first_valid_day())
}

// Whether a check has the run's evidence and makes the misses before it final, or else has neither.
spec fn settles(checked: Check, trial: Trial, demand: Demand, cycle: Cycle) -> Bool {
  pass = checked.pass() else return checked.cycle == cycle
  is_pass(pass, trial, demand, cycle)
}

// The day on which a run's load was last held, by its first hold and `count` of its repeats.
spec fn held_until(first: Hold, repeats: [Pass], count: Int) -> Int {
  if repeats.get(count - 1) is some(pass) { pass.hold.last_day } else { first.last_day }
}

// Whether the run met this period on a later day, in the wait that's spaced from `day`.
spec fn is_repeat(pass: Pass, trial: Trial, terms: Terms, day: Int) -> Bool {
  wait = Cycle { ..pass.cycle, settled: 0 }
  wait.is_spaced_from(day, max(terms.min_days, 1), terms.max_days)
    and is_pass(pass, trial, asked(trial, terms, terms.all_steps()), wait)
    and takes_only_its_own_miss(pass, wait)
}

spec fn are_repeats(repeats: [Pass], trial: Trial, terms: Terms, first: Hold) -> Bool {
  every i, pass in repeats { is_repeat(pass, trial, terms, held_until(first, repeats, i)) }
}

spec fn weak_steps(terms: Terms, rule: HeavierTest) -> Steps {
  load.steady(terms.all_steps().sum(step => step.minutes), rule.weak_from_percent)
}

// Whether the run's first stretch at a weak test's load began on `day`.
spec fn is_weak_on(day: Day, trial: Trial, terms: Terms, cycle: Cycle) -> Bool {
  rule = terms.heavier_test else return false
  light = asked(trial, terms, weak_steps(terms, rule))
  items = trial.readings.items
  any stretch: Stretch {
    load.is_first_in_full(items, light, cycle.first_valid_day(), stretch)
      and items[stretch.first].day == day
  }
}

// Whether weak tests on these two days, in either order, are far enough apart for both to count.
spec fn are_apart(one: Int, other: Int, terms: Terms) -> Bool {
  one != other and (one >= other + terms.min_days or other >= one + terms.min_days)
}

// Whether `after` has counted a weak test on `day`, unless it's too close to one in the count. If
// it's one too many, the count starts again, and a heavier test opens on the day of the latest.
spec fn counts_weak_test(before: Standing, after: Standing, terms: Terms, day: Day) -> Bool {
  rule = terms.heavier_test else return false
  if (any counted in before.weak_days { not are_apart(counted, day, terms) }) {
    return after == before
  }

  if before.weak_days.size + 1 < rule.after_weak_tests {
    return after.heavier is none and after.weak_days == before.weak_days + [day]
  }

  added = after.heavier else return false
  after.weak_days.size == 0
    and added.is_spaced_from(added.opens, 0, rule.within_days)
    and (added.opens == day or before.weak_days.has(added.opens))
    and added.opens >= day
    and every earlier in before.weak_days { added.opens >= earlier }
}

pub fn judge(trial: Trial, terms: Terms, standing: Standing) -> Ruling {
  claim (result.finding.regular.verdict is :met)
    == shows(trial, terms, terms.all_steps(), standing.regular)

  spec regular_demand = asked(trial, terms, terms.all_steps())
  claim settles(result.finding.regular, trial, regular_demand, standing.regular)
  claim counts_steps(result.finding.regular, trial, regular_demand)

  // Only a run that counts moves the window.
  claim if result.finding.regular.hold is some(hold) {
    repeats = result.finding.repeats
    last_day = held_until(hold, repeats, repeats.size)
    are_repeats(repeats, trial, terms, hold)
      and result.standing.regular.is_spaced_from(last_day, terms.min_days, terms.max_days)
  } else {
    result.standing.regular == standing.regular and result.finding.repeats.size == 0
  }

  // Nobody is left owing a test that the run's later days show to have been done.
  claim if result.finding.regular.verdict is :met {
    left = result.standing.regular
    not load.is_held(trial.readings, regular_demand, max(left.opens, left.began + 1))
  }

  // Testing early never buys time.
  claim if (every reading in trial.readings.items { reading.day < standing.regular.opens }) {
    result.standing.regular == standing.regular
  }

  // Testing late never hides a miss.
  claim if (every reading in trial.readings.items { reading.day > standing.regular.due }) {
    result.standing.regular == standing.regular or result.finding.regular.cycle.settled >= 1
  }

  // Nor does logging late.
  claim if result.finding.regular.pass() is some(pass) {
    takes_only_its_own_miss(pass, standing.regular)
  }

  claim (result.finding.regular.verdict is :weak)
    == (trial.kind is :test
      and terms.heavier_test is some(rule)
      and shows(trial, terms, weak_steps(terms, rule), standing.regular)
      and not shows(trial, terms, terms.all_steps(), standing.regular))

  // A properly spaced weak test is counted unless a heavier one is owed already, and nothing else
  // adds a heavier one.
  claim if result.finding.regular.verdict is :weak and standing.heavier is none {
    any day: Day {
      is_weak_on(day, trial, terms, standing.regular)
        and counts_weak_test(standing, result.standing, terms, day)
    }
  } else {
    (standing.heavier is not none or result.standing.heavier is none)
      and (result.finding.regular.verdict is :met
        or result.standing.weak_days == standing.weak_days)
  }

  // Nobody hires a load bank for trying again too soon.
  claim every counted in standing.weak_days {
    if (every reading in trial.readings.items { not are_apart(counted, reading.day, terms) }) {
      not result.finding.adds_heavier_test
    }
  }

  // A good test starts the count again. Only weak tests that were done after it, in or after the
  // window that it sets, are left.
  claim if result.finding.regular.verdict is :met {
    result.standing.weak_days == standing.weak_days.filter(
      day => day > result.standing.regular.began and day >= result.standing.regular.opens
    )
  }

  // A heavier test stays owed, with the same deadline, until a run meets it. If that run is late,
  // the misses before it are made final.
  claim if standing.heavier is some(owed) and terms.heavier_test is some(rule) {
    result.finding.heavier is some(checked)
      and (checked.verdict is :met) == shows(trial, terms, rule.all_steps(), owed)
      and settles(checked, trial, asked(trial, terms, rule.all_steps()), owed)
      and counts_steps(checked, trial, asked(trial, terms, rule.all_steps()))
      and result.standing.heavier == if checked.verdict is :met { none } else { standing.heavier }
  }

  // Doing the heavier test late never hides its miss.
  claim if standing.heavier is some(owed)
      and (every reading in trial.readings.items { reading.day > owed.due }) {
    result.standing.heavier == standing.heavier
      or (result.finding.heavier is some(checked) and checked.cycle.settled >= 1)
  }

  claim (result.finding.heavier is none) == (standing.heavier is none)
  claim result.finding.adds_heavier_test
    == (standing.heavier is none and result.standing.heavier is not none)

  claim result.finding.standing_before() == standing

  var regular =
    check_run(trial, terms.demand(trial.rated_kw), terms.counts_outages, standing.regular)
  var next = copy standing, repeats = List<Pass>()
  if regular.hold is some(hold) {
    repeats = find_repeats(trial, terms, hold)
    last_day = repeats.last()?.hold.last_day else hold.last_day
    next.regular = cycle.after_test(last_day, terms.min_days, terms.max_days)

    // A good test that's logged late doesn't excuse the weak ones that were done after it.
    next.weak_days.retain(day => day > last_day and day >= last_day + terms.min_days)
  } else if weak_day(trial, terms, standing.regular) is some(day) {
    regular.verdict = :weak
    if standing.heavier is none {
      next.add_weak_test(terms, day)
      prove counts_weak_test(standing, next, terms, day)  // This saves a long search.
    }
  }

  var heavier: Check? = none
  if standing.heavier is some(owed) {
    checked = check_run(trial, terms.heavier_demand(trial.rated_kw), terms.counts_outages, owed)
    if checked.verdict is :met { next.heavier = none }
    heavier = checked
  }

  adds_heavier_test = standing.heavier is none and next.heavier is not none
  finding = Finding {
    regular,
    repeats,
    heavier,
    adds_heavier_test,
    weak_days_before: standing.weak_days,
    settled_before: Settled {
      regular: standing.regular.settled,
      heavier: standing.heavier?.settled else 0,
    },
  }

  Ruling { finding, standing: next }
}

// Returns the later periods that a run met, after its `first` hold. Each opens on a later day than
// the last hold ended, even with no minimum spacing, so no minutes count twice.
fn find_repeats(trial: Trial, terms: Terms, first: Hold) -> List<Pass> {
  claim are_repeats(result, trial, terms, first)
  claim every day: Day {
    if day == held_until(first, result, result.size) + max(terms.min_days, 1) {
      not load.is_held(trial.readings, asked(trial, terms, terms.all_steps()), day)
    }
  }

  var repeats = List<Pass>(), last_day = first.last_day
  loop {
    invariant last_day == held_until(first, repeats, repeats.size)

    wait = cycle.after_test(last_day, max(terms.min_days, 1), terms.max_days)
    pass = find_pass(trial, terms.demand(trial.rated_kw), wait) else return repeats
    last_day = pass.hold.last_day
    repeats.push(pass)
  }
}

// For a run that didn't count, returns its day if it was a weak test. An outage's load isn't the
// worker's choice, so it's never one.
fn weak_day(trial: Trial, terms: Terms, cycle: Cycle) -> Day? {
  claim (result is not none)
    == (trial.kind is :test
      and terms.heavier_test is some(rule)
      and shows(trial, terms, weak_steps(terms, rule), cycle))
  claim if result is some(day) { is_weak_on(day, trial, terms, cycle) }

  heavier = try terms.heavier_test
  if trial.kind is :outage { return none }
  regular = terms.demand(trial.rated_kw)
  light = Demand { ..regular, steps: load.steady(regular.minutes(), heavier.weak_from_percent) }
  stretch = try trial.readings.find_stretch(light, cycle.first_valid_day())
  trial.readings.items[stretch.first].day
}

fn Standing.add_weak_test(edit self, terms: Terms, day: Day) {
  heavier = terms.heavier_test else panic("a test is only weak under terms with a heavier test")
  spacing = max(terms.min_days, 1)
  if @weak_days.any(counted => (day - counted).abs() < spacing) { return }

  @weak_days.push(day)
  if @weak_days.size < heavier.after_weak_tests { return }

  latest = @weak_days.max() else panic("a day was just added")
  @heavier = cycle.after_test(latest, 0, heavier.within_days)
  @weak_days.clear()
}
