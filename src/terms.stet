// What an administrator may require of a test, and which terms are refused.
import json { Json }
import ./cycle { Interval, Wait }
import ./load { Demand, Minutes, Percent, Rating, Step, Steps }

// One of the two tests that a requirement can be waiting for.
pub type Test = regular | heavier
pub Test is Json

pub type WeakCount = Int where 1 <= it <= 100

pub type RisingSteps = List<Step>
  where 2 <= it.size <= load.max_steps, "must have 2 to 6 steps",
    load.rises(it), "must have loads that rise",
    it.sum(step => step.minutes) <= load.max_minutes, "can't total more than 43,200 minutes"

// A test is given as `steps`, or as `minutes` and `load_percent`. Returns none for any other mix.
fn steps_in(minutes: Minutes?, load_percent: Percent?, steps: RisingSteps?) -> Steps? {
  match (minutes, load_percent, steps) {
    (some(length), some(percent), none) => load.steady(length, percent)
    (none, none, some(rising)) => rising
    else => none
  }
}

// The test that's added after `after_weak_tests` properly spaced weak ones in a row. A weak test
// holds `weak_from_percent` for all of the regular minutes, but doesn't count. That floor keeps a
// weekly run with no load from being taken for a weak monthly test.
pub data HeavierTest is Json {
  after_weak_tests: WeakCount,
  weak_from_percent: Percent = 1,
  within_days: Interval,
  minutes: Minutes? = none,
  load_percent: Percent? = none,
  steps: RisingSteps? = none,
}
  where steps_in(minutes, load_percent, steps) is not none,
    "needs either minutes and load_percent, or steps"

// What the administrator requires of a test.
pub data Terms is Json {
  min_days: Wait,
  max_days: Interval,
  minutes: Minutes? = none,
  load_percent: Percent? = none,
  steps: RisingSteps? = none,
  max_reading_gap_minutes: Minutes? = none,
  counts_outages: Bool = true,
  heavier_test: HeavierTest? = none,
}
  where min_days <= max_days, "min_days can't be more than max_days",
    steps_in(minutes, load_percent, steps) is not none,
    "needs either minutes and load_percent, or steps",
    (if heavier_test is some(heavier) and steps_in(minutes, load_percent, steps) is some(regular) {
      heavier.asks_more_than(regular)
    }), "heavier_test needs more load or more minutes, and no less of either",
    (if heavier_test is some(heavier) and load_percent is some(percent) {
      heavier.weak_from_percent < percent
    }), "weak_from_percent must be less than load_percent",
    (if heavier_test is some(heavier) and steps is some(rising) {
      heavier.weak_from_percent < rising[rising.size - 1].load_percent
    }), "weak_from_percent must be less than the last step's load_percent"

fn HeavierTest.asks_more_than(self, regular: Steps) -> Bool {
  heavier = @all_steps()
  load.would_meet(heavier, regular) and not load.would_meet(regular, heavier)
}

pub fn HeavierTest.all_steps(self) -> Steps {
  claim are_as_given(result, @minutes, @load_percent, @steps)

  steps_in(@minutes, @load_percent, @steps) else panic("a test is given in just one form")
}

pub fn Terms.all_steps(self) -> Steps {
  claim are_as_given(result, @minutes, @load_percent, @steps)

  steps_in(@minutes, @load_percent, @steps) else panic("a test is given in just one form")
}

// What a run of equipment with this rating has to show, to meet that test. Returns none if these
// terms have no such test.
pub fn Terms.find_demand(self, which: Test, rated_kw: Rating) -> Demand? {
  steps = match which {
    :regular => @all_steps()
    :heavier => (try @heavier_test).all_steps()
  }

  Demand { rated_kw, steps, max_gap_minutes: @max_reading_gap_minutes }
}

// The same for a test that's owed.
pub fn Terms.demand(self, which: Test, rated_kw: Rating) -> Demand {
  @find_demand(which, rated_kw) else panic("a heavier test is only owed under terms that have one")
}

// The only terms that can be changed.
pub data Spacing { min_days: Wait, max_days: Interval } where min_days <= max_days

pub fn Terms.spacing(self) -> Spacing { Spacing { min_days: @min_days, max_days: @max_days } }

pub fn Terms.with_spacing(self, spacing: Spacing) -> Terms {
  Terms { ..self, min_days: spacing.min_days, max_days: spacing.max_days }
}

// Whether these are the steps that were given, or else one of the given minutes and load.
spec fn are_as_given(
  found: [Step],
  minutes: Minutes?,
  percent: Percent?,
  steps: RisingSteps?,
) -> Bool {
  if steps is some(given) { return found == given }
  found.size == 1 and found[0].minutes == minutes and found[0].load_percent == percent
}
