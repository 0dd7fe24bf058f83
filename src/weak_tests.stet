// Which runs are weak tests, and when there have been enough of them to add a heavier test.
import ./calendar { Day }
import ./checking { Trial, asked, shows }
import ./cycle { Cycle }
import ./load { Demand, Steps, Stretch }
import ./standing { Standing }
import ./terms { HeavierTest, Terms }

// For a run that didn't count, returns its day if it was a weak test. An outage's load isn't the
// worker's choice, so it's never one.
pub fn find_day(trial: Trial, terms: Terms, cycle: Cycle) -> Day? {
  claim (result is not none)
    == (trial.kind is :test
      and terms.heavier_test is some(rule)
      and shows(trial, terms, weak_steps(terms, rule), cycle))
  claim if result is some(day) { is_weak_on(day, trial, terms, cycle) }

  heavier = try terms.heavier_test
  if trial.kind is :outage { return none }
  regular = terms.demand(:regular, trial.rated_kw)
  light = Demand { ..regular, steps: load.steady(regular.minutes(), heavier.weak_from_percent) }
  stretch = try trial.readings.find_stretch(light, cycle.first_valid_day())
  trial.readings.items[stretch.first].day
}

// Counts a weak test, unless it's too close to another, and adds the heavier test if it's one too
// many.
pub fn count(edit standing: Standing, terms: Terms, day: Day) {
  heavier = terms.heavier_test else panic("a test is only weak under terms with a heavier test")
  spacing = max(terms.min_days, 1)
  if standing.weak_days.any(counted => (day - counted).abs() < spacing) { return }

  standing.weak_days.push(day)
  if standing.weak_days.size < heavier.after_weak_tests { return }

  latest = standing.weak_days.max() else panic("a day was just added")
  standing.heavier = cycle.after_test(latest, 0, heavier.within_days)
  standing.weak_days.clear()
}

pub spec fn weak_steps(terms: Terms, rule: HeavierTest) -> Steps {
  load.steady(terms.all_steps().sum(step => step.minutes), rule.weak_from_percent)
}

// Whether the run's first stretch at a weak test's load began on `day`.
pub spec fn is_weak_on(day: Day, trial: Trial, terms: Terms, cycle: Cycle) -> Bool {
  rule = terms.heavier_test else return false
  light = asked(trial, terms, weak_steps(terms, rule))
  items = trial.readings.items
  any stretch: Stretch {
    load.is_first_in_full(items, light, cycle.first_valid_day(), stretch)
      and items[stretch.first].day == day
  }
}

// Whether weak tests on these two days, in either order, are far enough apart for both to count.
pub spec fn are_apart(one: Int, other: Int, terms: Terms) -> Bool {
  one != other and (one >= other + terms.min_days or other >= one + terms.min_days)
}

// Whether `after` has counted a weak test on `day`, unless it's too close to one in the count. If
// it's one too many, the count starts again, and a heavier test opens on the day of the latest.
pub spec fn counts_weak_test(before: Standing, after: Standing, terms: Terms, day: Day) -> Bool {
  rule = terms.heavier_test else return false
  if (any counted in before.weak_days { not are_apart(counted, day, terms) }) {
    return after == before
  }

  if before.weak_days.size + 1 < rule.after_weak_tests {
    return after.heavier is none and after.weak_days == before.weak_days + [day]
  }

  added = after.heavier else return false
  after.weak_days.size == 0
    and added.is_spaced_from(added.opens, 0, rule.within_days)
    and (added.opens == day or before.weak_days.has(added.opens))
    and added.opens >= day
    and every earlier in before.weak_days { added.opens >= earlier }
}
