// What a requirement is waiting for, when it's added and when its spacing changes. What a run does
// to that is in src/judging.stet.
import ./calendar { Day }
import ./cycle { Cycle }
import ./terms { Spacing, Terms, Test }

// `weak_days` has the day of each weak test that was counted since the last good one, and `heavier`
// is the wait for a heavier test, while one is owed.
pub data Standing { regular: Cycle, weak_days: List<Day> = [], heavier: Cycle? = none }

pub fn Standing.cycle_of(self, which: Test) -> Cycle? {
  match which {
    :regular => @regular
    :heavier => @heavier
  }
}

// The test after one on `last_done` is spaced from it. With no earlier test, the first one may be
// done from today.
pub fn Standing.first(terms: Terms, last_done: Day?, today: Day) -> Standing {
  claim result.weak_days.size == 0 and result.heavier is none
  claim if last_done is some(day) {
    result.regular.is_spaced_from(day, terms.min_days, terms.max_days)
  } else {
    result.regular.is_spaced_from(today, 0, terms.max_days)
  }

  regular = match last_done {
    some(day) => cycle.after_test(day, terms.min_days, terms.max_days)
    none => cycle.after_test(today, 0, terms.max_days)
  }

  Standing { regular }
}

// Spaces the regular window anew, from the same day. A first test may still be done from that day.
pub fn Standing.respaced(self, spacing: Spacing, is_first_test: Bool) -> Standing {
  min_days = if is_first_test { 0 } else { spacing.min_days }
  Standing { ..self, regular: cycle.after_test(@regular.began, min_days, spacing.max_days) }
}
