// The lemmas for the search in src/load.stet. Nothing here runs.
part of load

pub proof fn readings_are_in_order(readings: Readings) {
  claim every j in 0..readings.items.size {
    every i in 0..j {
      readings.items[i].at.micros() < readings.items[j].at.micros()
    }
  }
}

pub proof fn steps_are_in_order(demand: Demand) {
  claim demand.turn(0) == 0
  claim every i, step in demand.steps {
    demand.turn(i + 1) == demand.turn(i) + step.minutes * 60_000_000
  }

  claim every j in 0..=demand.steps.size {
    every i in 0..j { demand.turn(i) < demand.turn(j) }
  }

  claim every j in 0..demand.steps.size {
    every i in 0..j { demand.steps[i].load_percent < demand.steps[j].load_percent }
  }
}

// Whether the time that ends at the reading at `i` would do for each of the first `count` steps
// that has begun by then, if they began at `from`.
spec fn serves(
  items: [Reading],
  demand: Demand,
  from_day: Day,
  from: Int,
  count: Int,
  i: Int,
) -> Bool {
  1 <= i < items.size and count <= demand.steps.size and every k in 0..count {
    if from + demand.turn(k) < items[i].at.micros() {
      is_unbroken(items[i - 1], items[i], demand, demand.steps[k].load_percent)
        and is_open(items[i - 1], items[i], from_day, from)
    }
  }
}

// Whether `from` is the earliest moment from which the readings before the one at `last` leave the
// first `count` steps possible. They aren't over by then.
spec fn is_searched_to(
  items: [Reading],
  demand: Demand,
  from_day: Day,
  from: Int,
  count: Int,
  last: Int,
) -> Bool {
  1 <= last <= items.size
    and items[0].at.micros() <= from
    and (if last < items.size { from <= items[last].at.micros() })
    and items[last - 1].at.micros() < from + demand.turn(count)
    and is_earliest(items, demand, from_day, from, count)
    and every i in 1..last { serves(items, demand, from_day, from, count, i) }
}

proof fn no_step_begins_early(readings: Readings, demand: Demand, from_day: Day, opened: Int) {
  spec items = readings.items

  require 0 <= opened < items.size and every i in 1..=opened { items[i].day < from_day }

  claim is_earliest(items, demand, from_day, items[opened].at.micros(), 1)

  if opened > 0 { no_step_begins_early(readings, demand, from_day, opened - 1) }
}

proof fn midnight_delays(
  readings: Readings,
  demand: Demand,
  from_day: Day,
  from: Int,
  count: Int,
  last: Int,
  until: Int,
) {
  spec items = readings.items

  require 1 <= count <= demand.steps.size
  require is_searched_to(items, demand, from_day, from, count, last)
  require items[last - 1].day < from_day
  require until <= max(from, min(calendar.start_of(from_day), items[last].at).micros())

  claim is_earliest(items, demand, from_day, until, count)

  steps_are_in_order(demand)
  prove if last > 1 { serves(items, demand, from_day, from, count, last - 1) }
  prove items[last - 1].at.micros() <= from
}

// If the time that ends at the reading at `i` won't do for step `k`, that has to begin after it.
proof fn a_dip_delays(
  items: [Reading],
  demand: Demand,
  from_day: Day,
  from: Int,
  count: Int,
  k: Int,
  i: Int,
) {
  require 1 <= i < items.size and items[i - 1].at < items[i].at
  require 0 <= k < count <= demand.steps.size
  require is_earliest(items, demand, from_day, from, count)
  require items[i - 1].at.micros() < from + demand.turn(count)
  require items[i].day < from_day
    or not is_unbroken(items[i - 1], items[i], demand, demand.steps[k].load_percent)
  claim is_earliest(items, demand, from_day, items[i].at.micros() - demand.turn(k), count)

  prove every start: Int {
    if does_steps(items, demand, from_day, start, count) {
      start + demand.turn(k) >= items[i].at.micros()
    }
  } by {
    if start + demand.turn(k) < items[i].at.micros() {
      a_load_is_kept_up(items, demand, from_day, start, count, k, i)
    }
  }
}

// Beginning later only asks less of the readings so far. If they reach to the end of the steps, the
// run did those.
proof fn a_later_start_is_served(
  readings: Readings,
  demand: Demand,
  from_day: Day,
  was: Int,
  count: Int,
  last: Int,
  from: Int,
) {
  spec items = readings.items

  require 1 <= count <= demand.steps.size and was <= from
  require is_searched_to(items, demand, from_day, was, count, last)
  require serves(items, demand, from_day, from, count, last)

  claim every i in 1..=last { serves(items, demand, from_day, from, count, i) }
  claim if from + demand.turn(count) <= items[last].at.micros() {
    does_steps(items, demand, from_day, from, count)
  }

  readings_are_in_order(readings)
}

// Once a step has begun, its load is held until the last one ends.
proof fn a_load_is_kept_up(
  items: [Reading],
  demand: Demand,
  from_day: Day,
  from: Int,
  count: Int,
  k: Int,
  i: Int,
) {
  require 1 <= i < items.size and items[i - 1].at < items[i].at
  require 0 <= k < count <= demand.steps.size
  require does_steps(items, demand, from_day, from, count)
  require items[i - 1].at.micros() < from + demand.turn(count)
  require from + demand.turn(k) < items[i].at.micros()
  claim is_unbroken(items[i - 1], items[i], demand, demand.steps[k].load_percent)
  claim items[i].day >= from_day
  decreases count - k

  if items[i - 1].at.micros() >= from + demand.turn(k + 1) {
    a_load_is_kept_up(items, demand, from_day, from, count, k + 1, i)
  }
}

// Steps that were done in a window were done on some day.
pub proof fn any_day_will_do(readings: Readings, demand: Demand, from_day: Day) {
  claim if is_held(readings, demand, from_day) { is_held(readings, demand, any_day) }
}

// The position of the first reading after this microsecond.
spec fn first_after(items: [Reading], time: Int) -> Int {
  claim 0 <= result <= items.size and every i in 0..result { items[i].at.micros() <= time }
  claim if result < items.size { items[result].at.micros() > time }

  items.find_where(reading => reading.at.micros() > time) else items.size
}

pub proof fn a_held_load_is_covered(readings: Readings, demand: Demand, from_day: Day) {
  spec items = readings.items
  claim every percent: Percent {
    every from: Int {
      every to: Int {
        if from < to and holds(items, demand, from_day, percent, from, to) {
          is_covered(items, demand.rated_kw, percent, from, to)
        }
      }
    }
  } by {
    readings_are_in_order(readings)
    (first, last) = (first_after(items, from) - 1, first_after(items, to - 1))
    prove 0 <= first < last < items.size
    prove every i in first + 1..=last { is_unbroken(items[i - 1], items[i], demand, percent) }
    prove every i in first..=last { items[i].kw.units * 100 >= demand.rated_kw.units * percent }
  }
}
