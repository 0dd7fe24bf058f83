// A test without steps is judged as a single step. This has its own rule, which goes by readings
// and not by moments, and proves that the two agree. Nothing here runs.
part of load

// Whether the readings from `first` through `last` meet the demand, by their minutes on or after
// `from_day`.
spec fn holds_steady(
  items: [Reading],
  demand: Demand,
  from_day: Day,
  first: Int,
  last: Int,
) -> Bool {
  is_steady(items, demand, from_day, first, last)
    and items[last].at.micros() - counted_from(items, demand, from_day, first)
      >= demand.steps[0].minutes * 60_000_000
}

// When the minutes begin, in microseconds, of a stretch whose first reading is at `first`. If the
// load was held from a reading before `from_day` up to that one, they begin at midnight.
spec fn counted_from(items: [Reading], demand: Demand, from_day: Day, first: Int) -> Int {
  reading = items.get(first) else return 0
  earlier = items.get(first - 1) else return reading.at.micros()
  if earlier.day >= from_day or not is_steady(items, demand, earlier.day, first - 1, first) {
    return reading.at.micros()
  }

  max(earlier.at.micros(), min(calendar.start_of(from_day).micros(), reading.at.micros()))
}

spec fn is_steady(items: [Reading], demand: Demand, from_day: Day, first: Int, last: Int) -> Bool {
  percent = demand.steps[0].load_percent
  0 <= first <= last < items.size
    and (every i in first..=last {
      items[i].day >= from_day and items[i].kw.units * 100 >= demand.rated_kw.units * percent
    })
    and every i in first..last {
      if demand.max_gap_minutes is some(gap) {
        items[i + 1].at.micros() - items[i].at.micros() <= gap * 60_000_000
      }
    }
}

// A stretch is found whenever some readings hold the load. It has the earliest that do, and goes on
// until the load breaks or the run ends.
pub proof fn one_step_is_a_steady_load(readings: Readings, demand: Demand, from_day: Day) {
  spec items = readings.items

  require demand.steps.size == 1

  claim if readings.find_stretch(demand, from_day) returns found {
    (every first in 0..(found?.first else items.size) {
      every last in 0..items.size { not holds_steady(items, demand, from_day, first, last) }
    }) and if found is some(stretch) { is_steady_stretch(items, demand, from_day, stretch) }
  }

  readings_are_in_order(readings)
  if readings.find_stretch(demand, from_day) returns found {
    if found is some(stretch) { a_step_is_steady(readings, demand, from_day, stretch) }
    prove every first in 0..(found?.first else items.size) {
      every last in 0..items.size { not holds_steady(items, demand, from_day, first, last) }
    } by {
      if holds_steady(items, demand, from_day, first, last) {
        a_steady_load_is_a_step(readings, demand, from_day, first, last)
      }
    }
  }
}

spec fn is_steady_stretch(
  items: [Reading],
  demand: Demand,
  from_day: Day,
  stretch: Stretch,
) -> Bool {
  holds_steady(items, demand, from_day, stretch.first, stretch.last)
    and not is_steady(items, demand, from_day, stretch.last, stretch.last + 1)
    and stretch.from.micros() == counted_from(items, demand, from_day, stretch.first)
}

proof fn a_steady_load_is_a_step(
  readings: Readings,
  demand: Demand,
  from_day: Day,
  first: Int,
  last: Int,
) {
  spec items = readings.items

  require holds_steady(items, demand, from_day, first, last)

  claim does_steps(items, demand, from_day, counted_from(items, demand, from_day, first), 1)

  readings_are_in_order(readings)
}

proof fn a_step_is_steady(readings: Readings, demand: Demand, from_day: Day, stretch: Stretch) {
  spec items = readings.items

  require demand.steps.size == 1 and is_first_in_full(items, demand, from_day, stretch)

  claim is_steady_stretch(items, demand, from_day, stretch)

  readings_are_in_order(readings)
  steps_are_in_order(demand)
  next = first_after(items, stretch.from.micros())

  // The step began as early as it could, which is at a reading or at midnight.
  first = if items[next - 1].day >= from_day { next - 1 } else { next }
  a_steady_load_is_a_step(readings, demand, from_day, first, stretch.last)
}
