// 30% of 500 kW, which is 150 kW, for 30 minutes.
const monthly = Demand { rated_kw: 500, steps: steady(30, 30), max_gap_minutes: none }

// Day 0 starts at minute 0.
fn time_of(minute: Int) -> Moment { calendar.start_of(0) + 1m * minute }

// Makes readings from pairs of a minute and a load.
fn run(points: [(Int, Kilowatts)]) -> Readings {
  Readings {
    items: points.map(((minute, kw)) => {
      Reading { at: time_of(minute), day: minute / 1440, kw }
    }),
  }
}

fn stretch(first: Size, last: Size, from_minute: Int = 0) -> Stretch? {
  Stretch { first, last, from: time_of(from_minute) }
}

test "exactly the load for exactly the minutes is enough, and any less isn't" {
  expect run([(0, 150), (30, 150)]).find_stretch(monthly, 0) == stretch(0, 1)
  expect run([(0, 150), (29, 150)]).find_stretch(monthly, 0) is none
  expect run([(0, 150), (30, 149.99)]).find_stretch(monthly, 0) is none

  var short = run([(0, 150), (30, 150)]).items
  short[1].at -= 1ms
  expect Readings { items: short }.find_stretch(monthly, 0) is none
}

test "a dip breaks the minutes, which don't add up across it" {
  dipped = run([(0, 200), (20, 200), (21, 100), (22, 200), (47, 200)])
  expect dipped.find_stretch(monthly, 0) is none
  expect dipped.longest_hold(monthly) == 25
}

test "warming up and cooling down are left out" {
  warmed = run([(0, 0), (5, 200), (35, 200), (45, 200), (50, 0)])
  expect warmed.find_stretch(monthly, 0) == stretch(1, 3, from_minute: 5)
}

test "readings that are too far apart break the minutes" {
  strict = Demand { ..monthly, max_gap_minutes: 15 }
  expect run([(0, 200), (15, 200), (30, 200)]).find_stretch(strict, 0) == stretch(0, 2)
  expect run([(0, 200), (16, 200), (30, 200)]).find_stretch(strict, 0) is none
}

test "minutes before the first day don't count" {
  overnight = run([(1400, 200), (1440, 200), (1470, 200)])
  expect overnight.find_stretch(monthly, 1) == stretch(1, 2, from_minute: 1440)
  expect run([(1400, 200), (1440, 200), (1469, 200)]).find_stretch(monthly, 1) is none
}

test "a load that's held across the first day's midnight counts from then, without a reading there" {
  expect run([(1320, 200), (1470, 200)]).find_stretch(monthly, 1)
    == stretch(1, 1, from_minute: 1440)

  expect run([(1320, 200), (1469, 200)]).find_stretch(monthly, 1) is none
  expect run([(1320, 149), (1680, 200)]).find_stretch(monthly, 1) is none
  expect run([(1320, 200), (1680, 149)]).find_stretch(monthly, 1) is none
}

test "the gap across midnight is measured between its readings" {
  strict = Demand { ..monthly, max_gap_minutes: 20 }
  expect run([(1430, 200), (1450, 200), (1470, 200)]).find_stretch(strict, 1) is not none
  expect run([(1429, 200), (1450, 200), (1470, 200)]).find_stretch(strict, 1) is none
}

expect required_kw(333.33, 30) == 100.00
expect required_kw(500, 0) == 0

type Pause = Int where 1 <= it <= 20

test "the longest hold agrees with trying every pair of readings" (steps: List<(Pause, Bool)>) {
  var points: List<(Int, Kilowatts)> = [(0, 150), (5, 150)], minute = 5
  for (step, is_loaded) in steps {
    minute += step
    points.push((minute, if is_loaded { 150 } else { 149 }))
  }

  var longest = 0
  for first in 0..points.size {
    for last in first..points.size {
      part = points[first..last + 1]
      is_close = every i in 1..part.size { part[i].0 - part[i - 1].0 <= 15 }
      if is_close and part.all(point => point.1 == 150) {
        longest = max(longest, points[last].0 - points[first].0)
      }
    }
  }

  strict = Demand { ..monthly, max_gap_minutes: 15 }
  expect run(points).longest_hold(strict) == longest
  expect (run(points).find_stretch(strict, 0) is not none) == (longest >= 30)
}

// 250 kW for 30 minutes, and then 375 kW for 60.
const load_bank = Demand {
  ..monthly,
  steps: [Step { minutes: 30, load_percent: 50 }, Step { minutes: 60, load_percent: 75 }],
}

test "a step may begin between readings, and a higher load serves for a lower step" {
  risen = run([(0, 250), (40, 250), (45, 375), (110, 375), (115, 100)])
  expect risen.find_stretch(load_bank, 0) == stretch(1, 3, from_minute: 15)
  expect run([(0, 375), (90, 375)]).find_stretch(load_bank, 0) == stretch(0, 1)
}

test "steps are timed to the microsecond" {
  var items = run([(0, 250), (30, 375), (90, 375)]).items
  expect Readings { items }.steps_held(load_bank) == 2
  items[0].at += 1us
  expect Readings { items }.steps_held(load_bank) == 1
}

type Few = Int where 1 <= it <= 4
type Level = Int where 0 <= it <= 3

// How many steps a run does from this minute, by looking at each minute in turn. A point is a
// minute and a percentage.
fn steps_done_from(start: Int, points: [(Int, Int)], steps: [Step], max_gap: Int?) -> Int {
  var minute = start
  for done, step in steps {
    for _ in 0..step.minutes {
      earlier = points.last_where(point => point.0 <= minute) else return done
      later = points.first_where(point => point.0 > minute) else return done
      if min(earlier.1, later.1) < step.load_percent { return done }
      if max_gap is some(gap) and later.0 - earlier.0 > gap { return done }
      minute += 1
    }
  }

  steps.size
}

test "the search agrees with trying the steps from every minute" (
  lengths: (Few, Few, Few),
  changes: List<(Few, Level)>,
  max_gap: Few?,
) {
  all_steps = [
    Step { minutes: lengths.0, load_percent: 1 },
    Step { minutes: lengths.1, load_percent: 2 },
    Step { minutes: lengths.2, load_percent: 3 },
  ]

  // The run begins just before midnight. Small values are the likeliest, so they're the high loads.
  var points: List<(Int, Int)> = [(1434, 1), (1435, 2)], ended = 1435
  for (pause, drop) in changes {
    ended += pause
    points.push((ended, 3 - drop))
  }

  readings =
    run(points.map(((minute, percent)) => (minute, Kilowatts(Hundredths.units(percent * 100)))))
  for count in 1..=3 {
    steps = all_steps[..count]
    demand = Demand { rated_kw: 100, steps, max_gap_minutes: max_gap }
    done = List.filled_by(
      ended - 1434,
      i => (1434 + i, steps_done_from(1434 + i, points, steps, max_gap)),
    )
    expect readings.steps_held(demand) == done.map(it => it.1).max()
    for day in 0..=1 {
      earliest = done.first_where(it => it.0 >= day * 1440 and it.1 == count)
      expect readings.find_stretch(demand, day)?.from == earliest.map(it => time_of(it.0))
    }
  }
}
