// Whether a run's readings show that it held a load for enough unbroken minutes.
import ./calendar { Day }

pub type Hundredths = Decimal(2)
pub type Kilowatts = Hundredths where 0 <= it <= 100_000

// The output on a generator's nameplate. Required loads are percentages of it.
pub type Rating = Kilowatts where it > 0

pub type Percent = Int where 0 <= it <= 200
pub type Minutes = Int where 1 <= it <= 43_200

// `day` is the hospital's date at the time of the reading.
pub data Reading { at: Moment, day: Day, kw: Kilowatts }

// A run lasts from its first reading to its last.
pub data Readings { items: List<Reading> }
  where items.size >= 2 and every i in 1..items.size { items[i - 1].at < items[i].at }

pub fn Readings.first(self) -> Reading { @items[0] }

pub fn Readings.last(self) -> Reading { @items[@items.size - 1] }

// Returns the first two neighboring readings that are more than 24 hours apart.
pub fn Readings.find_long_gap(self) -> (Reading, Reading)? {
  claim (result is none) == @has_no_long_gap()

  for i in 1..@items.size {
    if @items[i].at - @items[i - 1].at > 24h { return (@items[i - 1], @items[i]) }
  }

  none
}

pub spec fn Readings.has_no_long_gap(self) -> Bool {
  every i in 1..@items.size { @items[i].at - @items[i - 1].at <= 24h }
}

// What a run has to show. Readings that are more than `max_gap_minutes` apart break its minutes.
pub data Demand { rated_kw: Rating, percent: Percent, minutes: Minutes, max_gap_minutes: Minutes? }

// Part of a run, as the positions of its first and last readings. Its minutes are counted `from`
// the first one, or from the midnight before it if the load was already being held as a window
// opened.
pub data Stretch { first: Size, last: Size, from: Moment }

// Whether the readings from `first` through `last` meet the demand, by their minutes on or after
// `from_day`.
pub spec fn holds(items: [Reading], demand: Demand, from_day: Day, first: Int, last: Int) -> Bool {
  is_unbroken(items, demand, from_day, first, last)
    and items[last].at.micros() - counted_from(items, demand, from_day, first)
      >= demand.minutes * 60_000_000
}

// When the minutes begin, in microseconds, of a stretch whose first reading is at `first`. If the
// load was held from a reading before `from_day` up to that one, they begin at midnight.
pub spec fn counted_from(items: [Reading], demand: Demand, from_day: Day, first: Int) -> Int {
  reading = items.get(first) else return 0
  earlier = items.get(first - 1) else return reading.at.micros()
  if earlier.day >= from_day or not is_unbroken(items, demand, earlier.day, first - 1, first) {
    return reading.at.micros()
  }

  max(earlier.at.micros(), min(calendar.start_of(from_day).micros(), reading.at.micros()))
}

spec fn is_unbroken(
  items: [Reading],
  demand: Demand,
  from_day: Day,
  first: Int,
  last: Int,
) -> Bool {
  0 <= first <= last < items.size
    and (every i in first..=last {
      items[i].day >= from_day and items[i].kw.units * 100 >= demand.rated_kw.units * demand.percent
    })
    and every i in first..last {
      if demand.max_gap_minutes is some(gap) {
        items[i + 1].at.micros() - items[i].at.micros() <= gap * 60_000_000
      }
    }
}

// Whether no unbroken stretch can have both the reading at `at` and the one before it.
spec fn breaks_before(items: [Reading], demand: Demand, from_day: Day, at: Int) -> Bool {
  not is_unbroken(items, demand, from_day, at - 1, at)
}

// Whether any part of the run meets the demand, on or after `from_day`.
pub spec fn is_held(readings: Readings, demand: Demand, from_day: Day) -> Bool {
  any first in 0..readings.items.size {
    any last in 0..readings.items.size { holds(readings.items, demand, from_day, first, last) }
  }
}

// Whether these readings are the earliest that meet the demand, and go on until the load breaks or
// the run ends. At most one pair of positions does.
pub spec fn is_first_in_full(
  items: [Reading],
  demand: Demand,
  from_day: Day,
  first: Int,
  last: Int,
) -> Bool {
  holds(items, demand, from_day, first, last)
    and breaks_before(items, demand, from_day, last + 1)
    and every earlier in 0..first {
      every end in 0..items.size { not holds(items, demand, from_day, earlier, end) }
    }
}

// Returns the earliest stretch that meets the demand, for as long as it stayed unbroken. Minutes
// from before `from_day` are left out, so a long outage can count once a window opens during it.
pub fn Readings.find_stretch(self, demand: Demand, from_day: Day) -> Stretch? {
  claim (result is not none) == is_held(self, demand, from_day)
  claim if result is some(found) {
    is_first_in_full(@items, demand, from_day, found.first, found.last)
      and found.from.micros() == counted_from(@items, demand, from_day, found.first)
  }

  var first = 0, from = @first().at
  for last, reading in @items {
    invariant 0 <= first <= last
    invariant if first < last {
      from.micros() == counted_from(@items, demand, from_day, first)
    }

    invariant if first < last { is_unbroken(@items, demand, from_day, first, last - 1) }
    invariant first == 0 or breaks_before(@items, demand, from_day, first)
    invariant every a in 0..@items.size {
      every b in 0..last { not holds(@items, demand, from_day, a, b) }
    }

    if reading.day < from_day or not demand.is_carried_by(reading) {
      first = last + 1
      continue
    }

    if first < last and not demand.allows_gap(@items[last - 1], reading) { first = last }
    if first == last { from = @start_of_stretch(demand, from_day, first) }
    if reading.at.micros() - from.micros() >= demand.minutes * 60_000_000 {
      return Stretch { first, last: @end_of_stretch(demand, from_day, last), from }
    }
  }

  none
}

fn Readings.start_of_stretch(self, demand: Demand, from_day: Day, first: Size) -> Moment {
  proved require is_unbroken(@items, demand, from_day, first, first)
  claim result.micros() == counted_from(@items, demand, from_day, first)

  reading = @items[first]
  earlier = @items.get(first - 1) else return reading.at
  was_running =
    earlier.day < from_day and demand.is_carried_by(earlier) and demand.allows_gap(earlier, reading)

  if not was_running { return reading.at }

  // Midnight is between the two. Saying so keeps the proofs from resting on the time zone's rules.
  max(earlier.at, min(calendar.start_of(from_day), reading.at))
}

fn Readings.end_of_stretch(self, demand: Demand, from_day: Day, start: Size) -> Size {
  proved require is_unbroken(@items, demand, from_day, start, start)
  claim is_unbroken(@items, demand, from_day, start, result)
  claim @items[start].at <= @items[result].at
  claim breaks_before(@items, demand, from_day, result + 1)

  var last = start
  while @items.get(last + 1) is some(next) {
    if next.day < from_day or not demand.is_carried_by(next) { break }
    if not demand.allows_gap(@items[last], next) { break }
    last += 1
  }

  last
}

// The most whole minutes for which the demand's load was held without a break, as evidence.
pub fn Readings.longest_hold(self, demand: Demand) -> Int {
  var first = 0, longest = 0
  for last, reading in @items {
    if not demand.is_carried_by(reading) {
      first = last + 1
      continue
    }

    if first < last and not demand.allows_gap(@items[last - 1], reading) { first = last }
    longest = max(longest, minutes_between(@items[first], reading))
  }

  longest
}

// The lowest reading that carries this share of the rating.
pub fn required_kw(rated_kw: Rating, percent: Percent) -> Hundredths {
  claim 0 <= result.units * 100 - rated_kw.units * percent < 100

  Hundredths.units((rated_kw.units * percent).ceil_div(100))
}

fn Demand.is_carried_by(self, reading: Reading) -> Bool {
  reading.kw >= required_kw(@rated_kw, @percent)
}

fn Demand.allows_gap(self, earlier: Reading, later: Reading) -> Bool {
  limit = @max_gap_minutes else return true
  later.at.micros() - earlier.at.micros() <= limit * 60_000_000
}

// Rounds down, so 29 minutes and 59 seconds isn't 30 minutes.
pub fn minutes_between(earlier: Reading, later: Reading) -> Int {
  (later.at.micros() - earlier.at.micros()) / 60_000_000
}
