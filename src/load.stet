// Whether a run's readings show that it held each of a test's loads for enough unbroken minutes.
part proofs/load, proofs/steady

import json { Json }
import ./calendar { Day }

pub type Hundredths = Decimal(2)
pub type Kilowatts = Hundredths where 0 <= it <= 100_000

// The output on a generator's nameplate. Required loads are percentages of it.
pub type Rating = Kilowatts where it > 0

pub type Percent = Int where 0 <= it <= 200

pub const max_minutes = 43_200
pub type Minutes = Int where 1 <= it <= max_minutes

// `day` is the hospital's date at the time of the reading.
pub data Reading { at: Moment, day: Day, kw: Kilowatts }

// A run lasts from its first reading to its last.
pub data Readings { items: List<Reading> }
  where items.size >= 2 and every i in 1..items.size { items[i - 1].at < items[i].at }

pub fn Readings.first(self) -> Reading { @items[0] }

pub fn Readings.last(self) -> Reading { @items[@items.size - 1] }

// Returns the first two neighboring readings that are more than 24 hours apart.
pub fn Readings.find_long_gap(self) -> (Reading, Reading)? {
  claim (result is none) == @has_no_long_gap()

  for i in 1..@items.size {
    if @items[i].at - @items[i - 1].at > 24h { return (@items[i - 1], @items[i]) }
  }

  none
}

pub spec fn Readings.has_no_long_gap(self) -> Bool {
  every i in 1..@items.size { @items[i].at - @items[i - 1].at <= 24h }
}

pub data Step is Json { minutes: Minutes, load_percent: Percent }

pub const max_steps = 6

pub type Steps = List<Step>
  where 1 <= it.size <= max_steps and rises(it) and it.sum(step => step.minutes) <= max_minutes

pub fn rises(steps: [Step]) -> Bool {
  every i in 1..steps.size { steps[i - 1].load_percent < steps[i].load_percent }
}

// A test with a steady load is judged as a single step.
pub fn steady(minutes: Minutes, load_percent: Percent) -> Steps { [Step { minutes, load_percent }] }

// Whether a run that does just `steps` would meet a test of `others`. Loads only rise, so it would
// if it spends as long as that test does at or above each of that test's loads.
pub fn would_meet(steps: Steps, others: Steps) -> Bool {
  others.all(
    other => minutes_from(steps, other.load_percent) >= minutes_from(others, other.load_percent)
  )
}

fn minutes_from(steps: Steps, percent: Percent) -> Int {
  steps.sum(step => if step.load_percent >= percent { step.minutes } else { 0 })
}

// What a run has to show: each step in turn, back to back. Readings that are more than
// `max_gap_minutes` apart break the whole sequence.
pub data Demand { rated_kw: Rating, steps: Steps, max_gap_minutes: Minutes? }

pub fn Demand.has_steps(self) -> Bool { @steps.size > 1 }

pub fn Demand.minutes(self) -> Minutes { @steps.sum(step => step.minutes) }

pub fn Demand.last_step(self) -> Step { @steps[@steps.size - 1] }

// How long after the first step begins the one at `index` does, in microseconds.
pub fn Demand.offset(self, index: Size) -> Int {
  claim result == @turn(index)

  @steps[..index].sum(step => step.minutes) * 60_000_000
}

// The same, for claims.
pub spec fn Demand.turn(self, index: Int) -> Int {
  opaque
  if 0 <= index <= @steps.size { @steps[..index].sum(step => step.minutes) * 60_000_000 } else { 0 }
}

// The part of a run that met a demand. Its minutes are counted `from` a moment that may be between
// readings, and `first` and `last` are the positions of the first and last readings in it.
pub data Stretch { first: Size, last: Size, from: Moment }

// Whether the load was at least `percent` all the time between `from` and `to`, which are in
// microseconds, and that was on or after `from_day`. The load between neighboring readings is the
// lower of the two.
pub spec fn holds(
  items: [Reading],
  demand: Demand,
  from_day: Day,
  percent: Int,
  from: Int,
  to: Int,
) -> Bool {
  items.size > 0
    and items[0].at.micros() <= from
    and to <= items[items.size - 1].at.micros()
    and every i in 1..items.size {
      if items[i - 1].at.micros() < to and from < items[i].at.micros() {
        is_unbroken(items[i - 1], items[i], demand, percent)
          and is_open(items[i - 1], items[i], from_day, from)
      }
    }
}

spec fn is_unbroken(earlier: Reading, later: Reading, demand: Demand, percent: Int) -> Bool {
  min(earlier.kw.units, later.kw.units) * 100 >= demand.rated_kw.units * percent
    and if demand.max_gap_minutes is some(gap) {
      later.at.micros() - earlier.at.micros() <= gap * 60_000_000
    }
}

// Whether the time between two readings, as far as it's after `from`, is on or after `from_day`.
spec fn is_open(earlier: Reading, later: Reading, from_day: Day, from: Int) -> Bool {
  later.day >= from_day
    and (earlier.day >= from_day or from >= calendar.start_of(from_day).micros())
}

// Whether the readings from one at or before `from` to one at or after `to` all carry this load.
pub spec fn is_covered(
  items: [Reading],
  rated_kw: Rating,
  percent: Int,
  from: Int,
  to: Int,
) -> Bool {
  any first in 0..items.size {
    any last in first..items.size {
      items[first].at.micros() <= from
        and items[last].at.micros() >= to
        and every i in first..=last { items[i].kw.units * 100 >= rated_kw.units * percent }
    }
  }
}

// Whether the run did the step at `index` in its turn, if the first one began at `from`.
pub spec fn does_step(
  items: [Reading],
  demand: Demand,
  from_day: Day,
  from: Int,
  index: Int,
) -> Bool {
  step = demand.steps.get(index) else return false
  began = from + demand.turn(index)
  holds(items, demand, from_day, step.load_percent, began, began + step.minutes * 60_000_000)
}

// Whether the run did the first `count` steps, in order and back to back, beginning at `from`.
pub spec fn does_steps(
  items: [Reading],
  demand: Demand,
  from_day: Day,
  from: Int,
  count: Int,
) -> Bool {
  every index in 0..count { does_step(items, demand, from_day, from, index) }
}

// Whether any part of the run meets the demand, on or after `from_day`.
pub spec fn is_held(readings: Readings, demand: Demand, from_day: Day) -> Bool {
  ever_does_steps(readings.items, demand, from_day, demand.steps.size)
}

pub spec fn ever_does_steps(items: [Reading], demand: Demand, from_day: Day, count: Int) -> Bool {
  any from: Int { does_steps(items, demand, from_day, from, count) }
}

// Whether the run did the first `count` steps from no moment before `from`.
spec fn is_earliest(
  items: [Reading],
  demand: Demand,
  from_day: Day,
  from: Int,
  count: Int,
) -> Bool {
  every earlier: Int {
    if earlier < from { not does_steps(items, demand, from_day, earlier, count) }
  }
}

spec fn is_first_reading(items: [Reading], from_day: Day, stretch: Stretch) -> Bool {
  stretch.first < items.size and every i in 0..=stretch.first {
    (items[i].at >= stretch.from and items[i].day >= from_day) == (i == stretch.first)
  }
}

// Whether this stretch is the earliest that meets the demand, and goes on until the last step's
// load breaks or the run ends. At most one does.
pub spec fn is_first_in_full(
  items: [Reading],
  demand: Demand,
  from_day: Day,
  stretch: Stretch,
) -> Bool {
  (from, count) = (stretch.from.micros(), demand.steps.size)
  (percent, last_began) = (demand.steps[count - 1].load_percent, from + demand.turn(count - 1))
  does_steps(items, demand, from_day, from, count)
    and is_earliest(items, demand, from_day, from, count)
    and stretch.first <= stretch.last < items.size
    and is_first_reading(items, from_day, stretch)
    and items[stretch.last].at.micros() - from >= demand.turn(count)
    and holds(items, demand, from_day, percent, last_began, items[stretch.last].at.micros())
    and if items.get(stretch.last + 1) is some(next) {
      not holds(items, demand, from_day, percent, last_began, next.at.micros())
    }
}

// Returns the earliest stretch that meets the demand, for as long as it stayed unbroken. Minutes
// from before `from_day` are left out, so a long outage can count once a window opens during it.
pub fn Readings.find_stretch(self, demand: Demand, from_day: Day) -> Stretch? {
  claim (result is not none) == is_held(self, demand, from_day)
  claim if result is some(found) { is_first_in_full(@items, demand, from_day, found) }

  :all(found) = @search(demand, from_day) else return none
  proof readings_are_in_order(self)
  proof steps_are_in_order(demand)
  prove does_step(@items, demand, from_day, found.from.micros(), demand.steps.size - 1)
  Stretch { ..found, last: @end_of_stretch(demand, from_day, found.last) }
}

pub const any_day: Day = -719_528  // The calendar's first.

// Whether the run did the first `count` steps, and never went on to do the next.
pub spec fn is_most_steps(items: [Reading], demand: Demand, from_day: Day, count: Int) -> Bool {
  0 <= count <= demand.steps.size
    and (count == 0 or ever_does_steps(items, demand, from_day, count))
    and every more in count + 1..=demand.steps.size {
      not ever_does_steps(items, demand, from_day, more)
    }
}

// The most steps, counting from the first, that the run did in order and back to back on any day.
pub fn Readings.steps_held(self, demand: Demand) -> Size {
  claim is_most_steps(@items, demand, any_day, result)

  match @search(demand, any_day) {
    :all(_) => demand.steps.size
    :only(count) => count
  }
}

// How many steps a run did. If it's all of them, the stretch is the earliest that does, up to the
// reading that completes them.
type Progress = all(Stretch) | only(Size)

// Finds when the first step could begin, then the first two, and so on. More steps never begin
// earlier than fewer, so this goes through the readings just once.
fn Readings.search(self, demand: Demand, from_day: Day) -> Progress {
  claim if result is :only(count) {
    count < demand.steps.size and is_most_steps(@items, demand, from_day, count)
  }

  claim if result is :all(found) {
    (start, count) = (found.from.micros(), demand.steps.size)
    does_steps(@items, demand, from_day, start, count)
      and is_earliest(@items, demand, from_day, start, count)
      and is_first_reading(@items, from_day, found)
      and 1 <= found.last < @items.size
      and @items[found.last - 1].at.micros()
        < start + demand.turn(count)
        <= @items[found.last].at.micros()
  }

  proof readings_are_in_order(self)
  proof steps_are_in_order(demand)
  opened = @last_before(from_day)
  proof no_step_begins_early(self, demand, from_day, opened)
  var began = @items[opened].at.micros(), last: Size = opened + 1
  for done in 0..demand.steps.size {
    invariant 1 <= last < @items.size
    invariant @items[opened].at.micros() <= began
    invariant is_searched_to(@items, demand, from_day, began, max(done, 1), last)

    // The steps so far were done from `began`.
    invariant does_steps(@items, demand, from_day, began, done)

    began = @find_start(demand, from_day, done + 1, began, edit last) else return :only(done)
  }

  from = Moment.checked_from_micros(began) else panic("the steps began during the run")
  skipped = @items[opened..].find_where(reading => reading.at >= from and reading.day >= from_day)
    else panic("a stretch has a reading")

  :all(Stretch { first: opened + skipped, last, from })
}

// The position of the last reading before `day`, or else of the first. It always has one after it.
fn Readings.last_before(self, day: Day) -> Size {
  claim result + 1 < @items.size and every i in 1..=result { @items[i].day < day }

  var at = 0
  while at + 2 < @items.size and @items[at + 1].day < day { at += 1 }
  at
}

// Returns the first microsecond, from `earliest` on, from which the run did `count` steps. It
// resumes at the reading at `last`, and moves that on to the one that completes them.
fn Readings.find_start(
  self,
  demand: Demand,
  from_day: Day,
  count: Size,
  earliest: Int,
  edit last: Size,
) -> Int? {
  proved require 1 <= count <= demand.steps.size
  proved require is_searched_to(@items, demand, from_day, earliest, count, last)
  claim if result is some(start) {
    start >= earliest
      and last < @items.size
      and is_searched_to(@items, demand, from_day, start, count, last)
      and start + demand.turn(count) <= @items[last].at.micros()
      and does_steps(@items, demand, from_day, start, count)
  } else {
    not ever_does_steps(@items, demand, from_day, count)
  }

  proof readings_are_in_order(self)
  proof steps_are_in_order(demand)
  (lowest, highest, length) = (demand.steps[0], demand.steps[count - 1], demand.offset(count))
  var from = earliest
  while last < @items.size {
    invariant from >= earliest and is_searched_to(@items, demand, from_day, from, count, last)

    spec was = from
    (earlier, later) = (@items[last - 1], @items[last])
    if earlier.day < from_day {
      // Midnight is between the two. Saying so keeps the proofs from resting on the time zone's
      // rules.
      from = max(from, min(calendar.start_of(from_day), later.at).micros())
      proof midnight_delays(self, demand, from_day, was, count, last, from)
    }

    kw = min(earlier.kw, later.kw)
    is_running = demand.is_carried_by(lowest, kw) and demand.allows_gap(earlier, later)
    if later.day < from_day or not is_running {
      proof a_dip_delays(@items, demand, from_day, from, count, 0, last)
      from = later.at.micros()
    } else if not demand.is_carried_by(highest, kw) {
      // Loads only rise, so this one has to be over before the first step that it's too low for.
      served = demand.steps.find_where(step => not demand.is_carried_by(step, kw))
        else panic("it's too low for the highest")
      proof a_dip_delays(@items, demand, from_day, from, count, served, last)
      from = max(from, later.at.micros() - demand.offset(served))
    }

    proof a_later_start_is_served(self, demand, from_day, was, count, last, from)
    if later.at.micros() - from >= length { return from }
    last += 1
  }

  none
}

fn Readings.end_of_stretch(self, demand: Demand, from_day: Day, start: Size) -> Size {
  proved require start < @items.size
  claim start <= result < @items.size
  spec percent = demand.steps[demand.steps.size - 1].load_percent
  claim every i in start + 1..=result {
    @items[i].day >= from_day and is_unbroken(@items[i - 1], @items[i], demand, percent)
  }

  claim if @items.get(result + 1) is some(next) {
    next.day < from_day or not is_unbroken(@items[result], next, demand, percent)
  }

  proved require @items[start].kw.units * 100 >= demand.rated_kw.units * percent

  step = demand.last_step()
  var last = start
  while @items.get(last + 1) is some(next) {
    if next.day < from_day or not demand.is_carried_by(step, next.kw) { break }
    if not demand.allows_gap(@items[last], next) { break }
    last += 1
  }

  last
}

// The most whole minutes for which the first step's load was held without a break, as evidence.
pub fn Readings.longest_hold(self, demand: Demand) -> Int {
  step = demand.steps[0]
  var first = 0, longest = 0
  for last, reading in @items {
    if not demand.is_carried_by(step, reading.kw) {
      first = last + 1
      continue
    }

    if first < last and not demand.allows_gap(@items[last - 1], reading) { first = last }
    longest = max(longest, minutes_between(@items[first], reading))
  }

  longest
}

// The lowest reading that carries this share of the rating.
pub fn required_kw(rated_kw: Rating, percent: Percent) -> Hundredths {
  claim is_rounded_up(result, rated_kw, percent)

  Hundredths.units((rated_kw.units * percent).ceil_div(100))
}

pub spec fn is_rounded_up(kw: Hundredths, rated_kw: Rating, percent: Percent) -> Bool {
  0 <= kw.units * 100 - rated_kw.units * percent < 100
}

fn Demand.is_carried_by(self, step: Step, kw: Kilowatts) -> Bool {
  kw.units * 100 >= @rated_kw.units * step.load_percent
}

fn Demand.allows_gap(self, earlier: Reading, later: Reading) -> Bool {
  limit = @max_gap_minutes else return true
  later.at.micros() - earlier.at.micros() <= limit * 60_000_000
}

// Rounds down, so 29 minutes and 59 seconds isn't 30 minutes.
pub fn minutes_between(earlier: Reading, later: Reading) -> Int {
  (later.at.micros() - earlier.at.micros()) / 60_000_000
}
