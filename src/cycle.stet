// The windows in which a test may be done, and the ones that were missed.
import ./calendar { Day }

// Ten years is longer than any code's test interval.
pub const max_days = 3_660

pub type Wait = Int where 0 <= it <= max_days
pub type Interval = Int where 1 <= it <= max_days

// Both days are part of the window.
pub data Window { opens: Day, due: Day }

// The wait for one test. It begins on the day of the last one, and its first period runs through
// `due`. Each period that passes with no test is missed, and is followed by one of `interval` days
// that's open throughout.
//
// Misses follow from the date, so nothing has to run at midnight. `settled` is how many of them a
// later run has made final, so that no run can be entered for those periods any more.
pub data Cycle { began: Day, opens: Day, due: Day, interval: Interval, settled: Size = 0 }
  where began <= opens <= due

// Whether this is a new wait, whose first window and later periods are spaced from `day` as given.
pub spec fn Cycle.is_spaced_from(self, day: Int, min_days: Int, interval: Int) -> Bool {
  @began == day
    and @opens == day + min_days
    and @due == day + interval
    and @interval == interval
    and @settled == 0
}

pub fn after_test(day: Day, min_days: Wait, interval: Interval) -> Cycle {
  require min_days <= interval
  claim result.is_spaced_from(day, min_days, interval)

  Cycle { began: day, opens: day + min_days, due: day + interval, interval }
}

// After a miss, each period opens the day after the last one was due, and is `interval` days long.
pub spec fn Cycle.opens_after(self, missed: Int) -> Int {
  if missed == 0 { @opens } else { @due_after(missed - 1) + 1 }
}

pub spec fn Cycle.due_after(self, missed: Int) -> Int { @due + missed * @interval }

// The window of the period that follows this many missed ones.
pub fn Cycle.window(self, missed: Size) -> Window {
  claim result.opens == @opens_after(missed) and result.due == @due_after(missed)

  due = @due + missed * @interval
  Window { opens: if missed == 0 { @opens } else { due - @interval + 1 }, due }
}

// How many periods have been missed when `day` begins.
pub fn Cycle.missed_by(self, day: Day) -> Size {
  // Every period that has ended is missed, and no other is unless it was settled.
  claim result >= @settled and day <= @due + result * @interval
  claim result == @settled or @due + (result - 1) * @interval < day

  if day <= @due { @settled } else { max(@settled, (day - @due).ceil_div(@interval)) }
}

pub fn Cycle.is_overdue(self, today: Day) -> Bool {
  claim result == (today > @due or @settled > 0)

  @missed_by(today) > 0
}

// The first day on which a run can still count.
pub fn Cycle.first_valid_day(self) -> Day {
  claim if @settled == 0 {
    result == @opens
  } else {
    result == @due + (@settled - 1) * @interval + 1
  }

  @window(@settled).opens
}

// The window to offer on `today`.
pub fn Cycle.next_window(self, today: Day) -> Window {
  claim today <= result.due and result.opens >= @first_valid_day()

  @window(@missed_by(today))
}

pub proof fn time_never_undoes_a_miss(cycle: Cycle, earlier: Day, later: Day) {
  require earlier <= later
  claim cycle.missed_by(earlier) <= cycle.missed_by(later)
}
