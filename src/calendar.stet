// The hospital's calendar. Spacing is counted in whole local days, so a test that's due on a Monday
// may be done at any hour of it, even in the week that the clocks change.
import time
import tzdata

// A local date, as a count of days from 1970-01-01.
pub type Day = time.DayNumber

const mountain_time = tzdata.load("America/Denver") else panic("Montana's time zone is built in")

pub fn day_of(moment: Moment) -> Day {
  claim never panics
  claim terminates

  mountain_time.to_local(moment).date.day_number()
}

// The midnight at which this day begins.
pub fn start_of(day: Day) -> Moment { mountain_time.start_of_day(date_of(day)) }

pub fn date_of(day: Day) -> time.Date { time.Date.from_day_number(day) }
