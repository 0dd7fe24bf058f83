import ./cycle { Window }
import ./load { Kilowatts, Reading }

const monthly = Terms { min_days: 20, max_days: 40, minutes: 30, load_percent: 30 }

// The last test was on day 0, so the window is days 20 to 40.
const waiting = first_standing(monthly, 0, 0)

// Makes a run of a 500 kW generator, from pairs of a load and a minute since `day` began.
fn trial_of(kind: Kind, day: Day, points: [(Int, Kilowatts)]) -> Trial {
  items = points.map(((minute, kw)) => {
    Reading { at: Moment.epoch() + 24h * day + 1m * minute, day: day + minute / 1440, kw }
  })

  Trial { kind, rated_kw: 500, readings: Readings { items } }
}

fn steady(day: Day, kw: Kilowatts, minutes: Int = 30, kind: Kind = :test) -> Trial {
  trial_of(kind, day, [(600, kw), (600 + minutes, kw)])
}

fn verdict(trial: Trial, terms: Terms = monthly) -> Verdict {
  judge(trial, terms, waiting).finding.regular.verdict
}

test "a test counts on the first and last days of its window, and spaces the next one" {
  day = each(20, 40)
  ruling = judge(steady(day, 150), monthly, waiting)
  expect ruling.finding.regular.verdict is :met and ruling.finding.regular.cycle.settled == 0
  expect ruling.standing.regular.window(0) == Window { opens: day + 20, due: day + 40 }
}

test "a test that's too soon changes nothing, however good it was" {
  ruling = judge(steady(each(0, 19), 500, 240), monthly, waiting)
  expect ruling.finding.regular.verdict is :too_soon
  expect ruling.standing == waiting
}

test "a late test starts a new window, and settles the misses before it" {
  ruling = judge(steady(81, 150), monthly, waiting)
  expect ruling.finding.regular.cycle.settled == 2
  expect ruling.standing.regular.window(0) == Window { opens: 101, due: 121 }
}

test "a run that doesn't count is told why" {
  expect verdict(steady(-1, 150)) is :before_period
  expect verdict(steady(25, 150, 29)) is :too_short
  expect verdict(steady(25, 149.99)) is :load_not_held
  expect verdict(steady(25, 150), Terms { ..monthly, max_reading_gap_minutes: 15 })
    is :readings_too_far_apart
}

test "an outage counts on the same terms as a test, unless the requirement rules it out" {
  expect verdict(steady(25, 150, 30, :outage)) is :met
  expect verdict(steady(19, 150, 30, :outage)) is :too_soon
  expect verdict(steady(25, 100, 30, :outage)) is :load_not_held
  expect verdict(steady(25, 150, 30, :outage), Terms { ..monthly, counts_outages: false })
    is :outage_not_accepted
}

test "an outage that lasts into the window counts, and the next test is spaced from its end" {
  long = trial_of(:outage, 19, [(600, 200), (1500, 200), (3000, 200)])
  expect judge(long, monthly, waiting).standing.regular.began == 21
  expect verdict(trial_of(:outage, 19, [(600, 200), (1440, 200), (1469, 200)])) is :too_soon
}

test "a test that begins before midnight on its last day is in time" {
  finding = judge(trial_of(:test, 40, [(1430, 200), (1460, 200)]), monthly, waiting).finding
  expect finding.regular.verdict is :met and finding.regular.cycle.settled == 0
}

expect first_standing(monthly, none, 7).regular.window(0) == Window { opens: 7, due: 47 }
