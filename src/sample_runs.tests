// Runs, and the terms that they're judged by, for the tests that need no server.
import ./calendar { Day }
import ./checking { Kind, Trial, Verdict }
import ./judging { judge }
import ./load { Kilowatts, Reading, Readings, Step }
import ./standing { Standing }
import ./terms { HeavierTest, Terms }

pub const monthly = Terms { min_days: 20, max_days: 40, minutes: 30, load_percent: 30 }

pub const stepped = Terms {
  min_days: 20,
  max_days: 40,
  steps: [Step { minutes: 30, load_percent: 50 }, Step { minutes: 60, load_percent: 75 }],
}

// The last test was on day 0, so the window is days 20 to 40.
pub const waiting = Standing.first(monthly, 0, 0)

// Makes a run of a 500 kW generator, from pairs of a minute since `day` began and a load.
pub fn trial_of(kind: Kind, day: Day, points: [(Int, Kilowatts)]) -> Trial {
  items = points.map(((minute, kw)) => {
    Reading { at: calendar.start_of(day) + 1m * minute, day: day + minute / 1440, kw }
  })

  Trial { kind, rated_kw: 500, readings: Readings { items } }
}

pub fn steady(day: Day, kw: Kilowatts, minutes: Int = 30, kind: Kind = :test) -> Trial {
  trial_of(kind, day, [(600, kw), (600 + minutes, kw)])
}

pub fn verdict(trial: Trial, terms: Terms = monthly) -> Verdict {
  judge(trial, terms, waiting).finding.regular.verdict
}

// An outage that holds the load for 30 minutes on each of these days, and has none in between.
pub fn on_and_off(days: [Day]) -> Trial {
  var points = List<(Int, Kilowatts)>()
  for i, day in days {
    began = day * 1440 + 600 + i * 60
    points.append([(began, 200), (began + 30, 200), (began + 31, 0)])
  }

  trial_of(:outage, 0, points)
}

pub const load_bank = HeavierTest {
  after_weak_tests: 3,
  within_days: 30,
  minutes: 90,
  load_percent: 50,
}

pub const with_load_bank = Terms { ..monthly, heavier_test: load_bank }

pub fn after(trials: [Trial]) -> Standing {
  var standing = copy waiting
  for trial in trials { standing = judge(trial, with_load_bank, standing).standing }
  standing
}

pub fn weak_on(days: [Day]) -> List<Trial> { days.map(day => steady(day, 100)) }
