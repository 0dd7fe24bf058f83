import ./cycle { Window }
import ./load { Kilowatts }
import ./sample_runs {
  after, monthly, on_and_off, steady, stepped, trial_of, verdict, waiting, weak_on, with_load_bank,
}

test "a test counts on the first and last days of its window, and spaces the next one" {
  day = each(20, 40)
  ruling = judge(steady(day, 150), monthly, waiting)
  expect ruling.finding.regular.verdict is :met and ruling.finding.regular.cycle.settled == 0
  expect ruling.standing.regular.window(0) == Window { opens: day + 20, due: day + 40 }
}

test "a test that's too soon changes nothing, however good it was" {
  ruling = judge(steady(each(0, 19), 500, 240), monthly, waiting)
  expect ruling.finding.regular.verdict is :too_soon
  expect ruling.standing == waiting
}

test "a late test starts a new window, and settles the misses before it" {
  ruling = judge(steady(81, 150), monthly, waiting)
  expect ruling.finding.regular.cycle.settled == 2
  expect ruling.standing.regular.window(0) == Window { opens: 101, due: 121 }
}

test "an outage that lasts into the window counts, and the next test is spaced from its end" {
  long = trial_of(:outage, 19, [(600, 200), (1500, 200), (3000, 200)])
  expect judge(long, monthly, waiting).standing.regular.began == 21
  expect verdict(trial_of(:outage, 19, [(600, 200), (1440, 200), (1469, 200)])) is :too_soon
}

test "a run with no reading in a period doesn't meet it, though it ran right through" {
  checked = judge(trial_of(:test, 10, [(600, 200), (35 * 1440 + 630, 200)]), monthly, waiting)
  expect checked.finding.regular.verdict is :met and checked.finding.regular.cycle.settled == 1
}

test "a test that begins before midnight on its last day is in time" {
  finding = judge(trial_of(:test, 40, [(1430, 200), (1460, 200)]), monthly, waiting).finding
  expect finding.regular.verdict is :met and finding.regular.cycle.settled == 0
}

test "a load that comes back too soon doesn't move the window again" {
  ruling = judge(on_and_off([20, 39]), monthly, waiting)
  expect ruling.finding.repeats.is_empty() and ruling.standing.regular.began == 20
}

test "with no minimum spacing, a run meets at most one period a day" {
  ruling = judge(on_and_off([20, 20, 21, 21]), Terms { ..monthly, min_days: 0 }, waiting)
  expect ruling.finding.passes(:regular).map(pass => pass.hold.first_day) == [20, 21]
  expect ruling.standing.regular.window(0) == Window { opens: 21, due: 61 }
}

test "a long outage is dated by its first reading, and the next window is spaced from its last" {
  long = trial_of(:outage, 37, List.filled_by(93, i => (i * 1440 + 600, 200)))
  ruling = judge(long, monthly, waiting)
  expect ruling.finding.regular.verdict is :met and ruling.finding.regular.cycle.settled == 0
  expect ruling.standing.regular.began == 129
}

test "a heavier test stays owed through good tests, more weak ones and its own deadline" {
  owed = after(weak_on([20, 40, 60]))
  later = after(weak_on([20, 40, 60]) + [steady(61, 249, 90)] + weak_on([81, 101, 121]))
  expect owed.heavier is not none and later.heavier == owed.heavier

  ruling = judge(steady(122, 250, 90), with_load_bank, later)
  expect ruling.standing.heavier is none and ruling.standing.weak_days.is_empty()
  expect ruling.finding.heavier?.cycle.settled == 2
}

test "a heavier test that's too soon for the regular one doesn't move its window" {
  before = after(weak_on([20, 40, 60]) + [steady(61, 150)])
  ruling = judge(steady(62, 250, 90), with_load_bank, before)
  expect before.heavier is not none and ruling.standing == Standing { regular: before.regular }
}

test "a run from before the weak tests isn't the heavier test" {
  expect after(weak_on([21, 41, 61]) + [steady(20, 250, 90)]).heavier is not none
}

test "steps that begin before midnight on the last day are in time, with no reading until after it" {
  (risen_at, missed) = each((1469, 0), (1470, 1))
  trial = trial_of(:test, 40, [(1200, 250), (risen_at, 375), (1600, 375)])
  ruling = judge(trial, stepped, waiting)
  expect ruling.finding.regular.cycle.settled == missed and ruling.standing.regular.began == 41
}

test "a run counts again when its last step comes back, though its first never broke off" {
  var points = List<(Int, Kilowatts)>()
  for day in 0..=20 {
    noon = day * 1440 + 720
    points.append([(noon - 30, 250), (noon, 375), (noon + 60, 375), (noon + 61, 250)])
  }

  ruling = judge(trial_of(:outage, 20, points), stepped, waiting)
  expect ruling.finding.passes(:regular).map(pass => pass.hold.last_day) == [20, 40]
}
