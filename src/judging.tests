import ./cycle { Window }
import ./load { Kilowatts, Step }
import ./sample_runs {
  after, monthly, on_and_off, steady, trial_of, verdict, waiting, weak_on, with_load_bank,
}
import ./voiding

test "a test counts on the first and last days of its window, and spaces the next one" {
  day = each(20, 40)
  ruling = judge(steady(day, 150), monthly, waiting)
  expect ruling.finding.regular.verdict is :met and ruling.finding.regular.cycle.settled == 0
  expect ruling.standing.regular.window(0) == Window { opens: day + 20, due: day + 40 }
}

test "a test that's too soon changes nothing, however good it was" {
  ruling = judge(steady(each(0, 19), 500, 240), monthly, waiting)
  expect ruling.finding.regular.verdict is :too_soon
  expect ruling.standing == waiting
}

test "a late test starts a new window, and settles the misses before it" {
  ruling = judge(steady(81, 150), monthly, waiting)
  expect ruling.finding.regular.cycle.settled == 2
  expect ruling.standing.regular.window(0) == Window { opens: 101, due: 121 }
}

test "a run that doesn't count is told why" {
  expect verdict(steady(-1, 150)) is :before_period
  expect verdict(steady(25, 150, 29)) is :too_short
  expect verdict(steady(25, 149.99)) is :load_not_held
  expect verdict(steady(25, 150), Terms { ..monthly, max_reading_gap_minutes: 15 })
    is :readings_too_far_apart
}

test "an outage counts on the same terms as a test, unless the requirement rules it out" {
  expect verdict(steady(25, 150, 30, :outage)) is :met
  expect verdict(steady(19, 150, 30, :outage)) is :too_soon
  expect verdict(steady(25, 100, 30, :outage)) is :load_not_held
  expect verdict(steady(25, 150, 30, :outage), Terms { ..monthly, counts_outages: false })
    is :outage_not_accepted
}

test "an outage that lasts into the window counts, and the next test is spaced from its end" {
  long = trial_of(:outage, 19, [(600, 200), (1500, 200), (3000, 200)])
  expect judge(long, monthly, waiting).standing.regular.began == 21
  expect verdict(trial_of(:outage, 19, [(600, 200), (1440, 200), (1469, 200)])) is :too_soon
}

test "a run with no reading in a period doesn't meet it, though it ran right through" {
  checked = judge(trial_of(:test, 10, [(600, 200), (35 * 1440 + 630, 200)]), monthly, waiting)
  expect checked.finding.regular.verdict is :met and checked.finding.regular.cycle.settled == 1
}

test "a test that begins before midnight on its last day is in time" {
  finding = judge(trial_of(:test, 40, [(1430, 200), (1460, 200)]), monthly, waiting).finding
  expect finding.regular.verdict is :met and finding.regular.cycle.settled == 0
}

test "a load that comes back too soon doesn't move the window again" {
  ruling = judge(on_and_off([20, 39]), monthly, waiting)
  expect ruling.finding.repeats.is_empty() and ruling.standing.regular.began == 20
}

test "a period that passes before the load comes back is missed, and undoing can't erase it" {
  in_time = judge(on_and_off([20, 60]), monthly, waiting)
  expect voiding.undo(in_time.finding, in_time.standing, 60, :later_day) == waiting

  late = judge(on_and_off([20, 61]), monthly, waiting)
  expect late.finding.repeats.map(pass => pass.cycle.settled) == [1]
  expect late.standing.regular.began == 61
  expect voiding.undo(late.finding, late.standing, 61, :later_day) is none
}

test "with no minimum spacing, a run meets at most one period a day" {
  ruling = judge(on_and_off([20, 20, 21, 21]), Terms { ..monthly, min_days: 0 }, waiting)
  expect ruling.finding.passes(:regular).map(pass => pass.hold.first_day) == [20, 21]
  expect ruling.standing.regular.window(0) == Window { opens: 21, due: 61 }
}

test "a long outage is dated by its first reading, and the next window is spaced from its last" {
  long = trial_of(:outage, 37, List.filled_by(93, i => (i * 1440 + 600, 200)))
  ruling = judge(long, monthly, waiting)
  expect ruling.finding.regular.verdict is :met and ruling.finding.regular.cycle.settled == 0
  expect ruling.standing.regular.began == 129
}

expect first_standing(monthly, none, 7).regular.window(0) == Window { opens: 7, due: 47 }

test "a weak test ran its minutes under some load, in or after its window" {
  expect verdict(steady(20, 149.99), with_load_bank) is :weak
  expect verdict(steady(50, 5), with_load_bank) is :weak
  expect verdict(steady(20, 0), with_load_bank) is :load_not_held
  expect verdict(steady(19, 100), with_load_bank) is :too_soon
  expect verdict(steady(20, 100, 29), with_load_bank) is :too_short
  expect verdict(steady(20, 100, 30, :outage), with_load_bank) is :load_not_held
}

test "the third weak test in a row adds a heavier one, and none moves the regular window" {
  expect after(weak_on([20, 40])).heavier is none

  standing = after(weak_on([20, 65, 41]))
  expect standing.heavier?.window(0) == Window { opens: 65, due: 95 }
  expect standing.regular == waiting.regular
}

test "a weak test that's too close to any in the count, on either side, changes nothing" {
  counting = after(weak_on([40, 80]))
  ruling = judge(steady(each(21, 40, 59, 61, 80, 99), 100), with_load_bank, counting)
  expect ruling.finding.regular.verdict is :weak and ruling.standing == counting
}

test "a count that was saved with closer tests in it stays" {
  saved = Standing { ..waiting, weak_days: [20, 20] }
  expect judge(steady(39, 100), with_load_bank, saved).standing == saved
  expect judge(steady(40, 100), with_load_bank, saved).standing.heavier?.opens == 40
}

test "a good test starts the count again, but only for the weak tests before it" {
  expect after(weak_on([20, 40]) + [steady(41, 150)] + weak_on([61, 81])).heavier is none
  expect after(weak_on([20, 45]) + [steady(22, 150)]).weak_days == [45]
}

test "a heavier test stays owed through good tests, more weak ones and its own deadline" {
  owed = after(weak_on([20, 40, 60]))
  later = after(weak_on([20, 40, 60]) + [steady(61, 249, 90)] + weak_on([81, 101, 121]))
  expect owed.heavier is not none and later.heavier == owed.heavier

  ruling = judge(steady(122, 250, 90), with_load_bank, later)
  expect ruling.standing.heavier is none and ruling.standing.weak_days.is_empty()
  expect ruling.finding.heavier?.cycle.settled == 2
}

test "a heavier test that's too soon for the regular one doesn't move its window" {
  before = after(weak_on([20, 40, 60]) + [steady(61, 150)])
  ruling = judge(steady(62, 250, 90), with_load_bank, before)
  expect before.heavier is not none and ruling.standing == Standing { regular: before.regular }
}

test "a run from before the weak tests isn't the heavier test" {
  expect after(weak_on([21, 41, 61]) + [steady(20, 250, 90)]).heavier is not none
}

test "undoing a run puts back what it changed, but for the misses that it made final" {
  owed = after(weak_on([20, 40, 60]))
  late = judge(steady(100, 250, 90), with_load_bank, owed)
  expect voiding.undo(late.finding, late.standing, 100, :later_day) == Standing {
    regular: Cycle { ..owed.regular, settled: 2 },
    heavier: Cycle { began: 60, opens: 60, due: 90, interval: 30, settled: 1 },
  }

  counting = after(weak_on([20, 40]))
  third = judge(steady(60, 100), with_load_bank, counting)
  expect voiding.undo(third.finding, third.standing, 90, :later_day) == counting
  expect voiding.undo(third.finding, third.standing, 91, :later_day) is none
}

type Few = Int where 0 <= it <= 4

// Whether some three of these days, which are in order, are each at least `spacing` from the next.
fn has_three_apart(days: [Day], spacing: Int) -> Bool {
  days.any(middle => {
    days.any(first => middle - first >= spacing) and days.any(last => last - middle >= spacing)
  })
}

test "weak tests add a heavier one as soon as any three are properly spaced, and no sooner" (
  min_days: Few,
  waits: List<Few>,
) {
  terms = Terms { ..with_load_bank, min_days }
  var standing = copy waiting, days = List<Day>()
  for wait in waits {
    day: Day = (days.last() else 20) + wait
    days.push(day)
    standing = judge(steady(day, 100), terms, standing).standing
    expect (standing.heavier is not none) == has_three_apart(days, max(min_days, 1))
  }
}

const stepped = Terms {
  min_days: 20,
  max_days: 40,
  steps: [Step { minutes: 30, load_percent: 50 }, Step { minutes: 60, load_percent: 75 }],
}

test "a run that doesn't count for a stepped test is told why" {
  expect verdict(steady(25, 375, 90), stepped) is :met
  expect verdict(steady(-1, 375, 90), stepped) is :before_period
  expect verdict(steady(19, 375, 90), stepped) is :too_soon
  expect verdict(steady(25, 375, 89), stepped) is :too_short
  expect verdict(steady(25, 374.99, 90), stepped) is :load_not_held
  expect verdict(steady(25, 375, 90, :outage), Terms { ..stepped, counts_outages: false })
    is :outage_not_accepted
}

test "steps that begin before midnight on the last day are in time, with no reading until after it" {
  (risen_at, missed) = each((1469, 0), (1470, 1))
  trial = trial_of(:test, 40, [(1200, 250), (risen_at, 375), (1600, 375)])
  ruling = judge(trial, stepped, waiting)
  expect ruling.finding.regular.cycle.settled == missed and ruling.standing.regular.began == 41
}

test "a run counts again when its last step comes back, though its first never broke off" {
  var points = List<(Int, Kilowatts)>()
  for day in 0..=20 {
    noon = day * 1440 + 720
    points.append([(noon - 30, 250), (noon, 375), (noon + 60, 375), (noon + 61, 250)])
  }

  ruling = judge(trial_of(:outage, 20, points), stepped, waiting)
  expect ruling.finding.passes(:regular).map(pass => pass.hold.last_day) == [20, 40]
}
