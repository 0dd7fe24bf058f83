import ./cycle { Window }
import ./judging { judge }
import ./sample_runs { after, steady, verdict, waiting, weak_on, with_load_bank }

test "a weak test ran its minutes under some load, in or after its window" {
  expect verdict(steady(20, 149.99), with_load_bank) is :weak
  expect verdict(steady(50, 5), with_load_bank) is :weak
  expect verdict(steady(20, 0), with_load_bank) is :load_not_held
  expect verdict(steady(19, 100), with_load_bank) is :too_soon
  expect verdict(steady(20, 100, 29), with_load_bank) is :too_short
  expect verdict(steady(20, 100, 30, :outage), with_load_bank) is :load_not_held
}

test "the third weak test in a row adds a heavier one, and none moves the regular window" {
  expect after(weak_on([20, 40])).heavier is none

  standing = after(weak_on([20, 65, 41]))
  expect standing.heavier?.window(0) == Window { opens: 65, due: 95 }
  expect standing.regular == waiting.regular
}

test "a weak test that's too close to any in the count, on either side, changes nothing" {
  counting = after(weak_on([40, 80]))
  ruling = judge(steady(each(21, 40, 59, 61, 80, 99), 100), with_load_bank, counting)
  expect ruling.finding.regular.verdict is :weak and ruling.standing == counting
}

test "a count that was saved with closer tests in it stays" {
  saved = Standing { ..waiting, weak_days: [20, 20] }
  expect judge(steady(39, 100), with_load_bank, saved).standing == saved
  expect judge(steady(40, 100), with_load_bank, saved).standing.heavier?.opens == 40
}

test "a good test starts the count again, but only for the weak tests before it" {
  expect after(weak_on([20, 40]) + [steady(41, 150)] + weak_on([61, 81])).heavier is none
  expect after(weak_on([20, 45]) + [steady(22, 150)]).weak_days == [45]
}

type Few = Int where 0 <= it <= 4

// Whether some three of these days, which are in order, are each at least `spacing` from the next.
fn has_three_apart(days: [Day], spacing: Int) -> Bool {
  days.any(middle => {
    days.any(first => middle - first >= spacing) and days.any(last => last - middle >= spacing)
  })
}

test "weak tests add a heavier one as soon as any three are properly spaced, and no sooner" (
  min_days: Few,
  waits: List<Few>,
) {
  terms = Terms { ..with_load_bank, min_days }
  var standing = copy waiting, days = List<Day>()
  for wait in waits {
    day: Day = (days.last() else 20) + wait
    days.push(day)
    standing = judge(steady(day, 100), terms, standing).standing
    expect (standing.heavier is not none) == has_three_apart(days, max(min_days, 1))
  }
}
