const monthly = after_test(100, 20, 40)

test "a period is missed only once its last day is over" {
  expect monthly.next_window(100) == Window { opens: 120, due: 140 }
  expect monthly.missed_by(140) == 0
  expect monthly.missed_by(141) == 1
}

test "each further interval with no test is another miss" {
  expect monthly.next_window(141) == Window { opens: 141, due: 180 }
  expect monthly.missed_by(180) == 1
  expect monthly.missed_by(181) == 2
  expect after_test(0, 1, 1).missed_by(1_000_000) == 999_999
}

test "a settled miss stays even if the clock is set back" {
  settled = Cycle { ..monthly, settled: 1 }
  expect settled.missed_by(130) == 1
  expect settled.first_valid_day() == 141
}
