import ./judging { judge }
import ./sample_runs { after, monthly, on_and_off, steady, waiting, weak_on, with_load_bank }

test "a period that passes before the load comes back is missed, and undoing can't erase it" {
  in_time = judge(on_and_off([20, 60]), monthly, waiting)
  expect undo(in_time.finding, in_time.standing, 60, :later_day) == waiting

  late = judge(on_and_off([20, 61]), monthly, waiting)
  expect late.finding.repeats.map(pass => pass.cycle.settled) == [1]
  expect late.standing.regular.began == 61
  expect undo(late.finding, late.standing, 61, :later_day) is none
}

test "undoing a run puts back what it changed, but for the misses that it made final" {
  owed = after(weak_on([20, 40, 60]))
  late = judge(steady(100, 250, 90), with_load_bank, owed)
  expect undo(late.finding, late.standing, 100, :later_day) == Standing {
    regular: Cycle { ..owed.regular, settled: 2 },
    heavier: Cycle { began: 60, opens: 60, due: 90, interval: 30, settled: 1 },
  }

  counting = after(weak_on([20, 40]))
  third = judge(steady(60, 100), with_load_bank, counting)
  expect undo(third.finding, third.standing, 90, :later_day) == counting
  expect undo(third.finding, third.standing, 91, :later_day) is none
}
