import ./checking { check_run }
import ./load { Kilowatts }
import ./sample_runs { load_bank, trial_of, waiting }

// Every test of one to three steps, of one or two minutes each, at loads from 10%, 20% and 30%.
fn small_tests() -> List<Steps> {
  List.filled_by(26, i => {
    lengths = [(i + 1) % 3, (i + 1) / 3 % 3, (i + 1) / 9]
    var steps = List<Step>()
    for level, minutes in lengths {
      if minutes > 0 { steps.push(Step { minutes, load_percent: 10 * (level + 1) }) }
    }

    steps
  })
}

// Whether a run that does just these steps is judged to meet the `others`.
fn just_doing_meets(steps: Steps, others: Steps) -> Bool {
  var points = List<(Int, Kilowatts)>(), minute = 0
  for step in steps {
    points.push((minute, load.required_kw(500, step.load_percent)))
    minute += step.minutes
  }

  points.push((minute, points[points.size - 1].1))
  demand = Demand { rated_kw: 500, steps: others, max_gap_minutes: none }
  check_run(trial_of(:test, 25, points), demand, true, waiting.regular).verdict is :met
}

test "a heavier test asks for more just when doing it meets the regular one, and not the reverse" {
  for steps in small_tests() {
    heavier = match steps {
      [only] => HeavierTest { ..load_bank, minutes: only.minutes, load_percent: only.load_percent }
      else => HeavierTest { after_weak_tests: 1, within_days: 30, steps }
    }

    for regular in small_tests() {
      expect heavier.asks_more_than(regular)
        == (just_doing_meets(steps, regular) and not just_doing_meets(regular, steps))
    }
  }
}
