import json
import time
import server/scenarios { kill, start }
import ./hospital {
  Hospital, at, day, hire, on_day, period, refusal, stepped_results, verdicts, window, with_server,
}
import ./sample_terms { SentTerms, load_bank_steps, monthly }

test "a missed period stays on record however many tests follow it" with scenarios {
  with_server(() => {
    var site = Hospital()
    id = site.add_requirement("Monthly", monthly, "2027-02-01")
    site.go_to("2027-03-14")
    missed = "2027-02-21 2027-03-13 missed"
    expect site.periods(id) == [missed, "2027-03-14 2027-04-22 pending"]

    run = site.log("test", "2027-03-14", 30, 150).text_at("id")
    site.go_to("2027-04-03")
    _ = site.log("outage", "2027-04-03", 30, 150)

    // Once a later run has counted, not even one that's dated inside the period takes it away.
    expect verdicts(site.log("test", "2027-03-10", 30, 150)) == ["Monthly before_period"]
    kill()
    start([])
    expect site.periods(id) == [
      missed,
      "2027-03-14 2027-04-22 met",
      "2027-04-03 2027-04-23 met",
      "2027-04-23 2027-05-13 pending",
    ]

    history = hire(site.ada, "ines", "inspector").get("{id}/history")
    expect history.int_at("missed") == 1
    expect history.text_at("periods.1.evidence.run_id") == run
    expect history.text_at("periods.1.evidence.held_to") == "2027-03-14T17:30:00.000Z"
    expect history.text_at("periods.2.evidence.kind") == "outage"
  })
}

test "a run that's logged after its window closed is marked for good" with scenarios {
  with_server(() => {
    var site = Hospital()
    id = site.add_requirement("Monthly", monthly, "2027-02-01")
    site.go_to("2027-03-15")
    _ = site.log("outage", "2027-03-13", 30, 150)
    expect site.periods(id)
      == ["2027-02-21 2027-03-13 logged_late", "2027-04-02 2027-04-22 pending"]
  })
}

test "an outage over the due day's midnight is in time on the day that its load ended"
    with scenarios {
  (logged_on, is_held_past_midnight, outcome) =
    each((41, true, "met"), (42, true, "logged_late"), (41, false, "logged_late"))
  with_server(() => {
    var site = Hospital()
    id = site.add_monthly()
    site.go_to(day(logged_on))
    readings: List<(Text, Hundredths)> = if is_held_past_midnight {
      [(at(40, "23:00:00"), 200), (at(41, "01:00:00"), 200)]
    } else {
      [(at(40, "23:00:00"), 200), (at(40, "23:45:00"), 200), (at(41, "01:00:00"), 0)]
    }

    outage = site.log_readings("outage", readings)
    expect site.periods(id)[0] == period(20, 40, outcome)
    expect site.totals(id) == [0, if outcome == "met" { 0 } else { 1 }, 0]
    if is_held_past_midnight { expect site.windows() == [window("not_yet_open", 61, 81)] }

    expect site.dispute(outage).status() == 200
    expect site.periods(id)[0] == period(20, 40, "disputed")
  })
}

test "an outage over a heavier test's last midnight is in time on that next day too"
    with scenarios {
  (logged_on, outcome) = each((71, "met"), (72, "logged_late"))
  with_server(() => {
    var site = Hospital()
    id = site.add_monthly(monthly.with_heavier_test())
    for n in [20, 40] { _ = site.test_on(n, kw: 100) }
    site.go_to(day(logged_on))
    _ = site.log_readings("outage", [(at(70, "23:00:00"), 260), (at(71, "01:00:00"), 260)])
    expect site.periods(id, "heavier_periods") == [period(40, 70, outcome)]
  })
}

test "a mistyped month doesn't make one test cover the periods that were missed" with scenarios {
  with_server(() => {
    site = Hospital()
    id = site.add_requirement("Monthly", monthly, "2026-10-22")  // 130 days ago
    missed = site.periods(id)[..3]
    expect site.ada.get("{id}/history").int_at("missed") == 3

    run = site.log_readings("test", [
      ("2026-11-28T10:00:00-07:00", 150),
      ("2027-02-28T10:30:00-07:00", 150),
    ])
    expect run.text_at("error") == "reading_gap"
    expect site.ada.get("{id}/history").int_at("missed") == 3
    expect site.periods(id) == missed + ["2027-02-20 2027-03-31 pending"]
  })
}

// March 14 has only 23 hours, so it fits between two readings.
test "an outage that runs right through the day the clocks go forward is dated by its start"
    with scenarios {
  with_server(() => {
    var site = Hospital()
    site.go_to("2027-03-16")
    daily = SentTerms { ..monthly, min_days: 1, max_days: 1 }
    id = site.add_requirement("Daily", daily, "2027-03-12")
    outage = site.log_readings("outage", [
      ("2027-03-13T23:15:00-07:00", 200),
      ("2027-03-15T00:15:00-06:00", 200),
    ])
    expect verdicts(outage) == ["Daily met"]
    expect site.periods(id)
      == ["2027-03-13 2027-03-13 logged_late", "2027-03-16 2027-03-16 pending"]
  })
}

test "tests that were all done in time can be logged long afterward, oldest first" with scenarios {
  with_server(() => {
    site = Hospital()
    id = site.add_requirement("Monthly", monthly, "2026-10-22")
    for done, date in ["2026-11-28", "2026-12-31", "2027-02-05"] {
      expect verdicts(site.log("test", date, 30, 150)) == ["Monthly met"]
      expect site.ada.get("{id}/history").int_at("missed") == 2 - done
    }

    expect site.periods(id).count(period => period.ends_with("logged_late")) == 3
  })
}

test "misses that backdated runs clear are counted as logged late" with scenarios {
  with_server(() => {
    var site = Hospital()
    id = site.add_monthly()
    site.go_to(day(130), "12:00:00")
    expect site.totals(id) == [3, 0, 0]

    runs = List.filled_by(3, i => site.log("test", day(40 + 40 * i), 30, 200))
    expect site.totals(id) == [0, 3, 0]
    expect refusal(site.void(runs[0])) == "409 not_latest"
    expect site.dispute(runs[0]).status() == 200
    expect site.totals(id) == [0, 2, 1]

    for run in reverse runs { expect site.void(run).status() == 200 }
    expect site.totals(id) == [3, 0, 0]
  })
}

test "the history shows the weak tests, and a heavier test that was missed" with scenarios {
  with_server(() => {
    var site = Hospital()
    id = site.add_requirement("Monthly", monthly.with_heavier_test(within_days: 10), "2027-01-19")
    _ = site.log("test", "2027-02-08", 30, 100)
    _ = site.log("test", "2027-02-28", 30, 100)
    _ = site.log("outage", "2027-02-27", 30, 150)
    site.go_to("2027-03-12")
    _ = site.log("test", "2027-03-12", 90, 250)
    expect site.periods(id, "heavier_periods")
      == ["2027-02-28 2027-03-10 missed", "2027-03-11 2027-03-20 met"]

    history = site.ada.get("{id}/history")
    expect history.int_at("missed") == 1 and history.int_at("weak_tests.size") == 2
    expect history.json_at("weak_tests.1.adds_heavier_test") == "true"
  })
}

test "a disputed run keeps its evidence in each period that it met, and none is shown as good"
    with scenarios {
  with_server(() => {
    site = Hospital()
    id = site.add_requirement("Monthly", monthly.with_heavier_test(within_days: 10), "2026-11-01")
    weak = site.log("test", "2026-11-21", 30, 100)
    _ = site.log("test", "2026-12-11", 30, 100)
    heavy = site.log("test", "2026-12-12", 90, 250)
    later = site.add_requirement("Later", monthly, "2027-02-01")
    before = site.walt.get("{id}/history")
    expect before.int_at("disputed") == 0 and before.json_at("disputed_run_ids") == "[]"

    expect site.dispute(heavy).status() == 200 and site.dispute(weak).status() == 200
    expect site.periods(id) == [
      "2026-11-21 2026-12-11 missed",
      "2026-12-12 2027-01-20 disputed",
      "2027-01-01 2027-01-21 missed",
      "2027-01-22 2027-03-02 pending",
    ]

    expect site.periods(id, "heavier_periods") == ["2026-12-11 2026-12-21 disputed"]

    history = site.walt.get("{id}/history")
    expect history.int_at("disputed") == 2
    expect history.json_at("disputed_run_ids")
      == json.encode([weak.text_at("id"), heavy.text_at("id")])
    for field in ["missed", "weak_tests", "periods.1.evidence", "heavier_periods.0.evidence"] {
      expect history.json_at(field) == before.json_at(field)
    }

    expect site.walt.get("{later}/history").json_at("disputed_run_ids") == "[]"
  })
}

test "weak tests that are too close together are listed, and don't add a heavier one"
    with scenarios {
  with_server(() => {
    var site = Hospital()
    site.go_to(day(20))
    id = site.add_requirement("Monthly", monthly.with_heavier_test(after_weak_tests: 3), day(0))
    for hour in ["08", "09", "10"] {
      run = site.log_readings("test", on_day(20, [("{hour}:00", 100), ("{hour}:30", 100)]))
      expect verdicts(run) == ["Monthly weak"]
    }

    for n in [27, 39, 40, 59] {
      site.go_to(day(n))
      expect verdicts(site.log("test", day(n), 30, 100)) == ["Monthly weak"]
    }

    expect site.walt.get("{id}/history").int_at("weak_tests.size") == 7
    expect site.periods(id, "heavier_periods").is_empty()

    site.go_to(day(60))
    _ = site.log("test", day(60), 30, 100)
    expect site.periods(id, "heavier_periods") == ["{day(60)} {day(90)} pending"]
  })
}

test "a weak test that's logged late is spaced from the later ones too" with scenarios {
  with_server(() => {
    var site = Hospital()
    site.go_to(day(50))
    id = site.add_requirement("Monthly", monthly.with_heavier_test(), day(0))
    for n in [45, 30] {
      expect verdicts(site.log("test", day(n), 30, 100)) == ["Monthly weak"]
    }

    expect site.periods(id, "heavier_periods").is_empty()

    _ = site.log("test", day(25), 30, 100)
    expect site.periods(id, "heavier_periods") == ["{day(45)} {day(75)} pending"]
  })
}

test "with no minimum spacing, one weak test a day is counted" with scenarios {
  with_server(() => {
    var site = Hospital()
    site.go_to(day(3))
    terms = SentTerms { ..monthly.with_heavier_test(), min_days: 0 }
    id = site.add_requirement("Monthly", terms, day(0))
    for hour in ["08", "09"] {
      run = site.log_readings("test", on_day(3, [("{hour}:00", 100), ("{hour}:30", 100)]))
      expect verdicts(run) == ["Monthly weak"]
    }

    expect site.periods(id, "heavier_periods").is_empty()

    site.go_to(day(4))
    _ = site.log("test", day(4), 30, 100)
    expect site.periods(id, "heavier_periods") == ["{day(4)} {day(34)} pending"]
  })
}

fn moment(n: Int, clock: Str) -> Moment {
  time.parse(at(n, "{clock}:00")) else panic("that's a time")
}

// Expects this period's evidence to have the load bank's two steps, between three times on
// `day(n)`.
fn expect_load_bank(history: scenarios.Reply, period: Str, n: Int, clocks: [Str; 3]) {
  times = clocks.map(clock => moment(n, clock))
  expect history.json_at("{period}.evidence.held_from") == json.encode(times[0])
  expect history.json_at("{period}.evidence.held_to") == json.encode(times[2])
  expect history.json_at("{period}.evidence.steps")
    == "[\{\"load_kw\":250.00,\"held_from\":\"{times[0]}\",\"held_to\":\"{times[1]}\"},"
      + "\{\"load_kw\":375.00,\"held_from\":\"{times[1]}\",\"held_to\":\"{times[2]}\"}]"
}

test "a load bank test's evidence has its steps back to back, and outlasts a restart"
    with scenarios {
  with_server(() => {
    var site = Hospital()
    id = site.add_load_bank(10)
    readings =
      on_day(10, [("10:00", 250), ("10:40", 250), ("10:45", 375), ("11:50", 375), ("11:55", 100)])

    run = site.log_readings("test", readings)
    expect stepped_results(run) == ["met 2 110"]

    if each(false, true) {
      kill()
      start([])
    }

    expect stepped_results(site.walt.get("/runs/{run.text_at("id")}")) == ["met 2 110"]
    expect_load_bank(site.walt.get("{id}/history"), "periods.0", 10, ["10:15", "10:45", "11:50"])
    expect site.windows() == ["Load bank not_yet_open {day(310)} {day(375)}"]
  })
}

test "an outage has to do all of the steps after its window opens at midnight" with scenarios {
  (ended, expected) = each(("01:20:00", "too_soon 2 140"), ("01:30:00", "met 2 150"))
  with_server(() => {
    var site = Hospital()
    id = site.add_load_bank(0)
    run = site.log_readings("outage", [
      (at(-1, "23:00:00"), 250),
      (at(0, "00:20:00"), 375),
      (at(0, ended), 375),
    ])
    expect stepped_results(run) == [expected]
    if expected.starts_with("met") {
      expect_load_bank(site.walt.get("{id}/history"), "periods.0", 0, ["00:00", "00:30", "01:30"])
    }
  })
}

test "an outage is dated by when its steps began, and not by its first load" with scenarios {
  with_server(() => {
    var site = Hospital()
    id = site.add_load_bank(66)
    run = site.log_readings("outage", [
      (at(65, "20:00:00"), 250),
      (at(66, "08:00:00"), 250),
      (at(66, "09:00:00"), 375),
      (at(66, "10:00:00"), 375),
    ])
    expect stepped_results(run) == ["met 2 840"]
    expect_load_bank(site.walt.get("{id}/history"), "periods.1", 66, ["08:30", "09:00", "10:00"])
    expect site.periods(id)
      == ["{day(0)} {day(65)} missed", "{day(66)} {day(430)} met", "{day(366)} {day(431)} pending"]
  })
}

test "steps are dated by the day that they began, even if it has no reading" with scenarios {
  with_server(() => {
    var site = Hospital()
    site.go_to("2027-03-15")
    daily = SentTerms { min_days: 1, max_days: 1, asks: load_bank_steps }
    id = site.add_requirement("Daily", daily, "2027-03-13")
    _ = site.log_readings("outage", [
      ("2027-03-13T23:15:00-07:00", 375),
      ("2027-03-15T00:15:00-06:00", 375),
    ])
    expect site.periods(id) == ["2027-03-14 2027-03-14 met", "2027-03-16 2027-03-16 pending"]
  })
}

test "a heavier test's evidence has its own steps, and a steady test's has none" with scenarios {
  with_server(() => {
    var site = Hospital()
    site.go_to(day(27))
    terms = monthly.with_heavier_test(after_weak_tests: 1, asks: load_bank_steps)
    id = site.add_requirement("Monthly", terms, day(0))
    _ = site.log("test", day(25), 30, 100)
    _ = site.log("test", day(26), 90, 250)
    _ = site.log("test", day(27), 90, 375)

    history = site.walt.get("{id}/history")
    expect_load_bank(history, "heavier_periods.0", 27, ["10:00", "10:30", "11:30"])
    expect not history.json_at("periods.0.evidence").contains("steps")
  })
}
