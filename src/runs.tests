import time
import server/scenarios { kill, start }
import ./hospital {
  Hospital, at, day, log_in, on_day, period, refusal, stepped_results, verdicts, window,
  with_server,
}
import ./load { Hundredths }
import ./sample_terms { SentTerms, four_hours, monthly, steady, three_yearly, weekly, yearly }

test "one run is judged for each requirement, and moves only the windows that it met"
    with scenarios {
  with_server(() => {
    var site = Hospital()
    _ = site.add_requirement("Weekly", weekly, "2027-02-24")
    _ = site.add_requirement("Monthly", monthly, "2027-02-14")
    site.go_to("2027-03-01")
    expect verdicts(site.log("test", "2027-03-01", 30, 200)) == ["Weekly met", "Monthly too_soon"]
    expect site.windows()
      == ["Weekly not_yet_open 2027-03-06 2027-03-08", "Monthly not_yet_open 2027-03-06 2027-03-26"]

    site.go_to("2027-03-07")
    outage = site.log("outage", "2027-03-07", 45, 150)
    expect verdicts(outage) == ["Weekly met", "Monthly met"]
    expect outage.int_at("results.1.minutes_held") == 45
    expect site.windows()[1] == "Monthly not_yet_open 2027-03-27 2027-04-16"

    shown = site.ada.get("/runs/{outage.text_at("id")}")
    expect shown.text_at("logged.by") == "walt"
    expect shown.json_at("readings.1") == `{"at":"2027-03-07T17:45:00.000Z","kw":150.00}`

    newest = site.ada.get("{site.generator}/runs?limit=1")
    older = site.ada.get("{site.generator}/runs?limit=1&from={newest.text_at("next")}")
    expect newest.text_at("runs.0.kind") == "outage" and older.text_at("runs.0.kind") == "test"
  })
}

test "a run isn't judged for other equipment, or for a requirement that's added later"
    with scenarios {
  with_server(() => {
    (north, ada) = (Hospital(), log_in("ada"))
    south = ada.post("/equipment", `{"name":"South","rated_kw":100}`).text_at("id")
    other = Hospital { ..north, generator: "/equipment/{south}" }
    _ = other.add_requirement("Monthly", monthly, "2027-02-01")
    run = north.log("test", "2027-02-28", 30, 200)
    _ = north.add_requirement("Weekly", weekly, "2027-02-22")
    expect verdicts(ada.get("/runs/{run.text_at("id")}")).is_empty()
    expect verdicts(other.log("test", "2027-02-28", 30, 30)) == ["Monthly met"]
  })
}

test "an outage that lasts into a window counts from midnight, with a reading only at each end"
    with scenarios {
  with_server(() => {
    site = Hospital()
    id = site.add_requirement("Monthly", monthly, "2027-02-01")
    outage = site.log_readings("outage", [
      ("2027-02-20T22:00:00-07:00", 500),
      ("2027-02-21T04:00:00-07:00", 500),
    ])
    expect verdicts(outage) == ["Monthly met"]
    expect site.periods(id) == ["2027-02-21 2027-03-13 met", "2027-03-13 2027-04-02 pending"]
    expect site.ada.get("{id}/history").text_at("periods.0.evidence.held_from")
      == "2027-02-21T07:00:00.000Z"
  })
}

// Ten days from 10 a.m. on February 17, with a reading each hour. The load is 200 kW, but for one
// hour of the first night.
fn outage_with_a_dip() -> List<(Text, Hundredths)> {
  began = time.parse("2027-02-17T10:00:00-07:00") else panic("that's a date")
  List.filled_by(241, hour => {
    (time.format(began + 1h * hour), if hour == 16 { 100 } else { 200 })
  })
}

test "a long outage meets the next window too, if its load dips and comes back" with scenarios {
  with_server(() => {
    site = Hospital()
    loaded = SentTerms { ..weekly, asks: steady(minutes: 30, load_percent: 30) }
    id = site.add_requirement("Weekly", loaded, "2027-02-12")
    outage = site.log_readings("outage", outage_with_a_dip())
    expect verdicts(outage) == ["Weekly met"]
    expect site.periods(id) == [
      "2027-02-17 2027-02-19 logged_late",
      "2027-02-23 2027-02-25 logged_late",
      "2027-03-04 2027-03-06 pending",
    ]

    history = site.ada.get("{id}/history")
    expect history.text_at("periods.1.evidence.run_id") == outage.text_at("id")
    expect history.text_at("periods.1.evidence.held_from") == "2027-02-23T07:00:00.000Z"
    expect history.text_at("periods.1.evidence.held_to") == "2027-02-27T17:00:00.000Z"

    expect site.dispute(outage).status() == 200
    expect site.periods(id)[..2]
      == ["2027-02-17 2027-02-19 disputed", "2027-02-23 2027-02-25 disputed"]
    expect site.ada.get("{id}/history").int_at("disputed") == 2
  })
}

fn between(from: Str, to: Str) -> List<(Text, Hundredths)> {
  [("2027-02-27T{from}:00Z", 200), ("2027-02-27T{to}:00Z", 200)]
}

test "a run that overlaps another is refused, but one that only touches it isn't" with scenarios {
  with_server(() => {
    site = Hospital()
    expect site.log_readings("test", between("10:00", "11:00")).status() == 201
    for (from, to) in [
      ("10:00", "11:00"),
      ("09:00", "10:01"),
      ("10:59", "12:00"),
      ("09:00", "12:00"),
      ("10:10", "10:20"),
    ] {
      expect site.log_readings("test", between(from, to)).text_at("error") == "overlap"
    }

    // A mistyped date is named as such, though it makes the run cover another.
    mistyped =
      site.log_readings("test", [("2027-02-18T12:00:00Z", 200), ("2027-02-27T12:30:00Z", 200)])
    expect mistyped.text_at("error") == "reading_gap"

    expect site.log_readings("test", between("09:00", "10:00")).status() == 201
    expect site.log_readings("test", between("11:00", "12:00")).status() == 201
  })
}

test "readings that can't be right are refused" with scenarios {
  with_server(() => {
    site = Hospital()
    expect site.log_readings("test", between("11:00", "10:00")).text_at("error") == "out_of_order"
    expect site.log_readings("test", between("10:00", "10:00")).text_at("error") == "out_of_order"
    expect site.log("test", "2027-03-01", 30, 200).text_at("error") == "future_reading"
    expect site.log("test", "9999-12-31", 30, 200).text_at("error") == "future_reading"
    expect site.log("test", "2027-02-27", 30, -1).status() == 400
    expect site.log_readings("test", []).status() == 400
    expect site.log_readings("test", [("2027-02-27T10:00:00Z", 1)]).status() == 400
    endless =
      site.log_readings("test", [("0000-01-01T00:00:00Z", 200), ("2027-02-27T10:00:00Z", 200)])
    expect endless.text_at("error") == "reading_gap"

    elsewhere = Hospital { ..site, generator: "/equipment/none" }
    expect elsewhere.log_readings("test", between("10:00", "11:00")).status() == 404
    expect site.walt.get("{site.generator}/runs").int_at("runs.size") == 0
  })
}

test "a load over the limit is refused first, then readings out of order, and then future ones"
    with scenarios {
  with_server(() => {
    var site = Hospital()
    _ = site.add_monthly()
    site.go_to(day(22))
    (past, future) = (at(21, "10:00:00"), at(25, "10:00:00"))
    over_limit = site.log_readings("test", [(future, 100_000.01), (past, 200)])
    expect refusal(over_limit) == "400 bad_request"

    backward = site.log_readings("test", [(future, 100_000), (past, 200)])
    expect refusal(backward) == "400 out_of_order"

    forward = site.log_readings("test", [(past, 200), (future, 100_000)])
    expect refusal(forward) == "400 future_reading"
    expect site.walt.get("{site.generator}/runs").int_at("runs.size") == 0
  })
}

test "a five-minute test with a mistyped date is refused, whatever the terms say" with scenarios {
  max_reading_gap_minutes: Int? = each(none, some(20_000))
  with_server(() => {
    var site = Hospital()
    site.go_to(day(45))
    terms = SentTerms { ..monthly.with_heavier_test(after_weak_tests: 3), max_reading_gap_minutes }
    id = site.add_requirement("Monthly", terms, day(0))
    refused = site.log_readings("test", [(at(35, "10:00:00"), 200), (at(44, "10:05:00"), 200)])
    expect refused.status() == 400 and refused.text_at("error") == "reading_gap"
    expect refused.text_at("message").contains("{day(35)}T17:00:00")
    expect refused.text_at("message").contains("{day(44)}T17:05:00")
    expect site.walt.get("{site.generator}/runs").int_at("runs.size") == 0
    expect site.walt.get("{id}/history").int_at("missed") == 1
  })
}

test "an outage's readings may be 24 hours apart, and not a second more" with scenarios {
  with_server(() => {
    var site = Hospital()
    site.go_to(day(26))
    _ = site.add_requirement("Monthly", monthly.with_heavier_test(after_weak_tests: 3), day(0))
    refused = site.log_readings("outage", [(at(24, "10:00:00"), 200), (at(25, "10:00:01"), 200)])
    expect refused.status() == 400 and refused.text_at("error") == "reading_gap"

    outage = site.log_readings("outage", [(at(24, "10:00:00"), 200), (at(25, "10:00:00"), 200)])
    expect verdicts(outage) == ["Monthly met"] and outage.int_at("results.0.minutes_held") == 1440
    expect site.windows() == ["Monthly not_yet_open {day(45)} {day(65)}"]
  })
}

test "the 24 hours between readings are real ones, on the night that the clocks go back"
    with scenarios {
  with_server(() => {
    site = Hospital()
    id = site.add_requirement("Monthly", monthly, "2026-10-01")
    began = "2026-10-31T10:00:00-06:00"
    refused = site.log_readings("outage", [(began, 200), ("2026-11-01T10:00:00-07:00", 200)])
    expect refusal(refused) == "400 reading_gap"

    outage = site.log_readings("outage", [(began, 200), ("2026-11-01T09:00:00-07:00", 200)])
    expect verdicts(outage) == ["Monthly met"] and outage.int_at("results.0.minutes_held") == 1440
    expect site.periods(id)[1] == "2026-11-21 2026-12-11 missed"  // It's March by now.
  })
}

test "a reading over twice the rating is refused, and one of just twice isn't" with scenarios {
  with_server(() => {
    var site = Hospital()
    _ = site.add_monthly()
    site.go_to(day(22))
    mistyped = on_day(22, [("10:00", 200), ("10:15", 1_000.01), ("10:30", 10_000)])
    for kind in ["test", "outage"] {
      refused = site.log_readings(kind, mistyped)
      expect refusal(refused) == "400 load_too_high"
      expect refused.text_at("message").contains("{day(22)}T17:15:00")
    }

    expect site.walt.get("{site.generator}/runs").int_at("runs.size") == 0
    doubled = on_day(22, [("10:00", 1_000), ("10:15", 1_000), ("10:30", 1_000)])
    expect verdicts(site.log_readings("test", doubled)) == ["Monthly met"]

    // This reason comes before an overlap, and after a gap.
    expect refusal(site.log_readings("test", mistyped)) == "400 load_too_high"
    with_gap =
      site.log_readings("test", [(at(20, "10:00:00"), 10_000), (at(22, "10:30:00"), 10_000)])
    expect refusal(with_gap) == "400 reading_gap"
  })
}

test "a run from the first minutes of year 0 is harmless" with scenarios {
  with_server(() => {
    site = Hospital()
    _ = site.add_requirement("Monthly", monthly, "2027-02-01")
    ancient =
      site.log_readings("test", [("0000-01-01T00:00:00Z", 200), ("0000-01-01T00:30:00Z", 200)])
    expect verdicts(ancient) == ["Monthly before_period"]
  })
}

test "voiding takes back the latest run, which stays on record" with scenarios {
  with_server(() => {
    site = Hospital()
    id = site.add_requirement("Monthly", monthly.with_heavier_test(within_days: 10), "2027-01-19")
    weak = site.log("test", "2027-02-08", 30, 100)
    before = site.windows()
    mistyped = site.log("test", "2027-02-28", 30, 1000)
    expect site.void(weak).text_at("error") == "not_latest"
    expect site.void(mistyped).text_at("voided.by") == "ada"
    expect site.void(mistyped).text_at("error") == "already_voided"
    expect site.windows() == before
    expect site.periods(id) == ["2027-02-08 2027-02-28 missed", "2027-03-01 2027-04-09 pending"]
    expect site.ada.get("{id}/history").text_at("voided_run_ids.0") == mistyped.text_at("id")

    // The first weak test is counted again, so the correction is one too many.
    corrected = site.log("test", "2027-02-28", 30, 100)
    expect site.windows().size == 2
    expect site.void(corrected).status() == 200 and site.void(weak).status() == 200
    expect site.windows() == before
    expect site.walt.get("{site.generator}/runs").int_at("runs.size") == 3
  })
}

test "voiding on a later day never takes a miss off the record" with scenarios {
  with_server(() => {
    var site = Hospital()
    id = site.add_requirement("Monthly", monthly, "2027-01-01")
    late = site.log("test", "2027-02-28", 30, 150)
    site.go_to("2027-03-02")
    expect site.void(late).status() == 200
    expect verdicts(site.log("test", "2027-02-01", 30, 150)) == ["Monthly before_period"]
    expect site.periods(id) == ["2027-01-21 2027-02-10 missed", "2027-02-11 2027-03-22 pending"]

    run = site.log("test", "2027-02-28", 30, 150)
    site.go_to("2027-04-10")
    expect site.void(run).text_at("error") == "erases_miss"
    expect site.void(run).text_at("message").contains("Dispute")
    expect site.ada.get("{id}/history").int_at("missed") == 2
  })
}

test "a test that was dated a day late can be corrected, on just the day that it was logged"
    with scenarios {
  voided_on = each(42, 43)
  with_server(() => {
    var site = Hospital()
    id = site.add_monthly()
    site.go_to(day(42), "12:00:00")
    mistyped = site.log("test", day(41), 30, 200)
    expect verdicts(mistyped) == ["Monthly met"]
    kill()
    start([])

    site.go_to(day(voided_on))
    expect site.void(mistyped).status() == 200
    corrected = site.log("test", day(40), 30, 200)
    history = site.walt.get("{id}/history")
    expect history.json_at("voided_run_ids") == "[\"{mistyped.text_at("id")}\"]"
    if voided_on == 42 {
      expect verdicts(corrected) == ["Monthly met"] and history.int_at("missed") == 0
      expect site.periods(id) == [period(20, 40, "logged_late"), period(60, 80, "pending")]
    } else {
      expect verdicts(corrected) == ["Monthly before_period"] and history.int_at("missed") == 1
    }
  })
}

test "a backdated test that cleared a miss can be voided until midnight in Montana" with scenarios {
  with_server(() => {
    var site = Hospital()
    id = site.add_monthly()
    site.go_to(day(85), "00:00:00")
    expect site.walt.get("{id}/history").int_at("missed") == 2
    mistyped = site.log("test", day(25), 30, 200)
    expect site.walt.get("{id}/history").int_at("missed") == 1

    if each(true, false) {
      site.go_to(day(85), "23:59:00")
      expect site.void(mistyped).status() == 200
      expect site.periods(id)
        == [period(20, 40, "missed"), period(41, 80, "missed"), period(81, 120, "pending")]
      expect site.windows() == [window("overdue", 81, 120)]
    } else {
      site.go_to(day(86), "00:00:00")
      expect refusal(site.void(mistyped)) == "409 erases_miss"
    }
  })
}

test "voiding a run at once leaves a miss that an earlier run had made final" with scenarios {
  with_server(() => {
    var site = Hospital()
    id = site.add_monthly()
    first = site.test_on(45)
    site.go_to(day(46))
    expect site.void(first).status() == 200
    expect site.void(site.log("test", day(46), 30, 200)).status() == 200
    expect verdicts(site.log("test", day(38), 30, 200)) == ["Monthly before_period"]
    expect site.periods(id) == [period(20, 40, "missed"), period(41, 80, "pending")]
  })
}

test "voiding a weak test at once takes back the heavier test that it added, and that one's miss"
    with scenarios {
  with_server(() => {
    var site = Hospital()
    id = site.add_monthly(monthly.with_heavier_test())
    site.go_to(day(75))
    _ = site.log("test", day(20), 30, 100)
    second = site.log("test", day(40), 30, 100)
    expect site.periods(id, "heavier_periods")[0] == period(40, 70, "missed")
    expect site.walt.get("{id}/history").int_at("missed") == 2

    expect site.void(second).status() == 200
    expect site.periods(id, "heavier_periods").is_empty()
    expect site.walt.get("{id}/history").int_at("missed") == 1

    _ = site.log("test", day(50), 30, 100)
    expect site.periods(id, "heavier_periods") == [period(50, 80, "pending")]

    site.go_to(day(81))
    _ = site.log("test", day(60), 90, 260)
    expect site.periods(id)[1] == period(41, 80, "logged_late")
    expect site.periods(id, "heavier_periods") == [period(50, 80, "logged_late")]
    history = site.walt.get("{id}/history")
    expect history.int_at("logged_late") == 2 and history.int_at("missed") == 1
  })
}

test "voiding a backdated heavier test at once brings back both tests' misses" with scenarios {
  with_server(() => {
    var site = Hospital()
    id = site.add_monthly(monthly.with_heavier_test())
    site.go_to(day(105))
    for n in [20, 40] { _ = site.log("test", day(n), 30, 100) }
    expect site.totals(id) == [4, 0, 0]

    heavy = site.log("test", day(50), 90, 260)
    expect site.periods(id, "heavier_periods") == [period(40, 70, "logged_late")]
    expect site.periods(id) == [
      period(20, 40, "missed"),
      period(41, 80, "logged_late"),
      period(70, 90, "missed"),
      period(91, 130, "pending"),
    ]

    expect site.totals(id) == [2, 2, 0]
    expect site.void(heavy).status() == 200
    expect site.totals(id) == [4, 0, 0]
  })
}

test "nobody is told to void later runs first, for a run that still couldn't be voided"
    with scenarios {
  with_server(() => {
    var site = Hospital()
    _ = site.add_requirement("Weekly", weekly, "2027-02-12")
    mistyped = site.log("test", "2027-02-18", 30, 1000)
    _ = site.log("test", "2027-02-25", 30, 200)
    expect site.void(mistyped).text_at("error") == "not_latest"

    site.go_to("2027-03-02")
    expect site.void(mistyped).text_at("error") == "erases_miss"
    expect site.void(mistyped).text_at("message").contains("Dispute")
    expect site.dispute(mistyped).status() == 200
    expect site.windows() == ["Weekly open 2027-03-02 2027-03-04"]
  })
}

test "an administrator disputes a run once, and may still void it" with scenarios {
  with_server(() => {
    var site = Hospital()
    site.go_to(day(25))
    id = site.add_requirement("Monthly", monthly.with_heavier_test(after_weak_tests: 3), day(0))
    run = site.log("test", day(25), 30, 200)
    expect verdicts(run) == ["Monthly met"] and not run.contains("disputed")

    path = "/runs/{run.text_at("id")}"
    expect site.walt.post("{path}/dispute", `{"reason":"It wasn't me."}`).status() == 403
    expect site.ada.post("{path}/dispute", `{"reason":" "}`).status() == 400
    expect site.ada.post("/runs/none/dispute", `{"reason":"It's lost."}`).status() == 404

    disputed = site.dispute(run)
    expect disputed.status() == 200 and verdicts(disputed) == ["Monthly met"]
    expect disputed.text_at("disputed.reason") == "It was the other generator."
    expect disputed.text_at("disputed.by") == "ada"
    expect site.windows() == ["Monthly not_yet_open {day(45)} {day(65)}"]

    again = site.dispute(run)
    expect again.status() == 409 and again.text_at("error") == "already_disputed"

    site.go_to(day(26))
    expect site.void(run).status() == 200
    expect site.periods(id) == ["{day(20)} {day(40)} pending"]
    history = site.walt.get("{id}/history")
    expect history.int_at("disputed") == 0 and history.json_at("disputed_run_ids") == "[]"
    expect site.disputed_windows() == ["Monthly regular false"]

    mark = disputed.json_at("disputed")
    shown = site.walt.get(path)
    expect shown.json_at("disputed") == mark and shown.text_at("voided.by") == "ada"
    expect site.walt.get("{site.generator}/runs").json_at("runs.0.disputed") == mark

    too_late = site.dispute(run)
    expect too_late.status() == 409 and too_late.text_at("error") == "already_voided"
  })
}

test "a disputed run can't be logged again until it's voided" with scenarios {
  with_server(() => {
    var site = Hospital()
    id = site.add_monthly()
    site.go_to(day(23))
    run = site.log("test", day(22), 30, 200)
    expect site.dispute(run).status() == 200
    expect refusal(site.log("test", day(22), 30, 200)) == "409 overlap"

    expect site.void(run).status() == 200
    expect verdicts(site.log("test", day(22), 30, 200)) == ["Monthly met"]
    expect site.periods(id) == [period(20, 40, "met"), period(42, 62, "pending")]
    expect site.totals(id) == [0, 0, 0]
  })
}

test "a run that doesn't do every step in order is told how many it did, and moves no window"
    with scenarios {
  cases: List<(List<(Str, Hundredths)>, Text)> = [
    ([("10:00", 250), ("11:30", 250)], "load_not_held 1 90"),
    ([("10:00", 375), ("11:00", 375)], "too_short 1 60"),
    ([("10:00", 375), ("11:00", 375), ("11:01", 250), ("11:31", 250)], "load_not_held 1 91"),
    (
      [("10:00", 250), ("10:30", 250), ("10:31", 249.99), ("10:32", 375), ("11:32", 375)],
      "load_not_held 1 60",
    ),
    ([("10:00", 250), ("10:30", 250), ("10:31", 375), ("11:30", 375)], "load_not_held 1 90"),
    ([("10:00", 249.99), ("11:30", 375)], "load_not_held 0 0"),
  ]

  (loads, expected) = cases[each(0..cases.size)]
  with_server(() => {
    var site = Hospital()
    _ = site.add_load_bank(10)
    expect stepped_results(site.log_readings("test", on_day(10, loads))) == [expected]
    expect site.windows() == ["Load bank open {day(0)} {day(65)}"]
  })
}

test "a gap between two steps breaks the whole sequence" with scenarios {
  with_server(() => {
    var site = Hospital()
    id = site.add_load_bank(10, SentTerms { ..yearly, max_reading_gap_minutes: 30 })
    is_late = each(true, false)
    times = if is_late { ["11:01", "11:31", "12:01"] } else { ["11:00", "11:30", "12:00"] }
    readings = on_day(10, [
      ("10:00", 250),
      ("10:30", 250),
      (times[0], 375),
      (times[1], 375),
      (times[2], 375),
    ])

    run = site.log_readings("test", readings)
    if is_late {
      expect stepped_results(run) == ["readings_too_far_apart 1 60"]
    } else {
      expect stepped_results(run) == ["met 2 120"]
      history = site.walt.get("{id}/history")
      expect history.text_at("periods.0.evidence.held_from") == "{day(10)}T17:30:00.000Z"
      expect history.text_at("periods.0.evidence.held_to") == "{day(10)}T19:00:00.000Z"
    }
  })
}

test "a stepped test is weak if it held the floor for the steps' total" with scenarios {
  with_server(() => {
    var site = Hospital()
    site.go_to(day(0))
    terms = three_yearly.with_heavier_test(after_weak_tests: 1, asks: four_hours)
    id = site.add_requirement("Three-year", terms, day(-1000))
    if each(true, false) {
      expect stepped_results(site.log("test", day(0), 240, 200)) == ["weak 1 240"]
      expect site.periods(id, "heavier_periods") == ["{day(0)} {day(30)} pending"]
      listed = site.walt.get("/windows")
      expect listed.text_at("windows.0.test") == "heavier"
      expect not listed.json_at("windows.0").contains("steps")
    } else {
      expect stepped_results(site.log("test", day(0), 239, 200)) == ["too_short 1 239"]
      expect site.periods(id, "heavier_periods").is_empty()
    }
  })
}
