import server/scenarios { kill, start }
import ./hospital { Hospital, day, on_day, verdicts, with_server }
import ./sample_terms { SentTerms, load_bank_steps, monthly, steady, three_yearly, weekly }

test "windows open and close with Montana's days, and the most urgent is first" with scenarios {
  with_server(() => {
    var site = Hospital()
    _ = site.add_requirement("Monthly", monthly, "2027-02-09")
    _ = site.add_requirement("Weekly", weekly, "2027-02-28")
    expect site.windows()
      == ["Monthly open 2027-03-01 2027-03-21", "Weekly not_yet_open 2027-03-05 2027-03-07"]

    expect site.walt.get("/windows").json_at("windows.0.load_kw") == "150.00"

    site.go_to("2027-03-07")  // It's already the 8th in UTC.
    expect site.windows()[0] == "Weekly open 2027-03-05 2027-03-07"

    site.go_to("2027-03-08")
    expect site.windows()[0] == "Weekly overdue 2027-03-08 2027-03-14"
    expect site.walt.get("/windows").text_at("windows.0.was_due") == "2027-03-07"
  })
}

test "weak tests put a heavier one on the list, until a run meets it" with scenarios {
  with_server(() => {
    var site = Hospital()
    _ = site.add_requirement("Monthly", monthly.with_heavier_test(within_days: 10), "2027-01-21")
    site.go_to("2027-03-02")
    expect site.log("test", "2027-02-10", 30, 100).json_at("results.0.adds_heavier_test") == "false"
    expect site.log("test", "2027-03-02", 30, 100).json_at("results.0.adds_heavier_test") == "true"
    expect site.windows()
      == ["Monthly open 2027-02-10 2027-03-02", "Monthly open 2027-03-02 2027-03-12"]

    first = site.walt.get("/windows")
    expect first.text_at("windows.1.test") == "heavier" and first.int_at("windows.1.minutes") == 90
    expect first.json_at("windows.1.load_kw") == "250.00"

    site.go_to("2027-03-04")
    expect verdicts(site.log("test", "2027-03-03", 30, 150)) == ["Monthly met", "Monthly too_short"]
    expect verdicts(site.log("outage", "2027-03-04", 90, 250))
      == ["Monthly too_soon", "Monthly met"]
    expect site.windows() == ["Monthly not_yet_open 2027-03-23 2027-04-12"]
  })
}

// 30% and 50% of this rating fall between two hundredths of a kilowatt.
test "a test at just the listed load and minutes counts, on the last listed day" with scenarios {
  with_server(() => {
    var site = Hospital()
    odd = site.ada.post("/equipment", `{"name":"Odd","rated_kw":333.35}`).text_at("id")
    site.generator = "/equipment/{odd}"
    id = site.add_requirement("Monthly", monthly.with_heavier_test(within_days: 10), "2027-01-01")
    for date in ["2027-02-08", "2027-02-28"] { _ = site.log("test", date, 30, 100) }

    for (which, result) in [("regular", 0), ("heavier", 1)] {
      listed = site.walt.get("/windows")
      expect listed.text_at("windows.0.test") == which
      due = listed.text_at("windows.0.due")
      site.go_to(due)
      missed = site.walt.get("{id}/history").int_at("missed")
      kw = json.decode<Hundredths>(listed.json_at("windows.0.load_kw"))
      run = site.log("test", due, listed.int_at("windows.0.minutes"), kw)
      expect run.text_at("results.{result}.verdict") == "met"
      expect site.walt.get("{id}/history").int_at("missed") == missed
    }
  })
}

test "a run that's too old to void is disputed, and marks just the window that's spaced from it"
    with scenarios {
  with_server(() => {
    var site = Hospital()
    site.go_to(day(6))
    long = SentTerms { ..three_yearly, asks: steady(minutes: 240, load_percent: 30) }
    ids = [
      site.add_requirement("Weekly", weekly, day(0)),
      site.add_requirement("Three-year", long, day(-1050)),
    ]

    mistake = site.log("test", day(6), 240, 200)
    expect verdicts(mistake) == ["Weekly met", "Three-year met"]
    for n in [12, 18, 24] {
      site.go_to(day(n))
      _ = site.log("test", day(n), 10, 0)
    }

    run_id = mistake.text_at("id")
    refused = site.void(mistake)
    expect refused.status() == 409 and refused.text_at("error") == "erases_miss"
    expect site.dispute(mistake).status() == 200

    if each(false, true) {
      kill()
      start([])
    }

    for id in ids {
      history = site.walt.get("{id}/history")
      expect history.text_at("periods.0.outcome") == "disputed"
      expect history.text_at("periods.0.evidence.run_id") == run_id
      expect history.int_at("disputed") == 1 and history.int_at("missed") == 0
      expect history.json_at("disputed_run_ids") == "[\"{run_id}\"]"
    }

    expect site.windows() == [
      "Weekly not_yet_open {day(29)} {day(31)}",
      "Three-year not_yet_open {day(1006)} {day(1101)}",
    ]

    expect site.disputed_windows() == ["Weekly regular false", "Three-year regular true"]
  })
}

test "of two runs that counted on one day, the window follows the last that isn't voided"
    with scenarios {
  with_server(() => {
    var site = Hospital()
    site.go_to(day(3))
    _ = site.add_requirement("Any day", SentTerms { ..weekly, min_days: 0 }, day(0))
    first = site.log("test", day(3), 10, 0)
    second = site.log_readings("test", on_day(3, [("14:00", 0), ("14:10", 0)]))
    expect verdicts(second) == ["Any day met"] and site.dispute(first).status() == 200
    expect site.disputed_windows() == ["Any day regular false"]

    expect site.void(second).status() == 200
    expect site.disputed_windows() == ["Any day regular true"]
  })
}

test "a window stays disputed through misses and weak tests, and a heavier test's never is"
    with scenarios {
  with_server(() => {
    site = Hospital()
    _ = site.add_requirement("Monthly", monthly.with_heavier_test(within_days: 10), "2026-11-01")
    loads: [(Str, Hundredths)] = [("2026-11-21", 200), ("2027-02-01", 100), ("2027-02-21", 100)]
    for (date, kw) in loads {
      expect site.dispute(site.log("test", date, 30, kw)).status() == 200
    }

    expect site.disputed_windows() == ["Monthly regular true", "Monthly heavier false"]
    _ = site.log("test", "2027-02-22", 30, 200)
    expect site.disputed_windows() == ["Monthly heavier false", "Monthly regular false"]
  })
}

test "a stepped test's entry has its steps, their total and the last one's load" with scenarios {
  (rated_kw, half, three_quarters) =
    each(("500", "250.00", "375.00"), ("333.35", "166.68", "250.02"))
  with_server(() => {
    var site = Hospital()
    added = site.ada.post("/equipment", "\{\"name\":\"South\",\"rated_kw\":{rated_kw}}")
    site.generator = "/equipment/{added.text_at("id")}"
    _ = site.add_load_bank(10)
    listed = site.walt.get("/windows")
    expect listed.int_at("windows.0.minutes") == 90
    expect listed.json_at("windows.0.load_kw") == three_quarters
    expect listed.json_at("windows.0.steps")
      == "[\{\"minutes\":30,\"load_kw\":{half}},\{\"minutes\":60,\"load_kw\":{three_quarters}}]"
  })
}

test "a stepped heavier test is owed until a run does its steps, and again if that's voided"
    with scenarios {
  with_server(() => {
    var site = Hospital()
    site.go_to(day(25))
    terms = monthly.with_heavier_test(after_weak_tests: 1, asks: load_bank_steps)
    id = site.add_requirement("Monthly", terms, day(0))
    expect verdicts(site.log("test", day(25), 30, 100)) == ["Monthly weak"]
    expect site.periods(id, "heavier_periods") == ["{day(25)} {day(55)} pending"]

    site.go_to(day(26))
    light = site.log("test", day(26), 90, 250)
    expect verdicts(light) == ["Monthly met", "Monthly load_not_held"]
    expect not light.json_at("results.0").contains("steps_held")
    expect light.int_at("results.1.steps_held") == 1
    owed = ["Monthly open {day(25)} {day(55)}", "Monthly not_yet_open {day(46)} {day(66)}"]
    expect site.windows() == owed and site.walt.get("/windows").int_at("windows.0.steps.size") == 2

    site.go_to(day(27))
    heavy = site.log("test", day(27), 90, 375)
    expect verdicts(heavy) == ["Monthly too_soon", "Monthly met"]
    expect site.windows() == owed[1..]

    expect site.void(heavy).status() == 200
    expect site.windows() == owed
  })
}
