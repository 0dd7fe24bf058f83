import format { Flat }
import server/scenarios { kill, start }
import ./hospital {
  Hospital, day, hire, lines, period, refusal, requirement_json, spacing_json, verdicts, window,
  with_server,
}
import ./sample_terms {
  Asks, Form, SentTerms, four_hours, load_bank_steps, monthly, steady, stepped, three_year_steps,
  weekly, yearly,
}

test "a requirement with no earlier test may be met from today" with scenarios {
  with_server(() => {
    site = Hospital()
    path = "{site.generator}/requirements"
    expect site.ada.post(path, requirement_json("Monthly", monthly, none)).status() == 201
    expect site.walt.get(path).text_at("requirements.0.added.by") == "ada"
    expect site.windows() == ["Monthly open 2027-03-01 2027-04-10"]
  })
}

test "a requirement that makes no sense is refused" with scenarios {
  with_server(() => {
    site = Hospital()
    path = "{site.generator}/requirements"
    instant = SentTerms { ..monthly, asks: steady(minutes: 0, load_percent: 30) }
    lighter = monthly.with_heavier_test(asks: steady(minutes: 90, load_percent: 29))
    shorter = monthly.with_heavier_test(asks: steady(minutes: 29, load_percent: 50))
    unloaded = SentTerms { ..monthly, asks: steady(minutes: 30, load_percent: 0) }
    for body in [
      requirement_json("Backward", SentTerms { ..monthly, min_days: 41 }, "2027-03-01"),
      requirement_json("Instant", instant, "2027-03-01"),
      requirement_json("Lighter", lighter, "2027-03-01"),
      requirement_json("Shorter", shorter, "2027-03-01"),
      requirement_json("Never weak", unloaded.with_heavier_test(), "2027-03-01"),
      requirement_json("Tomorrow", monthly, "2027-03-02"),
      requirement_json("Mistyped", monthly, "1027-03-01"),
    ] {
      expect site.ada.post(path, body).status() == 400
    }

    good = requirement_json("Monthly", monthly, "2027-03-01")
    expect site.ada.post("/equipment/none/requirements", good).status() == 404
    expect site.walt.post(path, good).status() == 403
    expect site.windows().is_empty()
  })
}

test "a retired requirement keeps its misses, and gains no more" with scenarios {
  with_server(() => {
    var site = Hospital()
    id = site.add_requirement("Monthly", monthly, "2027-01-01")
    expect site.walt.post("{id}/retire", `{"reason":"The code has changed."}`).status() == 403
    expect site.ada.post("{id}/retire", `{"reason":" "}`).status() == 400
    expect site.retire(id).text_at("retired.by") == "ada"
    expect site.retire(id).status() == 409

    site.go_to("2028-01-01")
    expect verdicts(site.log("test", "2027-02-01", 30, 150)).is_empty()
    expect site.windows().is_empty()
    expect site.periods(id) == ["2027-01-21 2027-02-10 missed", "2027-02-11 2027-03-22 retired"]
  })
}

// Yearly terms that ask for these two tests.
fn paired(regular: Asks, heavier: Asks, weak_from_percent: Int? = none) -> SentTerms {
  terms = SentTerms { ..yearly, asks: regular }
  terms.with_heavier_test(after_weak_tests: 1, weak_from_percent: weak_from_percent, asks: heavier)
}

test "steps that make no sense are refused, and nothing is saved" with scenarios {
  with_server(() => {
    site = Hospital()
    path = "{site.generator}/requirements"
    steps = load_bank_steps.value.steps
    bad_forms: List<Asks> = [
      stepped([]),
      stepped([(30, 50)]),
      stepped(List.filled_by(7, i => (30, 50 + i))),
      stepped([(30, 50), (60, 50)]),
      stepped([(60, 75), (30, 50)]),
      stepped([(43_200, 50), (1, 75)]),
      stepped([(0, 50), (60, 75)]),
      stepped([(30, 50), (60, 201)]),
      Flat(Form { steps, minutes: some(90) }),
      Flat(Form { steps, load_percent: some(75) }),
      Flat(Form { ..four_hours.value, steps }),
      Flat(Form { minutes: some(90) }),
      Flat(Form { load_percent: some(75) }),
      Flat(Form { steps: some(none) }),
    ]

    slight = steady(minutes: 1, load_percent: 2)
    bad_regular_tests = bad_forms.map(asks => SentTerms { ..yearly, asks })
    bad_heavier_tests = bad_forms.map(asks => paired(slight, asks))
    bad_pairs: List<SentTerms> = [
      paired(steady(minutes: 240, load_percent: 30), load_bank_steps),
      paired(load_bank_steps, load_bank_steps),
      paired(three_year_steps, four_hours, weak_from_percent: 75),
    ]

    for terms in bad_regular_tests + bad_heavier_tests + bad_pairs {
      expect site.ada.post(path, requirement_json("Bad", terms, "2027-03-01")).status() == 400
    }

    expect site.ada.get(path).json_at("requirements") == "[]"
  })
}

test "steps are accepted for either test or both, and shown back as they were given"
    with scenarios {
  with_server(() => {
    site = Hospital()
    longest = stepped(List.filled_by(6, i => (7_200, 40 * i)))
    pairs = [
      paired(three_year_steps, four_hours, weak_from_percent: 74),
      paired(monthly.asks, stepped([(30, 25), (30, 50), (60, 75)]), weak_from_percent: 1),
      paired(load_bank_steps, longest, weak_from_percent: 1),
    ]

    for pair in pairs {
      terms = SentTerms { ..pair, counts_outages: true }
      id = site.add_requirement("Good", terms, "2027-03-01")
      expect site.walt.get("{id}/history").json_at("requirement.terms") == json.encode(terms)
    }
  })
}

test "a null is the same as leaving out the steps, or the minutes and load" with scenarios {
  (form, shown) = each(
    (Form { ..monthly.asks.value, steps: some(none) }, `"minutes":30,"load_percent":30`),
    (
      Form { ..load_bank_steps.value, minutes: some(none), load_percent: some(none) },
      `"steps":[{"minutes":30,"load_percent":50},{"minutes":60,"load_percent":75}]`,
    ),
  )

  terms = SentTerms { ..monthly, asks: Flat(form) }
  expect json.encode(terms).contains("null")
  with_server(() => {
    var site = Hospital()
    id = site.add_monthly(terms)
    expect site.walt.get("{id}/history").json_at("requirement.terms")
      == `{"min_days":20,"max_days":40,` + shown + `,"counts_outages":true}`
  })
}

fn changes(reply: scenarios.Reply, requirement: Str) -> List<Text> {
  fields = ["old_min_days", "old_max_days", "min_days", "max_days", "reason", "by", "at"]
  lines(reply, "{requirement}.spacing_changes", fields)
}

test "a new spacing moves the window at once, and every change stays listed" with scenarios {
  with_server(() => {
    var site = Hospital()
    id = site.add_monthly()
    list = "{site.generator}/requirements"
    expect site.walt.get(list).json_at("requirements.0.spacing_changes") == "[]"
    terms = site.walt.get(list).json_at("requirements.0.terms")

    site.go_to(day(10))
    first = site.respace(id, 25, 35)
    expect first.status() == 200
    expect first.json_at("terms") == terms.replace(":20,", ":25,").replace(":40,", ":35,")
    expect site.windows() == [window("not_yet_open", 25, 35)]

    site.go_to(day(12))
    second = site.respace(id, 10, 45)
    (first_at, second_at) =
      (first.text_at("spacing_changes.0.at"), second.text_at("spacing_changes.1.at"))
    expect first_at.starts_with("{day(11)}T05:00") and second_at.starts_with("{day(13)}T05:00")

    listed = ["20 40 25 35 New policy ada {first_at}", "25 35 10 45 New policy ada {second_at}"]
    for _ in 0..2 {
      expect site.windows() == [window("open", 10, 45)]
      expect changes(site.walt.get(list), "requirements.0") == listed
      expect changes(site.walt.get("{id}/history"), "requirement") == listed
      kill()
      start([])
    }

    retired = site.retire(id)
    expect retired.json_at("spacing_changes") == second.json_at("spacing_changes")
  })
}

test "a new spacing is from the last test that counted, whose period stays as it was"
    with scenarios {
  with_server(() => {
    var site = Hospital()
    id = site.add_monthly()
    expect verdicts(site.test_on(22)) == ["Monthly met"]
    met = site.walt.get("{id}/history").json_at("periods.0")

    site.go_to(day(30))
    expect site.respace(id, 28, 31).status() == 200
    expect site.periods(id) == [period(20, 40, "met"), period(50, 53, "pending")]
    expect site.walt.get("{id}/history").json_at("periods.0") == met

    expect verdicts(site.test_on(49)) == ["Monthly too_soon"]
    expect verdicts(site.test_on(50)) == ["Monthly met"]
    expect site.windows() == [window("not_yet_open", 78, 81)]
  })
}

test "a run that was too soon stays so, though the new window has its day" with scenarios {
  with_server(() => {
    var site = Hospital()
    id = site.add_monthly()
    early = site.test_on(15)
    expect verdicts(early) == ["Monthly too_soon"]

    site.go_to(day(16))
    expect site.respace(id, 10, 40).status() == 200
    expect site.windows() == [window("open", 10, 40)]
    expect verdicts(site.walt.get("/runs/{early.text_at("id")}")) == ["Monthly too_soon"]
    expect verdicts(site.log("test", day(16), 30, 200)) == ["Monthly met"]
    expect site.windows() == [window("not_yet_open", 26, 56)]
  })
}

test "a run goes by the spacing in force when it's logged, though it was done before the change"
    with scenarios {
  with_server(() => {
    var site = Hospital()
    id = site.add_monthly()
    site.go_to(day(23))
    expect site.respace(id, 28, 30).status() == 200
    expect verdicts(site.log("test", day(22), 30, 200)) == ["Monthly too_soon"]
    expect site.windows() == [window("not_yet_open", 28, 30)]
  })
}

test "a new spacing may make a test due today, but no earlier" with scenarios {
  with_server(() => {
    var site = Hospital()
    id = site.add_monthly()
    site.go_to(day(35))
    expect refusal(site.respace(id, 20, 34)) == "409 due_in_past"
    expect site.windows() == [window("open", 20, 40)]
    expect changes(site.walt.get("{id}/history"), "requirement").is_empty()
    expect site.respace(id, 20, 35).status() == 200
    expect site.windows() == [window("open", 20, 35)]
  })
}

// Moves to `day(0)`, and adds a requirement with no `last_done_on`.
fn add_untested(edit site: Hospital, terms: SentTerms) -> Text {
  site.go_to(day(0))
  added = site.ada.post("{site.generator}/requirements", requirement_json("Monthly", terms, none))
  expect added.json_at("spacing_changes") == "[]"
  "/requirements/{added.text_at("id")}"
}

test "a first test may still be done from the day that its requirement was added" with scenarios {
  with_server(() => {
    var site = Hospital()
    id = add_untested(edit site, monthly)
    site.go_to(day(5))
    expect site.respace(id, 25, 30).status() == 200
    expect site.windows() == [window("open", 0, 30)]
    expect verdicts(site.test_on(6)) == ["Monthly met"]
    expect site.windows() == [window("not_yet_open", 31, 36)]
  })
}

// With no minimum spacing, such a test leaves the very window that it found.
test "a test on the day of adding is spaced from, unless it was voided" with scenarios {
  is_voided = each(false, true)
  with_server(() => {
    var site = Hospital()
    id = add_untested(edit site, SentTerms { ..monthly, min_days: 0 })
    run = site.log("test", day(0), 30, 200)
    if is_voided { expect site.void(run).status() == 200 }
    expect site.respace(id, 25, 30).status() == 200
    expect site.windows()
      == [if is_voided { window("open", 0, 30) } else { window("not_yet_open", 25, 30) }]
  })
}

test "later weak tests go by the new spacing, and a heavier test keeps its window" with scenarios {
  with_server(() => {
    var site = Hospital()
    id = site.add_monthly(monthly.with_heavier_test())
    expect verdicts(site.test_on(20, kw: 100)) == ["Monthly weak"]
    site.go_to(day(21))
    expect site.respace(id, 10, 60).status() == 200

    second = site.test_on(30, kw: 100)
    expect verdicts(second) == ["Monthly weak"]
    expect second.json_at("results.0.adds_heavier_test") == "true"
    expect site.periods(id, "heavier_periods") == [period(30, 60, "pending")]

    site.go_to(day(31))
    expect site.respace(id, 15, 50).status() == 200
    expect site.windows() == [window("open", 15, 50), window("open", 30, 60)]
  })
}

test "a run that counted before a change can be disputed, but not voided" with scenarios {
  with_server(() => {
    var site = Hospital()
    id = site.add_monthly()
    before = site.test_on(22)
    expect verdicts(before) == ["Monthly met"]
    site.go_to(day(23))
    expect site.respace(id, 20, 30).status() == 200
    expect refusal(site.void(before)) == "409 spacing_changed"
    expect site.dispute(before).status() == 200
    expect site.windows() == [window("not_yet_open", 42, 52)]
    expect site.disputed_windows() == ["Monthly regular true"]

    after = site.test_on(42)
    expect verdicts(after) == ["Monthly met"]
    expect site.windows() == [window("not_yet_open", 62, 72)]
    expect site.void(after).status() == 200
    expect site.windows() == [window("open", 42, 52)]
  })
}

test "a run may still be voided if it only met a test whose spacing hasn't changed" with scenarios {
  with_server(() => {
    var site = Hospital()
    id = site.add_monthly()
    _ = site.add_requirement("Weekly", weekly, day(0))
    run = site.test_on(6)
    expect verdicts(run) == ["Monthly too_soon", "Weekly met"]
    expect site.respace(id, 25, 35).status() == 200
    expect site.void(run).status() == 200
    expect site.windows() == ["Weekly open {day(5)} {day(7)}", window("not_yet_open", 25, 35)]
  })
}

test "a run that met just the heavier test may still be voided after a change" with scenarios {
  with_server(() => {
    var site = Hospital()
    id = site.add_monthly(monthly.with_heavier_test())
    site.go_to(day(46))
    for n in [20, 40] { _ = site.log("test", day(n), 30, 100) }
    _ = site.log("test", day(41), 30, 200)
    heavy = site.log("test", day(45), 90, 260)
    expect lines(heavy, "results", ["test", "verdict"]) == ["regular too_soon", "heavier met"]

    expect site.respace(id, 25, 35).status() == 200
    expect site.void(heavy).status() == 200
    expect site.windows() == [window("open", 40, 70), window("not_yet_open", 66, 76)]
    expect lines(site.walt.get("/windows"), "windows", ["test"]) == ["heavier", "regular"]
    expect site.totals(id) == [1, 0, 0]
  })
}

test "an overdue test's spacing can't be changed until a test has counted" with scenarios {
  with_server(() => {
    var site = Hospital()
    id = site.add_monthly()
    site.go_to(day(41), "00:00:00")
    for max_days in [400, 39] {
      refused = site.respace(id, 20, max_days)
      expect refusal(refused) == "409 overdue"
      expect refused.text_at("message").contains("Log a test that counts first")
    }

    expect site.respace(id, 20, 40).status() == 400
    expect changes(site.walt.get("{id}/history"), "requirement").is_empty()
    expect site.windows() == [window("overdue", 41, 80)]

    expect verdicts(site.test_on(41)) == ["Monthly met"]
    expect site.respace(id, 25, 35).status() == 200
    expect site.windows() == [window("not_yet_open", 66, 76)]
    expect site.walt.get("{id}/history").int_at("missed") == 1

    site.go_to(day(77))
    expect site.retire(id).status() == 200
    expect refusal(site.respace(id, 20, 400)) == "409 already_retired"
  })
}

test "the spacing may be changed on the due day, even if the heavier test is overdue"
    with scenarios {
  with_server(() => {
    var site = Hospital()
    id = site.add_monthly(monthly.with_heavier_test(after_weak_tests: 1, within_days: 10))
    _ = site.test_on(20, kw: 100)
    site.go_to(day(40), "23:59:00")
    expect site.respace(id, 20, 400).status() == 200
    expect site.windows() == [window("overdue", 31, 40), window("open", 20, 400)]
  })
}

test "a change of spacing that's refused saves nothing" with scenarios {
  with_server(() => {
    var site = Hospital()
    id = site.add_monthly()
    site.go_to(day(10))
    before = site.ada.get("{id}/history").body
    for client in [site.walt, hire(site.ada, "ines", "inspector")] {
      expect client.post("{id}/spacing", spacing_json(25, 35)).status() == 403
    }

    expect site.respace("/requirements/none", 25, 35).status() == 404
    for body in [
      spacing_json(41, 40),
      spacing_json(0, 0),
      spacing_json(20, 3_661),
      spacing_json(20, 40),
      `{"max_days":35,"reason":"New policy"}`,
      spacing_json(25, 35, reason: " "),
      `{"min_days":25,"max_days":35,"reason":"New policy","minutes":20}`,
    ] {
      expect site.ada.post("{id}/spacing", body).status() == 400
    }

    expect site.ada.get("{id}/history").body == before
    expect site.retire(id).status() == 200
    retired = site.ada.get("{id}/history").body
    expect refusal(site.respace(id, 25, 35)) == "409 already_retired"
    expect site.ada.get("{id}/history").body == retired
  })
}
