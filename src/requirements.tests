import server/scenarios
import ./hospital {
  Hospital, four_hours, heavier_json, load_bank_steps, monthly, monthly_with_load_bank,
  requirement_json, steps_json, three_year_steps, verdicts, with_server, yearly,
}

test "a requirement with no earlier test may be met from today" with scenarios {
  with_server(() => {
    site = Hospital()
    path = "{site.generator}/requirements"
    expect site.ada.post(path, "\{\"name\":\"Monthly\",\"terms\":{monthly}}").status() == 201
    expect site.walt.get(path).text_at("requirements.0.added.by") == "ada"
    expect site.windows() == ["Monthly open 2027-03-01 2027-04-10"]
  })
}

test "a requirement that makes no sense is refused" with scenarios {
  with_server(() => {
    site = Hospital()
    path = "{site.generator}/requirements"
    for body in [
      requirement_json("Backward", monthly.replace("20", "41"), "2027-03-01"),
      requirement_json("Instant", monthly.replace(`"minutes":30`, `"minutes":0`), "2027-03-01"),
      requirement_json("Lighter", monthly_with_load_bank.replace("50", "29"), "2027-03-01"),
      requirement_json("Shorter", monthly_with_load_bank.replace("90", "29"), "2027-03-01"),
      requirement_json(
        "Never weak",
        monthly_with_load_bank.replace(`percent":30`, `percent":0`),
        "2027-03-01",
      ),
      requirement_json("Tomorrow", monthly, "2027-03-02"),
      requirement_json("Mistyped", monthly, "1027-03-01"),
    ] {
      expect site.ada.post(path, body).status() == 400
    }

    good = requirement_json("Monthly", monthly, "2027-03-01")
    expect site.ada.post("/equipment/none/requirements", good).status() == 404
    expect site.walt.post(path, good).status() == 403
    expect site.windows().is_empty()
  })
}

test "a retired requirement keeps its misses, and gains no more" with scenarios {
  with_server(() => {
    var site = Hospital()
    id = site.add_requirement("Monthly", monthly, "2027-01-01")
    why = `{"reason":"The code has changed."}`
    expect site.walt.post("{id}/retire", why).status() == 403
    expect site.ada.post("{id}/retire", `{"reason":" "}`).status() == 400
    expect site.ada.post("{id}/retire", why).text_at("retired.by") == "ada"
    expect site.ada.post("{id}/retire", why).status() == 409

    site.go_to("2028-01-01")
    expect verdicts(site.log("test", "2027-02-01", 30, 150)).is_empty()
    expect site.windows().is_empty()
    expect site.periods(id) == ["2027-01-21 2027-02-10 missed", "2027-02-11 2027-03-22 retired"]
  })
}

test "steps that make no sense are refused, and nothing is saved" with scenarios {
  with_server(() => {
    site = Hospital()
    path = "{site.generator}/requirements"
    bad_forms: List<Text> = [
      steps_json([]),
      steps_json([(30, 50)]),
      steps_json(List.filled_by(7, i => (30, 50 + i))),
      steps_json([(30, 50), (60, 50)]),
      steps_json([(60, 75), (30, 50)]),
      steps_json([(43_200, 50), (1, 75)]),
      steps_json([(0, 50), (60, 75)]),
      steps_json([(30, 50), (60, 201)]),
      "{load_bank_steps},\"minutes\":90",
      "{load_bank_steps},\"load_percent\":75",
      "{load_bank_steps},{four_hours}",
      `"minutes":90`,
      `"load_percent":75`,
      `"steps":null`,
    ]

    bad_heavier_forms = bad_forms.map(form => `"minutes":1,"load_percent":2,` + heavier_json(form))
    bad_pairs: List<Text> = [
      `"minutes":240,"load_percent":30,` + heavier_json(load_bank_steps),
      "{load_bank_steps},{heavier_json(load_bank_steps)}",
      "{three_year_steps},{heavier_json(`"weak_from_percent":75,` + four_hours)}",
    ]

    for fields in bad_forms + bad_heavier_forms + bad_pairs {
      expect site.ada.post(path, requirement_json("Bad", yearly(fields), "2027-03-01")).status()
        == 400
    }

    expect site.ada.get(path).json_at("requirements") == "[]"
  })
}

test "steps are accepted for either test or both, and shown back as they were given"
    with scenarios {
  with_server(() => {
    site = Hospital()
    pairs: List<(Text, Int, Text)> = [
      (three_year_steps, 74, four_hours),
      (`"minutes":30,"load_percent":30`, 1, steps_json([(30, 25), (30, 50), (60, 75)])),
      (load_bank_steps, 1, steps_json(List.filled_by(6, i => (7_200, 40 * i)))),
    ]

    for (regular, weak_from, heavier) in pairs {
      rule = "\"after_weak_tests\":1,\"weak_from_percent\":{weak_from},\"within_days\":30,{heavier}"
      terms = yearly("{regular},\"counts_outages\":true,\"heavier_test\":\{{rule}}")
      id = site.add_requirement("Good", terms, "2027-03-01")
      expect site.walt.get("{id}/history").json_at("requirement.terms") == terms
    }
  })
}
