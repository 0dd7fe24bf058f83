import server/scenarios
import ./hospital {
  Hospital, monthly, monthly_with_load_bank, requirement_json, verdicts, with_server,
}

test "a requirement with no earlier test may be met from today" with scenarios {
  with_server(() => {
    site = Hospital()
    path = "{site.generator}/requirements"
    expect site.ada.post(path, "\{\"name\":\"Monthly\",\"terms\":{monthly}}").status() == 201
    expect site.walt.get(path).text_at("requirements.0.added.by") == "ada"
    expect site.windows() == ["Monthly open 2027-03-01 2027-04-10"]
  })
}

test "a requirement that makes no sense is refused" with scenarios {
  with_server(() => {
    site = Hospital()
    path = "{site.generator}/requirements"
    for body in [
      requirement_json("Backward", monthly.replace("20", "41"), "2027-03-01"),
      requirement_json("Instant", monthly.replace(`"minutes":30`, `"minutes":0`), "2027-03-01"),
      requirement_json("Lighter", monthly_with_load_bank.replace("50", "29"), "2027-03-01"),
      requirement_json("Shorter", monthly_with_load_bank.replace("90", "29"), "2027-03-01"),
      requirement_json(
        "Never weak",
        monthly_with_load_bank.replace(`percent":30`, `percent":0`),
        "2027-03-01",
      ),
      requirement_json("Tomorrow", monthly, "2027-03-02"),
      requirement_json("Mistyped", monthly, "1027-03-01"),
    ] {
      expect site.ada.post(path, body).status() == 400
    }

    good = requirement_json("Monthly", monthly, "2027-03-01")
    expect site.ada.post("/equipment/none/requirements", good).status() == 404
    expect site.walt.post(path, good).status() == 403
    expect site.windows().is_empty()
  })
}

test "a retired requirement keeps its misses, and gains no more" with scenarios {
  with_server(() => {
    var site = Hospital()
    id = site.add_requirement("Monthly", monthly, "2027-01-01")
    why = `{"reason":"The code has changed."}`
    expect site.walt.post("{id}/retire", why).status() == 403
    expect site.ada.post("{id}/retire", `{"reason":" "}`).status() == 400
    expect site.ada.post("{id}/retire", why).text_at("retired.by") == "ada"
    expect site.ada.post("{id}/retire", why).status() == 409

    site.go_to("2028-01-01")
    expect verdicts(site.log("test", "2027-02-01", 30, 150)).is_empty()
    expect site.windows().is_empty()
    expect site.periods(id) == ["2027-01-21 2027-02-10 missed", "2027-02-11 2027-03-22 retired"]
  })
}
