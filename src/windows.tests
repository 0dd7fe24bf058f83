import server/scenarios
import ./hospital { Hospital, monthly, monthly_with_load_bank, verdicts, weekly, with_server }

test "windows open and close with Montana's days, and the most urgent is first" with scenarios {
  with_server(() => {
    var site = Hospital()
    _ = site.add_requirement("Monthly", monthly, "2027-02-09")
    _ = site.add_requirement("Weekly", weekly, "2027-02-28")
    expect site.windows()
      == ["Monthly open 2027-03-01 2027-03-21", "Weekly not_yet_open 2027-03-05 2027-03-07"]

    expect site.walt.get("/windows").json_at("windows.0.load_kw") == "150.00"

    site.go_to("2027-03-07")  // It's already the 8th in UTC.
    expect site.windows()[0] == "Weekly open 2027-03-05 2027-03-07"

    site.go_to("2027-03-08")
    expect site.windows()[0] == "Weekly overdue 2027-03-08 2027-03-14"
    expect site.walt.get("/windows").text_at("windows.0.was_due") == "2027-03-07"
  })
}

test "weak tests put a heavier one on the list, until a run meets it" with scenarios {
  with_server(() => {
    var site = Hospital()
    _ = site.add_requirement("Monthly", monthly_with_load_bank, "2027-02-09")
    site.go_to("2027-03-04")
    expect site.log("test", "2027-03-01", 30, 100).json_at("results.0.adds_heavier_test") == "false"
    expect site.log("test", "2027-03-02", 30, 100).json_at("results.0.adds_heavier_test") == "true"
    expect site.windows()
      == ["Monthly open 2027-03-02 2027-03-12", "Monthly open 2027-03-01 2027-03-21"]

    first = site.walt.get("/windows")
    expect first.text_at("windows.0.test") == "heavier" and first.int_at("windows.0.minutes") == 90
    expect first.json_at("windows.0.load_kw") == "250.00"

    expect verdicts(site.log("test", "2027-03-03", 30, 150)) == ["Monthly met", "Monthly too_short"]
    expect verdicts(site.log("outage", "2027-03-04", 90, 250))
      == ["Monthly too_soon", "Monthly met"]
    expect site.windows() == ["Monthly not_yet_open 2027-03-23 2027-04-12"]
  })
}

// 30% and 50% of this rating fall between two hundredths of a kilowatt.
test "a test at just the listed load and minutes counts, on the last listed day" with scenarios {
  with_server(() => {
    var site = Hospital()
    odd = site.ada.post("/equipment", `{"name":"Odd","rated_kw":333.35}`).text_at("id")
    site.generator = "/equipment/{odd}"
    id = site.add_requirement("Monthly", monthly_with_load_bank, "2027-01-01")
    for date in ["2027-02-27", "2027-02-28"] { _ = site.log("test", date, 30, 100) }

    for (which, result) in [("regular", 0), ("heavier", 1)] {
      listed = site.walt.get("/windows")
      expect listed.text_at("windows.0.test") == which
      site.go_to(listed.text_at("windows.0.due"))
      missed = site.walt.get("{id}/history").int_at("missed")
      run = site.walt.post("{site.generator}/runs", following(listed))
      expect run.text_at("results.{result}.verdict") == "met"
      expect site.walt.get("{id}/history").int_at("missed") == missed
    }
  })
}

// A test that does just what the first entry of a list asks.
fn following(listed: scenarios.Reply) -> Text {
  began = time.parse("{listed.text_at("windows.0.due")}T10:00:00-07:00") else panic("that's a date")
  ended = began + 1m * listed.int_at("windows.0.minutes")
  kw = listed.json_at("windows.0.load_kw")
  """
    \{"kind":"test","readings":[\{"at":"{began}","kw":{kw}},\{"at":"{ended}","kw":{kw}}]}
    """
}
