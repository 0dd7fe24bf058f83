import server/scenarios
import ./hospital { Hospital, monthly, weekly, with_server }

test "windows open and close with Montana's days, and the most urgent is first" with scenarios {
  with_server(() => {
    var site = Hospital()
    _ = site.add_requirement("Monthly", monthly, "2027-02-09")
    _ = site.add_requirement("Weekly", weekly, "2027-02-28")
    expect site.windows()
      == ["Monthly open 2027-03-01 2027-03-21", "Weekly not_yet_open 2027-03-05 2027-03-07"]

    expect site.walt.get("/windows").json_at("windows.0.load_kw") == "150.00"

    site.go_to("2027-03-07")  // It's already the 8th in UTC.
    expect site.windows()[0] == "Weekly open 2027-03-05 2027-03-07"

    site.go_to("2027-03-08")
    expect site.windows()[0] == "Weekly overdue 2027-03-08 2027-03-14"
    expect site.walt.get("/windows").text_at("windows.0.was_due") == "2027-03-07"
  })
}
