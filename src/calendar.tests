fn local_date(timestamp: Str) -> Text {
  "{date_of(day_of(time.parse(timestamp) else panic("that's a timestamp")))}"
}

test "a day ends at midnight in Montana, in winter and in summer" {
  expect local_date("2027-01-08T06:59:59Z") == "2027-01-07"
  expect local_date("2027-01-08T07:00:00Z") == "2027-01-08"
  expect local_date("2027-07-08T05:59:59Z") == "2027-07-07"
  expect local_date("2027-07-08T06:00:00Z") == "2027-07-08"
}

test "each day of a century starts just as the one before it ends" {
  for day in 10_957..47_482 {
    expect day_of(start_of(day)) == day and day_of(start_of(day) - 1us) == day - 1
  }
}
