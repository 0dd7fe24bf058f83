import ./sample_runs { monthly, steady, stepped, verdict }

test "a run that doesn't count is told why" {
  expect verdict(steady(-1, 150)) is :before_period
  expect verdict(steady(25, 150, 29)) is :too_short
  expect verdict(steady(25, 149.99)) is :load_not_held
  expect verdict(steady(25, 150), Terms { ..monthly, max_reading_gap_minutes: 15 })
    is :readings_too_far_apart
}

test "an outage counts on the same terms as a test, unless the requirement rules it out" {
  expect verdict(steady(25, 150, 30, :outage)) is :met
  expect verdict(steady(19, 150, 30, :outage)) is :too_soon
  expect verdict(steady(25, 100, 30, :outage)) is :load_not_held
  expect verdict(steady(25, 150, 30, :outage), Terms { ..monthly, counts_outages: false })
    is :outage_not_accepted
}

test "a run that doesn't count for a stepped test is told why" {
  expect verdict(steady(25, 375, 90), stepped) is :met
  expect verdict(steady(-1, 375, 90), stepped) is :before_period
  expect verdict(steady(19, 375, 90), stepped) is :too_soon
  expect verdict(steady(25, 375, 89), stepped) is :too_short
  expect verdict(steady(25, 374.99, 90), stepped) is :load_not_held
  expect verdict(steady(25, 375, 90, :outage), Terms { ..stepped, counts_outages: false })
    is :outage_not_accepted
}
