test "a quota is worth its share of the period" {
  expect Limit { quota: :limited(50ms), period: 100ms }.processors() == 0.5
  expect Limit { quota: :limited(400ms), period: 100ms }.processors() == 4.0
  expect Limit { quota: :limited(1ms), period: 1s }.processors() == 0.001
}

test "an unlimited quota isn't a number of processors" {
  expect Limit { quota: :unlimited, period: 100ms }.processors() is none
}
