fn snapshot(periods: Count, throttled_periods: Count, throttled_time: TimeSpent) -> Snapshot {
  Snapshot {
    identity: Identity { device: 1, inode: 7 },
    limit: Limit { quota: :limited(50ms), period: 100ms },
    counters: Counters { periods, throttled_periods, throttled_time },
  }
}

test "a delta is how much each counter grew" {
  expect compare(snapshot(100, 10, 1s), snapshot(140, 20, 1.5s))
    == :delta(Delta { periods: 40, throttled_periods: 10, throttled_time: 500ms })
}

test "an idle group has a delta of nothing" {
  expect compare(snapshot(100, 10, 1s), snapshot(100, 10, 1s))
    == :delta(Delta { periods: 0, throttled_periods: 0, throttled_time: 0s })
}

test "any one counter going backward is a reset" {
  later = each(snapshot(99, 10, 1s), snapshot(200, 9, 2s), snapshot(200, 20, 999_999us))
  expect compare(snapshot(100, 10, 1s), later) == :baseline(:counter_reset)
}

test "a new identity is a recreation, whichever way the counters went" {
  var later = each(snapshot(0, 0, 0s), snapshot(100, 10, 1s), snapshot(200, 20, 2s))
  later.identity = each(Identity { device: 1, inode: 8 }, Identity { device: 2, inode: 7 })
  expect compare(snapshot(100, 10, 1s), later) == :baseline(:recreated)
}

test "more periods throttled than run gives no ratio" {
  expect compare(snapshot(100, 10, 1s), snapshot(105, 16, 2s)) == :baseline(:inconsistent)
}

test "a new quota doesn't start a new baseline" {
  var later = snapshot(110, 10, 1s)
  later.limit = Limit { quota: :unlimited, period: 1s }
  expect compare(snapshot(100, 10, 1s), later) is :delta(Delta { periods: 10, .. })
}

fn ratio(periods: Count, throttled_periods: Count) -> F64? {
  change = compare(snapshot(0, 0, 0s), snapshot(periods, throttled_periods, 1s))
  if change is :delta(delta) { delta.throttle_ratio() } else { none }
}

test "the ratio is the share of periods that were throttled" {
  expect ratio(0, 0) == 0.0
  expect ratio(40, 0) == 0.0
  expect ratio(40, 10) == 0.25
  expect ratio(40, 40) == 1.0
  expect ratio(Int.max_value(), Int.max_value()) == 1.0
}
