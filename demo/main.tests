import cpustat { FakeGroup }

fn build_status(edit tracker: Tracker) -> Text { status(edit tracker, "/sys/fs/cgroup/build") }

test "a starved build raises an alert, and its replacement doesn't" with cpustat {
  var group = FakeGroup.create("/sys/fs/cgroup/build"), tracker = Tracker.new()
  expect build_status(edit tracker) == "0.50 processors, new baseline (first)"

  group.run(periods: 10, throttled_periods: 9, throttled_time: 450ms)
  expect build_status(edit tracker)
    == "0.50 processors, throttled in 9 of 10 periods, for 450ms ALERT"

  group.delete()
  expect build_status(edit tracker) == "the group doesn't exist"

  group.recreate()
  group.set_limit(cpustat.Limit { quota: :unlimited, period: 100ms })
  expect build_status(edit tracker) == "unlimited, new baseline (recreated)"
  expect build_status(edit tracker) == "unlimited, throttled in 0 of 0 periods, for 0s"
}
