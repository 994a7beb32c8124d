import cpustat { FakeGroup }
import system { Fs }

fn build_status(edit tracker: Tracker) -> Text { status(edit tracker, "/sys/fs/cgroup/build") }

test "a starved build raises an alert, and its replacement doesn't" with cpustat {
  var group = FakeGroup.create("/sys/fs/cgroup/build"), tracker = Tracker.new()
  expect build_status(edit tracker) == "0.50 processors, new baseline (first)"

  group.run(periods: 10, throttled_periods: 9, throttled_time: 450ms)
  expect build_status(edit tracker)
    == "0.50 processors, throttled in 9 of 10 periods, for 450ms ALERT"

  group.delete()
  expect build_status(edit tracker) == "the group doesn't exist"

  group.recreate()
  group.set_limit(cpustat.Limit { quota: :unlimited, period: 100ms })
  expect build_status(edit tracker) == "unlimited, new baseline (recreated)"
  expect build_status(edit tracker) == "unlimited, throttled in 0 of 0 periods, for 0s"
}

test "a tree's worst groups are printed, with what holds them back" with cpustat {
  var ci = FakeGroup.create("/jobs/ci"), watcher = Watcher.new()
  _ = FakeGroup.create("/jobs/ci/a", cpustat.Limit { quota: :unlimited, period: 100ms })
  expect tree_status(edit watcher, "/jobs", most: 0) == ["/jobs: 0 of 3 groups"]

  ci.run(periods: 10, throttled_periods: 9, throttled_time: 450ms)
  starved = "throttled in 9 of 10 periods, for 450ms ALERT"
  quota = "effective quota 0.50 from ci"
  expect tree_status(edit watcher, "/jobs", most: 2) == [
    "/jobs: 2 of 3 groups",
    "  ci: 0.50 processors, {starved}; {quota}",
    "  ci/a: unlimited, throttled in 0 of 0 periods, for 0s; {quota}; under ci, {starved}",
  ]
}

test "a tree that can't be listed says that groups may be missing" with cpustat {
  _ = FakeGroup.create("/jobs")
  Fs.denied.push("/jobs")
  var watcher = Watcher.new()
  denied = `".": access is denied`
  expect tree_status(edit watcher, "/jobs", most: 5) == [
    "/jobs: 1 of 1 group",
    "  .: {denied}; effective quota unknown; groups may be missing: {denied}",
  ]
}

test "a group's name is printed on one line" with cpustat {
  _ = FakeGroup.create("/jobs/a\nb", cpustat.Limit { quota: :unlimited, period: 100ms })
  var watcher = Watcher.new()
  expect tree_status(edit watcher, "/jobs", most: 1)[1]
    == `  a\x0ab: unlimited, new baseline (first); effective quota unlimited`
}
