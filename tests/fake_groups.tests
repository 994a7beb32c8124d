// Checks one fake group by itself, as an agent's tests would use it.

import cpustat { Delta, FakeGroup, Limit, Tracker, Version }
import system { Fs }
import ./helpers/one_group { build_path, grant_of, poll_build, unlimited }

with cpustat

// The kernel counts time throttled in 64 bits of nanoseconds.
type KernelTime = Duration where 0s <= it and it.micros() <= 18_446_744_073_709_551

test "a fake group's throttling shows in the next report" {
  var group = FakeGroup.create(build_path, version: each(Version.all))
  var tracker = Tracker.new()
  expect poll_build(edit tracker).change == :baseline(:first)

  group.run(periods: 10, throttled_periods: 9, throttled_time: 450ms)
  report = poll_build(edit tracker)
  expect report.snapshot.limit.processors() == 0.5
  expect report.change is :delta(delta)
    and delta.throttle_ratio() == 0.9
    and delta.throttled_time == 450ms
}

test "an unlimited group is reported as unlimited, with a ratio of 0" {
  _ = FakeGroup.create(build_path, unlimited, each(Version.all))
  var tracker = Tracker.new()
  _ = poll_build(edit tracker)
  report = poll_build(edit tracker)
  expect report.snapshot.limit == unlimited
  expect report.change is :delta(delta) and delta.throttle_ratio() == 0.0
}

test "a snapshot has whatever limit and counters the group has" (
  version: Version,
  limit: Limit,
  periods: cpustat.Count,
  throttled_periods: cpustat.Count,
  throttled_time: KernelTime,
) {
  var group = FakeGroup.create(build_path, limit, version)
  group.run(periods, throttled_periods, throttled_time)
  snapshot = cpustat.read_snapshot(grant_of(build_path))
  expect snapshot.limit == limit
  expect snapshot.counters == cpustat.Counters { periods, throttled_periods, throttled_time }
}

test "a recreated group is noticed even if its counters have passed the old ones" {
  var group = FakeGroup.create(build_path), tracker = Tracker.new()
  group.run(periods: 10)
  _ = poll_build(edit tracker)
  group.recreate()
  group.run(periods: 50)
  expect poll_build(edit tracker).change == :baseline(:recreated)
}

test "a fake group is recreated and deleted, even if its path has a doubled slash" {
  var group = FakeGroup.create("/sys/fs/cgroup//build"), tracker = Tracker.new()
  _ = poll_build(edit tracker)
  group.recreate()
  group.run(periods: 5)
  expect poll_build(edit tracker).change == :baseline(:recreated)
  group.delete()
  expect poll_build(edit tracker) fails :gone
}

// A test's working folder is /here.
type Start = root | here | relative
type Name = up | same | empty | down

fn spell(start: Start, names: [Name]) -> Text {
  var path: Text = match start {
    :root => "/"
    :here => "/here/"
    :relative => "./"
  }

  for name in names {
    path.add(match name {
      :up => "../"
      :same => "./"
      :empty => "/"
      :down => "jobs/"
    })
  }

  path + "build" + each("", "/", "//", "/.")
}

test "a fake group is the one that an agent finds at the same path" (
  start: Start,
  names: List<Name>,
) {
  path = spell(start, names.first_items(6))

  // As on a real disk, a path can only climb out of a folder that exists.
  Fs.write_file("{path}/../unrelated", "")
  var group = FakeGroup.create(path), tracker = Tracker.new()
  folder = grant_of(path)
  expect tracker.poll(folder).change == :baseline(:first)
  group.run(periods: 5)
  expect tracker.poll(folder).change is :delta(Delta { periods: 5, .. })
  group.recreate()
  group.run(periods: 9)
  expect tracker.poll(folder).change == :baseline(:recreated)
  group.delete()
  expect tracker.poll(folder) fails :gone
}

test "a fake group can be made without a controller" {
  var group = FakeGroup.create(build_path, version: each(Version.all), has_controller: false)
  var tracker = Tracker.new()
  expect poll_build(edit tracker) fails :no_controller
  group.recreate()
  group.run(periods: 5)
  expect poll_build(edit tracker) fails :no_controller
}
