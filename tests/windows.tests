// Checks the long deltas that a window gives.

import cpustat { FakeGroup, Report, Tracker, Watcher }
import system { Fs }
import ./helpers/one_group { build_path, limit_of, long_growth, own_growth, poll_build, unlimited }
import ./helpers/trees { long_growth_of, poll, summary }

with cpustat

test "a window fills, slides, and empties when the group is idle" {
  var group = FakeGroup.create(build_path), tracker = Tracker.new(window: 3)
  expect poll_build(edit tracker).long_delta is none
  for (periods, throttled, time, long, ratio) in [
    (10, 10, 1s, "10, 10, 1s over 1", 1.0),
    (10, 0, 0s, "20, 10, 1s over 2", 0.5),
    (20, 5, 2s, "40, 15, 3s over 3", 0.375),
    (10, 0, 0s, "40, 5, 2s over 3", 0.125),
    (0, 0, 0s, "30, 5, 2s over 3", 5.0 / 30.0),
    (0, 0, 0s, "10, 0, 0s over 3", 0.0),
    (0, 0, 0s, "0, 0, 0s over 3", 0.0),
  ] {
    group.run(periods, throttled, time)
    report = poll_build(edit tracker)
    expect own_growth(report) == "{periods}, {throttled}, {time}"
    expect long_growth(report) == long
    expect report.long_delta?.delta.throttle_ratio() == ratio
  }
}

test "if no window is chosen, a long delta is the poll's own" {
  var group = FakeGroup.create(build_path), tracker = Tracker.new()
  _ = poll_build(edit tracker)
  for throttled in [4, 1] {
    group.run(10, throttled, 1s)
    report = poll_build(edit tracker)
    expect own_growth(report) == "10, {throttled}, 1s"
    expect long_growth(report) == "10, {throttled}, 1s over 1"
  }
}

test "a failed poll takes no place in the window, and loses nothing from it" {
  var group = FakeGroup.create(build_path), tracker = Tracker.new(window: 2)
  _ = poll_build(edit tracker)
  group.run(10, 2, 1s)
  _ = poll_build(edit tracker)
  group.run(10, 4, 1s)
  Fs.write_file("{build_path}/cpu.max", "oops")
  expect poll_build(edit tracker) fails :malformed(_)

  group.set_limit(limit_of(50ms))
  group.run(10, 6, 1s)
  report = poll_build(edit tracker)
  expect own_growth(report) == "20, 10, 2s"
  expect long_growth(report) == "30, 12, 3s over 2"
  expect report.long_delta?.delta.throttle_ratio() == 0.4
}

test "a change of quota makes no difference to a long delta" {
  var group = FakeGroup.create(build_path), tracker = Tracker.new(window: 2)
  _ = poll_build(edit tracker)
  group.run(10, 10, 1s)
  _ = poll_build(edit tracker)
  group.set_limit(unlimited)
  report = poll_build(edit tracker)
  expect report.snapshot.limit.quota == :unlimited
  expect own_growth(report) == "0, 0, 0s"
  expect long_growth(report) == "10, 10, 1s over 2"
}

type Break = recreation | reset | reset_in_failed_poll | lost_controller | unseen_reset

// Each break leaves counters that have passed the window's oldest, so subtracting wouldn't show it.
test "every baseline has no long delta, and starts the window again" {
  var group = FakeGroup.create(build_path), tracker = Tracker.new(window: 3)
  _ = poll_build(edit tracker)
  group.run(100, 10, 1s)
  _ = poll_build(edit tracker)
  reason = match each(Break.all) {
    :recreation => {
      group.recreate()
      group.run(200, 20, 2s)
      "recreated"
    }
    :reset => {
      group.reset_counters()
      group.run(50, 5, 1s)
      "counter_reset"
    }
    :reset_in_failed_poll => {
      group.reset_counters()
      Fs.write_file("{build_path}/cpu.max", "oops")
      expect poll_build(edit tracker) fails :malformed(_)
      group.run(200, 20, 2s)
      "counter_reset"
    }
    :lost_controller => {
      _ = Fs.files.swap_remove("{build_path}/cpu.max")
      expect poll_build(edit tracker) fails :no_controller
      group.run(200, 20, 2s)
      "counter_reset"
    }
    :unseen_reset => {
      group.reset_counters()
      group.run(110, 90, 2s)
      "inconsistent"
    }
  }

  report = poll_build(edit tracker)
  expect own_growth(report) == reason and report.long_delta is none
  for polls in [1, 2, 3, 3] {
    group.run(10, 1, 1s)
    expect long_growth(poll_build(edit tracker)) == "{10 * polls}, {polls}, {polls}s over {polls}"
  }
}

test "a long delta can be as large as a counter" {
  var group = FakeGroup.create(build_path), tracker = Tracker.new(window: 2)
  _ = poll_build(edit tracker)
  most = Int.max_value()
  group.run(most - 1, most - 1)
  _ = poll_build(edit tracker)
  group.run(1, 1)
  expect long_growth(poll_build(edit tracker)) == "{most}, {most}, 0s over 2"
}

// Polls the group once its cpu.stat says this.
fn poll_stat(edit tracker: Tracker, stat: Str) -> Report {
  Fs.write_file("{build_path}/cpu.stat", stat)
  poll_build(edit tracker)
}

test "deltas go on when a count passes 2^31, and start again when it wraps" {
  _ = FakeGroup.create(build_path)
  var tracker = Tracker.new(window: 3)
  for (periods, throttled, own, long) in [
    (2147483640, 0, "first", "none"),
    (-2147483646, 5, "10, 5, 0s", "10, 5, 0s over 1"),
    (-1, 5, "2147483645, 0, 0s", "2147483655, 5, 0s over 2"),
    (3, 5, "counter_reset", "none"),
  ] {
    stat = "nr_periods {periods}\nnr_throttled {throttled}\nthrottled_usec 0\n"
    report = poll_stat(edit tracker, stat)
    expect own_growth(report) == own and long_growth(report) == long
  }
}

test "version 1's nanoseconds are rounded down before they're subtracted" {
  _ = FakeGroup.create(build_path, version: :v1)
  var tracker = Tracker.new(window: 2)
  for (periods, throttled, nanos, own, long) in [
    (0, 0, 1999, "first", "none"),
    (10, 1, 3001, "10, 1, 0.002ms", "10, 1, 0.002ms over 1"),
    (20, 2, 3999, "10, 1, 0s", "20, 2, 0.002ms over 2"),
  ] {
    stat = "nr_periods {periods}\nnr_throttled {throttled}\nthrottled_time {nanos}\n"
    report = poll_stat(edit tracker, stat)
    expect own_growth(report) == own and long_growth(report) == long
  }
}

test "each group in a tree has its own long delta, and the order goes by the latest poll" {
  _ = FakeGroup.create("/tree", has_controller: false)
  var ci = FakeGroup.create("/tree/ci"), watcher = Watcher.new(window: 3)
  _ = poll(edit watcher)
  ci.run(100, 90, 4s)
  var db = FakeGroup.create("/tree/db")
  _ = poll(edit watcher)
  ci.run(100, 10, 1s)
  db.run(10, 2, 1s)

  entries = poll(edit watcher)
  expect entries.map(summary) == ["db: 2/10", "ci: 10/100", ".: no_controller"]
  expect long_growth_of(entries, "db") == "10, 2, 1s over 1"
  expect long_growth_of(entries, "ci") == "200, 100, 5s over 2"
}

test "a watcher with no window chosen has a window of 1" {
  var top = FakeGroup.create("/tree"), watcher = Watcher.new()
  _ = poll(edit watcher)
  for throttled in [4, 1] {
    top.run(10, throttled, 1s)
    expect long_growth_of(poll(edit watcher), ".") == "10, {throttled}, 1s over 1"
  }
}
