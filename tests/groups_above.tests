// Checks what an entry says about the groups above it.

import cpustat { FakeGroup, Watcher }
import grants
import system { Fs }
import ./helpers/one_group { limit_of, unlimited }
import ./helpers/trees { above, create_all, entry_for, poll, quota_of, summary }

with cpustat

test "the effective quota is the one that allows the fewest processors, at any height" {
  _ = FakeGroup.create("/tree", limit_of(200ms, 1s))
  _ = FakeGroup.create("/tree/a", limit_of(3ms, 10ms))
  _ = FakeGroup.create("/tree/a/b", unlimited)
  _ = FakeGroup.create("/tree/a/b/c", limit_of(100ms, 1s))
  _ = FakeGroup.create("/tree/a/bc", unlimited)
  var watcher = Watcher.new()
  entries = poll(edit watcher)
  for name in [".", "a", "a/b", "a/bc"] { expect quota_of(entries, name) == "200ms/1s from ." }
  expect quota_of(entries, "a/b/c") == "100ms/1s from a/b/c"
  expect entry_for(entries, "a").effective_quota is :limited(found) and found.processors() == 0.2
}

test "quotas are compared exactly" {
  long = (1 << 60) * 1us
  _ = FakeGroup.create("/tree", limit_of(long - 2us, long - 1us))
  _ = FakeGroup.create("/tree/a", limit_of(long - 1us, long))
  var watcher = Watcher.new()
  expect entry_for(poll(edit watcher), "a").effective_quota is :limited(found) and found.name == "."
}

test "a quota above the top isn't seen" {
  _ = FakeGroup.create("/outer", limit_of(10ms))
  _ = FakeGroup.create("/outer/tree", unlimited)
  var watcher = Watcher.new()
  expect quota_of(watcher.poll(grants.readable("/outer/tree")), ".") == "unlimited"
}

test "a group that can't be read leaves the quota unknown below it, whatever was read before" {
  _ = FakeGroup.create("/tree", limit_of(10ms))
  _ = FakeGroup.create("/tree/a", limit_of(5ms))
  _ = FakeGroup.create("/tree/a/plain/b", each(unlimited, limit_of(1ms)))
  _ = FakeGroup.create("/tree/ab", unlimited)
  var watcher = Watcher.new()
  _ = poll(edit watcher)
  path = "/tree/a/{each("cpu.max", "cpu.stat")}"
  if each(true, false) { Fs.denied.push(path) } else { Fs.write_file(path, "oops") }

  entries = poll(edit watcher)
  for name in ["a", "a/plain", "a/plain/b"] { expect quota_of(entries, name) == "unknown" }
  expect quota_of(entries, "ab") == "10ms/100ms from ."
}

test "the most throttled group above goes by ratio, and has to have a delta" {
  var groups = create_all([".", "a", "a/b", "a/b/c", "a/b/c/d"]), watcher = Watcher.new()
  groups["a/b"].run(periods: 50)
  _ = poll(edit watcher)
  groups["."].run(periods: 10, throttled_periods: 6, throttled_time: 1ms)
  groups["a"].run(periods: 100, throttled_periods: 50, throttled_time: 9s)
  groups["a/b"].reset_counters()
  groups["a/b"].run(periods: 9, throttled_periods: 9)
  groups["a/b/c"].run(periods: 10, throttled_periods: 7, throttled_time: 2ms)
  groups["a/b/c/d"].delete()

  entries = poll(edit watcher)
  expect above(entries, ".") == "none"
  for name in ["a", "a/b", "a/b/c"] { expect above(entries, name) == ".: 6/10, 1ms" }
  expect above(entries, "a/b/c/d") == "a/b/c: 7/10, 2ms"
}

test "time throttled doesn't make a group throttled if its ratio is zero" {
  var groups = create_all([".", "a"]), watcher = Watcher.new()
  _ = poll(edit watcher)
  groups["."].run(periods: each(0, 10), throttled_time: 1s)
  expect above(poll(edit watcher), "a") == "none"
}

test "a quota doesn't count if its folder has no cpu.stat" {
  Fs.write_file("/tree/cpu.max", "50000 100000")
  _ = FakeGroup.create("/tree/job", unlimited)
  var watcher = Watcher.new()
  entries = poll(edit watcher)
  expect entries.map(summary) == ["job: first", ".: no_controller"]
  expect quota_of(entries, "job") == "unlimited"
  expect quota_of(entries, ".") == "unknown"
}
