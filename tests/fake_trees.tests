// Checks, by example, what one fake group does to another: its parent, its neighbor or its
// successor.

import cpustat { Delta, FakeGroup, Tracker, Version, Watcher }
import ./helpers/one_group { build_path, grant_of, poll_build, unlimited }
import ./helpers/trees { create_all, summary }

with cpustat

const top = "/sys/fs/cgroup"

test "a group isn't disturbed by its neighbors or its children" {
  _ = FakeGroup.create(build_path)
  var tracker = Tracker.new()
  _ = poll_build(edit tracker)
  var other = FakeGroup.create(each("/sys/fs/cgroup/bui", "/sys/fs/cgroup/build/step"))
  other.run(periods: 5)
  other.recreate()
  expect poll_build(edit tracker).change is :delta(Delta { periods: 0, .. })
}

test "a fake group that went with its parent stays gone, even if it's told to run" {
  var parent = FakeGroup.create("/sys/fs/cgroup"), tracker = Tracker.new()
  var child = FakeGroup.create(build_path)
  if each(true, false) { parent.delete() } else { parent.recreate() }
  expect child.run(periods: 5) fails :gone
  expect poll_build(edit tracker) fails :gone
}

test "a tracker notices a recreated group after its neighbor was deleted" {
  var groups = create_all(["db", "ci", "ci/build"], top, each(Version.all)), tracker = Tracker.new()
  groups["db"].delete()
  _ = tracker.poll(grant_of("{top}/ci"))
  groups["ci"].recreate()
  groups["ci"].run(periods: 50, throttled_periods: 50)
  expect tracker.poll(grant_of("{top}/ci")).change == :baseline(:recreated)
  expect cpustat.read_snapshot(grant_of("{top}/ci/build")) fails :gone
}

test "a watcher notices a recreated group after its neighbor was deleted" {
  var groups = create_all(["db", "ci", "ci/build"], top, each(Version.all)), watcher = Watcher.new()
  groups["db"].delete()
  _ = watcher.poll(grant_of(top))
  groups["ci"].recreate()
  groups["ci"].run(periods: 50, throttled_periods: 50)
  expect watcher.poll(grant_of(top)).map(summary)
    == ["ci: recreated", ".: no_controller", "ci/build: gone"]
}

test "every group in a deleted tree is gone, and is then forgotten" {
  var groups = create_all([".", "db", "ci", "ci/build", "web", "web/api"], top)
  var watcher = Watcher.new()
  _ = watcher.poll(grant_of(top))
  groups["db"].recreate()
  _ = watcher.poll(grant_of(top))
  groups["."].delete()
  expect watcher.poll(grant_of(top)).map(summary)
    == [".: gone", "ci: gone", "ci/build: gone", "db: gone", "web: gone", "web/api: gone"]

  expect watcher.poll(grant_of(top)).map(summary) == [".: gone"]
}

test "every group below a recreated one is gone" {
  var groups = create_all([".", "db", "ci", "ci/a", "ci/b"], top, :v1), watcher = Watcher.new()
  _ = watcher.poll(grant_of(top))
  groups["db"].recreate()
  _ = watcher.poll(grant_of(top))
  groups["."].recreate()
  for name in ["db", "ci", "ci/a", "ci/b"] {
    expect cpustat.read_snapshot(grant_of("{top}/{name}")) fails :gone
  }
}

test "a deleted group with two levels below it is gone" {
  paths = ["/tmp/ci", "/tmp/ci/b", "/tmp/ci/b/c"]
  var groups = List<FakeGroup>()
  for path in paths { groups.push(FakeGroup.create(path, version: :v1)) }
  groups[0].delete()
  for path in paths { expect cpustat.read_snapshot(grant_of(path)) fails :gone }
}

test "creating a parent after its child deletes the child" {
  var groups = create_all(["ci/job", "ci"], top)
  expect groups["ci/job"].run(periods: 1) fails :gone
}

fn periods_shown() -> Int { cpustat.read_snapshot(grant_of(build_path)).counters.periods }

test "a fake group leaves its successor alone, until it's recreated in its place" {
  var first = FakeGroup.create(build_path)
  first.run(periods: 100)
  if each(true, false) { first.delete() }
  var second = FakeGroup.create(build_path)
  second.run(periods: 2)
  expect first.run(periods: 1) fails :gone
  expect first.set_limit(unlimited) fails :gone
  expect first.reset_counters() fails :gone
  first.delete()
  expect periods_shown() == 2

  first.recreate()
  expect periods_shown() == 0
  expect second.run(periods: 1) fails :gone
}
