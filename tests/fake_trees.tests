// Checks that a tree of fake groups gives the polls that a real one would.

import cpustat { FakeGroup, Tracker, Version, Watcher }
import grants
import system
import ./trees { summary }

with cpustat

const top = "/sys/fs/cgroup"

fn folder(path: Str) -> grants.Readable { grants.readable(system.any_path(path)) }

// Creates these groups below the top, in order.
fn create(names: [Str], version: Version = :v2) -> Map<Text, FakeGroup> {
  var groups = Map<Text, FakeGroup>()
  for name in names {
    groups[name] = FakeGroup.create("{top}/{name}", version: version)
  }

  groups
}

test "a tracker notices a recreated group after its neighbor was deleted" {
  var groups = create(["db", "ci", "ci/build"], each(Version.all)), tracker = Tracker.new()
  groups["db"].delete()
  _ = tracker.poll(folder("{top}/ci"))
  groups["ci"].recreate()
  groups["ci"].run(periods: 50, throttled_periods: 50)
  expect tracker.poll(folder("{top}/ci")).change == :baseline(:recreated)
  expect cpustat.read_snapshot(folder("{top}/ci/build")) fails :gone
}

test "a watcher notices a recreated group after its neighbor was deleted" {
  var groups = create(["db", "ci", "ci/build"], each(Version.all)), watcher = Watcher.new()
  groups["db"].delete()
  _ = watcher.poll(folder(top))
  groups["ci"].recreate()
  groups["ci"].run(periods: 50, throttled_periods: 50)
  expect watcher.poll(folder(top)).map(summary)
    == ["ci: recreated", ".: no_controller", "ci/build: gone"]
}

test "every group in a deleted tree is gone, and is then forgotten" {
  var groups = create([".", "db", "ci", "ci/build", "web", "web/api"]), watcher = Watcher.new()
  _ = watcher.poll(folder(top))
  groups["db"].recreate()
  _ = watcher.poll(folder(top))
  groups["."].delete()
  expect watcher.poll(folder(top)).map(summary)
    == [".: gone", "ci: gone", "ci/build: gone", "db: gone", "web: gone", "web/api: gone"]

  expect watcher.poll(folder(top)).map(summary) == [".: gone"]
}

test "every group below a recreated one is gone" {
  var groups = create([".", "db", "ci", "ci/a", "ci/b"], :v1), watcher = Watcher.new()
  _ = watcher.poll(folder(top))
  groups["db"].recreate()
  _ = watcher.poll(folder(top))
  groups["."].recreate()
  for name in ["db", "ci", "ci/a", "ci/b"] {
    expect cpustat.read_snapshot(folder("{top}/{name}")) fails :gone
  }
}

test "a deleted group with two levels below it is gone" {
  paths = ["/tmp/ci", "/tmp/ci/b", "/tmp/ci/b/c"]
  var groups = List<FakeGroup>()
  for path in paths { groups.push(FakeGroup.create(path, version: :v1)) }
  groups[0].delete()
  for path in paths { expect cpustat.read_snapshot(folder(path)) fails :gone }
}

test "creating a parent after its child deletes the child" {
  var groups = create(["ci/job", "ci"])
  expect groups["ci/job"].run(periods: 1) fails :gone
}
