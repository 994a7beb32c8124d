// Follows three trees through the changes that an operator would see.

import cpustat { Entry, FakeGroup, Watcher }
import file_details
import io
import system { Disk, FakeDisk, Fs }
import unix { FileControl, FileInfo }
import ./helpers/one_group { limit_of, unlimited }
import ./helpers/trees { above, entry_for, poll, quota_of, summaries, summary }

with Fs, Disk, FileInfo, FileControl = FakeDisk.new()

fn has_none_above(entries: [Entry]) -> Bool {
  entries.all(entry => entry.most_throttled_above is none)
}

test "a build machine is watched while its jobs run, come, go and can't be read" {
  _ = FakeGroup.create("/tree", has_controller: false)
  var ci = FakeGroup.create("/tree/ci", limit_of(200ms))
  var a = FakeGroup.create("/tree/ci/a", unlimited)
  var b = FakeGroup.create("/tree/ci/b", limit_of(50ms))
  _ = FakeGroup.create("/tree/db", unlimited)
  var watcher = Watcher.new()

  // Every group is found.
  var entries = poll(edit watcher)
  expect entries.map(summary)
    == ["ci: first", "ci/a: first", "ci/b: first", "db: first", ".: no_controller"]

  expect quota_of(entries, "ci") == "200ms/100ms from ci"
  expect quota_of(entries, "ci/a") == "200ms/100ms from ci"
  expect quota_of(entries, "ci/b") == "50ms/100ms from ci/b"
  expect quota_of(entries, "db") == "unlimited"
  expect quota_of(entries, ".") == "unknown"
  expect has_none_above(entries)

  // A parent is throttled.
  ci.run(100, 80, 4s)
  b.run(100, 20, 1s)
  entries = poll(edit watcher)
  expect entries.map(summary)
    == ["ci: 80/100", "ci/b: 20/100", "ci/a: 0/0", "db: 0/0", ".: no_controller"]

  for name in ["ci/a", "ci/b"] { expect above(entries, name) == "ci: 80/100, 4s" }
  for name in ["ci", "db", "."] { expect above(entries, name) == "none" }

  // Jobs come and go.
  a.delete()
  b.recreate()
  _ = FakeGroup.create("/tree/ci/c", unlimited)
  entries = poll(edit watcher)
  expect entries.map(summary)
    == ["ci: 0/0", "db: 0/0", "ci/b: recreated", "ci/c: first", ".: no_controller", "ci/a: gone"]

  expect quota_of(entries, "ci/a") == "unknown"
  expect poll(edit watcher).map(entry => entry.name) == ["ci", "ci/b", "ci/c", "db", "."]
  a.recreate()
  expect summary(entry_for(poll(edit watcher), "ci/a")) == "ci/a: first"

  // The parent's quota can't be read for a while.
  ci.run(10, 10, 1s)
  Fs.write_file("/tree/ci/cpu.max", "oops")
  b.run(10, 5, 1s)
  entries = poll(edit watcher)
  expect entries.map(summary)
    == ["ci/b: 5/10", "ci/a: 0/0", "ci/c: 0/0", "db: 0/0", ".: no_controller", "ci: malformed"]

  expect quota_of(entries, "ci/b") == "unknown"
  expect above(entries, "ci/b") == "none"
  expect quota_of(entries, "db") == "unlimited"
  ci.set_limit(limit_of(200ms))
  entries = poll(edit watcher)
  expect summary(entries[0]) == "ci: 10/10"
  expect entries[0].outcome.delta()?.throttled_time == 1s

  // The parent can't be listed for a while.
  file_details.chmod("/tree/ci", 0o311)
  b.run(10, 5, 1s)
  _ = FakeGroup.create("/tree/ci/d")
  entries = poll(edit watcher)
  expect entries.map(summary)
    == ["ci/b: 5/10", "ci: 0/0, unlisted", "ci/a: 0/0", "ci/c: 0/0", "db: 0/0", ".: no_controller"]

  expect entries[1].listing_error == io.Error { path: "ci", reason: :denied }
  expect quota_of(entries, "ci/a") == "200ms/100ms from ci"
  file_details.chmod("/tree/ci", 0o755)
  expect summary(entry_for(poll(edit watcher), "ci/d")) == "ci/d: first"
}

test "the deepest group wins a tie, and one with no controller takes the quota above it" {
  _ = FakeGroup.create("/tree", unlimited)
  var p = FakeGroup.create("/tree/p", limit_of(100ms, 200ms))
  var q = FakeGroup.create("/tree/p/q", limit_of(50ms, 100ms))
  _ = FakeGroup.create("/tree/p/q/r", has_controller: false)
  var watcher = Watcher.new()
  _ = poll(edit watcher)
  p.run(10, 5, 1s)
  q.run(20, 10, 2s)

  entries = poll(edit watcher)
  expect entries.map(summary) == ["p/q: 10/20", "p: 5/10", ".: 0/0", "p/q/r: no_controller"]
  expect quota_of(entries, "p/q/r") == "50ms/100ms from p/q"
  expect above(entries, "p/q/r") == "p/q: 10/20, 2s"
  expect above(entries, "p/q") == "p: 5/10, 1s"
}

test "a version 1 tree with odd names and links is watched until its top is deleted" {
  var top = FakeGroup.create("/tree", unlimited, :v1)
  for path in ["/tree/a b", `/tree/system-x\x2dy.slice`, "/outside"] {
    _ = FakeGroup.create(path, version: :v1)
  }

  file_details.make_symlink("a b", "/tree/inner")
  file_details.make_symlink("/tree", "/tree/top")
  file_details.make_symlink("/outside", "/tree/outer")
  var watcher = Watcher.new()
  expect summaries(edit watcher) == [".: first", "a b: first", `system-x\x2dy.slice: first`]

  // A fake group can't remove links.
  for link in ["inner", "top", "outer"] { io.remove("/tree/{link}") }
  top.delete()
  expect summaries(edit watcher) == [".: gone", "a b: gone", `system-x\x2dy.slice: gone`]
  expect summaries(edit watcher) == [".: gone"]
}
