// Checks which groups a watcher finds, keeps and forgets.

import cpustat { FakeGroup, Tracker, Watcher }
import file_details
import grants
import io
import system { Disk, FakeDisk, Fs }
import unix { FileControl, FileInfo }
import ./helpers/one_group { limit_of, unlimited }
import ./helpers/trees { above, create_all, entry_for, poll, quota_of, summaries, summary }

with Fs, Disk, FileInfo, FileControl = FakeDisk.new()

fn by_name(edit watcher: Watcher) -> List<Text> {
  poll(edit watcher).sorted_by(entry => entry.name[..]).map(summary)
}

test "every folder is a group, even below one that fails" {
  _ = create_all([".", "a", "a/b/c/d"])
  Fs.write_file("/tree/a/cpu.max", "oops")
  var watcher = Watcher.new()
  expect by_name(edit watcher)
    == [".: first", "a: malformed", "a/b: no_controller", "a/b/c: no_controller", "a/b/c/d: first"]
}

test "a group is gone once, with those below it, and comes back as a first baseline" {
  var groups = create_all([".", "a", "a/b", "ab"]), watcher = Watcher.new()
  _ = poll(edit watcher)
  groups["a"].delete()
  expect by_name(edit watcher) == [".: 0/0", "a: gone", "a/b: gone", "ab: 0/0"]
  if each(true, false) { expect by_name(edit watcher) == [".: 0/0", "ab: 0/0"] }
  groups["a"].recreate()
  expect by_name(edit watcher) == [".: 0/0", "a: first", "ab: 0/0"]
}

test "a group that a link or a file has replaced is gone, and so are those below it" {
  var groups = create_all([".", "a", "a/b", "c", "c/b"]), watcher = Watcher.new()
  _ = poll(edit watcher)
  groups["a"].delete()
  if each(true, false) { file_details.make_symlink("c", "/tree/a") } else { io.save("/tree/a", "") }

  is_listable = each(true, false)
  if not is_listable { file_details.chmod("/tree", 0o311) }
  top = if is_listable { ".: 0/0" } else { ".: 0/0, unlisted" }
  expect by_name(edit watcher) == [top, "a: gone", "a/b: gone", "c: 0/0", "c/b: 0/0"]
  expect by_name(edit watcher) == [top, "c: 0/0", "c/b: 0/0"]
}

test "a top that isn't a folder is gone in every poll" {
  var watcher = Watcher.new()
  if each(true, false) { Fs.write_file("/tree", "") }
  for _ in 0..2 { expect by_name(edit watcher) == [".: gone"] }
  _ = Fs.files.swap_remove("/tree")
  _ = FakeGroup.create("/tree")
  expect by_name(edit watcher) == [".: first"]
}

test "known groups below a folder that can't be listed are polled, searched and found missing" {
  var groups = create_all([".", "a", "a/kept", "a/lost"]), watcher = Watcher.new()
  _ = poll(edit watcher)
  file_details.chmod("/tree/a", 0o311)
  groups["a/kept"].run(periods: 4, throttled_periods: 1)
  groups["a/lost"].delete()
  _ = create_all(["a/hidden", "a/kept/new"])
  expect by_name(edit watcher)
    == [".: 0/0", "a: 0/0, unlisted", "a/kept: 1/4", "a/kept/new: first", "a/lost: gone"]

  expect entry_for(poll(edit watcher), "a").listing_error == io.Error { path: "a", reason: :denied }
}

test "groups that can't be looked at aren't gone, and keep their baselines" {
  var groups = create_all([".", "a", "a/b"]), watcher = Watcher.new()
  _ = poll(edit watcher)
  groups["a/b"].run(periods: 4, throttled_periods: 1)
  Fs.denied.push("/tree")
  expect by_name(edit watcher)
    == [".: unreadable, unlisted", "a: unreadable, unlisted", "a/b: unreadable, unlisted"]

  Fs.denied.clear()
  expect by_name(edit watcher) == [".: 0/0", "a: 0/0", "a/b: 1/4"]
}

test "a group that its parent's listing leaves out is gone, even if its name can't be looked up" {
  var groups = create_all([".", "a"]), watcher = Watcher.new()
  _ = poll(edit watcher)
  groups["a"].delete()
  Fs.denied.push("/tree/a")
  expect by_name(edit watcher) == [".: 0/0", "a: gone"]
}

test "a name that can't be looked up doesn't hide the groups beside it" {
  _ = create_all([".", "a", "b", "c"])
  file_details.make_symlink("a", "/tree/link")
  Fs.denied.push("/tree/b")
  var watcher = Watcher.new()
  expect by_name(edit watcher) == [".: first, unlisted", "a: first", "c: first"]
  expect entry_for(poll(edit watcher), ".").listing_error == io.Error { path: "b", reason: :denied }
}

test "a group whose name the grant refuses is unreadable, and says that groups may be missing" {
  odd = ".j.0123456789abcdef.saving~"
  _ = create_all([".", odd, "{odd}/build", "db"])
  var watcher = Watcher.new()
  expect by_name(edit watcher) == [".: first", "{odd}: unreadable, unlisted", "db: first"]
}

test "a group that goes just after it's found is gone, with no listing error" {
  var groups = create_all([".", "a"]), watcher = Watcher.new()
  listed = grants.readable("/tree").list(".")
  groups["a"].delete()
  Fs.list_with_stat.answer_next(:ok(listed))
  expect by_name(edit watcher) == [".: first", "a: gone"]
  expect by_name(edit watcher) == [".: 0/0"]
}

test "a group outlives a parent that was replaced while it was being read" {
  _ = create_all([".", "a", "a/b"])
  var watcher = Watcher.new()
  _ = poll(edit watcher)

  // The top is looked at when it's searched, and before and after it's read. Its files don't
  // matter.
  stat = grants.readable("/tree").stat(".") else panic("the folder was just written")
  for inode in [stat.inode, stat.inode, -1] {
    Fs.stat_path.answer_next(:ok(io.Stat { ..stat, inode }))
  }

  expect by_name(edit watcher) == [".: gone", "a: 0/0", "a/b: 0/0"]
  file_details.chmod("/tree", 0o311)
  expect by_name(edit watcher) == [".: first, unlisted", "a: 0/0", "a/b: 0/0"]
}

test "each file is read once in a poll, whatever the window, and nothing is changed" {
  _ = create_all([".", "a", "a/b", "a/b/c", "a/d"])
  changes = Fs.changes_tried
  var watcher = Watcher.new(window: each(1, 2, 1000))
  for polls in 1..=4 {
    _ = poll(edit watcher)
    expect Fs.read.calls.size == polls * 5 * 2
  }

  expect Fs.changes_tried == changes
}

test "a group whose name begins with a dot is like any other" {
  _ = FakeGroup.create("/tree", unlimited)
  var cache = FakeGroup.create("/tree/.cache", limit_of(50ms)), watcher = Watcher.new()
  _ = FakeGroup.create("/tree/.cache/job", unlimited)
  expect summaries(edit watcher) == [".: first", ".cache: first", ".cache/job: first"]

  cache.run(10, 4, 1s)
  entries = poll(edit watcher)
  expect entries.map(summary) == [".cache: 4/10", ".: 0/0", ".cache/job: 0/0"]
  expect quota_of(entries, ".cache/job") == "50ms/100ms from .cache"
  expect above(entries, ".cache/job") == ".cache: 4/10, 1s"
}

test "a renamed group is new, with those below it, and their old names are gone" {
  _ = create_all([".", "a", "a/job"])
  var watcher = Watcher.new()
  _ = poll(edit watcher)
  io.rename("/tree/a", "/tree/b")
  expect summaries(edit watcher) == [".: 0/0", "b: first", "b/job: first", "a: gone", "a/job: gone"]
  expect summaries(edit watcher) == [".: 0/0", "b: 0/0", "b/job: 0/0"]
}

test "a file that's a link within its folder is followed alone and at the top, but not below it" {
  _ = create_all([".", "job"])
  io.rename("/tree/job/cpu.max", "/tree/job/other")
  file_details.make_symlink("other", "/tree/job/cpu.max")
  job = grants.readable("/tree/job")
  var tracker = Tracker.new(), at_job = Watcher.new(), at_top = Watcher.new()
  expect tracker.poll(job).snapshot.limit.processors() == 0.5
  expect entry_for(at_job.poll(job), ".").outcome is :report(report)
    and report.snapshot.limit.processors() == 0.5

  entry = entry_for(poll(edit at_top), "job")
  expect entry.outcome == :failure(:unreadable(io.Error { path: "cpu.max", reason: :denied }))
  expect entry.effective_quota == :unknown
}
