// Fake group folders, for testing an agent's alerts. They're real files on a fake disk, so the
// agent opens them by their usual paths and needs no changes.
//
//     test "a starved build raises an alert" with cpustat {
//       var group = cpustat.FakeGroup.create("/sys/fs/cgroup/build")
//       …
//       group.run(periods: 10, throttled_periods: 9, throttled_time: 450ms)
//     }

import system { Disk, FakeDisk, Fs }

// A test that needs more of the disk's ports can provide a FakeDisk of its own instead.
with Fs, Disk = replaceable(FakeDisk.new())

// Plays the kernel's part for one group. Each method updates the group's files. Those that
// change a group fail with :gone if it has been deleted or replaced.
pub type FakeGroup {
  pub readonly path: Text,
  version: Version,
  limit: Limit,
  has_controller: Bool,
  counters: Counters = no_counts,
  logged_to: Size = 0,  // Where this group's own entry in the creation log ends.
}

// A file that has the path of each group that's been created on its disk, in order. It's outside
// every group, so it outlasts them, and no poll sees it.
const creation_log = "/.fake_groups"

// Creates the folder of a group that hasn't run yet, in place of any other. Create a parent before
// its children. A group without the cpu controller never shows a limit or counters.
pub fn FakeGroup.create(
  path: Str,
  limit: Limit = Limit { quota: :limited(50ms), period: 100ms },
  version: Version = :v2,
  has_controller: Bool = true,
) -> FakeGroup {
  var group = FakeGroup { path: disk_spelling(path), version, limit, has_controller }
  group.recreate()
  group
}

// The fake disk lists each folder under one spelling, which is relative if it's below /here.
fn disk_spelling(path: Str) -> Text {
  var names: List<Str> = if path.starts_with("/") { [] } else { ["here"] }
  for name in path.split('/') {
    match name {
      "" | "." => {}
      ".." => _ = names.pop()
      else => names.push(name)
    }
  }

  absolute = "/{names.join("/")}"
  absolute.trim_prefix("/here/")
}

// Adds to the group's counters.
pub fn FakeGroup.run(
  edit self,
  periods: Count,
  throttled_periods: Count = 0,
  throttled_time: TimeSpent = 0s,
) fails ReadError {
  @check_exists()
  @counters.periods += periods
  @counters.throttled_periods += throttled_periods
  @counters.throttled_time += throttled_time
  @write_files()
}

pub fn FakeGroup.set_limit(edit self, limit: Limit) fails ReadError {
  @check_exists()
  @limit = limit
  @write_files()
}

// Sets the counters to zero, and keeps the group's identity.
pub fn FakeGroup.reset_counters(edit self) fails ReadError {
  @check_exists()
  @counters = no_counts
  @write_files()
}

// Removes the folder and all that's in it, unless another group has the path now. Only a group's
// own `recreate` brings it back.
// A package can't reach the fake disk's links, so a test that has made any here removes them first.
pub fn FakeGroup.delete(edit self) {
  if @is_path_taken() and @has_successor() { return }
  @remove_folder()
}

fn FakeGroup.remove_folder(self) {
  inside = "{@path}/"
  Fs.files.retain((name, _) => not name.starts_with(inside))

  // The fake disk makes a batch of removals in an order of its own, and silently keeps a folder
  // that isn't empty yet. So the files go first, and then the folders, a level at a time from the
  // deepest.
  folders = Fs.folders.keys().filter(name => name == @path or name.starts_with(inside))
  if folders.is_empty() { return }
  apply_removals()
  for level in folders.sorted_by(name => -name.count("/")).chunks_by(name => name.count("/")) {
    for name in level { _ = Fs.folders.swap_remove(name) }
    apply_removals()
  }
}

// The fake disk only acts on changes to its `files` and `folders` when it's next used. Mounting no
// path is a use that does nothing else, and that a test's faults and lists of calls don't see.
fn apply_removals() { Fs.mount("") }

// Replaces whichever group has the path with a new one that has this limit, and hasn't run yet.
pub fn FakeGroup.recreate(edit self) {
  @remove_folder()
  Fs.files.get_or_insert(creation_log, []).extend(@log_entry())
  @logged_to = Fs.files[creation_log].size
  @write("cgroup.procs", "")
  @counters = no_counts
  @write_files()

  // These are the folders that the fake disk has no name for, and so could never replace.
  if not Fs.folders.has(@path) { panic("a fake group can't be / or the working folder") }

  // The fake disk reuses inodes, which the kernel doesn't for groups. A mount has a new device
  // number, so it gives the folder a new identity.
  Fs.mount(@path)
}

// Only the disk knows this, since a group also goes when its parent does, or when another is
// created in its place.
fn FakeGroup.check_exists(self) {
  if not @is_path_taken() or @has_successor() { fail ReadError.gone }
}

// Every real group has this file, and a plain folder doesn't.
fn FakeGroup.is_path_taken(self) -> Bool { Fs.files.has("{@path}/cgroup.procs") }

fn FakeGroup.has_successor(self) -> Bool {
  Fs.files[creation_log][@logged_to..].contains(@log_entry())
}

// No path has a zero byte, so one's entry is never part of another's.
fn FakeGroup.log_entry(self) -> Text { "\0{@path}\0" }

// The names and formats are written out here, so that the package's tests check its parser against
// them.
fn FakeGroup.write_files(self) {
  usage = "usage_usec 0\nuser_usec 0\nsystem_usec 0\n"
  if not @has_controller {
    if @version == :v2 { @write("cpu.stat", usage) }
    return
  }

  period = @limit.period.micros()
  time = @counters.throttled_time.micros()
  counts = "nr_periods {@counters.periods}\nnr_throttled {@counters.throttled_periods}\n"
  match @version {
    :v1 => {
      @write("cpu.cfs_quota_us", "{@quota_text(unlimited_word: "-1")}\n")
      @write("cpu.cfs_period_us", "{period}\n")
      @write("cpu.stat", "{counts}throttled_time {i128(time) * 1000}\nnr_bursts 0\nburst_time 0\n")
    }
    :v2 => {
      @write("cpu.max", "{@quota_text(unlimited_word: "max")} {period}\n")
      @write("cpu.stat", "{usage}{counts}throttled_usec {time}\nnr_bursts 0\nburst_usec 0\n")
    }
  }
}

fn FakeGroup.quota_text(self, unlimited_word: Str) -> Text {
  match @limit.quota {
    :unlimited => unlimited_word
    :limited(quota) => "{quota.micros()}"
  }
}

fn FakeGroup.write(self, name: Str, text: Str) { Fs.write_file("{@path}/{name}", text) }
