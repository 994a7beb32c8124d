// Fake group folders, for testing an agent's alerts. They're real files on a fake disk, so the
// agent opens them by their usual paths and needs no changes.
//
//     test "a starved build raises an alert" with cpustat {
//       var group = cpustat.FakeGroup.create("/sys/fs/cgroup/build")
//       …
//       group.run(periods: 10, throttled_periods: 9, throttled_time: 450ms)
//     }
//
// FakeGroup plays the kernel, and the plain functions at the end work around the fake disk.

import system { Disk, FakeDisk, Fs }

// A test that needs more of the disk's ports can provide a FakeDisk of its own instead.
with Fs, Disk = replaceable(FakeDisk.new())

// Plays the kernel's part for one group. Each method updates the group's files. Those that
// change a group fail with :gone if it has been deleted or replaced.
pub type FakeGroup {
  pub readonly path: Text,
  version: Version,
  limit: Limit,
  has_controller: Bool,
  counters: Counters = no_counts,
  creation: Creation = 0,  // It tells this group from a later one at its path.
}

// Creates the folder of a group that hasn't run yet, in place of any other. Create a parent before
// its children. A group without the cpu controller never shows a limit or counters.
pub fn FakeGroup.create(
  path: Str,
  limit: Limit = Limit { quota: :limited(50ms), period: 100ms },
  version: Version = :v2,
  has_controller: Bool = true,
) -> FakeGroup {
  var group = FakeGroup { path: disk_spelling(path), version, limit, has_controller }
  group.recreate()
  group
}

// Adds to the group's counters.
pub fn FakeGroup.run(
  edit self,
  periods: Count,
  throttled_periods: Count = 0,
  throttled_time: TimeSpent = 0s,
) fails ReadError {
  @check_exists()
  @counters.periods += periods
  @counters.throttled_periods += throttled_periods
  @counters.throttled_time += throttled_time
  @write_files()
}

pub fn FakeGroup.set_limit(edit self, limit: Limit) fails ReadError {
  @check_exists()
  @limit = limit
  @write_files()
}

// Sets the counters to zero, and keeps the group's identity.
pub fn FakeGroup.reset_counters(edit self) fails ReadError {
  @check_exists()
  @counters = no_counts
  @write_files()
}

// Removes the folder and all that's in it, unless another group has the path now. A plain folder
// isn't another group, so deleting a group again removes one that's at its path, with any group
// below that. Only a group's own `recreate` brings it back.
//
// A package can't reach the fake disk's links, so a test that has made any here removes them first.
pub fn FakeGroup.delete(edit self) {
  if @occupant() != :successor { remove_tree(@path) }
}

// Replaces whichever group has the path with a new one that has this limit, and hasn't run yet.
pub fn FakeGroup.recreate(edit self) {
  remove_tree(@path)
  @occupy_path()
  renew_identity(@path)
}

// Which group has a fake group's path now.
type Occupant =
  | itself
  | successor  // Another group has been created there since.
  | nobody     // There's no folder, or just a plain one.

// Every real group has this file, and a plain folder doesn't.
const procs_file = "cgroup.procs"

// Only the disk knows this, since a group also goes when its parent does, or when another is
// created in its place.
fn FakeGroup.occupant(self) -> Occupant {
  if not Fs.files.has("{@path}/{procs_file}") { return :nobody }
  if was_created_since(@path, @creation) { :successor } else { :itself }
}

// Starts the group at its path, which has to be empty.
fn FakeGroup.occupy_path(edit self) {
  @creation = record_creation(@path)
  @counters = no_counts
  @write(procs_file, "")
  @write_files()
}

fn FakeGroup.check_exists(self) {
  if @occupant() != :itself { fail ReadError.gone }
}

// The names and formats are written out here, so that the package's tests check its parser against
// them.
fn FakeGroup.write_files(self) {
  usage = "usage_usec 0\nuser_usec 0\nsystem_usec 0\n"
  if not @has_controller {
    if @version == :v2 { @write("cpu.stat", usage) }
    return
  }

  period = @limit.period.micros()
  time = @counters.throttled_time.micros()
  counts = "nr_periods {@counters.periods}\nnr_throttled {@counters.throttled_periods}\n"
  match @version {
    :v1 => {
      @write("cpu.cfs_quota_us", "{@quota_text(unlimited_word: "-1")}\n")
      @write("cpu.cfs_period_us", "{period}\n")
      @write("cpu.stat", "{counts}throttled_time {i128(time) * 1000}\nnr_bursts 0\nburst_time 0\n")
    }
    :v2 => {
      @write("cpu.max", "{@quota_text(unlimited_word: "max")} {period}\n")
      @write("cpu.stat", "{usage}{counts}throttled_usec {time}\nnr_bursts 0\nburst_usec 0\n")
    }
  }
}

fn FakeGroup.quota_text(self, unlimited_word: Str) -> Text {
  match @limit.quota {
    :unlimited => unlimited_word
    :limited(quota) => "{quota.micros()}"
  }
}

fn FakeGroup.write(self, name: Str, text: Str) { Fs.write_file("{@path}/{name}", text) }

// Workarounds for the fake disk
//
// The rest of this file makes up for the ways in which it differs from the kernel's file system.

// The fake disk lists each folder under one spelling, which is relative if it's below /here.
fn disk_spelling(path: Str) -> Text {
  var names: List<Str> = if path.starts_with("/") { [] } else { ["here"] }
  for name in path.split('/') {
    match name {
      "" | "." => {}
      ".." => _ = names.pop()
      else => names.push(name)
    }
  }

  absolute = "/{names.join("/")}"
  absolute.trim_prefix("/here/")
}

// Removes the folder, if there is one, and all that's in it apart from links.
fn remove_tree(path: Str) {
  inside = "{path}/"
  Fs.files.retain((name, _) => not name.starts_with(inside))

  // The fake disk makes a batch of removals in an order of its own, and silently keeps a folder
  // that isn't empty yet. So the files go first, and then the folders, a level at a time from the
  // deepest.
  folders = Fs.folders.keys().filter(name => name == path or name.starts_with(inside))
  if folders.is_empty() { return }
  apply_removals()
  for level in folders.sorted_by(name => -name.count("/")).chunks_by(name => name.count("/")) {
    for name in level { _ = Fs.folders.swap_remove(name) }
    apply_removals()
  }
}

// The fake disk only acts on changes to its `files` and `folders` when it's next used. Mounting no
// path is a use that does nothing else, and that a test's faults and lists of calls don't see.
//
// None of that is documented, and it was found by experiment. If it changes, "fake groups give the
// polls that real ones would, whatever is done in whatever order" in tests/fake_model.tests fails.
fn apply_removals() { Fs.mount("") }

// The fake disk reuses inodes, which the kernel doesn't for groups. A mount has a new device
// number, so it gives the folder a new identity.
fn renew_identity(path: Str) {
  // These are the folders that the fake disk has no name for, and so could never replace.
  if not Fs.folders.has(path) { panic("a fake group can't be / or the working folder") }
  Fs.mount(path)
}

// This file has the path of each group that's been created, in order. It's outside every group, so
// it outlasts them, and no poll sees it. Asking the disk for a folder's identity instead would be a
// call that a test sees or makes fail, and one more file in each group slows a large test.
const creation_log = "/.fake_groups"

// Where one creation's entry in the log ends.
type Creation = Size

fn record_creation(path: Str) -> Creation {
  Fs.files.get_or_insert(creation_log, []).extend(log_entry(path))
  Fs.files[creation_log].size
}

fn was_created_since(path: Str, creation: Creation) -> Bool {
  Fs.files[creation_log][creation..].contains(log_entry(path))
}

// No path has a zero byte, so one's entry is never part of another's.
fn log_entry(path: Str) -> Text { "\0{path}\0" }
