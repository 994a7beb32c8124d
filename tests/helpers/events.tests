// What can happen to a fake group between two polls, for the tests that generate a tree's story.

import cpustat { FakeGroup }
import file_details
import system { Disk, FakeDisk, Fs }
import unix { FileControl, FileInfo }
import ./one_group { limit_of, unlimited }

// A test that calls `happen` has to provide these too.
with Fs, Disk, FileInfo, FileControl = FakeDisk.new()

// Few values make ties common, and these are enough for a ratio of exactly 0.25.
pub type Small = Int where 0 <= it <= 3

pub type Event =
  | run(Small, Small, Small)  // free periods, throttled periods, and seconds throttled
  | set_limit(Small, Small)   // the quota, where 0 is unlimited, and the period
  | reset
  | delete
  | recreate
  | spoil_limit
  | remove_limit
  | set_listable(Bool)

// Nothing happens to a group that has gone, until it's recreated.
pub fn happen(edit group: FakeGroup, event: Event) {
  if event != :recreate and not Fs.files.has("{group.path}/cgroup.procs") { return }
  match event {
    :run(free, throttled, seconds) => group.run(free + throttled, throttled, seconds * 1s)
    :set_limit(quota, period) => {
      group.set_limit(if quota == 0 { unlimited } else { limit_of(quota * 1s, (period + 1) * 1s) })
    }
    :reset => group.reset_counters()
    :delete => group.delete()
    :recreate => group.recreate()
    :spoil_limit => Fs.write_file("{group.path}/cpu.max", "oops")
    :remove_limit => _ = Fs.files.swap_remove("{group.path}/cpu.max")
    :set_listable(is_listable) => {
      file_details.chmod(system.any_path(group.path), if is_listable { 0o755 } else { 0o311 })
    }
  }
}
