// Checks what only a real disk shows: links, inodes, and a grant's limits.

import cpustat { Tracker }
import file_details
import grants
import io
import ./helpers/checks { check }

fn write_group(folder: Path, periods: Int) {
  io.make_folders(folder)
  io.save("{folder}/cpu.max", "50000 100000\n")
  io.save("{folder}/cpu.stat", "nr_periods {periods}\nnr_throttled 0\nthrottled_usec 0\n")
}

fn is_denied(folder: grants.Readable) -> Bool {
  _ = cpustat.read_snapshot(folder) catch error {
    return error is :unreadable(io.Error { reason: :denied, .. })
  }

  false
}

// It polls through a link, since /sys/fs/cgroup/cpu often is one.
fn check_recreation(top: Path) {
  write_group("{top}/build", periods: 10)
  file_details.make_symlink("{top}/build", "{top}/link")
  folder = grants.readable("{top}/link")
  var tracker = Tracker.new()
  check(tracker.poll(folder).change == :baseline(:first), "the first poll is a baseline")

  write_group("{top}/build", periods: 30)
  check(tracker.poll(folder).change is :delta(delta) and delta.periods == 20, "growth is a delta")

  // The old folder is kept, so that this disk can't reuse its inode.
  io.rename("{top}/build", "{top}/old")
  write_group("{top}/build", periods: 90)
  check(tracker.poll(folder).change == :baseline(:recreated), "a new folder is a new group")
}

fn check_grants(top: Path) {
  write_group("{top}/mine", periods: 1)
  write_group("{top}/theirs", periods: 2)
  only_files = grants.readable_files("{top}/mine", cpustat.file_names, max_file_bytes: 4096)
  check(cpustat.read_snapshot(only_files).counters.periods == 1, "the named files are enough")

  io.remove("{top}/mine/cpu.stat")
  file_details.make_symlink("{top}/theirs/cpu.stat", "{top}/mine/cpu.stat")
  check(is_denied(grants.readable("{top}/mine")), "a link out of the folder isn't followed")
}

fn main() {
  io.with_temp_folder(top => {
    check_recreation(top)
    check_grants(top)
  })
}
