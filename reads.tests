import system { Disk, FakeDisk, Fs }

with Fs, Disk = FakeDisk.new()

const half_a_processor = Limit { quota: :limited(50ms), period: 100ms }

fn write_v2_files() {
  Fs.write_file("group/cpu.max", "50000 100000\n")
  Fs.write_file("group/cpu.stat", "usage_usec 7\nnr_periods 9\nnr_throttled 3\nthrottled_usec 80\n")
}

fn write_v1_files() {
  Fs.write_file("group/cpu.cfs_quota_us", "50000\n")
  Fs.write_file("group/cpu.cfs_period_us", "100000\n")
  Fs.write_file("group/cpu.stat", "nr_periods 9\nnr_throttled 3\nthrottled_time 80000\n")
}

fn read_group() -> Snapshot { read_snapshot(grants.readable("group")) }

test "a folder of either version gives its limit and counters" {
  if each(true, false) { write_v1_files() } else { write_v2_files() }
  snapshot = read_group()
  expect snapshot.limit == half_a_processor
  expect snapshot.counters == Counters { periods: 9, throttled_periods: 3, throttled_time: 80us }
}

test "a grant of file_names is enough for either version, and gives nothing more" {
  expect file_names.sorted() == ["cpu.cfs_period_us", "cpu.cfs_quota_us", "cpu.max", "cpu.stat"]
  if each(true, false) { write_v1_files() } else { write_v2_files() }
  only_files = grants.readable_files("group", file_names, max_file_bytes: 4096)
  expect read_snapshot(only_files) == read_group()
}

test "an unlimited quota is read as unlimited, whatever its period" {
  period = each(1000, 50_000, 100_000, 1_000_000)
  if each(true, false) {
    write_v1_files()
    Fs.write_file("group/cpu.cfs_quota_us", "-1\n")
    Fs.write_file("group/cpu.cfs_period_us", "{period}\n")
  } else {
    write_v2_files()
    Fs.write_file("group/cpu.max", "max {period}\n")
  }

  expect read_group().limit == Limit { quota: :unlimited, period: period * 1us }
}

test "a group's identity is its folder's device and inode" (device: Int, inode: Int) {
  write_v2_files()
  stat = grants.readable("group").stat(".") else panic("the folder was just written")
  for _ in 0..2 {
    Fs.stat_path.answer_next(:ok(io.Stat { ..stat, device, inode }))
  }

  expect read_group().identity == Identity { device, inode }
}

test "a folder that doesn't exist is gone" { expect read_group() fails :gone }

test "a missing quota file isn't taken for an unlimited quota" {
  write_v2_files()
  _ = Fs.files.swap_remove("group/cpu.max")
  expect read_group() fails :no_controller
}

// Writes a folder of either version, and returns the name of any one of its files.
fn each_file_of_a_group() -> Text {
  if each(true, false) {
    write_v1_files()
    each("cpu.stat", "cpu.cfs_quota_us", "cpu.cfs_period_us")
  } else {
    write_v2_files()
    each("cpu.stat", "cpu.max")
  }
}

test "a folder that lacks any one of its files has no controller" {
  name = each_file_of_a_group()
  _ = Fs.files.swap_remove("group/{name}")
  expect read_group() fails :no_controller
}

test "any one file that's denied is unreadable, and isn't taken to be missing" {
  name = each_file_of_a_group()
  Fs.denied.push("group/{name}")
  expect read_group() fails :unreadable(io.Error { path, reason: :denied, .. }) and path == name
}

test "any one file that's empty is malformed, and is named" {
  name = each_file_of_a_group()
  Fs.write_file("group/{name}", "")
  expect read_group() fails :malformed(bad) and bad.file == name
}

test "a file that can't be read is reported with its name and the reason" {
  write_v2_files()
  Fs.denied.push("group/cpu.max")
  expect read_group() fails :unreadable(io.Error { path: "cpu.max", reason: :denied, .. })
}

test "a group that's deleted or replaced while it's being read is gone" {
  write_v2_files()

  // The read sees one folder at its start, and then another or none.
  stat = grants.readable("group").stat(".") else panic("the folder was just written")
  Fs.stat_path.answer_next(:ok(stat))
  Fs.stat_path.answer_next(each(:ok(io.Stat { ..stat, inode: stat.inode + 1 }), :failed(:missing)))

  // That's the answer whether or not its files could still be read.
  if each(true, false) { Fs.denied.push("group/cpu.max") }
  expect read_group() fails :gone
}

test "whatever fails, a read gives the right snapshot or says that it couldn't read" {
  if each(true, false) { write_v1_files() } else { write_v2_files() }
  expected = read_group()
  simulate(() => {
    snapshot = read_group() catch error {
      expect error is :unreadable(_)
      return
    }

    expect snapshot == expected
  })
}

test "a failure says what's wrong" {
  expect "{ReadError.gone}" == "the group doesn't exist"
  expect "{ReadError.no_controller}" == "the folder has no processor quota files"
  expect "{malformed("cpu.max", "period")}" == `"cpu.max": bad or missing period`
  expect "{ReadError.unreadable(io.Error { path: "cpu.max", reason: :missing })}"
    == `"cpu.max": no such file or folder`
}
