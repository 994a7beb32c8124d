import file_details
import system { Disk, FakeDisk, Fs }
import unix { FileControl, FileInfo }

with Fs, Disk, FileInfo, FileControl = FakeDisk.new()

type Reading = snapshot(Snapshot) | failure(ReadError)

fn reading(grant: grants.Readable, name: Str) -> Reading {
  var seen = Sighting {}
  :snapshot(observe_group(Folder { grant, name }, edit seen) catch e { return :failure(e) })
}

fn read_from_top() -> Reading { reading(grants.readable("top"), "ci/build") }
fn read_alone() -> Reading { reading(grants.readable("top/ci/build"), ".") }

test "a group reads the same from the top as it does alone, whatever is wrong with it" {
  var group = FakeGroup.create("top/ci/build", version: each(Version.all))
  group.run(periods: 9, throttled_periods: 3, throttled_time: 80us)
  path = "top/ci/build/{each(file_names)}"
  match each(0..7) {
    0 => expect read_from_top() is :snapshot(_)
    1 => Fs.denied.push(path)
    2 => Fs.write_file(path, "oops")
    3 => Fs.write_file(path, [0xff])
    4 => _ = Fs.files.swap_remove(path)
    5 => Fs.denied.push("top/ci/build")
    else => group.delete()
  }

  expect read_from_top() == read_alone()
}

test "a link to another group's file is denied, as it is alone" {
  _ = FakeGroup.create("top/ci")
  _ = FakeGroup.create("top/ci/build")
  io.remove("top/ci/build/cpu.max")
  file_details.make_symlink("../cpu.max", "top/ci/build/cpu.max")
  expect read_from_top() == :failure(:unreadable(io.Error { path: "cpu.max", reason: :denied }))
  expect read_from_top() == read_alone()
}

test "a group below the top is gone if its name isn't a folder's" {
  _ = FakeGroup.create("top/ci/other")
  match each(0..3) {
    0 => Fs.write_file("top/ci/build", "")
    1 => file_details.make_symlink("other", "top/ci/build")
    else => {
      io.remove_tree("top/ci/other")
      io.remove("top/ci")
      Fs.write_file("top/ci", "")
    }
  }

  expect read_from_top() == :failure(:gone)
}
