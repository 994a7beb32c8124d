# cpustat

A package that tells a monitoring agent how much a group of processes is being throttled by its
processor quota. It reads a Linux control group's folder, of version 1 or 2, and turns successive
snapshots into deltas and ratios. When the group is recreated or a counter goes backward, it starts a
new baseline instead.

## Using it
Add it with `stet add DIR ops/cpustat`, and write `may use files.read` below its entry in your
package.stet. It can then read only the folders that you hand it. Your own limits have to list them
too, as in `may read /sys/fs/cgroup`.

```stet
import grants
import ops/cpustat

// Keep one tracker for each group, made by cpustat.Tracker.new(), and call this on a timer.
// It fails with a cpustat.ReadError if the group can't be read, as when it has been deleted.
fn is_starved(edit tracker: cpustat.Tracker) -> Bool {
  report = tracker.poll(grants.readable("/sys/fs/cgroup/build"))
  match report.change {
    :delta(delta) => delta.throttle_ratio() > 0.25
    :baseline(_) => false  // There's nothing to compare with yet.
  }
}
```

| Name | What it gives |
|-|-|
| `Tracker.poll(folder)` | A `Report`: the `snapshot`, and its `change` since the last poll that succeeded |
| `read_snapshot(folder)`, `compare(earlier, later)` | The two steps apart, if you keep snapshots yourself |
| `Snapshot` | The group's `identity`, its `limit`, and its `counters` so far |
| `Limit` | The `period`, and a `quota` that's `:unlimited` or `:limited(time)`. `processors()` is the quota over the period, or none if it's unlimited |
| `:delta(delta)` | The growth in `periods`, `throttled_periods` and `throttled_time`. `throttle_ratio()` is the second over the first |
| `:baseline(reason)` | No delta, because of `:first`, `:recreated`, `:counter_reset` or `:inconsistent` |
| `ReadError` | Why a read failed: `:gone`, `:no_controller`, `:malformed(field)` or `:unreadable(error)`. Keep polling with the same tracker |

demo/main.stet is a whole agent. Build it with `stet build demo/main.stet -o tmp/demo`, and run
`tmp/demo --polls 3 FOLDER` on the folders of one or more groups.

## Testing your alerts
A test that says `with cpustat` gets a fake disk, where `FakeGroup` makes group folders at their usual
paths.

```stet
test "a starved build raises an alert, and a recreated one doesn't" with cpustat {
  var group = cpustat.FakeGroup.create("/sys/fs/cgroup/build"), tracker = cpustat.Tracker.new()
  expect not is_starved(edit tracker)
  group.run(periods: 10, throttled_periods: 9, throttled_time: 450ms)
  expect is_starved(edit tracker)
  group.recreate()
  group.run(periods: 50, throttled_periods: 50)
  expect not is_starved(edit tracker)
}
```

`create` also takes a `limit` and a `version`, and a group has `set_limit`, `reset_counters` and
`delete`.

## What's proved
- A delta is never negative, and is exactly how much each counter grew between two snapshots.
- Every throttle ratio lies between zero and one, and is zero only if no period was throttled.
- Two snapshots give a delta exactly when they have the same identity, no counter went backward, and
  no more periods were throttled than run. Otherwise they give a baseline, with the reason.
- A tracker compares each snapshot with the one before. It gives a baseline for the first, and for the
  next one after a poll that failed with `:gone` or `:no_controller`.
- An unlimited quota has no number of processors, and any other has a finite number above zero.
- A read changes no file. It asks the granted folder only for its identity and the four `file_names`.
- Nothing in a group's files can make the package panic.

## What's only tested
- Parsing the files into a snapshot, which includes finding that a quota is unlimited.
- Telling a group's identity from its folder, and noticing one that's deleted or replaced during a read.
- That a link out of the folder isn't followed. The grant checks that on every read.
- The fake groups. Like the other tests, they follow the kernel's formats, but no test makes a real
  control group.

The files can't show every reset, and NOTES.md says which are missed.
