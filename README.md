# cpustat

A package that tells a monitoring agent how much a group of processes is being throttled by its
processor quota. It reads a Linux control group's folder, of version 1 or 2, and turns successive
snapshots into deltas and ratios. When the group is recreated or a counter goes backward, it starts a
new baseline instead. It can also give the throttling over the last few polls, and watch a whole tree
of groups, listing the worst first.

## Using it
Add it with `stet add DIR ops/cpustat`, and write `may use files.read` below its entry in your
package.stet. It can then read only the folders that you hand it. Your own limits have to list them
too, as in `may read /sys/fs/cgroup`.

```stet
import grants
import ops/cpustat

// Keep one tracker for each group, made by cpustat.Tracker.new(), and call this on a timer.
// It fails with a cpustat.ReadError if the group can't be read, as when it has been deleted.
fn is_starved(edit tracker: cpustat.Tracker) -> Bool {
  report = tracker.poll(grants.readable("/sys/fs/cgroup/build"))
  match report.change {
    :delta(delta) => delta.throttle_ratio() > 0.25
    :baseline(_) => false  // There's nothing to compare with yet.
  }
}
```

| Name | What it gives |
|-|-|
| `Tracker.poll(folder)` | A `Report`: the `snapshot`, its `change` since the last poll that succeeded, and its `long_delta` |
| `read_snapshot(folder)`, `compare(earlier, later)` | The two steps apart, if you keep snapshots yourself. Only a `Tracker` remembers a reset that a failed read saw |
| `Snapshot` | The group's `identity`, its `limit`, and its `counters` so far |
| `Limit` | The `period`, and a `quota` that's `:unlimited` or `:limited(time)`. `processors()` is the quota over the period, or none if it's unlimited |
| `:delta(delta)` | The growth in `periods`, `throttled_periods` and `throttled_time`. `throttle_ratio()` is the second over the first |
| `:baseline(reason)` | No delta, because of `:first`, `:recreated`, `:counter_reset` or `:inconsistent` |
| `ReadError` | Why a read failed: `:gone`, `:no_controller`, `:malformed(field)` or `:unreadable(error)`. Keep polling with the same tracker |

A `Tracker` ignores the groups above its own, so a job that its parent holds back looks unthrottled.

## Alerting on a window
One poll's ratio is jumpy. Give `Tracker.new` or `Watcher.new` a `window` of 1 to 1,000 polls, and a
report's `long_delta` says how much the counters grew over that many. The window is 1 if you give none.

```stet
const window = 30

// Make each group's tracker by cpustat.Tracker.new(window).
fn stays_starved(edit tracker: cpustat.Tracker) -> Bool {
  report = tracker.poll(grants.readable("/sys/fs/cgroup/build"))
  long = report.long_delta else return false  // This is a baseline.
  long.polls == window and long.delta.throttle_ratio() >= 0.25
}
```

A `LongDelta` has a `delta`, and the number of `polls` that it covers. **Every baseline starts the window
again,** and has no long delta, so `polls` then counts up from 1. A poll that fails takes no place in
the window, and a change of quota makes no difference to it. The window changes nothing else.

No long delta reaches back past a baseline, even an `:inconsistent` one. That can be just a period that
was caught half counted, and it still quiets an alert like this one until the window has filled again.

## Watching a tree
A `Watcher` finds and polls the top folder and every folder below it, as jobs come and go.

```stet
// Keep one watcher for the tree, made by cpustat.Watcher.new(), and call this on a timer.
// It can't fail, since each group's entry has its own failure.
fn starved_groups(edit watcher: cpustat.Watcher) -> List<Text> {
  var names = List<Text>()
  for entry in watcher.poll(grants.readable("/sys/fs/cgroup")) {
    if entry.listing_error is some(error) { Log.line("groups may be missing: {error}") }
    own = entry.outcome.delta()?.throttle_ratio() else 0.0
    above = entry.most_throttled_above?.delta.throttle_ratio() else 0.0
    if own > 0.25 or above > 0.25 { names.push(entry.name) }
  }

  names
}
```

**Grant the whole top folder,** with `grants.readable`. A grant from `grants.readable_files` hides the
folders below it, with no error. **Quotas above the top aren't seen,** and nor is throttling there, so
grant the highest folder that matters.

**A watcher can't read a group whose name its grant refuses,** such as `.j.0123456789abcdef.saving~`,
or find those below it. Its entry has a `listing_error`, which says that groups may be missing.

| An `Entry`'s field | What it holds |
|-|-|
| `name` | The group's path from the top, such as `ci/build`. The top is `.` |
| `outcome` | `:report(report)` or `:failure(error)`, as from a `Tracker` of its own. `delta()` is its delta, if it has one |
| `listing_error` | Why the folder couldn't be listed, if so. Groups below it may be missing, but known ones are still polled |
| `effective_quota` | `:limited(found)`, for the quota at or above it that allows the fewest processors, with its `quota`, `period`, `processors()` and the `name` of the group that sets it. Otherwise `:unlimited`, or `:unknown` if one of those groups couldn't be read or none has a controller |
| `most_throttled_above` | The `name` and `delta` of the group above it with the highest throttle ratio, if one is above zero |

Entries with a delta come first, by throttle ratio, then time throttled, then name. Baselines follow by
name, and then failures. A group that has gone is reported as `:gone` once, and then forgotten. Links
below the top are neither followed nor reported. Each group's report has its own long delta, but the
order and `most_throttled_above` go by the latest poll, so look at every entry if you alert on a window.

A poll of 10,000 groups with 60 files each took about 1 s and 17 MB on an ordinary disk. Full windows
of 1,000 polls add about 30 KB for each group, and no time that could be measured.

## The demo
demo/main.stet is a whole agent. Build it with `stet build demo/main.stet -o tmp/demo`, and run
`tmp/demo --polls 3 FOLDER` on the folders of one or more groups. `tmp/demo --tree --entries 5 FOLDER`
watches a tree, and prints the first five entries of each poll, and then each other one that has an
ALERT of its own or says that groups may be missing. With `--window N`, either also prints each long
delta, and ALERT then appears only beside one that covers N polls and has a ratio of 0.25 or more.

## Testing your alerts
A test that says `with cpustat` gets a fake disk, where `FakeGroup` makes group folders at their usual
paths.

```stet
test "a starved build raises an alert, and a recreated one doesn't" with cpustat {
  var group = cpustat.FakeGroup.create("/sys/fs/cgroup/build"), tracker = cpustat.Tracker.new()
  expect not is_starved(edit tracker)
  group.run(periods: 10, throttled_periods: 9, throttled_time: 450ms)
  expect is_starved(edit tracker)
  group.recreate()
  group.run(periods: 50, throttled_periods: 50)
  expect not is_starved(edit tracker)
}
```

`create` also takes a `limit`, a `version` and `has_controller`, and a group has `set_limit`,
`reset_counters` and `delete`. Deleting or recreating a group deletes those below it, and so does
creating another in its place. Changing a group that has been deleted or replaced fails with `:gone`,
and deleting it leaves its successor alone. `recreate` brings it back, in place of any other. To make a
tree, create each parent before its children.

```stet
test "a job is starved when its parent is" with cpustat {
  var ci = cpustat.FakeGroup.create("/sys/fs/cgroup/ci"), watcher = cpustat.Watcher.new()
  _ = cpustat.FakeGroup.create("/sys/fs/cgroup/ci/build")
  expect starved_groups(edit watcher).is_empty()
  ci.run(periods: 10, throttled_periods: 9)
  expect starved_groups(edit watcher) == ["ci", "ci/build"]
}
```

A package isn't allowed to set modes or touch links, even on a fake disk, so your test does that
itself. Write `with Fs, Disk, FileInfo, FileControl = FakeDisk.new()` in place of `with cpustat`, as
tests/stories.tests does. `file_details.chmod(path, 0o311)` then stops a fake group from being listed.
Remove any link that you make in a group before you delete or recreate it, or the link stays, and
so does the folder, with its old identity.

A fake group can't be created through a link, so give it the path that the link leads to. A test with
thousands of fake groups is slow: creating 2,000, and running and polling each three times, took 13 s.

## What's proved
Reading a group:
- A snapshot's quota, period and counters are what the text of the group's files said. The quota is
  unlimited exactly when its file said `max`, or `-1` in version 1.
- Its identity is the folder's device and inode, which were the same before and after the files were
  read.
- A read fails with `:gone` exactly when it finds the folder missing or replaced. Otherwise it fails
  with `:no_controller` exactly when it finds a file missing, or a cpu.stat that has `usage_usec` and
  no `nr_periods`.
- It's only `:malformed` if a file's text is bad, and only `:unreadable` with an error that the folder
  gave. So a group with sound files that can be read always gives a snapshot.
- A read changes no file. It asks the granted folder only for its identity, cpu.stat, and the quota
  files of the group's version, each file at most once.
- Below a watcher's top, a file that's found to be a link isn't read. The group is then `:unreadable`,
  unless it has gone.
- Nothing in a group's files can make the package panic.

Comparing snapshots:
- A delta is never negative, and is exactly how much each counter grew between two snapshots.
- Every throttle ratio is periods throttled over periods run. It lies between zero and one, and is zero
  exactly when no period was throttled.
- Two snapshots give a delta exactly when they have the same identity, no counter went backward, and
  no more periods were throttled than run. Otherwise they give a baseline, with the reason.
- An unlimited quota has no number of processors. Any other has its quota over its period, which is
  finite and above zero.

Tracking a group:
- A poll reads the group once, and gives that read's snapshot or its failure.
- The first snapshot is a `:first` baseline.
- A later one is a `:recreated` baseline if any poll since the last snapshot, even one that failed,
  found a new identity or failed with `:gone`.
- Otherwise it's a `:counter_reset` if any of those polls read a counter that had gone backward, or
  failed with `:no_controller`.
- Otherwise it's `:inconsistent` if more periods were throttled than run from any one reading of the
  counters to the next, whether or not those polls failed. If not, it's compared with the last snapshot.

Long deltas:
- A report has a long delta exactly when it has a delta.
- A long delta covers the whole window, or the polls since the latest baseline if those are fewer. A
  failed poll doesn't count as one, though it can cause a baseline.
- It's exactly how much each counter grew over the polls that it covers, and its ratio lies between
  zero and one.
- Its periods throttled and time throttled are never less than the latest poll's, though its ratio can
  be. If it covers one poll, it equals that poll's delta.
- A tracker never keeps the counters of more snapshots than its window. In a tree, every group has the
  watcher's window.
- All the other rules here hold whatever the window is.

Watching a tree:
- The top, each group that the watcher knew and each that its search found have exactly one entry, and
  nothing else has one. The search itself is only tested.
- Each group that was found is polled once, by its own tracker, and its entry has that poll's report or
  failure. Any other is `:gone`. The watcher then keeps exactly the groups that aren't `:gone`.
- `effective_quota` and `most_throttled_above` are as the table of an `Entry`'s fields says, and come
  from this poll alone. Quotas and ratios are compared exactly, and on a tie the deepest group wins.
- A group's effective quota never allows more than its own snapshot does, or that of any group above
  it. It's `:unknown` if one of those groups failed, other than with `:no_controller`. A group with
  that failure is skipped, even if it has a quota file and only lacks cpu.stat.
- Entries with a delta come first, the most throttled at the top, then baselines, and then failures.
- A poll changes no file, asks only the grant that it's given, and can't panic.

### Where the proofs stop
- **Some resets and recreations are missed.** The proofs only cover what a poll sees. If a group keeps
  its device and inode, and every new counter passes its old value before the next poll, you get a delta
  and not a baseline. That delta is too small, and so is each long delta that spans it, so their ratios
  can hide an alert or raise a false one. NOTES.md says when that happens.
- **The files are taken at their word.** formats.stet says what their text means, and it isn't proved
  that the kernel writes just that. A file that's cut off inside its last number gives the shorter number.
- **A poll isn't one instant.** Files and groups are read one after another. So in version 1 a snapshot
  can pair an old quota with a new period. A link that replaces a folder during a poll can be followed
  in that poll, though never out of the top.
- **A huge file can use up memory,** since each is read whole. The kernel's are small. If others can
  write to one group's folder, limit the size with `grants.readable_files`, and see its warning about
  links. Don't give that grant to a `Watcher`, which would then find no groups below the top.
- Stet's standard library is assumed to keep its claims.

## What's checked at run time
The grant refuses a link out of the folder, on every read. A script tests that on a real disk.

## What's only tested
- Which file and field a `:malformed` failure names, and the wording of each failure.
- That a grant of just `file_names` is enough.
- That the window is 1 if none is chosen, and that two watchers with different windows give the same
  entries, apart from their long deltas.
- Finding a tree's groups: that every folder is found and no link is, which entries get a listing's
  error, and that a known group is only left out of the search if it's missing. Tests compare a
  watcher with a model that polls each group alone, and a script watches 10,000 groups on a real disk.
- The demo, including that `--entries` never cuts off a group's own alert or a listing's error.
- The fake groups. Tests compare their polls with a model of the kernel's, after any order of creating,
  running, deleting and recreating. Like the other tests, they follow the kernel's formats, but no test
  makes a real control group.
