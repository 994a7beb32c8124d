# cpustat

This package tells a monitoring agent which workloads are being throttled by their processor quota.

Linux puts processes in control groups, and can give each group a quota of processor time for each
period, such as 50 ms in every 100 ms. A group that uses up its quota is throttled until the next period.
The package reads the group's folder, of version 1 or 2, and compares each reading with the one before.
It reports a *delta*, which is how much the counters grew, and a *throttle ratio*, which is the share of
periods that were throttled. If the group was recreated or its counters were reset, it reports a new
*baseline* instead, which has no delta. It can also add up the last few polls, and watch a whole tree of
groups.

## A first example
This program is example/main.stet. It makes a group's files in a temporary folder and polls them four
times, so it needs no control groups.

```stet
import cpustat
import grants
import io

// Writes the two files that the kernel would keep for a group with half a processor.
fn write_group(folder: Path, periods: Int, throttled: Int) {
  counts = "nr_periods {periods}\nnr_throttled {throttled}\n"
  io.save("{folder}/cpu.max", "50000 100000\n")
  io.save("{folder}/cpu.stat", "{counts}throttled_usec {throttled * 20_000}\n")
}

fn print_poll(edit tracker: cpustat.Tracker, folder: Path) {
  report = tracker.poll(grants.readable(folder))
  Console.print(match report.change {
    :baseline(reason) => "new baseline: {reason.name}"
    :delta(delta) => "throttle ratio {delta.throttle_ratio()}, for {delta.throttled_time}"
  })
}

fn main() {
  io.with_temp_folder(folder => {
    var tracker = cpustat.Tracker.new()

    // These are the group's totals at each poll. They're reset before the third.
    for (periods, throttled) in [(100, 10), (200, 90), (20, 0), (120, 5)] {
      write_group(folder, periods, throttled)
      print_poll(edit tracker, folder)
    }
  })
}
```

Run it from this folder with `stet run example/main.stet`, and it prints this:

```text
new baseline: first
throttle ratio 0.8, for 1.6s
new baseline: counter_reset
throttle ratio 0.05, for 100ms
```

The second poll finds that 80 of the 100 new periods were throttled. The third finds that the counters
went backward, so it starts again from there.

## Using it in your agent
Add the package with `stet add DIR ops/cpustat`, where DIR is this folder, and write `may use files.read`
below its entry in your package.stet. It can then read only the folders that you hand it. Your own limits
have to list them too, as in `may read /sys/fs/cgroup`. The examples from here on are parts of such an
agent.

```stet
import grants
import ops/cpustat

// Keep one tracker for each group, made by cpustat.Tracker.new(), and call this on a timer.
// It fails with a cpustat.ReadError if the group can't be read, as when it has been deleted.
fn is_starved(edit tracker: cpustat.Tracker) -> Bool {
  report = tracker.poll(grants.readable("/sys/fs/cgroup/build"))
  match report.change {
    :delta(delta) => delta.throttle_ratio() > 0.25
    :baseline(_) => false  // There's nothing to compare with yet.
  }
}
```

`Tracker.poll` returns a `Report`, which has three fields.
- `snapshot` holds the group's `identity`, its `limit`, and its `counters` so far. The limit has a
  `period`, and a `quota` that's `:unlimited` or `:limited(time)`. Its `processors()` is the quota over
  the period, or none if it's unlimited.
- `change` says what has happened since the last poll that succeeded. A `:delta(delta)` has the growth in
  `periods`, `throttled_periods` and `throttled_time`. Its `throttle_ratio()` is the second over the
  first, or 0 if no periods were run. A `:baseline(reason)` has no delta, and its reason is `:first`,
  `:recreated`, `:counter_reset` or `:inconsistent`. A change of quota or period doesn't cause one.
- `long_delta` covers the last few polls, as the next section explains.

A poll that can't read the group fails with a `ReadError`, and you should keep polling with the same
tracker. The error is `:gone`, `:malformed(field)`, `:unreadable(error)`, or `:no_controller` for a folder
that has no quota files, such as the top group of version 2.

If you keep snapshots yourself, `read_snapshot(folder)` and `compare(earlier, later)` are the two steps
of a poll.

## Alerting on a window
One poll's ratio is jumpy. Give `Tracker.new` or `Watcher.new` a `window` of 1 to 1,000 polls, and a
report's `long_delta` says how much the counters grew over that many. The window is 1 if you give none.

```stet
const window = 30

// Make each group's tracker by cpustat.Tracker.new(window).
fn stays_starved(edit tracker: cpustat.Tracker) -> Bool {
  report = tracker.poll(grants.readable("/sys/fs/cgroup/build"))
  long = report.long_delta else return false  // This is a baseline.
  long.polls == window and long.delta.throttle_ratio() >= 0.25
}
```

A `LongDelta` has a `delta`, and the number of `polls` that it covers. Every baseline starts the window
again, and has no long delta, so `polls` then counts up from 1. A poll that fails takes no place in the
window, so a full window then covers more time. A change of quota makes no difference to it.

## Watching a tree
A `Watcher` finds and polls the top folder and every folder below it, as jobs come and go. Links below
the top are neither followed nor reported.

```stet
// Keep one watcher for the tree, made by cpustat.Watcher.new(), and call this on a timer.
// It can't fail, since each group's entry has its own failure.
fn starved_groups(edit watcher: cpustat.Watcher) -> List<Text> {
  var names = List<Text>()
  for entry in watcher.poll(grants.readable("/sys/fs/cgroup")) {
    if entry.listing_error is some(error) { Log.line("groups may be missing: {error}") }
    own = entry.outcome.delta()?.throttle_ratio() else 0.0
    above = entry.most_throttled_above?.delta.throttle_ratio() else 0.0
    if own > 0.25 or above > 0.25 { names.push(entry.name) }
  }

  names
}
```

A poll returns an `Entry` for each group, which has these fields.
- `name` is the group's path from the top, such as `ci/build`. The top is `.`.
- `outcome` is the `:report(report)` or `:failure(error)` that a `Tracker` of its own would give. Its
  `delta()` is the delta, if there is one. A group that has gone is reported as `:gone` once, and is then
  forgotten.
- `listing_error` says why the folder couldn't be listed, if it couldn't. Groups below it may then be
  missing, but known ones are still polled.
- `effective_quota` is `:limited(found)` for the quota at or above the group that allows the fewest
  processors. That has its `quota`, `period` and `processors()`, and the `name` of the group that sets
  it. It's `:unlimited` if none of those groups has a quota, and `:unknown` if one of them couldn't be
  read or none has a controller.
- `most_throttled_above` has the `name` and `delta` of the group above with the highest throttle ratio.
  It's none if no ratio there is above zero.

Entries with a delta come first, by highest throttle ratio, then most time throttled, and then name.
Baselines follow by name, and then failures by name. Each group fills its own window, but the order and
`most_throttled_above` go by the latest poll, so look at every entry if you alert on a window.

A poll of 10,000 groups with 60 files each took about 1 s and 17 MB on an ordinary disk. Full windows
of 1,000 polls add about 30 KB for each group, and no time that could be measured.

## The demo
demo/main.stet is a whole agent, which prints ALERT beside a ratio of 0.25 or more. Build it with
`stet build demo/main.stet -o tmp/demo`.
- `tmp/demo --polls 3 FOLDER` polls the folders of one or more groups.
- `tmp/demo --tree --entries 5 FOLDER` watches a tree. It prints the first five entries of each poll, and
  then each other one that has an ALERT of its own or says that groups may be missing.
- With `--window N`, even of 1, either also prints each long delta. ALERT then appears only beside one
  that covers N polls, and so never beside the most throttled group above.

## Testing your alerts
A test that says `with cpustat` gets a fake disk, where `FakeGroup` makes group folders at their usual
paths.

```stet
test "a starved build raises an alert, and a recreated one doesn't" with cpustat {
  var group = cpustat.FakeGroup.create("/sys/fs/cgroup/build"), tracker = cpustat.Tracker.new()
  expect not is_starved(edit tracker)
  group.run(periods: 10, throttled_periods: 9, throttled_time: 450ms)
  expect is_starved(edit tracker)
  group.recreate()
  group.run(periods: 50, throttled_periods: 50)
  expect not is_starved(edit tracker)
}
```

`create` also takes a `limit`, a `version` and `has_controller`, and a group has `set_limit`,
`reset_counters` and `delete`. Deleting or recreating a group deletes those below it, and so does
creating another in its place. Changing a group that has been deleted or replaced fails with `:gone`,
and deleting it leaves its successor alone. `recreate` brings it back, in place of any other. To make a
tree, create each parent before its children.

```stet
test "a job is starved when its parent is" with cpustat {
  var ci = cpustat.FakeGroup.create("/sys/fs/cgroup/ci"), watcher = cpustat.Watcher.new()
  _ = cpustat.FakeGroup.create("/sys/fs/cgroup/ci/build")
  expect starved_groups(edit watcher).is_empty()
  ci.run(periods: 10, throttled_periods: 9)
  expect starved_groups(edit watcher) == ["ci", "ci/build"]
}
```

To set modes or make links, write `with Fs, Disk, FileInfo, FileControl = FakeDisk.new()` in place of
`with cpustat`, as tests/stories.tests does. `file_details.chmod(path, 0o311)` then stops a fake group
from being listed.

## Limits
### Any group
- **Some resets and recreations are missed.** A group's identity is its folder's device and inode. It
  keeps those if its counters are reset in place, as when version 2's cpu controller is turned off and on
  between two polls. A recreated group can also get its old inode, as it may on an old kernel and does on
  ext4. If every new counter then passes its old value before a poll reads them, you get a delta and not
  a baseline. That delta is too small, and so is each long delta that spans it, so their ratios can hide
  an alert or raise a false one. A reset from 90 of 100 periods throttled, and then 90 of 200, is
  reported as 0 of 100.
- **A period that's caught half counted can cost a delta.** It looks like a reset, so it gives an
  `:inconsistent` baseline. No long delta reaches back past that, so an alert that waits for a full window
  is quiet until the window has filled again.
- **A `Tracker` ignores the groups above its own,** so a job that its parent holds back looks
  unthrottled. A `Watcher` sees them.
- **`read_snapshot` and `compare` don't remember a reset that a failed read saw.** A `Tracker` does.
- **The files are taken at their word.** formats.stet says what their text means, and it isn't proved
  that the kernel writes just that. A file that's cut off inside its last number gives the shorter number.
- **A poll isn't one instant.** Files and groups are read one after another. So in version 1 a snapshot
  can pair an old quota with a new period. A link that replaces a folder during a poll can be followed
  in that poll, though never out of the top.
- **A huge file can use up memory,** since each is read whole. The kernel's are small. If others can
  write to one group's folder, limit the size with `grants.readable_files`, and see its warning about
  links.

### A tree
- **A watcher needs the whole top folder,** from `grants.readable`. A grant from `grants.readable_files`
  hides the folders below the top, with no error.
- **Quotas above the top aren't seen,** and nor is throttling there, so grant the highest folder that
  matters.
- **Some groups can't be reached from the top.** The grant refuses a name such as
  `.j.0123456789abcdef.saving~`, and the system refuses a path of more than about 4,000 bytes. Such a
  group is `:unreadable` and has a `listing_error`, and those below it aren't found.
- **Below the top, a group's file that's a link is denied,** wherever it leads. For a `Tracker`, and at the
  top, a link that stays in the folder is followed.
- **A folder that lacks any of its files doesn't count toward an effective quota,** even if it has a quota
  file, since it fails with `:no_controller`. The kernel makes no such group.

### What the demo prints
- A name that isn't UTF-8 is printed with the wrong bytes, though its group is read and ordered correctly.
- Processors are printed to two places, so a quota of 0.001 processors is printed as 0.00.

### Fake groups
- Deleting a fake group again removes a plain folder at its path, with any group below that.
- A link that's left in a fake group keeps its folder and its identity, since a package isn't allowed to
  set modes or touch links, even on a fake disk. Remove it before you delete or recreate the group.
- A copy of a `FakeGroup` has its own counters and limit, so it doesn't know what the other has run.
- A fake group can't be created through a link, so give it the path that the link leads to. It can't be at
  / or at the working folder, and can't be read below /dev, where the fake disk's files are devices.
- The fakes keep a file of their own on the fake disk, /.fake_groups, which a test has to leave there.
- A test with thousands of fake groups is slow. Creating 2,000, and running and polling each three times,
  took 13 s.

## What's proved
`stet prove` proves these rules for every input. They cover what a poll sees, so the [limits](#limits)
still apply, and they assume that Stet's standard library keeps its claims.

### Reading a group
- A snapshot's quota, period and counters are what the text of the group's files said. The quota is
  unlimited exactly when its file said `max`, or `-1` in version 1.
- Its identity is the folder's device and inode, which were the same before and after the files were
  read.
- A read fails with `:gone` exactly when it finds the folder missing or replaced. Otherwise it fails
  with `:no_controller` exactly when it finds a file missing, or a cpu.stat that has `usage_usec` and
  no `nr_periods`.
- It's only `:malformed` if a file's text is bad, and only `:unreadable` with an error that the folder
  gave. So a group with sound files that can be read always gives a snapshot.
- A read changes no file. It asks the granted folder only for its identity, cpu.stat, and the quota
  files of the group's version, each file at most once.
- Below a watcher's top, a file that's found to be a link isn't read. The group is then `:unreadable`,
  unless it has gone.
- Nothing in a group's files can make the package panic.

### Comparing snapshots
- A delta is never negative, and is exactly how much each counter grew between two snapshots.
- Every throttle ratio is periods throttled over periods run. It lies between zero and one, and is zero
  exactly when no period was throttled.
- Two snapshots give a delta exactly when they have the same identity, no counter went backward, and
  no more periods were throttled than run. Otherwise they give a baseline, with the reason.
- An unlimited quota has no number of processors. Any other has its quota over its period, which is
  finite and above zero.

### Tracking a group
- A poll reads the group once, and gives that read's snapshot or its failure.
- The first snapshot is a `:first` baseline.
- A later one is a `:recreated` baseline if any poll since the last snapshot, even one that failed,
  found a new identity or failed with `:gone`.
- Otherwise it's a `:counter_reset` if any of those polls read a counter that had gone backward, or
  failed with `:no_controller`.
- Otherwise it's `:inconsistent` if more periods were throttled than run from any one reading of the
  counters to the next, whether or not those polls failed. If not, it's compared with the last snapshot.

### Long deltas
- A report has a long delta exactly when it has a delta.
- A long delta covers the whole window, or the polls since the latest baseline if those are fewer. A
  failed poll doesn't count as one, though it can cause a baseline.
- It's exactly how much each counter grew over the polls that it covers, and its ratio lies between
  zero and one.
- Its periods throttled and time throttled are never less than the latest poll's, though its ratio can
  be. If it covers one poll, it equals that poll's delta.
- A tracker never keeps the counters of more snapshots than its window. In a tree, every group has the
  watcher's window.
- All the other rules here hold whatever the window is.

### Trees
- The top, each group that the watcher knew and each that its search found have exactly one entry, and
  nothing else has one. The search itself is only tested.
- Each group that was found is polled once, by its own tracker, and its entry has that poll's report or
  failure. Any other is `:gone`. The watcher then keeps exactly the groups that aren't `:gone`.
- `effective_quota` and `most_throttled_above` are as "Watching a tree" describes them, and come
  from this poll alone. Quotas and ratios are compared exactly, and on a tie the deepest group wins.
- A group's effective quota never allows more than its own snapshot does, or that of any group above
  it. It's `:unknown` if one of those groups failed, other than with `:no_controller`.
- Entries with a delta come first, the most throttled at the top, then baselines, and then failures.
- A poll changes no file, asks only the grant that it's given, and can't panic.

## What's checked at run time
The grant refuses a link out of the folder, on every read. A script tests that on a real disk.

## What's only tested
`stet test --scripts` runs the tests. They follow the kernel's formats, but none makes a real control
group.
- Tests check which file and field a `:malformed` failure names, and the wording of each failure.
- They check that a grant of just the files in `file_names` is enough to read a group.
- They check that the window is 1 if none is chosen, and that two watchers with different windows give the
  same entries, apart from their long deltas.
- Finding a tree's groups is only tested. That covers whether every folder is found and no link is, which
  entries get a listing's error, and that a known group is only left out of the search if it's missing.
  Tests compare a watcher with a model that polls each group alone, and a script watches 10,000 groups on
  a real disk.
- The first example and the demo are only tested, including that `--entries` never cuts off a group's own
  alert or a listing's error.
- The fake groups are only tested. Their polls are compared with a model of the kernel's, after generated
  orders of creating, running, deleting and recreating.
