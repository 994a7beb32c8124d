# Reviews

## 2027-01-07, of 1b1961c
No bug was found in reading, tracking or watching. There's one in the fakes, and a small one in the demo.

### What was tried
- An agent that adds the package untrusted, against a separate model, for 40,000 polls of random trees
  on a real disk. They had both versions, windows of 1 to 1,000, ties, counts that pass 2^31, resets,
  renames, recreations and bad files. Every change, long delta, effective quota, group above and order
  agreed.
- 24,000 polls while two processes made and deleted groups. No lasting group lost a poll, and memory
  stayed at 2 MB. A poll of 50,000 groups took 1.3 s, and one of a tree 2,100 deep took 3 s.
- Odd names, a pipe or a folder in place of a file, repeated or cut-off text, and a link swapped in
  during polls. That link was sometimes followed inside the top, as README.md says, and never out of it.
- README.md's examples, and about 1,000 fake trees with groups deleted and recreated.
- No real control group was made.

### Bugs
**1. Deleting or recreating a fake group sometimes leaves folders behind, so a deleted group isn't
`:gone`.** This test fails:

```stet
test "a deleted tree is gone" with cpustat {
  var top = cpustat.FakeGroup.create("/sys/fs/cgroup"), watcher = cpustat.Watcher.new()
  var db = cpustat.FakeGroup.create("/sys/fs/cgroup/db")
  for name in ["ci", "ci/build", "web", "web/api"] {
    _ = cpustat.FakeGroup.create("/sys/fs/cgroup/{name}")
  }

  folder = grants.readable("/sys/fs/cgroup")
  _ = watcher.poll(folder)
  db.recreate()
  _ = watcher.poll(folder)
  top.delete()
  expect watcher.poll(folder).all(entry => entry.outcome == :failure(:gone))
}
```

- Right: all six entries are `:gone`, and the next poll has only ".". README.md says "Deleting or
  recreating a group deletes those below it", and a real disk gives that.
- Seen: "." and `web` fail with `:no_controller`, and both are still there in the next poll.
  `read_snapshot` of the top fails with `:no_controller` too. So an agent's test of a job that goes away
  gets a wrong answer, with no warning.
- `recreate` does it too. In version 1, make the same top, `db`, `ci`, `ci/a` and `ci/b`. Poll, recreate
  `db`, poll, and recreate the top. Reading `ci` then gives `:no_controller`, and should give `:gone`.
- It needs no earlier poll or recreation. In version 1, make the fake groups `/tmp/ci`, `/tmp/ci/b` and
  `/tmp/ci/b/c`, and delete the first. Reading it gives `:no_controller`.
- It happened in 30 of 839 random trees of 3 to 13 groups, after one or two deletions or recreations.

**2. The demo prints the wrong bytes for a name that isn't UTF-8.** Run it with `--tree` on a top that
holds a group named by the two bytes FF FE.

- Right: `\xff\xfe`, as other bytes are escaped, so that an operator can find the folder.
- Seen: `\xf4\x8f\xbb\xbf\xf4\x8f\xbb\xbe`. The group is read and ordered correctly.

### For the owner to decide
Each of these was seen. README.md or NOTES.md names the first four.
- **A half-counted period silences a windowed alert** (the open question in NOTES.md). With a window of
  30, a group is throttled in every period, and one poll reads 411 periods with 410 throttled. The next
  is an `:inconsistent` baseline, and 30 polls in a row have no full window. It takes a group that's
  throttled in about every period between two polls, so it hits the most starved.
- **The demo can hide a windowed alert.** With `--tree --window 2`, `build` is throttled in 10 of 10
  periods and then in 0 of 10, beside ten idle groups that sort ahead of it. Its long delta is 0.5, but
  it's outside the ten entries that are printed, and there's no ALERT.
- **A limit on a file's size can't be had with `grants.readable_files` in a tree.** A watcher with that
  grant reports only ".", with no listing error. Without a limit, a cpu.stat of 100 MB took 880 MB. The
  kernel writes no such file.
- **A folder with a quota but no cpu.stat doesn't count toward an effective quota.** With cpu.max at
  "50000 100000", its unlimited child is called unlimited, which is near to breaking rule 8. It's the
  same if cpu.stat is cut off after `usage_usec`. The kernel makes no such group, but a copy of a tree could.
- **A file that's cut off inside its last number is believed.** A cpu.max of "50000 10" is 5,000
  processors. `throttled_usec` at 123456, then "12", then 123556 gives a reset, and then a delta of
  123,544 microseconds where there were 100. This too needs a copy, and not the kernel's own files.
- **An old `FakeGroup` can write over a new one.** Run one for 100 periods, delete it, and create another
  at its path. The first's `run(1)` then succeeds, and the new group shows 101 periods.
- **The demo prints a quota of 1 ms in each second as "0.00 processors".**

The two missed resets that the owner has accepted behave as NOTES.md says.

## 2027-01-07, second review, of 99025b0
The code is as it was for the first review, and this one looked where that didn't. It found one bug in
watching, and two in the fakes.

### What was tried
- 2,408 runs of the demo on a real disk, each with one open, listing, look or read made to fail, with
  eight errors such as EIO, ENODEV and EMFILE. None gave a false `:gone`, baseline or effective quota, or
  lost a group without a listing's error.
- Polls of 10,000 groups cut short by a deadline, which lost no group or baseline, and eight watchers at
  once. Ten chains of 1,000 nested groups took 3.4 s.
- Names that the grant or Stet might treat specially, paths on each side of the system's limit, tops that
  are files, pipes or broken links, and counters at the ends of their ranges.
- One reading of a kernel's own folders, with both versions mounted. No control group was made, and none
  was throttled.
- 24,000 random stories of fake groups against a model of each poll's change. A group that was left alone
  never got a false baseline. Also fakes with modes, odd names, a power cut and an agent in another task.
- `stet release` of a copy, which passes.

### Bugs
**1. A watcher can't read a group that's named like one of Stet's unfinished saves, or find those below
it.** In a sound top, make the sound groups `.j.0123456789abcdef.saving~` and
`.j.0123456789abcdef.saving~/build`. Run `tmp/demo --tree --polls 2 TOP`, and between the polls add 10
periods to each, 9 of them throttled.

- Right: both come first, with 9 of 10 periods and ALERT. NOTES.md says that every folder below the top
  is a group, and rule 7 gives each the report that it would get alone. The demo does print that when
  it's given the two folders without `--tree`.
- Seen: the first is `:unreadable` in every poll, with "the path or the operation is invalid" and a
  listing's error. `build` has no entry. So a job that names its own groups can keep them from being
  watched. The name in capitals does it too, but `.j.saving~` doesn't.

**2. Recreating a fake group sometimes isn't noticed, so a tracker gives a delta across two groups.** This
test fails:

```stet
test "a recreated group gives a baseline" with cpustat {
  var db = cpustat.FakeGroup.create("/sys/fs/cgroup/db")
  var ci = cpustat.FakeGroup.create("/sys/fs/cgroup/ci"), tracker = cpustat.Tracker.new()
  _ = cpustat.FakeGroup.create("/sys/fs/cgroup/ci/build")
  folder = grants.readable("/sys/fs/cgroup/ci")
  db.delete()
  _ = tracker.poll(folder)
  ci.recreate()
  ci.run(periods: 50, throttled_periods: 50)
  expect tracker.poll(folder).change == :baseline(:recreated)
}
```

- Right: `:baseline(:recreated)`, by SPEC.md and rule 3. It's what README.md's example test relies on, and
  the test passes without `db.delete()`.
- Seen: a delta of 50 of 50 periods, so an agent's test sees an alert that it shouldn't. If the new
  counters are behind the old, the reason is `:counter_reset`. Both versions do it, and so does a watcher.
- It may share a cause with the first review's bug 1, which is still there. But here the group exists and
  is read, so check a cure against both.

**3. A large fake tree takes minutes.** Create a fake top with 10,000 groups in it. Three times, run each
group once and poll a watcher.

- Right: seconds. README.md gives 10,000 groups as a size to watch, and a poll of them on a real disk took
  0.2 s here.
- Seen: the test passes after 310 s. It takes under 2 s with 1,000 groups, and 17 s with 3,000.

### For the owner to decide
Each of these was seen. NOTES.md names the first two.
- **A job can also get out of a watcher's sight by nesting.** It takes just 17 levels, with names of up to
  250 bytes. The last group that's found has a listing's error, and those below it have no entry.
- **A failed poll forgets counters that were inconsistent.** Poll at 10 of 100 periods throttled, and
  reset. A poll reads 100 of 110, and then fails on its quota file. The next reads 100 of 500, and gives a
  delta of 90 of 400 across the reset. Had the middle poll succeeded, it would have been a baseline.
- **The demo can hide that groups are missing.** Failures come last, so with ten sound groups it prints no
  "groups may be missing" for a group that can't be read or listed. In bug 1 it then shows nothing wrong.
- **A fake group can't be created through a link,** as in /sys/fs/cgroup/cpu/build where `cpu` leads to
  `cpu,cpuacct`. The test stops with "is used as both a file and a folder".
