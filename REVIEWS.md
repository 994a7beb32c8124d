# Reviews

## 2027-01-07, of 1b1961c
No bug was found in reading, tracking or watching. There's one in the fakes, and a small one in the demo.

### What was tried
- An agent that adds the package untrusted, against a separate model, for 40,000 polls of random trees
  on a real disk. They had both versions, windows of 1 to 1,000, ties, counts that pass 2^31, resets,
  renames, recreations and bad files. Every change, long delta, effective quota, group above and order
  agreed.
- 24,000 polls while two processes made and deleted groups. No lasting group lost a poll, and memory
  stayed at 2 MB. A poll of 50,000 groups took 1.3 s, and one of a tree 2,100 deep took 3 s.
- Odd names, a pipe or a folder in place of a file, repeated or cut-off text, and a link swapped in
  during polls. That link was sometimes followed inside the top, as README.md says, and never out of it.
- README.md's examples, and about 1,000 fake trees with groups deleted and recreated.
- No real control group was made.

### Bugs
**1. Deleting or recreating a fake group sometimes leaves folders behind, so a deleted group isn't
`:gone`.** This test fails:

```stet
test "a deleted tree is gone" with cpustat {
  var top = cpustat.FakeGroup.create("/sys/fs/cgroup"), watcher = cpustat.Watcher.new()
  var db = cpustat.FakeGroup.create("/sys/fs/cgroup/db")
  for name in ["ci", "ci/build", "web", "web/api"] {
    _ = cpustat.FakeGroup.create("/sys/fs/cgroup/{name}")
  }

  folder = grants.readable("/sys/fs/cgroup")
  _ = watcher.poll(folder)
  db.recreate()
  _ = watcher.poll(folder)
  top.delete()
  expect watcher.poll(folder).all(entry => entry.outcome == :failure(:gone))
}
```

- Right: all six entries are `:gone`, and the next poll has only ".". README.md says "Deleting or
  recreating a group deletes those below it", and a real disk gives that.
- Seen: "." and `web` fail with `:no_controller`, and both are still there in the next poll.
  `read_snapshot` of the top fails with `:no_controller` too. So an agent's test of a job that goes away
  gets a wrong answer, with no warning.
- `recreate` does it too. In version 1, make the same top, `db`, `ci`, `ci/a` and `ci/b`. Poll, recreate
  `db`, poll, and recreate the top. Reading `ci` then gives `:no_controller`, and should give `:gone`.
- It needs no earlier poll or recreation. In version 1, make the fake groups `/tmp/ci`, `/tmp/ci/b` and
  `/tmp/ci/b/c`, and delete the first. Reading it gives `:no_controller`.
- It happened in 30 of 839 random trees of 3 to 13 groups, after one or two deletions or recreations.

**2. The demo prints the wrong bytes for a name that isn't UTF-8.** Run it with `--tree` on a top that
holds a group named by the two bytes FF FE.

- Right: `\xff\xfe`, as other bytes are escaped, so that an operator can find the folder.
- Seen: `\xf4\x8f\xbb\xbf\xf4\x8f\xbb\xbe`. The group is read and ordered correctly.

### For the owner to decide
Each of these was seen. README.md or NOTES.md names the first four.
- **A half-counted period silences a windowed alert** (the open question in NOTES.md). With a window of
  30, a group is throttled in every period, and one poll reads 411 periods with 410 throttled. The next
  is an `:inconsistent` baseline, and 30 polls in a row have no full window. It takes a group that's
  throttled in about every period between two polls, so it hits the most starved.
- **The demo can hide a windowed alert.** With `--tree --window 2`, `build` is throttled in 10 of 10
  periods and then in 0 of 10, beside ten idle groups that sort ahead of it. Its long delta is 0.5, but
  it's outside the ten entries that are printed, and there's no ALERT.
- **A limit on a file's size can't be had with `grants.readable_files` in a tree.** A watcher with that
  grant reports only ".", with no listing error. Without a limit, a cpu.stat of 100 MB took 880 MB. The
  kernel writes no such file.
- **A folder with a quota but no cpu.stat doesn't count toward an effective quota.** With cpu.max at
  "50000 100000", its unlimited child is called unlimited, which is near to breaking rule 8. It's the
  same if cpu.stat is cut off after `usage_usec`. The kernel makes no such group, but a copy of a tree could.
- **A file that's cut off inside its last number is believed.** A cpu.max of "50000 10" is 5,000
  processors. `throttled_usec` at 123456, then "12", then 123556 gives a reset, and then a delta of
  123,544 microseconds where there were 100. This too needs a copy, and not the kernel's own files.
- **An old `FakeGroup` can write over a new one.** Run one for 100 periods, delete it, and create another
  at its path. The first's `run(1)` then succeeds, and the new group shows 101 periods.
- **The demo prints a quota of 1 ms in each second as "0.00 processors".**

The two missed resets that the owner has accepted behave as NOTES.md says.
