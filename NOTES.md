# Notes

## Open questions
None.

## Rules that must always hold
1. No delta is ever negative, and each is exactly how much its counter grew.
2. Every throttle ratio lies between zero and one.
3. After a reset or a recreation, I get a new baseline and no delta. I never get a delta across a sign
   of a reset that any poll has read.
4. While a group just keeps counting, I get a delta, so no throttling is hidden from me.
5. An unlimited quota is reported as unlimited, and nothing is ever divided by zero.
6. The package reads only within the folder that I grant, and changes nothing. That goes for watching
   a tree too.
7. Every group that a watcher finds or knows appears exactly once in a poll, with the report or
   failure that it would get alone, whatever happens to the others.
8. An effective quota is never called unlimited, or more than a group at or above it allows, because
   that group couldn't be read.
9. A long delta is exactly how much each counter grew over the polls that it says it covers. Rules 1
   to 3 hold for it too.
10. The window that I choose changes nothing else in a report or an entry, and no file is read more
    often.
11. However long an agent runs, what's kept for a group doesn't grow beyond its window.
12. The demo never leaves out a group's own alert, or a warning that groups may be missing.
13. Whatever I create, run, delete or recreate, and in any order, fake groups give the polls that real
    ones would.

## Other rules
### One group
- A group's identity is its folder's device and inode. So rules 1 and 3 have two limits, which the
  owner has accepted. Each needs every new counter to pass its old value before a poll next reads them.
  That poll gives a delta that's too small, and a ratio that's in range but can hide an alert or raise
  a false one. A reset from 90 of 100 periods throttled, and then 90 of 200, is reported as 0 of 100.
  - Counters are reset in the same folder, as when version 2's cpu controller is turned off and on
    between two polls.
  - A group is recreated between two polls and gets its old inode, as it can on an old kernel, and
    does on ext4.
- If more periods were throttled than were run from one reading of the counters to the next, whether or
  not those polls failed, the next snapshot is an `inconsistent` baseline. Any other reason comes first.
  So a poll that catches a period half counted can cost one delta, which is a limit of rule 4.
- The ratio is 0 when no periods were run.
- A change of quota or period doesn't start a new baseline.
- Times are whole microseconds, so version 1's nanoseconds are rounded down.
- The kernel prints a count of periods as a negative number once it passes 2^31. We read that as
  unsigned, so deltas go on. When it wraps to 0, at 2^32, that's a reset.
- Unknown lines in cpu.stat are skipped. A counter that's missing or repeated is malformed, and so is
  a quota or a period of 0.
- A folder with no quota files fails with `no_controller`, and isn't called unlimited. The top group
  of version 2 is such a folder. So is one that lacks cpu.stat, or any other file of its version.
- A read stops at its first failure, and reads cpu.stat first. It reports that failure, unless the
  group turns out to be `gone`.
- Once a poll has failed with `gone` or `no_controller`, the next snapshot is a new baseline. So it is
  if a failed poll found a new identity, or if a counter went backward from one reading to the next,
  whether or not those polls failed. That baseline's reason is `first` if no poll has succeeded yet,
  `recreated` if the group was gone or had a new identity, and otherwise `counter_reset`.
- If failed polls saw no reason for a baseline, the next delta covers the gap.

### Long deltas
- A window is from 1 to 1,000 polls, and is 1 unless one is chosen. In a tree, each group fills its own.
- A report has a long delta exactly when it has a delta. It's the growth since the snapshot a window
  ago, or since the latest baseline if that's nearer.
- No long delta reaches back past a baseline, even an `inconsistent` one. The owner has accepted that a
  period caught half counted then quiets an alert that waits for a full window, for that many polls.
- Only polls that gave a snapshot count, so after failed polls a full window covers more time.
- A reset or a recreation that's missed, as above, makes every long delta that spans it too small.
- The order of a tree's entries and the most throttled group above go by the latest poll's deltas.
- With `--window`, even of 1, the demo prints ALERT only beside a long delta that fills the window and
  has a ratio of 0.25 or more. So there's none beside the most throttled group above.

### A tree
- The top and every folder below it is a group, named by its path from the top. The top is ".", and
  always has an entry. Links below it are neither followed nor reported.
- Below the top, a group's file that's a link is denied, wherever it leads. That's a limit of rule 7,
  which the owner has accepted: alone, and at the top, a link that stays in the folder is followed.
- Each group's files are read once in a poll. A failure names a file as it would alone, such as
  "cpu.max". A listing's error has the path from the top.
- A known group that's no longer a folder is `gone`, once, and is then forgotten. So are those below
  it. A top that isn't a folder is `gone` in every poll. A group that's deleted between being found and
  being read is `gone` too.
- Folders below a group that fails are still searched. If a folder can't be listed, its entry has that
  error, and the groups that are known below it are still polled and searched.
- If a name in a folder can't be looked up, it might be a group, so the folder's entry has that error
  as its listing's. The other names are still searched.
- The system refuses a path of more than about 4,000 bytes. A group that far below the top is
  `unreadable` and has a listing's error, and those below it aren't found.
- So it is for a group whose name the grant refuses, such as `.j.0123456789abcdef.saving~`. That's a
  limit of rule 7, which the owner has accepted, since the group can be read alone.
- The effective quota goes by the group and those above it, in this poll. It's unknown if one failed,
  other than with `no_controller`, or none gave a snapshot. Otherwise it's the quota that allows the
  fewest processors, and on a tie the deepest, or unlimited if none has a quota.
- A folder that lacks any of its files has `no_controller`, so it doesn't count toward an effective
  quota, even if it has a quota file. The kernel makes no such group.
- The most throttled group above has the highest ratio of those with a delta, and on a tie is the
  deepest. There's none if no ratio is above zero.
- Deltas come first: by ratio and then time throttled, highest first, and then by name. Baselines follow
  by name, and then failures by name.
- Quotas and ratios are compared as exact fractions. Names compare by their bytes on the disk, even if
  those aren't UTF-8, so "-.slice" comes before ".".
- The entries that the demo prints past `--entries` keep the poll's order, and its heading counts them.
  An ALERT that's only beside the group above doesn't get an entry printed.

### Fakes
- A fake group can't be at / or at the working folder. Nor can it be read below /dev, where the fake
  disk's files are devices.
- A fake group can't be created through a link, and a test with thousands of them is slow. The owner
  has accepted both.
- A fake group without a controller can be told to run or given a limit, and never shows either.
- A fake group that's created or recreated below a deleted one gets plain folders above it, which have
  `no_controller`. They aren't the deleted group's successor, so deleting it again removes all of them.
- A `FakeGroup` holds its own counters and limit, so a copy of one doesn't know what the other has run.
- The fakes keep a file of their own on the fake disk, /.fake_groups, which a test has to leave there.
