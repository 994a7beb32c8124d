# Notes

## Rules that must always hold
The owner has accepted the exceptions to these that README.md gives under "Limits".

1. No delta or long delta is ever negative, and each is exactly how much its counters grew over the
   polls that it covers.
2. Every throttle ratio lies between zero and one.
3. After a reset or a recreation, I get a new baseline and no delta. No delta or long delta spans a sign
   of one that any poll has read, even a poll that then failed. The signs are a group that's gone or has
   a new identity, a missing controller, and, from one reading to the next, a counter that goes backward
   or more periods throttled than run.
4. While a group just keeps counting, I get a delta, so no throttling is hidden from me. If polls fail
   with no such sign, the next delta covers the gap.
5. An unlimited quota is reported as unlimited, and nothing is ever divided by zero.
6. The package reads only within the folder that I grant, and changes nothing. That goes for watching
   a tree too.
7. Every group that a watcher finds or knows appears exactly once in a poll, with the report or
   failure that it would get alone, whatever happens to the others.
8. An effective quota is never called unlimited, or more than a group at or above it allows, because
   that group couldn't be read.
9. The window that I choose changes nothing else in a report or an entry, and no file is read more
   often.
10. However long an agent runs, what's kept for a group doesn't grow beyond its window.
11. The demo never leaves out a group's own alert, or a warning that groups may be missing.
12. Whatever I create, run, delete or recreate, and in any order, fake groups give the polls that real
    ones would.

## Other rules
### One group
- Times are whole microseconds, so version 1's nanoseconds are rounded down as they're read.
- The kernel prints a count of periods as a negative number once it passes 2^31. We read that as
  unsigned, so deltas go on. When it wraps to 0, at 2^32, that's a reset.
- Unknown lines in cpu.stat are skipped. A counter that's missing or repeated is malformed, and so is
  a quota or a period of 0.
- A read stops at its first failure, and reads cpu.stat first. It reports that failure, unless the
  group turns out to be `gone`.

### A tree
- A failure names a file as it would alone, such as "cpu.max". A listing's error has the path from the
  top.
- A known group that's no longer a folder is `gone`, and so are those below it. So is one that's deleted
  between being found and being read. A top that isn't a folder is `gone` in every poll.
- The search goes on below a group that fails, and below the known groups in a folder that can't be
  listed.
- If a name in a folder can't be looked up, it might be a group, so the folder's entry has that error
  as its listing's. The other names are still searched.
- Names compare by their bytes on the disk, even if those aren't UTF-8, so "-.slice" comes before ".".
- The entries that the demo prints past `--entries` keep the poll's order, and its heading counts them.

### Fakes
- A fake group without a controller can be told to run or given a limit, and never shows either.
- A fake group that's created or recreated below a deleted one gets plain folders above it, which have
  `no_controller`.
