# Notes

## Open questions
- **Which files?** SPEC.md names none. We read Linux control groups, in both versions 1 and 2.
- **What is a throttle ratio?** We take it to be periods throttled over periods run. Time throttled
  is added up across processors, so over the time that passed it can be more than one. It's reported
  as a delta, and not as a ratio.
- **What is a group's identity?** We take it to be its folder's device and inode. So rule 3 has two
  gaps, if every new counter passes its old value before a poll next reads them. That poll gives a
  delta that's too small, and a ratio that's in range but can hide an alert or raise a false one. A
  reset from 90 of 100 periods throttled, and then 90 of 200, is reported as 0 of 100.
  - Counters are reset in the same folder, as when version 2's cpu controller is turned off and on
    between two polls. That should give cpu.max a new inode, which could be part of the identity. But
    then a folder whose files are replaced at each update, such as a copy, would never give a delta.
  - A group is recreated between two polls and gets its old inode, as it can on an old kernel, and
    does on ext4. A grant shows no creation time that would tell the two apart.
- **Should a parent's quota count?** We report only the group's own quota and counters, since its
  parent is outside the grant. A group that's held back by its parent shows no throttling, so an agent
  has to poll the parent too.
- **What if more periods were throttled than run?** A reset can look like that, so we start a new
  baseline. So can a group that's always throttled, if a poll catches a period half counted, and rule 4
  then misses one delta. The alternative is to report a ratio of one.

## Rules that must always hold
1. No delta is ever negative, and each is exactly how much its counter grew.
2. Every throttle ratio lies between zero and one.
3. After a reset or a recreation, I get a new baseline and no delta.
4. While a group just keeps counting, I get a delta, so no throttling is hidden from me.
5. An unlimited quota is reported as unlimited, and nothing is ever divided by zero.
6. The package reads only within the folder that I grant, and changes nothing.

## Other rules
- If more periods were throttled than were run between two snapshots, the later one is a new baseline.
- The ratio is 0 when no periods were run.
- A change of quota or period doesn't start a new baseline.
- Times are whole microseconds, so version 1's nanoseconds are rounded down.
- The kernel prints a count of periods as a negative number once it passes 2^31. We read that as
  unsigned, so deltas go on. When it wraps to 0, at 2^32, that's a reset.
- Unknown lines in cpu.stat are skipped. A counter that's missing or repeated is malformed, and so is
  a quota or a period of 0.
- A folder with no quota files fails with `no_controller`, and isn't called unlimited. The top group
  of version 2 is such a folder. So is one that lacks cpu.stat, or any other file of its version.
- A read stops at its first failure, and reads cpu.stat first. It reports that failure, unless the
  group turns out to be `gone`.
- Once a poll has failed with `gone` or `no_controller`, the next snapshot is a new baseline. So it is
  if a failed poll found a new identity, or if a counter went backward from one reading to the next,
  whether or not those polls failed. Otherwise the baseline stays, and the next delta covers the gap.
- That baseline's reason is `first` if no poll has succeeded yet, `recreated` if the group was gone or
  had a new identity, and otherwise `counter_reset`.
- A fake group can't be at / or at the working folder. Nor can it be read below /dev, where the fake
  disk's files are devices.
