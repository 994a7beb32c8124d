// Checks that a tracker remembers the counters that a poll read before it failed.

import cpustat { FakeGroup, Tracker }
import system { Fs }
import ./helpers/one_group { build_path, long_growth, own_growth, poll_build }

with cpustat

// Puts the counters at these totals, with no time throttled, and gives the group a sound quota.
fn stand_at(edit group: FakeGroup, periods: cpustat.Count, throttled: cpustat.Count) {
  group.reset_counters()
  group.run(periods, throttled)
}

// Returns a tracker that has a snapshot at 10 of 100 periods, and whose next poll read these totals
// and then failed.
fn after_failed_poll(
  edit group: FakeGroup,
  periods: cpustat.Count,
  throttled: cpustat.Count,
) -> Tracker {
  var tracker = Tracker.new(window: 3)
  stand_at(edit group, 100, 10)
  _ = poll_build(edit tracker)
  stand_at(edit group, periods, throttled)
  Fs.write_file("{build_path}/cpu.max", "oops")
  expect poll_build(edit tracker) fails :malformed(_)
  tracker
}

test "inconsistent counters aren't forgotten because the poll that read them then failed" {
  var group = FakeGroup.create(build_path)
  var tracker = after_failed_poll(edit group, 110, 100)
  stand_at(edit group, 500, 100)
  baseline = poll_build(edit tracker)
  expect own_growth(baseline) == "inconsistent" and baseline.long_delta is none

  stand_at(edit group, 510, 105)
  report = poll_build(edit tracker)
  expect own_growth(report) == "10, 5, 0s"
  expect long_growth(report) == "10, 5, 0s over 1"
}

test "the next snapshot is checked against the counters that a failed poll read" {
  (failed, next, expected) = each(
    ((200, 10), (210, 100), "inconsistent"),
    ((200, 10), (210, 15), "110, 5, 0s"),
    ((110, 100), (105, 100), "counter_reset"),
  )

  var group = FakeGroup.create(build_path)
  var tracker = after_failed_poll(edit group, failed.0, failed.1)
  stand_at(edit group, next.0, next.1)
  expect own_growth(poll_build(edit tracker)) == expected
}
