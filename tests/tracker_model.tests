// Checks a tracker against a plain model of what has happened to its group.

import cpustat { FakeGroup, Limit, Tracker, Version }
import ./helpers/one_group { build_path, poll_build, unlimited }

with cpustat

type Step =
  | run(u8, u8, u8)  // free periods, throttled periods, and milliseconds throttled
  | set_limit(Limit)
  | reset
  | delete
  | recreate
  | poll

// The model adds up what has happened since the last report, where the package subtracts totals.
test "the reports agree with what happened to the group" (version: Version, steps: List<Step>) {
  var group = FakeGroup.create(build_path, unlimited, version), tracker = Tracker.new()
  var limit = unlimited, exists = true, has_run = false
  var baseline: cpustat.BaselineReason? = :first, growth = (0, 0, 0s)
  for step in steps + [:poll] {
    match step {
      :run(free, throttled, ms) => if exists {
        periods = Int(free) + throttled + 1
        group.run(periods, throttled, Duration.from_ms(ms))
        growth = (growth.0 + periods, growth.1 + throttled, growth.2 + Duration.from_ms(ms))
        has_run = true
      }
      :set_limit(new_limit) => if exists {
        group.set_limit(new_limit)
        limit = new_limit
      }
      // The files only show a reset until the counters catch up, so this polls on both sides of it.
      :reset => if exists {
        _ = poll_build(edit tracker)
        group.reset_counters()
        expect (poll_build(edit tracker).change == :baseline(:counter_reset)) == has_run
        baseline = none
        growth = (0, 0, 0s)
        has_run = false
      }
      :delete => {
        group.delete()
        exists = false
      }
      :recreate => {
        group.recreate()
        exists = true
        has_run = false
        baseline = baseline else :recreated
      }
      :poll => if exists {
        report = poll_build(edit tracker)
        expect report.snapshot.limit == limit
        match report.change {
          :baseline(reason) => expect baseline == reason
          :delta(delta) => {
            expect baseline is none
            expect (delta.periods, delta.throttled_periods, delta.throttled_time) == growth
          }
        }

        baseline = none
        growth = (0, 0, 0s)
      } else {
        expect poll_build(edit tracker) fails :gone
      }
    }
  }
}
