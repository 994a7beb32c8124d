// Helps the tests that make, poll or describe a single fake group.

import cpustat { Limit, Report, Tracker }
import grants
import system

pub const unlimited = Limit { quota: :unlimited, period: 100ms }

pub fn limit_of(quota: cpustat.PositiveTime, period: cpustat.PositiveTime = 100ms) -> Limit {
  Limit { quota: :limited(quota), period }
}

pub fn grant_of(path: Str) -> grants.Readable { grants.readable(system.any_path(path)) }

// Where a test with one group puts it.
pub const build_path = "/sys/fs/cgroup/build"

pub fn poll_build(edit tracker: Tracker) -> Report { tracker.poll(grant_of(build_path)) }

// Returns a line such as "40, 15, 3s", for the periods, throttled periods and time throttled.
fn growth(delta: cpustat.Delta) -> Text {
  "{delta.periods}, {delta.throttled_periods}, {delta.throttled_time}"
}

// Returns the poll's own growth, or the reason for its baseline.
pub fn own_growth(report: Report) -> Text {
  match report.change {
    :delta(delta) => growth(delta)
    :baseline(reason) => reason.name
  }
}

// Returns "none", or a line such as "40, 15, 3s over 3".
pub fn long_growth(report: Report) -> Text {
  long = report.long_delta else return "none"
  "{growth(long.delta)} over {long.polls}"
}
