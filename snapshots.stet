// What a group's files say at one moment.

part of cpustat

pub type Count = Int where it >= 0
pub type TimeSpent = Duration where it >= 0s
pub type PositiveTime = Duration where it > 0s

pub data Snapshot { identity: Identity, limit: Limit, counters: Counters }

// Tells a group from an earlier one that had the same name.
pub data Identity { device: Int, inode: Int }

// The group's processes may use `quota` of processor time between them in each `period`.
pub data Limit { quota: Quota, period: PositiveTime }

pub type Quota = unlimited | limited(PositiveTime)

// Totals since the group was created or its counters were reset. `throttled_time` is added up
// across processors, so it can grow faster than the clock.
pub data Counters { periods: Count, throttled_periods: Count, throttled_time: TimeSpent }

const no_counts = Counters { periods: 0, throttled_periods: 0, throttled_time: 0s }

// Returns how many processors the quota is worth, such as 0.5, or none if it's unlimited.
pub fn Limit.processors(self) -> F64? uses nothing {
  claim (result is none) == (@quota is :unlimited)
  claim if result is some(share) { share.is_finite() and share > 0.0 }
  claim if @quota is :limited(quota) { result == F64(quota.micros()) / F64(@period.micros()) }

  match @quota {
    :unlimited => none
    :limited(quota) => F64(quota.micros()) / F64(@period.micros())
  }
}
