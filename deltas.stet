// Decides what two successive snapshots say about the time between them.

part of cpustat

pub type Change = baseline(BaselineReason) | delta(Delta)

// Why a snapshot starts a new baseline, and so has no delta.
pub type BaselineReason =
  | first          // There's no earlier snapshot.
  | recreated      // Another group has taken the name.
  | counter_reset  // A counter went backward, or the group lost its counters for a while.
  | inconsistent   // More periods were throttled than were run.

// How much each counter grew between two snapshots of one group. The fields' types keep them from
// being negative.
pub type Delta {
  pub readonly periods: Count,
  pub readonly throttled_periods: Count,
  pub readonly throttled_time: TimeSpent,
}
  claim @throttled_periods <= @periods

pub Delta is Equal

// Returns the share of periods in which the group was throttled. It's 0 if no periods were run, as
// when the group is idle or has no quota.
pub fn Delta.throttle_ratio(self) -> F64 uses nothing {
  claim 0.0 <= result <= 1.0
  claim if @periods > 0 { result == F64(@throttled_periods) / F64(@periods) }

  // An alert never sees throttling where there was none, or none where there was some.
  claim (result == 0.0) == (@throttled_periods == 0)
  claim if @periods > 0 and @throttled_periods == @periods { result == 1.0 }

  if @periods == 0 { 0.0 } else { F64(@throttled_periods) / F64(@periods) }
}

// Returns what happened between two snapshots that were read from the same folder.
pub fn compare(earlier: Snapshot, later: Snapshot) -> Change uses nothing {
  claim is_change_between(earlier, later, result)

  if later.identity != earlier.identity { return :baseline(:recreated) }
  if later.counters.break_since(earlier.counters) is some(reason) { return :baseline(reason) }
  :delta(later.counters.growth_since(earlier.counters))
}

// Returns why there's no delta from the earlier counters to these, or none if there is one.
fn Counters.break_since(self, earlier: Counters) -> BaselineReason? {
  if @is_behind(earlier) { return :counter_reset }
  if @is_inconsistent_with(earlier) { return :inconsistent }
  none
}

fn Counters.is_behind(self, earlier: Counters) -> Bool {
  @periods < earlier.periods
    or @throttled_periods < earlier.throttled_periods
    or @throttled_time < earlier.throttled_time
}

// Whether more periods were throttled than were run. The kernel prints its counters without a lock,
// so a reading can catch a period that's only half counted. A reset can look the same, so neither
// reading is trusted to give a ratio.
fn Counters.is_inconsistent_with(self, earlier: Counters) -> Bool {
  @throttled_periods - earlier.throttled_periods > @periods - earlier.periods
}

fn Counters.growth_since(self, earlier: Counters) -> Delta {
  proved require can_grow_to(earlier, self)

  Delta {
    periods: @periods - earlier.periods,
    throttled_periods: @throttled_periods - earlier.throttled_periods,
    throttled_time: @throttled_time - earlier.throttled_time,
  }
}

// Whether every counter is at least what it was, from `a` to `b`.
spec fn kept_counting(a: Counters, b: Counters) -> Bool {
  a.periods <= b.periods
    and a.throttled_periods <= b.throttled_periods
    and a.throttled_time <= b.throttled_time
}

// Whether there's a delta from `a` to `b`, with no more periods throttled than run.
spec fn can_grow_to(a: Counters, b: Counters) -> Bool {
  kept_counting(a, b) and b.throttled_periods - a.throttled_periods <= b.periods - a.periods
}

// Whether `delta` is exactly how much each counter grew from `a` to `b`.
spec fn is_growth(delta: Delta, a: Counters, b: Counters) -> Bool {
  a.periods + delta.periods == b.periods
    and a.throttled_periods + delta.throttled_periods == b.throttled_periods
    and a.throttled_time.micros() + delta.throttled_time.micros() == b.throttled_time.micros()
}

// Whether `change` is the right answer for these snapshots. Only one answer is.
spec fn is_change_between(earlier: Snapshot, later: Snapshot, change: Change) -> Bool {
  a = earlier.counters
  b = later.counters
  is_same_group = earlier.identity == later.identity
  match change {
    :baseline(:first) => false
    :baseline(:recreated) => not is_same_group
    :baseline(:counter_reset) => is_same_group and not kept_counting(a, b)
    :baseline(:inconsistent) => is_same_group and kept_counting(a, b) and not can_grow_to(a, b)
    :delta(delta) => is_same_group and can_grow_to(a, b) and is_growth(delta, a, b)
  }
}
