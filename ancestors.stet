// Works out how the groups above one hold it back, from one poll's outcomes.

part of cpustat

// How much a group may use, given its own quota and those above it, up to the top.
pub type EffectiveQuota =
  | unknown  // One of those groups couldn't be read, or none of them has a controller.
  | unlimited
  | limited(GroupQuota)

// A quota, and the name of the group that sets it.
pub data GroupQuota { name: Text, quota: PositiveTime, period: PositiveTime }

// A delta, and the name of the group that had it.
pub data GroupDelta { name: Text, delta: Delta }

// Returns how many processors the quota is worth, such as 0.5.
pub fn GroupQuota.processors(self) -> F64 uses nothing {
  F64(@quota.micros()) / F64(@period.micros())
}

// Compares quotas as fractions, since two that differ can round to the same float.
fn GroupQuota.allows_less(self, other: GroupQuota) -> Bool {
  i128(@quota.micros()) * other.period.micros() < i128(other.quota.micros()) * @period.micros()
}

fn effective_quota(name: Str, outcomes: Map<Text, Outcome>) -> EffectiveQuota {
  var effective: EffectiveQuota = :unknown
  for step in names_up_from(name) {
    outcome = outcomes.get(step) else return :unknown
    if outcome is :failure(:no_controller) { continue }
    :report(report) = outcome else return :unknown

    limit = report.snapshot.limit
    match limit.quota {
      :unlimited => if effective is :unknown { effective = :unlimited }
      :limited(quota) => {
        own = GroupQuota { name: step, quota, period: limit.period }
        if effective is not :limited(deeper) or own.allows_less(deeper) {
          effective = :limited(own)
        }
      }
    }
  }

  effective
}

fn most_throttled_above(name: Str, outcomes: Map<Text, Outcome>) -> GroupDelta? {
  var worst: GroupDelta? = none
  for step in names_up_from(name) {
    if step == name { continue }
    delta = outcomes.get(step)?.delta() else continue
    if delta.throttled_periods == 0 { continue }
    if worst is not some(deeper) or delta.is_more_throttled(deeper.delta) {
      worst = GroupDelta { name: step, delta }
    }
  }

  worst
}
