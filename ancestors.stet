// Works out how the groups above one hold it back, from one poll's outcomes.

part of cpustat

// How much a group may use, given its own quota and those above it, up to the top.
pub type EffectiveQuota =
  | unknown  // One of those groups couldn't be read, or none of them has a controller.
  | unlimited
  | limited(GroupQuota)

// A quota, and the name of the group that sets it.
pub data GroupQuota { name: Text, quota: PositiveTime, period: PositiveTime }

// A delta, and the name of the group that had it.
pub data GroupDelta { name: Text, delta: Delta }

// Returns how many processors the quota is worth, such as 0.5.
pub fn GroupQuota.processors(self) -> F64 uses nothing {
  claim result.is_finite() and result > 0.0
  claim result == Limit { quota: :limited(@quota), period: @period }.processors()

  F64(@quota.micros()) / F64(@period.micros())
}

// Compares quotas as fractions, since two that differ can round to the same float.
fn GroupQuota.allows_less(self, other: GroupQuota) -> Bool {
  i128(@quota.micros()) * other.period.micros() < i128(other.quota.micros()) * @period.micros()
}

fn effective_quota(name: Str, outcomes: Map<Text, Outcome>) -> EffectiveQuota {
  claim is_effective_quota(result, name, outcomes)
  claim every other, outcome in outcomes {
    if is_at_or_above(other, name) { respects(result, outcome) }
  }

  var effective: EffectiveQuota = :unknown
  steps = names_up_from(name)
  for at, step in steps {
    invariant every i in 0..at { is_quota_known(outcomes.get(steps[i])) }
    invariant (effective is :unknown)
      == every i in 0..at { limit_in(outcomes.get(steps[i])) is none }
    invariant if effective is :limited(found) {
      steps[..at].has(found.name)
        and limit_in(outcomes.get(found.name))
          == Limit { quota: :limited(found.quota), period: found.period }
        and every i in 0..at { yields_quota(steps[i], outcomes.get(steps[i]), found) }
    } else {
      every i in 0..at {
        limit_in(outcomes.get(steps[i]))?.quota is not some(:limited(_))
      }
    }

    outcome = outcomes.get(step) else return :unknown
    if outcome is :failure(:no_controller) { continue }
    :report(report) = outcome else return :unknown

    limit = report.snapshot.limit
    match limit.quota {
      :unlimited => if effective is :unknown { effective = :unlimited }
      :limited(quota) => {
        own = GroupQuota { name: step, quota, period: limit.period }
        prove every i in 0..at {
          if effective is :limited(deeper) and own.allows_less(deeper) {
            room_over(outcomes.get(steps[i]), own) > 0
          }
        } by {
          if effective is :limited(deeper) { quotas_chain(own, deeper, outcomes.get(steps[i])) }
        }

        if effective is not :limited(deeper) or own.allows_less(deeper) {
          effective = :limited(own)
        }
      }
    }
  }

  effective
}

fn most_throttled_above(name: Str, outcomes: Map<Text, Outcome>) -> GroupDelta? {
  claim is_most_throttled_above(result, name, outcomes)

  var worst: GroupDelta? = none
  steps = names_up_from(name)
  for at, step in steps {
    invariant if worst is some(found) {
      found.name != name
        and steps[..at].has(found.name)
        and delta_in(outcomes.get(found.name)) == found.delta
        and found.delta.throttled_periods > 0
    }

    invariant every i in 0..at {
      steps[i] == name or yields_worst(steps[i], outcomes.get(steps[i]), worst)
    }

    if step == name { continue }
    delta = outcomes.get(step)?.delta() else continue
    if delta.throttled_periods == 0 { continue }
    prove every i in 0..at {
      if steps[i] != name
          and delta_in(outcomes.get(steps[i])) is some(other)
          and worst is some(deeper)
          and ratio_lead(delta, deeper.delta) > 0 {
        ratio_lead(delta, other) > 0
      }
    } by {
      if delta_in(outcomes.get(steps[i])) is some(other) and worst is some(deeper) {
        ratios_chain(delta, deeper.delta, other)
      }
    }

    if worst is not some(deeper) or delta.is_more_throttled(deeper.delta) {
      worst = GroupDelta { name: step, delta }
    }
  }

  worst
}
