// Says what a poll of a tree should give, for claims. It shares no code with the watcher, so that
// one slip can't change both.

part of cpustat

spec fn is_at_or_above(other: [u8], name: [u8]) -> Bool {
  other == "."
    or other == name
    or (other.size < name.size and name[..other.size] == other and name[other.size] == '/')
}

// Of two groups at or above the same one, this is larger for the deeper.
spec fn depth_of(name: [u8]) -> Int {
  if name == "." { -1 } else { name.size }
}

spec fn limit_in(outcome: Outcome?) -> Limit? {
  if outcome is some(:report(report)) { report.snapshot.limit } else { none }
}

spec fn delta_in(outcome: Outcome?) -> Delta? {
  if outcome is some(:report(Report { change: :delta(delta), .. })) { delta } else { none }
}

// Whether the poll shows what quota the group has, or that it has none.
spec fn is_quota_known(outcome: Outcome?) -> Bool {
  outcome is some(:report(_)) or outcome is some(:failure(:no_controller))
}

// This is above zero if the group's quota allows more processors than `found`, or it has none, and
// is zero if they allow the same.
spec fn room_over(outcome: Outcome?, found: GroupQuota) -> Int {
  some(Limit { quota: :limited(quota), period }) = limit_in(outcome) else return 1
  quota.micros() * found.period.micros() - found.quota.micros() * period.micros()
}

spec fn is_effective_quota(effective: EffectiveQuota, name: Str, all: Map<Text, Outcome>) -> Bool {
  is_known = every other: Text {
    if is_at_or_above(other, name) { is_quota_known(all.get(other)) }
  }

  has_snapshot = any other, outcome in all { is_at_or_above(other, name) and outcome is :report(_) }
  match effective {
    :unknown => not (is_known and has_snapshot)
    :unlimited => is_known and has_snapshot and every other, outcome in all {
      if is_at_or_above(other, name) and limit_in(outcome) is some(limit) {
        limit.quota is :unlimited
      }
    }
    :limited(found) => is_known
      and is_at_or_above(found.name, name)
      and limit_in(all.get(found.name))
        == Limit { quota: :limited(found.quota), period: found.period }
      and every other, outcome in all {
        if is_at_or_above(other, name) { yields_quota(other, outcome, found) }
      }
  }
}

// Whether this group allows more than `found`, or the same and is no deeper.
spec fn yields_quota(name: Str, outcome: Outcome?, found: GroupQuota) -> Bool {
  room = room_over(outcome, found)
  room > 0 or (room == 0 and depth_of(name) <= depth_of(found.name))
}

// This is above zero if `a` has the higher throttle ratio, and is zero if they have the same.
spec fn ratio_lead(a: Delta, b: Delta) -> Int {
  if a.periods == 0 or b.periods == 0 { return a.throttled_periods - b.throttled_periods }
  a.throttled_periods * b.periods - b.throttled_periods * a.periods
}

spec fn is_most_throttled_above(worst: GroupDelta?, name: Str, all: Map<Text, Outcome>) -> Bool {
  (if worst is some(found) {
    found.name != name
      and is_at_or_above(found.name, name)
      and delta_in(all.get(found.name)) == found.delta
      and found.delta.throttled_periods > 0
  })
    and every other, outcome in all {
      if other != name and is_at_or_above(other, name) { yields_worst(other, outcome, worst) }
    }
}

// Whether this group is less throttled than `worst`, or as much and is no deeper.
spec fn yields_worst(name: Str, outcome: Outcome?, worst: GroupDelta?) -> Bool {
  delta = delta_in(outcome) else return true
  found = worst else return delta.throttled_periods == 0
  lead = ratio_lead(found.delta, delta)
  lead > 0 or (lead == 0 and depth_of(name) <= depth_of(found.name))
}

// Whether `a` has to be listed ahead of `b`.
spec fn is_ahead(a: Entry, b: Entry) -> Bool {
  by_name = system.raw_name_bytes(a.name) < system.raw_name_bytes(b.name)
  match (delta_in(a.outcome), delta_in(b.outcome)) {
    (some(x), some(y)) => if ratio_lead(x, y) != 0 {
      ratio_lead(x, y) > 0
    } else if x.throttled_time != y.throttled_time {
      x.throttled_time > y.throttled_time
    } else {
      by_name
    }
    (some(_), none) => true
    (none, some(_)) => false
    (none, none) => if (a.outcome is :report(_)) == (b.outcome is :report(_)) {
      by_name
    } else {
      a.outcome is :report(_)
    }
  }
}

spec fn is_worst_first(entries: [Entry]) -> Bool {
  every i in 0..entries.size {
    every j in 0..i { not is_ahead(entries[i], entries[j]) }
  }
}

spec fn has_distinct_names(entries: [Entry]) -> Bool {
  every i in 0..entries.size {
    every j in 0..i { entries[i].name != entries[j].name }
  }
}

// Whether every outcome has an entry, and every entry says what this poll found.
spec fn are_entries_for(
  entries: [Entry],
  all: Map<Text, Outcome>,
  found: Map<Text, Listing>,
) -> Bool {
  (every name, _ in all { entries.any(entry => entry.name == name) }) and every entry in entries {
    all.get(entry.name) == entry.outcome
      and entry.listing_error == found.get(entry.name)?.error
      and is_effective_quota(entry.effective_quota, entry.name, all)
      and is_most_throttled_above(entry.most_throttled_above, entry.name, all)
  }
}

// Whether this effective quota promises no more than is known to be allowed by a group that had
// this outcome.
spec fn respects(effective: EffectiveQuota, outcome: Outcome) -> Bool {
  match outcome {
    :failure(error) => effective is :unknown or error is :no_controller
    :report(report) => match (effective, report.snapshot.limit.quota) {
      (:unknown, _) | (_, :unlimited) => true
      (:unlimited, :limited(_)) => false
      (:limited(found), :limited(quota)) => found.quota.micros()
          * report.snapshot.limit.period.micros()
        <= quota.micros() * found.period.micros()
    }
  }
}
