// Shows that quotas and ratios, which are compared as fractions, can be put in order.

part of cpustat

// If a/b <= c/d <= e/f then a/b <= e/f, and it's less if either step is.
proof fn fractions_chain(a: Int, b: Int, c: Int, d: Int, e: Int, f: Int) {
  require b > 0, d > 0, f > 0
  claim if a * d <= c * b and c * f <= e * d { a * f <= e * b }
  claim if a * d < c * b and c * f <= e * d { a * f < e * b }
  claim if a * d <= c * b and c * f < e * d { a * f < e * b }
}

proof fn quotas_chain(least: GroupQuota, found: GroupQuota, outcome: Outcome?) {
  claim if least.allows_less(found) and room_over(outcome, found) >= 0 {
    room_over(outcome, least) > 0
  }

  if limit_in(outcome) is some(Limit { quota: :limited(quota), period }) {
    fractions_chain(
      least.quota.micros(),
      least.period.micros(),
      found.quota.micros(),
      found.period.micros(),
      quota.micros(),
      period.micros(),
    )
  }
}

proof fn ratios_chain(a: Delta, b: Delta, c: Delta) {
  claim if ratio_lead(a, b) >= 0 and ratio_lead(b, c) >= 0 {
    ratio_lead(a, c) >= 0
      and (ratio_lead(a, c) == 0) == (ratio_lead(a, b) == 0 and ratio_lead(b, c) == 0)
  }

  fractions_chain(
    c.throttled_periods,
    max(c.periods, 1),
    b.throttled_periods,
    max(b.periods, 1),
    a.throttled_periods,
    max(a.periods, 1),
  )
}

proof fn entries_can_be_sorted(entries: [Entry]) {
  claim is_strict_weak_order(entries, (a, b) => is_ahead(a, b))

  prove every a in entries {
    every b in entries {
      every c in entries { not is_ahead(a, c) or is_ahead(a, b) or is_ahead(b, c) }
    }
  } by {
    entries_chain(a, b, c)
  }
}

proof fn entries_chain(a: Entry, b: Entry, c: Entry) {
  claim not (is_ahead(a, b) and is_ahead(b, a))
  claim if is_ahead(a, c) { is_ahead(a, b) or is_ahead(b, c) }

  if delta_in(a.outcome) is some(x)
      and delta_in(b.outcome) is some(y)
      and delta_in(c.outcome) is some(z) {
    ratios_chain(z, y, x)
  }
}
