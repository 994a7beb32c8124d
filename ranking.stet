// Puts a poll's entries in order, worst first.

part of cpustat

fn sort_worst_first(edit entries: List<Entry>) {
  claim is_permutation(entries, old entries)
  claim is_worst_first(entries)

  proof entries_can_be_sorted(entries)
  entries.sort_with((a, b) => a.comes_before(b))
}

fn Entry.comes_before(self, other: Entry) -> Bool {
  claim result == is_ahead(self, other)

  if @outcome.section() != other.outcome.section() {
    return @outcome.section() < other.outcome.section()
  }

  if @outcome.delta() is some(mine) and other.outcome.delta() is some(theirs) {
    if mine.is_more_throttled(theirs) { return true }
    if theirs.is_more_throttled(mine) { return false }
    if mine.throttled_time != theirs.throttled_time {
      return mine.throttled_time > theirs.throttled_time
    }
  }

  // A name's text has an escape for each byte that isn't UTF-8, which would sort elsewhere.
  system.raw_name_bytes(@name) < system.raw_name_bytes(other.name)
}

// Deltas come first, then baselines, and then failures.
fn Outcome.section(self) -> Int {
  match self {
    :report(report) => if report.change is :delta(_) { 0 } else { 1 }
    :failure(_) => 2
  }
}

// Compares throttle ratios as fractions, since two that differ can round to the same float.
fn Delta.is_more_throttled(self, other: Delta) -> Bool {
  claim result == (ratio_lead(self, other) > 0)

  i128(@throttled_periods) * max(other.periods, 1)
    > i128(other.throttled_periods) * max(@periods, 1)
}
