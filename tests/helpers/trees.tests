// Helps the tests that watch a tree of fake groups, whose top is /tree unless they choose another.

import cpustat { Entry, FakeGroup, Version, Watcher }
import grants
import ./one_group { long_growth }

pub fn poll(edit watcher: Watcher) -> List<Entry> { watcher.poll(grants.readable("/tree")) }

pub fn entry_for(entries: [Entry], name: Str) -> Entry {
  entries.first_where(entry => entry.name == name) else panic("the group has no entry")
}

// Returns a line such as "ci: 8/10" for a delta, "ci: first" or "ci: gone, unlisted".
pub fn summary(entry: Entry) -> Text {
  outcome: Text = match entry.outcome {
    :report(report) => match report.change {
      :delta(delta) => "{delta.throttled_periods}/{delta.periods}"
      :baseline(reason) => reason.name
    }
    :failure(:gone) => "gone"
    :failure(:no_controller) => "no_controller"
    :failure(:malformed(_)) => "malformed"
    :failure(:unreadable(_)) => "unreadable"
  }

  "{entry.name}: {outcome}{if entry.listing_error is none { "" } else { ", unlisted" }}"
}

pub fn summaries(edit watcher: Watcher) -> List<Text> { poll(edit watcher).map(summary) }

// Returns "unknown", "unlimited", or a line such as "50ms/100ms from ci".
pub fn quota_of(entries: [Entry], name: Str) -> Text {
  match entry_for(entries, name).effective_quota {
    :unknown => "unknown"
    :unlimited => "unlimited"
    :limited(found) => "{found.quota}/{found.period} from {found.name}"
  }
}

// Returns "none", or a line such as "ci: 80/100, 4s".
pub fn above(entries: [Entry], name: Str) -> Text {
  found = entry_for(entries, name).most_throttled_above else return "none"
  delta = found.delta
  "{found.name}: {delta.throttled_periods}/{delta.periods}, {delta.throttled_time}"
}

pub fn long_growth_of(entries: [Entry], name: Str) -> Text {
  :report(report) = entry_for(entries, name).outcome else panic("the group has no report")
  long_growth(report)
}

// Creates groups below the top, in order, each with half a processor.
pub fn create_all(
  names: [Str],
  top: Str = "/tree",
  version: Version = :v2,
) -> Map<Text, FakeGroup> {
  var groups = Map<Text, FakeGroup>()
  for name in names {
    groups[name] = FakeGroup.create("{top}/{name}", version: version)
  }

  groups
}
