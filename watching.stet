// Follows every group in a tree from poll to poll.

part of cpustat

// Remembers the groups that it has found. Use one for each tree.
pub type Watcher { trackers: Map<Text, Tracker> = Map() }

// What one poll says about one group.
pub data Entry {
  name: Text,  // Its path from the top, which is ".".
  outcome: Outcome,
  listing_error: io.Error?,  // If there is one, groups below it may be missing.
  effective_quota: EffectiveQuota,
  most_throttled_above: GroupDelta?,  // It's none if no group above has a ratio of more than zero.
}

// What the group would get from a Tracker of its own.
pub type Outcome = report(Report) | failure(ReadError)

pub fn Watcher.new() -> Watcher uses nothing { Watcher {} }

// Finds and reads every group in the tree, and returns their entries with the most throttled first.
// A group that has gone is reported once, and then forgotten.
pub fn Watcher.poll(edit self, top: grants.Readable) -> List<Entry> uses files.read {
  found = find_groups(top, known: @trackers.keys())
  _ = @trackers.get_or_insert(top_name, Tracker.new())
  for name, _ in found { _ = @trackers.get_or_insert(name, Tracker.new()) }

  var outcomes = Map<Text, Outcome>()
  for name, edit tracker in @trackers {
    // One that wasn't found isn't read, since its name may now lead through a link.
    outcomes[name] = if found.has(name) {
      tracker.outcome(Folder { grant: top, name })
    } else {
      :failure(:gone)
    }
  }

  @trackers.retain((name, _) => outcomes.get(name) is not some(:failure(:gone)))
  var entries = outcomes.map((name, outcome) => {
    Entry {
      name,
      outcome,
      listing_error: found.get(name)?.error,
      effective_quota: effective_quota(name, outcomes),
      most_throttled_above: most_throttled_above(name, outcomes),
    }
  })

  sort_worst_first(edit entries)
  entries
}

fn Tracker.outcome(edit self, folder: Folder) -> Outcome {
  report = @poll_folder(folder) catch error { return :failure(error) }
  :report(report)
}
