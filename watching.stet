// Follows every group in a tree from poll to poll.

part of cpustat

// Remembers the groups that it has found. Use one for each tree.
pub type Watcher { window: Window, trackers: Map<Text, Tracker> = Map() }
  claim every _, tracker in @trackers { tracker.history.window == @window }

// What one poll says about one group.
pub data Entry {
  name: Text,  // Its path from the top, which is ".".
  outcome: Outcome,
  listing_error: io.Error?,  // If there is one, groups below it may be missing.
  effective_quota: EffectiveQuota,
  most_throttled_above: GroupDelta?,  // It's none if no group above has a ratio of more than zero.
}

// What the group would get from a Tracker of its own.
pub type Outcome = report(Report) | failure(ReadError)

// Returns none for a baseline or a failure.
pub fn Outcome.delta(self) -> Delta? uses nothing {
  if self is :report(report) and report.change is :delta(delta) { delta } else { none }
}

// `window` is how many polls each group's long delta goes back.
pub fn Watcher.new(window: Window = 1) -> Watcher uses nothing {
  claim result.trackers.is_empty() and result.window == window

  Watcher { window }
}

// Finds and reads every group in the tree, and returns their entries with the most throttled first.
// A group that has gone is reported once, and then forgotten.
pub fn Watcher.poll(edit self, top: grants.Readable) -> List<Entry> uses files.read {
  claim never uses files except [find_groups, Watcher.poll_groups]
  claim before find_groups(grant, known) {
    identical(grant, top) and known == (old @trackers).keys()
  }

  claim before Watcher.poll_groups(watcher, grant, found) {
    identical(watcher, old self)
      and identical(grant, top)
      and last find_groups returned listings
      and identical(found, listings)
  }

  claim find_groups.calls.size == 1 and Watcher.poll_groups.calls.size == 1
  claim every Watcher.poll_groups(watcher, _, found) returned outcomes {
    identical(self, watcher) and are_entries_for(result, outcomes, found)
  }

  claim is_worst_first(result)
  claim @window == old @window

  // No group drops out without being reported as gone, and none is reported twice.
  claim every name, _ in old @trackers { result.any(entry => entry.name == name) }
  claim result.any(entry => entry.name == ".")
  claim has_distinct_names(result)

  // An agent is never told that a group may use more than one at or above it allows.
  claim every entry in result {
    every other in result {
      if is_at_or_above(other.name, entry.name) { respects(entry.effective_quota, other.outcome) }
    }
  }

  found = find_groups(top, known: @trackers.keys())
  entries_for(@poll_groups(top, found), found)
}

// Polls the top and each group that's known or found, and forgets those that are gone.
fn Watcher.poll_groups(
  edit self,
  top: grants.Readable,
  found: Map<Text, Listing>,
) -> Map<Text, Outcome> {
  claim every name: Text {
    result.has(name) == (name == "." or (old @trackers).has(name) or found.has(name))
  }

  claim every name: Text {
    @trackers.has(name) == (result.get(name) is some(outcome) and outcome != :failure(:gone))
  }

  claim every name, outcome in result { found.has(name) or outcome == :failure(:gone) }

  // Each group that was found is polled once, with its own tracker, and nothing else is read.
  claim never uses files except [Tracker.outcome]
  claim before Tracker.outcome(tracker, folder) {
    identical(folder.grant, top)
      and found.has(folder.name)
      and tracker == ((old @trackers).get(folder.name) else Tracker.new(old @window))
      and not was_polled(folder.name)
  }

  claim every name, _ in found { was_polled(name) }

  claim every Tracker.outcome(tracker, folder) returned outcome {
    result.get(folder.name) == outcome
      and (outcome == :failure(:gone) or @trackers.get(folder.name) == tracker)
  }

  var known = replace(edit @trackers, Map())
  var names = Set.of(known.keys()), outcomes = Map<Text, Outcome>()
  names.extend(found.keys())
  names.add(top_name)
  for name in names {
    invariant every other: Text {
      if _rest.has(other) { known.get(other) == (old @trackers).get(other) }
    }

    invariant every _, tracker in @trackers { tracker.history.window == @window }

    invariant every other: Text {
      outcomes.has(other) == (names.has(other) and not _rest.has(other))
    }

    invariant every other: Text {
      @trackers.has(other) == (outcomes.get(other) is some(outcome) and outcome != :failure(:gone))
    }

    invariant every other, outcome in outcomes {
      if found.has(other) { was_polled(other) } else { outcome == :failure(:gone) }
    }

    invariant every Tracker.outcome(tracker, folder) returned outcome {
      outcomes.get(folder.name) == outcome
        and (outcome == :failure(:gone) or @trackers.get(folder.name) == tracker)
    }

    // The tracker is moved, since a copy would double the memory that the windows take.
    var tracker = known.swap_remove(name) else Tracker.new(@window)

    // One that wasn't found isn't read, since its name may now lead through a link.
    outcome = if found.has(name) {
      tracker.outcome(Folder { grant: top, name })
    } else {
      Outcome.failure(:gone)
    }

    if outcome != :failure(:gone) { @trackers[name] = tracker }
    outcomes[name] = outcome
  }

  outcomes
}

spec fn was_polled(name: Str) -> Bool {
  any Tracker.outcome(_, folder) returned _ { folder.name == name }
}

fn Tracker.outcome(edit self, folder: Folder) -> Outcome {
  claim never uses files except [Tracker.poll_folder]
  claim before Tracker.poll_folder(tracker, group) {
    tracker == old self and identical(group, folder)
  }

  claim Tracker.poll_folder.calls.size == 1
  claim every Tracker.poll_folder(tracker) returned report {
    result == :report(report) and self == tracker
  }

  claim every Tracker.poll_folder(tracker) failed error {
    result == :failure(error) and self == tracker
  }

  report = @poll_folder(folder) catch error { return :failure(error) }
  :report(report)
}

fn entries_for(outcomes: Map<Text, Outcome>, found: Map<Text, Listing>) -> List<Entry> {
  claim are_entries_for(result, outcomes, found)
    and has_distinct_names(result)
    and is_worst_first(result)

  var entries = outcomes.map((name, outcome) => {
    Entry {
      name,
      outcome,
      listing_error: found.get(name)?.error,
      effective_quota: effective_quota(name, outcomes),
      most_throttled_above: most_throttled_above(name, outcomes),
    }
  })

  sort_worst_first(edit entries)
  entries
}
