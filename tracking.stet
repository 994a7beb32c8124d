// Follows one group from poll to poll.

part of cpustat

// Remembers a group's last snapshot, and its counters over a window. Use one for each group.
pub type Tracker {
  previous: Snapshot? = none,
  history: History,

  // The last counters that any poll has read, even one that then failed.
  latest_counters: Counters = no_counts,

  // Why the next snapshot has to be a baseline, going by every read since `previous`. The snapshot
  // itself may not show it, since an inode can be reused, and new counters can pass the old ones.
  owed_baseline: BaselineReason? = none,
}
  // These state no rule. They say how the fields fit together, for the proofs.
  claim @history.counters.last() == @previous?.counters
  claim @owed_baseline != :first
  claim if @owed_baseline is none and @previous is some(previous) {
    can_grow_to(previous.counters, @latest_counters)
  }

pub data Report {
  snapshot: Snapshot,
  change: Change,
  long_delta: LongDelta? = none,  // It's none if the change is a baseline.
}

// `window` is how many polls a long delta goes back.
pub fn Tracker.new(window: Window = 1) -> Tracker uses nothing {
  claim result.previous is none and result.history.window == window

  Tracker { history: History { window } }
}

// Reads the group, and reports what has changed since the last poll that succeeded.
pub fn Tracker.poll(edit self, folder: grants.Readable) -> Report fails ReadError uses files.read {
  // These only say that it's `poll_folder`, on the granted folder itself.
  claim never uses files except [Tracker.poll_folder]
  claim before Tracker.poll_folder(tracker, group) {
    tracker == old self and identical(group.grant, folder) and group.name == "."
  }

  claim Tracker.poll_folder.calls.size == 1
  claim every Tracker.poll_folder(tracker) returned report {
    succeeds and result == report and self == tracker
  }

  claim every Tracker.poll_folder(tracker) failed error { fails error and self == tracker }

  @poll_folder(Folder { grant: folder })
}

fn Tracker.poll_folder(edit self, folder: Folder) -> Report fails ReadError {
  // A poll reads this group once, and nothing else.
  claim never uses files except [observe_group]
  claim before observe_group(handle, _) { identical(handle, folder) }
  claim observe_group.calls.size == 1

  // These only carry the rules of `after_snapshot` and `after_failure` over to the poll.
  claim every observe_group returned snapshot {
    succeeds and identical((self, result), (old self).after_snapshot(snapshot))
  }

  claim every observe_group(_, seen) failed error {
    fails error and identical(self, (old self).after_failure(error, seen))
  }

  var seen = Sighting {}
  snapshot = observe_group(folder, edit seen) catch error {
    self = @after_failure(error, seen)
    fail error
  }

  (next, report) = @after_snapshot(snapshot)
  self = next
  report
}

// Returns the tracker that has this snapshot as its last, and the snapshot's report.
fn Tracker.after_snapshot(take self, snapshot: Snapshot) -> (Tracker, Report) {
  spec after = result.0
  spec reported = result.1

  // The report has the snapshot and the right change, and the next poll starts afresh from it.
  claim reported.snapshot == snapshot and is_next_change(self, snapshot, reported.change)
  claim after.previous == snapshot
    and after.latest_counters == snapshot.counters
    and after.owed_baseline is none

  // The long delta goes back a window, through the snapshots that were reported since a baseline.
  claim after.history.window == @history.window
  claim after.history.since_baseline
    == (if reported.change is :delta(_) { @history.since_baseline } else { [] })
      + [snapshot.counters]

  claim is_long_delta(reported.long_delta, after.history.since_baseline, @history.window)

  // An agent never gets a delta that spans two groups, or a break that any poll has seen.
  claim if reported.change is :delta(_) {
    @previous?.identity == snapshot.identity
      and @owed_baseline is none
      and can_grow_to(@latest_counters, snapshot.counters)
  }

  // It never gets a long delta beside a baseline, or goes without one beside a delta.
  claim (reported.long_delta is not none) == (reported.change is :delta(_))

  // Nor does a long delta hide any throttling that this poll saw.
  claim if reported.change is :delta(own) and reported.long_delta is some(long) {
    own.throttled_periods <= long.delta.throttled_periods
      and own.throttled_time <= long.delta.throttled_time
      and (long.polls > 1 or long.delta == own)
  }

  var next = self
  next.look_for_breaks(Sighting { identity: snapshot.identity, counters: snapshot.counters })
  change: Change = match (next.previous, next.owed_baseline) {
    (none, _) => :baseline(:first)
    (some(_), some(reason)) => :baseline(reason)
    (some(previous), none) => :delta(snapshot.counters.growth_since(previous.counters))
  }

  // Any baseline may follow a reset, even an inconsistent one, so no long delta reaches past it.
  if change is :baseline(_) { next.history = History { window: next.history.window } }
  long_delta = next.history.add(snapshot.counters)
  next.previous = snapshot
  next.owed_baseline = none
  (next, Report { snapshot, change, long_delta })
}

// Returns the tracker that remembers any break that a failed read has seen.
fn Tracker.after_failure(take self, error: ReadError, seen: Sighting) -> Tracker {
  // The last snapshot and the window are kept, so the next delta can cover the gap.
  claim result.previous == @previous and identical(result.history, @history)
  claim result.latest_counters == (seen.counters else @latest_counters)
  claim result.owed_baseline == reason_owed(self, seen, error)

  // A sign of a reset is never forgotten, however many polls fail before the next snapshot.
  claim if seen.counters is some(found) and not can_grow_to(@latest_counters, found) {
    result.owed_baseline is not none
  }

  claim if @owed_baseline is not none { result.owed_baseline is not none }

  var next = self
  next.look_for_breaks(seen)
  match error {
    :gone => next.owe_baseline(:recreated)
    :no_controller => next.owe_baseline(:counter_reset)
    :malformed(_) | :unreadable(_) => {}
  }

  next
}

// Checks what a read found against what was found before, whether or not the read then failed.
fn Tracker.look_for_breaks(edit self, seen: Sighting) {
  if @previous is some(previous) and seen.identity is some(identity) {
    if identity != previous.identity { @owe_baseline(:recreated) }
  }

  if seen.counters is some(counters) {
    if counters.break_since(@latest_counters) is some(reason) { @owe_baseline(reason) }
    @latest_counters = counters
  }
}

fn Tracker.owe_baseline(edit self, reason: BaselineReason) {
  proved require reason != :first

  if @owed_baseline is not some(owed) or priority(reason) > priority(owed) {
    @owed_baseline = reason
  }
}

// When a baseline has several reasons, the one with the highest priority is reported.
table priority(reason: BaselineReason) -> Int {
  :first         => 3
  :recreated     => 2
  :counter_reset => 1
  :inconsistent  => 0
}
