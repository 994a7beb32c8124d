// Follows one group from poll to poll.

part of cpustat

// Remembers a group's last snapshot, and its counters over a window. Use one for each group.
pub type Tracker {
  previous: Snapshot? = none,
  history: History,

  // The last counters that any poll has read, even one that then failed.
  latest_counters: Counters = no_counts,

  // What failed polls have seen since `previous`. The next snapshot may not show it, since an inode
  // can be reused, and new counters can pass the old ones.
  was_gone: Bool = false,
  was_reset: Bool = false,
  was_inconsistent: Bool = false,
}
  claim @history.counters.last() == @previous?.counters

pub data Report {
  snapshot: Snapshot,
  change: Change,
  long_delta: LongDelta? = none,  // It's none if the change is a baseline.
}

// `window` is how many polls a long delta goes back.
pub fn Tracker.new(window: Window = 1) -> Tracker uses nothing {
  claim result.previous is none and result.history.window == window

  Tracker { history: History { window } }
}

// Reads the group, and reports what has changed since the last poll that succeeded.
pub fn Tracker.poll(edit self, folder: grants.Readable) -> Report fails ReadError uses files.read {
  claim never uses files except [Tracker.poll_folder]
  claim before Tracker.poll_folder(tracker, group) {
    tracker == old self and identical(group.grant, folder) and group.name == "."
  }

  claim Tracker.poll_folder.calls.size == 1
  claim every Tracker.poll_folder(tracker) returned report {
    succeeds and result == report and self == tracker
  }

  claim every Tracker.poll_folder(tracker) failed error { fails error and self == tracker }

  @poll_folder(Folder { grant: folder })
}

fn Tracker.poll_folder(edit self, folder: Folder) -> Report fails ReadError {
  claim never uses files except [observe_group]
  claim before observe_group(handle, _) { identical(handle, folder) }
  claim observe_group.calls.size == 1
  claim succeeds == (observe_group returned _)
  claim if fails error { observe_group failed error }

  claim if succeeds {
    last observe_group returned snapshot
      and result.snapshot == snapshot
      and result.change == (old self).change_to(snapshot)
      and @previous == snapshot
      and @latest_counters == snapshot.counters
      and not (@was_gone or @was_reset or @was_inconsistent)
  }

  claim every observe_group(_, seen) failed error { self == (old self).after_failure(error, seen) }

  // An agent never gets a delta that spans two groups, or a break that a poll has seen.
  claim if succeeds and result.change is :delta(_) {
    old @previous is some(earlier)
      and earlier.identity == result.snapshot.identity
      and not (old @was_gone or old @was_reset or old @was_inconsistent)
      and can_grow_to(old @latest_counters, result.snapshot.counters)
  }

  // If a failed poll reads a sign of a reset, no snapshot can then give a delta, whatever it holds
  // and however many more polls fail first.
  claim every observe_group(_, seen) failed _ {
    if seen.counters is some(found) and not can_grow_to(old @latest_counters, found) {
      @owes_baseline()
    }
  }

  claim if (old self).owes_baseline() {
    if succeeds { result.change is :baseline(_) } else { @owes_baseline() }
  }

  // The long delta goes back a window, through the snapshots that were reported since a baseline.
  claim @history.window == old @history.window
  claim if succeeds {
    earlier = if result.change is :delta(_) { old @history.since_baseline } else { [] }
    @history.since_baseline == earlier + [result.snapshot.counters]
      and is_long_delta(result.long_delta, @history.since_baseline, @history.window)
  }

  // An agent never gets one beside a baseline, or goes without one while the group keeps counting.
  claim if succeeds {
    (result.long_delta is not none) == (result.change is :delta(_))
  }

  // Nor does it hide any throttling that this poll saw.
  claim if succeeds and result.change is :delta(own) and result.long_delta is some(long) {
    own.throttled_periods <= long.delta.throttled_periods
      and own.throttled_time <= long.delta.throttled_time
      and (long.polls > 1 or long.delta == own)
  }

  var seen = Sighting {}
  snapshot = observe_group(folder, edit seen) catch error {
    self = @after_failure(error, seen)
    fail error
  }

  change = @change_to(snapshot)

  // Any baseline may follow a reset, even an inconsistent one, so no long delta reaches past it.
  if change is :baseline(_) { @history = History { window: @history.window } }
  long_delta = @history.add(snapshot.counters)
  @previous = snapshot
  @latest_counters = snapshot.counters
  @was_gone = false
  @was_reset = false
  @was_inconsistent = false
  Report { snapshot, change, long_delta }
}

spec fn Tracker.owes_baseline(self) -> Bool {
  every snapshot: Snapshot { @change_to(snapshot) is :baseline(_) }
}

// Keeps the baseline, and adds each sign of a break that a failed poll has seen.
fn Tracker.after_failure(take self, error: ReadError, seen: Sighting) -> Tracker {
  claim result.previous == @previous and identical(result.history, @history)
  claim result.latest_counters == (seen.counters else @latest_counters)
  claim result.was_gone
    == (@was_gone
      or error is :gone
      or (@previous is some(earlier)
        and seen.identity is some(found)
        and found != earlier.identity))

  claim result.was_reset
    == (@was_reset
      or error is :no_controller
      or (seen.counters is some(found) and not kept_counting(@latest_counters, found)))

  claim result.was_inconsistent
    == (@was_inconsistent
      or (seen.counters is some(found)
        and kept_counting(@latest_counters, found)
        and not can_grow_to(@latest_counters, found)))

  var next = self
  match error {
    :gone => next.was_gone = true
    :no_controller => next.was_reset = true
    :malformed(_) | :unreadable(_) => {}
  }

  if next.previous is some(previous) and seen.identity is some(identity) {
    if identity != previous.identity { next.was_gone = true }
  }

  if seen.counters is some(counters) {
    if counters.is_behind(next.latest_counters) {
      next.was_reset = true
    } else if counters.is_inconsistent_with(next.latest_counters) {
      next.was_inconsistent = true
    }

    next.latest_counters = counters
  }

  next
}

fn Tracker.change_to(self, snapshot: Snapshot) -> Change {
  claim match @previous {
    none => result == :baseline(:first)
    some(earlier) => if @was_gone or snapshot.identity != earlier.identity {
      result == :baseline(:recreated)
    } else if @was_reset or not kept_counting(@latest_counters, snapshot.counters) {
      result == :baseline(:counter_reset)
    } else if @was_inconsistent or not can_grow_to(@latest_counters, snapshot.counters) {
      result == :baseline(:inconsistent)
    } else {
      is_change_between(earlier, snapshot, result)
    }
  }

  previous = @previous else return :baseline(:first)
  if @was_gone or snapshot.identity != previous.identity { return :baseline(:recreated) }
  if @was_reset or snapshot.counters.is_behind(@latest_counters) {
    return :baseline(:counter_reset)
  }

  if @was_inconsistent or snapshot.counters.is_inconsistent_with(@latest_counters) {
    return :baseline(:inconsistent)
  }

  compare(previous, snapshot)
}
