// Says what a tracker should report, for claims. It shares no code with the tracker, so that one
// slip can't change both.

part of cpustat

// Why a baseline is owed after a read that found `seen`, and that may have failed with `error`.
spec fn reason_owed(tracker: Tracker, seen: Sighting, error: ReadError?) -> BaselineReason? {
  owed = tracker.owed_baseline
  has_new_identity =
    tracker.previous is some(earlier) and seen.identity is some(found) and found != earlier.identity

  a = tracker.latest_counters
  b = seen.counters else a
  if owed == :recreated or error == :gone or has_new_identity {
    :recreated
  } else if owed == :counter_reset or error == :no_controller or not kept_counting(a, b) {
    :counter_reset
  } else if owed == :inconsistent or not can_grow_to(a, b) {
    :inconsistent
  } else {
    none
  }
}

// Whether `change` is the right answer for the tracker's next snapshot. Only one answer is.
spec fn is_next_change(tracker: Tracker, snapshot: Snapshot, change: Change) -> Bool {
  earlier = tracker.previous else return change == :baseline(:first)
  seen = Sighting { identity: snapshot.identity, counters: snapshot.counters }
  match reason_owed(tracker, seen, error: none) {
    some(reason) => change == :baseline(reason)
    none => change is :delta(_) and is_change_between(earlier, snapshot, change)
  }
}
